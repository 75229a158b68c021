// A planner's report on a small water network: who goes dry if one pipe bursts or one junction
// fails.

import bridges { Edge }

const source = "Reservoir"

fn network() -> List<Edge<Text, Int>> {
  [
    // Two mains run side by side.
    Edge(1, "Reservoir", "Works"),
    Edge(2, "Reservoir", "Works"),
    // The town has a ring.
    Edge(3, "Works", "Market"),
    Edge(4, "Market", "School"),
    Edge(5, "School", "Works"),
    // One pipe climbs the hill.
    Edge(6, "School", "Hilltop"),
    Edge(7, "Hilltop", "Farm"),
  ]
}

// Names everyone who's in a piece without the source.
fn gone_dry(pieces: [List<Text>]) -> Text {
  pieces.filter(piece => not piece.has(source)).flat_map(piece => piece).sorted().join(", ")
}

fn main() {
  analysis = bridges.analyze(network())
  for pipe in analysis.bridges() {
    Console.print("If pipe {pipe} bursts: {gone_dry(analysis.pieces_without_edge(pipe))}")
  }

  for junction in analysis.cut_nodes() {
    Console.print("If {junction} fails: {gone_dry(analysis.pieces_without_node(junction))}")
  }

  for tree in analysis.block_trees() {
    for link in tree.links {
      block = tree.blocks[link.block]
      Console.print("{tree.cut_nodes[link.cut_node]} is in the block {block.nodes.join("-")}")
    }
  }
}
