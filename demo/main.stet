// A planner's report on a small water network with two sources: who goes dry if one pipe bursts or
// one junction fails.

import bridges { Demand, Edge }

fn network() -> List<Edge<Text, Int>> {
  [
    // Two mains run side by side.
    Edge(1, "Reservoir", "Works"),
    Edge(2, "Reservoir", "Works"),
    // The town has a ring.
    Edge(3, "Works", "Market"),
    Edge(4, "Market", "School"),
    Edge(5, "School", "Works"),
    // One pipe climbs the hill.
    Edge(6, "School", "Hilltop"),
    Edge(7, "Hilltop", "Farm"),
    // A spring feeds the ring from the other side.
    Edge(8, "Spring", "Market"),
  ]
}

fn demands() -> List<Demand<Text>> {
  [Demand("Market", 40), Demand("School", 25), Demand("Hilltop", 10), Demand("Farm", 5)]
}

fn names(nodes: [Text]) -> Text { nodes.sorted().join(", ") }

fn main() {
  analysis = bridges.analyze(network())
  study = analysis.study(["Reservoir", "Spring"], demands())
  for pipe in study.worst_edges() {
    dry = names(study.cut_off_by_edge(pipe.id))
    Console.print("If pipe {pipe.id} bursts, a demand of {pipe.demand} goes unmet: {dry}")
  }

  for junction in study.worst_nodes() {
    dry = names(study.cut_off_by_node(junction.id))
    Console.print("If {junction.id} fails, a demand of {junction.demand} goes unmet: {dry}")
  }

  farm = study.dependencies("Farm")
  Console.print("Farm depends on the pipes {farm.edges}, and on {farm.nodes.join(", ")}")

  for tree in analysis.block_trees() {
    for link in tree.links {
      block = tree.blocks[link.block]
      Console.print("{tree.cut_nodes[link.cut_node]} is in the block {block.nodes.join("-")}")
    }
  }
}
