// A search of a graph from all of its sources at once.
//
// It adds one node, the *origin*, and joins that to each source. A node is then supplied just when
// it's connected to the origin, which is never lost. The origin is the first root, so the supplied
// nodes are one tree, and whatever a loss cuts off hangs below it in that tree.

import ./chains { Chains }
import ./forest { Forest }
import ./graph { Adjacency, Ends, Graph }

// The origin's number, and its position too. Every other node's number goes up by one to make room.
pub const origin: Size = 0

// `joined` is the graph with the origin. The origin's edges come last, so the others keep their
// numbers.
pub data Feed { joined: Graph, forest: Forest, chains: Chains }

pub fn Feed.of(graph: Graph, sources: [Size]) -> Feed {
  joined = with_origin(graph, sources)
  adjacency = Adjacency.of(joined)
  forest = Forest.of(joined, adjacency)
  chains = Chains.of(joined, adjacency, forest)
  Feed { joined, forest, chains }
}

fn with_origin(graph: Graph, sources: [Size]) -> Graph {
  var is_source = List.filled(graph.node_count, false)
  for source in sources { is_source[source] = true }

  // Going by node, and not by `sources`, keeps their order and repeats out of the search.
  var edges = graph.edges.map(ends => Ends { a: ends.a + 1, b: ends.b + 1 })
  for node in 0..graph.node_count {
    if is_source[node] { edges.push(Ends { a: origin, b: node + 1 }) }
  }

  Graph { node_count: graph.node_count + 1, edges }
}

pub fn Feed.position(self, node: Size) -> Size { @forest.positions[node + 1] }

// Whether the node at a position is supplied with nothing lost.
pub fn Feed.supplies(self, at: Size) -> Bool { origin < at < @forest.visits[origin].end }

pub fn Feed.node_at(self, at: Size) -> Size { @forest.nodes[at] - 1 }

// Whether a subtree is a *branch*, which gets its supply only through its parent.
pub fn Feed.is_branch(self, top: Size) -> Bool {
  @supplies(top)
    and @forest.visits[top].parent != origin
    and @chains.hangs_from_parent(@forest, top)
}

// If losing an edge cuts anybody off, returns the position of its end that's farther from the
// sources. The edge then cuts off just what that end does.
pub fn Feed.far_end(self, edge: Size) -> Size? {
  below = @forest.lower_end(@joined.edges[edge])
  if @supplies(below) and @chains.is_bridge(@joined, @forest, edge) { below } else { none }
}
