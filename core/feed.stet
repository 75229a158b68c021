// A search of a graph from all of its sources at once.
//
// It adds one node, the *origin*, and joins that to each source. A node is then supplied just when
// it's connected to the origin, which is never lost. The origin is the first root, so the supplied
// nodes are one tree, and whatever a loss cuts off hangs below it in that tree.

part proofs/feed

import ./chains { Chains }
import ./forest { Forest }
import ./graph { Adjacency, Ends, Graph }
import ./reach { Loss, connects }
import ./separation { belongs, is_analyzed, is_sealed }
import ./supply_rules { Network }

// The origin's number, and its position too. Every other node's number goes up by one to make room.
pub const origin: Size = 0

// `joined` is the graph with the origin. The origin's edges come last, so the others keep their
// numbers.
pub data Feed { joined: Graph, forest: Forest, chains: Chains }

pub fn Feed.of(graph: Graph, sources: [Size]) -> Feed {
  proved require every source in sources { source < graph.node_count }
  claim result.is_sound() and is_joined(result.joined, graph, sources)
  claim never panics
  claim terminates

  joined = with_origin(graph, sources)
  adjacency = Adjacency.of(joined)
  forest = Forest.of(joined, adjacency)
  chains = Chains.of(joined, adjacency, forest)
  Feed { joined, forest, chains }
}

fn with_origin(graph: Graph, sources: [Size]) -> Graph {
  proved require every source in sources { source < graph.node_count }
  claim is_joined(result, graph, sources)

  var is_source = List.filled(graph.node_count, false)
  for done, source in sources {
    invariant every node, is_marked in is_source { is_marked == sources[..done].has(node) }

    is_source[source] = true
  }

  // Going by node, and not by `sources`, keeps their order and repeats out of the search.
  var edges = graph.edges.map(ends => Ends { a: ends.a + 1, b: ends.b + 1 })
  for node in 0..graph.node_count {
    invariant every source in sources {
      source >= node or any edge in graph.edges.size..edges.size { edges[edge].b == source + 1 }
    }

    if is_source[node] { edges.push(Ends { a: origin, b: node + 1 }) }
  }

  Graph { node_count: graph.node_count + 1, edges }
}

pub fn Feed.position(self, node: Size) -> Size { @forest.positions[node + 1] }

// Whether the node at a position is supplied with nothing lost.
pub fn Feed.supplies(self, at: Size) -> Bool { origin < at < @forest.visits[origin].end }

pub fn Feed.node_at(self, at: Size) -> Size { @forest.nodes[at] - 1 }

// Whether a subtree is a *branch*, which gets its supply only through its parent.
pub fn Feed.is_branch(self, top: Size) -> Bool {
  @supplies(top)
    and @forest.visits[top].parent != origin
    and @chains.hangs_from_parent(@forest, top)
}

// If losing an edge cuts anybody off, returns the position of its end that's farther from the
// sources. The edge then cuts off just what that end does.
pub fn Feed.far_end(self, edge: Size) -> Size? {
  below = @forest.lower_end(@joined.edges[edge])
  if @supplies(below) and @chains.is_bridge(@joined, @forest, edge) { below } else { none }
}

// Whether this is a search from the origin, which is all that the code relies on.
pub spec fn Feed.is_sound(self) -> Bool {
  is_analyzed(@joined, @forest, @chains)
    and @joined.node_count > 0
    and @forest.nodes[origin] == origin
}

pub spec fn Feed.is_of(self, network: Network) -> Bool {
  @is_sound() and is_joined(@joined, network.graph, network.sources)
}

// These two are `position` and `supplies` for any number.
pub spec fn Feed.place(self, node: Int) -> Int {
  if 0 <= node < @forest.positions.size - 1 { @forest.positions[node + 1] } else { origin }
}

pub spec fn Feed.is_live(self, at: Int) -> Bool { at > origin and @forest.is_under(at, origin) }

pub spec fn Feed.is_branch_of(self, top: Int, parent: Int) -> Bool {
  @is_live(top)
    and parent != origin
    and @forest.visits[top].parent == parent
    and top < @chains.starts.size
    and @chains.starts[top] >= parent
}

// Whether a supplied subtree's only way out is an edge to its parent.
pub spec fn Feed.hangs_by(self, top: Int, edge: Int) -> Bool {
  @is_live(top)
    and @forest.visits[top].edge is some(its_edge)
    and its_edge == edge
    and top < @chains.starts.size
    and @chains.starts[top] == top
}

// Whether a position is a supplied one that's lost, or is in one of its branches.
pub spec fn Feed.falls_with(self, at: Int, lost: Int) -> Bool {
  (at == lost and @is_live(lost)) or @is_in_branch(at, lost, @forest.visits.size)
}

// Whether a position is in a branch of `parent` whose top comes before `limit`.
pub spec fn Feed.is_in_branch(self, at: Int, parent: Int, limit: Int) -> Bool {
  any top in 0..limit { @is_branch_of(top, parent) and @forest.is_under(at, top) }
}

// Whether some nodes are in the graph and in order of position, so that none is repeated.
pub spec fn Feed.ascends(self, nodes: [Size]) -> Bool {
  every i, node in nodes {
    node < @joined.node_count - 1
      and every earlier in 0..i { @place(nodes[earlier]) < @place(node) }
  }
}

// Whether a loss cuts off just the nodes that fall with a position. None fall with the origin's.
pub spec fn Feed.stands_for(self, network: Network, loss: Loss, lost: Int) -> Bool {
  every node in 0..network.graph.node_count {
    network.cuts_off(loss, node) == @falls_with(@place(node), lost)
  }
}
