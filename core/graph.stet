// An undirected graph whose nodes and edges are numbered from 0, and its adjacency lists.

import ./groups { Groups }

// The two nodes that an edge joins, in either order. They're the same node for a self-loop.
pub data Ends { a: Size, b: Size }

// An edge's number is its index in `edges`.
pub data Graph { node_count: Size, edges: List<Ends> }
  where every ends in edges { ends.a < node_count and ends.b < node_count }

// An edge as it's seen from one of its ends.
pub data Exit { edge: Size, to: Size }

// A node's exits run from `starts[node]` up to `starts[node + 1]`. They're in order of edge number,
// so it makes no difference which end of an edge was given first.
pub data Adjacency { starts: List<Size>, exits: List<Exit> }

pub fn Adjacency.of(graph: Graph) -> Adjacency {
  // Edge e has the halves 2e and 2e + 1, one at each end.
  owners = List<Size>.filled_by(2 * graph.edges.size, half => owner(graph, half))
  halves = Groups.of(owners, graph.node_count)
  exits = halves.members.map(half => exit_along(graph, half))
  Adjacency { starts: halves.starts, exits }
}

fn owner(graph: Graph, half: Size) -> Size {
  ends = graph.edges[half / 2]
  if half % 2 == 0 { ends.a } else { ends.b }
}

fn exit_along(graph: Graph, half: Size) -> Exit {
  ends = graph.edges[half / 2]
  Exit { edge: half / 2, to: if half % 2 == 0 { ends.b } else { ends.a } }
}
