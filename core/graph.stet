// An undirected graph whose nodes and edges are numbered from 0, and its adjacency lists.

import ./groups { Groups }

// The two nodes that an edge joins, in either order. They're the same node for a self-loop.
pub data Ends { a: Size, b: Size }

// An edge's number is its index in `edges`.
pub data Graph { node_count: Size, edges: List<Ends> }
  where every ends in edges { ends.a < node_count and ends.b < node_count }

// An edge as it's seen from one of its ends.
pub data Exit { edge: Size, to: Size }

// A node's exits run from `starts[node]` up to `starts[node + 1]`. They're in order of edge number,
// so it makes no difference which end of an edge was given first.
pub data Adjacency { starts: List<Size>, exits: List<Exit> }

pub fn Adjacency.of(graph: Graph) -> Adjacency {
  claim result.is_of(graph)

  // Edge e has the halves 2e and 2e + 1, one at each end.
  owners = List<Size>.filled_by(2 * graph.edges.size, half => owner(graph, half))
  halves = Groups.of(owners, graph.node_count)
  exits = halves.members.map(half => exit_along(graph, half))
  prove every edge, ends in graph.edges {
    owners[2 * edge] == ends.a and owners[2 * edge + 1] == ends.b
  }

  Adjacency { starts: halves.starts, exits }
}

fn owner(graph: Graph, half: Size) -> Size {
  ends = graph.edges[half / 2]
  if half % 2 == 0 { ends.a } else { ends.b }
}

fn exit_along(graph: Graph, half: Size) -> Exit {
  ends = graph.edges[half / 2]
  Exit { edge: half / 2, to: if half % 2 == 0 { ends.b } else { ends.a } }
}

// Whether an edge is in the graph, with these two ends.
pub spec fn Graph.joins(self, edge: Int, a: Int, b: Int) -> Bool {
  0 <= edge < @edges.size
    and ((@edges[edge].a == a and @edges[edge].b == b)
      or (@edges[edge].a == b and @edges[edge].b == a))
}

// Every exit is an edge of its node, and every edge is an exit of both its ends.
pub spec fn Adjacency.is_of(self, graph: Graph) -> Bool {
  @starts.size == graph.node_count + 1
    and (every node in 0..graph.node_count {
      every slot in @starts[node]..@starts[node + 1] {
        slot < @exits.size and graph.joins(@exits[slot].edge, node, @exits[slot].to)
      }
    })
    and every edge, ends in graph.edges {
      @has_exit(ends.a, edge, ends.b) and @has_exit(ends.b, edge, ends.a)
    }
}

pub spec fn Adjacency.has_exit(self, node: Int, edge: Int, to: Int) -> Bool {
  0 <= node < @starts.size - 1 and any slot in @starts[node]..@starts[node + 1] {
    slot < @exits.size and @exits[slot].edge == edge and @exits[slot].to == to
  }
}
