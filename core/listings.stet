// Makes one edge of all the listings that have the same number.
//
// Listing i is of the edge `edges[i]`, and joins the nodes `nodes[2 * i]` and `nodes[2 * i + 1]`.

import ./graph { Ends }

// This edge was listed with different ends. Keeping the first would let the order of the listings
// decide what the graph is, and would silently drop what may be a real edge.
pub data Conflict { edge: Size }

// Returns each edge's ends, or fails with the lowest edge whose listings disagree about them. Every
// edge below `edge_count` has to be listed.
pub fn merge(edge_count: Size, edges: [Size], nodes: [Size]) -> List<Ends> fails Conflict {
  require nodes.size == 2 * edges.size
  spec is_complete = lists_all(edge_count, edges)
  claim if succeeds {
    are_first_ends(result, edges, nodes, 0) and result.size == edge_count
  }

  claim if is_complete { fails == has_conflict(edges, nodes) }
  claim if fails Conflict { edge } { is_lowest_conflict(edge, edges, nodes) }

  // Going backward leaves each edge as it was first listed.
  var ends = List.filled(edge_count, Ends { a: 0, b: 0 })
  for listing, edge in reverse edges {
    invariant ends.size == edge_count and are_first_ends(ends, edges, nodes, listing)

    ends[edge] = Ends { a: nodes[2 * listing], b: nodes[2 * listing + 1] }
  }

  // A graph with no repeats doesn't pay for the check.
  proof if is_complete and edges.size == edge_count { listed_once(edges) }
  if edges.size == edge_count { return ends }

  var lowest_conflict = edge_count
  for listing, edge in edges {
    invariant lowest_conflict == edge_count
      or any i in 0..listing { edges[i] == lowest_conflict and conflicts(edges, nodes, i) }
    invariant every i in 0..listing {
      edges[i] >= lowest_conflict or joins(nodes, i, ends[edges[i]].a, ends[edges[i]].b)
    }

    (a, b) = (nodes[2 * listing], nodes[2 * listing + 1])
    if ends[edge] != (Ends { a, b }) and ends[edge] != (Ends { a: b, b: a }) {
      lowest_conflict = min(lowest_conflict, edge)
    }
  }

  if lowest_conflict < edge_count { fail Conflict { edge: lowest_conflict } }
  ends
}

pub spec fn lists_all(edge_count: Int, edges: [Size]) -> Bool {
  every edge in 0..edge_count {
    any listed in edges { listed == edge }
  }
}

// Whether a listing has these two ends, either way round.
pub spec fn joins(nodes: [Size], listing: Int, a: Int, b: Int) -> Bool {
  0 <= listing
    and 2 * listing + 1 < nodes.size
    and ((nodes[2 * listing] == a and nodes[2 * listing + 1] == b)
      or (nodes[2 * listing] == b and nodes[2 * listing + 1] == a))
}

// Whether a listing is of the same edge as one before it, but has different ends.
pub spec fn conflicts(edges: [Size], nodes: [Size], listing: Int) -> Bool {
  0 <= listing < edges.size and 2 * listing + 1 < nodes.size and any earlier in 0..listing {
    edges[earlier] == edges[listing]
      and not joins(nodes, listing, nodes[2 * earlier], nodes[2 * earlier + 1])
  }
}

pub spec fn has_conflict(edges: [Size], nodes: [Size]) -> Bool {
  any listing in 0..edges.size { conflicts(edges, nodes, listing) }
}

pub spec fn is_lowest_conflict(edge: Int, edges: [Size], nodes: [Size]) -> Bool {
  (any listing, listed in edges { listed == edge and conflicts(edges, nodes, listing) })
    and every listing, listed in edges { listed >= edge or not conflicts(edges, nodes, listing) }
}

// Whether each edge has the ends of its first listing from `start` on, or zeros if there's none.
pub spec fn are_first_ends(ends: [Ends], edges: [Size], nodes: [Size], start: Int) -> Bool {
  0 <= start and nodes.size == 2 * edges.size and every edge, pair in ends {
    (pair.a == 0 and pair.b == 0 and every i in start..edges.size { edges[i] != edge })
      or any first in start..edges.size {
        edges[first] == edge
          and pair.a == nodes[2 * first]
          and pair.b == nodes[2 * first + 1]
          and every earlier in start..first { edges[earlier] != edge }
      }
  }
}

// If there are as many edges as listings, no listing is left over to be a repeat.
proof fn listed_once(edges: [Size]) {
  require lists_all(edges.size, edges)
  claim every listing, edge in edges {
    every earlier in 0..listing { edges[earlier] != edge }
  } by {
    if edges[earlier] == edge {
      firsts =
        range_list(0, edges.size).map(each => edges.find_where(listed => listed == each) else 0)
      pigeonhole_in_range(firsts + [listing], first => first, 0, edges.size)
    }
  }
}
