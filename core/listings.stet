// Makes one edge of all the listings that have the same number.
//
// Listing i is of the edge `edges[i]`, and joins the nodes `nodes[2 * i]` and `nodes[2 * i + 1]`.

import ./graph { Ends }

// This edge was listed with different ends. Keeping the first would let the order of the listings
// decide what the graph is, and would silently drop what may be a real edge.
pub data Conflict { edge: Size }

// Returns each edge's ends, or fails with the lowest edge whose listings disagree about them. Every
// edge below `edge_count` has to be listed.
pub fn merge(edge_count: Size, edges: [Size], nodes: [Size]) -> List<Ends> fails Conflict {
  // Going backward leaves each edge as it was first listed.
  var ends = List.filled(edge_count, Ends { a: 0, b: 0 })
  for listing, edge in reverse edges {
    ends[edge] = Ends { a: nodes[2 * listing], b: nodes[2 * listing + 1] }
  }

  // A graph with no repeats doesn't pay for the check.
  if edges.size == edge_count { return ends }

  var lowest_conflict = edge_count
  for listing, edge in edges {
    (a, b) = (nodes[2 * listing], nodes[2 * listing + 1])
    if ends[edge] != (Ends { a, b }) and ends[edge] != (Ends { a: b, b: a }) {
      lowest_conflict = min(lowest_conflict, edge)
    }
  }

  if lowest_conflict < edge_count { fail Conflict { edge: lowest_conflict } }
  ends
}
