// The steps from a user's lists to an analysis: number the ids, check the comparisons if they're
// the user's own, and then merge the listings and analyze by number.

part of bridges

// The lists that a user gave, and the number that each id in them has.
type Input<NodeId: Copy + Owned, EdgeId: Copy + Owned> {
  edges: [Edge<NodeId, EdgeId>],
  nodes: [NodeId],
  edge_numbering: Numbering<EdgeId>,
  node_numbering: Numbering<NodeId>,
  edge_numbers: List<Size>,  // One for each of `edges`.
  node_numbers: List<Size>,  // One for each of `nodes`, and then two for each of `edges`.
}
  where edge_numbers.size == edges.size and node_numbers.size == nodes.size + 2 * edges.size,
    every number in edge_numbers { number < edge_numbering.ids.size },
    every number in node_numbers { number < node_numbering.ids.size }

fn number_input<NodeId: Copy + Owned, EdgeId: Copy + Owned>(
  edges: [Edge<NodeId, EdgeId>],
  nodes: [NodeId],
  take node_before: Before<NodeId>,
  take edge_before: Before<EdgeId>,
) -> Input<NodeId, EdgeId> {
  claim identical(result.edges, edges) and identical(result.nodes, nodes)
  claim identical(result.edge_numbering.before, edge_before)
  claim identical(result.node_numbering.before, node_before)
  claim result.listings().lists_all(result.edge_numbering.ids.size)
  claim if is_order(edge_ids(edges), edge_before) { result.has_right_edge_numbers() }
  claim if is_order(node_ids(edges, nodes), node_before) { result.has_right_node_numbers() }
  claim never panics
  claim terminates

  (edge_numbering, edge_numbers) = numbering.number(edges.map(edge => edge.id), edge_before)
  (node_numbering, node_numbers) = numbering.number(mentions(edges, nodes), node_before)
  Input { edges, nodes, edge_numbering, node_numbering, edge_numbers, node_numbers }
}

// Returns every mention of a node, in the order that decides which spelling came first.
fn mentions<NodeId: Copy + Owned, EdgeId: Copy + Owned>(
  edges: [Edge<NodeId, EdgeId>],
  nodes: [NodeId],
) -> List<NodeId> {
  claim identical(result, node_ids(edges, nodes))

  var ids = copy nodes
  for done, edge in edges {
    // Each edge adds its ends just as `node_ids` does.
    invariant identical(ids, node_ids(edges[..done], nodes))

    ids.push(edge.a)
    ids.push(edge.b)
  }

  ids
}

fn Input.listings(self) -> Listings {
  Listings { id_numbers: @edge_numbers, end_numbers: @node_numbers[@nodes.size..] }
}

// Refuses a comparison that contradicts the numbers that sorting by it gave to the ids.
fn Input.check_comparisons(self) {
  // The first two are `passes_checks`, spelled out so that the prover finds each loop's invariant.
  claim every i in 0..@nodes.size { @node_passes(i) }
  claim every i in 0..@edges.size { @listing_passes(i) }
  claim if @passes_checks() { numbering.refuse_order never called }

  for i, node in @nodes { @node_numbering.check_place(node, @node_numbers[i]) }

  listings = @listings()
  for i, edge in @edges {
    listing = listings.at(i)
    @edge_numbering.check_place(edge.id, listing.edge)
    @node_numbering.check_place(edge.a, listing.a)
    @node_numbering.check_place(edge.b, listing.b)
    @node_numbering.check_pair(edge.a, listing.a, edge.b, listing.b)
  }
}

// Makes one edge of each id's listings, and analyzes that graph by number.
fn Input.analyze(take self) -> Analysis<NodeId, EdgeId> fails DuplicateEdge<EdgeId> {
  ends = @listings().merge(@edge_numbering.ids.size) catch conflict {
    fail DuplicateEdge { id: @edge_numbering.ids[conflict.edge] }
  }

  // Dropping the numbers here frees their memory for the analysis.
  Input { edge_numbering, node_numbering, .. } = take self
  by_number = numbered.analyze(node_numbering.ids.size, ends)
  Analysis { node_numbering: node_numbering, edge_numbering: edge_numbering, by_number }
}
