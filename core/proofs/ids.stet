// Why what's true of the numbers is true of the ids.

part of bridges

// Whether `ranks` and `numbers` are what numbering some ids returns, if they're in an order.
spec fn is_numbering<Id: Copy + Owned>(given: [Id], ranks: Numbering<Id>, numbers: [Size]) -> Bool {
  is_order(given, ranks.before)
    and ranks.is_of(given)
    and numbers.size == given.size
    and every i, id in given { ranks.is_number_of(numbers[i], id) }
}

// Two listings have the same id just when they have the same number, and every number has one.
proof fn repeats_agree<NodeId: Copy + Owned, EdgeId: Copy + Owned>(
  edges: [Edge<NodeId, EdgeId>],
  ranks: Numbering<EdgeId>,
  numbers: [Size],
) {
  require is_numbering(edge_ids(edges), ranks, numbers)
  claim listings.lists_all(ranks.ids.size, numbers)
  claim every i, edge in edges {
    every j, other in edges {
      is_same(edge.id, other.id, ranks.before) == (numbers[i] == numbers[j])
    }
  }
}

// Two listings have the same ends just when their ends have the same numbers.
proof fn ends_agree<NodeId: Copy + Owned, EdgeId: Copy + Owned>(
  edges: [Edge<NodeId, EdgeId>],
  nodes: [NodeId],
  ranks: Numbering<NodeId>,
  numbers: [Size],
  i: Int,
  j: Int,
) {
  require is_numbering(node_ids(edges, nodes), ranks, numbers)
  require 0 <= i < edges.size and 0 <= j < edges.size

  spec ends = numbers[nodes.size..]
  claim have_same_ends(edges[i], edges[j], ranks.before)
    == listings.joins(ends, j, ends[2 * i], ends[2 * i + 1])

  given = node_ids(edges, nodes)
  prove every x, one in given {
    every y, two in given { ranks.before(one, two) == (numbers[x] < numbers[y]) }
  } by {
    numbering.numbers_compare(ranks, given, x, y, numbers[x], numbers[y])
  }
}

// So the same listings conflict by id as by number, and the lowest number has the lowest id.
proof fn conflicts_agree<NodeId: Copy + Owned, EdgeId: Copy + Owned>(
  edges: [Edge<NodeId, EdgeId>],
  edge_ranks: Numbering<EdgeId>,
  edge_numbers: [Size],
  nodes: [NodeId],
  node_ranks: Numbering<NodeId>,
  node_numbers: [Size],
) {
  require is_numbering(edge_ids(edges), edge_ranks, edge_numbers)
  require is_numbering(node_ids(edges, nodes), node_ranks, node_numbers)

  spec ends = node_numbers[nodes.size..]
  claim has_conflict(edges, node_ranks.before, edge_ranks.before)
    == listings.has_conflict(edge_numbers, ends)
  claim every number, id in edge_ranks.ids {
    if listings.is_lowest_conflict(number, edge_numbers, ends) {
      is_lowest_conflict(id, edges, node_ranks.before, edge_ranks.before)
    }
  }

  repeats_agree(edges, edge_ranks, edge_numbers)
  prove every i, one in edges {
    every j, two in edges {
      have_same_ends(one, two, node_ranks.before)
        == listings.joins(ends, j, ends[2 * i], ends[2 * i + 1])
    }
  } by {
    ends_agree(edges, nodes, node_ranks, node_numbers, i, j)
  }

  prove every i in 0..edges.size {
    conflicts(edges, i, node_ranks.before, edge_ranks.before)
      == listings.conflicts(edge_numbers, ends, i)
  }

  prove every i, edge in edges {
    every number, id in edge_ranks.ids {
      edge_ranks.before(edge.id, id) == (edge_numbers[i] < number)
    }
  } by {
    numbering.compares_by_number(edge_ranks, edge_ids(edges), i, edge_numbers[i], number)
  }
}

// Each merged edge joins the numbers of the ends of all its listings.
proof fn merge_agrees<NodeId: Copy + Owned, EdgeId: Copy + Owned>(
  edges: [Edge<NodeId, EdgeId>],
  edge_ranks: Numbering<EdgeId>,
  edge_numbers: [Size],
  nodes: [NodeId],
  node_ranks: Numbering<NodeId>,
  node_numbers: [Size],
  merged: [numbered.Ends],
) {
  require is_numbering(edge_ids(edges), edge_ranks, edge_numbers)
  require is_numbering(node_ids(edges, nodes), node_ranks, node_numbers)
  require merged.size == edge_ranks.ids.size
  require listings.are_first_ends(merged, edge_numbers, node_numbers[nodes.size..], 0)
  require not listings.has_conflict(edge_numbers, node_numbers[nodes.size..])
  claim are_ends_of(merged, edges, node_ranks, edge_ranks)
}

// Whether each id belongs at its number, and each listing's ends compare as their numbers do.
spec fn all_belong<NodeId: Copy + Owned, EdgeId: Copy + Owned>(
  edges: [Edge<NodeId, EdgeId>],
  edge_ranks: Numbering<EdgeId>,
  edge_numbers: [Size],
  nodes: [NodeId],
  node_ranks: Numbering<NodeId>,
  node_numbers: [Size],
) -> Bool {
  edge_numbers.size == edges.size
    and node_numbers.size == nodes.size + 2 * edges.size
    and (every i, node in nodes { node_ranks.belongs_at(node_numbers[i], node) })
    and every i, edge in edges {
      at = nodes.size + 2 * i
      edge_ranks.belongs_at(edge_numbers[i], edge.id)
        and ends_belong_at(node_numbers[at], node_numbers[at + 1], edge, node_ranks)
    }
}

// A consistent order agrees with the numbers on every pair of ids, and so on those that are
// checked.
proof fn orders_pass<NodeId: Copy + Owned, EdgeId: Copy + Owned>(
  edges: [Edge<NodeId, EdgeId>],
  edge_ranks: Numbering<EdgeId>,
  edge_numbers: [Size],
  nodes: [NodeId],
  node_ranks: Numbering<NodeId>,
  node_numbers: [Size],
) {
  require is_numbering(edge_ids(edges), edge_ranks, edge_numbers)
  require is_numbering(node_ids(edges, nodes), node_ranks, node_numbers)
  claim all_belong(edges, edge_ranks, edge_numbers, nodes, node_ranks, node_numbers)
}

// Merging keeps each listing's numbers, so what was checked of them is true of the graph.
proof fn checks_hold<NodeId: Copy + Owned, EdgeId: Copy + Owned>(
  edges: [Edge<NodeId, EdgeId>],
  edge_ranks: Numbering<EdgeId>,
  edge_numbers: [Size],
  nodes: [NodeId],
  node_ranks: Numbering<NodeId>,
  node_numbers: [Size],
  merged: [numbered.Ends],
) {
  require all_belong(edges, edge_ranks, edge_numbers, nodes, node_ranks, node_numbers)
  require merged.size == edge_ranks.ids.size
  require listings.are_first_ends(merged, edge_numbers, node_numbers[nodes.size..], 0)
  require not listings.has_conflict(edge_numbers, node_numbers[nodes.size..])
  claim every edge in edges { belongs_among(merged, edge, node_ranks, edge_ranks) }
}
