// Why what's true of the numbers is true of the ids.

part of bridges

// Two edges have the same id just when they have the same number.
proof fn repeats_agree<NodeId: Copy + Owned, EdgeId: Copy + Owned>(
  edges: [Edge<NodeId, EdgeId>],
  ranks: Numbering<EdgeId>,
  numbers: [Size],
) {
  require is_order(edge_ids(edges), ranks.before) and ranks.is_of(edge_ids(edges))
  require numbers.size == edges.size
    and every i, edge in edges { ranks.is_number_of(numbers[i], edge.id) }
  claim has_repeat(edges, ranks.before) != numbers.all_distinct(number => number)

  // Ids compare as their numbers do, so a repeat of one is a repeat of the other.
  prove every i, edge in edges {
    every j, other in edges { ranks.before(edge.id, other.id) == (numbers[i] < numbers[j]) }
  } by {
    numbering.numbers_compare(ranks, edge_ids(edges), i, j, numbers[i], numbers[j])
  }

  // That goes for each edge.
  prove every i in 0..edges.size {
    repeats(edges, i, ranks.before) == any earlier in 0..i { numbers[earlier] == numbers[i] }
  }
}
