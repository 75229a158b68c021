// Why what's true of the numbers is true of the ids.

part of bridges

// Whether `id_numbering` and `numbers` are what numbering some ids returns, if they're in an order.
spec fn is_numbering<Id: Copy + Owned>(
  given: [Id],
  id_numbering: Numbering<Id>,
  numbers: [Size],
) -> Bool {
  is_order(given, id_numbering.before)
    and id_numbering.is_of(given)
    and numbers.size == given.size
    and every i, id in given { id_numbering.is_number_of(numbers[i], id) }
}

// Whether the comparison of edge ids is consistent, and each of them has its own number.
spec fn Input.has_right_edge_numbers(self) -> Bool {
  is_numbering(edge_ids(@edges), @edge_numbering, @edge_numbers)
}

spec fn Input.has_right_node_numbers(self) -> Bool {
  is_numbering(node_ids(@edges, @nodes), @node_numbering, @node_numbers)
}

spec fn Input.has_right_numbers(self) -> Bool {
  @has_right_edge_numbers() and @has_right_node_numbers()
}

// Whether each id belongs at its number, and each listing's ends compare as their numbers do.
spec fn Input.passes_checks(self) -> Bool {
  (every i in 0..@nodes.size { @node_passes(i) })
    and every i in 0..@edges.size { @listing_passes(i) }
}

spec fn Input.node_passes(self, i: Int) -> Bool {
  0 <= i < @nodes.size and @node_numbering.belongs_at(@node_numbers[i], @nodes[i])
}

spec fn Input.listing_passes(self, i: Int) -> Bool {
  0 <= i < @edges.size
    and @edge_numbering.belongs_at(@edge_numbers[i], @edges[i].id)
    and ends_belong_at(@listings().at(i).a, @listings().at(i).b, @edges[i], @node_numbering)
}

// Whether the listings have no conflict, and these are the ends that merging them gives.
spec fn Input.merges_into(self, merged: [numbered.Ends]) -> Bool {
  merged.size == @edge_numbering.ids.size
    and @listings().are_first_ends(merged, 0)
    and not @listings().has_conflict()
}

// Two listings have the same id just when they have the same number.
proof fn repeats_agree<NodeId: Copy + Owned, EdgeId: Copy + Owned>(input: Input<NodeId, EdgeId>) {
  require input.has_right_edge_numbers()
  claim every i, one in input.edges {
    every j, two in input.edges {
      is_same(one.id, two.id, input.edge_numbering.before)
        == (input.edge_numbers[i] == input.edge_numbers[j])
    }
  }
}

// Two listings have the same ends just when their ends have the same numbers.
proof fn ends_agree<NodeId: Copy + Owned, EdgeId: Copy + Owned>(
  input: Input<NodeId, EdgeId>,
  i: Int,
  j: Int,
) {
  require input.has_right_node_numbers()
  require 0 <= i < input.edges.size and 0 <= j < input.edges.size

  spec listings = input.listings()
  claim have_same_ends(input.edges[i], input.edges[j], input.node_numbering.before)
    == listings.at(j).joins(listings.at(i).a, listings.at(i).b)

  given = node_ids(input.edges, input.nodes)
  numbers = input.node_numbers
  prove every x, one in given {
    every y, two in given {
      input.node_numbering.before(one, two) == (numbers[x] < numbers[y])
    }
  } by {
    numbering.compare_two_given(input.node_numbering, given, x, y, numbers[x], numbers[y])
  }
}

// So the same listings conflict by id as by number, and the lowest number has the lowest id.
proof fn conflicts_agree<NodeId: Copy + Owned, EdgeId: Copy + Owned>(input: Input<NodeId, EdgeId>) {
  require input.has_right_numbers()

  spec edges = input.edges
  spec listings = input.listings()
  spec node_before = input.node_numbering.before
  spec edge_before = input.edge_numbering.before
  claim has_conflict(edges, node_before, edge_before) == listings.has_conflict()
  claim every number, id in input.edge_numbering.ids {
    if listings.is_lowest_conflict(number) {
      is_lowest_conflict(id, edges, node_before, edge_before)
    }
  }

  repeats_agree(input)
  prove every i, one in edges {
    every j, two in edges {
      have_same_ends(one, two, node_before)
        == listings.at(j).joins(listings.at(i).a, listings.at(i).b)
    }
  } by {
    ends_agree(input, i, j)
  }

  prove every i in 0..edges.size {
    conflicts(edges, i, node_before, edge_before) == listings.conflicts(i)
  }

  prove every i, edge in edges {
    every number, id in input.edge_numbering.ids {
      edge_before(edge.id, id) == (input.edge_numbers[i] < number)
    }
  } by {
    numbering.compare_given_with_kept(
      input.edge_numbering,
      edge_ids(edges),
      i,
      input.edge_numbers[i],
      number,
    )
  }
}

// Each merged edge joins the numbers of the ends of all its listings.
proof fn merge_agrees<NodeId: Copy + Owned, EdgeId: Copy + Owned>(
  input: Input<NodeId, EdgeId>,
  merged: [numbered.Ends],
) {
  require input.has_right_numbers() and input.merges_into(merged)
  claim are_ends_of(merged, input.edges, input.node_numbering, input.edge_numbering)
}

// A consistent comparison agrees with the numbers on every pair of ids, and so on those that are
// checked.
proof fn consistent_comparisons_pass<NodeId: Copy + Owned, EdgeId: Copy + Owned>(
  input: Input<NodeId, EdgeId>,
) {
  require input.has_right_numbers()
  claim input.passes_checks()
}

// Merging keeps each listing's numbers, so what was checked of them is true of the graph.
proof fn checks_hold<NodeId: Copy + Owned, EdgeId: Copy + Owned>(
  input: Input<NodeId, EdgeId>,
  merged: [numbered.Ends],
) {
  require input.passes_checks() and input.merges_into(merged)
  claim every edge in input.edges {
    belongs_among(merged, edge, input.node_numbering, input.edge_numbering)
  }
}
