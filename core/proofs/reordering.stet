// Why reordering the input changes no bridge, cut node or block. The ids get the same numbers, so
// the numbered graphs differ only in which way round their edges are.

part of bridges

// Whether all the nodes and edges of one listing are in another, with each edge either way round.
internal spec fn is_within(
  edges: [Edge<Int, Int>],
  nodes: [Int],
  other_edges: [Edge<Int, Int>],
  other_nodes: [Int],
) -> Bool {
  (every node in nodes { other_nodes.has(node) }) and every edge in edges {
    any other in other_edges {
      other.id == edge.id
        and ((other.a == edge.a and other.b == edge.b) or (other.a == edge.b and other.b == edge.a))
    }
  }
}

spec fn goes_by_less(id_numbering: Numbering<Int>) -> Bool {
  every a: Int {
    every b: Int { id_numbering.before(a, b) == (a < b) }
  }
}

spec fn Analysis.is_like(self, other: Analysis<NodeId, EdgeId>) -> Bool {
  identical(@node_numbering.ids, other.node_numbering.ids)
    and identical(@edge_numbering.ids, other.edge_numbering.ids)
    and flips.are_flips(@graph(), other.graph())
}

internal proof fn reordering_is_ignored(
  one: Analysis<Int, Int>,
  edges: [Edge<Int, Int>],
  nodes: [Int],
  two: Analysis<Int, Int>,
  other_edges: [Edge<Int, Int>],
  other_nodes: [Int],
) {
  require one.is_of(edges, nodes)
    and goes_by_less(one.node_numbering)
    and goes_by_less(one.edge_numbering)
  require two.is_of(other_edges, other_nodes)
    and goes_by_less(two.node_numbering)
    and goes_by_less(two.edge_numbering)
  require is_within(edges, nodes, other_edges, other_nodes)
    and is_within(other_edges, other_nodes, edges, nodes)
  claim one.is_like(two)

  same_mentions(edges, nodes, other_edges, other_nodes)
  same_mentions(other_edges, other_nodes, edges, nodes)
  same_ids(
    one.node_numbering,
    node_ids(edges, nodes),
    two.node_numbering,
    node_ids(other_edges, other_nodes),
  )
  same_ids(one.edge_numbering, edge_ids(edges), two.edge_numbering, edge_ids(other_edges))
  prove every id in one.edge_numbering.ids {
    any edge in edges { edge.id == id }
  }

  prove every edge in edges {
    every number, ends in one.graph().edges {
      if one.edge_numbering.ids[number] == edge.id { two.graph().joins(number, ends.a, ends.b) }
    }
  } by {
    prove one.node_numbering.ids[ends.a] == edge.a and one.node_numbering.ids[ends.b] == edge.b
    prove two.edge_numbering.is_number_of(number, edge.id)
  }
}

proof fn same_mentions(
  edges: [Edge<Int, Int>],
  nodes: [Int],
  other_edges: [Edge<Int, Int>],
  other_nodes: [Int],
) {
  require is_within(edges, nodes, other_edges, other_nodes)
  claim every id in node_ids(edges, nodes) { node_ids(other_edges, other_nodes).has(id) }
  claim every id in edge_ids(edges) { edge_ids(other_edges).has(id) }
}

proof fn same_ids(one: Numbering<Int>, given: [Int], two: Numbering<Int>, other_given: [Int]) {
  require one.is_of(given) and goes_by_less(one) and two.is_of(other_given) and goes_by_less(two)
  require (every id in given { other_given.has(id) }) and every id in other_given { given.has(id) }
  claim one.ids == two.ids

  prove (every id in one.ids { two.ids.has(id) }) and every id in two.ids { one.ids.has(id) }
}

internal proof fn same_weak_points(one: Analysis<Int, Int>, two: Analysis<Int, Int>) {
  require one.is_like(two)
  claim one.bridges() == two.bridges() and one.cut_nodes() == two.cut_nodes()

  flips.same_bridges(one.graph(), two.graph())
  flips.same_cut_nodes(one.graph(), two.graph())
  prove one.by_number.bridges() == two.by_number.bridges()
  prove one.by_number.cut_nodes() == two.by_number.cut_nodes()
}

internal proof fn same_blocks(one: Analysis<Int, Int>, two: Analysis<Int, Int>) {
  require one.is_like(two)
  claim every block in one.blocks() { two.blocks().has(block) }

  if one.by_number.blocks() returns blocks and two.by_number.blocks() returns others {
    prove every block in blocks { others.has(block) } by {
      flips.same_block(one.graph(), two.graph(), block.nodes, block.edges)
    }

    same_names(one, blocks, one.blocks(), two, others, two.blocks())
  }
}

proof fn same_names(
  one: Analysis<Int, Int>,
  by_number: [numbered.Block],
  blocks: [Block<Int, Int>],
  two: Analysis<Int, Int>,
  others_by_number: [numbered.Block],
  others: [Block<Int, Int>],
) {
  require one.node_numbering.ids == two.node_numbering.ids
    and one.edge_numbering.ids == two.edge_numbering.ids
  require one.names_blocks(blocks, by_number) and two.names_blocks(others, others_by_number)
  require every block in by_number { others_by_number.has(block) }
  claim every block in blocks { others.has(block) }
}
