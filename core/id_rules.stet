// What it means for an Analysis or a Study to be of a user's graph. None of this is compiled.

part of bridges

// Whether the numbered graph is the user's, with a number in place of each id. It has a node for
// each distinct node id and an edge for each distinct edge id, which joins the numbers of the ends
// of every listing with that id.
pub spec fn Analysis.is_of(self, edges: [Edge<NodeId, EdgeId>], nodes: [NodeId]) -> Bool {
  @node_numbering.is_of(node_ids(edges, nodes))
    and @edge_numbering.is_of(edge_ids(edges))
    and are_ends_of(@graph().edges, edges, @node_numbering, @edge_numbering)
}

// Whether each listing's number has its ends' numbers. A repeat may have them the other way round.
spec fn are_ends_of<NodeId: Copy + Owned, EdgeId: Copy + Owned>(
  by_number: [numbered.Ends],
  edges: [Edge<NodeId, EdgeId>],
  node_numbering: Numbering<NodeId>,
  edge_numbering: Numbering<EdgeId>,
) -> Bool {
  every index, edge in edges {
    every number, ends in by_number {
      if edge_numbering.is_number_of(number, edge.id) {
        (node_numbering.is_number_of(ends.a, edge.a)
            and node_numbering.is_number_of(ends.b, edge.b))
          or (repeats(edges, index, edge_numbering.before)
            and node_numbering.is_number_of(ends.a, edge.b)
            and node_numbering.is_number_of(ends.b, edge.a))
      }
    }
  }
}

// Whether the comparisons, which may be any at all, agree with the numbered graph on where each of
// the given ids belongs, and on which end of each listing comes first.
spec fn Analysis.agrees_with_comparisons(
  self,
  edges: [Edge<NodeId, EdgeId>],
  nodes: [NodeId],
) -> Bool {
  (every node in nodes {
    any number in 0..@node_numbering.ids.size { @node_numbering.belongs_at(number, node) }
  })
    and every edge in edges {
      belongs_among(@graph().edges, edge, @node_numbering, @edge_numbering)
    }
}

// Whether a listing's id belongs at some edge's number, and its ends at that edge's ends.
spec fn belongs_among<NodeId: Copy + Owned, EdgeId: Copy + Owned>(
  by_number: [numbered.Ends],
  edge: Edge<NodeId, EdgeId>,
  node_numbering: Numbering<NodeId>,
  edge_numbering: Numbering<EdgeId>,
) -> Bool {
  any number, ends in by_number {
    edge_numbering.belongs_at(number, edge.id)
      and (ends_belong_at(ends.a, ends.b, edge, node_numbering)
        or ends_belong_at(ends.b, ends.a, edge, node_numbering))
  }
}

// Whether a listing's ends belong at these numbers, and compare with each other as the numbers do.
spec fn ends_belong_at<NodeId: Copy + Owned, EdgeId: Copy + Owned>(
  a: Int,
  b: Int,
  edge: Edge<NodeId, EdgeId>,
  id_numbering: Numbering<NodeId>,
) -> Bool {
  id_numbering.belongs_at(a, edge.a)
    and id_numbering.belongs_at(b, edge.b)
    and id_numbering.before(edge.a, edge.b) == (a < b)
    and id_numbering.before(edge.b, edge.a) == (b < a)
}

spec fn Analysis.graph(self) -> Graph { @by_number.subject() }

// Whether some pieces are the numbered ones, with ids in place of the numbers.
spec fn Analysis.names_pieces(self, pieces: [List<NodeId>], by_number: [List<Size>]) -> Bool {
  pieces.size == by_number.size
    and every i, piece in pieces { @node_numbering.are_ids_of(piece, by_number[i]) }
}

spec fn Analysis.names_blocks(
  self,
  blocks: [Block<NodeId, EdgeId>],
  by_number: [numbered.Block],
) -> Bool {
  blocks.size == by_number.size and every i, block in blocks {
    @node_numbering.are_ids_of(block.nodes, by_number[i].nodes)
      and @edge_numbering.are_ids_of(block.edges, by_number[i].edges)
  }
}

spec fn Analysis.names_trees(
  self,
  trees: [BlockTree<NodeId, EdgeId>],
  by_number: [numbered.BlockTree],
) -> Bool {
  trees.size == by_number.size and every i, tree in trees { @names_tree(tree, by_number[i]) }
}

spec fn Analysis.names_tree(
  self,
  tree: BlockTree<NodeId, EdgeId>,
  by_number: numbered.BlockTree,
) -> Bool {
  @names_blocks(tree.blocks, by_number.blocks)
    and @node_numbering.are_ids_of(tree.cut_nodes, by_number.cut_nodes)
    and tree.links == by_number.links
}

// The node ids in the order that they count as given: `nodes`, and then each edge's `a` and `b`.
pub spec fn node_ids<NodeId: Copy + Owned, EdgeId: Copy + Owned>(
  edges: [Edge<NodeId, EdgeId>],
  nodes: [NodeId],
) -> [NodeId] {
  claim result.size == nodes.size + 2 * edges.size
  claim every i, node in nodes { identical(result[i], node) }
  claim every i, edge in edges {
    identical(result[nodes.size + 2 * i], edge.a)
      and identical(result[nodes.size + 2 * i + 1], edge.b)
  }

  last = edges.last() else return nodes
  node_ids(edges[..edges.size - 1], nodes) + [last.a, last.b]
}

pub spec fn edge_ids<NodeId: Copy + Owned, EdgeId: Copy + Owned>(
  edges: [Edge<NodeId, EdgeId>],
) -> [EdgeId] {
  edges.map(edge => edge.id)
}

// Whether an edge has the same id as one before it.
pub spec fn repeats<NodeId: Copy + Owned, EdgeId: Copy + Owned>(
  edges: [Edge<NodeId, EdgeId>],
  index: Int,
  before: Before<EdgeId>,
) -> Bool {
  0 <= index < edges.size
    and any earlier in 0..index { is_same(edges[earlier].id, edges[index].id, before) }
}

pub spec fn has_repeat<NodeId: Copy + Owned, EdgeId: Copy + Owned>(
  edges: [Edge<NodeId, EdgeId>],
  before: Before<EdgeId>,
) -> Bool {
  any index in 0..edges.size { repeats(edges, index, before) }
}

// Whether two listings join the same nodes, either way round.
spec fn have_same_ends<NodeId: Copy + Owned, EdgeId: Copy + Owned>(
  one: Edge<NodeId, EdgeId>,
  two: Edge<NodeId, EdgeId>,
  before: Before<NodeId>,
) -> Bool {
  (is_same(one.a, two.a, before) and is_same(one.b, two.b, before))
    or (is_same(one.a, two.b, before) and is_same(one.b, two.a, before))
}

// Whether a listing has the same id as one before it, but different ends.
spec fn conflicts<NodeId: Copy + Owned, EdgeId: Copy + Owned>(
  edges: [Edge<NodeId, EdgeId>],
  index: Int,
  node_before: Before<NodeId>,
  edge_before: Before<EdgeId>,
) -> Bool {
  0 <= index < edges.size and any earlier in 0..index {
    is_same(edges[earlier].id, edges[index].id, edge_before)
      and not have_same_ends(edges[earlier], edges[index], node_before)
  }
}

pub spec fn has_conflict<NodeId: Copy + Owned, EdgeId: Copy + Owned>(
  edges: [Edge<NodeId, EdgeId>],
  node_before: Before<NodeId>,
  edge_before: Before<EdgeId>,
) -> Bool {
  any index in 0..edges.size { conflicts(edges, index, node_before, edge_before) }
}

// Whether an id is the lowest that's listed with different ends, as it was first given.
pub spec fn is_lowest_conflict<NodeId: Copy + Owned, EdgeId: Copy + Owned>(
  id: EdgeId,
  edges: [Edge<NodeId, EdgeId>],
  node_before: Before<NodeId>,
  edge_before: Before<EdgeId>,
) -> Bool {
  is_first(id, edge_ids(edges), edge_before)
    and (any index, edge in edges {
      conflicts(edges, index, node_before, edge_before) and is_same(id, edge.id, edge_before)
    })
    and every index, edge in edges {
      not (conflicts(edges, index, node_before, edge_before) and edge_before(edge.id, id))
    }
}

// Whether a study is of an analysis's graph, with a number in place of each source and demand's id.
spec fn Study.is_of(
  self,
  analysis: Analysis<NodeId, EdgeId>,
  sources: [NodeId],
  demands: [Demand<NodeId>],
) -> Bool {
  network = @by_number.subject()
  identical(@node_numbering, analysis.node_numbering)
    and identical(@edge_numbering, analysis.edge_numbering)
    and identical(network.graph, analysis.graph())
    and network.sources.size == sources.size
    and network.demands.size == demands.size
    and (every i, source in sources { @node_numbering.is_number_of(network.sources[i], source) })
    and every i, demand in demands {
      @node_numbering.is_number_of(network.demands[i].node, demand.node)
        and network.demands[i].amount == demand.amount
    }
}

// The node ids that a study is given, in the order that they count as given.
spec fn study_ids<NodeId: Copy + Owned>(sources: [NodeId], demands: [Demand<NodeId>]) -> [NodeId] {
  sources + demands.map(demand => demand.node)
}

// Whether the comparison is consistent on some ids, and on each of them with the graph's.
spec fn Analysis.can_place_all(self, ids: [NodeId]) -> Bool {
  is_order(ids, @node_numbering.before) and every id in ids { @node_numbering.can_place(id) }
}

spec fn Analysis.knows_all(self, ids: [NodeId]) -> Bool {
  every id in ids { @node_numbering.knows(id) }
}

// Whether a list has the one number of each id, in the same order.
spec fn Analysis.are_numbers_of(self, numbers: [Size], ids: [NodeId]) -> Bool {
  numbers.size == ids.size and every i, id in ids {
    numbers[i] < @node_numbering.ids.size and every number in 0..@node_numbering.ids.size {
      @node_numbering.is_number_of(number, id) == (number == numbers[i])
    }
  }
}

// Whether an id is the lowest of those given that isn't in the graph, as it was first given.
spec fn Analysis.is_lowest_unknown(self, id: NodeId, given: [NodeId]) -> Bool {
  any index, other in given {
    identical(other, id) and @is_lowest_unknown_at(index, given, given.size)
  }
}

// The same for the id at an index, among the first `done`.
spec fn Analysis.is_lowest_unknown_at(self, index: Int, given: [NodeId], done: Int) -> Bool {
  0 <= index < done <= given.size
    and not @node_numbering.knows(given[index])
    and every i in 0..done {
      @node_numbering.knows(given[i])
        or if i < index {
          @node_numbering.before(given[index], given[i])
        } else {
          not @node_numbering.before(given[i], given[index])
        }
    }
}

// Whether an id is the graph's own for the lowest node that has a negative amount.
spec fn Analysis.is_lowest_negative(self, id: NodeId, demands: [Demand<NodeId>]) -> Bool {
  any number, known in @node_numbering.ids {
    identical(known, id)
      and (any demand in demands {
        demand.amount < 0 and @node_numbering.is_number_of(number, demand.node)
      })
      and every demand in demands {
        demand.amount >= 0
          or every lower in 0..number { not @node_numbering.is_number_of(lower, demand.node) }
      }
  }
}

// Whether a ranking is the numbered one, with ids in place of the numbers.
spec fn names_ranking<Id: Copy + Owned>(
  id_numbering: Numbering<Id>,
  ranking: [Ranked<Id>],
  by_number: [numbered.Ranked],
) -> Bool {
  ranking.size == by_number.size and every i, entry in by_number {
    entry.id < id_numbering.ids.size
      and identical(ranking[i].id, id_numbering.ids[entry.id])
      and ranking[i].demand == entry.demand
      and ranking[i].node_count == entry.node_count
  }
}
