// What it means for an Analysis to be of a user's graph. None of this is compiled.

part of bridges

// Whether the numbered graph is the user's, with a number in place of each id. It has a node for
// each distinct node id and an edge for each edge, which joins the numbers of that edge's ends.
pub spec fn Analysis.is_of(self, edges: [Edge<NodeId, EdgeId>], nodes: [NodeId]) -> Bool {
  @nodes.is_of(node_ids(edges, nodes)) and @edges.is_of(edge_ids(edges)) and every edge in edges {
    every number, ends in @graph().edges {
      if @edges.is_number_of(number, edge.id) {
        @nodes.is_number_of(ends.a, edge.a) and @nodes.is_number_of(ends.b, edge.b)
      }
    }
  }
}

spec fn Analysis.graph(self) -> Graph { @by_number.subject() }

// Whether some pieces are the numbered ones, with ids in place of the numbers.
spec fn Analysis.names_pieces(self, pieces: [List<NodeId>], by_number: [List<Size>]) -> Bool {
  pieces.size == by_number.size
    and every i, piece in pieces { @nodes.are_ids_of(piece, by_number[i]) }
}

spec fn Analysis.names_blocks(
  self,
  blocks: [Block<NodeId, EdgeId>],
  by_number: [numbered.Block],
) -> Bool {
  blocks.size == by_number.size and every i, block in blocks {
    @nodes.are_ids_of(block.nodes, by_number[i].nodes)
      and @edges.are_ids_of(block.edges, by_number[i].edges)
  }
}

spec fn Analysis.names_trees(
  self,
  trees: [BlockTree<NodeId, EdgeId>],
  by_number: [numbered.BlockTree],
) -> Bool {
  trees.size == by_number.size and every i, tree in trees { @names_tree(tree, by_number[i]) }
}

spec fn Analysis.names_tree(
  self,
  tree: BlockTree<NodeId, EdgeId>,
  by_number: numbered.BlockTree,
) -> Bool {
  @names_blocks(tree.blocks, by_number.blocks)
    and @nodes.are_ids_of(tree.cut_nodes, by_number.cut_nodes)
    and tree.links == by_number.links
}

// The node ids in the order that they count as given: `nodes`, and then each edge's `a` and `b`.
pub spec fn node_ids<NodeId: Copy + Owned, EdgeId: Copy + Owned>(
  edges: [Edge<NodeId, EdgeId>],
  nodes: [NodeId],
) -> [NodeId] {
  claim result.size == nodes.size + 2 * edges.size
  claim every i, node in nodes { identical(result[i], node) }
  claim every i, edge in edges {
    identical(result[nodes.size + 2 * i], edge.a)
      and identical(result[nodes.size + 2 * i + 1], edge.b)
  }

  last = edges.last() else return nodes
  node_ids(edges[..edges.size - 1], nodes) + [last.a, last.b]
}

pub spec fn edge_ids<NodeId: Copy + Owned, EdgeId: Copy + Owned>(
  edges: [Edge<NodeId, EdgeId>],
) -> [EdgeId] {
  edges.map(edge => edge.id)
}

// Whether an edge has the same id as one before it.
pub spec fn repeats<NodeId: Copy + Owned, EdgeId: Copy + Owned>(
  edges: [Edge<NodeId, EdgeId>],
  index: Int,
  before: Before<EdgeId>,
) -> Bool {
  0 <= index < edges.size
    and any earlier in 0..index { is_same(edges[earlier].id, edges[index].id, before) }
}

pub spec fn has_repeat<NodeId: Copy + Owned, EdgeId: Copy + Owned>(
  edges: [Edge<NodeId, EdgeId>],
  before: Before<EdgeId>,
) -> Bool {
  any index in 0..edges.size { repeats(edges, index, before) }
}

// Whether an id is the lowest that's repeated, as it was first given.
pub spec fn is_lowest_repeat<NodeId: Copy + Owned, EdgeId: Copy + Owned>(
  id: EdgeId,
  edges: [Edge<NodeId, EdgeId>],
  before: Before<EdgeId>,
) -> Bool {
  is_first(id, edge_ids(edges), before)
    and (any index, edge in edges {
      repeats(edges, index, before) and is_same(id, edge.id, before)
    })
    and every index, edge in edges { not (repeats(edges, index, before) and before(edge.id, id)) }
}
