// Why each block has the right nodes. The *members* of a head are its parent and the positions that
// it's the head of, and two nodes hold together just when they're members of the same head.

part of blocks

spec fn is_member(forest: Forest, chains: Chains, at: Int, top: Int) -> Bool {
  0 <= at < forest.visits.size
    and 0 <= top < forest.visits.size
    and head(forest, chains, top) == top
    and (head(forest, chains, at) == top or at == forest.visits[top].parent)
}

// The same in terms of homes: a block holds the positions whose home it is, and its opener's
// parent.
spec fn holds(forest: Forest, homes: [Home], tree: Int, block: Int, at: Int) -> Bool {
  top = opener(homes, tree, block)
  0 <= at < homes.size
    and 0 <= top < forest.visits.size
    and homes[at].tree == tree
    and (homes[at].block == block or forest.visits[top].parent == at)
}

spec fn Builder.has_nodes_before(self, forest: Forest, limit: Int) -> Bool {
  every i, tree in @trees {
    every j, block in tree.blocks {
      ascends_below(block.nodes, limit) and every node, at in forest.positions {
        block.nodes.has(node) == (node < limit and holds(forest, @homes, i, j, at))
      }
    }
  }
}

// Whether a node has been added to the blocks that hold it and are opened before `limit`.
spec fn has_node_added(
  forest: Forest,
  homes: [Home],
  node: Size,
  limit: Int,
  tree: BlockTree<Size, Size>,
  before: BlockTree<Size, Size>,
) -> Bool {
  at = forest.positions[node]
  every j, block in tree.blocks {
    if holds(forest, homes, homes[at].tree, j, at) and opener(homes, homes[at].tree, j) < limit {
      block.nodes == before.blocks[j].nodes + [node]
    } else {
      block.nodes == before.blocks[j].nodes
    }
  }
}

spec fn Builder.is_built(self, graph: Graph, forest: Forest, chains: Chains) -> Bool {
  is_analyzed(graph, forest, chains)
    and @is_laid_out(forest, chains)
    and @has_nodes_before(forest, graph.node_count)
    and @has_cuts_before(forest, graph.node_count)
    and @has_edges_before(graph, forest, graph.edges.size)
}

proof fn built_block(
  graph: Graph,
  forest: Forest,
  chains: Chains,
  builder: Builder,
  i: Int,
  j: Int,
) {
  require builder.is_built(graph, forest, chains)
  require 0 <= i < builder.trees.size and 0 <= j < builder.trees[i].blocks.size

  spec block = builder.trees[i].blocks[j]
  claim is_block(graph, block.nodes, block.edges)

  built_members(graph, forest, chains, builder, i, j)
  top = head(forest, chains, opener(builder.homes, i, j))
  members_are_block(graph, forest, chains, top, block.nodes, block.edges)
}

proof fn built_members(
  graph: Graph,
  forest: Forest,
  chains: Chains,
  builder: Builder,
  i: Int,
  j: Int,
) {
  require builder.is_built(graph, forest, chains)
  require 0 <= i < builder.trees.size and 0 <= j < builder.trees[i].blocks.size

  spec block = builder.trees[i].blocks[j]
  spec first = opener(builder.homes, i, j)
  spec top = head(forest, chains, first)
  claim is_member(forest, chains, top, top)
  claim every node, at in forest.positions {
    block.nodes.has(node) == is_member(forest, chains, at, top)
  }

  claim every edge, ends in graph.edges {
    block.edges.has(edge) == (ends.a != ends.b and edge_head(graph, forest, chains, edge) == top)
  }

  prove every at in 0..graph.node_count {
    holds(forest, builder.homes, i, j, at) == is_member(forest, chains, at, top)
      and (builder.homes[at] == builder.homes[first]) == (head(forest, chains, at) == top)
  } by {
    same_home(graph, forest, chains, builder.homes, at, first)
  }
}

proof fn members_are_block(
  graph: Graph,
  forest: Forest,
  chains: Chains,
  top: Int,
  nodes: [Size],
  edges: [Size],
) {
  require is_analyzed(graph, forest, chains) and is_member(forest, chains, top, top)
  require ascends_below(nodes, graph.node_count) and ascends_below(edges, graph.edges.size)
  require every node, at in forest.positions {
    nodes.has(node) == is_member(forest, chains, at, top)
  }

  require every edge, ends in graph.edges {
    edges.has(edge) == (ends.a != ends.b and edge_head(graph, forest, chains, edge) == top)
  }

  claim is_block(graph, nodes, edges)

  prove nodes.has(forest.nodes[top]) and nodes.has(forest.nodes[forest.visits[top].parent])
  prove every node, at in forest.positions {
    if nodes.has(node) {
      every other in nodes { hold_together(graph, other, node) }
    }
  } by {
    prove every other in nodes { hold_together(graph, other, node) } by {
      members_hold(graph, forest, chains, top, forest.positions[other], at)
    }
  }

  prove every node, at in forest.positions {
    if every other in nodes { hold_together(graph, other, node) } { nodes.has(node) }
  } by {
    none_to_add(graph, forest, chains, top, at)
  }

  prove every edge, ends in graph.edges {
    edges.has(edge) == (ends.a != ends.b and nodes.has(ends.a) and nodes.has(ends.b))
  } by {
    if ends.a != ends.b {
      ends_hold(
        graph,
        edge,
        forest.nodes[forest.upper_end(ends)],
        forest.nodes[forest.lower_end(ends)],
      )
      shared_head(graph, forest, chains, forest.upper_end(ends), forest.lower_end(ends))
      head_is_above(graph, forest, chains, forest.upper_end(ends))
    }
  }
}

proof fn ends_hold(graph: Graph, edge: Int, a: Int, b: Int) {
  require graph.joins(edge, a, b)
  claim hold_together(graph, a, b)

  reach.cross(graph, :nothing, edge, a, b)

  // The edge is still there whichever other node is lost.
  prove every node in 0..graph.node_count {
    if node != a and node != b { connects(graph, :node(node), a, b) }
  } by {
    reach.cross(graph, :node(node), edge, a, b)
  }
}

proof fn hold_either_way(graph: Graph, a: Int, b: Int) {
  require hold_together(graph, a, b)
  claim hold_together(graph, b, a)

  reach.turn_back(graph, :nothing, a, b)

  // Each walk can be taken backward.
  prove every node in 0..graph.node_count {
    if node != a and node != b { connects(graph, :node(node), b, a) }
  } by {
    reach.turn_back(graph, :node(node), a, b)
  }
}

// After another node's loss, each member is in the same sealed subtrees as its head.
proof fn members_hold(graph: Graph, forest: Forest, chains: Chains, top: Int, a: Int, b: Int) {
  require is_analyzed(graph, forest, chains)
  require is_member(forest, chains, a, top) and is_member(forest, chains, b, top)
  claim hold_together(graph, forest.nodes[a], forest.nodes[b])

  head_is_above(graph, forest, chains, a)
  head_is_above(graph, forest, chains, b)
  separation.same_tree(graph, forest, chains, a, b)

  // Both go with the head, so they go together.
  prove every node in 0..graph.node_count {
    if node != forest.nodes[a] and node != forest.nodes[b] {
      connects(graph, :node(node), forest.nodes[a], forest.nodes[b])
    }
  } by {
    member_goes_with_head(graph, forest, chains, top, a, node)
    member_goes_with_head(graph, forest, chains, top, b, node)
    same_seals(graph, forest, chains, node, a, b, forest.visits[a].root)
  }
}

proof fn member_goes_with_head(
  graph: Graph,
  forest: Forest,
  chains: Chains,
  top: Int,
  at: Int,
  node: Int,
) {
  require is_analyzed(graph, forest, chains) and is_member(forest, chains, at, top)
  require node != forest.nodes[at]
  claim every sealed in 0..graph.node_count {
    if is_sealed(forest, chains, :node(node), sealed) {
      forest.is_under(at, sealed) == forest.is_under(top, sealed)
    }
  }

  head_is_above(graph, forest, chains, at)
}

// Of two positions that hold together, the earlier is a member of the later one's head. Otherwise
// losing the parent of one of their heads would part them.
proof fn shared_head(graph: Graph, forest: Forest, chains: Chains, a: Int, b: Int) {
  require is_analyzed(graph, forest, chains) and 0 <= a <= b < graph.node_count
  require hold_together(graph, forest.nodes[a], forest.nodes[b])
  claim is_member(forest, chains, a, head(forest, chains, b))

  separation.same_tree(graph, forest, chains, a, b)
  head_is_above(graph, forest, chains, a)
  head_is_above(graph, forest, chains, b)
  top = head(forest, chains, b)
  if a < b and a != forest.visits[top].parent {
    hang_together(graph, forest, chains, top, a, b)
    if head(forest, chains, a) > top {
      hang_together(graph, forest, chains, head(forest, chains, a), a, b)
    }
  }
}

proof fn hang_together(graph: Graph, forest: Forest, chains: Chains, top: Int, a: Int, b: Int) {
  require is_analyzed(graph, forest, chains) and hangs(forest, chains, top)
  require 0 <= a < graph.node_count and 0 <= b < graph.node_count
  require hold_together(graph, forest.nodes[a], forest.nodes[b])
  require a != forest.visits[top].parent and b != forest.visits[top].parent
  claim forest.is_under(a, top) == forest.is_under(b, top)

  loss = Loss.node(forest.nodes[forest.visits[top].parent])
  separation.no_walk_leaves(graph, forest, chains, loss, top, forest.nodes[a], forest.nodes[b])
}

// Only a member holds together with both a head and its parent.
proof fn none_to_add(graph: Graph, forest: Forest, chains: Chains, top: Int, at: Int) {
  require is_analyzed(graph, forest, chains) and is_member(forest, chains, top, top)
  require 0 <= at < graph.node_count and hold_together(graph, forest.nodes[top], forest.nodes[at])
  require hold_together(graph, forest.nodes[forest.visits[top].parent], forest.nodes[at])
  claim is_member(forest, chains, at, top)

  parent = forest.visits[top].parent

  // A later position would have both of them as members of its own head.
  if at < top {
    hold_either_way(graph, forest.nodes[top], forest.nodes[at])
    shared_head(graph, forest, chains, at, top)
  } else {
    shared_head(graph, forest, chains, top, at)
    shared_head(graph, forest, chains, parent, at)
    head_is_above(graph, forest, chains, parent)
    head_is_above(graph, forest, chains, at)
  }
}
