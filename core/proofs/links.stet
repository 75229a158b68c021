// Why each tree has the right cut nodes and links.

part of blocks

// Whether some child of a position, before `limit`, has another home.
spec fn is_joint(forest: Forest, homes: [Home], at: Int, limit: Int) -> Bool {
  0 <= at < homes.size and any child, visit in forest.visits {
    child < limit and child < homes.size and visit.parent == at and homes[child] != homes[at]
  }
}

spec fn Builder.has_cuts_before(self, forest: Forest, limit: Int) -> Bool {
  every i, tree in @trees {
    has_the_right_links(tree)
      and ascends_below(tree.cut_nodes, limit)
      and every node, at in forest.positions {
        tree.cut_nodes.has(node)
          == (node < limit and is_joint(forest, @homes, at, @homes.size) and @homes[at].tree == i)
      }
  }
}

// Whether a joint has been added as a cut node, with links to its blocks that are opened before
// `limit`.
spec fn has_links_added(
  forest: Forest,
  homes: [Home],
  node: Size,
  limit: Int,
  tree: BlockTree<Size, Size>,
  before: BlockTree<Size, Size>,
) -> Bool {
  at = forest.positions[node]
  cut_node = before.cut_nodes.size
  if not is_joint(forest, homes, at, limit) {
    return tree.cut_nodes == before.cut_nodes and tree.links == before.links
  }

  tree.cut_nodes == before.cut_nodes + [node]
    and before.links.is_prefix_of(tree.links)
    and (every i in before.links.size..tree.links.size {
      link = tree.links[i]
      link.cut_node == cut_node
        and link.block < tree.blocks.size
        and holds(forest, homes, homes[at].tree, link.block, at)
        and opener(homes, homes[at].tree, link.block) < limit
        and every earlier in before.links.size..i { tree.links[earlier].block < link.block }
    })
    and every j in 0..tree.blocks.size {
      if holds(forest, homes, homes[at].tree, j, at) and opener(homes, homes[at].tree, j) < limit {
        is_linked(tree.links, cut_node, j)
      }
    }
}

proof fn links_stay_right(
  forest: Forest,
  homes: [Home],
  node: Size,
  tree: BlockTree<Size, Size>,
  before: BlockTree<Size, Size>,
) {
  require node < forest.positions.size and forest.positions[node] < homes.size
  require has_same_edges(tree, before) and has_the_right_links(before)
  require ascends_below(before.cut_nodes, node)
  require every block in before.blocks { not block.nodes.has(node) }
  require has_node_added(forest, homes, node, homes.size, tree, before)
  require has_links_added(forest, homes, node, homes.size, tree, before)
  claim has_the_right_links(tree)
}

// The joints are the cut nodes. A root's first child shares its home, but can only be cut off if
// there's a second, which doesn't.
proof fn joint_is_cut(graph: Graph, forest: Forest, chains: Chains, homes: [Home], node: Int) {
  require is_analyzed(graph, forest, chains) and 0 <= node < graph.node_count
  require homes.size == graph.node_count and are_homes(forest, chains, homes)

  spec at = forest.positions[node]
  claim is_joint(forest, homes, at, homes.size) == reach.is_cut_node(graph, node)

  separation.cut_test(graph, forest, chains, node)
  prove every child, visit in forest.visits {
    if visit.parent == at and chains.can_be_cut_off(forest, child) {
      is_joint(forest, homes, at, homes.size)
    }
  } by {
    if child == visit.root + 1 { separation.starts_in_tree(graph, forest, chains, visit.end) }
  }
}

proof fn built_cut_nodes(graph: Graph, forest: Forest, chains: Chains, builder: Builder, i: Int) {
  require builder.is_built(graph, forest, chains) and 0 <= i < builder.trees.size
  claim has_the_right_cut_nodes(graph, builder.trees[i])

  built_nodes(graph, forest, chains, builder, i)
  prove every node, at in forest.positions {
    is_joint(forest, builder.homes, at, builder.homes.size) == reach.is_cut_node(graph, node)
  } by {
    joint_is_cut(graph, forest, chains, builder.homes, node)
  }
}

// A tree has the nodes whose homes are in it.
proof fn built_nodes(graph: Graph, forest: Forest, chains: Chains, builder: Builder, i: Int) {
  require builder.is_built(graph, forest, chains) and 0 <= i < builder.trees.size
  claim every node, at in forest.positions {
    has_node(builder.trees[i], node) == (builder.homes[at].tree == i)
  }

  prove every node, at in forest.positions {
    home = builder.homes[at]
    builder.trees[home.tree].blocks[home.block].nodes.has(node)
  }
}
