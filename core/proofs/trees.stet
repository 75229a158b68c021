// Why each component's blocks make one tree, with none repeated or left out.

part of blocks

proof fn built_trees(graph: Graph, forest: Forest, chains: Chains, builder: Builder) {
  require builder.is_built(graph, forest, chains)
  claim are_block_trees(graph, builder.trees)

  prove every i, tree in builder.trees { is_block_tree(graph, tree) } by {
    built_distinct(graph, forest, chains, builder, i)
    built_component(graph, forest, chains, builder, i)
    built_cut_nodes(graph, forest, chains, builder, i)
    built_tree(graph, forest, chains, builder, i)
  }

  prove every i, tree in builder.trees {
    every node, at in forest.positions { has_node(tree, node) == (builder.homes[at].tree == i) }
  } by {
    built_nodes(graph, forest, chains, builder, i)
  }

  prove every block: Block<Size, Size> {
    if is_block(graph, block.nodes, block.edges) {
      any tree in builder.trees { tree.blocks.has(block) }
    }
  } by {
    none_left_out(graph, forest, chains, builder, block)
  }
}

// Each tree's lowest node is its root, which opens its first block.
proof fn built_in_order(graph: Graph, forest: Forest, chains: Chains, builder: Builder) {
  require builder.is_built(graph, forest, chains) and forest.has_lowest_roots()
  claim go_by_lowest(graph, builder.trees)

  prove every i, tree in builder.trees {
    every earlier in 0..i {
      root = forest.nodes[opener(builder.homes, earlier, 0)]
      has_node(builder.trees[earlier], root) and every node in 0..=root { not has_node(tree, node) }
    }
  }
}

// A block's opener is in no earlier block.
proof fn built_distinct(graph: Graph, forest: Forest, chains: Chains, builder: Builder, i: Int) {
  require builder.is_built(graph, forest, chains) and 0 <= i < builder.trees.size

  spec blocks = builder.trees[i].blocks
  claim are_distinct_blocks(graph, blocks)

  prove every j, block in blocks { is_block(graph, block.nodes, block.edges) } by {
    built_block(graph, forest, chains, builder, i, j)
  }

  prove every j, block in blocks {
    node = forest.nodes[opener(builder.homes, i, j)]
    block.nodes.has(node) and every earlier in 0..j { not blocks[earlier].nodes.has(node) }
  }
}

proof fn built_component(graph: Graph, forest: Forest, chains: Chains, builder: Builder, i: Int) {
  require builder.is_built(graph, forest, chains) and 0 <= i < builder.trees.size
  claim spans_a_component(graph, builder.trees[i])

  built_nodes(graph, forest, chains, builder, i)
  prove every a, at in forest.positions {
    every b, other in forest.positions {
      connects(graph, :nothing, a, b) == (builder.homes[at].tree == builder.homes[other].tree)
    }
  } by {
    separation.same_tree(graph, forest, chains, at, other)
  }
}

proof fn built_tree(graph: Graph, forest: Forest, chains: Chains, builder: Builder, i: Int) {
  require builder.is_built(graph, forest, chains) and 0 <= i < builder.trees.size

  spec tree = builder.trees[i]
  claim is_a_tree(tree)

  prove every cut_node, node in tree.cut_nodes {
    block = builder.homes[forest.positions[node]].block
    block < tree.blocks.size and is_linked(tree.links, cut_node, block)
  } by {
    prove tree.cut_nodes.has(node)
  }

  prove every block in 1..tree.blocks.size {
    any cut_node in 0..tree.cut_nodes.size {
      every other in 0..tree.cut_nodes.size {
        leads_back(tree.links, other, block) == (other == cut_node)
      }
    }
  } by {
    meets_at_parent(graph, forest, chains, builder, i, block)
  }
}

// A block meets those before it at its opener's parent.
proof fn meets_at_parent(
  graph: Graph,
  forest: Forest,
  chains: Chains,
  builder: Builder,
  i: Int,
  j: Int,
) {
  require builder.is_built(graph, forest, chains)
  require 0 <= i < builder.trees.size and 0 < j < builder.trees[i].blocks.size

  spec tree = builder.trees[i]
  spec parent = forest.visits[opener(builder.homes, i, j)].parent
  claim tree.cut_nodes.has(forest.nodes[parent])
  claim every cut_node, node in tree.cut_nodes {
    leads_back(tree.links, cut_node, j) == (node == forest.nodes[parent])
  }

  prove builder.homes[parent].tree == i and builder.homes[parent].block < j
  prove tree.blocks[builder.homes[parent].block].nodes.has(forest.nodes[parent])
  prove every node, at in forest.positions {
    every earlier in 0..j {
      if tree.blocks[earlier].nodes.has(node) and tree.blocks[j].nodes.has(node) { at == parent }
    }
  }
}

// Any block is the one that's the home of its last position.
proof fn none_left_out(
  graph: Graph,
  forest: Forest,
  chains: Chains,
  builder: Builder,
  block: Block<Size, Size>,
) {
  require builder.is_built(graph, forest, chains) and is_block(graph, block.nodes, block.edges)
  claim any tree in builder.trees { tree.blocks.has(block) }

  last = last_position(forest, block.nodes)
  home = builder.homes[last]
  built = builder.trees[home.tree].blocks[home.block]
  built_block(graph, forest, chains, builder, home.tree, home.block)
  built_members(graph, forest, chains, builder, home.tree, home.block)
  same_home(
    graph,
    forest,
    chains,
    builder.homes,
    last,
    opener(builder.homes, home.tree, home.block),
  )
  prove every node in block.nodes { built.nodes.has(node) } by {
    shared_head(graph, forest, chains, forest.positions[node], last)
  }

  same_block(graph, block, built)
}

spec fn last_position(forest: Forest, nodes: [Size]) -> Int {
  require nodes.size > 0 and every node in nodes { node < forest.positions.size }
  claim any node in nodes { forest.positions[node] == result }
  claim every node in nodes { forest.positions[node] <= result }

  at = forest.positions[nodes[nodes.size - 1]]
  if nodes.size == 1 { at } else { max(at, last_position(forest, nodes[..nodes.size - 1])) }
}

// No block is a part of another.
proof fn same_block(graph: Graph, a: Block<Size, Size>, b: Block<Size, Size>) {
  require is_block(graph, a.nodes, a.edges) and is_block(graph, b.nodes, b.edges)
  require every node in a.nodes { b.nodes.has(node) }
  claim a == b

  same_numbers(a.nodes, b.nodes, graph.node_count)
  same_numbers(a.edges, b.edges, graph.edges.size)
}

proof fn same_numbers(a: [Size], b: [Size], limit: Size) {
  require ascends_below(a, limit) and ascends_below(b, limit)
  require every number in 0..limit { a.has(number) == b.has(number) }
  claim a == b

  prove (every number in a { b.has(number) }) and every number in b { a.has(number) }

  same_members_sorted(a, b, (x, y) => x < y)
}

// Laid end to end, the trees' blocks are all the blocks.
pub proof fn flattened(graph: Graph, trees: [BlockTree<Size, Size>]) {
  require are_block_trees(graph, trees) and have_each_edge_once(graph, trees)
  claim are_all_blocks(graph, trees.flat_map(tree => tree.blocks))

  flattened_up_to(graph, trees, trees.size)
}

proof fn flattened_up_to(graph: Graph, trees: [BlockTree<Size, Size>], count: Int) {
  require are_block_trees(graph, trees) and 0 <= count <= trees.size

  spec all = trees[..count].flat_map(tree => tree.blocks)
  claim are_distinct_blocks(graph, all)
  claim every block in all {
    any i in 0..count { trees[i].blocks.has(block) }
  }

  claim every i in 0..count {
    every block in trees[i].blocks { all.has(block) }
  }

  decreases count

  if count > 0 {
    flattened_up_to(graph, trees, count - 1)
    earlier = trees[..count - 1].flat_map(tree => tree.blocks)
    prove every block in trees[count - 1].blocks { has_node(trees[count - 1], block.nodes[0]) }
    prove every block in earlier { not has_node(trees[count - 1], block.nodes[0]) }
  }
}
