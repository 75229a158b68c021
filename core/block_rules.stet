// What it means for blocks and their trees to be right. Like reach.stet, this knows nothing of
// forests or chains, and none of it is compiled. The one definition of a block is `is_block`, in
// reach.stet.

part of blocks

// Whether there's one tree for each component, and no block is left out.
pub spec fn are_block_trees(graph: Graph, trees: [BlockTree<Size, Size>]) -> Bool {
  (every tree in trees { is_block_tree(graph, tree) })
    and (every node in 0..graph.node_count {
      (any tree in trees { has_node(tree, node) }) and every i, tree in trees {
        every earlier in 0..i {
          not (has_node(tree, node) and has_node(trees[earlier], node))
        }
      }
    })
    and every block: Block<Size, Size> {
      if is_block(graph, block.nodes, block.edges) {
        any tree in trees { tree.blocks.has(block) }
      }
    }
}

// Whether the trees are in order of their lowest nodes.
pub spec fn go_by_lowest(graph: Graph, trees: [BlockTree<Size, Size>]) -> Bool {
  opaque
  every i, tree in trees {
    every earlier in 0..i {
      any lowest in 0..graph.node_count {
        has_node(trees[earlier], lowest) and every node in 0..=lowest { not has_node(tree, node) }
      }
    }
  }
}

// Whether a list has every block of a graph once, and nothing else.
pub spec fn are_all_blocks(graph: Graph, blocks: [Block<Size, Size>]) -> Bool {
  are_distinct_blocks(graph, blocks)
    and (every block: Block<Size, Size> {
      if is_block(graph, block.nodes, block.edges) { blocks.has(block) }
    })
    and (every node in 0..graph.node_count {
      any block in blocks { block.nodes.has(node) }
    })
    and every edge, ends in graph.edges {
      ends.a == ends.b or any block in blocks { block.edges.has(edge) }
    }
}

pub spec fn is_block_tree(graph: Graph, tree: BlockTree<Size, Size>) -> Bool {
  are_distinct_blocks(graph, tree.blocks)
    and spans_a_component(graph, tree)
    and has_the_right_cut_nodes(graph, tree)
    and has_the_right_links(tree)
    and is_a_tree(tree)
}

pub spec fn are_distinct_blocks(graph: Graph, blocks: [Block<Size, Size>]) -> Bool {
  every j, block in blocks {
    is_block(graph, block.nodes, block.edges)
      and every earlier in 0..j { blocks[earlier].nodes != block.nodes }
  }
}

// Whether a tree's blocks hold exactly what any one of their nodes can reach.
pub spec fn spans_a_component(graph: Graph, tree: BlockTree<Size, Size>) -> Bool {
  opaque
  every a in 0..graph.node_count {
    if has_node(tree, a) {
      every b in 0..graph.node_count { has_node(tree, b) == connects(graph, :nothing, a, b) }
    }
  }
}

// Whether the links join everything, and make no cycle. That's so if every cut node has a link, and
// each block after the first meets those before it at exactly one cut node.
pub spec fn is_a_tree(tree: BlockTree<Size, Size>) -> Bool {
  opaque
  tree.blocks.size > 0
    and (every cut_node in 0..tree.cut_nodes.size {
      any block in 0..tree.blocks.size { is_linked(tree.links, cut_node, block) }
    })
    and every block in 1..tree.blocks.size {
      any cut_node in 0..tree.cut_nodes.size {
        every other in 0..tree.cut_nodes.size {
          leads_back(tree.links, other, block) == (other == cut_node)
        }
      }
    }
}

// Whether a cut node is linked to both a block and an earlier one.
pub spec fn leads_back(links: [Link], cut_node: Int, block: Int) -> Bool {
  is_linked(links, cut_node, block)
    and any earlier in 0..block { is_linked(links, cut_node, earlier) }
}

pub spec fn has_node(tree: BlockTree<Size, Size>, node: Int) -> Bool {
  any block in tree.blocks { block.nodes.has(node) }
}

// Whether a tree lists just the cut nodes that are in its blocks, in ascending order.
pub spec fn has_the_right_cut_nodes(graph: Graph, tree: BlockTree<Size, Size>) -> Bool {
  ascends_below(tree.cut_nodes, graph.node_count) and every node in 0..graph.node_count {
    tree.cut_nodes.has(node) == (has_node(tree, node) and reach.is_cut_node(graph, node))
  }
}

// Whether each cut node is linked to just the blocks that it's in, once each and in order.
pub spec fn has_the_right_links(tree: BlockTree<Size, Size>) -> Bool {
  opaque
  (every i, link in tree.links {
    link.cut_node < tree.cut_nodes.size
      and link.block < tree.blocks.size
      and every earlier in 0..i { comes_before(tree.links[earlier], link) }
  })
    and every cut_node, node in tree.cut_nodes {
      every j, block in tree.blocks { is_linked(tree.links, cut_node, j) == block.nodes.has(node) }
    }
}

pub spec fn is_linked(links: [Link], cut_node: Int, block: Int) -> Bool {
  any link in links { link.cut_node == cut_node and link.block == block }
}

pub spec fn comes_before(a: Link, b: Link) -> Bool {
  a.cut_node < b.cut_node or (a.cut_node == b.cut_node and a.block < b.block)
}

// Whether every edge but a self-loop is in a block, and none is in two. `is_block` says which edges
// a block has, but leaves it to be proved that each edge gets one.
pub spec fn have_each_edge_once(graph: Graph, trees: [BlockTree<Size, Size>]) -> Bool {
  opaque
  (every edge, ends in graph.edges {
    ends.a == ends.b or any tree in trees {
      any block in tree.blocks { block.edges.has(edge) }
    }
  })
    and every i, tree in trees {
      every j, block in tree.blocks {
        every edge in block.edges { is_only_in(trees, i, j, edge) }
      }
    }
}

spec fn is_only_in(trees: [BlockTree<Size, Size>], tree: Int, block: Int, edge: Int) -> Bool {
  every i, other_tree in trees {
    every j, other in other_tree.blocks { not other.edges.has(edge) or (i == tree and j == block) }
  }
}
