// The heads that the other proofs about blocks go by, and why each edge is put in just one block.

part of blocks

// The *head* of a position is the nearest one at or above it that hangs from its parent. A root has
// its first child's, if it has a child.
spec fn head(forest: Forest, chains: Chains, at: Int) -> Int {
  decreases max(at, 0)

  if not (0 <= at < forest.visits.size and at < chains.starts.size) { return at }
  visit = forest.visits[at]
  if visit.parent >= at {
    return if visit.end > at + 1 { at + 1 } else { at }
  }

  if chains.starts[at] >= visit.parent { at } else { head(forest, chains, visit.parent) }
}

spec fn edge_head(graph: Graph, forest: Forest, chains: Chains, edge: Int) -> Int {
  head(forest, chains, forest.lower_end(graph.edges[edge]))
}

spec fn Builder.has_edges_before(self, graph: Graph, forest: Forest, limit: Int) -> Bool {
  every i, tree in @trees {
    every j, block in tree.blocks {
      ascends_below(block.edges, limit) and every edge in 0..limit {
        home = @homes[forest.lower_end(graph.edges[edge])]
        block.edges.has(edge)
          == (graph.edges[edge].a != graph.edges[edge].b and home.tree == i and home.block == j)
      }
    }
  }
}

spec fn has_same_edges(tree: BlockTree<Size, Size>, before: BlockTree<Size, Size>) -> Bool {
  tree.blocks.size == before.blocks.size
    and every i, block in tree.blocks { block.edges == before.blocks[i].edges }
}

proof fn built_edges(graph: Graph, forest: Forest, chains: Chains, builder: Builder) {
  require is_analyzed(graph, forest, chains) and builder.is_laid_out(forest, chains)
  require builder.has_edges_before(graph, forest, graph.edges.size)
  claim have_each_edge_once(graph, builder.trees)

  prove every edge, ends in graph.edges {
    home = builder.homes[forest.lower_end(ends)]
    ends.a == ends.b or builder.trees[home.tree].blocks[home.block].edges.has(edge)
  }
}

proof fn head_is_above(graph: Graph, forest: Forest, chains: Chains, at: Int) {
  require is_analyzed(graph, forest, chains) and 0 <= at < graph.node_count

  spec top = head(forest, chains, at)
  claim top <= at + 1 and forest.is_under(top, forest.visits[at].root)
  claim if at != forest.visits[at].root {
    forest.is_under(at, top) and hangs(forest, chains, top) and every lower in top + 1..=at {
      not (forest.is_under(at, lower) and hangs(forest, chains, lower))
    }
  }

  decreases at

  parent = forest.visits[at].parent
  if chains.starts[at] < parent and parent < at { head_is_above(graph, forest, chains, parent) }
}

spec fn hangs(forest: Forest, chains: Chains, at: Int) -> Bool {
  0 <= at < forest.visits.size
    and forest.visits[at].parent < at
    and chains.starts[at] >= forest.visits[at].parent
}

// Two positions in the same sealed subtrees are connected. This descends to the nearest of those.
proof fn same_seals(
  graph: Graph,
  forest: Forest,
  chains: Chains,
  node: Int,
  a: Int,
  b: Int,
  top: Int,
) {
  require is_analyzed(graph, forest, chains)
    and forest.is_under(a, top)
    and 0 <= b < graph.node_count
  require is_sealed(forest, chains, :node(node), top)
    and forest.nodes[a] != node
    and forest.nodes[b] != node
  require every sealed in 0..graph.node_count {
    if is_sealed(forest, chains, :node(node), sealed) {
      forest.is_under(a, sealed) == forest.is_under(b, sealed)
    }
  }

  claim connects(graph, :node(node), forest.nodes[a], forest.nodes[b])
  decreases a - top

  prove every lower in top + 1..=a {
    if forest.is_under(a, lower) and is_sealed(forest, chains, :node(node), lower) {
      connects(graph, :node(node), forest.nodes[a], forest.nodes[b])
    }
  } by {
    same_seals(graph, forest, chains, node, a, b, lower)
  }

  if not connects(graph, :node(node), forest.nodes[a], forest.nodes[b]) {
    if forest.nodes[top] == node { sealed_child(graph, forest, chains, a, top) }
    separation.same_piece(graph, forest, chains, :node(node), top, a, b)
  }
}

// Losing a root seals the subtree of each child.
proof fn sealed_child(graph: Graph, forest: Forest, chains: Chains, at: Int, root: Int) {
  require is_analyzed(graph, forest, chains)
    and forest.is_under(at, root)
    and at != root
    and forest.visits[root].root == root
  claim any child in root + 1..=at {
    forest.is_under(at, child) and is_sealed(forest, chains, :node(forest.nodes[root]), child)
  }

  decreases at

  parent = forest.visits[at].parent
  if parent != root { sealed_child(graph, forest, chains, parent, root) }
}
