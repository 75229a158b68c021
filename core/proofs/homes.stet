// How the homes number the blocks. Each block is *opened* by the first position whose home it is.

part of blocks

spec fn opens(forest: Forest, chains: Chains, at: Int) -> Bool {
  0 <= at < forest.visits.size
    and at < chains.starts.size
    and (at == forest.visits[at].root
      or (at > forest.visits[at].root + 1 and chains.starts[at] >= forest.visits[at].parent))
}

// A position that opens a block has a later home than all before it. Any other has its parent's.
spec fn are_homes(forest: Forest, chains: Chains, homes: [Home]) -> Bool {
  homes.size <= forest.visits.size and every at, home in homes {
    visit = forest.visits[at]
    visit.root <= at
      and visit.parent <= at
      and home.tree == homes[visit.root].tree
      and (at != visit.root or home.block == 0)
      and if opens(forest, chains, at) {
        every earlier in 0..at {
          homes[earlier].tree < home.tree
            or (homes[earlier].tree == home.tree and homes[earlier].block < home.block)
        }
      } else {
        home == homes[visit.parent]
      }
  }
}

spec fn is_used(homes: [Home], tree: Int, block: Int) -> Bool {
  any home in homes { home.tree == tree and home.block == block }
}

spec fn opener(homes: [Home], tree: Int, block: Int) -> Int {
  opaque
  homes.find_where(home => home.tree == tree and home.block == block) else 0
}

// Whether the homes in a tree are its first `count` blocks, each with a position that opens it.
spec fn has_openers(forest: Forest, chains: Chains, homes: [Home], tree: Int, count: Int) -> Bool {
  count > 0
    and (every home in homes { home.tree != tree or home.block < count })
    and every block in 0..count {
      at = opener(homes, tree, block)
      opens(forest, chains, at)
        and at < homes.size
        and homes[at].tree == tree
        and homes[at].block == block
    }
}

spec fn Builder.is_laid_out(self, forest: Forest, chains: Chains) -> Bool {
  @homes.size == forest.visits.size
    and are_homes(forest, chains, @homes)
    and @has_room()
    and every i, tree in @trees { has_openers(forest, chains, @homes, i, tree.blocks.size) }
}

spec fn Builder.has_room(self) -> Bool {
  every home in @homes {
    home.tree < @trees.size and home.block < @trees[home.tree].blocks.size
  }
}

spec fn Builder.is_all_used(self) -> Bool {
  every i, tree in @trees {
    tree.blocks.size > 0 and every j in 0..tree.blocks.size { is_used(@homes, i, j) }
  }
}

spec fn Builder.is_blank(self) -> Bool {
  every tree in @trees {
    tree.cut_nodes.size == 0
      and tree.links.size == 0
      and every block in tree.blocks { block.nodes.size == 0 and block.edges.size == 0 }
  }
}

proof fn laid_out(graph: Graph, forest: Forest, chains: Chains, builder: Builder) {
  require is_analyzed(graph, forest, chains) and builder.homes.size == graph.node_count
  require are_homes(forest, chains, builder.homes) and builder.has_room() and builder.is_all_used()
  claim builder.is_laid_out(forest, chains)
}

// Two positions have the same home just when they have the same head.
proof fn same_home(graph: Graph, forest: Forest, chains: Chains, homes: [Home], a: Int, b: Int) {
  require is_analyzed(graph, forest, chains) and homes.size == graph.node_count
  require are_homes(forest, chains, homes) and 0 <= a < homes.size and 0 <= b < homes.size
  claim (homes[a] == homes[b]) == (head(forest, chains, a) == head(forest, chains, b))
  decreases a + b

  if not opens(forest, chains, a) {
    same_home(graph, forest, chains, homes, forest.visits[a].parent, b)
  } else if not opens(forest, chains, b) {
    same_home(graph, forest, chains, homes, a, forest.visits[b].parent)
  }
}
