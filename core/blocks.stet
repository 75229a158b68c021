// Builds each component's tree of blocks and cut nodes from the chains, in linear time.
//
// A chain that's a cycle starts a block, as does a bridge. Any other chain joins the block of the
// edge that it stopped at.

part proofs/blocks

import ./chains { Chains }
import ./forest { Forest }
import ./graph { Graph }
import ./reach { Loss, connects, end_besides, is_between_two, share_a_block }
import ./separation { belongs, is_analyzed, is_sealed }

// A largest connected part of the graph that no single node's loss would split. Both lists are in
// ascending order. A node with no neighbors is a block by itself, and a self-loop is in no block.
pub data Block<NodeId: Owned, EdgeId: Owned> { nodes: List<NodeId>, edges: List<EdgeId> }

// Says that a cut node is in a block. Both numbers are indexes into the lists of their BlockTree.
pub data Link { cut_node: Size, block: Size }

// One component's blocks and cut nodes, which the links join into a tree. The cut nodes are in
// ascending order, and the links are in order of cut node and then of block.
pub data BlockTree<NodeId: Owned, EdgeId: Owned> {
  blocks: List<Block<NodeId, EdgeId>>,
  cut_nodes: List<NodeId>,
  links: List<Link>,
}

// The block that holds the edge from a position to its parent. A root's is its tree's first block.
type Home { tree: Size, block: Size }

type Builder { trees: List<BlockTree<Size, Size>>, homes: List<Home> }

// Returns a tree for each component, in order of their lowest nodes.
pub fn trees(graph: Graph, forest: Forest, chains: Chains) -> List<BlockTree<Size, Size>> {
  proved require is_analyzed(graph, forest, chains)
  claim have_the_right_edges(graph, result)

  var builder = Builder { trees: [], homes: [] }
  for at in 0..graph.node_count {
    invariant builder.homes.size == at and builder.has_homes(forest, chains)

    prove every earlier in 0..at {
      head(forest, chains, earlier) <= earlier + 1
        and forest.is_under(head(forest, chains, earlier), forest.visits[earlier].root)
    }

    builder.add_home(forest, chains, at)
  }

  for node in 0..graph.node_count { builder.add_node(forest, node) }

  // A back edge is on a cycle with the tree's edge above its lower end, so they share a block.
  for edge, ends in graph.edges {
    invariant builder.has_edges_before(graph, forest, edge)

    if ends.a == ends.b { continue }
    home = builder.homes[forest.lower_end(ends)]
    builder.trees[home.tree].blocks[home.block].edges.push(edge)
  }

  proof finished(graph, forest, chains, builder)
  builder.trees
}

// Whether every edge but a self-loop is in a block, with just the edges that it shares one with.
pub spec fn have_the_right_edges(graph: Graph, trees: [BlockTree<Size, Size>]) -> Bool {
  (every tree in trees {
    every block in tree.blocks {
      every edge in block.edges {
        is_between_two(graph, edge) and every other in 0..graph.edges.size {
          block.edges.has(other) == share_a_block(graph, edge, other)
        }
      }
    }
  })
    and every edge in 0..graph.edges.size {
      if is_between_two(graph, edge) {
        any tree in trees {
          any block in tree.blocks { block.edges.has(edge) }
        }
      }
    }
}

// A root opens the block that its first child joins, so that a lone node has a block too.
fn Builder.add_home(edit self, forest: Forest, chains: Chains, at: Size) {
  visit = forest.visits[at]
  if at == visit.root {
    @trees.push(BlockTree { blocks: [], cut_nodes: [], links: [] })
  }

  if at == visit.root or (at > visit.root + 1 and chains.hangs_from_parent(forest, at)) {
    tree = @trees.size - 1
    @homes.push(Home { tree, block: @trees[tree].blocks.size })
    @trees[tree].blocks.push(Block { nodes: [], edges: [] })
  } else {
    @homes.push(@homes[visit.parent])
  }
}

// Puts a node in its own block and in each one that a child of it opens. If there are any of those,
// it's a cut node.
fn Builder.add_node(edit self, forest: Forest, node: Size) {
  claim @homes == old @homes and @trees.size == old @trees.size
  claim every i, tree in @trees { has_same_edges(tree, (old @trees)[i]) }

  at = forest.positions[node]
  home = @homes[at]
  edit tree = @trees[home.tree]
  tree.blocks[home.block].nodes.push(node)

  cut_node = tree.cut_nodes.size
  var child: Size = at + 1
  while child < forest.visits[at].end {
    block = @homes[child].block
    if block != home.block {
      if tree.cut_nodes.size == cut_node {
        tree.cut_nodes.push(node)
        tree.links.push(Link { cut_node, block: home.block })
      }

      tree.blocks[block].nodes.push(node)
      tree.links.push(Link { cut_node, block })
    }

    child = forest.visits[child].end
  }
}
