// Builds each component's tree of blocks and cut nodes from the chains, in linear time.
//
// A chain that's a cycle starts a block, as does a bridge. Any other chain joins the block of the
// edge that it stopped at.

part block_rules, proofs/blocks, proofs/homes, proofs/links, proofs/members, proofs/trees

import ./chains { Chains }
import ./forest { Forest }
import ./graph { Graph }
import ./reach { Loss, ascends_below, connects, hold_together, is_block }
import ./separation { belongs, is_analyzed, is_sealed }

// A largest connected part of the graph that no single node's loss would split. Both lists are in
// ascending order. A node with no neighbors is a block by itself, and a self-loop is in no block.
pub data Block<NodeId: Owned, EdgeId: Owned> { nodes: List<NodeId>, edges: List<EdgeId> }

// Says that a cut node is in a block. Both numbers are indexes into the lists of their BlockTree.
pub data Link { cut_node: Size, block: Size }

// One component's blocks and cut nodes, which the links join into a tree. The cut nodes are in
// ascending order, and the links are in order of cut node and then of block.
pub data BlockTree<NodeId: Owned, EdgeId: Owned> {
  blocks: List<Block<NodeId, EdgeId>>,
  cut_nodes: List<NodeId>,
  links: List<Link>,
}

// The block that holds the edge from a position to its parent. A root's is its tree's first block.
type Home { tree: Size, block: Size }

type Builder { trees: List<BlockTree<Size, Size>>, homes: List<Home> }

// Returns a tree for each component, in order of their lowest nodes.
pub fn trees(graph: Graph, forest: Forest, chains: Chains) -> List<BlockTree<Size, Size>> {
  proved require is_analyzed(graph, forest, chains)
  proved require forest.has_lowest_roots()
  claim have_each_edge_once(graph, result)
  claim are_block_trees(graph, result) and go_by_lowest(graph, result)
  claim never panics
  claim terminates

  var builder = Builder.new(graph, forest, chains)
  builder.add_nodes(graph, forest, chains)
  builder.add_edges(graph, forest, chains)
  proof built_edges(graph, forest, chains, builder)
  proof built_trees(graph, forest, chains, builder)
  proof built_in_order(graph, forest, chains, builder)
  builder.trees
}

// Gives each position its home, in trees whose blocks are still empty.
fn Builder.new(graph: Graph, forest: Forest, chains: Chains) -> Builder {
  proved require is_analyzed(graph, forest, chains)
  claim result.is_laid_out(forest, chains) and result.is_blank()
  claim never panics

  var builder = Builder { trees: [], homes: [] }
  for at in 0..graph.node_count {
    invariant builder.homes.size == at and builder.is_blank()
    invariant builder.has_room() and builder.is_all_used()
    invariant are_homes(forest, chains, builder.homes)
    invariant at == 0 or builder.homes[at - 1].tree == builder.trees.size - 1

    builder.add_home(forest, chains, at)
  }

  proof laid_out(graph, forest, chains, builder)
  builder
}

// A root opens the block that its first child joins, so that a lone node has a block too.
fn Builder.add_home(edit self, forest: Forest, chains: Chains, at: Size) {
  visit = forest.visits[at]
  if at == visit.root {
    @trees.push(BlockTree { blocks: [], cut_nodes: [], links: [] })
  }

  if at == visit.root or (at > visit.root + 1 and chains.hangs_from_parent(forest, at)) {
    tree = @trees.size - 1
    @homes.push(Home { tree, block: @trees[tree].blocks.size })
    @trees[tree].blocks.push(Block { nodes: [], edges: [] })
  } else {
    @homes.push(@homes[visit.parent])
  }
}

// `chains` is only for the claims, here and in `add_edges`.
fn Builder.add_nodes(edit self, graph: Graph, forest: Forest, chains: Chains) {
  proved require is_analyzed(graph, forest, chains)
  proved require @is_laid_out(forest, chains) and @is_blank()
  claim @is_laid_out(forest, chains) and @has_edges_before(graph, forest, 0)
  claim @has_nodes_before(forest, graph.node_count) and @has_cuts_before(forest, graph.node_count)
  claim never panics
  claim terminates

  for node in 0..graph.node_count {
    invariant @has_nodes_before(forest, node) and @has_cuts_before(forest, node)

    index = @homes[forest.positions[node]].tree
    spec before = @trees[index]
    add_node(edit @trees[index], graph, forest, chains, @homes, node)
    proof links_stay_right(forest, @homes, node, @trees[index], before)
  }
}

// Puts a node in its own block and in each one that a child of it opens. If there are any of those,
// it's a cut node. `graph` and `chains` are only for the claims.
fn add_node(
  edit tree: BlockTree<Size, Size>,
  graph: Graph,
  forest: Forest,
  chains: Chains,
  homes: [Home],
  node: Size,
) {
  proved require is_analyzed(graph, forest, chains) and node < graph.node_count
  proved require homes.size == graph.node_count and are_homes(forest, chains, homes)
  proved require has_openers(
    forest,
    chains,
    homes,
    homes[forest.positions[node]].tree,
    tree.blocks.size,
  )
  claim has_same_edges(tree, old tree)
  claim has_node_added(forest, homes, node, graph.node_count, tree, old tree)
  claim has_links_added(forest, homes, node, graph.node_count, tree, old tree)
  claim never panics
  claim terminates

  at = forest.positions[node]
  home = homes[at]
  tree.blocks[home.block].nodes.push(node)

  cut_node = tree.cut_nodes.size
  var child: Size = at + 1
  while child < forest.visits[at].end {
    invariant at < child <= forest.visits[at].end
    invariant child == forest.visits[at].end or forest.visits[child].parent == at
    invariant has_node_added(forest, homes, node, child, tree, old tree)
    invariant has_links_added(forest, homes, node, child, tree, old tree)

    block = homes[child].block
    if block != home.block {
      if tree.cut_nodes.size == cut_node {
        tree.cut_nodes.push(node)
        tree.links.push(Link { cut_node, block: home.block })
      }

      tree.blocks[block].nodes.push(node)
      tree.links.push(Link { cut_node, block })
    }

    child = forest.visits[child].end
  }
}

// A back edge is on a cycle with the tree's edge above its lower end, so they share a block.
fn Builder.add_edges(edit self, graph: Graph, forest: Forest, chains: Chains) {
  proved require is_analyzed(graph, forest, chains)
  proved require @is_laid_out(forest, chains) and @has_edges_before(graph, forest, 0)
  proved require @has_nodes_before(forest, graph.node_count)
    and @has_cuts_before(forest, graph.node_count)
  claim @is_laid_out(forest, chains) and @has_edges_before(graph, forest, graph.edges.size)
  claim @has_nodes_before(forest, graph.node_count) and @has_cuts_before(forest, graph.node_count)
  claim never panics

  for edge, ends in graph.edges {
    invariant @has_edges_before(graph, forest, edge)

    if ends.a == ends.b { continue }
    home = @homes[forest.lower_end(ends)]
    @trees[home.tree].blocks[home.block].edges.push(edge)
  }
}
