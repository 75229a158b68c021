// The analysis of a graph whose nodes and edges are already numbered from 0. It takes linear time.
// Its supply studies are in study/by_number.stet.
//
// As with an index into a list, it's a panic to give a number that's out of range.

pub module

part study/by_number

import ./core/amounts
import ./core/answers
import ./core/blocks
import ./core/branches { Branches }
import ./core/chains { Chains }
import ./core/feed as feeds { Feed }
import ./core/forest { Forest }
import ./core/graph as graphs { Adjacency, Graph }
import ./core/impacts
import ./core/lifelines { Lifelines }
import ./core/pieces
import ./core/reach
import ./core/separation
import ./core/supply_rules { Network }

pub type Ends = graphs.Ends
pub type Block = blocks.Block<Size, Size>
pub type BlockTree = blocks.BlockTree<Size, Size>
pub type Link = blocks.Link

pub type Analysis { graph: Graph, forest: Forest, chains: Chains, is_cut: List<Bool> }
  claim separation.is_analyzed(@graph, @forest, @chains)
  claim @forest.has_lowest_roots()
  claim @chains.are_cuts(@forest, @is_cut)

// The graph that was analyzed, for the claims of bridges.stet.
internal spec fn Analysis.subject(self) -> Graph { @graph }

internal fn Analysis.has_counts(self, node_count: Size, edge_count: Size) -> Bool {
  @graph.node_count == node_count and @graph.edges.size == edge_count
}

// The nodes are those below `node_count`, and an edge's number is its index in `edges`.
pub fn analyze(node_count: Size, take edges: List<Ends>) -> Analysis {
  require every ends in edges { ends.a < node_count and ends.b < node_count }
  claim result.graph.node_count == node_count and result.graph.edges == old edges
  claim never panics
  claim terminates

  graph = Graph { node_count, edges }
  adjacency = Adjacency.of(graph)
  forest = Forest.of(graph, adjacency)
  chains = Chains.of(graph, adjacency, forest)
  is_cut = chains.find_cuts(forest)
  Analysis { graph, forest, chains, is_cut }
}

// Whether deleting an edge would leave no way between its ends. It takes constant time.
pub fn Analysis.is_bridge(self, edge: Size) -> Bool {
  require edge < @graph.edges.size
  claim result == reach.is_bridge(@graph, edge) by {
    separation.bridge_test(@graph, @forest, @chains, edge)
  }

  claim never panics
  claim terminates

  @chains.is_bridge(@graph, @forest, edge)
}

// Whether deleting a node would part two others that are connected. It takes constant time.
pub fn Analysis.is_cut_node(self, node: Size) -> Bool {
  require node < @graph.node_count
  claim result == reach.is_cut_node(@graph, node) by {
    separation.cut_test(@graph, @forest, @chains, node)
  }

  claim never panics
  claim terminates

  @is_cut[@forest.positions[node]]
}

// Returns the bridges in ascending order.
pub fn Analysis.bridges(self) -> List<Size> {
  claim result == range_list(0, @graph.edges.size).filter(edge => reach.is_bridge(@graph, edge))
  claim never panics
  claim terminates

  var bridges = List<Size>()
  for edge in 0..@graph.edges.size {
    if @is_bridge(edge) { bridges.push(edge) }
  }

  bridges
}

// Returns the cut nodes in ascending order.
pub fn Analysis.cut_nodes(self) -> List<Size> {
  claim result == range_list(0, @graph.node_count).filter(node => reach.is_cut_node(@graph, node))
  claim never panics
  claim terminates

  var cut_nodes = List<Size>()
  for node in 0..@graph.node_count {
    if @is_cut_node(node) { cut_nodes.push(node) }
  }

  cut_nodes
}

// Returns the nodes of each connected component. The components are in order of their lowest nodes.
pub fn Analysis.components(self) -> List<List<Size>> {
  claim reach.are_components(@graph, result) and reach.go_by_lowest(result)
  claim never panics
  claim terminates

  pieces.components(@graph, @forest, @chains)
}

// Builds the tree of blocks and cut nodes for each component, in the same order as `components`.
pub fn Analysis.block_trees(self) -> List<BlockTree> {
  claim blocks.have_each_edge_once(@graph, result)
  claim blocks.are_block_trees(@graph, result) and blocks.go_by_lowest(@graph, result)
  claim never panics
  claim terminates

  blocks.trees(@graph, @forest, @chains)
}

// Builds the blocks of all the components, in the order that `block_trees` has them.
pub fn Analysis.blocks(self) -> List<Block> {
  claim blocks.are_all_blocks(@graph, result)
  claim result == @block_trees().flat_map(tree => tree.blocks)
  claim never panics
  claim terminates

  trees = @block_trees()
  spec built = trees
  var all = List<Block>()
  for done, tree in take trees {
    invariant all == built[..done].flat_map(each => each.blocks)

    all.append(tree.blocks)
  }

  proof blocks.flattened(@graph, built)
  all
}

// Returns what would be left of an edge's component without it: two pieces for a bridge, or else
// one. The time is in proportion to the number of nodes in them.
pub fn Analysis.pieces_without_edge(self, edge: Size) -> List<List<Size>> {
  require edge < @graph.edges.size
  claim reach.are_pieces(@graph, :edge(edge), @graph.edges[edge].a, result)
  claim never panics
  claim terminates

  pieces.without_edge(@graph, @forest, @chains, edge)
}

// Returns what would be left of a node's component without it: several pieces for a cut node, none
// for a node that's alone, or else one. The time is in proportion to the number of nodes in them.
pub fn Analysis.pieces_without_node(self, node: Size) -> List<List<Size>> {
  require node < @graph.node_count
  claim reach.are_pieces(@graph, :node(node), node, result)
  claim never panics
  claim terminates

  pieces.without_node(@graph, @forest, @chains, node)
}
