// Finds the single points of failure in an undirected graph: the bridges and the cut nodes. It also
// builds each component's tree of blocks, and lists the pieces that any one removal would leave.
// Given sources and demands, it says who each loss cuts off, which is in study/by_id.stet.
//
// This module works with your own ids, which it sorts and numbers. If your nodes and edges are
// already numbered from 0, the module `numbered` gives the same answers without that step.

pub module

part core/id_rules, core/input, core/proofs/ids, core/proofs/reordering, study/by_id

import ./core/amounts
import ./core/answers
import ./core/blocks
import ./core/flips
import ./core/graph { Graph }
import ./core/listings { Listings }
import ./core/numbering { Before, Numbering, is_first, is_order, is_same }
import ./core/reach
import ./numbered

// An undirected edge. For a self-loop, `a` and `b` are the same node.
pub data Edge<NodeId: Owned, EdgeId: Owned> { id: EdgeId, a: NodeId, b: NodeId }

pub fn Edge.new(take id: EdgeId, take a: NodeId, take b: NodeId) -> Edge<NodeId, EdgeId> {
  claim identical(result.id, id) and identical(result.a, a) and identical(result.b, b)

  Edge { id, a, b }
}

pub type Block<NodeId: Owned, EdgeId: Owned> = blocks.Block<NodeId, EdgeId>
pub type BlockTree<NodeId: Owned, EdgeId: Owned> = blocks.BlockTree<NodeId, EdgeId>
pub type Link = blocks.Link

// Two edges with different ends had this id, so an answer about it could have meant either.
pub data DuplicateEdge<EdgeId: Owned> { id: EdgeId }
pub data UnknownNode<NodeId: Owned> { id: NodeId }
pub data UnknownEdge<EdgeId: Owned> { id: EdgeId }

pub DuplicateEdge<EdgeId: Owned + Shown> is Shown {
  fn text(self) -> Text { "the edge {@id} is listed with different ends" }
}

pub UnknownNode<NodeId: Owned + Shown> is Shown {
  fn text(self) -> Text { "the graph has no node {@id}" }
}

pub UnknownEdge<EdgeId: Owned + Shown> is Shown {
  fn text(self) -> Text { "the graph has no edge {@id}" }
}

// What's known about one graph. It has its own copy of the ids, and never changes.
pub type Analysis<NodeId: Copy + Owned, EdgeId: Copy + Owned> {
  node_numbering: Numbering<NodeId>,
  edge_numbering: Numbering<EdgeId>,
  by_number: numbered.Analysis,
}
  // This isn't a claim, since every user's release would then have to prove the numbering again.
  where by_number.has_counts(node_numbering.ids.size, edge_numbering.ids.size)

// Analyzes a graph whose ids can be compared with `<`. Its nodes are the ends of its edges, and any
// others in `nodes`. An edge may be listed any number of times, from either end, and counts once.
// (`Key` rules out floats, since NaN has no place in an order.)
pub fn analyze<NodeId: Key + Ordered + Copy + Owned, EdgeId: Key + Ordered + Copy + Owned>(
  edges: [Edge<NodeId, EdgeId>],
  nodes: [NodeId] = [],
) -> Analysis<NodeId, EdgeId> fails DuplicateEdge<EdgeId> {
  claim fails == has_conflict(edges, (a, b) => a < b, (a, b) => a < b)
  claim if fails DuplicateEdge { id } {
    is_lowest_conflict(id, edges, (a, b) => a < b, (a, b) => a < b)
  }

  claim if succeeds {
    result.is_of(edges, nodes)
      and (every a: NodeId {
        every b: NodeId { result.node_numbering.before(a, b) == (a < b) }
      })
      and every a: EdgeId {
        every b: EdgeId { result.edge_numbering.before(a, b) == (a < b) }
      }
  }

  claim never panics
  claim terminates

  // `<` is always a consistent order of a Key, so it isn't worth the time to check.
  input = number_input(edges, nodes, is_less, is_less)
  spec given = input
  proof conflicts_agree(given)
  analysis = input.analyze()
  proof merge_agrees(given, analysis.graph().edges)
  analysis
}

fn is_less<Id: Ordered>(a: Id, b: Id) -> Bool { a < b }

// Analyzes a graph with your own way to compare ids. Each function says whether its first id comes
// strictly before its second, and has to be a consistent order, as for a sort. Two ids are the same
// if neither comes first, and answers then use whichever of them was given first.
//
// It's a panic if a comparison is caught contradicting the sorted order. Only some pairs of ids are
// tried, so README.md says which they are, and which mistakes can get through.
pub fn analyze_by<NodeId: Copy + Owned, EdgeId: Copy + Owned>(
  edges: [Edge<NodeId, EdgeId>],
  take node_before: Before<NodeId>,
  take edge_before: Before<EdgeId>,
  nodes: [NodeId] = [],
) -> Analysis<NodeId, EdgeId> fails DuplicateEdge<EdgeId> {
  spec is_consistent_on_edges = is_order(edge_ids(edges), old edge_before)
  spec is_consistent_on_both =
    is_consistent_on_edges and is_order(node_ids(edges, nodes), old node_before)
  claim if is_consistent_on_both { fails == has_conflict(edges, node_before, edge_before) }
  claim if is_consistent_on_both and fails DuplicateEdge { id } {
    is_lowest_conflict(id, edges, node_before, edge_before)
  }

  // The two claims above need both comparisons to be consistent. This one holds even if that of the
  // nodes isn't, so edges whose ids all differ never get a `DuplicateEdge`.
  claim if is_consistent_on_edges and fails { has_repeat(edges, edge_before) }

  claim if is_consistent_on_both and succeeds { result.is_of(edges, nodes) }
  claim if succeeds { result.agrees_with_comparisons(edges, nodes) }
  claim if fails { Input.check_comparisons returned _ }
  claim if succeeds { identical(result.node_numbering.before, node_before) }
  claim if succeeds { identical(result.edge_numbering.before, edge_before) }
  claim if is_consistent_on_both { numbering.refuse_order never called }
  claim never panics except [numbering.refuse_order]
  claim terminates

  input = number_input(edges, nodes, node_before, edge_before)
  spec given = input
  proof if is_consistent_on_both { consistent_comparisons_pass(given) }
  input.check_comparisons()

  proof if is_consistent_on_edges { repeats_agree(given) }
  proof if is_consistent_on_both { conflicts_agree(given) }
  analysis = input.analyze()
  proof if is_consistent_on_both { merge_agrees(given, analysis.graph().edges) }
  proof checks_hold(given, analysis.graph().edges)
  analysis
}

// Returns the edges whose loss would leave no way between their ends, in ascending order.
pub fn Analysis.bridges(self) -> List<EdgeId> {
  claim @edge_numbering.are_ids_of(result, @by_number.bridges())
  claim never panics
  claim terminates

  @edge_numbering.ids_of(@by_number.bridges())
}

// Returns the nodes whose loss would part two others that are connected, in ascending order.
pub fn Analysis.cut_nodes(self) -> List<NodeId> {
  claim @node_numbering.are_ids_of(result, @by_number.cut_nodes())
  claim never panics
  claim terminates

  @node_numbering.ids_of(@by_number.cut_nodes())
}

pub fn Analysis.is_bridge(self, edge: EdgeId) -> Bool fails UnknownEdge<EdgeId> {
  claim if @edge_numbering.number_of(edge) is some(number) {
    succeeds and result == reach.is_bridge(@graph(), number)
  }

  claim if @edge_numbering.lacks(edge) { fails }
  claim if fails UnknownEdge { id } { identical(id, edge) }
  claim never panics
  claim terminates

  @by_number.is_bridge(edge_number(@edge_numbering, edge))
}

pub fn Analysis.is_cut_node(self, node: NodeId) -> Bool fails UnknownNode<NodeId> {
  claim if @node_numbering.number_of(node) is some(number) {
    succeeds and result == reach.is_cut_node(@graph(), number)
  }

  claim if @node_numbering.lacks(node) { fails }
  claim if fails UnknownNode { id } { identical(id, node) }
  claim never panics
  claim terminates

  @by_number.is_cut_node(node_number(@node_numbering, node))
}

// Returns the nodes of each connected component. The components are in order of their lowest nodes.
pub fn Analysis.components(self) -> List<List<NodeId>> {
  claim @names_pieces(result, @by_number.components())
  claim never panics
  claim terminates

  @named(@by_number.components())
}

// Returns what would be left of an edge's component without it: two pieces for a bridge, or else
// one. After a binary search for the id, the time is in proportion to the number of nodes in them.
pub fn Analysis.pieces_without_edge(self, edge: EdgeId) -> List<List<NodeId>>
    fails UnknownEdge<EdgeId> {
  claim if @edge_numbering.number_of(edge) is some(number) {
    succeeds and @names_pieces(result, @by_number.pieces_without_edge(number))
  }

  claim if @edge_numbering.lacks(edge) { fails }
  claim if fails UnknownEdge { id } { identical(id, edge) }
  claim never panics
  claim terminates

  @named(@by_number.pieces_without_edge(edge_number(@edge_numbering, edge)))
}

// Returns what would be left of a node's component without it: several pieces for a cut node, none
// for a node that's alone, or else one. It costs what `pieces_without_edge` does.
pub fn Analysis.pieces_without_node(self, node: NodeId) -> List<List<NodeId>>
    fails UnknownNode<NodeId> {
  claim if @node_numbering.number_of(node) is some(number) {
    succeeds and @names_pieces(result, @by_number.pieces_without_node(number))
  }

  claim if @node_numbering.lacks(node) { fails }
  claim if fails UnknownNode { id } { identical(id, node) }
  claim never panics
  claim terminates

  @named(@by_number.pieces_without_node(node_number(@node_numbering, node)))
}

// Builds the tree of blocks and cut nodes for each component, in the same order as `components`.
pub fn Analysis.block_trees(self) -> List<BlockTree<NodeId, EdgeId>> {
  claim @names_trees(result, @by_number.block_trees())
  claim never panics
  claim terminates

  @by_number.block_trees().map(tree => @named_tree(tree))
}

// Builds the blocks of all the components, in the order that `block_trees` has them.
pub fn Analysis.blocks(self) -> List<Block<NodeId, EdgeId>> {
  claim @names_blocks(result, @by_number.blocks())
  claim never panics
  claim terminates

  @named_blocks(@by_number.blocks())
}

// Every question finds its id by one of these two, whether it's put to an analysis or to a study.
fn node_number<Id: Copy + Owned>(node_numbering: Numbering<Id>, id: Id) -> Size {
  node_numbering.find(id) else fail UnknownNode { id }
}

fn edge_number<Id: Copy + Owned>(edge_numbering: Numbering<Id>, id: Id) -> Size {
  edge_numbering.find(id) else fail UnknownEdge { id }
}

fn Analysis.named(self, pieces: [List<Size>]) -> List<List<NodeId>> {
  claim @names_pieces(result, pieces)

  pieces.map(piece => @node_numbering.ids_of(piece))
}

fn Analysis.named_blocks(self, blocks: [numbered.Block]) -> List<Block<NodeId, EdgeId>> {
  claim @names_blocks(result, blocks)

  blocks.map(block => @named_block(block))
}

fn Analysis.named_block(self, block: numbered.Block) -> Block<NodeId, EdgeId> {
  claim @node_numbering.are_ids_of(result.nodes, block.nodes)
    and @edge_numbering.are_ids_of(result.edges, block.edges)

  Block { nodes: @node_numbering.ids_of(block.nodes), edges: @edge_numbering.ids_of(block.edges) }
}

fn Analysis.named_tree(self, tree: numbered.BlockTree) -> BlockTree<NodeId, EdgeId> {
  claim @names_tree(result, tree)

  BlockTree {
    blocks: @named_blocks(tree.blocks),
    cut_nodes: @node_numbering.ids_of(tree.cut_nodes),
    links: tree.links,
  }
}
