// Generic code is proved for the types that the package gives it, so this gives it some that stand
// for a user's. Nothing runs this, and users can't import it.

import ./bridges { Analysis, Edge }
import ./core/numbering { Before }

// The comparisons may be any at all, even ones that tie ids or aren't an order.
pub fn analyze_by_any_comparison(
  edges: [Edge<Int, Int>],
  nodes: [Int],
  take node_before: Before<Int>,
  take edge_before: Before<Int>,
) -> Analysis<Int, Int> {
  bridges.analyze_by(edges, node_before, edge_before, nodes)
}

pub fn ask_everything(analysis: Analysis<Int, Int>, id: Int) {
  _ = (analysis.bridges(), analysis.cut_nodes(), analysis.components())
  _ = (analysis.blocks(), analysis.block_trees())
  _ = (analysis.is_bridge(id), analysis.pieces_without_edge(id))
  _ = (analysis.is_cut_node(id), analysis.pieces_without_node(id))
}
