// Generic code is proved for the types that the package gives it, so this gives it some that stand
// for a user's. Nothing runs this, and users can't import it.

import ./bridges { Analysis, Demand, Edge, Study }
import ./core/numbering { Before, is_same }

// The comparisons may be any at all, even ones that tie ids or aren't an order.
pub fn analyze_by_any_comparison(
  edges: [Edge<Int, Int>],
  nodes: [Int],
  take node_before: Before<Int>,
  take edge_before: Before<Int>,
) -> Analysis<Int, Int> {
  // A node that ties with every id, as NaN does, can't swallow an edge between two different nodes.
  spec has_wildcard = any id in bridges.node_ids(edges, nodes) {
    every other: Int { is_same(id, other, old node_before) }
  }

  claim if has_wildcard and succeeds {
    every edge in edges { is_same(edge.a, edge.b, node_before) }
  }

  bridges.analyze_by(edges, node_before, edge_before, nodes)
}

// This has each answer proved for such comparisons too.
pub fn ask_everything(analysis: Analysis<Int, Int>, id: Int) {
  _ = (analysis.bridges(), analysis.cut_nodes(), analysis.components())
  _ = (analysis.blocks(), analysis.block_trees())
  _ = (analysis.is_bridge(id), analysis.pieces_without_edge(id))
  _ = (analysis.is_cut_node(id), analysis.pieces_without_node(id))
}

pub fn study_everything(
  analysis: Analysis<Int, Int>,
  sources: [Int],
  demands: [Demand<Int>],
  id: Int,
) {
  study = analysis.study(sources, demands)
  _ = (study.unsupplied(), study.worst_edges(), study.worst_nodes())
  _ = (study.impact_of_edge(id), study.cut_off_by_edge(id))
  _ = (study.impact_of_node(id), study.cut_off_by_node(id), study.dependencies(id))
}

// Whether all the listings with one id join the same two nodes.
spec fn ids_keep_their_ends(edges: [Edge<Int, Int>]) -> Bool {
  every one in edges {
    every two in edges {
      one.id != two.id or (one.a == two.a and one.b == two.b) or (one.a == two.b and one.b == two.a)
    }
  }
}

// The claims on a question only apply if its id can be placed in the order. These two show that it
// always can after `analyze`: a question is answered just when its id was given.
pub fn ask_about_edge(edges: [Edge<Int, Int>], nodes: [Int], id: Int) -> Bool {
  claim succeeds == (ids_keep_their_ends(edges) and any edge in edges { edge.id == id })

  bridges.analyze(edges, nodes).is_bridge(id)
}

pub fn ask_about_node(edges: [Edge<Int, Int>], nodes: [Int], id: Int) -> Bool {
  claim succeeds
    == (ids_keep_their_ends(edges)
      and (nodes.has(id) or any edge in edges { edge.a == id or edge.b == id }))

  prove bridges.node_ids(edges, nodes).has(id)
    == (nodes.has(id) or any edge in edges { edge.a == id or edge.b == id })
  bridges.analyze(edges, nodes).is_cut_node(id)
}

// Likewise a study is made just when its nodes were given, and its amounts are allowed.
pub fn make_study(
  edges: [Edge<Int, Int>],
  nodes: [Int],
  sources: [Int],
  demands: [Demand<Int>],
) -> Study<Int, Int> {
  spec given = bridges.node_ids(edges, nodes)
  claim succeeds
    == (ids_keep_their_ends(edges)
      and (every source in sources { given.has(source) })
      and (every demand in demands { given.has(demand.node) and demand.amount >= 0 })
      and demands.sum(demand => demand.amount) <= 9_223_372_036_854_775_807)

  bridges.analyze(edges, nodes).study(sources, demands)
}

// However often an edge is listed, it's never twice among the bridges or in a block.
pub fn analyze_with_repeats(edges: [Edge<Int, Int>], nodes: [Int]) -> Analysis<Int, Int> {
  claim if succeeds {
    result.bridges().all_distinct(id => id)
      and every block in result.blocks() { block.edges.all_distinct(id => id) }
  }

  bridges.analyze(edges, nodes)
}

// Two listings of the same graph have the same bridges, cut nodes and blocks, however often each
// lists an edge. So a copy never hides a bridge.
pub fn analyze_twice(
  edges: [Edge<Int, Int>],
  nodes: [Int],
  other_edges: [Edge<Int, Int>],
  other_nodes: [Int],
) -> (Analysis<Int, Int>, Analysis<Int, Int>) {
  spec is_same_graph = bridges.is_within(edges, nodes, other_edges, other_nodes)
    and bridges.is_within(other_edges, other_nodes, edges, nodes)
  claim if is_same_graph and succeeds {
    result.0.bridges() == result.1.bridges()
      and result.0.cut_nodes() == result.1.cut_nodes()
      and every block in result.0.blocks() { result.1.blocks().has(block) }
  }

  one = bridges.analyze(edges, nodes)
  two = bridges.analyze(other_edges, other_nodes)
  proof if is_same_graph {
    bridges.reordering_is_ignored(one, edges, nodes, two, other_edges, other_nodes)
    bridges.same_weak_points(one, two)
    bridges.same_blocks(one, two)
  }

  (one, two)
}
