// Supply studies by number, against the model that deletes and searches.

import random
import sim
import tasks
import ../core/graph { Graph }
import ../numbered { Demand, Impact, NegativeDemand, Ranked, TooMuchDemand }
import ./model
import ./samples { SmallNode, each_graph, edges_of, small_graph, sparse_graph }

fn demand_of(nodes: [Size], demands: [Demand]) -> Int {
  demands.filter(demand => nodes.has(demand.node)).sum(demand => demand.amount)
}

fn impact_of(nodes: [Size], demands: [Demand]) -> Impact {
  Impact { demand: demand_of(nodes, demands), node_count: nodes.size }
}

// Ranks the losses that count, given who each one cuts off.
fn ranking(lists: [List<Size>], demands: [Demand], counts: fn(Size) -> Bool) -> List<Ranked> {
  entries = List.filled_by(lists.size, id => {
    Ranked { id, demand: demand_of(lists[id], demands), node_count: lists[id].size }
  })

  entries
    .filter(entry => counts(entry.id))
    .sorted_by(entry => (-entry.demand, -entry.node_count, entry.id))
}

fn expect_model_answers(graph: Graph, sources: [Size], demands: [Demand]) {
  study = numbered.analyze(graph.node_count, graph.edges).study(sources, demands)
  unsupplied = model.unsupplied(graph, sources)
  expect study.unsupplied().nodes == unsupplied
  expect study.unsupplied().demand == demand_of(unsupplied, demands)

  by_edge = List.filled_by(graph.edges.size, edge => model.cut_off(graph, sources, :edge(edge)))
  for edge, nodes in by_edge {
    expect study.cut_off_by_edge(edge).sorted() == nodes
    expect study.impact_of_edge(edge) == impact_of(nodes, demands)
  }

  by_node = List.filled_by(graph.node_count, node => model.cut_off(graph, sources, :node(node)))
  for node, nodes in by_node {
    expect study.cut_off_by_node(node).sorted() == nodes
    expect study.impact_of_node(node) == impact_of(nodes, demands)
  }

  for node in 0..graph.node_count {
    on = study.dependencies(node)
    edges = model.numbers(by_edge.size).filter(edge => by_edge[edge].has(node))
    nodes = model.numbers(by_node.size).filter(other => other != node and by_node[other].has(node))
    expect on.edges == edges.sorted_by(edge => model.distance_to_edge(graph, node, edge))
    expect on.nodes == nodes.sorted_by(other => model.distance(graph, node, other))
  }

  expect study.worst_edges() == ranking(by_edge, demands, edge => not by_edge[edge].is_empty())
  expect study.worst_nodes()
    == ranking(by_node, demands, node => by_node[node].any(other => other != node))
}

// Each node's demand is a different bit, so a total says exactly whose demands are in it.
fn expect_model_answers_for_any_sources(graph: Graph) {
  nodes = model.numbers(graph.node_count)
  demands = nodes.map(node => Demand { node, amount: 1 << node })
  for choice in 0..1 << graph.node_count {
    expect_model_answers(graph, nodes.filter(node => ((choice >> node) & 1) == 1), demands)
  }
}

test "every simple graph of up to 5 nodes agrees with the model, with any sources" {
  set_time_limit(120s)
  each_graph(each(0..=5), 1, expect_model_answers_for_any_sources)
}

test "every graph of 4 nodes with doubled edges agrees with the model, with any sources" {
  set_time_limit(120s)
  each_graph(4, 2, expect_model_answers_for_any_sources)
}

test "studies of small graphs agree with the model" (
  pairs: List<(SmallNode, SmallNode)>,
  sources: List<SmallNode>,
  amounts: List<(SmallNode, u32)>,
) {
  demands = amounts.map(((node, amount)) => Demand { node, amount })
  expect_model_answers(small_graph(pairs), sources.map(source => Size(source)), demands)
}

// Few sources leave much to cut off, and small amounts make ties.
test "studies of sparse graphs agree with the model" (seed: u64, choices: u64) {
  var rng = random.new(choices)
  sources = List<Size>.filled_by(1 + rng.below(3), _ => rng.below(24))
  demands = List.filled_by(rng.below(24), _ => Demand { node: rng.below(24), amount: rng.below(3) })
  expect_model_answers(sparse_graph(seed, 24), sources, demands)
}

test "a negative amount is refused at its lowest node, even after a total that's too large" {
  analysis = numbered.analyze(3, [])
  most = Int.max_value()
  expect analysis.study([], [Demand(2, -1), Demand(1, 5), Demand(1, -2)]) fails NegativeDemand {
    id: 1,
  }

  expect analysis.study(
    [],
    [Demand(0, most), Demand(1, most), Demand(2, Int.min_value())],
  ) fails NegativeDemand { id: 2 }
}

test "a negative amount's failure names the lowest such node in words" {
  analysis = numbered.analyze(3, [])
  demands = [Demand(2, -1), Demand(1, -2)]
  expect analysis.study([], demands) fails NegativeDemand { id: 1 }
  _ = analysis.study([], demands) catch e { expect "{e}" == "the node 1 has a negative demand" }
}

test "the amounts may add up to the largest Int, and no more" {
  analysis = numbered.analyze(2, [])
  most = Int.max_value()
  expect analysis.study([], [Demand(0, most - 1), Demand(1, 1)]).unsupplied().demand == most
  expect analysis.study([0], [Demand(0, most), Demand(1, 1)]) fails TooMuchDemand {}
  expect analysis.study(
    [0],
    [Demand(0, most), Demand(0, most), Demand(0, 2)],
  ) fails TooMuchDemand {}
}

test "a source or a demand can't name a node that isn't there" {
  sim.allow_panics(2)
  analysis = numbered.analyze(2, edges_of([(0, 1)]))
  expect tasks.isolated(() => analysis.study([2], []).unsupplied()) fails tasks.StopReport { .. }
  expect tasks.isolated(
    () => analysis.study([], [Demand(0, -1), Demand(2, 0)]).unsupplied()
  ) fails tasks.StopReport { .. }
}

// A study has a node and edges of its own, just past the graph's, and those mustn't be answered
// for.
test "a question to a study can't name a node or an edge that isn't there" {
  sim.allow_panics(5)
  study = numbered.analyze(2, edges_of([(0, 1)])).study([0], [])
  expect tasks.isolated(() => study.impact_of_edge(1)) fails tasks.StopReport { .. }
  expect tasks.isolated(() => study.impact_of_node(2)) fails tasks.StopReport { .. }
  expect tasks.isolated(() => study.cut_off_by_edge(1)) fails tasks.StopReport { .. }
  expect tasks.isolated(() => study.cut_off_by_node(2)) fails tasks.StopReport { .. }
  expect tasks.isolated(() => study.dependencies(2)) fails tasks.StopReport { .. }
}
