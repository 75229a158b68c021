// Neither the order of a study's input nor its spellings change an answer or a failure, except for
// which spelling is used.

import random { Rng }
import ../bridges {
  Analysis, Demand, Dependencies, Edge, Impact, NegativeDemand, Study, TooMuchDemand, UnknownNode,
}
import ./comparers { is_before_in_any_case, is_greater, is_less }
import ./samples { SmallNode, scramble, sparse_graph }

fn well_and_farm() -> Analysis<Text, Int> {
  edges: List<Edge<Text, Int>> = [Edge(1, "Well", "Inn"), Edge(2, "INN", "Farm")]
  bridges.analyze_by(edges, is_before_in_any_case, is_less)
}

test "a study takes any spelling, and answers with those of its analysis" {
  study = well_and_farm().study(["WELL"], [Demand("farm", 4), Demand("FARM", 1)])
  expect study.cut_off_by_edge(1).sorted() == ["Farm", "Inn"]
  expect study.impact_of_edge(1) == Impact { demand: 5, node_count: 2 }
  expect study.dependencies("fArM") == Dependencies { edges: [2, 1], nodes: ["Inn", "Well"] }
  expect study.worst_nodes().map(entry => entry.id) == ["Well", "Inn"]
}

test "a negative demand has the analysis's spelling, and an unknown node the first one given" {
  analysis = well_and_farm()
  expect analysis.study([], [Demand("INN", -1), Demand("farm", -1)]) fails NegativeDemand {
    id: "Farm",
  }

  expect analysis.study(["Zoo", "barn", "Barn"], [Demand("BARN", 1)]) fails UnknownNode {
    id: "barn",
  }
}

test "lowest and ascending mean by the analysis's comparison" {
  edges = [Edge(1, 0, 1), Edge(2, 0, 2), Edge(3, 3, 4)]
  analysis = bridges.analyze_by(edges, is_greater, is_greater)
  study = analysis.study([0], [])
  expect study.unsupplied().nodes == [4, 3] and study.worst_edges().map(entry => entry.id) == [2, 1]
  expect analysis.study([7], [Demand(9, 0), Demand(8, 0)]) fails UnknownNode { id: 9 }
  expect analysis.study([], [Demand(1, -1), Demand(2, -1)]) fails NegativeDemand { id: 2 }
}

// Returns a node's name, in upper or lower case at random.
fn any_spelling(node: Int, edit rng: Rng) -> Text {
  if rng.below(2) == 0 { "n{node}" } else { "N{node}" }
}

// Lists everything in an order and spellings that depend on `order`, and makes a study of it.
fn shuffled_study(
  seed: u64,
  sources: [Int],
  amounts: [(Int, Int)],
  order: u64,
) -> Study<Text, Int> {
  var rng = random.new(order), edges = List<Edge<Text, Int>>()
  for id, ends in sparse_graph(seed, 24).edges {
    edges.push(Edge(id, any_spelling(ends.a, edit rng), any_spelling(ends.b, edit rng)))
  }

  var nodes = List.filled_by(24, node => any_spelling(node, edit rng))
  var named = sources.map(node => any_spelling(node, edit rng))
  var demands = amounts.map(((node, amount)) => Demand(any_spelling(node, edit rng), amount))
  scramble(edit edges, edit rng)
  rng.shuffle(edit nodes)
  rng.shuffle(edit named)
  rng.shuffle(edit demands)
  bridges.analyze_by(edges, is_before_in_any_case, is_less, nodes).study(named, demands)
}

// Writes out every answer, in its own order and in lower case.
fn all_answers(study: Study<Text, Int>, edge_count: Size) -> Text {
  var text = "{study.unsupplied()} {study.worst_edges()} {study.worst_nodes()}"
  for edge in 0..edge_count {
    text.add(" {study.cut_off_by_edge(edge)} {study.impact_of_edge(edge)}")
  }

  for number in 0..24 {
    node = "n{number}"
    text.add(
      " {study.cut_off_by_node(node)} {study.impact_of_node(node)} {study.dependencies(node)}"
    )
  }

  text.lower_ascii()
}

test "reordering or respelling a study's input changes no answer, nor the order within one" (
  seed: u64,
  choices: u64,
  order: u64,
) {
  var rng = random.new(choices)
  sources = List.filled_by(1 + rng.below(4), _ => Int(rng.below(24)))
  amounts = List.filled_by(rng.below(24), _ => (Int(rng.below(24)), Int(rng.below(3))))
  edge_count = sparse_graph(seed, 24).edges.size
  expect all_answers(shuffled_study(seed, sources, amounts, order), edge_count)
    == all_answers(shuffled_study(seed, sources, amounts, 0), edge_count)
}

type Outcome = made | unknown(Int) | negative(Int) | too_much

fn outcome(analysis: Analysis<Int, Int>, sources: [Int], demands: [Demand<Int>]) -> Outcome {
  _ = analysis.study(sources, demands) catch e {
    return match e {
      UnknownNode { id } => :unknown(id)
      NegativeDemand { id } => :negative(id)
      TooMuchDemand {} => :too_much
    }
  }

  :made
}

// Nodes 0 and 5 aren't in the graph.
test "a study fails for the first reason that applies, in whatever order it's given" (
  given: List<SmallNode>,
  amounts: List<(SmallNode, Int)>,
) {
  analysis = bridges.analyze([Edge(1, 1, 2)], nodes: [3, 4, 6, 7, 8])

  // Most lists have every fault, so this also tries them without the first one or two.
  faults_left_out = each(0..=2)
  is_unknown = [true, false, false, false, false, true, false, false, false]
  sources =
    given.map(node => Int(node)).filter(node => faults_left_out == 0 or not is_unknown[node])
  demands = amounts
    .map(((node, amount)) => Demand(Int(node), amount))
    .filter(demand => faults_left_out == 0 or not is_unknown[demand.node])
    .filter(demand => faults_left_out < 2 or demand.amount >= 0)

  unknown = (sources + demands.map(demand => demand.node)).filter(node => is_unknown[node])
  negative = demands.filter(demand => demand.amount < 0).map(demand => demand.node)
  expected: Outcome = if unknown.min() is some(id) {
    :unknown(id)
  } else if negative.min() is some(id) {
    :negative(id)
  } else if demands.sum(demand => i128(demand.amount)) > Int.max_value() {
    :too_much
  } else {
    :made
  }

  expect outcome(analysis, sources, demands) == expected
  expect outcome(analysis, sources.reversed(), demands.reversed()) == expected
}
