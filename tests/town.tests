// Supply studies by id, with answers that were worked out by hand.

import ../bridges {
  Analysis, Demand, Dependencies, Edge, Impact, NegativeDemand, Ranked, Study, TooMuchDemand,
  UnknownEdge, UnknownNode, Unsupplied,
}

const nobody = Impact { demand: 0, node_count: 0 }
const town_nodes: List<Text> = ["F", "H", "M", "R", "S", "W", "X", "Y"]

fn town() -> Analysis<Text, Int> {
  bridges.analyze<Text, Int>([
    Edge(1, "R", "W"),
    Edge(2, "R", "W"),
    Edge(3, "W", "M"),
    Edge(4, "M", "S"),
    Edge(5, "S", "W"),
    Edge(6, "S", "H"),
    Edge(7, "H", "F"),
    Edge(8, "X", "Y"),
    Edge(9, "F", "F"),
  ])
}

fn town_demands() -> List<Demand<Text>> {
  [
    Demand("M", 40),
    Demand("S", 25),
    Demand("H", 10),
    Demand("F", 2),
    Demand("F", 3),
    Demand("X", 7),
  ]
}

// Writes each entry as (id, demand, nodes).
fn entries<Id: Copy + Owned>(ranking: [Ranked<Id>]) -> List<(Id, Int, Size)> {
  ranking.map(entry => (entry.id, entry.demand, entry.node_count))
}

fn depends_on_nothing(study: Study<Text, Int>, node: Text) -> Bool {
  study.dependencies(node).edges.is_empty() and study.dependencies(node).nodes.is_empty()
}

test "the town with one source" {
  study = town().study(["R"], town_demands())
  expect study.unsupplied() == Unsupplied { nodes: ["X", "Y"], demand: 7 }
  expect study.cut_off_by_edge(6).sorted() == ["F", "H"]
  expect study.impact_of_edge(6) == Impact { demand: 15, node_count: 2 }
  for edge in [1, 3, 8, 9] {
    expect study.cut_off_by_edge(edge).is_empty() and study.impact_of_edge(edge) == nobody
  }

  expect study.cut_off_by_node("X").is_empty() and study.impact_of_node("X") == nobody
  expect study.cut_off_by_node("M") == ["M"]
  expect study.impact_of_node("M") == Impact { demand: 40, node_count: 1 }
  expect entries(study.worst_edges()) == [(6, 15, 2), (7, 5, 1)]
  expect entries(study.worst_nodes()) == [("R", 80, 6), ("W", 80, 5), ("S", 40, 3), ("H", 15, 2)]
  expect study.dependencies("F") == Dependencies { edges: [7, 6], nodes: ["H", "S", "W", "R"] }
  expect study.dependencies("M") == Dependencies { edges: List<Int>(), nodes: ["W", "R"] }
  expect depends_on_nothing(study, "R") and depends_on_nothing(study, "X")
}

test "with a source at each end, the town's bridges cut off nobody" {
  analysis = town()
  earlier = analysis.study(["R"], town_demands())
  study = analysis.study(["R", "F", "R"], town_demands())
  expect study.worst_edges().is_empty() and study.worst_nodes().is_empty()
  expect analysis.is_bridge(6) and analysis.is_bridge(7)
  expect study.cut_off_by_node("S") == ["S"] and study.impact_of_node("S").demand == 25
  expect study.cut_off_by_node("F") == ["F"] and study.impact_of_node("F").demand == 5
  for node in town_nodes { expect depends_on_nothing(study, node) }
  expect entries(earlier.worst_edges()) == [(6, 15, 2), (7, 5, 1)]
}

test "the town with its source on the hill" {
  study = town().study(["H"], town_demands())
  expect study.cut_off_by_edge(6).sorted() == ["M", "R", "S", "W"]
  expect study.impact_of_edge(6) == Impact { demand: 65, node_count: 4 }
  expect entries(study.worst_nodes()) == [("H", 80, 6), ("S", 65, 4), ("W", 0, 2)]
  expect study.dependencies("R") == Dependencies { edges: [6], nodes: ["W", "S", "H"] }
}

test "with no sources, nobody is supplied or cut off" {
  study = town().study([], town_demands())
  expect study.unsupplied() == Unsupplied { nodes: town_nodes, demand: 87 }
  for edge in 1..=9 {
    expect study.cut_off_by_edge(edge).is_empty() and study.impact_of_edge(edge) == nobody
  }

  for node in town_nodes {
    expect study.cut_off_by_node(node).is_empty() and study.impact_of_node(node) == nobody
  }

  expect study.worst_edges().is_empty() and study.worst_nodes().is_empty()
}

test "a ranking goes by demand, then by nodes, and then by id" {
  edges: List<Edge<Text, Int>> = [
    Edge(1, "A", "E"),
    Edge(2, "A", "D"),
    Edge(3, "A", "B"),
    Edge(4, "B", "C"),
    Edge(5, "A", "G"),
  ]
  study = bridges.analyze(edges).study(["A"], [Demand("C", 6), Demand("D", 6), Demand("E", 6)])
  expect entries(study.worst_edges()) == [(3, 6, 2), (1, 6, 1), (2, 6, 1), (4, 6, 1), (5, 0, 1)]
  expect entries(study.worst_nodes()) == [("A", 18, 6), ("B", 6, 2)]
}

test "a study fails for an unknown node, then a negative amount, and then too large a total" {
  analysis = town()
  expect analysis.study(["R", "Z"], [Demand("Q", 1), Demand("M", -1)]) fails UnknownNode { id: "Q" }
  expect analysis.study(["R", "A"], [Demand("Q", 1)]) fails UnknownNode { id: "A" }
  expect analysis.study(["R"], [Demand("Q", 0)]) fails UnknownNode { id: "Q" }

  negative: List<Demand<Text>> = [Demand("S", -1), Demand("M", 5), Demand("M", -2)]
  expect analysis.study(["R"], negative) fails NegativeDemand { id: "M" }

  most: List<Demand<Text>> = [Demand("H", 9223372036854775806), Demand("F", 1)]
  expect analysis.study(["R"], most).impact_of_edge(6).demand == 9223372036854775807
  expect analysis.study(["R"], most + [Demand("X", 1)]) fails TooMuchDemand {}
}

test "a study's failures say what's wrong" {
  expect "{NegativeDemand { id: 4 }}" == "the node 4 has a negative demand"
  expect "{TooMuchDemand {}}" == "the demands add up to more than 9223372036854775807"
}

test "a question to a study about an id that isn't in the graph fails" {
  study = town().study(["R"], town_demands())
  expect study.impact_of_edge(10) fails UnknownEdge { id: 10 }
  expect study.cut_off_by_edge(10) fails UnknownEdge { id: 10 }
  expect study.impact_of_node("Q") fails UnknownNode { id: "Q" }
  expect study.cut_off_by_node("Q") fails UnknownNode { id: "Q" }
  expect study.dependencies("Q") fails UnknownNode { id: "Q" }
}

test "an empty graph has an empty study" {
  study = bridges.analyze(List<Edge<Int, Int>>()).study([], [])
  expect study.unsupplied() == Unsupplied { nodes: List<Int>(), demand: 0 }
  expect study.worst_edges().is_empty() and study.worst_nodes().is_empty()
}

test "the least and the greatest Int are ids like any other" {
  (least, most) = (Int.min_value(), Int.max_value())
  analysis = bridges.analyze([Edge(most, least, 0), Edge(least, 0, most)])
  expect analysis.bridges() == [least, most] and analysis.cut_nodes() == [0]

  study = analysis.study([most], [Demand(least, 3)])
  expect entries(study.worst_edges()) == [(least, 3, 2), (most, 3, 1)]
  expect study.dependencies(least) == Dependencies { edges: [most, least], nodes: [0, most] }
}

test "a source with no neighbors cuts off only itself, and isn't ranked" {
  analysis = bridges.analyze<Text, Int>([Edge(1, "A", "A"), Edge(2, "B", "C")], nodes: ["D"])
  study = analysis.study(["A", "D"], [Demand("A", 4), Demand("C", 2)])
  expect study.unsupplied() == Unsupplied { nodes: ["B", "C"], demand: 2 }
  expect study.cut_off_by_node("A") == ["A"]
  expect study.impact_of_node("A") == Impact { demand: 4, node_count: 1 }
  expect study.cut_off_by_node("D") == ["D"]
  expect study.impact_of_node("D") == Impact { demand: 0, node_count: 1 }
  expect study.cut_off_by_edge(1).is_empty() and study.impact_of_edge(1) == nobody
  expect study.worst_edges().is_empty() and study.worst_nodes().is_empty()
}
