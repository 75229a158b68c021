// An edge that's listed more than once counts once, so long as its listings agree on its ends.

import ../bridges { Analysis, Block, Demand, Dependencies, DuplicateEdge, Edge }
import ../numbered
import ./samples { edges_of }

fn expect_one_pipe(analysis: Analysis<Text, Int>) {
  expect analysis.bridges() == [1] and analysis.cut_nodes().is_empty()
  expect analysis.pieces_without_edge(1).sorted() == [["A"], ["B"]]
  expect analysis.blocks() == [Block { nodes: ["A", "B"], edges: [1] }]
}

test "a pipe that's listed twice is still a bridge" {
  expect_one_pipe(bridges.analyze<Text, Int>([Edge(1, "A", "B"), Edge(1, "A", "B")]))
  expect_one_pipe(bridges.analyze<Text, Int>([Edge(1, "A", "B"), Edge(1, "B", "A")]))
}

test "corridors may be listed room by room" {
  analysis = bridges.analyze<Text, Int>([
    Edge(1, "hall", "den"),
    Edge(2, "hall", "yard"),
    Edge(1, "den", "hall"),
    Edge(3, "den", "yard"),
    Edge(2, "yard", "hall"),
    Edge(3, "yard", "den"),
    Edge(4, "yard", "shed"),
    Edge(4, "shed", "yard"),
  ])

  expect analysis.bridges() == [4] and analysis.cut_nodes() == ["yard"]
  expect analysis.blocks() == [
    Block { nodes: ["den", "hall", "yard"], edges: [1, 2, 3] },
    Block { nodes: ["shed", "yard"], edges: [4] },
  ]
}

fn waterworks() -> Analysis<Text, Int> {
  bridges.analyze<Text, Int>([
    Edge(3, "W", "H"),
    Edge(1, "R", "W"),
    Edge(4, "H", "H"),
    Edge(2, "R", "W"),
    Edge(3, "H", "W"),
    Edge(1, "R", "W"),
    Edge(2, "W", "R"),
    Edge(4, "H", "H"),
    Edge(3, "W", "H"),
  ])
}

test "repeated parallel edges are still parallel, and a self-loop may be repeated" {
  analysis = waterworks()
  expect analysis.bridges() == [3] and analysis.cut_nodes() == ["W"]
  expect not analysis.is_bridge(4)
  expect analysis.blocks()
    == [Block { nodes: ["H", "W"], edges: [3] }, Block { nodes: ["R", "W"], edges: [1, 2] }]
}

test "a study counts a repeated edge once, and adds up a repeated demand" {
  study = waterworks().study(["R"], [Demand("H", 10), Demand("H", 10), Demand("W", 1)])
  expect study.worst_edges().map(edge => (edge.id, edge.demand, edge.node_count)) == [(3, 20, 1)]
  expect study.worst_nodes().map(node => (node.id, node.demand, node.node_count))
    == [("R", 21, 3), ("W", 21, 2)]
  expect study.dependencies("H") == Dependencies { edges: [3], nodes: ["W", "R"] }
}

fn is_before_in_any_case(a: Text, b: Text) -> Bool { a.lower_ascii() < b.lower_ascii() }

fn analyze_in_any_case(edges: [Edge<Text, Text>]) -> Analysis<Text, Text> {
  bridges.analyze_by(edges, is_before_in_any_case, is_before_in_any_case)
}

test "a repeat may be spelled differently, and answers use the first spelling" {
  analysis = analyze_in_any_case([
    Edge("Main", "Well", "Inn"),
    Edge("spur", "INN", "Farm"),
    Edge("MAIN", "inn", "WELL"),
    Edge("Spur", "farm", "inn"),
  ])

  expect analysis.bridges() == ["Main", "spur"] and analysis.cut_nodes() == ["Inn"]
  expect analysis.is_bridge("mAiN")
}

test "by number, each place in the list is its own edge" {
  analysis = numbered.analyze(2, edges_of([(0, 1), (0, 1)]))
  expect analysis.bridges().is_empty()
  expect analysis.blocks() == [numbered.Block { nodes: [0, 1], edges: [0, 1] }]
}

// Skipping the later listing would leave no bridge in the first graph, and two in the second.
test "an id with different ends is refused, whichever listing comes first" {
  (left, right, parallel) = (Edge(1, 10, 20), Edge(1, 20, 30), Edge(2, 10, 20))
  expect bridges.analyze([left, right, parallel]) fails DuplicateEdge { id: 1 }
  expect bridges.analyze([right, left, parallel]) fails DuplicateEdge { id: 1 }
}
