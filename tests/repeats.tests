// An edge that's listed more than once counts once, so long as its listings agree on its ends.

import random
import ../bridges { Analysis, Block, Demand, Dependencies, DuplicateEdge, Edge }
import ../numbered
import ./comparers { is_before_in_any_case }
import ./model
import ./samples { edges_of, scramble, sparse_graph }

fn expect_one_pipe(analysis: Analysis<Text, Int>) {
  expect analysis.bridges() == [1] and analysis.cut_nodes().is_empty()
  expect analysis.pieces_without_edge(1).sorted() == [["A"], ["B"]]
  expect analysis.blocks() == [Block { nodes: ["A", "B"], edges: [1] }]
}

test "a pipe that's listed twice is still a bridge" {
  expect_one_pipe(bridges.analyze<Text, Int>([Edge(1, "A", "B"), Edge(1, "A", "B")]))
  expect_one_pipe(bridges.analyze<Text, Int>([Edge(1, "A", "B"), Edge(1, "B", "A")]))
}

test "corridors may be listed room by room" {
  analysis = bridges.analyze<Text, Int>([
    Edge(1, "hall", "den"),
    Edge(2, "hall", "yard"),
    Edge(1, "den", "hall"),
    Edge(3, "den", "yard"),
    Edge(2, "yard", "hall"),
    Edge(3, "yard", "den"),
    Edge(4, "yard", "shed"),
    Edge(4, "shed", "yard"),
  ])

  expect analysis.bridges() == [4] and analysis.cut_nodes() == ["yard"]
  expect analysis.blocks() == [
    Block { nodes: ["den", "hall", "yard"], edges: [1, 2, 3] },
    Block { nodes: ["shed", "yard"], edges: [4] },
  ]
}

fn waterworks() -> Analysis<Text, Int> {
  bridges.analyze<Text, Int>([
    Edge(3, "W", "H"),
    Edge(1, "R", "W"),
    Edge(4, "H", "H"),
    Edge(2, "R", "W"),
    Edge(3, "H", "W"),
    Edge(1, "R", "W"),
    Edge(2, "W", "R"),
    Edge(4, "H", "H"),
    Edge(3, "W", "H"),
  ])
}

test "repeated parallel edges are still parallel, and a self-loop may be repeated" {
  analysis = waterworks()
  expect analysis.bridges() == [3] and analysis.cut_nodes() == ["W"]
  expect not analysis.is_bridge(4)
  expect analysis.blocks()
    == [Block { nodes: ["H", "W"], edges: [3] }, Block { nodes: ["R", "W"], edges: [1, 2] }]
}

test "a study counts a repeated edge once, and adds up a repeated demand" {
  study = waterworks().study(["R"], [Demand("H", 10), Demand("H", 10), Demand("W", 1)])
  expect study.worst_edges().map(edge => (edge.id, edge.demand, edge.node_count)) == [(3, 20, 1)]
  expect study.worst_nodes().map(node => (node.id, node.demand, node.node_count))
    == [("R", 21, 3), ("W", 21, 2)]
  expect study.dependencies("H") == Dependencies { edges: [3], nodes: ["W", "R"] }
}

fn analyze_in_any_case(edges: [Edge<Text, Text>]) -> Analysis<Text, Text> {
  bridges.analyze_by(edges, is_before_in_any_case, is_before_in_any_case)
}

test "a repeat may be spelled differently, and answers use the first spelling" {
  analysis = analyze_in_any_case([
    Edge("Main", "Well", "Inn"),
    Edge("spur", "INN", "Farm"),
    Edge("MAIN", "inn", "WELL"),
    Edge("Spur", "farm", "inn"),
  ])

  expect analysis.bridges() == ["Main", "spur"] and analysis.cut_nodes() == ["Inn"]
  expect analysis.is_bridge("mAiN")
}

test "by number, each place in the list is its own edge" {
  analysis = numbered.analyze(2, edges_of([(0, 1), (0, 1)]))
  expect analysis.bridges().is_empty()
  expect analysis.blocks() == [numbered.Block { nodes: [0, 1], edges: [0, 1] }]
}

// Skipping the later listing would leave no bridge in the first graph, and two in the second.
test "an id with different ends is refused, whichever listing comes first" {
  (left, right, parallel) = (Edge(1, 10, 20), Edge(1, 20, 30), Edge(2, 10, 20))
  expect bridges.analyze([left, right, parallel]) fails DuplicateEdge { id: 1 }
  expect bridges.analyze([right, left, parallel]) fails DuplicateEdge { id: 1 }
}

test "a refusal says that the ends differ, since other repeats are allowed" {
  edges: List<Edge<Text, Int>> = [
    Edge(1, "A", "B"),
    Edge(1, "B", "A"),
    Edge(2, "B", "C"),
    Edge(2, "C", "B"),
    Edge(3, "C", "D"),
    Edge(3, "C", "E"),
  ]

  expect bridges.analyze(edges) fails DuplicateEdge { id: 3 }
  _ = bridges.analyze(edges) catch e { expect "{e}" == "the edge 3 is listed with different ends" }

  mains: List<Edge<Text, Text>> = [Edge("Main", "Well", "Inn"), Edge("MAIN", "well", "Farm")]
  expect analyze_in_any_case(mains) fails DuplicateEdge { id: "Main" }
  _ = analyze_in_any_case(mains) catch e {
    expect "{e}" == "the edge Main is listed with different ends"
  }
}

fn analyze_listings(listings: [(Int, Int, Int)]) -> Analysis<Int, Int> {
  bridges.analyze(listings.map(((id, a, b)) => Edge(id, a, b)))
}

// Every answer, a study's too, has to be the one for the graph that lists each edge once.
fn expect_each_edge_counts_once(listings: [(Int, Int, Int)]) {
  distinct = model.distinct_edges(listings)
  once = analyze_listings(distinct)
  often = analyze_listings(listings)
  expect often.bridges() == once.bridges() and often.cut_nodes() == once.cut_nodes()
  expect often.blocks() == once.blocks() and often.block_trees() == once.block_trees()
  expect often.components() == once.components()

  sources = [distinct[0].1]
  demands = distinct.map(((_, _, b)) => Demand(b, 1 << b))
  expected = once.study(sources, demands)
  study = often.study(sources, demands)
  expect study.unsupplied() == expected.unsupplied()
  expect study.worst_edges() == expected.worst_edges()
  expect study.worst_nodes() == expected.worst_nodes()
  for (id, a, b) in distinct {
    expect often.pieces_without_edge(id) == once.pieces_without_edge(id)
    expect study.cut_off_by_edge(id) == expected.cut_off_by_edge(id)
    for node in [a, b] {
      expect often.pieces_without_node(node) == once.pieces_without_node(node)
      expect study.cut_off_by_node(node) == expected.cut_off_by_node(node)
      expect study.dependencies(node) == expected.dependencies(node)
    }
  }
}

test "listing edges again, anywhere and from either end, changes no answer" (
  seed: u64,
  order: u64,
) {
  var rng = random.new(order), edges = List<Edge<Int, Int>>()
  for id, ends in sparse_graph(seed, 24).edges {
    edges.grow_by(1 + rng.below(3), Edge(-id, ends.a, ends.b))
  }

  scramble(edit edges, edit rng)
  expect_each_edge_counts_once(edges.map(edge => (edge.id, edge.a, edge.b)))
}

test "every short list is accepted, or else refused for its lowest id with different ends" {
  // There are two ids and three nodes, so a listing is one of 18.
  size = each(1..=3)
  for code in 0..Int(18).pow(size) {
    listings = List<(Int, Int, Int)>.filled_by(size, i => {
      digit = code / Int(18).pow(i) % 18
      (digit / 9, digit / 3 % 3, digit % 3)
    })

    ids = model.distinct_edges(listings).map(edge => edge.0)
    match ids.filter(id => ids.count(other => other == id) > 1).min() {
      none => expect_each_edge_counts_once(listings)
      some(lowest) => {
        expect refusal(listings) == (lowest, "the edge {lowest} is listed with different ends")
      }
    }
  }
}

fn refusal(listings: [(Int, Int, Int)]) -> (Int, Text)? {
  _ = analyze_listings(listings) catch e { return (e.id, "{e}") }
  none
}
