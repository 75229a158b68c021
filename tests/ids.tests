// These give the package ids of their own, as another program would.

import random
import ../bridges { Block, BlockTree, Demand, DuplicateEdge, Edge, Link, UnknownEdge, UnknownNode }
import ../core/graph { Graph }
import ./comparers { is_before_in_any_case, is_greater }
import ./model
import ./samples { SmallNode, scramble, small_graph, sparse_graph }

// The names are in the opposite order to the numbers, so ranks are never the numbers themselves.
fn name(node: Size) -> Text { "n{99 - node}" }

fn names(nodes: [Size]) -> List<Text> { nodes.map(name).sorted() }

fn named_edges(graph: Graph) -> List<Edge<Text, Int>> {
  List.filled_by(graph.edges.size, i => Edge(-i, name(graph.edges[i].a), name(graph.edges[i].b)))
}

fn edge_ids(edges: [Size]) -> List<Int> { edges.map(edge => -edge).sorted() }

fn in_order(pieces: [List<Text>]) -> List<List<Text>> { pieces.map(ids => ids.sorted()).sorted() }

test "answers by id agree with deleting and searching" (pairs: List<(SmallNode, SmallNode)>) {
  graph = small_graph(pairs)
  analysis = bridges.analyze(named_edges(graph), nodes: List.filled_by(9, node => name(node)))
  expect analysis.bridges() == edge_ids(model.bridges(graph))
  expect analysis.cut_nodes() == names(model.cut_nodes(graph))
  expect in_order(analysis.components()) == model.components(graph, :nothing).map(names).sorted()

  blocks = model.blocks(graph).map(((nodes, edges)) => (names(nodes), edge_ids(edges)))
  expect analysis.blocks().map(block => (block.nodes, block.edges)).sorted() == blocks.sorted()

  for edge, ends in graph.edges {
    pieces = model.pieces(graph, :edge(edge), ends.a)
    expect in_order(analysis.pieces_without_edge(-edge)) == pieces.map(names).sorted()
    expect analysis.is_bridge(-edge) == (pieces.size > 1)
  }

  for node in 0..graph.node_count {
    pieces = model.pieces(graph, :node(node), node)
    expect in_order(analysis.pieces_without_node(name(node))) == pieces.map(names).sorted()
    expect analysis.is_cut_node(name(node)) == (pieces.size > 1)
  }
}

test "a study by id agrees with deleting and searching" (seed: u64, choices: u64) {
  graph = sparse_graph(seed, 24)
  var rng = random.new(choices)
  sources = List<Size>.filled_by(rng.below(4), _ => rng.below(24))
  demands = List.filled_by(24, node => Demand(name(node), 1 << node))
  analysis = bridges.analyze(named_edges(graph), nodes: demands.map(demand => demand.node))
  study = analysis.study(sources.map(name), demands)
  expect study.unsupplied().nodes == names(model.unsupplied(graph, sources))

  for edge in 0..graph.edges.size {
    nodes = model.cut_off(graph, sources, :edge(edge))
    expect study.cut_off_by_edge(-edge).sorted() == names(nodes)
    expect study.impact_of_edge(-edge).demand == nodes.sum(node => 1 << node)
    expect study.worst_edges().any(entry => entry.id == -edge) == (nodes.size > 0)
    for node in 0..24 {
      expect study.dependencies(name(node)).edges.has(-edge) == nodes.has(node)
    }
  }

  for lost in 0..24 {
    nodes = model.cut_off(graph, sources, :node(lost))
    expect study.cut_off_by_node(name(lost)).sorted() == names(nodes)
    expect study.impact_of_node(name(lost)).demand == nodes.sum(node => 1 << node)
    expect study.worst_nodes().any(entry => entry.id == name(lost)) == (nodes.size > 1)
    for node in 0..24 {
      depends = node != lost and nodes.has(node)
      expect study.dependencies(name(node)).nodes.has(name(lost)) == depends
    }
  }
}

test "reordering the input changes no answer, nor the order within one" (seed: u64, order: u64) {
  var edges = named_edges(sparse_graph(seed, 24)), nodes = List.filled_by(24, node => name(node))
  first = bridges.analyze(edges, nodes)

  var rng = random.new(order)
  scramble(edit edges, edit rng)
  rng.shuffle(edit nodes)

  second = bridges.analyze(edges, nodes)
  expect second.bridges() == first.bridges() and second.cut_nodes() == first.cut_nodes()
  expect second.blocks() == first.blocks() and second.block_trees() == first.block_trees()
  expect second.components() == first.components()
  for node in nodes {
    expect second.pieces_without_node(node) == first.pieces_without_node(node)
  }

  for edge in edges {
    expect second.pieces_without_edge(edge.id) == first.pieces_without_edge(edge.id)
  }
}

test "a block tree has the user's ids" {
  edges: List<Edge<Char, Int>> = [Edge(7, 'c', 'b'), Edge(5, 'a', 'b'), Edge(6, 'b', 'c')]
  expect bridges.analyze(edges, nodes: ['z', 'a']).block_trees() == [
    BlockTree {
      blocks: [Block { nodes: ['a', 'b'], edges: [5] }, Block { nodes: ['b', 'c'], edges: [6, 7] }],
      cut_nodes: ['b'],
      links: [Link { cut_node: 0, block: 0 }, Link { cut_node: 0, block: 1 }],
    },
    BlockTree { blocks: [Block { nodes: ['z'], edges: [] }], cut_nodes: [], links: [] },
  ]
}

test "an empty graph has nothing in it" {
  analysis = bridges.analyze(List<Edge<Int, Int>>())
  expect analysis.bridges().is_empty() and analysis.cut_nodes().is_empty()
  expect analysis.components().is_empty() and analysis.block_trees().is_empty()
  expect analysis.is_cut_node(0) fails UnknownNode { id: 0 }
}

test "an id can't be used for different ends, and the lowest such id is reported" {
  edges = [Edge(9, 0, 1), Edge(9, 1, 2), Edge(4, 2, 3), Edge(4, 2, 3), Edge(1, 3, 4)]
  expect bridges.analyze(edges) fails DuplicateEdge { id: 9 }
  expect bridges.analyze(edges[..] + [Edge(4, 2, 4)]) fails DuplicateEdge { id: 4 }
  expect "{DuplicateEdge { id: 4 }}" == "the edge 4 is listed with different ends"
}

test "a question about an id that isn't in the graph fails" {
  analysis = bridges.analyze([Edge(5, 10, 30)])
  expect analysis.is_bridge(4) fails UnknownEdge { id: 4 }
  expect analysis.pieces_without_edge(6) fails UnknownEdge { id: 6 }
  expect analysis.is_cut_node(20) fails UnknownNode { id: 20 }
  expect analysis.pieces_without_node(40) fails UnknownNode { id: 40 }
  expect "{UnknownNode { id: 20 }}" == "the graph has no node 20"
  expect "{UnknownEdge { id: 4 }}" == "the graph has no edge 4"
}

// This has no `<`.
data Cable { number: Int }

fn is_higher(a: Cable, b: Cable) -> Bool { a.number > b.number }

test "the user's comparison decides which ids are the same, and how they're ordered" {
  edges: List<Edge<Text, Cable>> = [
    Edge(Cable { number: 1 }, "Oslo", "Bergen"),
    Edge(Cable { number: 2 }, "OSLO", "Hamar"),
  ]

  analysis = bridges.analyze_by(edges, is_before_in_any_case, is_higher)
  expect analysis.cut_nodes() == ["Oslo"] and analysis.is_cut_node("oslo")
  expect analysis.bridges() == [Cable { number: 2 }, Cable { number: 1 }]
}

test "with ids compared by >, every list goes from the greatest down" {
  edges = [Edge(1, 1, 2), Edge(2, 2, 3), Edge(3, 3, 4), Edge(4, 4, 2), Edge(5, 7, 8)]
  analysis = bridges.analyze_by(edges, is_greater, is_greater, nodes: [5])
  expect analysis.bridges() == [5, 1] and analysis.cut_nodes() == [2]
  expect analysis.components().map(nodes => nodes.sorted()) == [[7, 8], [5], [1, 2, 3, 4]]
  expect analysis.blocks() == [
    Block { nodes: [8, 7], edges: [5] },
    Block { nodes: [5], edges: [] },
    Block { nodes: [4, 3, 2], edges: [4, 3, 2] },
    Block { nodes: [2, 1], edges: [1] },
  ]
}

test "which id with different ends is the lowest depends on the comparison" {
  edges = [Edge(4, 1, 2), Edge(4, 1, 3), Edge(9, 5, 5), Edge(9, 5, 6)]
  expect bridges.analyze(edges) fails DuplicateEdge { id: 4 }
  expect bridges.analyze_by(edges, is_greater, is_greater) fails DuplicateEdge { id: 9 }
}
