// A comparison may tie ids that are spelled differently. These check which spelling the answers
// use, and that nothing else about an answer depends on it.

import random
import ../bridges { Analysis, DuplicateEdge, Edge, UnknownEdge, UnknownNode }
import ./comparers { is_before_in_any_case, is_less }
import ./samples { SmallNode, scramble, sparse_graph }

// The comparison looks only at `key`.
data Id { key: Int, spelling: Int }

fn has_lower_key(a: Id, b: Id) -> Bool { a.key < b.key }

fn analyze_by_key(edges: [Edge<Id, Id>], nodes: [Id]) -> Analysis<Id, Id> {
  bridges.analyze_by(edges, has_lower_key, has_lower_key, nodes)
}

// Every node that any answer names, in the order that it does.
fn named_nodes(analysis: Analysis<Id, Id>, edges: [Edge<Id, Id>]) -> List<Id> {
  var lists = analysis.components() + analysis.blocks().map(block => block.nodes)
  lists.push(analysis.cut_nodes())
  for tree in analysis.block_trees() {
    lists.append(tree.blocks.map(block => block.nodes))
    lists.push(tree.cut_nodes)
  }

  for edge in edges {
    lists.append(analysis.pieces_without_edge(edge.id))
    lists.append(analysis.pieces_without_node(edge.a))
  }

  lists.flat_map(list => list)
}

test "a spelling in nodes comes before one in edges, and an edge's a before its b" {
  edges: List<Edge<Text, Int>> = [Edge(2, "Bergen", "BERGEN"), Edge(1, "bergen", "oslo")]
  analysis = bridges.analyze_by(edges, is_before_in_any_case, is_less, nodes: ["OSLO", "Oslo"])
  expect analysis.components() == [["Bergen", "OSLO"]]
}

test "every answer spells a node as it was first given" (
  lone: List<SmallNode>,
  pairs: List<(SmallNode, SmallNode)>,
) {
  // No two mentions are spelled alike, and the spellings don't rise or fall in the order given.
  var given = List<Id>()
  for key in lone + pairs.flat_map(((a, b)) => [a, b]) {
    given.push(Id { key, spelling: given.size ^ 5 })
  }

  ends = given[lone.size..]
  edges = List.filled_by(pairs.size, i => {
    Edge(Id { key: -i, spelling: 0 }, ends[2 * i], ends[2 * i + 1])
  })

  named = named_nodes(analyze_by_key(edges, given[..lone.size]), edges)
  expect Set.of(named.map(id => id.key)) == Set.of(given.map(id => id.key))
  for id in named { expect given.first_where(other => other.key == id.key) == id }
}

test "reordering or respelling the input changes nothing but spellings" (seed: u64, order: u64) {
  graph = sparse_graph(seed, 24)
  edges = List.filled_by(graph.edges.size, i => {
    ends = graph.edges[i]
    Edge(
      Id { key: i, spelling: 0 },
      Id { key: ends.a, spelling: 0 },
      Id { key: ends.b, spelling: 0 },
    )
  })

  var rng = random.new(order), respelled = copy edges
  scramble(edit respelled, edit rng)
  for edit edge in respelled {
    edge.id.spelling = rng.below(9)
    edge.a.spelling = rng.below(9)
    edge.b.spelling = rng.below(9)
  }

  first = analyze_by_key(edges, [])
  second = analyze_by_key(respelled, [])
  expect second.bridges().map(id => id.key) == first.bridges().map(id => id.key)
  expect named_nodes(second, edges).map(id => id.key) == named_nodes(first, edges).map(id => id.key)
}

test "a repeated edge and its ends are spelled as they were first given" (keys: List<SmallNode>) {
  // Edge k joins k and k + 1, and every other listing is from its far end.
  edges = List.filled_by(keys.size, i => {
    (key, spelling) = (keys[i], i ^ 5)
    Edge(
      Id { key, spelling },
      Id { key: key + i % 2, spelling },
      Id { key: key + 1 - i % 2, spelling },
    )
  })

  analysis = analyze_by_key(edges, [])
  expect analysis.bridges().map(id => id.key)
    == Set.of(edges.map(edge => edge.id.key)).keys().sorted()
  for id in analysis.bridges() + analysis.blocks().flat_map(block => block.edges) {
    expect edges.first_where(edge => edge.id.key == id.key)?.id == id
  }

  given = edges.flat_map(edge => [edge.a, edge.b])
  for id in named_nodes(analysis, edges) {
    expect given.first_where(other => other.key == id.key) == id
  }
}

test "edge ids that tie are one edge, whose conflict is reported as it was first given" {
  node = Id { key: 0, spelling: 0 }
  edges = [(7, 1), (3, 5), (7, 2), (3, 4), (3, 6)].map(((key, spelling)) => {
    Edge(Id { key, spelling }, node, node)
  })

  expect analyze_by_key(edges, []).components() == [[node]]

  other = Id { key: 1, spelling: 0 }
  strays = [7, 3].map(key => Edge(Id { key, spelling: 0 }, node, other))
  expect analyze_by_key(edges + strays, []) fails DuplicateEdge { id: Id { key: 3, spelling: 5 } }
}

test "a question may use any spelling, and an unknown id is reported as it was asked" {
  edge = Edge(Id { key: 1, spelling: 0 }, Id { key: 2, spelling: 0 }, Id { key: 4, spelling: 0 })
  analysis = analyze_by_key([edge], [])
  expect analysis.is_bridge(Id { key: 1, spelling: 9 })
  expect analysis.pieces_without_node(Id { key: 2, spelling: 9 }) == [[edge.b]]

  unknown = Id { key: 3, spelling: 9 }
  expect analysis.is_bridge(unknown) fails UnknownEdge { id: Id { key: 3, spelling: 9 } }
  expect analysis.is_cut_node(unknown) fails UnknownNode { id: Id { key: 3, spelling: 9 } }
}
