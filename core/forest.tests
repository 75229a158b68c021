import ../tests/samples { SmallNode, edges_of, small_graph }

fn search(graph: Graph) -> Forest { Forest.of(graph, Adjacency.of(graph)) }

test "each component is a tree, and each subtree is a run of positions" {
  forest =
    search(Graph { node_count: 6, edges: edges_of([(0, 4), (4, 2), (2, 0), (4, 5), (1, 1)]) })
  expect forest.nodes == [0, 4, 2, 5, 1, 3]
  expect forest.visits.map(visit => visit.root) == [0, 0, 0, 0, 4, 5]
  expect forest.subtree(1) == [4, 2, 5]
  expect forest.visits[3] == Visit { root: 0, parent: 1, edge: 3, end: 4 }
}

test "every node is visited, and no edge crosses between subtrees" (
  pairs: List<(SmallNode, SmallNode)>,
) {
  forest = search(small_graph(pairs))
  for node in 0..9 { expect forest.nodes[forest.positions[node]] == node }
  for (a, b) in pairs {
    expect forest.subtree(forest.positions[a]).has(b) or forest.subtree(forest.positions[b]).has(a)
  }
}
