test "an edge is an exit from both of its ends, and a self-loop is two from the same node" {
  edges = [Ends { a: 2, b: 0 }, Ends { a: 0, b: 0 }, Ends { a: 0, b: 2 }]
  adjacency = Adjacency.of(Graph { node_count: 3, edges })
  expect adjacency.starts == [0, 4, 4, 6]
  expect adjacency.exits.map(exit => exit.edge) == [0, 1, 1, 2, 0, 2]
  expect adjacency.exits.map(exit => exit.to) == [2, 0, 0, 2, 0, 0]
}
