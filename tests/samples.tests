// Graphs for the tests to try.

import ../core/graph { Ends, Graph }

// With so few nodes, generated edges often make cycles, parallel edges and self-loops.
pub type SmallNode = Int where 0 <= it < 9

pub fn graph_of(node_count: Size, pairs: [(Int, Int)]) -> Graph {
  Graph { node_count, edges: pairs.map(((a, b)) => Ends { a, b }) }
}

pub fn small_graph(pairs: [(SmallNode, SmallNode)]) -> Graph {
  Graph { node_count: 9, edges: pairs.map(((a, b)) => Ends { a, b }) }
}
