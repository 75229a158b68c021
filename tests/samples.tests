// Graphs for the tests to try.

import random
import ../bridges { Edge }
import ../core/graph { Ends, Graph }

// With so few nodes, generated edges often make cycles, parallel edges and self-loops.
pub type SmallNode = Int where 0 <= it < 9

pub fn edges_of(pairs: [(Int, Int)]) -> List<Ends> { pairs.map(((a, b)) => Ends { a, b }) }

pub fn small_graph(pairs: [(SmallNode, SmallNode)]) -> Graph {
  Graph { node_count: 9, edges: pairs.map(((a, b)) => Ends { a, b }) }
}

// Calls `visit` with every graph that has at most `most_parallel` edges between each two nodes.
pub fn each_graph<E>(node_count: Size, most_parallel: Size, visit: fn(Graph) fails E) fails E {
  choices = most_parallel + 1
  for code in 0..choices.pow(node_count * (node_count - 1) / 2) {
    var edges = List<Ends>(), digits = code
    for a in 0..node_count {
      for b in 0..a {
        edges.grow_by(digits % choices, Ends { a, b })
        digits /= choices
      }
    }

    visit(Graph { node_count, edges })
  }
}

// Returns a graph with about as many edges as nodes. Most edges join nodes that are close together
// in a hidden order, which makes long strings of small blocks.
pub fn sparse_graph(seed: u64, node_count: Size) -> Graph {
  var rng = random.new(seed), order = List<Size>.filled_by(node_count, node => node)
  rng.shuffle(edit order)

  var edges = List<Ends>()
  for _ in 0..node_count + rng.below(node_count) {
    at = rng.below(node_count)
    span = if rng.below(16) == 0 { node_count } else { 4 }
    edges.push(Ends { a: order[at], b: order[(at + rng.below(span)) % node_count] })
  }

  Graph { node_count, edges }
}

// Lists the same edges in another way: shuffled, and with about half of them from the other end.
pub fn scramble<NodeId: Owned, EdgeId: Owned>(
  edit edges: List<Edge<NodeId, EdgeId>>,
  edit rng: random.Rng,
) {
  rng.shuffle(edit edges)
  for edit edge in edges {
    if rng.below(2) == 0 { swap(edit edge.a, edit edge.b) }
  }
}
