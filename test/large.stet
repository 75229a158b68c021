// Runs graphs of a million nodes through the package, and prints how long each part takes. The
// shapes are ones on which a recursive search would overflow its stack, or a quadratic step would
// take hours.

import bridges { Edge }
import random
import bridges/numbered { Ends }

const n = 1_000_000

// This is many times what any part needs, and far less than a quadratic step would.
const time_limit = 30s

data Counts { bridges: Int, cut_nodes: Int, blocks: Int }

fn edges_of(edge_count: Size, ends_of: fn(Size) -> (Int, Int)) -> List<Ends> {
  List.filled_by(edge_count, edge => {
    (a, b) = ends_of(edge)
    Ends { a, b }
  })
}

fn check(holds: Bool, what: Str) {
  if not holds { panic("wrong: {what}") }
}

fn report(part: Str, start: MonotonicTime) {
  taken = Clock.monotonic() - start
  Console.print("{part}: {taken.ms()} ms")
  check(taken < time_limit, "the time for {part}")
}

fn count(shape: Str, take edges: List<Ends>) -> Counts {
  start = Clock.monotonic()
  analysis = numbered.analyze(n, edges)
  counts = Counts {
    bridges: analysis.bridges().size,
    cut_nodes: analysis.cut_nodes().size,
    blocks: analysis.blocks().size,
  }

  report(shape, start)
  counts
}

fn check_shape(shape: Str, take edges: List<Ends>, expected: Counts) {
  check(count(shape, edges) == expected, shape)
}

fn check_shapes() {
  path = Counts { bridges: n - 1, cut_nodes: n - 2, blocks: n - 1 }
  check_shape("path", edges_of(n - 1, i => (i, i + 1)), path)

  star = Counts { bridges: n - 1, cut_nodes: 1, blocks: n - 1 }
  check_shape("star", edges_of(n - 1, i => (0, i + 1)), star)
  check_shape("no edges", edges_of(0, i => (i, i)), Counts { bridges: 0, cut_nodes: 0, blocks: n })

  // A path, with a long way back from each node. Each chain has to stop where the last one began.
  fan = edges_of(2 * n - 2, i => if i < n - 1 { (i, i + 1) } else { (0, i - n + 2) })
  check_shape("fan", fan, Counts { bridges: 0, cut_nodes: 0, blocks: 1 })
}

// Nodes 0 and 1 share a million edges, and the others are in pairs. Every piece is tiny, so no
// listing can afford to look at a node's edges, or at the rest of the graph.
fn check_small_pieces() {
  edges = edges_of(n + n / 2, i => if i < n / 2 { (2 * i, 2 * i + 1) } else { (0, 1) })
  analysis = numbered.analyze(n, edges)
  start = Clock.monotonic()
  for node in 0..n {
    check(analysis.pieces_without_node(node) == [[node ^ 1]], "a pair without one node")
    check(analysis.pieces_without_node(0) == [[1]], "a bundle without one node")
    check(analysis.pieces_without_edge(n / 2 + node) == [[0, 1]], "a bundle without one edge")
  }

  report("three million small listings", start)
}

fn check_random_ids() {
  var rng = random.new(1)
  ends = edges_of(2 * n, _ => (rng.below(n), rng.below(n)))
  expected = count("random, by number", ends)
  edges = List.filled_by(2 * n, i => Edge(-i, "n{ends[i].a}", "n{ends[i].b}"))
  nodes = List.filled_by(n, node => "n{node}")

  start = Clock.monotonic()
  analysis = bridges.analyze(edges, nodes)
  counts = Counts {
    bridges: analysis.bridges().size,
    cut_nodes: analysis.cut_nodes().size,
    blocks: analysis.blocks().size,
  }

  report("random, by text ids", start)
  check(counts == expected, "the same graph by text ids")
}

fn main() {
  check_shapes()
  check_small_pieces()
  check_random_ids()
}
