// Runs graphs of a million nodes through the package, and prints how long each part takes. The
// shapes are ones on which a recursive search would overflow its stack, or a quadratic step would
// take hours.

import bridges { Edge }
import random
import bridges/numbered { Ends }
import ../tests/comparers { is_less }
import ./checks { check, check_time, n, report }

data Counts { bridges: Int, cut_nodes: Int, blocks: Int }

fn edges_of(edge_count: Size, ends_of: fn(Size) -> (Int, Int)) -> List<Ends> {
  List.filled_by(edge_count, edge => {
    (a, b) = ends_of(edge)
    Ends { a, b }
  })
}

// Each id is the opposite of its number, so the sort has to turn them around.
fn with_ids(edges: [Ends]) -> bridges.Analysis<Int, Int> {
  bridges.analyze(List.filled_by(edges.size, i => Edge(-i, -edges[i].a, -edges[i].b)))
}

fn count(shape: Str, take edges: List<Ends>) -> Counts {
  start = Clock.monotonic()
  analysis = numbered.analyze(n, edges)
  counts = Counts {
    bridges: analysis.bridges().size,
    cut_nodes: analysis.cut_nodes().size,
    blocks: analysis.blocks().size,
  }

  report(shape, start)
  counts
}

fn check_shape(shape: Str, take edges: List<Ends>, expected: Counts) {
  check(count(shape, edges) == expected, shape)
}

fn check_shapes() {
  path = Counts { bridges: n - 1, cut_nodes: n - 2, blocks: n - 1 }
  check_shape("path", edges_of(n - 1, i => (i, i + 1)), path)

  star = Counts { bridges: n - 1, cut_nodes: 1, blocks: n - 1 }
  check_shape("star", edges_of(n - 1, i => (0, i + 1)), star)
  check_shape("no edges", edges_of(0, i => (i, i)), Counts { bridges: 0, cut_nodes: 0, blocks: n })

  // A path, with a long way back from each node. Each chain has to stop where the last one began.
  fan = edges_of(2 * n - 2, i => if i < n - 1 { (i, i + 1) } else { (0, i - n + 2) })
  check_shape("fan", fan, Counts { bridges: 0, cut_nodes: 0, blocks: 1 })
}

// Nodes 0 and 1 share a million edges, and the others are in pairs. Every piece is tiny, so no
// listing can afford to look at a node's edges, or at the rest of the graph.
fn check_small_pieces() {
  edges = edges_of(n + n / 2, i => if i < n / 2 { (2 * i, 2 * i + 1) } else { (0, 1) })
  analysis = numbered.analyze(n, edges)
  start = Clock.monotonic()
  for node in 0..n {
    check(analysis.pieces_without_node(node) == [[node ^ 1]], "a pair without one node")
    check(analysis.pieces_without_node(0) == [[1]], "a bundle without one node")
    check(analysis.pieces_without_edge(n / 2 + node) == [[0, 1]], "a bundle without one edge")
  }

  report("three million small listings", start)
  check_small_pieces_by_id(with_ids(edges))
}

// Nor can a question afford to look through the ids. That would take hours, so this keeps an eye on
// the time as it goes.
fn check_small_pieces_by_id(analysis: bridges.Analysis<Int, Int>) {
  part = "four million questions by id"
  start = Clock.monotonic()
  for node in 0..n {
    check(analysis.pieces_without_node(-node) == [[-(node ^ 1)]], "a pair without one id")
    check(analysis.pieces_without_edge(-n / 2 - node) == [[-1, 0]], "a bundle without one id")
    check(not analysis.is_cut_node(-node), "whether an id is a cut node")
    check(analysis.is_bridge(-node) == (0 < node < n / 2), "whether an id is a bridge")
    if node % 1000 == 0 { check_time(part, start) }
  }

  report(part, start)
}

// A graph with every kind of edge and node: two triangles that share an edge, then a bridge, a
// doubled edge and another bridge, and apart from those a node with only a self-loop.
const village_size = 8
const village = [(0, 1), (1, 2), (2, 0), (1, 3), (3, 0), (3, 4), (4, 5), (5, 4), (5, 6), (7, 7)]

fn villages(village_count: Size) -> bridges.Analysis<Int, Int> {
  with_ids(edges_of(village_count * village.size, i => {
    (a, b) = village[i % village.size]
    first = i / village.size * village_size
    (first + a, first + b)
  }))
}

fn sizes<Id>(pieces: [List<Id>]) -> List<Size> { pieces.map(piece => piece.size) }

// Whatever is lost, a small component costs no more among a million nodes than it does alone.
fn check_every_kind_of_loss() {
  village_count = n / village_size
  one = villages(1)
  many = villages(village_count)
  part = "every loss in many small components"
  start = Clock.monotonic()
  for edge in 0..village_count * village.size {
    alone = one.pieces_without_edge(-(edge % village.size))
    check(sizes(many.pieces_without_edge(-edge)) == sizes(alone), "a village without one edge")
    if edge % 1000 == 0 { check_time(part, start) }
  }

  for node in 0..n {
    alone = one.pieces_without_node(-(node % village_size))
    check(sizes(many.pieces_without_node(-node)) == sizes(alone), "a village without one node")
    if node % 1000 == 0 { check_time(part, start) }
  }

  report(part, start)
}

// Nodes 0 and 1 are joined to each other and to all the rest. Without node 1, a million branches of
// the search have to be gathered into one piece.
fn check_gathered_piece() {
  edges = edges_of(2 * n - 3, i => if i < n - 1 { (0, i + 1) } else { (1, i - n + 3) })
  start = Clock.monotonic()
  analysis = numbered.analyze(n, edges)
  for hub in [0, 1] {
    check(sizes(analysis.pieces_without_node(hub)) == [n - 1], "two hubs without one")
  }

  report("one piece from a million branches", start)
}

// Each of these answers has half a million lists or more, or else one list that long.
fn check_large_answers_by_id() {
  start = Clock.monotonic()
  star = with_ids(edges_of(n - 1, i => (0, i + 1)))
  check(star.pieces_without_node(0).size == n - 1, "a star without its center")
  check(star.block_trees()[0].links.size == n - 1, "a star's links")

  path = with_ids(edges_of(n - 1, i => (i, i + 1)))
  check(sizes(path.pieces_without_edge(1 - n / 2)) == [n / 2, n / 2], "halves")
  check(path.block_trees()[0].cut_nodes.size == n - 2, "a path's cut nodes")

  pairs = with_ids(edges_of(n / 2, i => (2 * i, 2 * i + 1)))
  check(pairs.components().size == n / 2 and pairs.block_trees().size == n / 2, "pairs")
  report("large answers by id", start)
}

// A path's nodes are deep, and a star's center has a million edges. Neither can slow a question
// down.
fn check_quick_questions() {
  path = with_ids(edges_of(n - 1, i => (i, i + 1)))
  star = with_ids(edges_of(n - 1, i => (0, i + 1)))
  part = "questions about deep and busy nodes"
  start = Clock.monotonic()
  for i in 1..n - 1 {
    check(path.is_cut_node(-i) and path.is_bridge(-i), "the inside of a path")
    check(star.is_cut_node(0) and star.is_bridge(-i), "a star's center and its edges")
    if i % 1000 == 0 { check_time(part, start) }
  }

  report(part, start)
}

fn check_random_ids() {
  var rng = random.new(1)
  ends = edges_of(2 * n, _ => (rng.below(n), rng.below(n)))
  expected = count("random, by number", ends)
  edges = List.filled_by(2 * n, i => Edge(-i, "n{ends[i].a}", "n{ends[i].b}"))
  nodes = List.filled_by(n, node => "n{node}")

  start = Clock.monotonic()
  analysis = bridges.analyze(edges, nodes)
  counts = Counts {
    bridges: analysis.bridges().size,
    cut_nodes: analysis.cut_nodes().size,
    blocks: analysis.blocks().size,
  }

  report("random, by text ids", start)
  check(counts == expected, "the same graph by text ids")
}

fn check_repeated_edges() {
  there = List.filled_by(n - 1, i => Edge<Int, Int>(i, i, i + 1))
  var start = Clock.monotonic()
  path = bridges.analyze(there + there.map(edge => Edge(edge.id, edge.b, edge.a)))
  check(path.bridges().size == n - 1 and path.cut_nodes().size == n - 2, "a path listed twice")
  study = path.study([0], []) catch e { panic("{e}") }
  check(study.worst_edges().size == n - 1, "the ranking of a path listed twice")
  report("a path listed from both ends", start)

  var copies = List.filled(n, Edge<Text, Int>(1, "A", "B"))
  start = Clock.monotonic()
  pipe = bridges.analyze(copies)
  check(pipe.bridges() == [1] and pipe.cut_nodes().is_empty(), "one pipe's weak points")
  check(pipe.pieces_without_edge(1).sorted() == [["A"], ["B"]], "one pipe's pieces")
  check(pipe.blocks() == [bridges.Block { nodes: ["A", "B"], edges: [1] }], "one pipe's block")
  report("one edge listed a million times", start)

  copies.push(Edge(1, "A", "C"))
  start = Clock.monotonic()
  check(is_refused(copies), "a last listing with different ends")
  report("a conflict after a million copies", start)
}

fn is_refused(edges: [Edge<Text, Int>]) -> Bool {
  _ = bridges.analyze(edges) catch _ { return true }
  false
}

// Comparisons of the user's own are checked, which can't afford to try every pair of ids.
fn check_own_comparisons() {
  var rng = random.new(1), edges = List.filled_by(n - 1, i => Edge<Int, Int>(i, i, i + 1))
  rng.shuffle(edit edges)
  var start = Clock.monotonic()
  path = bridges.analyze_by(edges, is_less, is_less)
  check(path.bridges().size == n - 1 and path.cut_nodes().size == n - 2, "a shuffled path")
  report("a shuffled path, by the user's comparisons", start)

  start = Clock.monotonic()
  pipe = bridges.analyze_by(List.filled(n, Edge(1, 2, 3)), is_less, is_less)
  check(pipe.bridges() == [1], "a million ties")
  report("a million ties, by the user's comparisons", start)
}

fn main() {
  check_shapes()
  check_small_pieces()
  check_every_kind_of_loss()
  check_gathered_piece()
  check_large_answers_by_id()
  check_quick_questions()
  check_random_ids()
  check_repeated_edges()
  check_own_comparisons()
}
