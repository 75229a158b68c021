// A comparison that contradicts the order of the ids is refused, and a consistent one never is.

import random
import runtime
import sim
import tasks
import ../bridges { Analysis, Edge }
import ./comparers { is_less }

// Returns none if the graph is refused for its comparison. Any other panic fails the test.
fn unless_refused<NodeId: Copy + Owned, EdgeId: Copy + Owned>(
  edges: [Edge<NodeId, EdgeId>],
  take node_before: fn(NodeId, NodeId) -> Bool,
  take edge_before: fn(EdgeId, EdgeId) -> Bool,
  nodes: [NodeId] = [],
) -> Analysis<NodeId, EdgeId>? {
  sim.allow_panics(1)
  tasks.isolated(() => {
    bridges.analyze_by(edges, node_before, edge_before, nodes)
  }) catch tasks.StopReport(_) {
    stop = runtime.last_stop() else panic("a stop has details")
    expect stop.message.contains("the comparison isn't a consistent order")
    return none
  }
}

fn is_at_most(a: Int, b: Int) -> Bool { a <= b }

test "an order that isn't strict is refused" {
  expect unless_refused([Edge(1, 1, 1)], is_at_most, is_less) is none
  expect unless_refused([Edge(1, 1, 1)], is_less, is_at_most) is none
  expect unless_refused(List<Edge<Int, Int>>(), is_at_most, is_less, nodes: [1]) is none
}

const nan = 0.0 / 0.0

// Returns the path from `start` through 1, 2 and 3, with its edges in some order. Each bit of
// `flips` turns one edge around.
fn float_path(start: F64, order: [Int], flips: Int) -> List<Edge<F64, Int>> {
  nodes = [start, 1.0, 2.0, 3.0]
  order.map(id => {
    flip = (flips >> (id - 1)) & 1
    Edge(id, nodes[id - 1 + flip], nodes[id - flip])
  })
}

test "a path with a NaN is refused, however it's listed" {
  order = each([1, 2, 3], [1, 3, 2], [2, 1, 3], [2, 3, 1], [3, 1, 2], [3, 2, 1])
  flips = each(0..8)
  expect unless_refused(float_path(nan, order, flips), is_less, is_less) is none

  analysis = bridges.analyze_by(float_path(0.0, order, flips), is_less, is_less)
  expect analysis.bridges() == [1, 2, 3] and analysis.cut_nodes() == [1.0, 2.0]
}

data Point { x: Int, y: Int }

fn Point.new(x: Int, y: Int) -> Point { Point { x, y } }

// This puts each of (0, 1) and (1, 0) before the other.
fn is_less_in_either(a: Point, b: Point) -> Bool { a.x < b.x or a.y < b.y }

fn is_less_by_x_then_y(a: Point, b: Point) -> Bool { (a.x, a.y) < (b.x, b.y) }

fn grid(side: Size) -> List<Edge<Point, Int>> {
  var edges = List<Edge<Point, Int>>()
  for y in 0..side {
    for x in 0..side {
      if x + 1 < side { edges.push(Edge(edges.size, Point(x, y), Point(x + 1, y))) }
      if y + 1 < side { edges.push(Edge(edges.size, Point(x, y), Point(x, y + 1))) }
    }
  }

  edges
}

test "a grid is refused if either coordinate can put a point first" {
  side = each(2, 3, 10)
  expect unless_refused(grid(side), is_less_in_either, is_less) is none

  analysis = bridges.analyze_by(grid(side), is_less_by_x_then_y, is_less)
  expect analysis.components().map(nodes => nodes.size) == [side * side]
  expect analysis.bridges().is_empty() and analysis.cut_nodes().is_empty()
}

test "a comparison only has to be consistent on the ids that are given" {
  edges = [Edge(1, Point(0, 0), Point(1, 1)), Edge(2, Point(1, 1), Point(2, 2))]
  analysis = bridges.analyze_by(edges, is_less_in_either, is_less)
  expect analysis.bridges() == [1, 2] and analysis.cut_nodes() == [Point(1, 1)]
}

test "a comparison of edge ids is refused too, even if an id has different ends" {
  var edges: List<Edge<Text, Point>> = [Edge(Point(0, 1), "A", "B"), Edge(Point(1, 0), "B", "C")]
  expect unless_refused(edges, is_less, is_less_in_either) is none

  edges.push(Edge(Point(0, 1), "C", "D"))
  expect unless_refused(edges, is_less, is_less_in_either) is none
}

test "a comparison of nodes is refused before an id with different ends is" {
  edges = [Edge(1, 1.0, 2.0), Edge(1, 2.0, 3.0), Edge(2, 3.0, nan)]
  expect unless_refused(edges, is_less, is_less) is none
}

fn is_far_below(a: F64, b: F64) -> Bool { b - a > 1.0 }

test "nearby ids may count as the same, where that's consistent" {
  edges = [Edge(1, 0.0, 10.0), Edge(2, 0.1, 20.0), Edge(3, 5.0, 30.0)]
  analysis = bridges.analyze_by(edges, is_far_below, is_less)
  expect analysis.components() == [[0.0, 10.0, 20.0], [5.0, 30.0]]
  expect analysis.bridges() == [1, 2, 3] and analysis.cut_nodes() == [0.0]
}

test "an id that's near two of those that answers would use is refused" {
  edges = [Edge(1, 0.0, 10.0), Edge(2, 0.8, 20.0), Edge(3, 1.6, 30.0)]
  expect unless_refused(edges, is_far_below, is_less) is none
}

fn loses_to(a: Int, b: Int) -> Bool { (a + 1) % 3 == b }

test "an order that goes round in a circle is refused if the edges do too" {
  expect unless_refused([Edge(1, 0, 1), Edge(2, 1, 2), Edge(3, 2, 0)], loses_to, is_less) is none
}

// Any comparison of a few ids is just a list of the pairs that it's true of.
fn is_listed(a: Int, b: Int, pairs: List<(Int, Int)>) -> Bool { pairs.has((a, b)) }

// Returns a consistent order of the ids below `count`, often with ties, and then reverses up to
// three of its answers. With so few mistakes, a check that skips some kind of pair misses them all.
fn damaged_order(count: Size, edit rng: random.Rng) -> List<(Int, Int)> {
  keys = List.filled_by(count, _ => rng.below(3))
  mistakes = List.filled_by(rng.below(4), _ => rng.below(count * count))
  var pairs = List<(Int, Int)>()
  for a in 0..count {
    for b in 0..count {
      if (keys[a] < keys[b]) != mistakes.has(a * count + b) { pairs.push((a, b)) }
    }
  }

  pairs
}

// A comparison is consistent if it orders the ids by how many come before them.
fn is_consistent(pairs: [(Int, Int)], ids: [Int]) -> Bool {
  ranks = Map.of(ids, id => (id, ids.count(other => pairs.has((other, id)))))
  ids.all(a => ids.all(b => pairs.has((a, b)) == (ranks[a] < ranks[b])))
}

// Returns the places in an order where an id ties with what's there, and is between its neighbors.
fn places(id: Int, order: [Int], pairs: [(Int, Int)]) -> List<Int> {
  verdicts = order.map(other => (pairs.has((other, id)), pairs.has((id, other))))
  List<Int>.filled_by(order.size, at => at).filter(at => {
    verdicts[at] == (false, false)
      and (at == 0 or verdicts[at - 1] == (true, false))
      and (at == order.size - 1 or verdicts[at + 1] == (false, true))
  })
}

test "any comparison of nodes agrees with the answer, or is inconsistent and refused" (seed: u64) {
  var rng = random.new(seed)
  for _ in 0..20 {
    pairs = damaged_order(5, edit rng)
    nodes = List<Int>.filled_by(rng.below(4), _ => rng.below(5))
    edges = List.filled_by(rng.below(5), id => Edge<Int, Int>(id, rng.below(5), rng.below(5)))
    analysis = unless_refused(edges, is_listed(_, _, pairs), is_less, nodes) else {
      expect not is_consistent(pairs, nodes + edges.flat_map(edge => [edge.a, edge.b]))
      continue
    }

    // With no sources, this is all the nodes in ascending order.
    order = analysis.study([], []).unsupplied().nodes
    for node in nodes { expect not places(node, order, pairs).is_empty() }
    for edge in edges {
      verdict = (pairs.has((edge.a, edge.b)), pairs.has((edge.b, edge.a)))
      expect places(edge.a, order, pairs).any(a => {
        places(edge.b, order, pairs).any(b => verdict == (a < b, b < a))
      })
    }
  }
}

test "any comparison of edges agrees with the answer, or is inconsistent and refused" (seed: u64) {
  var rng = random.new(seed)
  for _ in 0..20 {
    pairs = damaged_order(5, edit rng)
    ids = List<Int>.filled_by(1 + rng.below(8), _ => rng.below(5))
    analysis = unless_refused(ids.map(id => Edge(id, 0, 1)), is_less, is_listed(_, _, pairs)) else {
      expect not is_consistent(pairs, ids)
      continue
    }

    // The edges are parallel, so one block has them all, in ascending order.
    order = analysis.blocks()[0].edges
    for id in ids { expect not places(id, order, pairs).is_empty() }
  }
}

// Returns the pairs of hours on a clock where the second is less than half a turn after the first.
fn clockwise(hours: Size) -> List<(Int, Int)> {
  var pairs = List<(Int, Int)>()
  for hour in 0..hours {
    for gap in 1..(hours + 1) / 2 { pairs.push((hour, (hour + gap) % hours)) }
  }

  pairs
}

test "an order that wraps around is refused exactly when it's inconsistent" (seed: u64) {
  var rng = random.new(seed)
  for hours in 3..13 {
    pairs = clockwise(hours)
    ids = List<Int>.filled_by(rng.below(7), _ => rng.below(hours))
    loops = ids.map(id => Edge(id, 0, 0))
    as_nodes = unless_refused(List<Edge<Int, Int>>(), is_listed(_, _, pairs), is_less, nodes: ids)
    as_edges = unless_refused(loops, is_less, is_listed(_, _, pairs))
    expect (as_nodes is not none) == is_consistent(pairs, ids)
    expect (as_edges is not none) == is_consistent(pairs, ids)
  }
}
