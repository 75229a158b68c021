// Runs supply studies of a million nodes, and prints how long each part takes. The shapes are ones
// on which a step that's quadratic, or that looks at more than it lists, would take hours.

import bridges { Analysis, Demand, Edge, Impact, Ranked, UnknownNode }
import random
import ./checks { check, check_time, n, report }

fn graph_of(edge_count: Size, ends_of: fn(Int) -> (Int, Int)) -> Analysis<Int, Int> {
  bridges.analyze(List.filled_by(edge_count, edge => {
    (a, b) = ends_of(edge)
    Edge(Int(edge), a, b)
  }))
}

fn one_each() -> List<Demand<Int>> { List.filled_by(n, node => Demand(Int(node), 1)) }

// Every loss cuts off all that's beyond it.
fn check_path() {
  part = "every loss on a path"
  start = Clock.monotonic()
  study = graph_of(n - 1, i => (i, i + 1)).study([0], one_each())
  edges = study.worst_edges()
  nodes = study.worst_nodes()
  check(edges.size == n - 1 and nodes.size == n - 1, "the sizes of a path's rankings")
  for id in 0..n - 1 {
    beyond = n - 1 - id
    check(edges[id] == Ranked { id: Int(id), demand: beyond, node_count: beyond }, "an edge's rank")
    check(nodes[id] == Ranked { id: Int(id), demand: n - id, node_count: n - id }, "a node's rank")
    check(study.impact_of_edge(id).demand == beyond, "an edge's impact")
    check(study.impact_of_node(id).demand == n - id, "a node's impact")
    check(study.cut_off_by_edge(n - 2) == [n - 1], "the end of a path")
    if id % 1000 == 0 { check_time(part, start) }
  }

  check(study.cut_off_by_node(0).size == n, "a path without its source")
  check(study.dependencies(n - 1).edges == edges.map(entry => entry.id).reversed(), "the way back")
  report(part, start)
}

// The hub has a million neighbors that keep their supply. The house is first, among them or last.
fn check_hub(house: Int) {
  part = "a hub of a million sources, with the house at {house}"
  start = Clock.monotonic()
  sources = List.filled_by(n + 1, i => Int(i) + 1).filter(node => node != house)
  study = graph_of(n + 1, i => (0, i + 1)).study(sources, [Demand(house, 3)])
  check(study.impact_of_node(0) == Impact { demand: 3, node_count: 2 }, "the hub's impact")
  for round in 0..n {
    check(study.cut_off_by_node(0).sorted() == [0, house], "the hub's loss")
    on = study.dependencies(house)
    check(on.edges == [house - 1] and on.nodes == [0], "what the house depends on")
    if round % 1000 == 0 { check_time(part, start) }
  }

  report(part, start)
}

// A ring's nodes are deep in the search, but depend only on the source.
fn check_ring() {
  part = "questions about a ring"
  start = Clock.monotonic()
  study = graph_of(n, i => (i, (i + 1) % n)).study([0], one_each())
  for node in 1..n {
    on = study.dependencies(node)
    check(on.edges.is_empty() and on.nodes == [0], "what a ring's node depends on")
    check(study.cut_off_by_node(node) == [node], "a ring without one node")
    check(study.cut_off_by_edge(node).is_empty(), "a ring without one edge")
    if node % 1000 == 0 { check_time(part, start) }
  }

  report(part, start)
}

// The center has a million branches, which all tie in the ranking.
fn check_star() {
  part = "a star"
  start = Clock.monotonic()
  star = graph_of(n - 1, i => (0, i + 1))
  study = star.study(List.filled(n, 0), one_each())
  edges = study.worst_edges()
  check(edges.size == n - 1 and study.cut_off_by_node(0).size == n, "a star's losses")
  for rank, entry in edges {
    check(entry.id == rank and study.impact_of_node(0).demand == n, "a star's impacts")
    if rank % 1000 == 0 { check_time(part, start) }
  }

  check(star.study([], one_each()).unsupplied().nodes.size == n, "a star with no source")
  lowest = star.study(List.filled_by(n, i => -1 - i), [])
      .unsupplied().demand catch UnknownNode { id } {
    id
  }

  check(lowest == -n, "the lowest of a million unknown sources")
  report(part, start)
}

// The rankings of a random tree are in no order to begin with.
fn check_random_tree() {
  var rng = random.new(1)
  edges = List.filled_by(n - 1, i => Edge(Int(i), "n{i + 1}", "n{rng.below(i + 1)}"))
  sources = List.filled_by(1000, _ => "n{rng.below(n)}")
  demands = List.filled_by(n, node => Demand("n{node}", rng.below(1000)))
  analysis = bridges.analyze(edges)

  start = Clock.monotonic()
  study = analysis.study(sources, demands)
  check(study.worst_edges().map(entry => -entry.demand).is_sorted(), "a tree's edges")
  check(study.worst_nodes().map(entry => -entry.demand).is_sorted(), "a tree's nodes")
  report("a random tree, by text ids", start)
}

fn main() {
  check_path()
  for house in [1, n / 2, n + 1] { check_hub(house) }
  check_ring()
  check_star()
  check_random_tree() catch e { panic("{e}") }  // Its failures have ids of another type.
}
