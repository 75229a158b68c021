// Schmidt's chain decomposition ("A simple test on 2-vertex- and 2-edge-connectivity", 2013).
//
// The nodes take turns in the order of the search. Each back edge that leads down from a node
// starts a *chain*, which follows that edge and then climbs the tree, until it's back at its start
// or the next edge is in an earlier chain. So each edge is climbed at most once.

import ./forest { Forest }
import ./graph { Adjacency, Graph }

// For each position, `starts` has the start of the chain that holds the edge to its parent, or else
// the position itself. Since higher nodes go first, no back edge from its subtree leads any higher.
pub data Chains { starts: List<Size> }

pub fn Chains.of(graph: Graph, adjacency: Adjacency, forest: Forest) -> Chains {
  proved require adjacency.is_of(graph) and forest.is_search_of(graph)
  claim result.is_of(graph, forest)

  var chains = Chains { starts: List<Size>.filled_by(graph.node_count, at => at) }
  for start, node in forest.nodes {
    invariant chains.is_built_up_to(graph, forest, start)

    for slot in adjacency.starts[node]..adjacency.starts[node + 1] {
      invariant every edge in 0..graph.edges.size {
        if forest.upper_end(graph.edges[edge]) < start { chains.has_followed(graph, forest, edge) }
      }

      invariant every done in adjacency.starts[node]..slot {
        if forest.positions[adjacency.exits[done].to] > start {
          chains.has_followed(graph, forest, adjacency.exits[done].edge)
        }
      }

      exit = adjacency.exits[slot]
      below = forest.positions[exit.to]

      // Comparing edges, and not nodes, makes a second edge to a child a back edge.
      if below > start and forest.visits[below].edge != exit.edge {
        chains.climb(graph, forest, start, below)
      }
    }
  }

  chains
}

// Makes the chain whose back edge leads from `start` down to `below`. `graph` is only for the
// claims.
fn Chains.climb(edit self, graph: Graph, forest: Forest, start: Size, below: Size) {
  proved require forest.is_search_of(graph) and @is_built_up_to(graph, forest, start)
  proved require any edge in 0..graph.edges.size { is_back_edge(graph, forest, edge, start, below) }
  claim @is_built_up_to(graph, forest, start) and @starts[below] <= start
  claim every at, before in old @starts { @starts[at] <= before }

  var at: Size = below
  while at != start and not @covers(at) {
    invariant @is_sound(graph, forest)
    invariant forest.is_under(below, at) and forest.is_under(at, start)
    invariant at == below or @starts[below] == start
    invariant every other, its_start in @starts {
      (its_start == other or its_start <= start)
        and (@is_continued(forest, other)
          or (forest.visits[other].parent == at and its_start == start))
    }

    @starts[at] = start
    at = forest.visits[at].parent
  }
}

// Whether a chain holds the edge from a position to its parent.
pub fn Chains.covers(self, at: Size) -> Bool { @starts[at] < at }

// The bridges are the edges that are in a tree and in no chain.
pub fn Chains.is_bridge(self, graph: Graph, forest: Forest, edge: Size) -> Bool {
  below = forest.lower_end(graph.edges[edge])
  forest.visits[below].edge == edge and not @covers(below)
}

// Whether a subtree's only way out is through its parent. That's so if the edge between them is a
// bridge, or the last edge of a chain that's a cycle.
pub fn Chains.hangs_from_parent(self, forest: Forest, at: Size) -> Bool {
  @starts[at] >= forest.visits[at].parent
}

// Whether a subtree hangs from its parent, and its tree has some other node for it to be cut off
// from. The parent is then a cut node.
pub fn Chains.can_be_cut_off(self, forest: Forest, at: Size) -> Bool {
  visit = forest.visits[at]
  has_others = at > visit.root + 1 or visit.end < forest.visits[visit.root].end
  at != visit.root and has_others and @hangs_from_parent(forest, at)
}

// Says for each position whether its node is a cut node.
pub fn Chains.find_cuts(self, forest: Forest) -> List<Bool> {
  proved require @starts.size == forest.visits.size
  proved require every visit in forest.visits {
    visit.root < forest.visits.size and visit.parent < forest.visits.size
  }

  claim @are_cuts(forest, result)

  var is_cut = List.filled(forest.visits.size, false)
  for at, visit in forest.visits {
    if @can_be_cut_off(forest, at) { is_cut[visit.parent] = true }
  }

  is_cut
}

pub spec fn Chains.are_cuts(self, forest: Forest, is_cut: [Bool]) -> Bool {
  is_cut.size == forest.visits.size and every parent, is_marked in is_cut {
    is_marked
      == any at, visit in forest.visits { visit.parent == parent and @can_be_cut_off(forest, at) }
  }
}

// Whether these are the chains of a forest. Each start is the top of a back edge from that subtree,
// each back edge is in a chain, and no chain stops short of an earlier one.
pub spec fn Chains.is_of(self, graph: Graph, forest: Forest) -> Bool {
  @is_sound(graph, forest)
    and (every edge in 0..graph.edges.size { @has_followed(graph, forest, edge) })
    and every at in 0..@starts.size { @is_continued(forest, at) }
}

pub spec fn Chains.is_sound(self, graph: Graph, forest: Forest) -> Bool {
  @starts.size == graph.node_count and every at, start in @starts {
    start == at
      or (start < at and any edge, ends in graph.edges {
        is_back_edge(graph, forest, edge, start, forest.lower_end(ends))
          and forest.is_under(forest.lower_end(ends), at)
      })
  }
}

pub spec fn Chains.has_followed(self, graph: Graph, forest: Forest, edge: Int) -> Bool {
  below = forest.lower_end(graph.edges[edge])
  forest.visits[below].edge == edge or @starts[below] <= forest.upper_end(graph.edges[edge])
}

pub spec fn Chains.is_continued(self, forest: Forest, at: Int) -> Bool {
  parent = forest.visits[at].parent
  @starts[at] >= parent or @starts[parent] <= @starts[at]
}

pub spec fn is_back_edge(graph: Graph, forest: Forest, edge: Int, top: Int, below: Int) -> Bool {
  0 <= edge < graph.edges.size
    and top < below
    and forest.upper_end(graph.edges[edge]) == top
    and forest.lower_end(graph.edges[edge]) == below
    and forest.visits[below].edge != edge
}

// What holds while the chains from `start` are being made.
spec fn Chains.is_built_up_to(self, graph: Graph, forest: Forest, start: Int) -> Bool {
  @is_sound(graph, forest) and every at, its_start in @starts {
    (its_start == at or its_start <= start) and @is_continued(forest, at)
  }
}
