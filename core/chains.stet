// Schmidt's chain decomposition ("A simple test on 2-vertex- and 2-edge-connectivity", 2013).
//
// The nodes take turns in the order of the search. Each back edge that leads down from a node
// starts a *chain*, which follows that edge and then climbs the tree, until it's back at its start
// or the next edge is in an earlier chain. So each edge is climbed at most once.

import ./forest { Forest }
import ./graph { Adjacency }

// For each position, `starts` has the start of the chain that holds the edge to its parent, or else
// the position itself. Since higher nodes go first, no back edge from its subtree leads any higher.
pub data Chains { starts: List<Size> }

pub fn Chains.of(forest: Forest, adjacency: Adjacency) -> Chains {
  var chains = Chains { starts: List<Size>.filled_by(forest.nodes.size, at => at) }
  for start, node in forest.nodes {
    for slot in adjacency.starts[node]..adjacency.starts[node + 1] {
      exit = adjacency.exits[slot]
      below = forest.positions[exit.to]

      // Comparing edges, and not nodes, makes a second edge to a child a back edge.
      if below > start and forest.visits[below].edge != exit.edge {
        chains.climb(forest, start, below)
      }
    }
  }

  chains
}

fn Chains.climb(edit self, forest: Forest, start: Size, below: Size) {
  var at: Size = below
  while at != start and not @covers(at) {
    @starts[at] = start
    at = forest.visits[at].parent
  }
}

// Whether a chain holds the edge from a position to its parent. The edges in no chain are the
// bridges, apart from self-loops.
pub fn Chains.covers(self, at: Size) -> Bool { @starts[at] < at }

// Whether a subtree's only way out is through its parent. That's so if the edge between them is a
// bridge, or the last edge of a chain that's a cycle.
pub fn Chains.hangs_from_parent(self, forest: Forest, at: Size) -> Bool {
  @starts[at] >= forest.visits[at].parent
}

// Says for each position whether its node is a cut node. One is if a subtree hangs from it, and
// there's some other node in the tree for that subtree to be cut off from.
pub fn Chains.find_cuts(self, forest: Forest) -> List<Bool> {
  var is_cut = List.filled(forest.nodes.size, false)
  for at, visit in forest.visits {
    if at == visit.root or not @hangs_from_parent(forest, at) { continue }
    has_others = at > visit.root + 1 or visit.end < forest.visits[visit.root].end
    if has_others { is_cut[visit.parent] = true }
  }

  is_cut
}
