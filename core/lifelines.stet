// Lists what a node depends on: the parent of each branch that it's in, and the edge to that parent
// if it's a bridge.
//
// A node may be a million levels deep and depend on nothing. So this goes from one branch straight
// to the next, and never looks at the positions in between.

import ./answers { Dependencies }
import ./feed { Feed }

// For each position, the top of the smallest branch that it's in.
pub data Lifelines { tops: List<Size?> }

pub fn Lifelines.of(feed: Feed) -> Lifelines {
  var tops = List<Size?>.filled(feed.forest.visits.size, none)
  for at, visit in feed.forest.visits {
    tops[at] = if feed.is_branch(at) { at } else { tops[visit.parent] }
  }

  Lifelines { tops }
}

// Returns what the node at a position depends on.
pub fn Lifelines.dependencies(self, feed: Feed, at: Size) -> Dependencies<Size, Size> {
  var edges = List<Size>(), nodes = List<Size>(), branch = @tops[at]
  while branch is some(top) {
    visit = feed.forest.visits[top]
    if visit.edge is some(edge) and not feed.chains.covers(top) { edges.push(edge) }
    nodes.push(feed.node_at(visit.parent))
    branch = @tops[visit.parent]
  }

  Dependencies { edges, nodes }
}
