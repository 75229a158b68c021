// Lists what a node depends on: the parent of each branch that it's in, and the edge to that parent
// if it's a bridge.
//
// A node may be a million levels deep and depend on nothing. So this goes from one branch straight
// to the next, and never looks at the positions in between.

part proofs/lifelines

import ./answers { Dependencies }
import ./feed as feeds { Feed, origin }
import ./supply_rules { Network }

// For each position, the top of the smallest branch that it's in.
pub data Lifelines { tops: List<Size?> }

pub fn Lifelines.of(feed: Feed) -> Lifelines {
  proved require feed.is_sound()
  claim result.are_of(feed)
  claim never panics

  var tops = List<Size?>.filled(feed.forest.visits.size, none)
  for at, visit in feed.forest.visits {
    invariant every other, link in tops {
      if other < at { is_smallest(feed, other, link) } else { link is none }
    }

    tops[at] = if feed.is_branch(at) { at } else { tops[visit.parent] }
  }

  Lifelines { tops }
}

// Returns what the node at a position depends on.
pub fn Lifelines.dependencies(self, feed: Feed, at: Size) -> Dependencies<Size, Size> {
  proved require feed.is_sound() and @are_of(feed) and at < feed.forest.visits.size
  claim lists_edges(feed, at, origin, result.edges) and lists_nodes(feed, at, origin, result.nodes)
  claim never panics
  claim terminates

  var edges = List<Size>(), nodes = List<Size>(), branch = @tops[at]
  spec var reached = Int(at)
  while branch is some(top) {
    decreases reached
    invariant feed.forest.is_under(at, reached) and is_smallest(feed, reached, branch)
    invariant lists_edges(feed, at, reached, edges)
    invariant lists_nodes(feed, at, reached, nodes)

    proof next_edge(feed, at, reached, top, edges)
    visit = feed.forest.visits[top]
    if visit.edge is some(edge) and not feed.chains.covers(top) { edges.push(edge) }
    nodes.push(feed.node_at(visit.parent))
    branch = @tops[visit.parent]
    spec reached = visit.parent
  }

  Dependencies { edges, nodes }
}

pub spec fn Lifelines.are_of(self, feed: Feed) -> Bool {
  @tops.size == feed.forest.visits.size and every at, link in @tops { is_smallest(feed, at, link) }
}
