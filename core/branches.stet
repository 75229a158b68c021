// Lists who a node's loss cuts off, which is the node itself and its branches.
//
// A node may have a million children that keep their supply. So its branches are linked together,
// and listing them never looks at the others.

import ./feed { Feed }

// For each position, the top of its `first` branch, and of the `next` one with the same parent.
pub data Branches { first: List<Size?>, next: List<Size?> }

pub fn Branches.of(feed: Feed) -> Branches {
  var first = List<Size?>.filled(feed.forest.visits.size, none), next = copy first
  for top, visit in reverse feed.forest.visits {
    if feed.is_branch(top) {
      next[top] = first[visit.parent]
      first[visit.parent] = top
    }
  }

  Branches { first, next }
}

// Returns the nodes that are cut off by the loss of the one at a position.
pub fn Branches.cut_off(self, feed: Feed, lost: Size) -> List<Size> {
  if not feed.supplies(lost) { return [] }

  var nodes: List<Size> = [feed.node_at(lost)], branch = @first[lost]
  while branch is some(top) {
    for at in top..feed.forest.visits[top].end { nodes.push(feed.node_at(at)) }
    branch = @next[top]
  }

  nodes
}
