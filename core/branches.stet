// Lists who a node's loss cuts off, which is the node itself and its branches.
//
// A node may have a million children that keep their supply. So its branches are linked together,
// and listing them never looks at the others.

part proofs/branches

import ./feed { Feed, origin }

// For each position, the top of its `first` branch, and of the `next` one with the same parent.
pub data Branches { first: List<Size?>, next: List<Size?> }

pub fn Branches.of(feed: Feed) -> Branches {
  proved require feed.is_sound()
  claim result.are_of(feed)
  claim never panics

  var first = List<Size?>.filled(feed.forest.visits.size, none), next = copy first
  for top, visit in reverse feed.forest.visits {
    invariant every parent, link in first { is_next(feed, parent, top, link) }
    invariant are_chained(feed, next, top)

    if feed.is_branch(top) {
      next[top] = first[visit.parent]
      first[visit.parent] = top
    }
  }

  Branches { first, next }
}

// Returns the nodes that are cut off by the loss of the one at a position.
pub fn Branches.cut_off(self, feed: Feed, lost: Size) -> List<Size> {
  proved require feed.is_sound() and @are_of(feed) and lost < feed.forest.visits.size
  claim feed.ascends(result)
  claim every node in 0..feed.joined.node_count - 1 {
    result.has(node) == feed.falls_with(feed.place(node), lost)
  }

  claim never panics
  claim terminates

  if not feed.supplies(lost) { return [] }

  var nodes: List<Size> = [feed.node_at(lost)], branch = @first[lost]
  spec var done = lost + 1
  while branch is some(top) {
    decreases feed.forest.visits.size - done
    invariant lost < done <= feed.forest.visits.size and is_next(feed, lost, done, branch)
    invariant lists(feed, nodes, lost, done)

    proof next_branch(feed, lost, done, top)
    for at in top..feed.forest.visits[top].end {
      invariant lists(feed, nodes, lost, at)

      nodes.push(feed.node_at(at))
    }

    branch = @next[top]
    spec done = feed.forest.visits[top].end
  }

  nodes
}

pub spec fn Branches.are_of(self, feed: Feed) -> Bool {
  @first.size == feed.forest.visits.size
    and @next.size == @first.size
    and (every parent, link in @first { is_next(feed, parent, 0, link) })
    and are_chained(feed, @next, 0)
}
