// Why following the links lists each node of a lost one's branches just once.

part of branches

// Whether a link leads to a parent's first branch at or after `start`, or is none if there's none.
spec fn is_next(feed: Feed, parent: Int, start: Int, link: Size?) -> Bool {
  (if link is some(top) { top >= start and feed.is_branch_of(top, parent) })
    and every other in start..feed.forest.visits.size {
      if feed.is_branch_of(other, parent) { link is some(top) and top <= other }
    }
}

// Whether each branch from `start` on is linked to the next with the same parent.
spec fn are_chained(feed: Feed, next: [Size?], start: Int) -> Bool {
  next.size == feed.forest.visits.size and every top, visit in feed.forest.visits {
    if top >= start and feed.is_branch_of(top, visit.parent) {
      is_next(feed, visit.parent, top + 1, next[top])
    }
  }
}

// Whether a list has just the nodes that fall with `lost` and come before `limit`, in order.
spec fn lists(feed: Feed, nodes: [Size], lost: Int, limit: Int) -> Bool {
  feed.ascends(nodes) and every node in 0..feed.joined.node_count - 1 {
    nodes.has(node) == (feed.place(node) < limit and feed.falls_with(feed.place(node), lost))
  }
}

// Whether no branch of `lost` begins before a position and ends after it.
spec fn is_boundary(feed: Feed, lost: Int, at: Int) -> Bool {
  every top in 0..at {
    if feed.is_branch_of(top, lost) { feed.forest.visits[top].end <= at }
  }
}

// Nobody falls between one branch and the next, and no two branches overlap.
proof fn next_branch(feed: Feed, lost: Int, done: Int, top: Size) {
  require feed.is_sound() and 0 <= lost < done
  require is_boundary(feed, lost, done) and is_next(feed, lost, done, top)

  spec end = feed.forest.visits[top].end
  claim done <= top < end <= feed.forest.visits.size and is_boundary(feed, lost, end)
  claim every at in done..end { feed.falls_with(at, lost) == (at >= top) }
  claim every other in top + 1..end { not feed.is_branch_of(other, lost) }
}
