// Lists what a node depends on: the parent of each branch that it's in, and the edge to that parent
// if it's a bridge.

import ./answers { Dependencies }
import ./feed { Feed }
import ./trail { Trail }

// Bridges have a trail of their own, since there may be a million branches between two of them.
pub data Lifelines { branches: Trail, bridges: Trail }

pub fn Lifelines.of(feed: Feed) -> Lifelines {
  Lifelines {
    branches: Trail.of(feed.forest, top => feed.is_branch(top)),
    bridges: Trail.of(feed.forest, top => feed.hangs_by_bridge(top)),
  }
}

// Returns what the node at a position depends on.
pub fn Lifelines.dependencies(self, feed: Feed, at: Size) -> Dependencies<Size, Size> {
  visits = feed.forest.visits
  edges = @bridges.up_from(feed.forest, at).map(top => visits[top].edge else panic("a marked root"))
  nodes = @branches.up_from(feed.forest, at).map(top => feed.node_at(visits[top].parent))
  Dependencies { edges, nodes }
}
