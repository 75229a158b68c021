// Why the branches that a node is in, from the smallest up, are what it depends on in order.

part of lifelines

// Whether a position is in a branch with this top.
spec fn is_within(feed: Feed, at: Int, top: Int) -> Bool {
  feed.forest.is_under(at, top) and feed.is_branch_of(top, feed.forest.visits[top].parent)
}

// Whether a link leads to the smallest branch that a position is in, or is none if it's in none.
spec fn is_smallest(feed: Feed, at: Int, link: Size?) -> Bool {
  (if link is some(top) { is_within(feed, at, top) }) and every other in 0..=at {
    if is_within(feed, at, other) { link is some(top) and other <= top }
  }
}

// The position of an edge's end that's farther from the origin.
spec fn below(feed: Feed, edge: Int) -> Int {
  if 0 <= edge < feed.joined.edges.size {
    ends = feed.joined.edges[edge]
    max(feed.place(ends.a - 1), feed.place(ends.b - 1))
  } else {
    origin
  }
}

// Whether a list has the bridges above `at` whose branches begin after `reached`, lowest first.
spec fn lists_edges(feed: Feed, at: Int, reached: Int, edges: [Size]) -> Bool {
  (every edge in 0..feed.joined.edges.size {
    top = below(feed, edge)
    edges.has(edge) == (top > reached and is_within(feed, at, top) and feed.hangs_by(top, edge))
  })
    and every i, edge in edges {
      edge < feed.joined.edges.size
        and every j in 0..i { below(feed, edge) < below(feed, edges[j]) }
    }
}

// Whether a list has the parents of the branches above `at`, up to `reached` and lowest first.
spec fn lists_nodes(feed: Feed, at: Int, reached: Int, nodes: [Size]) -> Bool {
  (every node in 0..feed.joined.node_count - 1 {
    parent = feed.place(node)
    nodes.has(node)
      == (parent >= reached and feed.is_in_branch(at, parent, feed.forest.visits.size))
  })
    and every i, node in nodes {
      node < feed.joined.node_count - 1
        and every j in 0..i { feed.place(node) < feed.place(nodes[j]) }
    }
}

// A branch that `at` is in, and that begins before `reached`, holds `reached` too. So the smallest
// of those is the next to list.
proof fn next_edge(feed: Feed, at: Int, reached: Int, top: Size, edges: [Size]) {
  require feed.is_sound() and feed.forest.is_under(at, reached) and is_smallest(feed, reached, top)
  require lists_edges(feed, at, reached, edges)

  spec visit = feed.forest.visits[top]
  claim visit.edge is some(edge)
    and lists_edges(
      feed,
      at,
      visit.parent,
      if feed.hangs_by(top, edge) { edges + [edge] } else { edges },
    )
}

// One of the graph's own edges cuts off a node just when it holds a branch that the node is in.
proof fn bridge_above(feed: Feed, network: Network, edge: Int, node: Int) {
  require feed.is_of(network)
  require 0 <= edge < network.graph.edges.size and 0 <= node < network.graph.node_count

  spec top = below(feed, edge)
  claim network.cuts_off(:edge(edge), node)
    == (is_within(feed, feed.place(node), top) and feed.hangs_by(top, edge))

  feeds.edge_test(feed, network, edge, node)
}

pub proof fn edges_needed(feed: Feed, network: Network, node: Int, edges: [Size]) {
  require feed.is_of(network) and 0 <= node < network.graph.node_count
  require lists_edges(feed, feed.place(node), origin, edges)
  claim network.are_edges_needed(node, edges)

  graph = network.graph
  prove every edge in edges { edge < graph.edges.size }
  prove every edge in 0..graph.edges.size {
    edges.has(edge) == network.cuts_off(:edge(edge), node)
  } by {
    bridge_above(feed, network, edge, node)
  }

  prove every i, edge in edges {
    every j in 0..i {
      network.cuts_off(:edge(edge), graph.edges[edges[j]].a)
        and network.cuts_off(:edge(edge), graph.edges[edges[j]].b)
    }
  } by {
    farther_edge(feed, network, feed.place(node), edges[j], edge)
  }
}

proof fn farther_edge(feed: Feed, network: Network, at: Int, near: Int, far: Int) {
  require feed.is_of(network)
  require 0 <= near < network.graph.edges.size and 0 <= far < network.graph.edges.size
  require is_within(feed, at, below(feed, near)) and feed.hangs_by(below(feed, near), near)
  require is_within(feed, at, below(feed, far)) and feed.hangs_by(below(feed, far), far)
  require below(feed, far) < below(feed, near)

  spec ends = network.graph.edges[near]
  claim network.cuts_off(:edge(far), ends.a) and network.cuts_off(:edge(far), ends.b)

  // Both ends of the nearer edge are in the branch that the farther one holds.
  bridge_above(feed, network, far, ends.a)
  bridge_above(feed, network, far, ends.b)
}

pub proof fn nodes_needed(feed: Feed, network: Network, node: Int, nodes: [Size]) {
  require feed.is_of(network) and 0 <= node < network.graph.node_count
  require lists_nodes(feed, feed.place(node), origin, nodes)
  claim network.are_nodes_needed(node, nodes)

  prove every lost in 0..network.graph.node_count {
    nodes.has(lost) == (lost != node and network.cuts_off(:node(lost), node))
  } by {
    feeds.node_test(feed, network, lost, node)
  }
}
