// Why one search from the origin says who each loss cuts off.

part of feed

// Whether `joined` is a graph with one more node, which has an edge to each source.
spec fn is_joined(joined: Graph, graph: Graph, sources: [Size]) -> Bool {
  joined.node_count == graph.node_count + 1
    and joined.edges.size >= graph.edges.size
    and (every edge, ends in graph.edges {
      joined.edges[edge].a == ends.a + 1 and joined.edges[edge].b == ends.b + 1
    })
    and (every edge in graph.edges.size..joined.edges.size {
      joined.edges[edge].a == origin
        and any source in sources { joined.edges[edge].b == source + 1 }
    })
    and every source in sources {
      source < graph.node_count
        and any edge in graph.edges.size..joined.edges.size { joined.edges[edge].b == source + 1 }
    }
}

// Whether two losses are the same one, in a graph and in its joined graph.
spec fn are_alike(graph: Graph, loss: Loss, joined_loss: Loss) -> Bool {
  match loss {
    :nothing => joined_loss == :nothing
    :node(node) => node >= 0 and joined_loss == :node(node + 1)
    :edge(edge) => edge < graph.edges.size and joined_loss == :edge(edge)
  }
}

// No step leads from a supplied node to one that isn't, so the origin reaches only supplied ones.
proof fn reached_is_supplied(
  network: Network,
  joined: Graph,
  loss: Loss,
  joined_loss: Loss,
  node: Int,
) {
  require is_joined(joined, network.graph, network.sources)
  require are_alike(network.graph, loss, joined_loss)
  require node >= 0 and connects(joined, joined_loss, origin, node + 1)
  claim network.supplies(loss, node)

  graph = network.graph
  prove every edge, ends in joined.edges {
    if joined_loss != :edge(edge)
        and joined_loss != :node(ends.a)
        and joined_loss != :node(ends.b) {
      is_fed(network, loss, ends.a) == is_fed(network, loss, ends.b)
    }
  } by {
    if edge < graph.edges.size {
      passes_on(network, loss, edge, ends.a - 1, ends.b - 1)
      passes_on(network, loss, edge, ends.b - 1, ends.a - 1)
    } else {
      reach.stay(graph, loss, ends.b - 1)
    }
  }

  reach.stay_inside(joined, joined_loss, other => is_fed(network, loss, other), origin, node + 1)
}

spec fn is_fed(network: Network, loss: Loss, joined_node: Int) -> Bool {
  joined_node == origin or network.supplies(loss, joined_node - 1)
}

proof fn passes_on(network: Network, loss: Loss, edge: Int, a: Int, b: Int) {
  require network.graph.joins(edge, a, b)
  require loss != :edge(edge) and loss != :node(a) and loss != :node(b)
  claim if network.supplies(loss, a) { network.supplies(loss, b) }

  reach.cross(network.graph, loss, edge, a, b)
  prove every source in network.sources {
    if connects(network.graph, loss, source, a) { connects(network.graph, loss, source, b) }
  } by {
    reach.go_on(network.graph, loss, source, a, b)
  }
}

// The origin reaches each source that remains, and can follow any walk from there.
proof fn supplied_is_reached(
  network: Network,
  joined: Graph,
  loss: Loss,
  joined_loss: Loss,
  node: Int,
) {
  require is_joined(joined, network.graph, network.sources)
  require are_alike(network.graph, loss, joined_loss) and network.supplies(loss, node)
  claim connects(joined, joined_loss, origin, node + 1)

  graph = network.graph
  prove every edge, ends in graph.edges {
    if loss != :edge(edge) and loss != :node(ends.a) and loss != :node(ends.b) {
      connects(joined, joined_loss, origin, ends.a + 1)
        == connects(joined, joined_loss, origin, ends.b + 1)
    }
  } by {
    extends(joined, joined_loss, edge, ends.a + 1, ends.b + 1)
    extends(joined, joined_loss, edge, ends.b + 1, ends.a + 1)
  }

  prove every source in network.sources {
    if connects(graph, loss, source, node) { connects(joined, joined_loss, origin, node + 1) }
  } by {
    prove every edge in graph.edges.size..joined.edges.size {
      if joined.edges[edge].b == source + 1 { connects(joined, joined_loss, origin, source + 1) }
    } by {
      reach.cross(joined, joined_loss, edge, origin, source + 1)
    }

    reach.stay_inside(
      graph,
      loss,
      other => connects(joined, joined_loss, origin, other + 1),
      source,
      node,
    )
  }
}

proof fn extends(joined: Graph, loss: Loss, edge: Int, a: Int, b: Int) {
  require joined.joins(edge, a, b) and loss != :edge(edge) and loss != :node(a) and loss != :node(b)
  claim if connects(joined, loss, origin, a) { connects(joined, loss, origin, b) }

  if connects(joined, loss, origin, a) {
    reach.cross(joined, loss, edge, a, b)
    reach.go_on(joined, loss, origin, a, b)
  }
}

// After a loss, a node is supplied just when it's in the origin's piece.
proof fn in_first_piece(feed: Feed, network: Network, loss: Loss, joined_loss: Loss, node: Int) {
  require feed.is_of(network) and are_alike(network.graph, loss, joined_loss)
  require 0 <= node < network.graph.node_count
  claim network.supplies(loss, node)
    == belongs(feed.forest, feed.chains, joined_loss, feed.place(node), origin)

  separation.same_piece(
    feed.joined,
    feed.forest,
    feed.chains,
    joined_loss,
    origin,
    origin,
    feed.place(node),
  )
  if network.supplies(loss, node) {
    supplied_is_reached(network, feed.joined, loss, joined_loss, node)
  } else if connects(feed.joined, joined_loss, origin, node + 1) {
    reached_is_supplied(network, feed.joined, loss, joined_loss, node)
  }
}

pub proof fn supply_test(feed: Feed, network: Network, node: Int) {
  require feed.is_of(network) and 0 <= node < network.graph.node_count
  claim network.supplies(:nothing, node) == feed.is_live(feed.place(node))

  in_first_piece(feed, network, :nothing, :nothing, node)
}

// A node's loss cuts off itself and its branches.
pub proof fn node_test(feed: Feed, network: Network, lost: Int, node: Int) {
  require feed.is_of(network)
  require 0 <= lost < network.graph.node_count and 0 <= node < network.graph.node_count
  claim network.cuts_off(:node(lost), node) == feed.falls_with(feed.place(node), feed.place(lost))

  supply_test(feed, network, node)
  in_first_piece(feed, network, :node(lost), :node(lost + 1), node)
}

// An edge's loss cuts off the subtree that hangs by it, if there is one.
pub proof fn edge_test(feed: Feed, network: Network, edge: Int, node: Int) {
  require feed.is_of(network)
  require 0 <= edge < network.graph.edges.size and 0 <= node < network.graph.node_count

  spec below = feed.forest.lower_end(feed.joined.edges[edge])
  claim network.cuts_off(:edge(edge), node)
    == (feed.hangs_by(below, edge) and feed.forest.is_under(feed.place(node), below))

  supply_test(feed, network, node)
  in_first_piece(feed, network, :edge(edge), :edge(edge), node)
}

// No chain leaves a subtree that hangs by a bridge, so each child of its top is a branch.
pub proof fn all_fall(feed: Feed, top: Int, at: Int) {
  require feed.is_sound() and feed.is_live(top) and feed.chains.starts[top] == top
  claim feed.falls_with(at, top) == feed.forest.is_under(at, top)
  decreases at

  if at > top and feed.forest.is_under(at, top) {
    parent = feed.forest.visits[at].parent
    if parent != top { all_fall(feed, top, parent) }
  }
}

pub proof fn node_stands(feed: Feed, network: Network, lost: Int) {
  require feed.is_of(network) and 0 <= lost < network.graph.node_count
  claim feed.stands_for(network, :node(lost), feed.place(lost)) by {
    prove every node in 0..network.graph.node_count {
      network.cuts_off(:node(lost), node) == feed.falls_with(feed.place(node), feed.place(lost))
    } by {
      node_test(feed, network, lost, node)
    }
  }
}

pub proof fn far_end_stands(feed: Feed, network: Network, edge: Int) {
  require feed.is_of(network) and 0 <= edge < network.graph.edges.size

  spec below = feed.forest.lower_end(feed.joined.edges[edge])
  spec lost = if feed.hangs_by(below, edge) { below } else { origin }
  claim feed.stands_for(network, :edge(edge), lost)

  prove every node in 0..network.graph.node_count {
    network.cuts_off(:edge(edge), node) == feed.falls_with(feed.place(node), lost)
  } by {
    edge_test(feed, network, edge, node)
    if feed.hangs_by(below, edge) { all_fall(feed, below, feed.place(node)) }
  }
}
