// Why it makes no difference which end of an edge is given first. None of this is compiled.

import ./graph { Graph }
import ./reach { Loss, Walk, connects, hold_together, is_block, leads }

// Whether two graphs differ only in which way round their edges are.
pub spec fn are_flips(one: Graph, two: Graph) -> Bool {
  one.node_count == two.node_count
    and one.edges.size == two.edges.size
    and every edge, ends in one.edges { two.joins(edge, ends.a, ends.b) }
}

pub proof fn same_bridges(one: Graph, two: Graph) {
  require are_flips(one, two)
  claim range_list(0, one.edges.size).filter(edge => reach.is_bridge(one, edge))
    == range_list(0, two.edges.size).filter(edge => reach.is_bridge(two, edge))

  // A flipped edge's walk goes the other way.
  prove every edge, ends in one.edges {
    reach.is_bridge(one, edge) == reach.is_bridge(two, edge)
  } by {
    same_walks(one, two, :edge(edge), ends.a, ends.b)
    if connects(two, :edge(edge), ends.a, ends.b) {
      reach.turn_back(two, :edge(edge), ends.a, ends.b)
    }

    if connects(two, :edge(edge), ends.b, ends.a) {
      reach.turn_back(two, :edge(edge), ends.b, ends.a)
    }
  }

  same_filter(
    one.edges.size,
    edge => reach.is_bridge(one, edge),
    edge => reach.is_bridge(two, edge),
  )
}

pub proof fn same_cut_nodes(one: Graph, two: Graph) {
  require are_flips(one, two)
  claim range_list(0, one.node_count).filter(node => reach.is_cut_node(one, node))
    == range_list(0, two.node_count).filter(node => reach.is_cut_node(two, node))

  // Both graphs have the same walks, before the loss and after it.
  prove every node in 0..one.node_count {
    every a in 0..one.node_count {
      every b in 0..one.node_count { reach.parts(one, node, a, b) == reach.parts(two, node, a, b) }
    }
  } by {
    same_walks(one, two, :nothing, a, b)
    same_walks(one, two, :node(node), a, b)
  }

  same_filter(
    one.node_count,
    node => reach.is_cut_node(one, node),
    node => reach.is_cut_node(two, node),
  )
}

pub proof fn same_block(one: Graph, two: Graph, nodes: [Size], edges: [Size]) {
  require are_flips(one, two) and is_block(one, nodes, edges)
  claim is_block(two, nodes, edges)

  // The same nodes hold together, since each loss leaves the same walks.
  prove every a in 0..one.node_count {
    every b in 0..one.node_count { hold_together(one, a, b) == hold_together(two, a, b) }
  } by {
    same_walks(one, two, :nothing, a, b)
    prove every node in 0..one.node_count {
      connects(one, :node(node), a, b) == connects(two, :node(node), a, b)
    } by {
      same_walks(one, two, :node(node), a, b)
    }
  }
}

proof fn same_walks(one: Graph, two: Graph, loss: Loss, a: Int, b: Int) {
  require are_flips(one, two)
  claim connects(one, loss, a, b) == connects(two, loss, a, b)

  prove every walk: Walk {
    leads(one, loss, walk.nodes, a, b) == leads(two, loss, walk.nodes, a, b)
  }
}

proof fn same_filter(count: Int, one: fn(Int) -> Bool, two: fn(Int) -> Bool) {
  require count >= 0 and every number in 0..count { one(number) == two(number) }
  claim range_list(0, count).filter(one) == range_list(0, count).filter(two)
  decreases count

  if count > 0 { same_filter(count - 1, one, two) }
}
