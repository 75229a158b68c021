// Why the chains say what each loss leaves. None of this is compiled.
//
// A loss *seals* some subtrees, and no edge that remains leaves one of those. Each sealed subtree,
// less the sealed ones inside it and any lost node, is connected. So those are the pieces.

import ./chains { Chains, is_back_edge }
import ./forest { Forest }
import ./graph { Graph }
import ./reach { Loss, connects, is_step, remains }

// A subtree is sealed if it's a whole tree, or hangs from the lost node, or from the lost edge when
// that's in no chain.
pub spec fn is_sealed(forest: Forest, chains: Chains, loss: Loss, top: Int) -> Bool {
  0 <= top < forest.visits.size and match forest.visits[top].edge {
    none => true
    some(edge) => (loss == :edge(edge) and chains.starts[top] == top)
      or (loss == :node(forest.nodes[forest.visits[top].parent])
        and chains.starts[top] >= forest.visits[top].parent)
  }
}

// Whether a position remains, and `top` is the nearest sealed subtree that it's in.
pub spec fn belongs(forest: Forest, chains: Chains, loss: Loss, at: Int, top: Int) -> Bool {
  forest.is_under(at, top)
    and is_sealed(forest, chains, loss, top)
    and loss != :node(forest.nodes[at])
    and loss != :node(forest.nodes[top])
    and every lower in top + 1..=at {
      not (forest.is_under(at, lower) and is_sealed(forest, chains, loss, lower))
    }
}

pub spec fn is_analyzed(graph: Graph, forest: Forest, chains: Chains) -> Bool {
  forest.is_search_of(graph) and chains.is_of(graph, forest)
}

// An edge is a bridge just when it's in a tree and in no chain.
pub proof fn bridge_test(graph: Graph, forest: Forest, chains: Chains, edge: Int) {
  require is_analyzed(graph, forest, chains) and 0 <= edge < graph.edges.size

  spec below = forest.lower_end(graph.edges[edge])
  claim reach.is_bridge(graph, edge)
    == (forest.visits[below].edge == edge and chains.starts[below] == below)

  ends = graph.edges[edge]
  if forest.visits[below].edge == edge and chains.starts[below] == below {
    if connects(graph, :edge(edge), ends.a, ends.b) {
      no_walk_leaves(graph, forest, chains, :edge(edge), below, ends.a, ends.b)
    }
  } else {
    root = forest.visits[below].root
    a = forest.positions[ends.a]
    b = forest.positions[ends.b]

    same_piece(graph, forest, chains, :edge(edge), root, a, b)
  }
}

// A node is a cut node just when the subtree of some child can be cut off.
pub proof fn cut_test(graph: Graph, forest: Forest, chains: Chains, node: Int) {
  require is_analyzed(graph, forest, chains) and 0 <= node < graph.node_count

  spec lost = forest.positions[node]
  spec is_cut = any at, visit in forest.visits {
    visit.parent == lost and chains.can_be_cut_off(forest, at)
  }

  claim reach.is_cut_node(graph, node) == is_cut

  if is_cut {
    prove every at, visit in forest.visits {
      if visit.parent == lost and chains.can_be_cut_off(forest, at) {
        reach.is_cut_node(graph, node)
      }
    } by {
      is_cut_off(graph, forest, chains, at)
    }
  } else {
    prove every a in 0..graph.node_count {
      every b in 0..graph.node_count { not reach.parts(graph, node, a, b) }
    } by {
      stay_together(graph, forest, chains, lost, forest.positions[a], forest.positions[b])
    }
  }
}

proof fn is_cut_off(graph: Graph, forest: Forest, chains: Chains, at: Size) {
  require is_analyzed(graph, forest, chains)
    and at < graph.node_count
    and chains.can_be_cut_off(forest, at)
  claim reach.is_cut_node(graph, forest.nodes[forest.visits[at].parent])

  visit = forest.visits[at]
  node = forest.nodes[visit.parent]
  other = if visit.parent != visit.root {
    visit.root
  } else if at > visit.root + 1 {
    visit.root + 1
  } else {
    visit.end
  }

  same_tree(graph, forest, chains, at, other)
  if connects(graph, :node(node), forest.nodes[at], forest.nodes[other]) {
    no_walk_leaves(graph, forest, chains, :node(node), at, forest.nodes[at], forest.nodes[other])
  }
}

proof fn stay_together(graph: Graph, forest: Forest, chains: Chains, lost: Int, a: Int, b: Int) {
  require is_analyzed(graph, forest, chains)
  require 0 <= lost < graph.node_count and 0 <= a < graph.node_count and 0 <= b < graph.node_count
  require every at, visit in forest.visits {
    not (visit.parent == lost and chains.can_be_cut_off(forest, at))
  }

  claim not reach.parts(graph, forest.nodes[lost], forest.nodes[a], forest.nodes[b])

  same_tree(graph, forest, chains, a, b)
  root = forest.visits[a].root
  loss = Loss.node(forest.nodes[lost])
  if a != lost and b != lost and forest.visits[b].root == root {
    // A lost root has only one child, which takes its place.
    top = if lost == root { root + 1 } else { root }
    if lost == root { starts_in_tree(graph, forest, chains, top) }
    prove every lower in top + 1..forest.visits[top].end {
      not is_sealed(forest, chains, loss, lower)
    }

    same_piece(graph, forest, chains, loss, top, a, b)
  }
}

// No chain starts above a root.
pub proof fn starts_in_tree(graph: Graph, forest: Forest, chains: Chains, at: Int) {
  require is_analyzed(graph, forest, chains) and 0 <= at < graph.node_count
  claim chains.starts[at] >= forest.visits[at].root
}

// The trees are the connected components.
pub proof fn same_tree(graph: Graph, forest: Forest, chains: Chains, a: Int, b: Int) {
  require is_analyzed(graph, forest, chains)
    and 0 <= a < graph.node_count
    and 0 <= b < graph.node_count
  claim connects(graph, :nothing, forest.nodes[a], forest.nodes[b])
    == (forest.visits[a].root == forest.visits[b].root)

  same_piece(graph, forest, chains, :nothing, forest.visits[a].root, a, b)
}

// The main result: after a loss, a node can reach exactly those that belong where it does.
pub proof fn same_piece(
  graph: Graph,
  forest: Forest,
  chains: Chains,
  loss: Loss,
  top: Int,
  a: Int,
  b: Int,
) {
  require is_analyzed(graph, forest, chains)
  require belongs(forest, chains, loss, a, top) and 0 <= b < graph.node_count
  claim connects(graph, loss, forest.nodes[a], forest.nodes[b])
    == belongs(forest, chains, loss, b, top)

  if belongs(forest, chains, loss, b, top) {
    reaches_top(graph, forest, chains, loss, a, top)
    reaches_top(graph, forest, chains, loss, b, top)
    reach.turn_back(graph, loss, forest.nodes[b], forest.nodes[top])
    reach.go_on(graph, loss, forest.nodes[a], forest.nodes[top], forest.nodes[b])
  } else if connects(graph, loss, forest.nodes[a], forest.nodes[b]) {
    prove every other in 0..graph.node_count {
      if is_sealed(forest, chains, loss, other) {
        forest.is_under(a, other) == forest.is_under(b, other)
      }
    } by {
      no_walk_leaves(graph, forest, chains, loss, other, forest.nodes[a], forest.nodes[b])
    }
  }
}

pub proof fn no_walk_leaves(
  graph: Graph,
  forest: Forest,
  chains: Chains,
  loss: Loss,
  top: Int,
  a: Int,
  b: Int,
) {
  require is_analyzed(graph, forest, chains) and is_sealed(forest, chains, loss, top)
  require connects(graph, loss, a, b)
  claim is_in(forest, a, top) == is_in(forest, b, top)

  prove every edge, ends in graph.edges {
    if loss != :edge(edge) and loss != :node(ends.a) and loss != :node(ends.b) {
      is_in(forest, ends.a, top) == is_in(forest, ends.b, top)
    }
  } by {
    no_edge_leaves(graph, forest, chains, loss, top, edge)
  }

  reach.stay_inside(graph, loss, node => is_in(forest, node, top), a, b)
}

pub spec fn is_in(forest: Forest, node: Int, top: Int) -> Bool {
  0 <= node < forest.positions.size and forest.is_under(forest.positions[node], top)
}

pub proof fn no_edge_leaves(
  graph: Graph,
  forest: Forest,
  chains: Chains,
  loss: Loss,
  top: Int,
  edge: Int,
) {
  require is_analyzed(graph, forest, chains) and is_sealed(forest, chains, loss, top)
  require 0 <= edge < graph.edges.size and loss != :edge(edge)
  require loss != :node(graph.edges[edge].a) and loss != :node(graph.edges[edge].b)
  claim is_in(forest, graph.edges[edge].a, top) == is_in(forest, graph.edges[edge].b, top)

  upper = forest.upper_end(graph.edges[edge])
  lower = forest.lower_end(graph.edges[edge])
  if upper < top and forest.is_under(lower, top) {
    if forest.visits[lower].edge != edge { chain_passes(graph, forest, chains, lower, top) }
  }
}

// If a chain from above a subtree holds an edge inside it, then the edge above it is in such a
// chain.
proof fn chain_passes(graph: Graph, forest: Forest, chains: Chains, at: Int, top: Int) {
  require is_analyzed(graph, forest, chains)
    and forest.is_under(at, top)
    and chains.starts[at] < top
  claim chains.starts[top] <= chains.starts[at]
  decreases at

  if at > top {
    chain_passes(graph, forest, chains, forest.visits[at].parent, top)
  }
}

// A node climbs the tree, and where the loss is in its way, it goes around by a chain.
proof fn reaches_top(graph: Graph, forest: Forest, chains: Chains, loss: Loss, at: Int, top: Int) {
  require is_analyzed(graph, forest, chains) and belongs(forest, chains, loss, at, top)
  claim connects(graph, loss, forest.nodes[at], forest.nodes[top])
  decreases at

  node = forest.nodes[at]
  parent = forest.visits[at].parent
  if at == top {
    reach.stay(graph, loss, node)
  } else if forest.visits[at].edge is some(edge) {
    if loss != :edge(edge) and loss != :node(forest.nodes[parent]) {
      reach.cross(graph, loss, edge, node, forest.nodes[parent])
      reaches_top(graph, forest, chains, loss, parent, top)
      reach.go_on(graph, loss, node, forest.nodes[parent], forest.nodes[top])
    } else {
      start = chains.starts[at]
      goes_around(graph, forest, chains, loss, at)

      // The chain can't lead out of a sealed subtree, so its start belongs to `top` too.
      no_walk_leaves(graph, forest, chains, loss, top, node, forest.nodes[start])
      reaches_top(graph, forest, chains, loss, start, top)
    }
  }
}

// If a node loses its parent or the edge to it, it can still reach the start of that edge's chain.
proof fn goes_around(graph: Graph, forest: Forest, chains: Chains, loss: Loss, at: Int) {
  require is_analyzed(graph, forest, chains) and 0 <= at < graph.node_count
  require not is_sealed(forest, chains, loss, at)
  require forest.visits[at].edge is some(edge)
    and (loss == :edge(edge) or loss == :node(forest.nodes[forest.visits[at].parent]))
  claim chains.starts[at] < at and forest.is_under(at, chains.starts[at])
  claim connects(graph, loss, forest.nodes[at], forest.nodes[chains.starts[at]])

  start = chains.starts[at]
  prove every edge, ends in graph.edges {
    if is_back_edge(graph, forest, edge, start, forest.lower_end(ends))
        and forest.is_under(forest.lower_end(ends), at) {
      forest.is_under(at, start) and connects(graph, loss, forest.nodes[at], forest.nodes[start])
    }
  } by {
    below = forest.lower_end(ends)
    descends(graph, forest, loss, at, below)
    reach.cross(graph, loss, edge, forest.nodes[below], forest.nodes[start])
    reach.go_on(graph, loss, forest.nodes[at], forest.nodes[below], forest.nodes[start])
  }
}

// A loss just above a subtree leaves the subtree connected.
proof fn descends(graph: Graph, forest: Forest, loss: Loss, top: Int, at: Int) {
  require forest.is_search_of(graph) and forest.is_under(at, top)
  require forest.visits[top].edge is some(edge)
    and (loss == :edge(edge) or loss == :node(forest.nodes[forest.visits[top].parent]))
  claim connects(graph, loss, forest.nodes[top], forest.nodes[at])
  decreases at

  parent = forest.visits[at].parent
  if at == top {
    reach.stay(graph, loss, forest.nodes[top])
  } else if forest.visits[at].edge is some(edge) {
    descends(graph, forest, loss, top, parent)
    reach.cross(graph, loss, edge, forest.nodes[parent], forest.nodes[at])
    reach.go_on(graph, loss, forest.nodes[top], forest.nodes[parent], forest.nodes[at])
  }
}
