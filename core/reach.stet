// What it means to delete a node or an edge and search what remains. The package's claims are
// written in these terms, which know nothing of forests or chains. None of this is compiled.

import ./graph { Ends, Graph }

pub spec type Loss = nothing | node(Int) | edge(Int)

// The nodes that a walk passes through, in order.
pub spec data Walk { nodes: List<Int> }

// Whether there's still a way from one node to another after a loss.
pub spec fn connects(graph: Graph, loss: Loss, a: Int, b: Int) -> Bool {
  opaque
  any walk: Walk { leads(graph, loss, walk.nodes, a, b) }
}

pub spec fn leads(graph: Graph, loss: Loss, walk: [Int], a: Int, b: Int) -> Bool {
  walk.size > 0
    and walk[0] == a
    and walk[walk.size - 1] == b
    and remains(graph, loss, a)
    and every i in 1..walk.size { is_step(graph, loss, walk[i - 1], walk[i]) }
}

pub spec fn is_step(graph: Graph, loss: Loss, a: Int, b: Int) -> Bool {
  remains(graph, loss, a)
    and remains(graph, loss, b)
    and any edge in 0..graph.edges.size { loss != :edge(edge) and graph.joins(edge, a, b) }
}

pub spec fn remains(graph: Graph, loss: Loss, node: Int) -> Bool {
  0 <= node < graph.node_count and loss != :node(node)
}

pub spec fn is_bridge(graph: Graph, edge: Int) -> Bool {
  0 <= edge < graph.edges.size
    and not connects(graph, :edge(edge), graph.edges[edge].a, graph.edges[edge].b)
}

pub spec fn is_cut_node(graph: Graph, node: Int) -> Bool {
  any a in 0..graph.node_count {
    any b in 0..graph.node_count { parts(graph, node, a, b) }
  }
}

pub spec fn parts(graph: Graph, node: Int, a: Int, b: Int) -> Bool {
  a != node
    and b != node
    and connects(graph, :nothing, a, b)
    and not connects(graph, :node(node), a, b)
}

// Whether these are the pieces that a loss leaves of the component that held `member`. Between them
// they list each node that remains of it just once, and each has exactly what its nodes can reach.
pub spec fn are_pieces(graph: Graph, loss: Loss, member: Int, pieces: [List<Size>]) -> Bool {
  (every piece in pieces { is_piece(graph, loss, piece) })
    and has_no_repeats(pieces)
    and every node in 0..graph.node_count {
      (any piece in pieces { piece.has(node) })
        == (loss != :node(node) and connects(graph, :nothing, member, node))
    }
}

pub spec fn are_components(graph: Graph, components: [List<Size>]) -> Bool {
  (every component in components { is_piece(graph, :nothing, component) })
    and has_no_repeats(components)
    and every node in 0..graph.node_count {
      any component in components { component.has(node) }
    }
}

// Whether some lists are in order of their lowest nodes.
pub spec fn go_by_lowest(lists: [List<Size>]) -> Bool {
  every i, list in lists {
    every earlier in 0..i {
      any lowest in lists[earlier] {
        every node in list { lowest < node }
      }
    }
  }
}

pub spec fn is_piece(graph: Graph, loss: Loss, piece: [Size]) -> Bool {
  piece.size > 0 and every a in piece {
    a < graph.node_count
      and every b in 0..graph.node_count { piece.has(b) == connects(graph, loss, a, b) }
  }
}

pub spec fn has_no_repeats(pieces: [List<Size>]) -> Bool {
  every i, piece in pieces {
    (every k, node in piece {
      every earlier in 0..k { piece[earlier] != node }
    })
      and every j in 0..i {
        every node in piece { not pieces[j].has(node) }
      }
  }
}

// Whether two nodes are connected, and stay so whichever other node is lost.
pub spec fn hold_together(graph: Graph, a: Int, b: Int) -> Bool {
  opaque
  connects(graph, :nothing, a, b) and every node in 0..graph.node_count {
    node == a or node == b or connects(graph, :node(node), a, b)
  }
}

// Whether these are the nodes and edges of a block. It has just the nodes that hold together with
// all of its own, so none could be added, and just the edges that join two of them.
pub spec fn is_block(graph: Graph, nodes: [Size], edges: [Size]) -> Bool {
  nodes.size > 0
    and ascends_below(nodes, graph.node_count)
    and ascends_below(edges, graph.edges.size)
    and (every node in 0..graph.node_count {
      nodes.has(node) == every other in nodes { hold_together(graph, other, node) }
    })
    and every edge, ends in graph.edges {
      edges.has(edge) == (ends.a != ends.b and nodes.has(ends.a) and nodes.has(ends.b))
    }
}

// Whether each number is higher than those before it, so that none is repeated.
pub spec fn ascends_below(numbers: [Size], limit: Int) -> Bool {
  every i, number in numbers {
    number < limit and every earlier in 0..i { numbers[earlier] < number }
  }
}

// The rest of this file is the facts about walks that the proofs use.

pub proof fn stay(graph: Graph, loss: Loss, a: Int) {
  require remains(graph, loss, a)
  claim connects(graph, loss, a, a)

  witness(graph, loss, Walk { nodes: [a] }, a, a)
}

pub proof fn cross(graph: Graph, loss: Loss, edge: Int, a: Int, b: Int) {
  require graph.joins(edge, a, b) and loss != :edge(edge) and loss != :node(a) and loss != :node(b)
  claim connects(graph, loss, a, b)

  witness(graph, loss, Walk { nodes: [a, b] }, a, b)
}

pub proof fn turn_back(graph: Graph, loss: Loss, a: Int, b: Int) {
  require connects(graph, loss, a, b)
  claim connects(graph, loss, b, a)

  prove every walk: Walk {
    if leads(graph, loss, walk.nodes, a, b) { connects(graph, loss, b, a) }
  } by {
    witness(graph, loss, Walk { nodes: walk.nodes.reversed() }, b, a)
  }
}

pub proof fn go_on(graph: Graph, loss: Loss, a: Int, b: Int, c: Int) {
  require connects(graph, loss, a, b) and connects(graph, loss, b, c)
  claim connects(graph, loss, a, c)

  prove every first: Walk {
    if leads(graph, loss, first.nodes, a, b) { connects(graph, loss, a, c) }
  } by {
    prove every second: Walk {
      if leads(graph, loss, second.nodes, b, c) { connects(graph, loss, a, c) }
    } by {
      witness(graph, loss, Walk { nodes: first.nodes + second.nodes[1..] }, a, c)
    }
  }
}

// No walk leaves a set of nodes that no step leaves.
pub proof fn stay_inside(graph: Graph, loss: Loss, is_inside: fn(Int) -> Bool, a: Int, b: Int) {
  require every x in 0..graph.node_count {
    every y in 0..graph.node_count {
      if is_step(graph, loss, x, y) { is_inside(x) == is_inside(y) }
    }
  }

  require connects(graph, loss, a, b)
  claim is_inside(a) == is_inside(b)

  prove every walk: Walk {
    if leads(graph, loss, walk.nodes, a, b) { is_inside(a) == is_inside(b) }
  } by {
    prove every i in 0..walk.nodes.size { is_inside(walk.nodes[i]) == is_inside(a) }
  }
}

proof fn witness(graph: Graph, loss: Loss, walk: Walk, a: Int, b: Int) {
  require leads(graph, loss, walk.nodes, a, b)
  claim connects(graph, loss, a, b)
}
