// Restates the pieces in terms of positions, which is how the code lists them.

part of pieces

// Whether a list has the nodes that belong to `top` and come before `limit`, in order of position.
spec fn lists(
  forest: Forest,
  chains: Chains,
  loss: Loss,
  piece: [Size],
  top: Int,
  limit: Int,
) -> Bool {
  is_in_order(forest, piece) and every node, at in forest.positions {
    piece.has(node) == (at < limit and belongs(forest, chains, loss, at, top))
  }
}

spec fn is_in_order(forest: Forest, piece: [Size]) -> Bool {
  (every node in piece { node < forest.positions.size }) and every k, node in piece {
    every earlier in 0..k { forest.positions[piece[earlier]] < forest.positions[node] }
  }
}

spec fn top_of(forest: Forest, piece: [Size]) -> Int {
  if piece.size > 0 and piece[0] < forest.positions.size { forest.positions[piece[0]] } else { -1 }
}

// Whether each list is a whole piece that begins with its top, and they're in order of their tops.
spec fn are_listed(forest: Forest, chains: Chains, loss: Loss, pieces: [List<Size>]) -> Bool {
  every i, piece in pieces {
    piece.size > 0
      and lists(forest, chains, loss, piece, top_of(forest, piece), forest.nodes.size)
      and every j in 0..i { top_of(forest, pieces[j]) < top_of(forest, piece) }
  }
}

proof fn run(graph: Graph, forest: Forest, low: Int, high: Int) {
  require forest.is_search_of(graph) and 0 <= low <= high <= graph.node_count
  claim is_in_order(forest, forest.nodes[low..high])
  claim every node, at in forest.positions {
    forest.nodes[low..high].has(node) == (low <= at < high)
  }
}

// A sealed subtree with no loss and no other seal inside it is a piece.
proof fn whole_subtree(graph: Graph, forest: Forest, chains: Chains, loss: Loss, top: Int) {
  require is_analyzed(graph, forest, chains) and is_sealed(forest, chains, loss, top)
  require every at in top..forest.visits[top].end {
    loss != :node(forest.nodes[at]) and (at == top or not is_sealed(forest, chains, loss, at))
  }

  claim lists(
    forest,
    chains,
    loss,
    forest.nodes[top..forest.visits[top].end],
    top,
    forest.nodes.size,
  )
}

// A lost node's child takes its whole subtree with it, and the next child comes straight after.
proof fn child_subtree(graph: Graph, forest: Forest, chains: Chains, lost: Int, child: Int) {
  require is_analyzed(graph, forest, chains)
  require 0 <= lost < child < graph.node_count and forest.visits[child].parent == lost

  spec loss = Loss.node(forest.nodes[lost])
  spec end = forest.visits[child].end
  claim end == forest.visits[lost].end
    or (end < forest.visits[lost].end and forest.visits[end].parent == lost)
  claim every at in child + 1..end { not is_sealed(forest, chains, loss, at) }
  claim every at in child..end {
    belongs(forest, chains, loss, at, forest.visits[lost].root) == (chains.starts[child] < lost)
  }
}

proof fn all_listed(
  graph: Graph,
  forest: Forest,
  chains: Chains,
  loss: Loss,
  member: Int,
  pieces: [List<Size>],
) {
  require is_analyzed(graph, forest, chains) and 0 <= member < graph.node_count
  require are_listed(forest, chains, loss, pieces)

  spec root = forest.visits[member].root

  require every piece in pieces { forest.is_under(top_of(forest, piece), root) }
  require every at in root..forest.visits[root].end {
    loss == :node(forest.nodes[at]) or any piece in pieces { piece.has(forest.nodes[at]) }
  }

  claim are_pieces(graph, loss, forest.nodes[member], pieces)

  are_distinct_pieces(graph, forest, chains, loss, pieces)
  prove every node, at in forest.positions {
    connects(graph, :nothing, forest.nodes[member], node) == forest.is_under(at, root)
  } by {
    separation.same_tree(graph, forest, chains, member, at)
  }
}

proof fn are_distinct_pieces(
  graph: Graph,
  forest: Forest,
  chains: Chains,
  loss: Loss,
  pieces: [List<Size>],
) {
  require is_analyzed(graph, forest, chains) and are_listed(forest, chains, loss, pieces)
  claim every piece in pieces { is_piece(graph, loss, piece) }
  claim reach.has_no_repeats(pieces)

  prove every piece in pieces { is_piece(graph, loss, piece) } by {
    one_listed(graph, forest, chains, loss, piece, top_of(forest, piece))
  }
}

proof fn one_listed(
  graph: Graph,
  forest: Forest,
  chains: Chains,
  loss: Loss,
  piece: [Size],
  top: Int,
) {
  require is_analyzed(graph, forest, chains) and piece.size > 0
  require lists(forest, chains, loss, piece, top, forest.nodes.size)
  claim is_piece(graph, loss, piece)

  prove every a in piece {
    every b in 0..graph.node_count { piece.has(b) == connects(graph, loss, a, b) }
  } by {
    separation.same_piece(
      graph,
      forest,
      chains,
      loss,
      top,
      forest.positions[a],
      forest.positions[b],
    )
  }
}

proof fn roots_are_lowest(graph: Graph, forest: Forest, chains: Chains, pieces: [List<Size>]) {
  require is_analyzed(graph, forest, chains) and forest.has_lowest_roots()
  require are_listed(forest, chains, :nothing, pieces)
  claim reach.go_by_lowest(pieces)
}
