// Lists what's left of a component after one loss. Every piece is copied from runs of positions,
// and no edge is looked at, so the time is in proportion to the number of nodes that are listed.

part proofs/pieces

import ./chains { Chains }
import ./forest { Forest }
import ./graph { Graph }
import ./reach { Loss, are_pieces, connects, is_piece }
import ./separation { belongs, is_analyzed, is_sealed }

// Returns the pieces that there are with no loss, which are the trees. `graph` and `chains` are
// only for the claim.
pub fn components(graph: Graph, forest: Forest, chains: Chains) -> List<List<Size>> {
  proved require is_analyzed(graph, forest, chains)
  proved require forest.has_lowest_roots()
  claim reach.are_components(graph, result) and reach.go_by_lowest(result)

  var pieces = List<List<Size>>()
  for at, visit in forest.visits {
    invariant every piece in pieces { top_of(forest, piece) < at }
    invariant every node, position in forest.positions {
      forest.visits[position].root >= at or any piece in pieces { piece.has(node) }
    }

    if at == visit.root { pieces.push(copy forest.subtree(at)) }
  }

  proof are_distinct_pieces(graph, forest, chains, :nothing, pieces)
  proof roots_are_lowest(graph, forest, chains, pieces)
  pieces
}

// Returns the two sides of a bridge, with the root's side first, or else the edge's whole
// component.
pub fn without_edge(graph: Graph, forest: Forest, chains: Chains, edge: Size) -> List<List<Size>> {
  proved require is_analyzed(graph, forest, chains) and edge < graph.edges.size
  claim are_pieces(graph, :edge(edge), graph.edges[edge].a, result)

  below = forest.lower_end(graph.edges[edge])
  visit = forest.visits[below]
  spec member = forest.positions[graph.edges[edge].a]
  if not chains.is_bridge(graph, forest, edge) {
    pieces: List<List<Size>> = [copy forest.subtree(visit.root)]
    proof all_listed(graph, forest, chains, :edge(edge), member, pieces)
    return pieces
  }

  var rest = copy forest.nodes[visit.root..below]
  rest.extend(forest.nodes[visit.end..forest.visits[visit.root].end])
  pieces: List<List<Size>> = [rest, copy forest.subtree(below)]

  proof all_listed(graph, forest, chains, :edge(edge), member, pieces)
  pieces
}

// Each subtree that hangs from the node is a piece. The others stay with the root, whose piece is
// first unless it's the root that's lost.
pub fn without_node(graph: Graph, forest: Forest, chains: Chains, node: Size) -> List<List<Size>> {
  proved require is_analyzed(graph, forest, chains) and node < graph.node_count
  claim are_pieces(graph, :node(node), node, result)

  lost = forest.positions[node]
  visit = forest.visits[lost]
  spec loss = Loss.node(node)
  var pieces = List<List<Size>>(), rest = copy forest.nodes[visit.root..lost]
  proof run(graph, forest, visit.root, lost)

  // Each child comes straight after the subtree of the one before.
  var child: Size = lost + 1
  while child < visit.end {
    invariant lost < child <= visit.end
      and (child == visit.end or forest.visits[child].parent == lost)
    invariant lists(forest, chains, loss, rest, visit.root, child)
    invariant are_listed(forest, chains, loss, pieces)
    invariant every piece in pieces { lost < top_of(forest, piece) < child }
    invariant every at in lost + 1..child {
      rest.has(forest.nodes[at]) or any piece in pieces { piece.has(forest.nodes[at]) }
    }

    proof child_subtree(graph, forest, chains, lost, child)
    if chains.hangs_from_parent(forest, child) {
      proof whole_subtree(graph, forest, chains, loss, child)
      pieces.push(copy forest.subtree(child))
    } else {
      rest.extend(forest.subtree(child))
    }

    child = forest.visits[child].end
  }

  proof run(graph, forest, visit.end, forest.visits[visit.root].end)
  rest.extend(forest.nodes[visit.end..forest.visits[visit.root].end])
  prove lists(forest, chains, loss, rest, visit.root, forest.nodes.size)
  if lost != visit.root {
    prove top_of(forest, rest) == visit.root
    pieces.insert(0, rest)
  }

  proof all_listed(graph, forest, chains, loss, lost, pieces)
  pieces
}
