// Lists what's left of a component after one loss. Every piece is copied from runs of positions,
// and no edge is looked at, so the time is in proportion to the number of nodes that are listed.

import ./chains { Chains }
import ./forest { Forest }

// Returns the two sides of the bridge from a position to its parent. The root's side is first.
pub fn around_bridge(forest: Forest, below: Size) -> List<List<Size>> {
  visit = forest.visits[below]
  var rest = copy forest.nodes[visit.root..below]
  rest.extend(forest.nodes[visit.end..forest.visits[visit.root].end])
  [rest, copy forest.subtree(below)]
}

// Returns what's left without the node at a position. Each subtree that hangs from it is a piece.
// The others stay with the root, whose piece is first unless it's the root that's lost.
pub fn around_node(forest: Forest, chains: Chains, lost: Size) -> List<List<Size>> {
  visit = forest.visits[lost]
  var pieces = List<List<Size>>(), rest = copy forest.nodes[visit.root..lost]

  // Each child comes straight after the subtree of the one before.
  var child: Size = lost + 1
  while child < visit.end {
    if chains.hangs_from_parent(forest, child) {
      pieces.push(copy forest.subtree(child))
    } else {
      rest.extend(forest.subtree(child))
    }

    child = forest.visits[child].end
  }

  rest.extend(forest.nodes[visit.end..forest.visits[visit.root].end])
  if lost != visit.root { pieces.insert(0, rest) }
  pieces
}
