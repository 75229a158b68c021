// Finds the marked positions on the way from one up to its root, without visiting those in between.

import ./forest { Forest }

// For each position, the nearest marked one that's at or above it.
pub data Trail { nearest: List<Size?> }

// A root can't be marked.
pub fn Trail.of(forest: Forest, is_marked: pure fn(Size) -> Bool) -> Trail {
  var nearest = List<Size?>.filled(forest.visits.size, none)
  for at, visit in forest.visits {
    nearest[at] = if is_marked(at) { at } else { nearest[visit.parent] }
  }

  Trail { nearest }
}

// Returns the marked positions that are at or above one, nearest first.
pub fn Trail.up_from(self, forest: Forest, at: Size) -> List<Size> {
  var tops = List<Size>(), next = @nearest[at]
  while next is some(top) {
    tops.push(top)
    next = @nearest[forest.visits[top].parent]
  }

  tops
}
