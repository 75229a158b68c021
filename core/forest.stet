// A depth-first search of a whole graph, which leaves one tree for each connected component.
//
// A node's *position* is its place in the order of the search, so a subtree is a run of positions
// that begins with its top. An edge that's in no tree is a *back edge*, and always joins a node to
// itself or to one of its ancestors.

part proofs/forest

import ./graph { Adjacency, Ends, Graph }

// Where a node stands in its tree. All but `edge` are positions.
pub data Visit {
  root: Size,
  parent: Size,  // A root is its own parent.
  edge: Size?,   // The edge to the parent, which a root doesn't have.
  end: Size,     // One past the last of its descendants.
}

pub data Forest {
  nodes: List<Size>,      // The node at each position.
  visits: List<Visit>,    // The visit at each position.
  positions: List<Size>,  // The position of each node.
}

// Each tree's root is the lowest node of its component, and the trees are in order of their roots.
pub fn Forest.of(graph: Graph, adjacency: Adjacency) -> Forest {
  proved require adjacency.is_of(graph)
  claim result.is_search_of(graph) and result.has_lowest_roots()

  positions = List<Size>.filled(graph.node_count, graph.node_count)
  var forest = Forest { nodes: [], visits: [], positions }
  var next_exits = List<Size>()
  for node in 0..graph.node_count {
    invariant forest.has_lowest_roots()

    if not forest.has_visited(node) { forest.grow_tree(graph, adjacency, node, edit next_exits) }
  }

  forest
}

// Backs up by the parents and not by recursion, so that a long path can't overflow the stack.
// `next_exits` has the first exit that hasn't been tried from each position, and `graph` is only
// for the claims.
fn Forest.grow_tree(
  edit self,
  graph: Graph,
  adjacency: Adjacency,
  start: Size,
  edit next_exits: List<Size>,
) {
  proved require adjacency.is_of(graph) and @is_under_way(graph, adjacency, next_exits)
  proved require every visit in @visits { visit.end != 0 }
  proved require start < graph.node_count and @positions[start] >= graph.node_count
  proved require @has_lowest_roots()
    and every lower in 0..start { @positions[lower] < graph.node_count }
  claim @is_under_way(graph, adjacency, next_exits) and @has_lowest_roots()
  claim every visit in @visits { visit.end != 0 }
  claim every node, position in old @positions {
    if node == start or position < graph.node_count { @positions[node] < graph.node_count }
  }

  root = @nodes.size
  @add(start, Visit { root, parent: root, edge: none, end: 0 })
  next_exits.push(adjacency.starts[start])

  var at: Size = root
  loop {
    decreases (
      graph.node_count - @nodes.size,
      at,
      max(adjacency.starts[@nodes[at] + 1] - next_exits[at], 0),
    )
    invariant @is_numbering(graph)
    invariant @is_linked(graph)
    invariant @is_nested()
    invariant @has_lowest_roots()
    invariant @has_tried(adjacency, next_exits)
    invariant root <= at < @visits.size and @visits[at].end == 0 and @visits[at].root == root
    invariant every top, visit in @visits {
      if visit.end == 0 { root <= top <= at }
    }

    if next_exits[at] < adjacency.starts[@nodes[at] + 1] {
      exit = adjacency.exits[next_exits[at]]
      next_exits[at] += 1
      if not @has_visited(exit.to) {
        @add(exit.to, Visit { root, parent: at, edge: exit.edge, end: 0 })
        next_exits.push(adjacency.starts[exit.to])
        at = @nodes.size - 1
      }
    } else {
      @visits[at].end = @nodes.size
      if at == root { return }
      at = @visits[at].parent
    }
  }
}

// Until a node is visited, its position is the number of nodes.
fn Forest.has_visited(self, node: Size) -> Bool { @positions[node] < @positions.size }

fn Forest.add(edit self, node: Size, visit: Visit) {
  @positions[node] = @nodes.size
  @nodes.push(node)
  @visits.push(visit)
}

// Returns the nodes of the subtree whose top is at a position.
pub fn Forest.subtree(self, top: Size) -> [Size] { @nodes[top..@visits[top].end] }

// Returns the position of the end of an edge that's farther from the root.
pub fn Forest.lower_end(self, ends: Ends) -> Size { max(@positions[ends.a], @positions[ends.b]) }

// Whether this is a depth-first forest of a graph, which is all that later steps rely on.
pub spec fn Forest.is_search_of(self, graph: Graph) -> Bool {
  @nodes.size == graph.node_count
    and @visits.size == graph.node_count
    and @positions.size == graph.node_count
    and (every node, at in @positions { at < @nodes.size and @nodes[at] == node })
    and (every at, node in @nodes { node < @positions.size and @positions[node] == at })
    and (every at, visit in @visits { at < visit.end <= @visits.size })
    and (every at, visit in @visits {
      @is_under(at, visit.root)
        and @visits[visit.root].root == visit.root
        and if at == visit.root {
          visit.parent == at and visit.edge is none
        } else {
          visit.parent < at
            and @is_under(at, visit.parent)
            and visit.edge is some(edge)
            and graph.joins(edge, @nodes[at], @nodes[visit.parent])
        }
    })
    and (every top, above in @visits {
      every at in top + 1..above.end {
        @visits[at].parent >= top
          and @visits[at].root == above.root
          and @visits[at].end <= above.end
      }
    })
    and every ends in graph.edges {
      @is_under(@positions[ends.a], @positions[ends.b])
        or @is_under(@positions[ends.b], @positions[ends.a])
    }
}

// Whether every node that's lower than a root comes before it.
pub spec fn Forest.has_lowest_roots(self) -> Bool {
  @nodes.size == @visits.size and every at, visit in @visits {
    at != visit.root or every node, position in @positions { node >= @nodes[at] or position < at }
  }
}

// Whether a position is in the subtree of another.
pub spec fn Forest.is_under(self, at: Int, top: Int) -> Bool {
  0 <= top <= at < @visits.size and at < @visits[top].end
}

// The position of the end of an edge that's nearer to the root.
pub spec fn Forest.upper_end(self, ends: Ends) -> Int {
  min(@positions[ends.a], @positions[ends.b])
}
