// What holds partway through the search. A visit is *open* until its `end` is set.

part of forest

spec fn Forest.is_under_way(self, graph: Graph, adjacency: Adjacency, next_exits: [Size]) -> Bool {
  @is_numbering(graph) and @is_linked(graph) and @is_nested() and @has_tried(adjacency, next_exits)
}

// The visited nodes and the positions so far match one to one.
spec fn Forest.is_numbering(self, graph: Graph) -> Bool {
  @positions.size == graph.node_count
    and @visits.size == @nodes.size
    and @nodes.size == @positions.count(at => at < graph.node_count)
    and (every node, at in @positions {
      if at < graph.node_count { at < @nodes.size and @nodes[at] == node }
    })
    and every at, node in @nodes { node < @positions.size and @positions[node] == at }
}

// An open visit's subtree has every later position so far.
spec fn Forest.is_below(self, at: Int, top: Int) -> Bool {
  0 <= top < at < @visits.size and (@visits[top].end == 0 or at < @visits[top].end)
}

spec fn Forest.is_linked(self, graph: Graph) -> Bool {
  @visits.size == @nodes.size and every at, visit in @visits {
    (visit.end == 0 or at < visit.end <= @visits.size)
      and if at == visit.root {
        visit.parent == at and visit.edge is none
      } else {
        @is_below(at, visit.root)
          and @is_below(at, visit.parent)
          and @visits[visit.root].root == visit.root
          and visit.edge is some(edge)
          and graph.joins(edge, @nodes[at], @nodes[visit.parent])
      }
  }
}

spec fn Forest.is_nested(self) -> Bool {
  every top, above in @visits {
    every at, visit in @visits {
      if @is_below(at, top) {
        visit.parent >= top
          and visit.root == above.root
          and (above.end == 0 or 0 < visit.end <= above.end)
      }
    }
  }
}

// An exit that's been tried leads to a visited node, and none leads past the end of a closed
// subtree.
spec fn Forest.has_tried(self, adjacency: Adjacency, next_exits: [Size]) -> Bool {
  next_exits.size == @nodes.size and @visits.size == @nodes.size and every at, node in @nodes {
    node + 1 < adjacency.starts.size
      and next_exits[at] >= adjacency.starts[node]
      and every slot in adjacency.starts[node]..adjacency.starts[node + 1] {
        slot < adjacency.exits.size
          and adjacency.exits[slot].to < @positions.size
          and (if slot < next_exits[at] { @positions[adjacency.exits[slot].to] < @nodes.size })
          and (if @visits[at].end != 0 { @positions[adjacency.exits[slot].to] < @visits[at].end })
      }
  }
}
