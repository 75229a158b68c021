// A supply study by your own ids: who each loss cuts off from every source.
//
// A node is *supplied* if it's a source or is connected to one. A loss *cuts off* the nodes that
// were supplied before it and aren't afterward, which include a lost node itself.

part of bridges

pub type Demand<NodeId: Owned> = amounts.Demand<NodeId>
pub type TooMuchDemand = amounts.TooMuchDemand
pub type Unsupplied<NodeId: Owned> = answers.Unsupplied<NodeId>
pub type Impact = answers.Impact
pub type Ranked<Id: Owned> = answers.Ranked<Id>
pub type Dependencies<NodeId: Owned, EdgeId: Owned> = answers.Dependencies<NodeId, EdgeId>

// An amount for this node was below zero. This isn't an alias like those above, since a caller's
// `catch` would then have to name the type of the ids.
pub data NegativeDemand<NodeId: Owned> { id: NodeId }

pub NegativeDemand<NodeId: Owned + Shown> is Shown {
  fn text(self) -> Text { "the node {@id} has a negative demand" }
}

// What's known about one choice of sources and demands. It has its own copy of the ids, so it can
// outlive its analysis, and never changes.
pub type Study<NodeId: Copy + Owned, EdgeId: Copy + Owned> {
  nodes: Numbering<NodeId>,
  edges: Numbering<EdgeId>,
  by_number: numbered.Study,
} where by_number.has_counts(nodes.ids.size, edges.ids.size)

// Makes a study, in linear time after a binary search for each id. It fails for the first of these
// that applies: the lowest unknown node, the lowest node with a negative amount, or a total that's
// more than an Int holds.
pub fn Analysis.study(self, sources: [NodeId], demands: [Demand<NodeId>]) -> Study<NodeId, EdgeId>
    fails UnknownNode<NodeId> | NegativeDemand<NodeId> | TooMuchDemand {
  numbers = @node_numbers(sources + demands.map(demand => demand.node))
  numbered_demands =
    List.filled_by(demands.size, i => numbered.Demand(numbers[sources.size + i], demands[i].amount))
  by_number = @by_number.study(
    numbers[..sources.size],
    numbered_demands,
  ) catch numbered.NegativeDemand { id } {
    fail NegativeDemand { id: @nodes.ids[id] }
  }

  Study { nodes: @nodes, edges: @edges, by_number }
}

// Returns each id's number, or fails with the lowest that has none, as it was first given.
fn Analysis.node_numbers(self, ids: [NodeId]) -> List<Size> fails UnknownNode<NodeId> {
  var numbers = List<Size>(), lowest_unknown: Size? = none
  for index, id in ids {
    if @nodes.find(id) is some(number) {
      numbers.push(number)
    } else if lowest_unknown is not some(lowest) or @nodes.before(id, ids[lowest]) {
      lowest_unknown = index
    }
  }

  if lowest_unknown is some(lowest) { fail UnknownNode { id: ids[lowest] } }
  numbers
}

// Returns the nodes that no source reaches even with nothing lost. It takes linear time.
pub fn Study.unsupplied(self) -> Unsupplied<NodeId> {
  unsupplied = @by_number.unsupplied()
  Unsupplied { nodes: @nodes.ids_of(unsupplied.nodes), demand: unsupplied.demand }
}

// Returns how many nodes an edge's loss cuts off, and their total demand. After a binary search for
// the id, it takes constant time.
pub fn Study.impact_of_edge(self, edge: EdgeId) -> Impact fails UnknownEdge<EdgeId> {
  @by_number.impact_of_edge(@edge_number(edge))
}

// Returns the same for a node's loss.
pub fn Study.impact_of_node(self, node: NodeId) -> Impact fails UnknownNode<NodeId> {
  @by_number.impact_of_node(@node_number(node))
}

// Returns the nodes that an edge's loss cuts off, each once and not sorted. After a binary search
// for the id, the time is in proportion to their number.
pub fn Study.cut_off_by_edge(self, edge: EdgeId) -> List<NodeId> fails UnknownEdge<EdgeId> {
  @nodes.ids_of(@by_number.cut_off_by_edge(@edge_number(edge)))
}

// Returns the same for a node's loss.
pub fn Study.cut_off_by_node(self, node: NodeId) -> List<NodeId> fails UnknownNode<NodeId> {
  @nodes.ids_of(@by_number.cut_off_by_node(@node_number(node)))
}

// Ranks every edge whose loss cuts off a node: greater demand first, then more nodes, and then the
// lower id.
pub fn Study.worst_edges(self) -> List<Ranked<EdgeId>> {
  named_ranking(@edges, @by_number.worst_edges())
}

// Ranks every node whose loss cuts off another, in the same way.
pub fn Study.worst_nodes(self) -> List<Ranked<NodeId>> {
  named_ranking(@nodes, @by_number.worst_nodes())
}

// Returns the edges and the other nodes whose loss would cut off a node, each nearest first. After
// a binary search for the id, the time is in proportion to their number.
pub fn Study.dependencies(self, node: NodeId) -> Dependencies<NodeId, EdgeId>
    fails UnknownNode<NodeId> {
  by_number = @by_number.dependencies(@node_number(node))
  Dependencies { edges: @edges.ids_of(by_number.edges), nodes: @nodes.ids_of(by_number.nodes) }
}

fn Study.node_number(self, id: NodeId) -> Size { @nodes.find(id) else fail UnknownNode { id } }

fn Study.edge_number(self, id: EdgeId) -> Size { @edges.find(id) else fail UnknownEdge { id } }

fn named_ranking<Id: Copy + Owned>(
  ranks: Numbering<Id>,
  ranking: [numbered.Ranked],
) -> List<Ranked<Id>> {
  ranking.map(entry => {
    Ranked { id: ranks.ids[entry.id], demand: entry.demand, node_count: entry.node_count }
  })
}
