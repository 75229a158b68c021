// A supply study by your own ids: who each loss cuts off from every source.
//
// A node is *supplied* if it's a source or is connected to one. A loss *cuts off* the nodes that
// were supplied before it and aren't afterward, which include a lost node itself.

part of bridges

pub type Demand<NodeId: Owned> = amounts.Demand<NodeId>
pub type TooMuchDemand = amounts.TooMuchDemand
pub type Unsupplied<NodeId: Owned> = answers.Unsupplied<NodeId>
pub type Impact = answers.Impact
pub type Ranked<Id: Owned> = answers.Ranked<Id>
pub type Dependencies<NodeId: Owned, EdgeId: Owned> = answers.Dependencies<NodeId, EdgeId>

// An amount for this node was below zero. This isn't an alias like those above, since a caller's
// `catch` would then have to name the type of the ids.
pub data NegativeDemand<NodeId: Owned> { id: NodeId }

pub NegativeDemand<NodeId: Owned + Shown> is Shown {
  fn text(self) -> Text { amounts.negative_demand_text(@id) }
}

// What's known about one choice of sources and demands. It has its own copy of the ids, so it can
// outlive its analysis, and never changes.
pub type Study<NodeId: Copy + Owned, EdgeId: Copy + Owned> {
  node_numbering: Numbering<NodeId>,
  edge_numbering: Numbering<EdgeId>,
  by_number: numbered.Study,
} where by_number.has_counts(node_numbering.ids.size, edge_numbering.ids.size)

// Makes a study, in linear time after a binary search for each id. It fails for the first of these
// that applies: the lowest unknown node, the lowest node with a negative amount, or a total that's
// more than an Int holds.
pub fn Analysis.study(self, sources: [NodeId], demands: [Demand<NodeId>]) -> Study<NodeId, EdgeId>
    fails UnknownNode<NodeId> | NegativeDemand<NodeId> | TooMuchDemand {
  spec given = study_ids(sources, demands)
  spec is_consistent = @can_place_all(given)
  claim if is_consistent {
    succeeds == (@knows_all(given) and amounts.are_allowed(demands))
  }

  claim if is_consistent and succeeds { result.is_of(self, sources, demands) }
  claim if is_consistent and fails UnknownNode { id } { @is_lowest_unknown(id, given) }
  claim if is_consistent and fails NegativeDemand { id } {
    @knows_all(given) and @is_lowest_negative(id, demands)
  }

  claim if is_consistent and fails TooMuchDemand {} {
    @knows_all(given) and not amounts.has_negative(demands)
  }

  claim never panics
  claim terminates

  numbers = @node_numbers(sources + demands.map(demand => demand.node))
  numbered_demands =
    List.filled_by(demands.size, i => numbered.Demand(numbers[sources.size + i], demands[i].amount))
  by_number = @by_number.study(
    numbers[..sources.size],
    numbered_demands,
  ) catch numbered.NegativeDemand { id } {
    fail NegativeDemand { id: @node_numbering.ids[id] }
  }

  Study { node_numbering: @node_numbering, edge_numbering: @edge_numbering, by_number }
}

// Returns each id's number, or fails with the lowest that has none, as it was first given.
fn Analysis.node_numbers(self, ids: [NodeId]) -> List<Size> fails UnknownNode<NodeId> {
  claim if succeeds { result.size == ids.size and @node_numbering.has_all(result) }
  claim if @can_place_all(ids) { succeeds == @knows_all(ids) }
  claim if @can_place_all(ids) and succeeds { @are_numbers_of(result, ids) }
  claim if @can_place_all(ids) and fails UnknownNode { id } { @is_lowest_unknown(id, ids) }
  claim never panics
  claim terminates

  // These invariants are proved in each of the package's programs that makes a study. If one makes
  // none, `stet prove` lists them as "Not proved" for that program, so test/large.stet makes one
  // too.
  var numbers = List<Size>(), lowest_unknown: Size? = none
  for index, id in ids {
    invariant @node_numbering.has_all(numbers)
    invariant if lowest_unknown is some(lowest) { lowest < index } else { numbers.size == index }
    invariant if @can_place_all(ids) {
      if lowest_unknown is some(lowest) {
        @is_lowest_unknown_at(lowest, ids, index)
      } else {
        @are_numbers_of(numbers, ids[..index])
          and every i in 0..index { @node_numbering.knows(ids[i]) }
      }
    }

    if @node_numbering.find(id) is some(number) {
      numbers.push(number)
    } else if lowest_unknown is not some(lowest) or @node_numbering.before(id, ids[lowest]) {
      lowest_unknown = index
    }
  }

  if lowest_unknown is some(lowest) { fail UnknownNode { id: ids[lowest] } }
  numbers
}

// Returns the nodes that no source reaches even with nothing lost. It takes linear time.
pub fn Study.unsupplied(self) -> Unsupplied<NodeId> {
  claim @node_numbering.are_ids_of(result.nodes, @by_number.unsupplied().nodes)
  claim result.demand == @by_number.unsupplied().demand
  claim never panics
  claim terminates

  unsupplied = @by_number.unsupplied()
  Unsupplied { nodes: @node_numbering.ids_of(unsupplied.nodes), demand: unsupplied.demand }
}

// Returns how many nodes an edge's loss cuts off, and their total demand. After a binary search for
// the id, it takes constant time.
pub fn Study.impact_of_edge(self, edge: EdgeId) -> Impact fails UnknownEdge<EdgeId> {
  claim if @edge_numbering.number_of(edge) is some(number) {
    succeeds and result == @by_number.impact_of_edge(number)
  }

  claim if @edge_numbering.lacks(edge) { fails }
  claim if fails UnknownEdge { id } { identical(id, edge) }
  claim never panics
  claim terminates

  @by_number.impact_of_edge(edge_number(@edge_numbering, edge))
}

// Returns the same for a node's loss.
pub fn Study.impact_of_node(self, node: NodeId) -> Impact fails UnknownNode<NodeId> {
  claim if @node_numbering.number_of(node) is some(number) {
    succeeds and result == @by_number.impact_of_node(number)
  }

  claim if @node_numbering.lacks(node) { fails }
  claim if fails UnknownNode { id } { identical(id, node) }
  claim never panics
  claim terminates

  @by_number.impact_of_node(node_number(@node_numbering, node))
}

// Returns the nodes that an edge's loss cuts off, each once and not sorted. After a binary search
// for the id, the time is in proportion to their number.
pub fn Study.cut_off_by_edge(self, edge: EdgeId) -> List<NodeId> fails UnknownEdge<EdgeId> {
  claim if @edge_numbering.number_of(edge) is some(number) {
    succeeds and @node_numbering.are_ids_of(result, @by_number.cut_off_by_edge(number))
  }

  claim if @edge_numbering.lacks(edge) { fails }
  claim if fails UnknownEdge { id } { identical(id, edge) }
  claim never panics
  claim terminates

  @node_numbering.ids_of(@by_number.cut_off_by_edge(edge_number(@edge_numbering, edge)))
}

// Returns the same for a node's loss.
pub fn Study.cut_off_by_node(self, node: NodeId) -> List<NodeId> fails UnknownNode<NodeId> {
  claim if @node_numbering.number_of(node) is some(number) {
    succeeds and @node_numbering.are_ids_of(result, @by_number.cut_off_by_node(number))
  }

  claim if @node_numbering.lacks(node) { fails }
  claim if fails UnknownNode { id } { identical(id, node) }
  claim never panics
  claim terminates

  @node_numbering.ids_of(@by_number.cut_off_by_node(node_number(@node_numbering, node)))
}

// Ranks every edge whose loss cuts off a node: greater demand first, then more nodes, and then the
// lower id.
pub fn Study.worst_edges(self) -> List<Ranked<EdgeId>> {
  claim names_ranking(@edge_numbering, result, @by_number.worst_edges())
  claim never panics
  claim terminates

  named_ranking(@edge_numbering, @by_number.worst_edges())
}

// Ranks every node whose loss cuts off another, in the same way.
pub fn Study.worst_nodes(self) -> List<Ranked<NodeId>> {
  claim names_ranking(@node_numbering, result, @by_number.worst_nodes())
  claim never panics
  claim terminates

  named_ranking(@node_numbering, @by_number.worst_nodes())
}

// Returns the edges and the other nodes whose loss would cut off a node, each nearest first. After
// a binary search for the id, the time is in proportion to their number.
pub fn Study.dependencies(self, node: NodeId) -> Dependencies<NodeId, EdgeId>
    fails UnknownNode<NodeId> {
  claim if @node_numbering.number_of(node) is some(number) {
    succeeds
      and @edge_numbering.are_ids_of(result.edges, @by_number.dependencies(number).edges)
      and @node_numbering.are_ids_of(result.nodes, @by_number.dependencies(number).nodes)
  }

  claim if @node_numbering.lacks(node) { fails }
  claim if fails UnknownNode { id } { identical(id, node) }
  claim never panics
  claim terminates

  by_number = @by_number.dependencies(node_number(@node_numbering, node))
  Dependencies {
    edges: @edge_numbering.ids_of(by_number.edges),
    nodes: @node_numbering.ids_of(by_number.nodes),
  }
}

fn named_ranking<Id: Copy + Owned>(
  id_numbering: Numbering<Id>,
  by_number: [numbered.Ranked],
) -> List<Ranked<Id>> {
  claim names_ranking(id_numbering, result, by_number)

  by_number.map(entry => {
    Ranked { id: id_numbering.ids[entry.id], demand: entry.demand, node_count: entry.node_count }
  })
}
