// A supply study of a numbered graph: who each loss cuts off from every source.

part of numbered

pub type Demand = amounts.Demand<Size>
pub type NegativeDemand = amounts.NegativeDemand
pub type TooMuchDemand = amounts.TooMuchDemand
pub type Unsupplied = answers.Unsupplied<Size>
pub type Impact = answers.Impact
pub type Ranked = answers.Ranked<Size>
pub type Dependencies = answers.Dependencies<Size, Size>

// What's known about one choice of sources and demands. It never changes.
pub type Study {
  node_count: Size,
  edge_count: Size,
  feed: Feed,
  branches: Branches,
  lifelines: Lifelines,
  impacts: List<Impact>,  // For each position.
  unsupplied_demand: Int,
}

internal fn Study.has_counts(self, node_count: Size, edge_count: Size) -> Bool {
  @node_count == node_count and @edge_count == edge_count
}

// Makes a study in linear time. Any one source can supply all that's connected to it.
pub fn Analysis.study(self, sources: [Size], demands: [Demand]) -> Study
    fails NegativeDemand | TooMuchDemand {
  require every source in sources { source < @graph.node_count }
  require every demand in demands { demand.node < @graph.node_count }

  amounts.check(demands)
  feed = Feed.of(@graph, sources)
  unsupplied_demand =
    demands.sum(demand => if feed.supplies(feed.position(demand.node)) { 0 } else { demand.amount })
  Study {
    node_count: @graph.node_count,
    edge_count: @graph.edges.size,
    branches: Branches.of(feed),
    lifelines: Lifelines.of(feed),
    impacts: impacts.of_positions(feed, demands),
    feed,
    unsupplied_demand,
  }
}

// Returns the nodes that no source reaches even with nothing lost. It takes linear time.
pub fn Study.unsupplied(self) -> Unsupplied {
  var nodes = List<Size>()
  for node in 0..@node_count {
    if not @feed.supplies(@feed.position(node)) { nodes.push(node) }
  }

  Unsupplied { nodes, demand: @unsupplied_demand }
}

// Returns how many nodes an edge's loss cuts off, and their total demand. It takes constant time.
pub fn Study.impact_of_edge(self, edge: Size) -> Impact {
  require edge < @edge_count

  far_end = @feed.far_end(edge) else return impacts.no_impact
  @impacts[far_end]
}

// Returns how many nodes a node's loss cuts off, and their total demand. It takes constant time.
pub fn Study.impact_of_node(self, node: Size) -> Impact {
  require node < @node_count

  @impacts[@feed.position(node)]
}

// Returns the nodes that are supplied now and wouldn't be without an edge. The time is in
// proportion to their number.
pub fn Study.cut_off_by_edge(self, edge: Size) -> List<Size> {
  require edge < @edge_count

  far_end = @feed.far_end(edge) else return []
  @branches.cut_off(@feed, far_end)
}

// Returns the nodes that are supplied now and wouldn't be without a node, which may be one of them.
// The time is in proportion to their number.
pub fn Study.cut_off_by_node(self, node: Size) -> List<Size> {
  require node < @node_count

  @branches.cut_off(@feed, @feed.position(node))
}

// Ranks every edge whose loss cuts off a node: greater demand first, then more nodes, and then the
// lower number.
pub fn Study.worst_edges(self) -> List<Ranked> {
  impacts.rank(List.filled_by(@edge_count, edge => @impact_of_edge(edge)), 1)
}

// Ranks every node whose loss cuts off another, in the same way.
pub fn Study.worst_nodes(self) -> List<Ranked> {
  // A node that cuts off any others is cut off itself, which makes two.
  impacts.rank(List.filled_by(@node_count, node => @impact_of_node(node)), 2)
}

// Returns the edges and the other nodes whose loss would cut off a node, each nearest first. The
// time is in proportion to their number.
pub fn Study.dependencies(self, node: Size) -> Dependencies {
  require node < @node_count

  @lifelines.dependencies(@feed, @feed.position(node))
}
