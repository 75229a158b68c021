// A supply study of a numbered graph: who each loss cuts off from every source.

part of numbered

pub type Demand = amounts.Demand<Size>
pub type NegativeDemand = amounts.NegativeDemand
pub type TooMuchDemand = amounts.TooMuchDemand
pub type Unsupplied = answers.Unsupplied<Size>
pub type Impact = answers.Impact
pub type Ranked = answers.Ranked<Size>
pub type Dependencies = answers.Dependencies<Size, Size>

// What's known about one choice of sources and demands. It never changes.
pub type Study {
  network: ProofOnly<Network>,
  node_count: Size,
  edge_count: Size,
  feed: Feed,
  branches: Branches,
  lifelines: Lifelines,
  impacts: List<Impact>,  // For each position.
  unsupplied_demand: Int,
}
  claim @node_count == @network.graph.node_count and @edge_count == @network.graph.edges.size
  claim @feed.is_of(@network) and @branches.are_of(@feed) and @lifelines.are_of(@feed)
  claim impacts.can_weigh(@feed, @network.demands)
    and impacts.are_of(@feed, @network.demands, @impacts)
  claim @unsupplied_demand == @network.unsupplied_demand()

// What was studied, for the claims of study/by_id.stet.
internal spec fn Study.subject(self) -> Network { @network }

internal fn Study.has_counts(self, node_count: Size, edge_count: Size) -> Bool {
  @node_count == node_count and @edge_count == edge_count
}

// Makes a study in linear time. Any one source can supply all that's connected to it.
pub fn Analysis.study(self, sources: [Size], demands: [Demand]) -> Study
    fails NegativeDemand | TooMuchDemand {
  require every source in sources { source < @graph.node_count }
  require every demand in demands { demand.node < @graph.node_count }
  claim succeeds == amounts.are_allowed(demands)
  claim if fails NegativeDemand { id } { amounts.is_lowest_negative(id, demands) }
  claim if fails TooMuchDemand {} { not amounts.has_negative(demands) }
  claim if succeeds {
    identical(result.network.graph, @graph)
      and identical(result.network.sources, sources)
      and identical(result.network.demands, demands)
  }

  claim never panics
  claim terminates

  amounts.check(demands)
  feed = Feed.of(@graph, sources)
  spec network = Network { graph: @graph, sources, demands }
  prove every demand in demands {
    network.supplies(:nothing, demand.node) == feed.is_live(feed.place(demand.node))
  } by {
    feeds.supply_test(feed, network, demand.node)
  }

  Study {
    network: proof_only(network),
    node_count: @graph.node_count,
    edge_count: @graph.edges.size,
    branches: Branches.of(feed),
    lifelines: Lifelines.of(feed),
    impacts: impacts.of_positions(feed, demands),
    unsupplied_demand: impacts.unsupplied_demand(feed, demands),
    feed,
  }
}

// Returns the nodes that no source reaches even with nothing lost. It takes linear time.
pub fn Study.unsupplied(self) -> Unsupplied {
  claim result.nodes == @network.unsupplied_nodes()
  claim result.demand == @network.unsupplied_demand()
  claim never panics
  claim terminates

  var nodes = List<Size>()
  for node in 0..@node_count {
    proof feeds.supply_test(@feed, @network, node)
    if not @feed.supplies(@feed.position(node)) { nodes.push(node) }
  }

  Unsupplied { nodes, demand: @unsupplied_demand }
}

// Returns how many nodes an edge's loss cuts off, and their total demand. It takes constant time.
pub fn Study.impact_of_edge(self, edge: Size) -> Impact {
  require edge < @edge_count
  claim @network.are_figures(:edge(edge), result.demand, result.node_count)
  claim never panics
  claim terminates

  far_end = @feed.far_end(edge)
  proof feeds.far_end_stands(@feed, @network, edge)
  proof impacts.are_figures(@feed, @network, @impacts, :edge(edge), far_end else feeds.origin)
  if far_end is some(lost) { @impacts[lost] } else { impacts.no_impact }
}

// Returns how many nodes a node's loss cuts off, and their total demand. It takes constant time.
pub fn Study.impact_of_node(self, node: Size) -> Impact {
  require node < @node_count
  claim @network.are_figures(:node(node), result.demand, result.node_count) by {
    feeds.node_stands(@feed, @network, node)
    impacts.are_figures(@feed, @network, @impacts, :node(node), @feed.place(node))
  }

  claim never panics
  claim terminates

  @impacts[@feed.position(node)]
}

// Returns the nodes that are supplied now and wouldn't be without an edge. The time is in
// proportion to their number.
pub fn Study.cut_off_by_edge(self, edge: Size) -> List<Size> {
  require edge < @edge_count
  claim @network.are_cut_off(:edge(edge), result) by { feeds.far_end_stands(@feed, @network, edge) }
  claim never panics
  claim terminates

  far_end = @feed.far_end(edge) else return []
  @branches.cut_off(@feed, far_end)
}

// Returns the nodes that are supplied now and wouldn't be without a node, which may be one of them.
// The time is in proportion to their number.
pub fn Study.cut_off_by_node(self, node: Size) -> List<Size> {
  require node < @node_count
  claim @network.are_cut_off(:node(node), result) by { feeds.node_stands(@feed, @network, node) }
  claim never panics
  claim terminates

  @branches.cut_off(@feed, @feed.position(node))
}

// Ranks every edge whose loss cuts off a node: greater demand first, then more nodes, and then the
// lower number.
pub fn Study.worst_edges(self) -> List<Ranked> {
  claim @network.ranks_edges(result)
  claim never panics
  claim terminates

  impacts.rank(List.filled_by(@edge_count, edge => @impact_of_edge(edge)), 1)
}

// Ranks every node whose loss cuts off another, in the same way.
pub fn Study.worst_nodes(self) -> List<Ranked> {
  claim @network.ranks_nodes(result)
  claim never panics
  claim terminates

  by_node = List.filled_by(@node_count, node => @impact_of_node(node))
  prove every lost, impact in by_node {
    (impact.node_count >= 2)
      == any node in 0..@node_count { node != lost and @network.cuts_off(:node(lost), node) }
  } by {
    impacts.counts_another(@feed, @network, lost, impact.demand, impact.node_count)
  }

  // A node that cuts off any others is cut off itself, which makes two.
  impacts.rank(by_node, 2)
}

// Returns the edges and the other nodes whose loss would cut off a node, each nearest first. The
// time is in proportion to their number.
pub fn Study.dependencies(self, node: Size) -> Dependencies {
  require node < @node_count
  claim @network.are_edges_needed(node, result.edges) by {
    lifelines.edges_needed(@feed, @network, node, result.edges)
  }

  claim @network.are_nodes_needed(node, result.nodes) by {
    lifelines.nodes_needed(@feed, @network, node, result.nodes)
  }

  claim never panics
  claim terminates

  @lifelines.dependencies(@feed, @feed.position(node))
}
