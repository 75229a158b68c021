// What a supply study's answers mean, in terms of deleting a node or an edge and searching from the
// sources that remain. These know nothing of how the answers are found. None of this is compiled.

import ./amounts { Demand }
import ./answers { Ranked }
import ./graph { Graph }
import ./reach { Loss, connects }

// All that a study is made from.
pub spec data Network { graph: Graph, sources: List<Size>, demands: List<Demand<Size>> }

// Whether a source can still reach a node after a loss. No walk starts or ends at a lost node.
pub spec fn Network.supplies(self, loss: Loss, node: Int) -> Bool {
  any source in @sources { connects(@graph, loss, source, node) }
}

pub spec fn Network.cuts_off(self, loss: Loss, node: Int) -> Bool {
  opaque
  @supplies(:nothing, node) and not @supplies(loss, node)
}

// Whether a list has each node that a loss cuts off just once, and nothing else.
pub spec fn Network.are_cut_off(self, loss: Loss, nodes: [Size]) -> Bool {
  nodes.all_distinct(node => node)
    and (every node in nodes { node < @graph.node_count })
    and every node in 0..@graph.node_count { nodes.has(node) == @cuts_off(loss, node) }
}

// Whether these are the total demand and the number of the nodes that a loss cuts off.
pub spec fn Network.are_figures(self, loss: Loss, demand: Int, node_count: Int) -> Bool {
  demand == @demands.sum(each => if @cuts_off(loss, each.node) { each.amount } else { 0 })
    and node_count == range_list(0, @graph.node_count).count(node => @cuts_off(loss, node))
}

pub spec fn Network.unsupplied_nodes(self) -> [Int] {
  range_list(0, @graph.node_count).filter(node => not @supplies(:nothing, node))
}

pub spec fn Network.unsupplied_demand(self) -> Int {
  @demands.sum(each => if @supplies(:nothing, each.node) { 0 } else { each.amount })
}

// Whether a ranking has just the edges that cut off a node, with their figures.
pub spec fn Network.ranks_edges(self, ranking: [Ranked<Size>]) -> Bool {
  is_worst_first(ranking)
    and (every entry in ranking {
      entry.id < @graph.edges.size and @are_figures(:edge(entry.id), entry.demand, entry.node_count)
    })
    and every edge in 0..@graph.edges.size {
      (any entry in ranking { entry.id == edge })
        == any node in 0..@graph.node_count { @cuts_off(:edge(edge), node) }
    }
}

// Whether a ranking has just the nodes that cut off another, with their figures.
pub spec fn Network.ranks_nodes(self, ranking: [Ranked<Size>]) -> Bool {
  is_worst_first(ranking)
    and (every entry in ranking {
      entry.id < @graph.node_count and @are_figures(:node(entry.id), entry.demand, entry.node_count)
    })
    and every lost in 0..@graph.node_count {
      (any entry in ranking { entry.id == lost })
        == any node in 0..@graph.node_count { node != lost and @cuts_off(:node(lost), node) }
    }
}

// Greater demand comes first, then more nodes, then the lower id. No id is there twice.
pub spec fn is_worst_first(ranking: [Ranked<Size>]) -> Bool {
  every i, later in ranking {
    every j in 0..i {
      earlier = ranking[j]
      earlier.id != later.id
        and earlier.demand >= later.demand
        and if earlier.demand == later.demand {
          earlier.node_count > later.node_count
            or (earlier.node_count == later.node_count and earlier.id < later.id)
        }
    }
  }
}

// Whether a list has just the edges whose loss cuts off a node. Each is farther from the node than
// those before it, since its loss cuts off both of their ends too.
pub spec fn Network.are_edges_needed(self, node: Int, edges: [Size]) -> Bool {
  (every edge in 0..@graph.edges.size { edges.has(edge) == @cuts_off(:edge(edge), node) })
    and every i, edge in edges {
      edge < @graph.edges.size and every j in 0..i {
        edges[j] < @graph.edges.size
          and edges[j] != edge
          and @cuts_off(:edge(edge), @graph.edges[edges[j]].a)
          and @cuts_off(:edge(edge), @graph.edges[edges[j]].b)
      }
    }
}

// Whether a list has just the other nodes whose loss cuts off a node. Each is farther from the node
// than those before it, since its loss cuts them off too.
pub spec fn Network.are_nodes_needed(self, node: Int, nodes: [Size]) -> Bool {
  (every lost in 0..@graph.node_count {
    nodes.has(lost) == (lost != node and @cuts_off(:node(lost), node))
  })
    and every i, lost in nodes {
      lost < @graph.node_count
        and every j in 0..i { nodes[j] != lost and @cuts_off(:node(lost), nodes[j]) }
    }
}
