// What a supply study's answers mean, in terms of deleting a node or an edge and searching from the
// sources that remain. These know nothing of how the answers are found. None of this is compiled.

import ./amounts { Demand }
import ./graph { Graph }
import ./reach { Loss, connects }

// All that a study is made from.
pub spec data Network { graph: Graph, sources: List<Size>, demands: List<Demand<Size>> }

// Whether a source can still reach a node after a loss. No walk starts or ends at a lost node.
pub spec fn Network.supplies(self, loss: Loss, node: Int) -> Bool {
  any source in @sources { connects(@graph, loss, source, node) }
}

pub spec fn Network.cuts_off(self, loss: Loss, node: Int) -> Bool {
  opaque
  @supplies(:nothing, node) and not @supplies(loss, node)
}

// Whether a list has each node that a loss cuts off just once, and nothing else.
pub spec fn Network.are_cut_off(self, loss: Loss, nodes: [Size]) -> Bool {
  nodes.all_distinct(node => node)
    and (every node in nodes { node < @graph.node_count })
    and every node in 0..@graph.node_count { nodes.has(node) == @cuts_off(loss, node) }
}

// Whether these are the total demand and the number of the nodes that a loss cuts off.
pub spec fn Network.are_figures(self, loss: Loss, demand: Int, node_count: Int) -> Bool {
  demand == @demands.sum(each => if @cuts_off(loss, each.node) { each.amount } else { 0 })
    and node_count == range_list(0, @graph.node_count).count(node => @cuts_off(loss, node))
}

pub spec fn Network.unsupplied_nodes(self) -> [Int] {
  range_list(0, @graph.node_count).filter(node => not @supplies(:nothing, node))
}

pub spec fn Network.unsupplied_demand(self) -> Int {
  @demands.sum(each => if @supplies(:nothing, each.node) { 0 } else { each.amount })
}
