// Why adding up runs of positions counts each node that's cut off, and each of its demands, once.

part of impacts

// The total demand of the positions from `start` up to `end`.
spec fn demand_in(feed: Feed, demands: [Demand<Size>], start: Int, end: Int) -> Int {
  demands.sum(demand => if start <= feed.place(demand.node) < end { demand.amount } else { 0 })
}

spec fn count_in(feed: Feed, start: Int, end: Int) -> Int {
  range_list(0, feed.joined.node_count - 1).count(node => start <= feed.place(node) < end)
}

spec fn are_totals(feed: Feed, demands: [Demand<Size>], totals: [Int]) -> Bool {
  totals.size == feed.forest.visits.size + 1
    and every end, total in totals { total == demand_in(feed, demands, 0, end) }
}

// Whether a node falls with `lost`, if only the branches before `limit` count.
spec fn falls_so_far(feed: Feed, node: Int, lost: Int, limit: Int) -> Bool {
  (feed.place(node) == lost and feed.is_live(lost))
    or feed.is_in_branch(feed.place(node), lost, limit)
}

spec fn demand_so_far(feed: Feed, demands: [Demand<Size>], lost: Int, limit: Int) -> Int {
  demands.sum(demand => if falls_so_far(feed, demand.node, lost, limit) {
    demand.amount
  } else {
    0
  })
}

spec fn count_so_far(feed: Feed, lost: Int, limit: Int) -> Int {
  range_list(0, feed.joined.node_count - 1).count(node => falls_so_far(feed, node, lost, limit))
}

proof fn one_more_demand(feed: Feed, demands: [Demand<Size>], done: Int) {
  require are_allowed(demands) and 0 <= done < demands.size

  spec place = feed.place(demands[done].node)
  claim every at in 0..feed.forest.visits.size {
    demand_in(feed, demands[..done + 1], at, at + 1)
      == demand_in(feed, demands[..done], at, at + 1)
        + if at == place { demands[done].amount } else { 0 }
  }

  claim 0 <= demand_in(feed, demands[..done + 1], place, place + 1) <= Int.max_value()
}

proof fn runs_add_up(feed: Feed, demands: [Demand<Size>], start: Int, end: Int) {
  require are_allowed(demands) and 0 <= start <= end
  claim demand_in(feed, demands, 0, end)
    == demand_in(feed, demands, 0, start) + demand_in(feed, demands, start, end)
  claim 0
    <= demand_in(feed, demands, 0, start)
    <= demand_in(feed, demands, 0, end)
    <= Int.max_value()
}

// Each position but the origin's has one node.
proof fn one_node_each(feed: Feed, start: Int, end: Int) {
  require feed.is_sound() and 0 < start <= end <= feed.forest.visits.size
  claim count_in(feed, start, end) == end - start
  decreases end

  if start < end {
    one_node_each(feed, start, end - 1)
    count_differs_at(
      range_list(0, feed.joined.node_count - 1),
      feed.forest.nodes[end - 1] - 1,
      node => start <= feed.place(node) < end,
      node => start <= feed.place(node) < end - 1,
    )
  }
}

proof fn no_branches_yet(feed: Feed, demands: [Demand<Size>], totals: [Int]) {
  require feed.is_sound() and are_allowed(demands) and are_totals(feed, demands, totals)
  claim every at in 0..feed.forest.visits.size {
    0 <= totals[at] <= totals[at + 1]
      and demand_so_far(feed, demands, at, 0)
        == (if feed.is_live(at) { totals[at + 1] - totals[at] } else { 0 })
      and count_so_far(feed, at, 0) == if feed.is_live(at) { 1 } else { 0 }
  } by {
    runs_add_up(feed, demands, at, at + 1)
    if feed.is_live(at) {
      one_node_each(feed, at, at + 1)
      prove count_so_far(feed, at, 0) == count_in(feed, at, at + 1)
    }
  }
}

proof fn one_more_top(feed: Feed, demands: [Demand<Size>], totals: [Int], top: Int) {
  require feed.is_sound() and are_allowed(demands) and are_totals(feed, demands, totals)
  require 0 <= top < feed.forest.visits.size

  spec end = feed.forest.visits[top].end
  claim 0 <= totals[top] <= totals[end] by { runs_add_up(feed, demands, top, end) }
  claim every lost in 0..feed.forest.visits.size {
    is_added = feed.is_branch_of(top, lost)
    demand_so_far(feed, demands, lost, top + 1)
        == demand_so_far(feed, demands, lost, top)
          + (if is_added { totals[end] - totals[top] } else { 0 })
      and count_so_far(feed, lost, top + 1)
        == count_so_far(feed, lost, top) + (if is_added { end - top } else { 0 })
      and demand_so_far(feed, demands, lost, top + 1) <= Int.max_value()
      and count_so_far(feed, lost, top + 1) < feed.joined.node_count
  } by {
    adds_a_run(feed, demands, lost, top)
  }
}

// A branch has nobody that was counted already, since no two of one parent overlap.
proof fn adds_a_run(feed: Feed, demands: [Demand<Size>], lost: Int, top: Int) {
  require feed.is_sound() and are_allowed(demands) and 0 <= top < feed.forest.visits.size

  spec end = if feed.is_branch_of(top, lost) { feed.forest.visits[top].end } else { top }
  claim demand_so_far(feed, demands, lost, top + 1)
    == demand_so_far(feed, demands, lost, top) + demand_in(feed, demands, top, end)
  claim count_so_far(feed, lost, top + 1) == count_so_far(feed, lost, top) + end - top
  claim demand_in(feed, demands, top, top) == 0
  claim demand_so_far(feed, demands, lost, top + 1) <= Int.max_value()

  prove every node: Int {
    is_new = top <= feed.place(node) < end
    falls_so_far(feed, node, lost, top + 1) == (falls_so_far(feed, node, lost, top) or is_new)
      and not (falls_so_far(feed, node, lost, top) and is_new)
  }

  if top < end { one_node_each(feed, top, end) }
}

// A position's impact is that of any loss that it stands for.
pub proof fn are_figures(feed: Feed, network: Network, impacts: [Impact], loss: Loss, lost: Int) {
  require feed.is_of(network) and can_weigh(feed, network.demands)
  require are_of(feed, network.demands, impacts)
  require 0 <= lost < impacts.size and feed.stands_for(network, loss, lost)
  claim network.are_figures(loss, impacts[lost].demand, impacts[lost].node_count)
  claim if lost == origin { network.are_figures(loss, 0, 0) }
}

// A node's count is at least two just when it cuts off another.
pub proof fn counts_another(feed: Feed, network: Network, lost: Int, demand: Int, node_count: Int) {
  require feed.is_of(network) and 0 <= lost < network.graph.node_count
  require network.are_figures(:node(lost), demand, node_count)

  spec cuts_another = any node in 0..network.graph.node_count {
    node != lost and network.cuts_off(:node(lost), node)
  }

  claim (node_count >= 2) == cuts_another

  feeds.node_stands(feed, network, lost)
  nodes = range_list(0, network.graph.node_count)
  count_differs_at(
    nodes,
    lost,
    node => network.cuts_off(:node(lost), node),
    node => node != lost and network.cuts_off(:node(lost), node),
  )
}
