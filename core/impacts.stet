// Works out what every node's loss would cut off, in linear time, and ranks the losses.

part proofs/impacts

import ./amounts { Demand, are_allowed }
import ./answers { Impact, Ranked }
import ./feed as feeds { Feed, origin }
import ./reach { Loss }
import ./supply_rules { Network, is_worst_first }

pub const no_impact = Impact { demand: 0, node_count: 0 }

// Returns the impact of losing the node at each position, which is its own and its branches'.
pub fn of_positions(feed: Feed, demands: [Demand<Size>]) -> List<Impact> {
  proved require feed.is_sound() and can_weigh(feed, demands)
  claim are_of(feed, demands, result)
  claim never panics

  totals = running_totals(feed, demands)
  var impacts = List.filled_by(feed.forest.visits.size, at => {
    if feed.supplies(at) { of_run(totals, at, at + 1) } else { no_impact }
  })

  proof no_branches_yet(feed, demands, totals)
  for top, visit in feed.forest.visits {
    invariant impacts.size == feed.forest.visits.size
    invariant every lost, impact in impacts {
      impact.demand == demand_so_far(feed, demands, lost, top)
        and impact.node_count == count_so_far(feed, lost, top)
    }

    proof one_more_top(feed, demands, totals, top)
    if feed.is_branch(top) {
      branch = of_run(totals, top, visit.end)
      impacts[visit.parent].demand += branch.demand
      impacts[visit.parent].node_count += branch.node_count
    }
  }

  impacts
}

// Returns the total demand before each position, and then that of them all.
fn running_totals(feed: Feed, demands: [Demand<Size>]) -> List<Int> {
  proved require feed.is_sound() and can_weigh(feed, demands)
  claim are_totals(feed, demands, result)
  claim never panics

  var amounts = List.filled(feed.forest.visits.size, 0)
  for done, demand in demands {
    invariant every at, amount in amounts { amount == demand_in(feed, demands[..done], at, at + 1) }

    proof one_more_demand(feed, demands, done)
    amounts[feed.position(demand.node)] += demand.amount
  }

  var totals: List<Int> = [0]
  for at, amount in amounts {
    invariant every end, total in totals { total == demand_in(feed, demands, 0, end) }

    proof runs_add_up(feed, demands, at, at + 1)
    totals.push(totals[at] + amount)
  }

  totals
}

fn of_run(totals: [Int], start: Size, end: Size) -> Impact {
  Impact { demand: totals[end] - totals[start], node_count: end - start }
}

pub fn unsupplied_demand(feed: Feed, demands: [Demand<Size>]) -> Int {
  proved require feed.is_sound() and can_weigh(feed, demands)
  claim result
    == demands.sum(each => if feed.is_live(feed.place(each.node)) { 0 } else { each.amount })
  claim never panics

  var total = 0
  for done, demand in demands {
    invariant 0 <= total <= demands[..done].sum(each => each.amount)

    if not feed.supplies(feed.position(demand.node)) { total += demand.amount }
  }

  total
}

// Ranks the losses that cut off at least `least_count` nodes, given the impact of each by number.
pub fn rank(impacts: [Impact], least_count: Size) -> List<Ranked<Size>> {
  claim is_worst_first(result) and are_entries(result, impacts, least_count, impacts.size)
  claim never panics
  claim terminates

  var ranking = List<Ranked<Size>>()
  for id, impact in impacts {
    invariant ranking.all_distinct(entry => entry.id)

    if impact.node_count >= least_count {
      ranking.push(Ranked { id, demand: impact.demand, node_count: impact.node_count })
    }
  }

  ranking.sort_with(is_worse)
  ranking
}

fn is_worse(a: Ranked<Size>, b: Ranked<Size>) -> Bool {
  if a.demand != b.demand { return a.demand > b.demand }
  if a.node_count != b.node_count { return a.node_count > b.node_count }
  a.id < b.id
}

// Whether there's an entry for just those of the first `done` impacts that have enough nodes.
pub spec fn are_entries(
  entries: [Ranked<Size>],
  impacts: [Impact],
  least_count: Int,
  done: Int,
) -> Bool {
  done <= impacts.size
    and (every entry in entries {
      entry.id < done
        and entry.demand == impacts[entry.id].demand
        and entry.node_count == impacts[entry.id].node_count
        and entry.node_count >= least_count
    })
    and every id in 0..done {
      impacts[id].node_count < least_count or any entry in entries { entry.id == id }
    }
}

pub spec fn can_weigh(feed: Feed, demands: [Demand<Size>]) -> Bool {
  are_allowed(demands) and every demand in demands { demand.node < feed.joined.node_count - 1 }
}

// Whether each position's impact adds up just the nodes that fall with it.
pub spec fn are_of(feed: Feed, demands: [Demand<Size>], impacts: [Impact]) -> Bool {
  impacts.size == feed.forest.visits.size and every lost, impact in impacts {
    impact.demand == demand_so_far(feed, demands, lost, impacts.size)
      and impact.node_count == count_so_far(feed, lost, impacts.size)
  }
}
