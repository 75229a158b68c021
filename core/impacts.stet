// Works out what every node's loss would cut off, in linear time, and ranks the losses.

import ./amounts { Demand }
import ./answers { Impact, Ranked }
import ./feed { Feed }

pub const no_impact = Impact { demand: 0, node_count: 0 }

// Returns the impact of losing the node at each position, which is its own and its branches'.
pub fn of_positions(feed: Feed, demands: [Demand<Size>]) -> List<Impact> {
  totals = running_totals(feed, demands)
  var impacts = List.filled_by(feed.forest.visits.size, at => {
    if feed.supplies(at) { of_run(totals, at, at + 1) } else { no_impact }
  })

  for top, visit in feed.forest.visits {
    if feed.is_branch(top) {
      branch = of_run(totals, top, visit.end)
      impacts[visit.parent].demand += branch.demand
      impacts[visit.parent].node_count += branch.node_count
    }
  }

  impacts
}

// Returns the total demand before each position, and then that of them all.
fn running_totals(feed: Feed, demands: [Demand<Size>]) -> List<Int> {
  var amounts = List.filled(feed.forest.visits.size, 0)
  for demand in demands { amounts[feed.position(demand.node)] += demand.amount }

  var totals: List<Int> = [0]
  for at, amount in amounts { totals.push(totals[at] + amount) }

  totals
}

fn of_run(totals: [Int], start: Size, end: Size) -> Impact {
  Impact { demand: totals[end] - totals[start], node_count: end - start }
}

// Ranks the losses that cut off at least `least_count` nodes, given the impact of each by number.
pub fn rank(impacts: [Impact], least_count: Size) -> List<Ranked<Size>> {
  var ranking = List<Ranked<Size>>()
  for id, impact in impacts {
    if impact.node_count >= least_count {
      ranking.push(Ranked { id, demand: impact.demand, node_count: impact.node_count })
    }
  }

  ranking.sort_with(is_worse)
  ranking
}

fn is_worse(a: Ranked<Size>, b: Ranked<Size>) -> Bool {
  if a.demand != b.demand { return a.demand > b.demand }
  if a.node_count != b.node_count { return a.node_count > b.node_count }
  a.id < b.id
}
