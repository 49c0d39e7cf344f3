// Chooses a lineup for each hour, weighing what it saves against the cost of its starts.
//
// It extends partial plans an hour at a time. All that the future needs to know of one is which
// machines are running, and how much longer each is held as it is. So a partial plan is dropped if
// another has the same lineup, costs no more and holds no machine for longer.

import ./cost { Cost }
import ./lineups { Holds, Lineup, includes, max_machines, only, start_cost }
import ./machine { Machine, State }

// A plan for the first few hours. `parent` is its position among those that are an hour shorter.
data Partial { lineup: Lineup, holds: Holds, cost: Cost, parent: Int }

// `prices[at][lineup]` is the cost of running a lineup in an hour, or none if it can't run.
type Search { machines: [Machine], prices: [List<Cost?>] }

// Returns the cheapest lineups. The machines that are held on as the plan begins have to be able to
// finish their runs.
pub fn choose_lineups(machines: [Machine], prices: [List<Cost?>]) -> List<Lineup> {
  require machines.size <= max_machines

  search = Search { machines, prices }
  var layers: List<List<Partial>> = [[search.beginning()]]
  for at in 0..prices.size { layers.push(best_of(search.extensions(layers[at], at))) }
  trace_back(layers)
}

fn Search.beginning(self) -> Partial {
  var lineup = 0, holds: Holds = [0; max_machines]
  for m, machine in @machines {
    if machine.is_running { lineup |= only(m) }
    holds[m] = min(machine.hours_held(machine.first_state()), @prices.size)
  }

  Partial { lineup, holds, cost: Cost {}, parent: 0 }
}

// Returns every way to add hour number `at` to one of the partial plans.
fn Search.extensions(self, partials: [Partial], at: Size) -> List<Partial> {
  var startable = 0
  for m, machine in @machines {
    if machine.has_time_to_run(at) { startable |= only(m) }
  }

  var longer = List<Partial>()
  for parent, partial in partials {
    var switchable = partial.lineup | startable
    for m, hours in partial.holds {
      if hours > 0 { switchable &= ~only(m) }
    }

    for lineup, price in @prices[at] {
      if ((lineup ^ partial.lineup) & ~switchable) != 0 { continue }
      running_cost = price else continue
      cost = partial.cost.plus(running_cost).plus(start_cost(@machines, lineup & ~partial.lineup))
      longer.push(Partial { lineup, holds: @holds_after(partial, lineup, at), cost, parent })
    }
  }

  longer
}

// Holds are cut off at the plan's end, where their differences stop mattering.
fn Search.holds_after(self, partial: Partial, lineup: Lineup, at: Size) -> Holds {
  var holds = partial.holds
  for m, machine in @machines {
    holds[m] = if includes(lineup ^ partial.lineup, m) {
      state = State { is_running: includes(lineup, m), hours: 1 }
      min(machine.hours_held(state), @prices.size - at - 1)
    } else {
      max(holds[m] - 1, 0)
    }
  }

  holds
}

// Returns the partial plans that no other makes needless, cheapest first.
fn best_of(take partials: List<Partial>) -> List<Partial> {
  partials.sort_by(partial => partial.cost)

  var kept = List<Partial>(), holds_by_lineup = List.filled(only(max_machines), List<Holds>())
  for partial in partials {
    edit rivals = holds_by_lineup[partial.lineup]
    if rivals.any(rival => is_as_free(rival, partial.holds)) { continue }
    rivals.push(partial.holds)
    kept.push(partial)
  }

  kept
}

fn is_as_free(holds: Holds, other: Holds) -> Bool {
  every m in 0..max_machines { holds[m] <= other[m] }
}

// Returns the lineups of the first plan in the last layer.
fn trace_back(layers: [List<Partial>]) -> List<Lineup> {
  var lineups = List<Lineup>(), position = 0
  for layer in reverse layers[1..] {
    lineups.push(layer[position].lineup)
    position = layer[position].parent
  }

  lineups.reversed()
}
