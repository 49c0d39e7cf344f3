// Chooses a lineup for each hour, weighing what it saves against the cost of its starts.
//
// It extends partial plans an hour at a time. All that the future needs to know of one is which
// machines are running, and how much longer each is held as it is. So a partial plan is dropped if
// another has the same lineup, costs no more and holds no machine for longer.
//
// With long minimum times, that can still leave millions. So a pass keeps only the most promising
// few in each hour, and notes the best that the others could have done. If that might beat the plan
// that it found, a wider pass follows.

import ./bounds { Bounds }
import ./cost { Cost }
import ./lineups { Holds, Lineup, includes, max_machines, only, start_cost }
import ./machine { Machine, State }

// The most partial plans that the search keeps for each hour.
pub type SearchWidth = Int where it >= 1

// `is_optimal` says that no other lineups cost less.
pub data Choice { lineups: List<Lineup>, is_optimal: Bool }

// A plan for the first few hours.
data Partial {
  lineup: Lineup,
  holds: Holds,
  cost: Cost,
  // No way of finishing it has a lower total than this.
  bound: Cost,
  // The position of the plan that it extends, among those that are an hour shorter.
  parent: Int,
}

// What's kept of a partial plan once its hour is past.
data Link { lineup: Lineup, parent: Int }

data Solution { lineups: List<Lineup>, cost: Cost }

// `lowest_cut` is the lowest bound among the partial plans that there wasn't room for.
data Pass { found: Solution?, lowest_cut: Cost? }

// `prices[at][lineup]` is the cost of running a lineup in an hour, or none if it can't run.
type Search { machines: [Machine], prices: [List<Cost?>], bounds: Bounds }

// Each pass is this many times as wide as the one before.
const widening = 8

// Returns the cheapest lineups that it can find. The machines that are held on as the plan begins
// have to be able to finish their runs.
pub fn choose_lineups(
  machines: [Machine],
  prices: [List<Cost?>],
  max_width: SearchWidth,
) -> Choice {
  require machines.size <= max_machines

  search = Search { machines, prices, bounds: Bounds(machines, prices) }
  var width = 1, pass = search.run(width, none)
  var best = pass.found else panic("every partial plan that's kept can be finished")
  loop {
    is_optimal = not (pass.lowest_cut is some(cut) and cut < best.cost)
    if is_optimal or width == max_width { return Choice { lineups: best.lineups, is_optimal } }

    width = min(width * widening, max_width)
    pass = search.run(width, best.cost)
    if pass.found is some(better) { best = better }
  }
}

// Looks for a plan that costs less than `to_beat`.
fn Search.run(self, width: Int, to_beat: Cost?) -> Pass {
  var partials: List<Partial> = [@beginning()], layers = List<List<Link>>(), cuts = List<Cost>()
  for at in 0..@prices.size {
    partials = most_promising(@extensions(partials, at, to_beat), width, edit cuts)
    layers.push(partials.map(partial => Link { lineup: partial.lineup, parent: partial.parent }))
  }

  found = partials.first().map(best => Solution { lineups: trace_back(layers), cost: best.cost })
  Pass { found, lowest_cut: cuts.min() }
}

fn Search.beginning(self) -> Partial {
  var lineup = 0, holds: Holds = [0; max_machines]
  for m, machine in @machines {
    if machine.is_running { lineup |= only(m) }
    holds[m] = min(machine.hours_held(machine.first_state()), @prices.size)
  }

  Partial { lineup, holds, cost: Cost {}, bound: Cost {}, parent: 0 }
}

// Returns every way to add hour number `at` to one of the partial plans that might still win.
fn Search.extensions(self, partials: [Partial], at: Size, to_beat: Cost?) -> List<Partial> {
  var startable = 0
  for m, machine in @machines {
    if machine.has_time_to_run(at) { startable |= only(m) }
  }

  var longer = List<Partial>()
  for parent, partial in partials {
    var switchable = partial.lineup | startable
    for m, hours in partial.holds {
      if hours > 0 { switchable &= ~only(m) }
    }

    for lineup in 0..only(@machines.size) {
      if ((lineup ^ partial.lineup) & ~switchable) != 0 { continue }
      if @extend(partial, parent, lineup, at, to_beat) is some(next) { longer.push(next) }
    }
  }

  longer
}

// Returns the partial plan with one more lineup, or none if that can't be finished or can't win.
fn Search.extend(
  self,
  partial: Partial,
  parent: Int,
  lineup: Lineup,
  at: Size,
  to_beat: Cost?,
) -> Partial? {
  price = try @prices[at][lineup]
  cost = partial.cost.plus(price).plus(start_cost(@machines, lineup & ~partial.lineup))
  quick_bound = cost.plus(@bounds.if_unheld(at + 1, lineup))
  if not beats(quick_bound, to_beat) { return none }

  holds = @holds_after(partial, lineup, at)
  bound = max(quick_bound, cost.plus(try @bounds.if_held(at + 1, lineup, holds)))
  if beats(bound, to_beat) { Partial { lineup, holds, cost, bound, parent } } else { none }
}

fn beats(cost: Cost, to_beat: Cost?) -> Bool { cost < (to_beat else return true) }

// Holds are cut off at the plan's end, where their differences stop mattering.
fn Search.holds_after(self, partial: Partial, lineup: Lineup, at: Size) -> Holds {
  var holds = partial.holds
  for m, machine in @machines {
    holds[m] = if includes(lineup ^ partial.lineup, m) {
      state = State { is_running: includes(lineup, m), hours: 1 }
      min(machine.hours_held(state), @prices.size - at - 1)
    } else {
      max(holds[m] - 1, 0)
    }
  }

  holds
}

// Returns up to `width` partial plans that no other makes needless, lowest bound first. If there
// were more, it adds the next one's bound to `cuts`.
fn most_promising(
  take partials: List<Partial>,
  width: Int,
  edit cuts: List<Cost>,
) -> List<Partial> {
  partials.sort_by(partial => (partial.bound, partial.cost))

  var kept = List<Partial>(), kept_by_lineup = List.filled(only(max_machines), List<Partial>())
  for partial in partials {
    edit rivals = kept_by_lineup[partial.lineup]
    if rivals.any(rival => is_as_good(rival, partial)) { continue }
    if kept.size == width {
      cuts.push(partial.bound)
      break
    }

    rivals.push(partial)
    kept.push(partial)
  }

  kept
}

// Compares two partial plans that have the same lineup.
fn is_as_good(a: Partial, b: Partial) -> Bool {
  (every m in 0..max_machines { a.holds[m] <= b.holds[m] }) and a.cost <= b.cost
}

// Returns the lineups of the first plan in the last layer.
fn trace_back(layers: [List<Link>]) -> List<Lineup> {
  var lineups = List<Lineup>(), position = 0
  for layer in reverse layers {
    lineups.push(layer[position].lineup)
    position = layer[position].parent
  }

  lineups.reversed()
}
