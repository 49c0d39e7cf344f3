// Lower bounds on what the rest of a plan will cost. The search uses them to rank partial plans,
// and to drop those that can't win. A bound that's ever too high would lose the best plan.

import ./cost { Cost }
import ./lineups { Holds, Lineup, includes, only, start_cost }
import ./machine { Machine }

pub type Bounds {
  machine_count: Size,
  // `unheld[at][lineup]` is the least cost from hour `at` on, after running that lineup, if there
  // were no minimum times.
  unheld: List<List<Cost>>,
  // `by_pattern[at][pattern]` is the least cost of one hour, among the lineups that fit a pattern.
  // That's a number in base 3, whose digit for each machine is one of the three below.
  by_pattern: List<List<Cost?>>,
}

const held_off = 0
const held_on = 1
const free = 2

// `prices[at][lineup]` is the cost of running a lineup in an hour, or none if it can't run.
pub fn Bounds.new(machines: [Machine], prices: [List<Cost?>]) -> Bounds {
  var unheld = List.filled(prices.size + 1, List.filled(only(machines.size), Cost {}))
  for at, hour_prices in reverse prices {
    unheld[at] = unheld_before(machines, hour_prices, unheld[at + 1])
  }

  by_pattern = prices.map(hour_prices => cheapest_by_pattern(hour_prices, machines.size))
  Bounds { machine_count: machines.size, unheld, by_pattern }
}

// Takes `unheld` back by one hour.
fn unheld_before(machines: [Machine], prices: [Cost?], after: [Cost]) -> List<Cost> {
  var least: List<Cost?> =
    List.filled_by(prices.size, lineup => (try prices[lineup]).plus(after[lineup]))

  // Each pass lets one more machine start or stop as the hour begins.
  for m in 0..machines.size {
    start = start_cost(machines, only(m))
    for off in 0..least.size {
      if includes(off, m) { continue }
      on = off | only(m)
      (if_off, if_on) = (least[off], least[on])
      least[off] = cheaper(if_off, if_on.map(cost => cost.plus(start)))
      least[on] = cheaper(if_off, if_on)
    }
  }

  least.map(cost => cost else panic("running nothing is always possible"))
}

// Each pass turns one more of a lineup's bits into a pattern's digit, from the lowest up.
fn cheapest_by_pattern(prices: [Cost?], machine_count: Size) -> List<Cost?> {
  var least: List<Cost?> = copy prices, place = 1
  for _ in 0..machine_count {
    var wider = List<Cost?>()
    for block in least.chunks(2 * place) {
      wider.extend(block)
      for at in 0..place { wider.push(cheaper(block[at], block[place + at])) }
    }

    least = wider
    place *= 3
  }

  least
}

fn cheaper(a: Cost?, b: Cost?) -> Cost? { min(a else return b, b else return a) }

// Returns a bound that ignores minimum times. It's quick, and counts every start.
pub fn Bounds.if_unheld(self, at: Size, lineup: Lineup) -> Cost { @unheld[at][lineup] }

// Returns a bound that respects the holds, but ignores starts while any lasts. It's what shows that
// a machine will still be resting when it's needed. It's none if and only if the plan can't be
// finished, because the machines that are held on can't run in some hour.
pub fn Bounds.if_held(self, at: Size, lineup: Lineup, holds: Holds) -> Cost? {
  longest = holds.max() else 0

  var cost = @unheld[at + longest][only(@machine_count) - 1]
  for ahead in 0..longest {
    var pattern = 0
    for m in reverse 0..@machine_count {
      digit = if holds[m] <= ahead {
        free
      } else if includes(lineup, m) {
        held_on
      } else {
        held_off
      }

      pattern = 3 * pattern + digit
    }

    cost = cost.plus(try @by_pattern[at + ahead][pattern])
  }

  cost
}
