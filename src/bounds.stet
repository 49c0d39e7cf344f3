// Lower bounds on what the rest of a plan will cost. The search uses them to rank partial plans,
// and to drop those that can't win. A bound that's ever too high would lose the best plan.

part stretches, proofs/bounds, proofs/stretches

import ./cost { Cost, total_overflows }
import ./lineups {
  Holds, Lineup, includes, is_in, is_part_of, lineup_of, max_machines, only, start_cost,
  starts_weight,
}
import ./machine { Machine }
import ./outages { Outage, find_outage, is_forced, keeps_outage }
import ./protection { Gaps, added_exposure, are_usable, exposed_weight }
import ./schedules {
  are_searchable, available_in, can_begin, can_finish, hours_held, is_all_priced, is_priced,
  keeps_holds, lineup_before, still_held_on, weight_before,
}
import ./terms { Terms }
import ./units { Hours }

pub type Bounds {
  machine_count: Size,
  // `unheld[at][lineup]` is the least cost from hour `at` on, after running that lineup, if there
  // were no minimum times.
  unheld: List<List<Cost>>,
  // `by_pattern[at][pattern]` is the cheapest lineup in one hour, among those that fit a pattern.
  // That's a number in base 3, whose digit for each machine is one of the three below.
  by_pattern: List<List<u8>>,
  // `by_day[day][pattern]` is what those cost over a whole day. It's empty if no hold is that long.
  by_day: List<List<Cost?>>,
  // `outlooks[at][m]` is for machine m as hour `at` begins.
  outlooks: List<List<Outlook>>,
  prices: List<List<Cost?>>,
  gaps: List<Gaps>,
  first_holds: List<FirstHold>,
}

// How a machine is held as the plan begins, as far as the prices already say so.
data FirstHold { is_running: Bool, hours: Hours }

data Outlook { if_running: Outage, if_stopped: Outage }

// Each machine's outage, counted from the end of its hold.
type Outages = [Outage; max_machines]

const held_off = 0
const held_on = 1
const free = 2

pub fn Bounds.new(machines: [Machine], terms: Terms) -> Bounds {
  proved require terms.suit(machines)
  claim never panics except [total_overflows]
  claim terminates
  claim result.has_shape(machines.size, terms.prices.size)
  claim result.is_sound(machines, terms.prices, terms.gaps)

  (prices, gaps) = (terms.prices[..], terms.gaps[..])
  var unheld = List.filled(prices.size + 1, List.filled(only(machines.size), Cost {}))
  for at, hour_prices in reverse prices {
    invariant unheld.size == prices.size + 1
      and every costs in unheld { costs.size == 1 << machines.size }
    invariant every cost in unheld[prices.size] { cost.weight() == 0 }
    invariant every done in at..prices.size {
      is_unheld_before(machines, prices[done], unheld[done + 1], unheld[done])
    }

    unheld[at] = unheld_before(machines, hour_prices, unheld[at + 1])
  }

  by_pattern = prices.map(hour_prices => cheapest_by_pattern(hour_prices, machines.size))
  by_day = least_by_day(machines, prices, gaps, by_pattern)
  outlooks = List.filled_by(prices.size + 1, at => outlooks_at(machines, prices, at))
  first_holds = List.filled_by(machines.size, m => FirstHold {
    is_running: machines[m].is_running,
    hours: terms.priced_holds[m],
  })

  Bounds {
    machine_count: machines.size,
    unheld,
    by_pattern,
    by_day,
    outlooks,
    prices,
    gaps,
    first_holds,
  }
}

fn outlooks_at(machines: [Machine], prices: [List<Cost?>], at: Size) -> List<Outlook> {
  proved require are_searchable(machines, prices), at <= prices.size
  claim never panics
  claim fit_in(result, machines.size, prices.size - at) and are_forced(machines, prices, at, result)

  List.filled_by(machines.size, m => Outlook {
    if_running: find_outage(machines, prices, m, at, true),
    if_stopped: find_outage(machines, prices, m, at, false),
  })
}

// Takes `unheld` back by one hour.
fn unheld_before(machines: [Machine], prices: [Cost?], after: [Cost]) -> List<Cost> {
  proved require machines.size <= max_machines, prices.size == 1 << machines.size
  proved require after.size == prices.size, prices[0] is not none
  claim never panics except [total_overflows]
  claim result.size == prices.size and is_unheld_before(machines, prices, after, result)

  var least: List<Cost?> =
    List.filled_by(prices.size, lineup => (try prices[lineup]).plus(after[lineup]))
  proof with_no_switches(machines, prices, after, least)

  // Each pass lets one more machine start or stop as the hour begins.
  for m in 0..machines.size {
    invariant least.size == prices.size and allows_switches(machines, prices, after, m, least)

    start = start_cost(machines, only(m))
    freer = allow_switch(least, m, start, machines.size)
    proof with_one_more_switch(machines, prices, after, m, start, least, freer)
    least = freer
  }

  proof with_all_switches(machines, prices, after, least)
  least.map(cost => cost else panic("running nothing is always possible"))
}

// Returns each lineup's cost if machine m may stop for nothing, or start for `start`.
fn allow_switch(least: [Cost?], m: Size, start: Cost, machine_count: Size) -> List<Cost?> {
  proved require m < machine_count <= max_machines, least.size == 1 << machine_count
  claim never panics except [total_overflows]
  claim result.size == least.size
    and every lineup, cost in result { may_switch(least, m, start, lineup, cost) }

  List.filled_by(least.size, lineup => {
    switched = least[lineup ^ only(m)]
    cheaper(
      least[lineup],
      if includes(lineup, m) { switched } else { switched.map(cost => cost.plus(start)) },
    )
  })
}

// It begins with a block for each lineup. Each pass joins them in pairs, which turns one more of a
// lineup's bits into a pattern's digit, from the lowest up.
fn cheapest_by_pattern(prices: [Cost?], machine_count: Size) -> List<u8> {
  proved require machine_count <= max_machines, prices.size == 1 << machine_count
  claim never panics
  claim result.size == pattern_count(machine_count) and are_listed(prices, result)
  claim is_by_pattern(prices, machine_count, prices_of(prices, result))

  var blocks: List<List<u8>> = List.filled_by(prices.size, lineup => [u8(lineup)])

  for m in 0..machine_count {
    invariant blocks.size == 1 << (machine_count - m)
    invariant every at, block in blocks {
      block.size == pattern_count(m)
        and are_listed(prices, block)
        and is_block(prices, m, at, prices_of(prices, block))
    }

    joined = List.filled_by(blocks.size / 2, at => join(prices, blocks[2 * at], blocks[2 * at + 1]))
    prove every at, block in joined { is_block(prices, m + 1, at, prices_of(prices, block)) } by {
      (off, on) = (prices_of(prices, blocks[2 * at]), prices_of(prices, blocks[2 * at + 1]))
      joined_block(prices, m, at, off, on, prices_of(prices, block))
    }

    blocks = joined
  }

  blocks.remove(0)
}

// Returns the cheapest lineups with a machine held off, then with it held on, and then with it
// free.
fn join(prices: [Cost?], off: [u8], on: [u8]) -> List<u8> {
  proved require off.size == on.size <= pattern_count(max_machines)
  proved require are_listed(prices, off), are_listed(prices, on)
  claim never panics
  claim are_listed(prices, result)
  claim joins_blocks(prices_of(prices, off), prices_of(prices, on), prices_of(prices, result))

  var joined = List<u8>()
  joined.reserve(3 * off.size)
  joined.extend(off)
  joined.extend(on)
  for at in 0..off.size {
    is_on_cheaper = prices[on[at]] is some(cost)
      and if prices[off[at]] is some(other) { cost < other } else { true }
    joined.push(if is_on_cheaper { on[at] } else { off[at] })
  }

  joined
}

fn cheaper(a: Cost?, b: Cost?) -> Cost? {
  claim is_cheaper(a, b, result)

  min(a else return b, b else return a)
}

// Returns a bound that ignores minimum times. It's quick, and counts every start.
pub fn Bounds.if_unheld(self, at: Size, lineup: Lineup) -> Cost { @unheld[at][lineup] }

// Returns a bound that respects the holds and the outages after them, but ignores starts while any
// lasts. It's what shows that a machine will be resting when it's needed, to run or on standby.
// It's none if and only if the plan can't be finished, because the machines that are held on can't
// run in some hour.
pub fn Bounds.if_held(self, at: Size, lineup: Lineup, holds: Holds) -> Cost? {
  proved require @has_room_for(at, holds)
  claim never panics except [total_overflows]
  claim terminates
  claim @is_held_bound(at, lineup, holds, result)

  forced = @outages_after_holds(at, lineup, holds)
  longest = @hours_constrained(at, lineup, holds, forced)
  limits = Limits(lineup, holds, forced)
  var cost = @unheld[at + longest][only(@machine_count) - 1]
  spec rest = cost.weight()
  var ahead = 0
  while ahead < longest {
    decreases longest - ahead

    // The stretches so far add up to what their hours do.
    invariant 0 <= ahead <= longest
      and cost.weight() == rest + @held_weight(at, lineup, holds, ahead)

    stretch = limits.stretch_from(i32(ahead), i32(longest), @machine_count)
    proof stretch_adds_up(self, at, lineup, holds, forced, limits, ahead, stretch, stretch.until)
    least = @least_over(at + ahead, at + stretch.until, stretch.pattern, stretch.available)
    cost = cost.plus(try least)
    ahead = stretch.until
  }

  cost
}

fn Bounds.outages_after_holds(self, at: Size, lineup: Lineup, holds: Holds) -> Outages {
  proved require @has_room_for(at, holds)
  claim never panics
  claim @are_outages(at, lineup, holds, result)

  var found: Outages = [Outage {}; max_machines]
  for m in 0..@machine_count {
    outlook = @outlooks[at + holds[m]][m]
    found[m] = if includes(lineup, m) { outlook.if_running } else { outlook.if_stopped }
  }

  found
}

// Returns how long it is until every hold and outage is over. That leaves out a machine that's
// still in its first hold, since src/settled.stet has put that, and the outage after it, in the
// prices.
fn Bounds.hours_constrained(self, at: Size, lineup: Lineup, holds: Holds, forced: Outages) -> Size {
  proved require @has_room_for(at, holds), @are_outages(at, lineup, holds, forced)
  claim never panics
  claim result == @horizon(at, lineup, holds, @machine_count) and at + result <= @by_pattern.size
  claim result <= i32.max_value()

  var longest = 0
  for m in 0..@machine_count {
    first = @first_holds[m]
    if includes(lineup, m) == first.is_running and at + holds[m] <= first.hours { continue }
    longest = max(longest, holds[m] + forced[m].until)
  }

  longest
}
