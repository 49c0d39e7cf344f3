// What the search looks for. A schedule is a lineup for each hour so far, and `prices[at][lineup]`
// is the cost of running a lineup in an hour, or none if it can't run. Only claims use this.

part proofs/schedules

import ./cost { Cost }
import ./lineups { Holds, Lineup, is_in, is_part_of, lineup_of, max_machines, starts_weight }
import ./machine { Machine }
import ./protection { Gaps, exposed_weight }
import ./rules { has_time_to_run, minimum_hours, must_run }

// In each hour, running nothing has a price, and so has any part of a lineup that has one.
pub spec fn are_searchable(machines: [Machine], prices: [List<Cost?>]) -> Bool {
  machines.size <= max_machines and every hour in prices {
    hour.size == 1 << machines.size and hour[0] is not none and has_all_parts(hour, machines.size)
  }
}

pub spec fn has_all_parts(prices: [Cost?], count: Int) -> Bool {
  opaque

  every whole in 0..prices.size {
    every part in 0..prices.size {
      if prices[whole] is not none and is_part_of(part, whole, count) { prices[part] is not none }
    }
  }
}

pub spec fn is_priced(prices: [List<Cost?>], at: Int, lineup: Lineup) -> Bool {
  0 <= at < prices.size and 0 <= lineup < prices[at].size and prices[at][lineup] is not none
}

// What a lineup costs in an hour, if only the `available` machines are running or on standby.
pub spec fn price_weight(
  prices: [List<Cost?>],
  gaps: [Gaps],
  at: Int,
  lineup: Lineup,
  available: Lineup,
) -> Int {
  if not is_priced(prices, at, lineup) or at >= gaps.size { return 0 }
  price = prices[at][lineup] else return 0
  exposed_weight(gaps[at], available, price)
}

pub spec fn is_all_priced(prices: [List<Cost?>], schedule: [Lineup]) -> Bool {
  every at, lineup in schedule { is_priced(prices, at, lineup) }
}

// The machines that run in the hour before hour number `at`.
pub spec fn lineup_before(machines: [Machine], schedule: [Lineup], at: Int) -> Lineup {
  require at <= schedule.size

  if at <= 0 { lineup_of(machines.map(machine => machine.is_running)) } else { schedule[at - 1] }
}

pub spec fn ran_before(machine: Machine, m: Int, schedule: [Lineup], at: Int) -> Bool {
  require at <= schedule.size

  if at <= 0 { machine.is_running } else { is_in(schedule[at - 1], m) }
}

// How many more hours machine m has to stay as it is, as hour number `at` begins.
pub spec fn hours_held(machine: Machine, m: Int, schedule: [Lineup], at: Int) -> Int {
  require at <= schedule.size
  claim result >= 0

  is_running = ran_before(machine, m, schedule, at)
  if at <= 0 {
    return max(minimum_hours(machine, is_running) - machine.hours_in_state, 0)
  }

  if is_running != ran_before(machine, m, schedule, at - 1) {
    return max(minimum_hours(machine, is_running) - 1, 0)
  }

  max(hours_held(machine, m, schedule, at - 1) - 1, 0)
}

// Whether machine m runs in hour number `at`, or has rested and has time for a run.
pub spec fn is_available(machine: Machine, m: Int, schedule: [Lineup], at: Int) -> Bool {
  opaque

  if not (0 <= at < schedule.size) { return false }
  rest_left = if ran_before(machine, m, schedule, at) {
    machine.min_rest_hours
  } else {
    hours_held(machine, m, schedule, at)
  }

  is_in(schedule[at], m) or (rest_left == 0 and has_time_to_run(machine, at))
}

pub spec fn available_in(machines: [Machine], schedule: [Lineup], at: Int) -> Lineup {
  opaque

  lineup_of(range_list(0, machines.size).map(m => is_available(machines[m], m, schedule, at)))
}

// Whether each machine that starts or stops as hour number `at` begins is free to.
pub spec fn has_lawful_switches(machines: [Machine], schedule: [Lineup], at: Int) -> Bool {
  opaque

  0 <= at < schedule.size and every m, machine in machines {
    if is_in(schedule[at], m) != ran_before(machine, m, schedule, at) {
      hours_held(machine, m, schedule, at) == 0
        and if is_in(schedule[at], m) { has_time_to_run(machine, at) }
    }
  }
}

pub spec fn is_lawful(machines: [Machine], prices: [List<Cost?>], schedule: [Lineup]) -> Bool {
  is_all_priced(prices, schedule)
    and every at in 0..schedule.size { has_lawful_switches(machines, schedule, at) }
}

// Whether a schedule is lawful, and has a lineup for every hour.
pub spec fn is_whole(machines: [Machine], prices: [List<Cost?>], schedule: [Lineup]) -> Bool {
  schedule.size == prices.size and is_lawful(machines, prices, schedule)
}

// Whether the runs that have begun can be finished, with no other machine running.
pub spec fn can_begin(machines: [Machine], prices: [List<Cost?>]) -> Bool {
  every at in 0..prices.size { is_priced(prices, at, lineup_of(must_run(machines, at))) }
}

// The cost of the hours before hour number `at`, with their starts.
pub spec fn weight_before(
  machines: [Machine],
  prices: [List<Cost?>],
  gaps: [Gaps],
  schedule: [Lineup],
  at: Int,
) -> Int {
  require at <= schedule.size

  if at <= 0 { return 0 }
  weight_before(machines, prices, gaps, schedule, at - 1)
    + starts_weight(
      machines,
      lineup_before(machines, schedule, at - 1),
      schedule[at - 1],
      machines.size,
    )
    + price_weight(prices, gaps, at - 1, schedule[at - 1], available_in(machines, schedule, at - 1))
}

// Whether a schedule leaves each machine as it is in `lineup`, from hour `at` until its hold ends.
pub spec fn keeps_holds(
  schedule: [Lineup],
  at: Int,
  lineup: Lineup,
  holds: Holds,
  count: Int,
) -> Bool {
  count <= max_machines and at >= 0 and every m in 0..count {
    every hour in at..min(at + holds[m], schedule.size) {
      is_in(schedule[hour], m) == is_in(lineup, m)
    }
  }
}

// The machines that are still held on, some hours ahead.
pub spec fn still_held_on(lineup: Lineup, holds: Holds, ahead: Int, count: Int) -> [Bool] {
  require count <= max_machines

  range_list(0, count).map(m => is_in(lineup, m) and holds[m] > ahead)
}

// Whether the machines that are held on can run by themselves in each hour from `at` on.
pub spec fn can_finish(
  prices: [List<Cost?>],
  at: Int,
  lineup: Lineup,
  holds: Holds,
  count: Int,
) -> Bool {
  opaque

  count <= max_machines and every hour in at..prices.size {
    is_priced(prices, hour, lineup_of(still_held_on(lineup, holds, hour - at, count)))
  }
}

// Whether no lawful schedule for all the hours costs less than this one.
pub spec fn is_cheapest(
  machines: [Machine],
  prices: [List<Cost?>],
  gaps: [Gaps],
  schedule: [Lineup],
) -> Bool {
  opaque

  schedule.size == prices.size and every rival: List<Lineup> {
    if rival.size == prices.size and is_lawful(machines, prices, rival) {
      weight_before(machines, prices, gaps, schedule, prices.size)
        <= weight_before(machines, prices, gaps, rival, prices.size)
    }
  }
}
