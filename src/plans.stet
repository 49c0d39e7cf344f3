// Lemmas that tie the search's prices and schedules to the rules about a request and its plan.

part proofs/best, proofs/exposure, proofs/forecast

import ./cost { Cost, weight_of }
import ./hourly { Assignment, Hour, HourPlan }
import ./lineups {
  Lineup, are_prices, as_list, is_in, is_part_of, is_price, lineup_of, starts_weight,
}
import ./machine { Machine, State }
import ./protection { Gaps, added_kw, are_standby_gaps, are_usable, gap_kw, have_exposure }
import ./rules {
  can_carry, can_run, cost_of, is_allowed, is_allowed_hour, minimum_hours, must_run, running_in,
}
import ./schedules {
  are_searchable, available_in, can_begin, has_all_parts, has_lawful_switches, hours_held,
  is_lawful, is_priced, lineup_before, price_weight, weight_before,
}
import ./units { Kilowatts }

pub spec fn are_all_prices(machines: [Machine], hours: [Hour], prices: [List<Cost?>]) -> Bool {
  machines.size <= lineups.max_machines
    and prices.size == hours.size
    and every at, hour in hours { are_prices(machines, at, hour, prices[at]) }
}

// Whether the prices and the gaps weigh the protection that each hour asks for.
pub spec fn weigh_exposure(
  machines: [Machine],
  hours: [Hour],
  prices: [List<Cost?>],
  gaps: [Gaps],
) -> Bool {
  opaque

  rules.are_well_formed(machines)
    and prices.size == hours.size <= 1 << 48
    and are_usable(gaps, machines.size, hours.size)
    and every at, hour in hours {
      have_exposure(machines, at, hour, prices[at])
        and are_standby_gaps(machines, at, hour, gaps[at])
    }
}

pub spec fn can_follow(machines: [Machine], hours: [Hour], schedule: [Lineup]) -> Bool {
  schedule.size == hours.size and every at, hour in hours {
    0 <= schedule[at] < 1 << machines.size
      and can_run(machines, at, hour, as_list(schedule[at], machines.size))
      and has_lawful_switches(machines, schedule, at)
  }
}

// Whether these are the machines' states as hour number `at` of a schedule begins.
pub spec fn are_states(machines: [Machine], schedule: [Lineup], at: Int, states: [State]) -> Bool {
  at <= schedule.size and states.size == machines.size and every m, machine in machines {
    states[m].is_running == schedules.ran_before(machine, m, schedule, at)
      and states[m].hours <= machine.hours_in_state + at
      and hours_held(machine, m, schedule, at)
        == max(minimum_hours(machine, states[m].is_running) - states[m].hours, 0)
  }
}

// Stopping some of the machines never keeps the others from running.
pub proof fn fewer_can_run(
  machines: [Machine],
  at: Int,
  hour: Hour,
  running: [Bool],
  fewer: [Bool],
) {
  require machines.size <= lineups.max_machines,
    can_run(machines, at, hour, running),
    fewer.size == running.size
  require every m, is_running in fewer {
    if is_running { running[m] }
  }

  claim can_run(machines, at, hour, fewer)

  prove every loads: List<Kilowatts> {
    if can_carry(machines, hour, running, loads) { can_run(machines, at, hour, fewer) }
  } by {
    kept: [Kilowatts] = range_list(0, loads.size).map(m => if fewer[m] { loads[m] } else { 0 })
    prove kept.sum() <= loads.sum()
    prove can_carry(machines, hour, fewer, kept)
  }
}

pub proof fn prices_are_searchable(machines: [Machine], hours: [Hour], prices: [List<Cost?>]) {
  require rules.has_no_problem(machines, hours), are_all_prices(machines, hours, prices)
  claim are_searchable(machines, prices) and can_begin(machines, prices)

  prove every at, hour in prices {
    hour.size == 1 << machines.size
      and hour[0] is not none
      and has_all_parts(hour, machines.size)
      and is_priced(prices, at, lineup_of(must_run(machines, at)))
  } by {
    hour_is_searchable(machines, at, hours[at], hour)
  }
}

proof fn hour_is_searchable(machines: [Machine], at: Int, hour: Hour, prices: [Cost?]) {
  spec held = lineup_of(must_run(machines, at))

  require are_prices(machines, at, hour, prices),
    can_run(machines, at, hour, must_run(machines, at))

  claim 0 <= held < prices.size and prices[held] is not none
  claim prices[0] is not none and has_all_parts(prices, machines.size)

  count = machines.size
  lineups.members_of(must_run(machines, at))
  prove every whole in 0..prices.size {
    every part in 0..prices.size {
      if prices[whole] is not none and is_part_of(part, whole, count) { prices[part] is not none }
    }
  } by {
    fewer_can_run(machines, at, hour, as_list(whole, count), as_list(part, count))
  }

  lineups.none_and_all(count)
}

pub proof fn lineups_can_run(
  machines: [Machine],
  hours: [Hour],
  prices: [List<Cost?>],
  schedule: [Lineup],
) {
  require are_all_prices(machines, hours, prices),
    schedule.size == hours.size,
    is_lawful(machines, prices, schedule)
  claim can_follow(machines, hours, schedule)
}

// Whether each lawful schedule on these prices can be followed, and the cheapest gives the best
// plan.
pub spec fn stand_for(
  machines: [Machine],
  hours: [Hour],
  prices: [List<Cost?>],
  gaps: [Gaps],
) -> Bool {
  opaque

  prices.size == hours.size and every schedule: List<Lineup> {
    if schedule.size == hours.size and is_lawful(machines, prices, schedule) {
      can_follow(machines, hours, schedule)
        and if schedules.is_cheapest(machines, prices, gaps, schedule) {
          gives_best_plan(machines, hours, schedule)
        }
    }
  }
}

pub proof fn prices_stand_for(
  machines: [Machine],
  hours: [Hour],
  prices: [List<Cost?>],
  gaps: [Gaps],
) {
  require are_all_prices(machines, hours, prices), weigh_exposure(machines, hours, prices, gaps)
  claim stand_for(machines, hours, prices, gaps)

  prove every schedule: List<Lineup> {
    if schedule.size == hours.size and is_lawful(machines, prices, schedule) {
      can_follow(machines, hours, schedule)
        and if schedules.is_cheapest(machines, prices, gaps, schedule) {
          gives_best_plan(machines, hours, schedule)
        }
    }
  } by {
    if schedules.is_cheapest(machines, prices, gaps, schedule) {
      cheapest_gives_best_plan(machines, hours, prices, gaps, schedule)
    }
  }
}
