// Why the cheapest schedule gives the best plan. Any plan that the rules allow has a lawful
// schedule, and costs at least as much as that. Ours costs no more than its schedule.

part of plans

spec fn schedule_of(planned: [HourPlan]) -> [Lineup] {
  planned.map(hour => lineup_of(running_in(hour)))
}

spec fn follows(machines: [Machine], schedule: [Lineup], planned: [HourPlan]) -> Bool {
  schedule.size == planned.size and every at, hour in planned {
    0 <= schedule[at] < 1 << machines.size
      and running_in(hour) == as_list(schedule[at], machines.size)
  }
}

spec fn hour_weight(hour: HourPlan) -> Int {
  opaque

  weight_of(
    hour.shortfall_kw,
    hour.exposure_kw,
    hour.power_w + hour.assignments.sum(each => each.start_cost_wh),
    hour.assignments.count(each => each.is_starting),
  )
}

pub proof fn lawful_is_allowed(machines: [Machine], hours: [Hour], planned: [HourPlan]) {
  require planned.size == hours.size,
    every at, hour in hours { rules.is_lawful_hour(machines, at, hour, planned[at]) }
  require every m, machine in machines {
    rules.has_lawful_steps(machine, m, planned)
      and rules.respects_minimum_times(machine, m, planned)
  }

  claim is_allowed(machines, hours, planned) and rules.states_its_exposure(machines, hours, planned)
}

proof fn same_runs(machines: [Machine], schedule: [Lineup], planned: [HourPlan], m: Int, at: Int) {
  require follows(machines, schedule, planned), 0 <= m < machines.size, 0 <= at <= planned.size
  claim rules.ran_before(machines[m], m, planned, at)
    == schedules.ran_before(machines[m], m, schedule, at)
}

// A hold comes from a switch in the plan, or from the last one before it.
proof fn hold_has_a_cause(machine: Machine, m: Int, schedule: [Lineup], at: Int) {
  require 0 <= at <= schedule.size, hours_held(machine, m, schedule, at) > 0
  decreases at

  spec since = at
    + hours_held(machine, m, schedule, at)
    - minimum_hours(machine, schedules.ran_before(machine, m, schedule, at))
  claim since == -machine.hours_in_state
    or (0 <= since < at
      and schedules.ran_before(machine, m, schedule, since)
        != schedules.ran_before(machine, m, schedule, since + 1))

  if at > 0
      and schedules.ran_before(machine, m, schedule, at)
        == schedules.ran_before(machine, m, schedule, at - 1) {
    hold_has_a_cause(machine, m, schedule, at - 1)
  }
}

proof fn allowed_switch(
  machines: [Machine],
  schedule: [Lineup],
  planned: [HourPlan],
  m: Int,
  at: Int,
) {
  require follows(machines, schedule, planned), 0 <= m < machines.size, 0 <= at < planned.size
  require every hour in planned { hour.assignments.size == machines.size }

  spec machine = machines[m]

  require rules.respects_minimum_times(machine, m, planned), rules.switches(machine, m, planned, at)

  claim hours_held(machine, m, schedule, at) == 0

  if hours_held(machine, m, schedule, at) > 0 {
    hold_has_a_cause(machine, m, schedule, at)
    same_runs(machines, schedule, planned, m, at)
  }
}

spec fn loads_in(hour: HourPlan) -> [Kilowatts] { hour.assignments.map(each => each.load_kw) }

proof fn allowed_hour_can_run(machines: [Machine], at: Int, hour: Hour, planned: HourPlan) {
  require machines.size <= lineups.max_machines, is_allowed_hour(machines, at, hour, planned)
  claim can_carry(machines, hour, running_in(planned), loads_in(planned))
    and can_run(machines, at, hour, running_in(planned))
  claim planned.shortfall_kw == hour.demand_kw - loads_in(planned).sum()
  claim planned.power_w
    == rules.powers_w(machines, hour, running_in(planned), loads_in(planned)).sum()

  prove planned.assignments.map(each => Int(each.power_w))
    == rules.powers_w(machines, hour, running_in(planned), loads_in(planned))
  prove can_carry(machines, hour, running_in(planned), loads_in(planned))
}

proof fn allowed_has_schedule(machines: [Machine], hours: [Hour], planned: [HourPlan]) {
  require machines.size <= lineups.max_machines, is_allowed(machines, hours, planned)

  spec schedule = schedule_of(planned)
  claim follows(machines, schedule, planned) and can_follow(machines, hours, schedule)

  prove every at, hour in planned {
    0 <= schedule[at] < 1 << machines.size
      and running_in(hour) == as_list(schedule[at], machines.size)
      and can_run(machines, at, hours[at], running_in(hour))
  } by {
    lineups.members_of(running_in(hour))
    allowed_hour_can_run(machines, at, hours[at], hour)
  }

  prove every at in 0..planned.size {
    every m, machine in machines {
      if is_in(schedule[at], m) != schedules.ran_before(machine, m, schedule, at) {
        hours_held(machine, m, schedule, at) == 0
          and if is_in(schedule[at], m) { rules.has_time_to_run(machine, at) }
      }
    }
  } by {
    allowed_switch(machines, schedule, planned, m, at)
  }
}

proof fn followed_has_no_problem(machines: [Machine], hours: [Hour], schedule: [Lineup]) {
  require rules.are_well_formed(machines), can_follow(machines, hours, schedule)
  claim rules.has_no_problem(machines, hours)

  prove every at, hour in hours { can_run(machines, at, hour, must_run(machines, at)) } by {
    prove every m, is_held in must_run(machines, at) {
      if is_held { is_in(schedule[at], m) }
    } by {
      schedules.hold_is_kept(machines, schedule, m, 0, at + 1)
    }

    fewer_can_run(machines, at, hour, as_list(schedule[at], machines.size), must_run(machines, at))
  }
}

pub proof fn problems_allow_no_plan(machines: [Machine], hours: [Hour]) {
  claim every other: List<HourPlan> {
    if rules.are_well_formed(machines) and is_allowed(machines, hours, other) {
      rules.has_no_problem(machines, hours)
    }
  } by {
    allowed_has_schedule(machines, hours, other)
    followed_has_no_problem(machines, hours, schedule_of(other))
  }
}

proof fn starts_add_up(
  machines: [Machine],
  before: Lineup,
  after: Lineup,
  parts: [Assignment],
  count: Int,
) {
  require parts.size == machines.size, 0 <= count <= parts.size
  require every m, each in parts {
    each.is_starting == (is_in(after, m) and not is_in(before, m))
      and rules.pays_for_its_start(machines[m], each)
  }

  decreases count
  claim starts_weight(machines, before, after, count) == weight_of(
    0,
    0,
    parts[..count].sum(each => each.start_cost_wh),
    parts[..count].count(each => each.is_starting),
  )

  if count > 0 { starts_add_up(machines, before, after, parts, count - 1) }
}

proof fn price_is_lowest(
  machines: [Machine],
  at: Int,
  hour: Hour,
  planned: HourPlan,
  price: Cost?,
) {
  require machines.size <= lineups.max_machines, is_allowed_hour(machines, at, hour, planned)
  require is_price(machines, at, hour, running_in(planned), price)

  spec figures = (Int(planned.shortfall_kw), planned.power_w)
  claim price is some(cost)
    and cost.starts == 0
    and (cost.shortfall_kwh, cost.energy_wh) <= figures
    and if rules.has_best_loads(machines, hour, planned) {
      (cost.shortfall_kwh, cost.energy_wh) == figures
    }

  allowed_hour_can_run(machines, at, hour, planned)
}

spec fn have_best_loads(machines: [Machine], hours: [Hour], planned: [HourPlan]) -> Bool {
  planned.size == hours.size
    and every at, hour in hours { rules.has_best_loads(machines, hour, planned[at]) }
}

// The most by which a plan could understate its hours' weight, by hiding their exposure.
spec fn hidden_weight(is_stated: Bool, hour_count: Int) -> Int {
  if is_stated { 0 } else { weight_of(0, 2_000_000 * hour_count, 0, 0) }
}

proof fn hour_costs_its_price(
  machines: [Machine],
  hours: [Hour],
  prices: [List<Cost?>],
  gaps: [Gaps],
  schedule: [Lineup],
  planned: [HourPlan],
  at: Int,
) {
  require are_all_prices(machines, hours, prices),
    weigh_exposure(machines, hours, prices, gaps),
    is_allowed(machines, hours, planned),
    follows(machines, schedule, planned),
    0 <= at < hours.size

  spec weight = starts_weight(
    machines,
    lineup_before(machines, schedule, at),
    schedule[at],
    machines.size,
  ) + price_weight(prices, gaps, at, schedule[at], available_in(machines, schedule, at))
  spec is_stated = rules.states_its_exposure(machines, hours, planned)
  claim is_priced(prices, at, schedule[at])
    and weight <= hour_weight(planned[at]) + hidden_weight(is_stated, 1)
  claim if is_stated and have_best_loads(machines, hours, planned) {
    weight == hour_weight(planned[at])
  }

  parts = planned[at].assignments
  before = lineup_before(machines, schedule, at)
  price_is_lowest(machines, at, hours[at], planned[at], prices[at][schedule[at]])
  lineups.members_of(machines.map(machine => machine.is_running))
  prove every m, each in parts {
    each.is_starting == (is_in(schedule[at], m) and not is_in(before, m))
  } by {
    same_runs(machines, schedule, planned, m, at)
    same_runs(machines, schedule, planned, m, at + 1)
  }

  starts_add_up(machines, before, schedule[at], parts, parts.size)
  price = prices[at][schedule[at]] else return
  prove gaps.size == hours.size <= 1 << 48 and have_exposure(machines, at, hours[at], prices[at])
  if is_stated and price.shortfall_kwh == planned[at].shortfall_kw {
    exposure_is_priced(machines, hours, prices, gaps, schedule, planned, at, price)
  }
}

proof fn plan_costs_its_schedule(
  machines: [Machine],
  hours: [Hour],
  prices: [List<Cost?>],
  gaps: [Gaps],
  schedule: [Lineup],
  planned: [HourPlan],
  at: Int,
) {
  require are_all_prices(machines, hours, prices),
    weigh_exposure(machines, hours, prices, gaps),
    is_allowed(machines, hours, planned),
    follows(machines, schedule, planned),
    0 <= at <= hours.size
  decreases at

  spec weight = planned[..at].sum(hour => hour_weight(hour))
  spec is_stated = rules.states_its_exposure(machines, hours, planned)
  claim every done in 0..at { is_priced(prices, done, schedule[done]) }
  claim weight_before(machines, prices, gaps, schedule, at) <= weight + hidden_weight(is_stated, at)
  claim if is_stated and have_best_loads(machines, hours, planned) {
    weight_before(machines, prices, gaps, schedule, at) == weight
  }

  if at > 0 {
    plan_costs_its_schedule(machines, hours, prices, gaps, schedule, planned, at - 1)
    hour_costs_its_price(machines, hours, prices, gaps, schedule, planned, at - 1)
  }
}

spec fn is_in_range(hour: HourPlan) -> Bool {
  hour.assignments.size <= lineups.max_machines and hour.power_w >= 0
}

// A plan's weight is that of its totals, which are too small to carry into each other.
proof fn weights_add_up(planned: [HourPlan]) {
  require every hour in planned { is_in_range(hour) }

  spec cost = cost_of(planned)
  claim planned.sum(hour => hour_weight(hour)) == weight_of(cost.0, cost.1, cost.2, cost.3)
  claim 0 <= cost.1 <= 1_000_000 * planned.size and cost.2 >= 0 and 0 <= cost.3 <= 8 * planned.size
  claim if every hour in planned { hour.power_w <= 8_000_000_000 } {
    cost.2 <= 16_000_000_000 * planned.size
  }

  last = planned.last() else return
  weights_add_up(planned[..planned.size - 1])
  prove 0
    <= last.assignments.sum(each => each.start_cost_wh)
    <= last.assignments.size * 1_000_000_000
}

proof fn allowed_is_in_range(machines: [Machine], hours: [Hour], planned: [HourPlan]) {
  require machines.size <= lineups.max_machines, is_allowed(machines, hours, planned)
  claim every at, hour in planned { is_in_range(hour) and hour.power_w <= 8_000_000_000 } by {
    prove is_allowed_hour(machines, at, hours[at], hour)
  }
}

proof fn cheapest_is_best(
  machines: [Machine],
  hours: [Hour],
  prices: [List<Cost?>],
  gaps: [Gaps],
  schedule: [Lineup],
  planned: [HourPlan],
) {
  require hours.size <= 1 << 48,
    are_all_prices(machines, hours, prices),
    weigh_exposure(machines, hours, prices, gaps),
    schedules.is_cheapest(machines, prices, gaps, schedule)
  require is_plan_of(machines, hours, schedule, planned)
  claim rules.is_best(machines, hours, planned)

  plan_costs_its_schedule(machines, hours, prices, gaps, schedule, planned, hours.size)
  weights_add_up(planned)
  prove planned[..hours.size] == planned
  prove every other: List<HourPlan> {
    if is_allowed(machines, hours, other) {
      cost_of(planned).0 <= cost_of(other).0
        and if rules.states_its_exposure(machines, hours, other) {
          cost_of(planned) <= cost_of(other)
        }
    }
  } by {
    rival = schedule_of(other)
    allowed_has_schedule(machines, hours, other)
    plan_costs_its_schedule(machines, hours, prices, gaps, rival, other, hours.size)
    allowed_is_in_range(machines, hours, other)
    weights_add_up(other)
    prove other[..hours.size] == other
    prove is_lawful(machines, prices, rival)
  }
}

// Whether a plan runs these lineups at their best loads, and gives their true figures.
pub spec fn is_plan_of(
  machines: [Machine],
  hours: [Hour],
  schedule: [Lineup],
  planned: [HourPlan],
) -> Bool {
  opaque

  is_allowed(machines, hours, planned)
    and follows(machines, schedule, planned)
    and rules.states_its_exposure(machines, hours, planned)
    and have_best_loads(machines, hours, planned)
}

pub spec fn gives_best_plan(machines: [Machine], hours: [Hour], schedule: [Lineup]) -> Bool {
  opaque

  every planned: List<HourPlan> {
    if is_plan_of(machines, hours, schedule, planned) { rules.is_best(machines, hours, planned) }
  }
}

pub proof fn cheapest_gives_best_plan(
  machines: [Machine],
  hours: [Hour],
  prices: [List<Cost?>],
  gaps: [Gaps],
  schedule: [Lineup],
) {
  require hours.size <= 1 << 48, are_all_prices(machines, hours, prices)
  require weigh_exposure(machines, hours, prices, gaps)
  require schedules.is_cheapest(machines, prices, gaps, schedule)
  claim gives_best_plan(machines, hours, schedule)

  prove every planned: List<HourPlan> {
    if is_plan_of(machines, hours, schedule, planned) { rules.is_best(machines, hours, planned) }
  } by {
    cheapest_is_best(machines, hours, prices, gaps, schedule, planned)
  }
}
