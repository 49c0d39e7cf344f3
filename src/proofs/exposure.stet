// Why the exposure that the search counts for a schedule is the exposure that its plan has.

part of plans

proof fn hold_is_what_is_left(
  machines: [Machine],
  schedule: [Lineup],
  planned: [HourPlan],
  m: Int,
  at: Int,
) {
  require follows(machines, schedule, planned), 0 <= m < machines.size, 0 <= at <= planned.size

  spec machine = machines[m]

  require rules.has_lawful_steps(machine, m, planned)
  decreases at

  spec minimum = minimum_hours(machine, rules.ran_before(machine, m, planned, at))
  claim hours_held(machine, m, schedule, at)
    == max(minimum - rules.hours_before(machine, m, planned, at), 0)

  if at > 0 { hold_is_what_is_left(machines, schedule, planned, m, at - 1) }
}

proof fn available_is_counted(
  machines: [Machine],
  schedule: [Lineup],
  planned: [HourPlan],
  m: Int,
  at: Int,
  hour: Hour,
) {
  require follows(machines, schedule, planned), 0 <= m < machines.size, 0 <= at < planned.size
  require rules.has_lawful_steps(machines[m], m, planned)
  require is_allowed_hour(machines, at, hour, planned[at])

  spec part = planned[at].assignments[m]

  require rules.has_true_status(machines[m], at, hour, part),
    rules.counts_its_capacity(machines[m], hour, part)

  claim (part.status is :running) == is_in(schedule[at], m)
  claim if is_in(schedule[at], m) { schedules.is_available(machines[m], m, schedule, at) }
  claim if schedules.is_available(machines[m], m, schedule, at) {
    rules.is_plant_capacity(machines[m], at, hour, part.available_kw)
  } else {
    part.available_kw == 0
  }

  hold_is_what_is_left(machines, schedule, planned, m, at)
}

proof fn exposure_is_a_gap(
  machines: [Machine],
  hours: [Hour],
  schedule: [Lineup],
  planned: [HourPlan],
  at: Size,
) {
  require rules.are_well_formed(machines), follows(machines, schedule, planned)
  require at < hours.size == planned.size, is_allowed_hour(machines, at, hours[at], planned[at])
  require rules.states_its_exposure(machines, hours, planned),
    hours[at].protection is not :not_asked

  spec hour = hours[at]
  spec set = if hour.protection is :running {
    schedule[at]
  } else {
    available_in(machines, schedule, at)
  }

  claim planned[at].exposure_kw == max(gap_kw(machines, at, hour, set), planned[at].shortfall_kw)

  counted = rules.counted_capacities(hour, planned[at])
  schedules.members_available(machines, schedule, at)
  prove every m, machine in machines {
    if is_in(set, m) {
      rules.is_plant_capacity(machine, at, hour, counted[m])
    } else {
      counted[m] == 0
    }
  } by {
    available_is_counted(machines, schedule, planned, m, at, hour)
  }

  protection.gap_is_counted(machines, at, hour, set, counted)
}

proof fn exposure_is_priced(
  machines: [Machine],
  hours: [Hour],
  prices: [List<Cost?>],
  gaps: [Gaps],
  schedule: [Lineup],
  planned: [HourPlan],
  at: Size,
  price: Cost,
) {
  require weigh_exposure(machines, hours, prices, gaps), follows(machines, schedule, planned)
  require at < hours.size, hours.size == planned.size == prices.size == gaps.size
  require is_allowed_hour(machines, at, hours[at], planned[at])
  require rules.states_its_exposure(machines, hours, planned)
  require prices[at].size == 1 << machines.size, prices[at][schedule[at]] == price
  require price.shortfall_kwh == planned[at].shortfall_kw

  spec available = available_in(machines, schedule, at)
  claim planned[at].exposure_kw
    == price.exposure_kwh + added_kw(gaps[at], available, price.shortfall_kwh)

  if hours[at].protection is :not_asked { return }

  exposure_is_a_gap(machines, hours, schedule, planned, at)
  if hours[at].protection is :standby {
    all = (1 << machines.size) - 1
    schedules.members_available(machines, schedule, at)
    prove is_part_of(available, all, machines.size)

    // The gap with every machine is the least that any set of them has.
    prove gaps[at][all] <= gaps[at][available]
  }
}
