// Why no lawful schedule runs a machine in its outage.

part of outages

pub spec fn keeps_outage(
  machine: Machine,
  schedule: [Lineup],
  m: Int,
  at: Int,
  outage: Outage,
) -> Bool {
  every hour, lineup in schedule {
    if outage.from <= hour - at < outage.until {
      not is_in(lineup, m)
        and (outage.may_be_on_standby or not is_available(machine, m, schedule, hour))
    }
  }
}

pub spec fn is_forced(
  machines: [Machine],
  prices: [List<Cost?>],
  m: Int,
  at: Int,
  is_running: Bool,
  outage: Outage,
) -> Bool {
  opaque

  0 <= m < machines.size and 0 <= at <= prices.size and every schedule: List<Lineup> {
    if is_whole(machines, prices, schedule)
        and ran_before(machines[m], m, schedule, at) == is_running {
      keeps_outage(machines[m], schedule, m, at, outage)
    }
  }
}

// Either the machine can't run in the hour at the outage's edge, or it has no time for a run.
spec fn outage_has_cause(
  machine: Machine,
  prices: [List<Cost?>],
  m: Int,
  at: Int,
  is_running: Bool,
  outage: Outage,
) -> Bool {
  0 <= m < lineups.max_machines
    and at + outage.until <= prices.size
    and if outage.from < outage.until {
      if is_running {
        outage.until <= machine.min_rest_hours and not is_priced(prices, at + outage.from, 1 << m)
      } else {
        (outage.may_be_on_standby
            and outage.until < min(machine.min_run_hours, prices.size - at)
            and not is_priced(prices, at + outage.until, 1 << m))
          or every hour in at..at + outage.until { not has_time_to_run(machine, hour) }
      }
    }
}

pub proof fn running_is_priced_alone(
  machines: [Machine],
  prices: [List<Cost?>],
  m: Int,
  at: Int,
  lineup: Lineup,
) {
  require are_searchable(machines, prices), is_priced(prices, at, lineup), 0 <= m < machines.size
  claim if is_in(lineup, m) { is_priced(prices, at, 1 << m) }

  prove if is_in(lineup, m) { is_part_of(1 << m, lineup, machines.size) }
}

// A machine that has switched since hour `at` is held until at least its minimum time after that.
proof fn switch_is_held(machine: Machine, m: Int, schedule: [Lineup], at: Int, hour: Int) {
  require 0 <= at <= hour <= schedule.size
  decreases hour - at

  spec is_running = ran_before(machine, m, schedule, hour)
  claim if is_running != ran_before(machine, m, schedule, at) {
    hour + hours_held(machine, m, schedule, hour) >= at + rules.minimum_hours(machine, is_running)
  }

  if hour > at { switch_is_held(machine, m, schedule, at, hour - 1) }
}

proof fn stays_stopped(machines: [Machine], schedule: [Lineup], m: Int, at: Int, end: Int) {
  require 0 <= m < machines.size, 0 <= at <= end <= schedule.size
  require not ran_before(machines[m], m, schedule, at)
  require every hour in at..end {
    has_lawful_switches(machines, schedule, hour) and not has_time_to_run(machines[m], hour)
  }

  decreases end - at
  claim not ran_before(machines[m], m, schedule, end)

  if end > at { stays_stopped(machines, schedule, m, at, end - 1) }
}

proof fn is_stopped_in_outage(
  machines: [Machine],
  prices: [List<Cost?>],
  schedule: [Lineup],
  m: Int,
  at: Int,
  outage: Outage,
  hour: Int,
) {
  require are_searchable(machines, prices), is_whole(machines, prices, schedule)
  require 0 <= m < machines.size, 0 <= at <= prices.size, outage.from <= hour - at < outage.until
  require outage_has_cause(
    machines[m],
    prices,
    m,
    at,
    ran_before(machines[m], m, schedule, at),
    outage,
  )
  claim not is_in(schedule[hour], m)

  (from, until) = (at + outage.from, at + outage.until)
  if ran_before(machines[m], m, schedule, at) {
    running_is_priced_alone(machines, prices, m, from, schedule[from])
    switch_is_held(machines[m], m, schedule, at, from + 1)
    schedules.hold_is_kept(machines, schedule, m, from + 1, hour + 1)
  } else if every each in at..until { not has_time_to_run(machines[m], each) } {
    stays_stopped(machines, schedule, m, at, hour + 1)
  } else if is_in(schedule[hour], m) {
    // A start since hour `at` would hold it on into the hour in which it can't run.
    switch_is_held(machines[m], m, schedule, at, hour + 1)
    schedules.hold_is_kept(machines, schedule, m, hour + 1, until + 1)
  }
}

proof fn cause_forces_outage(
  machines: [Machine],
  prices: [List<Cost?>],
  m: Int,
  at: Int,
  is_running: Bool,
  outage: Outage,
) {
  require are_searchable(machines, prices), 0 <= m < machines.size, 0 <= at <= prices.size
  require outage_has_cause(machines[m], prices, m, at, is_running, outage)
  claim is_forced(machines, prices, m, at, is_running, outage)

  prove every schedule: List<Lineup> {
    every hour, lineup in schedule {
      if is_whole(machines, prices, schedule)
          and ran_before(machines[m], m, schedule, at) == is_running
          and outage.from <= hour - at < outage.until {
        not is_in(lineup, m)
          and (outage.may_be_on_standby or not is_available(machines[m], m, schedule, hour))
      }
    }
  } by {
    is_stopped_in_outage(machines, prices, schedule, m, at, outage, hour)
  }
}
