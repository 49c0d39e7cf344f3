// Lemmas on schedules.

part of schedules

pub proof fn members_before(
  machines: [Machine],
  prices: [List<Cost?>],
  schedule: [Lineup],
  at: Int,
) {
  require are_searchable(machines, prices),
    is_all_priced(prices, schedule),
    0 <= at <= schedule.size
  claim 0 <= lineup_before(machines, schedule, at) < 1 << machines.size
  claim every m, machine in machines {
    is_in(lineup_before(machines, schedule, at), m) == ran_before(machine, m, schedule, at)
  }

  lineups.members_of(machines.map(machine => machine.is_running))
}

pub proof fn members_available(machines: [Machine], schedule: [Lineup], at: Int) {
  require machines.size <= max_machines
  claim 0 <= available_in(machines, schedule, at) < 1 << machines.size
  claim every m, machine in machines {
    is_in(available_in(machines, schedule, at), m) == is_available(machine, m, schedule, at)
  }

  lineups.members_of(
    range_list(0, machines.size).map(m => is_available(machines[m], m, schedule, at))
  )
}

// What comes later changes nothing before it.
pub proof fn past_is_fixed(
  machines: [Machine],
  prices: [List<Cost?>],
  gaps: [Gaps],
  schedule: [Lineup],
  next: Lineup,
  at: Int,
) {
  require machines.size <= max_machines, 0 <= at <= schedule.size
  decreases at

  spec longer = schedule + [next]
  claim weight_before(machines, prices, gaps, longer, at)
    == weight_before(machines, prices, gaps, schedule, at)
  claim every m, machine in machines {
    hours_held(machine, m, longer, at) == hours_held(machine, m, schedule, at)
      and ran_before(machine, m, longer, at) == ran_before(machine, m, schedule, at)
  }

  if at > 0 {
    past_is_fixed(machines, prices, gaps, schedule, next, at - 1)
    members_available(machines, longer, at - 1)
    members_available(machines, schedule, at - 1)
    lineups.same_members(
      available_in(machines, longer, at - 1),
      available_in(machines, schedule, at - 1),
      machines.size,
    )
  }
}

// A lawful schedule leaves a machine as it is for as long as it's held.
pub proof fn hold_is_kept(machines: [Machine], schedule: [Lineup], m: Int, at: Int, hour: Int) {
  require every each in 0..schedule.size { has_lawful_switches(machines, schedule, each) }
  require 0 <= m < machines.size, 0 <= at <= hour <= schedule.size
  require hour <= at + hours_held(machines[m], m, schedule, at)
  decreases hour - at
  claim ran_before(machines[m], m, schedule, hour) == ran_before(machines[m], m, schedule, at)
  claim hours_held(machines[m], m, schedule, hour)
    == at + hours_held(machines[m], m, schedule, at) - hour

  if hour > at { hold_is_kept(machines, schedule, m, at, hour - 1) }
}

pub proof fn hold_is_within_minimum(machine: Machine, m: Int, schedule: [Lineup], at: Int) {
  require 0 <= at <= schedule.size
  decreases at
  claim hours_held(machine, m, schedule, at)
    <= minimum_hours(machine, ran_before(machine, m, schedule, at))

  if at > 0 { hold_is_within_minimum(machine, m, schedule, at - 1) }
}
