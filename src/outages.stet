// An hour in which a machine can't run takes it out of other hours too. One that's running has to
// rest once it has stopped, and one that's stopped needs time for a whole run before that hour.

part proofs/outages

import ./cost { Cost }
import ./lineups { Lineup, is_in, is_part_of, only }
import ./machine { Machine }
import ./rules { has_time_to_run }
import ./schedules {
  are_searchable, has_lawful_switches, hours_held, is_available, is_lawful, is_priced, is_whole,
  ran_before,
}
import ./units { Hours }

// The hours from `from` up to, but not including, `until`, counted from some given hour.
pub data Outage {
  from: Hours = 0,
  until: Hours = 0,
  // A machine is still on standby if only a later hour's weather or demand keeps it from starting.
  may_be_on_standby: Bool = false,
}

// Returns hours in which machine m is sure to be stopped, given whether it's running as hour number
// `at` begins. They're counted from that hour.
pub fn find_outage(
  machines: [Machine],
  prices: [List<Cost?>],
  m: Size,
  at: Size,
  is_running: Bool,
) -> Outage {
  proved require are_searchable(machines, prices), m < machines.size, at <= prices.size
  claim never panics
  claim at + result.until <= prices.size
  claim is_forced(machines, prices, m, at, is_running, result)

  machine = machines[m]
  minimum = if is_running { machine.min_rest_hours } else { machine.min_run_hours }
  reach = min(minimum, prices.size - at)
  blocked = prices[at..at + reach].find_where(hour => hour[only(m)] is none)
  outage = if machine.is_spare_only and not is_running {
    // It has no price in any hour, so its prices don't show when it leaves standby.
    Outage { until: hours_due(machine, at, reach) }
  } else if blocked is some(ahead) {
    if is_running {
      Outage { from: ahead, until: reach }
    } else {
      Outage { until: ahead, may_be_on_standby: not is_due(machine, at, ahead) }
    }
  } else if not is_running and is_due(machine, at, reach) {
    Outage { until: reach }  // Its maintenance comes just after the plan's end.
  } else {
    Outage {}
  }

  proof cause_forces_outage(machines, prices, m, at, is_running, outage)
  outage
}

// Whether a machine is too near its maintenance to start in any of these hours, from number `at`
// on.
fn is_due(machine: Machine, at: Size, hours: Hours) -> Bool {
  proved require at <= 1 << 48
  claim never panics
  claim result == every hour in at..at + hours { not has_time_to_run(machine, hour) }

  every hour in at..at + hours { not machine.has_time_to_run(hour) }
}

// Returns how many of these hours pass before a machine has time to run.
fn hours_due(machine: Machine, at: Size, hours: Hours) -> Hours {
  proved require at <= 1 << 48
  claim never panics
  claim result <= hours and every hour in at..at + result { not has_time_to_run(machine, hour) }

  for ahead in 0..hours {
    if machine.has_time_to_run(at + ahead) { return ahead }
  }

  hours
}
