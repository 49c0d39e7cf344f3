// Follows README.md's advice on how many hours to pass beyond those that a job will use.

import ./helpers { asking, carried_on, efficient, running }
import ../chiller { plan }
import ../src/hourly { Hour }
import ../src/machine { Machine }
import ../src/samples { period }

fn advised_extra_hours(machines: [Machine]) -> Size {
  machines.map(machine => machine.min_run_hours + machine.min_rest_hours).max() else 0
}

// Which machines ran in hour 0, and the shortfall of all the hours.
data TwoParts { ran_first: List<Bool>, shortfall_kwh: Int }

// Plans hour 0 with some extra hours, and then plans on from hour 1.
fn plan_in_two_parts(machines: [Machine], hours: [Hour], extra_hours: Size) -> TwoParts {
  first = plan(machines, hours.first_items(1 + extra_hours))
  carried = carried_on(machines, first, 1)
  TwoParts {
    ran_first: carried.map(machine => machine.is_running),
    shortfall_kwh: first.hours[0].shortfall_kw + plan(carried, hours[1..]).shortfall_kwh,
  }
}

test "the extra hours show that a start would leave a machine resting at the peak" {
  serviced = Machine {
    ..efficient,
    min_run_hours: 4,
    min_rest_hours: 4,
    maintenance: [period(4, 5)],
  }

  machines = [running, serviced]
  hours = asking(:not_asked, [800, 800, 800, 800, 800, 1500, 1500, 1500, 1500])
  expect plan_in_two_parts(machines, hours, 4)
    == TwoParts { ran_first: [false, true], shortfall_kwh: 1500 }
  expect plan_in_two_parts(machines, hours, advised_extra_hours(machines))
    == TwoParts { ran_first: [true, false], shortfall_kwh: 0 }
}

// A start commits a machine to its run, and a forced stop then to its rest.
test "the extra hours reach the end of any run and rest that one machine's start commits it to" {
  (min_run_hours, min_rest_hours) = (each(1..7), each(1..7))
  serviced_at = each(1..13)
  peak_at = serviced_at + each(1..4)
  maintenance = [period(serviced_at, serviced_at + 1)]
  free = Machine { ..running, min_rest_hours: 0 }
  machines = [free, Machine { ..efficient, min_run_hours, min_rest_hours, maintenance }]
  hours = asking(:not_asked, List.filled_by(20, at => if at < peak_at { 800 } else { 1500 }))
  expect plan_in_two_parts(machines, hours, advised_extra_hours(machines)).shortfall_kwh
    == plan(machines, hours).shortfall_kwh
}

// The efficient machine has to run through the other's rest, and only then can begin its own.
test "the extra hours are no guarantee where one machine's rest follows another's" {
  machines = [running, Machine { ..efficient, maintenance: [period(3, 4)] }]
  hours = asking(:not_asked, [800, 800, 800, 800, 800, 1500])
  expect plan(machines, hours).shortfall_kwh == 0
  expect plan_in_two_parts(machines, hours, advised_extra_hours(machines))
    == TwoParts { ran_first: [false, true], shortfall_kwh: 500 }
}
