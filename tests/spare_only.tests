// Plans for plants that have machines marked spare only.

import ./helpers {
  asking, efficient, expect_totals, half_size, running, running_counts, statuses, steady, stopped,
}
import ../chiller { Plan, plan }
import ../src/machine { Machine }
import ../src/samples { period }

const spare_only = Machine { ..stopped, is_spare_only: true }

const efficient_spare_only = Machine { ..efficient, is_spare_only: true }

fn loads(planned: Plan, machine: Size) -> List<Int> {
  planned.hours.map(hour => hour.assignments[machine].load_kw)
}

test "a spare-only machine isn't started to save power, and counts in the reserve" {
  planned = plan([running, efficient_spare_only], asking(:not_asked, steady))
  expect_totals(planned, 400_000)
  expect loads(planned, 0) == [800, 800, 800, 800]
  expect statuses(planned, 1) == [:standby, :standby, :standby, :standby]
  expect planned.hours.all(hour => hour.reserve_kw == 200) and planned.protected_hours == 4

  unmarked = plan([running, efficient], asking(:not_asked, steady))
  expect_totals(unmarked, 200_000, start_cost_wh: 5000)
  expect unmarked.hours[0].assignments[1].is_starting
}

test "a running spare-only machine is stopped straight away, even though its rest leaves exposure" {
  planned =
    plan([stopped, Machine { ..efficient_spare_only, is_running: true }], asking(:standby, steady))
  expect_totals(planned, 400_000, start_cost_wh: 5000, exposure_kwh: 2400)
  expect planned.hours[0].assignments[0].is_starting
  expect statuses(planned, 1) == [:resting, :resting, :resting, :standby]
  expect planned.hours.map(hour => hour.exposure_kw) == [800, 800, 800, 0]
  expect planned.hours.map(hour => hour.is_protected) == [false, false, false, true]
}

test "no machine is kept running for protection that a spare-only one gives" {
  planned = plan([running, running, spare_only], asking(:standby, steady))
  expect_totals(planned, 400_000)
  expect running_counts(planned) == [1, 1, 1, 1] and planned.protected_hours == 4

  serviced = Machine { ..stopped, maintenance: [period(0, 4)] }
  without = plan([running, running, serviced], asking(:standby, steady))
  expect_totals(without, 480_000)
  expect running_counts(without) == [2, 2, 2, 2]
}

test "a spare-only machine isn't started to meet the demand" {
  planned = plan([running, spare_only, spare_only], asking(:standby, [1500]))
  expect_totals(planned, 120_000, shortfall_kwh: 500, exposure_kwh: 500)
  hour = planned.hours[0]
  expect hour.assignments.map(each => (each.status, each.load_kw))
    == [(:running, 1000), (:standby, 0), (:standby, 0)]
  expect hour.reserve_kw == 500 and not hour.is_protected
}

test "a spare-only machine isn't started for the running level, and doesn't count at it" {
  planned = plan([running, spare_only, half_size], asking(:running, [800]))
  expect_totals(planned, 120_000, start_cost_wh: 5000, exposure_kwh: 300)
  hour = planned.hours[0]
  expect hour.assignments.map(each => each.load_kw) == [700, 0, 100]
  expect (hour.running_reserve_kw, hour.reserve_kw) == (-300, 700) and hour.is_protected
}

test "a spare-only machine has the statuses of any stopped machine around its maintenance" {
  serviced = Machine { ..spare_only, min_run_hours: 2, maintenance: [period(2, 3)] }
  planned = plan([running, serviced], asking(:not_asked, steady))
  expect_totals(planned, 400_000)
  expect statuses(planned, 1) == [:standby, :maintenance_due, :in_maintenance, :standby]
  expect planned.hours.map(hour => hour.reserve_kw) == [200, -800, -800, 200]
}

test "nothing runs if every machine is spare only" {
  planned = plan([spare_only, spare_only], asking(:not_asked, [500, 0]))
  expect_totals(planned, 0, shortfall_kwh: 500)
  expect running_counts(planned) == [0, 0]
  expect planned.hours.map(hour => (hour.shortfall_kw, hour.reserve_kw, hour.is_protected))
    == [(500, 500, false), (0, 1000, true)]
}

// This one has to run in hours 0 and 1.
const just_started = Machine { ..spare_only, is_running: true, min_run_hours: 3, hours_in_state: 1 }

test "a spare-only machine shares the load for its minimum run, then stops whatever the demand" {
  planned = plan([running, just_started], asking(:not_asked, [1500, 1900, 1500]))
  expect_totals(planned, 190_000 + 230_000 + 120_000, shortfall_kwh: 500)
  expect statuses(planned, 1) == [:running, :running, :resting]
  expect loads(planned, 1) == [750, 950, 0]
}

test "a spare-only machine may carry the whole demand until its minimum run is over" {
  worn = Machine { ..efficient_spare_only, is_running: true, min_run_hours: 4, hours_in_state: 1 }
  planned = plan([running, worn], asking(:not_asked, List.filled(5, 800)))
  expect_totals(planned, 350_000, start_cost_wh: 5000)
  expect loads(planned, 0) == [0, 0, 0, 800, 800] and loads(planned, 1) == [800, 800, 800, 0, 0]
}

test "a spare-only machine stops straight away if its minimum run has just ended" {
  hours = each(0, 1, 3)
  finished = Machine { ..just_started, min_run_hours: hours, hours_in_state: hours }
  expect statuses(plan([finished], asking(:not_asked, [800])), 0) == [:resting]
}

test "a spare-only machine that can't finish its minimum run fails the call" {
  expect plan([just_started], asking(:not_asked, [800, 100])) fails :unfinished_run(_)
}

// The third machine is on standby in hour 0 alone. One that stopped then would rest until hour 3.
test "even the narrowest search sees that maintenance will take a machine off standby" {
  serviced = Machine {
    ..stopped,
    min_run_hours: 4,
    maintenance: [period(4, 5)],
    is_spare_only: each(false, true),
  }

  hours = asking(:standby, steady + List.filled(each(0, 2), 800))
  expect plan([running, running, serviced], hours, 1).exposure_kwh == 0
}
