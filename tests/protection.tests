// Plans for requests that ask for protection.

import ./helpers { asking, expect_totals, half_size, running, running_counts, steady, stopped }
import ../chiller { plan }
import ../src/hourly { Hour }
import ../src/machine { Machine }
import ../src/samples { one_row, period }
import ../src/units { Kilowatts }

fn standby_in(hour: Size, demands: [Kilowatts]) -> List<Hour> {
  var hours = asking(:not_asked, demands)
  hours[hour].protection = :standby
  hours
}

test "a machine is started for the running level, and stopped once it isn't needed" {
  planned = plan([running, stopped, stopped], asking(:running, [800, 1500, 800]))
  expect_totals(planned, 450_000, start_cost_wh: 10_000)
  expect running_counts(planned) == [2, 3, 2]
  expect planned.hours.map(hour => hour.running_reserve_kw) == [200, 500, 200]
}

test "a demand that's too low for the running level is exposed, and still marked protected" {
  planned = plan([running, stopped], asking(:running, [300]))
  expect_totals(planned, 50_000, exposure_kwh: 300)
  hour = planned.hours[0]
  expect (hour.running_reserve_kw, hour.reserve_kw) == (-300, 700) and hour.is_protected
}

test "a plan comes as near as it can to a level that the plant can't meet" {
  serviced = Machine { ..stopped, maintenance: [period(0, 1)] }
  planned = plan([running, serviced, half_size], asking(:running, [800]))
  expect_totals(planned, 120_000, start_cost_wh: 5000, exposure_kwh: 300, plant_gap_kwh: 300)
  expect planned.hours[0].assignments.map(each => each.load_kw) == [700, 0, 100]
}

test "the totals add up hours that have a shortfall, no demand or a plant gap" {
  hours = asking(:standby, [100]) + asking(:running, [0]) + asking(:standby, [2500])
  planned = plan([stopped, stopped], hours)
  expect_totals(
    planned,
    240_000,
    start_cost_wh: 10_000,
    shortfall_kwh: 600,
    exposure_kwh: 1600,
    plant_gap_kwh: 1500,
  )
  expect planned.hours.map(hour => (hour.shortfall_kw, hour.exposure_kw, hour.plant_gap_kw))
    == [(100, 100, 0), (0, 0, 0), (500, 1500, 1500)]
  expect planned.exposed_hours == 2
}

test "a machine keeps running if its rest would leave none on standby" {
  planned = plan([running, running], asking(:standby, steady))
  expect_totals(planned, 480_000)
  expect planned.hours.all(hour => hour.assignments.map(each => each.load_kw) == [400, 400])
  expect planned.protected_hours == 4
}

test "no power is spent on protection that wasn't asked for" {
  planned = plan([running, running], asking(:not_asked, steady))
  expect_totals(planned, 400_000)
  expect running_counts(planned) == [1, 1, 1, 1]
  expect planned.hours.map(hour => hour.is_protected) == [false, false, false, true]
  expect planned.hours.all(hour => hour.running_reserve_kw == -800)
}

test "a machine stops only if it will have rested by the hour that asks for standby" {
  rested = plan([running, running], standby_in(3, steady))
  expect_totals(rested, 400_000)
  expect running_counts(rested) == [1, 1, 1, 1]

  kept_on = plan([running, running], standby_in(2, steady))
  expect_totals(kept_on, 460_000)
  expect running_counts(kept_on) == [2, 2, 2, 1]
}

test "no machine is started for the standby level" {
  planned = plan([running, stopped, stopped], asking(:standby, [800, 1500, 800]))
  expect_totals(planned, 390_000, start_cost_wh: 5000)
  expect running_counts(planned) == [1, 2, 1]
  expect planned.hours.map(hour => hour.running_reserve_kw) == [-800, -500, -800]
}

test "one kilowatt of cooling outweighs an hour's protection" {
  planned = plan([running, running], standby_in(0, [800, 300, 300, 1001]))
  expect_totals(planned, 340_100, start_cost_wh: 5000, exposure_kwh: 800)
  expect running_counts(planned) == [1, 1, 1, 2] and planned.hours[0].exposure_kw == 800
}

test "the twin that couldn't restart before its maintenance is the one that keeps running" {
  free = Machine { ..running, min_run_hours: 3, min_rest_hours: 0 }
  due = each(0, 1)
  var machines = [free, free]
  machines[due].maintenance = [period(2, 4)]

  planned = plan(machines, asking(:standby, [800]))
  expect_totals(planned, 100_000)
  hour = planned.hours[0]
  expect hour.assignments[due].load_kw == 800 and hour.assignments[1 - due].status == :standby
  expect hour.reserve_kw == 200
}

test "even the narrowest search doesn't stop a machine that a later hour needs on standby" {
  expect plan([running, running], standby_in(each(0..4), steady), 1).exposure_kwh == 0
}

// The frugal machine could run until hour 2, but would then rest until hour 8.
test "even the narrowest search stops a machine before its maintenance, to be on standby after it" {
  frugal = Machine {
    ..running,
    rows: one_row([(200, 30_000), (1000, 100_000)]),
    min_rest_hours: 6,
    maintenance: [period(2, 3)],
  }

  expect plan([frugal, stopped], standby_in(6, steady + steady), 1).exposure_kwh == 0
}
