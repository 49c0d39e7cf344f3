// Plans that keep the rules and may still surprise a caller. README.md or NOTES.md warns of each.

import ./helpers { asking, carried_on, expect_totals, running, running_counts, stopped }
import ../chiller { plan }
import ../src/efficiency { Row }
import ../src/hourly { Hour }
import ../src/machine { Machine }
import ../src/problem { describe }
import ../src/samples { one_row }

test "one hour outside the tables costs cooling in the hours around it" {
  row = running.rows[0]
  machine = Machine { ..running, rows: [row, Row { ..row, outdoor: 400 }], min_run_hours: 4 }
  var hours = List.filled(8, Hour { demand_kw: 1600, outdoor: 390 })
  hours[2].outdoor = 401

  planned = plan([machine, machine], hours)
  expect_totals(planned, 1_080_000, start_cost_wh: 10_000, shortfall_kwh: 4000)
  expect planned.hours.map(hour => hour.shortfall_kw) == [600, 600, 1600, 600, 600, 0, 0, 0]
}

test "a start near a plan's end gets the next plan refused, if the demand falls" {
  machine = Machine { ..stopped, min_run_hours: 4 }
  planned = plan([machine], asking(:not_asked, [900]))
  expect_totals(planned, 110_000, start_cost_wh: 5000)

  next = carried_on([machine], planned, 1)
  var complaint = ""
  _ = plan(next, asking(:not_asked, [100])) catch problem { complaint = describe(problem) }
  expect complaint == "machine 0 can't finish its minimum run: in hour 0, the demand is too low"
}

test "hours of cooling are given up now, to gain one kilowatt-hour later" {
  machine = Machine { ..running, min_rest_hours: 4 }
  late = plan([machine], asking(:not_asked, [900, 900, 900, 100, 1000, 1000, 701]))
  expect running_counts(late) == [0, 0, 0, 0, 1, 1, 1]
  expect late.is_optimal and late.shortfall_kwh == 2800

  early = plan([machine], asking(:not_asked, [900, 900, 900, 100, 1000, 1000, 699]))
  expect running_counts(early) == [1, 1, 1, 0, 0, 0, 0]
  expect early.is_optimal and early.shortfall_kwh == 2799
}

test "a machine on standby protects an hour whose demand is too low for it to run" {
  oversized = Machine { ..stopped, rows: one_row([(600, 80_000), (2000, 240_000)]) }
  hours = asking(:standby, [300])
  planned = plan([running, oversized], hours)
  expect_totals(planned, 50_000)
  hour = planned.hours[0]
  expect hour.assignments.map(each => each.power_w) == [50_000, 0]
  expect hour.is_protected and hour.reserve_kw == 700

  after_loss = plan([oversized], hours)
  expect after_loss.is_optimal and after_loss.shortfall_kwh == 300
}
