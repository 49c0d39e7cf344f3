import ./efficiency { Row }
import ./samples { lead, mild, period, points }
import ./units { Kilowatts }

// This one has to run in hours 0 and 1.
const started = Machine { ..lead, is_running: true, min_run_hours: 3, hours_in_state: 1 }

fn complaint(machines: [Machine], demands: [Kilowatts]) -> Text? {
  describe(try find_problem(machines, mild(demands)))
}

test "eight machines are the most" {
  expect complaint(List.filled(8, lead), []) is none
  expect complaint(List.filled(9, lead), []) == "there are more than 8 machines"
}

test "a flaw is reported with its machine" {
  expect complaint([lead, Machine { ..lead, rows: lead.rows.reversed() }], [])
    == "machine 1: row 1 isn't warmer than the one before it"
  expect complaint([Machine { ..lead, maintenance: [period(22, 6)] }], [])
    == "machine 0: maintenance period 0 ends before it begins"
  expect complaint([Machine { ..lead, rows: [] }], []) == "machine 0: its table has no rows"
  expect complaint([Machine { ..lead, rows: [Row { outdoor: 0, points: [] }] }], [])
    == "machine 0: row 0 has no points"

  backward = Row { outdoor: 0, points: points([(500, 9000), (400, 8000)]) }
  expect complaint([Machine { ..lead, rows: [backward] }], [])
    == "machine 0: the loads in row 0 don't rise"
}

test "a run that can't be finished is reported with its hour and its obstacle" {
  expect complaint([lead, Machine { ..started, maintenance: [period(1, 5)] }], [500, 500])
    == "machine 1 can't finish its minimum run: in hour 1, it's in maintenance"
  expect complaint([Machine { ..started, rows: lead.rows[1..] }], [500])
    == "machine 0 can't finish its minimum run: in hour 0, its table has no data for the temperature"
  expect complaint([started, started], [400, 399])
    == "machine 1 can't finish its minimum run: in hour 1, the demand is too low"
}

test "nothing is in the way once the minimum run is over" {
  expect complaint([Machine { ..started, maintenance: [period(2, 5)] }], [200, 200, 0]) is none
}
