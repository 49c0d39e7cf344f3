import ./efficiency { Row }
import ./samples { machine_with, period, points }
import ./units { Kilowatts }

const plain = machine_with([(200, 30_000), (1000, 150_000)])

// This one has to run in hours 0 and 1.
const started = Machine { ..plain, is_running: true, min_run_hours: 3, hours_in_state: 1 }

fn complaint(machines: [Machine], demands: [Kilowatts]) -> Text? {
  hours = demands.map(demand_kw => Hour { demand_kw, outdoor: 200 })
  describe(try find_problem(machines, hours))
}

test "eight machines are the most" {
  expect complaint(List.filled(8, plain), []) is none
  expect complaint(List.filled(9, plain), []) == "there are more than 8 machines"
}

test "a flaw is reported with its machine" {
  expect complaint([plain, Machine { ..plain, rows: plain.rows.reversed() }], [])
    == "machine 1: row 1 isn't warmer than the one before it"
  expect complaint([Machine { ..plain, maintenance: [period(22, 6)] }], [])
    == "machine 0: maintenance period 0 ends before it begins"
  expect complaint([Machine { ..plain, rows: [] }], []) == "machine 0: its table has no rows"
  expect complaint([Machine { ..plain, rows: [Row { outdoor: 0, points: [] }] }], [])
    == "machine 0: row 0 has no points"

  backward = Row { outdoor: 0, points: points([(500, 9000), (400, 8000)]) }
  expect complaint([Machine { ..plain, rows: [backward] }], [])
    == "machine 0: the loads in row 0 don't rise"
}

test "a run that can't be finished is reported with its hour and its obstacle" {
  expect complaint([plain, Machine { ..started, maintenance: [period(1, 5)] }], [500, 500])
    == "machine 1 can't finish its minimum run: in hour 1, it's in maintenance"
  expect complaint([Machine { ..started, rows: plain.rows[1..] }], [500])
    == "machine 0 can't finish its minimum run: in hour 0, its table has no data for the temperature"
  expect complaint([started, started], [400, 399])
    == "machine 1 can't finish its minimum run: in hour 1, the demand is too low"
}

test "nothing is in the way once the minimum run is over" {
  expect complaint([Machine { ..started, maintenance: [period(2, 5)] }], [200, 200, 0]) is none
}
