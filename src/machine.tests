import ./samples { machine_with, period, points }

const plain = machine_with([(100, 20_000), (500, 90_000)])

test "maintenance includes its first hour and not its last" {
  machine = Machine { ..plain, maintenance: [period(5, 7), period(-3, 1), period(3, 3)] }
  expect [0, 1, 3, 4, 5, 6, 7].filter(hour => machine.is_in_maintenance(hour)) == [0, 5, 6]
}

test "a start needs room for a minimum run before maintenance" {
  machine = Machine { ..plain, min_run_hours: 3, maintenance: [period(5, 7), period(1, 1)] }
  expect [0, 2, 3, 6, 7].map(hour => machine.has_time_to_run(hour))
    == [true, true, false, false, true]
}

test "maintenance may have no beginning or end" {
  machine = Machine { ..plain, maintenance: [period(Int.min_value(), Int.max_value())] }
  expect machine.is_in_maintenance(0) and not machine.has_time_to_run(0)
}

test "a machine is held until it has run or rested for its minimum" {
  machine = Machine { ..plain, min_run_hours: 3, min_rest_hours: 2, hours_in_state: 1 }
  var state = machine.first_state()
  var held: List<Int> = [machine.hours_held(state)]
  for is_running in [false, true, true, true, true, false] {
    state = state.after_hour(is_running)
    held.push(machine.hours_held(state))
  }

  expect held == [1, 0, 2, 1, 0, 0, 1]
}

fn flaw_with_second_row(row: Row) -> Flaw? {
  Machine { ..plain, rows: [plain.rows[0], row] }.find_flaw()
}

test "each flaw is found, with its position" {
  expect plain.find_flaw() is none
  expect Machine { ..plain, rows: [] }.find_flaw() == :empty_table
  expect flaw_with_second_row(Row { ..plain.rows[1], outdoor: each(-1, 0) }) == :row_out_of_order(1)
  expect flaw_with_second_row(Row { outdoor: 1, points: [] }) == :empty_row(1)
  expect flaw_with_second_row(Row { outdoor: 1, points: points([(5, 1), (5, 2)]) })
    == :loads_out_of_order(1)
  expect Machine { ..plain, maintenance: [period(2, 2), period(22, 6)] }.find_flaw()
    == :backward_period(1)
}
