import ./src/hourly { Status }
import ./src/samples { machine_with, period }
import ./src/units { Kilowatts }

const large = Machine { ..machine_with([(200, 60_000), (1000, 140_000)]), is_running: true }
const small = machine_with([(100, 20_000), (400, 80_000)])

fn mild(demands: [Kilowatts]) -> List<Hour> {
  demands.map(demand_kw => Hour { demand_kw, outdoor: 200 })
}

fn statuses(planned: Plan, machine: Size) -> List<Status> {
  planned.hours.map(hour => hour.assignments[machine].status)
}

test "a plan's totals add up its hours" {
  planned = plan([large, Machine { ..small, start_cost_wh: 500 }], mild([900, 300, 1500]))
  expect planned.hours.map(hour => hour.power_w) == [130_000, 60_000, 220_000]
  expect (planned.energy_wh, planned.start_cost_wh) == (410_000, 500)
  expect (planned.shortfall_kwh, planned.protected_hours) == (100, 1)
}

test "maintenance and rest take a machine out of the reserve" {
  serviced = Machine { ..large, min_rest_hours: 3, maintenance: [period(1, 3)] }
  planned = plan([serviced, small], mild([900, 300, 300, 300, 300]))
  expect statuses(planned, 0) == [:running, :in_maintenance, :in_maintenance, :resting, :standby]
  expect planned.hours.map(hour => hour.is_protected) == [false, false, false, false, true]
}

test "weather beyond every table is a declared shortfall" {
  planned = plan([large, small], [Hour { demand_kw: 700, outdoor: each(-1, 401) }])
  expect planned.shortfall_kwh == 700 and planned.energy_wh == 0
  expect statuses(planned, 0) == [:outside_table]
}

test "a demand below every table is a shortfall, unless a machine can idle" {
  expect plan([large, small], mild([99])).shortfall_kwh == 99

  idler = Machine { ..machine_with([(0, 5000), (400, 85_000)]), min_run_hours: 3 }
  planned = plan([idler], mild([99, 0, 0, 0]))
  expect planned.shortfall_kwh == 0
  expect planned.hours.map(hour => hour.power_w) == [24_800, 5000, 5000, 0]
}

test "a start in the last hour isn't refused for a run that outlasts the plan" {
  planned = plan([Machine { ..small, min_run_hours: 1_000_000 }], mild([0, 300]))
  expect statuses(planned, 0) == [:standby, :running]
}

test "there may be no hours, or no machines" {
  expect plan([large], []).hours.is_empty()
  expect plan([], mild([5, 0])).hours.map(hour => hour.shortfall_kw) == [5, 0]
}

test "a bad request gets no plan" {
  expect plan(List.filled(9, small), mild([500])) fails :too_many_machines
  expect plan([Machine { ..small, rows: [] }], mild([500])) fails :bad_machine(_)
}
