// A typical machine, and small ways to ask for a plan and to check it.

import ../chiller { Plan }
import ../src/hourly { Hour, Status }
import ../src/machine { Machine }
import ../src/protection { Protection }
import ../src/samples { one_row, period }
import ../src/units { Kilowatts }

pub const stopped = Machine {
  rows: one_row([(200, 40_000), (1000, 120_000)]),
  min_run_hours: 1,
  min_rest_hours: 3,
  start_cost_wh: 5000,
  maintenance: [],
  is_running: false,
  hours_in_state: 10,
}

pub const running = Machine { ..stopped, is_running: true }

// It draws half the power.
pub const efficient = Machine { ..stopped, rows: one_row([(200, 20_000), (1000, 60_000)]) }

pub const half_size = Machine { ..stopped, rows: one_row([(100, 30_000), (500, 80_000)]) }

pub const steady: List<Kilowatts> = [800, 800, 800, 800]

pub fn asking(protection: Protection, demands: [Kilowatts]) -> List<Hour> {
  demands.map(demand_kw => Hour { demand_kw, outdoor: 250, protection })
}

// Returns the machines as a plan leaves them after its first few hours, to plan on from there.
pub fn carried_on(machines: [Machine], planned: Plan, hours_done: Size) -> List<Machine> {
  List.filled_by(machines.size, m => {
    last = planned.hours[hours_done - 1].assignments[m]
    Machine {
      ..machines[m],
      is_running: last.status is :running,
      hours_in_state: last.hours_in_state,
      maintenance: machines[m].maintenance.map(each => {
        period(each.from_hour - hours_done, each.until_hour - hours_done)
      }),
    }
  })
}

pub fn statuses(planned: Plan, machine: Size) -> List<Status> {
  planned.hours.map(hour => hour.assignments[machine].status)
}

pub fn running_counts(planned: Plan) -> List<Int> {
  planned.hours.map(hour => hour.assignments.count(each => each.status is :running))
}

pub fn expect_totals(
  planned: Plan,
  energy_wh: Int,
  start_cost_wh: Int = 0,
  shortfall_kwh: Int = 0,
  exposure_kwh: Int = 0,
  plant_gap_kwh: Int = 0,
) {
  expect planned.is_optimal and planned.shortfall_kwh == shortfall_kwh
  expect (planned.exposure_kwh, planned.plant_gap_kwh) == (exposure_kwh, plant_gap_kwh)
  expect (planned.energy_wh, planned.start_cost_wh) == (energy_wh, start_cost_wh)
}
