// A typical machine, and small ways to ask for a plan and to check it.

import ../chiller { Plan }
import ../src/efficiency { Row }
import ../src/hourly { Hour }
import ../src/machine { Machine }
import ../src/protection { Protection }
import ../src/samples { points }
import ../src/units { Kilowatts }

pub const stopped = Machine {
  rows: [Row { outdoor: 250, points: points([(200, 40_000), (1000, 120_000)]) }],
  min_run_hours: 1,
  min_rest_hours: 3,
  start_cost_wh: 5000,
  maintenance: [],
  is_running: false,
  hours_in_state: 10,
}

pub const running = Machine { ..stopped, is_running: true }

// It draws half the power.
pub const efficient = Machine {
  ..stopped,
  rows: [Row { outdoor: 250, points: points([(200, 20_000), (1000, 60_000)]) }],
}

pub const steady: List<Kilowatts> = [800, 800, 800, 800]

pub fn asking(protection: Protection, demands: [Kilowatts]) -> List<Hour> {
  demands.map(demand_kw => Hour { demand_kw, outdoor: 250, protection })
}

pub fn running_counts(planned: Plan) -> List<Int> {
  planned.hours.map(hour => hour.assignments.count(each => each.status is :running))
}

pub fn expect_totals(
  planned: Plan,
  energy_wh: Int,
  start_cost_wh: Int = 0,
  shortfall_kwh: Int = 0,
  exposure_kwh: Int = 0,
  plant_gap_kwh: Int = 0,
) {
  expect planned.is_optimal and planned.shortfall_kwh == shortfall_kwh
  expect (planned.exposure_kwh, planned.plant_gap_kwh) == (exposure_kwh, plant_gap_kwh)
  expect (planned.energy_wh, planned.start_cost_wh) == (energy_wh, start_cost_wh)
}
