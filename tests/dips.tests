// Plans for days whose demand dips so low that most of the machines have to stop, and then rest.

import ./helpers { asking, stopped }
import ../chiller { plan }
import ../src/efficiency { Row }
import ../src/machine { Machine }
import ../src/samples { points }
import ../src/units { Hours, Kilowatts, Watts }

const smooth: List<Kilowatts> = [
  3000, 3051, 3200, 3439, 3750, 4111, 4500, 4888, 5250, 5560, 5799, 5948,
  6000, 5948, 5799, 5560, 5250, 4888, 4500, 4111, 3750, 3439, 3200, 3051,
]

// Returns eight machines of 200 to 1,000 kW, of which three are running. At full load, each draws
// `step_w` more than the one before.
fn plant(min_run_hours: Hours, min_rest_hours: Hours, step_w: Watts) -> List<Machine> {
  List.filled_by(8, m => Machine {
    ..stopped,
    rows: [Row { outdoor: 250, points: points([(200, 40_000), (1000, 120_000 + step_w * m)]) }],
    min_run_hours,
    min_rest_hours,
    is_running: m < 3,
    hours_in_state: 24,
  })
}

test "a little cooling is given up before a dip, to have enough machines rested after it" {
  set_time_limit(120s)
  var demands = copy smooth
  demands[10] = 600
  expect plan(plant(8, 8, each(0, 1000)), asking(:not_asked, demands)).shortfall_kwh == 810
}
