// Small ways to describe machines, for the other tests.

import ./efficiency { Point, Row }
import ./machine { Machine, Period }
import ./units { Kilowatts, Watts }

pub fn points(pairs: [(Kilowatts, Watts)]) -> List<Point> {
  pairs.map(((load_kw, power_w)) => Point { load_kw, power_w })
}

pub fn period(from_hour: Int, until_hour: Int) -> Period { Period { from_hour, until_hour } }

// Returns a machine that has the same curve from 0 to 40 degrees, is well rested, and is free to
// start and stop.
pub fn machine_with(pairs: [(Kilowatts, Watts)]) -> Machine {
  Machine {
    rows: [Row { outdoor: 0, points: points(pairs) }, Row { outdoor: 400, points: points(pairs) }],
    min_run_hours: 0,
    min_rest_hours: 0,
    start_cost_wh: 0,
    maintenance: [],
    is_running: false,
    hours_in_state: 100,
  }
}
