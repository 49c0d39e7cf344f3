// Sample machines, and small ways to describe machines and hours, for the other tests.

import ./efficiency { Curve, Point, Row }
import ./hourly { Hour }
import ./machine { Machine, Period }
import ./units { Kilowatts, Watts }

pub fn points(pairs: [(Kilowatts, Watts)]) -> List<Point> {
  pairs.map(((load_kw, power_w)) => Point { load_kw, power_w })
}

pub fn curve_of(pairs: [(Kilowatts, Watts)]) -> Curve { Curve { points: points(pairs) } }

pub fn period(from_hour: Int, until_hour: Int) -> Period { Period { from_hour, until_hour } }

// Returns a table that has one row, at 25 degrees.
pub fn one_row(pairs: [(Kilowatts, Watts)]) -> List<Row> {
  [Row { outdoor: 250, points: points(pairs) }]
}

// Returns hours at 20 degrees that ask for nothing.
pub fn mild(demands: [Kilowatts]) -> List<Hour> {
  demands.map(demand_kw => Hour { demand_kw, outdoor: 200 })
}

// Returns a machine that has the same curve from 0 to 40 degrees, is well rested, and is free to
// start and stop.
pub fn machine_with(pairs: [(Kilowatts, Watts)]) -> Machine {
  Machine {
    rows: [Row { outdoor: 0, points: points(pairs) }, Row { outdoor: 400, points: points(pairs) }],
    min_run_hours: 0,
    min_rest_hours: 0,
    start_cost_wh: 0,
    maintenance: [],
    is_running: false,
    hours_in_state: 100,
  }
}

// Each of this pair is the cheaper for some load. At 300 kW the small one draws 10 kW less, and
// only the large one can carry 900 kW.
pub const large = Machine { ..machine_with([(200, 60_000), (1000, 140_000)]), is_running: true }
pub const small = machine_with([(100, 20_000), (400, 80_000)])

// This pair's figures are easy to work out. The lead machine draws 150 W for each kW at any load,
// and the lag machine 200.
pub const lead = machine_with([(200, 30_000), (1000, 150_000)])
pub const lag = machine_with([(100, 20_000), (600, 120_000)])

// Any small curve: it may be concave, flat or falling, or have only one point.
pub type Small = Int where 0 <= it <= 7
pub type Power = Int where 0 <= it <= 60
pub data Sketch { min_kw: Small, power_w: Power, steps: Steps }
pub type Steps = List<(Small, Power)> where it.size <= 3
pub type Sketches = List<Sketch> where it.size <= 4
pub type Demand = Int where 0 <= it <= 50

pub fn Sketch.curve(self) -> Curve {
  var pairs: List<(Kilowatts, Watts)> = [(@min_kw, @power_w)]
  for at, (step, power_w) in @steps { pairs.push((pairs[at].0 + step + 1, power_w)) }
  curve_of(pairs)
}

// Tries every way to split the load.
pub fn least_power_by_trial(curves: [Curve], load_kw: Int) -> Int? {
  first = curves.first() else return if load_kw == 0 { 0 } else { none }
  var powers = List<Int>()
  for kw in first.min_kw()..=min(first.capacity_kw(), load_kw) {
    if least_power_by_trial(curves[1..], load_kw - kw) is some(rest) {
      powers.push(first.power_at(kw) + rest)
    }
  }

  powers.min()
}
