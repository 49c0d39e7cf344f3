// Reads efficiency tables. It interpolates between their data, and never goes beyond it.

part proofs/efficiency

import ./units { Kilowatts, Temperature, Watts }

// The electric power that a machine draws to deliver a load.
pub data Point { load_kw: Kilowatts, power_w: Watts }

// A machine's data for one outdoor temperature, in order of rising load. The first point is the
// least that it can carry there, and the last is its capacity.
pub data Row { outdoor: Temperature, points: List<Point> }

// Power against load at one temperature, as straight lines between points.
pub data Curve { points: List<Point> } where loads_rise(points)

pub fn loads_rise(points: [Point]) -> Bool {
  points.size > 0 and every i in 1..points.size { points[i - 1].load_kw < points[i].load_kw }
}

// The curve of a machine that's stopped.
pub fn Curve.stopped() -> Curve { Curve { points: [Point { load_kw: 0, power_w: 0 }] } }

pub fn Curve.min_kw(self) -> Kilowatts { @points[0].load_kw }
pub fn Curve.capacity_kw(self) -> Kilowatts { @points[@points.size - 1].load_kw }
pub spec fn Curve.covers(self, load_kw: Int) -> Bool { @min_kw() <= load_kw <= @capacity_kw() }

pub fn Curve.power_at(self, load_kw: Int) -> Watts {
  require @min_kw() <= load_kw <= @capacity_kw()

  at = @points.find_where(point => point.load_kw >= load_kw) else panic("the load is in range")
  above = @points[at]
  if above.load_kw == load_kw { return above.power_w }

  below = @points[at - 1]
  interpolate(below.power_w, above.power_w, load_kw - below.load_kw, above.load_kw - below.load_kw)
}

// Returns the load of the first point that's passed on the way up or down from `from_kw` to
// `to_kw`, or `to_kw` if there's none.
pub fn Curve.straight_until(self, from_kw: Int, to_kw: Int) -> Int {
  claim min(from_kw, to_kw) <= result <= max(from_kw, to_kw)
  claim @is_straight(min(from_kw, result), max(from_kw, result))

  var end_kw = to_kw
  for point in @points {
    if min(from_kw, end_kw) < point.load_kw < max(from_kw, end_kw) { end_kw = point.load_kw }
  }

  end_kw
}

pub spec fn Curve.is_straight(self, low_kw: Int, high_kw: Int) -> Bool {
  every point in @points { point.load_kw <= low_kw or high_kw <= point.load_kw }
}

// Returns the power that's `part / whole` of the way between two others, rounded up to a watt.
pub fn interpolate(from: Watts, to: Watts, part: Int, whole: Int) -> Watts {
  require 0 <= part <= whole, whole > 0
  claim min(from, to) <= result <= max(from, to)

  from + ((to - from) * part).ceil_div(whole)
}

// Whether a table has data for a load at a temperature: either one row is at that temperature or
// two neighbors are on each side of it, and the load is within the points of each.
pub spec fn has_data(rows: [Row], outdoor: Int, load_kw: Int) -> Bool {
  any cooler in 0..rows.size {
    any warmer in 0..rows.size {
      cooler <= warmer <= cooler + 1
        and rows[cooler].outdoor <= outdoor <= rows[warmer].outdoor
        and spans(rows[cooler].points, load_kw)
        and spans(rows[warmer].points, load_kw)
    }
  }
}

spec fn spans(points: [Point], load_kw: Int) -> Bool {
  points.size > 0 and points[0].load_kw <= load_kw <= points[points.size - 1].load_kw
}

// Returns a machine's curve at a temperature, or none if its table has no data there. Between two
// rows, the curve has only the loads that both of them cover.
pub fn curve_at(rows: [Row], outdoor: Temperature) -> Curve? {
  claim if result is some(curve) {
    every kw in curve.min_kw()..=curve.capacity_kw() { has_data(rows, outdoor, kw) }
  }

  at = try rows.find_where(row => row.outdoor >= outdoor)
  warmer = rows[at]
  if warmer.outdoor == outdoor { return Curve { points: warmer.points } }
  if at == 0 { return none }

  cooler = rows[at - 1]
  blend(
    Curve { points: cooler.points },
    Curve { points: warmer.points },
    outdoor - cooler.outdoor,
    warmer.outdoor - cooler.outdoor,
  )
}

// Returns the curve that's `part / whole` of the way between two others, where they overlap.
fn blend(from: Curve, to: Curve, part: Int, whole: Int) -> Curve? {
  claim if result is some(curve) {
    curve.min_kw() == max(from.min_kw(), to.min_kw())
      and curve.capacity_kw() == min(from.capacity_kw(), to.capacity_kw())
  }

  low = max(from.min_kw(), to.min_kw())
  high = min(from.capacity_kw(), to.capacity_kw())
  if low > high { return none }

  var bends = (from.points + to.points).map(point => point.load_kw).filter(kw => low < kw < high)
  bends.sort()
  bends.dedup()

  var loads: List<Kilowatts> = [low]
  loads.append(bends)
  if high > low { loads.push(high) }

  Curve {
    points: loads.map(load_kw => Point {
      load_kw,
      power_w: interpolate(from.power_at(load_kw), to.power_at(load_kw), part, whole),
    }),
  }
}
