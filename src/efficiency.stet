// Reads efficiency tables. It interpolates between their data, and never goes beyond it.

part proofs/efficiency, proofs/tables

import ./table_rules {
  blended_w, has_data, is_in_order, is_rising, on_line, power_between_rows_w, row_power_w, spans,
}
import ./units { Kilowatts, Temperature, Watts }

// The electric power that a machine draws to deliver a load.
pub data Point { load_kw: Kilowatts, power_w: Watts }

// A machine's data for one outdoor temperature, in order of rising load. The first point is the
// least that it can carry there, and the last is its capacity.
pub data Row { outdoor: Temperature, points: List<Point> }

// Power against load at one temperature, as straight lines between points.
pub data Curve { points: List<Point> } where loads_rise(points)

pub fn loads_rise(points: [Point]) -> Bool {
  claim result == is_rising(points)

  points.size > 0 and every i in 1..points.size { points[i - 1].load_kw < points[i].load_kw }
}

// The curve of a machine that's stopped.
pub fn Curve.stopped() -> Curve {
  claim never panics
  claim result.points == [Point { load_kw: 0, power_w: 0 }]

  Curve { points: [Point { load_kw: 0, power_w: 0 }] }
}

pub fn Curve.min_kw(self) -> Kilowatts { @points[0].load_kw }
pub fn Curve.capacity_kw(self) -> Kilowatts { @points[@points.size - 1].load_kw }
pub spec fn Curve.covers(self, load_kw: Int) -> Bool { @min_kw() <= load_kw <= @capacity_kw() }

pub fn Curve.power_at(self, load_kw: Int) -> Watts {
  require @min_kw() <= load_kw <= @capacity_kw()
  claim never panics
  claim result == row_power_w(@points, load_kw)

  at = @points.find_where(point => point.load_kw >= load_kw) else panic("the load is in range")
  proof power_in_segment(@points, at, load_kw)
  above = @points[at]
  if above.load_kw == load_kw { return above.power_w }

  below = @points[at - 1]
  interpolate(below.power_w, above.power_w, load_kw - below.load_kw, above.load_kw - below.load_kw)
}

// Returns the load of the first point that's passed on the way up or down from `from_kw` to
// `to_kw`, or `to_kw` if there's none.
pub fn Curve.straight_until(self, from_kw: Int, to_kw: Int) -> Int {
  claim min(from_kw, to_kw) <= result <= max(from_kw, to_kw)
  claim @is_straight(min(from_kw, result), max(from_kw, result))

  var end_kw = to_kw
  for point in @points {
    if min(from_kw, end_kw) < point.load_kw < max(from_kw, end_kw) { end_kw = point.load_kw }
  }

  end_kw
}

pub spec fn Curve.is_straight(self, low_kw: Int, high_kw: Int) -> Bool {
  every point in @points { point.load_kw <= low_kw or high_kw <= point.load_kw }
}

// Returns the power that's `part / whole` of the way between two others, rounded up to a watt.
pub fn interpolate(from: Watts, to: Watts, part: Int, whole: Int) -> Watts {
  require 0 <= part <= whole, whole > 0
  claim min(from, to) <= result <= max(from, to)
  claim result == on_line(0, from, whole, to, part)

  from + ((to - from) * part).ceil_div(whole)
}

// Whether a curve has exactly the loads that a table has data for, and the table's power for each.
pub spec fn Curve.matches(self, rows: [Row], outdoor: Int) -> Bool {
  opaque

  (every kw: Int { has_data(rows, outdoor, kw) == @covers(kw) })
    and every kw in @min_kw()..=@capacity_kw() {
      @power_at(kw) == table_rules.power_w(rows, outdoor, kw)
    }
}

// Returns a machine's curve at a temperature, or none if its table has no data there. Between two
// rows, the curve has only the loads that both of them cover.
pub fn curve_at(rows: [Row], outdoor: Temperature) -> Curve? {
  proved require is_in_order(rows)
  claim never panics
  claim if result is some(curve) {
    curve.matches(rows, outdoor) and has_data(rows, outdoor, curve.capacity_kw())
  } else {
    not table_rules.covers_weather(rows, outdoor)
  }

  at = try rows.find_where(row => row.outdoor >= outdoor)
  warmer = rows[at]
  if warmer.outdoor == outdoor {
    proof own_row_matches(rows, at, Curve { points: warmer.points })
    return Curve { points: warmer.points }
  }

  if at == 0 { return none }
  proof between_neighbors(rows, at, outdoor)
  blend(rows[at - 1], warmer, outdoor)
}

// Returns the curve for a temperature between two rows, where they overlap.
fn blend(cooler: Row, warmer: Row, outdoor: Temperature) -> Curve? {
  proved require is_rising(cooler.points), is_rising(warmer.points)
  proved require cooler.outdoor < outdoor < warmer.outdoor
  claim never panics
  claim every kw: Int {
    (result is some(curve) and curve.covers(kw))
      == (spans(cooler.points, kw) and spans(warmer.points, kw))
  }

  claim if result is some(curve) {
    every kw in curve.min_kw()..=curve.capacity_kw() {
      curve.power_at(kw) == power_between_rows_w(cooler, warmer, outdoor, kw)
    }
  }

  from = Curve { points: cooler.points }
  to = Curve { points: warmer.points }
  loads = shared_loads(from, to)
  if loads.is_empty() { return none }

  (part, whole) = (outdoor - cooler.outdoor, warmer.outdoor - cooler.outdoor)
  points = loads.map(load_kw => Point {
    load_kw,
    power_w: interpolate(from.power_at(load_kw), to.power_at(load_kw), part, whole),
  })

  prove every at, point in points {
    point.load_kw == loads[at] and point.power_w == blended_w(cooler, warmer, outdoor, loads[at])
  } by {
    line_shifts(
      cooler.outdoor,
      from.power_at(loads[at]),
      warmer.outdoor,
      to.power_at(loads[at]),
      outdoor,
    )
  }

  curve = Curve { points }
  prove every kw in curve.min_kw()..=curve.capacity_kw() {
    curve.power_at(kw) == power_between_rows_w(cooler, warmer, outdoor, kw)
  } by {
    blend_matches(cooler, warmer, outdoor, loads, curve.points, kw)
  }

  curve
}

// Returns the loads that either curve lists and both cover, in rising order.
fn shared_loads(from: Curve, to: Curve) -> List<Kilowatts> {
  claim never panics
  claim are_shared_loads(from.points, to.points, result)

  low = max(from.min_kw(), to.min_kw())
  high = min(from.capacity_kw(), to.capacity_kw())
  var loads = (from.points + to.points).map(point => point.load_kw).filter(kw => low <= kw <= high)
  loads.sort()
  loads.dedup()
  loads
}

spec fn are_shared_loads(from: [Point], to: [Point], loads: [Kilowatts]) -> Bool {
  (every later in 0..loads.size {
    every earlier in 0..later { loads[earlier] < loads[later] }
  })
    and (every kw in loads {
      spans(from, kw)
        and spans(to, kw)
        and ((any p in from { p.load_kw == kw }) or any p in to { p.load_kw == kw })
    })
    and (every p in from {
      if spans(from, p.load_kw) and spans(to, p.load_kw) { loads.has(p.load_kw) }
    })
    and (every p in to {
      if spans(from, p.load_kw) and spans(to, p.load_kw) { loads.has(p.load_kw) }
    })
}
