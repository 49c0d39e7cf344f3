// What an efficiency table says, as README.md and NOTES.md put it. Only claims use this, and it
// calls none of the planner's code, so that one slip can't change both.

part proofs/table_rules

import ./efficiency { Point, Row }

pub spec fn is_rising(points: [Point]) -> Bool {
  points.size > 0 and every later in 0..points.size {
    every earlier in 0..later { points[earlier].load_kw < points[later].load_kw }
  }
}

pub spec fn is_in_order(rows: [Row]) -> Bool {
  rows.size > 0 and (every row in rows { is_rising(row.points) }) and every later in 0..rows.size {
    every earlier in 0..later { rows[earlier].outdoor < rows[later].outdoor }
  }
}

// Whether a table has data for a load at a temperature: either one row is at that temperature or
// two neighbors are on each side of it, and the load is within the points of each.
pub spec fn has_data(rows: [Row], outdoor: Int, load_kw: Int) -> Bool {
  opaque

  any cooler in 0..rows.size {
    any warmer in 0..rows.size {
      cooler <= warmer <= cooler + 1
        and rows[cooler].outdoor <= outdoor <= rows[warmer].outdoor
        and spans(rows[cooler].points, load_kw)
        and spans(rows[warmer].points, load_kw)
    }
  }
}

pub spec fn spans(points: [Point], load_kw: Int) -> Bool {
  points.size > 0 and points[0].load_kw <= load_kw <= points[points.size - 1].load_kw
}

pub spec fn covers_weather(rows: [Row], outdoor: Int) -> Bool {
  any kw: Int { has_data(rows, outdoor, kw) }
}

pub spec fn is_capacity(rows: [Row], outdoor: Int, capacity_kw: Int) -> Bool {
  has_data(rows, outdoor, capacity_kw) and every kw: Int {
    if has_data(rows, outdoor, kw) { kw <= capacity_kw }
  }
}

// The power that a table gives for a load, where it has data. At a row's own temperature, that row
// is both the cooler and the warmer.
pub spec fn power_w(rows: [Row], outdoor: Int, load_kw: Int) -> Int {
  opaque

  cooler = rows.last_where(row => row.outdoor <= outdoor) else return 0
  warmer = rows.first_where(row => row.outdoor >= outdoor) else return 0
  power_between_rows_w(cooler, warmer, outdoor, load_kw)
}

// The third step in NOTES.md, between the nearest loads that either row lists.
pub spec fn power_between_rows_w(cooler: Row, warmer: Row, outdoor: Int, load_kw: Int) -> Int {
  opaque

  low_kw = max(below(cooler.points, load_kw).load_kw, below(warmer.points, load_kw).load_kw)
  high_kw = min(above(cooler.points, load_kw).load_kw, above(warmer.points, load_kw).load_kw)
  low_w = blended_w(cooler, warmer, outdoor, low_kw)
  high_w = blended_w(cooler, warmer, outdoor, high_kw)
  on_line(low_kw, low_w, high_kw, high_w, load_kw)
}

// The second step.
pub spec fn blended_w(cooler: Row, warmer: Row, outdoor: Int, load_kw: Int) -> Int {
  cooler_w = row_power_w(cooler.points, load_kw)
  warmer_w = row_power_w(warmer.points, load_kw)
  on_line(cooler.outdoor, cooler_w, warmer.outdoor, warmer_w, outdoor)
}

// The first step.
pub spec fn row_power_w(points: [Point], load_kw: Int) -> Int {
  opaque

  low = below(points, load_kw)
  high = above(points, load_kw)
  on_line(low.load_kw, low.power_w, high.load_kw, high.power_w, load_kw)
}

// The nearest points on each side of a load. Both are the same point if it's listed.
pub spec fn below(points: [Point], load_kw: Int) -> Point {
  points.last_where(point => point.load_kw <= load_kw) else Point { load_kw: 0, power_w: 0 }
}

pub spec fn above(points: [Point], load_kw: Int) -> Point {
  points.first_where(point => point.load_kw >= load_kw) else Point { load_kw: 0, power_w: 0 }
}

// The power at `at` on the straight line between two others, rounded up to a whole watt.
pub spec fn on_line(low: Int, low_w: Int, high: Int, high_w: Int, at: Int) -> Int {
  opaque

  if high <= low { return low_w }
  (low_w * (high - at) + high_w * (at - low)).ceil_div(high - low)
}

spec fn are_within(points: [Point], low_w: Int, high_w: Int) -> Bool {
  every point in points { low_w <= point.power_w <= high_w }
}

// However it's rounded, no figure is lower than all of those in its table, or higher than them all.
pub proof fn power_stays_in_table(
  rows: [Row],
  outdoor: Int,
  load_kw: Int,
  low_w: Int,
  high_w: Int,
) {
  require is_in_order(rows), has_data(rows, outdoor, load_kw)
  require every row in rows { are_within(row.points, low_w, high_w) }
  claim low_w <= power_w(rows, outdoor, load_kw) <= high_w

  cooler = rows.last_where(row => row.outdoor <= outdoor) else return
  warmer = rows.first_where(row => row.outdoor >= outdoor) else return
  prove spans(cooler.points, load_kw) and spans(warmer.points, load_kw)
  low_kw = max(below(cooler.points, load_kw).load_kw, below(warmer.points, load_kw).load_kw)
  high_kw = min(above(cooler.points, load_kw).load_kw, above(warmer.points, load_kw).load_kw)
  blend_stays_within(cooler, warmer, outdoor, low_kw, low_w, high_w)
  blend_stays_within(cooler, warmer, outdoor, high_kw, low_w, high_w)
  line_stays_within(
    low_kw,
    blended_w(cooler, warmer, outdoor, low_kw),
    high_kw,
    blended_w(cooler, warmer, outdoor, high_kw),
    load_kw,
  )
}
