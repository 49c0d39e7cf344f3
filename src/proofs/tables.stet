// Lemmas that tie the curves to what table_rules.stet says of a table.

part of efficiency

proof fn line_shifts(low: Int, low_w: Int, high: Int, high_w: Int, at: Int) {
  claim on_line(0, low_w, high - low, high_w, at - low) == on_line(low, low_w, high, high_w, at)
}

proof fn power_in_segment(points: [Point], at: Int, kw: Int) {
  require is_rising(points), 0 <= at < points.size
  require points[at].load_kw == kw or (at > 0 and points[at - 1].load_kw < kw < points[at].load_kw)
  claim row_power_w(points, kw)
    == if points[at].load_kw == kw {
      points[at].power_w
    } else {
      on_line(
        0,
        points[at - 1].power_w,
        points[at].load_kw - points[at - 1].load_kw,
        points[at].power_w,
        kw - points[at - 1].load_kw,
      )
    }
}

proof fn nearest_points(points: [Point], kw: Int) {
  require is_rising(points), spans(points, kw)

  spec low = table_rules.below(points, kw)
  spec high = table_rules.above(points, kw)
  claim points.has(low) and points.has(high) and low.load_kw <= kw <= high.load_kw
  claim every point in points { spans(points, point.load_kw) }
  claim every point in points {
    if point.load_kw <= kw { point.load_kw <= low.load_kw }
  }

  claim every point in points {
    if point.load_kw >= kw { point.load_kw >= high.load_kw }
  }
}

proof fn listed_power(points: [Point], point: Point) {
  require is_rising(points), points.has(point)
  claim row_power_w(points, point.load_kw) == point.power_w
}

proof fn one_row_power(row: Row, kw: Int) {
  require is_rising(row.points), spans(row.points, kw)
  claim power_between_rows_w(row, row, row.outdoor, kw) == row_power_w(row.points, kw)

  nearest_points(row.points, kw)
  low = table_rules.below(row.points, kw)
  listed_power(row.points, low)
}

proof fn own_row_matches(rows: [Row], at: Int, curve: Curve) {
  require is_in_order(rows), 0 <= at < rows.size, curve.points == rows[at].points
  claim curve.matches(rows, rows[at].outdoor)

  outdoor = rows[at].outdoor
  prove every kw in curve.min_kw()..=curve.capacity_kw() {
    curve.power_at(kw) == table_rules.power_w(rows, outdoor, kw)
  } by {
    one_row_power(rows[at], kw)
  }
}

proof fn between_neighbors(rows: [Row], at: Int, outdoor: Int) {
  require is_in_order(rows), 0 < at < rows.size, rows[at - 1].outdoor < outdoor < rows[at].outdoor
  claim every kw: Int {
    has_data(rows, outdoor, kw) == (spans(rows[at - 1].points, kw) and spans(rows[at].points, kw))
  }

  claim every kw: Int {
    table_rules.power_w(rows, outdoor, kw)
      == power_between_rows_w(rows[at - 1], rows[at], outdoor, kw)
  }
}

proof fn blend_matches(
  cooler: Row,
  warmer: Row,
  outdoor: Int,
  loads: [Kilowatts],
  points: [Point],
  kw: Int,
) {
  require is_rising(cooler.points), is_rising(warmer.points), is_rising(points), spans(points, kw)
  require are_shared_loads(cooler.points, warmer.points, loads), points.size == loads.size
  require every at, point in points {
    point.load_kw == loads[at] and point.power_w == blended_w(cooler, warmer, outdoor, loads[at])
  }

  claim row_power_w(points, kw) == power_between_rows_w(cooler, warmer, outdoor, kw)

  prove spans(cooler.points, kw) and spans(warmer.points, kw)

  nearest_points(points, kw)
  low = table_rules.below(points, kw)
  high = table_rules.above(points, kw)
  low_kw =
    max(table_rules.below(cooler.points, kw).load_kw, table_rules.below(warmer.points, kw).load_kw)
  high_kw =
    min(table_rules.above(cooler.points, kw).load_kw, table_rules.above(warmer.points, kw).load_kw)
  prove loads.has(low_kw) and loads.has(high_kw)
  prove loads.has(low.load_kw) and loads.has(high.load_kw)
}

pub proof fn power_along_segment(curve: Curve, at: Int, kw: Int) {
  require 0 < at < curve.points.size

  spec from = curve.points[at - 1]
  spec to = curve.points[at]

  require from.load_kw <= kw <= to.load_kw

  claim row_power_w(curve.points, kw)
    == on_line(0, from.power_w, to.load_kw - from.load_kw, to.power_w, kw - from.load_kw)

  power_in_segment(curve.points, if kw == from.load_kw { at - 1 } else { at }, kw)
}
