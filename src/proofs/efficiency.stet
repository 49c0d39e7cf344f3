// Lemmas on how far rounding can take a curve from its straight lines.

part of efficiency

// On a straight stretch, the power is less than a watt below the line between its rounded ends.
pub proof fn stays_near_line(curve: Curve, low: Int, kw: Int, high: Int) {
  require curve.covers(low), curve.covers(high), low < kw < high, curve.is_straight(low, high)
  claim (curve.power_at(kw) + 1) * (high - low)
    > curve.power_at(low) * (high - kw) + curve.power_at(high) * (kw - low)

  at = curve.points.find_where(point => point.load_kw >= kw) else return
  rounds_up(curve, at, low)
  rounds_up(curve, at, kw)
  rounds_up(curve, at, high)
  near_line(
    curve.points[at - 1],
    curve.points[at],
    low,
    kw,
    high,
    curve.power_at(low),
    curve.power_at(kw),
    curve.power_at(high),
  )
}

// How far a power is above the line through two points, times the distance between them.
spec fn excess(below: Point, above: Point, kw: Int, power_w: Int) -> Int {
  (power_w - below.power_w) * (above.load_kw - below.load_kw)
    - (above.power_w - below.power_w) * (kw - below.load_kw)
}

spec fn is_rounded_up(below: Point, above: Point, kw: Int, power_w: Int) -> Bool {
  0 <= excess(below, above, kw, power_w) < above.load_kw - below.load_kw
}

proof fn near_line(
  below: Point,
  above: Point,
  low: Int,
  kw: Int,
  high: Int,
  low_w: Int,
  power_w: Int,
  high_w: Int,
) {
  require low < kw < high, is_rounded_up(below, above, kw, power_w)
  require is_rounded_up(below, above, low, low_w), is_rounded_up(below, above, high, high_w)
  claim (power_w + 1) * (high - low) > low_w * (high - kw) + high_w * (kw - low)

  width = above.load_kw - below.load_kw
  margin = (power_w + 1) * (high - low) - low_w * (high - kw) - high_w * (kw - low)
  left = width - 1 - excess(below, above, low, low_w)
  right = width - 1 - excess(below, above, high, high_w)
  middle = excess(below, above, kw, power_w)

  // No term on the right is negative, and `high - low` is positive, so the margin is too.
  prove margin * width
    == left * (high - kw) + right * (kw - low) + middle * (high - low) + high - low
}

proof fn rounds_up(curve: Curve, at: Int, kw: Int) {
  require 0 < at < curve.points.size, curve.points[at - 1].load_kw <= kw <= curve.points[at].load_kw
  require curve.covers(kw)
  claim is_rounded_up(curve.points[at - 1], curve.points[at], kw, curve.power_at(kw))

  below = curve.points[at - 1]
  above = curve.points[at]
  if below.load_kw < kw < above.load_kw {
    prove curve.power_at(kw) == interpolate(
      below.power_w,
      above.power_w,
      kw - below.load_kw,
      above.load_kw - below.load_kw,
    )
  }
}
