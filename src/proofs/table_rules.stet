// Lemmas on why no step of reading a table goes beyond its figures.

part of table_rules

proof fn blend_stays_within(
  cooler: Row,
  warmer: Row,
  outdoor: Int,
  load_kw: Int,
  low_w: Int,
  high_w: Int,
) {
  require cooler.outdoor <= outdoor <= warmer.outdoor,
    spans(cooler.points, load_kw),
    spans(warmer.points, load_kw)
  require are_within(cooler.points, low_w, high_w), are_within(warmer.points, low_w, high_w)
  claim low_w <= blended_w(cooler, warmer, outdoor, load_kw) <= high_w

  row_stays_within(cooler.points, load_kw, low_w, high_w)
}

proof fn row_stays_within(points: [Point], load_kw: Int, low_w: Int, high_w: Int) {
  require spans(points, load_kw), are_within(points, low_w, high_w)
  claim low_w <= row_power_w(points, load_kw) <= high_w

  (low, high) = (below(points, load_kw), above(points, load_kw))
  line_stays_within(low.load_kw, low.power_w, high.load_kw, high.power_w, load_kw)
}

proof fn line_stays_within(low: Int, low_w: Int, high: Int, high_w: Int, at: Int) {
  require low <= at <= high
  claim min(low_w, high_w) <= on_line(low, low_w, high, high_w, at) <= max(low_w, high_w)
}
