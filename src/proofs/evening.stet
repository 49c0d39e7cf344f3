// Lemmas on what a move of load changes, and on the splits that can be skipped.

part of evening

proof fn changing_one_load(curves: [Curve], loads: [Kilowatts], at: Size, kw: Kilowatts) {
  require are_covered(curves, loads), at < curves.size, curves[at].covers(kw)
  claim total_power_w(curves, loads.with_item_at(at, kw)) - total_power_w(curves, loads)
    == curves[at].power_at(kw) - curves[at].power_at(loads[at])
  claim spread(loads.with_item_at(at, kw)) - spread(loads) == kw * kw - loads[at] * loads[at]

  prove splits.powers_w(curves, loads.with_item_at(at, kw))
    == splits.powers_w(curves, loads).with_item_at(at, curves[at].power_at(kw))
}

proof fn stays_costly(pair: Pair, low: Int, kw: Int, high: Int) {
  require pair.covers(low), pair.covers(high), low < kw < high
  require pair.first.is_straight(low, high)
  require pair.second.is_straight(pair.total_kw - high, pair.total_kw - low)
  claim pair.power_at(kw) > min(pair.power_at(low), pair.power_at(high)) - rounding_w

  stays_near_line(pair.first, low, kw, high)
  stays_near_line(pair.second, pair.total_kw - high, pair.total_kw - kw, pair.total_kw - low)
}
