// Evens out the machines' loads, as far as that takes no more power.

part proofs/evening

import ./efficiency { Curve, stays_near_line }
import ./splits { are_covered, total_power_w }
import ./units { Kilowatts }

// Whether it takes more power to bring a heavier machine's load closer to a lighter one's, however
// much is moved. The gap narrows exactly when less than the whole gap is moved.
pub spec fn evening_costs_power(heavy: Curve, heavy_kw: Int, light: Curve, light_kw: Int) -> Bool {
  heavy.covers(heavy_kw) and light.covers(light_kw) and every moved in 1..heavy_kw - light_kw {
    if heavy.covers(heavy_kw - moved) and light.covers(light_kw + moved) {
      heavy.power_at(heavy_kw - moved) + light.power_at(light_kw + moved)
        > heavy.power_at(heavy_kw) + light.power_at(light_kw)
    }
  }
}

// Moves load between pairs of machines until no gap can narrow for free. One move can open the way
// for another, so it goes round until nothing moves.
pub fn even_out(curves: [Curve], edit loads: [Kilowatts]) {
  proved require are_covered(curves, loads)
  claim never panics
  claim terminates
  claim are_covered(curves, loads) and loads.sum() == (old loads).sum()
  claim total_power_w(curves, loads) <= total_power_w(curves, old loads)
  claim every a in 0..curves.size {
    every b in 0..curves.size {
      evening_costs_power(curves[a], loads[a], curves[b], loads[b])
    }
  }

  loop {
    decreases spread(loads)

    spec spread_before = spread(loads)
    var has_moved = false
    for a in 0..curves.size {
      invariant spread(loads) + Int(has_moved) <= spread_before

      for b in 0..curves.size {
        invariant has_moved or every i in 0..a {
          every j in 0..curves.size {
            evening_costs_power(curves[i], loads[i], curves[j], loads[j])
          }
        }

        invariant has_moved or every j in 0..b {
          evening_costs_power(curves[a], loads[a], curves[j], loads[j])
        }

        if narrow_gap(curves, edit loads, a, b) { has_moved = true }
      }
    }

    if not has_moved { return }
  }
}

// Narrowing any gap makes this smaller, so evening comes to an end.
spec fn spread(loads: [Kilowatts]) -> Int {
  claim result >= 0

  loads.sum(kw => kw * kw)
}

// Moves load from machine a to machine b if that brings them closer for free, and says if it did.
fn narrow_gap(curves: [Curve], edit loads: [Kilowatts], a: Size, b: Size) -> Bool {
  proved require are_covered(curves, loads), a < curves.size, b < curves.size
  claim are_covered(curves, loads) and loads.sum() == (old loads).sum()
  claim total_power_w(curves, loads) <= total_power_w(curves, old loads)
  claim if result {
    spread(loads) < spread(old loads)
  } else {
    loads == old loads and evening_costs_power(curves[a], loads[a], curves[b], loads[b])
  }

  moved = free_move(curves[a], loads[a], curves[b], loads[b]) else return false
  proof changing_one_load(curves, loads, a, loads[a] - moved)
  loads[a] -= moved
  proof changing_one_load(curves, loads, b, loads[b] + moved)
  loads[b] += moved
  true
}

// Returns a load to move from one machine to a lighter one that narrows their gap for no more
// power, or none if there isn't any.
fn free_move(heavy: Curve, heavy_kw: Kilowatts, light: Curve, light_kw: Kilowatts) -> Int? {
  proved require heavy.covers(heavy_kw), light.covers(light_kw)
  claim if result is some(moved) {
    0 < moved < heavy_kw - light_kw
      and heavy.covers(heavy_kw - moved)
      and light.covers(light_kw + moved)
      and heavy.power_at(heavy_kw - moved) + light.power_at(light_kw + moved)
        <= heavy.power_at(heavy_kw) + light.power_at(light_kw)
  } else {
    evening_costs_power(heavy, heavy_kw, light, light_kw)
  }

  pair = Pair { first: light, second: heavy, total_kw: light_kw + heavy_kw }
  low = light_kw + 1
  high = min(heavy_kw - 1, min(light.capacity_kw(), pair.total_kw - heavy.min_kw()))
  if low > high { return none }

  // Humps and rounding can make any one move free, including one that makes the lighter machine the
  // heavier. So this looks both ways from the most even split.
  middle = min(pair.total_kw / 2, high)
  power_w = pair.power_at(light_kw)
  new_kw = try (pair.find_split(middle, low, power_w) else pair.find_split(middle, high, power_w))
  new_kw - light_kw
}

// Two machines that carry a total between them. A split is given by the first one's load.
type Pair { first: read Curve, second: read Curve, total_kw: Int }

spec fn Pair.covers(self, kw: Int) -> Bool { @first.covers(kw) and @second.covers(@total_kw - kw) }

fn Pair.power_at(self, kw: Int) -> Int {
  proved require @covers(kw)
  claim never panics

  @first.power_at(kw) + @second.power_at(@total_kw - kw)
}

// Returns the first split that takes at most `limit_w`, going up or down from `from_kw` to `to_kw`.
fn Pair.find_split(self, from_kw: Int, to_kw: Int, limit_w: Int) -> Int? {
  proved require @covers(from_kw), @covers(to_kw)
  claim if result is some(found) {
    min(from_kw, to_kw) <= found <= max(from_kw, to_kw) and @power_at(found) <= limit_w
  } else {
    every split in min(from_kw, to_kw)..=max(from_kw, to_kw) { @power_at(split) > limit_w }
  }

  var kw = from_kw
  loop {
    decreases (to_kw - kw).abs()
    invariant every split in min(from_kw, kw)..=max(from_kw, kw) {
      split == kw or @power_at(split) > limit_w
    }

    power_w = @power_at(kw)
    if power_w <= limit_w { return kw }
    if power_w >= limit_w + rounding_w { kw = @skip_costly(kw, to_kw, limit_w) }
    if kw == to_kw { return none }
    kw += (to_kw - kw).sign()
  }
}

// Rounding adds less than this to the power of two machines.
const rounding_w = 2

// Returns a split on the way to `to_kw`, such that all those up to it take more than `limit_w`.
// Where both curves are straight, only rounding can make a split cheaper than those on both sides.
fn Pair.skip_costly(self, from_kw: Int, to_kw: Int, limit_w: Int) -> Int {
  proved require @covers(from_kw), @covers(to_kw), @power_at(from_kw) >= limit_w + rounding_w
  claim min(from_kw, to_kw) <= result <= max(from_kw, to_kw)
  claim every kw in min(from_kw, result)..=max(from_kw, result) { @power_at(kw) > limit_w }

  var end_kw = @first.straight_until(from_kw, to_kw)
  end_kw = @total_kw - @second.straight_until(@total_kw - from_kw, @total_kw - end_kw)
  while @power_at(end_kw) < limit_w + rounding_w {
    decreases (end_kw - from_kw).abs()

    end_kw = from_kw + (end_kw - from_kw) / 2
  }

  prove every kw in min(from_kw, end_kw) + 1..max(from_kw, end_kw) { @power_at(kw) > limit_w } by {
    stays_costly(self, min(from_kw, end_kw), kw, max(from_kw, end_kw))
  }

  end_kw
}
