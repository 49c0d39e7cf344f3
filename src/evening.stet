// Evens out the machines' loads, as far as that takes no more power.

import ./efficiency { Curve }
import ./units { Kilowatts }

// Whether it takes more power to bring a heavier machine's load closer to a lighter one's, however
// much is moved. The gap narrows exactly when less than the whole gap is moved.
pub spec fn evening_costs_power(heavy: Curve, heavy_kw: Int, light: Curve, light_kw: Int) -> Bool {
  heavy.covers(heavy_kw) and light.covers(light_kw) and every moved in 1..heavy_kw - light_kw {
    if heavy.covers(heavy_kw - moved) and light.covers(light_kw + moved) {
      heavy.power_at(heavy_kw - moved) + light.power_at(light_kw + moved)
        > heavy.power_at(heavy_kw) + light.power_at(light_kw)
    }
  }
}

// Moves load between pairs of machines until no gap can narrow for free. One move can open the way
// for another, so it goes round until nothing moves.
pub fn even_out(curves: [Curve], edit loads: [Kilowatts]) {
  loop {
    var has_moved = false
    for a in 0..curves.size {
      for b in 0..curves.size {
        moved = free_move(curves[a], loads[a], curves[b], loads[b]) else continue
        loads[a] -= moved
        loads[b] += moved
        has_moved = true
      }
    }

    if not has_moved { return }
  }
}

// Returns a load to move from one machine to a lighter one that narrows their gap for no more
// power, or none if there isn't any.
fn free_move(heavy: Curve, heavy_kw: Kilowatts, light: Curve, light_kw: Kilowatts) -> Int? {
  pair = Pair { first: light, second: heavy, total_kw: light_kw + heavy_kw }
  low = light_kw + 1
  high = min(heavy_kw - 1, min(light.capacity_kw(), pair.total_kw - heavy.min_kw()))
  if low > high { return none }

  // Humps and rounding can make any one move free, including one that makes the lighter machine the
  // heavier. So this looks both ways from the most even split.
  middle = min(pair.total_kw / 2, high)
  power_w = pair.power_at(light_kw)
  new_kw = try (pair.find_split(middle, low, power_w) else pair.find_split(middle, high, power_w))
  new_kw - light_kw
}

// Two machines that carry a total between them. A split is given by the first one's load.
type Pair { first: read Curve, second: read Curve, total_kw: Int }

fn Pair.power_at(self, kw: Int) -> Int { @first.power_at(kw) + @second.power_at(@total_kw - kw) }

// Returns the first split that takes at most `limit_w`, going up or down from `from_kw` to `to_kw`.
fn Pair.find_split(self, from_kw: Int, to_kw: Int, limit_w: Int) -> Int? {
  var kw = from_kw
  loop {
    power_w = @power_at(kw)
    if power_w <= limit_w { return kw }
    if power_w >= limit_w + rounding_w { kw = @skip_costly(kw, to_kw, limit_w) }
    if kw == to_kw { return none }
    kw += (to_kw - kw).sign()
  }
}

// Rounding adds less than this to the power of two machines.
const rounding_w = 2

// Returns a split on the way to `to_kw`, such that all those up to it take more than `limit_w`.
// Where both curves are straight, only rounding can make a split cheaper than those on both sides.
fn Pair.skip_costly(self, from_kw: Int, to_kw: Int, limit_w: Int) -> Int {
  var end_kw = @first.straight_until(from_kw, to_kw)
  end_kw = @total_kw - @second.straight_until(@total_kw - from_kw, @total_kw - end_kw)
  while @power_at(end_kw) < limit_w + rounding_w { end_kw = from_kw + (end_kw - from_kw) / 2 }
  end_kw
}
