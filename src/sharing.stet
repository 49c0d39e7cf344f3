// Shares a load among running machines for the least power, exact to the kilowatt.
//
// A chiller's curve needn't be convex, so giving each kilowatt to whichever machine is cheapest at
// the margin can be wrong. This works out the least power for every total load, adding one machine
// at a time.

import ./efficiency { Curve, Point, interpolate }
import ./evening { even_out, evening_costs_power }
import ./units { Kilowatts }

// Some machines that run together. `least_power_w[i]` is the least that they draw to carry
// `min_kw + i`. The list ends at their capacity or at `limit_kw`, whichever is lower.
pub type Group { limit_kw: Kilowatts, min_kw: Int, least_power_w: List<Int> }

// Returns a group of no machines, which will never be asked to carry more than `limit_kw`.
pub fn Group.new(limit_kw: Kilowatts) -> Group { Group { limit_kw, min_kw: 0, least_power_w: [0] } }

fn Group.max_kw(self) -> Int { @min_kw + @least_power_w.size - 1 }
fn Group.power_at(self, load_kw: Int) -> Int { @least_power_w[load_kw - @min_kw] }

// Returns the group with one more machine, or none if their lowest loads add up to over the limit.
pub fn Group.plus(self, curve: Curve) -> Group? {
  claim if result is some(group) {
    group.limit_kw == @limit_kw
      and group.min_kw == @min_kw + curve.min_kw()
      and group.max_kw() == min(@max_kw() + curve.capacity_kw(), @limit_kw)
      and group.min_kw <= group.max_kw()
  }

  min_kw = @min_kw + curve.min_kw()
  max_kw = min(@max_kw() + curve.capacity_kw(), @limit_kw)
  if min_kw > max_kw { return none }

  // This is with the new machine at its lowest load. Its segments then fill in the rest.
  var least_power_w = List.filled(max_kw - min_kw + 1, Int.max_value())
  for at in 0..min(@least_power_w.size, least_power_w.size) {
    least_power_w[at] = @least_power_w[at] + curve.points[0].power_w
  }

  for at in 1..curve.points.size {
    from = curve.points[at - 1]
    offset = from.load_kw - curve.min_kw()
    if offset >= least_power_w.size { break }
    try_segment(@least_power_w, from, curve.points[at], edit least_power_w[offset..])
  }

  Group { limit_kw: @limit_kw, min_kw, least_power_w }
}

// Returns the most that two groups can carry within the limit, and the least power for that. It's
// none if their lowest loads add up to over the limit.
pub fn Group.best_with(self, other: Group) -> (Int, Int)? {
  total_kw = min(@max_kw() + other.max_kw(), @limit_kw)
  if @min_kw + other.min_kw > total_kw { return none }

  var power_w = Int.max_value()
  for kw in max(@min_kw, total_kw - other.max_kw())..=min(@max_kw(), total_kw - other.min_kw) {
    power_w = min(power_w, @power_at(kw) + other.power_at(total_kw - kw))
  }

  (total_kw, power_w)
}

// Lowers each `least[total]` to the best split of `total` between `others[taken]` and a machine
// that's `total - taken` along the segment.
//
// On a straight line, which of two values of `taken` is better doesn't depend on `total`. So this
// is a sliding-window minimum: `window` has those that are in reach and may yet be best, best
// first.
fn try_segment(others: [Int], from: Point, to: Point, edit least: [Int]) {
  width = to.load_kw - from.load_kw
  rise = to.power_w - from.power_w

  var window = Deque<Int>()
  for total in 0..min(least.size, others.size + width) {
    if total < others.size {
      while window.last() is some(last)
          and (others[total] - others[last]) * width <= (total - last) * rise {
        _ = window.pop_back()
      }

      window.push_back(total)
    }

    if window[0] < total - width { _ = window.pop_front() }
    taken = window[0]
    power_w = others[taken] + interpolate(from.power_w, to.power_w, total - taken, width)
    least[total] = min(least[total], power_w)
  }
}

pub spec fn total_capacity_kw(curves: [Curve]) -> Int { curves.sum(curve => curve.capacity_kw()) }

// Returns a load for each machine. Together they carry as much of the demand as they can, for the
// least power. One carries more than another only where bringing them closer would take more.
pub fn share(curves: [Curve], demand_kw: Kilowatts) -> List<Kilowatts> {
  require curves.sum(curve => curve.min_kw()) <= demand_kw
  claim result.size == curves.size
  claim every at, curve in curves { curve.min_kw() <= result[at] <= curve.capacity_kw() }
  claim result.sum() == min(demand_kw, total_capacity_kw(curves))
  claim every a in 0..curves.size {
    every b in 0..curves.size {
      evening_costs_power(curves[a], result[a], curves[b], result[b])
    }
  }

  // `groups[at]` has the machines that come before `curves[at]`.
  var groups: List<Group> = [Group(demand_kw)]
  for at, curve in curves {
    invariant groups[at].limit_kw == demand_kw
    invariant groups[at].max_kw() == min(demand_kw, total_capacity_kw(curves[..at]))

    groups.push(groups[at].plus(curve) else panic("the minimums fit"))
  }

  var loads = List<Kilowatts>.filled(curves.size, 0), left_kw = groups[curves.size].max_kw()
  for at, curve in reverse curves {
    invariant loads.size == curves.size and groups[at].min_kw <= left_kw <= groups[at].max_kw()
    invariant loads[at..].sum() + left_kw == groups[curves.size].max_kw()

    loads[at] = best_load(curve, groups[at], left_kw, left_kw / (at + 1))
    left_kw -= loads[at]
  }

  even_out(curves, edit loads)
  loads
}

// Returns the part of `total_kw` to give one machine, when `others` carry the rest. Of the parts
// that take equal power, it's the nearest to `even_kw`, which leaves `even_out` less to do.
fn best_load(curve: Curve, others: Group, total_kw: Int, even_kw: Int) -> Kilowatts {
  claim curve.min_kw() <= result <= curve.capacity_kw()
  claim others.min_kw <= total_kw - result <= others.max_kw()

  low = max(curve.min_kw(), total_kw - others.max_kw())
  high = min(curve.capacity_kw(), total_kw - others.min_kw)
  if low > high { panic("the machines can carry the total") }

  var best_kw = low, best_rank = (Int.max_value(), 0)
  for kw in low..=high {
    rank = (curve.power_at(kw) + others.power_at(total_kw - kw), (kw - even_kw).abs())
    if rank < best_rank { (best_kw, best_rank) = (kw, rank) }
  }

  best_kw
}
