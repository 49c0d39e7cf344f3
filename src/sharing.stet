// Shares a load among running machines for the least power, exact to the kilowatt.
//
// A chiller's curve needn't be convex, so giving each kilowatt to whichever machine is cheapest at
// the margin can be wrong. This works out the least power for every total load, adding one machine
// at a time.

part proofs/sharing

import ./efficiency { Curve, Point, interpolate, power_along_segment }
import ./evening { even_out, evening_costs_power }
import ./lineups { max_machines }
import ./splits {
  are_covered, can_draw, is_least_power, must_draw, total_capacity_kw, total_min_kw, total_power_w,
}
import ./table_rules { on_line, row_power_w }
import ./units { Kilowatts }

// Some machines that run together. `least_power_w[i]` is the least that they draw to carry
// `min_kw + i`. The list ends at their capacity or at `limit_kw`, whichever is lower.
pub type Group { limit_kw: Kilowatts, min_kw: Kilowatts, least_power_w: List<Int> }

// Returns a group of no machines, which will never be asked to carry more than `limit_kw`.
pub fn Group.new(limit_kw: Kilowatts) -> Group {
  claim result.is_valid() and result.is_least([], limit_kw)

  proof splits.nothing_draws_nothing()
  Group { limit_kw, min_kw: 0, least_power_w: [0] }
}

fn Group.max_kw(self) -> Int { @min_kw + @least_power_w.size - 1 }
fn Group.power_at(self, load_kw: Int) -> Int { @least_power_w[load_kw - @min_kw] }

pub spec fn Group.is_valid(self) -> Bool {
  are_powers(@least_power_w) and @min_kw + @least_power_w.size - 1 <= @limit_kw
}

// Whether this has the least power of these machines, for every total that's within the limit.
pub spec fn Group.is_least(self, curves: [Curve], limit_kw: Int) -> Bool {
  opaque

  @limit_kw == limit_kw
    and @least_power_w.size > 0
    and @min_kw == total_min_kw(curves)
    and @min_kw + @least_power_w.size - 1 == min(limit_kw, total_capacity_kw(curves))
    and every at, power_w in @least_power_w { is_least_power(curves, @min_kw + at, power_w) }
}

pub spec fn Group.has_room_for(self, curve: Curve) -> Bool { @min_kw + curve.min_kw() <= @limit_kw }

// Whether this is what `plus` should return for a group and one more machine.
pub spec fn Group.is_sum(self, group: Group, curve: Curve) -> Bool {
  @limit_kw == group.limit_kw
    and @least_power_w.size > 0
    and @min_kw == group.min_kw + curve.min_kw()
    and @min_kw + @least_power_w.size
      == min(group.min_kw + group.least_power_w.size + curve.capacity_kw(), @limit_kw + 1)
    and every at, power_w in @least_power_w {
      is_best_up_to(group.least_power_w, curve, curve.capacity_kw(), at, power_w)
    }
}

// Returns the group with one more machine, or none if their lowest loads add up to over the limit.
pub fn Group.plus(self, curve: Curve) -> Group? {
  proved require @is_valid()
  claim never panics
  claim terminates
  claim if result is some(group) { group.is_sum(self, curve) } else { not @has_room_for(curve) }

  min_kw = @min_kw + curve.min_kw()
  max_kw = min(@max_kw() + curve.capacity_kw(), @limit_kw)
  if min_kw > max_kw { return none }

  // This is with the new machine at its lowest load. Its segments then fill in the rest.
  var least_power_w = List.filled(max_kw - min_kw + 1, Int.max_value())
  for at in 0..min(@least_power_w.size, least_power_w.size) {
    least_power_w[at] = @least_power_w[at] + curve.points[0].power_w
  }

  proof best_at_lowest_load(@least_power_w, curve, least_power_w)
  for at in 1..curve.points.size {
    // Each total has the best of the splits that use only the segments so far.
    invariant are_best_up_to(@least_power_w, curve, curve.points[at - 1].load_kw, least_power_w)

    from = curve.points[at - 1]
    offset = from.load_kw - curve.min_kw()
    if offset >= least_power_w.size { break }

    spec before = least_power_w
    try_segment(@least_power_w, from, curve.points[at], edit least_power_w[offset..])
    proof best_after_segment(@least_power_w, curve, at, before, least_power_w)
  }

  Group { limit_kw: @limit_kw, min_kw, least_power_w }
}

// Returns the most that two groups can carry within the limit, and the least power for that. It's
// none if their lowest loads add up to over the limit.
pub fn Group.best_with(self, other: Group) -> (Int, Int)? {
  proved require @is_valid(), other.is_valid()
  claim never panics
  claim is_best_join(self, other, result)

  total_kw = min(@max_kw() + other.max_kw(), @limit_kw)
  if @min_kw + other.min_kw > total_kw { return none }

  low = max(@min_kw, total_kw - other.max_kw())
  var power_w = Int.max_value()
  for kw in low..min(@max_kw(), total_kw - other.min_kw) + 1 {
    invariant if kw == low {
      power_w == Int.max_value()
    } else {
      any tried in low..kw { power_w == joined_w(self, other, total_kw, tried) }
    }

    power_w = min(power_w, @power_at(kw) + other.power_at(total_kw - kw))
  }

  (total_kw, power_w)
}

// Lowers each `least[total]` to the best split of `total` between `others[taken]` and a machine
// that's `total - taken` along the segment.
//
// On a straight line, which of two values of `taken` is better doesn't depend on `total`. So this
// is a sliding-window minimum: `window` has those that are in reach and may yet be best, best
// first.
fn try_segment(others: [Int], from: Point, to: Point, edit least: [Int]) {
  proved require are_powers(others), from.load_kw < to.load_kw
  claim never panics
  claim terminates
  claim least.size == (old least).size
  claim every total, power_w in least {
    is_lowered(others, from, to, total, (old least)[total], power_w)
  }

  width = to.load_kw - from.load_kw
  rise = to.power_w - from.power_w

  spec ranks = ranks_on_line(others, width, rise)
  var window = Deque<Int>()
  for total in 0..min(least.size, others.size + width) {
    invariant is_window(ranks, window.items(), total - 1 - width, min(total, others.size))

    if total < others.size {
      spec before = window.items()
      while window.last() is some(last)
          and (others[total] - others[last]) * width <= (total - last) * rise {
        invariant window.size <= before.size and window.items() == before[..window.size]

        // What has been dropped is no better than the new position, and leaves reach sooner.
        invariant every at in window.size..before.size { ranks[total] <= ranks[before[at]] }
        decreases window.size

        _ = window.pop_back()
      }

      proof window_grows(ranks, before, window.size, total - 1 - width, total)
      window.push_back(total)
    }

    proof window_slides(ranks, window.items(), total - width, min(total + 1, others.size))
    if window[0] < total - width { _ = window.pop_front() }
    taken = window[0]
    proof first_is_best(others, from, to, window.items(), total, least[total])

    power_w = others[taken] + interpolate(from.power_w, to.power_w, total - taken, width)
    least[total] = min(least[total], power_w)
  }
}

// Returns a load for each machine. Together they carry as much of the demand as they can, for the
// least power. One carries more than another only where bringing them closer would take more.
pub fn share(curves: [Curve], demand_kw: Kilowatts) -> List<Kilowatts> {
  require curves.sum(curve => curve.min_kw()) <= demand_kw
  proved require curves.size <= max_machines
  claim never panics
  claim terminates
  claim result.size == curves.size
  claim every at, curve in curves { curve.min_kw() <= result[at] <= curve.capacity_kw() }
  claim result.sum() == min(demand_kw, total_capacity_kw(curves))
  claim must_draw(curves, result.sum(), total_power_w(curves, result))
  claim every a in 0..curves.size {
    every b in 0..curves.size {
      evening_costs_power(curves[a], result[a], curves[b], result[b])
    }
  }

  // `groups[at]` has the machines that come before `curves[at]`.
  var groups: List<Group> = [Group(demand_kw)]
  for at, curve in curves {
    invariant groups.size == at + 1
    invariant every count, group in groups {
      group.is_valid() and group.is_least(curves[..count], demand_kw)
    }

    invariant every count in 0..at { groups[count + 1].is_sum(groups[count], curves[count]) }

    prove groups[at].min_kw + curve.min_kw() <= demand_kw by {
      prove total_min_kw(curves[..at + 1]) <= total_min_kw(curves)
    }

    group = groups[at].plus(curve) else panic("the minimums fit")
    proof sum_is_least(groups[at], curves[..at], curve, group, demand_kw)
    prove curves[..at] + [curve] == curves[..at + 1]
    groups.push(group)
  }

  var loads = List<Kilowatts>.filled(curves.size, 0), left_kw = groups[curves.size].max_kw()
  spec least_w = groups[curves.size].power_at(left_kw)
  for at, curve in reverse curves {
    invariant loads.size == curves.size and groups[at].min_kw <= left_kw <= groups[at].max_kw()
    invariant loads[at..].sum() + left_kw == groups[curves.size].max_kw()
    invariant every done in at..curves.size { curves[done].covers(loads[done]) }
    invariant total_power_w(curves[at..], loads[at..]) + groups[at].power_at(left_kw) == least_w

    load_kw = best_load(curve, groups[at], left_kw, left_kw / (at + 1))
    proof best_split_is_in_sum(groups[at], curve, groups[at + 1], left_kw, load_kw)
    proof splits.giving_one_more(curves, loads, at, load_kw)
    loads[at] = load_kw
    left_kw -= load_kw
  }

  prove curves[..curves.size] == curves and curves[0..] == curves and loads[0..] == loads
  prove curves[..0] == [] and groups[0].is_least([], demand_kw)
  prove left_kw == 0 and groups[0].power_at(0) == 0 by {
    splits.power_is_bounded([], 0, groups[0].power_at(0))
  }

  prove is_least_power(curves, loads.sum(), least_w)
  prove total_power_w(curves, loads) == least_w
  even_out(curves, edit loads)
  loads
}

// Returns the part of `total_kw` to give one machine, when `others` carry the rest. Of the parts
// that take equal power, it's the nearest to `even_kw`, which leaves `even_out` less to do.
fn best_load(curve: Curve, others: Group, total_kw: Int, even_kw: Int) -> Kilowatts {
  proved require others.is_valid(), 0 <= even_kw <= total_kw
  proved require others.min_kw + curve.min_kw() <= total_kw <= others.max_kw() + curve.capacity_kw()
  claim never panics
  claim is_best_load(curve, others, total_kw, result)

  low = max(curve.min_kw(), total_kw - others.max_kw())
  high = min(curve.capacity_kw(), total_kw - others.min_kw)
  if low > high { panic("the machines can carry the total") }

  var best_kw = low, best_rank = (Int.max_value(), 0)
  for kw in low..high + 1 {
    invariant if kw == low {
      best_rank.0 == Int.max_value()
    } else {
      best_rank.0 == curve.power_at(best_kw) + others.power_at(total_kw - best_kw)
    }

    rank = (curve.power_at(kw) + others.power_at(total_kw - kw), (kw - even_kw).abs())
    if rank < best_rank { (best_kw, best_rank) = (kw, rank) }
  }

  best_kw
}
