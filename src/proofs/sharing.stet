// Lemmas on why the groups have the least power for every total.

part of sharing

// The powers of a group, which are small enough that nothing overflows.
spec fn are_powers(powers: [Int]) -> Bool {
  0 < powers.size <= 1_000_001
    and every power_w in powers { 0 <= power_w <= max_machines * 1_000_000_000 }
}

// The power when a group carries its load number `taken`, and the rest of `total` is on a segment.
spec fn segment_split_w(others: [Int], from: Point, to: Point, total: Int, taken: Int) -> Int {
  require 0 <= taken < others.size

  others[taken] + on_line(0, from.power_w, to.load_kw - from.load_kw, to.power_w, total - taken)
}

// Whether `after_w` is the least of `before_w` and of all those splits.
spec fn is_lowered(
  others: [Int],
  from: Point,
  to: Point,
  total: Int,
  before_w: Int,
  after_w: Int,
) -> Bool {
  opaque

  first = max(0, total - (to.load_kw - from.load_kw))
  end = min(total + 1, others.size)
  after_w <= before_w
    and (every taken in first..end { after_w <= segment_split_w(others, from, to, total, taken) })
    and (after_w == before_w
      or any taken in first..end { after_w == segment_split_w(others, from, to, total, taken) })
}

// A lower rank means no more power, whatever the total.
spec fn ranks_on_line(others: [Int], width: Int, rise: Int) -> [Int] {
  range_list(0, others.size).map(taken => others[taken] * width - taken * rise)
}

// The window has positions from `first..end`, which rise in both position and rank. Any position
// that it leaves out ranks no lower than a later one that it has.
spec fn is_window(ranks: [Int], window: [Int], first: Int, end: Int) -> Bool {
  end <= ranks.size
    and (every taken in window { max(first, 0) <= taken < end })
    and (every b in 0..window.size {
      every a in 0..b {
        window[a] < window[b] and ranks[window[a]] <= ranks[window[b]]
      }
    })
    and every taken in max(first, 0)..end { is_outranked(ranks, window, taken) }
}

spec fn is_outranked(ranks: [Int], window: [Int], taken: Int) -> Bool {
  opaque

  any kept in window {
    0 <= taken <= kept < ranks.size and ranks[kept] <= ranks[taken]
  }
}

proof fn window_grows(ranks: [Int], window: [Int], kept: Int, first: Int, end: Int) {
  require is_window(ranks, window, first, end),
    max(first, 0) <= end < ranks.size,
    0 <= kept <= window.size
  require every at in kept..window.size { ranks[end] <= ranks[window[at]] }
  require kept == 0 or ranks[window[kept - 1]] <= ranks[end]
  claim is_window(ranks, window[..kept] + [end], first, end + 1)
}

proof fn window_slides(ranks: [Int], window: [Int], first: Int, end: Int) {
  require is_window(ranks, window, first - 1, end), max(first, 0) < end
  claim window.size > 0
  claim if window[0] < first {
    window.size > 1 and is_window(ranks, window[1..], first, end)
  } else {
    is_window(ranks, window, first, end)
  }
}

proof fn first_is_best(
  others: [Int],
  from: Point,
  to: Point,
  window: [Int],
  total: Int,
  before_w: Int,
) {
  spec width = to.load_kw - from.load_kw
  spec ranks = ranks_on_line(others, width, to.power_w - from.power_w)

  require width > 0,
    window.size > 0,
    is_window(ranks, window, total - width, min(total + 1, others.size))

  claim is_lowered(
    others,
    from,
    to,
    total,
    before_w,
    min(before_w, segment_split_w(others, from, to, total, window[0])),
  )

  prove every taken in max(0, total - width)..min(total + 1, others.size) {
    segment_split_w(others, from, to, total, window[0])
      <= segment_split_w(others, from, to, total, taken)
  } by {
    prove is_outranked(ranks, window, taken)
    lower_rank_is_no_worse(
      from.power_w,
      to.power_w,
      width,
      total,
      window[0],
      others[window[0]],
      taken,
      others[taken],
    )
  }
}

proof fn lower_rank_is_no_worse(
  from_w: Int,
  to_w: Int,
  width: Int,
  total: Int,
  a: Int,
  a_w: Int,
  b: Int,
  b_w: Int,
) {
  require width > 0, a_w * width - a * (to_w - from_w) <= b_w * width - b * (to_w - from_w)
  claim a_w + on_line(0, from_w, width, to_w, total - a)
    <= b_w + on_line(0, from_w, width, to_w, total - b)
}

// The power when a group carries its load number `taken`, and a machine carries the rest of their
// load number `total`.
spec fn split_w(others: [Int], curve: Curve, total: Int, taken: Int) -> Int {
  require 0 <= taken < others.size

  others[taken] + row_power_w(curve.points, curve.min_kw() + total - taken)
}

// Whether a power is the least of the splits that give the machine at most `top_kw`. If there are
// none, it's the largest number.
spec fn is_best_up_to(others: [Int], curve: Curve, top_kw: Int, total: Int, power_w: Int) -> Bool {
  opaque

  first = max(0, total - (top_kw - curve.min_kw()))
  end = min(total + 1, others.size)
  (every taken in first..end { power_w <= split_w(others, curve, total, taken) })
    and (power_w == Int.max_value()
      or any taken in first..end { power_w == split_w(others, curve, total, taken) })
}

spec fn are_best_up_to(others: [Int], curve: Curve, top_kw: Int, least: [Int]) -> Bool {
  every total, power_w in least { is_best_up_to(others, curve, top_kw, total, power_w) }
}

proof fn best_at_lowest_load(others: [Int], curve: Curve, least: [Int]) {
  require every at, power_w in least {
    power_w == if at < others.size { others[at] + curve.points[0].power_w } else { Int.max_value() }
  }

  claim are_best_up_to(others, curve, curve.min_kw(), least)
}

proof fn best_after_segment(others: [Int], curve: Curve, at: Int, before: [Int], after: [Int]) {
  require 0 < at < curve.points.size, after.size == before.size

  spec from = curve.points[at - 1]
  spec to = curve.points[at]
  spec offset = from.load_kw - curve.min_kw()

  require 0 <= offset < after.size, are_best_up_to(others, curve, from.load_kw, before)
  require every total in 0..offset { after[total] == before[total] }
  require every total in offset..after.size {
    is_lowered(others, from, to, total - offset, before[total], after[total])
  }

  claim are_best_up_to(others, curve, to.load_kw, after)

  prove every total, power_w in after {
    is_best_up_to(others, curve, to.load_kw, total, power_w)
  } by {
    if total >= offset {
      prove every taken in max(0, total - (to.load_kw - curve.min_kw()))..min(
        total - offset + 1,
        others.size,
      ) {
        split_w(others, curve, total, taken)
          == segment_split_w(others, from, to, total - offset, taken)
      } by {
        power_along_segment(curve, at, curve.min_kw() + total - taken)
      }
    }
  }
}

spec fn is_best_load(curve: Curve, others: Group, total_kw: Int, best_kw: Int) -> Bool {
  low = max(curve.min_kw(), total_kw - others.max_kw())
  high = min(curve.capacity_kw(), total_kw - others.min_kw)
  low <= best_kw <= high and every kw in low..=high {
    curve.power_at(best_kw) + others.power_at(total_kw - best_kw)
      <= curve.power_at(kw) + others.power_at(total_kw - kw)
  }
}

proof fn best_split_is_in_sum(group: Group, curve: Curve, sum: Group, total_kw: Int, best_kw: Int) {
  require group.is_valid(),
    sum.is_valid(),
    sum.is_sum(group, curve),
    sum.min_kw <= total_kw <= sum.max_kw()
  require is_best_load(curve, group, total_kw, best_kw)
  claim row_power_w(curve.points, best_kw) + group.power_at(total_kw - best_kw)
    == sum.power_at(total_kw)
}

pub proof fn sum_is_least(group: Group, curves: [Curve], curve: Curve, sum: Group, limit_kw: Int) {
  require curves.size < max_machines,
    group.is_valid(),
    group.is_least(curves, limit_kw),
    sum.is_sum(group, curve)
  claim sum.is_valid() and sum.is_least(curves + [curve], limit_kw)

  prove every total, power_w in sum.least_power_w {
    is_least_power(curves + [curve], sum.min_kw + total, power_w)
      and 0 <= power_w <= max_machines * 1_000_000_000
  } by {
    sum_can_draw(group, curves, curve, limit_kw, total, power_w)
    sum_must_draw(group, curves, curve, limit_kw, total, power_w)
    splits.power_is_bounded(curves + [curve], sum.min_kw + total, power_w)
  }
}

proof fn sum_can_draw(
  group: Group,
  curves: [Curve],
  curve: Curve,
  limit_kw: Int,
  total: Int,
  power_w: Int,
) {
  require curves.size < max_machines, group.is_valid(), group.is_least(curves, limit_kw)
  require 0 <= total < group.least_power_w.size + curve.capacity_kw() - curve.min_kw()
  require is_best_up_to(group.least_power_w, curve, curve.capacity_kw(), total, power_w)
  claim can_draw(curves + [curve], group.min_kw + curve.min_kw() + total, power_w)

  others = group.least_power_w
  first = max(0, total - (curve.capacity_kw() - curve.min_kw()))
  prove split_w(others, curve, total, first)
    == others[first] + curve.power_at(curve.min_kw() + total - first)
  prove every taken in first..min(total + 1, others.size) {
    can_draw(
      curves + [curve],
      group.min_kw + curve.min_kw() + total,
      split_w(others, curve, total, taken),
    )
  } by {
    kw = curve.min_kw() + total - taken
    splits.one_can_draw(curve, kw)
    splits.both_can_draw(
      curves,
      group.min_kw + taken,
      others[taken],
      [curve],
      kw,
      curve.power_at(kw),
    )
  }
}

proof fn sum_must_draw(
  group: Group,
  curves: [Curve],
  curve: Curve,
  limit_kw: Int,
  total: Int,
  power_w: Int,
) {
  spec total_kw = group.min_kw + curve.min_kw() + total

  require curves.size < max_machines, group.is_least(curves, limit_kw), total_kw <= limit_kw
  require is_best_up_to(group.least_power_w, curve, curve.capacity_kw(), total, power_w)

  claim must_draw(curves + [curve], total_kw, power_w)

  prove every loads: List<Kilowatts> {
    if are_covered(curves + [curve], loads) and loads.sum() == total_kw {
      total_power_w(curves + [curve], loads) >= power_w
    }
  } by {
    splits.parts_add_up(curves, [curve], loads)
    group_must_draw(group, curves, limit_kw, loads[..curves.size])
  }
}

proof fn group_must_draw(group: Group, curves: [Curve], limit_kw: Int, loads: [Kilowatts]) {
  require curves.size <= max_machines,
    group.is_least(curves, limit_kw),
    are_covered(curves, loads),
    loads.sum() <= limit_kw
  claim 0 <= loads.sum() - group.min_kw < group.least_power_w.size
  claim total_power_w(curves, loads) >= group.least_power_w[loads.sum() - group.min_kw]
}

pub proof fn stopped_adds_nothing(group: Group, curves: [Curve], limit_kw: Int) {
  require curves.size < max_machines, group.is_valid(), group.is_least(curves, limit_kw)
  claim group.is_least(curves + [Curve.stopped()], limit_kw)

  stopped = Curve.stopped()

  sum_is_least(group, curves, stopped, group, limit_kw)
}

// The power when one group carries `kw`, and another carries the rest of the total.
spec fn joined_w(a: Group, b: Group, total_kw: Int, kw: Int) -> Int {
  opaque

  (a.least_power_w.get(kw - a.min_kw) else 0)
    + (b.least_power_w.get(total_kw - kw - b.min_kw) else 0)
}

pub spec fn is_best_join(a: Group, b: Group, best: (Int, Int)?) -> Bool {
  require a.is_valid(), b.is_valid()

  (total_kw, power_w) = best else return a.min_kw + b.min_kw > a.limit_kw
  low = max(a.min_kw, total_kw - b.max_kw())
  high = min(a.max_kw(), total_kw - b.min_kw)
  total_kw == min(a.max_kw() + b.max_kw(), a.limit_kw)
    and (every kw in low..=high { power_w <= joined_w(a, b, total_kw, kw) })
    and any kw in low..=high { power_w == joined_w(a, b, total_kw, kw) }
}

pub proof fn join_is_least(
  a: Group,
  a_curves: [Curve],
  b: Group,
  b_curves: [Curve],
  limit_kw: Int,
  best: (Int, Int)?,
) {
  spec curves = a_curves + b_curves

  require curves.size <= max_machines, a.is_valid(), b.is_valid(), is_best_join(a, b, best)
  require a.is_least(a_curves, limit_kw), b.is_least(b_curves, limit_kw)

  claim if best is some((total_kw, power_w)) {
    total_kw == min(limit_kw, total_capacity_kw(curves))
      and is_least_power(curves, total_kw, power_w)
  } else {
    total_min_kw(curves) > limit_kw
  }

  (total_kw, power_w) = best else return
  prove every kw in max(a.min_kw, total_kw - b.max_kw())..=min(a.max_kw(), total_kw - b.min_kw) {
    can_draw(curves, total_kw, joined_w(a, b, total_kw, kw))
  } by {
    splits.both_can_draw(
      a_curves,
      kw,
      a.power_at(kw),
      b_curves,
      total_kw - kw,
      b.power_at(total_kw - kw),
    )
  }

  prove every loads: List<Kilowatts> {
    if are_covered(curves, loads) and loads.sum() == total_kw {
      total_power_w(curves, loads) >= power_w
    }
  } by {
    splits.parts_add_up(a_curves, b_curves, loads)
    group_must_draw(a, a_curves, limit_kw, loads[..a_curves.size])
    group_must_draw(b, b_curves, limit_kw, loads[a_curves.size..])
    prove power_w <= joined_w(a, b, total_kw, loads[..a_curves.size].sum())
  }
}
