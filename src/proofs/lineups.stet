// Lemmas on the bits of a lineup, and on why each lineup gets the right price.

part of lineups

pub proof fn highest_bit(lineup: Lineup, count: Int) {
  require 0 <= count < max_machines, 0 <= lineup < 1 << count
  claim not is_in(lineup, count) and is_in(lineup + (1 << count), count)
  claim every m in 0..count { is_in(lineup + (1 << count), m) == is_in(lineup, m) }
}

// One curve for each machine, in which those that aren't in the lineup are stopped.
spec fn running_curves(curves: [Curve?], lineup: Lineup) -> [Curve] {
  range_list(0, curves.size)
    .map(m => if is_in(lineup, m) { curves[m] else Curve.stopped() } else { Curve.stopped() })
}

spec fn has_curves(curves: [Curve?], lineup: Lineup) -> Bool {
  every m, curve in curves {
    if is_in(lineup, m) { curve is not none }
  }
}

spec fn is_group_for(curves: [Curve?], lineup: Lineup, demand_kw: Int, group: Group?) -> Bool {
  opaque

  if group is some(each) {
    has_curves(curves, lineup)
      and each.is_valid()
      and each.is_least(running_curves(curves, lineup), demand_kw)
  } else {
    not has_curves(curves, lineup) or total_min_kw(running_curves(curves, lineup)) > demand_kw
  }
}

// Whether `larger` is what comes of adding a machine to a group, where either may be missing.
spec fn is_larger(group: Group?, curve: Curve?, larger: Group?) -> Bool {
  before = group else return larger is none
  added = curve else return larger is none
  if larger is some(sum) { sum.is_sum(before, added) } else { not before.has_room_for(added) }
}

proof fn groups_double(
  curves: [Curve?],
  curve: Curve?,
  demand_kw: Int,
  groups: [Group?],
  larger: [Group?],
) {
  require curves.size < max_machines, groups.size == 1 << curves.size, larger.size == groups.size
  require every lineup, group in groups {
    is_group_for(curves, lineup, demand_kw, group) and is_larger(group, curve, larger[lineup])
  }

  claim every lineup, group in groups + larger {
    is_group_for(curves + [curve], lineup, demand_kw, group)
  }

  prove every lineup, group in groups + larger {
    is_group_for(curves + [curve], lineup, demand_kw, group)
  } by {
    if lineup < groups.size {
      group_without(curves, curve, demand_kw, lineup, group)
    } else {
      group_with(
        curves,
        curve,
        demand_kw,
        lineup - groups.size,
        groups[lineup - groups.size],
        group,
      )
    }
  }
}

proof fn group_without(
  curves: [Curve?],
  curve: Curve?,
  demand_kw: Int,
  lineup: Lineup,
  group: Group?,
) {
  require curves.size < max_machines,
    0 <= lineup < 1 << curves.size,
    is_group_for(curves, lineup, demand_kw, group)
  claim is_group_for(curves + [curve], lineup, demand_kw, group)

  highest_bit(lineup, curves.size)
  prove running_curves(curves + [curve], lineup)
    == running_curves(curves, lineup) + [Curve.stopped()]
  prove has_curves(curves + [curve], lineup) == has_curves(curves, lineup)
  if group is some(each) {
    sharing.stopped_adds_nothing(each, running_curves(curves, lineup), demand_kw)
  }
}

proof fn group_with(
  curves: [Curve?],
  curve: Curve?,
  demand_kw: Int,
  lineup: Lineup,
  group: Group?,
  larger: Group?,
) {
  require curves.size < max_machines,
    0 <= lineup < 1 << curves.size,
    is_group_for(curves, lineup, demand_kw, group)
  require is_larger(group, curve, larger)
  claim is_group_for(curves + [curve], lineup + (1 << curves.size), demand_kw, larger)

  highest_bit(lineup, curves.size)
  wider = lineup + (1 << curves.size)
  prove (curves + [curve])[curves.size] == curve
  prove has_curves(curves + [curve], wider) == (has_curves(curves, lineup) and curve is not none)
  if curve is some(added) {
    before = running_curves(curves, lineup)
    prove running_curves(curves + [curve], wider) == before + [added]
    prove total_min_kw(before + [added]) == total_min_kw(before) + added.min_kw()
    if group is some(each) and larger is some(sum) {
      sharing.sum_is_least(each, before, added, sum, demand_kw)
    }
  }
}
