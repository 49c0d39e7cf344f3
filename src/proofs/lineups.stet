// Lemmas on the bits of a lineup, and on why each lineup gets the right price.

part of lineups

import ../table_rules

pub proof fn highest_bit(lineup: Lineup, count: Int) {
  require 0 <= count < max_machines, 0 <= lineup < 1 << count
  claim (lineup | (1 << count)) == lineup + (1 << count)
  claim not is_in(lineup, count) and is_in(lineup + (1 << count), count)
  claim every m in 0..count { is_in(lineup + (1 << count), m) == is_in(lineup, m) }
}

// One curve for each machine, in which those that aren't in the lineup are stopped.
spec fn running_curves(curves: [Curve?], lineup: Lineup) -> [Curve] {
  range_list(0, curves.size)
    .map(m => if is_in(lineup, m) { curves[m] else Curve.stopped() } else { Curve.stopped() })
}

spec fn has_curves(curves: [Curve?], lineup: Lineup) -> Bool {
  every m, curve in curves {
    if is_in(lineup, m) { curve is not none }
  }
}

spec fn is_group_for(curves: [Curve?], lineup: Lineup, demand_kw: Int, group: Group?) -> Bool {
  opaque

  if group is some(each) {
    has_curves(curves, lineup)
      and each.is_valid()
      and each.is_least(running_curves(curves, lineup), demand_kw)
  } else {
    not has_curves(curves, lineup) or total_min_kw(running_curves(curves, lineup)) > demand_kw
  }
}

// Whether `larger` is what comes of adding a machine to a group, where either may be missing.
spec fn is_larger(group: Group?, curve: Curve?, larger: Group?) -> Bool {
  before = group else return larger is none
  added = curve else return larger is none
  if larger is some(sum) { sum.is_sum(before, added) } else { not before.has_room_for(added) }
}

proof fn groups_double(
  curves: [Curve?],
  curve: Curve?,
  demand_kw: Int,
  groups: [Group?],
  larger: [Group?],
) {
  require curves.size < max_machines, groups.size == 1 << curves.size, larger.size == groups.size
  require every lineup, group in groups {
    is_group_for(curves, lineup, demand_kw, group) and is_larger(group, curve, larger[lineup])
  }

  claim every lineup, group in groups + larger {
    is_group_for(curves + [curve], lineup, demand_kw, group)
  }

  prove every lineup, group in groups + larger {
    is_group_for(curves + [curve], lineup, demand_kw, group)
  } by {
    if lineup < groups.size {
      group_without(curves, curve, demand_kw, lineup, group)
    } else {
      group_with(
        curves,
        curve,
        demand_kw,
        lineup - groups.size,
        groups[lineup - groups.size],
        group,
      )
    }
  }
}

proof fn group_without(
  curves: [Curve?],
  curve: Curve?,
  demand_kw: Int,
  lineup: Lineup,
  group: Group?,
) {
  require curves.size < max_machines,
    0 <= lineup < 1 << curves.size,
    is_group_for(curves, lineup, demand_kw, group)
  claim is_group_for(curves + [curve], lineup, demand_kw, group)

  highest_bit(lineup, curves.size)
  prove running_curves(curves + [curve], lineup)
    == running_curves(curves, lineup) + [Curve.stopped()]
  prove has_curves(curves + [curve], lineup) == has_curves(curves, lineup)
  if group is some(each) {
    sharing.stopped_adds_nothing(each, running_curves(curves, lineup), demand_kw)
  }
}

proof fn group_with(
  curves: [Curve?],
  curve: Curve?,
  demand_kw: Int,
  lineup: Lineup,
  group: Group?,
  larger: Group?,
) {
  require curves.size < max_machines,
    0 <= lineup < 1 << curves.size,
    is_group_for(curves, lineup, demand_kw, group)
  require is_larger(group, curve, larger)
  claim is_group_for(curves + [curve], lineup + (1 << curves.size), demand_kw, larger)

  highest_bit(lineup, curves.size)
  wider = lineup + (1 << curves.size)
  if curve is some(added) {
    before = running_curves(curves, lineup)
    prove running_curves(curves + [curve], wider) == before + [added]
    prove total_min_kw(before + [added]) == total_min_kw(before) + added.min_kw()
    if group is some(each) and larger is some(sum) {
      sharing.sum_is_least(each, before, added, sum, demand_kw)
    }
  }
}

spec fn is_usable(group: Group?) -> Bool {
  if group is some(each) { each.is_valid() }
}

proof fn halves(lineup: Lineup, half: Int, count: Int) {
  require 0 <= half <= count <= max_machines, 0 <= lineup < 1 << count
  claim 0 <= lineup % (1 << half) < 1 << half and 0 <= lineup / (1 << half) < 1 << (count - half)
  claim every m in 0..half { is_in(lineup % (1 << half), m) == is_in(lineup, m) }
  claim every m in 0..count - half { is_in(lineup / (1 << half), m) == is_in(lineup, half + m) }
}

// Whether each machine has its curve, or has none because it can't run in this hour.
spec fn are_offered(machines: [Machine], at: Int, hour: Hour, curves: [Curve?]) -> Bool {
  curves.size == machines.size and every m, machine in machines {
    if curves[m] is some(curve) {
      curve.matches(machine.rows, hour.outdoor) and rules.may_run(machine, at)
    } else {
      not rules.may_run(machine, at) or not table_rules.covers_weather(machine.rows, hour.outdoor)
    }
  }
}

spec fn is_price_of_groups(lower: Group?, upper: Group?, demand_kw: Int, price: Cost?) -> Bool {
  require is_usable(lower), is_usable(upper)

  a = lower else return price is none
  b = upper else return price is none
  cost = price else return sharing.is_best_join(a, b, none)
  cost.starts == 0 and sharing.is_best_join(a, b, (demand_kw - cost.shortfall_kwh, cost.energy_wh))
}

spec fn is_least_cost(curves: [Curve?], lineup: Lineup, demand_kw: Int, price: Cost?) -> Bool {
  running = running_curves(curves, lineup)
  cost = price else return not has_curves(curves, lineup) or total_min_kw(running) > demand_kw
  has_curves(curves, lineup)
    and cost.starts == 0
    and demand_kw - cost.shortfall_kwh == min(demand_kw, total_capacity_kw(running))
    and is_least_power(running, demand_kw - cost.shortfall_kwh, cost.energy_wh)
}

proof fn halves_give_least(
  curves: [Curve?],
  half: Int,
  lineup: Lineup,
  demand_kw: Int,
  lower: Group?,
  upper: Group?,
  price: Cost?,
) {
  require 0 <= half <= curves.size <= max_machines, 0 <= lineup < 1 << curves.size

  spec low = lineup % (1 << half)
  spec high = lineup / (1 << half)

  require is_group_for(curves[..half], low, demand_kw, lower),
    is_group_for(curves[half..], high, demand_kw, upper)
  require is_usable(lower), is_usable(upper), is_price_of_groups(lower, upper, demand_kw, price)

  claim is_least_cost(curves, lineup, demand_kw, price)

  halves(lineup, half, curves.size)

  first = running_curves(curves[..half], low)
  second = running_curves(curves[half..], high)
  prove running_curves(curves, lineup) == first + second
  prove total_min_kw(first + second) >= max(total_min_kw(first), total_min_kw(second))
  if lower is some(a) and upper is some(b) {
    if price is some(cost) {
      sharing.join_is_least(
        a,
        first,
        b,
        second,
        demand_kw,
        (demand_kw - cost.shortfall_kwh, cost.energy_wh),
      )
    } else {
      sharing.join_is_least(a, first, b, second, demand_kw, none)
    }
  }
}

proof fn least_is_price(
  machines: [Machine],
  at: Int,
  hour: Hour,
  curves: [Curve?],
  lineup: Lineup,
  price: Cost?,
) {
  require machines.size <= max_machines, are_offered(machines, at, hour, curves)
  require is_least_cost(curves, lineup, hour.demand_kw, price)
  claim is_price(machines, at, hour, as_list(lineup, machines.size), price)

  running = as_list(lineup, machines.size)
  working = running_curves(curves, lineup)
  if not has_curves(curves, lineup) { return }

  prove every loads: List<Kilowatts> {
    rules.can_carry(machines, hour, running, loads)
        == (splits.are_covered(working, loads) and loads.sum() <= hour.demand_kw)
      and if splits.are_covered(working, loads) {
        loads.sum() >= total_min_kw(working)
          and rules.powers_w(machines, hour, running, loads).sum()
            == splits.total_power_w(working, loads)
      }
  } by {
    splits.same_by_the_tables(machines, hour, running, working, loads)
    if splits.are_covered(working, loads) { splits.total_is_covered(working, loads) }
  }

  if price is some(cost) {
    splits.best_by_the_tables(machines, hour, running, working, cost.energy_wh)
    splits.power_is_bounded(working, hour.demand_kw - cost.shortfall_kwh, cost.energy_wh)
  }
}

pub proof fn members_of(running: [Bool]) {
  require running.size <= max_machines
  claim 0 <= lineup_of(running) < 1 << running.size
  claim every m, is_running in running { is_in(lineup_of(running), m) == is_running }

  if running.size > 0 {
    members_of(running[..running.size - 1])
    highest_bit(lineup_of(running[..running.size - 1]), running.size - 1)
  }
}

pub proof fn same_members(a: Lineup, b: Lineup, count: Int) {
  require 0 <= count <= max_machines, 0 <= a < 1 << count, 0 <= b < 1 << count
  require every m in 0..count { is_in(a, m) == is_in(b, m) }
  decreases count
  claim a == b

  if count > 0 {
    top = 1 << (count - 1)
    (low_a, low_b) = (if a < top { a } else { a - top }, if b < top { b } else { b - top })
    highest_bit(low_a, count - 1)
    highest_bit(low_b, count - 1)
    same_members(low_a, low_b, count - 1)
  }
}

pub proof fn none_and_all(count: Int) {
  require 0 <= count <= max_machines
  claim every m in 0..count { not is_in(0, m) and is_in((1 << count) - 1, m) }
}

pub proof fn switching_one(lineup: Lineup, machine: Int, count: Int) {
  require 0 <= machine < count <= max_machines, 0 <= lineup < 1 << count
  claim 0 <= (lineup ^ (1 << machine)) < 1 << count
  claim every m in 0..count {
    is_in(lineup ^ (1 << machine), m) == (is_in(lineup, m) != (m == machine))
  }
}

// A change that starts no machine that another doesn't costs no more.
pub proof fn fewer_starts(
  machines: [Machine],
  before: Lineup,
  after: Lineup,
  other_before: Lineup,
  other_after: Lineup,
  count: Int,
) {
  require count <= machines.size
  require every m in 0..count {
    if is_in(after, m) and not is_in(before, m) {
      is_in(other_after, m) and not is_in(other_before, m)
    }
  }

  claim starts_weight(machines, before, after, count)
    <= starts_weight(machines, other_before, other_after, count)

  if count > 0 {
    fewer_starts(machines, before, after, other_before, other_after, count - 1)
  }
}

pub proof fn one_start(machines: [Machine], machine: Int, count: Int) {
  require 0 <= machine < machines.size <= max_machines, count <= machines.size
  claim starts_weight(machines, 0, 1 << machine, count)
    == if machine < count { weight_of(0, 0, machines[machine].start_cost_wh, 1) } else { 0 }

  if count > 0 { one_start(machines, machine, count - 1) }
}

pub proof fn bit_operations(a: Lineup, b: Lineup) {
  require 0 <= a < 1 << max_machines, 0 <= b < 1 << max_machines
  claim 0 <= (a | b) < 1 << max_machines and 0 <= (a ^ b) < 1 << max_machines and 0 <= (a & ~b) <= a
  claim every m in 0..max_machines { is_in(a | b, m) == (is_in(a, m) or is_in(b, m)) }
  claim every m in 0..max_machines { is_in(a ^ b, m) == (is_in(a, m) != is_in(b, m)) }
  claim every m in 0..max_machines { is_in(a & ~b, m) == (is_in(a, m) and not is_in(b, m)) }
}

pub proof fn one_member(machine: Int) {
  require 0 <= machine < max_machines
  claim 0 < 1 << machine < 1 << max_machines
  claim every m in 0..max_machines { is_in(1 << machine, m) == (m == machine) }
}

pub proof fn no_other_members(lineup: Lineup, count: Int) {
  require 0 <= count <= max_machines, 0 <= lineup < 1 << count
  claim lineup < 1 << max_machines and every m in count..max_machines { not is_in(lineup, m) }
}
