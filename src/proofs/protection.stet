// What the gaps hold, and lemmas on why one more available machine never adds exposure.

part of protection

pub spec fn among(capacities: [Kilowatts], set: Lineup) -> [Kilowatts] {
  range_list(0, capacities.size).map(m => if is_in(set, m) { capacities[m] } else { 0 })
}

spec fn gap_among(capacities: [Kilowatts], set: Lineup, demand_kw: Int) -> Int {
  opaque

  max(-rules.reserve_kw(among(capacities, set), demand_kw), 0)
}

spec fn true_capacity(machine: Machine, at: Int, hour: Hour) -> Kilowatts {
  opaque

  claim every kw: Kilowatts {
    if rules.is_plant_capacity(machine, at, hour, kw) { result == kw }
  }

  range_list(0, 1_000_001).first_where(kw => rules.is_plant_capacity(machine, at, hour, kw)) else 0
}

spec fn true_capacities(machines: [Machine], at: Int, hour: Hour) -> [Kilowatts] {
  machines.map(machine => true_capacity(machine, at, hour))
}

// How far the reserve of a set of machines is below zero in hour number `at`.
pub spec fn gap_kw(machines: [Machine], at: Size, hour: Hour, set: Lineup) -> Int {
  opaque

  claim 0 <= result <= hour.demand_kw

  if machines.size > max_machines { return 0 }
  gap_among(true_capacities(machines, at, hour), set, hour.demand_kw)
}

pub spec fn are_gaps(machines: [Machine], at: Size, hour: Hour, gaps: [Kilowatts]) -> Bool {
  machines.size <= max_machines
    and gaps.size == 1 << machines.size
    and every set, gap in gaps { gap == gap_kw(machines, at, hour, set) }
}

pub spec fn are_standby_gaps(machines: [Machine], at: Size, hour: Hour, gaps: [Kilowatts]) -> Bool {
  if hour.protection is :standby { are_gaps(machines, at, hour, gaps) } else { gaps.size == 0 }
}

// Whether each price has the exposure that `with_exposure` should give it.
pub spec fn have_exposure(machines: [Machine], at: Size, hour: Hour, prices: [Cost?]) -> Bool {
  opaque

  every lineup, price in prices {
    if price is some(cost) {
      cost.exposure_kwh == match hour.protection {
        :not_asked => 0
        :standby => max(gap_kw(machines, at, hour, prices.size - 1), cost.shortfall_kwh)
        :running => max(gap_kw(machines, at, hour, lineup), cost.shortfall_kwh)
      }
    }
  }
}

// A set's gap is that of any capacities that count just its machines.
pub proof fn gap_is_counted(
  machines: [Machine],
  at: Size,
  hour: Hour,
  set: Lineup,
  counted: [Kilowatts],
) {
  require rules.are_well_formed(machines), counted.size == machines.size
  require every m, machine in machines {
    if is_in(set, m) {
      rules.is_plant_capacity(machine, at, hour, counted[m])
    } else {
      counted[m] == 0
    }
  }

  claim gap_kw(machines, at, hour, set) == max(-rules.reserve_kw(counted, hour.demand_kw), 0)

  prove counted == among(true_capacities(machines, at, hour), set)
}

proof fn more_has_more_reserve(less: [Kilowatts], more: [Kilowatts], demand_kw: Int) {
  require less.size == more.size, every m, kw in less { kw <= more[m] }
  claim rules.reserve_kw(less, demand_kw) <= rules.reserve_kw(more, demand_kw)
}

proof fn gaps_are_falling(capacities: [Kilowatts], demand_kw: Int, gaps: [Kilowatts]) {
  require capacities.size <= max_machines
  require every set, gap in gaps { gap == gap_among(capacities, set, demand_kw) }
  claim are_falling(gaps, capacities.size)

  prove every whole in 0..gaps.size {
    every part in 0..gaps.size {
      if is_part_of(part, whole, capacities.size) { gaps[whole] <= gaps[part] }
    }
  } by {
    more_has_more_reserve(among(capacities, part), among(capacities, whole), demand_kw)
  }
}

// Whether no set of machines has a larger gap than any part of it.
pub spec fn are_falling(gaps: [Kilowatts], count: Int) -> Bool {
  opaque

  every whole in 0..gaps.size {
    every part in 0..gaps.size {
      if is_part_of(part, whole, count) { gaps[whole] <= gaps[part] }
    }
  }
}

pub spec fn are_usable(gaps: [Gaps], machine_count: Int, hour_count: Int) -> Bool {
  0 <= machine_count <= max_machines and gaps.size == hour_count and every each in gaps {
    (each.size == 0 or each.size == 1 << machine_count) and are_falling(each, machine_count)
  }
}

pub spec fn added_kw(gaps: [Kilowatts], available: Lineup, shortfall_kw: Int) -> Int {
  opaque

  claim 0 <= result <= 1_000_000 and if gaps.size == 0 { result == 0 }

  if not (0 <= available < gaps.size) { return 0 }
  max(gaps[available] - max(shortfall_kw, gaps[gaps.size - 1]), 0)
}

// An hour's price, with the exposure that's added when only some machines are available.
pub spec fn exposed_weight(gaps: [Kilowatts], available: Lineup, price: Cost) -> Int {
  price.weight() + weight_of(0, added_kw(gaps, available, price.shortfall_kwh), 0, 0)
}

pub proof fn more_available_costs_less(
  gaps: [Kilowatts],
  count: Int,
  more: Lineup,
  cheaper: Cost,
  fewer: Lineup,
  dearer: Cost,
) {
  require 0 <= count <= max_machines,
    gaps.size == 0 or gaps.size == 1 << count,
    are_falling(gaps, count)
  require 0 <= more < 1 << count, 0 <= fewer < 1 << count, is_part_of(fewer, more, count)
  require cheaper.weight() <= dearer.weight()
  claim exposed_weight(gaps, more, cheaper) <= exposed_weight(gaps, fewer, dearer)
}
