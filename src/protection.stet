// The levels of protection that an hour can ask for, and the figures that say how far it's met.

part proofs/protection

import ./cost { Cost, weight_of }
import ./efficiency { curve_at }
import ./hourly { Hour }
import ./lineups {
  Lineup, are_prices, have_no_exposure, includes, is_in, is_part_of, max_machines, only,
}
import ./machine { Machine }
import ./rules
import ./units { Kilowatts }

// Which machines have to cover an hour's demand after the loss of any one.
pub type Protection =
  // None. This is zero in C.
  | not_asked
  // Those that are running or on standby.
  | standby
  // The running machines alone.
  | running

// Returns what these capacities leave beyond the demand once the largest is lost.
pub fn reserve_of(capacities: [Kilowatts], demand_kw: Kilowatts) -> Int {
  proved require capacities.size <= max_machines
  claim never panics
  claim result == rules.reserve_kw(capacities, demand_kw) and result >= -demand_kw

  capacities.sum() - (capacities.max() else 0) - demand_kw
}

// Returns each machine's capacity in hour number `at`, or 0 if it's in maintenance or outside its
// table.
pub fn plant_capacities(machines: [Machine], at: Size, hour: Hour) -> List<Kilowatts> {
  proved require rules.are_well_formed(machines)
  claim never panics
  claim rules.are_plant_capacities(machines, at, hour, result)

  machines.map(machine => capacity_of(machine, at, hour))
}

fn capacity_of(machine: Machine, at: Size, hour: Hour) -> Kilowatts {
  proved require rules.is_well_formed(machine)
  claim never panics
  claim rules.is_plant_capacity(machine, at, hour, result)

  if machine.is_in_maintenance(at) { return 0 }
  curve = curve_at(machine.rows, hour.outdoor) else return 0
  curve.capacity_kw()
}

// Returns the exposure that no lineup could avoid in hour number `at`.
pub fn plant_gap(machines: [Machine], at: Size, hour: Hour) -> Kilowatts {
  proved require rules.are_well_formed(machines)
  claim never panics
  claim rules.is_plant_gap(machines, at, hour, result)

  if hour.protection is :not_asked { return 0 }
  max(-reserve_of(plant_capacities(machines, at, hour), hour.demand_kw), 0)
}

// For each set of machines, how far its reserve in some hour is below zero.
pub type Gaps = List<Kilowatts>

fn gaps_at(machines: [Machine], at: Size, hour: Hour) -> Gaps {
  proved require rules.are_well_formed(machines)
  claim never panics
  claim are_gaps(machines, at, hour, result) and are_falling(result, machines.size)

  capacities = plant_capacities(machines, at, hour)
  prove capacities == true_capacities(machines, at, hour)
  gaps = List.filled_by(only(machines.size), set => gap_of(capacities, set, hour.demand_kw))
  proof gaps_are_falling(capacities, hour.demand_kw, gaps)
  gaps
}

fn gap_of(capacities: [Kilowatts], set: Lineup, demand_kw: Kilowatts) -> Kilowatts {
  proved require capacities.size <= max_machines
  claim never panics
  claim result == gap_among(capacities, set, demand_kw)

  counted: List<Kilowatts> =
    List.filled_by(capacities.size, m => if includes(set, m) { capacities[m] } else { 0 })
  prove counted == among(capacities, set)
  max(-reserve_of(counted, demand_kw), 0)
}

// Adds to each lineup's price the exposure that it's sure to have in hour number `at`. At standby,
// that takes every stopped machine to be available if it could work.
pub fn with_exposure(machines: [Machine], at: Size, hour: Hour, prices: [Cost?]) -> List<Cost?> {
  proved require rules.are_well_formed(machines)
  proved require are_prices(machines, at, hour, prices), have_no_exposure(prices)
  claim never panics
  claim are_prices(machines, at, hour, result) and have_exposure(machines, at, hour, result)

  if hour.protection is :not_asked { return prices }

  gaps = gaps_at(machines, at, hour)
  List.filled_by(prices.size, lineup => {
    price = try prices[lineup]
    counted = if hour.protection is :running { lineup } else { prices.size - 1 }
    Cost { ..price, exposure_kwh: max(gaps[counted], price.shortfall_kwh) }
  })
}

// Returns the gaps for an hour that asks for standby. Any other hour has none, since stopped
// machines don't count in it.
pub fn standby_gaps(machines: [Machine], at: Size, hour: Hour) -> Gaps {
  proved require rules.are_well_formed(machines)
  claim never panics
  claim are_standby_gaps(machines, at, hour, result) and are_falling(result, machines.size)

  if hour.protection is :standby { gaps_at(machines, at, hour) } else { [] }
}

// Returns the exposure that an hour has beyond its price's, if only the `available` machines are
// running or on standby.
pub fn added_exposure(gaps: [Kilowatts], available: Lineup, shortfall_kw: Int) -> Kilowatts {
  proved require gaps.is_empty() or 0 <= available < gaps.size
  claim never panics
  claim result == added_kw(gaps, available, shortfall_kw)

  if gaps.is_empty() { return 0 }
  plant_gap_kw = gaps[gaps.size - 1]
  max(gaps[available] - max(shortfall_kw, plant_gap_kw), 0)
}
