// Prices every lineup that could run in an hour, taking each hour by itself.

part proofs/lineups

import ./cost { Cost, total_overflows, weight_of }
import ./efficiency { Curve, curve_at }
import ./hourly { Hour }
import ./machine { Machine }
import ./rules
import ./sharing { Group }
import ./splits { is_least_power, total_capacity_kw, total_min_kw }
import ./units { Hours, Kilowatts }

// The most machines in a plant. The work grows exponentially with their number.
export const max_machines = 8

// A set of machines, in which machine m is bit m.
pub type Lineup = Int

// For each machine, how many more hours it has to stay as it is.
pub type Holds = [Hours; max_machines]

pub fn only(machine: Int) -> Lineup {
  proved require 0 <= machine <= max_machines
  claim never panics

  1 << machine
}

pub fn includes(lineup: Lineup, machine: Int) -> Bool {
  proved require 0 <= machine < max_machines
  claim never panics
  claim result == is_in(lineup, machine)

  (lineup & only(machine)) != 0
}

pub spec fn is_in(lineup: Lineup, machine: Int) -> Bool {
  opaque

  0 <= machine < max_machines and (lineup & (1 << machine)) != 0
}

pub spec fn as_list(lineup: Lineup, count: Int) -> [Bool] {
  range_list(0, count).map(m => is_in(lineup, m))
}

pub spec fn is_part_of(part: Lineup, whole: Lineup, count: Int) -> Bool {
  every m in 0..count {
    if is_in(part, m) { is_in(whole, m) }
  }
}

pub spec fn lineup_of(running: [Bool]) -> Lineup {
  opaque

  last = running.last() else return 0
  lineup_of(running[..running.size - 1]) + if last { 1 << (running.size - 1) } else { 0 }
}

// The cost of the starts between two lineups, among the first `count` machines.
pub spec fn starts_weight(machines: [Machine], before: Lineup, after: Lineup, count: Int) -> Int {
  require count <= machines.size
  claim result >= 0

  if count <= 0 { return 0 }
  is_starting = is_in(after, count - 1) and not is_in(before, count - 1)
  starts_weight(machines, before, after, count - 1)
    + if is_starting { weight_of(0, 0, machines[count - 1].start_cost_wh, 1) } else { 0 }
}

pub fn start_cost(machines: [Machine], started: Lineup) -> Cost {
  proved require machines.size <= max_machines
  claim never panics except [total_overflows]
  claim result.weight() == starts_weight(machines, 0, started, machines.size)

  var cost = Cost {}
  for m, machine in machines {
    invariant cost.weight() == starts_weight(machines, 0, started, m)

    if includes(started, m) {
      cost = cost.plus(Cost { energy_wh: machine.start_cost_wh, starts: 1 })
    }
  }

  cost
}

// Whether a price is the least that any loads on these machines cost, or none if they can't run.
pub spec fn is_price(
  machines: [Machine],
  at: Int,
  hour: Hour,
  running: [Bool],
  price: Cost?,
) -> Bool {
  opaque

  cost = price else return not rules.can_run(machines, at, hour, running)
  rules.can_run(machines, at, hour, running)
    and cost.starts == 0
    and cost.shortfall_kwh >= 0
    and cost.energy_wh >= 0
    and rules.no_loads_beat(machines, hour, running, cost.shortfall_kwh, cost.energy_wh)
    and any loads: List<Kilowatts> {
      rules.can_carry(machines, hour, running, loads)
        and cost.shortfall_kwh == hour.demand_kw - loads.sum()
        and cost.energy_wh == rules.powers_w(machines, hour, running, loads).sum()
    }
}

pub spec fn are_prices(machines: [Machine], at: Int, hour: Hour, prices: [Cost?]) -> Bool {
  machines.size <= max_machines
    and prices.size == 1 << machines.size
    and every lineup, price in prices {
      is_price(machines, at, hour, as_list(lineup, machines.size), price)
    }
}

pub spec fn have_no_exposure(prices: [Cost?]) -> Bool {
  every each in prices {
    if each is some(cost) { cost.exposure_kwh == 0 }
  }
}

// Returns the cost of running each lineup in hour number `at`, apart from starts and exposure. It's
// none for a lineup with a machine that can't run then, or whose lowest loads add up to more than
// the demand.
pub fn price_lineups(machines: [Machine], at: Size, hour: Hour) -> List<Cost?> {
  proved require rules.are_well_formed(machines)
  claim never panics
  claim terminates
  claim are_prices(machines, at, hour, result) and have_no_exposure(result)

  curves: List<Curve?> = machines.map(machine => {
    if machine.is_in_maintenance(at) or machine.is_set_aside(at) { return none }
    curve_at(machine.rows, hour.outdoor)
  })

  // Joining two groups for one demand is far cheaper than building a group, so each lineup is a
  // group from one half of the plant and a group from the other.
  half = machines.size / 2
  lower = all_groups(curves[..half], hour.demand_kw)
  upper = all_groups(curves[half..], hour.demand_kw)

  var prices = List<Cost?>()
  for lineup in 0..only(machines.size) {
    invariant prices.size == lineup

    proof halves(lineup, half, machines.size)
    (low, high) = (lineup % lower.size, lineup / lower.size)
    cost = price(lower[low], upper[high], hour.demand_kw)
    proof halves_give_least(curves, half, lineup, hour.demand_kw, lower[low], upper[high], cost)
    proof least_is_price(machines, at, hour, curves, lineup, cost)
    prices.push(cost)
  }

  prices
}

// Returns the group for each lineup of these machines, or none for one that can't run.
fn all_groups(curves: [Curve?], demand_kw: Kilowatts) -> List<Group?> {
  proved require curves.size <= max_machines
  claim never panics
  claim terminates
  claim result.size == 1 << curves.size
  claim every lineup, group in result { is_group_for(curves, lineup, demand_kw, group) }

  var groups: List<Group?> = [Group(demand_kw)]
  for at, curve in curves {
    invariant every lineup, group in groups { is_group_for(curves[..at], lineup, demand_kw, group) }

    larger = groups.map(group => (try group).plus(try curve))
    proof groups_double(curves[..at], curve, demand_kw, groups, larger)
    groups.append(larger)
  }

  groups
}

fn price(lower: Group?, upper: Group?, demand_kw: Kilowatts) -> Cost? {
  proved require is_usable(lower), is_usable(upper)
  claim is_price_of_groups(lower, upper, demand_kw, result)
  claim if result is some(cost) { cost.exposure_kwh == 0 }

  (cooling_kw, power_w) = try (try lower).best_with(try upper)
  Cost { shortfall_kwh: demand_kw - cooling_kw, energy_wh: power_w }
}
