// What it means for a split of a load among machines to take the least power. Only claims use this.

part proofs/splits

import ./efficiency { Curve }
import ./hourly { Hour }
import ./lineups { max_machines }
import ./machine { Machine }
import ./rules { can_carry, no_loads_beat }
import ./table_rules { row_power_w }
import ./units { Kilowatts }

pub spec fn total_min_kw(curves: [Curve]) -> Int { curves.sum(curve => curve.min_kw()) }
pub spec fn total_capacity_kw(curves: [Curve]) -> Int { curves.sum(curve => curve.capacity_kw()) }

pub spec fn are_covered(curves: [Curve], loads: [Kilowatts]) -> Bool {
  loads.size == curves.size and every at, curve in curves { curve.covers(loads[at]) }
}

pub spec fn powers_w(curves: [Curve], loads: [Kilowatts]) -> [Int] {
  require loads.size == curves.size

  range_list(0, curves.size).map(at => row_power_w(curves[at].points, loads[at]))
}

pub spec fn total_power_w(curves: [Curve], loads: [Kilowatts]) -> Int {
  require loads.size == curves.size

  powers_w(curves, loads).sum()
}

// Whether some split of the total takes exactly this power.
pub spec fn can_draw(curves: [Curve], total_kw: Int, power_w: Int) -> Bool {
  opaque

  any loads: List<Kilowatts> {
    are_covered(curves, loads)
      and loads.sum() == total_kw
      and total_power_w(curves, loads) == power_w
  }
}

// Whether no split of the total takes less than this power.
pub spec fn must_draw(curves: [Curve], total_kw: Int, power_w: Int) -> Bool {
  opaque

  every loads: List<Kilowatts> {
    if are_covered(curves, loads) and loads.sum() == total_kw {
      total_power_w(curves, loads) >= power_w
    }
  }
}

pub spec fn is_least_power(curves: [Curve], total_kw: Int, power_w: Int) -> Bool {
  can_draw(curves, total_kw, power_w) and must_draw(curves, total_kw, power_w)
}

// Whether each curve is its machine's in this hour if that's running, and otherwise a stopped one.
pub spec fn are_curves_of(
  machines: [Machine],
  hour: Hour,
  running: [Bool],
  curves: [Curve],
) -> Bool {
  running.size == machines.size and curves.size == machines.size and every m, machine in machines {
    if running[m] {
      curves[m].matches(machine.rows, hour.outdoor)
    } else {
      curves[m] == Curve.stopped()
    }
  }
}
