// Draws requests at random, with figures small enough for the model to try every load.

import random
import ../src/efficiency { Point, Row }
import ../src/hourly { Hour }
import ../src/machine { Machine, Period }
import ../src/protection { Protection }

// Every power is a multiple of `unit_w`, points are at most 4 kW apart and rows are 4 tenths of a
// degree apart. So a unit of 48 needs no rounding and gives many ties, and the others need it.
fn random_row(edit rng: random.Rng, outdoor: Int, unit_w: Int) -> Row {
  var points = List<Point>(), load_kw = rng.below(3)
  for _ in 0..1 + rng.below(3) {
    points.push(Point { load_kw, power_w: unit_w * (load_kw + rng.below(6)) })
    load_kw += 1 + rng.below(4)
  }

  Row { outdoor, points }
}

pub fn random_machine(edit rng: random.Rng) -> Machine {
  from_hour = rng.below(12) - 2
  unit_w = [48, 48, 47, 1][rng.below(4)]
  Machine {
    rows: List.filled_by(3, at => random_row(edit rng, 4 * at, unit_w)),
    min_run_hours: rng.below(5),
    min_rest_hours: rng.below(5),
    start_cost_wh: 24 * rng.below(5),
    maintenance: [Period { from_hour, until_hour: from_hour + rng.below(3) }],
    is_running: rng.below(2) == 0,
    hours_in_state: rng.below(6),
  }
}

// Returns machines that are free to stop at once, so that there's always a plan.
pub fn random_plant(edit rng: random.Rng, count: Size) -> List<Machine> {
  List.filled_by(count, _ => {
    machine = random_machine(edit rng)
    Machine {
      ..machine,
      hours_in_state: if machine.is_running { 5 } else { machine.hours_in_state },
    }
  })
}

pub fn random_hour(edit rng: random.Rng) -> Hour {
  outdoor = if rng.below(12) == 0 { 10 * rng.below(2) - 1 } else { rng.below(9) }
  Hour { demand_kw: rng.below(13), outdoor }
}

// Has every hour ask for the same level, or each for its own.
pub fn with_random_levels(edit rng: random.Rng, hours: [Hour]) -> List<Hour> {
  common = Protection.all.get(1 + rng.below(3))
  hours.map(hour => Hour { ..hour, protection: common else Protection.all[rng.below(3)] })
}

// Marks about a third of the machines as spare only.
pub fn with_random_marks(edit rng: random.Rng, machines: [Machine]) -> List<Machine> {
  machines.map(machine => Machine { ..machine, is_spare_only: rng.below(3) == 0 })
}
