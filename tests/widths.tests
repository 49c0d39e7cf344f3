// Where a plant has more states than the search has room for, the proofs say nothing of how good
// its plan is. These tests do.

import random
import ./drawn { random_hour, random_plant, with_random_levels }
import ./model { count_starts, expect_lawful, score_of }
import ../chiller { plan }
import ../src/efficiency { Point, Row }
import ../src/hourly { Hour }
import ../src/machine { Machine, Period }
import ../src/protection { Protection }

// Returns eight machines of 1 to 3 MW, which are stopped and well rested.
fn megawatt_plant(edit rng: random.Rng) -> List<Machine> {
  List.filled_by(8, _ => {
    capacity_kw = 1000 + rng.below(2001)
    rows = List.filled_by(2, heat => Row {
      outdoor: 400 * heat,
      points: List.filled_by(4, at => {
        load_kw = capacity_kw * (at + 1) / 4
        Point { load_kw, power_w: load_kw * (120 + 60 * heat + rng.below(50)) }
      }),
    })

    Machine {
      rows,
      min_run_hours: rng.below(5),
      min_rest_hours: rng.below(5),
      start_cost_wh: rng.below(60_000),
      maintenance: [],
      is_running: false,
      hours_in_state: 100,
    }
  })
}

// Returns a day whose demand rises to a peak and falls again. All the machines together could run
// in every hour of it, and meet its demand.
fn day_for(edit rng: random.Rng, machines: [Machine]) -> List<Hour> {
  capacity_kw = machines.sum(machine => machine.rows[0].points[3].load_kw)
  List.filled_by(24, at => {
    rise = 12 - (at - 12).abs()
    Hour {
      demand_kw: capacity_kw * (26 + 5 * rise + rng.below(10)) / 100,
      outdoor: 150 + 15 * rise,
    }
  })
}

test "an ordinary day for eight large machines is optimal at the default width" {
  set_time_limit(120s)
  var rng = random.new(each(1, 2, 3))
  machines = megawatt_plant(edit rng)
  hours = day_for(edit rng, machines)
  planned = plan(machines, hours)
  expect planned.is_optimal and planned.shortfall_kwh == 0

  // Even the narrowest search meets the demand, and wastes under a hundredth.
  hurried = score_of(plan(machines, hours, 1))
  expect hurried.shortfall_kwh == 0
  expect hurried.energy_and_starts_wh * 100 <= score_of(planned).energy_and_starts_wh * 101
}

test "an ordinary day for eight large machines has no exposure beyond its plant gap" {
  set_time_limit(120s)
  var rng = random.new(each(1, 2, 3))
  machines = megawatt_plant(edit rng)
  protection = each(Protection.standby, Protection.running)
  planned = plan(machines, day_for(edit rng, machines).map(hour => Hour { ..hour, protection }))
  expect planned.shortfall_kwh == 0 and planned.exposure_kwh == planned.plant_gap_kwh
}

test "asking for protection costs no cooling, however narrow the search" (seed: u64) {
  expect_no_cooling_lost(seed)
}

test "asking for protection costs no cooling on a day when it leads a narrow search astray" {
  expect_no_cooling_lost(47)
}

fn expect_no_cooling_lost(seed: u64) {
  var rng = random.new(seed)
  machines = random_plant(edit rng, 4)
  hours = List.filled_by(16, _ => random_hour(edit rng))
  asking = with_random_levels(edit rng, hours)
  for search_width in [1, 2, 5] {
    planned = plan(machines, asking, search_width)
    expect_lawful(machines, asking, planned)
    expect planned.shortfall_kwh <= plan(machines, hours, search_width).shortfall_kwh
  }
}

test "with no minimum times, the narrowest search is optimal" (seed: u64) {
  var rng = random.new(seed)
  machines = random_plant(edit rng, 8).map(machine => Machine {
    ..machine,
    min_run_hours: rng.below(2),
    min_rest_hours: rng.below(2),
  })

  hours = List.filled_by(6, _ => Hour { ..random_hour(edit rng), demand_kw: rng.below(30) })
  planned = plan(machines, hours, 1)
  expect_lawful(machines, hours, planned)
  expect planned.is_optimal
}

// Maintenance or the weather stops machine 0 for a while, so its minimum times keep it stopped for
// longer. The demand needs it only in hours when a lawful schedule runs it.
test "even the narrowest search plans around one machine's forced stop" (seed: u64) {
  var rng = random.new(seed)
  (min_run_hours, min_rest_hours) = (1 + rng.below(6), 1 + rng.below(6))
  is_running = rng.below(2) == 0
  from_hour = min_run_hours + rng.below(min_rest_hours)
  until_hour = from_hour + 1 + rng.below(3)
  is_too_hot = rng.below(2) == 0

  machines = List.filled_by(3, m => {
    points: List<Point> = [
      Point { load_kw: 0, power_w: rng.below(50) },
      Point { load_kw: 10, power_w: 50 + rng.below(100) },
    ]

    Machine {
      rows: [Row { outdoor: 0, points }, Row { outdoor: if m == 0 { 1 } else { 2 }, points }],
      min_run_hours: if m == 0 { min_run_hours } else { 0 },
      min_rest_hours: if m == 0 { min_rest_hours } else { 0 },
      start_cost_wh: rng.below(50),
      maintenance: if m == 0 and not is_too_hot { [Period { from_hour, until_hour }] } else { [] },
      is_running,
      hours_in_state: 100,
    }
  })

  start = if is_running { 0 } else { from_hour - min_run_hours }
  stop = if is_running { rng.below(from_hour + 1) } else { from_hour }
  restart = max(stop + min_rest_hours, until_hour)
  schedule = List.filled_by(1 + rng.below(18), at => start <= at < stop or at >= restart)
  expect count_starts(machines[0], schedule) is not none

  hours = List.filled_by(schedule.size, at => Hour {
    demand_kw: rng.below(if schedule[at] { 31 } else { 21 }),
    outdoor: if is_too_hot and from_hour <= at < until_hour { 2 } else { 0 },
  })

  expect plan(machines, hours, 1).shortfall_kwh == 0
}

test "machines that are held throughout leave the narrowest search optimal" (seed: u64) {
  var rng = random.new(seed)
  machines = random_plant(edit rng, 5).map(machine => {
    if rng.below(2) == 0 {
      return Machine { ..machine, min_run_hours: 1, min_rest_hours: 0 }
    }

    // It can idle, so it can finish its run.
    points: List<Point> = [Point { load_kw: 0, power_w: 300 }, Point { load_kw: 5, power_w: 400 }]
    Machine {
      ..machine,
      rows: [Row { outdoor: -10, points }, Row { outdoor: 10, points }],
      min_run_hours: 100,
      min_rest_hours: 100,
      maintenance: [],
    }
  })

  hours = List.filled_by(12, _ => random_hour(edit rng))
  expect plan(machines, hours, 1).is_optimal
}
