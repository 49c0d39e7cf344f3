// Compares the planner with the model.

import random
import ./drawn { random_hour, random_machine, random_plant, with_random_levels, with_random_marks }
import ./model { best_by_trial, expect_even, expect_lawful, power, score_of }
import ../chiller { plan }
import ../src/efficiency { Point, Row }
import ../src/hourly { Hour }
import ../src/machine { Machine }

test "the plan is lawful and the best there is, and is refused only if there's none" (seed: u64) {
  var rng = random.new(seed)
  count = 1 + rng.below(4)
  machines = List.filled_by(count, _ => random_machine(edit rng))
  hours = List.filled_by(if count == 4 { 3 } else { 7 - count }, _ => random_hour(edit rng))
  expect_best(machines, hours)
  expect_best(machines, with_random_levels(edit rng, hours))
}

test "the plan is the best of those that respect the marks" (seed: u64) {
  var rng = random.new(seed)
  count = 1 + rng.below(4)
  var machines = with_random_marks(edit rng, List.filled_by(count, _ => random_machine(edit rng)))
  machines[rng.below(count)].is_spare_only = true
  hours = List.filled_by(if count == 4 { 3 } else { 7 - count }, _ => random_hour(edit rng))
  expect_best(machines, hours)
  expect_best(machines, with_random_levels(edit rng, hours))
}

fn expect_best(machines: [Machine], hours: [Hour]) {
  if best_by_trial(machines, hours) is some(best) {
    planned = plan(machines, hours)
    expect_lawful(machines, hours, planned)
    expect score_of(planned) == best and planned.is_optimal

    // A narrow search may do worse, but then it has to say so.
    for search_width in 1..=3 {
      hurried = plan(machines, hours, search_width)
      expect_lawful(machines, hours, hurried)
      if hurried.is_optimal { expect score_of(hurried) == best }
    }
  } else {
    expect plan(machines, hours) fails :unfinished_run(_)
  }
}

// Returns a row whose slopes are each about 1 or 2 times `sevenths / 7` watts a kilowatt. Among
// such rows many splits tie, and rounding sets others a watt apart.
fn row_with_ties(edit rng: random.Rng, sevenths: Int) -> Row {
  var points = List<Point>(), load_kw = rng.below(10), power_w = 200
  for _ in 0..1 + rng.below(4) {
    points.push(Point { load_kw, power_w })
    width = if rng.below(2) == 0 { 7 * (1 + rng.below(3)) } else { 1 + rng.below(20) }
    load_kw += width
    power_w += width * (1 + rng.below(2)) * sevenths / 7
  }

  Row { outdoor: 0, points }
}

test "no load could move to bring two machines closer for no more power" (seed: u64) {
  var rng = random.new(seed)
  sevenths = rng.below(22) - 7
  kinds = List.filled_by(1 + rng.below(5), _ => row_with_ties(edit rng, sevenths))
  machines = random_plant(edit rng, 2 + rng.below(7))
    .map(machine => { Machine { ..machine, rows: [kinds[rng.below(kinds.size)]] } })
  hours = List.filled_by(4, _ => Hour { demand_kw: rng.below(25 * machines.size), outdoor: 0 })

  planned = plan(machines, hours)
  for at, hour in hours { expect_even(machines, hour, planned.hours[at]) }
  expect plan(machines, hours) == planned
}

// Returns a row with figures of any size, whose loads seldom match another row's.
fn rough_row(edit rng: random.Rng, outdoor: Int) -> Row {
  var points = List<Point>(), load_kw = rng.below(200)
  for _ in 0..1 + rng.below(6) {
    points.push(Point { load_kw, power_w: rng.below(10.pow(1 + rng.below(9))) })
    load_kw += 1 + rng.below(300)
  }

  Row { outdoor, points }
}

test "power is rounded as the notes say, at any load and temperature" (seed: u64) {
  var rng = random.new(seed)
  rows = List.filled_by(3, at => rough_row(edit rng, 150 * at - rng.below(150)))
  machine = Machine {
    ..random_plant(edit rng, 1)[0],
    rows,
    min_run_hours: 0,
    min_rest_hours: 0,
    maintenance: [],
  }

  hours = List.filled_by(30, _ => Hour { demand_kw: rng.below(600), outdoor: rng.below(400) - 125 })

  for at, actual in plan([machine], hours).hours {
    Hour { demand_kw, outdoor, protection: _ } = hours[at]
    if demand_kw > 0 and power(machine, outdoor, demand_kw) is some(power_w) {
      expect (actual.cooling_kw, actual.power_w) == (demand_kw, power_w)
    }
  }
}
