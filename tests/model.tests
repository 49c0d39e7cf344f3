// Compares the planner with a model that tries every schedule and every split of the load. The
// model is written from the rules, and calls none of the planner's code.

import random
import ../chiller { Plan, first_search, plan }
import ../src/efficiency { Point, Row }
import ../src/hourly { Hour, HourPlan }
import ../src/machine { Machine, Period }
import ../src/protection { Protection }
import ../src/terms { price_hours }

// Every power is a multiple of `unit_w`, points are at most 4 kW apart and rows are 4 tenths of a
// degree apart. So a unit of 48 needs no rounding and gives many ties, and the others need it.
fn random_row(edit rng: random.Rng, outdoor: Int, unit_w: Int) -> Row {
  var points = List<Point>(), load_kw = rng.below(3)
  for _ in 0..1 + rng.below(3) {
    points.push(Point { load_kw, power_w: unit_w * (load_kw + rng.below(6)) })
    load_kw += 1 + rng.below(4)
  }

  Row { outdoor, points }
}

fn random_machine(edit rng: random.Rng) -> Machine {
  from_hour = rng.below(12) - 2
  unit_w = [48, 48, 47, 1][rng.below(4)]
  Machine {
    rows: List.filled_by(3, at => random_row(edit rng, 4 * at, unit_w)),
    min_run_hours: rng.below(5),
    min_rest_hours: rng.below(5),
    start_cost_wh: 24 * rng.below(5),
    maintenance: [Period { from_hour, until_hour: from_hour + rng.below(3) }],
    is_running: rng.below(2) == 0,
    hours_in_state: rng.below(6),
  }
}

fn random_hour(edit rng: random.Rng) -> Hour {
  outdoor = if rng.below(12) == 0 { 10 * rng.below(2) - 1 } else { rng.below(9) }
  Hour { demand_kw: rng.below(13), outdoor }
}

// Has every hour ask for the same level, or each for its own.
fn with_random_levels(edit rng: random.Rng, hours: [Hour]) -> List<Hour> {
  common = Protection.all.get(1 + rng.below(3))
  hours.map(hour => Hour { ..hour, protection: common else Protection.all[rng.below(3)] })
}

// Marks about a third of the machines as spare only.
fn with_random_marks(edit rng: random.Rng, machines: [Machine]) -> List<Machine> {
  machines.map(machine => Machine { ..machine, is_spare_only: rng.below(3) == 0 })
}

// The power at some load, or at some temperature.
data Reading { position: Int, power_w: Int }

// Reads the straight line through two readings, and rounds up.
fn on_line(a: Reading, b: Reading, position: Int) -> Int {
  if a.position == b.position { return a.power_w }
  weighted = a.power_w * (b.position - position) + b.power_w * (position - a.position)
  weighted.ceil_div(b.position - a.position)
}

fn reading(position: Int, power_w: Int) -> Reading { Reading { position, power_w } }

fn power_in_row(row: Row, kw: Int) -> Int? {
  a = try row.points.last_where(point => point.load_kw <= kw)
  b = try row.points.first_where(point => point.load_kw >= kw)
  on_line(reading(a.load_kw, a.power_w), reading(b.load_kw, b.power_w), kw)
}

fn blended_power(a: Row, b: Row, outdoor: Int, kw: Int) -> Int? {
  cool = reading(a.outdoor, try power_in_row(a, kw))
  warm = reading(b.outdoor, try power_in_row(b, kw))
  on_line(cool, warm, outdoor)
}

// Takes the three steps that NOTES.md gives.
fn power(machine: Machine, outdoor: Int, kw: Int) -> Int? {
  a = try machine.rows.last_where(row => row.outdoor <= outdoor)
  b = try machine.rows.first_where(row => row.outdoor >= outdoor)
  listed = (a.points + b.points).map(point => Int(point.load_kw))
  below = try listed.filter(load => load <= kw).max()
  above = try listed.filter(load => load >= kw).min()
  on_line(
    reading(below, try blended_power(a, b, outdoor, below)),
    reading(above, try blended_power(a, b, outdoor, above)),
    kw,
  )
}

fn is_out(machine: Machine, at: Int) -> Bool {
  machine.maintenance.any(period => period.from_hour <= at and at < period.until_hour)
}

// A schedule says whether one machine runs in each hour. This returns its number of starts, or none
// if it breaks a rule.
fn count_starts(machine: Machine, schedule: [Bool]) -> Int? {
  var was_running = machine.is_running, since = -machine.hours_in_state, starts = 0
  for at, is_running in schedule {
    if is_running and is_out(machine, at) { return none }
    if is_running == was_running { continue }
    if at - since < if was_running { machine.min_run_hours } else { machine.min_rest_hours } {
      return none
    }

    if is_running {
      if any later in at..at + machine.min_run_hours { is_out(machine, later) } { return none }
      starts += 1
    }

    (was_running, since) = (is_running, at)
  }

  starts
}

// A spare-only machine is never started, and there's no hour in which it runs but could have
// stopped.
fn respects_mark(machine: Machine, schedule: [Bool]) -> Bool {
  if not machine.is_spare_only { return true }
  count_starts(machine, schedule) == 0 and every at, is_running in schedule {
    if is_running { count_starts(machine, schedule[..at] + [false]) is none }
  }
}

data Split { shortfall_kw: Int, power_w: Int }

Split is Ordered

// Returns the least shortfall, and then the least power, that these machines can reach if they all
// run.
fn best_split(running: [Machine], outdoor: Int, demand_kw: Int) -> Split? {
  first = running.first() else return Split { shortfall_kw: demand_kw, power_w: 0 }
  var options = List<Split>()
  for kw in 0..=demand_kw {
    own_w = power(first, outdoor, kw) else continue
    others = best_split(running[1..], outdoor, demand_kw - kw) else continue
    options.push(Split { ..others, power_w: own_w + others.power_w })
  }

  options.min()
}

fn bits(number: Int, count: Size) -> List<Bool> {
  List.filled_by(count, at => (number >> at) % 2 == 1)
}

fn reserve(offers: [Int], hour: Hour) -> Int {
  offers.sorted()[..offers.size - 1].sum() - hour.demand_kw
}

// What a machine's capacity counts for, at the level that the hour asks for.
fn counted_kw(machine: Machine, schedule: [Bool], at: Size, hour: Hour) -> Int {
  if hour.protection is :running and not schedule[at] { return 0 }
  available_kw(machine, schedule, at, hour)
}

fn exposure(counted: [Int], hour: Hour, shortfall: Int) -> Int {
  if hour.protection is :not_asked { 0 } else { max(-reserve(counted, hour), shortfall) }
}

// What plans are compared by, in this order.
data Score { shortfall_kwh: Int, exposure_kwh: Int, energy_and_starts_wh: Int, starts: Int }

Score is Ordered

// A schedule for each of the first few machines.
data Trial {
  // The set that runs in each hour.
  sets: List<Int>,
  // What each machine counts for in each hour.
  counted: List<List<Int>> = [],
  start_cost_wh: Int = 0,
  starts: Int = 0,
}

// Returns the best score of any plan, or none if the rules allow no plan.
fn best_by_trial(machines: [Machine], hours: [Hour]) -> Score? {
  splits = hours.map(hour => List.filled_by(1 << machines.size, set => {
    var running = List<Machine>()
    for m, is_in in bits(set, machines.size) {
      if is_in { running.push(machines[m]) }
    }

    best_split(running, hour.outdoor, hour.demand_kw)
  }))

  var trials: List<Trial> = [Trial { sets: List.filled(hours.size, 0) }]
  for m, machine in machines {
    var wider = List<Trial>()
    for number in 0..1 << hours.size {
      schedule = bits(number, hours.size)
      starts = count_starts(machine, schedule) else continue
      if not respects_mark(machine, schedule) { continue }
      own = List.filled_by(hours.size, at => counted_kw(machine, schedule, at, hours[at]))
      for trial in trials {
        wider.push(Trial {
          sets: List.filled_by(hours.size, at => trial.sets[at] + (Int(schedule[at]) << m)),
          counted: trial.counted + [own],
          start_cost_wh: trial.start_cost_wh + starts * machine.start_cost_wh,
          starts: trial.starts + starts,
        })
      }
    }

    trials = wider
  }

  trials.filter_map(trial => trial.score(hours, splits)).min()
}

// `splits[at][set]` is the best split for a set of machines in an hour, or none if it can't run.
fn Trial.score(self, hours: [Hour], splits: [List<Split?>]) -> Score? {
  var shortfall_kwh = 0, exposure_kwh = 0, energy_and_starts_wh = @start_cost_wh
  for at, set in @sets {
    split = try splits[at][set]
    shortfall_kwh += split.shortfall_kw
    exposure_kwh += exposure(@counted.map(own => own[at]), hours[at], split.shortfall_kw)
    energy_and_starts_wh += split.power_w
  }

  Score { shortfall_kwh, exposure_kwh, energy_and_starts_wh, starts: @starts }
}

fn score_of(planned: Plan) -> Score {
  Score {
    shortfall_kwh: planned.shortfall_kwh,
    exposure_kwh: planned.exposure_kwh,
    energy_and_starts_wh: planned.energy_wh + planned.start_cost_wh,
    starts: planned.hours.sum(hour => hour.assignments.count(each => each.is_starting)),
  }
}

// What a machine could carry in an hour: it either runs, or could have been started then.
fn available_kw(machine: Machine, schedule: [Bool], at: Size, hour: Hour) -> Int {
  if not schedule[at] {
    had_run = if at == 0 { machine.is_running } else { schedule[at - 1] }
    if had_run and machine.min_rest_hours > 0 { return 0 }
    if any later in at..at + machine.min_run_hours { is_out(machine, later) } { return 0 }
    if count_starts(machine, schedule[..at] + [true]) is none { return 0 }
  }

  capacity_kw(machine, hour)
}

fn capacity_kw(machine: Machine, hour: Hour) -> Int {
  for kw in reverse 0..12 {
    if power(machine, hour.outdoor, kw) is not none { return kw }
  }

  0
}

// Tries every move of load from one running machine to another. Any that narrows their gap has to
// leave a table or take more power.
fn expect_even(machines: [Machine], hour: Hour, actual: HourPlan) {
  for g, giver in actual.assignments {
    for t, taker in actual.assignments {
      if giver.status is not :running or taker.status is not :running { continue }

      gap = giver.load_kw - taker.load_kw
      for moved in 1..=giver.load_kw {
        if (gap - 2 * moved).abs() >= gap.abs() { continue }
        giver_w = power(machines[g], hour.outdoor, giver.load_kw - moved) else continue
        taker_w = power(machines[t], hour.outdoor, taker.load_kw + moved) else continue
        expect giver_w + taker_w > giver.power_w + taker.power_w
      }
    }
  }
}

fn expect_lawful(machines: [Machine], hours: [Hour], planned: Plan) {
  schedules = List.filled_by(
    machines.size,
    m => planned.hours.map(hour => hour.assignments[m].status is :running),
  )
  var start_cost_wh = 0
  for m, machine in machines {
    starts = count_starts(machine, schedules[m])
    expect starts is not none and respects_mark(machine, schedules[m])
    start_cost_wh += (starts else 0) * machine.start_cost_wh
  }

  expect planned.start_cost_wh == start_cost_wh
  expect planned.exposure_kwh == planned.hours.sum(hour => hour.exposure_kw)
  expect planned.plant_gap_kwh == planned.hours.sum(hour => hour.plant_gap_kw)
  expect planned.exposed_hours == planned.hours.count(hour => hour.exposure_kw != 0)

  for at, hour in hours {
    actual = planned.hours[at]
    expect actual.assignments.sum(each => each.load_kw) + actual.shortfall_kw == hour.demand_kw
    for m, each in actual.assignments {
      if schedules[m][at] {
        expect each.power_w == power(machines[m], hour.outdoor, each.load_kw)
      } else {
        expect each.load_kw == 0 and each.power_w == 0
      }
    }

    expect_even(machines, hour, actual)

    offers = List.filled_by(machines.size, m => available_kw(machines[m], schedules[m], at, hour))
    expect actual.assignments.map(each => Int(each.available_kw)) == offers
    expect actual.reserve_kw == offers.sum() - (offers.max() else 0) - hour.demand_kw
    running = List.filled_by(machines.size, m => Int(schedules[m][at]) * offers[m])
    expect (actual.running_kw, actual.running_reserve_kw) == (running.sum(), reserve(running, hour))
    expect actual.is_protected
      == (actual.shortfall_kw == 0 and offers.all(lost => offers.sum() - lost >= hour.demand_kw))

    counted = if hour.protection is :running { running } else { offers }
    expect actual.exposure_kw == exposure(counted, hour, actual.shortfall_kw)
    whole_plant =
      machines.map(machine => if is_out(machine, at) { 0 } else { capacity_kw(machine, hour) })
    expect actual.plant_gap_kw == exposure(whole_plant, hour, 0)
  }
}

test "the plan is lawful and the best there is, and is refused only if there's none" (seed: u64) {
  var rng = random.new(seed)
  count = 1 + rng.below(4)
  machines = List.filled_by(count, _ => random_machine(edit rng))
  hours = List.filled_by(if count == 4 { 3 } else { 7 - count }, _ => random_hour(edit rng))
  expect_best(machines, hours)
  expect_best(machines, with_random_levels(edit rng, hours))
}

test "the plan is the best of those that respect the marks" (seed: u64) {
  var rng = random.new(seed)
  count = 1 + rng.below(4)
  var machines = with_random_marks(edit rng, List.filled_by(count, _ => random_machine(edit rng)))
  machines[rng.below(count)].is_spare_only = true
  hours = List.filled_by(if count == 4 { 3 } else { 7 - count }, _ => random_hour(edit rng))
  expect_best(machines, hours)
  expect_best(machines, with_random_levels(edit rng, hours))
}

fn expect_best(machines: [Machine], hours: [Hour]) {
  if best_by_trial(machines, hours) is some(best) {
    planned = plan(machines, hours)
    expect_lawful(machines, hours, planned)
    expect score_of(planned) == best and planned.is_optimal

    // A narrow search may do worse, but then it has to say so.
    for search_width in 1..=3 {
      hurried = plan(machines, hours, search_width)
      expect_lawful(machines, hours, hurried)
      if hurried.is_optimal { expect score_of(hurried) == best }
    }
  } else {
    expect plan(machines, hours) fails :unfinished_run(_)
  }
}

// The model is too slow for a full plant or a whole day, so these compare plans with each other.

// Returns machines that are free to stop at once, so that there's always a plan.
fn random_plant(edit rng: random.Rng, count: Size) -> List<Machine> {
  List.filled_by(count, _ => {
    machine = random_machine(edit rng)
    Machine {
      ..machine,
      hours_in_state: if machine.is_running { 5 } else { machine.hours_in_state },
    }
  })
}

test "the order of eight machines doesn't change what their plan costs" (seed: u64) {
  var rng = random.new(seed)
  var machines = random_plant(edit rng, 8)
  var hours = List.filled_by(5, _ => Hour { ..random_hour(edit rng), demand_kw: rng.below(30) })
  if each(false, true) { hours = with_random_levels(edit rng, hours) }
  if each(false, true) { machines = with_random_marks(edit rng, machines) }
  planned = plan(machines, hours)
  expect_lawful(machines, hours, planned)

  rng.shuffle(edit machines)
  expect planned.is_optimal and score_of(plan(machines, hours)) == score_of(planned)
}

test "planning again partway through the day finds the rest of the same cost" (seed: u64) {
  var rng = random.new(seed)
  var machines = random_plant(edit rng, 4)
  var hours = List.filled_by(24, _ => random_hour(edit rng))
  if each(false, true) { hours = with_random_levels(edit rng, hours) }
  if each(false, true) { machines = with_random_marks(edit rng, machines) }
  whole = plan(machines, hours)
  expect_lawful(machines, hours, whole)

  done = 1 + rng.below(23)
  carried = List.filled_by(machines.size, m => {
    last = whole.hours[done - 1].assignments[m]
    Machine {
      ..machines[m],
      is_running: last.status is :running,
      hours_in_state: last.hours_in_state,
      maintenance: machines[m].maintenance.map(period => {
        Period { from_hour: period.from_hour - done, until_hour: period.until_hour - done }
      }),
    }
  })

  rest = plan(carried, hours[done..])
  left = whole.hours[done..]
  expect rest.shortfall_kwh == left.sum(hour => hour.shortfall_kw)
  expect rest.exposure_kwh == left.sum(hour => hour.exposure_kw)
  expect rest.energy_wh + rest.start_cost_wh
    == left.sum(hour => hour.assignments.sum(each => each.power_w + each.start_cost_wh))
}

// Returns a row whose slopes are each about 1 or 2 times `sevenths / 7` watts a kilowatt. Among
// such rows many splits tie, and rounding sets others a watt apart.
fn row_with_ties(edit rng: random.Rng, sevenths: Int) -> Row {
  var points = List<Point>(), load_kw = rng.below(10), power_w = 200
  for _ in 0..1 + rng.below(4) {
    points.push(Point { load_kw, power_w })
    width = if rng.below(2) == 0 { 7 * (1 + rng.below(3)) } else { 1 + rng.below(20) }
    load_kw += width
    power_w += width * (1 + rng.below(2)) * sevenths / 7
  }

  Row { outdoor: 0, points }
}

test "no load could move to bring two machines closer for no more power" (seed: u64) {
  var rng = random.new(seed)
  sevenths = rng.below(22) - 7
  kinds = List.filled_by(1 + rng.below(5), _ => row_with_ties(edit rng, sevenths))
  machines = random_plant(edit rng, 2 + rng.below(7))
    .map(machine => { Machine { ..machine, rows: [kinds[rng.below(kinds.size)]] } })
  hours = List.filled_by(4, _ => Hour { demand_kw: rng.below(25 * machines.size), outdoor: 0 })

  planned = plan(machines, hours)
  for at, hour in hours { expect_even(machines, hour, planned.hours[at]) }
  expect plan(machines, hours) == planned
}

// Returns a row with figures of any size, whose loads seldom match another row's.
fn rough_row(edit rng: random.Rng, outdoor: Int) -> Row {
  var points = List<Point>(), load_kw = rng.below(200)
  for _ in 0..1 + rng.below(6) {
    points.push(Point { load_kw, power_w: rng.below(10.pow(1 + rng.below(9))) })
    load_kw += 1 + rng.below(300)
  }

  Row { outdoor, points }
}

test "power is rounded as the notes say, at any load and temperature" (seed: u64) {
  var rng = random.new(seed)
  rows = List.filled_by(3, at => rough_row(edit rng, 150 * at - rng.below(150)))
  machine = Machine {
    ..random_plant(edit rng, 1)[0],
    rows,
    min_run_hours: 0,
    min_rest_hours: 0,
    maintenance: [],
  }

  hours = List.filled_by(30, _ => Hour { demand_kw: rng.below(600), outdoor: rng.below(400) - 125 })

  for at, actual in plan([machine], hours).hours {
    Hour { demand_kw, outdoor, protection: _ } = hours[at]
    if demand_kw > 0 and power(machine, outdoor, demand_kw) is some(power_w) {
      expect (actual.cooling_kw, actual.power_w) == (demand_kw, power_w)
    }
  }
}

// Where a plant has more states than the search has room for, the proofs say nothing of how good
// its plan is. These tests do.

// Returns eight machines of 1 to 3 MW, which are stopped and well rested.
fn megawatt_plant(edit rng: random.Rng) -> List<Machine> {
  List.filled_by(8, _ => {
    capacity_kw = 1000 + rng.below(2001)
    rows = List.filled_by(2, heat => Row {
      outdoor: 400 * heat,
      points: List.filled_by(4, at => {
        load_kw = capacity_kw * (at + 1) / 4
        Point { load_kw, power_w: load_kw * (120 + 60 * heat + rng.below(50)) }
      }),
    })

    Machine {
      rows,
      min_run_hours: rng.below(5),
      min_rest_hours: rng.below(5),
      start_cost_wh: rng.below(60_000),
      maintenance: [],
      is_running: false,
      hours_in_state: 100,
    }
  })
}

// Returns a day whose demand rises to a peak and falls again. All the machines together could run
// in every hour of it, and meet its demand.
fn day_for(edit rng: random.Rng, machines: [Machine]) -> List<Hour> {
  capacity_kw = machines.sum(machine => machine.rows[0].points[3].load_kw)
  List.filled_by(24, at => {
    rise = 12 - (at - 12).abs()
    Hour {
      demand_kw: capacity_kw * (26 + 5 * rise + rng.below(10)) / 100,
      outdoor: 150 + 15 * rise,
    }
  })
}

test "an ordinary day for eight large machines is optimal at the default width" {
  set_time_limit(120s)
  var rng = random.new(each(1, 2, 3))
  machines = megawatt_plant(edit rng)
  hours = day_for(edit rng, machines)
  planned = plan(machines, hours)
  expect planned.is_optimal and planned.shortfall_kwh == 0

  // Even the narrowest search meets the demand, and wastes under a hundredth.
  hurried = score_of(plan(machines, hours, 1))
  expect hurried.shortfall_kwh == 0
  expect hurried.energy_and_starts_wh * 100 <= score_of(planned).energy_and_starts_wh * 101
}

test "an ordinary day for eight large machines has no exposure beyond its plant gap" {
  set_time_limit(120s)
  var rng = random.new(each(1, 2, 3))
  machines = megawatt_plant(edit rng)
  protection = each(Protection.standby, Protection.running)
  planned = plan(machines, day_for(edit rng, machines).map(hour => Hour { ..hour, protection }))
  expect planned.shortfall_kwh == 0 and planned.exposure_kwh == planned.plant_gap_kwh
}

test "asking for protection costs no cooling, however narrow the search" (seed: u64) {
  expect_no_cooling_lost(seed)
}

test "asking for protection costs no cooling on a day when it leads a narrow search astray" {
  expect_no_cooling_lost(47)
}

fn expect_no_cooling_lost(seed: u64) {
  var rng = random.new(seed)
  machines = random_plant(edit rng, 4)
  hours = List.filled_by(16, _ => random_hour(edit rng))
  asking = with_random_levels(edit rng, hours)
  for search_width in [1, 2, 5] {
    planned = plan(machines, asking, search_width)
    expect_lawful(machines, asking, planned)
    expect planned.shortfall_kwh <= plan(machines, hours, search_width).shortfall_kwh
  }
}

test "with no minimum times, the narrowest search is optimal" (seed: u64) {
  var rng = random.new(seed)
  machines = random_plant(edit rng, 8).map(machine => Machine {
    ..machine,
    min_run_hours: rng.below(2),
    min_rest_hours: rng.below(2),
  })

  hours = List.filled_by(6, _ => Hour { ..random_hour(edit rng), demand_kw: rng.below(30) })
  planned = plan(machines, hours, 1)
  expect_lawful(machines, hours, planned)
  expect planned.is_optimal
}

// Maintenance or the weather stops machine 0 for a while, so its minimum times keep it stopped for
// longer. The demand needs it only in hours when a lawful schedule runs it.
test "even the narrowest search plans around one machine's forced stop" (seed: u64) {
  var rng = random.new(seed)
  (min_run_hours, min_rest_hours) = (1 + rng.below(6), 1 + rng.below(6))
  is_running = rng.below(2) == 0
  from_hour = min_run_hours + rng.below(min_rest_hours)
  until_hour = from_hour + 1 + rng.below(3)
  is_too_hot = rng.below(2) == 0

  machines = List.filled_by(3, m => {
    points: List<Point> = [
      Point { load_kw: 0, power_w: rng.below(50) },
      Point { load_kw: 10, power_w: 50 + rng.below(100) },
    ]

    Machine {
      rows: [Row { outdoor: 0, points }, Row { outdoor: if m == 0 { 1 } else { 2 }, points }],
      min_run_hours: if m == 0 { min_run_hours } else { 0 },
      min_rest_hours: if m == 0 { min_rest_hours } else { 0 },
      start_cost_wh: rng.below(50),
      maintenance: if m == 0 and not is_too_hot { [Period { from_hour, until_hour }] } else { [] },
      is_running,
      hours_in_state: 100,
    }
  })

  start = if is_running { 0 } else { from_hour - min_run_hours }
  stop = if is_running { rng.below(from_hour + 1) } else { from_hour }
  restart = max(stop + min_rest_hours, until_hour)
  schedule = List.filled_by(1 + rng.below(18), at => start <= at < stop or at >= restart)
  expect count_starts(machines[0], schedule) is not none

  hours = List.filled_by(schedule.size, at => Hour {
    demand_kw: rng.below(if schedule[at] { 31 } else { 21 }),
    outdoor: if is_too_hot and from_hour <= at < until_hour { 2 } else { 0 },
  })

  expect plan(machines, hours, 1).shortfall_kwh == 0
}

// The search's work depends on how much it foresees. So a narrow one should do just as well however
// a request happens to say that a machine is out.

fn expect_same_outcome(machines: [Machine], reworded: [Machine], hours: [Hour]) {
  search = first_search(machines, hours, price_hours(machines, hours))
  other = first_search(reworded, hours, price_hours(reworded, hours))
  for width in [1, 2, 8] {
    expect search.cheapest(width).choice() == other.cheapest(width).choice()
  }
}

test "periods with no time for a run between them are planned as one" (seed: u64) {
  var rng = random.new(seed)
  var apart = random_plant(edit rng, 4)
  apart[0].min_run_hours = 2 + rng.below(4)
  apart[0].maintenance = []

  from_hour = rng.below(6)
  var until_hour = from_hour + 1
  for _ in 0..2 + rng.below(2) {
    apart[0].maintenance.push(Period { from_hour: until_hour - 1, until_hour })
    until_hour += 1 + rng.below(apart[0].min_run_hours)
  }

  apart[0].maintenance.push(Period { from_hour: until_hour - 1, until_hour })
  var joined = copy apart
  joined[0].maintenance = [Period { from_hour, until_hour }]

  hours = List.filled_by(16, _ => random_hour(edit rng))
  expect_same_outcome(apart, joined, hours)
  expect_same_outcome(apart, joined, with_random_levels(edit rng, hours))
}

test "a rest that has begun is planned as maintenance would be" (seed: u64) {
  var rng = random.new(seed)
  var resting = random_plant(edit rng, 4)
  until_hour = 1 + rng.below(20)
  resting[0] = Machine {
    ..resting[0],
    is_running: false,
    min_rest_hours: until_hour,
    hours_in_state: 0,
  }

  var serviced = copy resting
  serviced[0].hours_in_state = until_hour
  serviced[0].maintenance.push(Period { from_hour: 0, until_hour })

  hours = List.filled_by(16, _ => random_hour(edit rng))
  expect_same_outcome(resting, serviced, hours)
  expect_same_outcome(resting, serviced, with_random_levels(edit rng, hours))
}

test "machines that are held throughout leave the narrowest search optimal" (seed: u64) {
  var rng = random.new(seed)
  machines = random_plant(edit rng, 5).map(machine => {
    if rng.below(2) == 0 {
      return Machine { ..machine, min_run_hours: 1, min_rest_hours: 0 }
    }

    // It can idle, so it can finish its run.
    points: List<Point> = [Point { load_kw: 0, power_w: 300 }, Point { load_kw: 5, power_w: 400 }]
    Machine {
      ..machine,
      rows: [Row { outdoor: -10, points }, Row { outdoor: 10, points }],
      min_run_hours: 100,
      min_rest_hours: 100,
      maintenance: [],
    }
  })

  hours = List.filled_by(12, _ => random_hour(edit rng))
  expect plan(machines, hours, 1).is_optimal
}
