// A model that tries every schedule and every split of the load. It's written from the rules, and
// calls none of the planner's code: it imports only the types of a request and a plan.

import ../chiller { Plan }
import ../src/efficiency { Row }
import ../src/hourly { Hour, HourPlan }
import ../src/machine { Machine }

// The power at some load, or at some temperature.
data Reading { position: Int, power_w: Int }

// Reads the straight line through two readings, and rounds up.
fn on_line(a: Reading, b: Reading, position: Int) -> Int {
  if a.position == b.position { return a.power_w }
  weighted = a.power_w * (b.position - position) + b.power_w * (position - a.position)
  weighted.ceil_div(b.position - a.position)
}

fn reading(position: Int, power_w: Int) -> Reading { Reading { position, power_w } }

fn power_in_row(row: Row, kw: Int) -> Int? {
  a = try row.points.last_where(point => point.load_kw <= kw)
  b = try row.points.first_where(point => point.load_kw >= kw)
  on_line(reading(a.load_kw, a.power_w), reading(b.load_kw, b.power_w), kw)
}

fn blended_power(a: Row, b: Row, outdoor: Int, kw: Int) -> Int? {
  cool = reading(a.outdoor, try power_in_row(a, kw))
  warm = reading(b.outdoor, try power_in_row(b, kw))
  on_line(cool, warm, outdoor)
}

// Takes the three steps that NOTES.md gives.
pub fn power(machine: Machine, outdoor: Int, kw: Int) -> Int? {
  a = try machine.rows.last_where(row => row.outdoor <= outdoor)
  b = try machine.rows.first_where(row => row.outdoor >= outdoor)
  listed = (a.points + b.points).map(point => Int(point.load_kw))
  below = try listed.filter(load => load <= kw).max()
  above = try listed.filter(load => load >= kw).min()
  on_line(
    reading(below, try blended_power(a, b, outdoor, below)),
    reading(above, try blended_power(a, b, outdoor, above)),
    kw,
  )
}

fn is_out(machine: Machine, at: Int) -> Bool {
  machine.maintenance.any(period => period.from_hour <= at and at < period.until_hour)
}

// A schedule says whether one machine runs in each hour. This returns its number of starts, or none
// if it breaks a rule.
pub fn count_starts(machine: Machine, schedule: [Bool]) -> Int? {
  var was_running = machine.is_running, since = -machine.hours_in_state, starts = 0
  for at, is_running in schedule {
    if is_running and is_out(machine, at) { return none }
    if is_running == was_running { continue }
    if at - since < if was_running { machine.min_run_hours } else { machine.min_rest_hours } {
      return none
    }

    if is_running {
      if any later in at..at + machine.min_run_hours { is_out(machine, later) } { return none }
      starts += 1
    }

    (was_running, since) = (is_running, at)
  }

  starts
}

// A spare-only machine is never started, and there's no hour in which it runs but could have
// stopped.
fn respects_mark(machine: Machine, schedule: [Bool]) -> Bool {
  if not machine.is_spare_only { return true }
  count_starts(machine, schedule) == 0 and every at, is_running in schedule {
    if is_running { count_starts(machine, schedule[..at] + [false]) is none }
  }
}

data Split { shortfall_kw: Int, power_w: Int }

Split is Ordered

// Returns the least shortfall, and then the least power, that these machines can reach if they all
// run.
fn best_split(running: [Machine], outdoor: Int, demand_kw: Int) -> Split? {
  first = running.first() else return Split { shortfall_kw: demand_kw, power_w: 0 }
  var options = List<Split>()
  for kw in 0..=demand_kw {
    own_w = power(first, outdoor, kw) else continue
    others = best_split(running[1..], outdoor, demand_kw - kw) else continue
    options.push(Split { ..others, power_w: own_w + others.power_w })
  }

  options.min()
}

fn bits(number: Int, count: Size) -> List<Bool> {
  List.filled_by(count, at => (number >> at) % 2 == 1)
}

fn reserve(offers: [Int], hour: Hour) -> Int {
  offers.sorted()[..offers.size - 1].sum() - hour.demand_kw
}

// What a machine's capacity counts for, at the level that the hour asks for.
fn counted_kw(machine: Machine, schedule: [Bool], at: Size, hour: Hour) -> Int {
  if hour.protection is :running and not schedule[at] { return 0 }
  available_kw(machine, schedule, at, hour)
}

fn exposure(counted: [Int], hour: Hour, shortfall: Int) -> Int {
  if hour.protection is :not_asked { 0 } else { max(-reserve(counted, hour), shortfall) }
}

// What plans are compared by, in this order.
pub data Score { shortfall_kwh: Int, exposure_kwh: Int, energy_and_starts_wh: Int, starts: Int }

pub Score is Ordered

// A schedule for each of the first few machines.
data Trial {
  // The set that runs in each hour.
  sets: List<Int>,
  // What each machine counts for in each hour.
  counted: List<List<Int>> = [],
  start_cost_wh: Int = 0,
  starts: Int = 0,
}

// Returns the best score of any plan, or none if the rules allow no plan.
pub fn best_by_trial(machines: [Machine], hours: [Hour]) -> Score? {
  splits = hours.map(hour => List.filled_by(1 << machines.size, set => {
    var running = List<Machine>()
    for m, is_in in bits(set, machines.size) {
      if is_in { running.push(machines[m]) }
    }

    best_split(running, hour.outdoor, hour.demand_kw)
  }))

  var trials: List<Trial> = [Trial { sets: List.filled(hours.size, 0) }]
  for m, machine in machines {
    var wider = List<Trial>()
    for number in 0..1 << hours.size {
      schedule = bits(number, hours.size)
      starts = count_starts(machine, schedule) else continue
      if not respects_mark(machine, schedule) { continue }
      own = List.filled_by(hours.size, at => counted_kw(machine, schedule, at, hours[at]))
      for trial in trials {
        wider.push(Trial {
          sets: List.filled_by(hours.size, at => trial.sets[at] + (Int(schedule[at]) << m)),
          counted: trial.counted + [own],
          start_cost_wh: trial.start_cost_wh + starts * machine.start_cost_wh,
          starts: trial.starts + starts,
        })
      }
    }

    trials = wider
  }

  trials.filter_map(trial => trial.score(hours, splits)).min()
}

// `splits[at][set]` is the best split for a set of machines in an hour, or none if it can't run.
fn Trial.score(self, hours: [Hour], splits: [List<Split?>]) -> Score? {
  var shortfall_kwh = 0, exposure_kwh = 0, energy_and_starts_wh = @start_cost_wh
  for at, set in @sets {
    split = try splits[at][set]
    shortfall_kwh += split.shortfall_kw
    exposure_kwh += exposure(@counted.map(own => own[at]), hours[at], split.shortfall_kw)
    energy_and_starts_wh += split.power_w
  }

  Score { shortfall_kwh, exposure_kwh, energy_and_starts_wh, starts: @starts }
}

pub fn score_of(planned: Plan) -> Score {
  Score {
    shortfall_kwh: planned.shortfall_kwh,
    exposure_kwh: planned.exposure_kwh,
    energy_and_starts_wh: planned.energy_wh + planned.start_cost_wh,
    starts: planned.hours.sum(hour => hour.assignments.count(each => each.is_starting)),
  }
}

// What a machine could carry in an hour: it either runs, or could have been started then.
fn available_kw(machine: Machine, schedule: [Bool], at: Size, hour: Hour) -> Int {
  if not schedule[at] {
    had_run = if at == 0 { machine.is_running } else { schedule[at - 1] }
    if had_run and machine.min_rest_hours > 0 { return 0 }
    if any later in at..at + machine.min_run_hours { is_out(machine, later) } { return 0 }
    if count_starts(machine, schedule[..at] + [true]) is none { return 0 }
  }

  capacity_kw(machine, hour)
}

fn capacity_kw(machine: Machine, hour: Hour) -> Int {
  for kw in reverse 0..12 {
    if power(machine, hour.outdoor, kw) is not none { return kw }
  }

  0
}

// Tries every move of load from one running machine to another. Any that narrows their gap has to
// leave a table or take more power.
pub fn expect_even(machines: [Machine], hour: Hour, actual: HourPlan) {
  for g, giver in actual.assignments {
    for t, taker in actual.assignments {
      if giver.status is not :running or taker.status is not :running { continue }

      gap = giver.load_kw - taker.load_kw
      for moved in 1..=giver.load_kw {
        if (gap - 2 * moved).abs() >= gap.abs() { continue }
        giver_w = power(machines[g], hour.outdoor, giver.load_kw - moved) else continue
        taker_w = power(machines[t], hour.outdoor, taker.load_kw + moved) else continue
        expect giver_w + taker_w > giver.power_w + taker.power_w
      }
    }
  }
}

pub fn expect_lawful(machines: [Machine], hours: [Hour], planned: Plan) {
  schedules = List.filled_by(
    machines.size,
    m => planned.hours.map(hour => hour.assignments[m].status is :running),
  )
  var start_cost_wh = 0
  for m, machine in machines {
    starts = count_starts(machine, schedules[m])
    expect starts is not none and respects_mark(machine, schedules[m])
    start_cost_wh += (starts else 0) * machine.start_cost_wh
  }

  expect planned.start_cost_wh == start_cost_wh
  expect planned.exposure_kwh == planned.hours.sum(hour => hour.exposure_kw)
  expect planned.plant_gap_kwh == planned.hours.sum(hour => hour.plant_gap_kw)
  expect planned.exposed_hours == planned.hours.count(hour => hour.exposure_kw != 0)

  for at, hour in hours {
    actual = planned.hours[at]
    expect actual.assignments.sum(each => each.load_kw) + actual.shortfall_kw == hour.demand_kw
    for m, each in actual.assignments {
      if schedules[m][at] {
        expect each.power_w == power(machines[m], hour.outdoor, each.load_kw)
      } else {
        expect each.load_kw == 0 and each.power_w == 0
      }
    }

    expect_even(machines, hour, actual)

    offers = List.filled_by(machines.size, m => available_kw(machines[m], schedules[m], at, hour))
    expect actual.assignments.map(each => Int(each.available_kw)) == offers
    expect actual.reserve_kw == offers.sum() - (offers.max() else 0) - hour.demand_kw
    running = List.filled_by(machines.size, m => Int(schedules[m][at]) * offers[m])
    expect (actual.running_kw, actual.running_reserve_kw) == (running.sum(), reserve(running, hour))
    expect actual.is_protected
      == (actual.shortfall_kw == 0 and offers.all(lost => offers.sum() - lost >= hour.demand_kw))

    counted = if hour.protection is :running { running } else { offers }
    expect actual.exposure_kw == exposure(counted, hour, actual.shortfall_kw)
    whole_plant =
      machines.map(machine => if is_out(machine, at) { 0 } else { capacity_kw(machine, hour) })
    expect actual.plant_gap_kw == exposure(whole_plant, hour, 0)
  }
}
