import random
import ./samples { large, mild, period, small }
import ./terms { price_hours }
import ./units { Kilowatts }

fn choice_for(machines: [Machine], demands: [Kilowatts], width: SearchWidth) -> Choice {
  hours = mild(demands)
  Search(machines, Terms(machines, hours, price_hours(machines, hours))).cheapest(width).choice()
}

fn lineups_for(machines: [Machine], demands: [Kilowatts]) -> List<Lineup> {
  choice_for(machines, demands, 1000).lineups
}

const dip: List<Kilowatts> = [900, 300, 300, 900]

test "a machine stops for a dip only if that saves more than its restart costs" {
  expect lineups_for([Machine { ..large, start_cost_wh: 19_999 }, small], dip) == [1, 2, 2, 1]
  expect lineups_for([Machine { ..large, start_cost_wh: 20_000 }, small], dip) == [1, 1, 1, 1]
}

test "a machine isn't stopped if it would still be resting when it's needed" {
  expect lineups_for([Machine { ..large, min_rest_hours: 2 }, small], dip) == [1, 2, 2, 1]
  expect lineups_for([Machine { ..large, min_rest_hours: 3 }, small], dip) == [1, 1, 1, 1]
}

test "a machine finishes the run or the rest that it's in as the plan begins" {
  started = Machine { ..large, min_run_hours: 3, hours_in_state: 1 }
  expect lineups_for([started, small], [300, 300, 300]) == [1, 1, 2]
  stopped = Machine { ..small, min_rest_hours: 3, hours_in_state: 2 }
  expect lineups_for([large, stopped], [300, 300, 300]) == [1, 2, 2]
}

test "a machine isn't started if its minimum run would outlast the demand" {
  expect lineups_for([Machine { ..small, min_run_hours: 2 }], [300, 0, 300, 300, 0])
    == [0, 0, 1, 1, 0]
}

test "a machine starts early to finish its run before maintenance" {
  due = Machine { ..small, min_run_hours: 3, maintenance: [period(3, 9)] }
  expect lineups_for([large, due], [900, 900, 1300, 900]) == [3, 3, 3, 1]
}

test "a machine isn't started if its run would meet maintenance after the plan's end" {
  due = Machine { ..small, min_run_hours: 3, maintenance: [period(2, 9)] }
  expect lineups_for([large, due], [300]) == [1]
}

test "twins aren't swapped for nothing" {
  expect lineups_for([Machine { ..large, is_running: false }, large], [500, 500]) == [2, 2]
}

// Stopping the large machine saves 10 kWh in the first hour, but forces a costly start in the
// second. Neither bound sees that, since one ignores the rest and the other ignores the start.
test "a search that's too narrow says so, and a wider one does better" {
  resting = Machine { ..large, min_rest_hours: 2 }
  cheap = Machine { ..small, is_running: true }
  costly = Machine { ..small, start_cost_wh: 100_000 }
  machines = [resting, cheap, costly]

  expect choice_for(machines, [300, 420], 1) == Choice { lineups: [2, 6], is_optimal: false }
  expect choice_for(machines, [300, 420], 8) == Choice { lineups: [1, 1], is_optimal: true }
}

test "a partial plan is admitted exactly if no earlier one is as good" (seed: u64) {
  var rng = random.new(seed)
  var peers = Peers {}, admitted = List<Partial>()
  shortest = [0, 124, 999_990][rng.below(3)]
  for _ in 0..200 {
    var holds: Holds = [0; max_machines]
    for m in 0..max_machines { holds[m] = shortest + rng.below(6) }
    cost = Cost { energy_wh: rng.below(3) }
    partial = Partial { lineup: 0, holds, cost, bound: cost, parent: 0 }

    is_needed = not admitted.any(earlier => is_as_good(earlier, partial))
    expect peers.admit(partial) == is_needed
    if is_needed { admitted.push(partial) }
  }
}
