// Plans for days whose demand dips so low that most of the machines have to stop, and then rest.

import random
import ./helpers { asking, stopped }
import ../chiller { plan }
import ../src/machine { Machine }
import ../src/protection { Protection }
import ../src/samples { one_row }
import ../src/units { Hours, Kilowatts, Watts }

const smooth: List<Kilowatts> = [
  3000, 3051, 3200, 3439, 3750, 4111, 4500, 4888, 5250, 5560, 5799, 5948,
  6000, 5948, 5799, 5560, 5250, 4888, 4500, 4111, 3750, 3439, 3200, 3051,
]

// Returns eight machines of 200 to 1,000 kW, of which three are running. At full load, each draws
// `step_w` more than the one before.
fn plant(min_run_hours: Hours, min_rest_hours: Hours, step_w: Watts) -> List<Machine> {
  List.filled_by(8, m => Machine {
    ..stopped,
    rows: one_row([(200, 40_000), (1000, 120_000 + step_w * m)]),
    min_run_hours,
    min_rest_hours,
    is_running: m < 3,
    hours_in_state: 24,
  })
}

test "a little cooling is given up before a dip, to have enough machines rested after it" {
  set_time_limit(120s)
  var demands = copy smooth
  demands[10] = 600
  expect plan(plant(8, 8, each(0, 1000)), asking(:not_asked, demands)).shortfall_kwh == 810
}

test "the search for cooling begins at a width of 256" {
  set_time_limit(120s)
  var demands = copy smooth
  demands[10] = 600
  (search_width, shortfall_kwh) = each((255, 4505), (256, 810))
  planned = plan(plant(8, 8, 0), asking(:not_asked, demands), search_width)
  expect planned.shortfall_kwh == shortfall_kwh and not planned.is_optimal
}

// Returns the shortfall of a schedule that an engineer might write by hand. It runs `early`
// machines from hour 0 to the dip, and as many as it can through it. The others start just after
// it, and those that it stopped start again once they've rested.
fn shortfall_by_hand(demands: [Kilowatts], dip: Size, min_rest_hours: Hours, early: Int) -> Int {
  through = demands[dip] / 200
  var shortfall_kwh = 0
  for at, demand_kw in demands {
    count = if at <= dip {
      early
    } else if at < dip + min_rest_hours {
      8 - early + through
    } else {
      8
    }

    shortfall_kwh += max(demand_kw - 1000 * count, 0)
  }

  shortfall_kwh
}

// No width is enough for every day, so these are drawn from fixed seeds.
test "a day with a dip gets as much cooling as any plain schedule gives it" {
  set_time_limit(120s)
  var rng = random.new(each(0..16))
  (min_run_hours, min_rest_hours) = (5 + rng.below(4), 5 + rng.below(6))
  percent = 100 + rng.below(20)
  var demands: List<Kilowatts> = smooth.map(demand_kw => demand_kw * percent / 100)
  dip = min_run_hours + rng.below(8)
  demands[dip] = 200 + rng.below(600)

  machines = plant(min_run_hours, min_rest_hours, rng.below(2) * 1000)
  planned = plan(machines, asking(Protection.all[rng.below(3)], demands))
  for early in 3..=8 {
    expect planned.shortfall_kwh <= shortfall_by_hand(demands, dip, min_rest_hours, early)
  }
}
