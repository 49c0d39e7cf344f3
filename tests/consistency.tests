// The model is too slow for a full plant or a whole day, so these compare plans with each other.

import random
import ./drawn { random_hour, random_plant, with_random_levels, with_random_marks }
import ./helpers { carried_on }
import ./model { expect_lawful, score_of }
import ../chiller { first_search, plan }
import ../src/hourly { Hour }
import ../src/machine { Machine, Period }
import ../src/terms { price_hours }

test "the order of eight machines doesn't change what their plan costs" (seed: u64) {
  var rng = random.new(seed)
  var machines = random_plant(edit rng, 8)
  var hours = List.filled_by(5, _ => Hour { ..random_hour(edit rng), demand_kw: rng.below(30) })
  if each(false, true) { hours = with_random_levels(edit rng, hours) }
  if each(false, true) { machines = with_random_marks(edit rng, machines) }
  planned = plan(machines, hours)
  expect_lawful(machines, hours, planned)

  rng.shuffle(edit machines)
  expect planned.is_optimal and score_of(plan(machines, hours)) == score_of(planned)
}

test "planning again partway through the day finds the rest of the same cost" (seed: u64) {
  var rng = random.new(seed)
  var machines = random_plant(edit rng, 4)
  var hours = List.filled_by(24, _ => random_hour(edit rng))
  if each(false, true) { hours = with_random_levels(edit rng, hours) }
  if each(false, true) { machines = with_random_marks(edit rng, machines) }
  whole = plan(machines, hours)
  expect_lawful(machines, hours, whole)

  done = 1 + rng.below(23)
  rest = plan(carried_on(machines, whole, done), hours[done..])
  left = whole.hours[done..]
  expect rest.shortfall_kwh == left.sum(hour => hour.shortfall_kw)
  expect rest.exposure_kwh == left.sum(hour => hour.exposure_kw)
  expect rest.energy_wh + rest.start_cost_wh
    == left.sum(hour => hour.assignments.sum(each => each.power_w + each.start_cost_wh))
}

// The search's work depends on how much it foresees. So a narrow one should do just as well however
// a request happens to say that a machine is out.

fn expect_same_outcome(machines: [Machine], reworded: [Machine], hours: [Hour]) {
  search = first_search(machines, hours, price_hours(machines, hours))
  other = first_search(reworded, hours, price_hours(reworded, hours))
  for width in [1, 2, 8] {
    expect search.cheapest(width).choice() == other.cheapest(width).choice()
  }
}

test "periods with no time for a run between them are planned as one" (seed: u64) {
  var rng = random.new(seed)
  var apart = random_plant(edit rng, 4)
  apart[0].min_run_hours = 2 + rng.below(4)
  apart[0].maintenance = []

  from_hour = rng.below(6)
  var until_hour = from_hour + 1
  for _ in 0..2 + rng.below(2) {
    apart[0].maintenance.push(Period { from_hour: until_hour - 1, until_hour })
    until_hour += 1 + rng.below(apart[0].min_run_hours)
  }

  apart[0].maintenance.push(Period { from_hour: until_hour - 1, until_hour })
  var joined = copy apart
  joined[0].maintenance = [Period { from_hour, until_hour }]

  hours = List.filled_by(16, _ => random_hour(edit rng))
  expect_same_outcome(apart, joined, hours)
  expect_same_outcome(apart, joined, with_random_levels(edit rng, hours))
}

test "a rest that has begun is planned as maintenance would be" (seed: u64) {
  var rng = random.new(seed)
  var resting = random_plant(edit rng, 4)
  until_hour = 1 + rng.below(20)
  resting[0] = Machine {
    ..resting[0],
    is_running: false,
    min_rest_hours: until_hour,
    hours_in_state: 0,
  }

  var serviced = copy resting
  serviced[0].hours_in_state = until_hour
  serviced[0].maintenance.push(Period { from_hour: 0, until_hour })

  hours = List.filled_by(16, _ => random_hour(edit rng))
  expect_same_outcome(resting, serviced, hours)
  expect_same_outcome(resting, serviced, with_random_levels(edit rng, hours))
}
