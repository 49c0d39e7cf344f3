import random
import ./samples { machine_with }

fn energy(energy_wh: Int) -> Cost { Cost { energy_wh } }
fn short(shortfall_kwh: Int) -> Cost { Cost { shortfall_kwh } }

const twin = Machine { ..machine_with([(1, 1)]), start_cost_wh: 5 }

// Machine 1 is the cheaper in hour 0, and can't run in hour 1.
const prices: List<List<Cost?>> = [
  [short(9), energy(30), energy(20), energy(45)],
  [short(7), energy(40), none, none],
]

fn holds_of(first: Int, second: Int) -> Holds { [first, second, 0, 0, 0, 0, 0, 0] }

test "the bound without holds counts the starts that are worth making" {
  bounds = Bounds([twin, twin], Terms { prices, gaps: [[], []] })
  expect bounds.if_unheld(0, 0) == Cost { energy_wh: 70, starts: 2 }
  expect bounds.if_unheld(0, 1) == energy(70)
  expect bounds.if_unheld(0, 2) == Cost { energy_wh: 65, starts: 1 }
  expect bounds.if_unheld(2, each(0..4)) == Cost {}
}

test "the bound with holds sees a shortfall coming" {
  bounds = Bounds([twin, twin], Terms { prices, gaps: [[], []] })
  expect bounds.if_held(0, 2, holds_of(1, 0)) == energy(60)
  expect bounds.if_held(0, 2, holds_of(2, 0)) == Cost { shortfall_kwh: 7, energy_wh: 20 }
  expect bounds.if_held(0, 3, holds_of(2, 1)) == energy(85)
}

test "the bound with holds sees that a rest will keep a machine off standby" {
  terms = Terms { prices: [prices[0], prices[0]], gaps: [[], [9, 9, 9, 0]] }
  bounds = Bounds([twin, twin], terms)
  expect bounds.if_held(0, 2, holds_of(1, 0)) == energy(40)
  expect bounds.if_held(0, 2, holds_of(2, 0)) == Cost { exposure_kwh: 9, energy_wh: 40 }
}

test "the bound with holds is none at a dead end" {
  expect Bounds([twin, twin], Terms { prices, gaps: [[], []] }).if_held(0, 2, holds_of(0, 2))
    is none
}

test "each pattern has the cheapest lineup that fits it" (energies: [u8?; 8]) {
  hour_prices: List<Cost?> = energies.map(each => energy(try each))
  for pattern, cheapest in cheapest_by_pattern(hour_prices, 3) {
    var fitting = List<Cost>()
    for lineup, price in hour_prices {
      fits = every m in 0..3 {
        pattern / 3.pow(m) % 3 != if includes(lineup, m) { held_off } else { held_on }
      }

      if fits and price is some(cost) { fitting.push(cost) }
    }

    expect hour_prices[cheapest] == fitting.min()
  }
}

test "whole days add up to what their hours do" (seed: u64) {
  var rng = random.new(seed)
  long_prices = List.filled_by(100, _ => List.filled_by(4, lineup => {
    if lineup == 3 and rng.below(100) == 0 { none } else { energy(rng.below(50)) }
  }))

  gaps: List<Gaps> = List.filled_by(100, _ => if rng.below(2) == 0 { [] } else { [9, 7, 4, 0] })
  machines = [Machine { ..twin, min_rest_hours: 100 }, twin]
  bounds = Bounds(machines, Terms { prices: long_prices, gaps })
  expect bounds.by_day.size == 4

  from = rng.below(50)
  until = from + rng.below(51)
  for pattern in 0..9 {
    for available in 0..4 {
      expect bounds.least_over(from, until, pattern, available)
        == least_by_hour(long_prices, gaps, bounds.by_pattern, from, until, pattern, available)
    }
  }
}
