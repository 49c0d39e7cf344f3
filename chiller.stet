// Plans which chillers carry a data center's cooling load in each hour, and at what shares. The
// caller controls the plant. README.md shows how to call this from C.

part src/proofs/chiller

import ./src/cost { Cost, total, total_overflows }
import ./src/hourly { Hour, HourPlan, may_become, plan_hour }
import ./src/lineups { Lineup, as_list, includes }
import ./src/machine { Machine }
import ./src/plans
import ./src/problem { Problem, find_problem }
import ./src/rules
import ./src/schedules
import ./src/search { Choice, Search, SearchWidth, min_cooling_width }
import ./src/settled { settle }
import ./src/terms { Terms, are_hours_priced, price_hours }

// A search width that suits most plants. A larger one takes more time and memory, but only where
// this one would have left `is_optimal` false.
export const default_search_width = 4096

// A search that's this narrow takes less time than pricing the hours does.
const narrow_width = 64

pub data Plan {
  // One for each hour that was given.
  hours: List<HourPlan>,
  // The electricity that the machines draw, without the costs of starts.
  energy_wh: Int,
  start_cost_wh: Int,
  shortfall_kwh: Int,
  protected_hours: Int,
  // Whether the search ruled out every better plan. If not, this is the best that it found within
  // its width. It's still safe for the machines, but a wider search may find less shortfall or
  // exposure.
  is_optimal: Bool,
  exposure_kwh: Int,
  plant_gap_kwh: Int,
  // How many hours have any exposure.
  exposed_hours: Int,
}

// Looks for the plan that has the least shortfall, then the least exposure, and then the least
// energy plus start costs.
export fn plan(
  machines: [Machine],
  hours: [Hour],
  search_width: SearchWidth = default_search_width,
) -> Plan fails Problem {
  // A request with no problem gets a plan.
  claim succeeds == rules.has_no_problem(machines, hours)
  claim never panics except [total_overflows]
  claim terminates

  // A refusal names a problem that's really there.
  claim if fails Problem(named) { rules.has_problem(machines, hours, named) }

  // A request that's well formed is refused only if the rules allow no plan for it.
  claim if fails and rules.are_well_formed(machines) {
    every other: List<HourPlan> { not rules.is_allowed(machines, hours, other) }
  }

  claim if succeeds { rules.is_allowed(machines, hours, result.hours) }
  claim if succeeds and result.is_optimal { rules.is_best(machines, hours, result.hours) }
  claim if succeeds and search_width == Int.max_value() { result.is_optimal }
  claim if succeeds and search_width >= rules.state_count(machines) { result.is_optimal }

  claim if succeeds {
    result.hours.size == hours.size
      and every at, hour in hours { rules.is_lawful_hour(machines, at, hour, result.hours[at]) }
  }

  claim if succeeds {
    every at, hour in hours {
      rules.is_evenly_loaded(machines, hour, result.hours[at].assignments)
        and rules.has_best_loads(machines, hour, result.hours[at])
    }
  }

  // An hour that asks for protection shows no exposure exactly when it really has it.
  claim if succeeds {
    every at, hour in hours {
      if hour.protection is not :not_asked {
        (result.hours[at].exposure_kw == 0) == rules.has_its_protection(hour, result.hours[at])
      }
    }
  }

  claim if succeeds {
    every m, machine in machines {
      rules.has_lawful_steps(machine, m, result.hours)
        and rules.respects_minimum_times(machine, m, result.hours)
    }
  }

  claim if succeeds {
    every m, machine in machines {
      if machine.is_spare_only {
        rules.never_starts(machine, m, result.hours)
          and rules.stops_when_it_may(machine, m, result.hours)
      }
    }
  }

  claim if succeeds {
    result.energy_wh == result.hours.sum(hour => hour.power_w)
      and result.start_cost_wh
        == result.hours.sum(hour => hour.assignments.sum(each => each.start_cost_wh))
      and result.shortfall_kwh == result.hours.sum(hour => hour.shortfall_kw)
      and result.protected_hours == result.hours.count(hour => hour.is_protected)
  }

  claim if succeeds {
    result.exposure_kwh == result.hours.sum(hour => hour.exposure_kw)
      and result.plant_gap_kwh == result.hours.sum(hour => hour.plant_gap_kw)
      and result.exposed_hours == result.hours.count(hour => hour.exposure_kw > 0)
  }

  proof plans.problems_allow_no_plan(machines, hours)
  if find_problem(machines, hours) is some(problem) { fail problem }
  find_plan(machines, hours, search_width)
}

// Plans a request that has no problem. It makes these searches in order, and stops as soon as one
// is optimal.
//
// 1. Every request gets the first search. Its terms are settled: what no lineup can change is
//    written into the prices, so that its bounds see it. src/settled.stet does that.
// 2. There's then at most one second try, which depends on the width.
//    - Up to `narrow_width`, it's the same search on unsettled terms. Settling changes which
//      partial plans tie, and a narrow search has no room to keep them all. This one's lineups are
//      used only if they're optimal. A wider search rarely loses by a tie, and can take minutes
//      on unsettled terms.
//    - From `min_cooling_width`, it's the search for cooling, if the first may have cut a plan with
//      less shortfall. All that the first kept can be heading for a shortfall that the bounds don't
//      yet see.
// 3. If any hour asks for protection, 1 and 2 are repeated with nothing asked, and the better plan
//    wins. Plans with little exposure may have crowded out the one with the least shortfall, and
//    asking must never cost cooling.
fn find_plan(machines: [Machine], hours: [Hour], search_width: SearchWidth) -> Plan {
  proved require rules.has_no_problem(machines, hours)

  forecast = with_nothing_asked(hours)
  prices = price_hours(machines, forecast)
  proof plans.same_prices(machines, forecast, hours, prices)
  found = itemize(machines, hours, choose(machines, hours, prices, search_width))
  if found.is_optimal or hours == forecast { return found }

  proof plans.same_lack_of_problems(machines, hours, forecast)
  choice = Choice { ..choose(machines, forecast, prices, search_width), is_optimal: false }
  proof plans.lineups_can_run(machines, hours, prices, choice.lineups)
  plain = itemize(machines, hours, choice)
  if plain.rank() < found.rank() { plain } else { found }
}

// Makes the first search and any second try, for the protection that these hours ask for.
fn choose(machines: [Machine], hours: [Hour], prices: [List<Cost?>], width: SearchWidth) -> Choice {
  proved require are_hours_priced(machines, hours, prices)
  claim never panics except [total_overflows]
  claim terminates
  claim plans.can_follow(machines, hours, result.lineups)
  claim schedules.is_lawful(machines, prices, result.lineups)
  claim if result.is_optimal { plans.gives_best_plan(machines, hours, result.lineups) }
  claim if width == Int.max_value() or width >= rules.state_count(machines) { result.is_optimal }

  search = first_search(machines, hours, prices)
  found = search.cheapest(width)
  if found.is_optimal() { return found.choice() }

  if width <= narrow_width {
    drop(search)  // A long plan's prices and bounds are large.
    other = Search(machines, Terms(machines, hours, prices)).cheapest(width)
    if other.is_optimal() { return other.choice() }
  } else if width >= min_cooling_width {
    return search.with_more_cooling(found, width)
  }

  found.choice()
}

pub fn first_search(machines: [Machine], hours: [Hour], prices: [List<Cost?>]) -> Search {
  proved require are_hours_priced(machines, hours, prices)
  claim never panics except [total_overflows]
  claim terminates
  claim result.is_valid() and result.machines == machines
  claim plans.stand_for(machines, hours, result.prices, result.gaps)

  given = Terms(machines, hours, prices)
  spec unsettled = given
  terms = settle(machines, given)
  proof settled.still_stand_for(terms, machines, hours, unsettled.prices, unsettled.gaps)
  Search(machines, terms)
}

fn Plan.rank(self) -> (Int, Int, i128) {
  (@shortfall_kwh, @exposure_kwh, i128(@energy_wh) + @start_cost_wh)
}

fn with_nothing_asked(hours: [Hour]) -> List<Hour> {
  claim plans.is_same_forecast(hours, result)
    and every hour in result { hour.protection is :not_asked }

  hours.map(hour => Hour { ..hour, protection: :not_asked })
}

fn itemize(machines: [Machine], hours: [Hour], choice: Choice) -> Plan {
  proved require rules.are_well_formed(machines), plans.can_follow(machines, hours, choice.lineups)
  claim never panics except [total_overflows]
  claim terminates
  claim result.is_optimal == choice.is_optimal and result.has_true_totals()
  claim plans.is_plan_of(machines, hours, choice.lineups, result.hours)
  claim keeps_the_rules(machines, hours, result.hours)
  claim keeps_the_marks(machines, result.hours)

  planned = follow(machines, hours, choice.lineups)
  prove every m, machine in machines { rules.respects_minimum_times(machine, m, planned) } by {
    rules.steps_respect_minimum_times(machine, m, planned)
  }

  prove every at, hour in hours { shows_its_protection(hour, planned[at]) } by {
    if hour.protection is not :not_asked { rules.unexposed_is_protected(hour, planned[at]) }
  }

  proof plans.lawful_is_allowed(machines, hours, planned)
  proof allowed_keeps_the_marks(machines, hours, planned)

  Plan {
    energy_wh: total(planned.map(hour => hour.power_w)),
    start_cost_wh: total(planned.map(hour => hour.assignments.sum(each => each.start_cost_wh))),
    shortfall_kwh: total(planned.map(hour => hour.shortfall_kw)),
    protected_hours: planned.count(hour => hour.is_protected),
    is_optimal: choice.is_optimal,
    exposure_kwh: total(planned.map(hour => hour.exposure_kw)),
    plant_gap_kwh: total(planned.map(hour => hour.plant_gap_kw)),
    exposed_hours: planned.count(hour => hour.exposure_kw > 0),
    hours: planned,
  }
}

// Plans each hour with its lineup, carrying the machines' states from one to the next.
fn follow(machines: [Machine], hours: [Hour], lineups: [Lineup]) -> List<HourPlan> {
  proved require rules.are_well_formed(machines), plans.can_follow(machines, hours, lineups)
  claim never panics
  claim terminates
  claim result.size == hours.size
  claim every at, lineup in lineups {
    rules.running_in(result[at]) == as_list(lineup, machines.size)
  }

  claim every at, hour in hours { rules.is_lawful_hour(machines, at, hour, result[at]) }
  claim every at, hour in hours {
    rules.is_evenly_loaded(machines, hour, result[at].assignments)
  }

  claim every at, hour in hours { rules.has_best_loads(machines, hour, result[at]) }
  claim every m, machine in machines { rules.has_lawful_steps(machine, m, result) }

  var planned = List<HourPlan>(), states = machines.map(machine => machine.first_state())
  for at, hour in hours {
    invariant every m, machine in machines {
      rules.has_lawful_steps(machine, m, planned)
        and states[m].is_running == rules.ran_before(machine, m, planned, at)
        and states[m].hours == rules.hours_before(machine, m, planned, at)
    }

    invariant planned.size == at and plans.are_states(machines, lineups, at, states)

    running = List.filled_by(machines.size, m => includes(lineups[at], m))
    prove running == as_list(lineups[at], machines.size)
    prove every m, machine in machines { may_become(machine, states[m], running[m], at) } by {
      prove schedules.has_lawful_switches(machines, lineups, at)
    }

    planned.push(plan_hour(machines, states, running, at, hour))
    states = planned[at].assignments.map(assignment => assignment.state())
  }

  planned
}
