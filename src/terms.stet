// What a search goes by: the price of each lineup in each hour, with the protection that was asked
// for weighed in.

import ./cost { Cost }
import ./hourly { Hour }
import ./lineups { Holds, have_no_exposure, max_machines, price_lineups }
import ./machine { Machine }
import ./plans
import ./protection { Gaps, are_usable, standby_gaps, with_exposure }
import ./rules
import ./schedules { are_searchable, can_begin }

pub data Terms {
  // `prices[at][lineup]` is the cost of running a lineup in an hour, or none if it can't run.
  prices: List<List<Cost?>>,
  // `gaps[at]` says what exposure is added to that when machines aren't on standby.
  gaps: List<Gaps>,
  // For each machine, how many hours of the run or the rest that it begins in are already written
  // into the prices. Only `settle` writes any.
  priced_holds: Holds = [0; max_machines],
}

// Prices every lineup in every hour, apart from exposure. All of a request's searches share this.
pub fn price_hours(machines: [Machine], hours: [Hour]) -> List<List<Cost?>> {
  proved require rules.are_well_formed(machines)
  claim never panics
  claim terminates
  claim plans.are_all_prices(machines, hours, result)
    and every each in result { have_no_exposure(each) }

  List.filled_by(hours.size, at => price_lineups(machines, at, hours[at]))
}

// Adds the protection that the hours ask for to what `price_hours` returned.
pub fn Terms.new(machines: [Machine], hours: [Hour], prices: [List<Cost?>]) -> Terms {
  proved require are_hours_priced(machines, hours, prices)
  claim never panics
  claim result.suit(machines) and plans.stand_for(machines, hours, result.prices, result.gaps)

  terms = Terms {
    prices: List.filled_by(hours.size, at => with_exposure(machines, at, hours[at], prices[at])),
    gaps: List.filled_by(hours.size, at => standby_gaps(machines, at, hours[at])),
  }

  proof plans.prices_are_searchable(machines, hours, terms.prices)
  proof plans.prices_stand_for(machines, hours, terms.prices, terms.gaps)
  terms
}

// Whether the request has no problem, and these are its prices apart from exposure.
pub spec fn are_hours_priced(machines: [Machine], hours: [Hour], prices: [List<Cost?>]) -> Bool {
  rules.has_no_problem(machines, hours)
    and plans.are_all_prices(machines, hours, prices)
    and every each in prices { have_no_exposure(each) }
}

// Whether these machines' lineups can be searched on these terms.
pub spec fn Terms.suit(self, machines: [Machine]) -> Bool {
  are_searchable(machines, @prices)
    and can_begin(machines, @prices)
    and are_usable(@gaps, machines.size, @prices.size)
    and every m, machine in machines { @priced_holds[m] <= machine.first_hold() }
}
