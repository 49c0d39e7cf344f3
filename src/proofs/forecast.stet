// Why the protection that's asked for changes neither the plans that are allowed, nor a lineup's
// power and shortfall.

part of plans

spec fn is_same_hour(a: Hour, b: Hour) -> Bool {
  a.demand_kw == b.demand_kw and a.outdoor == b.outdoor
}

pub spec fn is_same_forecast(a: [Hour], b: [Hour]) -> Bool {
  a.size == b.size and every at, hour in a { is_same_hour(hour, b[at]) }
}

proof fn same_price(machines: [Machine], at: Int, a: Hour, b: Hour, running: [Bool], price: Cost?) {
  require is_same_hour(a, b), is_price(machines, at, a, running, price)
  claim is_price(machines, at, b, running, price)
}

pub proof fn same_prices(machines: [Machine], a: [Hour], b: [Hour], prices: [List<Cost?>]) {
  require is_same_forecast(a, b), are_all_prices(machines, a, prices)
  claim are_all_prices(machines, b, prices)

  prove every at, hour in b {
    every lineup, price in prices[at] {
      is_price(machines, at, hour, as_list(lineup, machines.size), price)
    }
  } by {
    same_price(machines, at, a[at], hour, as_list(lineup, machines.size), price)
  }
}

pub proof fn same_plans_are_allowed(
  machines: [Machine],
  a: [Hour],
  b: [Hour],
  planned: [HourPlan],
) {
  require is_same_forecast(a, b), is_allowed(machines, a, planned)
  claim is_allowed(machines, b, planned)
}

pub proof fn same_lack_of_problems(machines: [Machine], a: [Hour], b: [Hour]) {
  require is_same_forecast(a, b), rules.has_no_problem(machines, a)
  claim rules.has_no_problem(machines, b)
}

pub proof fn same_lineups_cool_as_much(
  machines: [Machine],
  hours: [Hour],
  forecast: [Hour],
  schedule: [Lineup],
  planned: [HourPlan],
  other: [HourPlan],
) {
  require machines.size <= lineups.max_machines, is_same_forecast(hours, forecast)
  require is_plan_of(machines, hours, schedule, planned),
    is_plan_of(machines, forecast, schedule, other)
  claim cost_of(planned).0 <= cost_of(other).0

  prove every at, hour in hours { planned[at].shortfall_kw <= other[at].shortfall_kw } by {
    allowed_hour_can_run(machines, at, hour, other[at])
    prove running_in(planned[at]) == running_in(other[at])
  }
}
