// What `itemize` has to guarantee for the claims on `plan`, and a claim about two calls of that.

part of chiller

spec fn Plan.has_true_totals(self) -> Bool {
  @energy_wh == @hours.sum(hour => hour.power_w)
    and @start_cost_wh == @hours.sum(hour => hour.assignments.sum(each => each.start_cost_wh))
    and @shortfall_kwh == @hours.sum(hour => hour.shortfall_kw)
    and @protected_hours == @hours.count(hour => hour.is_protected)
    and @exposure_kwh == @hours.sum(hour => hour.exposure_kw)
    and @plant_gap_kwh == @hours.sum(hour => hour.plant_gap_kw)
    and @exposed_hours == @hours.count(hour => hour.exposure_kw > 0)
}

spec fn shows_its_protection(hour: Hour, planned: HourPlan) -> Bool {
  if hour.protection is not :not_asked {
    (planned.exposure_kw == 0) == rules.has_its_protection(hour, planned)
  }
}

spec fn keeps_the_rules(machines: [Machine], hours: [Hour], planned: [HourPlan]) -> Bool {
  opaque

  planned.size == hours.size
    and (every at, hour in hours {
      rules.is_lawful_hour(machines, at, hour, planned[at])
        and rules.is_evenly_loaded(machines, hour, planned[at].assignments)
        and shows_its_protection(hour, planned[at])
    })
    and every m, machine in machines { rules.has_lawful_steps(machine, m, planned) }
}

spec fn keeps_the_marks(machines: [Machine], planned: [HourPlan]) -> Bool {
  opaque

  every m, machine in machines {
    if machine.is_spare_only {
      rules.never_starts(machine, m, planned) and rules.stops_when_it_may(machine, m, planned)
    }
  }
}

proof fn allowed_keeps_the_marks(machines: [Machine], hours: [Hour], planned: [HourPlan]) {
  require rules.is_allowed(machines, hours, planned)
  claim keeps_the_marks(machines, planned)

  prove every m, machine in machines {
    if machine.is_spare_only {
      rules.never_starts(machine, m, planned) and rules.stops_when_it_may(machine, m, planned)
    }
  } by {
    rules.allowed_keeps_mark(machines, hours, planned, m)
  }
}

// At any width, a plan has no more shortfall than the same request gets with nothing asked. Nothing
// calls this. It's here for its claim.
pub fn asking_costs_no_cooling(machines: [Machine], hours: [Hour], width: SearchWidth) -> Bool {
  claim succeeds == rules.has_no_problem(machines, hours)
  claim if succeeds { result }

  forecast = with_nothing_asked(hours)
  asked = plan(machines, hours, width)
  unasked = plan(machines, forecast, width)
  prove with_nothing_asked(forecast) == forecast

  // Both calls make this search, unless the first finds an optimal plan without it.
  prices = price_hours(machines, forecast)
  choice = choose(machines, forecast, prices, width)
  prove prices == price_hours(machines, forecast)
    and choice == choose(machines, forecast, prices, width)

  // An optimal plan has beaten the other call's, which is allowed for its request too.
  prove plans.is_plan_of(machines, forecast, choice.lineups, unasked.hours)
  proof plans.same_plans_are_allowed(machines, forecast, hours, unasked.hours)
  prove if asked.is_optimal { asked.shortfall_kwh <= unasked.shortfall_kwh }

  proof plans.lineups_can_run(machines, hours, prices, choice.lineups)
  doubted = Choice { ..choice, is_optimal: false }
  plain = itemize(machines, hours, doubted)
  prove if not asked.is_optimal { asked.shortfall_kwh <= plain.shortfall_kwh }
  proof plans.same_lineups_cool_as_much(
    machines, hours, forecast, doubted.lineups, plain.hours, unasked.hours,
  )
  asked.shortfall_kwh <= unasked.shortfall_kwh
}
