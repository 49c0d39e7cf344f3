// What the planner minimizes. Costs compare field by field, so no saving of energy outweighs a
// kilowatt-hour of shortfall, and the number of starts only breaks ties.

// `energy_wh` includes the costs of starts.
pub data Cost { shortfall_kwh: Int = 0, energy_wh: Int = 0, starts: Int = 0 }

pub Cost is Ordered

pub fn Cost.plus(self, other: Cost) -> Cost {
  Cost {
    shortfall_kwh: @shortfall_kwh + other.shortfall_kwh,
    energy_wh: @energy_wh + other.energy_wh,
    starts: @starts + other.starts,
  }
}
