// What the planner minimizes. Costs compare field by field, so no protection outweighs a
// kilowatt-hour of shortfall, no saving of energy outweighs one of exposure, and the number of
// starts only breaks ties.

// `energy_wh` includes the costs of starts.
pub data Cost { shortfall_kwh: Int = 0, exposure_kwh: Int = 0, energy_wh: Int = 0, starts: Int = 0 }

pub Cost is Ordered

pub fn Cost.plus(self, other: Cost) -> Cost {
  claim never panics except [total_overflows]
  claim result.weight() == @weight() + other.weight()

  Cost {
    shortfall_kwh: @shortfall_kwh.checked_add(other.shortfall_kwh) else total_overflows(),
    exposure_kwh: @exposure_kwh.checked_add(other.exposure_kwh) else total_overflows(),
    energy_wh: @energy_wh.checked_add(other.energy_wh) else total_overflows(),
    starts: @starts.checked_add(other.starts) else total_overflows(),
  }
}

// An hour adds at most 16 GWh to a total, so this takes a plan of more than 500 million hours.
pub fn total_overflows() -> never { panic("a total doesn't fit in 64 bits") }

// A cost as one number, for proofs. No field can carry into the next, so weights add and compare
// as costs do.
pub spec fn Cost.weight(self) -> Int {
  weight_of(@shortfall_kwh, @exposure_kwh, @energy_wh, @starts)
}

pub spec fn weight_of(shortfall_kwh: Int, exposure_kwh: Int, energy_wh: Int, starts: Int) -> Int {
  shortfall_kwh * (1 << 300) + exposure_kwh * (1 << 200) + energy_wh * (1 << 100) + starts
}

pub fn total(amounts: [Int]) -> Int {
  claim never panics except [total_overflows]
  claim result == amounts.sum()

  var sum = 0
  for amount in amounts { sum = sum.checked_add(amount) else total_overflows() }
  sum
}
