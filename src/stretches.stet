// Splits the hours ahead into stretches in which no hold or outage begins or ends, and adds up the
// least that one could cost. A stretch may last for months, so whole days are added up beforehand.

part of bounds

// A number for each machine, in a form that the processor can work on all at once.
type Lanes = [i32; max_machines]

// When each machine's hold and outage end, counted in hours ahead.
data Limits {
  held_until: Lanes = [0; max_machines],
  // Its digit in a pattern while it's held.
  held_digit: Lanes = [0; max_machines],
  out_from: Lanes = [0; max_machines],
  out_until: Lanes = [0; max_machines],
  // This is 1 if it may be on standby in its outage.
  may_be_on_standby: Lanes = [0; max_machines],
}

// `available` has the machines that could be running or on standby.
data Stretch { pattern: Size, available: Lineup, until: Size }

const day_hours = 24

fn Limits.new(lineup: Lineup, holds: Holds, forced: Outages) -> Limits {
  claim never panics
  claim result.are_for(lineup, holds, forced) and result.is_valid()

  var limits = Limits {}
  for m in 0..max_machines {
    limits.held_until[m] = i32(holds[m])
    limits.held_digit[m] = if includes(lineup, m) { held_on } else { held_off }
    limits.out_from[m] = i32(holds[m] + forced[m].from)
    limits.out_until[m] = i32(holds[m] + forced[m].until)
    limits.may_be_on_standby[m] = i32(forced[m].may_be_on_standby)
  }

  limits
}

// Returns the stretch that begins some hours ahead. It ends by `end`.
simd fn Limits.stretch_from(self, ahead: i32, end: i32, machine_count: Size) -> Stretch {
  proved require @is_valid(), 0 <= ahead < end, machine_count <= max_machines
  claim never panics
  claim ahead < result.until <= end and @is_stretch(ahead, machine_count, result)
  claim result.pattern < pattern_count(machine_count) and 0 <= result.available < 1 << machine_count

  var digits: Lanes = [0; max_machines], counts: Lanes = [0; max_machines]
  var changes: Lanes = [0; max_machines]
  for m in 0..max_machines {
    invariant every done in 0..m {
      digits[done] == @digit(ahead, done)
        and counts[done] == (if @may_count(ahead, done) { 1 } else { 0 })
        and changes[done] > ahead
        and @is_steady(ahead, changes[done], done)
    }

    is_held = ahead < @held_until[m]
    is_out = (@out_from[m] <= ahead) & (ahead < @out_until[m])
    digits[m] = if is_held { @held_digit[m] } else if is_out { held_off } else { free }
    counts[m] = if digits[m] != held_off { 1 } else if is_out { @may_be_on_standby[m] } else { 0 }
    changes[m] = if is_held {
      @held_until[m]
    } else if ahead < @out_from[m] {
      @out_from[m]
    } else if is_out {
      @out_until[m]
    } else {
      end
    }
  }

  var pattern = 0, place = 1, available = 0, until = end
  for m in 0..machine_count {
    // The pattern spells the digits of the machines so far.
    invariant pattern == as_number(@digits(ahead), m) and place == pattern_count(m)
    invariant every done in 0..m {
      is_in(available, done) == @may_count(ahead, done) and until <= changes[done]
    }

    proof lineups.highest_bit(available, m)
    pattern += digits[m] * place
    place *= 3
    available |= Int(counts[m]) << m
    until = min(until, changes[m])
  }

  Stretch { pattern, available, until }
}

// Returns each pattern's least cost over each whole day. If no hold can last that long, there's no
// need for any.
fn least_by_day(
  machines: [Machine],
  prices: [List<Cost?>],
  gaps: [Gaps],
  by_pattern: [List<u8>],
) -> List<List<Cost?>> {
  proved require are_tables(prices, gaps, by_pattern, machines.size)
  claim never panics except [total_overflows]
  claim every day, costs in result { is_day(prices, gaps, by_pattern, machines.size, day, costs) }

  if machines.all(each => max(each.min_run_hours, each.min_rest_hours) <= day_hours) { return [] }

  List.filled_by(prices.size / day_hours, day => List.filled_by(by_pattern[0].size, pattern => {
    (from, available) = (day * day_hours, not_held_off(pattern, machines.size))
    least_by_hour(prices, gaps, by_pattern, from, from + day_hours, pattern, available)
  }))
}

fn not_held_off(pattern: Size, machine_count: Size) -> Lineup {
  proved require machine_count <= max_machines
  claim never panics
  claim 0 <= result < 1 << machine_count

  var found = 0, digits = pattern
  for m in 0..machine_count {
    if digits % 3 != held_off { found |= only(m) }
    digits /= 3
  }

  found
}

// Returns the least cost of the hours from `from` up to `until`, if each lineup fits the pattern
// and only the `available` machines count in the reserve. It's none if some hour has no such
// lineup.
fn Bounds.least_over(self, from: Size, until: Size, pattern: Size, available: Lineup) -> Cost? {
  proved require @has_shape(@machine_count, @by_pattern.size), from <= until <= @by_pattern.size
  proved require pattern < pattern_count(@machine_count), 0 <= available < 1 << @machine_count
  claim never panics except [total_overflows]
  claim is_least_over(@prices, @gaps, @by_pattern, from, until, pattern, available, result)

  (first_day, end_day) = (from.ceil_div(day_hours), min(until / day_hours, @by_day.size))
  if first_day >= end_day or available != not_held_off(pattern, @machine_count) {
    return least_by_hour(@prices, @gaps, @by_pattern, from, until, pattern, available)
  }

  (start, end) = (first_day * day_hours, end_day * day_hours)
  var cost = try least_by_hour(@prices, @gaps, @by_pattern, from, start, pattern, available)
  for day in first_day..end_day {
    invariant is_least_over(
      @prices,
      @gaps,
      @by_pattern,
      from,
      day * day_hours,
      pattern,
      available,
      cost,
    )

    cost = cost.plus(try @by_day[day][pattern])
  }

  cost.plus(try least_by_hour(@prices, @gaps, @by_pattern, end, until, pattern, available))
}

// The same, an hour at a time.
fn least_by_hour(
  prices: [List<Cost?>],
  gaps: [Gaps],
  by_pattern: [List<u8>],
  from: Size,
  until: Size,
  pattern: Size,
  available: Lineup,
) -> Cost? {
  proved require from <= until <= prices.size,
    prices.size == gaps.size == by_pattern.size,
    available >= 0
  proved require every each in gaps { each.size == 0 or available < each.size }
  proved require every at, each in by_pattern {
    pattern < each.size and are_listed(prices[at], each)
  }

  claim never panics except [total_overflows]
  claim is_least_over(prices, gaps, by_pattern, from, until, pattern, available, result)

  var cost = Cost {}
  for at in from..until {
    prove prices[at][by_pattern[at][pattern]] == least_in(prices, by_pattern, at, pattern)
    price = try prices[at][by_pattern[at][pattern]]
    exposure_kwh = added_exposure(gaps[at], available, price.shortfall_kwh)
    cost = cost.plus(price).plus(Cost { exposure_kwh })
  }

  cost
}
