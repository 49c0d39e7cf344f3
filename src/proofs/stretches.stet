// What a stretch and its cost are, and lemmas on why the stretches add up to the bound with holds.

part of bounds

spec fn are_tables(
  prices: [List<Cost?>],
  gaps: [Gaps],
  by_pattern: [List<u8>],
  count: Int,
) -> Bool {
  prices.size == by_pattern.size
    and are_usable(gaps, count, prices.size)
    and every at, cheapest in by_pattern {
      cheapest.size == pattern_count(count) and are_listed(prices[at], cheapest)
    }
}

spec fn least_in(prices: [List<Cost?>], by_pattern: [List<u8>], at: Int, pattern: Int) -> Cost? {
  lineup = try (try by_pattern.get(at)).get(pattern)
  (try prices.get(at)).get(lineup) else none
}

// The least cost of the hours before hour number `at`, leaving out any that have no price.
spec fn least_before(
  prices: [List<Cost?>],
  gaps: [Gaps],
  by_pattern: [List<u8>],
  at: Int,
  pattern: Int,
  available: Lineup,
) -> Int {
  if at <= 0 { return 0 }
  earlier = least_before(prices, gaps, by_pattern, at - 1, pattern, available)
  price = least_in(prices, by_pattern, at - 1, pattern) else return earlier
  hour_gaps = gaps.get(at - 1) else return earlier
  earlier + exposed_weight(hour_gaps, available, price)
}

spec fn is_least_over(
  prices: [List<Cost?>],
  gaps: [Gaps],
  by_pattern: [List<u8>],
  from: Int,
  until: Int,
  pattern: Int,
  available: Lineup,
  least: Cost?,
) -> Bool {
  (least is not none)
      == (every at in from..until { least_in(prices, by_pattern, at, pattern) is not none })
    and if least is some(cost) {
      cost.weight()
        == least_before(prices, gaps, by_pattern, until, pattern, available)
          - least_before(prices, gaps, by_pattern, from, pattern, available)
    }
}

spec fn is_day(
  prices: [List<Cost?>],
  gaps: [Gaps],
  by_pattern: [List<u8>],
  count: Int,
  day: Int,
  costs: [Cost?],
) -> Bool {
  opaque

  (from, until) = (day * day_hours, (day + 1) * day_hours)
  0 <= count <= max_machines
    and costs.size == pattern_count(count)
    and every pattern, least in costs {
      is_least_over(
        prices,
        gaps,
        by_pattern,
        from,
        until,
        pattern,
        not_held_off(pattern, count),
        least,
      )
    }
}

spec fn Limits.is_out(self, ahead: Int, m: Int) -> Bool {
  require 0 <= m < max_machines

  @out_from[m] <= ahead < @out_until[m]
}

spec fn Limits.digit(self, ahead: Int, m: Int) -> Int {
  require 0 <= m < max_machines

  if ahead < @held_until[m] {
    return if @held_digit[m] == held_on { held_on } else { held_off }
  }

  if @is_out(ahead, m) { held_off } else { free }
}

spec fn Limits.digits(self, ahead: Int) -> [Int] {
  claim are_digits(result)

  range_list(0, max_machines).map(m => @digit(ahead, m))
}

spec fn Limits.may_count(self, ahead: Int, m: Int) -> Bool {
  require 0 <= m < max_machines

  @digit(ahead, m) != held_off or (@is_out(ahead, m) and @may_be_on_standby[m] == 1)
}

spec fn Limits.are_for(self, lineup: Lineup, holds: Holds, forced: Outages) -> Bool {
  every m in 0..max_machines {
    @held_until[m] == holds[m]
      and @held_digit[m] == (if is_in(lineup, m) { held_on } else { held_off })
      and @out_from[m] == holds[m] + forced[m].from
      and @out_until[m] == holds[m] + forced[m].until
      and @may_be_on_standby[m] == if forced[m].may_be_on_standby { 1 } else { 0 }
  }
}

spec fn Limits.is_valid(self) -> Bool {
  every m in 0..max_machines {
    held_off <= @held_digit[m] <= held_on
      and 0 <= @may_be_on_standby[m] <= 1
      and @held_until[m] <= @out_from[m]
  }
}

// Whether nothing changes for machine m from `ahead` up to `until`.
spec fn Limits.is_steady(self, ahead: Int, until: Int, m: Int) -> Bool {
  0 <= m < max_machines and every later in ahead..until {
    @digit(later, m) == @digit(ahead, m) and @may_count(later, m) == @may_count(ahead, m)
  }
}

spec fn Limits.is_stretch(self, ahead: Int, count: Int, stretch: Stretch) -> Bool {
  opaque

  0 <= count <= max_machines
    and stretch.pattern == as_number(@digits(ahead), count)
    and 0 <= stretch.available < 1 << count
    and every m in 0..count {
      is_in(stretch.available, m) == @may_count(ahead, m) and @is_steady(ahead, stretch.until, m)
    }
}

proof fn same_digits(a: [Int], b: [Int], count: Int) {
  require are_digits(a), are_digits(b), count <= max_machines, every m in 0..count { a[m] == b[m] }
  claim as_number(a, count) == as_number(b, count)

  if count > 0 { same_digits(a, b, count - 1) }
}

proof fn stretch_adds_up(
  bounds: Bounds,
  at: Size,
  lineup: Lineup,
  holds: Holds,
  forced: Outages,
  limits: Limits,
  ahead: Size,
  stretch: Stretch,
  until: Size,
) {
  spec count = bounds.machine_count

  require bounds.are_outages(at, lineup, holds, forced), limits.are_for(lineup, holds, forced)
  require limits.is_stretch(ahead, count, stretch), ahead <= until <= stretch.until
  decreases until - ahead

  spec prices = bounds.prices
  spec gaps = bounds.gaps
  spec by_pattern = bounds.by_pattern
  claim every later in ahead..until {
    bounds.cheapest(at, lineup, holds, later)
      == least_in(prices, by_pattern, at + later, stretch.pattern)
  }

  claim bounds.held_weight(at, lineup, holds, until) - bounds.held_weight(at, lineup, holds, ahead)
    == least_before(prices, gaps, by_pattern, at + until, stretch.pattern, stretch.available)
      - least_before(prices, gaps, by_pattern, at + ahead, stretch.pattern, stretch.available)

  if until == ahead { return }
  last = until - 1
  stretch_adds_up(bounds, at, lineup, holds, forced, limits, ahead, stretch, last)
  prove every m in 0..count {
    limits.digit(ahead, m) == limits.digit(last, m) == bounds.digits_for(at, lineup, holds, last)[m]
      and limits.may_count(ahead, m) == bounds.may_count(at, lineup, holds, last, m)
  }

  same_digits(limits.digits(ahead), bounds.digits_for(at, lineup, holds, last), count)
  members_ahead(bounds, at, lineup, holds, last)
  lineups.same_members(stretch.available, bounds.available_for(at, lineup, holds, last), count)
}
