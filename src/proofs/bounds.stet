// What the bounds' tables hold, and lemmas on why no bound is too high.

part of bounds

import ../rules

pub spec fn Bounds.has_shape(self, machine_count: Int, hour_count: Int) -> Bool {
  @machine_count == machine_count <= max_machines
    and @unheld.size == hour_count + 1
    and @by_pattern.size == hour_count
    and @outlooks.size == hour_count + 1
    and (every at, each in @outlooks { fit_in(each, machine_count, hour_count - at) })
    and (every costs in @unheld { costs.size == 1 << machine_count })
    and @first_holds.size == machine_count
    and are_tables(@prices, @gaps, @by_pattern, machine_count)
    and every day, costs in @by_day {
      is_day(@prices, @gaps, @by_pattern, machine_count, day, costs)
    }
}

spec fn are_listed(prices: [Cost?], chosen: [u8]) -> Bool {
  opaque

  every lineup in chosen { lineup < prices.size }
}

spec fn prices_of(prices: [Cost?], chosen: [u8]) -> [Cost?] {
  chosen.map(lineup => prices.get(lineup) else none)
}

pub spec fn Bounds.is_sound(
  self,
  machines: [Machine],
  prices: [List<Cost?>],
  gaps: [Gaps],
) -> Bool {
  opaque

  @has_shape(machines.size, prices.size)
    and @prices == prices
    and @gaps == gaps
    and (every m, first in @first_holds {
      first.is_running == machines[m].is_running and first.hours <= machines[m].first_hold()
    })
    and (every cost in @unheld[prices.size] { cost.weight() == 0 })
    and (every at, each in @outlooks { are_forced(machines, prices, at, each) })
    and every at, hour in prices {
      is_unheld_before(machines, hour, @unheld[at + 1], @unheld[at])
        and is_by_pattern(hour, machines.size, prices_of(hour, @by_pattern[at]))
    }
}

spec fn fit_in(outlooks: [Outlook], machine_count: Int, hours_left: Int) -> Bool {
  opaque

  outlooks.size == machine_count and every each in outlooks {
    each.if_running.until <= hours_left and each.if_stopped.until <= hours_left
  }
}

spec fn are_forced(
  machines: [Machine],
  prices: [List<Cost?>],
  at: Int,
  outlooks: [Outlook],
) -> Bool {
  opaque

  every m, each in outlooks {
    is_forced(machines, prices, m, at, true, each.if_running)
      and is_forced(machines, prices, m, at, false, each.if_stopped)
  }
}

spec fn is_at_most(cost: Cost?, weight: Int) -> Bool {
  cost is some(each) and each.weight() <= weight
}

spec fn is_cheaper(a: Cost?, b: Cost?, least: Cost?) -> Bool {
  (least is none) == (a is none and b is none)
    and (if a is some(cost) { is_at_most(least, cost.weight()) })
    and if b is some(cost) { is_at_most(least, cost.weight()) }
}

// No choice of lineup for the hour does better than `least` says.
spec fn is_unheld_before(
  machines: [Machine],
  prices: [Cost?],
  after: [Cost],
  least: [Cost],
) -> Bool {
  opaque

  after.size == prices.size and every before, cost in least {
    every lineup, price in prices {
      if price is some(each) {
        cost.weight()
          <= starts_weight(machines, before, lineup, machines.size)
            + each.weight()
            + after[lineup].weight()
      }
    }
  }
}

// The same, where only the first `count` machines may start or stop.
spec fn allows_switches(
  machines: [Machine],
  prices: [Cost?],
  after: [Cost],
  count: Int,
  least: [Cost?],
) -> Bool {
  opaque

  after.size == prices.size and count <= machines.size and every before, cost in least {
    every lineup, price in prices {
      if price is some(each) and agree_from(before, lineup, count, machines.size) {
        is_at_most(
          cost,
          starts_weight(machines, before, lineup, count) + each.weight() + after[lineup].weight(),
        )
      }
    }
  }
}

spec fn agree_from(a: Lineup, b: Lineup, first: Int, end: Int) -> Bool {
  opaque

  every m in first..end { is_in(a, m) == is_in(b, m) }
}

spec fn may_switch(least: [Cost?], m: Size, start: Cost, lineup: Lineup, cost: Cost?) -> Bool {
  require m < max_machines, 0 <= lineup < least.size

  other = lineup ^ (1 << m)
  0 <= other < least.size
    and (if least[lineup] is some(each) { is_at_most(cost, each.weight()) })
    and if least[other] is some(each) {
      is_at_most(cost, each.weight() + if is_in(lineup, m) { 0 } else { start.weight() })
    }
}

proof fn with_no_switches(machines: [Machine], prices: [Cost?], after: [Cost], least: [Cost?]) {
  require machines.size <= max_machines,
    prices.size == 1 << machines.size,
    after.size == prices.size,
    least.size == prices.size
  require every lineup, price in prices {
    if price is some(each) {
      is_at_most(least[lineup], each.weight() + after[lineup].weight())
    }
  }

  claim allows_switches(machines, prices, after, 0, least)

  prove every before in 0..prices.size {
    every lineup in 0..prices.size {
      if agree_from(before, lineup, 0, machines.size) { before == lineup }
    }
  } by {
    lineups.same_members(before, lineup, machines.size)
  }
}

proof fn with_one_more_switch(
  machines: [Machine],
  prices: [Cost?],
  after: [Cost],
  m: Size,
  start: Cost,
  least: [Cost?],
  freer: [Cost?],
) {
  require m < machines.size <= max_machines, prices.size == 1 << machines.size
  require after.size == prices.size, least.size == prices.size, freer.size == prices.size
  require start.weight() == starts_weight(machines, 0, 1 << m, machines.size)
  require allows_switches(machines, prices, after, m, least)
  require every lineup, cost in freer { may_switch(least, m, start, lineup, cost) }
  claim allows_switches(machines, prices, after, m + 1, freer)

  lineups.one_start(machines, m, machines.size)
  prove every before, cost in freer {
    every lineup, price in prices {
      if price is some(each) and agree_from(before, lineup, m + 1, machines.size) {
        is_at_most(
          cost,
          starts_weight(machines, before, lineup, m + 1) + each.weight() + after[lineup].weight(),
        )
      }
    }
  } by {
    rest = (price else Cost {}).weight() + after[lineup].weight()
    if is_in(before, m) == is_in(lineup, m) {
      prove is_at_most(least[before], starts_weight(machines, before, lineup, m) + rest)
    } else {
      other = before ^ (1 << m)
      lineups.switching_one(before, m, machines.size)
      prove agree_from(other, lineup, m, machines.size)
      prove is_at_most(least[other], starts_weight(machines, other, lineup, m) + rest)
    }
  }
}

proof fn with_all_switches(machines: [Machine], prices: [Cost?], after: [Cost], least: [Cost?]) {
  require prices.size > 0,
    prices[0] is not none,
    allows_switches(machines, prices, after, machines.size, least)
  claim every cost in least { cost is not none }
  claim after.size == prices.size and every before, cost in least {
    every lineup, price in prices {
      if price is some(each) {
        is_at_most(
          cost,
          starts_weight(machines, before, lineup, machines.size)
            + each.weight()
            + after[lineup].weight(),
        )
      }
    }
  }
}

spec fn pattern_count(machine_count: Int) -> Int {
  claim result >= 1 and if machine_count <= max_machines { result <= 6561 }

  match machine_count {
    1 => 3
    2 => 9
    3 => 27
    4 => 81
    5 => 243
    6 => 729
    7 => 2187
    8 => 6561
    else => 1
  }
}

spec fn are_digits(digits: [Int]) -> Bool {
  digits.size == max_machines and every digit in digits { held_off <= digit <= free }
}

spec fn Bounds.outage(self, at: Int, lineup: Lineup, holds: Holds, m: Int) -> Outage {
  opaque

  outlooks = @outlooks.get(at + (holds.get(m) else 0)) else return Outage {}
  outlook = outlooks.get(m) else return Outage {}
  if is_in(lineup, m) { outlook.if_running } else { outlook.if_stopped }
}

spec fn Bounds.are_outages(self, at: Int, lineup: Lineup, holds: Holds, forced: Outages) -> Bool {
  @machine_count <= max_machines and every m in 0..@machine_count {
    forced[m] == @outage(at, lineup, holds, m)
      and at + holds[m] + forced[m].until <= @by_pattern.size
  }
}

spec fn Bounds.is_in_first_hold(self, at: Int, lineup: Lineup, holds: Holds, m: Int) -> Bool {
  first = @first_holds.get(m) else return false
  is_in(lineup, m) == first.is_running and at + (holds.get(m) else 0) <= first.hours
}

// How long it is until the holds and outages of the first `count` machines are over, leaving out
// those that are in their first holds.
spec fn Bounds.horizon(self, at: Int, lineup: Lineup, holds: Holds, count: Int) -> Int {
  claim result >= 0 and every m in 0..min(count, max_machines) {
    holds[m] <= result or @is_in_first_hold(at, lineup, holds, m)
  }

  if count <= 0 { return 0 }
  m = count - 1
  others = @horizon(at, lineup, holds, m)
  if @is_in_first_hold(at, lineup, holds, m) { return others }
  max(others, (holds.get(m) else 0) + @outage(at, lineup, holds, m).until)
}

spec fn Bounds.is_out(self, at: Int, lineup: Lineup, holds: Holds, ahead: Int, m: Int) -> Bool {
  require 0 <= m < max_machines

  outage = @outage(at, lineup, holds, m)
  outage.from <= ahead - holds[m] < outage.until
}

spec fn Bounds.digits_for(self, at: Int, lineup: Lineup, holds: Holds, ahead: Int) -> [Int] {
  claim are_digits(result)

  range_list(0, max_machines).map(m => {
    if ahead < holds[m] {
      return if is_in(lineup, m) { held_on } else { held_off }
    }

    if @is_out(at, lineup, holds, ahead, m) { held_off } else { free }
  })
}

spec fn Bounds.may_count(self, at: Int, lineup: Lineup, holds: Holds, ahead: Int, m: Int) -> Bool {
  if not (0 <= m < max_machines) { return false }
  if ahead < holds[m] { return is_in(lineup, m) }
  @outage(at, lineup, holds, m).may_be_on_standby or not @is_out(at, lineup, holds, ahead, m)
}

spec fn Bounds.available_for(self, at: Int, lineup: Lineup, holds: Holds, ahead: Int) -> Lineup {
  opaque

  lineup_of(range_list(0, @machine_count).map(m => @may_count(at, lineup, holds, ahead, m)))
}

proof fn members_ahead(bounds: Bounds, at: Int, lineup: Lineup, holds: Holds, ahead: Int) {
  require bounds.machine_count <= max_machines

  spec available = bounds.available_for(at, lineup, holds, ahead)
  claim 0 <= available < 1 << bounds.machine_count
  claim every m in 0..bounds.machine_count {
    is_in(available, m) == bounds.may_count(at, lineup, holds, ahead, m)
  }

  lineups.members_of(
    range_list(0, bounds.machine_count).map(m => bounds.may_count(at, lineup, holds, ahead, m))
  )
}

spec fn as_number(digits: [Int], count: Int) -> Int {
  require are_digits(digits), count <= max_machines
  claim 0 <= result < pattern_count(count)

  if count <= 0 { return 0 }
  place = pattern_count(count - 1)
  as_number(digits, count - 1)
    + if digits[count - 1] == held_off {
      0
    } else if digits[count - 1] == held_on {
      place
    } else {
      2 * place
    }
}

spec fn fits(lineup: Lineup, digits: [Int], count: Int) -> Bool {
  opaque

  count <= digits.size and every m in 0..count {
    digits[m] == free or (digits[m] == held_on) == is_in(lineup, m)
  }
}

// No lineup that fits the pattern costs less than `least`, which is none if none has a price.
spec fn is_cheapest_fit(prices: [Cost?], digits: [Int], count: Int, least: Cost?) -> Bool {
  opaque

  (every lineup, price in prices {
    if price is some(each) and fits(lineup, digits, count) { is_at_most(least, each.weight()) }
  })
    and (least is none
      or any lineup, price in prices { price is not none and fits(lineup, digits, count) })
}

spec fn is_by_pattern(prices: [Cost?], count: Int, least: [Cost?]) -> Bool {
  opaque

  count <= max_machines and least.size == pattern_count(count) and every digits: List<Int> {
    if are_digits(digits) {
      is_cheapest_fit(prices, digits, count, least[as_number(digits, count)])
    }
  }
}

// Block number `at` is for the lineups whose machines from `count` on spell that number.
spec fn is_block(prices: [Cost?], count: Int, at: Int, block: [Cost?]) -> Bool {
  opaque

  0 <= count <= max_machines
    and at >= 0
    and (at + 1) * (1 << count) <= prices.size
    and is_by_pattern(prices[at * (1 << count)..(at + 1) * (1 << count)], count, block)
}

spec fn joins_blocks(off: [Cost?], on: [Cost?], joined: [Cost?]) -> Bool {
  on.size == off.size and joined.size == 3 * off.size and every at in 0..off.size {
    joined[at] == off[at]
      and joined[off.size + at] == on[at]
      and is_cheaper(off[at], on[at], joined[2 * off.size + at])
  }
}

proof fn joined_block(
  prices: [Cost?],
  count: Int,
  at: Int,
  off: [Cost?],
  on: [Cost?],
  joined: [Cost?],
) {
  require 0 <= count < max_machines, joins_blocks(off, on, joined)
  require is_block(prices, count, 2 * at, off), is_block(prices, count, 2 * at + 1, on)
  claim is_block(prices, count + 1, at, joined)

  size = 1 << count
  first = 2 * at * size
  (without, with_it) = (prices[first..first + size], prices[first + size..first + 2 * size])
  joined_patterns(without, with_it, count, off, on, joined)
}

proof fn joined_patterns(
  without: [Cost?],
  with_it: [Cost?],
  count: Int,
  off: [Cost?],
  on: [Cost?],
  joined: [Cost?],
) {
  require 0 <= count < max_machines, without.size == 1 << count, with_it.size == 1 << count
  require is_by_pattern(without, count, off),
    is_by_pattern(with_it, count, on),
    joins_blocks(off, on, joined)
  claim is_by_pattern(without + with_it, count + 1, joined)

  prove every digits: List<Int> {
    if are_digits(digits) {
      is_cheapest_fit(without + with_it, digits, count + 1, joined[as_number(digits, count + 1)])
    }
  } by {
    at = as_number(digits, count)
    joined_fit(
      without,
      with_it,
      digits,
      count,
      off[at],
      on[at],
      joined[as_number(digits, count + 1)],
    )
  }
}

proof fn joined_fit(
  without: [Cost?],
  with_it: [Cost?],
  digits: [Int],
  count: Int,
  off: Cost?,
  on: Cost?,
  least: Cost?,
) {
  require 0 <= count < max_machines,
    without.size == 1 << count,
    with_it.size == 1 << count,
    are_digits(digits)
  require is_cheapest_fit(without, digits, count, off), is_cheapest_fit(with_it, digits, count, on)
  require is_cheaper(
    if digits[count] == held_on { none } else { off },
    if digits[count] == held_off { none } else { on },
    least,
  )
  claim is_cheapest_fit(without + with_it, digits, count + 1, least)

  both = without + with_it
  prove every lineup in 0..without.size {
    fits(lineup, digits, count + 1) == (fits(lineup, digits, count) and digits[count] != held_on)
      and fits(lineup + without.size, digits, count + 1)
        == (fits(lineup, digits, count) and digits[count] != held_off)
      and both[lineup] == without[lineup]
      and both[lineup + without.size] == with_it[lineup]
  } by {
    lineups.highest_bit(lineup, count)
  }
}

pub spec fn Bounds.has_room_for(self, at: Int, holds: Holds) -> Bool {
  @has_shape(@machine_count, @by_pattern.size)
    and every hours in holds { at + hours <= @by_pattern.size }
}

// The least that an hour could cost, within the holds.
spec fn Bounds.cheapest(self, at: Int, lineup: Lineup, holds: Holds, ahead: Int) -> Cost? {
  opaque

  if @machine_count > max_machines { return none }
  costs = prices_of(try @prices.get(at + ahead), try @by_pattern.get(at + ahead))
  costs.get(as_number(@digits_for(at, lineup, holds, ahead), @machine_count)) else none
}

spec fn Bounds.held_weight(self, at: Int, lineup: Lineup, holds: Holds, hours: Int) -> Int {
  if hours <= 0 { return 0 }
  @held_weight(at, lineup, holds, hours - 1) + @hour_weight(at, lineup, holds, hours - 1)
}

spec fn Bounds.hour_weight(self, at: Int, lineup: Lineup, holds: Holds, ahead: Int) -> Int {
  price = @cheapest(at, lineup, holds, ahead) else return 0
  gaps = @gaps.get(at + ahead) else return 0
  exposed_weight(gaps, @available_for(at, lineup, holds, ahead), price)
}

// Whether this is what `if_held` should return.
pub spec fn Bounds.is_held_bound(
  self,
  at: Size,
  lineup: Lineup,
  holds: Holds,
  bound: Cost?,
) -> Bool {
  opaque

  longest = @horizon(at, lineup, holds, @machine_count)
  @has_room_for(at, holds)
    and at + longest <= @by_pattern.size
    and (bound is not none)
      == (every ahead in 0..longest { @cheapest(at, lineup, holds, ahead) is not none })
    and if bound is some(cost) {
      cost.weight()
        == @unheld[at + longest][(1 << @machine_count) - 1].weight()
          + @held_weight(at, lineup, holds, longest)
    }
}

// The higher of the two bounds.
pub spec fn Bounds.rest_weight(self, at: Int, lineup: Lineup, holds: Holds) -> Int {
  opaque

  longest = @horizon(at, lineup, holds, @machine_count)
  max(
    @unheld_weight(at, lineup),
    @unheld_weight(at + longest, (1 << min(@machine_count, max_machines)) - 1)
      + @held_weight(at, lineup, holds, longest),
  )
}

spec fn Bounds.unheld_weight(self, at: Int, lineup: Lineup) -> Int {
  costs = @unheld.get(at) else return 0
  if costs.get(lineup) is some(cost) { cost.weight() } else { 0 }
}

// The bound without holds isn't too high, and nor is that of any larger lineup.
pub proof fn unheld_is_low_enough(
  bounds: Bounds,
  machines: [Machine],
  prices: [List<Cost?>],
  gaps: [Gaps],
  schedule: [Lineup],
  at: Size,
  lineup: Lineup,
) {
  require are_searchable(machines, prices),
    bounds.has_shape(machines.size, prices.size),
    bounds.is_sound(machines, prices, gaps)
  require schedule.size == prices.size, is_all_priced(prices, schedule), at <= prices.size
  require 0 <= lineup < 1 << machines.size,
    is_part_of(lineup_before(machines, schedule, at), lineup, machines.size)
  decreases prices.size - at
  claim bounds.if_unheld(at, lineup).weight()
    <= weight_before(machines, prices, gaps, schedule, prices.size)
      - weight_before(machines, prices, gaps, schedule, at)

  if at < prices.size {
    next = schedule[at]
    unheld_is_low_enough(bounds, machines, prices, gaps, schedule, at + 1, next)
    lineups.fewer_starts(
      machines,
      lineup,
      next,
      lineup_before(machines, schedule, at),
      next,
      machines.size,
    )
  }
}

proof fn cheapest_fits(
  bounds: Bounds,
  machines: [Machine],
  prices: [List<Cost?>],
  gaps: [Gaps],
  at: Int,
  lineup: Lineup,
  holds: Holds,
  ahead: Int,
) {
  require bounds.is_sound(machines, prices, gaps), 0 <= at + ahead < prices.size
  claim is_cheapest_fit(
    prices[at + ahead],
    bounds.digits_for(at, lineup, holds, ahead),
    machines.size,
    bounds.cheapest(at, lineup, holds, ahead),
  )
}

proof fn fitting_is_keeping(
  bounds: Bounds,
  other: Lineup,
  at: Int,
  lineup: Lineup,
  holds: Holds,
  ahead: Int,
  count: Int,
) {
  require count <= max_machines
  claim fits(other, bounds.digits_for(at, lineup, holds, ahead), count) == every m in 0..count {
    if holds[m] > ahead {
      is_in(other, m) == is_in(lineup, m)
    } else {
      not (is_in(other, m) and bounds.is_out(at, lineup, holds, ahead, m))
    }
  }
}

proof fn outages_are_kept(
  bounds: Bounds,
  machines: [Machine],
  prices: [List<Cost?>],
  gaps: [Gaps],
  schedule: [Lineup],
  at: Size,
  lineup: Lineup,
  holds: Holds,
) {
  require bounds.is_sound(machines, prices, gaps), bounds.has_room_for(at, holds)
  require at <= schedule.size == prices.size, schedules.is_lawful(machines, prices, schedule)
  require lineup == lineup_before(machines, schedule, at)
  require keeps_holds(schedule, at, lineup, holds, machines.size)
  claim every m in 0..machines.size {
    keeps_outage(machines[m], schedule, m, at + holds[m], bounds.outage(at, lineup, holds, m))
  } by {
    lineups.members_of(machines.map(machine => machine.is_running))
    prove schedules.ran_before(machines[m], m, schedule, at + holds[m]) == is_in(lineup, m)
    prove are_forced(machines, prices, at + holds[m], bounds.outlooks[at + holds[m]])
    prove is_forced(
      machines,
      prices,
      m,
      at + holds[m],
      is_in(lineup, m),
      bounds.outage(at, lineup, holds, m),
    )
  }
}

// A machine that the bound leaves out isn't available in any schedule that's held as long.
proof fn no_standby_is_missed(
  bounds: Bounds,
  machines: [Machine],
  prices: [List<Cost?>],
  gaps: [Gaps],
  schedule: [Lineup],
  at: Size,
  lineup: Lineup,
  holds: Holds,
  ahead: Size,
) {
  require bounds.is_sound(machines, prices, gaps), bounds.has_room_for(at, holds)
  require at + ahead < schedule.size == prices.size, schedules.is_lawful(machines, prices, schedule)
  require lineup == lineup_before(machines, schedule, at)
  require keeps_holds(schedule, at, lineup, holds, machines.size)
  require every m, machine in machines { holds[m] <= hours_held(machine, m, schedule, at) }
  claim is_part_of(
    available_in(machines, schedule, at + ahead),
    bounds.available_for(at, lineup, holds, ahead),
    machines.size,
  )

  outages_are_kept(bounds, machines, prices, gaps, schedule, at, lineup, holds)
  prove every m, machine in machines {
    if schedules.is_available(machine, m, schedule, at + ahead) {
      bounds.may_count(at, lineup, holds, ahead, m)
    }
  } by {
    if ahead < holds[m] {
      schedules.hold_is_kept(machines, schedule, m, at, at + ahead)
    }
  }

  schedules.members_available(machines, schedule, at + ahead)
  members_ahead(bounds, at, lineup, holds, ahead)
}

proof fn held_hours_are_low_enough(
  bounds: Bounds,
  machines: [Machine],
  prices: [List<Cost?>],
  gaps: [Gaps],
  schedule: [Lineup],
  at: Size,
  lineup: Lineup,
  holds: Holds,
  hours: Size,
) {
  require bounds.is_sound(machines, prices, gaps),
    schedule.size == prices.size,
    schedules.is_lawful(machines, prices, schedule)
  require at + hours <= prices.size, keeps_holds(schedule, at, lineup, holds, machines.size)
  require bounds.has_room_for(at, holds), lineup == lineup_before(machines, schedule, at)
  require every m, machine in machines { holds[m] <= hours_held(machine, m, schedule, at) }
  claim every ahead in 0..hours { bounds.cheapest(at, lineup, holds, ahead) is not none }
  claim bounds.held_weight(at, lineup, holds, hours)
    <= weight_before(machines, prices, gaps, schedule, at + hours)
      - weight_before(machines, prices, gaps, schedule, at)

  if hours > 0 {
    ahead = hours - 1
    held_hours_are_low_enough(bounds, machines, prices, gaps, schedule, at, lineup, holds, ahead)
    cheapest_fits(bounds, machines, prices, gaps, at, lineup, holds, ahead)
    outages_are_kept(bounds, machines, prices, gaps, schedule, at, lineup, holds)
    fitting_is_keeping(bounds, schedule[at + ahead], at, lineup, holds, ahead, machines.size)
    no_standby_is_missed(bounds, machines, prices, gaps, schedule, at, lineup, holds, ahead)
    schedules.members_available(machines, schedule, at + ahead)
    members_ahead(bounds, at, lineup, holds, ahead)
    protection.more_available_costs_less(
      gaps[at + ahead],
      machines.size,
      bounds.available_for(at, lineup, holds, ahead),
      bounds.cheapest(at, lineup, holds, ahead) else Cost {},
      available_in(machines, schedule, at + ahead),
      prices[at + ahead][schedule[at + ahead]] else Cost {},
    )
  }
}

// The bound with holds isn't too high for any schedule that keeps them.
pub proof fn held_is_low_enough(
  bounds: Bounds,
  machines: [Machine],
  prices: [List<Cost?>],
  gaps: [Gaps],
  schedule: [Lineup],
  at: Size,
  lineup: Lineup,
  holds: Holds,
  bound: Cost?,
) {
  require are_searchable(machines, prices),
    bounds.is_sound(machines, prices, gaps),
    bounds.is_held_bound(at, lineup, holds, bound)
  require schedule.size == prices.size,
    schedules.is_lawful(machines, prices, schedule),
    keeps_holds(schedule, at, lineup, holds, machines.size)
  require at <= prices.size, lineup == lineup_before(machines, schedule, at)
  require every m, machine in machines { holds[m] <= hours_held(machine, m, schedule, at) }
  claim bound is some(cost)
    and cost.weight()
      <= weight_before(machines, prices, gaps, schedule, prices.size)
        - weight_before(machines, prices, gaps, schedule, at)

  longest = bounds.horizon(at, lineup, holds, machines.size)
  held_hours_are_low_enough(bounds, machines, prices, gaps, schedule, at, lineup, holds, longest)
  unheld_is_low_enough(
    bounds,
    machines,
    prices,
    gaps,
    schedule,
    at + longest,
    (1 << machines.size) - 1,
  )
}

proof fn held_on_is_enough(
  bounds: Bounds,
  machines: [Machine],
  prices: [List<Cost?>],
  gaps: [Gaps],
  at: Size,
  lineup: Lineup,
  holds: Holds,
  ahead: Size,
) {
  require are_searchable(machines, prices),
    bounds.is_sound(machines, prices, gaps),
    can_begin(machines, prices),
    at + ahead < prices.size

  spec fewest = lineup_of(still_held_on(lineup, holds, ahead, machines.size))
  claim (bounds.cheapest(at, lineup, holds, ahead) is not none)
    == is_priced(prices, at + ahead, fewest)
  claim if ahead >= bounds.horizon(at, lineup, holds, machines.size) {
    is_priced(prices, at + ahead, fewest)
  }

  count = machines.size
  hour = prices[at + ahead]
  cheapest_fits(bounds, machines, prices, gaps, at, lineup, holds, ahead)
  lineups.members_of(still_held_on(lineup, holds, ahead, count))
  fitting_is_keeping(bounds, fewest, at, lineup, holds, ahead, count)
  prove every other, price in hour {
    if price is not none and fits(other, bounds.digits_for(at, lineup, holds, ahead), count) {
      hour[fewest] is not none
    }
  } by {
    prove is_part_of(fewest, other, count)
  }

  if ahead >= bounds.horizon(at, lineup, holds, count) {
    lineups.members_of(rules.must_run(machines, at + ahead))
    prove is_part_of(fewest, lineup_of(rules.must_run(machines, at + ahead)), count)
  }
}

// The bound with holds is none exactly at a dead end.
pub proof fn held_finds_dead_ends(
  bounds: Bounds,
  machines: [Machine],
  prices: [List<Cost?>],
  gaps: [Gaps],
  at: Size,
  lineup: Lineup,
  holds: Holds,
  bound: Cost?,
) {
  require are_searchable(machines, prices),
    bounds.is_sound(machines, prices, gaps),
    can_begin(machines, prices),
    bounds.is_held_bound(at, lineup, holds, bound)
  claim (bound is not none) == can_finish(prices, at, lineup, holds, machines.size)

  longest = bounds.horizon(at, lineup, holds, machines.size)
  prove every hour in at..prices.size {
    is_priced(prices, hour, lineup_of(still_held_on(lineup, holds, hour - at, machines.size)))
      == (hour - at >= longest or bounds.cheapest(at, lineup, holds, hour - at) is not none)
  } by {
    held_on_is_enough(bounds, machines, prices, gaps, at, lineup, holds, hour - at)
  }
}
