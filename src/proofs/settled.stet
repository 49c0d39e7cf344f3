// Why every lawful schedule meets each fate, and so costs the same on the settled terms.

part of settled

import ../hourly { Hour }
import ../plans { stand_for }

spec fn is_stopped(fate: Fate) -> Bool { fate is :stopped | :unavailable }

spec fn meets_fate(machine: Machine, m: Int, schedule: [Lineup], at: Int, fate: Fate) -> Bool {
  0 <= at < schedule.size
    and (if fate is :running { is_in(schedule[at], m) })
    and (if is_stopped(fate) { not is_in(schedule[at], m) })
    and if fate is :unavailable { not is_available(machine, m, schedule, at) }
}

spec fn is_fate(machines: [Machine], prices: [List<Cost?>], m: Int, at: Int, fate: Fate) -> Bool {
  opaque

  0 <= m < machines.size
    and (fate is :running) == must_run(machines, at)[m]
    and every schedule: List<Lineup> {
      if is_whole(machines, prices, schedule) { meets_fate(machines[m], m, schedule, at, fate) }
    }
}

spec fn is_stopped_before(machines: [Machine], prices: [List<Cost?>], m: Int, at: Int) -> Bool {
  opaque

  0 <= m < machines.size and 0 <= at <= prices.size and every schedule: List<Lineup> {
    if is_whole(machines, prices, schedule) { not ran_before(machines[m], m, schedule, at) }
  }
}

proof fn start_is_no_earlier(machines: [Machine], schedule: [Lineup], m: Int, at: Int) {
  require every each in 0..schedule.size { has_lawful_switches(machines, schedule, each) }
  require 0 <= m < machines.size, 0 <= at <= schedule.size
  decreases at

  spec machine = machines[m]
  claim earliest_start(machine)
    <= at
      + hours_held(machine, m, schedule, at)
      + if ran_before(machine, m, schedule, at) { machine.min_rest_hours } else { 0 }

  if at > 0 { start_is_no_earlier(machines, schedule, m, at - 1) }
}

// Whether there's a reason for a fate, in the machine's times or in its prices.
spec fn fate_has_cause(
  machines: [Machine],
  prices: [List<Cost?>],
  m: Size,
  at: Size,
  fate: Fate,
) -> Bool {
  require m < machines.size <= max_machines

  machine = machines[m]
  has_no_price = not is_priced(prices, at, 1 << m)
  was_stopped = is_stopped_before(machines, prices, m, at)
  (fate is :running) == must_run(machines, at)[m] and match fate {
    :open | :running => true
    :stopped => has_no_price
      or (was_stopped and any outage: Outage {
        outage.from == 0 and outage.until > 0 and is_forced(machines, prices, m, at, false, outage)
      })
    :unavailable => (has_no_price or was_stopped)
      and (at < earliest_start(machine) or not has_time_to_run(machine, at))
  }
}

proof fn schedule_meets_fate(
  machines: [Machine],
  prices: [List<Cost?>],
  m: Size,
  at: Size,
  fate: Fate,
  schedule: [Lineup],
) {
  require are_searchable(machines, prices), m < machines.size, at < prices.size
  require fate_has_cause(machines, prices, m, at, fate), is_whole(machines, prices, schedule)
  claim meets_fate(machines[m], m, schedule, at, fate)

  start_is_no_earlier(machines, schedule, m, at)
  outages.running_is_priced_alone(machines, prices, m, at, schedule[at])
}

proof fn cause_settles_fate(
  machines: [Machine],
  prices: [List<Cost?>],
  m: Size,
  at: Size,
  fate: Fate,
) {
  require are_searchable(machines, prices), m < machines.size, at < prices.size
  require fate_has_cause(machines, prices, m, at, fate)
  claim is_fate(machines, prices, m, at, fate)
  claim if is_stopped(fate) { is_stopped_before(machines, prices, m, at + 1) }

  prove every schedule: List<Lineup> {
    if is_whole(machines, prices, schedule) { meets_fate(machines[m], m, schedule, at, fate) }
  } by {
    schedule_meets_fate(machines, prices, m, at, fate, schedule)
  }
}

spec fn Settled.fits(self, count: Int) -> Bool {
  0 <= count <= max_machines
    and 0 <= @running < 1 << count
    and 0 <= @stopped < 1 << count
    and 0 <= @unavailable < 1 << count
}

spec fn Settled.has_fate(self, m: Int, fate: Fate) -> Bool {
  is_in(@running, m) == (fate is :running)
    and is_in(@stopped, m) == is_stopped(fate)
    and is_in(@unavailable, m) == (fate is :unavailable)
}

// Whether a schedule does what's settled in hour number `at`.
spec fn Settled.is_kept(self, machines: [Machine], schedule: [Lineup], at: Int) -> Bool {
  0 <= at < schedule.size
    and (schedule[at] | @running) == schedule[at]
    and (schedule[at] & @stopped) == 0
    and (available_in(machines, schedule, at) & ~@unavailable)
      == available_in(machines, schedule, at)
}

spec fn Settled.is_true(self, machines: [Machine], prices: [List<Cost?>], at: Int) -> Bool {
  opaque

  @fits(machines.size)
    and @running == lineup_of(must_run(machines, at))
    and (@running & @stopped) == 0
    and every schedule: List<Lineup> {
      if is_whole(machines, prices, schedule) { @is_kept(machines, schedule, at) }
    }
}

proof fn part_is_inside(part: Lineup, whole: Lineup, count: Int) {
  require 0 <= count <= max_machines, 0 <= part < 1 << count, 0 <= whole < 1 << count
  claim is_part_of(part, whole, count) == ((part | whole) == whole)
  claim (every m in 0..count { not (is_in(part, m) and is_in(whole, m)) }) == ((part & whole) == 0)
  claim ((part & whole) == 0) == ((part & ~whole) == part)
  claim 0 <= (part | whole) < 1 << count and 0 <= (part & ~whole) < 1 << count

  lineups.bit_operations(part, whole)
  if is_part_of(part, whole, count) { lineups.same_members(part | whole, whole, count) }
  if every m in 0..count { not (is_in(part, m) and is_in(whole, m)) } {
    lineups.same_members(part & ~whole, part, count)
  }
}

proof fn fates_are_gathered(
  machines: [Machine],
  prices: [List<Cost?>],
  at: Size,
  fates: [Fate],
  settled: Settled,
) {
  spec count = machines.size

  require are_searchable(machines, prices),
    at < prices.size,
    fates.size == count,
    settled.fits(count)
  require every m, fate in fates {
    is_fate(machines, prices, m, at, fate) and settled.has_fate(m, fate)
  }

  claim settled.is_true(machines, prices, at)

  lineups.members_of(must_run(machines, at))
  lineups.same_members(settled.running, lineup_of(must_run(machines, at)), count)
  part_is_inside(settled.running, settled.stopped, count)
  prove every schedule: List<Lineup> {
    if is_whole(machines, prices, schedule) { settled.is_kept(machines, schedule, at) }
  } by {
    schedules.members_available(machines, schedule, at)
    part_is_inside(settled.running, schedule[at], count)
    part_is_inside(schedule[at], settled.stopped, count)
    part_is_inside(available_in(machines, schedule, at), settled.unavailable, count)
  }
}

spec fn Settled.is_price(
  self,
  prices: [Cost?],
  gaps: [Kilowatts],
  lineup: Lineup,
  new: Cost?,
) -> Bool {
  if (lineup & @stopped) != 0 { return new is none }
  price = (prices.get(lineup | @running) else none) else return new is none
  new is some(cost)
    and cost.shortfall_kwh == price.shortfall_kwh
    and cost.weight() == exposed_weight(gaps, (prices.size - 1) & ~@unavailable, price)
}

spec fn Settled.are_prices(self, prices: [Cost?], gaps: [Kilowatts], new: [Cost?]) -> Bool {
  opaque

  new.size == prices.size and every lineup, price in new { @is_price(prices, gaps, lineup, price) }
}

spec fn Settled.are_gaps(self, gaps: [Kilowatts], new: [Kilowatts]) -> Bool {
  opaque

  new.size == gaps.size and every set, gap in new { gaps.get(set & ~@unavailable) == gap }
}

proof fn gaps_still_fall(settled: Settled, gaps: [Kilowatts], new: [Kilowatts], count: Int) {
  require settled.fits(count), settled.are_gaps(gaps, new)
  require gaps.size == 0 or gaps.size == 1 << count, are_falling(gaps, count)
  claim new.size == gaps.size and are_falling(new, count)

  prove every whole in 0..new.size {
    every part in 0..new.size {
      if is_part_of(part, whole, count) { new[whole] <= new[part] }
    }
  } by {
    prove is_part_of(part & ~settled.unavailable, whole & ~settled.unavailable, count)
  }
}

proof fn parts_are_still_priced(
  settled: Settled,
  prices: [Cost?],
  gaps: [Kilowatts],
  new: [Cost?],
  count: Int,
) {
  require settled.fits(count), settled.are_prices(prices, gaps, new)
  require prices.size == 1 << count, has_all_parts(prices, count)
  require prices[settled.running] is not none, (settled.running & settled.stopped) == 0
  claim new.size == prices.size and has_all_parts(new, count)
  claim new[0] is not none and new[settled.running] is not none
  claim every lineup, price in new {
    if price is not none { prices[lineup] is not none }
  }

  prove every whole in 0..new.size {
    every part in 0..new.size {
      if new[whole] is not none and is_part_of(part, whole, count) {
        new[part] is not none and prices[part] is not none
      }
    }
  } by {
    lineups.bit_operations(whole, settled.running)
    part_is_inside(part, settled.running, count)
    part_is_inside(part, settled.stopped, count)
    prove is_part_of(part | settled.running, whole | settled.running, count)
  }
}

spec fn follows_from(
  terms: Terms,
  machines: [Machine],
  prices: [List<Cost?>],
  gaps: [Gaps],
  settled: [Settled],
) -> Bool {
  settled.size == prices.size == gaps.size == terms.prices.size == terms.gaps.size
    and every at, each in settled {
      each.is_true(machines, prices, at)
        and each.are_prices(prices[at], gaps[at], terms.prices[at])
        and each.are_gaps(gaps[at], terms.gaps[at])
    }
}

// Whether the same schedules are lawful on these terms as on the given ones, and cost the same.
pub spec fn are_same_terms(
  terms: Terms,
  machines: [Machine],
  prices: [List<Cost?>],
  gaps: [Gaps],
) -> Bool {
  opaque

  terms.prices.size == prices.size and every schedule: List<Lineup> {
    if schedule.size == prices.size {
      is_lawful(machines, terms.prices, schedule) == is_lawful(machines, prices, schedule)
        and if is_lawful(machines, prices, schedule) {
          weight_before(machines, terms.prices, terms.gaps, schedule, prices.size)
            == weight_before(machines, prices, gaps, schedule, prices.size)
        }
    }
  }
}

proof fn hour_costs_the_same(
  settled: Settled,
  gaps: [Kilowatts],
  new_gaps: [Kilowatts],
  count: Int,
  available: Lineup,
  price: Cost,
  new: Cost,
) {
  spec all = (1 << count) - 1

  require settled.fits(count), settled.are_gaps(gaps, new_gaps)
  require gaps.size == 0 or gaps.size == 1 << count, are_falling(gaps, count)
  require 0 <= available < 1 << count, (available & ~settled.unavailable) == available
  require new.shortfall_kwh == price.shortfall_kwh
  require new.weight() == exposed_weight(gaps, all & ~settled.unavailable, price)

  claim exposed_weight(new_gaps, available, new) == exposed_weight(gaps, available, price)

  if gaps.size == 0 { return }
  possible = all & ~settled.unavailable
  lineups.bit_operations(all, settled.unavailable)
  prove is_part_of(available, possible, count) and is_part_of(possible, all, count)
}

proof fn schedule_costs_the_same(
  terms: Terms,
  machines: [Machine],
  prices: [List<Cost?>],
  gaps: [Gaps],
  settled: [Settled],
  schedule: [Lineup],
  at: Int,
) {
  require are_searchable(machines, prices), are_usable(gaps, machines.size, prices.size)
  require follows_from(terms, machines, prices, gaps, settled), is_whole(machines, prices, schedule)
  require 0 <= at <= schedule.size
  decreases at
  claim every done in 0..at { is_priced(terms.prices, done, schedule[done]) }
  claim weight_before(machines, terms.prices, terms.gaps, schedule, at)
    == weight_before(machines, prices, gaps, schedule, at)

  if at == 0 { return }
  (last, lineup) = (at - 1, schedule[at - 1])
  schedule_costs_the_same(terms, machines, prices, gaps, settled, schedule, last)
  schedules.members_available(machines, schedule, last)
  prove settled[last].fits(machines.size) and settled[last].is_kept(machines, schedule, last)
  prove is_priced(prices, last, lineup) and terms.prices[last].size == prices[last].size
  prove settled[last].is_price(prices[last], gaps[last], lineup, terms.prices[last][lineup])
  hour_costs_the_same(
    settled[last],
    gaps[last],
    terms.gaps[last],
    machines.size,
    available_in(machines, schedule, last),
    prices[last][lineup] else Cost {},
    terms.prices[last][lineup] else Cost {},
  )
}

proof fn terms_are_the_same(
  terms: Terms,
  machines: [Machine],
  prices: [List<Cost?>],
  gaps: [Gaps],
  settled: [Settled],
) {
  require are_searchable(machines, prices), can_begin(machines, prices)
  require are_usable(gaps, machines.size, prices.size)
  require follows_from(terms, machines, prices, gaps, settled)
  claim are_searchable(machines, terms.prices) and can_begin(machines, terms.prices)
  claim are_usable(terms.gaps, machines.size, prices.size)
  claim are_same_terms(terms, machines, prices, gaps)

  prove every at, new in terms.gaps {
    new.size == gaps[at].size and are_falling(new, machines.size)
  } by {
    gaps_still_fall(settled[at], gaps[at], new, machines.size)
  }

  prove every at, new in terms.prices {
    new.size == prices[at].size
      and has_all_parts(new, machines.size)
      and new[0] is not none
      and is_priced(terms.prices, at, lineup_of(must_run(machines, at)))
      and every lineup, price in new {
        if price is not none { prices[at][lineup] is not none }
      }
  } by {
    parts_are_still_priced(settled[at], prices[at], gaps[at], new, machines.size)
  }

  prove every schedule: List<Lineup> {
    if is_whole(machines, prices, schedule) {
      is_lawful(machines, terms.prices, schedule)
        and weight_before(machines, terms.prices, terms.gaps, schedule, prices.size)
          == weight_before(machines, prices, gaps, schedule, prices.size)
    }
  } by {
    schedule_costs_the_same(terms, machines, prices, gaps, settled, schedule, prices.size)
  }
}

// What the search finds on the settled terms holds on the given ones.
pub proof fn still_stand_for(
  terms: Terms,
  machines: [Machine],
  hours: [Hour],
  prices: [List<Cost?>],
  gaps: [Gaps],
) {
  require are_same_terms(terms, machines, prices, gaps), stand_for(machines, hours, prices, gaps)
  claim stand_for(machines, hours, terms.prices, terms.gaps)
}
