// Why the search loses no better plan. Take any lawful schedule that would win, and call it a
// rival. In each hour, either some partial plan can do all that the rival does for no more, or one
// was cut whose bound is no higher than the rival's cost.

part of search

spec fn Search.is_rival(self, rival: [Lineup]) -> Bool {
  rival.size == @prices.size and is_lawful(@machines, @prices, rival)
}

spec fn Search.weight(self, rival: [Lineup]) -> Int {
  weight_before(@machines, @prices, @gaps, rival, rival.size)
}

spec fn is_below(weight: Int, to_beat: Cost?) -> Bool {
  if to_beat is some(cost) { weight < cost.weight() }
}

spec fn Search.wins(self, rival: [Lineup], to_beat: Cost?) -> Bool {
  @is_rival(rival) and is_below(@weight(rival), to_beat)
}

// Whether a rival has this lineup before hour number `at`, and is held for at least as long.
spec fn Search.is_no_freer(self, rival: [Lineup], at: Int, lineup: Lineup, holds: Holds) -> Bool {
  0 <= at <= rival.size
    and @machines.size <= max_machines
    and lineup == lineup_before(@machines, rival, at)
    and every m, machine in @machines { holds[m] <= hours_held(machine, m, rival, at) }
}

spec fn Search.covers(self, partial: Partial, rival: [Lineup], at: Int) -> Bool {
  opaque

  @is_no_freer(rival, at, partial.lineup, partial.holds)
    and partial.cost.weight() <= weight_before(@machines, @prices, @gaps, rival, at)
}

spec fn Search.leads_to(
  self,
  partial: Partial,
  lineup: Lineup,
  at: Int,
  to_beat: Cost?,
  rival: [Lineup],
) -> Bool {
  @wins(rival, to_beat)
    and @covers(partial, rival, at)
    and 0 <= at < rival.size
    and rival[at] == lineup
}

spec fn Search.has_true_bound(self, partial: Partial, at: Int, to_beat: Cost?) -> Bool {
  opaque

  is_below(partial.bound.weight(), to_beat)
    and (if at == @prices.size { partial.cost.weight() <= partial.bound.weight() })
    and every rival: List<Lineup> {
      if @is_rival(rival) and @covers(partial, rival, at) {
        partial.bound.weight() <= @weight(rival)
      }
    }
}

spec fn Search.have_true_bounds(self, partials: [Partial], at: Int, to_beat: Cost?) -> Bool {
  every partial in partials { @has_true_bound(partial, at, to_beat) }
}

spec fn has_cut(cuts: [Cost], weight: Int) -> Bool {
  opaque

  any cut in cuts { cut.weight() <= weight }
}

spec fn Search.has_cover(self, partials: [Partial], rival: [Lineup], at: Int) -> Bool {
  any partial in partials { @covers(partial, rival, at) }
}

spec fn Search.loses_no_rival(
  self,
  partials: [Partial],
  at: Int,
  cuts: [Cost],
  to_beat: Cost?,
) -> Bool {
  opaque

  every rival: List<Lineup> {
    if @wins(rival, to_beat) {
      has_cut(cuts, @weight(rival)) or @has_cover(partials, rival, at)
    }
  }
}

// Whether any rival that costs less than `best` costs at least as much as the lowest cut.
spec fn Search.only_cuts_beat(self, best: Cost, lowest_cut: Cost?) -> Bool {
  every rival: List<Lineup> {
    if @wins(rival, best) { lowest_cut is some(cut) and cut.weight() <= @weight(rival) }
  }
}

spec fn is_best_first(partials: [Partial]) -> Bool {
  every partial in partials { partials[0].bound.weight() <= partial.bound.weight() }
}

spec fn stands_in_for(other: Partial, partial: Partial) -> Bool {
  other.lineup == partial.lineup
    and other.cost.weight() <= partial.cost.weight()
    and every m in 0..max_machines { other.holds[m] <= partial.holds[m] }
}

spec fn is_matched(kept: [Partial], partial: Partial) -> Bool {
  opaque

  any other in kept { stands_in_for(other, partial) }
}

proof fn one_more_match(kept: [Partial], partial: Partial) {
  claim is_matched(kept + [partial], partial)
  claim every other: Partial {
    if is_matched(kept, other) { is_matched(kept + [partial], other) }
  }
}

// A partial plan that covers a rival can take the rival's next lineup, and still cover it.
proof fn keeps_up_with(search: Search, partial: Partial, at: Int, rival: [Lineup]) {
  require search.is_valid(),
    search.is_rival(rival),
    search.covers(partial, rival, at),
    0 <= at < rival.size

  spec lineup = rival[at]
  claim is_priced(search.prices, at, lineup) and 0 <= lineup < 1 << search.machines.size
  claim search.may_follow(partial, lineup, at)
  claim search.next_weight(partial, lineup, at)
    <= weight_before(search.machines, search.prices, search.gaps, rival, at + 1)
  claim every m, machine in search.machines {
    search.next_hold(partial, lineup, at, m) <= hours_held(machine, m, rival, at + 1)
  }

  schedules.members_before(search.machines, search.prices, rival, at)
  prove has_lawful_switches(search.machines, rival, at)

  // It holds no machine for longer than the rival does, so it has at least the same on standby.
  members_available(search, partial, lineup, at)
  schedules.members_available(search.machines, rival, at)
  price = search.prices[at][lineup] else Cost {}
  protection.more_available_costs_less(
    search.gaps[at],
    search.machines.size,
    search.available(partial, lineup, at),
    price,
    available_in(search.machines, rival, at),
    price,
  )
}

proof fn unheld_bound_holds_for(search: Search, rival: [Lineup], at: Size) {
  require search.is_valid(), search.is_rival(rival), at <= rival.size

  spec lineup = lineup_before(search.machines, rival, at)
  claim 0 <= lineup < 1 << search.machines.size
  claim weight_before(search.machines, search.prices, search.gaps, rival, at)
      + search.bounds.if_unheld(at, lineup).weight()
    <= search.weight(rival)

  bounds.unheld_is_low_enough(
    search.bounds, search.machines, search.prices, search.gaps, rival, at, lineup,
  )
}

proof fn held_bound_holds_for(
  search: Search,
  rival: [Lineup],
  at: Size,
  lineup: Lineup,
  holds: Holds,
  held: Cost?,
) {
  require search.is_valid(), search.is_rival(rival), search.is_no_freer(rival, at, lineup, holds)
  require search.bounds.is_held_bound(at, lineup, holds, held)
  claim held is some(cost)
    and weight_before(search.machines, search.prices, search.gaps, rival, at) + cost.weight()
      <= search.weight(rival)

  (machines, prices) = (search.machines, search.prices)
  schedules.members_before(machines, prices, rival, at)
  prove every m in 0..machines.size {
    every hour in at..min(at + holds[m], rival.size) { is_in(rival[hour], m) == is_in(lineup, m) }
  } by {
    schedules.hold_is_kept(machines, rival, m, at, hour + 1)
  }

  bounds.held_is_low_enough(
    search.bounds, machines, prices, search.gaps, rival, at, lineup, holds, held,
  )
}

proof fn quick_bound_keeps_rivals(
  search: Search,
  partial: Partial,
  lineup: Lineup,
  at: Size,
  to_beat: Cost?,
) {
  require search.is_valid(),
    at < search.prices.size <= 1 << 48,
    0 <= lineup < 1 << search.machines.size

  spec weight =
    search.next_weight(partial, lineup, at) + search.bounds.if_unheld(at + 1, lineup).weight()
  claim if search.needs(partial, lineup, at, to_beat) { is_below(weight, to_beat) }

  prove every rival: List<Lineup> {
    if search.leads_to(partial, lineup, at, to_beat, rival) { is_below(weight, to_beat) }
  } by {
    keeps_up_with(search, partial, at, rival)
    unheld_bound_holds_for(search, rival, at + 1)
  }
}

proof fn held_bound_keeps_rivals(
  search: Search,
  partial: Partial,
  lineup: Lineup,
  at: Size,
  to_beat: Cost?,
  holds: Holds,
  held: Cost?,
) {
  require search.is_valid(),
    at < search.prices.size <= 1 << 48,
    search.are_next_holds(partial, lineup, at, holds)
  require search.bounds.is_held_bound(at + 1, lineup, holds, held)
  require if lineup == search.fewest(partial) { held is not none }

  spec is_kept = held is some(cost)
    and is_below(search.next_weight(partial, lineup, at) + cost.weight(), to_beat)
  claim if search.needs(partial, lineup, at, to_beat) { is_kept }

  prove every rival: List<Lineup> {
    if search.leads_to(partial, lineup, at, to_beat, rival) { is_kept }
  } by {
    keeps_up_with(search, partial, at, rival)
    held_bound_holds_for(search, rival, at + 1, lineup, holds, held)
  }
}

proof fn bound_is_true(search: Search, partial: Partial, at: Size, to_beat: Cost?, held: Cost?) {
  require search.is_valid(),
    at <= search.prices.size,
    0 <= partial.lineup < 1 << search.machines.size
  require search.bounds.is_held_bound(at, partial.lineup, partial.holds, held),
    is_below(partial.bound.weight(), to_beat)
  require held is some(cost)
    and partial.bound.weight()
      == partial.cost.weight()
        + max(search.bounds.if_unheld(at, partial.lineup).weight(), cost.weight())
  claim search.has_true_bound(partial, at, to_beat)

  prove every rival: List<Lineup> {
    if search.is_rival(rival) and search.covers(partial, rival, at) {
      partial.bound.weight() <= search.weight(rival)
    }
  } by {
    unheld_bound_holds_for(search, rival, at)
    held_bound_holds_for(search, rival, at, partial.lineup, partial.holds, held)
  }
}

proof fn cover_is_extended(
  search: Search,
  partials: [Partial],
  at: Int,
  to_beat: Cost?,
  longer: [Partial],
  rival: [Lineup],
) {
  require search.is_valid(),
    0 <= at < search.prices.size <= 1 << 48,
    search.wins(rival, to_beat),
    search.has_cover(partials, rival, at)
  require search.are_next(partials, longer, at),
    search.has_all_needed(longer, partials, at, to_beat)
  claim search.has_cover(longer, rival, at + 1)

  parent = partials.find_where(partial => search.covers(partial, rival, at)) else return
  partial = partials[parent]
  keeps_up_with(search, partial, at, rival)
  prove search.needs(partial, rival[at], at, to_beat)
  next = longer.first_where(each => each.parent == parent and each.lineup == rival[at]) else return
  prove search.is_next(partial, next, at)
  prove search.covers(next, rival, at + 1)
}

proof fn still_loses_no_rival(
  search: Search,
  partials: [Partial],
  at: Int,
  cuts: [Cost],
  to_beat: Cost?,
  longer: [Partial],
  kept: [Partial],
  more_cuts: [Cost],
) {
  require search.is_valid(),
    0 <= at < search.prices.size <= 1 << 48,
    search.loses_no_rival(partials, at, cuts, to_beat)
  require search.are_next(partials, longer, at),
    search.has_all_needed(longer, partials, at, to_beat)
  require search.have_true_bounds(longer, at + 1, to_beat), cuts.is_prefix_of(more_cuts)
  require every next in longer {
    is_matched(kept, next) or has_cut(more_cuts, next.bound.weight())
  }

  claim search.loses_no_rival(kept, at + 1, more_cuts, to_beat)

  prove every rival: List<Lineup> {
    if search.wins(rival, to_beat) {
      has_cut(more_cuts, search.weight(rival)) or search.has_cover(kept, rival, at + 1)
    }
  } by {
    if has_cut(cuts, search.weight(rival)) {
      prove has_cut(more_cuts, search.weight(rival))
    } else {
      cover_is_extended(search, partials, at, to_beat, longer, rival)
      if longer.first_where(each => search.covers(each, rival, at + 1)) is some(next) {
        prove search.has_true_bound(next, at + 1, to_beat)
          and next.bound.weight() <= search.weight(rival)
        prove every other in kept {
          if stands_in_for(other, next) { search.covers(other, rival, at + 1) }
        }

        prove if has_cut(more_cuts, next.bound.weight()) {
          has_cut(more_cuts, search.weight(rival))
        }
      }
    }
  }
}

proof fn first_beats_every_rival(
  search: Search,
  partials: [Partial],
  cuts: [Cost],
  to_beat: Cost?,
) {
  spec end = search.prices.size

  require search.loses_no_rival(partials, end, cuts, to_beat)
  require if end == 0 {
    partials.size == 1
  } else {
    search.have_true_bounds(partials, end, to_beat) and is_best_first(partials)
  }

  claim if partials.size > 0 and end > 0 { is_below(partials[0].cost.weight(), to_beat) }
  claim every rival: List<Lineup> {
    if search.wins(rival, to_beat) {
      (partials.size > 0 and partials[0].cost.weight() <= search.weight(rival))
        or any cut in cuts { cut.weight() <= search.weight(rival) }
    }
  }
}
