// What the search keeps true of its partial plans, and lemmas on why each step keeps it.

part of search

pub spec fn Search.is_valid(self) -> Bool {
  are_searchable(@machines, @prices)
    and can_begin(@machines, @prices)
    and are_usable(@gaps, @machines.size, @prices.size)
    and @bounds.has_shape(@machines.size, @prices.size)
    and @bounds.is_sound(@machines, @prices, @gaps)
}

spec fn Search.is_solution(self, solution: Solution) -> Bool {
  solution.lineups.size == @prices.size
    and is_lawful(@machines, @prices, solution.lineups)
    and solution.cost.weight()
      == weight_before(@machines, @prices, @gaps, solution.lineups, @prices.size)
}

pub spec fn Search.has_outcome(self, outcome: Outcome) -> Bool { @is_solution(outcome.best) }

// Whether the lineups are lawful, and the cheapest if they're marked optimal.
pub spec fn Search.is_true_choice(self, choice: Choice) -> Bool {
  choice.lineups.size == @prices.size
    and is_lawful(@machines, @prices, choice.lineups)
    and if choice.is_optimal { is_cheapest(@machines, @prices, @gaps, choice.lineups) }
}

// Whether a partial plan of `at` hours can be finished.
spec fn Search.is_open(self, partial: Partial, at: Int) -> Bool {
  0 <= partial.lineup < 1 << @machines.size
    and (every m, hours in partial.holds {
      at + hours <= @prices.size and (m < @machines.size or hours == 0)
    })
    and can_finish(@prices, at, partial.lineup, partial.holds, @machines.size)
}

spec fn Search.are_open(self, partials: [Partial], at: Int) -> Bool {
  every partial in partials { @is_open(partial, at) }
}

spec fn Search.may_follow(self, partial: Partial, lineup: Lineup, at: Int) -> Bool {
  opaque

  @machines.size <= max_machines and every m, machine in @machines {
    if is_in(lineup, m) != is_in(partial.lineup, m) {
      partial.holds[m] == 0 and if is_in(lineup, m) { has_time_to_run(machine, at) }
    }
  }
}

spec fn Search.next_hold(self, partial: Partial, lineup: Lineup, at: Int, m: Int) -> Int {
  require 0 <= m < max_machines

  if m >= @machines.size { return 0 }
  if is_in(lineup, m) == is_in(partial.lineup, m) { return max(partial.holds[m] - 1, 0) }
  min(max(minimum_hours(@machines[m], is_in(lineup, m)) - 1, 0), @prices.size - at - 1)
}

spec fn Search.are_next_holds(
  self,
  partial: Partial,
  lineup: Lineup,
  at: Int,
  holds: Holds,
) -> Bool {
  every m in 0..max_machines { holds[m] == @next_hold(partial, lineup, at, m) }
}

// Whether machine m would have no rest to finish, if it didn't run in a partial plan's next hour.
spec fn Search.has_rested(self, partial: Partial, m: Int) -> Bool {
  0 <= m < min(@machines.size, max_machines)
    and if is_in(partial.lineup, m) {
      @machines[m].min_rest_hours == 0
    } else {
      partial.holds[m] == 0
    }
}

spec fn Search.is_on_standby(self, partial: Partial, at: Int, m: Int) -> Bool {
  @has_rested(partial, m) and has_time_to_run(@machines[m], at)
}

spec fn Search.are_on_standby(self, standby: Lineup, partial: Partial, at: Int) -> Bool {
  opaque

  @machines.size <= max_machines
    and 0 <= standby < 1 << @machines.size
    and every m in 0..@machines.size { is_in(standby, m) == @is_on_standby(partial, at, m) }
}

spec fn Search.available(self, partial: Partial, lineup: Lineup, at: Int) -> Lineup {
  opaque

  lineup_of(
    range_list(0, @machines.size).map(m => is_in(lineup, m) or @is_on_standby(partial, at, m))
  )
}

proof fn members_available(search: Search, partial: Partial, lineup: Lineup, at: Int) {
  spec count = search.machines.size

  require count <= max_machines

  spec available = search.available(partial, lineup, at)
  claim 0 <= available < 1 << count
  claim every m in 0..count {
    is_in(available, m) == (is_in(lineup, m) or search.is_on_standby(partial, at, m))
  }

  lineups.members_of(
    range_list(0, count).map(m => is_in(lineup, m) or search.is_on_standby(partial, at, m))
  )
}

proof fn standby_is_available(
  search: Search,
  partial: Partial,
  lineup: Lineup,
  at: Int,
  standby: Lineup,
) {
  spec count = search.machines.size

  require count <= max_machines,
    0 <= lineup < 1 << count,
    search.are_on_standby(standby, partial, at)

  claim (lineup | standby) == search.available(partial, lineup, at)
    and 0 <= (lineup | standby) < 1 << count

  members_available(search, partial, lineup, at)
  lineups.same_members(lineup | standby, search.available(partial, lineup, at), count)
}

spec fn Search.next_weight(self, partial: Partial, lineup: Lineup, at: Int) -> Int {
  partial.cost.weight()
    + starts_weight(@machines, partial.lineup, lineup, @machines.size)
    + price_weight(@prices, @gaps, at, lineup, @available(partial, lineup, at))
}

// Whether `next` adds hour number `at` to a partial plan.
spec fn Search.is_next(self, partial: Partial, next: Partial, at: Int) -> Bool {
  opaque

  @is_open(next, at + 1)
    and is_priced(@prices, at, next.lineup)
    and @may_follow(partial, next.lineup, at)
    and @are_next_holds(partial, next.lineup, at, next.holds)
    and next.cost.weight() == @next_weight(partial, next.lineup, at)
    and next.bound.weight()
      == next.cost.weight() + @bounds.rest_weight(at + 1, next.lineup, next.holds)
}

spec fn Search.are_next(self, partials: [Partial], longer: [Partial], at: Int) -> Bool {
  every next in longer {
    0 <= next.parent < partials.size
      and 0 <= next.lineup < 1 << max_machines
      and @is_next(partials[next.parent], next, at)
  }
}

// Whether a partial plan sums up a lawful schedule for the first few hours.
spec fn Search.ends(self, partial: Partial, schedule: [Lineup]) -> Bool {
  opaque

  at = schedule.size
  @machines.size <= max_machines
    and is_lawful(@machines, @prices, schedule)
    and partial.lineup == lineup_before(@machines, schedule, at)
    and partial.cost.weight() == weight_before(@machines, @prices, @gaps, schedule, at)
    and every m, machine in @machines {
      partial.holds[m] == min(hours_held(machine, m, schedule, at), @prices.size - at)
    }
}

spec fn is_linked(layers: [List<Link>], position: Int) -> Bool {
  layer = layers.last() else return true
  0 <= position < layer.size and is_linked(layers[..layers.size - 1], layer[position].parent)
}

// The schedule of one of the plans in the last layer.
spec fn traced(layers: [List<Link>], position: Int) -> [Lineup] {
  claim result.size == layers.size

  layer = layers.last() else return []
  link = layer.get(position) else Link { lineup: 0, parent: 0 }
  traced(layers[..layers.size - 1], link.parent) + [link.lineup]
}

spec fn Search.are_traced(self, partials: [Partial], layers: [List<Link>]) -> Bool {
  every position, partial in partials {
    is_linked(layers, position) and @ends(partial, traced(layers, position))
  }
}

proof fn beginning_is_open(search: Search, partial: Partial) {
  spec count = search.machines.size

  require search.is_valid(), 0 <= partial.lineup < 1 << count, partial.cost.weight() == 0
  require every m, machine in search.machines {
    is_in(partial.lineup, m) == machine.is_running
      and partial.holds[m] == min(hours_held(machine, m, [], 0), search.prices.size)
  }

  require every m in count..max_machines { partial.holds[m] == 0 }

  claim search.is_open(partial, 0) and search.ends(partial, [])

  schedules.members_before(search.machines, search.prices, [], 0)
  lineups.same_members(partial.lineup, lineup_before(search.machines, [], 0), count)
  prove every at in 0..search.prices.size {
    is_priced(search.prices, at, lineup_of(still_held_on(partial.lineup, partial.holds, at, count)))
  } by {
    prove still_held_on(partial.lineup, partial.holds, at, count)
      == rules.must_run(search.machines, at)
  }
}

proof fn next_ends_longer(search: Search, partial: Partial, schedule: [Lineup], next: Partial) {
  require search.is_valid(),
    search.ends(partial, schedule),
    search.is_next(partial, next, schedule.size)
  claim search.ends(next, schedule + [next.lineup])

  (machines, prices) = (search.machines, search.prices)
  at = schedule.size
  longer = schedule + [next.lineup]
  prove is_lawful(machines, prices, schedule) and at < prices.size and longer[at] == next.lineup
  schedules.members_before(machines, prices, schedule, at)
  prove every done in 0..at { has_lawful_switches(machines, longer, done) } by {
    schedules.past_is_fixed(machines, prices, search.gaps, schedule, next.lineup, done)
  }

  prove has_lawful_switches(machines, longer, at)
  schedules.past_is_fixed(machines, prices, search.gaps, schedule, next.lineup, at)
  members_available(search, partial, next.lineup, at)
  schedules.members_available(machines, longer, at)
  lineups.same_members(
    search.available(partial, next.lineup, at),
    available_in(machines, longer, at),
    machines.size,
  )
}

proof fn still_traced(
  search: Search,
  partials: [Partial],
  layers: [List<Link>],
  longer: [Partial],
  layer: List<Link>,
) {
  require search.is_valid(),
    search.are_traced(partials, layers),
    search.are_next(partials, longer, layers.size)
  require layer.size == longer.size,
    every at, next in longer {
      layer[at].lineup == next.lineup and layer[at].parent == next.parent
    }

  claim search.are_traced(longer, layers + [layer]) and search.are_open(longer, layers.size + 1)

  prove every position, next in longer {
    is_linked(layers + [layer], position) and search.ends(next, traced(layers + [layer], position))
  } by {
    next_ends_longer(search, partials[next.parent], traced(layers, next.parent), next)
  }
}

spec fn Search.are_startable(self, startable: Lineup, at: Int) -> Bool {
  0 <= startable < 1 << max_machines
    and every m, machine in @machines { is_in(startable, m) == has_time_to_run(machine, at) }
}

spec fn are_switchable(switchable: Lineup, partial: Partial, startable: Lineup) -> Bool {
  0 <= switchable < 1 << max_machines and every m in 0..max_machines {
    is_in(switchable, m)
      == ((is_in(partial.lineup, m) or is_in(startable, m)) and partial.holds[m] == 0)
  }
}

proof fn switches_are_checked(
  search: Search,
  partial: Partial,
  lineup: Lineup,
  at: Int,
  startable: Lineup,
  switchable: Lineup,
) {
  spec count = search.machines.size

  require count <= max_machines, 0 <= lineup < 1 << count, 0 <= partial.lineup < 1 << count
  require search.are_startable(startable, at), are_switchable(switchable, partial, startable)

  claim (((lineup ^ partial.lineup) & ~switchable) == 0) == search.may_follow(partial, lineup, at)

  lineups.no_other_members(lineup, count)
  unlawful = (lineup ^ partial.lineup) & ~switchable
  prove search.may_follow(partial, lineup, at)
    == every m in 0..max_machines { not is_in(unlawful, m) }
}

proof fn starts_of_change(search: Search, partial: Partial, lineup: Lineup) {
  spec count = search.machines.size

  require count <= max_machines, 0 <= lineup < 1 << count, 0 <= partial.lineup < 1 << count

  claim starts_weight(search.machines, 0, lineup & ~partial.lineup, count)
    == starts_weight(search.machines, partial.lineup, lineup, count)

  lineups.bit_operations(lineup, partial.lineup)
}

// The lineup that stops every machine that may stop, and starts none.
spec fn Search.fewest(self, partial: Partial) -> Lineup {
  opaque

  lineup_of(still_held_on(partial.lineup, partial.holds, 0, min(@machines.size, max_machines)))
}

// Whether the search has to try this lineup after a partial plan, because a winning rival would.
// Until there's a plan to beat, it also needs the fewest machines, which never lead to a dead end.
spec fn Search.needs(self, partial: Partial, lineup: Lineup, at: Int, to_beat: Cost?) -> Bool {
  opaque

  (to_beat is none and lineup == @fewest(partial))
    or any rival: List<Lineup> { @leads_to(partial, lineup, at, to_beat, rival) }
}

spec fn Search.has_all_needed(
  self,
  longer: [Partial],
  partials: [Partial],
  at: Int,
  to_beat: Cost?,
) -> Bool {
  every parent, partial in partials {
    every lineup in 0..1 << @machines.size {
      if @needs(partial, lineup, at, to_beat) { has_extension(longer, parent, lineup) }
    }
  }
}

spec fn has_extension(longer: [Partial], parent: Int, lineup: Lineup) -> Bool {
  opaque

  any next in longer { next.parent == parent and next.lineup == lineup }
}

proof fn fewest_is_needed(search: Search, partial: Partial, at: Int) {
  require search.machines.size <= max_machines
  claim 0 <= search.fewest(partial) < 1 << search.machines.size
    and search.needs(partial, search.fewest(partial), at, none)
  claim every m in 0..search.machines.size {
    is_in(search.fewest(partial), m) == (is_in(partial.lineup, m) and partial.holds[m] > 0)
  }

  lineups.members_of(still_held_on(partial.lineup, partial.holds, 0, search.machines.size))
}

proof fn needed_may_follow(
  search: Search,
  partial: Partial,
  lineup: Lineup,
  at: Int,
  to_beat: Cost?,
) {
  require search.is_valid(), search.is_open(partial, at), 0 <= at < search.prices.size
  claim if search.needs(partial, lineup, at, to_beat) {
    search.may_follow(partial, lineup, at) and is_priced(search.prices, at, lineup)
  }

  fewest_is_needed(search, partial, at)
  prove every rival: List<Lineup> {
    if search.leads_to(partial, lineup, at, to_beat, rival) {
      search.may_follow(partial, lineup, at) and is_priced(search.prices, at, lineup)
    }
  } by {
    keeps_up_with(search, partial, at, rival)
  }
}

proof fn fewest_can_finish(
  search: Search,
  partial: Partial,
  lineup: Lineup,
  at: Int,
  holds: Holds,
) {
  spec count = search.machines.size

  require count <= max_machines,
    search.is_open(partial, at),
    search.are_next_holds(partial, lineup, at, holds)

  claim if lineup == search.fewest(partial) {
    can_finish(search.prices, at + 1, lineup, holds, count)
  }

  if lineup != search.fewest(partial) { return }
  fewest_is_needed(search, partial, at)
  prove every hour in at + 1..search.prices.size {
    is_priced(search.prices, hour, lineup_of(still_held_on(lineup, holds, hour - (at + 1), count)))
  } by {
    prove still_held_on(lineup, holds, hour - (at + 1), count)
      == still_held_on(partial.lineup, partial.holds, hour - at, count)
  }
}
