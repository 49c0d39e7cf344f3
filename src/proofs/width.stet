// Why a search that's as wide as the plant has states cuts nothing. Of the partial plans that leave
// every machine in the same state, it keeps only one.

part of search

spec fn are_alike(a: Partial, b: Partial) -> Bool {
  a.lineup == b.lineup
    and a.holds == b.holds
    and a.bound.weight() - a.cost.weight() == b.bound.weight() - b.cost.weight()
}

spec fn are_all_unlike(partials: [Partial]) -> Bool {
  opaque

  every later in 0..partials.size {
    every earlier in 0..later { not are_alike(partials[earlier], partials[later]) }
  }
}

// Whether more than `width` of these partial plans are unlike each other.
spec fn overflows_width(partials: [Partial], width: Int) -> Bool {
  opaque

  any chosen: List<Partial> {
    chosen.size > width and are_all_unlike(chosen) and every each in chosen { partials.has(each) }
  }
}

proof fn one_more_unlike(kept: [Partial], partial: Partial) {
  require are_all_unlike(kept)
  require every each in kept {
    each.bound.weight() <= partial.bound.weight() and not stands_in_for(each, partial)
  }

  claim are_all_unlike(kept + [partial])
}

// Whether each machine has already spent an hour of its run or its rest.
spec fn is_under_way(machines: [Machine], partial: Partial) -> Bool {
  machines.size <= max_machines and every m, machine in machines {
    partial.holds[m] < max(minimum_hours(machine, is_in(partial.lineup, m)), 1)
  }
}

// Gives each state of the machines its own number, with a digit for each machine.
spec fn state_number(machines: [Machine], partial: Partial) -> Int {
  machine = machines.last() else return 0
  m = machines.size - 1
  first_digit = if is_in(partial.lineup, m) { 0 } else { max(machine.min_run_hours, 1) }
  digit = first_digit + (partial.holds.get(m) else 0)
  state_number(machines[..m], partial) * states_of(machine) + digit
}

proof fn number_is_in_range(machines: [Machine], partial: Partial) {
  require is_under_way(machines, partial)
  claim 0 <= state_number(machines, partial) < state_count(machines)

  if machines.size > 0 { number_is_in_range(machines[..machines.size - 1], partial) }
}

proof fn number_gives_state(machines: [Machine], a: Partial, b: Partial) {
  require is_under_way(machines, a), is_under_way(machines, b)
  require state_number(machines, a) == state_number(machines, b)
  claim every m in 0..machines.size {
    is_in(a.lineup, m) == is_in(b.lineup, m) and a.holds[m] == b.holds[m]
  }

  if machines.size > 0 { number_gives_state(machines[..machines.size - 1], a, b) }
}

proof fn next_is_under_way(search: Search, partial: Partial, schedule: [Lineup], next: Partial) {
  require search.is_valid(), search.ends(partial, schedule)
  require search.is_next(partial, next, schedule.size)
  claim is_under_way(search.machines, next)

  schedules.members_before(search.machines, search.prices, schedule, schedule.size)
  prove every m, machine in search.machines {
    partial.holds[m] <= minimum_hours(machine, is_in(partial.lineup, m))
  } by {
    schedules.hold_is_within_minimum(machine, m, schedule, schedule.size)
  }
}

proof fn same_number_is_alike(
  search: Search,
  partials: [Partial],
  at: Int,
  a: Partial,
  b: Partial,
) {
  require search.is_valid(), search.are_next(partials, [a, b], at)
  require is_under_way(search.machines, a), is_under_way(search.machines, b)
  require state_number(search.machines, a) == state_number(search.machines, b)
  claim are_alike(a, b)

  number_gives_state(search.machines, a, b)
  lineups.same_members(a.lineup, b.lineup, search.machines.size)
}

proof fn only_narrow_overflows(
  search: Search,
  partials: [Partial],
  layers: [List<Link>],
  longer: [Partial],
  width: Int,
) {
  require search.is_valid(), search.are_traced(partials, layers)
  require search.are_next(partials, longer, layers.size)
  claim if overflows_width(longer, width) { width < state_count(search.machines) }

  prove every chosen: List<Partial> {
    if are_all_unlike(chosen) and (every each in chosen { longer.has(each) }) {
      chosen.size <= state_count(search.machines)
    }
  } by {
    unlike_are_few(search, partials, layers, chosen)
  }
}

proof fn unlike_are_few(
  search: Search,
  partials: [Partial],
  layers: [List<Link>],
  chosen: [Partial],
) {
  require search.is_valid(), search.are_traced(partials, layers)
  require search.are_next(partials, chosen, layers.size), are_all_unlike(chosen)
  claim chosen.size <= state_count(search.machines)

  machines = search.machines
  prove every next in chosen {
    is_under_way(machines, next) and 0 <= state_number(machines, next) < state_count(machines)
  } by {
    next_is_under_way(search, partials[next.parent], traced(layers, next.parent), next)
    number_is_in_range(machines, next)
  }

  prove every i in 0..chosen.size {
    every j in 0..i {
      if state_number(machines, chosen[i]) == state_number(machines, chosen[j]) {
        are_alike(chosen[j], chosen[i])
      }
    }
  } by {
    same_number_is_alike(search, partials, layers.size, chosen[j], chosen[i])
  }

  pigeonhole_in_range(chosen, each => state_number(machines, each), 0, state_count(machines))
}
