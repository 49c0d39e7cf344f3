// Chooses a lineup for each hour, weighing what it saves against the cost of its starts.
//
// It extends partial plans an hour at a time. All that the future needs to know of one is which
// machines are running, and how much longer each is held as it is. So a partial plan is dropped if
// another has the same lineup, costs no more and holds no machine for longer. A shorter hold never
// adds exposure, since a stopped machine is on standby only once it has rested.
//
// With long minimum times, that can still leave millions. So a pass keeps only the most promising
// few in each hour, and notes the best that the others could have done. If that might beat the plan
// that it found, a wider pass follows.
//
// `find_plan`, in chiller.stet, says which searches a request gets.

part cooling, peers, proofs/search, proofs/rivals, proofs/width

import ./bounds { Bounds }
import ./cost { Cost, total_overflows }
import ./lineups {
  Holds, Lineup, includes, is_in, lineup_of, max_machines, only, start_cost, starts_weight,
}
import ./machine { Machine, State }
import ./protection { Gaps, added_exposure, are_usable }
import ./rules { has_time_to_run, minimum_hours, state_count, states_of }
import ./schedules {
  are_searchable, available_in, can_begin, can_finish, has_lawful_switches, hours_held, is_cheapest,
  is_lawful, is_priced, lineup_before, price_weight, still_held_on, weight_before,
}
import ./terms { Terms }

// How many partial plans the search keeps for each hour. A pass for more cooling may keep about
// twice as many.
pub type SearchWidth = Int where it >= 1

// `is_optimal` says that no other lineups cost less.
pub data Choice { lineups: List<Lineup>, is_optimal: Bool }

// A plan for the first few hours.
data Partial {
  lineup: Lineup,
  holds: Holds,
  cost: Cost,
  // No way of finishing it has a lower total than this.
  bound: Cost,
  // The position of the plan that it extends, among those that are an hour shorter.
  parent: Int,
}

// What's kept of a partial plan once its hour is past.
data Link { lineup: Lineup, parent: Int }

data Solution { lineups: List<Lineup>, cost: Cost }

// What a pass is looking for.
type Aim =
  | least_cost
  // It also keeps the partial plans that are best for cooling, by this quota for each lineup.
  | more_cooling(Quota)

// `lowest_cut` is the lowest bound among the partial plans that there wasn't room for.
data Pass { found: Solution?, lowest_cut: Cost? }

// The best plan that a search found, and the lowest bound that its last pass cut.
pub type Outcome { best: Solution, lowest_cut: Cost? }

// Its prices and gaps are those of the terms that it was given.
pub type Search {
  pub readonly machines: [Machine],
  pub readonly prices: List<List<Cost?>>,
  pub readonly gaps: List<Gaps>,
  bounds: Bounds,
}

// Each pass is this many times as wide as the one before.
const widening = 8

pub fn Search.new(machines: [Machine], take terms: Terms) -> Search {
  require machines.size <= max_machines
  proved require terms.suit(machines)
  claim never panics except [total_overflows]
  claim terminates
  claim result.is_valid() and result.machines == machines
  claim result.prices == (old terms).prices and result.gaps == (old terms).gaps

  bounds = Bounds(machines, terms)
  Search { machines, prices: take terms.prices, gaps: take terms.gaps, bounds }
}

// Looks for the cheapest lineups, in passes that widen until one is optimal or has `max_width`.
pub fn Search.cheapest(self, max_width: SearchWidth) -> Outcome {
  proved require @is_valid()
  claim never panics except [total_overflows]
  claim terminates
  claim @has_outcome(result) and @is_true_choice(result.choice())
  claim if max_width == Int.max_value() or max_width >= state_count(@machines) {
    result.is_optimal()
  }

  first = @run(:least_cost, 1, none)
  var width = 1
  var outcome = Outcome {
    best: first.found else panic("every partial plan that's kept can be finished"),
    lowest_cut: first.lowest_cut,
  }

  while not outcome.is_optimal() and width < max_width {
    decreases max_width - width
    invariant 1 <= width <= max_width and @has_outcome(outcome)
    invariant if outcome.lowest_cut is not none { width < state_count(@machines) }

    // A better plan could only have come from a partial plan that was cut.
    invariant @only_cuts_beat(outcome.best.cost, outcome.lowest_cut)

    width = min(width * widening, max_width)
    pass = @run(:least_cost, width, outcome.best.cost)
    outcome.lowest_cut = pass.lowest_cut
    if pass.found is some(better) { outcome.best = better }
  }

  outcome
}

pub fn Outcome.is_optimal(self) -> Bool { not (@lowest_cut is some(cut) and cut < @best.cost) }

pub fn Outcome.choice(self) -> Choice {
  Choice { lineups: @best.lineups, is_optimal: @is_optimal() }
}

// Makes one pass, which keeps the `width` most promising partial plans in each hour, and any others
// that its aim calls for. It looks for a plan that costs less than `to_beat`.
fn Search.run(self, aim: Aim, width: Int, to_beat: Cost?) -> Pass {
  proved require @is_valid(), width >= 1
  claim never panics except [total_overflows]
  claim terminates
  claim if result.found is some(found) { @is_solution(found) } else { to_beat is not none }
  claim if result.lowest_cut is not none { width <= 1 << 56 and @prices.size > 0 }
  claim if result.lowest_cut is not none { width < state_count(@machines) }
  claim if result.found is some(found) and @prices.size > 0 { beats(found.cost, to_beat) }
  claim every rival: List<Lineup> {
    if @wins(rival, to_beat) {
      (result.found is some(found) and found.cost.weight() <= @weight(rival))
        or (result.lowest_cut is some(cut) and cut.weight() <= @weight(rival))
    }
  }

  var partials: List<Partial> = [@beginning()], layers = List<List<Link>>(), cuts = List<Cost>()
  for at in 0..@prices.size {
    // Each partial plan can be finished, and traced back to a lawful schedule.
    invariant layers.size == at and @are_open(partials, at) and @are_traced(partials, layers)
    invariant cuts.size == 0 or (width <= 1 << 56 and width < state_count(@machines))

    // This is why the first pass always finds a plan.
    invariant to_beat is not none or partials.size > 0

    // This is why the search is exact: a better plan can only be lost by a cut.
    invariant @loses_no_rival(partials, at, cuts, to_beat)

    longer = @extensions(partials, at, to_beat)
    spec tried = longer
    spec earlier_cuts = cuts
    others: List<Partial> = match aim {
      :least_cost => []
      :more_cooling(quota) => best_for_cooling(longer, quota)
    }

    kept = most_promising(longer, width, edit cuts) + others
    proof still_loses_no_rival(self, partials, at, earlier_cuts, to_beat, tried, kept, cuts)
    proof only_narrow_overflows(self, partials, layers, tried, width)
    layer = kept.map(partial => Link { lineup: partial.lineup, parent: partial.parent })
    proof still_traced(self, partials, layers, kept, layer)
    layers.push(layer)
    partials = kept
  }

  proof first_beats_every_rival(self, partials, cuts, to_beat)
  best = partials.first() else return Pass { found: none, lowest_cut: cuts.min() }
  Pass { found: Solution { lineups: trace_back(layers), cost: best.cost }, lowest_cut: cuts.min() }
}

fn Search.beginning(self) -> Partial {
  proved require @is_valid()
  claim never panics
  claim @is_open(result, 0) and @ends(result, [])

  var lineup = 0, holds: Holds = [0; max_machines]
  for m, machine in @machines {
    proof lineups.highest_bit(lineup, m)
    if machine.is_running { lineup |= only(m) }
    holds[m] = min(machine.first_hold(), @prices.size)
  }

  partial = Partial { lineup, holds, cost: Cost {}, bound: Cost {}, parent: 0 }
  proof beginning_is_open(self, partial)
  partial
}

// Returns every way to add hour number `at` to one of the partial plans that might still win.
fn Search.extensions(self, partials: [Partial], at: Size, to_beat: Cost?) -> List<Partial> {
  proved require @is_valid(), @are_open(partials, at), at < @prices.size
  claim never panics except [total_overflows]
  claim terminates
  claim @are_next(partials, result, at) and @have_true_bounds(result, at + 1, to_beat)
  claim @has_all_needed(result, partials, at, to_beat)
  claim if to_beat is none and partials.size > 0 { result.size > 0 }

  startable = @startable(at)
  var longer = List<Partial>()
  for parent, partial in partials {
    switchable = switchable_after(partial, startable)
    standby = @standby_after(partial, startable)
    for lineup in 0..only(@machines.size) {
      invariant @are_next(partials, longer, at) and @have_true_bounds(longer, at + 1, to_beat)
      invariant every done in 0..parent {
        every other in 0..1 << @machines.size {
          if @needs(partials[done], other, at, to_beat) { has_extension(longer, done, other) }
        }
      }

      proof switches_are_checked(self, partial, lineup, at, startable, switchable)
      proof needed_may_follow(self, partial, lineup, at, to_beat)
      if ((lineup ^ partial.lineup) & ~switchable) != 0 { continue }
      if @extend(partial, parent, lineup, standby, at, to_beat) is some(next) { longer.push(next) }
    }
  }

  prove if to_beat is none and partials.size > 0 { longer.size > 0 } by {
    fewest_is_needed(self, partials[0], at)
  }

  longer
}

// Returns the machines that have time for a minimum run before their maintenance.
fn Search.startable(self, at: Size) -> Lineup {
  proved require @machines.size <= max_machines
  claim never panics
  claim @are_startable(result, at)

  var startable = 0
  for m, machine in @machines {
    proof lineups.highest_bit(startable, m)
    if machine.has_time_to_run(at) { startable |= only(m) }
  }

  startable
}

// Returns the machines that may start or stop in a partial plan's next hour.
fn switchable_after(partial: Partial, startable: Lineup) -> Lineup {
  proved require 0 <= partial.lineup < 1 << max_machines, 0 <= startable < 1 << max_machines
  claim never panics
  claim are_switchable(result, partial, startable)

  var switchable = partial.lineup | startable
  for m, hours in partial.holds {
    invariant 0 <= switchable < 1 << max_machines and every each in 0..max_machines {
      is_in(switchable, each)
        == ((is_in(partial.lineup, each) or is_in(startable, each))
          and (each >= m or partial.holds[each] == 0))
    }

    proof lineups.one_member(m)
    proof lineups.bit_operations(switchable, 1 << m)
    if hours > 0 { switchable &= ~only(m) }
  }

  switchable
}

// Returns the machines that are on standby in a partial plan's next hour, unless they run in it.
fn Search.standby_after(self, partial: Partial, startable: Lineup) -> Lineup {
  proved require @machines.size <= max_machines
  claim never panics
  claim 0 <= result < 1 << @machines.size
  claim every m in 0..@machines.size {
    is_in(result, m) == (@has_rested(partial, m) and is_in(startable, m))
  }

  var standby = 0
  for m, machine in @machines {
    proof lineups.highest_bit(standby, m)
    rest_left = if includes(partial.lineup, m) { machine.min_rest_hours } else { partial.holds[m] }
    if rest_left == 0 and includes(startable, m) { standby |= only(m) }
  }

  standby
}

// Returns the partial plan with one more lineup, or none if that can't be finished or can't win.
fn Search.extend(
  self,
  partial: Partial,
  parent: Int,
  lineup: Lineup,
  standby: Lineup,
  at: Size,
  to_beat: Cost?,
) -> Partial? {
  proved require @is_valid(), @is_open(partial, at), at < @prices.size
  proved require 0 <= lineup < 1 << @machines.size, @may_follow(partial, lineup, at)
  proved require @are_on_standby(standby, partial, at)
  claim never panics except [total_overflows]
  claim terminates
  claim if result is some(next) {
    next.parent == parent
      and next.lineup == lineup
      and @is_next(partial, next, at)
      and @has_true_bound(next, at + 1, to_beat)
  } else {
    not @needs(partial, lineup, at, to_beat)
  }

  proof needed_may_follow(self, partial, lineup, at, to_beat)
  price = try @prices[at][lineup]
  proof starts_of_change(self, partial, lineup)
  starts = start_cost(@machines, lineup & ~partial.lineup)
  proof standby_is_available(self, partial, lineup, at, standby)
  exposure_kwh = added_exposure(@gaps[at], lineup | standby, price.shortfall_kwh)
  cost = partial.cost.plus(price).plus(starts).plus(Cost { exposure_kwh })
  prove cost.weight() == @next_weight(partial, lineup, at)
  quick_bound = cost.plus(@bounds.if_unheld(at + 1, lineup))
  proof quick_bound_keeps_rivals(self, partial, lineup, at, to_beat)
  if not beats(quick_bound, to_beat) { return none }

  holds = @holds_after(partial, lineup, at)
  held = @bounds.if_held(at + 1, lineup, holds)
  proof bounds.held_finds_dead_ends(@bounds, @machines, @prices, @gaps, at + 1, lineup, holds, held)
  proof fewest_can_finish(self, partial, lineup, at, holds)
  proof held_bound_keeps_rivals(self, partial, lineup, at, to_beat, holds, held)
  bound = max(quick_bound, cost.plus(try held))
  if not beats(bound, to_beat) { return none }

  next = Partial { lineup, holds, cost, bound, parent }
  proof bound_is_true(self, next, at + 1, to_beat, held)
  next
}

fn beats(cost: Cost, to_beat: Cost?) -> Bool { cost < (to_beat else return true) }

// Holds are cut off at the plan's end, where their differences stop mattering.
fn Search.holds_after(self, partial: Partial, lineup: Lineup, at: Size) -> Holds {
  proved require @is_valid(),
    @is_open(partial, at),
    at < @prices.size,
    0 <= lineup < 1 << @machines.size
  claim never panics
  claim @are_next_holds(partial, lineup, at, result) and @bounds.has_room_for(at + 1, result)

  proof lineups.bit_operations(lineup, partial.lineup)
  var holds = partial.holds
  for m, machine in @machines {
    holds[m] = if includes(lineup ^ partial.lineup, m) {
      state = State { is_running: includes(lineup, m), hours: 1 }
      min(machine.hours_held(state), @prices.size - at - 1)
    } else {
      max(holds[m] - 1, 0)
    }
  }

  holds
}

// Returns up to `width` partial plans that no other makes needless, lowest bound first. If there
// were more, it adds the next one's bound to `cuts`.
fn most_promising(
  take partials: List<Partial>,
  width: Int,
  edit cuts: List<Cost>,
) -> List<Partial> {
  proved require width >= 1, every partial in partials { 0 <= partial.lineup < 1 << max_machines }
  claim never panics
  claim terminates
  claim every partial in result { (old partials).has(partial) }
  claim if (old partials).size > 0 { result.size > 0 }
  claim cuts.size == (old cuts).size or (width <= 1 << 56 and overflows_width(old partials, width))
  claim (old cuts).is_prefix_of(cuts)
  claim is_best_first(result + old partials)
  claim every partial in old partials {
    is_matched(result, partial) or has_cut(cuts, partial.bound.weight())
  }

  partials.sort_by(partial => (partial.bound, partial.cost))

  prove every later in 0..partials.size {
    every earlier in 0..later {
      partials[earlier].bound.weight() <= partials[later].bound.weight()
    }
  }

  var kept = List<Partial>(), kept_by_lineup = List.filled(only(max_machines), Peers {})
  for at, partial in partials {
    invariant kept_by_lineup.size == 1 << max_machines and cuts == old cuts
    invariant every each in kept { partials.has(each) }
    invariant every lineup, peers in kept_by_lineup {
      every peer in peers.partials { peer.lineup == lineup and kept.has(peer) }
    }

    invariant if at > 0 { kept.size > 0 and kept[0] == partials[0] } else { kept.size == 0 }
    invariant every done in 0..at { is_matched(kept, partials[done]) }
    invariant are_all_unlike(kept)
    invariant every each in kept {
      kept_by_lineup[each.lineup].partials.has(each)
        and each.bound.weight() <= partials[at - 1].bound.weight()
    }

    if not kept_by_lineup[partial.lineup].admit(partial) { continue }

    proof one_more_unlike(kept, partial)
    if kept.size == width {
      prove overflows_width(old partials, width) by {
        prove every each in kept + [partial] { (old partials).has(each) }
      }

      cuts.push(partial.bound)
      prove every later in at..partials.size { has_cut(cuts, partials[later].bound.weight()) } by {
        prove cuts[cuts.size - 1] == partial.bound
      }

      break
    }

    proof one_more_match(kept, partial)
    kept.push(partial)
  }

  kept
}

// Returns the lineups of the first plan in the last layer.
fn trace_back(layers: [List<Link>]) -> List<Lineup> {
  proved require is_linked(layers, 0)
  claim never panics
  claim result == traced(layers, 0)

  var lineups = List<Lineup>(), position = 0
  for at, layer in reverse layers {
    invariant traced(layers[..at], position) + lineups.reversed() == traced(layers, 0)

    lineups.push(layer[position].lineup)
    position = layer[position].parent
  }

  lineups.reversed()
}
