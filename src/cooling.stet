// The search for cooling. The most promising partial plans can all be heading for the same
// shortfall, which the bounds don't yet see. So these passes keep some for every lineup, whatever
// their exposure and energy, and look only for less shortfall.

part of search

// A pass divides its width equally among the 256 lineups that eight machines have. At a narrower
// width, each would get nothing.
pub const min_cooling_width = 256

// One lineup's part of a pass's width.
type Quota = Int where 1 <= it <= Int.max_value() / min_cooling_width

// The most promising partial plans have already been tried at the full width. So here they get only
// an eighth of it, which leaves the time for the others.
const promising_divisor = 8

// The partial plans that have been kept in one hour, and the same ones by their lineups.
type Shortlist { kept: List<Partial>, by_lineup: List<Peers> }

// Returns lineups with less shortfall than those that `cheapest` found, or else the same ones.
pub fn Search.with_more_cooling(self, found: Outcome, max_width: SearchWidth) -> Choice {
  proved require @is_valid(), @has_outcome(found), not found.is_optimal()
  claim never panics except [total_overflows]
  claim terminates
  claim @is_true_choice(result) and not result.is_optimal

  lowest_cut = found.lowest_cut else panic("a search that cut nothing is optimal")
  var best = found.best

  // A narrower pass goes first, since what it finds leaves the other fewer plans to choose among.
  for width in [max_width / widening, max_width] {
    may_cool_more = lowest_cut.shortfall_kwh < best.cost.shortfall_kwh
    if width < min_cooling_width or not may_cool_more { continue }

    to_beat = Cost { shortfall_kwh: best.cost.shortfall_kwh }
    pass = @run(:more_cooling(width / min_cooling_width), width / promising_divisor, to_beat)
    if pass.found is some(better) { best = better }
  }

  Choice { lineups: best.lineups, is_optimal: false }
}

// Returns partial plans that no other makes needless, if only cooling counts. Each lineup gets its
// quota of those that hold its machines least, which have the most ways to meet a surprise. It's
// then filled to twice that with those that have the least shortfall in sight.
fn best_for_cooling(partials: [Partial], quota: Quota) -> List<Partial> {
  proved require every partial in partials { 0 <= partial.lineup < 1 << max_machines }
  claim never panics
  claim terminates
  claim every partial in result { partials.has(partial) }

  var shortlist = Shortlist { kept: [], by_lineup: List.filled(only(max_machines), Peers {}) }
  shortlist.fill_to(quota, freest_first(partials))
  shortlist.fill_to(2 * quota, least_shortfall_first(partials))
  shortlist.kept
}

fn freest_first(partials: [Partial]) -> List<Partial> {
  partials.sorted_by(each => (each.holds.sum(), each.bound))
}

fn least_shortfall_first(partials: [Partial]) -> List<Partial> {
  partials.sorted_by(each => (each.bound.shortfall_kwh, each.holds.sum(), each.bound))
}

// Keeps partial plans in the given order, until their lineup has `limit`. It compares them by their
// shortfall and their holds alone.
fn Shortlist.fill_to(edit self, limit: Int, take ranked: List<Partial>) {
  proved require every partial in ranked { 0 <= partial.lineup < @by_lineup.size }
  claim never panics
  claim terminates
  claim @by_lineup.size == (old @by_lineup).size
  claim every partial in @kept { (old @kept).has(partial) or (old ranked).has(partial) }

  for partial in ranked {
    edit peers = @by_lineup[partial.lineup]
    if peers.partials.size >= limit { continue }

    cost = Cost { shortfall_kwh: partial.cost.shortfall_kwh }
    if peers.admit(Partial { ..partial, cost }) { @kept.push(partial) }
  }
}
