// Some of what a machine will do is settled before the search begins, whatever the lineups. The
// search's bounds look only a little way ahead, so this writes it into the prices, where they see
// all of it. Each lawful schedule stays lawful, and costs what it did.

part proofs/settled

import ./cost { Cost, total_overflows }
import ./lineups { Holds, Lineup, is_in, is_part_of, lineup_of, max_machines, only }
import ./machine { Machine }
import ./outages { Outage, find_outage, is_forced }
import ./protection { Gaps, added_exposure, are_falling, are_usable, exposed_weight }
import ./rules { has_time_to_run, must_run }
import ./schedules {
  are_searchable, available_in, can_begin, has_all_parts, has_lawful_switches, hours_held,
  is_available, is_cheapest, is_lawful, is_priced, is_whole, ran_before, weight_before,
}
import ./terms { Terms }
import ./units { Kilowatts }

// What a machine does in some hour of every lawful schedule.
type Fate =
  | open
  // It's finishing the run that it was in as the plan began.
  | running
  // It may still be on standby.
  | stopped
  // It's stopped, and isn't on standby.
  | unavailable

// The machines that have each fate in some hour. Those that are unavailable are also stopped.
data Settled { running: Lineup = 0, stopped: Lineup = 0, unavailable: Lineup = 0 }

// It takes the given terms so that a long plan's are freed before the search begins.
pub fn settle(machines: [Machine], take given: Terms) -> Terms {
  proved require given.suit(machines)
  claim never panics except [total_overflows]
  claim terminates
  claim result.suit(machines)
  claim are_same_terms(result, machines, (old given).prices, (old given).gaps)

  (prices, gaps) = (given.prices[..], given.gaps[..])
  fates = List.filled_by(machines.size, m => fates_of(machines, prices, m))
  settled = List.filled_by(prices.size, at => {
    in_hour = fates.map(own => own[at])
    gathered = gather(in_hour)
    proof fates_are_gathered(machines, prices, at, in_hour, gathered)
    gathered
  })

  var priced_holds: Holds = [0; max_machines]
  for m, machine in machines { priced_holds[m] = machine.first_hold() }

  terms = Terms {
    prices: List.filled_by(prices.size, at => settled[at].prices(prices[at], gaps[at])),
    gaps: List.filled_by(prices.size, at => settled[at].gaps(gaps[at])),
    priced_holds,
  }

  proof terms_are_the_same(terms, machines, prices, gaps, settled)
  terms
}

// Returns machine m's fate in each hour.
fn fates_of(machines: [Machine], prices: [List<Cost?>], m: Size) -> List<Fate> {
  proved require are_searchable(machines, prices), m < machines.size
  claim never panics
  claim result.size == prices.size
    and every at, fate in result { is_fate(machines, prices, m, at, fate) }

  var fates = List<Fate>(), was_stopped = not machines[m].is_running
  for at in 0..prices.size {
    fate = fate_at(machines, prices, m, at, was_stopped)
    proof cause_settles_fate(machines, prices, m, at, fate)
    fates.push(fate)
    was_stopped = fate is :stopped | :unavailable
  }

  fates
}

// `was_stopped` says that the machine is sure to be stopped as the hour begins.
fn fate_at(
  machines: [Machine],
  prices: [List<Cost?>],
  m: Size,
  at: Size,
  was_stopped: Bool,
) -> Fate {
  proved require are_searchable(machines, prices), m < machines.size, at < prices.size
  proved require if was_stopped { is_stopped_before(machines, prices, m, at) }
  claim never panics
  claim fate_has_cause(machines, prices, m, at, result)

  machine = machines[m]
  if machine.is_running and at < machine.first_hold() { return :running }

  has_no_price = prices[at][only(m)] is none
  if not (was_stopped or has_no_price) { return :open }
  if at < earliest_start(machine) or not machine.has_time_to_run(at) { return :unavailable }
  if has_no_price { return :stopped }

  outage = find_outage(machines, prices, m, at, false)
  if outage.from == 0 and outage.until > 0 { :stopped } else { :open }
}

// A machine that's running has to finish its run, and then rest, before it can start again.
fn earliest_start(machine: Machine) -> Int {
  machine.first_hold() + if machine.is_running { machine.min_rest_hours } else { 0 }
}

// Takes each machine's fate in one hour.
fn gather(fates: [Fate]) -> Settled {
  proved require fates.size <= max_machines
  claim never panics
  claim result.fits(fates.size) and every m, fate in fates { result.has_fate(m, fate) }

  var settled = Settled {}
  for m, fate in fates {
    proof lineups.highest_bit(settled.running, m)
    proof lineups.highest_bit(settled.stopped, m)
    proof lineups.highest_bit(settled.unavailable, m)
    if fate is :running { settled.running |= only(m) }
    if fate is :stopped | :unavailable { settled.stopped |= only(m) }
    if fate is :unavailable { settled.unavailable |= only(m) }
  }

  settled
}

// A lineup has no price if one of its machines is sure to be stopped. The others take on the
// exposure that the unavailable machines are sure to leave. The search needs a price for any part
// of a priced lineup, so one that leaves out a machine that's sure to run is priced with it.
fn Settled.prices(self, prices: [Cost?], gaps: [Kilowatts]) -> List<Cost?> {
  proved require any count in 0..=max_machines { @fits(count) and prices.size == 1 << count }
  proved require gaps.size == 0 or gaps.size == prices.size
  claim never panics except [total_overflows]
  claim @are_prices(prices, gaps, result)

  possible = (prices.size - 1) & ~@unavailable
  List.filled_by(prices.size, lineup => {
    if (lineup & @stopped) != 0 { return none }
    price = try prices[lineup | @running]
    price.plus(Cost { exposure_kwh: added_exposure(gaps, possible, price.shortfall_kwh) })
  })
}

fn Settled.gaps(self, gaps: [Kilowatts]) -> Gaps {
  proved require @unavailable >= 0
  claim never panics
  claim @are_gaps(gaps, result)

  List.filled_by(gaps.size, set => gaps[set & ~@unavailable])
}
