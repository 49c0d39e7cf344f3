// Some of what a machine will do is settled before the search begins, whatever the lineups. The
// search's bounds look only a little way ahead, so this writes it into the prices, where they see
// all of it. Each lawful schedule stays lawful, and costs what it did.

import ./cost { Cost }
import ./lineups { Lineup, only }
import ./machine { Machine }
import ./outages { find_outage }
import ./protection { Gaps, added_exposure }
import ./units { Kilowatts }

// What a machine does in some hour of every lawful schedule.
type Fate =
  | open
  // It's finishing the run that it was in as the plan began.
  | running
  // It may still be on standby.
  | stopped
  // It's stopped, and isn't on standby.
  | unavailable

// The machines that have each fate in some hour. Those that are unavailable are also stopped.
data Settled { running: Lineup = 0, stopped: Lineup = 0, unavailable: Lineup = 0 }

// Each hour's prices and gaps, as the search takes them.
pub data Terms { prices: List<List<Cost?>>, gaps: List<Gaps> }

pub fn settle(machines: [Machine], take prices: List<List<Cost?>>, gaps: [Gaps]) -> Terms {
  fates = List.filled_by(machines.size, m => fates_of(machines, prices, m))
  settled = List.filled_by(prices.size, at => gather(fates.map(own => own[at])))
  Terms {
    prices: List.filled_by(prices.size, at => settled[at].prices(prices[at], gaps[at])),
    gaps: List.filled_by(prices.size, at => settled[at].gaps(gaps[at])),
  }
}

// Returns machine m's fate in each hour.
fn fates_of(machines: [Machine], prices: [List<Cost?>], m: Size) -> List<Fate> {
  var fates = List<Fate>(), was_stopped = not machines[m].is_running
  for at in 0..prices.size {
    fate = fate_at(machines, prices, m, at, was_stopped)
    fates.push(fate)
    was_stopped = fate is :stopped | :unavailable
  }

  fates
}

// `was_stopped` says that the machine is sure to be stopped as the hour begins.
fn fate_at(
  machines: [Machine],
  prices: [List<Cost?>],
  m: Size,
  at: Size,
  was_stopped: Bool,
) -> Fate {
  machine = machines[m]
  if machine.is_running and at < machine.first_hold() { return :running }

  has_no_price = prices[at][only(m)] is none
  if not (was_stopped or has_no_price) { return :open }
  if at < earliest_start(machine) or not machine.has_time_to_run(at) { return :unavailable }
  if has_no_price { return :stopped }

  outage = find_outage(machines, prices, m, at, false)
  if outage.from == 0 and outage.until > 0 { :stopped } else { :open }
}

// A machine that's running has to finish its run, and then rest, before it can start again.
fn earliest_start(machine: Machine) -> Int {
  machine.first_hold() + if machine.is_running { machine.min_rest_hours } else { 0 }
}

// Takes each machine's fate in one hour.
fn gather(fates: [Fate]) -> Settled {
  var settled = Settled {}
  for m, fate in fates {
    if fate is :running { settled.running |= only(m) }
    if fate is :stopped | :unavailable { settled.stopped |= only(m) }
    if fate is :unavailable { settled.unavailable |= only(m) }
  }

  settled
}

// A lineup has no price if one of its machines is sure to be stopped. The others take on the
// exposure that the unavailable machines are sure to leave. The search needs a price for any part
// of a priced lineup, so one that leaves out a machine that's sure to run is priced with it.
fn Settled.prices(self, prices: [Cost?], gaps: [Kilowatts]) -> List<Cost?> {
  possible = (prices.size - 1) & ~@unavailable
  List.filled_by(prices.size, lineup => {
    if (lineup & @stopped) != 0 { return none }
    price = try prices[lineup | @running]
    price.plus(Cost { exposure_kwh: added_exposure(gaps, possible, price.shortfall_kwh) })
  })
}

fn Settled.gaps(self, gaps: [Kilowatts]) -> Gaps {
  List.filled_by(gaps.size, set => gaps[set & ~@unavailable])
}
