// Finds the reason that a request can't be planned. If there's none, a plan always exists: the one
// that starts nothing, and stops each machine as soon as it may.

import ./efficiency { curve_at }
import ./hourly { Hour }
import ./lineups { max_machines }
import ./machine { Flaw, Machine }
import ./rules
import ./table_rules { has_data }
import ./units { Kilowatts }

// Machines, hours, rows and periods are all numbered from 0.
pub type Problem =
  | too_many_machines
  | bad_machine(BadMachine)
  // A machine that's already running can't finish its minimum run.
  | unfinished_run(UnfinishedRun)

pub data BadMachine { machine: Size, flaw: Flaw }
pub data UnfinishedRun { machine: Size, hour: Size, obstacle: Obstacle }

pub type Obstacle =
  | maintenance
  // Its table has no data for the hour's temperature.
  | weather
  // The demand is below the lowest loads of the machines that have to keep running.
  | low_demand

pub fn find_problem(machines: [Machine], hours: [Hour]) -> Problem? {
  claim never panics
  claim terminates
  claim (result is none) == rules.has_no_problem(machines, hours)
  claim if result is some(problem) { rules.has_problem(machines, hours, problem) }

  if machines.size > max_machines { return :too_many_machines }

  for m, machine in machines {
    if machine.find_flaw() is some(flaw) { return :bad_machine(BadMachine { machine: m, flaw }) }
  }

  for at, hour in hours {
    if find_unfinished_run(machines, at, hour) is some(run) { return :unfinished_run(run) }
  }

  none
}

fn find_unfinished_run(machines: [Machine], at: Size, hour: Hour) -> UnfinishedRun? {
  proved require rules.are_well_formed(machines)
  spec running = rules.must_run(machines, at)
  claim never panics
  claim (result is none) == rules.can_run(machines, at, hour, running)
  claim if result is some(run) { run.hour == at and rules.is_blocked(machines, hour, run) }

  spec var lowest = List<Kilowatts>()
  var min_kw = 0
  for m, machine in machines {
    invariant lowest.size == m and lowest.sum() == min_kw <= hour.demand_kw
    invariant every done in 0..m {
      if running[done] {
        has_data(machines[done].rows, hour.outdoor, lowest[done])
          and not rules.is_in_maintenance(machines[done], at)
      } else {
        lowest[done] == 0
      }
    }

    invariant every loads: List<Kilowatts> {
      if rules.can_carry(machines, hour, rules.must_run_with_data(machines, at, hour), loads) {
        loads[..m].sum() >= min_kw
      }
    }

    if not machine.is_running or machine.first_hold() <= at {
      spec lowest = lowest + [0]
      continue
    }

    if machine.is_in_maintenance(at) { return unfinished(m, at, :maintenance) }
    curve = curve_at(machine.rows, hour.outdoor) else return unfinished(m, at, :weather)
    min_kw += curve.min_kw()
    spec lowest = lowest + [curve.min_kw()]

    if min_kw > hour.demand_kw { return unfinished(m, at, :low_demand) }
  }

  none
}

fn unfinished(machine: Size, hour: Size, obstacle: Obstacle) -> UnfinishedRun {
  UnfinishedRun { machine, hour, obstacle }
}

// Returns a sentence for an engineer to read.
export fn describe(problem: Problem) -> Text {
  match problem {
    :too_many_machines => "there are more than {max_machines} machines"
    :bad_machine(bad) => "machine {bad.machine}: {describe_flaw(bad.flaw)}"
    :unfinished_run(run) => {
      reason = describe_obstacle(run.obstacle)
      "machine {run.machine} can't finish its minimum run: in hour {run.hour}, {reason}"
    }
  }
}

fn describe_flaw(flaw: Flaw) -> Text {
  match flaw {
    :empty_table => "its table has no rows"
    :row_out_of_order(row) => "row {row} isn't warmer than the one before it"
    :empty_row(row) => "row {row} has no points"
    :loads_out_of_order(row) => "the loads in row {row} don't rise"
    :backward_period(period) => "maintenance period {period} ends before it begins"
  }
}

table describe_obstacle(obstacle: Obstacle) -> Str {
  :maintenance => "it's in maintenance"
  :weather     => "its table has no data for the temperature"
  :low_demand  => "the demand is too low"
}
