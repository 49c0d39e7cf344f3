// The rules in NOTES.md, as statements about a request and its plan. Only claims use them, and they
// call none of the planner's code, so that one slip can't change both.

import ./table_rules { covers_weather, has_data, is_capacity, is_in_order, is_rising, power_w }
import ./units { Kilowatts }
import ./efficiency { Row }
import ./hourly { Assignment, Hour, HourPlan, Status }
import ./machine { Flaw, Machine }
import ./problem { Problem, UnfinishedRun }

pub spec fn is_well_formed(machine: Machine) -> Bool {
  is_in_order(machine.rows)
    and every period in machine.maintenance { period.from_hour <= period.until_hour }
}

pub spec fn are_well_formed(machines: [Machine]) -> Bool {
  machines.size <= 8 and every machine in machines { is_well_formed(machine) }
}

pub spec fn is_balanced(hour: Hour, planned: HourPlan) -> Bool {
  planned.cooling_kw == planned.assignments.sum(each => each.load_kw)
    and planned.cooling_kw + planned.shortfall_kw == hour.demand_kw
}

pub spec fn running_capacity_kw(assignments: [Assignment]) -> Int {
  assignments.sum(each => if each.status is :running { each.available_kw } else { 0 })
}

// No shortfall is declared while a running machine has room for more.
pub spec fn holds_nothing_back(planned: HourPlan) -> Bool {
  planned.shortfall_kw == 0 or planned.cooling_kw == running_capacity_kw(planned.assignments)
}

pub spec fn is_itemized(planned: HourPlan) -> Bool {
  planned.power_w == planned.assignments.sum(each => each.power_w)
    and planned.running_kw == running_capacity_kw(planned.assignments)
    and planned.available_kw == planned.assignments.sum(each => each.available_kw)
}

// The reserve is what the worst single loss would leave beyond the demand.
pub spec fn has_true_reserve(hour: Hour, planned: HourPlan) -> Bool {
  surplus_kw = planned.assignments.sum(each => each.available_kw) - hour.demand_kw
  if planned.assignments.is_empty() { return planned.reserve_kw == surplus_kw }

  (every lost in planned.assignments { planned.reserve_kw <= surplus_kw - lost.available_kw })
    and any lost in planned.assignments { planned.reserve_kw == surplus_kw - lost.available_kw }
}

pub spec fn keeps_to_table(machine: Machine, hour: Hour, assignment: Assignment) -> Bool {
  if assignment.status is :running {
    has_data(machine.rows, hour.outdoor, assignment.load_kw)
      and assignment.load_kw <= assignment.available_kw
      and assignment.power_w == power_w(machine.rows, hour.outdoor, assignment.load_kw)
  } else {
    assignment.load_kw == 0 and assignment.power_w == 0
  }
}

pub spec fn keeps_out_of_maintenance(machine: Machine, at: Int, assignment: Assignment) -> Bool {
  every period in machine.maintenance {
    if period.from_hour <= at < period.until_hour {
      assignment.status is :in_maintenance and assignment.available_kw == 0
    }
  }
}

// Any capacity that's counted is in the table, and belongs to a machine that's running or that had
// finished its rest before the hour began.
pub spec fn is_really_available(machine: Machine, hour: Hour, assignment: Assignment) -> Bool {
  assignment.available_kw == 0
    or (has_data(machine.rows, hour.outdoor, assignment.available_kw)
      and (assignment.status is :running or assignment.hours_in_state > machine.min_rest_hours))
}

pub spec fn is_in_maintenance(machine: Machine, at: Int) -> Bool {
  any period in machine.maintenance { period.from_hour <= at < period.until_hour }
}

// Whether a run that began in hour number `at` would be out of maintenance until its minimum, even
// if that's after the plan's last hour.
pub spec fn has_time_to_run(machine: Machine, at: Int) -> Bool {
  opaque

  every later in at..at + max(machine.min_run_hours, 1) { not is_in_maintenance(machine, later) }
}

// A spare-only machine may run only to finish the minimum run that it was in as the plan began.
pub spec fn is_set_aside(machine: Machine, at: Int) -> Bool {
  machine.is_spare_only
    and (not machine.is_running or machine.hours_in_state + at >= machine.min_run_hours)
}

pub spec fn may_run(machine: Machine, at: Int) -> Bool {
  not is_in_maintenance(machine, at) and not is_set_aside(machine, at)
}

// A stopped machine has the first status that applies, so it's on standby exactly when it could
// start.
pub spec fn has_true_status(machine: Machine, at: Int, hour: Hour, assignment: Assignment) -> Bool {
  assignment.status
    == if assignment.status is :running {
      Status.running
    } else if is_in_maintenance(machine, at) {
      Status.in_maintenance
    } else if not covers_weather(machine.rows, hour.outdoor) {
      Status.outside_table
    } else if assignment.hours_in_state <= machine.min_rest_hours {
      Status.resting
    } else if not has_time_to_run(machine, at) {
      Status.maintenance_due
    } else {
      Status.standby
    }
}

// A machine that's running or on standby counts for its whole capacity, and any other for nothing.
pub spec fn counts_its_capacity(machine: Machine, hour: Hour, assignment: Assignment) -> Bool {
  if assignment.status is :running | :standby {
    is_capacity(machine.rows, hour.outdoor, assignment.available_kw)
  } else {
    assignment.available_kw == 0
  }
}

pub spec fn pays_for_its_start(machine: Machine, assignment: Assignment) -> Bool {
  assignment.start_cost_wh == if assignment.is_starting { machine.start_cost_wh } else { 0 }
}

pub spec fn survives_any_loss(hour: Hour, planned: HourPlan) -> Bool {
  every lost in planned.assignments {
    planned.assignments.sum(each => each.available_kw) - lost.available_kw >= hour.demand_kw
  }
}

// The machines' capacity, less the largest of them, less the demand.
pub spec fn reserve_kw(capacities: [Kilowatts], demand_kw: Int) -> Int {
  opaque

  claim result >= -demand_kw

  capacities.sum() - (capacities.max() else 0) - demand_kw
}

pub spec fn available_capacities(planned: HourPlan) -> [Kilowatts] {
  planned.assignments.map(each => each.available_kw)
}

pub spec fn running_capacities(planned: HourPlan) -> [Kilowatts] {
  planned.assignments.map(each => if each.status is :running { each.available_kw } else { 0 })
}

pub spec fn has_true_running_reserve(hour: Hour, planned: HourPlan) -> Bool {
  planned.running_reserve_kw == reserve_kw(running_capacities(planned), hour.demand_kw)
}

// The capacities that count in an hour that asks for protection.
pub spec fn counted_capacities(hour: Hour, planned: HourPlan) -> [Kilowatts] {
  if hour.protection is :running {
    running_capacities(planned)
  } else {
    available_capacities(planned)
  }
}

pub spec fn has_true_exposure(hour: Hour, planned: HourPlan) -> Bool {
  opaque

  if hour.protection is :not_asked { return planned.exposure_kw == 0 }
  planned.exposure_kw
    == max(-reserve_kw(counted_capacities(hour, planned), hour.demand_kw), planned.shortfall_kw)
}

// Whether the demand is met, and the machines that count would cover it without any one of them.
pub spec fn has_its_protection(hour: Hour, planned: HourPlan) -> Bool {
  opaque

  counted = counted_capacities(hour, planned)
  planned.shortfall_kw == 0
    and every lost_kw in counted { counted.sum() - lost_kw >= hour.demand_kw }
}

pub spec fn is_plant_capacity(machine: Machine, at: Int, hour: Hour, capacity_kw: Int) -> Bool {
  opaque

  if is_in_maintenance(machine, at) or not covers_weather(machine.rows, hour.outdoor) {
    capacity_kw == 0
  } else {
    is_capacity(machine.rows, hour.outdoor, capacity_kw)
  }
}

pub spec fn are_plant_capacities(
  machines: [Machine],
  at: Int,
  hour: Hour,
  capacities: [Kilowatts],
) -> Bool {
  capacities.size == machines.size
    and every m, machine in machines { is_plant_capacity(machine, at, hour, capacities[m]) }
}

pub spec fn is_plant_gap(machines: [Machine], at: Int, hour: Hour, gap_kw: Int) -> Bool {
  opaque

  if hour.protection is :not_asked { return gap_kw == 0 }
  any capacities: List<Kilowatts> {
    are_plant_capacities(machines, at, hour, capacities)
      and gap_kw == max(-reserve_kw(capacities, hour.demand_kw), 0)
  }
}

pub spec fn is_lawful_assignment(
  machine: Machine,
  at: Int,
  hour: Hour,
  assignment: Assignment,
) -> Bool {
  keeps_to_table(machine, hour, assignment)
    and keeps_out_of_maintenance(machine, at, assignment)
    and (if assignment.status is :running { not is_set_aside(machine, at) })
    and is_really_available(machine, hour, assignment)
    and has_true_status(machine, at, hour, assignment)
    and counts_its_capacity(machine, hour, assignment)
    and pays_for_its_start(machine, assignment)
    and if assignment.is_starting or assignment.status is :standby { has_time_to_run(machine, at) }
}

// All the rules that concern one hour alone.
pub spec fn is_lawful_hour(machines: [Machine], at: Int, hour: Hour, planned: HourPlan) -> Bool {
  planned.assignments.size == machines.size
    and (every m, machine in machines {
      is_lawful_assignment(machine, at, hour, planned.assignments[m])
    })
    and is_balanced(hour, planned)
    and holds_nothing_back(planned)
    and is_itemized(planned)
    and has_true_reserve(hour, planned)
    and planned.is_protected == (planned.shortfall_kw == 0 and survives_any_loss(hour, planned))
    and has_true_running_reserve(hour, planned)
    and has_true_exposure(hour, planned)
    and is_plant_gap(machines, at, hour, planned.plant_gap_kw)
}

// Any move of load that narrows the gap between two running machines, inside their tables, would
// take more than the power that the plan reports for them. The gap narrows exactly when less than
// the whole of it is moved.
pub spec fn is_evenly_loaded(machines: [Machine], hour: Hour, parts: [Assignment]) -> Bool {
  parts.size == machines.size and every a, heavy in parts {
    every b, light in parts {
      if heavy.status is :running and light.status is :running {
        has_no_free_move(machines[a].rows, heavy, machines[b].rows, light, hour.outdoor)
      }
    }
  }
}

pub spec fn has_no_free_move(
  heavy_rows: [Row],
  heavy: Assignment,
  light_rows: [Row],
  light: Assignment,
  outdoor: Int,
) -> Bool {
  opaque

  every moved in 1..heavy.load_kw - light.load_kw {
    (heavy_kw, light_kw) = (heavy.load_kw - moved, light.load_kw + moved)
    if has_data(heavy_rows, outdoor, heavy_kw) and has_data(light_rows, outdoor, light_kw) {
      power_w(heavy_rows, outdoor, heavy_kw) + power_w(light_rows, outdoor, light_kw)
        > heavy.power_w + light.power_w
    }
  }
}

pub spec fn running_in(planned: HourPlan) -> [Bool] {
  planned.assignments.map(each => each.status is :running)
}

// Whether the running machines could carry these loads, inside their tables and the demand.
pub spec fn can_carry(
  machines: [Machine],
  hour: Hour,
  running: [Bool],
  loads: [Kilowatts],
) -> Bool {
  running.size == machines.size
    and loads.size == machines.size
    and loads.sum() <= hour.demand_kw
    and every m, machine in machines {
      if running[m] { has_data(machine.rows, hour.outdoor, loads[m]) } else { loads[m] == 0 }
    }
}

// Whether these machines could all run in hour number `at`.
pub spec fn can_run(machines: [Machine], at: Int, hour: Hour, running: [Bool]) -> Bool {
  opaque

  running.size == machines.size
    and (every m, machine in machines {
      if running[m] { may_run(machine, at) }
    })
    and any loads: List<Kilowatts> { can_carry(machines, hour, running, loads) }
}

// The machines that are still in the minimum run that they were in as the plan began.
pub spec fn must_run(machines: [Machine], at: Int) -> [Bool] {
  machines.map(
    machine => machine.is_running and machine.hours_in_state + at < machine.min_run_hours
  )
}

// A request has no problem if it's well formed, and every run that has begun can be finished.
pub spec fn has_no_problem(machines: [Machine], hours: [Hour]) -> Bool {
  are_well_formed(machines)
    and every at, hour in hours { can_run(machines, at, hour, must_run(machines, at)) }
}

// Whether a request has the problem that it was refused for, in the place that's named.
pub spec fn has_problem(machines: [Machine], hours: [Hour], named: Problem) -> Bool {
  match named {
    :too_many_machines => machines.size > 8
    :bad_machine(bad) => bad.machine < machines.size and has_flaw(machines[bad.machine], bad.flaw)
    :unfinished_run(run) => run.hour < hours.size and is_blocked(machines, hours[run.hour], run)
  }
}

pub spec fn has_flaw(machine: Machine, flaw: Flaw) -> Bool {
  rows = machine.rows
  match flaw {
    :empty_table => rows.is_empty()
    :row_out_of_order(at) => 0 < at < rows.size and rows[at].outdoor <= rows[at - 1].outdoor
    :empty_row(at) => at < rows.size and rows[at].points.is_empty()
    :loads_out_of_order(at) => {
      at < rows.size and not rows[at].points.is_empty() and not is_rising(rows[at].points)
    }
    :backward_period(at) => {
      machine.maintenance.get(at) is some(period) and period.until_hour < period.from_hour
    }
  }
}

// Whether the machine has to run in the hour, and the obstacle is really there.
pub spec fn is_blocked(machines: [Machine], hour: Hour, run: UnfinishedRun) -> Bool {
  machine = machines.get(run.machine) else return false
  must_run(machines, run.hour)[run.machine] and match run.obstacle {
    :maintenance => is_in_maintenance(machine, run.hour)
    :weather => not covers_weather(machine.rows, hour.outdoor)
    :low_demand => every loads: List<Kilowatts> {
      not can_carry(machines, hour, must_run_with_data(machines, run.hour, hour), loads)
    }
  }
}

// This leaves out any machine that the weather rules out, so that the demand isn't blamed for it.
pub spec fn must_run_with_data(machines: [Machine], at: Int, hour: Hour) -> [Bool] {
  range_list(0, machines.size)
    .map(m => must_run(machines, at)[m] and covers_weather(machines[m].rows, hour.outdoor))
}

// What each machine would draw at these loads.
pub spec fn powers_w(
  machines: [Machine],
  hour: Hour,
  running: [Bool],
  loads: [Kilowatts],
) -> [Int] {
  require running.size == machines.size, loads.size == machines.size

  range_list(0, machines.size)
    .map(m => if running[m] { power_w(machines[m].rows, hour.outdoor, loads[m]) } else { 0 })
}

// No loads on these machines would leave less shortfall, or the same for less power.
pub spec fn no_loads_beat(
  machines: [Machine],
  hour: Hour,
  running: [Bool],
  shortfall_kw: Int,
  drawn_w: Int,
) -> Bool {
  opaque

  every loads: List<Kilowatts> {
    if can_carry(machines, hour, running, loads) {
      (shortfall_kw, drawn_w)
        <= (hour.demand_kw - loads.sum(), powers_w(machines, hour, running, loads).sum())
    }
  }
}

pub spec fn has_best_loads(machines: [Machine], hour: Hour, planned: HourPlan) -> Bool {
  no_loads_beat(machines, hour, running_in(planned), planned.shortfall_kw, planned.power_w)
}

// Whether machine m ran in the hour before hour number `at`.
pub spec fn ran_before(machine: Machine, m: Int, planned: [HourPlan], at: Int) -> Bool {
  if at == 0 { machine.is_running } else { planned[at - 1].assignments[m].status is :running }
}

// Whether machine m starts or stops as hour number `at` begins.
pub spec fn switches(machine: Machine, m: Int, planned: [HourPlan], at: Int) -> Bool {
  ran_before(machine, m, planned, at) != ran_before(machine, m, planned, at + 1)
}

pub spec fn minimum_hours(machine: Machine, is_running: Bool) -> Int {
  if is_running { machine.min_run_hours } else { machine.min_rest_hours }
}

// A stop comes at least a minimum run after every earlier switch, and a start at least a minimum
// rest after. That includes the last switch before the plan.
pub spec fn respects_minimum_times(machine: Machine, m: Int, planned: [HourPlan]) -> Bool {
  every at in 0..planned.size {
    if switches(machine, m, planned, at) {
      minimum = minimum_hours(machine, ran_before(machine, m, planned, at))
      machine.hours_in_state + at >= minimum and every earlier in 0..at {
        if switches(machine, m, planned, earlier) { at - earlier >= minimum }
      }
    }
  }
}

pub spec fn never_starts(machine: Machine, m: Int, planned: [HourPlan]) -> Bool {
  every at in 0..planned.size {
    not planned[at].assignments[m].is_starting
      and if planned[at].assignments[m].status is :running { ran_before(machine, m, planned, at) }
  }
}

// Whether machine m is stopped in every hour that's after the minimum run that it began with.
pub spec fn stops_when_it_may(machine: Machine, m: Int, planned: [HourPlan]) -> Bool {
  every at in 0..planned.size {
    if planned[at].assignments[m].status is :running {
      machine.is_running and machine.hours_in_state + at < machine.min_run_hours
    }
  }
}

pub spec fn hours_before(machine: Machine, m: Int, planned: [HourPlan], at: Int) -> Int {
  if at == 0 { machine.hours_in_state } else { planned[at - 1].assignments[m].hours_in_state }
}

// How an assignment follows from the state that its machine was in.
pub spec fn is_lawful_step(
  machine: Machine,
  was_running: Bool,
  hours: Int,
  next: Assignment,
) -> Bool {
  if (next.status is :running) == was_running {
    next.hours_in_state == min(hours + 1, 1_000_001) and not next.is_starting
  } else {
    next.hours_in_state == 1
      and next.is_starting == not was_running
      and hours >= minimum_hours(machine, was_running)
  }
}

// Each hour's count of hours carries on from the one before.
pub spec fn has_lawful_steps(machine: Machine, m: Int, planned: [HourPlan]) -> Bool {
  every at in 0..planned.size {
    0 <= m < planned[at].assignments.size
      and is_lawful_step(
        machine,
        ran_before(machine, m, planned, at),
        hours_before(machine, m, planned, at),
        planned[at].assignments[m],
      )
  }
}

// Whether an hour's figures are true, and each machine that runs or starts in it may. Its loads
// needn't be even or cheap, and its machines on standby aren't looked at.
pub spec fn is_allowed_hour(machines: [Machine], at: Int, hour: Hour, planned: HourPlan) -> Bool {
  planned.assignments.size == machines.size
    and is_balanced(hour, planned)
    and planned.power_w == planned.assignments.sum(each => each.power_w)
    and every m, each in planned.assignments {
      keeps_to_table(machines[m], hour, each)
        and pays_for_its_start(machines[m], each)
        and (if each.status is :running { may_run(machines[m], at) })
        and if each.is_starting { has_time_to_run(machines[m], at) }
    }
}

// Whether the rules allow a plan, whoever made it.
pub spec fn is_allowed(machines: [Machine], hours: [Hour], planned: [HourPlan]) -> Bool {
  planned.size == hours.size
    and (every at, hour in hours { is_allowed_hour(machines, at, hour, planned[at]) })
    and every m, machine in machines {
      respects_minimum_times(machine, m, planned) and every at in 0..planned.size {
        planned[at].assignments[m].is_starting
          == (ran_before(machine, m, planned, at + 1) and not ran_before(machine, m, planned, at))
      }
    }
}

// Plans compare by their shortfall, then their exposure, then their energy plus start costs, and
// then their starts.
pub spec fn cost_of(planned: [HourPlan]) -> (Int, Int, Int, Int) {
  (
    planned.sum(hour => hour.shortfall_kw),
    planned.sum(hour => hour.exposure_kw),
    planned.sum(hour => hour.power_w + hour.assignments.sum(each => each.start_cost_wh)),
    planned.sum(hour => hour.assignments.count(each => each.is_starting)),
  )
}

// Whether a plan owns up to its exposure. In each hour that asks for protection, that has to be
// worked out from the machines that really are running or on standby.
pub spec fn states_its_exposure(machines: [Machine], hours: [Hour], planned: [HourPlan]) -> Bool {
  opaque

  planned.size == hours.size and every at, hour in hours {
    has_true_exposure(hour, planned[at])
      and if hour.protection is not :not_asked {
        every m, machine in machines {
          has_lawful_steps(machine, m, planned)
            and has_true_status(machine, at, hour, planned[at].assignments[m])
            and counts_its_capacity(machine, hour, planned[at].assignments[m])
        }
      }
  }
}

pub spec fn is_best(machines: [Machine], hours: [Hour], planned: [HourPlan]) -> Bool {
  opaque

  every other: List<HourPlan> {
    if is_allowed(machines, hours, other) {
      cost_of(planned).0 <= cost_of(other).0
        and if states_its_exposure(machines, hours, other) { cost_of(planned) <= cost_of(other) }
    }
  }
}

// Between two hours a machine is running or stopped, with some of its minimum time still to go.
pub spec fn states_of(machine: Machine) -> Int {
  max(machine.min_run_hours, 1) + max(machine.min_rest_hours, 1)
}

pub spec fn state_count(machines: [Machine]) -> Int {
  claim result >= 1

  last = machines.last() else return 1
  state_count(machines[..machines.size - 1]) * states_of(last)
}

pub proof fn unexposed_is_protected(hour: Hour, planned: HourPlan) {
  require hour.protection is not :not_asked,
    is_balanced(hour, planned),
    has_true_exposure(hour, planned)
  claim (planned.exposure_kw == 0) == has_its_protection(hour, planned)
}

pub proof fn allowed_keeps_mark(machines: [Machine], hours: [Hour], planned: [HourPlan], m: Int) {
  require is_allowed(machines, hours, planned), 0 <= m < machines.size, machines[m].is_spare_only
  claim never_starts(machines[m], m, planned) and stops_when_it_may(machines[m], m, planned)

  // It runs only inside its first minimum run, and can't have stopped earlier in that.
  prove stops_when_it_may(machines[m], m, planned)
  prove every at in 0..planned.size {
    if machines[m].is_running and machines[m].hours_in_state + at <= machines[m].min_run_hours {
      ran_before(machines[m], m, planned, at)
    }
  }
}

pub proof fn steps_respect_minimum_times(machine: Machine, m: Int, planned: [HourPlan]) {
  require has_lawful_steps(machine, m, planned)
  claim respects_minimum_times(machine, m, planned)

  // The count never reaches back past a switch, so a count that meets the minimum is a real gap.
  prove every at in 0..planned.size {
    hours_before(machine, m, planned, at) <= machine.hours_in_state + at
      and every earlier in 0..at {
        if switches(machine, m, planned, earlier) {
          hours_before(machine, m, planned, at) <= at - earlier
        }
      }
  }
}
