// Turns one hour's lineup into its part of the plan: loads, power, reserves and exposure.

part proofs/hourly

import ./efficiency { Curve, curve_at }
import ./evening { evening_costs_power }
import ./lineups { max_machines }
import ./machine { Machine, State }
import ./protection { Protection, plant_gap, reserve_of }
import ./rules
import ./sharing { share }
import ./splits { total_capacity_kw }
import ./table_rules
import ./units { HoursInState, Kilowatts, Temperature, WattHours, Watts }

// One hour of the forecast, and the protection that it asks for.
pub data Hour { demand_kw: Kilowatts, outdoor: Temperature, protection: Protection = :not_asked }

// What a machine does in an hour. One that's stopped has the first status that applies.
pub type Status =
  | running
  | in_maintenance
  // Its table has no data for the weather.
  | outside_table
  // It hasn't finished its minimum rest.
  | resting
  // A minimum run wouldn't end before its maintenance.
  | maintenance_due
  // It could be started if another machine were lost.
  | standby

// One machine's part in one hour.
pub data Assignment {
  status: Status,
  is_starting: Bool,
  // How long it has been running, or stopped, by the end of this hour, up to `max_hours_in_state`.
  hours_in_state: HoursInState,
  load_kw: Kilowatts,
  power_w: Watts,
  // Its start cost if it's starting, and otherwise 0.
  start_cost_wh: WattHours,
  // Its capacity in this weather if it's running or on standby, and otherwise 0.
  available_kw: Kilowatts,
}

pub data HourPlan {
  // One for each machine, in the order that they were given.
  assignments: List<Assignment>,
  cooling_kw: Kilowatts,
  // The demand that isn't met.
  shortfall_kw: Kilowatts,
  power_w: Int,
  // The capacity of the machines that are running.
  running_kw: Int,
  // The capacity of the machines that are running or on standby.
  available_kw: Int,
  // What's available beyond the demand once the largest machine is lost. It may be negative.
  reserve_kw: Int,
  // Whether the demand is met, and the reserve isn't negative, whatever the hour asked for.
  is_protected: Bool,
  // The reserve of the running machines alone. It may be negative.
  running_reserve_kw: Int,
  // How far the reserve that the hour asked for is below zero, or its shortfall if that's larger.
  // It's 0 if the hour asked for nothing.
  exposure_kw: Kilowatts,
  // How far the reserve would be below zero even with every machine that's neither in maintenance
  // nor outside its table. No lineup can help with that. It's 0 if the hour asked for nothing.
  plant_gap_kw: Kilowatts,
}

pub fn Assignment.state(self) -> State {
  State { is_running: @status is :running, hours: @hours_in_state }
}

// Whether a machine may run, or rest, in hour number `at`, given the state that it's in.
pub spec fn may_become(machine: Machine, before: State, is_running: Bool, at: Int) -> Bool {
  before.hours <= machine.hours_in_state + at
    and at < 1 << 48
    and if is_running != before.is_running {
      before.hours >= rules.minimum_hours(machine, before.is_running)
        and if is_running { rules.has_time_to_run(machine, at) }
    }
}

// Plans hour number `at`. `before` has each machine's state as it begins, and `running` says
// whether each runs in it.
pub fn plan_hour(
  machines: [Machine],
  before: [State],
  running: [Bool],
  at: Size,
  hour: Hour,
) -> HourPlan {
  require before.size == machines.size, running.size == machines.size
  proved require rules.are_well_formed(machines), rules.can_run(machines, at, hour, running)
  proved require every m, machine in machines { may_become(machine, before[m], running[m], at) }
  claim never panics
  claim terminates
  claim rules.running_in(result) == running
  claim rules.is_lawful_hour(machines, at, hour, result)
  claim rules.is_evenly_loaded(machines, hour, result.assignments)
  claim rules.has_best_loads(machines, hour, result)
  claim every m, machine in machines {
    rules.is_lawful_step(machine, before[m].is_running, before[m].hours, result.assignments[m])
  }

  curves = List.filled_by(machines.size, m => working_curve(machines[m], running[m], at, hour))
  prove every m in 0..machines.size {
    is_working_curve(machines[m], running[m], at, hour, curves[m])
  }

  proof splits.lowest_loads_fit(machines, at, hour, running, curves)
  loads = share(curves, hour.demand_kw)

  var assignments = List<Assignment>()
  for m, machine in machines {
    invariant assignments.size == m
    invariant rules.running_capacity_kw(assignments) == total_capacity_kw(curves[..m])
    invariant every done in 0..m {
      rules.is_lawful_assignment(machines[done], at, hour, assignments[done])
    }

    assignments.push(assign(machine, before[m], running[m], at, hour, curves[m], loads[m]))
  }

  proof even_by_the_tables(machines, hour, curves, loads, assignments)
  proof best_by_the_tables(machines, hour, running, curves, loads, assignments)
  planned = add_up(assignments, hour, plant_gap(machines, at, hour))
  planned
}

spec fn can_work(machine: Machine, at: Int, hour: Hour) -> Bool {
  rules.may_run(machine, at) and table_rules.covers_weather(machine.rows, hour.outdoor)
}

spec fn is_working_curve(
  machine: Machine,
  is_running: Bool,
  at: Int,
  hour: Hour,
  curve: Curve,
) -> Bool {
  if is_running {
    curve.matches(machine.rows, hour.outdoor) and rules.may_run(machine, at)
  } else {
    curve == Curve.stopped()
  }
}

fn working_curve(machine: Machine, is_running: Bool, at: Size, hour: Hour) -> Curve {
  proved require rules.is_well_formed(machine), if is_running { can_work(machine, at, hour) }
  claim never panics
  claim is_working_curve(machine, is_running, at, hour, result)

  if not is_running { return Curve.stopped() }
  if machine.is_in_maintenance(at) { panic("a lineup has a machine that's in maintenance") }
  if machine.is_set_aside(at) { panic("a lineup has a machine that's spare only") }
  curve_at(machine.rows, hour.outdoor) else panic("a lineup has a machine with no data")
}

fn assign(
  machine: Machine,
  before: State,
  is_running: Bool,
  at: Size,
  hour: Hour,
  curve: Curve,
  load_kw: Kilowatts,
) -> Assignment {
  proved require rules.is_well_formed(machine), curve.covers(load_kw)
  proved require is_working_curve(machine, is_running, at, hour, curve)
  proved require may_become(machine, before, is_running, at)
  claim never panics
  claim result.load_kw == load_kw and (result.status is :running) == is_running
  claim if is_running { result.available_kw == curve.capacity_kw() }
  claim rules.is_lawful_assignment(machine, at, hour, result)
  claim rules.is_lawful_step(machine, before.is_running, before.hours, result)

  if is_running != before.is_running and machine.hours_held(before) > 0 {
    panic("a lineup starts or stops a machine too soon")
  }

  after = before.after_hour(is_running)
  is_starting = is_running and not before.is_running
  if is_starting and not machine.has_time_to_run(at) {
    panic("a lineup starts a machine too near its maintenance")
  }

  (status, available_kw) = if is_running {
    (Status.running, curve.capacity_kw())
  } else {
    readiness(machine, after.hours - 1, at, hour)
  }

  Assignment {
    status,
    is_starting,
    hours_in_state: after.hours,
    load_kw,
    power_w: curve.power_at(load_kw),
    start_cost_wh: if is_starting { machine.start_cost_wh } else { 0 },
    available_kw,
  }
}

// Returns the status of a stopped machine, and the capacity that it could offer. The loss that it
// covers may come as the hour begins, so only rest before the hour counts.
fn readiness(machine: Machine, hours_rested: Int, at: Size, hour: Hour) -> (Status, Kilowatts) {
  proved require rules.is_well_formed(machine)

  if machine.is_in_maintenance(at) { return (:in_maintenance, 0) }
  curve = curve_at(machine.rows, hour.outdoor) else return (:outside_table, 0)
  if hours_rested < machine.min_rest_hours { return (:resting, 0) }
  if not machine.has_time_to_run(at) { return (:maintenance_due, 0) }
  (:standby, curve.capacity_kw())
}

fn add_up(take assignments: List<Assignment>, hour: Hour, plant_gap_kw: Kilowatts) -> HourPlan {
  proved require assignments.size <= max_machines,
    assignments.sum(each => each.load_kw) <= hour.demand_kw
  claim never panics
  claim result.assignments == old assignments and result.plant_gap_kw == plant_gap_kw
  claim rules.is_balanced(hour, result) and rules.is_itemized(result)
  claim rules.has_true_reserve(hour, result)
  claim result.is_protected == (result.shortfall_kw == 0 and rules.survives_any_loss(hour, result))
  claim rules.has_true_running_reserve(hour, result) and rules.has_true_exposure(hour, result)

  cooling_kw = assignments.sum(each => each.load_kw)
  shortfall_kw = hour.demand_kw - cooling_kw
  available = assignments.map(each => each.available_kw)
  running: List<Kilowatts> =
    assignments.map(each => if each.status is :running { each.available_kw } else { 0 })
  reserve_kw = reserve_of(available, hour.demand_kw)
  running_reserve_kw = reserve_of(running, hour.demand_kw)

  HourPlan {
    cooling_kw,
    shortfall_kw,
    power_w: assignments.sum(each => each.power_w),
    running_kw: running.sum(),
    available_kw: available.sum(),
    reserve_kw,
    is_protected: shortfall_kw == 0 and reserve_kw >= 0,
    running_reserve_kw,
    exposure_kw: match hour.protection {
      :not_asked => 0
      :standby => max(-reserve_kw, shortfall_kw)
      :running => max(-running_reserve_kw, shortfall_kw)
    },
    plant_gap_kw,
    assignments,
  }
}
