// The rules in NOTES.md, as statements about a request and its plan. Only claims use them, and they
// call none of the planner's code, so that one slip can't change both.

import ./efficiency { has_data }
import ./hourly { Assignment, Hour, HourPlan }
import ./machine { Machine }

pub spec fn is_balanced(hour: Hour, planned: HourPlan) -> Bool {
  planned.cooling_kw == planned.assignments.sum(each => each.load_kw)
    and planned.cooling_kw + planned.shortfall_kw == hour.demand_kw
}

pub spec fn keeps_to_table(machine: Machine, hour: Hour, assignment: Assignment) -> Bool {
  if assignment.status is :running {
    has_data(machine.rows, hour.outdoor, assignment.load_kw)
      and assignment.load_kw <= assignment.available_kw
  } else {
    assignment.load_kw == 0 and assignment.power_w == 0
  }
}

pub spec fn keeps_out_of_maintenance(machine: Machine, at: Int, assignment: Assignment) -> Bool {
  every period in machine.maintenance {
    if period.from_hour <= at < period.until_hour {
      assignment.status is :in_maintenance and assignment.available_kw == 0
    }
  }
}

// Any capacity that's counted is in the table, and belongs to a machine that's running or that had
// finished its rest before the hour began.
pub spec fn is_really_available(machine: Machine, hour: Hour, assignment: Assignment) -> Bool {
  assignment.available_kw == 0
    or (has_data(machine.rows, hour.outdoor, assignment.available_kw)
      and (assignment.status is :running or assignment.hours_in_state > machine.min_rest_hours))
}

pub spec fn survives_any_loss(hour: Hour, planned: HourPlan) -> Bool {
  every lost in planned.assignments {
    planned.assignments.sum(each => each.available_kw) - lost.available_kw >= hour.demand_kw
  }
}

pub spec fn is_lawful_assignment(
  machine: Machine,
  at: Int,
  hour: Hour,
  assignment: Assignment,
) -> Bool {
  keeps_to_table(machine, hour, assignment)
    and keeps_out_of_maintenance(machine, at, assignment)
    and is_really_available(machine, hour, assignment)
}

// All the rules that concern one hour alone.
pub spec fn is_lawful_hour(machines: [Machine], at: Int, hour: Hour, planned: HourPlan) -> Bool {
  planned.assignments.size == machines.size
    and (every m, machine in machines {
      is_lawful_assignment(machine, at, hour, planned.assignments[m])
    })
    and is_balanced(hour, planned)
    and planned.is_protected == (planned.shortfall_kw == 0 and survives_any_loss(hour, planned))
}
