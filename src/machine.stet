// Describes a chiller, and says when it may start and stop. Hours are numbered from the plan's
// first, which is 0.

import ./efficiency { Row, loads_rise }
import ./rules
import ./units { Hours, HoursInState, WattHours, max_hours_in_state }

// The hours from `from_hour` up to, but not including, `until_hour`. It may reach outside the plan.
pub data Period { from_hour: Int, until_hour: Int }

pub data Machine {
  // The efficiency table, in order of rising temperature.
  rows: List<Row>,
  min_run_hours: Hours,
  min_rest_hours: Hours,
  // What a start costs in energy and wear, as the energy that it would have to save.
  start_cost_wh: WattHours,
  // These may overlap, and be in any order.
  maintenance: List<Period>,
  // Whether it's running as the plan begins.
  is_running: Bool,
  // How long it has been running, or stopped, as the plan begins.
  hours_in_state: HoursInState,
  // Whether it's kept for emergencies. The plan never starts it, and stops it as soon as its
  // minimum run allows. It still counts in the reserve when it's on standby.
  is_spare_only: Bool = false,
}

// A mistake in a machine's description. The number is the position of the row or the period.
pub type Flaw =
  | empty_table
  | row_out_of_order(Size)
  | empty_row(Size)
  | loads_out_of_order(Size)
  | backward_period(Size)

pub fn Machine.find_flaw(self) -> Flaw? {
  claim (result is none) == rules.is_well_formed(self)
  claim if result is some(flaw) { rules.has_flaw(self, flaw) }

  if @rows.is_empty() { return :empty_table }

  for at, row in @rows {
    if at > 0 and row.outdoor <= @rows[at - 1].outdoor { return :row_out_of_order(at) }
    if row.points.is_empty() { return :empty_row(at) }
    if not loads_rise(row.points) { return :loads_out_of_order(at) }
  }

  // Taking such a period as empty would run a machine that someone meant to work on.
  :backward_period(try @maintenance.find_where(period => period.until_hour < period.from_hour))
}

pub fn Machine.is_in_maintenance(self, hour: Int) -> Bool {
  claim result == rules.is_in_maintenance(self, hour)

  @maintenance.any(period => period.from_hour <= hour < period.until_hour)
}

// Whether a run that began in this hour could reach its minimum before any maintenance, even
// maintenance that comes after the plan's last hour.
pub fn Machine.has_time_to_run(self, hour: Size) -> Bool {
  claim result == rules.has_time_to_run(self, hour)

  end = hour + max(@min_run_hours, 1)
  prove every period in @maintenance {
    first = max(period.from_hour, hour)
    if first < period.until_hour { rules.is_in_maintenance(self, first) }
  }

  not @maintenance.any(period => max(period.from_hour, hour) < min(period.until_hour, end))
}

// Whether a machine is running between two hours, and for how long it has been so.
pub data State { is_running: Bool, hours: HoursInState }

pub fn Machine.first_state(self) -> State {
  State { is_running: @is_running, hours: @hours_in_state }
}

// Returns the state after one more hour, of running or of rest.
pub fn State.after_hour(self, is_running: Bool) -> State {
  hours = if is_running == @is_running { min(@hours + 1, max_hours_in_state) } else { 1 }
  State { is_running, hours }
}

// Returns how many more hours the machine has to stay as it is.
pub fn Machine.hours_held(self, state: State) -> Hours {
  minimum = if state.is_running { @min_run_hours } else { @min_rest_hours }
  max(minimum - state.hours, 0)
}

// Returns how many hours it has to stay as it is when the plan begins.
pub fn Machine.first_hold(self) -> Hours { @hours_held(@first_state()) }

// Whether its mark keeps it from running in this hour. A minimum run that has begun is finished
// first.
pub fn Machine.is_set_aside(self, hour: Size) -> Bool {
  claim result == rules.is_set_aside(self, hour)

  @is_spare_only and not (@is_running and hour < @first_hold())
}
