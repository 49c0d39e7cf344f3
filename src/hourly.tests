import ./efficiency { Row }
import ./samples { lag, lead, period, points }

fn first_hour(
  machines: [Machine],
  running: [Bool],
  demand_kw: Kilowatts,
  protection: Protection = :not_asked,
) -> HourPlan {
  before = machines.map(machine => machine.first_state())
  plan_hour(machines, before, running, 0, Hour { demand_kw, outdoor: 200, protection })
}

test "an hour is itemized by machine" {
  machines = [Machine { ..lead, is_running: true }, Machine { ..lag, start_cost_wh: 700 }, lag]
  planned = first_hour(machines, [true, true, false], 1150)
  expect planned.assignments.map(a => (a.status, a.load_kw, a.power_w, a.available_kw))
    == [(:running, 1000, 150_000, 1000), (:running, 150, 30_000, 600), (:standby, 0, 0, 600)]
  expect planned.assignments.map(a => (a.is_starting, a.start_cost_wh, a.hours_in_state))
    == [(false, 0, 101), (true, 700, 1), (false, 0, 101)]
  expect (planned.cooling_kw, planned.shortfall_kw, planned.power_w) == (1150, 0, 180_000)
  expect (planned.running_kw, planned.available_kw, planned.reserve_kw) == (1600, 2200, 50)
}

test "protection ends at the first kilowatt that the largest loss would leave uncovered" {
  running = [true, true, false]
  expect first_hour([lead, lag, lag], running, 1200).is_protected
  planned = first_hour([lead, lag, lag], running, 1201)
  expect not planned.is_protected and planned.reserve_kw == -1 and planned.shortfall_kw == 0
}

test "one machine can't protect itself, but a twin can" {
  expect not first_hour([lead], [true], 200).is_protected
  expect first_hour([lead, lead], [true, false], 1000).is_protected
}

test "an hour with a shortfall isn't protected, whatever is on standby" {
  planned = first_hour([lead, lead], [false, false], 50)
  expect planned.shortfall_kw == 50 and planned.reserve_kw == 950 and not planned.is_protected
}

test "a machine that couldn't be started isn't on standby" {
  for (other, status) in [
    (Machine { ..lead, maintenance: [period(0, 1)] }, Status.in_maintenance),
    (Machine { ..lead, rows: lead.rows[..1] }, Status.outside_table),
    (Machine { ..lead, min_rest_hours: 3, hours_in_state: 2 }, Status.resting),
    (Machine { ..lead, min_rest_hours: 1, is_running: true }, Status.resting),
    (Machine { ..lead, min_run_hours: 3, maintenance: [period(2, 4)] }, Status.maintenance_due),
  ] {
    planned = first_hour([lead, other], [true, false], 500)
    expect planned.assignments[1].status == status and planned.available_kw == 1000
    expect not planned.is_protected
  }
}

test "a machine is on standby as soon as it has rested" {
  rested = Machine { ..lead, min_rest_hours: 3, hours_in_state: 3 }
  expect first_hour([lead, rested], [true, false], 500).is_protected
}

test "a machine on standby counts for its capacity in the hour's weather" {
  hot = Row { outdoor: 400, points: points([(200, 40_000), (700, 160_000)]) }
  derated = Machine { ..lead, rows: [lead.rows[0], hot] }
  expect first_hour([lead, derated], [true, false], 800).reserve_kw == -100
}

test "exposure is how far the reserve that was asked for is below zero" {
  (protection, exposure_kw) =
    each((Protection.not_asked, 0), (Protection.standby, 100), (Protection.running, 700))
  planned = first_hour([lead, lag, lag], [true, true, false], 1300, protection)
  expect (planned.reserve_kw, planned.running_reserve_kw) == (-100, -700)
  expect planned.exposure_kw == exposure_kw
}

test "a shortfall is exposure, whatever is on standby" {
  expect first_hour([lead, lead], [false, false], 50, :standby).exposure_kw == 50
  expect first_hour([lead, lead], [false, false], 50).exposure_kw == 0
}

test "the plant gap counts every machine that's neither in maintenance nor outside its table" {
  for (other, plant_gap_kw) in [
    (Machine { ..lead, maintenance: [period(0, 1)] }, 200),
    (Machine { ..lead, rows: lead.rows[..1] }, 200),
    (Machine { ..lead, min_rest_hours: 3, hours_in_state: 2 }, 0),
    (Machine { ..lead, min_run_hours: 3, maintenance: [period(2, 4)] }, 0),
  ] {
    (machines, running) = ([lead, lag, other], [true, false, false])
    expect first_hour(machines, running, 800, :standby).plant_gap_kw == plant_gap_kw
    expect first_hour(machines, running, 800, :running).plant_gap_kw == plant_gap_kw
    expect first_hour(machines, running, 800).plant_gap_kw == 0
  }
}
