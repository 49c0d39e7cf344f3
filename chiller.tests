import ./src/efficiency { Row }
import ./src/hourly { Status }
import ./src/samples { large, machine_with, mild, one_row, period, points, small }
import ./src/units { Kilowatts, Temperature, Watts }
import ./tests/helpers { statuses }

test "a plan's totals add up its hours" {
  planned = plan([large, Machine { ..small, start_cost_wh: 500 }], mild([900, 300, 1500]))
  expect planned.hours.map(hour => hour.power_w) == [130_000, 60_000, 220_000]
  expect (planned.energy_wh, planned.start_cost_wh) == (410_000, 500)
  expect (planned.shortfall_kwh, planned.protected_hours) == (100, 1)
}

test "maintenance and rest take a machine out of the reserve" {
  serviced = Machine { ..large, min_rest_hours: 3, maintenance: [period(1, 3)] }
  planned = plan([serviced, small], mild([900, 300, 300, 300, 300]))
  expect statuses(planned, 0) == [:running, :in_maintenance, :in_maintenance, :resting, :standby]
  expect planned.hours.map(hour => hour.is_protected) == [false, false, false, false, true]
}

// Machine 0 is the most efficient, but the peak needs all eight from hour 11. So it has to stop by
// hour 3 to have rested by then, though it could run until its maintenance in hour 9.
test "a machine stops well before its maintenance, so as to have rested by the peak" {
  machines = List.filled_by(8, m => Machine {
    ..machine_with([(600, 108_000 + 3000 * m), (2000, 300_000 + 10_000 * m)]),
    min_run_hours: 8,
    min_rest_hours: 8,
    start_cost_wh: 20_000,
    maintenance: if m == 0 { [period(9, 11)] } else { [] },
    is_running: m < 2,
  })

  morning = mild([3200, 3400, 4000, 4800, 6000, 7400, 8800, 10_200, 11_600, 12_800, 13_600, 14_200])
  expect plan(machines, morning + mild([14_400]) + morning[1..].reversed()).shortfall_kwh == 0
}

test "weather beyond every table is a declared shortfall" {
  planned = plan([large, small], [Hour { demand_kw: 700, outdoor: each(-1, 401) }])
  expect planned.shortfall_kwh == 700 and planned.energy_wh == 0
  expect statuses(planned, 0) == [:outside_table]
}

test "a demand below every table is a shortfall, unless a machine can idle" {
  expect plan([large, small], mild([99])).shortfall_kwh == 99

  idler = Machine { ..machine_with([(0, 5000), (400, 85_000)]), min_run_hours: 3 }
  planned = plan([idler], mild([99, 0, 0, 0]))
  expect planned.shortfall_kwh == 0
  expect planned.hours.map(hour => hour.power_w) == [24_800, 5000, 5000, 0]
}

test "a start in the last hour isn't refused for a run that outlasts the plan" {
  planned = plan([Machine { ..small, min_run_hours: 1_000_000 }], mild([0, 300]))
  expect statuses(planned, 0) == [:standby, :running]
}

test "a plan can carry on from a machine that has been as it is for the longest time" {
  is_running = each(false, true)
  var machine = Machine {
    ..small,
    min_run_hours: 1_000_000,
    min_rest_hours: 1_000_000,
    is_running,
    hours_in_state: 1_000_000,
  }

  for _ in 0..3 {
    last = plan([machine], mild([if is_running { 300 } else { 0 }])).hours[0].assignments[0]
    expect last.status == if is_running { Status.running } else { Status.standby }
    machine.hours_in_state = last.hours_in_state
  }

  // It's still free to stop or start.
  switched = plan([machine], mild([if is_running { 0 } else { 300 }]))
  expect statuses(switched, 0) == [if is_running { Status.resting } else { Status.running }]
}

test "there may be no hours, or no machines" {
  expect plan([large], []).hours.is_empty()
  expect plan([], mild([5, 0])).hours.map(hour => hour.shortfall_kw) == [5, 0]
}

test "a bad request gets no plan" {
  expect plan(List.filled(9, small), mild([500])) fails :too_many_machines
  expect plan([Machine { ..small, rows: [] }], mild([500])) fails :bad_machine(_)
}

// Returns a machine that has one row, at 25 degrees, and has just begun its minimum run.
fn started_with(pairs: [(Kilowatts, Watts)]) -> Machine {
  Machine {
    ..machine_with(pairs),
    rows: one_row(pairs),
    min_run_hours: 2,
    is_running: true,
    hours_in_state: 0,
  }
}

// Plans one hour at 25 degrees.
fn loads_and_power(machines: [Machine], demand_kw: Kilowatts) -> (List<Kilowatts>, Int) {
  hour = plan(machines, [Hour { demand_kw, outdoor: 250 }]).hours[0]
  (hour.assignments.map(each => each.load_kw), hour.power_w)
}

const big = started_with([(500, 88_000), (1000, 142_000), (1500, 213_000), (2000, 312_000)])
const little = started_with([(150, 30_000), (500, 72_000), (800, 132_000)])

test "twins share evenly, wherever another machine is listed" {
  expect loads_and_power([little, big, big], 3000) == ([500, 1250, 1250], 427_000)
  expect loads_and_power([big, little, big], 3000) == ([1250, 500, 1250], 427_000)
  expect loads_and_power([big, big, little], 3000) == ([1250, 1250, 500], 427_000)
}

test "an odd kilowatt goes to either twin" {
  (loads, power_w) = loads_and_power([little, big, big], 3001)
  expect (loads[0], loads[1..].sorted(), power_w) == (500, [1250, 1251], 427_142)
}

test "three of a kind share evenly beside two of another" {
  expect loads_and_power([little, little, big, big, big], 4900)
    == ([500, 500, 1300, 1300, 1300], 697_800)
}

test "unlike machines share as evenly as their tables allow" {
  machines = [100, 1000, 600].map(kw => started_with([(0, 0), (kw, 100 * kw)]))
  expect loads_and_power(machines, 1500) == ([100, 800, 600], 150_000)
}

test "twins share unevenly when that saves power" {
  humped = started_with([(0, 0), (100, 30_000), (500, 40_000)])
  (loads, power_w) = loads_and_power([humped, humped], 500)
  expect (loads.sorted(), power_w) == ([0, 500], 40_000)
}

test "one watt that rounding saves outweighs an even share" {
  twin = started_with([(0, 0), (300, 1000)])
  (loads, power_w) = loads_and_power([twin, twin], 302)
  expect (loads.sorted(), power_w) == ([150, 152], 1007)
}

// Plans one hour for a machine that has a row at 20 degrees and another at 30.
fn power_between(
  cool: [(Kilowatts, Watts)],
  hot: [(Kilowatts, Watts)],
  demand_kw: Kilowatts,
  outdoor: Temperature,
) -> Int {
  rows: List<Row> = [
    Row { outdoor: 200, points: points(cool) },
    Row { outdoor: 300, points: points(hot) },
  ]
  plan([Machine { ..small, rows }], [Hour { demand_kw, outdoor }]).energy_wh
}

test "a row's own power is rounded up before the rows are blended" {
  // The cool row gives 33,333.3 W. Blending that unrounded would give exactly 33,600.
  cool: List<(Kilowatts, Watts)> = [(100, 20_000), (400, 60_000)]
  expect power_between(cool, [(100, 24_000), (200, 36_000), (400, 70_000)], 200, 210) == 33_601
}

test "rows are blended and rounded at their listed loads, before a load between is read" {
  // The blends of 0.1 and 10.1 W become 1 and 11. Blending at 5 kW itself would give 1.
  expect power_between([(0, 0), (100, 10)], [(0, 1), (100, 11)], 5, 210) == 2
}

// On the settled prices, starting the last machine in hour 0 ties with the best choice, and wins.
test "a narrow search doesn't lose the best plan to a tie in the tighter bounds" {
  machines: List<Machine> = [
    Machine { ..machine_with([(0, 40), (1, 70)]), min_run_hours: 4, start_cost_wh: 10 },
    Machine {
      ..machine_with([(1, 10), (7, 90)]),
      min_run_hours: 4,
      min_rest_hours: 4,
      maintenance: [period(0, 2), period(3, 6)],
      is_running: true,
    },
    Machine {
      ..machine_with([(1, 50), (4, 100)]),
      min_rest_hours: 3,
      start_cost_wh: 10,
      maintenance: [period(1, 3)],
    },
  ]

  planned = plan(machines, mild([5, 8, 7, 9, 8, 8]), 1)
  expect planned.is_optimal and planned.shortfall_kwh == 27
  expect planned.energy_wh + planned.start_cost_wh == 740
}
