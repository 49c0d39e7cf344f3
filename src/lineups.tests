import ./samples { Demand, Sketches, lag, lead, least_power_by_trial, machine_with, period }

fn prices(machines: [Machine], demand_kw: Kilowatts) -> List<Cost?> {
  price_lineups(machines, 3, Hour { demand_kw, outdoor: 200 })
}

test "each lineup has its shortfall and its least power" {
  expect prices([lead, lag], 800) == [
    Cost { shortfall_kwh: 800 },
    Cost { energy_wh: 120_000 },
    Cost { shortfall_kwh: 200, energy_wh: 120_000 },
    Cost { energy_wh: 125_000 },
  ]
}

test "a lineup can't run below its lowest loads" {
  expect prices([lead, lag], 300)[3] == Cost { energy_wh: 50_000 }
  expect prices([lead, lag], 299)[3] is none
}

test "a lineup can't have a machine that's in maintenance or outside its table" {
  out = each(Machine { ..lag, maintenance: [period(3, 4)] }, Machine { ..lag, rows: lag.rows[1..] })
  expect prices([lead, out], 800).map(cost => cost is none) == [false, false, true, true]
}

test "any shortfall costs more than any energy" {
  expect Cost { energy_wh: Int.max_value() } < Cost { shortfall_kwh: 1 }
  expect Cost { starts: 99 } < Cost { energy_wh: 1 }
}

test "every price is the best of all splits" (sketches: Sketches, demand_kw: Demand) {
  curves = sketches.map(sketch => sketch.curve())
  machines = curves.map(curve => machine_with(curve.points.map(p => (p.load_kw, p.power_w))))
  for lineup, cost in prices(machines, demand_kw) {
    var running = List<Curve>()
    for m, curve in curves {
      if includes(lineup, m) { running.push(curve) }
    }

    cooling_kw = min(demand_kw, running.sum(curve => curve.capacity_kw()))
    expect cost == least_power_by_trial(running, cooling_kw)
      .map(energy_wh => Cost { shortfall_kwh: demand_kw - cooling_kw, energy_wh })
  }
}
