import ./hourly { Hour }
import ./lineups { price_lineups }
import ./samples { machine_with, period }

const slow = Machine { ..machine_with([(100, 20_000)]), min_run_hours: 3, min_rest_hours: 4 }

// The plan has six hours, and the machine has one hour of maintenance.
fn outage_at(at: Size, is_running: Bool, serviced: Int) -> Outage {
  machines = [Machine { ..slow, maintenance: [period(serviced, serviced + 1)] }]
  hour = Hour { demand_kw: 100, outdoor: 200 }
  prices = List.filled_by(6, number => price_lineups(machines, number, hour))
  find_outage(machines, prices, 0, at, is_running)
}

test "the longer a machine runs before its maintenance, the later it's back" {
  expect outage_at(0, true, 4) == Outage {}
  expect outage_at(0, true, 3) == Outage { from: 3, until: 4 }
  expect outage_at(2, true, 3) == Outage { from: 1, until: 4 }
  expect outage_at(3, true, 3) == Outage { from: 0, until: 3 }
}

test "a stopped machine is out once it's too late for a run" {
  expect outage_at(0, false, 3) == Outage {}
  expect outage_at(1, false, 3) == Outage { until: 2 }
}

test "a machine that can't start because of a later hour's weather may still be on standby" {
  prices =
    List.filled_by(3, at => price_lineups([slow], at, Hour { demand_kw: 100, outdoor: 250 * at }))
  expect find_outage([slow], prices, 0, 0, false) == Outage { until: 2, may_be_on_standby: true }
  expect find_outage([slow], prices, 0, 0, true) == Outage { from: 2, until: 3 }
}

test "maintenance after the plan's end only keeps a machine from starting" {
  expect outage_at(3, false, 6) == Outage {}
  expect outage_at(4, false, 6) == Outage { until: 2 }
  expect outage_at(4, true, 6) == Outage {}
}
