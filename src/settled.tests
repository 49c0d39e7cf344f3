import ./samples { machine_with, mild, period }
import ./terms { price_hours }

const slow = Machine { ..machine_with([(100, 20_000)]), min_run_hours: 3, min_rest_hours: 2 }

fn fates_for(machine: Machine, demands: [Kilowatts]) -> List<Fate> {
  fates_of([machine], price_hours([machine], mild(demands)), 0)
}

test "a machine is unavailable between periods that leave no time for a run" {
  serviced = Machine { ..slow, is_running: true, maintenance: [period(1, 2), period(4, 5)] }
  expect fates_for(serviced, List.filled(6, 100))
    == [:open, :unavailable, :unavailable, :unavailable, :unavailable, :open]
}

test "a machine that a low demand keeps stopped may still be on standby" {
  expect fates_for(slow, [100, 0, 100, 0, 100]) == [:stopped, :stopped, :stopped, :stopped, :open]
}

test "a machine that has to stop rests for at least as long as if it had stopped at once" {
  expect fates_for(Machine { ..slow, is_running: true, min_rest_hours: 3 }, [100, 0, 100, 100])
    == [:open, :unavailable, :unavailable, :open]
}

test "the prices take on the exposure that an unavailable machine leaves" {
  settled = gather([:open, :unavailable])
  gaps: Gaps = [9, 7, 5, 2]
  expect settled.prices(List.filled(4, Cost { exposure_kwh: 2 }), gaps)
    == [Cost { exposure_kwh: 7 }, Cost { exposure_kwh: 7 }, none, none]
  expect settled.gaps(gaps) == [9, 7, 9, 7]
}

test "a machine that's finishing its run is in every lineup's price" {
  started = Machine { ..slow, is_running: true, hours_in_state: 1 }
  expect fates_for(started, [100, 100, 100]) == [:running, :running, :open]

  prices: List<Cost?> = List.filled_by(4, energy_wh => Cost { energy_wh })
  expect gather([:running, :open]).prices(prices, [])
    == [prices[1], prices[1], prices[3], prices[3]]
}
