// Lemmas on taking splits apart, and putting them together.

part of splits

pub proof fn some_split_draws(curves: [Curve], loads: [Kilowatts]) {
  require curves.size <= max_machines, are_covered(curves, loads)
  claim can_draw(curves, loads.sum(), total_power_w(curves, loads))
}

pub proof fn nothing_draws_nothing() {
  claim is_least_power([], 0, 0)

  some_split_draws([], [])
}

pub proof fn one_can_draw(curve: Curve, kw: Kilowatts) {
  require curve.covers(kw)
  claim can_draw([curve], kw, curve.power_at(kw))

  some_split_draws([curve], [kw])
}

pub proof fn total_is_covered(curves: [Curve], loads: [Kilowatts]) {
  require are_covered(curves, loads)
  claim total_min_kw(curves) <= loads.sum() <= total_capacity_kw(curves)
}

pub proof fn power_is_bounded(curves: [Curve], total_kw: Int, power_w: Int) {
  require can_draw(curves, total_kw, power_w)
  claim 0 <= power_w <= curves.size * 1_000_000_000

  prove every loads: List<Kilowatts> {
    if are_covered(curves, loads) {
      0 <= total_power_w(curves, loads) <= curves.size * 1_000_000_000
    }
  } by {
    prove every at, each in powers_w(curves, loads) { each == curves[at].power_at(loads[at]) }
  }
}

pub proof fn parts_add_up(a: [Curve], b: [Curve], loads: [Kilowatts]) {
  require are_covered(a + b, loads)
  claim are_covered(a, loads[..a.size]) and are_covered(b, loads[a.size..])
  claim loads.sum() == loads[..a.size].sum() + loads[a.size..].sum()
  claim total_power_w(a + b, loads)
    == total_power_w(a, loads[..a.size]) + total_power_w(b, loads[a.size..])

  prove powers_w(a + b, loads) == powers_w(a, loads[..a.size]) + powers_w(b, loads[a.size..])
}

pub proof fn giving_one_more(curves: [Curve], loads: [Kilowatts], at: Int, kw: Kilowatts) {
  require loads.size == curves.size, 0 <= at < curves.size
  claim total_power_w(curves[at..], loads.with_item_at(at, kw)[at..])
    == row_power_w(curves[at].points, kw) + total_power_w(curves[at + 1..], loads[at + 1..])

  prove powers_w(curves[at..], loads.with_item_at(at, kw)[at..])
    == [row_power_w(curves[at].points, kw)] + powers_w(curves[at + 1..], loads[at + 1..])
}

pub proof fn both_can_draw(a: [Curve], a_kw: Int, a_w: Int, b: [Curve], b_kw: Int, b_w: Int) {
  require a.size + b.size <= max_machines, can_draw(a, a_kw, a_w), can_draw(b, b_kw, b_w)
  claim can_draw(a + b, a_kw + b_kw, a_w + b_w)

  prove every first: List<Kilowatts> {
    every second: List<Kilowatts> {
      if are_covered(a, first) and are_covered(b, second) {
        can_draw(
          a + b,
          first.sum() + second.sum(),
          total_power_w(a, first) + total_power_w(b, second),
        )
      }
    }
  } by {
    parts_add_up(a, b, first + second)
  }
}

pub proof fn same_by_the_tables(
  machines: [Machine],
  hour: Hour,
  running: [Bool],
  curves: [Curve],
  loads: [Kilowatts],
) {
  require are_curves_of(machines, hour, running, curves)
  claim can_carry(machines, hour, running, loads)
    == (are_covered(curves, loads) and loads.sum() <= hour.demand_kw)
  claim if are_covered(curves, loads) {
    rules.powers_w(machines, hour, running, loads) == powers_w(curves, loads)
  }
}

pub proof fn best_by_the_tables(
  machines: [Machine],
  hour: Hour,
  running: [Bool],
  curves: [Curve],
  power_w: Int,
) {
  spec cooling_kw = min(hour.demand_kw, total_capacity_kw(curves))

  require machines.size <= max_machines, are_curves_of(machines, hour, running, curves)
  require must_draw(curves, cooling_kw, power_w)

  claim no_loads_beat(machines, hour, running, hour.demand_kw - cooling_kw, power_w)

  prove every loads: List<Kilowatts> {
    if can_carry(machines, hour, running, loads) {
      loads.sum() <= cooling_kw
        and if loads.sum() == cooling_kw {
          power_w <= rules.powers_w(machines, hour, running, loads).sum()
        }
    }
  } by {
    same_by_the_tables(machines, hour, running, curves, loads)
  }
}

pub proof fn lowest_loads_fit(
  machines: [Machine],
  at: Int,
  hour: Hour,
  running: [Bool],
  curves: [Curve],
) {
  require are_curves_of(machines, hour, running, curves), rules.can_run(machines, at, hour, running)
  claim total_min_kw(curves) <= hour.demand_kw

  prove every loads: List<Kilowatts> {
    if can_carry(machines, hour, running, loads) { total_min_kw(curves) <= hour.demand_kw }
  }
}
