// Lemmas that carry what's proved of the curves over to the machines' tables.

part of hourly

proof fn even_by_the_tables(
  machines: [Machine],
  hour: Hour,
  curves: [Curve],
  loads: [Kilowatts],
  parts: [Assignment],
) {
  require curves.size == machines.size, loads.size == machines.size, parts.size == machines.size
  require every m, part in parts {
    part.load_kw == loads[m]
      and rules.keeps_to_table(machines[m], hour, part)
      and if part.status is :running { curves[m].matches(machines[m].rows, hour.outdoor) }
  }

  require every a in 0..curves.size {
    every b in 0..curves.size {
      evening_costs_power(curves[a], loads[a], curves[b], loads[b])
    }
  }

  claim rules.is_evenly_loaded(machines, hour, parts)
}

proof fn best_by_the_tables(
  machines: [Machine],
  hour: Hour,
  running: [Bool],
  curves: [Curve],
  loads: [Kilowatts],
  parts: [Assignment],
) {
  require rules.are_well_formed(machines), splits.are_curves_of(machines, hour, running, curves)
  require splits.are_covered(curves, loads), parts.size == machines.size
  require loads.sum() == min(hour.demand_kw, total_capacity_kw(curves))
  require splits.must_draw(curves, loads.sum(), splits.total_power_w(curves, loads))
  require every m, part in parts {
    part.load_kw == loads[m]
      and (part.status is :running) == running[m]
      and rules.keeps_to_table(machines[m], hour, part)
  }

  claim rules.no_loads_beat(
    machines,
    hour,
    running,
    hour.demand_kw - loads.sum(),
    parts.sum(each => each.power_w),
  )

  splits.same_by_the_tables(machines, hour, running, curves, loads)
  splits.best_by_the_tables(machines, hour, running, curves, splits.total_power_w(curves, loads))
  prove parts.map(each => Int(each.power_w)) == rules.powers_w(machines, hour, running, loads)
}
