// Lemmas that carry what's proved of the curves over to the machines' tables.

part of hourly

proof fn even_by_the_tables(
  machines: [Machine],
  hour: Hour,
  curves: [Curve],
  loads: [Kilowatts],
  parts: [Assignment],
) {
  require curves.size == machines.size, loads.size == machines.size, parts.size == machines.size
  require every m, part in parts {
    part.load_kw == loads[m]
      and rules.keeps_to_table(machines[m], hour, part)
      and if part.status is :running { curves[m].matches(machines[m].rows, hour.outdoor) }
  }

  require every a in 0..curves.size {
    every b in 0..curves.size {
      evening_costs_power(curves[a], loads[a], curves[b], loads[b])
    }
  }

  claim rules.is_evenly_loaded(machines, hour, parts)
}
