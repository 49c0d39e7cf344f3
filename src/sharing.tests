import ./samples { Demand, Sketches, curve_of, least_power_by_trial }

const convex = curve_of([(200, 30_000), (600, 70_000), (1000, 150_000)])

test "the machine that's cheaper at the margin takes the load" {
  steady = curve_of([(100, 20_000), (900, 140_000)])
  expect share([convex, steady], 500) == [400, 100]
  expect share([convex, steady], 1000) == [600, 400]
  expect share([convex, steady], 1700) == [800, 900]
}

test "a steep stretch is crossed when the cheap one behind it pays" {
  humped = curve_of([(0, 0), (100, 30_000), (500, 40_000)])
  steady = curve_of([(0, 0), (500, 100_000)])
  expect share([humped, steady], 500) == [500, 0]
  expect share([humped, steady], 100) == [0, 100]
}

test "twins share evenly when that costs nothing" {
  expect share([convex, convex, convex], 2100) == [700, 700, 700]
}

test "machines that can't carry the demand all run at capacity" {
  expect share([convex, curve_of([(50, 9000)])], 5000) == [1000, 50]
  expect share([], 5000) == []
}

test "no other split takes less power" (sketches: Sketches, above_minimum: Demand) {
  curves = sketches.map(sketch => sketch.curve())
  demand_kw = curves.sum(curve => curve.min_kw()) + above_minimum
  loads = share(curves, demand_kw)
  expect loads.sum() == min(demand_kw, curves.sum(curve => curve.capacity_kw()))

  var power_w = 0
  for at, curve in curves { power_w += curve.power_at(loads[at]) }
  expect power_w == least_power_by_trial(curves, loads.sum())
}
