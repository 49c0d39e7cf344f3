import ./samples { points }

// This machine loses range at both ends as the weather gets hot.
const rows: List<Row> = [
  Row { outdoor: 100, points: points([(200, 30_000), (600, 70_000), (1000, 150_000)]) },
  Row { outdoor: 300, points: points([(300, 60_000), (500, 90_000), (900, 190_000)]) },
]

test "a row's own temperature gives that row" {
  for row in rows {
    expect curve_at(rows, row.outdoor) == Curve { points: row.points }
  }
}

test "there's no curve beyond the coolest or the warmest row" {
  expect curve_at(rows, each(-1000, 99, 301, 1000)) is none
}

test "between rows, a curve has the loads that both cover, and the bends of both" {
  blended = points([(300, 45_000), (500, 67_500), (600, 81_250), (900, 145_000)])
  expect curve_at(rows, 150) == Curve { points: blended }
}

test "rows that share one load give one point, and rows that share none give no curve" {
  touching = Row { outdoor: 300, points: points([(100, 9000), (200, 50_000)]) }
  expect curve_at([rows[0], touching], 200) == Curve { points: points([(200, 40_000)]) }

  apart = Row { outdoor: 300, points: points([(100, 9000), (199, 50_000)]) }
  expect curve_at([rows[0], apart], 200) is none
}

test "power follows straight lines between the points" {
  curve = Curve { points: rows[0].points }
  expect [200, 400, 600, 601, 1000].map(kw => curve.power_at(kw))
    == [30_000, 50_000, 70_000, 70_200, 150_000]
}

test "a curve is straight as far as its next point, in either direction" {
  curve = Curve { points: rows[0].points }
  expect [200, 599, 600, 1000].map(kw => curve.straight_until(kw, 1000)) == [600, 600, 1000, 1000]
  expect [1000, 601, 600].map(kw => curve.straight_until(kw, 250)) == [600, 600, 250]
}

test interpolate {
  0, 10, 1, 3                          => 4
  10, 0, 1, 3                          => 7
  10, 0, 3, 3                          => 0
  0, 1_000_000_000, 999_999, 1_000_000 => 999_999_000
}

test "a curve needs points whose loads rise" {
  expect loads_rise(points([(0, 5)])) and loads_rise(points([(1, 5), (2, 4)]))
  expect not loads_rise([])
  expect not loads_rise(points([(1, 5), (1, 6)])) and not loads_rise(points([(2, 5), (1, 6)]))
}
