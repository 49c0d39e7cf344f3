import ./samples { Sketch, curve_of }

fn evened(curves: [Curve], take loads: List<Kilowatts>) -> List<Kilowatts> {
  even_out(curves, edit loads)
  loads
}

test "a free move is found behind a hump" {
  twin = curve_of([(0, 0), (100, 5000), (200, 6000), (500, 20_000), (800, 24_000), (1000, 30_000)])
  expect evened([twin, twin], [1000, 0]) == [800, 200]
}

test "the lighter machine may become the heavier, if the gap narrows" {
  steady = curve_of([(0, 0), (1000, 100_000)])
  humped = curve_of([(0, 0), (100, 30_000), (700, 70_000)])
  expect evened([steady, humped], [1000, 0]) == [300, 700]
  expect evened([steady, humped], [700, 0]) == [700, 0]
}

test "a gigawatt on one machine is spread over eight" {
  curves = List.filled(8, curve_of([(0, 0), (1_000_000, 1_000_000_000)]))
  expect evened(curves, [0, 0, 0, 1_000_000, 0, 0, 0, 0]) == List<Kilowatts>.filled(8, 125_000)
}

test "no split that's within the limit is skipped" (a: Sketch, b: Sketch) {
  (first, second) = (a.curve(), b.curve())
  for total_kw in first.min_kw() + second.min_kw()..=first.capacity_kw() + second.capacity_kw() {
    pair = Pair { first, second, total_kw }
    low = max(first.min_kw(), total_kw - second.capacity_kw())
    high = min(first.capacity_kw(), total_kw - second.min_kw())
    splits = List.filled_by(high - low + 1, at => low + at)
    for limit_w in splits.flat_map(kw => [pair.power_at(kw) - 1, pair.power_at(kw)]) {
      within_limit = splits.filter(kw => pair.power_at(kw) <= limit_w)
      expect pair.find_split(low, high, limit_w) == within_limit.min()
      expect pair.find_split(high, low, limit_w) == within_limit.max()
    }
  }
}
