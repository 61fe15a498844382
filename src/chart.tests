import ./helpers { chart_of, points_of }

test "a depth between two points is read off the line between them" {
  chart = chart_of([(0, 50), (100, 1050), (300, 1051)])
  expect chart.volume_at(0) == 50
  expect chart.volume_at(25) == 300
  expect chart.volume_at(100) == 1050
  expect chart.volume_at(299) == 1050
  expect chart.volume_at(300) == 1051
  expect chart.volume_in(Span { low: 25, high: 100 }) == 750
}

test "a table has to start at the bottom and rise" {
  expect Chart.of([]) is none
  expect Chart.of(points_of([(0, 0)])) is none
  expect Chart.of(points_of([(1, 0), (2, 5)])) is none
  expect Chart.of(points_of([(0, 0), (2, 5), (2, 6)])) is none
  expect Chart.of(points_of([(0, 0), (2, 5), (3, 5)])) is none
}

test "a greater depth never reads as less fuel" (a: Depth, b: Depth) {
  chart = chart_of([(0, 0), (1, 7), (40_000, 8), (65_535, 0xffff_ffff)])
  expect chart.volume_at(min(a, b)) <= chart.volume_at(max(a, b))
}
