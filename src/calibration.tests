import ./helpers { box_chart, chart_of, sale }

test "calibrated bands follow the sales, and the rest keep the old table's shape" {
  // From 200 to 400 mm, the tank really holds 12 L for each millimetre.
  fitted = fit(box_chart(), List.filled(3, sale(4000, 2000, 240_000)), 3)
  expect fitted.uncalibrated == [Span { low: 0, high: 2000 }, Span { low: 4000, high: 10_000 }]
  expect fitted.chart.volume_at(2000) == 200_000
  expect fitted.chart.volume_at(3000) == 320_000
  expect fitted.chart.volume_at(4000) == 440_000
  expect fitted.chart.capacity() == 1_040_000
}

test "one pass too few leaves a depth uncalibrated" {
  evidence = List.filled(2, sale(4000, 2000, 240_000))
  expect fit(box_chart(), evidence, 3).uncalibrated == [Span { low: 0, high: 10_000 }]
  expect fit(box_chart(), evidence, 2).uncalibrated.size == 2
}

test "many passes through most of a band don't vouch for the rest of it" {
  fitted = fit(box_chart(), List.filled(50, sale(2199, 2001, 24_000)), 3)
  expect fitted.uncalibrated == [Span { low: 0, high: 10_000 }]
  expect fitted.chart.capacity() == 1_000_000
}

test "an error in a reading cancels between the periods beside it" {
  fitted = fit(box_chart(), [sale(2100, 2060, 6000), sale(2060, 2000, 6000)], 1)
  expect fitted.chart.volume_in(Span { low: 2000, high: 2100 }) == 12_000
}

test "a band never holds nothing" {
  fitted = fit(chart_of([(0, 5), (1000, 6)]), [sale(1000, 500, 1)], 1)
  expect fitted.chart.points.map(point => Int(point.volume)) == List.filled_by(101, i => 5 + i)
}

test "a volume that the file can't hold is refused" {
  expect fit(box_chart(), [sale(10_000, 0, each(1 << 32, 1 << 50))], 1) fails VolumeTooLarge {}
}

type Centimetres = Int where 0 <= it <= 100

test "a band is uncalibrated only if its evidence is short" (
  falls: List<(Centimetres, Centimetres)>,
) {
  evidence = falls
    .filter(((top, bottom)) => top > bottom)
    .map(((top, bottom)) => sale(top * 100, bottom * 100, (top - bottom) * 12_000))
  fitted = fit(box_chart(), evidence, 2)
  for band in 0..100 {
    has_evidence = falls.count(((top, bottom)) => bottom <= band < top) >= 2
    expect fitted.uncalibrated.any(span => span.low <= band * 100 < span.high) == not has_evidence
    expect fitted.chart.volume_in(Span { low: band * 100, high: band * 100 + 100 })
      == if has_evidence { 12_000 } else { 10_000 }
  }
}
