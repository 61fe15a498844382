import ./helpers { chart_of }

fn ramp() -> Chart {
  chart_of([(0, 0), (10, 100), (20, 200), (30, 300), (40, 500)])
}

// With no calibrated depth, any part of the table may bottom out.
fn all_uncalibrated(chart: Chart) -> Calibration {
  Calibration { chart, uncalibrated: [Span { low: 0, high: chart.height() }] }
}

fn ramp_with(depth: Depth, volume: Volume) -> Chart {
  move_to(Known { depth, volume }, all_uncalibrated(ramp())).chart
}

test "every volume moves by the same amount" {
  expect ramp_with(35, 407) == chart_of([(0, 7), (10, 107), (20, 207), (30, 307), (40, 507)])
  expect move_to(Known { depth: 35, volume: 407 }, all_uncalibrated(ramp_with(0, 57))).by == -50
  expect ramp_with(0, 0) == ramp()
}

test "depth 0 bottoms out at zero" {
  expect ramp_with(30, 201) == chart_of([(0, 0), (10, 1), (20, 101), (30, 201), (40, 401)])
}

test "a bottom of several points still rises" {
  expect ramp_with(30, 200) == chart_of([(0, 0), (10, 1), (20, 100), (30, 200), (40, 400)])
  expect ramp_with(30, 2) == chart_of([(0, 0), (20, 1), (30, 2), (40, 202)])
  expect ramp_with(30, 1) == chart_of([(0, 0), (30, 1), (40, 201)])
  expect ramp_with(40, 1) == chart_of([(0, 0), (40, 1)])
}

test "the known volume becomes a point where the bottom bends the line" {
  expect ramp_with(5, 10) == chart_of([(0, 0), (5, 10), (10, 60), (20, 160), (30, 260), (40, 460)])
  expect ramp_with(35, 10) == chart_of([(0, 0), (30, 1), (35, 10), (40, 110)])
  expect ramp_with(35, 1) == chart_of([(0, 0), (35, 1), (40, 101)])
}

test "a table can't be empty above depth 0, or hold more than the file can" {
  expect ramp_with(each(1, 10, 35, 40), 0) fails Misfit.empty
  expect ramp_with(30, max_volume - 200).capacity() == max_volume
  expect ramp_with(30, max_volume - 199) fails Misfit.too_large
}

test "the move is too low once the lowest calibrated depth is below zero" {
  (uncalibrated, held): (List<Span>, Int) = each(
    ([], 0),
    ([Span { low: 10, high: 20 }], 0),
    ([Span { low: 0, high: 10 }, Span { low: 20, high: 40 }], 100),
    ([Span { low: 0, high: 30 }], 300),
  )
  fitted = Calibration { chart: ramp(), uncalibrated }
  expect move_to(Known { depth: 40, volume: 500 - held }, fitted).by == -held
  expect move_to(Known { depth: 40, volume: 499 - held }, fitted) fails Misfit.too_low
}

type Steps = List<(u8, u8)> where 1 <= it.size <= 8

// In the model, each volume moves by one amount, and bottoms out at zero.
test "any table reads the known volume, and is what the model says" (
  start: u8,
  steps: Steps,
  at: u16,
  amount: u16,
  scale: u8,
) {
  var points: List<Point> = [Point { depth: 0, volume: start }]
  for i, (deeper, more) in steps {
    points.push(Point { depth: points[i].depth + deeper + 1, volume: points[i].volume + more + 1 })
  }

  detailed = Chart.of(points) else panic("each step rises")
  known = Known { depth: at % (detailed.height() + 1), volume: amount >> (scale % 16) }
  by = known.volume - detailed.volume_at(known.depth)
  moved = move_to(known, all_uncalibrated(detailed)) catch misfit {
    expect misfit == :empty and known.volume == 0 and known.depth > 0
    return
  }

  expect moved.by == by and Chart.of(moved.chart.points) == moved.chart
  expect moved.chart.volume_at(known.depth) == known.volume
  for point in points {
    if point.volume + by > 0 {
      expect moved.chart.points.has(Point { ..point, volume: point.volume + by })
    } else {
      expect moved.chart.volume_at(point.depth) <= 1
    }
  }

  // Where the model's table can be written as it stands, nothing else is.
  plain = Chart.of(points.map(point => Point { ..point, volume: max(point.volume + by, 0) }))
  if plain is some(chart) and chart.volume_at(known.depth) == known.volume {
    expect moved.chart == chart
  }
}

test "a known volume is read to a tenth of a millimetre and a hundredth of a litre" {
  expect Known.read("455.5,5008.25") == Known { depth: 4555, volume: 500_825 }
  expect Known.read("1000,10250.5") == Known { depth: 10_000, volume: 1_025_050 }
  expect Known.read("007,0.05") == Known { depth: 70, volume: 5 }
  expect Known.read("0,0") == Known { depth: 0, volume: 0 }
  expect Known.read("6553.5,42949672.95") == Known { depth: 65_535, volume: max_volume }
}

test "anything else is a bad value" {
  bad = each("", "-1", "-0", "+1", "1.", ".5", "1e2", " 1", "1 ", "1,000", "1.2.3", "1.000", "x")
  expect Known.read("{bad},5") is none and Known.read("5,{bad}") is none
  expect Known.read(each("", "450", "450.00,5", "6553.6,5", "5,42949672.96")) is none
  expect Known.read("5,{Int.max_value()}") is none and Known.read("5,{"9".repeat(40)}") is none
}

test "any known volume reads back from its text" (known: Known) {
  expect Known.read("{known}") == known
}
