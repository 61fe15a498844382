import ./helpers { chart_of }

fn ramp() -> Chart {
  chart_of([(0, 0), (10, 100), (20, 200), (30, 300), (40, 500)])
}

fn ramp_with(depth: Depth, volume: Volume) -> Chart {
  move_to(Known { depth, volume }, ramp()).chart
}

test "every volume moves by the same amount" {
  expect ramp_with(35, 407) == chart_of([(0, 7), (10, 107), (20, 207), (30, 307), (40, 507)])
  expect move_to(Known { depth: 35, volume: 407 }, ramp_with(0, 57)).by == -50
  expect ramp_with(0, 0) == ramp()
}

test "depth 0 bottoms out at zero" {
  expect ramp_with(30, 201) == chart_of([(0, 0), (10, 1), (20, 101), (30, 201), (40, 401)])
}

test "a bottom of several points still rises" {
  expect ramp_with(30, 200) == chart_of([(0, 0), (10, 1), (20, 100), (30, 200), (40, 400)])
  expect ramp_with(30, 2) == chart_of([(0, 0), (20, 1), (30, 2), (40, 202)])
  expect ramp_with(30, 1) == chart_of([(0, 0), (30, 1), (40, 201)])
  expect ramp_with(40, 1) == chart_of([(0, 0), (40, 1)])
}

test "the known volume becomes a point where the bottom bends the line" {
  expect ramp_with(5, 10) == chart_of([(0, 0), (5, 10), (10, 60), (20, 160), (30, 260), (40, 460)])
  expect ramp_with(35, 10) == chart_of([(0, 0), (30, 1), (35, 10), (40, 110)])
  expect ramp_with(35, 1) == chart_of([(0, 0), (35, 1), (40, 101)])
}

test "a table can't be empty above depth 0, or hold more than the file can" {
  expect ramp_with(each(1, 10, 35, 40), 0) fails Misfit.empty
  expect ramp_with(30, max_volume - 200).capacity() == max_volume
  expect ramp_with(30, max_volume - 199) fails Misfit.too_large
}

type Steps = List<(u8, u8)> where 1 <= it.size <= 8

// The model is the ticket's words: each volume moves by one amount, and bottoms out at zero.
test "any table reads the known volume, and is what the model says" (
  start: u8,
  steps: Steps,
  at: u16,
  litres: u16,
  scale: u8,
) {
  var points: List<Point> = [Point { depth: 0, volume: start }]
  for i, (deeper, more) in steps {
    points.push(Point { depth: points[i].depth + deeper + 1, volume: points[i].volume + more + 1 })
  }

  detailed = Chart.of(points) else panic("each step rises")
  known = Known { depth: at % (detailed.height() + 1), volume: litres >> (scale % 16) }
  by = known.volume - detailed.volume_at(known.depth)
  moved = move_to(known, detailed) catch misfit {
    expect misfit == :empty and known.volume == 0 and known.depth > 0
    return
  }

  expect moved.by == by and Chart.of(moved.chart.points) == moved.chart
  expect moved.chart.volume_at(known.depth) == known.volume
  for point in points {
    if point.volume + by > 0 {
      expect moved.chart.points.has(Point { ..point, volume: point.volume + by })
    } else {
      expect moved.chart.volume_at(point.depth) <= 1
    }
  }

  // Where the ticket's table can be written as it stands, nothing else is.
  plain = Chart.of(points.map(point => Point { ..point, volume: max(point.volume + by, 0) }))
  if plain is some(chart) and chart.volume_at(known.depth) == known.volume {
    expect moved.chart == chart
  }
}
