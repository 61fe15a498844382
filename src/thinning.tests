import ./helpers { chart_of }

test "the points that are kept are the corners" {
  detailed = chart_of([(0, 0), (1, 10), (2, 20), (3, 120), (4, 220), (5, 225), (6, 230)])
  expect thin(detailed, 4) == chart_of([(0, 0), (2, 20), (4, 220), (6, 230)])
  expect thin(detailed, 2) == chart_of([(0, 0), (6, 230)])
  expect thin(detailed, each(7, 65_535)) == detailed
  expect worst_error(detailed, thin(detailed, 2)) == 67
}

type SmallLimit = Int where 2 <= it <= 9

test "no other choice of points does better" (steps: [(u8, u8); 8], limit: SmallLimit) {
  var points: List<Point> = [Point { depth: 0, volume: 0 }]
  for i, (deeper, more) in steps {
    points.push(Point { depth: points[i].depth + deeper + 1, volume: points[i].volume + more + 1 })
  }

  detailed = Chart.of(points) else panic("each step rises")
  var errors = List<Int>()
  for choice in 0..128 {
    inner = List.filled_by(7, i => i).filter(i => ((choice >> i) & 1) == 1).map(i => points[i + 1])
    candidate = Chart.of([points[0]] + inner + [points[8]]) else panic("they still rise")
    if candidate.points.size <= limit { errors.push(worst_error(detailed, candidate)) }
  }

  expect errors.min() == worst_error(detailed, thin(detailed, limit))
}
