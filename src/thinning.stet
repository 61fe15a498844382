// Cuts a detailed table down to the gauge's point limit.
import ./chart { Chart, Point, interpolate, rises }
import ./gauge { PointLimit }

// Keeps the points that leave the smallest worst error, which always include the first and last.
pub fn thin(detailed: Chart, limit: PointLimit) -> Chart {
  claim result.points.size <= limit
  claim result.points[0] == detailed.points[0]
  claim result.height() == detailed.height() and result.capacity() == detailed.capacity()
  claim every point in result.points { detailed.points.has(point) }
  claim if detailed.points.size <= limit { result == detailed }

  points = detailed.points
  if points.size <= limit { return detailed }

  top = points.size - 1
  routes = Routes(points, limit - 1)
  var kept: List<Point> = [points[0]], at = 0
  while at < top {
    invariant 0 <= at <= top
      and kept.size >= 1
      and kept.size <= if at < top { limit - 1 } else { limit }
    invariant kept[0] == points[0] and kept[kept.size - 1] == points[at] and rises(kept)

    lines_left = limit - kept.size
    at = if lines_left == 1 { top } else { routes.best_next(at, lines_left) }
    kept.push(points[at])
  }

  Chart(kept)
}

// The most that the thinned table differs from the detailed one at any of its points.
pub fn worst_error(detailed: Chart, thinned: Chart) -> Int {
  claim every point in detailed.points {
    (thinned.reads(point.depth) - point.volume).abs() <= result
  }

  claim any point in detailed.points { (thinned.reads(point.depth) - point.volume).abs() == result }

  errors = detailed.points.map(point => (thinned.volume_at(point.depth) - point.volume).abs())
  errors.max() else panic("a table has points")
}

// The ways to get from each point to the top by straight lines.
type Routes {
  // `line[from][to]` is the worst error of one line, at the points that it skips.
  line: List<List<Int>>,
  // `best[n][from]` is the least worst error from there to the top, with at most n + 1 lines.
  best: List<List<Int>>,
}

fn Routes.new(points: [Point], lines: Int) -> Routes {
  claim result.line.size == points.size

  top = points.size - 1
  line = List.filled_by(
    points.size,
    from => List.filled_by(points.size, to => line_error(points, from, to)),
  )
  var routes = Routes { line, best: [line.map(errors => errors[top])] }
  for allowed in 2..lines {
    row = List.filled_by(
      top,
      from => routes.error_by(from, routes.best_next(from, allowed), allowed),
    )
    routes.best.push(row + [0])
  }

  routes
}

fn Routes.best_next(self, from: Int, lines: Int) -> Int {
  require 0 <= from < @line.size - 1
  claim from < result < @line.size

  var best = from + 1
  for next in from + 2..@line.size {
    if @error_by(from, next, lines) < @error_by(from, best, lines) { best = next }
  }

  best
}

// The least worst error of a route that begins with a line to `next`, and has at most `lines`.
fn Routes.error_by(self, from: Int, next: Int, lines: Int) -> Int {
  max(@line[from][next], @best[lines - 2][next])
}

fn line_error(points: [Point], from: Int, to: Int) -> Int {
  var worst = 0
  for skipped in from + 1..to {
    on_line = interpolate(points[from], points[to], points[skipped].depth)
    worst = max(worst, (on_line - points[skipped].volume).abs())
  }

  worst
}
