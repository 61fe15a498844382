// Moves a detailed table up or down, so that it holds a volume that the owner knows.
import ./calibration { Calibration, is_listed }
import ./chart { Chart, Point }
import ./gauge_file { fits_in_the_file }
import ./units { Depth, Span, Volume, litres, max_volume, millimetres, parse_decimal }

// The true volume at one depth.
pub data Known { depth: Depth, volume: Volume }

// It's written as MM,LITRES.
pub Known is Shown {
  fn text(self) -> Text { "{millimetres(@depth)},{litres(@volume).replace(",", "")}" }
}

pub Known is FromText {
  misfit = "must be MM,LITRES, as in 455.5,5008.25, within the tank's height and 42949672.95 L"

  fn read(text: Str) -> Known? {
    (depth, some(volume)) = text.bytes.cut(',') else return none
    Known {
      depth: try Depth.of(try parse_decimal(depth, places: 1)),
      volume: try Volume.of(try parse_decimal(volume, places: 2)),
    }
  }
}

// `by` is negative if the table went down.
pub data Moved { known: Known, by: Int, chart: Chart }

// Why the table can't be moved to the known volume.
pub table Misfit | message: Str {
  too_large      | "moves the table to a volume that's too large for the gauge's file"
  empty          | "can't be 0 L above depth 0, since more depth always means more fuel"
  too_low        | "is too low for the sales, since it takes a calibrated depth below zero"
}

pub fn move_to(known: Known, fitted: Calibration) -> Moved {
  require known.depth <= fitted.chart.height()

  // The table still covers the whole tank, and reads exactly the known volume.
  claim if succeeds { result.chart.height() == fitted.chart.height() }
  claim if succeeds {
    result.known == known and result.chart.reads(known.depth) == known.volume
  }

  // One amount moves all of it, and takes no calibrated depth below zero.
  claim if succeeds { result.by == amount_for(known, fitted.chart) }
  claim if succeeds {
    keeps_the_points_above_zero(result.chart, fitted.chart, result.by)
  }

  claim if succeeds { reads_moved(result.chart, fitted.chart, result.by) }
  claim if succeeds { bottoms_out(result.chart, fitted.chart, result.by) }
  claim if succeeds { has_only_moved_points(result.chart, fitted.chart, result.by) }
  claim if succeeds {
    not sinks_a_calibrated_depth(result.by, fitted.chart, fitted.uncalibrated)
  }

  // Each refusal is for the reason that it gives.
  claim (fails Misfit.too_large) == applies(:too_large, known, fitted)
  claim if fails Misfit(misfit) { applies(misfit, known, fitted) }

  detailed = fitted.chart
  by = known.volume - detailed.volume_at(known.depth)
  if detailed.capacity() + by > max_volume { fail Misfit.too_large }

  // Bottoming out bends the line up to the first point above zero, which may then miss the mark.
  shifted = shift(detailed, by)
  is_on_the_line = shifted.volume_at(known.depth) == known.volume
  if not is_on_the_line and known.volume == 0 { fail Misfit.empty }
  if is_too_low(by, fitted) { fail Misfit.too_low }
  if is_on_the_line { return Moved { known, by, chart: shifted } }

  prove every point in detailed.points {
    if point.volume + by > 0 { known.depth < point.depth }
  }

  Moved { known, by, chart: with_point(known, shifted) }
}

// Only uncalibrated depths may bottom out, since the sales show that the others hold fuel. The
// table rises, so the lowest calibrated depth is the first to go below zero.
fn is_too_low(by: Int, fitted: Calibration) -> Bool {
  claim result == sinks_a_calibrated_depth(by, fitted.chart, fitted.uncalibrated)

  lowest = lowest_outside(fitted.uncalibrated)
  lowest < fitted.chart.height() and fitted.chart.volume_at(lowest) + by < 0
}

// The lowest depth that's in none of the spans. It climbs from 0 to the top of each that it's in.
fn lowest_outside(spans: [Span]) -> Depth {
  claim not is_listed(spans, result) and every depth in 0..result { is_listed(spans, depth) }

  var lowest: Depth = 0
  while spans.first_where(span => span.low <= lowest < span.high) is some(span) {
    lowest = span.high
  }

  lowest
}

// The bottom can't be flat, since each point has to hold more than the one before. So one line,
// which rises by the file's smallest unit, stands in for all the points that sink to zero or below.
fn shift(detailed: Chart, by: Int) -> Chart {
  require detailed.capacity() + by <= max_volume
  claim result.height() == detailed.height()
  claim result.points[0].volume == max(detailed.points[0].volume + by, 0)
  claim keeps_the_points_above_zero(result, detailed, by)
  claim has_only_moved_points(result, detailed, by)
  claim reads_moved(result, detailed, by)
  claim bottoms_out(result, detailed, by)

  points = detailed.points
  sunk = points.partition_point(point => point.volume + by <= 0)
  above = points[sunk..].map(point => Point { depth: point.depth, volume: point.volume + by })
  var bottom = List<Point>()
  if sunk > 0 { bottom.push(Point { depth: 0, volume: 0 }) }
  if sunk > 1 and above.first()?.volume != 1 {
    bottom.push(Point { depth: points[sunk - 1].depth, volume: 1 })
  }

  Chart(bottom + above)
}

// Adds the known volume as a point, in place of any below it that holds as much.
fn with_point(known: Known, chart: Chart) -> Chart {
  proved require chart.points[0].volume < known.volume and known.depth < chart.height()
  proved require every point in chart.points {
    point.depth != known.depth and (point.depth > known.depth) == (point.volume > known.volume)
  }

  claim result.height() == chart.height() and result.reads(known.depth) == known.volume
  claim every point in chart.points {
    if point.volume != known.volume { result.points.has(point) }
  }

  claim every point in result.points {
    chart.points.has(point) or (point.depth == known.depth and point.volume == known.volume)
  }

  claim every point in chart.points {
    every depth in point.depth..=chart.height() {
      if point.depth > known.depth { result.reads(depth) == chart.reads(depth) }
    }
  }

  claim every point in chart.points {
    if point.depth < known.depth {
      every depth in 0..=point.depth { result.reads(depth) <= point.volume }
    }
  }

  points = chart.points
  below = points.partition_point(point => point.volume < known.volume)
  above = points.partition_point(point => point.depth <= known.depth)
  Chart(points[..below] + [Point { depth: known.depth, volume: known.volume }] + points[above..])
}

// ## What the moved table has to be

spec fn amount_for(known: Known, detailed: Chart) -> Int {
  known.volume - detailed.reads(known.depth)
}

// Whether this is a true reason to refuse the known volume.
pub spec fn applies(misfit: Misfit, known: Known, fitted: Calibration) -> Bool {
  by = amount_for(known, fitted.chart)
  match misfit {
    :too_large => not fits_in_the_file(fitted.chart.capacity() + by)
    :empty => known.volume == 0 and known.depth > 0
    :too_low => sinks_a_calibrated_depth(by, fitted.chart, fitted.uncalibrated)
  }
}

pub spec fn sinks_a_calibrated_depth(by: Int, detailed: Chart, uncalibrated: [Span]) -> Bool {
  opaque

  any depth in 0..detailed.height() {
    not is_listed(uncalibrated, depth) and detailed.reads(depth) + by < 0
  }
}

pub spec fn keeps_the_points_above_zero(moved: Chart, detailed: Chart, by: Int) -> Bool {
  every point in detailed.points {
    if point.volume + by > 0 {
      any kept in moved.points {
        kept.depth == point.depth and kept.volume == point.volume + by
      }
    }
  }
}

// Each point holds what the table read there, plus the amount. Where that isn't above zero, it
// holds nothing at depth 0, and the file's smallest unit at any other.
pub spec fn has_only_moved_points(moved: Chart, detailed: Chart, by: Int) -> Bool {
  every point in moved.points {
    point.volume == max(detailed.reads(point.depth) + by, if point.depth == 0 { 0 } else { 1 })
  }
}

// From the first point that stays above zero, every depth reads just that much more.
pub spec fn reads_moved(moved: Chart, detailed: Chart, by: Int) -> Bool {
  every point in detailed.points {
    every depth in point.depth..=detailed.height() {
      if point.volume + by > 0 { moved.reads(depth) == detailed.reads(depth) + by }
    }
  }
}

// At any other point, it reads no more than the file's smallest unit.
pub spec fn bottoms_out(moved: Chart, detailed: Chart, by: Int) -> Bool {
  every point in detailed.points {
    if point.volume + by <= 0 { moved.reads(point.depth) <= 1 }
  }
}
