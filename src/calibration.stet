// Works out a detailed table from trusted periods. It sees nothing else of the history.
import ./bands
import ./chart { Chart, Point, rises }
import ./periods { Period }
import ./settings { Passes }
import ./units { Depth, Span, Volume, VolumeTooLarge, unscaled }

// The chart has a point at the edge of every band.
pub data Calibration { chart: Chart, uncalibrated: List<Span> }

// Stacks the bands up from the bottom of the tank. A band holds what the sales say if the level
// fell through all of it often enough, and otherwise what the old table says.
pub fn fit(old_chart: Chart, evidence: [Period], passes: Passes) -> Calibration {
  claim if succeeds { result.chart.height() == old_chart.height() }
  claim if succeeds {
    every depth in 0..old_chart.height() {
      if times_crossed(evidence, depth) < passes { is_listed(result.uncalibrated, depth) }
    }
  }

  crossings = count_crossings(evidence, old_chart.height())
  all_bands = bands.up_to(old_chart.height())
  var points: List<Point> = [old_chart.points[0]], uncalibrated = List<Span>()
  for i, band in all_bands {
    // The points so far rise, and reach the bottom of this band.
    invariant points.size == i + 1 and points[0].depth == 0 and rises(points)
    invariant points[i].depth == if i == 0 { 0 } else { all_bands[i - 1].high }
    invariant every depth in 0..points[i].depth {
      if crossings[depth] < passes { is_listed(uncalibrated, depth) }
    }

    is_calibrated = crossings[band.low..band.high].all(count => count >= passes)
    if not is_calibrated { add_span(edit uncalibrated, band) }
    held = if is_calibrated { measured_volume(band, evidence) } else { old_chart.volume_in(band) }

    // A band that rounds down to nothing still has to add the file's smallest unit.
    volume = Volume.of(points[i].volume + max(held, 1)) else fail VolumeTooLarge {}
    points.push(Point { depth: band.high, volume })
  }

  Calibration { chart: Chart(points), uncalibrated }
}

pub spec fn times_crossed(evidence: [Period], depth: Int) -> Int {
  evidence.count(period => period.end.depth <= depth < period.start.depth)
}

pub spec fn is_listed(spans: [Span], depth: Int) -> Bool {
  any span in spans { span.low <= depth < span.high }
}

// For each depth, how many of the periods fell through it.
fn count_crossings(evidence: [Period], height: Depth) -> List<Int> {
  claim result.size == height
  claim every depth in 0..height { result[depth] == times_crossed(evidence, depth) }

  var crossings = List.filled(height, 0)
  for period in evidence {
    for depth in period.end.depth..period.start.depth { crossings[depth] += 1 }
  }

  crossings
}

// Each period's sales are spread evenly over its fall. Dividing total sales by total fall, and not
// averaging each period's ratio, lets the error in a reading cancel between the periods beside it.
fn measured_volume(band: Span, evidence: [Period]) -> Volume {
  var sold: i128 = 0, fall = 0
  for period in evidence {
    overlap = period.span().overlap(band)
    if overlap == 0 { continue }
    sold += i128(period.rate()) * overlap
    fall += overlap
  }

  Volume.of(unscaled(sold * band.height() / fall)) else fail VolumeTooLarge {}
}

// Spans that touch are joined.
fn add_span(edit spans: List<Span>, span: Span) {
  claim every depth: Int {
    is_listed(spans, depth) == (is_listed(old spans, depth) or span.low <= depth < span.high)
  }

  if spans.last() is some(latest) and latest.high == span.low {
    spans[spans.size - 1] = Span { low: latest.low, high: span.high }
  } else {
    spans.push(span)
  }
}
