// Works out a detailed table from trusted periods. It sees nothing else of the history.
part proofs/calibration

import ./bands { count_in, edge }
import ./chart { Chart, Point, rises }
import ./gauge_file { fits_in_the_file }
import ./periods { Period }
import ./settings { Passes }
import ./units { Depth, Span, Volume, VolumeTooLarge, unscaled }

// The chart has a point at the edge of every band.
pub data Calibration { chart: Chart, uncalibrated: List<Span> }

// Stacks the bands up from the bottom of the tank. A band holds what the sales say if the level
// fell through all of it often enough, and otherwise what the old table says.
pub fn fit(old_chart: Chart, evidence: [Period], passes: Passes) -> Calibration {
  claim if succeeds { result.chart.height() == old_chart.height() }
  claim if succeeds {
    every depth in 0..old_chart.height() {
      if times_crossed(evidence, depth) < passes { is_listed(result.uncalibrated, depth) }
    }
  }

  claim if succeeds { stacks_the_bands(result.chart, old_chart, evidence, passes) }
  claim if succeeds {
    lists_just_the_short_bands(result.uncalibrated, old_chart.height(), evidence, passes)
  }

  claim if succeeds
      and every depth in 0..old_chart.height() { is_listed(result.uncalibrated, depth) } {
    result.uncalibrated == [Span { low: 0, high: old_chart.height() }]
  }

  claim fails == is_too_large(old_chart, evidence, passes)

  crossings = count_crossings(evidence, old_chart.height())
  all_bands = bands.up_to(old_chart.height())
  var points: List<Point> = [old_chart.points[0]], uncalibrated = List<Span>()
  for i, band in all_bands {
    // The points so far rise, and reach the bottom of this band.
    invariant points.size == i + 1 and points[0].depth == 0 and rises(points)
    invariant points[i].depth == if i == 0 { 0 } else { all_bands[i - 1].high }
    invariant every depth in 0..points[i].depth {
      if crossings[depth] < passes { is_listed(uncalibrated, depth) }
    }

    // They have the right volumes, and just the right bands are listed.
    invariant every n in 0..=i {
      points[n].depth == edge(n, old_chart.height())
        and points[n].volume == volume_below(n, old_chart, evidence, passes)
    }

    invariant every span in uncalibrated { span.high <= points[i].depth }
    invariant every n in 0..i {
      every depth in all_bands[n].low..all_bands[n].high {
        is_listed(uncalibrated, depth)
          == not has_evidence(all_bands[n].low, all_bands[n].high, evidence, passes)
      }
    }

    invariant if every depth in 0..points[i].depth { is_listed(uncalibrated, depth) } {
      if i == 0 {
        uncalibrated.is_empty()
      } else {
        uncalibrated == [Span { low: 0, high: points[i].depth }]
      }
    }

    is_calibrated = crossings[band.low..band.high].all(count => count >= passes)
    prove is_calibrated == has_evidence(band.low, band.high, evidence, passes)
    proof volume_grows(i + 1, all_bands.size, old_chart, evidence, passes)
    if not is_calibrated { add_span(edit uncalibrated, band) }
    held = if is_calibrated { measured_volume(band, evidence) } else { old_chart.volume_in(band) }

    // A band that rounds down to nothing still has to add the file's smallest unit.
    volume = Volume.of(points[i].volume + max(held, 1)) else fail VolumeTooLarge {}
    points.push(Point { depth: band.high, volume })
  }

  Calibration { chart: Chart(points), uncalibrated }
}

pub spec fn times_crossed(evidence: [Period], depth: Int) -> Int {
  evidence.count(period => period.end.depth <= depth < period.start.depth)
}

pub spec fn is_listed(spans: [Span], depth: Int) -> Bool {
  any span in spans { span.low <= depth < span.high }
}

// For each depth, how many of the periods fell through it.
fn count_crossings(evidence: [Period], height: Depth) -> List<Int> {
  claim result.size == height
  claim every depth in 0..height { result[depth] == times_crossed(evidence, depth) }

  var crossings = List.filled(height, 0)
  for period in evidence {
    for depth in period.end.depth..period.start.depth { crossings[depth] += 1 }
  }

  crossings
}

// Each period's sales are spread evenly over its fall. Dividing total sales by total fall, and not
// averaging each period's ratio, lets the error in a reading cancel between the periods beside it.
fn measured_volume(band: Span, evidence: [Period]) -> Volume {
  claim if succeeds { result == sales_say(band.low, band.high, evidence) }
  claim fails == (sales_say(band.low, band.high, evidence) > units.max_volume)

  var sold: i128 = 0, fall = 0
  for i, period in evidence {
    invariant sold == sold_between(band.low, band.high, evidence[..i])
    invariant fall == fall_between(band.low, band.high, evidence[..i])

    overlap = period.span().overlap(band)
    if overlap == 0 { continue }
    sold += i128(period.rate()) * overlap
    fall += overlap
  }

  Volume.of(unscaled(sold * band.height() / fall)) else fail VolumeTooLarge {}
}

// Spans that touch are joined.
fn add_span(edit spans: List<Span>, span: Span) {
  claim every depth: Int {
    is_listed(spans, depth) == (is_listed(old spans, depth) or span.low <= depth < span.high)
  }

  claim every listed in spans { listed.high == span.high or (old spans).has(listed) }

  if spans.last() is some(latest) and latest.high == span.low {
    spans[spans.size - 1] = Span { low: latest.low, high: span.high }
  } else {
    spans.push(span)
  }
}

// ## What the table has to say

// There's a point at the edge of every band, with the volume of all the bands below it.
pub spec fn stacks_the_bands(
  chart: Chart,
  old_chart: Chart,
  evidence: [Period],
  passes: Int,
) -> Bool {
  chart.points.size == count_in(old_chart.height()) + 1 and every band, point in chart.points {
    point.depth == edge(band, old_chart.height())
      and point.volume == volume_below(band, old_chart, evidence, passes)
  }
}

// A depth is listed exactly if its band is short of evidence.
pub spec fn lists_just_the_short_bands(
  spans: [Span],
  height: Int,
  evidence: [Period],
  passes: Int,
) -> Bool {
  (every span in spans { span.high <= height }) and every band in 0..count_in(height) {
    every depth in edge(band, height)..edge(band + 1, height) {
      is_listed(spans, depth)
        == not has_evidence(edge(band, height), edge(band + 1, height), evidence, passes)
    }
  }
}

pub spec fn is_too_large(old_chart: Chart, evidence: [Period], passes: Int) -> Bool {
  not fits_in_the_file(volume_below(count_in(old_chart.height()), old_chart, evidence, passes))
}

spec fn volume_below(band: Int, old_chart: Chart, evidence: [Period], passes: Int) -> Int {
  if band <= 0 { return old_chart.points[0].volume }
  (low, high) = (edge(band - 1, old_chart.height()), edge(band, old_chart.height()))
  held = if has_evidence(low, high, evidence, passes) {
    sales_say(low, high, evidence)
  } else {
    old_chart.reads(high) - old_chart.reads(low)
  }

  volume_below(band - 1, old_chart, evidence, passes) + max(held, 1)
}

spec fn has_evidence(low: Int, high: Int, evidence: [Period], passes: Int) -> Bool {
  opaque

  every depth in low..high { times_crossed(evidence, depth) >= passes }
}

// The fuel between two depths is all that was sold there, divided by how many times over the level
// fell that far, to the nearest unit.
spec fn sales_say(low: Int, high: Int, evidence: [Period]) -> Int {
  opaque

  fall = fall_between(low, high, evidence)
  if fall <= 0 { return 0 }
  (sold_between(low, high, evidence) * (high - low) / fall + 500_000) / 1_000_000
}

// This is in millionths.
spec fn sold_between(low: Int, high: Int, evidence: [Period]) -> Int {
  evidence.sum(period => period.exact_rate() * period.fall_between(low, high))
}

spec fn fall_between(low: Int, high: Int, evidence: [Period]) -> Int {
  evidence.sum(period => period.fall_between(low, high))
}

// Whatever the formula, a calibrated band never holds less than all of the periods that fell
// through it say, or more than all of them say. If they agree, it holds just that.
pub proof fn stays_within_the_evidence(
  band: Span,
  evidence: [Period],
  passes: Passes,
  least: Volume,
  most: Volume,
) {
  require band.low < band.high, has_evidence(band.low, band.high, evidence, passes)
  require every period in evidence {
    if period.fall_between(band.low, band.high) > 0 {
      least * period.fall() <= period.sold * band.height() <= most * period.fall()
    }
  }

  claim least <= sales_say(band.low, band.high, evidence) <= most

  mean_is_between(band, evidence, least, most)
  crossed_means_fell(band, evidence)
}
