// Decides whether a difference from the delivery notes is more than measuring can explain.
import ./chart { Chart }
import ./stretch { Stretch }
import ./units { Span }

// A tanker's meter or the pumps may be out by one part in this many.
const meter_parts = 200

// The same, for the table at uncalibrated depths.
const uncalibrated_parts = 10

// The chart is the new table before it's moved or cut to the point limit. The moved one would give
// other differences, where it bottoms out. `noise_volume` is the fuel in four times --noise.
pub data Tank { chart: Chart, uncalibrated: List<Span>, noise_volume: Int, moved_by: Int = 0 }

pub type Outcome = agrees | short | over

// `short` is negative if there's more fuel than there should be.
pub data Comparison { short: Int, allowed: Int, outcome: Outcome, is_uncertain: Bool }

// Judges a shortage over a stretch of the log, in which a meter counted `metered`.
pub fn judge(short: Int, metered: Int, stretch: Stretch, tank: Tank) -> Comparison {
  require metered >= 0
  claim is_judged(result, short, metered, stretch, tank)

  between = stretch.span()
  uncalibrated = tank.uncalibrated.sum(span => fuel_in_both(span, between, tank.chart))
  allowed = metered / meter_parts + uncalibrated / uncalibrated_parts + tank.noise_volume
  Comparison {
    short,
    allowed,
    outcome: if short > allowed { :short } else if short < -allowed { :over } else { :agrees },
    is_uncertain: 2 * uncalibrated > tank.chart.volume_in(between),
  }
}

fn fuel_in_both(one: Span, other: Span, chart: Chart) -> Int {
  claim result == fuel_between(max(other.low, one.low), min(other.high, one.high), chart)

  (low, high) = (max(one.low, other.low), min(one.high, other.high))
  if low < high { chart.volume_in(Span { low, high }) } else { 0 }
}

pub spec fn is_judged(
  comparison: Comparison,
  short: Int,
  metered: Int,
  stretch: Stretch,
  tank: Tank,
) -> Bool {
  (low, high) =
    (min(stretch.start.depth, stretch.end.depth), max(stretch.start.depth, stretch.end.depth))
  uncalibrated = uncalibrated_fuel(low, high, tank)
  allowed = metered * 5 / 1000 + uncalibrated / 10 + tank.noise_volume

  comparison.short == short
    and comparison.allowed == allowed
    and (comparison.outcome == :short) == (short > allowed)
    and (comparison.outcome == :agrees) == (short.abs() <= allowed)
    and comparison.is_uncertain == (2 * uncalibrated > fuel_between(low, high, tank.chart))
}

spec fn uncalibrated_fuel(low: Int, high: Int, tank: Tank) -> Int {
  tank.uncalibrated.sum(span => fuel_between(max(low, span.low), min(high, span.high), tank.chart))
}

spec fn fuel_between(low: Int, high: Int, chart: Chart) -> Int {
  if low < high { chart.reads(high) - chart.reads(low) } else { 0 }
}
