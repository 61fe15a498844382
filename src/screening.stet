// Decides which quiet periods of sales can be trusted. Fuel can be stolen while the pumps are
// running, and a float can stick, so each period is compared with the others near its depth.
part proofs/screening

import ./bands { count_in, edge }
import ./chart { Chart }
import ./periods { Period, are_in_order, measurable_sale }
import ./settings { Settings }
import ./units { Depth, Rate, Span, rate_scale, unscaled }

// Beyond the gauge's noise, a fall may disagree with its sales by this share of them.
const tolerance_percent = 5

// A fall through more than this share of the tank would blur the tank's shape.
const longest_fall_percent = 5

// Settling doesn't put a tank's old table out by more than this factor, either way.
const greatest_change = 2

pub type Verdict =
  | trusted
  | small_sale
  | long_fall
  | fell_too_little
  | fell_too_far(missing: Int)
  | gradual_loss(missing: Int)  // It's part of a run of periods that fell too far together.
  | gradual_gain                // The same, for a run that fell too little.
  | steady                      // Nothing was sold, and the level fell by no more than the noise.
  | fell_while_idle
  | explained  // It's a checked outage, and its first and last readings agree with each other.
  | ruled_out  // The level or the sales aren't known.

// How much more fuel left the tank in a period than was sold. `least` and `most` allow for the
// tolerance and the slope of the walls, but not for the gauge's noise.
pub data Balance { missing: Int, least: Int, most: Int }

// There's no balance if the period is ruled out, or too little is known of the tank at its depth.
pub data Screened { period: Period, verdict: Verdict, balance: Balance? }

// A stuck float or a jump in a pump's total could hide a loss of any size.
pub fn Screened.is_unchecked(self) -> Bool {
  @verdict is :ruled_out | :fell_too_little | :gradual_gain
}

// `rate` is the volume that's usually sold for each unit of depth in this span. It's well known if
// the falls behind it add up to a whole pass.
data Band { span: Span, rate: Rate, is_well_known: Bool }

pub fn screen(periods: [Period], old_chart: Chart, settings: Settings) -> List<Screened> {
  claim result.map(row => row.period) == periods
  claim every row in result {
    fits_the_activity(row, settings.noise) and not is_gradual(row.verdict)
  }

  claim every row in result {
    if row.period.checked_as() == :selling { is_judged_fairly(row, periods, old_chart, settings) }
  }

  usual = usual_rates(periods, old_chart, settings)
  rows = periods.map(period => {
    verdict: Verdict = match period.checked_as() {
      :selling => judge(period, usual, old_chart, settings)
      :idle => if period.fall() > settings.noise {
        :fell_while_idle
      } else {
        passing(period, :steady)
      }
      else => :ruled_out
    }

    Screened { period, verdict, balance: balance_of(period, usual) }
  })

  prove every row in rows {
    if row.period.checked_as() == :selling { is_judged_fairly(row, periods, old_chart, settings) }
  } by {
    verdict_is_fair(row, usual, periods, old_chart, settings)
  }

  rows
}

fn usual_rates(periods: [Period], old_chart: Chart, settings: Settings) -> List<Band> {
  claim are_stacked(result)
  claim are_medians(result, voters_in(periods, old_chart, settings), old_chart.height())

  voters = periods.filter(period => can_vote(period, old_chart, settings))
  prove voters == voters_in(periods, old_chart, settings)
  bands.up_to(old_chart.height()).map(span => {
    around = with_neighbors(span)
    Band {
      span,
      rate: median_rate(voters, span) else rate_by_chart(old_chart, span),
      is_well_known: voters.sum(period => period.span().overlap(around)) >= around.height(),
    }
  })
}

fn judge(period: Period, usual: [Band], old_chart: Chart, settings: Settings) -> Verdict {
  proved require are_stacked(usual)
  claim is_verdict(result, period, usual, old_chart, settings)
  claim not is_gradual(result) and result is not :steady | :fell_while_idle | :ruled_out
  claim if period.activity == :checked_outage {
    result is not :trusted | :small_sale | :long_fall
  } else {
    result != :explained
  }

  if disagreement(period, usual, settings) is some(verdict) { return verdict }
  by_size = verdict_by_size(period, old_chart, settings)
  if by_size == :fell_too_little { by_size } else { passing(period, by_size) }
}

// An outage that passes is never evidence, nor part of a slow leak.
fn passing(period: Period, with_totals: Verdict) -> Verdict {
  if period.activity == :checked_outage { :explained } else { with_totals }
}

pub fn trusted_periods(rows: [Screened]) -> List<Period> {
  claim result == rows.filter(row => row.verdict == :trusted).map(row => row.period)
  claim if are_in_order(rows.map(row => row.period)) { are_in_order(result) }

  var trusted = List<Period>()
  for row in rows {
    if row.verdict == :trusted { trusted.push(row.period) }
  }

  trusted
}

// Whether a period helps to say what's usual. Where the level has seldom been, a large theft or a
// jump in a pump's counter would otherwise outvote the rest.
fn can_vote(period: Period, old_chart: Chart, settings: Settings) -> Bool {
  claim result == is_voter(period, old_chart, settings)

  if period.activity != :selling { return false }
  if verdict_by_size(period, old_chart, settings) != :trusted { return false }
  old_rate = rate_by_chart(old_chart, period.span())
  old_rate <= period.rate() * greatest_change and period.rate() <= old_rate * greatest_change
}

fn verdict_by_size(period: Period, old_chart: Chart, settings: Settings) -> Verdict {
  if period.sold < measurable_sale(old_chart, settings) { return :small_sale }
  if period.fall() <= 0 { return :fell_too_little }
  if is_long_fall(period, old_chart.height()) { return :long_fall }
  :trusted
}

pub fn is_long_fall(period: Period, height: Depth) -> Bool {
  100 * period.fall() > longest_fall_percent * height
}

// Where the walls slope, the usual rate depends on just where the periods behind it fell. So a
// period only disagrees if it would a band lower and a band higher too.
fn disagreement(period: Period, usual: [Band], settings: Settings) -> Verdict? {
  proved require are_stacked(usual)

  (below, rate, above) = rates_near(period.span(), usual)
  allowed = i128(rate) * settings.noise + tolerance(period)
  if [below, rate, above].all(near => missing_at(near, period) < -allowed) {
    return :fell_too_little
  }

  if [below, rate, above].any(near => missing_at(near, period) <= allowed) { return none }
  :fell_too_far(Int(unscaled(missing_at(rate, period))))
}

fn balance_of(period: Period, usual: [Band]) -> Balance? {
  proved require are_stacked(usual)

  if period.checked_as() is not :idle | :selling { return none }
  if usual.any(band => not band.is_well_known and band.span.overlap(period.span()) > 0) {
    return none
  }

  (below, rate, above) = rates_near(period.span(), usual)
  (lower, here, higher) =
    (missing_at(below, period), missing_at(rate, period), missing_at(above, period))
  Balance {
    missing: Int(unscaled(here)),
    least: Int(unscaled(min(here, min(lower, higher)) - tolerance(period))),
    most: Int(unscaled(max(here, max(lower, higher)) + tolerance(period))),
  }
}

// The usual rates a band below a span, in it, and a band above it.
fn rates_near(span: Span, usual: [Band]) -> (Rate, Rate, Rate) {
  proved require are_stacked(usual)

  (band, top) = (usual[0].span.height(), usual[usual.size - 1].span.high)
  below = usual_rate(usual, span.moved(-min(band, span.low)))
  above = usual_rate(usual, span.moved(min(band, top - span.high)))
  (below, usual_rate(usual, span), above)
}

// This is in millionths.
fn tolerance(period: Period) -> i128 { i128(period.sold) * (rate_scale / 100 * tolerance_percent) }

// How much more fuel left the tank than was sold, if it holds `rate` for each unit of depth. Like a
// rate, it's in millionths.
fn missing_at(rate: Rate, period: Period) -> i128 {
  i128(rate) * period.fall() - i128(period.sold) * rate_scale
}

fn rate_by_chart(chart: Chart, span: Span) -> Rate {
  chart.volume_in(span) * rate_scale / span.height()
}

// The median is weighted by depth, so each pass of the level counts once, however many readings it
// took. It takes in the bands on both sides, so that even a single pass has something to be checked
// against. A tie goes to the higher rate, because a loss can only lower one.
fn median_rate(voters: [Period], band: Span) -> Rate? {
  proved require every period in voters { period.fall() > 0 }
  claim if result is some(rate) {
    is_median(rate, voters, band.low, band.high)
  } else {
    fall_around(voters, band.low, band.high, _ => true) == 0
  }

  around = with_neighbors(band)
  nearby =
    voters.filter(period => period.span().overlap(around) > 0).sorted_by(period => period.rate())
  total = nearby.sum(period => period.span().overlap(around))

  var below = 0
  for i, period in nearby {
    invariant below == nearby[..i].sum(earlier => earlier.span().overlap(around))
      and 2 * below <= total

    below += period.span().overlap(around)
    if 2 * below > total {
      proof middle_is_median(i, nearby, band)
      proof only_nearby_count(nearby, voters, band, period.exact_rate())
      return period.rate()
    }
  }

  proof only_nearby_count(nearby, voters, band, 0)
  none
}

fn with_neighbors(band: Span) -> Span {
  Span {
    low: max(0, band.low - band.height()),
    high: min(units.max_depth, band.high + band.height()),
  }
}

fn usual_rate(usual: [Band], span: Span) -> Rate {
  proved require are_stacked(usual)
  claim if span.height() > 0 {
    result == weighted_rates(usual, span.low, span.high) / span.height()
  }

  first = usual.partition_point(band => band.span.high < span.low)
  if span.height() == 0 { return usual[first].rate }

  end = usual.partition_point(band => band.span.low < span.high)

  // The other bands add nothing.
  prove every i in end..usual.size { span.high <= usual[i].span.low }
  prove weighted_rates(usual[..first], span.low, span.high) == 0
  prove weighted_rates(usual[end..], span.low, span.high) == 0
  Rate(usual[first..end].sum(band => i128(band.rate) * band.span.overlap(span)) / span.height())
}

// ## What a verdict has to be

pub spec fn fits_the_activity(row: Screened, noise: Int) -> Bool {
  match row.period.activity {
    :selling => row.verdict is not :steady | :fell_while_idle | :explained | :ruled_out
    :idle if row.period.start.depth - row.period.end.depth > noise =>
      row.verdict is :fell_while_idle | :gradual_loss(_)
    :idle => row.verdict == :steady or is_gradual(row.verdict)
    :checked_outage => if row.period.sold != 0 {
      row.verdict is :explained | :fell_too_little | :fell_too_far(_) or is_gradual(row.verdict)
    } else if row.period.start.depth - row.period.end.depth > noise {
      row.verdict is :fell_while_idle | :gradual_loss(_)
    } else {
      row.verdict is :explained | :fell_too_little or is_gradual(row.verdict)
    }
    :unmarked_rise => row.verdict is :ruled_out | :gradual_gain
    else => row.verdict == :ruled_out
  }
}

pub spec fn is_gradual(verdict: Verdict) -> Bool { verdict is :gradual_loss(_) | :gradual_gain }

// Only a fall that can be measured is trusted, and the verdict goes by the periods near it.
pub spec fn is_judged_fairly(
  row: Screened,
  periods: [Period],
  old_chart: Chart,
  settings: Settings,
) -> Bool {
  opaque

  voters = voters_in(periods, old_chart, settings)
  (row.verdict != :trusted or is_measurable(row.period, old_chart, settings))
    and every least: Rate {
      every most: Rate {
        follows_the_majority(row, least, most, voters, old_chart, settings)
      }
    }
}

// Suppose that most of the falls near this one sold from `least` to `most` for each unit of depth.
// Then it's trusted if it agrees with both of those. If it's well outside them, it's set aside, and
// any fuel that's missing is put at an amount between what the two call for.
spec fn follows_the_majority(
  row: Screened,
  least: Int,
  most: Int,
  voters: [Period],
  old_chart: Chart,
  settings: Settings,
) -> Bool {
  opaque

  (period, height, noise) = (row.period, old_chart.height(), settings.noise)
  if period.fall() <= 0 or period.sold < 0 or period.start.depth > height { return true }

  is_good = is_usual(least, most, period, 0, voters, height)
    and is_measurable(period, old_chart, settings)
    and agrees(period, least, noise)
    and agrees(period, most, noise)
  is_outvoted = is_usual(least, most, period, edge(1, height), voters, height)
  (lost_at_least, lost_at_most) = (shortfall(period, least), shortfall(period, most))
  allowed = margin(period, most, noise)

  (if is_good {
    row.verdict == if period.activity == :checked_outage { :explained } else { :trusted }
  })
    and (if is_outvoted and lost_at_most < -allowed { row.verdict == :fell_too_little })
    and if is_outvoted and lost_at_least > allowed {
      row.verdict is :fell_too_far(missing)
        and lost_at_least - 500_000 <= missing * 1_000_000 <= lost_at_most + 500_000
    }
}

// Around every band that's within `reach` of the period, most of the falling was done at a rate
// from `least` to `most`.
spec fn is_usual(
  least: Int,
  most: Int,
  period: Period,
  reach: Int,
  voters: [Period],
  height: Int,
) -> Bool {
  every band in 0..count_in(height) {
    (low, high) = (edge(band, height), edge(band + 1, height))
    if period.end.depth - reach < high and low < period.start.depth + reach {
      2 * fall_around(voters, low, high, rate => least <= rate <= most)
        > fall_around(voters, low, high, _ => true)
    }
  }
}

// How far those with certain rates fell through a band, and through as much again on each side.
spec fn fall_around(voters: [Period], low: Int, high: Int, counts: fn(Int) -> Bool) -> Int {
  voters.sum(period => if counts(period.exact_rate()) {
    period.fall_between(2 * low - high, 2 * high - low)
  } else {
    0
  })
}

spec fn voters_in(periods: [Period], old_chart: Chart, settings: Settings) -> [Period] {
  periods.filter(period => is_voter(period, old_chart, settings))
}

spec fn is_voter(period: Period, old_chart: Chart, settings: Settings) -> Bool {
  if period.activity != :selling or not is_measurable(period, old_chart, settings) { return false }
  held = old_chart.reads(period.start.depth) - old_chart.reads(period.end.depth)
  old_rate = held * 1_000_000 / period.fall()
  old_rate <= 2 * period.exact_rate() and period.exact_rate() <= 2 * old_rate
}

spec fn is_measurable(period: Period, old_chart: Chart, settings: Settings) -> Bool {
  period.sold >= measurable_sale(old_chart, settings)
    and 0 < 20 * period.fall() <= old_chart.height()
}

spec fn agrees(period: Period, rate: Int, noise: Int) -> Bool {
  -margin(period, rate, noise) <= shortfall(period, rate) <= margin(period, rate, noise)
}

// The fuel that left the tank unsold at this rate, in millionths.
spec fn shortfall(period: Period, rate: Int) -> Int {
  rate * period.fall() - period.sold * 1_000_000
}

// The noise and a twentieth of the sales, in millionths.
spec fn margin(period: Period, rate: Int, noise: Int) -> Int { rate * noise + period.sold * 50_000 }
