// Decides which quiet periods of sales can be trusted. Fuel can be stolen while the pumps are
// running, and a float can stick, so each period is compared with the others near its depth.
import ./bands
import ./chart { Chart }
import ./periods { Period, are_in_order, measurable_sale }
import ./settings { Settings }
import ./units { Rate, Span, rate_scale, unscaled }

// Beyond the gauge's noise, a fall may disagree with its sales by this share of them.
const tolerance_percent = 5

// A fall through more than this share of the tank would blur the tank's shape.
const longest_fall_percent = 5

// Settling doesn't put a tank's old table out by more than this factor, either way.
const greatest_change = 2

pub type Verdict = trusted | small_sale | long_fall | fell_too_little | fell_too_far(missing: Int)

pub data Screened { period: Period, verdict: Verdict }

// `rate` is the volume that's usually sold for each unit of depth in this span.
data Band { span: Span, rate: Rate }

pub fn screen(sales: [Period], old_chart: Chart, settings: Settings) -> List<Screened> {
  claim result.map(row => row.period) == sales
  claim every row in result {
    if row.verdict == :trusted { row.period.fall() > 0 }
  }

  voters = sales.filter(period => can_vote(period, old_chart, settings))

  usual = bands.up_to(old_chart.height()).map(span => {
    Band { span, rate: median_rate(voters, span) else rate_by_chart(old_chart, span) }
  })

  sales.map(period => {
    verdict =
      disagreement(period, usual, settings) else verdict_by_size(period, old_chart, settings)
    Screened { period, verdict }
  })
}

pub fn trusted_periods(sales: [Screened]) -> List<Period> {
  claim result == sales.filter(row => row.verdict == :trusted).map(row => row.period)
  claim if are_in_order(sales.map(row => row.period)) { are_in_order(result) }

  var trusted = List<Period>()
  for row in sales {
    if row.verdict == :trusted { trusted.push(row.period) }
  }

  trusted
}

// Whether a period helps to say what's usual. Where the level has seldom been, a large theft or a
// jump in a pump's counter would otherwise outvote the rest.
fn can_vote(period: Period, old_chart: Chart, settings: Settings) -> Bool {
  if verdict_by_size(period, old_chart, settings) != :trusted { return false }
  old_rate = rate_by_chart(old_chart, period.span())
  old_rate <= period.rate() * greatest_change and period.rate() <= old_rate * greatest_change
}

fn verdict_by_size(period: Period, old_chart: Chart, settings: Settings) -> Verdict {
  if period.sold < measurable_sale(old_chart, settings) { return :small_sale }
  if period.fall() <= 0 { return :fell_too_little }
  if 100 * period.fall() > longest_fall_percent * old_chart.height() { return :long_fall }
  :trusted
}

// Where the walls slope, the usual rate depends on just where the periods behind it fell. So a
// period only disagrees if it would a band lower and a band higher too.
fn disagreement(period: Period, usual: [Band], settings: Settings) -> Verdict? {
  (span, band) = (period.span(), usual[0].span.height())
  top = usual[usual.size - 1].span.high
  rate = usual_rate(usual, span)
  below = usual_rate(usual, span.moved(-min(band, span.low)))
  above = usual_rate(usual, span.moved(min(band, top - span.high)))

  allowed = i128(rate) * settings.noise + i128(period.sold) * (rate_scale / 100 * tolerance_percent)
  if [below, rate, above].all(near => missing_at(near, period) < -allowed) {
    return :fell_too_little
  }

  if [below, rate, above].any(near => missing_at(near, period) <= allowed) { return none }
  :fell_too_far(Int(unscaled(missing_at(rate, period))))
}

// How much more fuel left the tank than was sold, if it holds `rate` for each unit of depth. Like a
// rate, it's in millionths.
fn missing_at(rate: Rate, period: Period) -> i128 {
  i128(rate) * period.fall() - i128(period.sold) * rate_scale
}

fn rate_by_chart(chart: Chart, span: Span) -> Rate {
  chart.volume_in(span) * rate_scale / span.height()
}

// The median is weighted by depth, so each pass of the level counts once, however many readings it
// took. It takes in the bands on both sides, so that even a single pass has something to be checked
// against. A tie goes to the higher rate, because a loss can only lower one.
fn median_rate(voters: [Period], band: Span) -> Rate? {
  around = Span {
    low: max(0, band.low - band.height()),
    high: min(units.max_depth, band.high + band.height()),
  }

  nearby =
    voters.filter(period => period.span().overlap(around) > 0).sorted_by(period => period.rate())
  total = nearby.sum(period => period.span().overlap(around))

  var below = 0
  for period in nearby {
    below += period.span().overlap(around)
    if 2 * below > total { return period.rate() }
  }

  none
}

fn usual_rate(usual: [Band], span: Span) -> Rate {
  if span.height() == 0 {
    return usual[usual.partition_point(band => band.span.high < span.low)].rate
  }

  Rate(usual.sum(band => i128(band.rate) * band.span.overlap(span)) / span.height())
}
