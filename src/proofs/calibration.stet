// The arithmetic behind the claims about a band's volume.
part of calibration

proof fn volume_grows(low: Int, high: Int, old_chart: Chart, evidence: [Period], passes: Int) {
  require 0 <= low <= high
  claim volume_below(low, old_chart, evidence, passes)
    <= volume_below(high, old_chart, evidence, passes)

  if low < high { volume_grows(low, high - 1, old_chart, evidence, passes) }
}

proof fn crossed_means_fell(band: Span, evidence: [Period]) {
  require band.low < band.high
  claim times_crossed(evidence, band.low) <= fall_between(band.low, band.high, evidence)
}

// A rate is rounded down, which takes less than a millionth off each unit of depth.
proof fn rate_is_between(period: Period, height: Depth, least: Volume, most: Volume) {
  require period.fall() > 0, height > 0
  require least * period.fall() <= period.sold * height <= most * period.fall()
  claim least * 1_000_000 - 65_535 <= period.exact_rate() * height <= most * 1_000_000

  (rate, fall) = (period.exact_rate(), period.fall())
  prove rate * height * fall <= most * 1_000_000 * fall
}

proof fn mean_is_between(band: Span, evidence: [Period], least: Volume, most: Volume) {
  require band.low < band.high
  require every period in evidence {
    if period.fall_between(band.low, band.high) > 0 {
      least * period.fall() <= period.sold * band.height() <= most * period.fall()
    }
  }

  claim (least * 1_000_000 - 65_535) * fall_between(band.low, band.high, evidence)
    <= sold_between(band.low, band.high, evidence) * band.height()
    <= most * 1_000_000 * fall_between(band.low, band.high, evidence)

  if evidence.last() is some(period) {
    mean_is_between(band, evidence[..evidence.size - 1], least, most)
    fall = period.fall_between(band.low, band.high)
    if fall > 0 { rate_is_between(period, band.height(), least, most) }
  }
}
