// Why a weighted median follows the majority, and so why each verdict is fair.
part of screening

// No more than half of the falling was at a lower rate, and no more than half at a higher one.
spec fn is_median(median: Int, voters: [Period], low: Int, high: Int) -> Bool {
  total = fall_around(voters, low, high, _ => true)
  2 * fall_around(voters, low, high, rate => rate < median) <= total
    and 2 * fall_around(voters, low, high, rate => rate > median) <= total
}

spec fn are_medians(usual: [Band], voters: [Period], height: Int) -> Bool {
  usual.size == count_in(height) and every i, band in usual {
    band.span.low == edge(i, height)
      and band.span.high == edge(i + 1, height)
      and (fall_around(voters, band.span.low, band.span.high, _ => true) == 0
        or is_median(band.rate, voters, band.span.low, band.span.high))
  }
}

spec fn are_stacked(usual: [Band]) -> Bool {
  every i in 1..usual.size { usual[i].span.low == usual[i - 1].span.high }
}

spec fn weighted_rates(usual: [Band], low: Int, high: Int) -> Int {
  usual.sum(band => band.rate * max(0, min(band.span.high, high) - max(band.span.low, low)))
}

proof fn middle_is_median(at: Int, nearby: [Period], band: Span) {
  require 0 <= at < nearby.size
  require every i in 0..at { nearby[i].exact_rate() <= nearby[at].exact_rate() }
  require every i in at..nearby.size { nearby[at].exact_rate() <= nearby[i].exact_rate() }
  require 2 * fall_around(nearby[..at], band.low, band.high, _ => true)
    <= fall_around(nearby, band.low, band.high, _ => true)
    <= 2 * fall_around(nearby[..at + 1], band.low, band.high, _ => true)
  claim is_median(nearby[at].exact_rate(), nearby, band.low, band.high)

  (median, low, high) = (nearby[at].exact_rate(), band.low, band.high)
  prove fall_around(nearby[..at], low, high, rate => rate < median)
    <= fall_around(nearby[..at], low, high, _ => true)
  prove fall_around(nearby[at + 1..], low, high, rate => rate > median)
    <= fall_around(nearby[at + 1..], low, high, _ => true)
}

proof fn only_nearby_count(nearby: [Period], voters: [Period], band: Span, median: Int) {
  require is_permutation(
    nearby,
    voters.filter(
      period => period.fall_between(2 * band.low - band.high, 2 * band.high - band.low) > 0
    ),
  )
  claim fall_around(nearby, band.low, band.high, _ => true)
    == fall_around(voters, band.low, band.high, _ => true)
  claim is_median(median, nearby, band.low, band.high)
    == is_median(median, voters, band.low, band.high)

  same_fall(nearby, voters, band.low, band.high, rate => rate < median)
  same_fall(nearby, voters, band.low, band.high, rate => rate > median)
}

proof fn same_fall(
  nearby: [Period],
  voters: [Period],
  low: Int,
  high: Int,
  counts: fn(Int) -> Bool,
) {
  require is_permutation(
    nearby,
    voters.filter(period => period.fall_between(2 * low - high, 2 * high - low) > 0),
  )
  claim fall_around(nearby, low, high, counts) == fall_around(voters, low, high, counts)
}

proof fn median_follows_most(
  median: Int,
  least: Int,
  most: Int,
  voters: [Period],
  low: Int,
  high: Int,
) {
  require fall_around(voters, low, high, _ => true) == 0 or is_median(median, voters, low, high)
  require 2 * fall_around(voters, low, high, rate => least <= rate <= most)
    > fall_around(voters, low, high, _ => true)
  claim least <= median <= most

  prove fall_around(voters, low, high, rate => least <= rate <= most)
    <= fall_around(voters, low, high, _ => true)
}

proof fn mean_of_bands(count: Int, usual: [Band], low: Int, high: Int, least: Int, most: Int) {
  require 1 <= count <= usual.size, 0 <= low <= high, usual[0].span.low == 0
  require are_stacked(usual)
  require every band in usual {
    if low < band.span.high and band.span.low < high { least <= band.rate <= most }
  }

  claim least * max(0, min(usual[count - 1].span.high, high) - low)
    <= weighted_rates(usual[..count], low, high)
    <= most * max(0, min(usual[count - 1].span.high, high) - low)

  band = usual[count - 1]
  shared = max(0, min(band.span.high, high) - max(band.span.low, low))
  if count > 1 { mean_of_bands(count - 1, usual, low, high, least, most) }
  prove weighted_rates(usual[..count], low, high)
    == weighted_rates(usual[..count - 1], low, high) + band.rate * shared
  prove least * shared <= band.rate * shared <= most * shared
  prove max(0, min(band.span.high, high) - low) == max(0, min(band.span.low, high) - low) + shared
}

// The usual rate is within the bounds for the period's own depths, moved by up to `reach`.
proof fn usual_rate_is_between(
  shift: Int,
  reach: Int,
  period: Period,
  least: Int,
  most: Int,
  usual: [Band],
  voters: [Period],
  height: Int,
) {
  require are_medians(usual, voters, height), is_usual(least, most, period, reach, voters, height)
  require -reach <= shift <= reach,
    0 <= period.end.depth + shift < period.start.depth + shift <= height
  claim least
    <= weighted_rates(usual, period.end.depth + shift, period.start.depth + shift) / period.fall()
    <= most

  (low, high) = (period.end.depth + shift, period.start.depth + shift)
  prove every band in usual {
    if low < band.span.high and band.span.low < high { least <= band.rate <= most }
  } by {
    median_follows_most(band.rate, least, most, voters, band.span.low, band.span.high)
  }

  prove usual[usual.size - 1].span.high == height
  mean_of_bands(usual.size, usual, low, high, least, most)
}

// The usual rate at the period's depths, if they were moved by `shift`.
spec fn rate_near(period: Period, shift: Int, usual: [Band]) -> Int {
  require period.fall() > 0

  weighted_rates(usual, period.end.depth + shift, period.start.depth + shift) / period.fall()
}

// All that the proof needs to know of `judge`.
spec fn is_verdict(
  verdict: Verdict,
  period: Period,
  usual: [Band],
  old_chart: Chart,
  settings: Settings,
) -> Bool {
  opaque

  if verdict == :trusted and not is_measurable(period, old_chart, settings) { return false }
  if period.fall() <= 0 or usual.size == 0 { return true }
  (band, top) = (usual[0].span.height(), usual[usual.size - 1].span.high)
  rate = rate_near(period, 0, usual)
  here = shortfall(period, rate)
  below = shortfall(period, rate_near(period, -min(band, period.end.depth), usual))
  above = shortfall(period, rate_near(period, min(band, top - period.start.depth), usual))
  allowed = margin(period, rate, settings.noise)

  if below < -allowed and here < -allowed and above < -allowed {
    return verdict == :fell_too_little
  }

  if below > allowed and here > allowed and above > allowed {
    return verdict is :fell_too_far(missing)
      and here - 500_000 <= missing * 1_000_000 <= here + 500_000
  }

  verdict == (if period.activity == :checked_outage { :explained } else { :trusted })
    or not is_measurable(period, old_chart, settings)
}

proof fn verdict_is_fair(
  row: Screened,
  usual: [Band],
  periods: [Period],
  old_chart: Chart,
  settings: Settings,
) {
  require are_medians(usual, voters_in(periods, old_chart, settings), old_chart.height())
  require is_verdict(row.verdict, row.period, usual, old_chart, settings)
  claim is_judged_fairly(row, periods, old_chart, settings)

  voters = voters_in(periods, old_chart, settings)
  prove every least: Rate {
    every most: Rate {
      follows_the_majority(row, least, most, voters, old_chart, settings)
    }
  } by {
    verdict_follows(row, least, most, usual, voters, old_chart, settings)
  }
}

proof fn verdict_follows(
  row: Screened,
  least: Rate,
  most: Rate,
  usual: [Band],
  voters: [Period],
  old_chart: Chart,
  settings: Settings,
) {
  require are_medians(usual, voters, old_chart.height())
  require is_verdict(row.verdict, row.period, usual, old_chart, settings)
  claim follows_the_majority(row, least, most, voters, old_chart, settings)

  (period, height, noise) = (row.period, old_chart.height(), settings.noise)
  if period.fall() > 0 and period.start.depth <= height {
    prove usual[0].span.height() == edge(1, height) and usual[usual.size - 1].span.high == height
    rate = rate_near(period, 0, usual)
    if is_usual(least, most, period, 0, voters, height) {
      usual_rate_is_between(0, 0, period, least, most, usual, voters, height)
      between_rates(period, least, rate, most, noise)
    }

    reach = edge(1, height)
    if is_usual(least, most, period, reach, voters, height) {
      (down, up) = (-min(reach, period.end.depth), min(reach, height - period.start.depth))
      usual_rate_is_between(down, reach, period, least, most, usual, voters, height)
      usual_rate_is_between(up, reach, period, least, most, usual, voters, height)
      between_rates(period, least, rate_near(period, down, usual), most, noise)
      between_rates(period, least, rate_near(period, up, usual), most, noise)
    }
  }
}

proof fn between_rates(period: Period, least: Int, rate: Int, most: Int, noise: Depth) {
  require period.fall() > 0, 0 <= least <= rate <= most
  claim shortfall(period, least) <= shortfall(period, rate) <= shortfall(period, most)
  claim margin(period, rate, noise) <= margin(period, most, noise)
  claim if period.sold >= 0 { margin(period, rate, noise) >= 0 }
  claim if agrees(period, least, noise) and agrees(period, most, noise) {
    agrees(period, rate, noise)
  }
}
