// The whole job, from a gauge's history to a proposed table.
part proofs/rebuild

import ./calibration {
  fit, is_listed, is_too_large, lists_just_the_short_bands, stacks_the_bands, times_crossed,
}
import ./chart { Chart }
import ./drift { hide_no }
import ./gauge { Gauge }
import ./losses { Loss, Losses, are_all_reported, mark_the_uncertain }
import ./moving { Known, Misfit, Moved, move_to, sinks_a_calibrated_depth }
import ./periods {
  Period, are_in_order, describe_the_log, is_calm, is_checked_if_it_can_be, is_clear_idle_fall,
  is_quiet_sale, measurable_sale,
}
import ./screening { Screened, fits_the_activity, is_gradual, is_judged_fairly }
import ./settings { Settings }
import ./thinning { thin }
import ./units { Depth, Span, VolumeTooLarge }

pub data Rebuilt {
  proposal: Gauge,
  detailed: Chart,  // The table before it was moved, or cut down to the point limit.
  moved: Moved?,  // That table, moved to the known volume, if there is one and a table to write.
  thinning_error: Int,  // The most that keeping to the point limit moves a volume.
  rows: List<Screened>,  // Each period of the history, with the verdict on it.
  evidence: List<Period>,  // The periods that were trusted.
  losses: Losses,
}

pub fn rebuild(gauge: Gauge, settings: Settings, known: Known? = none) -> Rebuilt {
  proved require if known is some(given) { given.depth <= gauge.chart.height() }

  // The periods account for the whole log, and each has a fair verdict.
  claim if succeeds {
    describe_the_log(result.periods(), gauge.history, gauge.chart, settings)
      and result.checks_each_outage_that_it_can(gauge, settings)
      and (every row in result.rows { fits_the_activity(row, settings.noise) })
      and result.judges_the_sales_fairly(gauge, settings)
      and result.hides_no_drift(gauge, settings)
  }

  // The evidence is the trusted periods. Nothing disturbed them, and no time counts twice.
  claim if succeeds {
    result.evidence == evidence_in(gauge, settings)
      and result.evidence == trusted_in(result.rows)
      and are_undisturbed(result.evidence, gauge, settings)
      and are_in_order(result.evidence)
  }

  // The detailed table comes from the old one and the evidence alone, and each point has the volume
  // that they call for.
  claim if succeeds {
    result.detailed == fit(gauge.chart, result.evidence, settings.passes).chart
      and stacks_the_bands(result.detailed, gauge.chart, result.evidence, settings.passes)
      and result.lists_the_uncalibrated(gauge, settings)
  }

  // A history is only refused if the file can't hold those volumes.
  claim (fails VolumeTooLarge)
    == is_too_large(gauge.chart, evidence_in(gauge, settings), settings.passes)

  // A known volume moves any table that's written.
  claim if succeeds {
    if known is some(given) and result.is_any_depth_calibrated() {
      result.moved == move_to(given, fit(gauge.chart, result.evidence, settings.passes))
        and result.holds(given)
    } else {
      result.moved is none
    }
  }

  // It's only refused if there's a table to move, and it can't be moved there.
  claim if fails Misfit(misfit) {
    fitted = fit(gauge.chart, evidence_in(gauge, settings), settings.passes)
    known is some(given)
      and fitted.uncalibrated != [Span { low: 0, high: gauge.chart.height() }]
      and moving.applies(misfit, given, fitted)
  }

  // The proposal covers the whole tank, within the point limit. Like every Chart, it rises.
  claim if succeeds {
    result.proposal.chart == thin(result.uncut(), gauge.point_limit)
      and result.proposal.chart.height() == gauge.chart.height()
      and result.proposal.chart.points.size <= gauge.point_limit
      and result.is_cut_within_its_error()
  }

  // Each fall without sales is reported as a loss, however the log was cut up, and so is each
  // period that fell too far for its sales. No part of a loss is evidence.
  claim if succeeds {
    are_all_reported(result.losses, result.rows, result.detailed, settings.noise)
      and mark_the_uncertain(result.losses.events, result.rows, result.proposal.uncalibrated)
      and include_each_clear_fall(result.losses.events, gauge, settings)
      and are_apart(result.evidence, result.losses.events)
  } by {
    clear_falls_are_reported(result, gauge, settings)
    losses_are_not_evidence(result, settings)
  }

  all_periods = periods.split(gauge.history, gauge.chart, settings)
  each_alone = screening.screen(all_periods, gauge.chart, settings)
  rows = drift.mark(each_alone, measurable_sale(gauge.chart, settings))

  // Several claims need this, and are slow to find it.
  prove every row in rows { fits_the_activity(row, settings.noise) }
  evidence = screening.trusted_periods(rows)

  detailed = fit(gauge.chart, evidence, settings.passes)
  var moved: Moved? = none
  if known is some(given) and leaves_any_depth(detailed.uncalibrated, gauge.chart.height()) {
    moved = move_to(given, detailed)
  }

  // Only the proposal is moved. Losses are measured by the table as the sales gave it.
  uncut = moved?.chart else detailed.chart
  chart = thin(uncut, gauge.point_limit)
  Rebuilt {
    proposal: Gauge { point_limit: gauge.point_limit, chart, uncalibrated: detailed.uncalibrated },
    detailed: detailed.chart,
    moved,
    thinning_error: thinning.worst_error(uncut, chart),
    rows,
    evidence,
    losses: losses.find(rows, detailed, gauge.history, settings),
  }
}

pub fn Rebuilt.is_any_depth_calibrated(self) -> Bool {
  leaves_any_depth(@proposal.uncalibrated, @proposal.chart.height())
}

fn leaves_any_depth(uncalibrated: [Span], height: Depth) -> Bool {
  uncalibrated != [Span { low: 0, high: height }]
}

// ## What the periods have to be

pub spec fn Rebuilt.periods(self) -> [Period] { @rows.map(row => row.period) }

spec fn Rebuilt.checks_each_outage_that_it_can(self, gauge: Gauge, settings: Settings) -> Bool {
  every period in @periods() {
    is_checked_if_it_can_be(period, gauge.history, gauge.chart.height(), settings)
  }
}

// Sales go by most of the periods near them, unless they're part of a gradual loss or gain. So do
// those in a checked outage, or else its hours are unchecked.
spec fn Rebuilt.judges_the_sales_fairly(self, gauge: Gauge, settings: Settings) -> Bool {
  every row in @rows {
    is_left_unchecked = row.period.activity == :checked_outage and row.verdict == :fell_too_little
    if row.period.checked_as() == :selling and not (is_gradual(row.verdict) or is_left_unchecked) {
      is_judged_fairly(row, @periods(), gauge.chart, settings)
    }
  }
}

// No gradual loss or gain is left among the periods that passed.
spec fn Rebuilt.hides_no_drift(self, gauge: Gauge, settings: Settings) -> Bool {
  allowed = measurable_sale(gauge.chart, settings)
  hide_no(:loss, @rows, allowed) and hide_no(:gain, @rows, allowed)
}

// ## What the evidence has to be

// The periods that are still trusted once gradual losses and gains are set aside.
spec fn evidence_in(gauge: Gauge, settings: Settings) -> [Period] {
  all_periods = periods.split(gauge.history, gauge.chart, settings)
  each_alone = screening.screen(all_periods, gauge.chart, settings)
  trusted_in(drift.mark(each_alone, measurable_sale(gauge.chart, settings)))
}

spec fn trusted_in(rows: [Screened]) -> [Period] {
  rows.filter(row => row.verdict == :trusted).map(row => row.period)
}

// None has a delivery, a missing total or a fall without sales in it. Nor has any a delivery that
// wasn't marked, or the time that one takes to settle.
spec fn are_undisturbed(evidence: [Period], gauge: Gauge, settings: Settings) -> Bool {
  every period in evidence {
    is_quiet_sale(period, gauge.history, settings.settle)
      and is_calm(period, gauge.history, gauge.chart.height(), settings)
  }
}

// ## What the table has to be

// A depth that too little of the evidence fell through is listed as uncalibrated, and no other band
// is. There's a table to save if any band is left.
spec fn Rebuilt.lists_the_uncalibrated(self, gauge: Gauge, settings: Settings) -> Bool {
  (spans, top) = (@proposal.uncalibrated, gauge.chart.height())
  (every depth in 0..top {
    if times_crossed(@evidence, depth) < settings.passes { is_listed(spans, depth) }
  })
    and lists_just_the_short_bands(spans, top, @evidence, settings.passes)
    and @is_any_depth_calibrated() == any depth in 0..top { not is_listed(spans, depth) }
}

// The table that was cut down to the point limit.
spec fn Rebuilt.uncut(self) -> Chart { @moved?.chart else @detailed }

// The cut only drops points, and is out by no more than the error that's reported.
spec fn Rebuilt.is_cut_within_its_error(self) -> Bool {
  (every point in @proposal.chart.points { @uncut().points.has(point) })
    and every point in @uncut().points {
      (@proposal.chart.reads(point.depth) - point.volume).abs() <= @thinning_error
    }
}

// ## What a known volume has to do

// The table read exactly the known volume before it was cut. The sales show that there's fuel at a
// calibrated depth, so the move took none below zero.
spec fn Rebuilt.holds(self, known: Known) -> Bool {
  @uncut().reads(known.depth) == known.volume
    and @moved is some(moved)
    and not sinks_a_calibrated_depth(moved.by, @detailed, @proposal.uncalibrated)
}

// A known volume changes no loss and no period's verdict, and calibrates no depth.
pub proof fn known_only_moves_the_table(gauge: Gauge, settings: Settings, known: Known) {
  require known.depth <= gauge.chart.height()
  claim if rebuild(gauge, settings, known) returns moved
      and rebuild(gauge, settings) returns plain {
    differ_only_in_the_table(moved, plain)
  }
}

pub spec fn differ_only_in_the_table(one: Rebuilt, other: Rebuilt) -> Bool {
  one.losses == other.losses
    and identical(one.rows, other.rows)
    and one.detailed == other.detailed
    and one.proposal.uncalibrated == other.proposal.uncalibrated
}

// ## What the losses have to be

// Take any two readings between which nothing was going on, and yet the level fell by more than
// three times the noise. One loss runs from the first of them, or before, to the last, or after.
spec fn include_each_clear_fall(events: [Loss], gauge: Gauge, settings: Settings) -> Bool {
  opaque

  every last in 0..gauge.history.readings.size {
    every first in 0..last {
      if is_clear_idle_fall(first, last, gauge.history, gauge.chart.height(), settings) {
        any loss in events { loss.start.index <= first and last <= loss.end.index }
      }
    }
  }
}

spec fn are_apart(evidence: [Period], events: [Loss]) -> Bool {
  opaque

  every period in evidence {
    every loss in events {
      every step: Int { not (period.has_step(step) and loss.has_step(step)) }
    }
  }
}
