// The whole job, from a gauge's history to a proposed table.
part proofs/rebuild

import ./calibration {
  fit, is_listed, is_too_large, lists_just_the_short_bands, stacks_the_bands, times_crossed,
}
import ./chart { Chart }
import ./drift { hide_no }
import ./gauge { Gauge }
import ./losses { Loss, Losses, are_all_reported, mark_the_uncertain }
import ./moving { Known, Misfit, Moved, move_to, sinks_a_calibrated_depth }
import ./periods {
  Period, are_in_order, describe_the_log, is_checked_if_it_can_be, is_calm, is_clear_idle_fall,
  is_quiet_sale, measurable_sale,
}
import ./screening { Screened, fits_the_activity, is_gradual, is_judged_fairly }
import ./settings { Settings }
import ./thinning { thin }
import ./units { Depth, Span, VolumeTooLarge }

pub data Rebuilt {
  proposal: Gauge,
  detailed: Chart,  // The table before it was moved, or cut down to the point limit.
  moved: Moved?,  // That table, moved to the known volume, if there is one and a table to write.
  thinning_error: Int,  // The most that keeping to the point limit moves a volume.
  rows: List<Screened>,  // Each period of the history, with the verdict on it.
  evidence: List<Period>,  // The periods that were trusted.
  losses: Losses,
}

pub fn rebuild(gauge: Gauge, settings: Settings, known: Known? = none) -> Rebuilt {
  proved require if known is some(given) { given.depth <= gauge.chart.height() }

  // The table covers the whole tank, within the point limit. Like every Chart, it rises.
  claim if succeeds { result.proposal.chart.height() == gauge.chart.height() }
  claim if succeeds { result.proposal.chart.points.size <= gauge.point_limit }

  // The table is worked out from the old one, the evidence and any known volume alone.
  claim if succeeds {
    result.detailed == fit(gauge.chart, result.evidence, settings.passes).chart
  }

  claim if succeeds {
    if known is some(given) and result.is_any_depth_calibrated() {
      result.moved == move_to(given, fit(gauge.chart, result.evidence, settings.passes))
    } else {
      result.moved is none
    }
  }

  claim if succeeds {
    result.proposal.chart == thin(result.uncut(), gauge.point_limit)
  }

  // Any table that's written read exactly the known volume before it was cut.
  claim if succeeds and known is some(given) and result.is_any_depth_calibrated() {
    result.uncut().reads(given.depth) == given.volume
  }

  // The sales show that there's fuel at a calibrated depth, so the move takes none below zero.
  claim if succeeds and result.moved is some(moved) {
    not sinks_a_calibrated_depth(moved.by, result.detailed, result.proposal.uncalibrated)
  }

  // A known volume is only refused if there's a table to move, and it can't be moved there.
  claim if fails Misfit(misfit) {
    fitted = fit(gauge.chart, evidence_in(gauge, settings), settings.passes)
    known is some(given)
      and fitted.uncalibrated != [Span { low: 0, high: gauge.chart.height() }]
      and moving.applies(misfit, given, fitted)
  }

  // Each point has the volume that the evidence calls for, apart from that move, and in between the
  // proposal is out by no more than the error that's reported.
  claim if succeeds {
    stacks_the_bands(result.detailed, gauge.chart, result.evidence, settings.passes)
  }

  claim if succeeds {
    every point in result.proposal.chart.points { result.uncut().points.has(point) }
  }

  claim if succeeds {
    every point in result.uncut().points {
      (result.proposal.chart.reads(point.depth) - point.volume).abs() <= result.thinning_error
    }
  }

  // The evidence is the periods that are still trusted once gradual losses and gains are set aside.
  // A history is only refused if that evidence calls for more fuel than the file can hold.
  claim if succeeds { result.evidence == evidence_in(gauge, settings) }
  claim (fails VolumeTooLarge)
    == is_too_large(gauge.chart, evidence_in(gauge, settings), settings.passes)

  // The evidence has no delivery, no missing total and no fall without sales in it.
  claim if succeeds {
    every period in result.evidence { is_quiet_sale(period, gauge.history, settings.settle) }
  }

  // Nor has it a delivery that wasn't marked, or the time that one takes to settle.
  claim if succeeds {
    every period in result.evidence {
      is_calm(period, gauge.history, gauge.chart.height(), settings)
    }
  }

  // No stretch of the history counts as evidence twice.
  claim if succeeds { are_in_order(result.evidence) }

  // A depth that too little of the evidence fell through is listed as uncalibrated.
  claim if succeeds {
    every depth in 0..gauge.chart.height() {
      if times_crossed(result.evidence, depth) < settings.passes {
        is_listed(result.proposal.uncalibrated, depth)
      }
    }
  }

  // No other band is, and there's a table to save if any band is left.
  claim if succeeds {
    lists_just_the_short_bands(
      result.proposal.uncalibrated,
      gauge.chart.height(),
      result.evidence,
      settings.passes,
    )
  }

  claim if succeeds {
    result.is_any_depth_calibrated()
      == any depth in 0..gauge.chart.height() { not is_listed(result.proposal.uncalibrated, depth) }
  }

  // The periods account for the whole log, and each has a verdict.
  claim if succeeds {
    describe_the_log(result.periods(), gauge.history, gauge.chart, settings)
  }

  claim if succeeds {
    every period in result.periods() {
      is_checked_if_it_can_be(period, gauge.history, gauge.chart.height(), settings)
    }
  }

  claim if succeeds {
    every row in result.rows { fits_the_activity(row, settings.noise) }
  }

  // The sales that agree with most of the periods near them are the evidence, unless they're part
  // of a gradual loss or gain. None of those is left among the periods that passed.
  claim if succeeds {
    allowed = measurable_sale(gauge.chart, settings)
    hide_no(:loss, result.rows, allowed) and hide_no(:gain, result.rows, allowed)
  }

  claim if succeeds {
    every row in result.rows {
      if row.period.activity == :selling and not is_gradual(row.verdict) {
        is_judged_fairly(row, result.periods(), gauge.chart, settings)
      }
    }
  }

  // Sales with missing totals are judged in the same way, or else their hours are unchecked.
  claim if succeeds {
    every row in result.rows {
      if row.period.checked_as() == :selling
          and not is_gradual(row.verdict)
          and row.verdict != :fell_too_little {
        is_judged_fairly(row, result.periods(), gauge.chart, settings)
      }
    }
  }

  claim if succeeds {
    result.evidence == result.rows.filter(row => row.verdict == :trusted).map(row => row.period)
  }

  // Each fall without sales is reported, and so is each period that fell too far for its sales.
  claim if succeeds {
    are_all_reported(result.losses, result.rows, result.detailed, settings.noise)
  }

  claim if succeeds {
    mark_the_uncertain(result.losses.events, result.rows, result.proposal.uncalibrated)
  }

  // However the log was cut up, a clear fall while nothing was sold lies within a reported loss.
  claim if succeeds {
    include_each_clear_fall(result.losses.events, gauge, settings)
  } by {
    clear_falls_are_reported(result, gauge, settings)
  }

  // No part of a reported loss is evidence.
  claim if succeeds { are_apart(result.evidence, result.losses.events) } by {
    losses_are_not_evidence(result, settings)
  }

  all_periods = periods.split(gauge.history, gauge.chart, settings)
  each_alone = screening.screen(all_periods, gauge.chart, settings)
  rows = drift.mark(each_alone, measurable_sale(gauge.chart, settings))

  // Several claims need this, and are slow to find it.
  prove every row in rows { fits_the_activity(row, settings.noise) }
  evidence = screening.trusted_periods(rows)

  detailed = fit(gauge.chart, evidence, settings.passes)
  var moved: Moved? = none
  if known is some(given) and leaves_any_depth(detailed.uncalibrated, gauge.chart.height()) {
    moved = move_to(given, detailed)
  }

  // Only the proposal is moved. Losses are measured by the table as the sales gave it.
  uncut = moved?.chart else detailed.chart
  chart = thin(uncut, gauge.point_limit)
  Rebuilt {
    proposal: Gauge { point_limit: gauge.point_limit, chart, uncalibrated: detailed.uncalibrated },
    detailed: detailed.chart,
    moved,
    thinning_error: thinning.worst_error(uncut, chart),
    rows,
    evidence,
    losses: losses.find(rows, detailed, gauge.history, settings),
  }
}

pub fn Rebuilt.is_any_depth_calibrated(self) -> Bool {
  leaves_any_depth(@proposal.uncalibrated, @proposal.chart.height())
}

fn leaves_any_depth(uncalibrated: [Span], height: Depth) -> Bool {
  uncalibrated != [Span { low: 0, high: height }]
}

pub spec fn Rebuilt.periods(self) -> [Period] { @rows.map(row => row.period) }

// The table that was cut down to the point limit.
spec fn Rebuilt.uncut(self) -> Chart { @moved?.chart else @detailed }

// A known volume changes no loss and no period's verdict, and calibrates no depth.
pub proof fn known_only_moves_the_table(gauge: Gauge, settings: Settings, known: Known) {
  require known.depth <= gauge.chart.height()
  claim if rebuild(gauge, settings, known) returns moved
      and rebuild(gauge, settings) returns plain {
    differ_only_in_the_table(moved, plain)
  }
}

pub spec fn differ_only_in_the_table(one: Rebuilt, other: Rebuilt) -> Bool {
  one.losses == other.losses
    and identical(one.rows, other.rows)
    and one.detailed == other.detailed
    and one.proposal.uncalibrated == other.proposal.uncalibrated
}

spec fn evidence_in(gauge: Gauge, settings: Settings) -> [Period] {
  all_periods = periods.split(gauge.history, gauge.chart, settings)
  each_alone = screening.screen(all_periods, gauge.chart, settings)
  drift.mark(each_alone, measurable_sale(gauge.chart, settings))
    .filter(row => row.verdict == :trusted)
    .map(row => row.period)
}

// Take any two readings between which nothing was going on, and yet the level fell by more than
// three times the noise. One loss runs from the first of them, or before, to the last, or after.
spec fn include_each_clear_fall(events: [Loss], gauge: Gauge, settings: Settings) -> Bool {
  opaque

  every last in 0..gauge.history.readings.size {
    every first in 0..last {
      if is_clear_idle_fall(first, last, gauge.history, gauge.chart.height(), settings) {
        any loss in events { loss.start.index <= first and last <= loss.end.index }
      }
    }
  }
}

spec fn are_apart(evidence: [Period], events: [Loss]) -> Bool {
  opaque

  every period in evidence {
    every loss in events {
      every step: Int { not (period.has_step(step) and loss.has_step(step)) }
    }
  }
}
