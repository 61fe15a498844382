// How the claims of the stages add up to those about the whole job.
part of rebuild

proof fn clear_falls_are_reported(rebuilt: Rebuilt, gauge: Gauge, settings: Settings) {
  require describe_the_log(rebuilt.periods(), gauge.history, gauge.chart, settings)
  require are_all_reported(rebuilt.losses, rebuilt.rows, rebuilt.detailed, settings.noise)
  require every row in rebuilt.rows { fits_the_activity(row, settings.noise) }
  claim include_each_clear_fall(rebuilt.losses.events, gauge, settings)

  prove every last in 0..gauge.history.readings.size {
    every first in 0..last {
      if is_clear_idle_fall(first, last, gauge.history, gauge.chart.height(), settings) {
        any loss in rebuilt.losses.events { loss.start.index <= first and last <= loss.end.index }
      }
    }
  } by {
    periods.clear_fall_is_in_one_period(
      first,
      last,
      rebuilt.periods(),
      gauge.history,
      gauge.chart,
      settings,
    )
  }
}

proof fn losses_are_not_evidence(rebuilt: Rebuilt, settings: Settings) {
  require are_in_order(rebuilt.periods())
  require every period in rebuilt.evidence {
    any row in rebuilt.rows { row.period == period and row.verdict == :trusted }
  }

  require are_all_reported(rebuilt.losses, rebuilt.rows, rebuilt.detailed, settings.noise)
  claim are_apart(rebuilt.evidence, rebuilt.losses.events)
}
