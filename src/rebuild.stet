// The whole job, from a gauge's history to a proposed table.
import ./calibration { fit, is_listed, times_crossed }
import ./gauge { Gauge }
import ./losses { Losses }
import ./periods { Period, are_in_order, is_calm, is_quiet_sale }
import ./screening { Screened }
import ./settings { Settings }
import ./thinning { thin }
import ./units { Span }

pub data Rebuilt {
  proposal: Gauge,
  thinning_error: Int,     // The most that keeping to the point limit moves a volume.
  periods: List<Period>,   // The whole history.
  sales: List<Screened>,   // Those periods in which the activity was `selling`.
  evidence: List<Period>,  // Those sales that were trusted.
  losses: Losses,
}

pub fn rebuild(gauge: Gauge, settings: Settings) -> Rebuilt {
  // The table covers the whole tank, within the point limit. Like every Chart, it rises.
  claim if succeeds { result.proposal.chart.height() == gauge.chart.height() }
  claim if succeeds { result.proposal.chart.points.size <= gauge.point_limit }

  // The table is worked out from the old one and the evidence alone.
  claim if succeeds {
    result.proposal.chart
      == thin(fit(gauge.chart, result.evidence, settings.passes).chart, gauge.point_limit)
  }

  // The evidence has no delivery, no missing total and no fall without sales in it.
  claim if succeeds {
    every period in result.evidence { is_quiet_sale(period, gauge.history, settings.settle) }
  }

  // Nor has it a delivery that wasn't marked, or the time that one takes to settle.
  claim if succeeds {
    every period in result.evidence {
      is_calm(period, gauge.history, gauge.chart.height(), settings)
    }
  }

  // No stretch of the history counts as evidence twice.
  claim if succeeds { are_in_order(result.evidence) }

  // A depth that too little of the evidence fell through is listed as uncalibrated.
  claim if succeeds {
    every depth in 0..gauge.chart.height() {
      if times_crossed(result.evidence, depth) < settings.passes {
        is_listed(result.proposal.uncalibrated, depth)
      }
    }
  }

  all_periods = periods.split(gauge.history, gauge.chart, settings)
  selling = all_periods.filter(period => period.activity == :selling)
  prove are_in_order(selling)
  sales = screening.screen(selling, gauge.chart, settings)
  evidence = screening.trusted_periods(sales)

  detailed = fit(gauge.chart, evidence, settings.passes)
  chart = thin(detailed.chart, gauge.point_limit)
  Rebuilt {
    proposal: Gauge { point_limit: gauge.point_limit, chart, uncalibrated: detailed.uncalibrated },
    thinning_error: thinning.worst_error(detailed.chart, chart),
    periods: all_periods,
    sales,
    evidence,
    losses: losses.find(all_periods, sales, detailed, settings.noise),
  }
}

pub fn Rebuilt.is_any_depth_calibrated(self) -> Bool {
  @proposal.uncalibrated != [Span { low: 0, high: @proposal.chart.height() }]
}
