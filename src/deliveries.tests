import ./gauge { PumpTotal }
import ./helpers { box_chart, chart_of, history_of }
import ./stretch { Mark }
import ./units { Depth }

// A delivery of these readings, with one more on each side. The new table has 12 L a millimetre.
fn assessed(rows: List<(Depth, PumpTotal?)>, noted: Int) -> Assessed {
  history = history_of([(0, 0)] + rows + [(0, 0)])
  stretch = Stretch {
    start: Mark { index: 1, time: 600, depth: rows[0].0 },
    end: Mark { index: rows.size, time: 600 * rows.size, depth: rows[rows.size - 1].0 },
  }

  tank = Tank {
    chart: chart_of([(0, 0), (10_000, 1_200_000)]),
    uncalibrated: [],
    noise_volume: 4000,
  }

  assess(Noted { stretch, noted }, Gauge { point_limit: 2, chart: box_chart(), history }, tank)
}

test "what arrived includes the sales, whatever was read between the two ends" {
  result = assessed([(9000, 500), (65_535, none), (10_000, 3500)], noted: 130_000)
  expect result.arrived == Arrived { by_old: 103_000, by_new: 123_000 }
  expect result.finding
    == :judged(Comparison { short: 7000, allowed: 4650, outcome: :short, is_uncertain: false })
}

test "a level that fell in a delivery is measured too" {
  expect assessed([(5000, 0), (4000, 0)], noted: 1).arrived?.by_new == -120_000
}

test "a delivery with a bad end, or a total that goes backward, can't be measured" {
  rows: List<(Depth, PumpTotal?)> = each(
    [(4000, none), (5000, 0)],
    [(4000, 0), (5000, none)],
    [(10_001, 0), (5000, 0)],
    [(4000, 0), (10_001, 0)],
    [(4000, 9), (4300, none), (4600, 8), (5000, 9)],
  )
  expect assessed(rows, noted: 120_000) is Assessed { arrived: none, finding: :unmeasured, .. }
  expect assessed(rows, noted: 0).finding == :no_note
}
