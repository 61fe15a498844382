import ./helpers { box_chart }
import ./stretch { Mark }
import ./units { Depth }

// Only the depths from 400 to 600 mm are calibrated.
fn judged(short: Int, metered: Int, from: Depth, to: Depth) -> Comparison {
  uncalibrated = [Span { low: 0, high: 4000 }, Span { low: 6000, high: 10_000 }]
  stretch = Stretch {
    start: Mark { index: 0, time: 0, depth: from },
    end: Mark { index: 1, time: 600, depth: to },
  }

  judge(short, metered, stretch, Tank { chart: box_chart(), uncalibrated, noise_volume: 4000 })
}

test "the allowance has three parts, whichever way the level moved" {
  (from, to) = each((3000, 6500), (6500, 3000))
  expect judged(0, 100_199, from, to).allowed == 500 + 15_000 + 4000
}

test "a difference of just the allowance agrees" {
  expect [-4001, -4000, 4000, 4001].map(short => judged(short, 0, 4000, 6000).outcome)
    == [:over, :agrees, :agrees, :short]
}

test "a verdict is only uncertain if over half the fuel is uncalibrated" {
  expect judged(0, 0, 2999, 7000).is_uncertain
  expect not judged(0, 0, 3000, 7000).is_uncertain
  expect not judged(0, 0, 3000, 3000).is_uncertain
}
