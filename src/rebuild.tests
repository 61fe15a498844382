import random
import ./chart { Chart }
import ./gauge { History, Reading }
import ./sample

// The most that the table is out by, in litres, about the fuel between two depths in this span.
fn error_against_the_tank(chart: Chart, span: Span) -> F64 {
  var lowest = F64.infinity(), highest = -F64.infinity()
  for depth in span.low..=span.high by 10 {
    error = F64(chart.volume_at(depth)) / 100.0 - sample.true_litres(F64(depth) / 10.0)
    (lowest, highest) = (min(lowest, error), max(highest, error))
  }

  highest - lowest
}

const working_depths = Span { low: 5500, high: 17_500 }

test "the settled tank's true shape is recovered" {
  // Errors in readings only cancel within an unbroken run of sales, and frequent readings break the
  // runs up. Over 60 seeds, that scatters the 26,000 L between these depths by about 23 L with a
  // reading every 2 minutes, and by 5 L with one every 10 or 30.
  (interval, allowed) = each((2, 70.0), (10, 20.0), (30, 20.0))
  gauge = sample.month(each(1, 2, 3), interval)
  proposal = rebuild(gauge, Settings {}).proposal
  expect proposal.uncalibrated.all(span => span.overlap(working_depths) == 0)
  expect error_against_the_tank(gauge.chart, working_depths) > 150.0
  expect error_against_the_tank(proposal.chart, working_depths) < allowed
}

test "depths that the level never reached are uncalibrated" {
  month = sample.month()
  uncalibrated = rebuild(month, Settings {}).proposal.uncalibrated
  depths = month.history.readings.map(reading => reading.depth).sorted()
  expect uncalibrated[0].low == 0 and uncalibrated[0].high >= depths[0]
  expect uncalibrated.last() is some(top)
    and top.low <= depths[depths.size - 1]
    and top.high == 25_000
}

// Whether the spec rules out the time from one reading to the next. This is from its words alone.
fn is_ruled_out(before: Reading, after: Reading, history: History) -> Bool {
  history.deliveries.any(delivery => delivery.start <= after.time and before.time <= delivery.end)
    or (before.totals + after.totals).has(none)
    or before.totals == after.totals
}

fn with_readings(gauge: Gauge, readings: List<Reading>) -> Gauge {
  Gauge { ..gauge, history: History { ..gauge.history, readings } }
}

test "depths that are read amid ruled-out periods make no difference to the table" {
  month = sample.month()
  var readings = copy month.history.readings, rng = random.new(each(1, 2, 3)), changed = 0
  for i in 1..readings.size - 1 {
    (before, after) = (month.history.readings[i - 1], month.history.readings[i + 1])
    if not is_ruled_out(before, readings[i], month.history) { continue }
    if not is_ruled_out(readings[i], after, month.history) { continue }

    // While the pumps are idle, and as an outage ends, the depth stays in line, since a rise would
    // call for settling.
    is_idle = before.totals == readings[i].totals or readings[i].totals == after.totals
    is_idle_throughout = before.totals == after.totals
    is_outage_ending = readings[i].totals.has(none) and not readings[i + 4].totals.has(none)
    if is_idle_throughout or is_outage_ending {
      readings[i].depth = after.depth
    } else if not is_idle {
      readings[i].depth = rng.below(65_536)
    }

    if readings[i].depth != month.history.readings[i].depth { changed += 1 }
  }

  expect changed > 300
  expect rebuild(with_readings(month, readings), Settings {}).proposal
    == rebuild(month, Settings {}).proposal
}

test "a history with no sales calibrates nothing" {
  month = sample.month()
  readings = month.history.readings.map(reading => Reading { ..reading, totals: [0, 0, 0, 0] })
  expect not rebuild(with_readings(month, each([], readings)), Settings {})
    .is_any_depth_calibrated()
  expect rebuild(month, Settings {}).is_any_depth_calibrated()
}
