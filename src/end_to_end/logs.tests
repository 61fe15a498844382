// The logs for the tests that run the whole command, written so that they can be checked by eye.
import time
import ../chart { Chart }
import ../gauge { Delivery, Gauge, PointLimit, PumpTotal }
import ../helpers { box_chart, timed }
import ../units { Depth, Time }

// A reading's time, its depth in tenths of a millimetre, and all that had been sold by then, in
// hundredths of a litre.
pub type Row = (Text, Depth, Int?)

// A gauge with these readings, and a start and an end for each marked delivery.
pub fn logged(
  rows: [Row],
  marked: [(Text, Text)] = [],
  chart: Chart = box_chart(),
  point_limit: PointLimit = 2,
) -> Gauge {
  readings = rows.map(((when, depth, sold)) => (at(when), depth, on_eight_pumps(sold)))
  deliveries = marked.map(((start, end)) => Delivery { start: at(start), end: at(end) })
  Gauge { point_limit, chart, history: timed(readings, deliveries) }
}

fn at(when: Str) -> Time {
  moment = time.parse(when.replace(" ", "T") + ":00Z") else panic("it's a date and a time")
  moment.seconds()
}

// Each pump sells half of what those before it leave, and the last sells the rest. No total starts
// at 0, so the program has to add up each pump's own sales.
fn on_eight_pumps(sold: Int?) -> List<PumpTotal?> {
  var left = sold else return List.filled(8, none)
  var totals = List<PumpTotal?>()
  for pump in 1..=8 {
    share = if pump < 8 { left / 2 } else { left }
    totals.push(100 * pump + share)
    left -= share
  }

  totals
}

// From 520 down to 410 mm, the tank holds 11 L a millimetre where its table says 10.
pub const one_fall: List<Row> = [
  ("2027-01-01 08:00", 5200, 0),
  ("2027-01-01 09:00", 4900, 33_000),
  ("2027-01-01 10:00", 4400, 88_000),
  ("2027-01-01 19:40", 4100, 121_000),
]

// After that fall, the tank takes in 1,310 L and sells 430 L. Any `later` readings follow.
pub fn one_delivery(later: List<Row> = []) -> Gauge {
  refill: List<Row> = [("2027-01-01 20:40", 5200, 131_000), ("2027-01-01 21:40", 4900, 164_000)]
  logged(one_fall + refill + later, marked: [("2027-01-01 19:41", "2027-01-01 19:50")])
}
