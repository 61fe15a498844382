import ./gauge { PumpTotal }
import ./helpers { box_chart, history_of }

// Each period's activity, and the position of the reading that it ends at.
fn outline(history: History, settings: Settings = Settings {}) -> List<(Activity, Int)> {
  split(history, box_chart(), settings).map(period => (period.activity, Int(period.end.index)))
}

// Eight readings, with 100 L sold and a fall of 10 mm between each and the next.
fn steady_sales(deliveries: List<Delivery>) -> History {
  history_of(List.filled_by(8, i => (9000 - 100 * i, 10_000 * i)), deliveries)
}

test "it takes two readings to make a period" {
  expect outline(history_of([])) == []
  expect outline(history_of([(500, 0)])) == []
}

test "small sales are gathered until they're measurable" {
  history = history_of([(900, 0), (880, 2000), (861, 3999), (860, 4000), (850, 5000)])
  periods = split(history, box_chart(), Settings {})
  expect periods.map(period => (period.fall(), period.sold)) == [(40, 4000), (10, 1000)]
}

test "a fall without sales is never joined to the sales around it" {
  history = history_of([(900, 0), (890, 1000), (889, 1000), (700, 1000), (690, 2000)])
  expect outline(history) == [(:selling, 1), (:idle, 3), (:selling, 4)]
}

test "a delivery spoils the periods that it touches, and the half hour after it" {
  expect outline(steady_sales([Delivery { start: 700, end: 1199 }]))
    == [(:selling, 1), (:delivery, 5), (:selling, 6), (:selling, 7)]
  expect outline(steady_sales([Delivery { start: 600, end: 1200 }]))
    == [(:delivery, 6), (:selling, 7)]
}

test "a delivery that fits between two readings isn't missed" {
  history = steady_sales([Delivery { start: 10, end: 20 }, Delivery { start: 3700, end: 3700 }])
  spoiled = outline(history, Settings { settle: 0s }).filter(row => row.0 == :delivery)
  expect spoiled == [(:delivery, 1), (:delivery, 7)]
}

test "a delivery from before the first reading may still be settling" {
  readings = steady_sales([]).readings
  history = History {
    pumps: 1,
    deliveries: [Delivery { start: 0, end: 0 }],
    readings: readings[3..6],
  }

  expect outline(history) == [(:delivery, 1), (:selling, 2)]
}

test "a total that's missing or reset spoils the periods beside it" {
  history = history_of([(900, 0), (850, none), (800, 10_000), (750, 15_000), (700, 0), (650, 5000)])
  expect outline(history)
    == [(:checked_outage, 2), (:selling, 3), (:missing_totals, 4), (:selling, 5)]
}

test "a rise beyond the noise is treated as a delivery that wasn't marked" {
  expect outline(history_of([(900, 0), (910, 0)])) == [(:idle, 1)]

  history = history_of([(900, 0), (911, 0), (861, 5000), (811, 10_000), (761, 15_000)])
  expect outline(history, Settings { settle: 10m }) == [(:unmarked_rise, 3), (:selling, 4)]
}

test "a depth above the tank is set aside, and a jump to one is a rise like any other" {
  (peak, next) = each((10_010, Activity.selling), (65_535, Activity.unmarked_rise))
  history = history_of([(10_000, 0), (peak, 5000), (9900, 10_000), (9850, 15_000)])
  expect outline(history) == [(:off_the_table, 2), (next, 3)]
}

// These depths, and then four more that are each 5 mm lower, with 50 L sold for every reading.
fn then_sales(depths: List<Depth>, missing: List<Int> = []) -> History {
  all = depths + List.filled_by(4, i => depths[depths.size - 1] - 50 * (i + 1))
  history_of(List.filled_by(all.size, i => (all[i], if missing.has(i) { none } else { 5000 * i })))
}

const short_settle = Settings { settle: 10m }

test "a rise needs time to settle even if a total was missing" {
  expect outline(then_sales([3000, 9000], missing: [0]), short_settle)
    == [(:missing_totals, 1), (:unmarked_rise, 3), (:selling, 4), (:selling, 5)]
  expect outline(then_sales([3000, 9000], missing: [1]), short_settle)
    == [(:missing_totals, 2), (:unmarked_rise, 3), (:selling, 4), (:selling, 5)]
}

test "a rise by way of depths above the top settles from when the level is back on the table" {
  expect outline(then_sales([3000, 65_535, 9000]), short_settle)
    == [(:off_the_table, 2), (:unmarked_rise, 4), (:selling, 5), (:selling, 6)]
  expect outline(then_sales([3000, 65_535, 65_535, 65_535, 65_535, 9000]), short_settle)
    == [(:off_the_table, 5), (:unmarked_rise, 7), (:selling, 8), (:selling, 9)]
}

test "a rise is noticed even if it's within the noise from each reading to the next" {
  climb: List<(Depth, PumpTotal?)> = List.filled_by(601, i => (3000 + 10 * i, 0))
  history = history_of(climb + [(8950, 5000), (8900, 10_000), (8850, 15_000)])
  expect outline(history, short_settle) == [(:idle, 1), (:unmarked_rise, 602), (:selling, 603)]
}

test "a marked delivery accounts for a rise, and for the sloshing after it" {
  history = then_sales([3000, 8950, 9000])
  marked = History { ..history, deliveries: [Delivery { start: 10, end: 20 }] }
  expect outline(marked, short_settle)[..2] == [(:delivery, 2), (:selling, 3)]
}
