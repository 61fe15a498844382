import ./helpers { box_chart, history_of }

// Each period's activity, and the position of the reading that it ends at.
fn outline(history: History, settings: Settings = Settings {}) -> List<(Activity, Int)> {
  split(history, box_chart(), settings).map(period => (period.activity, Int(period.end.index)))
}

// Eight readings, with 100 L sold and a fall of 10 mm between each and the next.
fn steady_sales(deliveries: List<Delivery>) -> History {
  history_of(List.filled_by(8, i => (9000 - 100 * i, 10_000 * i)), deliveries)
}

test "it takes two readings to make a period" {
  expect outline(history_of([])) == []
  expect outline(history_of([(500, 0)])) == []
}

test "small sales are gathered until they're measurable" {
  history = history_of([(900, 0), (880, 2000), (861, 3999), (860, 4000), (850, 5000)])
  periods = split(history, box_chart(), Settings {})
  expect periods.map(period => (period.fall(), period.sold)) == [(40, 4000), (10, 1000)]
}

test "a fall without sales is never joined to the sales around it" {
  history = history_of([(900, 0), (890, 1000), (889, 1000), (700, 1000), (690, 2000)])
  expect outline(history) == [(:selling, 1), (:idle, 3), (:selling, 4)]
}

test "a delivery spoils the periods that it touches, and the half hour after it" {
  expect outline(steady_sales([Delivery { start: 700, end: 1199 }]))
    == [(:selling, 1), (:delivery, 5), (:selling, 6), (:selling, 7)]
  expect outline(steady_sales([Delivery { start: 600, end: 1200 }]))
    == [(:delivery, 6), (:selling, 7)]
}

test "a delivery that fits between two readings isn't missed" {
  history = steady_sales([Delivery { start: 10, end: 20 }, Delivery { start: 3700, end: 3700 }])
  spoiled = outline(history, Settings { settle: 0s }).filter(row => row.0 == :delivery)
  expect spoiled == [(:delivery, 1), (:delivery, 7)]
}

test "a delivery from before the first reading may still be settling" {
  readings = steady_sales([]).readings
  history = History {
    pumps: 1,
    deliveries: [Delivery { start: 0, end: 0 }],
    readings: readings[3..6],
  }

  expect outline(history) == [(:delivery, 1), (:selling, 2)]
}

test "a total that's missing or reset spoils the periods beside it" {
  history = history_of([(900, 0), (850, none), (800, 10_000), (750, 15_000), (700, 0), (650, 5000)])
  expect outline(history)
    == [(:missing_totals, 2), (:selling, 3), (:missing_totals, 4), (:selling, 5)]
}

test "one pump's sales don't make up for another's missing or reset total" {
  before = Reading { time: 0, depth: 900, totals: [100, 200] }
  expect sold_between(before, Reading { ..before, totals: [150, 270] }) == 120
  expect sold_between(before, Reading { ..before, totals: [9000, each(none, 199)] }) is none
}

test "a rise beyond the noise is treated as a delivery that wasn't marked" {
  expect outline(history_of([(900, 0), (910, 0)])) == [(:idle, 1)]

  history = history_of([(900, 0), (911, 0), (861, 5000), (811, 10_000), (761, 15_000)])
  expect outline(history, Settings { settle: 10m }) == [(:unmarked_rise, 3), (:selling, 4)]
}

test "a depth above the tank is set aside" {
  history = history_of([(10_000, 0), (65_535, 5000), (9900, 10_000), (9850, 15_000)])
  expect outline(history) == [(:off_the_table, 2), (:selling, 3)]
}
