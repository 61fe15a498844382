import ./gauge { Delivery, Gauge, History, PumpTotal }
import ./helpers { box_chart, history_of, timed }
import ./rebuild { Rebuilt, rebuild }
import ./sample
import ./settings { Settings }
import ./units { Time }

fn losses_in(history: History) -> Losses {
  rebuild(Gauge { point_limit: 4, chart: box_chart(), history }, Settings { passes: 1 }).losses
}

// Each loss's first and last reading, its volume, and whether there were sales.
fn outline(history: History) -> List<(Int, Int, Int, Bool)> {
  losses_in(history).events.map(loss => {
    (Int(loss.start.index), Int(loss.end.index), loss.volume, loss.is_during_sales)
  })
}

test "a fall without sales is a loss once it's beyond the noise" {
  expect losses_in(history_of([(5000, 0), (4990, 0)])) == Losses { events: [], seepage: none }
  expect outline(history_of([(5000, 0), (4989, 0)])) == [(0, 1, 1100, false)]
}

test "small falls add up over an idle night" {
  expect outline(history_of(List.filled_by(31, i => (5000 - i, 0)))) == [(0, 30, 3000, false)]
}

test "a fall isn't called a loss when the sales are unknown, or the fuel is sloshing" {
  expect outline(history_of([(5000, 0), (4000, none), (3000, none)])) == []
  expect outline(history_of([(5000, 0), (4900, 0)], [Delivery { start: 0, end: 0 }])) == []
}

// Two hours, with no total for the reading in the middle.
fn outage(first_total: PumpTotal?, last_depth: Depth) -> Rebuilt {
  history = timed([(0, 5000, [first_total]), (3600, 4900, [none]), (7200, last_depth, [20_000])])
  rebuild(Gauge { point_limit: 4, chart: box_chart(), history }, Settings { passes: 1 })
}

test "a theft while a pump isn't answering is listed" {
  rebuilt = outage(0, 2800)
  [loss] = rebuilt.losses.events else panic("expected one loss, but got {rebuilt.losses.events}")
  expect (loss.start.time, loss.end.time, loss.volume) == (0, 7200, 200_000)
  expect loss.is_during_sales and loss.is_uncertain
  expect rebuilt.losses.unchecked_seconds == 0 and rebuilt.evidence.is_empty()
}

test "an outage whose sales explain its fall is checked, but isn't evidence" {
  rebuilt = outage(0, 4800)
  expect rebuilt.losses == Losses { events: [], seepage: none } and rebuilt.evidence.is_empty()
}

test "an outage is unchecked if its first total is missing, or is above its last" {
  expect outage(each(30_000, none), each(2800, 4800)).losses
    == Losses { events: [], seepage: none, unchecked_seconds: 7200 }
}

test "an outage in which the float is stuck is unchecked" {
  expect outage(0, 4900).losses == Losses { events: [], seepage: none, unchecked_seconds: 7200 }
}

test "sales are only checked roughly if the level falls by over 5% of the tank" {
  (fall, seconds) = each((500, 0), (501, 600))
  expect losses_in(history_of([(5000, 0), (5000 - fall, 100 * fall)]))
    == Losses { events: [], seepage: none, roughly_checked_seconds: seconds }
}

test "a long fall is checked roughly even if its sales are too small to measure" {
  history = history_of([(5000, 0), (4400, 60_000)])
  rebuilt = rebuild(Gauge { point_limit: 4, chart: box_chart(), history }, Settings { noise: 200 })
  expect rebuilt.rows[0].verdict == :small_sale and rebuilt.losses.roughly_checked_seconds == 600
}

test "a long fall that's a loss, or is unchecked, isn't counted as checked roughly too" {
  total: PumpTotal? = each(0, 50_000, 200_000, none)
  losses = losses_in(history_of([(5000, 0), (4000, total)]))
  expect (losses.events.size, losses.unchecked_seconds) is (1, 0) | (0, 600)
  expect losses.roughly_checked_seconds == 0
}

type Sales = List<Fall> where 4 <= it.size <= 8

type Trouble =
  | no_trouble
  | first_total_missing
  | last_total_missing
  | total_goes_back
  | total_goes_back_over_a_gap
  | rise
  | rise_just_before
  | over_the_top

test "a theft in any outage is listed in full, or else the whole outage is unchecked" (
  sales: Sales,
  is_idle: Bool,
  theft: Theft,
  at: u8,
  trouble: Trouble,
) {
  // The first pump sells, and answers only at the ends. The second is idle.
  var rows: List<(Depth, List<PumpTotal?>)> = [(9000, [0, 500])], depth = 9000, sold = 0
  for i, sale in sales {
    if not is_idle { (depth, sold) = (depth - sale, sold + 100 * sale) }
    if i == at % sales.size { depth -= theft }
    rows.push((depth, [if i == sales.size - 1 { sold } else { none }, 500]))
  }

  inside = 2 + at % (sales.size - 2)
  match trouble {
    :no_trouble => {}
    :first_total_missing => rows[0].1[1] = none
    :last_total_missing => rows[sales.size].1[1] = none
    :total_goes_back => rows[inside].1[1] = 499
    :total_goes_back_over_a_gap => (rows[inside - 1].1[1], rows[inside].1[1]) = (none, 499)
    :rise => rows[inside].0 = rows[inside - 1].0 + 11
    :rise_just_before => rows.insert(0, (8989, [0, 500]))
    :over_the_top => rows[0].0 = 10_001
  }

  losses = losses_in(timed(List.filled_by(rows.size, i => (3600 * i, rows[i].0, rows[i].1))))
  found = losses.events.map(loss => (Int(loss.end.index), loss.volume, loss.is_during_sales))
  if trouble != :no_trouble {
    expect found == [] and losses.unchecked_seconds == 3600 * (rows.size - 1)
  } else {
    is_allowed = 100 * theft <= 1000 + sold / 20
    expect found == if is_allowed { [] } else { [(sales.size, 100 * theft, sold > 0)] }
    expect losses.unchecked_seconds == 0
  }
}

test "the time in which the float is stuck couldn't be checked" {
  losses = losses_in(history_of([(5000, 0), (4900, 10_000), (4900, 20_000), (4900, 30_000)]))
  expect losses == Losses { events: [], seepage: none, unchecked_seconds: 1200 }
}

// A loss of 10 mm is well beyond the noise and a twentieth of any sale here.
type Theft = Int where 100 <= it <= 2000
type Fall = Int where 0 <= it <= 400
type Fault = no_fault | stuck_float | no_total | total_jumps(u16) | depth_too_high(u16)

test "a theft is listed, or its time is counted as unchecked, whatever fault hides it" (
  theft: Theft,
  sale: Fall,
  fault: Fault,
) {
  (depth, total) = (5000 - sale - theft, 100 * sale)
  seen: (Depth, PumpTotal?) = match fault {
    :no_fault => (depth, total)
    :stuck_float => (5000, total)
    :no_total => (depth, none)
    :total_jumps(extra) => (depth, total + 100 * extra)
    :depth_too_high(extra) => (min(depth + extra, units.max_depth), total)
  }

  // A fault that happens to cancel the theft leaves a log that an honest station could have.
  if seen.1 is some(sold) and (100 * (5000 - seen.0) - sold).abs() <= 1000 + sold / 20 { return }

  // Three honest passes say what the tank holds. Each ends in a delivery that takes 40 minutes.
  var rows = List<(Depth, PumpTotal?)>(), deliveries = List<Delivery>(), sales = 0
  for _ in 0..3 {
    for i in 0..=30 { rows.push((5200 - 100 * i, sales + 10_000 * i)) }
    sales += 300_000
    deliveries.push(Delivery { start: 600 * rows.size - 1, end: 600 * rows.size - 1 })
    for _ in 0..3 { rows.push((5200, sales)) }
  }

  rows += [(5200, sales), (5000, sales + 20_000)]
  honest = losses_in(history_of(rows, deliveries))
  rows.push((seen.0, seen.1.map(sold => sales + 20_000 + sold)))
  robbed = losses_in(history_of(rows, deliveries))

  expect honest.events.is_empty()
  expect (robbed.events.size, robbed.unchecked_seconds - honest.unchecked_seconds) is (1, 0)
    | (0, 600)
}

test "losses are listed in order of time, and one that runs on is listed once" {
  history = history_of([(5000, 0), (4700, 5000), (4400, 10_000), (4300, 10_000)])
  expect outline(history) == [(0, 2, 50_000, true), (2, 3, 10_000, false)]
  expect losses_in(history).events.all(loss => loss.is_uncertain)
}

// Idle for ten minutes and then selling 50 L for ten, a hundred times over.
fn busy_day(idle_fall: fn(Int) -> Int) -> History {
  var rows: List<(Depth, PumpTotal?)> = [(9900, 0)], depth = 9900
  for i in 0..100 {
    depth -= idle_fall(i)
    rows.push((depth, i * 5000))
    depth -= 50
    rows.push((depth, (i + 1) * 5000))
  }

  history_of(rows)
}

test "a leak that hides in the noise of each idle period shows in their sum" {
  seepage = Seepage { volume: 20_000, seconds: 60_000 }
  leak = Leak { per_hour: 1200, in_all: 40_000 }
  expect losses_in(busy_day(_ => 2)) == Losses { events: [], seepage, leak }
  expect losses_in(busy_day(i => if i % 2 == 0 { 10 } else { -9 })).seepage is none
}

test "small falls while totals are missing don't count toward a leak" {
  // The totals don't move in each outage, and 50 L is sold between one and the next.
  var rows = List<(Depth, PumpTotal?)>()
  for i in 0..100 {
    depth = 9900 - 52 * i
    rows += [(depth, i * 5000), (depth - 1, none), (depth - 2, i * 5000)]
  }

  expect losses_in(history_of(rows)) == Losses { events: [], seepage: none }
}

test "a leak has to be more than the noise times the root of the number of idle periods" {
  expect losses_in(busy_day(_ => 1)).seepage is none
  expect losses_in(busy_day(i => if i == 0 { 2 } else { 1 })).seepage?.volume == 10_100
}

test "a leak needs over half of the idle time to be in losses, and is the net of all of it" {
  (end, leak) = each((10_800, none), (10_799, some(Leak { per_hour: 1000, in_all: 3000 })))
  history =
    timed([(0, 5000, [0]), (3600, 4975, [0]), (7200, 4875, [10_000]), (end, 4880, [10_000])])
  expect losses_in(history).leak == leak
}

test "a leak's volume comes from its rate before that's rounded" {
  // 20 L in 7 hours is 2.857 L an hour.
  history = timed([(0, 5000, [0]), (7 * 3600, 4980, [0]), (1000 * 3600, 4880, [10_000])])
  expect losses_in(history).leak == Leak { per_hour: 286, in_all: 285_714 }
}

test "there's no leak if the level rose as much while idle, or the rate rounds to nothing" {
  history = timed([
    (0, 5000, [0]),
    (9000, 4989, [0]),
    (9001, 4889, [10_000]),
    (9002, 4899, [10_000]),
    (9003, 4799, [20_000]),
    (9004, 4809, [20_000]),
  ])
  expect losses_in(history).leak is none
  expect losses_in(timed([(0, 5000, [0]), (2200 * 3600 + 1, 4989, [0])])).leak is none
  expect losses_in(timed([(0, 5000, [0]), (2200 * 3600, 4989, [0])])).leak
    == Leak { per_hour: 1, in_all: 1100 }
}

test "an outage isn't idle time, but is part of the log's length" {
  outage: List<(Time, Depth, List<PumpTotal?>)> = [
    (0, 5000, [0]),
    (3600, 4900, [none]),
    (7200, 4800, [0]),
  ]
  expect losses_in(timed(outage)).leak is none
  expect losses_in(timed(outage + [(10_800, 4780, [0])])).leak
    == Leak { per_hour: 2000, in_all: 6000 }
}

test "a slow delivery that wasn't marked doesn't hide the theft before it" {
  theft: List<(Depth, PumpTotal?)> = [(5000, 0), (4000, 0)]
  refill: List<(Depth, PumpTotal?)> = List.filled_by(100, i => (4010 + 10 * i, 0))
  expect outline(history_of(theft + refill)) == [(0, 2, 99_000, false)]
}

test "the sample's two thefts are found, and nothing else is" {
  losses = rebuild(sample.month(each(1, 2, 3), interval: each(2, 10, 30)), Settings {}).losses
  [night, day] = losses.events else panic("expected two losses, but got {losses.events}")
  expect not night.is_during_sales and (F64(night.volume) / 100.0 - sample.night_theft).abs() < 25.0
  expect day.is_during_sales and (F64(day.volume) / 100.0 - sample.day_theft).abs() < 25.0
  expect losses.seepage is none
}
