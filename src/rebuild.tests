import random
import ./chart { Chart }
import ./gauge { Delivery, History, PumpTotal, Reading }
import ./helpers { box_chart, history_of }
import ./report
import ./sample
import ./units { Depth }

// The most that the table is out by, in litres, about the fuel between two depths in this span.
fn error_against_the_tank(chart: Chart, span: Span) -> F64 {
  var lowest = F64.infinity(), highest = -F64.infinity()
  for depth in span.low..=span.high by 10 {
    error = F64(chart.volume_at(depth)) / 100.0 - sample.true_litres(F64(depth) / 10.0)
    (lowest, highest) = (min(lowest, error), max(highest, error))
  }

  highest - lowest
}

const working_depths = Span { low: 5500, high: 17_500 }

test "the settled tank's true shape is recovered" {
  // Errors in readings only cancel within an unbroken run of sales, and frequent readings break the
  // runs up. Over 60 seeds, that scatters the 26,000 L between these depths by about 23 L with a
  // reading every 2 minutes, and by 5 L with one every 10 or 30.
  (interval, allowed) = each((2, 70.0), (10, 20.0), (30, 20.0))
  gauge = sample.month(each(1, 2, 3), interval)
  proposal = rebuild(gauge, Settings {}).proposal
  expect proposal.uncalibrated.all(span => span.overlap(working_depths) == 0)
  expect error_against_the_tank(gauge.chart, working_depths) > 150.0
  expect error_against_the_tank(proposal.chart, working_depths) < allowed
}

test "depths that the level never reached are uncalibrated" {
  month = sample.month()
  uncalibrated = rebuild(month, Settings {}).proposal.uncalibrated
  depths = month.history.readings.map(reading => reading.depth).sorted()
  expect uncalibrated[0].low == 0 and uncalibrated[0].high >= depths[0]
  expect uncalibrated.last() is some(top)
    and top.low <= depths[depths.size - 1]
    and top.high == 25_000
}

// Whether the spec rules out the time from one reading to the next. This is from its words alone.
fn is_ruled_out(before: Reading, after: Reading, history: History) -> Bool {
  history.deliveries.any(delivery => delivery.start <= after.time and before.time <= delivery.end)
    or (before.totals + after.totals).has(none)
    or before.totals == after.totals
}

fn with_readings(gauge: Gauge, readings: List<Reading>) -> Gauge {
  Gauge { ..gauge, history: History { ..gauge.history, readings } }
}

test "depths that are read amid ruled-out periods make no difference to the table" {
  month = sample.month()
  var readings = copy month.history.readings, rng = random.new(each(1, 2, 3)), changed = 0
  for i in 1..readings.size - 1 {
    (before, after) = (month.history.readings[i - 1], month.history.readings[i + 1])
    if not is_ruled_out(before, readings[i], month.history) { continue }
    if not is_ruled_out(readings[i], after, month.history) { continue }

    // While the pumps are idle, and as an outage ends, the depth stays in line, since a rise would
    // call for settling.
    is_idle = before.totals == readings[i].totals or readings[i].totals == after.totals
    is_idle_throughout = before.totals == after.totals
    is_outage_ending = readings[i].totals.has(none) and not readings[i + 4].totals.has(none)
    if is_idle_throughout or is_outage_ending {
      readings[i].depth = after.depth
    } else if not is_idle {
      readings[i].depth = rng.below(65_536)
    }

    if readings[i].depth != month.history.readings[i].depth { changed += 1 }
  }

  expect changed > 300
  expect rebuild(with_readings(month, readings), Settings {}).proposal
    == rebuild(month, Settings {}).proposal
}

test "a history with no sales calibrates nothing" {
  month = sample.month()
  readings = month.history.readings.map(reading => Reading { ..reading, totals: [0, 0, 0, 0] })
  expect not rebuild(with_readings(month, each([], readings)), Settings {})
    .is_any_depth_calibrated()
  expect rebuild(month, Settings {}).is_any_depth_calibrated()
}

// A box that really holds 12 L for each millimetre, with a perfect gauge.
type Station {
  depth: Depth = 1000,
  total: PumpTotal = 0,
  rows: List<(Depth, PumpTotal?)> = [(1000, 0)],
  deliveries: List<Delivery> = [],
  stolen: Int = 0,
}

type Mishap = theft_at_night | theft_during_a_sale | pump_outage | stuck_float | delivery(Arrival)
type Arrival = marked | unmarked | with_no_total | over_the_top | creeping
type Mishaps = List<Mishap> where it.size <= 12

// Sells 10 mm of fuel.
fn Station.sell(edit self, error: Int = 0) {
  @depth -= 100
  @total += 12_000
  @rows.push((@depth + error, @total))
}

fn Station.steal(edit self) {
  @depth -= 70
  @stolen += 70 * 120
}

// The sloshing is too slight for screening to notice, so only the settling time keeps it out.
fn Station.deliver(edit self, arrival: Arrival) {
  now = 600 * @rows.size
  match arrival {
    :marked => @deliveries.push(Delivery { start: now - 60, end: now })
    :unmarked | :with_no_total => {}
    :over_the_top => for _ in 0..5 { @rows.push((65_535, @total)) }
    :creeping => for depth in @depth + 10..9000 by 10 { @rows.push((depth, @total)) }
  }

  @depth = 9000
  @rows.push((@depth + 8, if arrival == :with_no_total { none } else { @total }))
  for error in [6, 4, 2, 0] { @sell(error) }
}

fn Station.suffer(edit self, mishap: Mishap) {
  match mishap {
    :theft_at_night => {
      @steal()
      @rows.push((@depth, @total))
    }
    :theft_during_a_sale => {
      @steal()
      @sell()
    }
    :pump_outage => {
      @depth -= 3
      @rows.push((@depth, none))
    }
    :stuck_float => {
      @total += 12_000
      @rows.push((@depth, @total))
    }
    :delivery(arrival) => @deliver(arrival)
  }

  @sell()
}

// Four honest passes from 860 down to 500 mm, and then a delivery.
fn refilled_station() -> Station {
  var station = Station {}
  for _ in 0..4 {
    station.deliver(:marked)
    while station.depth > 5000 { station.sell() }
  }

  station.deliver(:marked)
  station
}

fn Station.gauge(self) -> Gauge {
  Gauge { point_limit: 4, chart: box_chart(), history: history_of(@rows, @deliveries) }
}

fn Station.rebuilt(self) -> Rebuilt { rebuild(@gauge(), Settings {}) }

fn Station.report(self) -> Text { report.of_rebuild(@gauge(), @rebuilt()) }

fn is_exact(chart: Chart) -> Bool {
  chart.points.map(point => (Int(point.depth), Int(point.volume)))
    == [(0, 0), (5000, 500_000), (8600, 932_000), (10_000, 1_072_000)]
}

test "whatever goes wrong, the table is exact and just the thefts are reported" (mishaps: Mishaps) {
  var station = refilled_station()
  for mishap in mishaps { station.suffer(mishap) }

  rebuilt = station.rebuilt()
  expect is_exact(rebuilt.proposal.chart)
  expect rebuilt.losses.events.sum(loss => loss.volume) == station.stolen
  expect rebuilt.losses.events.size
    == mishaps.count(mishap => mishap is :theft_at_night | :theft_during_a_sale)
  expect rebuilt.losses.seepage is none
}

// The sales that follow a false reading hide 10 mm of its recovery, so it has to be out by over 30.
type Dip = Int where 301 <= it <= 5000
type Spell = Int where 1 <= it <= 4
type Cause = theft(is_in_a_sale: Bool) | false_reading(Dip) | stuck(Spell, has_totals: Bool)
type Causes = List<Cause> where it.size <= 8

test "each loss that a faulty probe made up is marked, and no theft is" (causes: Causes) {
  var station = refilled_station()
  for n, cause in causes {
    // Each is at its own depth, since what happens on most passes looks like the tank's shape.
    for _ in 0..4 * n { station.sell() }
    match cause {
      :theft(is_in_a_sale) =>
        station.suffer(if is_in_a_sale { :theft_during_a_sale } else { :theft_at_night })
      :false_reading(dip) => station.sell(error: -dip)
      :stuck(spell, has_totals) => {
        for i in 1..=spell {
          station.sell(error: 100 * i)
          if i < spell and not has_totals { station.rows[station.rows.size - 1].1 = none }
        }
      }
    }

    station.sell()
    station.sell()
    station.deliver(:marked)
  }

  rows = station.report().lines().filter(line => line.starts_with("  1970-"))
  expect rows.map(row => row.ends_with(", may be a faulty reading"))
    == causes.map(cause => cause is not :theft(_))
}

// One reading's worth of sales and of siphoning, each in tenths of a millimetre.
fn Station.drain(edit self, sale: Int, siphoned: Int) {
  @depth -= sale + siphoned
  @total += 120 * sale
  @stolen += 120 * siphoned
  @rows.push((@depth, @total))
}

// What's sold and stolen in a gap, in tenths of a millimetre. A fall through 5% of the tank may
// hide the noise and 5% of its sales, which is 3.5 mm at most.
type GapSale = Int where 0 <= it <= 2800
type GapTheft = Int where 36 <= it <= 200

test "a theft in a gap of any length is listed, or else the report warns of just those hours" (
  sale: GapSale,
  theft: GapTheft,
  is_pump_silent: Bool,
) {
  var station = refilled_station()
  for _ in 0..4 { station.sell() }
  if is_pump_silent { station.rows.push((station.depth - sale / 2, none)) }
  station.drain(sale, siphoned: theft)
  station.sell()

  report = station.report()
  if report.contains("Unexplained losses: none found") {
    hours = if is_pump_silent { "0:20" } else { "0:10" }
    expect report.contains("\n  {hours} hours could only be checked roughly")
  } else {
    expect figure_after("Unexplained losses: ", report) == station.stolen
    expect not report.contains("roughly")
  }
}

test "a siphon that's within the noise in each period is reported, and isn't in the table" {
  var station = refilled_station()
  for _ in 0..60 { station.drain(sale: 40, siphoned: 10) }

  rebuilt = station.rebuilt()
  expect rebuilt.losses.events.map(loss => loss.volume) == [72_000]
  expect is_exact(rebuilt.proposal.chart)
}

// Loses the total at every `interval`th reading after the one at `start`, except the last reading.
fn Station.miss_answers(edit self, start: Int, interval: Int) {
  for i in start + 1..@rows.size - 1 {
    if (i - start) % interval == 0 { @rows[i].1 = none }
  }
}

test "a pump that keeps missing an answer doesn't hide a siphon" {
  var station = refilled_station()
  start = station.rows.size - 1
  for _ in 0..60 { station.drain(sale: 40, siphoned: 10) }
  station.miss_answers(start, interval: 6)

  rebuilt = station.rebuilt()
  expect rebuilt.losses.events.map(loss => loss.volume) == [72_000]
  expect is_exact(rebuilt.proposal.chart)
}

// What's sold between readings, over and over, as a multiple of what's siphoned. 0 is idle time.
type Trade = List<Multiple> where it.size >= 1
type Multiple = Int where 0 <= it <= 10
type Trickle = Int where 1 <= it <= 30

test "however a loss of a tenth of the sales or more is spread out, under 100 L of it is hidden" (
  siphoned: Trickle,
  trade: Trade,
) {
  var station = refilled_station()
  while station.depth > 5500 {
    station.drain(trade[station.rows.size % trade.size] * siphoned, siphoned)
  }

  rebuilt = station.rebuilt()
  reported =
    rebuilt.losses.events.sum(loss => loss.volume) + (rebuilt.losses.seepage?.volume else 0)
  expect 0 <= station.stolen - reported < 10_000

  // What's hidden is shared among the five passes.
  expect 0 <= 432_000 - rebuilt.detailed.volume_in(Span { low: 5000, high: 8600 }) < 2500
}

test "errors in the readings around outages don't add up to a loss of nothing" {
  var station = refilled_station()
  for _ in 0..10 { station.sell() }

  // The level never moves, but reads 0.9 mm high as each outage ends.
  (depth, total) = (station.depth, station.total)
  for _ in 0..6 {
    station.rows += [(depth, none), (depth + 9, total), (depth, total)]
  }

  expect station.rebuilt().losses.events == []
}

test "an outage that's a little over doesn't cancel the siphon beside it" {
  var station = refilled_station()
  for _ in 0..10 { station.sell() }
  station.rows.push((station.depth, none))
  station.drain(sale: 2000, siphoned: -100)
  for _ in 0..8 { station.drain(sale: 40, siphoned: 10) }

  expect station.rebuilt().losses.events.map(loss => loss.volume) == [9600]
}

// Neither a sudden loss nor an outage adds to a run's sum. So an outage that follows one, and is
// within the allowances, may be in no gradual loss.
fn steps_let_off(rows: [Screened]) -> Int {
  var steps = 0
  for i in 1..rows.size {
    if rows[i].verdict == :explained
        and rows[i - 1].verdict is :fell_while_idle | :fell_too_far(_) {
      steps += rows[i].period.end.index - rows[i].period.start.index
    }
  }

  steps
}

test "a leak's share in short outages between sudden losses isn't listed, but is in its estimate" {
  var station = refilled_station()
  start = station.rows.size - 1
  for _ in 0..800 { station.drain(sale: 0, siphoned: 2) }
  station.miss_answers(start, interval: 8)

  losses = station.rebuilt().losses
  expect losses.events.sum(loss => loss.volume) == station.stolen - 99 * 2 * 240
  expect losses.leak?.per_hour == 6 * 240
}

type Interval = Int where 2 <= it <= 12

test "however often a pump misses an answer, little of a gradual loss or gain is hidden" (
  trickle: Trickle,
  is_loss: Bool,
  sale: Multiple,
  interval: Interval,
) {
  if not is_loss and sale < 2 { return }  // The level has to fall.
  var station = refilled_station()
  start = station.rows.size - 1
  while station.depth > 5500 {
    station.drain(sale * trickle, if is_loss { trickle } else { -trickle })
  }

  station.miss_answers(start, interval)

  rebuilt = station.rebuilt()
  reported =
    rebuilt.losses.events.sum(loss => loss.volume) + (rebuilt.losses.seepage?.volume else 0)
  hidden = station.stolen - reported - 120 * trickle * steps_let_off(rebuilt.rows)
  expect if is_loss { 0 <= hidden < 10_000 } else { reported == 0 }
  expect (rebuilt.detailed.volume_in(Span { low: 5000, high: 8600 }) - 432_000).abs() < 2500
}

// The number that follows these words in a report, in hundredths.
fn figure_after(words: Str, report: Str) -> Int? {
  (_, rest) = report.cut_text(words)
  (try (try rest).words().first()).replace(",", "").replace(".", "").to_int()
}

test "however a steady leak is spread among the sales, its true rate is reported" (
  leak: Trickle,
  trade: Trade,
) {
  var station = refilled_station()
  cycle = [0] + trade.first_items(10)
  while station.depth > 5500 {
    station.drain(cycle[station.rows.size % cycle.size] * leak, leak)
  }

  // There are six readings an hour. The table, which gives the volumes, may be out by under 1%.
  (hourly, in_all) = (120 * leak * 6, 120 * leak * (station.rows.size - 1))
  report = station.report()
  expect figure_after("the tank lost ", report) is some(rate)
    and 100 * (rate - hourly).abs() < hourly
  expect figure_after("it comes to ", report) is some(volume)
    and 100 * (volume - in_all).abs() < in_all
}

test "fuel that trickles in under cover of the sales isn't in the table" {
  var station = refilled_station()
  for _ in 0..60 { station.drain(sale: 50, siphoned: -10) }

  expect is_exact(station.rebuilt().proposal.chart)
}

test "an inflow isn't in the table even if the rises that it causes keep breaking up the sales" {
  var station = refilled_station()
  while station.depth > 5500 {
    for sale in [0, 0, 0, 6, 6, 6, 36] { station.drain(sale, siphoned: -6) }
  }

  expect is_exact(station.rebuilt().proposal.chart)
}

test "however an inflow of a tenth of the sales or more is spread out, little is in the table" (
  inflow: Trickle,
  trade: Trade,
) {
  var station = refilled_station()
  for step in 0..1000 {
    if not (5500 < station.depth < 9000) { break }
    station.drain(trade[step % trade.size] * inflow, -inflow)
  }

  rebuilt = station.rebuilt()
  expect rebuilt.losses.events.is_empty() and rebuilt.losses.seepage is none
  expect 0 <= rebuilt.detailed.volume_in(Span { low: 5000, high: 8600 }) - 432_000 < 2500
}

// The station sold 120 for each unit of depth from 8600 down to 5000.
test "whatever volume is known, a table that's written holds the fuel that was sold" (
  at: u16,
  amount: u32,
) {
  known = Known { depth: at % 10_001, volume: 1 + amount % 1_200_000 }
  gauge = Gauge { ..refilled_station().gauge(), point_limit: 102 }
  rebuilt = rebuild(gauge, Settings {}, known) catch Misfit(_) {
    expect known.volume < 120 * (min(known.depth, 8600) - 5000) + 100 * max(known.depth - 8600, 0)
    return
  }

  // The bottom may have risen by 0.01 L.
  expect rebuilt.proposal.chart.volume_in(Span { low: 5000, high: 8600 }) is 432_000 | 431_999
}
