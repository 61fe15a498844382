// The two sections are compared with a slow model, which is written from NOTES.md's rules on
// delivery notes. It takes the periods, the new table and the losses from the rebuild, and works
// out the rest itself.
import ./allowance { Comparison }
import ./chart { Chart }
import ./gauge { Delivery, PumpTotal, Reading }
import ./helpers { box_chart, history_of, trough_chart }
import ./moving { Known, Misfit }
import ./rebuild
import ./report
import ./stretch { Mark }
import ./units { Depth, date_and_time, litres }

// What may happen in the hour between two readings.
type Event =
  | sell(fall: u8)
  | rest
  | leak(fall: u8)
  | stuck_float(sold: u16)
  | deliver(rise: u8, is_marked: Bool, noted: Offset?)
  | stray_note(Offset, volume: u16)
  | missed_answer
  | reset_pump
  | false_reading(is_high: Bool)

// How many half hours a note is dated after the reading before it.
type Offset = Int where -6 <= it <= 6
type Events = List<Event> where it.size <= 40

data Station { gauge: Gauge, notes: List<Note> }

fn station_from(events: [Event]) -> Station {
  var now = Reading { time: 86_400, depth: 6000, totals: [0, 0] }
  var readings: List<Reading> = [now], marked = List<Delivery>(), notes = List<Note>()
  for event in events {
    before = now.time
    now.time += 3600
    var shown: Depth? = none
    match event {
      :sell(fall) => {
        now.depth = max(now.depth - fall, 0)
        now.totals[fall % 2] = (now.totals[fall % 2] else 0) + 110 * Int(fall)
      }
      :rest | :missed_answer => {}
      :leak(fall) => now.depth = max(now.depth - fall / 8, 0)
      :stuck_float(sold) => now.totals[1] = (now.totals[1] else 0) + Int(sold)
      :deliver(rise, is_marked, noted) => {
        now.depth = min(now.depth + 4 * Int(rise), 10_000)
        if is_marked {
          marked.push(Delivery { start: before + 60, end: before + 600 })
        }

        if noted is some(offset) {
          notes.push(Note { time: before + 1800 * offset, volume: 1 + 440 * Int(rise) })
        }
      }
      :stray_note(offset, volume) =>
        notes.push(Note { time: before + 1800 * offset, volume: 1 + Int(volume) })
      :reset_pump => now.totals[0] = 0
      :false_reading(is_high) => shown = if is_high { 10_001 } else { now.depth / 2 }
    }

    readings.push(Reading { ..now, depth: shown else now.depth })
    if event == :missed_answer { readings[readings.size - 1].totals[0] = none }
  }

  history = History { pumps: 2, deliveries: marked, readings }
  Station { gauge: Gauge { point_limit: 7, chart: trough_chart(), history }, notes }
}

// The rebuild is one without the known volume.
data Model { gauge: Gauge, notes: List<Note>, rebuilt: Rebuilt, noise: Int, known: Known? }

fn Model.runs(self) -> List<(Mark, Mark)> {
  @rebuilt.rows
    .split_where(row => row.verdict is not :ruled_out | :fell_too_little | :gradual_gain)
    .filter(run => run.any(row => row.period.activity == :delivery))
    .map(run => (run[0].period.start, run[run.size - 1].period.end))
}

fn Model.owner(self, note: Note) -> Mark? {
  distances = @runs()
    .map(((start, end)) => (max(0, max(start.time - note.time, note.time - end.time)), start))
  (distance, start) = try distances.min_by(((gap, from)) => (gap, Int(from.time)))
  if distance <= 7200 { start } else { none }
}

fn Model.noted_for(self, start: Mark) -> Int {
  @notes.filter(note => @owner(note) == start).sum(note => Int(note.volume))
}

fn Model.strays(self, from: Int, to: Int) -> List<Note> {
  @notes.filter(note => @owner(note) is none and from <= note.time <= to)
}

// This is none if either end lacks a total, or a total goes backward.
fn Model.sales(self, start: Mark, end: Mark) -> Int? {
  readings = @gauge.history.readings[start.index..end.index + 1]
  var sold = 0
  for pump in 0..2 {
    if not readings.filter_map(reading => reading.totals[pump]).is_sorted() { return none }
    sold += (try readings[readings.size - 1].totals[pump]) - (try readings[0].totals[pump])
  }

  sold
}

fn gain(chart: Chart, from: Depth, to: Depth) -> Int { chart.volume_at(to) - chart.volume_at(from) }

// The allowance, and the last three cells of a row.
fn Model.verdict(self, short: Int, metered: Int, start: Mark, end: Mark) -> (Int, Text) {
  var fuel = 0, uncalibrated = 0
  for depth in min(start.depth, end.depth)..max(start.depth, end.depth) {
    slice = gain(@rebuilt.detailed, depth, depth + 1)
    fuel += slice
    if @rebuilt.proposal.uncalibrated.any(span => span.low <= depth < span.high) {
      uncalibrated += slice
    }
  }

  allowed = metered * 5 / 1000 + uncalibrated * 10 / 100 + 4 * @noise * 1_000_000 / 10_000
  word = if short.abs() <= allowed { "agrees" } else if short > 0 { "short" } else { "over" }
  mark = if uncalibrated > fuel - uncalibrated {
    ", uncertain at an uncalibrated depth"
  } else {
    ""
  }

  (allowed, "{litres(short)} {litres(allowed)} {word}{mark}")
}

fn Model.delivery_row(self, start: Mark, end: Mark) -> Text {
  noted = @noted_for(start)
  times = "{date_and_time(start.time)} {date_and_time(end.time)}"
  is_usable = [start, end].all(mark => {
    0 < mark.index < @gauge.history.readings.size - 1 and mark.depth <= 10_000
  })

  sold = (if is_usable { @sales(start, end) } else { none }) else {
    if noted == 0 { return "{times} - - - - - no note" }
    return "{times} {litres(noted)} - - - - can't be measured"
  }

  by_new = gain(@rebuilt.detailed, start.depth, end.depth) + sold
  both = "{litres(gain(@gauge.chart, start.depth, end.depth) + sold)} {litres(by_new)}"
  if noted == 0 { return "{times} - {both} - - no note" }
  "{times} {litres(noted)} {both} {@verdict(noted - by_new, noted, start, end).1}"
}

fn Model.delivery_lines(self) -> List<Text> {
  readings = @gauge.history.readings
  within = @strays(readings[0].time, readings[readings.size - 1].time)
  var rows = @runs().map(((start, end)) => @delivery_row(start, end))
  for note in within {
    rows.push("{date_and_time(note.time)} - {litres(note.volume)} - - - - no delivery marked")
  }

  var lines: List<Text> = ["Deliveries: none"]
  if not rows.is_empty() {
    lines = ["Deliveries:", "From To Noted L By old L By new L Short L Allowed L"]
    lines += rows.sorted_by(row => row[..16])
  }

  outside = @notes.count(note => @owner(note) is none) - within.size
  if outside > 0 { lines.push("Notes outside the log: {outside}") }
  lines
}

fn Model.moved_by(self) -> Int {
  if not @rebuilt.is_any_depth_calibrated() { return 0 }
  @known.map(known => known.volume - @rebuilt.detailed.volume_at(known.depth)) else 0
}

fn Model.is_too_low(self) -> Bool {
  @rebuilt.detailed.points.any(point => {
    point.depth < 10_000
      and not @rebuilt.proposal.uncalibrated.any(span => span.low <= point.depth < span.high)
      and point.volume + @moved_by() < 0
  })
}

fn Model.stock_lines(self) -> List<Text> {
  cannot = "Stock: can't be balanced, since"
  runs = @runs()
  checked = @rebuilt.rows
    .map(row => row.period)
    .filter(period => period.activity is :selling | :idle | :checked_outage)
    .filter(period => not runs.any(((from, to)) => from.index <= period.start.index < to.index))
  if checked.is_empty() { return ["{cannot} no period can be checked"] }
  (start, end) = (checked[0].start, checked[checked.size - 1].end)
  sold = @sales(start, end) else return ["{cannot} a pump total went backward"]

  var noted = @strays(start.time, end.time).sum(note => Int(note.volume))
  for (from, _) in runs {
    if not (start.time < from.time < end.time) { continue }
    if @noted_for(from) == 0 { return ["{cannot} a delivery has no note"] }
    noted += @noted_for(from)
  }

  (opening, closing) =
    (gain(@rebuilt.detailed, 0, start.depth), gain(@rebuilt.detailed, 0, end.depth))
  var left = opening + noted - sold - closing
  (allowed, verdict) = @verdict(left, sold, start, end)
  (opened, closed) = (litres(opening + @moved_by()), litres(closing + @moved_by()))
  var lines: List<Text> = [
    "Stock: {date_and_time(start.time)} to {date_and_time(end.time)}",
    "Opening L Noted L Sold L Closing L Short L Allowed L",
    "{opened} {litres(noted)} {litres(sold)} {closed} {verdict}",
  ]

  for loss in @rebuilt.losses.events {
    if not loss.may_be_faulty { left -= loss.volume }
  }

  if @rebuilt.losses.seepage is some(seepage) { left -= seepage.volume }
  if left > allowed {
    lines.push(
      "Listed losses leave {litres(left)} L unexplained. Deliveries may be short, or a steady loss "
        + "may make the table read low."
    )
  }

  lines
}

type Noise = Int where 0 <= it <= 20

test "the two sections are what the model says, for any log, notes and known volume" (
  events: Events,
  noise: Noise,
  measured: (u16, u32)?,
) {
  Station { gauge, notes } = station_from(events)
  settings = Settings { noise, passes: 1 }

  // It's at any depth, and from next to nothing to twice what the full trough holds.
  known = measured.map(((at, held)) => Known { depth: at % 10_001, volume: 1 + held % 2_000_000 })
  unmoved = rebuild.rebuild(gauge, settings)
  var model = Model { gauge, notes, rebuilt: unmoved, noise, known }
  if model.is_too_low() {
    expect rebuild.rebuild(gauge, settings, known) fails Misfit.too_low
    model.known = none  // The log and the notes are still worth comparing.
  }

  rebuilt = rebuild.rebuild(gauge, settings, model.known)
  expect rebuilt.losses == unmoved.losses
  expect rebuilt.proposal.uncalibrated == unmoved.proposal.uncalibrated

  full = report.in_full(gauge, rebuilt, check(notes, gauge, rebuilt, settings))
  added = full.strip_prefix(report.of_rebuild(gauge, rebuilt)) else panic("it only adds")
  expect added.lines().map(line => line.words().list().join(" "))
    == [""] + model.delivery_lines() + [""] + model.stock_lines()
}

// ## An honest load

// Ten minutes of unloading. What arrives and what's sold are in tenths of a millimetre, and the
// fault is in the reading at the end.
data Unloading { arrives: Inflow, sold: Sale, fault: Fault? }
type Inflow = Int where 100 <= it <= 600
type Sale = Int where 0 <= it <= 400
type Fault = no_total | above_the_top
type Load = List<Unloading> where 1 <= it.size <= 6

// A box that holds just what its table says, with a reading every ten minutes.
data Log { rows: List<(Depth, PumpTotal?)> = [], depth: Int = 0, total: Int = 0 }

fn Log.record(edit self, arrives: Int, sold: Int, fault: Fault? = none) {
  @depth += arrives - sold
  @total += 100 * sold
  shown = if fault == :above_the_top { 65_535 } else { @depth }
  @rows.push((shown, if fault == :no_total { none } else { @total }))
}

test "an honest load agrees, however little of it is marked and whatever hides the rest" (
  load: Load,
  marked_step: u8,
  is_settling: Bool,
) {
  var log = Log {}
  for lowest in [1000, 1000, 1000, 4000] {
    log.record(arrives: 9000 - log.depth, sold: 0)
    while log.depth > lowest { log.record(arrives: 0, sold: 100) }
  }

  time = 600 * (log.rows.size + marked_step % load.size) - 300
  for step in load { log.record(step.arrives, step.sold, step.fault) }
  for _ in 0..10 { log.record(arrives: 0, sold: 100) }

  history = history_of(log.rows, [Delivery { start: time, end: time }])
  gauge = Gauge { point_limit: 2, chart: box_chart(), history }
  settings = Settings { settle: if is_settling { 30m } else { 0s } }
  note = Note { time, volume: load.sum(step => 100 * step.arrives) }
  audited = check([note], gauge, rebuild.rebuild(gauge, settings), settings)
  expect audited.deliveries.map(delivery => delivery.finding)
    is [:judged(Comparison { short: 0, outcome: :agrees, .. })]
}
