import ./chart { Point }
import ./gauge { Delivery, PointLimit, PumpTotal, Reading }
import ./settings { Settings }
import ./units { Volume }

// What may happen between two readings, on a gauge whose parts can't be relied on.
type Event = sell(fall: u8, sold: u16) | jump_to(Depth) | set_total(PumpTotal?) | deliver(rise: u8)

fn history_from(events: [Event], height: Depth) -> History {
  var now = Reading { time: 0, depth: height, totals: [0] }
  var readings: List<Reading> = [now], deliveries = List<Delivery>()
  for event in events {
    now.time += 600
    match event {
      :sell(fall, sold) => {
        now.depth = max(now.depth - fall, 0)
        now.totals[0] = PumpTotal.of((now.totals[0] else 0) + sold)
      }
      :jump_to(depth) => now.depth = depth
      :set_total(total) => now.totals[0] = total
      :deliver(rise) => {
        now.depth = min(now.depth + rise, units.max_depth)
        deliveries.push(Delivery { start: now.time, end: now.time })
      }
    }

    readings.push(now)
  }

  History { pumps: 1, deliveries, readings }
}

// The report has a line for each uncalibrated range, and then a row for each loss.
fn expect_every_finding(report: Str, rebuilt: Rebuilt) {
  (above, some(below)) = report.cut_text("Unexplained losses") else panic("it has that section")
  for span in rebuilt.proposal.uncalibrated {
    expect above.contains("\n  {millimetres(span.low)} to {millimetres(span.high)} mm\n")
  }

  rows = below.lines().filter(line => line.starts_with("  1970-"))
  expect rows.size == rebuilt.losses.events.size
  for i, loss in rebuilt.losses.events {
    expect rows[i].starts_with("  {date_and_time(loss.start.time)}  {date_and_time(loss.end.time)}")
    expect rows[i].words().get(6) == litres(loss.volume)
    expect rows[i].ends_with(", may be a faulty reading") == loss.may_be_faulty
  }

  // The sum of the marked ones comes straight after the rows.
  doubtful = rebuilt.losses.events.filter(loss => loss.may_be_faulty)
  if doubtful.is_empty() {
    expect not below.contains("faulty")
  } else {
    sum = litres(doubtful.sum(loss => loss.volume))
    expect below.lines()[rows.size + 2] == "  Of this, {sum} L may be faulty readings."
  }

  expect below.contains("slow leak") == (rebuilt.losses.seepage is not none)
  expect below.contains("If that's a leak") == (rebuilt.losses.leak is not none)
  expect below.ends_with("readings or totals.\n") == (rebuilt.losses.roughly_checked_seconds > 0)
}

test "the largest sales and volumes that a file can hold don't overflow" {
  (height, noise, fall) = (each(1, 20, 65_535), each(0, 65_535), each(0, 1))
  top = Point { depth: height, volume: units.max_volume }
  chart = Chart.of([Point { depth: 0, volume: 0 }, top]) else panic("it rises")
  readings = [
    Reading { time: 0, depth: height, totals: List.filled(255, 0) },
    Reading { time: 1, depth: height - fall, totals: List.filled(255, 0xffff_fffe) },
  ]
  gauge = Gauge { point_limit: 2, chart, history: History { pumps: 255, readings } }
  rebuilt = rebuild.rebuild(gauge, Settings { noise, passes: 1 })
  expect rebuilt.evidence.is_empty()
  expect of_rebuild(gauge, rebuilt).contains("Unexplained losses: none found")
}

test "nor does the fastest leak, over the longest log" {
  chart = Chart.of([Point { depth: 0, volume: 0 }, Point { depth: 100, volume: units.max_volume }])
    else panic("it rises")
  readings = [
    Reading { time: 0, depth: 100, totals: [0] },
    Reading { time: 1, depth: 0, totals: [0] },
    Reading { time: 0xffff_ffff, depth: 0, totals: [none] },
  ]
  gauge = Gauge { point_limit: 2, chart, history: History { pumps: 1, readings } }
  expect of_rebuild(gauge, rebuild.rebuild(gauge, Settings {}))
    .contains("it comes to 184,467,440,651,196,170.25 L")
}

test "any history of any tank gets a report, or is refused as too large" (
  events: List<Event>,
  height: Depth,
  capacity: Volume,
  point_limit: PointLimit,
  settings: Settings,
) {
  top = Point { depth: height, volume: capacity }
  chart = Chart.of([Point { depth: 0, volume: 0 }, top]) else return
  gauge = Gauge { point_limit, chart, history: history_from(events, height) }
  rebuilt = rebuild.rebuild(gauge, settings) catch units.VolumeTooLarge(_) { return }
  expect_every_finding(of_rebuild(gauge, rebuilt), rebuilt)
  expect rebuilt.rows.sum(row => row.period.seconds()) == 600 * events.size
  expect rebuilt.losses.events.all(loss => loss.volume >= 0 and loss.end.depth < loss.start.depth)
}
