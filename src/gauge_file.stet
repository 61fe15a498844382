// Reads and writes the gauge's binary file, which FORMAT.md describes.
part gauge_layout, proofs/gauge_file

import crc
import cursor { Cursor }
import ./chart { Chart, Point }
import ./gauge { Delivery, Gauge, History, PointLimit, PumpTotal, Reading }
import ./units { Span }

pub const magic = "TANK"
const version: u8 = 1
const missing_total: u32 = 0xffff_ffff
const checksum_size = 4
const max_count = 0xffff_ffff

pub table Damage   | message: Str {
  not_a_gauge_file | "it isn't a gauge file"
  unknown_version  | "it's in a version of the format that this program doesn't know"
  wrong_checksum   | "its checksum is wrong, so it was damaged or cut short"
  wrong_size       | "its counts don't match its size"
  too_many_points  | "its table doesn't fit its own point limit"
  bad_table        | "its table doesn't start at depth 0 and rise from there"
  bad_span         | "an uncalibrated range is upside down, or goes above the table"
  bad_deliveries   | "its deliveries overlap or aren't in order of time"
  bad_readings     | "its readings aren't in order of time"
}

// What's saved reads back the same.
pub proof fn reads_back(gauge: Gauge) {
  claim if encode(gauge) returns file { decode(file) == gauge }
}

pub fn encode(gauge: Gauge) -> List<u8> {
  claim has_room_for(gauge) and result == file_bytes(gauge)

  var out = copy magic.bytes
  out.push(version)
  out.push(gauge.history.pumps)
  out.put_le16(u16(gauge.point_limit))
  put_points(edit out, gauge.chart.points)
  put_spans(edit out, gauge.uncalibrated)
  put_deliveries(edit out, gauge.history.deliveries)
  put_readings(edit out, gauge.history.readings)
  out.put_le32(crc.crc32(0, out))
  out
}

fn put_points(edit out: List<u8>, points: [Point]) {
  claim out == old out + points_bytes(points)

  out.put_le32(u32(points.size))
  for i, point in points {
    invariant out == old out + four_bytes(points.size) + points[..i].flat_map(point_bytes)

    out.put_le16(u16(point.depth))
    out.put_le32(u32(point.volume))
  }
}

fn put_spans(edit out: List<u8>, spans: [Span]) {
  claim spans.size <= max_count and out == old out + spans_bytes(spans)

  out.put_le32(u32(spans.size))
  for i, span in spans {
    invariant out == old out + four_bytes(spans.size) + spans[..i].flat_map(span_bytes)

    out.put_le16(u16(span.low))
    out.put_le16(u16(span.high))
  }
}

fn put_deliveries(edit out: List<u8>, deliveries: [Delivery]) {
  claim deliveries.size <= max_count and out == old out + deliveries_bytes(deliveries)

  out.put_le32(u32(deliveries.size))
  for i, delivery in deliveries {
    invariant out
      == old out + four_bytes(deliveries.size) + deliveries[..i].flat_map(delivery_bytes)

    out.put_le32(u32(delivery.start))
    out.put_le32(u32(delivery.end))
  }
}

fn put_readings(edit out: List<u8>, readings: [Reading]) {
  claim readings.size <= max_count and out == old out + readings_bytes(readings)

  out.put_le32(u32(readings.size))
  for i, reading in readings {
    invariant out == old out + four_bytes(readings.size) + readings[..i].flat_map(reading_bytes)

    put_reading(edit out, reading)
  }
}

fn put_reading(edit out: List<u8>, reading: Reading) {
  claim out == old out + reading_bytes(reading)

  out.put_le32(u32(reading.time))
  out.put_le16(u16(reading.depth))
  for i, total in reading.totals {
    invariant out
      == old out
        + four_bytes(reading.time)
        + two_bytes(reading.depth)
        + reading.totals[..i].flat_map(total_bytes)

    out.put_le32(total.map(known => u32(known)) else missing_total)
  }
}

pub fn decode(file: [u8]) -> Gauge {
  // A file is refused unless it's exactly some gauge's, with its checksum.
  claim if succeeds { file == file_bytes(result) }

  // And every such file is read, as that gauge.
  claim every gauge: Gauge {
    if has_room_for(gauge) and file == file_bytes(gauge) { succeeds and result == gauge }
  }

  if not file.starts_with(magic) { fail Damage.not_a_gauge_file }
  if file.get(magic.size) is some(found) and found != version { fail Damage.unknown_version }
  body_size = file.size - checksum_size
  checksum = file.le32(body_size) else fail Damage.wrong_checksum
  if checksum != crc.crc32(0, file[..body_size]) { fail Damage.wrong_checksum }

  read_body(file[..body_size]) catch cursor.Error(_) { fail Damage.wrong_size }
}

fn read_body(body: [u8]) -> Gauge {
  claim if succeeds { body.size >= 5 and body[5..] == content_bytes(result) }
  claim every gauge: Gauge {
    if is_body_of(gauge, body) { succeeds and result == gauge }
  }

  var input = cursor.new(body)
  _ = input.bytes(magic.size + 1)  // `decode` has checked the magic and the version.
  pumps = input.u8()
  point_limit = PointLimit.of(read_two(edit input)) else fail Damage.too_many_points
  chart = Chart.of(read_points(edit input)) else fail Damage.bad_table
  if chart.points.size > point_limit { fail Damage.too_many_points }
  uncalibrated = read_spans(edit input, chart)
  deliveries = read_deliveries(edit input)
  readings = read_readings(edit input, pumps)
  if not input.is_at_end() { fail Damage.wrong_size }

  Gauge { point_limit, chart, uncalibrated, history: History { pumps, deliveries, readings } }
}

fn read_points(edit input: Cursor) -> List<Point> {
  claim if succeeds { old input.rest == points_bytes(result) + input.rest }
  claim every written: List<Point> {
    if are_next_points(written, old input.rest) { succeeds and result == written }
  }

  count = read_four(edit input)
  var points = List<Point>()
  for i in 0..count {
    invariant points.size == i
      and old input.rest == four_bytes(count) + points.flat_map(point_bytes) + input.rest
    invariant every written: List<Point> {
      if are_next_points(written, old input.rest) {
        count == written.size and points == written[..i]
      }
    }

    points.push(read_point(edit input))
  }

  points
}

fn read_point(edit input: Cursor) -> Point {
  claim if succeeds { old input.rest == point_bytes(result) + input.rest }
  claim every written: Point {
    if (old input.rest).starts_with(point_bytes(written)) { succeeds and result == written }
  }

  Point { depth: read_two(edit input), volume: read_four(edit input) }
}

fn read_spans(edit input: Cursor, chart: Chart) -> List<Span> {
  claim if succeeds { old input.rest == spans_bytes(result) + input.rest }
  claim every written: List<Span> {
    if are_next_spans(written, old input.rest, chart.height()) { succeeds and result == written }
  }

  count = read_four(edit input)
  var spans = List<Span>()
  for i in 0..count {
    invariant spans.size == i
      and old input.rest == four_bytes(count) + spans.flat_map(span_bytes) + input.rest
    invariant every written: List<Span> {
      if are_next_spans(written, old input.rest, chart.height()) {
        count == written.size and spans == written[..i]
      }
    }

    span = read_span(edit input)
    if span.high > chart.height() { fail Damage.bad_span }
    spans.push(span)
  }

  spans
}

fn read_span(edit input: Cursor) -> Span {
  claim if succeeds { old input.rest == span_bytes(result) + input.rest }
  claim every written: Span {
    if (old input.rest).starts_with(span_bytes(written)) { succeeds and result == written }
  }

  (low, high) = (read_two(edit input), read_two(edit input))
  if low > high { fail Damage.bad_span }
  Span { low, high }
}

fn read_deliveries(edit input: Cursor) -> List<Delivery> {
  claim if succeeds { old input.rest == deliveries_bytes(result) + input.rest }
  claim every written: List<Delivery> {
    if are_next_deliveries(written, old input.rest) { succeeds and result == written }
  }

  count = read_four(edit input)
  var deliveries = List<Delivery>()
  for i in 0..count {
    invariant deliveries.size == i
      and old input.rest == four_bytes(count) + deliveries.flat_map(delivery_bytes) + input.rest
    invariant every written: List<Delivery> {
      if are_next_deliveries(written, old input.rest) {
        count == written.size and deliveries == written[..i]
      }
    }

    prove every written: List<Delivery> {
      if are_next_deliveries(written, old input.rest) {
        input.rest.starts_with(delivery_bytes(written[i]))
      }
    } by {
      item_is_next(written, i, old input.rest, input.rest, delivery_bytes)
    }

    delivery = read_delivery(edit input)
    if deliveries.last() is some(previous) and delivery.start <= previous.end {
      fail Damage.bad_deliveries
    }

    deliveries.push(delivery)
  }

  deliveries
}

fn read_delivery(edit input: Cursor) -> Delivery {
  claim if succeeds { old input.rest == delivery_bytes(result) + input.rest }
  claim every written: Delivery {
    if (old input.rest).starts_with(delivery_bytes(written)) { succeeds and result == written }
  }

  (start, end) = (read_four(edit input), read_four(edit input))
  if end < start { fail Damage.bad_deliveries }
  Delivery { start, end }
}

fn read_readings(edit input: Cursor, pumps: u8) -> List<Reading> {
  claim if succeeds { old input.rest == readings_bytes(result) + input.rest }
  claim every written: List<Reading> {
    if are_next_readings(written, old input.rest, pumps) { succeeds and result == written }
  }

  count = read_four(edit input)
  var readings = List<Reading>()
  for i in 0..count {
    invariant readings.size == i
      and old input.rest == four_bytes(count) + readings.flat_map(reading_bytes) + input.rest
    invariant every written: List<Reading> {
      if are_next_readings(written, old input.rest, pumps) {
        count == written.size and readings == written[..i]
      }
    }

    prove every written: List<Reading> {
      if are_next_readings(written, old input.rest, pumps) {
        input.rest.starts_with(reading_bytes(written[i]))
      }
    } by {
      item_is_next(written, i, old input.rest, input.rest, reading_bytes)
    }

    reading = read_reading(edit input, pumps)
    if readings.last() is some(previous) and reading.time <= previous.time {
      fail Damage.bad_readings
    }

    readings.push(reading)
  }

  readings
}

fn read_reading(edit input: Cursor, pumps: u8) -> Reading {
  claim if succeeds { old input.rest == reading_bytes(result) + input.rest }
  claim every written: Reading {
    if written.totals.size == pumps and (old input.rest).starts_with(reading_bytes(written)) {
      succeeds and result == written
    }
  }

  (time, depth) = (read_four(edit input), read_two(edit input))
  Reading { time, depth, totals: read_totals(edit input, pumps) }
}

fn read_totals(edit input: Cursor, pumps: u8) -> List<PumpTotal?> {
  claim if succeeds {
    result.size == pumps and old input.rest == result.flat_map(total_bytes) + input.rest
  }

  claim every written: List<PumpTotal?> {
    if written.size == pumps and (old input.rest).starts_with(written.flat_map(total_bytes)) {
      succeeds and result == written
    }
  }

  var totals = List<PumpTotal?>()
  totals.reserve(pumps)
  for i in 0..Int(pumps) {
    invariant totals.size == i and old input.rest == totals.flat_map(total_bytes) + input.rest
    invariant every written: List<PumpTotal?> {
      if written.size == pumps and (old input.rest).starts_with(written.flat_map(total_bytes)) {
        totals == written[..i] and input.rest.starts_with(written[i..].flat_map(total_bytes))
      }
    }

    totals.push(PumpTotal.of(read_four(edit input)))
  }

  totals
}

fn read_two(edit input: Cursor) -> u16 {
  claim if succeeds { old input.rest == two_bytes(result) + input.rest }
  claim every n: u16 {
    if (old input.rest).starts_with(two_bytes(n)) { succeeds and result == n }
  }

  input.le16()
}

fn read_four(edit input: Cursor) -> u32 {
  claim if succeeds { old input.rest == four_bytes(result) + input.rest }
  claim every n: u32 {
    if (old input.rest).starts_with(four_bytes(n)) { succeeds and result == n }
  }

  input.le32()
}
