// Reads and writes the gauge's binary file, which FORMAT.md describes.
import crc
import cursor { Cursor }
import ./chart { Chart, Point }
import ./gauge { Delivery, Gauge, History, PointLimit, PumpTotal, Reading }
import ./units { Span }

const magic = "TANK"
const version: u8 = 1
const missing_total: u32 = 0xffff_ffff
const checksum_size = 4

pub table Damage   | message: Str {
  not_a_gauge_file | "it isn't a gauge file"
  unknown_version  | "it's in a version of the format that this program doesn't know"
  wrong_checksum   | "its checksum is wrong, so it was damaged or cut short"
  wrong_size       | "its counts don't match its size"
  too_many_points  | "its table doesn't fit its own point limit"
  bad_table        | "its table doesn't start at depth 0 and rise from there"
  bad_span         | "an uncalibrated range is upside down, or goes above the table"
  bad_deliveries   | "its deliveries overlap or aren't in order of time"
  bad_readings     | "its readings aren't in order of time"
}

pub fn encode(gauge: Gauge) -> List<u8> {
  var out = copy magic.bytes
  out.push(version)
  out.push(gauge.history.pumps)
  out.put_le16(u16(gauge.point_limit))

  out.put_le32(u32(gauge.chart.points.size))
  for point in gauge.chart.points {
    out.put_le16(u16(point.depth))
    out.put_le32(u32(point.volume))
  }

  out.put_le32(u32(gauge.uncalibrated.size))
  for span in gauge.uncalibrated {
    out.put_le16(u16(span.low))
    out.put_le16(u16(span.high))
  }

  put_history(edit out, gauge.history)
  out.put_le32(crc.crc32(0, out))
  out
}

fn put_history(edit out: List<u8>, history: History) {
  out.put_le32(u32(history.deliveries.size))
  for delivery in history.deliveries {
    out.put_le32(u32(delivery.start))
    out.put_le32(u32(delivery.end))
  }

  out.put_le32(u32(history.readings.size))
  for reading in history.readings {
    out.put_le32(u32(reading.time))
    out.put_le16(u16(reading.depth))
    for total in reading.totals {
      out.put_le32(total.map(known => u32(known)) else missing_total)
    }
  }
}

pub fn decode(file: [u8]) -> Gauge {
  if not file.starts_with(magic) { fail Damage.not_a_gauge_file }
  if file.get(magic.size) is some(found) and found != version { fail Damage.unknown_version }
  body_size = file.size - checksum_size
  checksum = file.le32(body_size) else fail Damage.wrong_checksum
  if checksum != crc.crc32(0, file[..body_size]) { fail Damage.wrong_checksum }

  read_body(file[..body_size]) catch cursor.Error(_) { fail Damage.wrong_size }
}

fn read_body(body: [u8]) -> Gauge {
  var input = cursor.new(body)
  _ = input.bytes(magic.size + 1)  // `decode` has checked the magic and the version.
  pumps = input.u8()
  point_limit = PointLimit.of(input.le16()) else fail Damage.too_many_points
  chart = read_chart(edit input)
  if chart.points.size > point_limit { fail Damage.too_many_points }
  uncalibrated = read_spans(edit input, chart)
  deliveries = read_deliveries(edit input)
  readings = read_readings(edit input, pumps)
  if not input.is_at_end() { fail Damage.wrong_size }

  Gauge { point_limit, chart, uncalibrated, history: History { pumps, deliveries, readings } }
}

fn read_chart(edit input: Cursor) -> Chart {
  var points = List<Point>()
  for _ in 0..input.le32() {
    points.push(Point { depth: input.le16(), volume: input.le32() })
  }

  Chart.of(points) else fail Damage.bad_table
}

fn read_spans(edit input: Cursor, chart: Chart) -> List<Span> {
  var spans = List<Span>()
  for _ in 0..input.le32() {
    (low, high) = (input.le16(), input.le16())
    if low > high or high > chart.height() { fail Damage.bad_span }
    spans.push(Span { low, high })
  }

  spans
}

fn read_deliveries(edit input: Cursor) -> List<Delivery> {
  var deliveries = List<Delivery>()
  for _ in 0..input.le32() {
    (start, end) = (input.le32(), input.le32())
    if end < start { fail Damage.bad_deliveries }
    if deliveries.last() is some(previous) and start <= previous.end { fail Damage.bad_deliveries }
    deliveries.push(Delivery { start, end })
  }

  deliveries
}

fn read_readings(edit input: Cursor, pumps: u8) -> List<Reading> {
  var readings = List<Reading>()
  for _ in 0..input.le32() {
    (time, depth) = (input.le32(), input.le16())
    if readings.last() is some(previous) and time <= previous.time { fail Damage.bad_readings }
    totals = List.filled_by(pumps, _ => PumpTotal.of(input.le32()))
    readings.push(Reading { time, depth, totals })
  }

  readings
}
