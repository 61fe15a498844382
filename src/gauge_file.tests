import codec
import ./helpers { chart_of }
import ./units { Depth, Time }

fn small_gauge() -> Gauge {
  Gauge {
    point_limit: 3,
    chart: chart_of([(0, 0), (0x200, 0x1_0000)]),
    uncalibrated: [Span { low: 1, high: 2 }],
    history: History {
      pumps: 2,
      deliveries: [Delivery { start: 3, end: 4 }, Delivery { start: 5, end: 5 }],
      readings: [
        Reading { time: 6, depth: 0x107, totals: [8, none] },
        Reading { time: 7, depth: 0x106, totals: [9, 10] },
      ],
    },
  }
}

// `small_gauge` without its checksum, worked by hand from FORMAT.md.
fn small_body() -> List<u8> {
  sections = [
    "54414e4b 01 02 0300",
    "02000000 0000 00000000 0002 00000100",
    "01000000 0100 0200",
    "02000000 03000000 04000000 05000000 05000000",
    "02000000 06000000 0701 08000000 ffffffff 07000000 0601 09000000 0a000000",
  ]
  codec.from_hex(sections.join("").replace(" ", "")) else panic("that's hex")
}

fn with_checksum(body: [u8]) -> List<u8> { concat([body, crc.crc32(0, body).le_bytes()]) }

// The small file as a faulty gauge might write it: with one byte wrong, and a checksum to match.
fn with_byte(at: Int, byte: u8) -> List<u8> {
  var body = small_body()
  body[at] = byte
  with_checksum(body)
}

test "the format, worked by hand" {
  expect encode(small_gauge()) == with_checksum(small_body())
  expect decode(with_checksum(small_body())) == small_gauge()
}

test "what's written reads back" (rows: List<(Time, Depth, PumpTotal?)>) {
  var readings = rows.map(((time, depth, total)) => Reading { time, depth, totals: [total] })
  readings.sort_by(reading => reading.time)
  readings.dedup_by(reading => reading.time)
  gauge = Gauge { ..small_gauge(), history: History { pumps: 1, readings } }
  expect decode(encode(gauge)) == gauge
}

test "any table and ranges read back" (
  bottom: u16,
  steps: List<(u8, u16)>,
  ranges: List<(Depth, Depth)>,
  point_limit: PointLimit,
) {
  var points: List<Point> = [Point { depth: 0, volume: bottom }]
  for i, (deeper, more) in steps.first_items(min(point_limit - 2, 200)) {
    points.push(Point { depth: points[i].depth + deeper + 1, volume: points[i].volume + more + 1 })
  }

  points.push(Point { depth: units.max_depth, volume: units.max_volume })
  gauge = Gauge {
    point_limit,
    chart: Chart.of(points) else panic("each step rises"),
    uncalibrated: ranges.map(((a, b)) => Span { low: min(a, b), high: max(a, b) }),
  }

  expect decode(encode(gauge)) == gauge
}

test "each kind of damage is named" {
  expect decode("") fails :not_a_gauge_file
  expect decode("TANK") fails :wrong_checksum
  expect decode(with_byte(4, 2)) fails :unknown_version
  expect decode(with_byte(6, 1)) fails :too_many_points
  expect decode(with_byte(12, 1)) fails :bad_table
  expect decode(with_byte(22, 0)) fails :bad_table
  expect decode(with_byte(28, 3)) fails :bad_span
  expect decode(with_byte(31, 3)) fails :bad_span
  expect decode(with_byte(40, 2)) fails :bad_deliveries
  expect decode(with_byte(44, 4)) fails :bad_deliveries
  expect decode(with_byte(52, 1)) fails :wrong_size
  expect decode(with_byte(55, 0xff)) fails :wrong_size
  expect decode(with_byte(70, 6)) fails :bad_readings
}

test "a table with more points than its limit is refused" {
  file = encode(Gauge { point_limit: 3, chart: chart_of([(0, 0), (1, 1), (2, 2)]) })
  var body = copy file[..file.size - 4]
  body[6] = 2
  expect decode(with_checksum(body)) fails :too_many_points
}

test "a file that's changed or cut anywhere is refused" {
  var file = encode(small_gauge())
  at = each(0..file.size)
  expect decode(file[..at]) fails _
  file[at] ^= each(1, 0x80, 0xff)
  expect decode(file) fails _
}

test "a faulty gauge's file is refused, or else read exactly" (position: u8, byte: u8) {
  file = with_byte(Int(position) % small_body().size, byte)
  gauge = decode(file) catch _ { return }
  expect encode(gauge) == file
}
