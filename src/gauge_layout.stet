// The bytes that FORMAT.md gives for a gauge. Only claims use these.
part of gauge_file

pub spec fn file_bytes(gauge: Gauge) -> [u8] {
  body_bytes(gauge) + four_bytes(crc.crc32_of(0, body_bytes(gauge)))
}

// Each count fits in its four bytes.
pub spec fn has_room_for(gauge: Gauge) -> Bool {
  gauge.uncalibrated.size <= max_count
    and gauge.history.deliveries.size <= max_count
    and gauge.history.readings.size <= max_count
}

// A volume has four bytes.
pub spec fn fits_in_the_file(volume: Int) -> Bool { volume <= 0xffff_ffff }

spec fn body_bytes(gauge: Gauge) -> [u8] { ['T', 'A', 'N', 'K', 1] + content_bytes(gauge) }

spec fn content_bytes(gauge: Gauge) -> [u8] {
  [gauge.history.pumps]
    + two_bytes(gauge.point_limit)
    + points_bytes(gauge.chart.points)
    + spans_bytes(gauge.uncalibrated)
    + deliveries_bytes(gauge.history.deliveries)
    + readings_bytes(gauge.history.readings)
}

spec fn points_bytes(points: [Point]) -> [u8] {
  four_bytes(points.size) + points.flat_map(point_bytes)
}

spec fn point_bytes(point: Point) -> [u8] { two_bytes(point.depth) + four_bytes(point.volume) }

spec fn spans_bytes(spans: [Span]) -> [u8] { four_bytes(spans.size) + spans.flat_map(span_bytes) }

spec fn span_bytes(span: Span) -> [u8] { two_bytes(span.low) + two_bytes(span.high) }

spec fn deliveries_bytes(deliveries: [Delivery]) -> [u8] {
  four_bytes(deliveries.size) + deliveries.flat_map(delivery_bytes)
}

spec fn delivery_bytes(delivery: Delivery) -> [u8] {
  four_bytes(delivery.start) + four_bytes(delivery.end)
}

spec fn readings_bytes(readings: [Reading]) -> [u8] {
  four_bytes(readings.size) + readings.flat_map(reading_bytes)
}

spec fn reading_bytes(reading: Reading) -> [u8] {
  four_bytes(reading.time) + two_bytes(reading.depth) + reading.totals.flat_map(total_bytes)
}

spec fn total_bytes(total: PumpTotal?) -> [u8] {
  four_bytes(if total is some(known) { known } else { 0xffff_ffff })
}

spec fn two_bytes(n: Int) -> [u8] { [u8(n.floor_mod(256)), u8((n >> 8).floor_mod(256))] }

spec fn four_bytes(n: Int) -> [u8] { two_bytes(n) + two_bytes(n >> 16) }
