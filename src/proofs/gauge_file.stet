// What each reader needs to find next, so that it returns just what was written.
part of gauge_file

spec fn are_next_points(points: [Point], rest: [u8]) -> Bool {
  points.size <= max_count and rest.starts_with(points_bytes(points))
}

spec fn are_next_spans(spans: [Span], rest: [u8], height: Int) -> Bool {
  spans.size <= max_count
    and rest.starts_with(spans_bytes(spans))
    and every span in spans { span.high <= height }
}

spec fn are_next_deliveries(deliveries: [Delivery], rest: [u8]) -> Bool {
  deliveries.size <= max_count
    and rest.starts_with(deliveries_bytes(deliveries))
    and every i in 1..deliveries.size { deliveries[i - 1].end < deliveries[i].start }
}

spec fn are_next_readings(readings: [Reading], rest: [u8], pumps: Int) -> Bool {
  readings.size <= max_count
    and rest.starts_with(readings_bytes(readings))
    and (every reading in readings { reading.totals.size == pumps })
    and every i in 1..readings.size { readings[i - 1].time < readings[i].time }
}

spec fn is_body_of(gauge: Gauge, body: [u8]) -> Bool {
  has_room_for(gauge) and body.size >= 5 and body[5..] == content_bytes(gauge)
}

proof fn item_is_next<T: Exact>(
  items: [T],
  at: Int,
  whole: [u8],
  rest: [u8],
  bytes_of: fn(T) -> [u8],
) {
  require 0 <= at < items.size, whole.starts_with(four_bytes(items.size) + items.flat_map(bytes_of))
  require whole == four_bytes(items.size) + items[..at].flat_map(bytes_of) + rest
  claim rest.starts_with(bytes_of(items[at]))

  prove items.flat_map(bytes_of)
    == items[..at].flat_map(bytes_of) + bytes_of(items[at]) + items[at + 1..].flat_map(bytes_of)
}
