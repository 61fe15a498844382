// The text that the commands print.
import unicode
import ./gauge { Gauge, History }
import ./units { Span, date_and_time, litres, millimetres }

pub fn of_gauge(gauge: Gauge) -> Text {
  var rows = List<List<Text>>()
  for point in gauge.chart.points { rows.push([millimetres(point.depth), litres(point.volume)]) }
  sections = [
    history_line(gauge.history),
    "Table: {point_count(gauge)}\n" + columns(["Depth mm", "Volume L"], rows, [:right, :right]),
    uncalibrated_section(gauge.uncalibrated),
  ]
  sections.join("\n")
}

fn history_line(history: History) -> Text {
  [first, ..] = history.readings else return "Log: no readings\n"
  last = history.readings[history.readings.size - 1]
  counts = [
    history.readings.size.with_noun("reading", "readings"),
    Int(history.pumps).with_noun("pump", "pumps"),
    history.deliveries.size.with_noun("delivery", "deliveries"),
  ]
  "Log: {counts.join(", ")}, {date_and_time(first.time)} to {date_and_time(last.time)} UTC\n"
}

fn point_count(gauge: Gauge) -> Text {
  "{gauge.chart.points.size} points, where the gauge can hold {gauge.point_limit}"
}

fn uncalibrated_section(spans: [Span]) -> Text {
  if spans.is_empty() { return "Uncalibrated depths: none\n" }
  lines = spans.map(span => "  {millimetres(span.low)} to {millimetres(span.high)} mm\n")
  "Uncalibrated depths:\n{lines.join("")}"
}

// An indented table with a row of headings.
fn columns(headings: List<Text>, rows: List<List<Text>>, alignments: [unicode.Align]) -> Text {
  unicode.format_table([headings] + rows, alignments).lines().map(line => "  {line}\n").join("")
}
