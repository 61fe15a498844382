// The text that the commands print.
import unicode
import ./allowance { Comparison }
import ./audit { Audit }
import ./chart { Chart }
import ./deliveries { Assessed }
import ./gauge { Gauge, History }
import ./losses { Loss, Losses }
import ./moving { Moved }
import ./notes { Note }
import ./periods { Activity, Period }
import ./rebuild { Rebuilt }
import ./screening { Verdict }
import ./stock { Account, Stock }
import ./units { Depth, Span, date_and_time, hours_and_minutes, litres, millimetres }

const uncertain = ", uncertain at an uncalibrated depth"

pub fn of_gauge(gauge: Gauge) -> Text {
  var rows = List<List<Text>>()
  for point in gauge.chart.points { rows.push([millimetres(point.depth), litres(point.volume)]) }
  sections = [
    history_line(gauge.history),
    "Table: {point_count(gauge)}\n" + columns(["Depth mm", "Volume L"], rows, [:right, :right]),
    uncalibrated_section(gauge.uncalibrated),
  ]
  sections.join("\n")
}

pub fn of_rebuild(gauge: Gauge, rebuilt: Rebuilt) -> Text {
  table_section = if rebuilt.is_any_depth_calibrated() {
    proposal_section(gauge.chart, rebuilt)
  } else {
    "Proposed table: none, since no depth has enough evidence\n"
  }

  sections = [
    history_line(gauge.history),
    periods_section(rebuilt),
    table_section,
    uncalibrated_section(rebuilt.proposal.uncalibrated),
    losses_section(rebuilt.losses),
  ]
  sections.join("\n")
}

// The report on a rebuild, and then on its delivery notes if there were any to check.
pub fn in_full(gauge: Gauge, rebuilt: Rebuilt, audited: Audit?) -> Text {
  of_rebuild(gauge, rebuilt) + (audited.map(found => of_audit(found)) else "")
}

fn of_audit(audited: Audit) -> Text {
  "\n{deliveries_section(audited)}\n{stock_section(audited.stock)}"
}

fn history_line(history: History) -> Text {
  [first, ..] = history.readings else return "Log: no readings\n"
  last = history.readings[history.readings.size - 1]
  counts = [
    history.readings.size.with_noun("reading", "readings"),
    Int(history.pumps).with_noun("pump", "pumps"),
    history.deliveries.size.with_noun("delivery", "deliveries"),
  ]
  "Log: {counts.join(", ")}, {date_and_time(first.time)} to {date_and_time(last.time)} UTC\n"
}

table period_label(activity: Activity, verdict: Verdict) -> Str {
  :delivery                          | _                                 => "Set aside: a delivery, or settling after one"
  :missing_totals or :checked_outage | _                                 => "Set aside: a pump total is missing or went backward"
  :off_the_table                     | _                                 => "Set aside: a depth above the top of the tank"
  :unmarked_rise                     | _                                 => "Set aside: a rise with no delivery marked, or settling after one"
  _                                  | :trusted                          => "Trusted"
  _                                  | :small_sale                       => "Set aside: too little sold to measure"
  _                                  | :long_fall                        => "Set aside: too long a fall between readings"
  _                                  | :fell_too_little or :gradual_gain => "Set aside: the level fell less than the sales call for"
  _                                  | :fell_too_far(_)                  => "Set aside: the level fell more than the sales explain"
  _                                  | :gradual_loss(_)                  => "Set aside: part of a gradual loss"
  _                                  | :steady or :fell_while_idle or :explained or :ruled_out => "Set aside: no sales"
}

fn periods_section(rebuilt: Rebuilt) -> Text {
  var groups = Map<Text, List<Period>>()
  groups[period_label(:selling, :trusted)] = []

  // The periods with sales come first.
  for is_selling in [true, false] {
    for row in rebuilt.rows {
      if (row.period.activity == :selling) != is_selling { continue }
      groups.get_or_insert(period_label(row.period.activity, row.verdict), []).push(row.period)
    }
  }

  var rows = List<List<Text>>()
  for label, group in groups {
    seconds = group.sum(period => period.seconds())
    rows.push([group.size.with_commas(), hours_and_minutes(seconds), label])
  }

  "Periods:\n" + columns(["Count", "Hours", ""], rows, [:right, :right])
}

fn proposal_section(old_chart: Chart, rebuilt: Rebuilt) -> Text {
  proposal = rebuilt.proposal
  var rows = List<List<Text>>()
  for point in proposal.chart.points {
    was = old_chart.volume_at(point.depth)
    is_uncalibrated = is_amid_uncalibrated(point.depth, proposal)
    rows.push([
      millimetres(point.depth),
      litres(was),
      litres(point.volume),
      litres(point.volume - was),
      if is_uncalibrated { "uncalibrated" } else { "" },
    ])
  }

  "Proposed table: {point_count(proposal)}\n"
    + columns(["Depth mm", "Old L", "New L", "Change L"], rows, [:right, :right, :right, :right])
    + "  Keeping to the point limit moves a volume by up to {litres(rebuilt.thinning_error)} L.\n"
    + basis_lines(rebuilt.moved)
}

// What the table's volumes are counted from.
fn basis_lines(moved: Moved?) -> Text {
  some(Moved { known, by, .. }) = moved
    else return "  Sales only show how much fuel lies between two depths. Uncalibrated depths follow the\n"
      + "  old table's shape, and any error in that carries into every volume above them.\n"

  "  Moved by {litres(by)} L, to hold {litres(known.volume)} L at {millimetres(known.depth)} mm.\n"
    + "  Uncalibrated depths follow the old table's shape, and any error in that carries into\n"
    + "  the volumes beyond them, counting from that depth.\n"
}

// A point at the edge of a calibrated range belongs to that range.
fn is_amid_uncalibrated(depth: Depth, gauge: Gauge) -> Bool {
  (below, above) = (max(depth - 1, 0), min(depth + 1, gauge.chart.height()))
  gauge.uncalibrated.any(span => span.low <= below and above <= span.high)
}

fn point_count(gauge: Gauge) -> Text {
  "{gauge.chart.points.size} points, where the gauge can hold {gauge.point_limit}"
}

fn uncalibrated_section(spans: [Span]) -> Text {
  if spans.is_empty() { return "Uncalibrated depths: none\n" }
  lines = spans.map(span => "  {millimetres(span.low)} to {millimetres(span.high)} mm\n")
  "Uncalibrated depths:\n{lines.join("")}"
}

fn losses_section(losses: Losses) -> Text {
  total = losses.events.sum(loss => loss.volume) + (losses.seepage?.volume else 0)
  is_clear = losses.events.is_empty() and losses.seepage is none
  summary = if is_clear { "none found" } else { "{litres(total)} L" }

  var text = "Unexplained losses: {summary}\n"
  if not losses.events.is_empty() {
    headings: List<Text> = ["From", "To", "Depth mm", "Fall mm", "Lost L"]
    text += columns(headings, losses.events.map(loss_row), [:left, :left, :right, :right, :right])
  }

  doubtful = losses.events.filter(loss => loss.may_be_faulty)
  if not doubtful.is_empty() {
    text += "  Of this, {litres(doubtful.sum(loss => loss.volume))} L may be faulty readings.\n"
  }

  if losses.seepage is some(seepage) {
    text += "  Small falls in {hours_and_minutes(seepage.seconds)} hours without sales add up to "
      + "{litres(seepage.volume)} L, which may be a slow leak.\n"
  }

  if losses.leak is some(leak) {
    text += "  With no sales, the tank lost {litres(leak.per_hour)} L an hour. If that's a leak, it "
      + "comes to {litres(leak.in_all)} L over the log, and the table reads low.\n"
  }

  if losses.unchecked_seconds > 0 {
    text += "  {hours_and_minutes(losses.unchecked_seconds)} hours couldn't be checked, because of "
      + "deliveries, or gaps or faults in the data.\n"
  }

  if losses.roughly_checked_seconds > 0 {
    text += "  {hours_and_minutes(losses.roughly_checked_seconds)} hours could only be checked "
      + "roughly, because of long gaps in the readings or totals.\n"
  }

  text
}

fn loss_row(loss: Loss) -> List<Text> {
  circumstances = if loss.is_during_sales { "during sales" } else { "with no sales" }
  caveat = if loss.is_uncertain { uncertain } else { "" }
  doubt = if loss.may_be_faulty { ", may be a faulty reading" } else { "" }
  [
    date_and_time(loss.start.time),
    date_and_time(loss.end.time),
    millimetres(loss.start.depth),
    millimetres(loss.start.depth - loss.end.depth),
    litres(loss.volume),
    "{circumstances}{caveat}{doubt}",
  ]
}

fn deliveries_section(audited: Audit) -> Text {
  timed = audited.deliveries.map(found => (Int(found.stretch.start.time), delivery_row(found)))
    + audited.strays_in_the_log.map(note => (note.time, stray_row(note)))
  rows = timed.sorted_by(((time, _)) => time).map(((_, row)) => row)

  var text = "Deliveries: none\n"
  if not rows.is_empty() {
    headings: List<Text> = ["From", "To", "Noted L", "By old L", "By new L", "Short L", "Allowed L"]
    text = "Deliveries:\n"
      + columns(headings, rows, [:left, :left, :right, :right, :right, :right, :right])
  }

  if audited.strays_outside > 0 {
    text += "  Notes outside the log: {audited.strays_outside.with_commas()}\n"
  }

  text
}

fn delivery_row(delivery: Assessed) -> List<Text> {
  figures: List<Text> = [
    date_and_time(delivery.stretch.start.time),
    date_and_time(delivery.stretch.end.time),
    if delivery.noted > 0 { litres(delivery.noted) } else { "-" },
    delivery.arrived.map(fuel => litres(fuel.by_old)) else "-",
    delivery.arrived.map(fuel => litres(fuel.by_new)) else "-",
  ]
  figures + match delivery.finding {
    :no_note => ["-", "-", "no note"]
    :unmeasured => ["-", "-", "can't be measured"]
    :judged(comparison) => comparison_cells(comparison)
  }
}

fn stray_row(note: Note) -> List<Text> {
  [date_and_time(note.time), "-", litres(note.volume), "-", "-", "-", "-", "no delivery marked"]
}

fn stock_section(found: Stock) -> Text {
  reason = match found {
    :balanced(account) => return account_section(account)
    :nothing_checked => "no period can be checked"
    :went_backward => "a pump total went backward"
    :lacks_a_note => "a delivery has no note"
  }

  "Stock: can't be balanced, since {reason}\n"
}

fn account_section(account: Account) -> Text {
  (start, end) = (account.stretch.start, account.stretch.end)
  headings: List<Text> = ["Opening L", "Noted L", "Sold L", "Closing L", "Short L", "Allowed L"]
  volumes = [account.opening, account.noted, account.sold, account.closing]
  row = volumes.map(volume => litres(volume)) + comparison_cells(account.comparison)

  var text = "Stock: {date_and_time(start.time)} to {date_and_time(end.time)}\n"
    + columns(headings, [row], [:right, :right, :right, :right, :right, :right])
  if account.unexplained is some(left) {
    text += "  Listed losses leave {litres(left)} L unexplained. Deliveries may be short, or a "
      + "steady loss may make the table read low.\n"
  }

  text
}

fn comparison_cells(comparison: Comparison) -> List<Text> {
  caveat = if comparison.is_uncertain { uncertain } else { "" }
  [litres(comparison.short), litres(comparison.allowed), "{comparison.outcome.name}{caveat}"]
}

// An indented table with a row of headings.
fn columns(headings: List<Text>, rows: List<List<Text>>, alignments: [unicode.Align]) -> Text {
  unicode.format_table([headings] + rows, alignments).lines().map(line => "  {line}\n").join("")
}
