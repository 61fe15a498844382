// Finds the fuel that left the tank without being sold. Nothing here feeds back into the table.
import ./calibration { Calibration }
import ./chart { Chart }
import ./gauge { History }
import ./periods { Period }
import ./probe
import ./screening { Screened, is_long_fall }
import ./settings { Settings }
import ./stretch { Mark }
import ./units { Depth, Span }

pub data Loss {
  start: Mark,
  end: Mark,
  volume: Int,
  is_during_sales: Bool,
  is_uncertain: Bool,           // It's at an uncalibrated depth, so the volume is only a guide.
  may_be_faulty: Bool = false,  // The readings around it suggest that the probe made it up.
}

pub spec fn Loss.has_step(self, index: Int) -> Bool { @start.index < index <= @end.index }

// A loss that's too slow to show in any one idle period, but does in all of them together.
pub data Seepage { volume: Int, seconds: Int }

// What the tank lost for each idle hour, and what that comes to over the whole log. A steep fall in
// a long log can make that too large for an Int.
pub data Leak { per_hour: i128, in_all: i128 }

pub data Losses {
  events: List<Loss>,
  seepage: Seepage?,
  leak: Leak? = none,
  // The time in which the level or the sales weren't known well enough.
  unchecked_seconds: Int = 0,
  // The time in which so much was sold at a stretch that the allowance could hide a large loss.
  roughly_checked_seconds: Int = 0,
}

pub fn find(rows: [Screened], fitted: Calibration, history: History, settings: Settings) -> Losses {
  proved require every row in rows { row.period.start.index <= row.period.end.index }
  claim are_all_reported(result, rows, fitted.chart, settings.noise)
  claim mark_the_uncertain(result.events, rows, fitted.uncalibrated)

  events = find_events(rows, fitted).map(loss => {
    may_be_faulty = probe.may_be_at_fault(loss.start, loss.end, loss.volume, history, settings)
    Loss { ..loss, may_be_faulty }
  })

  steady = rows.filter(row => row.verdict == :steady).map(row => row.period)
  seepage = find_seepage(steady, fitted.chart, settings.noise)
  unchecked = rows.filter(row => row.is_unchecked())
  roughly_checked = rows.filter(row => is_roughly_checked(row, fitted.chart.height()))
  Losses {
    events,
    seepage,
    leak: find_leak(rows, fitted.chart, has_seepage: seepage is not none),
    unchecked_seconds: seconds_in(unchecked),
    roughly_checked_seconds: seconds_in(roughly_checked),
  }
}

fn is_roughly_checked(row: Screened, height: Depth) -> Bool {
  row.period.checked_as() == :selling
    and is_long_fall(row.period, height)
    and not row.is_unchecked()
    and row.verdict is not :fell_too_far(_) | :gradual_loss(_) | :fell_while_idle
}

// A loss that runs on from one period of sales into the next is one event.
fn find_events(rows: [Screened], fitted: Calibration) -> List<Loss> {
  proved require every row in rows { row.period.start.index <= row.period.end.index }
  claim lists_idle_falls(result, rows, fitted.chart)
  claim cover_just_the_losses(result, rows) and keep_periods_whole(result, rows)
  claim mark_the_uncertain(result, rows, fitted.uncalibrated)
  claim result.sum(loss => loss.volume) == rows.sum(row => missing_in(row, fitted.chart))

  var events = List<Loss>()
  for i, row in rows {
    invariant every loss in events { loss.start.index <= loss.end.index }
    invariant events.sum(loss => loss.volume)
      == rows[..i].sum(earlier => missing_in(earlier, fitted.chart))

    loss = loss_in(row, fitted) else continue
    if edit events.last() is some(latest)
        and latest.end == loss.start
        and latest.is_during_sales
        and loss.is_during_sales {
      latest.end = loss.end
      latest.volume += loss.volume
      latest.is_uncertain = latest.is_uncertain or loss.is_uncertain
    } else {
      events.push(loss)
    }
  }

  events
}

// Errors in separate readings mostly cancel, so their sum grows as the root of their number.
fn find_seepage(steady: [Period], chart: Chart, noise: Depth) -> Seepage? {
  claim is_seepage(result, steady, chart, noise)

  fall = steady.sum(period => period.fall())
  volume = steady.sum(period => volume_drop(period, chart))
  if fall <= (noise * noise * steady.size).isqrt() or volume <= 0 { return none }
  Seepage { volume, seconds: steady.sum(period => period.seconds()) }
}

// A leak goes on during the sales too, but can only be measured between them.
fn find_leak(rows: [Screened], chart: Chart, has_seepage: Bool) -> Leak? {
  claim is_leak(result, rows, chart, has_seepage)

  idle = rows.filter(row => row.period.activity == :idle)
  listed = idle.filter(row => row.verdict is :fell_while_idle | :gradual_loss(_))
  idle_seconds = seconds_in(idle)
  if not has_seepage and 2 * seconds_in(listed) <= idle_seconds { return none }

  lost = idle.sum(row => volume_drop(row.period, chart))
  per_hour = prorated(lost, idle_seconds, 3600)
  if per_hour <= 0 { return none }
  Leak { per_hour, in_all: prorated(lost, idle_seconds, seconds_in(rows)) }
}

fn seconds_in(rows: [Screened]) -> Int {
  claim result == time_in(rows)

  rows.sum(row => row.period.seconds())
}

// The nearest volume to what's lost in `wanted` seconds, if `lost` is lost in `seconds`.
fn prorated(lost: Int, seconds: Int, wanted: Int) -> i128 {
  require seconds > 0
  claim is_nearest(result, lost, seconds, wanted)

  (i128(lost) * wanted).div_round(seconds, :half_up) else never
}

fn loss_in(row: Screened, fitted: Calibration) -> Loss? {
  volume = match row.verdict {
    :fell_too_far(missing) | :gradual_loss(missing) => missing
    :fell_while_idle => volume_drop(row.period, fitted.chart)
    else => return none
  }

  Loss {
    start: row.period.start,
    end: row.period.end,
    volume,
    is_during_sales: row.verdict != :fell_while_idle,
    is_uncertain: fitted.uncalibrated.any(span => span.overlap(row.period.span()) > 0),
  }
}

fn volume_drop(period: Period, chart: Chart) -> Int {
  chart.volume_at(period.start.depth) - chart.volume_at(period.end.depth)
}

// ## What has to be reported

pub spec fn are_all_reported(losses: Losses, rows: [Screened], chart: Chart, noise: Int) -> Bool {
  opaque

  steady = rows.filter(row => row.verdict == :steady).map(row => row.period)
  unchecked = rows.filter(row => has_unchecked_hours(row))

  lists_idle_falls(losses.events, rows, chart)
    and cover_just_the_losses(losses.events, rows)
    and keep_periods_whole(losses.events, rows)
    and losses.events.sum(loss => loss.volume) == rows.sum(row => missing_in(row, chart))
    and is_seepage(losses.seepage, steady, chart, noise)
    and is_leak(losses.leak, rows, chart, losses.seepage is not none)
    and losses.unchecked_seconds == time_in(unchecked)
    and losses.roughly_checked_seconds
      == time_in(rows.filter(row => is_a_long_gap_that_passed(row, chart.height())))
}

// The level fell by over 5% of the tank during sales, and nothing else in the report warns of it.
spec fn is_a_long_gap_that_passed(row: Screened, height: Int) -> Bool {
  period = row.period
  (period.activity == :selling or period.activity == :checked_outage and period.sold != 0)
    and 20 * (period.start.depth - period.end.depth) > height
    and not (has_unchecked_hours(row) or has_lost_fuel(row))
}

// Each idle period that fell by more than the noise is listed, with the fuel that the fall held,
// unless it's part of a gradual loss.
spec fn lists_idle_falls(events: [Loss], rows: [Screened], chart: Chart) -> Bool {
  every row in rows {
    if row.verdict == :fell_while_idle {
      any loss in events {
        loss.start == row.period.start
          and loss.end == row.period.end
          and not loss.is_during_sales
          and loss.volume == drop(row.period, chart)
      }
    }
  }
}

// A step from one reading to the next is in a loss exactly if its period lost fuel.
pub spec fn cover_just_the_losses(events: [Loss], rows: [Screened]) -> Bool {
  every step: Int {
    (any loss in events { loss.has_step(step) })
      == any row in rows { has_lost_fuel(row) and row.period.has_step(step) }
  }
}

// Each period that lost fuel is within a single loss.
spec fn keep_periods_whole(events: [Loss], rows: [Screened]) -> Bool {
  every row in rows {
    if has_lost_fuel(row) {
      any loss in events {
        loss.start.index <= row.period.start.index and row.period.end.index <= loss.end.index
      }
    }
  }
}

// A loss is uncertain if any period in it fell through an uncalibrated depth.
pub spec fn mark_the_uncertain(events: [Loss], rows: [Screened], uncalibrated: [Span]) -> Bool {
  every row in rows {
    if has_lost_fuel(row)
        and any span in uncalibrated { row.period.fall_between(span.low, span.high) > 0 } {
      any loss in events {
        loss.is_uncertain
          and loss.start.index <= row.period.start.index
          and row.period.end.index <= loss.end.index
      }
    }
  }
}

spec fn is_seepage(seepage: Seepage?, steady: [Period], chart: Chart, noise: Int) -> Bool {
  opaque

  fall = steady.sum(period => period.fall())
  volume = steady.sum(period => drop(period, chart))
  if fall > 0 and fall * fall > noise * noise * steady.size and volume > 0 {
    seepage is some(found) and found.volume == volume
  } else {
    seepage is none
  }
}

// A leak is given if there's seepage or over half of the idle time is in losses, unless its rate
// rounds to nothing.
spec fn is_leak(leak: Leak?, rows: [Screened], chart: Chart, has_seepage: Bool) -> Bool {
  opaque

  idle = rows.filter(row => row.period.activity == :idle)
  listed = idle.filter(row => row.verdict is :fell_while_idle | :gradual_loss(_))
  (lost, seconds) = (idle.sum(row => drop(row.period, chart)), time_in(idle))
  has_signs = has_seepage or 2 * time_in(listed) > seconds
  if not has_signs or 2 * 3600 * lost < seconds { return leak is none }
  leak is some(found)
    and is_nearest(found.per_hour, lost, seconds, 3600)
    and is_nearest(found.in_all, lost, seconds, time_in(rows))
}

spec fn is_nearest(volume: Int, lost: Int, seconds: Int, wanted: Int) -> Bool {
  -seconds <= 2 * (volume * seconds - lost * wanted) <= seconds
}

spec fn time_in(rows: [Screened]) -> Int {
  rows.sum(row => row.period.end.time - row.period.start.time)
}

pub spec fn has_unchecked_hours(row: Screened) -> Bool {
  row.verdict is :ruled_out | :fell_too_little | :gradual_gain
}

spec fn has_lost_fuel(row: Screened) -> Bool {
  row.verdict is :fell_too_far(_) | :gradual_loss(_) | :fell_while_idle
}

spec fn missing_in(row: Screened, chart: Chart) -> Int {
  match row.verdict {
    :fell_too_far(missing) | :gradual_loss(missing) => missing
    :fell_while_idle => drop(row.period, chart)
    else => 0
  }
}

spec fn drop(period: Period, chart: Chart) -> Int {
  chart.reads(period.start.depth) - chart.reads(period.end.depth)
}
