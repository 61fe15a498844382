// Finds the fuel that left the tank without being sold. Nothing here feeds back into the table.
import ./calibration { Calibration }
import ./chart { Chart }
import ./periods { Mark, Period }
import ./screening { Screened }
import ./units { Depth }

pub data Loss {
  start: Mark,
  end: Mark,
  volume: Int,
  is_during_sales: Bool,
  is_rough: Bool,  // It's at an uncalibrated depth, so the volume is only a guide.
}

pub spec fn Loss.has_step(self, index: Int) -> Bool { @start.index < index <= @end.index }

// A loss that's too slow to show in any one idle period, but does in all of them together.
pub data Seepage { volume: Int, seconds: Int }

pub data Losses {
  events: List<Loss>,
  seepage: Seepage?,
  // The time in which the level or the sales weren't known well enough.
  unchecked_seconds: Int = 0,
}

pub fn find(periods: [Period], sales: [Screened], fitted: Calibration, noise: Depth) -> Losses {
  proved require every row in sales { row.period.start.index <= row.period.end.index }
  claim are_all_reported(result, periods, sales, fitted.chart, noise)

  steady = periods.filter(period => period.activity == :idle and period.fall() <= noise)
  unchecked = periods.filter(period => period.activity is not :idle | :selling)

  // A stuck float or a jump in a pump's total could hide a loss of any size.
  faulty = sales.filter(row => row.verdict == :fell_too_little)
  found = while_idle(periods, fitted, noise) + during_sales(sales, fitted)
  events = found.sorted_by(loss => loss.start.time)
  prove lists_idle_falls(events, periods, fitted.chart, noise)
  prove cover_just_the_losses(events, periods, sales, noise)
  Losses {
    events,
    seepage: find_seepage(steady, fitted.chart, noise),
    unchecked_seconds: unchecked.sum(period => period.seconds())
      + faulty.sum(row => row.period.seconds()),
  }
}

fn while_idle(periods: [Period], fitted: Calibration, noise: Depth) -> List<Loss> {
  claim lists_idle_falls(result, periods, fitted.chart, noise)
  claim every step: Int {
    (any loss in result { loss.has_step(step) }) == fell_while_idle_in(step, periods, noise)
  }

  claim result.sum(loss => loss.volume) == idle_volume(periods, fitted.chart, noise)

  var events = List<Loss>()
  for i, period in periods {
    invariant lists_idle_falls(events, periods[..i], fitted.chart, noise)
    invariant events.sum(loss => loss.volume) == idle_volume(periods[..i], fitted.chart, noise)

    if period.activity == :idle and period.fall() > noise {
      events.push(loss_in(period, volume_drop(period, fitted.chart), fitted))
    }
  }

  events
}

// A loss that runs on from one period into the next is one event.
fn during_sales(sales: [Screened], fitted: Calibration) -> List<Loss> {
  proved require every row in sales { row.period.start.index <= row.period.end.index }
  claim every step: Int {
    (any loss in result { loss.has_step(step) }) == fell_too_far_in(step, sales)
  }

  claim result.sum(loss => loss.volume) == sales.sum(missing_in)

  var events = List<Loss>()
  for row in sales {
    invariant every loss in events { loss.start.index <= loss.end.index }

    :fell_too_far(missing) = row.verdict else continue
    loss = loss_in(row.period, missing, fitted)
    if edit events.last() is some(latest) and latest.end == loss.start {
      latest.end = loss.end
      latest.volume += loss.volume
      latest.is_rough = latest.is_rough or loss.is_rough
    } else {
      events.push(loss)
    }
  }

  events
}

// Errors in separate readings mostly cancel, so their sum grows as the root of their number.
fn find_seepage(steady: [Period], chart: Chart, noise: Depth) -> Seepage? {
  claim is_seepage(result, steady, chart, noise)

  fall = steady.sum(period => period.fall())
  volume = steady.sum(period => volume_drop(period, chart))
  if fall <= (noise * noise * steady.size).isqrt() or volume <= 0 { return none }
  Seepage { volume, seconds: steady.sum(period => period.seconds()) }
}

fn loss_in(period: Period, volume: Int, fitted: Calibration) -> Loss {
  Loss {
    start: period.start,
    end: period.end,
    volume,
    is_during_sales: period.activity == :selling,
    is_rough: fitted.uncalibrated.any(span => span.overlap(period.span()) > 0),
  }
}

fn volume_drop(period: Period, chart: Chart) -> Int {
  chart.volume_at(period.start.depth) - chart.volume_at(period.end.depth)
}

// ## What has to be reported

pub spec fn are_all_reported(
  losses: Losses,
  periods: [Period],
  sales: [Screened],
  chart: Chart,
  noise: Int,
) -> Bool {
  opaque

  steady = periods.filter(period => period.activity == :idle and period.fall() <= noise)
  unchecked = periods.filter(period => period.activity is not :idle | :selling)
  faulty = sales.filter(row => row.verdict == :fell_too_little)

  lists_idle_falls(losses.events, periods, chart, noise)
    and cover_just_the_losses(losses.events, periods, sales, noise)
    and losses.events.sum(loss => loss.volume)
      == idle_volume(periods, chart, noise) + sales.sum(missing_in)
    and is_seepage(losses.seepage, steady, chart, noise)
    and losses.unchecked_seconds
      == unchecked.sum(period => period.end.time - period.start.time)
        + faulty.sum(row => row.period.end.time - row.period.start.time)
}

// Each idle period that fell by more than the noise is listed, with the fuel that the fall held.
spec fn lists_idle_falls(events: [Loss], periods: [Period], chart: Chart, noise: Int) -> Bool {
  every period in periods {
    if is_idle_fall(period, noise) {
      any loss in events {
        loss.start == period.start
          and loss.end == period.end
          and not loss.is_during_sales
          and loss.volume == drop(period, chart)
      }
    }
  }
}

// A step from one reading to the next is in a loss exactly if its period lost fuel.
pub spec fn cover_just_the_losses(
  events: [Loss],
  periods: [Period],
  sales: [Screened],
  noise: Int,
) -> Bool {
  every step: Int {
    (any loss in events { loss.has_step(step) })
      == (fell_too_far_in(step, sales) or fell_while_idle_in(step, periods, noise))
  }
}

spec fn is_seepage(seepage: Seepage?, steady: [Period], chart: Chart, noise: Int) -> Bool {
  opaque

  fall = steady.sum(period => period.fall())
  volume = steady.sum(period => drop(period, chart))
  if fall > 0 and fall * fall > noise * noise * steady.size and volume > 0 {
    seepage is some(found) and found.volume == volume
  } else {
    seepage is none
  }
}

spec fn is_idle_fall(period: Period, noise: Int) -> Bool {
  period.activity == :idle and period.start.depth - period.end.depth > noise
}

spec fn fell_while_idle_in(step: Int, periods: [Period], noise: Int) -> Bool {
  any period in periods { is_idle_fall(period, noise) and period.has_step(step) }
}

spec fn idle_volume(periods: [Period], chart: Chart, noise: Int) -> Int {
  periods.sum(period => if is_idle_fall(period, noise) { drop(period, chart) } else { 0 })
}

spec fn fell_too_far_in(step: Int, sales: [Screened]) -> Bool {
  any row in sales {
    row.verdict is :fell_too_far(_) and row.period.has_step(step)
  }
}

spec fn missing_in(row: Screened) -> Int {
  if row.verdict is :fell_too_far(missing) { missing } else { 0 }
}

spec fn drop(period: Period, chart: Chart) -> Int {
  chart.reads(period.start.depth) - chart.reads(period.end.depth)
}
