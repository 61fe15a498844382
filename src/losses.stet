// Finds the fuel that left the tank without being sold. Nothing here feeds back into the table.
import ./calibration { Calibration }
import ./chart { Chart }
import ./periods { Mark, Period }
import ./screening { Screened }
import ./units { Depth }

pub data Loss {
  start: Mark,
  end: Mark,
  volume: Int,
  is_during_sales: Bool,
  is_rough: Bool,  // It's at an uncalibrated depth, so the volume is only a guide.
}

// A loss that's too slow to show in any one idle period, but does in all of them together.
pub data Seepage { volume: Int, seconds: Int }

pub data Losses {
  events: List<Loss>,
  seepage: Seepage?,
  // The time in which the level or the sales weren't known well enough.
  unchecked_seconds: Int = 0,
}

pub fn find(periods: [Period], sales: [Screened], fitted: Calibration, noise: Depth) -> Losses {
  idle = periods.filter(period => period.activity == :idle)
  unchecked = periods.filter(period => period.activity is not :idle | :selling)
  while_idle = idle
    .filter(period => period.fall() > noise)
    .map(period => { loss_in(period, volume_drop(period, fitted.chart), fitted) })

  Losses {
    events: (while_idle + during_sales(sales, fitted)).sorted_by(loss => loss.start.time),
    seepage: find_seepage(idle.filter(period => period.fall() <= noise), fitted.chart, noise),
    unchecked_seconds: unchecked.sum(period => period.seconds()),
  }
}

// A loss that runs on from one period into the next is one event.
fn during_sales(sales: [Screened], fitted: Calibration) -> List<Loss> {
  var events = List<Loss>()
  for row in sales {
    :fell_too_far(missing) = row.verdict else continue
    loss = loss_in(row.period, missing, fitted)
    if edit events.last() is some(latest) and latest.end == loss.start {
      latest.end = loss.end
      latest.volume += loss.volume
      latest.is_rough = latest.is_rough or loss.is_rough
    } else {
      events.push(loss)
    }
  }

  events
}

// Errors in separate readings mostly cancel, so their sum grows as the root of their number.
fn find_seepage(steady: [Period], chart: Chart, noise: Depth) -> Seepage? {
  fall = steady.sum(period => period.fall())
  volume = steady.sum(period => volume_drop(period, chart))
  if F64(fall) <= F64(noise) * F64(steady.size).sqrt() or volume <= 0 { return none }
  Seepage { volume, seconds: steady.sum(period => period.seconds()) }
}

fn loss_in(period: Period, volume: Int, fitted: Calibration) -> Loss {
  Loss {
    start: period.start,
    end: period.end,
    volume,
    is_during_sales: period.activity == :selling,
    is_rough: fitted.uncalibrated.any(span => span.overlap(period.span()) > 0),
  }
}

fn volume_drop(period: Period, chart: Chart) -> Int {
  chart.volume_at(period.start.depth) - chart.volume_at(period.end.depth)
}
