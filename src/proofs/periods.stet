// Why measuring each rise from the lowest depth so far doesn't miss any.
part of periods

// All that `split` needs to know of a draft.
spec fn is_a_true_draft(draft: Draft, history: History, top: Int, settings: Settings) -> Bool {
  period = draft.period
  period.activity != :checked_outage
    and is_as_recorded(period, history, top, settings)
    and (if period.activity == :selling { is_quiet_sale(period, history, settings.settle) })
    and draft.lacks_only_totals == lacks_only_totals(period, history, top, settings)
}

// The watch is up to date as of the reading at `index`.
spec fn has_followed(
  watch: RiseWatch,
  index: Int,
  history: History,
  top: Int,
  settings: Settings,
) -> Bool {
  require 0 <= index < history.readings.size

  min(watch.lowest, history.readings[index].depth) == lowest_by(index, history, top, settings)
    and (every rise in 1..=index {
      if is_rise(rise, history, top, settings) {
        watch.last_rise is some(time) and history.readings[rise].time <= time
      }
    })
    and if watch.last_rise is some(time) {
      any rise in 1..=index {
        is_rise(rise, history, top, settings) and history.readings[rise].time == time
      }
    }
}

// The lowest depth can only get above an earlier one by a rise that was noticed.
proof fn lowest_stays_low(low: Int, index: Int, history: History, top: Int, settings: Settings) {
  require 0 <= low <= index < history.readings.size
  require every i in low + 1..=index { not is_marked(i, history, settings.settle) }
  claim lowest_by(index, history, top, settings) <= history.readings[low].depth
    or any rise in low + 1..=index {
      is_rise(rise, history, top, settings) and history.readings[rise].depth <= top
    }

  if low < index { lowest_stays_low(low, index - 1, history, top, settings) }
}

proof fn rises_have_settled(period: Period, history: History, top: Int, settings: Settings) {
  require is_as_recorded(period, history, top, settings), period.activity is :idle | :selling
  claim is_calm(period, history, top, settings)

  readings = history.readings
  prove every rise in 1..=period.end.index {
    if is_rise(rise, history, top, settings) {
      is_at_rest(readings[rise].time, period.start.time, settings.settle)
    }
  }

  prove every high in 0..=period.end.index {
    every low in 0..high {
      if readings[high].depth - readings[low].depth > settings.noise
          and every i in low + 1..=high { not is_marked(i, history, settings.settle) } {
        is_rise(high, history, top, settings) or any rise in low + 1..high {
          is_rise(rise, history, top, settings) and readings[rise].depth <= top
        }
      }
    }
  } by {
    lowest_stays_low(low, high - 1, history, top, settings)
  }
}

proof fn period_with(step: Int, periods: [Period], count: Int) {
  require 1 <= count <= periods.size, periods[0].start.index < step <= periods[count - 1].end.index
  require every i in 1..periods.size { periods[i - 1].end == periods[i].start }
  claim any i in 0..count { periods[i].has_step(step) }

  if not periods[count - 1].has_step(step) { period_with(step, periods, count - 1) }
}

// The level can't rise by more than the noise in an idle period, either before a fall or after it.
pub proof fn clear_fall_is_in_one_period(
  first: Int,
  last: Int,
  periods: [Period],
  history: History,
  chart: Chart,
  settings: Settings,
) {
  require describe_the_log(periods, history, chart, settings),
    0 <= first < last < history.readings.size
  require is_clear_idle_fall(first, last, history, chart.height(), settings)
  claim any period in periods {
    period.activity == :idle
      and period.fall() > settings.noise
      and period.start.index <= first
      and last <= period.end.index
  }

  (readings, top) = (history.readings, chart.height())
  period_with(first + 1, periods, periods.size)
  if periods.find_where(period => period.has_step(first + 1)) is some(at) {
    period = periods[at]
    prove activity_at(first + 1, history, top, settings) == period.activity
    if period.end.index < last {
      prove activity_at(period.end.index + 1, history, top, settings)
        == periods[at + 1].step_activity()
    }

    never_rises_within(period.start.index, first, period, history, top, settings)
    never_rises_within(last, period.end.index, period, history, top, settings)
  }
}

proof fn never_rises_within(
  low: Int,
  high: Int,
  period: Period,
  history: History,
  top: Int,
  settings: Settings,
) {
  require is_as_recorded(period, history, top, settings), period.activity == :idle
  require period.start.index <= low <= high <= period.end.index
  claim history.readings[high].depth - history.readings[low].depth <= settings.noise

  rises_have_settled(period, history, top, settings)
  prove every i in low + 1..=high { not is_marked(i, history, settings.settle) }

  if low < high {
    prove not is_at_rest(history.readings[low + 1].time, period.start.time, settings.settle)
  }
}
