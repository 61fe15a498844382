// Why measuring each rise from the lowest depth so far doesn't miss any.
part of periods

// The watch is up to date as of the reading at `index`.
spec fn has_followed(
  watch: RiseWatch,
  index: Int,
  history: History,
  top: Int,
  settings: Settings,
) -> Bool {
  require 0 <= index < history.readings.size

  min(watch.lowest, history.readings[index].depth) == lowest_by(index, history, top, settings)
    and (every rise in 1..=index {
      if is_rise(rise, history, top, settings) {
        watch.last_rise is some(time) and history.readings[rise].time <= time
      }
    })
    and if watch.last_rise is some(time) {
      any rise in 1..=index {
        is_rise(rise, history, top, settings) and history.readings[rise].time == time
      }
    }
}

// The lowest depth can only get above an earlier one by a rise that was noticed.
proof fn lowest_stays_low(low: Int, index: Int, history: History, top: Int, settings: Settings) {
  require 0 <= low <= index < history.readings.size
  require every i in low + 1..=index { not is_marked(i, history, settings.settle) }
  claim lowest_by(index, history, top, settings) <= history.readings[low].depth
    or any rise in low + 1..=index {
      is_rise(rise, history, top, settings) and history.readings[rise].depth <= top
    }

  if low < index { lowest_stays_low(low, index - 1, history, top, settings) }
}

proof fn rises_have_settled(period: Period, history: History, top: Int, settings: Settings) {
  require is_as_recorded(period, history, top, settings), period.activity is :idle | :selling
  claim is_calm(period, history, top, settings)

  readings = history.readings
  prove every rise in 1..=period.end.index {
    if is_rise(rise, history, top, settings) {
      is_at_rest(readings[rise].time, period.start.time, settings.settle)
    }
  } by {
    prove activity_at(max(rise, period.start.index + 1), history, top, settings) == period.activity
  }

  prove every high in 0..=period.end.index {
    every low in 0..high {
      if readings[high].depth - readings[low].depth > settings.noise
          and every i in low + 1..=high { not is_marked(i, history, settings.settle) } {
        is_rise(high, history, top, settings) or any rise in low + 1..high {
          is_rise(rise, history, top, settings) and readings[rise].depth <= top
        }
      }
    }
  } by {
    lowest_stays_low(low, high - 1, history, top, settings)
  }
}
