// Cuts a gauge's history into periods, by what was going on between one reading and the next.
import ./chart { Chart }
import ./gauge { Delivery, History, Reading }
import ./settings { Settings }
import ./units { Depth, Span, Time }

// If several of these fit, the first one applies.
pub type Activity =
  | delivery        // A marked delivery, or the time that it takes to settle.
  | missing_totals  // A pump didn't answer, or its total went backward.
  | off_the_table   // The gauge read a depth above the top of the tank.
  | unmarked_rise   // The level rose with no delivery marked, or is settling after that.
  | idle
  | selling

// One end of a period: a reading, and its position in the history.
pub data Mark { index: Size, time: Time, depth: Depth }

// `sold` is in hundredths of a litre, and is only counted while the activity is `selling`.
pub data Period { activity: Activity, start: Mark, end: Mark, sold: Int }

// This is negative if the level rose.
pub fn Period.fall(self) -> Int { @start.depth - @end.depth }

pub fn Period.span(self) -> Span {
  Span { low: min(@start.depth, @end.depth), high: max(@start.depth, @end.depth) }
}

// The volume sold for each unit of depth that the level fell.
pub fn Period.rate(self) -> F64 {
  require @fall() > 0

  F64(@sold) / F64(@fall())
}

pub fn Period.seconds(self) -> Int { @end.time - @start.time }

// The least sale whose effect on the level stands well clear of the gauge's noise.
pub fn measurable_sale(chart: Chart, settings: Settings) -> Int {
  4 * settings.noise * chart.capacity() / chart.height()
}

// Each period is a run of one activity, and starts where the one before it ends. A run of sales is
// cut as soon as it's measurable. That's judged by the pumps and not by the level, because cutting
// whenever the level looked low enough would favor readings that err on the low side.
pub fn split(history: History, chart: Chart, settings: Settings) -> List<Period> {
  claim are_in_order(result)
  claim every period in result {
    if period.activity == :selling { is_quiet_sale(period, history, settings.settle) }
  }

  enough = measurable_sale(chart, settings)
  var periods = List<Period>(), watch = RiseWatch {}
  for i in 1..history.readings.size {
    invariant are_in_order(periods) and every period in periods { period.end.index < i }
    invariant if periods.last() is some(latest) { latest.end.index == i - 1 }

    step = step_to(i, history, chart, settings, edit watch)
    if periods.last() is some(open)
        and open.activity == step.activity
        and (open.activity != :selling or open.sold < enough) {
      periods[periods.size - 1] = Period { ..open, end: step.end, sold: open.sold + step.sold }
    } else {
      periods.push(step)
    }
  }

  periods
}

// Looks out for deliveries that weren't marked. A rise is measured from the lowest that the level
// has been since the one before, so a slow delivery can't creep in under the noise.
data RiseWatch { lowest: Depth = units.max_depth, last_rise: Time? = none }

fn RiseWatch.follow(edit self, start: Mark, end: Mark, top: Depth, noise: Depth) {
  @lowest = min(@lowest, start.depth)
  if end.depth - @lowest <= noise { return }
  @last_rise = end.time

  // A depth above the top isn't the real level, so the next one is measured from the same place.
  if end.depth <= top { @lowest = end.depth }
}

// The period from the reading before `index` to the reading at it.
fn step_to(
  index: Size,
  history: History,
  chart: Chart,
  settings: Settings,
  edit watch: RiseWatch,
) -> Period {
  require 1 <= index < history.readings.size
  claim result.start.index == index - 1 and result.end.index == index
  claim if result.activity == :selling { is_quiet_sale(result, history, settings.settle) }

  before = history.readings[index - 1]
  after = history.readings[index]
  start = Mark { index: index - 1, time: before.time, depth: before.depth }
  end = Mark { index, time: after.time, depth: after.depth }
  step = Period { activity: :idle, start, end, sold: 0 }

  if meets_delivery(history, before.time, after.time, settings.settle) {
    watch.lowest = end.depth
    return Period { ..step, activity: :delivery }
  }

  // This comes first, because a rise has to settle even if its own step is set aside.
  watch.follow(start, end, chart.height(), settings.noise)

  sold = sold_between(before, after) else return Period { ..step, activity: :missing_totals }
  if step.span().high > chart.height() { return Period { ..step, activity: :off_the_table } }
  if watch.last_rise is some(rise) and not has_settled(rise, before.time, settings.settle) {
    return Period { ..step, activity: :unmarked_rise }
  }

  if sold == 0 { step } else { Period { ..step, activity: :selling, sold } }
}

fn has_settled(disturbed: Time, now: Time, settle: Duration) -> Bool {
  Duration.from_seconds(now - disturbed) > settle
}

// Whether any moment from `start` to `end` is in a delivery, or too soon after one.
fn meets_delivery(history: History, start: Time, end: Time, settle: Duration) -> Bool {
  claim result
    == not every delivery in history.deliveries { is_clear_of(delivery, start, end, settle) }

  begun = history.deliveries.partition_point(delivery => delivery.start <= end)
  begun > 0 and not has_settled(history.deliveries[begun - 1].end, start, settle)
}

// Returns none if a total is missing or went backward, as it does when a pump's counter is reset.
fn sold_between(before: Reading, after: Reading) -> Int? {
  require before.totals.size == after.totals.size
  claim (result is not none) == has_totals(before, after)
  claim if result is some(sold) { sold == all_sales(after) - all_sales(before) and sold >= 0 }

  var sold = 0
  for pump in 0..before.totals.size {
    (earlier, later) = (try before.totals[pump], try after.totals[pump])
    if later < earlier { return none }
    sold += later - earlier
  }

  sold
}

// No two of the periods overlap.
pub spec fn are_in_order(periods: [Period]) -> Bool {
  every later in 0..periods.size {
    every earlier in 0..later { periods[earlier].end.index <= periods[later].start.index }
  }
}

// ## What makes a period quiet

// The period's numbers are the history's own. From each of its readings to the next, no delivery
// was running or settling, every pump gave its total, and some fuel was sold.
pub spec fn is_quiet_sale(period: Period, history: History, settle: Duration) -> Bool {
  readings = history.readings
  is_from(period.start, readings)
    and is_from(period.end, readings)
    and period.start.index < period.end.index
    and period.sold
      == all_sales(readings[period.end.index]) - all_sales(readings[period.start.index])
    and every i in period.start.index..period.end.index {
      has_totals(readings[i], readings[i + 1])
        and all_sales(readings[i]) < all_sales(readings[i + 1])
        and every delivery in history.deliveries {
          is_clear_of(delivery, readings[i].time, readings[i + 1].time, settle)
        }
    }
}

spec fn is_from(mark: Mark, readings: [Reading]) -> Bool {
  mark.index < readings.size
    and mark.time == readings[mark.index].time
    and mark.depth == readings[mark.index].depth
}

spec fn is_clear_of(delivery: Delivery, start: Time, end: Time, settle: Duration) -> Bool {
  end < delivery.start or (start - delivery.end) * 1_000_000 > settle.micros()
}

spec fn has_totals(before: Reading, after: Reading) -> Bool {
  before.totals.size == after.totals.size and every pump in 0..before.totals.size {
    before.totals[pump] is some(earlier) and after.totals[pump] is some(later) and earlier <= later
  }
}

spec fn all_sales(reading: Reading) -> Int { reading.totals.sum(total => total else 0) }
