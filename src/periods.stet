// Cuts a gauge's history into periods, by what was going on between one reading and the next.
part proofs/periods

import ./chart { Chart }
import ./gauge { Delivery, History, Reading }
import ./settings { Settings }
import ./stretch { Mark, Stretch }
import ./totals { all_sales, has_totals, never_goes_back, sales_at, sold_between, sold_over }
import ./units { Depth, Rate, Span, Time, rate_scale }

// If several of these fit, the first one applies.
pub type Activity =
  | delivery        // A marked delivery, or the time that it takes to settle.
  | checked_outage  // Totals are missing, but the first and last readings can stand in for them.
  | missing_totals  // A pump didn't answer, or its total went backward.
  | off_the_table   // The gauge read a depth above the top of the tank.
  | unmarked_rise   // The level rose with no delivery marked, or is settling after that.
  | idle
  | selling

pub data Period {
  activity: Activity,
  start: Mark,
  end: Mark,
  sold: Int,  // In hundredths of a litre. It's only counted for sales and for a checked outage.
}

// A checked outage is judged as if it were one period of sales or idle time.
pub fn Period.checked_as(self) -> Activity {
  if @activity != :checked_outage { return @activity }
  if @sold == 0 { :idle } else { :selling }
}

// This is negative if the level rose.
pub fn Period.fall(self) -> Int { @start.depth - @end.depth }

pub fn Period.stretch(self) -> Stretch { Stretch { start: @start, end: @end } }

pub fn Period.span(self) -> Span { @stretch().span() }

// The volume sold for each unit of depth that the level fell.
pub fn Period.rate(self) -> Rate {
  require @fall() > 0
  claim result == @exact_rate()

  Rate(i128(@sold) * rate_scale / @fall())
}

pub spec fn Period.exact_rate(self) -> Int {
  fall = @start.depth - @end.depth
  if fall > 0 { @sold * 1_000_000 / fall } else { 0 }
}

// How far the level fell between these two depths.
pub spec fn Period.fall_between(self, low: Int, high: Int) -> Int {
  max(0, min(@start.depth, high) - max(@end.depth, low))
}

pub fn Period.seconds(self) -> Int { @end.time - @start.time }

// Whether the time from the reading before `index` to the reading at it is in this period.
pub spec fn Period.has_step(self, index: Int) -> Bool { @start.index < index <= @end.index }

// The least sale whose effect on the level stands well clear of the gauge's noise.
pub fn measurable_sale(chart: Chart, settings: Settings) -> Int {
  claim result * chart.height()
    <= 4 * settings.noise * chart.capacity()
    < (result + 1) * chart.height()

  4 * settings.noise * chart.capacity() / chart.height()
}

// Each period is a run of one activity, and starts where the one before it ends. A run of sales is
// cut as soon as it's measurable. That's judged by the pumps and not by the level, because cutting
// whenever the level looked low enough would favor readings that err on the low side.
pub fn split(history: History, chart: Chart, settings: Settings) -> List<Period> {
  claim are_in_order(result)
  claim every period in result {
    if period.activity == :selling { is_quiet_sale(period, history, settings.settle) }
  }

  // No time is left out or mislabeled, and a run isn't cut anywhere else.
  claim describe_the_log(result, history, chart, settings)

  // Neither sales nor losses are measured while the fuel is still moving after a rise.
  claim every period in result {
    if period.activity is :idle | :selling { is_calm(period, history, chart.height(), settings) }
  } by {
    rises_have_settled(period, history, chart.height(), settings)
  }

  claim every period in result {
    is_checked_if_it_can_be(period, history, chart.height(), settings)
  }

  cut_into_drafts(history, chart, settings).map(draft => {
    if draft.lacks_only_totals and sold_over(draft.period.stretch(), history) is :sold(sold) {
      Period { ..draft.period, activity: :checked_outage, sold }
    } else {
      draft.period
    }
  })
}

// A period before it's known which outages can be checked, since that takes the whole of each. If
// it `lacks_only_totals`, it's an outage in which nothing is wrong with the level.
data Draft { period: Period, lacks_only_totals: Bool = false }

fn cut_into_drafts(history: History, chart: Chart, settings: Settings) -> List<Draft> {
  claim describe_the_log(result.map(draft => draft.period), history, chart, settings)
  claim every draft in result { is_a_true_draft(draft, history, chart.height(), settings) }

  enough = measurable_sale(chart, settings)
  var drafts = List<Draft>(), watch = RiseWatch {}
  for i in 1..history.readings.size {
    invariant if drafts.last() is some(latest) { latest.period.end.index == i - 1 }
    invariant if drafts.size == 0 { i == 1 } else { drafts[0].period.start.index == 0 }
    invariant every n in 1..drafts.size { drafts[n - 1].period.end == drafts[n].period.start }
    invariant every draft in drafts { is_a_true_draft(draft, history, chart.height(), settings) }
    invariant are_cut_when_measurable(drafts.map(draft => draft.period), history, enough)

    // The watch stands in for a search of all the earlier readings.
    invariant if history.readings.size > 0 {
      has_followed(watch, i - 1, history, chart.height(), settings)
    }

    step = step_to(i, history, chart, settings, edit watch)
    if edit drafts.last() is some(open)
        and open.period.activity == step.period.activity
        and (open.period.activity != :selling or open.period.sold < enough) {
      open.period.end = step.period.end
      open.period.sold += step.period.sold
      open.lacks_only_totals = open.lacks_only_totals and step.lacks_only_totals
    } else {
      drafts.push(step)
    }
  }

  drafts
}

// Looks out for deliveries that weren't marked. A rise is measured from the lowest that the level
// has been since the one before, so a slow delivery can't creep in under the noise.
data RiseWatch { lowest: Depth = units.max_depth, last_rise: Time? = none }

fn RiseWatch.follow(edit self, start: Mark, end: Mark, top: Depth, noise: Depth) {
  @lowest = min(@lowest, start.depth)
  if end.depth - @lowest <= noise { return }
  @last_rise = end.time

  // A depth above the top isn't the real level, so the next one is measured from the same place.
  if end.depth <= top { @lowest = end.depth }
}

// The draft from the reading before `index` to the reading at it.
fn step_to(
  index: Size,
  history: History,
  chart: Chart,
  settings: Settings,
  edit watch: RiseWatch,
) -> Draft {
  require 1 <= index < history.readings.size
  proved require has_followed(watch, index - 1, history, chart.height(), settings)
  claim has_followed(watch, index, history, chart.height(), settings)
  claim is_a_true_draft(result, history, chart.height(), settings)
  claim result.period.start.index == index - 1 and result.period.end.index == index

  before = history.readings[index - 1]
  after = history.readings[index]
  start = Mark { index: index - 1, time: before.time, depth: before.depth }
  end = Mark { index, time: after.time, depth: after.depth }

  if meets_delivery(history, before.time, after.time, settings.settle) {
    watch.lowest = end.depth
    return Draft { period: Period { activity: :delivery, start, end, sold: 0 } }
  }

  // This comes first, because a rise has to settle even if its own step is set aside.
  watch.follow(start, end, chart.height(), settings.noise)

  is_too_high = max(start.depth, end.depth) > chart.height()
  is_settling =
    watch.last_rise is some(rise) and not has_settled(rise, before.time, settings.settle)
  (activity, sold): (Activity, Int) = match sold_between(before, after) {
    none => (:missing_totals, 0)
    some(_) if is_too_high => (:off_the_table, 0)
    some(_) if is_settling => (:unmarked_rise, 0)
    some(0) => (:idle, 0)
    some(volume) => (:selling, volume)
  }

  Draft {
    period: Period { activity, start, end, sold },
    lacks_only_totals: activity == :missing_totals and not (is_too_high or is_settling),
  }
}

fn has_settled(disturbed: Time, now: Time, settle: Duration) -> Bool {
  Duration.from_seconds(now - disturbed) > settle
}

// Whether any moment from `start` to `end` is in a delivery, or too soon after one.
pub fn meets_delivery(history: History, start: Time, end: Time, settle: Duration) -> Bool {
  claim result
    == not every delivery in history.deliveries { is_clear_of(delivery, start, end, settle) }

  begun = history.deliveries.partition_point(delivery => delivery.start <= end)
  begun > 0 and not has_settled(history.deliveries[begun - 1].end, start, settle)
}

// No two of the periods overlap.
pub spec fn are_in_order(periods: [Period]) -> Bool {
  every later in 0..periods.size {
    every earlier in 0..later { periods[earlier].end.index <= periods[later].start.index }
  }
}

pub spec fn describe_the_log(
  periods: [Period],
  history: History,
  chart: Chart,
  settings: Settings,
) -> Bool {
  covers_the_log(periods, history)
    and are_cut_when_measurable(periods, history, measurable_sale(chart, settings))
    and every period in periods { is_as_recorded(period, history, chart.height(), settings) }
}

// The periods run from the first reading to the last, and each starts where the one before it ends.
pub spec fn covers_the_log(periods: [Period], history: History) -> Bool {
  if periods.size == 0 { return history.readings.size < 2 }
  periods[0].start.index == 0
    and periods[periods.size - 1].end.index == history.readings.size - 1
    and every i in 1..periods.size { periods[i - 1].end == periods[i].start }
}

// A run of one activity is only cut if it's sales, and then at the first reading by which `enough`
// has been sold.
pub spec fn are_cut_when_measurable(periods: [Period], history: History, enough: Int) -> Bool {
  (every i in 1..periods.size {
    if periods[i - 1].step_activity() == periods[i].step_activity() {
      periods[i - 1].activity == :selling and periods[i - 1].sold >= enough
    }
  })
    and every period in periods {
      if period.activity == :selling and period.start.index + 1 < period.end.index {
        sales_at(period.end.index - 1, history) - sales_at(period.start.index, history) < enough
      }
    }
}

// ## What was going on

// The period's ends are the history's own, and its activity went on from each reading to the next.
pub spec fn is_as_recorded(period: Period, history: History, top: Int, settings: Settings) -> Bool {
  is_from(period.start, history.readings)
    and is_from(period.end, history.readings)
    and period.start.index < period.end.index
    and every i in period.start.index + 1..=period.end.index {
      activity_at(i, history, top, settings) == period.step_activity()
    }
}

// An outage is only checked as a whole. Each step of it just has missing totals.
spec fn Period.step_activity(self) -> Activity {
  if @activity == :checked_outage { :missing_totals } else { @activity }
}

// What was going on from the reading before `index` to the reading at it.
pub spec fn activity_at(index: Int, history: History, top: Int, settings: Settings) -> Activity {
  opaque

  require 1 <= index < history.readings.size

  (before, after) = (history.readings[index - 1], history.readings[index])
  if is_marked(index, history, settings.settle) { return :delivery }
  if not has_totals(before, after) { return :missing_totals }
  if before.depth > top or after.depth > top { return :off_the_table }
  if is_unsettled(index, history, top, settings) { return :unmarked_rise }
  if all_sales(before) == all_sales(after) { :idle } else { :selling }
}

// Between this reading and the one before, the level rose with no marker, or was settling after
// that.
spec fn is_unsettled(index: Int, history: History, top: Int, settings: Settings) -> Bool {
  require 1 <= index < history.readings.size

  any rise in 1..=index {
    is_rise(rise, history, top, settings)
      and not is_at_rest(
        history.readings[rise].time,
        history.readings[index - 1].time,
        settings.settle,
      )
  }
}

// Nothing was going on between these readings, and yet the level fell by over three times the
// noise.
pub spec fn is_clear_idle_fall(
  first: Int,
  last: Int,
  history: History,
  top: Int,
  settings: Settings,
) -> Bool {
  require 0 <= first < last < history.readings.size

  history.readings[first].depth - history.readings[last].depth > 3 * settings.noise
    and every i in first + 1..=last { activity_at(i, history, top, settings) == :idle }
}

// Whether a marked delivery was running or settling between this reading and the one before.
spec fn is_marked(index: Int, history: History, settle: Duration) -> Bool {
  opaque

  require 1 <= index < history.readings.size

  not every delivery in history.deliveries {
    is_clear_of(delivery, history.readings[index - 1].time, history.readings[index].time, settle)
  }
}

spec fn is_rise(index: Int, history: History, top: Int, settings: Settings) -> Bool {
  require 1 <= index < history.readings.size

  not is_marked(index, history, settings.settle)
    and history.readings[index].depth - lowest_by(index - 1, history, top, settings)
      > settings.noise
}

// The lowest depth up to this reading, since a marked delivery or a rise to a depth on the table.
spec fn lowest_by(index: Int, history: History, top: Int, settings: Settings) -> Int {
  require 0 <= index < history.readings.size

  depth = history.readings[index].depth
  if index == 0 or is_marked(index, history, settings.settle) { return depth }
  lowest = lowest_by(index - 1, history, top, settings)
  if depth - lowest > settings.noise and depth <= top { depth } else { min(lowest, depth) }
}

spec fn is_at_rest(disturbed: Int, now: Int, settle: Duration) -> Bool {
  (now - disturbed) * 1_000_000 > settle.micros()
}

// ## When missing totals can be checked

// A period of missing totals is checked unless its first or last reading lacks a total, a total
// goes backward anywhere in it, or the level can't be used. Its sales are then the history's own.
pub spec fn is_checked_if_it_can_be(
  period: Period,
  history: History,
  top: Int,
  settings: Settings,
) -> Bool {
  opaque

  (first, last) = (period.start.index, period.end.index)
  if not (first < last < history.readings.size) { return false }
  can_be = lacks_only_totals(period, history, top, settings)
    and has_totals(history.readings[first], history.readings[last])
    and never_goes_back(first, last, history)

  (period.activity == :checked_outage) == can_be
    and if can_be {
      period.sold == sales_at(last, history) - sales_at(first, history)
    }
}

// Totals are missing, but the period meets no rise, no settling and no depth above the top.
spec fn lacks_only_totals(period: Period, history: History, top: Int, settings: Settings) -> Bool {
  period.step_activity() == :missing_totals
    and period.end.index < history.readings.size
    and every i in period.start.index + 1..=period.end.index {
      history.readings[i - 1].depth <= top
        and history.readings[i].depth <= top
        and not is_unsettled(i, history, top, settings)
    }
}

// ## What makes a period quiet

// The period's numbers are the history's own. From each of its readings to the next, no delivery
// was running or settling, every pump gave its total, and some fuel was sold.
pub spec fn is_quiet_sale(period: Period, history: History, settle: Duration) -> Bool {
  readings = history.readings
  is_from(period.start, readings)
    and is_from(period.end, readings)
    and period.start.index < period.end.index
    and period.sold
      == all_sales(readings[period.end.index]) - all_sales(readings[period.start.index])
    and every i in period.start.index..period.end.index {
      has_totals(readings[i], readings[i + 1])
        and all_sales(readings[i]) < all_sales(readings[i + 1])
        and every delivery in history.deliveries {
          is_clear_of(delivery, readings[i].time, readings[i + 1].time, settle)
        }
    }
}

// Take any two readings up to the period's end, between which the level rose by more than the noise
// with no delivery marked. The fuel had time to rest after that rise began, and if it took just one
// step, not counting depths above the top, then also after it ended.
pub spec fn is_calm(period: Period, history: History, top: Int, settings: Settings) -> Bool {
  opaque

  readings = history.readings
  period.end.index < readings.size and every high in 0..=period.end.index {
    every low in 0..high {
      if readings[high].depth - readings[low].depth > settings.noise
          and every i in low + 1..=high { not is_marked(i, history, settings.settle) } {
        is_at_rest(readings[low + 1].time, period.start.time, settings.settle)
          and if every i in low + 1..high { readings[i].depth > top } {
            is_at_rest(readings[high].time, period.start.time, settings.settle)
          }
      }
    }
  }
}

spec fn is_from(mark: Mark, readings: [Reading]) -> Bool {
  mark.index < readings.size
    and mark.time == readings[mark.index].time
    and mark.depth == readings[mark.index].depth
}

spec fn is_clear_of(delivery: Delivery, start: Time, end: Time, settle: Duration) -> Bool {
  end < delivery.start or (start - delivery.end) * 1_000_000 > settle.micros()
}
