// Sets what arrived in a delivery beside what its notes say.
import ./allowance { Comparison, Tank, judge }
import ./chart { Chart }
import ./gauge { Gauge }
import ./matching { Noted, Stretch }
import ./periods { goes_backward, sold_between }

// What arrived, by the old table and by the new one.
pub data Arrived { by_old: Int, by_new: Int }

pub type Finding = no_note | unmeasured | judged(Comparison)

// `noted` is 0 if there's no note, and `arrived` is none if it can't be measured.
pub data Checked { stretch: Stretch, noted: Int, arrived: Arrived?, finding: Finding }

pub fn check(delivery: Noted, gauge: Gauge, tank: Tank) -> Checked {
  (stretch, noted) = (delivery.stretch, delivery.noted)
  arrived = measure(stretch, gauge, tank.chart)
  finding: Finding = if noted == 0 {
    :no_note
  } else if arrived is some(fuel) {
    :judged(judge(noted - fuel.by_new, noted, stretch, tank))
  } else {
    :unmeasured
  }

  Checked { stretch, noted, arrived, finding }
}

fn measure(stretch: Stretch, gauge: Gauge, new_chart: Chart) -> Arrived? {
  (first, last, history) = (stretch.start.index, stretch.end.index, gauge.history)

  // The delivery may have begun before the log did, or gone on after it.
  if first == 0 or last == history.readings.size - 1 { return none }
  if stretch.span().high > gauge.chart.height() { return none }
  sold = try sold_between(history.readings[first], history.readings[last])
  if goes_backward(first, last, history) { return none }
  Arrived { by_old: rise(stretch, gauge.chart) + sold, by_new: rise(stretch, new_chart) + sold }
}

fn rise(stretch: Stretch, chart: Chart) -> Int {
  chart.volume_at(stretch.end.depth) - chart.volume_at(stretch.start.depth)
}
