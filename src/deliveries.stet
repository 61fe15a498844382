// Sets what arrived in a delivery beside what its notes say.
import ./allowance { Comparison, Tank, is_judged, judge }
import ./chart { Chart }
import ./gauge { Gauge }
import ./matching { Noted }
import ./stretch { Mark, Stretch }
import ./totals { never_goes_back, sales_at, sold_over }

// What arrived, by the old table and by the new one.
pub data Arrived { by_old: Int, by_new: Int }

pub type Finding = no_note | unmeasured | judged(Comparison)

// `noted` is 0 if there's no note, and `arrived` is none if it can't be measured.
pub data Assessed { stretch: Stretch, noted: Int, arrived: Arrived?, finding: Finding }

pub fn assess(delivery: Noted, gauge: Gauge, tank: Tank) -> Assessed {
  claim result.stretch == delivery.stretch and result.noted == delivery.noted
  claim is_assessed(result, gauge, tank)

  (stretch, noted) = (delivery.stretch, delivery.noted)
  arrived = measure(stretch, gauge, tank.chart)
  finding: Finding = if noted == 0 {
    :no_note
  } else if arrived is some(fuel) {
    :judged(judge(noted - fuel.by_new, noted, stretch, tank))
  } else {
    :unmeasured
  }

  Assessed { stretch, noted, arrived, finding }
}

fn measure(stretch: Stretch, gauge: Gauge, new_chart: Chart) -> Arrived? {
  require stretch.start.index <= stretch.end.index
  claim is_measured(result, stretch, gauge, new_chart)

  // The delivery may have begun before the log did, or gone on after it.
  if stretch.start.index == 0 or stretch.end.index == gauge.history.readings.size - 1 {
    return none
  }

  if stretch.span().high > gauge.chart.height() { return none }
  :sold(sold) = sold_over(stretch, gauge.history) else return none
  Arrived { by_old: rise(stretch, gauge.chart) + sold, by_new: rise(stretch, new_chart) + sold }
}

fn rise(stretch: Stretch, chart: Chart) -> Int {
  chart.volume_at(stretch.end.depth) - chart.volume_at(stretch.start.depth)
}

// ## What has to be found

pub spec fn is_assessed(delivery: Assessed, gauge: Gauge, tank: Tank) -> Bool {
  (stretch, noted) = (delivery.stretch, delivery.noted)
  is_measured(delivery.arrived, stretch, gauge, tank.chart) and match delivery.finding {
    :no_note => noted == 0
    :unmeasured => noted != 0 and delivery.arrived is none
    :judged(comparison) => noted > 0
      and delivery.arrived is some(fuel)
      and is_judged(comparison, noted - fuel.by_new, noted, stretch, tank)
  }
}

spec fn is_measured(arrived: Arrived?, stretch: Stretch, gauge: Gauge, new_chart: Chart) -> Bool {
  (start, end) = (stretch.start, stretch.end)
  if not can_be_measured(stretch, gauge) { return arrived is none }
  sold = sales_at(end.index, gauge.history) - sales_at(start.index, gauge.history)
  arrived is some(fuel)
    and fuel.by_old == gauge.chart.reads(end.depth) - gauge.chart.reads(start.depth) + sold
    and fuel.by_new == new_chart.reads(end.depth) - new_chart.reads(start.depth) + sold
}

pub spec fn can_be_measured(stretch: Stretch, gauge: Gauge) -> Bool {
  never_goes_back(stretch.start.index, stretch.end.index, gauge.history)
    and is_usable(stretch.start, gauge)
    and is_usable(stretch.end, gauge)
}

// The reading isn't the log's first or last, or above the top, and has every total.
spec fn is_usable(mark: Mark, gauge: Gauge) -> Bool {
  0 < mark.index < gauge.history.readings.size - 1
    and mark.depth <= gauge.chart.height()
    and every total in gauge.history.readings[mark.index].totals { total is not none }
}
