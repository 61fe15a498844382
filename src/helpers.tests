// Short ways to write the values that several modules' tests need.
import ./chart { Chart, Point }
import ./gauge { Delivery, History, PumpTotal, Reading }
import ./periods { Period }
import ./stretch { Mark }
import ./units { Depth, Time, Volume }

pub fn points_of(pairs: [(Depth, Volume)]) -> List<Point> {
  pairs.map(((depth, volume)) => Point { depth, volume })
}

pub fn chart_of(pairs: [(Depth, Volume)]) -> Chart {
  Chart.of(points_of(pairs)) else panic("the test's points rise")
}

// A box 1,000 mm high, which by this table holds 10 L for each millimetre.
pub fn box_chart() -> Chart { chart_of([(0, 0), (10_000, 1_000_000)]) }

// A history from each reading's time, its depth and each pump's total.
pub fn timed(rows: [(Time, Depth, List<PumpTotal?>)], deliveries: List<Delivery> = []) -> History {
  readings = rows.map(((time, depth, totals)) => Reading { time, depth, totals })
  History { pumps: u8(readings.first()?.totals.size else 1), deliveries, readings }
}

// The same for one pump, with a reading every ten minutes since time 0.
pub fn history_of(rows: [(Depth, PumpTotal?)], deliveries: List<Delivery> = []) -> History {
  timed(List.filled_by(rows.size, i => (600 * i, rows[i].0, [rows[i].1])), deliveries)
}

pub fn sale(from: Depth, to: Depth, sold: Int) -> Period {
  start = Mark { index: 0, time: 0, depth: from }
  Period { activity: :selling, start, end: Mark { index: 1, time: 600, depth: to }, sold }
}

// A trough 1,000 mm high, whose volume goes as the square of the depth.
pub fn trough_chart() -> Chart {
  depths = [0, 800, 1300, 2600, 5200, 6000, 10_000]
  chart_of(depths.map(depth => (depth, depth * depth / 100)))
}
