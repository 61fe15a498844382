// Short ways to write the values that several modules' tests need.
import ./chart { Chart, Point }
import ./units { Depth, Volume }

pub fn points_of(pairs: [(Depth, Volume)]) -> List<Point> {
  pairs.map(((depth, volume)) => Point { depth, volume })
}

pub fn chart_of(pairs: [(Depth, Volume)]) -> Chart {
  Chart.of(points_of(pairs)) else panic("the test's points rise")
}
