// The conversion table from depth to volume, which the trade calls a tank chart.
import ./units { Depth, Span, Volume }

pub data Point { depth: Depth, volume: Volume }

// The gauge draws a straight line from each point to the next.
pub type Chart { pub readonly points: List<Point> }
  claim covers_a_tank(@points)
  claim rises(@points)

pub spec fn covers_a_tank(points: [Point]) -> Bool { points.size >= 2 and points[0].depth == 0 }

// Of any two points, the later one is deeper and holds more fuel.
pub spec fn rises(points: [Point]) -> Bool {
  every high in 0..points.size {
    every low in 0..high {
      points[low].depth < points[high].depth and points[low].volume < points[high].volume
    }
  }
}

pub fn Chart.new(points: [Point]) -> Chart {
  proved require covers_a_tank(points) and rises(points)
  claim result.points == points

  Chart { points }
}

// Returns none unless the points start at depth 0 and rise from there.
pub fn Chart.of(points: [Point]) -> Chart? {
  claim (result is not none) == (covers_a_tank(points) and rises(points))
  claim if result is some(chart) { chart.points == points }

  if points.size < 2 or points[0].depth != 0 { return none }
  for i in 1..points.size {
    if points[i].depth <= points[i - 1].depth { return none }
    if points[i].volume <= points[i - 1].volume { return none }
  }

  Chart(points)
}

// The depth of the tank when it's full.
pub fn Chart.height(self) -> Depth { @points[@points.size - 1].depth }

pub fn Chart.capacity(self) -> Volume { @points[@points.size - 1].volume }

pub fn Chart.volume_at(self, depth: Depth) -> Volume {
  require depth <= @height()
  claim result == @reads(depth)

  above = max(1, @points.partition_point(point => point.depth < depth))
  interpolate(@points[above - 1], @points[above], depth)
}

pub fn Chart.volume_in(self, span: Span) -> Int {
  require span.high <= @height()

  @volume_at(span.high) - @volume_at(span.low)
}

// What the gauge shows at a depth: the line between the points on either side, rounded down.
pub spec fn Chart.reads(self, depth: Int) -> Int {
  opaque

  above =
    @points.find_where(point => point.depth > depth) else return @points[@points.size - 1].volume
  if above == 0 { return @points[0].volume }
  (low, high) = (@points[above - 1], @points[above])
  low.volume + (high.volume - low.volume) * (depth - low.depth) / (high.depth - low.depth)
}

pub proof fn reads_its_points(chart: Chart) {
  claim every point in chart.points { chart.reads(point.depth) == point.volume }
}

// Between the points too, a greater depth never reads as less fuel.
pub proof fn deeper_never_reads_less(chart: Chart, low: Int, high: Int) {
  require low <= high
  claim chart.reads(low) <= chart.reads(high)
}

// The volume at `depth` on the line between two points, rounded down.
pub fn interpolate(low: Point, high: Point, depth: Depth) -> Volume {
  require low.depth <= depth <= high.depth and low.depth < high.depth
  require low.volume <= high.volume

  low.volume + (high.volume - low.volume) * (depth - low.depth) / (high.depth - low.depth)
}
