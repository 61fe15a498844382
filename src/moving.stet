// Moves a detailed table up or down, so that it holds a volume that the owner knows.
import ./chart { Chart, Point }
import ./units { Depth, Volume, litres, max_volume, millimetres, parse_decimal }

// The true volume at one depth.
pub data Known { depth: Depth, volume: Volume }

// It's written as MM,LITRES.
pub Known is Shown {
  fn text(self) -> Text { "{millimetres(@depth)},{litres(@volume).replace(",", "")}" }
}

pub Known is FromText {
  misfit = "must be MM,LITRES, as in 455.5,5008.25, with 42949672.95 L at most"

  fn read(text: Str) -> Known? {
    (depth, some(volume)) = text.bytes.cut(',') else return none
    Known {
      depth: try Depth.of(try parse_decimal(depth, places: 1)),
      volume: try Volume.of(try parse_decimal(volume, places: 2)),
    }
  }
}

// `by` is negative if the table went down.
pub data Moved { known: Known, by: Int, chart: Chart }

// Why no table that the gauge can hold has the known volume.
pub table Misfit | message: Str {
  too_large      | "moves the table to a volume that's too large for the gauge's file"
  empty          | "can't be 0 L above depth 0, since more depth always means more fuel"
}

pub fn move_to(known: Known, detailed: Chart) -> Moved {
  require known.depth <= detailed.height()

  by = known.volume - detailed.volume_at(known.depth)
  if detailed.capacity() + by > max_volume { fail Misfit.too_large }

  // Bottoming out bends the line up to the first point above zero, which may then miss the mark.
  shifted = shift(detailed, by)
  is_exact = shifted.volume_at(known.depth) == known.volume
  Moved { known, by, chart: if is_exact { shifted } else { with_point(known, shifted) } }
}

// The bottom can't be flat, since each point has to hold more than the one before. So one line,
// which rises by the file's smallest unit, stands in for all the points that sink to zero or below.
fn shift(detailed: Chart, by: Int) -> Chart {
  require detailed.capacity() + by <= max_volume

  points = detailed.points
  var kept: List<Point> = [Point { depth: 0, volume: max(points[0].volume + by, 0) }]
  for i in 1..points.size {
    volume = max(points[i].volume + by, 1)
    if i == points.size - 1 or volume < points[i + 1].volume + by {
      kept.push(Point { depth: points[i].depth, volume })
    }
  }

  Chart(kept)
}

// Adds the known volume as a point, in place of any below it that holds as much.
fn with_point(known: Known, chart: Chart) -> Chart {
  if known.volume == 0 { fail Misfit.empty }

  below = chart.points.filter(point => point.volume < known.volume)
  above = chart.points.filter(point => point.depth > known.depth)
  Chart(below + [Point { depth: known.depth, volume: known.volume }] + above)
}
