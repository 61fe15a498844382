// The signs that a fall was the probe's doing. A thief who tops the tank up or jams the float
// leaves the same ones, so they can only cast doubt on a loss.
import ./gauge { History, Reading }
import ./periods { meets_delivery }
import ./settings { Settings }
import ./stretch { Mark }
import ./units { Depth }

// Whether the loss of `volume` from `start` to `end` may be a faulty reading.
pub fn may_be_at_fault(
  start: Mark,
  end: Mark,
  volume: Int,
  history: History,
  settings: Settings,
) -> Bool {
  is_won_back(start, end, history, settings.settle)
    or 2 * sold_while_stuck(start, history, settings.noise) > volume
}

// Whether the next different depth wins back more than half of the fall, with no delivery to do it.
fn is_won_back(start: Mark, end: Mark, history: History, settle: Duration) -> Bool {
  next = history.readings[end.index..].first_where(reading => reading.depth != end.depth)
    else return false
  2 * (next.depth - end.depth) > start.depth - end.depth
    and not meets_delivery(history, end.time, next.time, settle)
}

// What was sold just before `mark`, for as long as the level stayed within the noise of its depth.
fn sold_while_stuck(mark: Mark, history: History, noise: Depth) -> Int {
  readings = history.readings[..mark.index + 1]
  moved = readings.find_last_where(reading => (reading.depth - mark.depth).abs() > noise)
  known_sales(readings[moved.map(at => at + 1) else 0..], history.pumps)
}

// Each pump's sales from one answer to its next, leaving out any step by which its total went
// backward.
fn known_sales(readings: [Reading], pumps: u8) -> Int {
  var sold = 0
  for pump in 0..Int(pumps) {
    totals = readings.filter_map(reading => reading.totals[pump])
    for i in 1..totals.size {
      if totals[i] > totals[i - 1] { sold += totals[i] - totals[i - 1] }
    }
  }

  sold
}
