// A part of a gauge's log, such as a period, a delivery or the time that a stock balance covers.
import ./units { Depth, Span, Time }

// One end of a stretch: a reading, and its position in the history.
pub data Mark { index: Size, time: Time, depth: Depth }

// The part of a log from one reading to a later one.
pub data Stretch { start: Mark, end: Mark }

// The depths between its two ends, whichever way the level went.
pub fn Stretch.span(self) -> Span {
  Span { low: min(@start.depth, @end.depth), high: max(@start.depth, @end.depth) }
}
