// Finds the deliveries in a log, and the one that each note belongs to.
import ./notes { Note }
import ./periods { Mark, Period }
import ./units { Span }

// How far a note's time may be from its delivery, in seconds.
const reach = 2 * 3600

// The part of a log from one reading to a later one.
pub data Stretch { start: Mark, end: Mark }

pub fn Stretch.span(self) -> Span {
  Span { low: min(@start.depth, @end.depth), high: max(@start.depth, @end.depth) }
}

// `noted` is the sum of the delivery's notes, and so is 0 if it has none.
pub data Noted { stretch: Stretch, noted: Int }

// `strays` are the notes that belong to no delivery, in the file's order.
pub data Matched { deliveries: List<Noted>, strays: List<Note> }

pub fn match_up(periods: [Period], notes: [Note]) -> Matched {
  stretches = find_deliveries(periods)
  var deliveries = stretches.map(stretch => Noted { stretch, noted: 0 }), strays = List<Note>()
  for note in notes {
    if nearest(note.time, stretches) is some(at) {
      deliveries[at].noted += note.volume
    } else {
      strays.push(note)
    }
  }

  Matched { deliveries, strays }
}

// A marker may start late or end early, so the rises on either side are part of its delivery.
fn find_deliveries(periods: [Period]) -> List<Stretch> {
  var found = List<Stretch>(), first = 0
  for i, period in periods {
    if not is_filling(period) {
      first = i + 1
      continue
    }

    is_last = i + 1 == periods.size or not is_filling(periods[i + 1])
    if is_last and periods[first..i + 1].any(part => part.activity == :delivery) {
      found.push(Stretch { start: periods[first].start, end: period.end })
    }
  }

  found
}

fn is_filling(period: Period) -> Bool { period.activity is :delivery | :unmarked_rise }

// The position of the delivery that a note with this time belongs to.
fn nearest(time: Int, deliveries: [Stretch]) -> Size? {
  next = deliveries.partition_point(delivery => delivery.start.time <= time)
  since = deliveries.get(next - 1).map(delivery => time - delivery.end.time)
  until = deliveries.get(next).map(delivery => delivery.start.time - time)
  if since is some(gap) and gap <= min(reach, until else reach) { return next - 1 }
  if until is some(gap) and gap <= reach { next } else { none }
}
