// Finds the deliveries in a log, and the one that each note belongs to.
import ./notes { Note }
import ./periods { Mark, Period }
import ./units { Span }

// How far a note's time may be from its delivery, in seconds.
const reach = 2 * 3600

// The part of a log from one reading to a later one.
pub data Stretch { start: Mark, end: Mark }

pub fn Stretch.span(self) -> Span {
  Span { low: min(@start.depth, @end.depth), high: max(@start.depth, @end.depth) }
}

// `noted` is the sum of the delivery's notes, and so is 0 if it has none.
pub data Noted { stretch: Stretch, noted: Int }

// `strays` are the notes that belong to no delivery, in the file's order.
pub data Matched { deliveries: List<Noted>, strays: List<Note> }

pub fn match_up(periods: [Period], notes: [Note]) -> Matched {
  proved require follow_on(periods)
  claim is_matched(result, periods, notes)

  claim every delivery in result.deliveries {
    if delivery.noted != 0 { has_a_note_near(delivery.stretch, notes) }
  }

  // No litre is lost, or counted twice.
  claim result.deliveries.sum(delivery => delivery.noted) + result.strays.sum(note => note.volume)
    == notes.sum(note => note.volume)

  stretches = find_deliveries(periods)
  var deliveries = stretches.map(stretch => Noted { stretch, noted: 0 }), strays = List<Note>()
  for i, note in notes {
    invariant deliveries.size == stretches.size and every at, delivery in deliveries {
      delivery.stretch == stretches[at] and delivery.noted == noted_for(at, stretches, notes[..i])
    }

    invariant every delivery in deliveries {
      if delivery.noted != 0 { has_a_note_near(delivery.stretch, notes) }
    }

    invariant strays == notes[..i].filter(earlier => is_stray(earlier.time, stretches))

    if nearest(note.time, stretches) is some(at) {
      deliveries[at].noted += note.volume
    } else {
      strays.push(note)
    }
  }

  Matched { deliveries, strays }
}

// A marker may start late or end early, so the rises on either side are part of its delivery.
fn find_deliveries(periods: [Period]) -> List<Stretch> {
  proved require follow_on(periods)
  claim are_the_deliveries(result, periods, periods.size) and are_apart(result)

  var found = List<Stretch>(), first = 0
  for i, period in periods {
    invariant 0 <= first <= i and not is_set_aside(first - 1, periods)
    invariant every n in first..i { is_set_aside(n, periods) }
    invariant are_the_deliveries(found, periods, i) and are_apart(found)

    if not is_filling(period) {
      first = i + 1
      continue
    }

    is_last = i + 1 == periods.size or not is_filling(periods[i + 1])
    if is_last and periods[first..i + 1].any(part => part.activity == :delivery) {
      found.push(Stretch { start: periods[first].start, end: period.end })
    }
  }

  found
}

fn is_filling(period: Period) -> Bool { period.activity is :delivery | :unmarked_rise }

// The position of the delivery that a note with this time belongs to.
fn nearest(time: Int, deliveries: [Stretch]) -> Size? {
  proved require are_apart(deliveries)
  claim if result is some(at) { at < deliveries.size }
  claim every at in 0..deliveries.size { (result == at) == belongs_to(time, at, deliveries) }

  next = deliveries.partition_point(delivery => delivery.start.time <= time)
  since = deliveries.get(next - 1).map(delivery => time - delivery.end.time)
  until = deliveries.get(next).map(delivery => delivery.start.time - time)
  if since is some(gap) and gap <= min(reach, until else reach) { return next - 1 }
  if until is some(gap) and gap <= reach { next } else { none }
}

// ## What a delivery is, and which notes are its own

// Each period takes some time, and none begins before an earlier one has ended.
pub spec fn follow_on(periods: [Period]) -> Bool {
  every later, period in periods {
    period.start.time < period.end.time
      and every earlier in 0..later { periods[earlier].end.time <= period.start.time }
  }
}

pub spec fn is_matched(matched: Matched, periods: [Period], notes: [Note]) -> Bool {
  opaque

  stretches = matched.deliveries.map(delivery => delivery.stretch)
  are_the_deliveries(stretches, periods, periods.size)
    and are_apart(stretches)
    and matched.strays == notes.filter(note => is_stray(note.time, stretches))
    and every at, delivery in matched.deliveries {
      delivery.noted == noted_for(at, stretches, notes)
    }
}

// They're just the deliveries that end in the first `count` periods.
spec fn are_the_deliveries(stretches: [Stretch], periods: [Period], count: Int) -> Bool {
  require count <= periods.size

  (every stretch in stretches {
    any last in 0..count {
      any first in 0..=last {
        is_delivery(first, last, periods)
          and stretch.start == periods[first].start
          and stretch.end == periods[last].end
      }
    }
  })
    and every last in 0..count {
      every first in 0..=last {
        if is_delivery(first, last, periods) {
          stretches.has(Stretch { start: periods[first].start, end: periods[last].end })
        }
      }
    }
}

// The periods from `first` to `last` are a whole run of deliveries and rises, with one marked.
spec fn is_delivery(first: Int, last: Int, periods: [Period]) -> Bool {
  (every i in first..=last { is_set_aside(i, periods) })
    and not is_set_aside(first - 1, periods)
    and not is_set_aside(last + 1, periods)
    and any i in first..=last { periods[i].activity == :delivery }
}

spec fn is_set_aside(at: Int, periods: [Period]) -> Bool {
  0 <= at < periods.size and periods[at].activity is :delivery | :unmarked_rise
}

spec fn are_apart(stretches: [Stretch]) -> Bool {
  every later, stretch in stretches {
    stretch.start.time < stretch.end.time
      and every earlier in 0..later { stretches[earlier].end.time < stretch.start.time }
  }
}

pub spec fn has_a_note_near(stretch: Stretch, notes: [Note]) -> Bool {
  any note in notes {
    stretch.start.time - 7200 <= note.time <= stretch.end.time + 7200
  }
}

spec fn noted_for(at: Int, deliveries: [Stretch], notes: [Note]) -> Int {
  notes.sum(note => if belongs_to(note.time, at, deliveries) { note.volume } else { 0 })
}

spec fn is_stray(time: Int, deliveries: [Stretch]) -> Bool {
  every at in 0..deliveries.size { not belongs_to(time, at, deliveries) }
}

// The delivery is at most two hours away. No other is nearer, and no earlier one is as near.
spec fn belongs_to(time: Int, at: Int, deliveries: [Stretch]) -> Bool {
  opaque

  0 <= at < deliveries.size
    and distance(time, deliveries[at]) <= 7200
    and every i, other in deliveries {
      distance(time, deliveries[at]) < distance(time, other)
        or (distance(time, deliveries[at]) == distance(time, other) and at <= i)
    }
}

spec fn distance(time: Int, stretch: Stretch) -> Int {
  max(0, max(stretch.start.time - time, time - stretch.end.time))
}
