// Finds the deliveries in a log, and the one that each note belongs to.
import ./losses { has_unchecked_hours }
import ./notes { Note }
import ./periods { Period }
import ./screening { Screened }
import ./stretch { Stretch }

// How far a note's time may be from its delivery, in seconds.
const reach = 2 * 3600

// `noted` is the sum of the delivery's notes, and so is 0 if it has none.
pub data Noted { stretch: Stretch, noted: Int }

// `strays` are the notes that belong to no delivery, in the file's order.
pub data Matched { deliveries: List<Noted>, strays: List<Note> }

pub fn match_up(rows: [Screened], notes: [Note]) -> Matched {
  proved require follow_on(rows)
  claim is_matched(result, rows, notes)

  claim every delivery in result.deliveries {
    if delivery.noted != 0 { has_a_note_near(delivery.stretch, notes) }
  }

  // No litre is lost, or counted twice.
  claim result.deliveries.sum(delivery => delivery.noted) + result.strays.sum(note => note.volume)
    == notes.sum(note => note.volume)

  stretches = find_deliveries(rows)
  var deliveries = stretches.map(stretch => Noted { stretch, noted: 0 }), strays = List<Note>()
  for i, note in notes {
    invariant deliveries.size == stretches.size and every at, delivery in deliveries {
      delivery.stretch == stretches[at] and delivery.noted == noted_for(at, stretches, notes[..i])
    }

    invariant every delivery in deliveries {
      if delivery.noted != 0 { has_a_note_near(delivery.stretch, notes) }
    }

    invariant strays == notes[..i].filter(earlier => is_stray(earlier.time, stretches))

    if nearest(note.time, stretches) is some(at) {
      deliveries[at].noted += note.volume
    } else {
      strays.push(note)
    }
  }

  Matched { deliveries, strays }
}

// A marker may start late or end early, and sales or a fault may hide the rise that it misses. So
// the unchecked hours on either side are part of its delivery.
fn find_deliveries(rows: [Screened]) -> List<Stretch> {
  proved require follow_on(rows)
  claim are_the_deliveries(result, rows, rows.size) and are_apart(result)

  var found = List<Stretch>(), first = 0
  for i, row in rows {
    invariant 0 <= first <= i and not is_unchecked_at(first - 1, rows)
    invariant every n in first..i { is_unchecked_at(n, rows) }
    invariant are_the_deliveries(found, rows, i) and are_apart(found)

    if not row.is_unchecked() {
      first = i + 1
      continue
    }

    is_last = i + 1 == rows.size or not rows[i + 1].is_unchecked()
    if is_last and rows[first..i + 1].any(part => part.period.activity == :delivery) {
      found.push(Stretch { start: rows[first].period.start, end: row.period.end })
    }
  }

  found
}

pub fn Matched.has_in_a_delivery(self, period: Period) -> Bool {
  proved require are_apart(@stretches())
  claim result == is_in_a_delivery(period, self)

  begun = @deliveries.partition_point(delivery => delivery.stretch.start.time <= period.start.time)
  begun > 0 and period.end.time <= @deliveries[begun - 1].stretch.end.time
}

// The position of the delivery that a note with this time belongs to.
fn nearest(time: Int, deliveries: [Stretch]) -> Size? {
  proved require are_apart(deliveries)
  claim if result is some(at) { at < deliveries.size }
  claim every at in 0..deliveries.size { (result == at) == belongs_to(time, at, deliveries) }

  next = deliveries.partition_point(delivery => delivery.start.time <= time)
  since = deliveries.get(next - 1).map(delivery => time - delivery.end.time)
  until = deliveries.get(next).map(delivery => delivery.start.time - time)
  if since is some(gap) and gap <= min(reach, until else reach) { return next - 1 }
  if until is some(gap) and gap <= reach { next } else { none }
}

// ## What a delivery is, and which notes are its own

// Each period takes some time, and none begins before an earlier one has ended.
pub spec fn follow_on(rows: [Screened]) -> Bool {
  every later, row in rows {
    row.period.start.time < row.period.end.time
      and every earlier in 0..later { rows[earlier].period.end.time <= row.period.start.time }
  }
}

pub spec fn is_matched(matched: Matched, rows: [Screened], notes: [Note]) -> Bool {
  opaque

  stretches = matched.stretches()
  are_the_deliveries(stretches, rows, rows.size)
    and are_apart(stretches)
    and matched.strays == notes.filter(note => is_stray(note.time, stretches))
    and every at, delivery in matched.deliveries {
      delivery.noted == noted_for(at, stretches, notes)
    }
}

// They're just the deliveries that end in the first `count` periods.
spec fn are_the_deliveries(stretches: [Stretch], rows: [Screened], count: Int) -> Bool {
  require count <= rows.size

  (every stretch in stretches {
    any last in 0..count {
      any first in 0..=last {
        is_delivery(first, last, rows)
          and stretch.start == rows[first].period.start
          and stretch.end == rows[last].period.end
      }
    }
  })
    and every last in 0..count {
      every first in 0..=last {
        if is_delivery(first, last, rows) {
          stretches.has(Stretch { start: rows[first].period.start, end: rows[last].period.end })
        }
      }
    }
}

// The periods from `first` to `last` are a whole run of unchecked ones, with one marked.
spec fn is_delivery(first: Int, last: Int, rows: [Screened]) -> Bool {
  (every i in first..=last { is_unchecked_at(i, rows) })
    and not is_unchecked_at(first - 1, rows)
    and not is_unchecked_at(last + 1, rows)
    and any i in first..=last { rows[i].period.activity == :delivery }
}

spec fn is_unchecked_at(at: Int, rows: [Screened]) -> Bool {
  0 <= at < rows.size and has_unchecked_hours(rows[at])
}

pub spec fn Matched.stretches(self) -> [Stretch] { @deliveries.map(delivery => delivery.stretch) }

pub spec fn is_in_a_delivery(period: Period, matched: Matched) -> Bool {
  any delivery in matched.deliveries {
    delivery.stretch.start.time <= period.start.time
      and period.end.time <= delivery.stretch.end.time
  }
}

pub spec fn are_apart(stretches: [Stretch]) -> Bool {
  every later, stretch in stretches {
    stretch.start.time < stretch.end.time
      and every earlier in 0..later { stretches[earlier].end.time < stretch.start.time }
  }
}

pub spec fn has_a_note_near(stretch: Stretch, notes: [Note]) -> Bool {
  any note in notes {
    stretch.start.time - 7200 <= note.time <= stretch.end.time + 7200
  }
}

spec fn noted_for(at: Int, deliveries: [Stretch], notes: [Note]) -> Int {
  notes.sum(note => if belongs_to(note.time, at, deliveries) { note.volume } else { 0 })
}

spec fn is_stray(time: Int, deliveries: [Stretch]) -> Bool {
  every at in 0..deliveries.size { not belongs_to(time, at, deliveries) }
}

// The delivery is at most two hours away. No other is nearer, and no earlier one is as near.
spec fn belongs_to(time: Int, at: Int, deliveries: [Stretch]) -> Bool {
  opaque

  0 <= at < deliveries.size
    and distance(time, deliveries[at]) <= 7200
    and every i, other in deliveries {
      distance(time, deliveries[at]) < distance(time, other)
        or (distance(time, deliveries[at]) == distance(time, other) and at <= i)
    }
}

spec fn distance(time: Int, stretch: Stretch) -> Int {
  max(0, max(stretch.start.time - time, time - stretch.end.time))
}
