import ./periods { Activity }
import ./screening { Verdict }
import ./stretch { Mark }

type Hour = (Activity, Verdict)

const marked: Hour = (:delivery, :ruled_out)
const rise: Hour = (:unmarked_rise, :ruled_out)
const idle: Hour = (:idle, :steady)

// Periods of an hour each, from time 0.
fn rows_of(hours: [Hour]) -> List<Screened> {
  List.filled_by(hours.size, i => {
    (activity, verdict) = hours[i]
    period = Period { activity, start: at_hour(i), end: at_hour(i + 1), sold: 0 }
    Screened { period, verdict, balance: none }
  })
}

fn at_hour(hour: Size) -> Mark { Mark { index: hour, time: hour * 3600, depth: 0 } }

fn deliveries_in(hours: [Hour]) -> List<(Int, Int)> {
  find_deliveries(rows_of(hours)).map(found => (Int(found.start.index), Int(found.end.index)))
}

test "a delivery takes in the unchecked hours that it touches" {
  other: Hour = each(
    rise,
    (:missing_totals, :ruled_out),
    (:checked_outage, :fell_too_little),
    (:off_the_table, :ruled_out),
    (:selling, :fell_too_little),
    (:idle, :gradual_gain),
  )
  expect deliveries_in([idle, other, marked, other, marked, rise, other, idle]) == [(1, 7)]
  expect deliveries_in([marked]) == [(0, 1)]
}

test "any other period ends a delivery, and a rise alone isn't one" {
  other: Hour = each(
    idle,
    (:idle, :fell_while_idle),
    (:selling, :trusted),
    (:selling, :small_sale),
    (:selling, :long_fall),
    (:selling, :fell_too_far(1)),
    (:selling, :gradual_loss(1)),
    (:checked_outage, :explained),
  )
  expect deliveries_in([marked, other, rise, other, marked]) == [(0, 1), (4, 5)]
}

// There are deliveries from hours 0 to 1, 3 to 4, and 9 to 10.
fn three_deliveries() -> List<Screened> {
  rows_of([marked, idle, idle, marked] + List.filled(5, idle) + [marked])
}

test "a note belongs to the nearest delivery within two hours, and the earlier on a tie" {
  (time, owner): (Int, Size?) = each(
    (-7201, none),
    (-7200, 0),
    (0, 0),
    (7200, 0),
    (7201, 1),
    (12_000, 1),
    (21_600, 1),
    (21_601, none),
    (25_199, none),
    (25_200, 2),
    (43_200, 2),
    (43_201, none),
  )
  expect nearest(time, find_deliveries(three_deliveries())) == owner
}

test "a delivery's notes are added, and the rest keep their order" {
  notes = [(99_000, 1), (60, 20), (33_000, 300), (23_000, 4000), (0, 50_000)].map(
    ((time, volume)) => Note { time, volume }
  )
  matched = match_up(three_deliveries(), notes)
  expect matched.deliveries.map(delivery => delivery.noted) == [50_020, 0, 300]
  expect matched.strays == [notes[0], notes[3]]
  expect match_up([], notes) == Matched { deliveries: [], strays: notes }
}
