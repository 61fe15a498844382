import ./periods { Activity }

// Periods of an hour each, from time 0.
fn hours_of(activities: [Activity]) -> List<Period> {
  List.filled_by(activities.size, i => {
    Period { activity: activities[i], start: at_hour(i), end: at_hour(i + 1), sold: 0 }
  })
}

fn at_hour(hour: Size) -> Mark { Mark { index: hour, time: hour * 3600, depth: 0 } }

fn deliveries_in(activities: [Activity]) -> List<(Int, Int)> {
  find_deliveries(hours_of(activities)).map(found => (Int(found.start.index), Int(found.end.index)))
}

test "a delivery takes in the rises that it touches" {
  expect deliveries_in([:idle, :unmarked_rise, :delivery, :unmarked_rise, :delivery, :selling])
    == [(1, 5)]
  expect deliveries_in([:delivery]) == [(0, 1)]
}

test "any other period ends a delivery, and a rise alone isn't one" {
  other: Activity = each(:idle, :selling, :missing_totals, :off_the_table)
  expect deliveries_in([:delivery, other, :unmarked_rise, other, :delivery]) == [(0, 1), (4, 5)]
}

// There are deliveries from hours 0 to 1, 3 to 4, and 9 to 10.
fn three_deliveries() -> List<Period> {
  hours_of([:delivery, :idle, :idle, :delivery] + List.filled(5, Activity.idle) + [:delivery])
}

test "a note belongs to the nearest delivery within two hours, and the earlier on a tie" {
  (time, owner): (Int, Size?) = each(
    (-7201, none),
    (-7200, 0),
    (0, 0),
    (7200, 0),
    (7201, 1),
    (12_000, 1),
    (21_600, 1),
    (21_601, none),
    (25_199, none),
    (25_200, 2),
    (43_200, 2),
    (43_201, none),
  )
  expect nearest(time, find_deliveries(three_deliveries())) == owner
}

test "a delivery's notes are added, and the rest keep their order" {
  notes = [(99_000, 1), (60, 20), (33_000, 300), (23_000, 4000), (0, 50_000)].map(
    ((time, volume)) => Note { time, volume }
  )
  matched = match_up(three_deliveries(), notes)
  expect matched.deliveries.map(delivery => delivery.noted) == [50_020, 0, 300]
  expect matched.strays == [notes[0], notes[3]]
  expect match_up([], notes) == Matched { deliveries: [], strays: notes }
}
