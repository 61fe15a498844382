import ./gauge { Delivery }
import ./helpers { history_of, timed }

// Whether a loss of 200 L, from the reading at `index` to the next, is in doubt.
fn is_doubted(index: Size, history: History) -> Bool {
  marks = [index, index + 1].map(at => {
    Mark { index: at, time: history.readings[at].time, depth: history.readings[at].depth }
  })

  may_be_at_fault(marks[0], marks[1], 20_000, history, Settings { settle: 10m })
}

fn idle(depths: List<Depth>, deliveries: List<Delivery> = []) -> History {
  history_of(depths.map(depth => (depth, some(0))), deliveries)
}

test "the next different depth has to win back more than half of the fall" {
  expect is_doubted(0, idle([5000, 4800, 4901]))
  expect is_doubted(0, idle([5000, 4800, 4800, 4800, 5000]))
  expect not is_doubted(0, idle([5000, 4800, each(4900, 4800, 4600)]))
  expect not is_doubted(0, idle([5000, 4800, each(4799, 4801), 5000]))
}

test "a marked delivery up to that depth accounts for it, but a later one doesn't" {
  (at, is_later) = each((601, false), (3600, false), (3601, true))
  history = idle([5000, 4800, 4800, 4800, 4800, 4800, 5000], [Delivery { start: at, end: at }])
  expect is_doubted(0, history) == is_later
}

test "more than half of the volume has to be sold while the level is stuck" {
  expect is_doubted(2, history_of([(5010, 0), (4990, 5000), (5000, 10_001), (4800, 10_001)]))
  expect not is_doubted(2, history_of([(5010, 0), (4990, 5000), (5000, 10_000), (4800, 90_000)]))
}

test "sales don't count from before a reading that's beyond the noise" {
  beyond = each(5011, 4989)
  history =
    history_of([(5000, 0), (beyond, 20_000), (5000, 40_000), (5000, 45_000), (4800, 45_000)])
  expect not is_doubted(3, history)
}

test "sales count across a missed answer, and a reset neither adds to them nor takes away" {
  (last, is_enough) = each((2000, false), (2001, true))
  history = timed([
    (0, 5000, [0, 90_000]),
    (3600, 5000, [none, 94_000]),
    (7200, 5000, [4000, 0]),
    (10_800, 5000, [none, last]),
    (14_400, 4800, [4000, last]),
  ])
  expect is_doubted(3, history) == is_enough
}
