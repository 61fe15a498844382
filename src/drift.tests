import ./helpers { sale }
import ./periods { Period }
import ./screening { Balance, Verdict }

fn runs_in(amounts: [Int?]) -> List<(Int, Int)> {
  find_runs(amounts, 10).map(run => (Int(run.from), Int(run.to)))
}

test "a run goes from the low before a climb to the high after it" {
  expect runs_in([-5, 4, 6]) == []
  expect runs_in([-5, 4, 7, -10, 11, -3]) == [(1, 5)]
}

test "a drop or a gap ends a run" {
  expect runs_in([11, each(-11, none), 6, 6]) == [(0, 1), (2, 4)]
  expect runs_in([6, none, 6]) == []
}

// Each row is short by the given amount, with nothing taken off it.
fn rows_of(pairs: [(Verdict, Int)]) -> List<Screened> {
  pairs.map(((verdict, missing)) => {
    Screened {
      period: sale(100, 0, 1),
      verdict,
      balance: Balance { missing, least: missing, most: missing },
    }
  })
}

test "a sudden loss doesn't start a gradual one, but is taken into one" {
  sudden = rows_of([(:trusted, 5), (:fell_too_far(900), 900), (:steady, 5)])
  expect mark(sudden, 10) == sudden
  expect mark(sudden, 9).map(row => row.verdict)
    == [:gradual_loss(5), :gradual_loss(900), :gradual_loss(5)]
}

test "a jump in a pump's total is never set against a gradual loss" {
  rows = rows_of([(:trusted, 11), (:fell_too_little, -900), (:trusted, 11)])
  expect mark(rows, 10).map(row => row.verdict)
    == [:gradual_loss(11), :gradual_gain, :gradual_loss(11)]
}

test "a gain takes in the idle time while a float is stuck, but never a loss" {
  stuck = rows_of([(:fell_too_little, -50), (:steady, 0), (:fell_too_little, -50)])
  expect mark(stuck + rows_of([(:fell_too_far(5), 5)]) + stuck, 10).map(row => row.verdict)
    == List.filled(3, Verdict.gradual_gain)
      + [Verdict.fell_too_far(5)]
      + List.filled(3, Verdict.gradual_gain)
}

fn outage(verdict: Verdict, missing: Int) -> List<Screened> {
  rows_of([(verdict, missing)]).map(row => {
    Screened { ..row, period: Period { ..row.period, activity: :checked_outage } }
  })
}

test "a checked outage adds nothing to a gradual loss, but is taken into one" {
  (verdict, missing) = each((Verdict.explained, 3), (:explained, -3), (:fell_too_far(900), 900))
  rows = rows_of([(:trusted, 5)]) + outage(verdict, missing) + rows_of([(:trusted, 5)])
  expect mark(rows, 10) == rows
  expect mark(rows, 9).map(row => row.verdict)
    == [:gradual_loss(5), :gradual_loss(missing), :gradual_loss(5)]
}

test "it adds nothing to a gradual gain, but is taken into one unless it's a loss" {
  over = rows_of([(:trusted, -5)])
  rows = over + outage(each(Verdict.explained, :fell_too_little), -900) + over
  expect mark(rows, 10) == rows
  expect mark(rows, 9).all(row => row.verdict == :gradual_gain)

  robbed = over + outage(:fell_too_far(900), 900) + over
  expect mark(robbed, 9) == robbed
}

test "whatever outages it takes in, a gradual loss comes to some fuel" (periods: List<(Bool, i8)>) {
  rows = periods.flat_map(((is_outage, missing)) => {
    if is_outage { outage(:explained, missing) } else { rows_of([(:trusted, missing)]) }
  })

  for run in mark(rows, 10).split_where(row => row.verdict is not :gradual_loss(_)) {
    expect run.is_empty() or run.sum(row => row.balance?.missing else 0) > 0
  }
}
