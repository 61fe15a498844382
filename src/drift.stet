// Finds losses that are too gradual to show in any one period. A period alone has to be allowed all
// of the gauge's noise, but along a run of them only the first and last readings' errors count.
part proofs/drift

import ./screening { Screened }

// The positions `from..to` in a list.
data Run { from: Size, to: Size }

// Changes the verdict on each run of periods that's short by more than `allowed` in all.
pub fn mark_losses(rows: [Screened], allowed: Int) -> List<Screened> {
  require allowed >= 0
  claim result.size == rows.size
  claim hides_no_loss(result, allowed)

  // A verdict only changes within a run that really is that short.
  claim every i, row in result {
    row == rows[i]
      or is_lost(row, rows[i]) and any run: Run {
        run.from <= i < run.to <= rows.size
          and rows[run.from..run.to].sum(short_by) > allowed
          and every other in run.from..run.to { is_lost(result[other], rows[other]) }
      }
  }

  amounts = rows.map(shortage)
  runs = find_runs(amounts, allowed)
  var marked = copy rows
  for n, run in runs {
    invariant marked.size == rows.size
    invariant every i, row in marked {
      if is_in_a_run(i, runs[..n]) { is_lost(row, rows[i]) } else { row == rows[i] }
    }

    for at in run.from..run.to {
      invariant marked.size == rows.size
      invariant every i, row in marked {
        if is_in_a_run(i, runs[..n]) or run.from <= i < at {
          is_lost(row, rows[i])
        } else {
          row == rows[i]
        }
      }

      balance = rows[at].balance else panic("each row in a run has a balance")
      marked[at].verdict = :gradual_loss(balance.missing)
    }
  }

  prove every to in 0..=marked.size {
    every from in 0..to {
      if every i in from..to { has_passed(marked[i]) } { marked[from..to].sum(short_by) <= allowed }
    }
  } by {
    prove is_left_out(from, to, runs, amounts)
    adds_up(from, to, marked, amounts)
  }

  prove every run in runs { rows[run.from..run.to].sum(short_by) > allowed } by {
    adds_up(run.from, run.to, rows, amounts)
  }

  marked
}

// What a period adds to a gradual loss, or none if it can't be part of one. A loss that shows by
// itself adds nothing, so that a sudden theft doesn't draw in the honest periods around it.
fn shortage(row: Screened) -> Int? {
  balance = try row.balance
  match row.verdict {
    :trusted | :small_sale | :long_fall | :steady => balance.least
    :fell_too_far(_) | :fell_while_idle => 0
    else => none
  }
}

// Follows the running total of the amounts. A run begins at a low from which the total climbs by
// more than `allowed`, and ends at a high from which it drops by more, or before a gap.
fn find_runs(amounts: [Int?], allowed: Int) -> List<Run> {
  require allowed >= 0
  claim every run in result { is_too_much(run, amounts, allowed) }
  claim miss_nothing(result, amounts.size, amounts, allowed)

  // `total` counts from `since`, which is the latest high while it climbs, or else the latest low.
  var runs = List<Run>(), since = 0, total = 0, is_climbing = false
  for i, entry in amounts {
    invariant 0 <= since <= i and total == total_to(i, amounts) - total_to(since, amounts)
    invariant every at in since..i { amounts[at] is not none }
    invariant every at in since..=i {
      so_far = total_to(at, amounts) - total_to(since, amounts)
      if is_climbing { -allowed <= so_far <= 0 } else { 0 <= so_far <= allowed }
    }

    invariant if is_climbing { runs.size > 0 and runs[runs.size - 1].to == since }
    invariant every at in 0..since {
      if is_left_out(at, since, runs, amounts) { total_to(since, amounts) <= total_to(at, amounts) }
    }

    invariant every run in runs { run.to <= since and is_too_much(run, amounts, allowed) }
    invariant miss_nothing(runs, i, amounts, allowed)

    total += entry else 0
    floor = if is_climbing { -allowed } else { 0 }
    if entry is none or total < floor {
      (since, total, is_climbing) = (i + 1, 0, false)
    } else if total > floor + allowed {
      if not is_climbing { runs.push(Run { from: since, to: since }) }
      runs[runs.size - 1].to = i + 1
      (since, total, is_climbing) = (i + 1, 0, true)
    }
  }

  runs
}

// ## What has to be found

// No run of periods that have all passed is short by more than `allowed`.
pub spec fn hides_no_loss(rows: [Screened], allowed: Int) -> Bool {
  opaque

  every to in 0..=rows.size {
    every from in 0..to {
      if every i in from..to { has_passed(rows[i]) } { rows[from..to].sum(short_by) <= allowed }
    }
  }
}

spec fn has_passed(row: Screened) -> Bool {
  row.balance is not none and row.verdict is :trusted | :small_sale | :long_fall | :steady
}

spec fn short_by(row: Screened) -> Int {
  if has_passed(row) and row.balance is some(balance) { balance.least } else { 0 }
}

// The row is as it was, but is now part of a gradual loss, with all the fuel that it's missing.
spec fn is_lost(row: Screened, was: Screened) -> Bool {
  was.verdict != :ruled_out
    and was.balance is some(balance)
    and row == Screened { ..was, verdict: :gradual_loss(balance.missing) }
}
