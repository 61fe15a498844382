// Why following one running total finds every run, and what that says of the rows.
part of drift

spec fn is_too_much(run: Run, amounts: [Int?], allowed: Int) -> Bool {
  run.from < run.to <= amounts.size
    and total_to(run.to, amounts) - total_to(run.from, amounts) > allowed
    and every i in run.from..run.to { amounts[i] is not none }
}

// Up to `end`, nothing that's left between the runs and the gaps adds up to more than `allowed`.
spec fn miss_nothing(runs: [Run], end: Int, amounts: [Int?], allowed: Int) -> Bool {
  require end <= amounts.size

  every to in 0..=end {
    every from in 0..to {
      if is_left_out(from, to, runs, amounts) {
        total_to(to, amounts) - total_to(from, amounts) <= allowed
      }
    }
  }
}

spec fn is_left_out(from: Int, to: Int, runs: [Run], amounts: [Int?]) -> Bool {
  require 0 <= from and to <= amounts.size

  every i in from..to { amounts[i] is not none and not is_in_a_run(i, runs) }
}

spec fn is_in_a_run(i: Int, runs: [Run]) -> Bool {
  any run in runs { run.from <= i < run.to }
}

spec fn total_to(end: Int, amounts: [Int?]) -> Int {
  require 0 <= end <= amounts.size

  amounts[..end].sum(amount => amount else 0)
}

proof fn adds_up(drift: Drift, from: Int, to: Int, rows: [Screened], amounts: [Int?]) {
  require 0 <= from <= to <= rows.size == amounts.size
  require every i in from..to { (amounts[i] else 0) == out_by(drift, rows[i]) }
  claim rows[from..to].sum(row => out_by(drift, row))
    == total_to(to, amounts) - total_to(from, amounts)

  if from < to { adds_up(drift, from, to - 1, rows, amounts) }
}

// Marking more rows leaves fewer runs that have passed.
proof fn still_hide_no(drift: Drift, before: [Screened], after: [Screened], allowed: Int) {
  require hide_no(drift, before, allowed), before.size == after.size
  require every i, row in after { row == before[i] or not has_passed(row) }
  claim hide_no(drift, after, allowed)
}
