// Finds losses and gains that are too gradual to show in any one period. A period alone has to be
// allowed all of the gauge's noise, but along a run only the first and last readings' errors count.
part proofs/drift

import ./screening { Screened, Verdict }

pub type Drift = loss | gain

// The positions `from..to` in a list.
data Run { from: Size, to: Size }

// Changes the verdict on each run of periods that's out by more than `allowed` in all.
pub fn mark(rows: [Screened], allowed: Int) -> List<Screened> {
  require allowed >= 0
  claim hide_no(:loss, result, allowed) and hide_no(:gain, result, allowed)
  claim result.map(row => row.period) == rows.map(row => row.period)

  with_losses = mark_each(:loss, doubt_outages(rows, allowed), allowed)
  marked = mark_each(:gain, with_losses, allowed)
  proof still_hide_no(:loss, with_losses, marked, allowed)
  marked
}

// An outage adds nothing to a run's sum, but is part of its volume, and so could cancel a loss. If
// a run would come to no fuel, the outages in it that fell too little are left unchecked instead.
// They then end the run, and the parts between them are judged by themselves.
fn doubt_outages(rows: [Screened], allowed: Int) -> List<Screened> {
  require allowed >= 0
  claim result.size == rows.size
  claim every i, row in result {
    row == rows[i]
      or rows[i].verdict == :explained and row == Screened { ..rows[i], verdict: :fell_too_little }
  }

  var doubted = copy rows
  for run in find_runs(rows.map(toward_a_loss), allowed) {
    if rows[run.from..run.to].sum(missing_in) > 0 { continue }
    for at in run.from..run.to {
      if rows[at].verdict == :explained and missing_in(rows[at]) < 0 {
        doubted[at].verdict = :fell_too_little
      }
    }
  }

  doubted
}

fn mark_each(drift: Drift, rows: [Screened], allowed: Int) -> List<Screened> {
  require allowed >= 0
  claim result.size == rows.size
  claim hide_no(drift, result, allowed)

  // A verdict only changes within a run that really is that far out.
  claim every i, row in result {
    row == rows[i]
      or is_marked(drift, row, rows[i]) and any run: Run {
        run.from <= i < run.to <= rows.size
          and rows[run.from..run.to].sum(other => out_by(drift, other)) > allowed
          and every at in run.from..run.to { is_marked(drift, result[at], rows[at]) }
      }
  }

  amounts = rows.map(row => if drift == :loss { toward_a_loss(row) } else { toward_a_gain(row) })
  runs = find_runs(amounts, allowed)
  var marked = copy rows
  for n, run in runs {
    invariant every i, row in marked {
      if is_in_a_run(i, runs[..n]) { is_marked(drift, row, rows[i]) } else { row == rows[i] }
    }

    for at in run.from..run.to { marked[at].verdict = verdict_in(drift, rows[at]) }
  }

  prove every to in 0..=marked.size {
    every from in 0..to {
      if every i in from..to { has_passed(marked[i]) } {
        marked[from..to].sum(other => out_by(drift, other)) <= allowed
      }
    }
  } by {
    prove is_left_out(from, to, runs, amounts)
    adds_up(drift, from, to, marked, amounts)
  }

  prove every run in runs {
    rows[run.from..run.to].sum(other => out_by(drift, other)) > allowed
  }

  marked
}

fn verdict_in(drift: Drift, row: Screened) -> Verdict {
  if drift == :gain { :gradual_gain } else { :gradual_loss(missing_in(row)) }
}

fn missing_in(row: Screened) -> Int {
  balance = row.balance else panic("each period in a gradual loss has a balance")
  balance.missing
}

// What a period adds to a gradual loss, or none if it can't be part of one. A loss that shows by
// itself adds nothing, so that a sudden theft doesn't draw in the honest periods around it.
fn toward_a_loss(row: Screened) -> Int? {
  match row.verdict {
    :trusted | :small_sale | :long_fall | :steady | :explained =>
      unless_an_outage(row, (try row.balance).least)
    :fell_too_far(_) | :fell_while_idle if row.balance is not none => 0
    else => none
  }
}

// The same for a gain. An inflow raises the level whenever sales pause, so a rise doesn't end one.
// A stuck float counts in full, which draws in the idle periods between its sales.
fn toward_a_gain(row: Screened) -> Int? {
  match row.verdict {
    :trusted | :small_sale | :long_fall | :steady | :explained | :fell_too_little =>
      unless_an_outage(row, -(try row.balance).most)
    :ruled_out if row.period.activity == :unmarked_rise => 0
    else => none
  }
}

// A checked outage doesn't end a run, but adds nothing to its sum.
fn unless_an_outage(row: Screened, amount: Int) -> Int {
  if row.period.activity == :checked_outage { 0 } else { amount }
}

// Follows the running total of the amounts. A run begins at a low from which the total climbs by
// more than `allowed`, and ends at a high from which it drops by more, or before a gap.
fn find_runs(amounts: [Int?], allowed: Int) -> List<Run> {
  require allowed >= 0
  claim every run in result { is_too_much(run, amounts, allowed) }
  claim miss_nothing(result, amounts.size, amounts, allowed)

  // `total` counts from `since`, which is the latest high while it climbs, or else the latest low.
  var runs = List<Run>(), since = 0, total = 0, is_climbing = false
  for i, entry in amounts {
    invariant 0 <= since <= i and total == total_to(i, amounts) - total_to(since, amounts)
    invariant every at in since..i { amounts[at] is not none }
    invariant every at in since..=i {
      so_far = total_to(at, amounts) - total_to(since, amounts)
      if is_climbing { -allowed <= so_far <= 0 } else { 0 <= so_far <= allowed }
    }

    invariant if is_climbing { runs.size > 0 and runs[runs.size - 1].to == since }
    invariant every at in 0..since {
      if is_left_out(at, since, runs, amounts) { total_to(since, amounts) <= total_to(at, amounts) }
    }

    invariant every run in runs { run.to <= since and is_too_much(run, amounts, allowed) }

    // The totals since `since` are within `allowed` of each other, so nothing has been missed.
    invariant miss_nothing(runs, i, amounts, allowed)

    total += entry else 0
    floor = if is_climbing { -allowed } else { 0 }
    if entry is none or total < floor {
      (since, total, is_climbing) = (i + 1, 0, false)
    } else if total > floor + allowed {
      if not is_climbing { runs.push(Run { from: since, to: since }) }
      runs[runs.size - 1].to = i + 1
      (since, total, is_climbing) = (i + 1, 0, true)
    }
  }

  runs
}

// ## What has to be found

// No run of periods that have all passed is out by more than `allowed`.
pub spec fn hide_no(drift: Drift, rows: [Screened], allowed: Int) -> Bool {
  opaque

  every to in 0..=rows.size {
    every from in 0..to {
      if every i in from..to { has_passed(rows[i]) } {
        rows[from..to].sum(other => out_by(drift, other)) <= allowed
      }
    }
  }
}

spec fn has_passed(row: Screened) -> Bool {
  row.balance is not none
    and row.verdict is :trusted | :small_sale | :long_fall | :steady | :explained
}

spec fn out_by(drift: Drift, row: Screened) -> Int {
  balance = row.balance else return 0
  if row.period.activity == :checked_outage { return 0 }
  match drift {
    :loss => if has_passed(row) { balance.least } else { 0 }
    :gain => if row.verdict == :ruled_out { 0 } else { -balance.most }
  }
}

// The row is as it was, but is now part of a drift. No loss is ever taken into a gain.
spec fn is_marked(drift: Drift, row: Screened, was: Screened) -> Bool {
  if row != Screened { ..was, verdict: row.verdict } { return false }
  match drift {
    :loss => was.verdict != :ruled_out
      and was.balance is some(balance)
      and row.verdict == :gradual_loss(balance.missing)
    :gain => row.verdict == :gradual_gain
      and (has_passed(was)
        or was.verdict == :fell_too_little
        or was.verdict == :ruled_out and was.period.activity == :unmarked_rise)
  }
}
