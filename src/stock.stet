// Balances the stock against the delivery notes. A steady loss can pass for a narrower tank, but it
// can't change what was delivered or sold.
import ./allowance { Comparison, Tank, is_judged, judge }
import ./gauge { History }
import ./losses { Losses }
import ./matching { Matched, are_apart, is_in_a_delivery }
import ./periods { Period }
import ./screening { Screened }
import ./stretch { Stretch }
import ./totals { never_goes_back, sales_at, sold_over }

pub data Account {
  stretch: Stretch,
  opening: Int,
  noted: Int,
  sold: Int,
  closing: Int,
  comparison: Comparison,
  unexplained: Int?,  // What the listed losses leave of the shortage, if that's more than allowed.
}

// If there are several reasons that it can't be balanced, the first one applies.
pub type Stock = balanced(Account) | nothing_checked | went_backward | lacks_a_note

pub fn balance(
  rows: [Screened],
  matched: Matched,
  losses: Losses,
  history: History,
  tank: Tank,
) -> Stock {
  proved require are_apart(matched.stretches())
  claim is_balanced(result, rows, matched, losses, history, tank)

  stretch = checked_stretch(rows, matched) else return :nothing_checked
  balance_over(stretch, matched, losses, history, tank)
}

fn balance_over(
  stretch: Stretch,
  matched: Matched,
  losses: Losses,
  history: History,
  tank: Tank,
) -> Stock {
  claim is_balanced_over(result, stretch, matched, losses, history, tank)

  (start, end) = (stretch.start, stretch.end)
  sold = match sold_over(stretch, history) {
    :sold(volume) => volume
    :went_backward => return :went_backward
    :lacks_a_total_at_an_end => panic("a period that can be checked has totals at both ends")
  }

  delivered = matched.deliveries.filter(delivery => {
    start.index <= delivery.stretch.start.index and delivery.stretch.end.index <= end.index
  })

  if delivered.any(delivery => delivery.noted == 0) { return :lacks_a_note }
  strays = matched.strays.filter(note => start.time <= note.time <= end.time)
  noted = delivered.sum(delivery => delivery.noted) + strays.sum(note => Int(note.volume))

  opening = tank.chart.volume_at(start.depth) + tank.moved_by
  closing = tank.chart.volume_at(end.depth) + tank.moved_by
  comparison = judge(opening + noted - sold - closing, sold, stretch, tank)
  left = comparison.short - believed(losses)
  unexplained = if left > comparison.allowed { some(left) } else { none }
  :balanced(Account { stretch, opening, noted, sold, closing, comparison, unexplained })
}

// From the first period whose level and sales are known to the last, leaving out deliveries.
fn checked_stretch(rows: [Screened], matched: Matched) -> Stretch? {
  proved require are_apart(matched.stretches())
  claim if result is some(stretch) {
    spans_the_checked(stretch, rows, matched)
  } else {
    every row in rows { not is_checkable(row.period, matched) }
  }

  first = try rows.find_where(row => can_be_checked(row.period, matched))
  last = try rows.find_last_where(row => can_be_checked(row.period, matched))
  Stretch { start: rows[first].period.start, end: rows[last].period.end }
}

fn can_be_checked(period: Period, matched: Matched) -> Bool {
  proved require are_apart(matched.stretches())

  period.checked_as() is :idle | :selling and not matched.has_in_a_delivery(period)
}

// A faulty reading takes no fuel, so it can't explain a shortage.
fn believed(losses: Losses) -> Int {
  losses.events.filter(loss => not loss.may_be_faulty).sum(loss => loss.volume)
    + (losses.seepage?.volume else 0)
}

// ## What the balance has to be

pub spec fn is_balanced(
  stock: Stock,
  rows: [Screened],
  matched: Matched,
  losses: Losses,
  history: History,
  tank: Tank,
) -> Bool {
  if every row in rows { not is_checkable(row.period, matched) } {
    return stock == :nothing_checked
  }

  any stretch: Stretch {
    spans_the_checked(stretch, rows, matched)
      and is_balanced_over(stock, stretch, matched, losses, history, tank)
  }
}

spec fn is_balanced_over(
  stock: Stock,
  stretch: Stretch,
  matched: Matched,
  losses: Losses,
  history: History,
  tank: Tank,
) -> Bool {
  opaque

  if not never_goes_back(stretch.start.index, stretch.end.index, history) {
    return stock == :went_backward
  }

  if any delivery in matched.deliveries {
    is_in(delivery.stretch, stretch) and delivery.noted == 0
  } {
    return stock == :lacks_a_note
  }

  stock is :balanced(account)
    and account.stretch == stretch
    and adds_up(account, matched, history, tank)
    and leaves_the_rest(account, losses)
}

spec fn spans_the_checked(stretch: Stretch, rows: [Screened], matched: Matched) -> Bool {
  (any first, row in rows {
    stretch.start == row.period.start
      and is_checkable(row.period, matched)
      and every i in 0..first { not is_checkable(rows[i].period, matched) }
  })
    and any last, row in rows {
      stretch.end == row.period.end
        and is_checkable(row.period, matched)
        and every i in last + 1..rows.size { not is_checkable(rows[i].period, matched) }
    }
}

spec fn is_checkable(period: Period, matched: Matched) -> Bool {
  period.activity is :selling | :idle | :checked_outage and not is_in_a_delivery(period, matched)
}

spec fn is_in(inner: Stretch, outer: Stretch) -> Bool {
  outer.start.index <= inner.start.index and inner.end.index <= outer.end.index
}

spec fn adds_up(account: Account, matched: Matched, history: History, tank: Tank) -> Bool {
  (start, end) = (account.stretch.start, account.stretch.end)
  delivered = matched.deliveries.filter(delivery => is_in(delivery.stretch, account.stretch))
  strays = matched.strays.filter(note => start.time <= note.time <= end.time)
  short = account.opening + account.noted - account.sold - account.closing

  account.opening == tank.chart.reads(start.depth) + tank.moved_by
    and account.closing == tank.chart.reads(end.depth) + tank.moved_by
    and account.noted == delivered.sum(delivery => delivery.noted) + strays.sum(note => note.volume)
    and account.sold == sales_at(end.index, history) - sales_at(start.index, history)
    and is_judged(account.comparison, short, account.sold, account.stretch, tank)
}

spec fn leaves_the_rest(account: Account, losses: Losses) -> Bool {
  listed = losses.events.filter(loss => not loss.may_be_faulty).sum(loss => loss.volume)
  left = account.comparison.short - listed - (losses.seepage?.volume else 0)
  if left > account.comparison.allowed {
    account.unexplained == left
  } else {
    account.unexplained is none
  }
}
