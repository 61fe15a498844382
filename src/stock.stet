// Balances the stock against the delivery notes. A steady loss can pass for a narrower tank, but it
// can't change what was delivered or sold.
import ./allowance { Comparison, Tank, judge }
import ./gauge { History }
import ./losses { Losses }
import ./matching { Matched, Stretch }
import ./periods { Period, goes_backward, sold_between }

pub data Account {
  stretch: Stretch,
  opening: Int,
  noted: Int,
  sold: Int,
  closing: Int,
  comparison: Comparison,
  unexplained: Int?,  // What the listed losses leave of the shortage, if that's more than allowed.
}

// If there are several reasons that it can't be balanced, the first one applies.
pub type Stock = balanced(Account) | nothing_checked | went_backward | lacks_a_note

pub fn balance(
  periods: [Period],
  matched: Matched,
  losses: Losses,
  history: History,
  tank: Tank,
) -> Stock {
  stretch = checked_stretch(periods) else return :nothing_checked
  (start, end) = (stretch.start, stretch.end)
  if goes_backward(start.index, end.index, history) { return :went_backward }

  delivered = matched.deliveries.filter(delivery => {
    start.index <= delivery.stretch.start.index and delivery.stretch.end.index <= end.index
  })

  if delivered.any(delivery => delivery.noted == 0) { return :lacks_a_note }
  unmarked = matched.strays.filter(note => start.time <= note.time <= end.time)
  noted = delivered.sum(delivery => delivery.noted) + unmarked.sum(note => Int(note.volume))

  sold = sold_between(history.readings[start.index], history.readings[end.index])
    else panic("a period that can be checked has totals at both ends")
  (opening, closing) = (tank.chart.volume_at(start.depth), tank.chart.volume_at(end.depth))
  comparison = judge(opening + noted - sold - closing, sold, stretch, tank)
  left = comparison.short - believed(losses)
  unexplained = if left > comparison.allowed { some(left) } else { none }
  :balanced(Account { stretch, opening, noted, sold, closing, comparison, unexplained })
}

// From the first period whose level and sales are known to the last.
fn checked_stretch(periods: [Period]) -> Stretch? {
  first = try periods.find_where(can_be_checked)
  last = try periods.find_last_where(can_be_checked)
  Stretch { start: periods[first].start, end: periods[last].end }
}

fn can_be_checked(period: Period) -> Bool { period.checked_as() is :idle | :selling }

// A faulty reading takes no fuel, so it can't explain a shortage.
fn believed(losses: Losses) -> Int {
  losses.events.filter(loss => not loss.may_be_faulty).sum(loss => loss.volume)
    + (losses.seepage?.volume else 0)
}
