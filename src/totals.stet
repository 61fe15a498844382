// Works out what was sold from the pumps' totals, which may be missing or have been reset.
import ./gauge { History, Reading }
import ./stretch { Stretch }

// If both of the faults apply, it's the first.
pub type Sales = sold(Int) | lacks_a_total_at_an_end | went_backward

// What was sold from a stretch's first reading to its last, whatever answers were missed between.
pub fn sold_over(stretch: Stretch, history: History) -> Sales {
  require stretch.start.index <= stretch.end.index < history.readings.size
  claim are_the_sales(result, stretch.start.index, stretch.end.index, history)

  (first, last) = (stretch.start.index, stretch.end.index)
  (before, after) = (history.readings[first], history.readings[last])
  if before.totals.has(none) or after.totals.has(none) { return :lacks_a_total_at_an_end }
  sold = sold_between(before, after) else return :went_backward
  if goes_backward(first, last, history) { :went_backward } else { :sold(sold) }
}

// Returns none if a total is missing or went backward, as it does when a pump's counter is reset.
pub fn sold_between(before: Reading, after: Reading) -> Int? {
  require before.totals.size == after.totals.size
  claim (result is not none) == has_totals(before, after)
  claim if result is some(sold) { sold == all_sales(after) - all_sales(before) and sold >= 0 }

  var sold = 0
  for pump in 0..before.totals.size {
    (earlier, later) = (try before.totals[pump], try after.totals[pump])
    if later < earlier { return none }
    sold += later - earlier
  }

  sold
}

// Whether any pump's total is below one that it gave earlier, however many it missed in between.
fn goes_backward(first: Size, last: Size, history: History) -> Bool {
  require first <= last < history.readings.size
  claim result == not every pump in 0..history.pumps { only_goes_up(pump, first, last, history) }

  for pump in 0..Int(history.pumps) {
    var highest = 0
    for i in first..last + 1 {
      invariant every at in first..i { (history.readings[at].totals[pump] else 0) <= highest }
      invariant highest == 0 or any at in first..i { history.readings[at].totals[pump] == highest }

      total = history.readings[i].totals[pump] else continue
      if total < highest { return true }
      highest = total
    }
  }

  false
}

// ## What the sales have to be

spec fn are_the_sales(sales: Sales, first: Int, last: Int, history: History) -> Bool {
  require 0 <= first <= last < history.readings.size

  if not (is_complete(history.readings[first]) and is_complete(history.readings[last])) {
    return sales == :lacks_a_total_at_an_end
  }

  if not never_goes_back(first, last, history) { return sales == :went_backward }
  sales is :sold(sold) and sold == sales_at(last, history) - sales_at(first, history) and sold >= 0
}

spec fn is_complete(reading: Reading) -> Bool {
  every total in reading.totals { total is not none }
}

pub spec fn never_goes_back(first: Int, last: Int, history: History) -> Bool {
  0 <= first <= last < history.readings.size
    and every pump in 0..history.pumps { only_goes_up(pump, first, last, history) }
}

spec fn only_goes_up(pump: Int, first: Int, last: Int, history: History) -> Bool {
  require 0 <= pump < history.pumps, 0 <= first, last < history.readings.size

  every later in first..=last {
    every earlier in first..later {
      if history.readings[earlier].totals[pump] is some(before)
          and history.readings[later].totals[pump] is some(after) {
        before <= after
      }
    }
  }
}

pub spec fn has_totals(before: Reading, after: Reading) -> Bool {
  before.totals.size == after.totals.size and every pump in 0..before.totals.size {
    before.totals[pump] is some(earlier) and after.totals[pump] is some(later) and earlier <= later
  }
}

pub spec fn sales_at(index: Int, history: History) -> Int {
  if 0 <= index < history.readings.size { all_sales(history.readings[index]) } else { 0 }
}

pub spec fn all_sales(reading: Reading) -> Int { reading.totals.sum(total => total else 0) }
