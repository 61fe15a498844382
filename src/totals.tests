import ./gauge { PumpTotal }
import ./helpers { history_of }
import ./stretch { Mark }

test "one pump's sales don't make up for another's missing or reset total" {
  before = Reading { time: 0, depth: 900, totals: [100, 200] }
  expect sold_between(before, Reading { ..before, totals: [150, 270] }) == 120
  expect sold_between(before, Reading { ..before, totals: [9000, each(none, 199)] }) is none
}

// The sales from the first of these totals to the last.
fn sales_across(totals: List<PumpTotal?>) -> Sales {
  last = totals.size - 1
  stretch = Stretch {
    start: Mark { index: 0, time: 0, depth: 900 },
    end: Mark { index: last, time: 600 * last, depth: 900 },
  }

  sold_over(stretch, history_of(totals.map(total => (900, total))))
}

test "sales count across missed answers, if both ends have totals and none goes backward" {
  expect sales_across([100, none, 150, none, 400]) == :sold(300)
  expect sales_across([100, none, 99]) == :went_backward
  expect sales_across([100, none, 99, none, 400]) == :went_backward
  expect sales_across(each([none, 100, 400], [100, 99, none])) == :lacks_a_total_at_an_end
}
