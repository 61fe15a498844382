import ./audit { Audit }
import ./gauge { Delivery, Gauge, PumpTotal }
import ./helpers { box_chart, history_of }
import ./notes { Note }
import ./rebuild
import ./settings { Settings }
import ./units { Depth }

// The stock in a box with 10 L a millimetre, read every ten minutes. Each note is a time and a
// volume, and each delivery is marked at one moment.
fn stock_of(rows: [(Depth, PumpTotal?)], noted: [(Int, Int)] = [], marked: [Int] = []) -> Stock {
  history = history_of(rows, marked.map(time => Delivery { start: time, end: time }))
  (gauge, settings) =
    (Gauge { point_limit: 2, chart: box_chart(), history }, Settings { settle: 0s })
  notes = noted.map(((time, volume)) => Note { time, volume })
  audit.check(notes, gauge, rebuild.rebuild(gauge, settings), settings).stock
}

fn Stock.account(self) -> Account {
  :balanced(account) = self else panic("it's balanced")
  account
}

test "a checked outage is enough to balance the stock, but an unchecked one isn't" {
  expect stock_of([(5000, 0), (4900, none), (4800, 20_000)]).account().sold == 20_000
  expect stock_of([(5000, 0), (4900, none)]) == :nothing_checked
  expect stock_of([]) == :nothing_checked
}

test "a stray note counts if it's in the stretch, ends included" {
  rows: List<(Depth, PumpTotal?)> = [(5000, none), (5000, 0), (5000, 0), (5000, none)]
  expect stock_of(rows, noted: [(599, 1), (600, 20), (1200, 300), (1201, 4000)]).account().noted
    == 320
}

test "a delivery's notes count even if a pump misses an answer as it begins" {
  rows: List<(Depth, PumpTotal?)> = [(5000, 0), (5000, 0), (5000, none), (6000, 0), (6000, 0)]
  account = stock_of(rows, noted: [(1500, 100_000)], marked: [1500]).account()
  expect account.noted == 100_000 and account.comparison.short == 0
}

test "a delivery or a reset outside the stretch doesn't count, and needs no note" {
  rows: List<(Depth, PumpTotal?)> = [(4000, 900), (5000, 0), (5000, 0), (6000, 0)]
  expect stock_of(rows, noted: [(700, 100_000)], marked: [300, 1500]).account().noted == 0
}

test "a total that goes backward across a missed answer outranks a missing note" {
  rows: List<(Depth, PumpTotal?)> = [
    (5000, 9),
    (5000, 9),
    (5000, none),
    (6000, each(8, 9)),
    (6000, 9),
    (6000, 9),
  ]
  expect stock_of(rows, marked: [1500])
    == if rows[3].1 == 8 { :went_backward } else { :lacks_a_note }
}

test "a listed loss and a slow leak explain a shortage, up to the allowance" {
  // 100 L goes at once, and then 8 L in each of two idle periods.
  rows: List<(Depth, PumpTotal?)> = [
    (5000, 0),
    (4900, 0),
    (4890, 1000),
    (4882, 1000),
    (4872, 2000),
    (4864, 2000),
  ]
  allowed = 10 + 1360 + 4000
  expect stock_of(rows, noted: [(0, allowed)]).account().unexplained is none
  expect stock_of(rows, noted: [(0, allowed + 1)]).account().unexplained == allowed + 1
}

test "a possible faulty reading explains nothing" {
  rows: List<(Depth, PumpTotal?)> = [(5000, 0), (1000, 0), (5000, 0), (5000, 0), (5000, 0)]
  expect stock_of(rows, noted: [(0, 50_000)]).account().unexplained == 50_000

  // If the log ends before the level has settled again, the stock closes on the false reading.
  expect stock_of(rows[..4], noted: [(0, 50_000)]).account().unexplained == 450_000
}

// A box that holds just what its table says, and loses `share` percent as much as it sells. It's
// run from 900 down to 400 mm and refilled, `refills` times, and then down to `closing`. The notes
// are true. Returns the audit and the fuel that went missing.
fn with_steady_loss(share: Int, refills: Int, closing: Depth) -> (Audit, Int) {
  var rows: List<(Depth, PumpTotal?)> = [(9000, 0)], depth = 9000, total = 0, missing = 0
  var marked = List<Delivery>(), notes = List<Note>()
  for pass in 0..=refills {
    while depth > if pass < refills { 4000 } else { closing } {
      sale = 10_000 * 100 / (100 + share)
      (depth, total, missing) = (depth - 100, total + sale, missing + 10_000 - sale)
      rows.push((depth, total))
    }

    if pass < refills {
      time = 600 * rows.size - 60
      marked.push(Delivery { start: time, end: time })
      notes.push(Note { time, volume: 500_000 })
      depth = 9000
      rows.push((depth, total))
    }
  }

  gauge = Gauge { point_limit: 2, chart: box_chart(), history: history_of(rows, marked) }
  settings = Settings { settle: 0s, passes: 1 }
  rebuilt = rebuild.rebuild(gauge, settings)
  expect rebuilt.losses.events.is_empty()
  (audit.check(notes, gauge, rebuilt, settings), missing)
}

type Share = Int where 2 <= it <= 90
type Refills = Int where 1 <= it <= 6
type Closing = Int where 4000 <= it <= 8900

test "a steady loss that passes for a narrower tank shows as short" (
  share: Share,
  refills: Refills,
  closing: Closing,
) {
  (audited, missing) = with_steady_loss(share, refills, closing)
  account = audited.stock.account()
  expect account.comparison.outcome == :short
  expect account.unexplained == account.comparison.short

  // All that's hidden is the table's error between the opening and closing depths.
  fell = 100 * (account.stretch.start.depth - account.stretch.end.depth)
  expect missing - account.comparison.short == fell - (account.opening - account.closing)
  expect account.comparison.short >= refills * 500_000 * share / (100 + share)
}

test "with no loss, the stock and every delivery agree" (refills: Refills, closing: Closing) {
  (audited, _) = with_steady_loss(0, refills, closing)
  expect audited.stock.account().comparison is Comparison { short: 0, outcome: :agrees, .. }
  expect audited.deliveries.size == refills
  expect audited.deliveries.all(delivery => {
    delivery.finding is :judged(Comparison { short: 0, outcome: :agrees, .. })
  })
}

// The log is the very one that a narrower tank would give. README.md gives this as a limit.
test "with no delivery, a steady loss can't be seen" {
  (audited, missing) = with_steady_loss(25, refills: 0, closing: 4000)
  expect missing == 100_000
  expect audited.stock.account().comparison is Comparison { short: 0, outcome: :agrees, .. }
}
