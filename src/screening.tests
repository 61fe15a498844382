import ./helpers { box_chart, chart_of, sale }
import ./units { Volume }

// One pass from 600 down to 400 mm, in falls of 5 mm. The tank really holds 12 L a millimetre.
fn honest_pass() -> List<Period> {
  List.filled_by(40, i => sale(6000 - 50 * i, 5950 - 50 * i, 6000))
}

fn verdicts(sales: [Period]) -> List<Verdict> {
  screen(sales, box_chart(), Settings {}).map(row => row.verdict)
}

// The verdict on a period that comes after two honest passes.
fn verdict_on(period: Period) -> Verdict { verdicts(honest_pass() + honest_pass() + [period])[80] }

test "periods that agree with each other are trusted, though the old table disagrees" {
  expect verdicts(honest_pass()) == List.filled(40, :trusted)
}

test "a fall may be out by the noise and a twentieth of the sales" {
  // 240 L is 20 mm here. The noise is another 1 mm, and so is a twentieth.
  expect verdict_on(sale(5000, each(4781, 4819), 24_000)) == :trusted
  expect verdict_on(sale(5000, 4779, 24_000)) == :fell_too_far(2520)
  expect verdict_on(sale(5000, 4821, 24_000)) == :fell_too_little
}

fn balance_after(earlier: [Period], period: Period) -> Balance? {
  screen(earlier + [period], box_chart(), Settings {})[earlier.size].balance
}

test "a balance is what's missing, give or take a twentieth of the sales" {
  expect balance_after(honest_pass(), sale(5000, 4945, 6000))
    == Balance { missing: 600, least: 300, most: 900 }
  expect balance_after(honest_pass(), Period { ..sale(5000, 5005, 0), activity: :idle })
    == Balance { missing: -600, least: -600, most: -600 }
}

test "a balance allows for the walls a band lower and a band higher, whichever way they slope" {
  // The tank holds 12 L a millimetre from 490 to 510 mm, and 9 L on one side and 15 L on the other.
  (below, above) = each((4500, 7500), (7500, 4500))
  pass = List.filled_by(40, i => {
    sold = if i < 18 { above } else if i < 22 { 6000 } else { below }
    sale(6000 - 50 * i, 5950 - 50 * i, sold)
  })

  expect balance_after(pass + pass, sale(5100, 4900, 24_000))
    == Balance { missing: 0, least: -3000 - 1200, most: 3000 + 1200 }
}

test "there's no balance for a period that's ruled out, or with less than a whole pass near it" {
  expect balance_after(honest_pass(), Period { ..sale(5000, 4945, 0), activity: :delivery }) is none
  expect balance_after(honest_pass()[..20], sale(5000, 4945, 6000)) is none
}

test "sales under a level that's stuck or rising aren't trusted" {
  expect verdict_on(sale(5000, each(5000, 5010), 24_000)) == :fell_too_little
}

test "a small sale or a long fall isn't evidence, but can still show a loss" {
  expect verdict_on(sale(5000, 4970, 3999)) == :small_sale
  expect verdict_on(sale(5000, 4900, 1200)) == :fell_too_far(10_800)
  expect verdict_on(sale(5500, 5000, 60_000)) == :trusted
  expect verdict_on(sale(5501, 5000, 60_120)) == :long_fall
  expect verdict_on(sale(5800, 4200, 6000)) == :fell_too_far(186_000)
}

test "when two passes disagree, the one that sold less is the loss" {
  expect verdicts([sale(5000, 4900, 12_000), sale(5000, 4900, 9000)])
    == [:trusted, :fell_too_far(3000)]
}

test "a theft is found even if the level only passed that depth once" {
  var small = honest_pass()
  small[20] = sale(5000, 4950, 4100)
  expect verdicts(small).filter(verdict => verdict != :trusted) == [:fell_too_far(1900)]
  expect verdicts([sale(5000, 4600, 6000)]) == [:fell_too_far(34_000)]
}

test "a pass counts by how far it fell, and not by how many readings it took" {
  // The honest pass falls as far in two readings as the robbed one does in eight.
  robbed = List.filled_by(8, i => sale(5400 - 50 * i, 5350 - 50 * i, 4500))
  honest = [sale(5400, 5200, 24_000), sale(5200, 5000, 24_000)]
  expect verdicts(robbed + honest)
    == List.filled(8, Verdict.fell_too_far(1500)) + [Verdict.trusted, :trusted]
}

test "periods with missing totals are judged by the median, but have no say in it" {
  outage = Period { ..sale(5000, 4900, 9000), activity: :checked_outage }
  expect verdicts([sale(5000, 4900, 12_000), outage, outage, Period { ..outage, sold: 12_000 }])
    == [:trusted, :fell_too_far(3000), :fell_too_far(3000), :explained]
}

test "a jump in a pump's counter doesn't make honest sales look like a loss" {
  expect verdicts([sale(5000, 4900, 12_000), sale(5000, 4900, 9_000_000)])
    == [:trusted, :fell_too_little]
}

// Near the bottom of a cylinder on its side, the volume goes as the depth to the power of 1.5.
fn round_bottom(depth: Int) -> Volume { F64(depth).pow(1.5).round().to_int() else panic("it fits") }

test "a pass that goes lower into the round bottom than the others isn't mistaken for a loss" {
  chart = chart_of(List.filled_by(101, i => (100 * i, round_bottom(100 * i))))
  falls: List<(Int, Int)> = [(1100, 750), (1100, 750), (1100, 750), (900, 640)]
  sales = falls.map(((top, bottom)) => sale(top, bottom, round_bottom(top) - round_bottom(bottom)))
  expect screen(sales, chart, Settings { noise: 2 }).all(row => row.verdict == :trusted)
}

test "a level that stays at the very bottom or top can be judged" {
  depth = each(0, 10_000)
  expect verdicts([sale(depth, depth, 100)]) == [:small_sale]
}
