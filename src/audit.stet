// Checks a finished rebuild against the delivery notes. Nothing here feeds back into it.
import ./allowance { Tank }
import ./deliveries { Checked }
import ./gauge { Gauge, History }
import ./matching { match_up }
import ./notes { Note }
import ./periods { measurable_sale }
import ./rebuild { Rebuilt }
import ./settings { Settings }
import ./stock { Stock }

pub data Audit {
  deliveries: List<Checked>,
  unmarked: List<Note>,  // The notes within the log that belong to no delivery.
  outside: Int,          // How many other notes belong to none.
  stock: Stock,
}

pub fn check(notes: [Note], gauge: Gauge, rebuilt: Rebuilt, settings: Settings) -> Audit {
  tank = Tank {
    chart: rebuilt.detailed,
    uncalibrated: rebuilt.proposal.uncalibrated,
    noise: measurable_sale(gauge.chart, settings),
  }

  matched = match_up(rebuilt.periods, notes)
  unmarked = matched.strays.filter(note => is_within(note.time, gauge.history))
  Audit {
    deliveries: matched.deliveries.map(delivery => deliveries.check(delivery, gauge, tank)),
    unmarked,
    outside: matched.strays.size - unmarked.size,
    stock: stock.balance(rebuilt.periods, matched, rebuilt.losses, gauge.history, tank),
  }
}

fn is_within(time: Int, history: History) -> Bool {
  history.readings.first() is some(first)
    and history.readings.last() is some(last)
    and first.time <= time <= last.time
}
