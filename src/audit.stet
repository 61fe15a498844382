// Checks a finished rebuild against the delivery notes. Nothing here feeds back into it.
import ./allowance { Tank }
import ./deliveries { Assessed, can_be_measured, is_assessed }
import ./gauge { Gauge, History }
import ./losses { has_unchecked_hours }
import ./matching { Matched, has_a_note_near, is_matched, match_up }
import ./notes { Note }
import ./periods { describe_the_log, measurable_sale }
import ./rebuild { Rebuilt, differ_only_in_the_table }
import ./screening { Screened }
import ./settings { Settings }
import ./stock { Account, Stock, is_balanced }
import ./stretch { Stretch }
import ./totals { sales_at }

pub data Audit {
  deliveries: List<Assessed>,
  strays_in_the_log: List<Note>,  // The notes within the log that belong to no delivery.
  strays_outside: Int,            // How many other notes belong to none.
  stock: Stock,
}

pub fn check(notes: [Note], gauge: Gauge, rebuilt: Rebuilt, settings: Settings) -> Audit {
  proved require describe_the_log(rebuilt.periods(), gauge.history, gauge.chart, settings)
  claim any matched: Matched {
    is_matched(matched, rebuilt.rows, notes)
      and has_a_row_for_each(result, matched, gauge.history)
      and is_balanced(
        result.stock,
        rebuilt.rows,
        matched,
        rebuilt.losses,
        gauge.history,
        tank_of(gauge, rebuilt, settings),
      )
  }

  claim every delivery in result.deliveries {
    is_assessed(delivery, gauge, tank_of(gauge, rebuilt, settings))
  }

  // A delivery with no note, or that can't be measured, never agrees.
  claim every delivery in result.deliveries {
    if delivery.finding is :judged(_) {
      can_be_measured(delivery.stretch, gauge) and has_a_note_near(delivery.stretch, notes)
    }
  }

  // Part of a load may have come in any hours that are unchecked, so no row stops short of them.
  claim every delivery in result.deliveries {
    has_checked_neighbors(delivery.stretch, rebuilt.rows)
  }

  // However the periods were judged, and whatever was listed, fuel that's missing from the stock
  // shows as short. Only the table's error between the two depths can hide any of it.
  claim if result.stock is :balanced(account) {
    (start, end) = (account.stretch.start, account.stretch.end)
    sold = sales_at(end.index, gauge.history) - sales_at(start.index, gauge.history)
    drawn = rebuilt.detailed.reads(start.depth) - rebuilt.detailed.reads(end.depth)
    if drawn + account.noted - sold > account.comparison.allowed {
      account.comparison.outcome == :short
    }
  }

  tank = Tank {
    chart: rebuilt.detailed,
    uncalibrated: rebuilt.proposal.uncalibrated,
    noise_volume: measurable_sale(gauge.chart, settings),
    moved_by: rebuilt.moved?.by else 0,
  }

  matched = match_up(rebuilt.rows, notes)
  strays_in_the_log = matched.strays.filter(note => is_within(note.time, gauge.history))
  Audit {
    deliveries: matched.deliveries.map(delivery => deliveries.assess(delivery, gauge, tank)),
    strays_in_the_log,
    strays_outside: matched.strays.size - strays_in_the_log.size,
    stock: stock.balance(rebuilt.rows, matched, rebuilt.losses, gauge.history, tank),
  }
}

// Moving the table moves the opening and closing volumes by as much, and changes nothing else here.
pub proof fn only_the_stock_moves(
  notes: [Note],
  gauge: Gauge,
  moved: Rebuilt,
  plain: Rebuilt,
  settings: Settings,
) {
  require describe_the_log(plain.periods(), gauge.history, gauge.chart, settings)
  require differ_only_in_the_table(moved, plain), plain.moved is none
  claim if check(notes, gauge, moved, settings) returns after
      and check(notes, gauge, plain, settings) returns before {
    is_moved(after, before, moved.moved?.by else 0)
  }

  prove identical(match_up(moved.rows, notes), match_up(plain.rows, notes))
}

spec fn is_moved(moved: Audit, plain: Audit, by: Int) -> Bool {
  moved.deliveries == plain.deliveries
    and moved.strays_in_the_log == plain.strays_in_the_log
    and moved.strays_outside == plain.strays_outside
    and if plain.stock is :balanced(was) {
      moved.stock is :balanced(account)
        and account.opening == was.opening + by
        and account.closing == was.closing + by
        and Account { ..account, opening: was.opening, closing: was.closing } == was
    } else {
      moved.stock == plain.stock
    }
}

fn is_within(time: Int, history: History) -> Bool {
  history.readings.first() is some(first)
    and history.readings.last() is some(last)
    and first.time <= time <= last.time
}

spec fn tank_of(gauge: Gauge, rebuilt: Rebuilt, settings: Settings) -> Tank {
  noise_volume = 4 * settings.noise * gauge.chart.capacity() / gauge.chart.height()
  moved_by = if rebuilt.moved is some(moved) { moved.by } else { 0 }
  Tank {
    chart: rebuilt.detailed,
    uncalibrated: rebuilt.proposal.uncalibrated,
    noise_volume,
    moved_by,
  }
}

// Each delivery has a row, and so does each other note that's within the log. The rest are counted.
spec fn has_a_row_for_each(audited: Audit, matched: Matched, history: History) -> Bool {
  audited.deliveries.size == matched.deliveries.size
    and (every i, row in audited.deliveries {
      row.stretch == matched.deliveries[i].stretch and row.noted == matched.deliveries[i].noted
    })
    and audited.strays_in_the_log
      == matched.strays.filter(note => is_in_the_log(note.time, history))
    and audited.strays_in_the_log.size + audited.strays_outside == matched.strays.size
}

spec fn has_checked_neighbors(stretch: Stretch, rows: [Screened]) -> Bool {
  every row in rows {
    if row.period.end.time == stretch.start.time or row.period.start.time == stretch.end.time {
      not has_unchecked_hours(row)
    }
  }
}

spec fn is_in_the_log(time: Int, history: History) -> Bool {
  readings = history.readings
  readings.size > 0 and readings[0].time <= time <= readings[readings.size - 1].time
}
