// Adds up a walker's ledger, day by day.
part proofs/totals

import time { DayNumber }
import ./accounts { Account, Fate, Part, some_part_has, start_of }
import ./books { Books, View, parts_in }
import ./itinerary { Itinerary }
import ./ledger
import ./period { Period }
import ./policy { Policy }
import ./readings { Reading, steps_until }
import ./tally { DayTotal, are_in_order, steps_of, steps_on }

pub fn by_day(
  readings: [Reading],
  policy: Policy,
  itinerary: Itinerary,
  period: Period = Period {},
) -> List<DayTotal> {
  // No step is lost or made up. proofs/period.stet shows that a period only leaves totals out.
  claim if period == Period {} {
    result.sum(total => total.kept + total.overlap + total.duplicate + total.too_fast)
      == readings.sum(reading => reading.steps)
  }

  // No date has two totals, and each column is what the ledger has on that date.
  claim are_in_order(result)
  claim every total in result {
    total.adds_up(ledger.settle(readings, policy, itinerary, View { period }).accounts)
  }

  // Each date accounts for just the steps that fell on it, whatever the policy and the ledger.
  claim every total in result {
    total.recorded() == readings.sum(reading => recorded_on(reading, itinerary, total.day))
  }

  // A date has a total exactly if it's in the period, and some reading has a moment on it.
  claim every day: DayNumber {
    result.any(total => total.day == day)
      == (not period.leaves_out(day) and readings.any(reading => touches(reading, itinerary, day)))
  }

  settled = ledger.settle(readings, policy, itinerary, View { period })
  spec accounts = settled.accounts
  proof ledger_covers_readings(accounts, readings, itinerary)
  prove every day: DayNumber {
    all_steps_on(accounts, day) == readings.sum(reading => recorded_on(reading, itinerary, day))
  } by {
    ledger_has_what_was_recorded(accounts, readings, itinerary, day)
  }

  add_up_ledger(settled)
}

fn add_up_ledger(settled: Books) -> List<DayTotal> {
  spec accounts = settled.accounts
  spec period = settled.view.period
  claim are_in_order(result)
  claim every total in result { total.adds_up(accounts) }
  claim every day: DayNumber {
    result.any(total => total.day == day) == (not period.leaves_out(day) and has_day(accounts, day))
  }

  claim if period == Period {} {
    result.sum(total => total.kept + total.overlap + total.duplicate + total.too_fast)
      == accounts.sum(account => account.parts.sum(part => part.steps))
  }

  totals = settled.tally.in_order()
  proof all_steps_are_flat(accounts)
  prove every day: DayNumber {
    totals.any(total => total.day == day) == (not period.leaves_out(day) and has_day(accounts, day))
  } by {
    days_are_flat(accounts, period, day)
  }

  prove every total in totals { total.adds_up(accounts) } by {
    // Each column has its own fate's steps.
    steps_on_is_flat(accounts, period, total.day, :whole)
    steps_on_is_flat(accounts, period, total.day, :prorated)
    steps_on_is_flat(accounts, period, total.day, :overlap)
    steps_on_is_flat(accounts, period, total.day, :duplicate)
    steps_on_is_flat(accounts, period, total.day, :too_fast)
  }

  totals
}

// The steps of a reading that fall on a date, found one microsecond at a time.
pub spec fn recorded_on(reading: Reading, itinerary: Itinerary, day: Int) -> Int {
  recorded_before(reading.span.end, reading, itinerary, day)
}

spec fn recorded_before(end: Moment, reading: Reading, itinerary: Itinerary, day: Int) -> Int {
  decreases end.micros() - reading.span.start.micros()

  if end <= reading.span.start { return 0 }
  last = end - 1us
  steps =
    steps_until(end, reading.span, reading.steps) - steps_until(last, reading.span, reading.steps)
  recorded_before(last, reading, itinerary, day)
    + if itinerary.day_at(last) == day { steps } else { 0 }
}

pub spec fn touches(reading: Reading, itinerary: Itinerary, day: Int) -> Bool {
  opaque
  any moment: Moment { reading.span.has(moment) and itinerary.day_at(moment) == day }
}

spec fn has_day(accounts: [Account], day: Int) -> Bool {
  any account in accounts { account.parts.any(part => part.day == day) }
}
