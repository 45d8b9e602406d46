// Adds up a walker's ledger, day by day.
part proofs/totals

import time { DayNumber }
import ./books { Books }
import ./itinerary { Itinerary }
import ./ledger { Account, Fate, Part }
import ./policy { Policy }
import ./readings { Reading, steps_until }

pub data DayTotal {
  day: DayNumber,
  kept: Int = 0,
  prorated: Int = 0,  // These are among the kept steps.
  overlap: Int = 0,
  duplicate: Int = 0,
  too_fast: Int = 0,
}

pub fn DayTotal.recorded(self) -> Int { @kept + @overlap + @duplicate + @too_fast }

pub fn by_day(readings: [Reading], policy: Policy, itinerary: Itinerary) -> List<DayTotal> {
  // No step is lost or made up.
  claim result.sum(total => total.kept + total.overlap + total.duplicate + total.too_fast)
    == readings.sum(reading => reading.steps)

  // No date has two totals, and each column is what the ledger has on that date.
  claim are_in_order(result)
  claim every total in result {
    total.adds_up(ledger.settle(readings, policy, itinerary).accounts)
  }

  // Each date accounts for just the steps that fell on it, whatever the policy and the ledger.
  claim every total in result {
    total.recorded() == readings.sum(reading => recorded_on(reading, itinerary, total.day))
  }

  // A date has a total exactly if some reading has a moment on it.
  claim every day: DayNumber {
    result.any(total => total.day == day)
      == readings.any(reading => touches(reading, itinerary, day))
  }

  settled = ledger.settle(readings, policy, itinerary)
  spec accounts = settled.accounts
  proof ledger_covers_readings(accounts, readings, itinerary)
  prove every day: DayNumber {
    all_steps_on(accounts, day) == readings.sum(reading => recorded_on(reading, itinerary, day))
  } by {
    ledger_has_what_was_recorded(accounts, readings, itinerary, day)
  }

  add_up_ledger(settled)
}

fn add_up_ledger(settled: Books) -> List<DayTotal> {
  spec accounts = settled.accounts
  claim are_in_order(result)
  claim every total in result { total.adds_up(accounts) }
  claim every day: DayNumber {
    result.any(total => total.day == day) == has_day(accounts, day)
  }

  claim result.sum(total => total.kept + total.overlap + total.duplicate + total.too_fast)
    == accounts.sum(account => account.parts.sum(part => part.steps))

  totals = settled.tally.in_order()
  proof all_steps_are_flat(settled.accounts)
  prove every total in totals { total.adds_up(accounts) } by {
    // Each column has its own fate's steps.
    steps_on_is_flat(accounts, total.day, :whole)
    steps_on_is_flat(accounts, total.day, :prorated)
    steps_on_is_flat(accounts, total.day, :overlap)
    steps_on_is_flat(accounts, total.day, :duplicate)
    steps_on_is_flat(accounts, total.day, :too_fast)
  }

  totals
}

// The totals of the parts so far.
pub type Tally { pub readonly parts: ProofOnly<List<Part>>, days: Map<DayNumber, DayTotal> }
  claim every day, total in @days {
    total.day == day and total.is_sum_of(@parts.filter(part => part.day == day))
  }
  claim every day: DayNumber { @days.has(day) == @parts.any(part => part.day == day) }
  claim @days.values().sum(total => total.kept + total.overlap + total.duplicate + total.too_fast)
    == @parts.sum(part => part.steps)

pub fn Tally.new() -> Tally {
  claim result.parts == []

  Tally { parts: proof_only([]), days: Map() }
}

pub fn Tally.add(edit self, parts: [Part]) {
  claim @parts == old @parts + parts

  for part in parts { @add_one(part) }
}

fn Tally.add_one(edit self, part: Part) {
  claim @parts == old @parts + [part]

  prove @days.has(part.day) or @parts.filter(other => other.day == part.day).size == 0
  @parts = proof_only(@parts + [part])
  edit total = @days.get_or_insert(part.day, DayTotal { day: part.day })
  total.kept += part.kept()
  total.overlap += part.dropped
  match part.fate {
    :whole => {}
    :prorated => total.prorated += part.kept()
    :overlap => total.overlap += part.steps
    :duplicate => total.duplicate += part.steps
    :too_fast => total.too_fast += part.steps
  }
}

fn Tally.in_order(self) -> List<DayTotal> {
  claim are_in_order(result)
  claim every total in result {
    total.is_sum_of(@parts.filter(part => part.day == total.day))
  }

  claim every day: DayNumber {
    result.any(total => total.day == day) == @parts.any(part => part.day == day)
  }

  claim result.sum(total => total.kept + total.overlap + total.duplicate + total.too_fast)
    == @parts.sum(part => part.steps)

  @days.values().sorted_by(total => total.day)
}

pub spec fn are_in_order(totals: [DayTotal]) -> Bool {
  every later in 0..totals.size {
    every earlier in 0..later { totals[earlier].day < totals[later].day }
  }
}

pub spec fn DayTotal.adds_up(self, accounts: [Account]) -> Bool {
  @kept == steps_on(accounts, @day, :whole) + steps_on(accounts, @day, :prorated)
    and @prorated == steps_on(accounts, @day, :prorated)
    and @overlap == steps_on(accounts, @day, :overlap)
    and @duplicate == steps_on(accounts, @day, :duplicate)
    and @too_fast == steps_on(accounts, @day, :too_fast)
}

pub spec fn steps_on(accounts: [Account], day: Int, fate: Fate) -> Int {
  accounts.sum(account => steps_of(account.parts.filter(part => part.day == day), fate))
}

spec fn DayTotal.is_sum_of(self, parts: [Part]) -> Bool {
  @kept == steps_of(parts, :whole) + steps_of(parts, :prorated)
    and @prorated == steps_of(parts, :prorated)
    and @overlap == steps_of(parts, :overlap)
    and @duplicate == steps_of(parts, :duplicate)
    and @too_fast == steps_of(parts, :too_fast)
}

// The steps that a part drops are overlap, and the rest have the part's own fate.
pub spec fn steps_of(parts: [Part], fate: Fate) -> Int {
  parts.sum(part => {
    (if part.fate == fate { part.steps - part.dropped } else { 0 })
      + (if fate == :overlap { part.dropped } else { 0 })
  })
}

// The steps of a reading that fall on a date, found one microsecond at a time.
pub spec fn recorded_on(reading: Reading, itinerary: Itinerary, day: Int) -> Int {
  recorded_before(reading.span.end, reading, itinerary, day)
}

spec fn recorded_before(end: Moment, reading: Reading, itinerary: Itinerary, day: Int) -> Int {
  decreases end.micros() - reading.span.start.micros()

  if end <= reading.span.start { return 0 }
  last = end - 1us
  steps =
    steps_until(end, reading.span, reading.steps) - steps_until(last, reading.span, reading.steps)
  recorded_before(last, reading, itinerary, day)
    + if itinerary.day_at(last) == day { steps } else { 0 }
}

pub spec fn touches(reading: Reading, itinerary: Itinerary, day: Int) -> Bool {
  opaque
  any moment: Moment { reading.span.has(moment) and itinerary.day_at(moment) == day }
}

spec fn has_day(accounts: [Account], day: Int) -> Bool {
  any account in accounts { account.parts.any(part => part.day == day) }
}
