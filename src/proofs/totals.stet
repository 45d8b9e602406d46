// Lemmas for the claims in totals.stet.
part of totals

proof fn parts_touch_its_days(account: Account, itinerary: Itinerary, day: Int) {
  require account.is_balanced(), account.is_cut_exactly(), account.follows(itinerary)

  claim account.parts.any(part => part.day == day) == touches(account.reading, itinerary, day)

  prove every part in account.parts {
    account.reading.span.has(part.span.start) and itinerary.day_at(part.span.start) == part.day
  }

  prove every moment: Moment {
    if account.reading.span.has(moment) {
      any part in account.parts { part.span.has(moment) }
    }
  } by {
    some_part_has(account, account.parts.size, moment)
  }
}

proof fn steps_on_is_flat(accounts: [Account], period: Period, day: Int, fate: Fate) {
  require not period.leaves_out(day)

  spec parts = accounts.flat_map(account => parts_in(period, account.parts))
  claim steps_on(accounts, day, fate) == steps_of(parts.filter(part => part.day == day), fate)
}

proof fn days_are_flat(accounts: [Account], period: Period, day: Int) {
  decreases accounts.size

  spec parts = accounts.flat_map(account => parts_in(period, account.parts))
  claim parts.any(part => part.day == day)
    == (not period.leaves_out(day) and has_day(accounts, day))

  if accounts.size > 0 { days_are_flat(accounts[..accounts.size - 1], period, day) }
}

proof fn all_steps_are_flat(accounts: [Account]) {
  claim accounts.sum(account => account.parts.sum(part => part.steps))
    == accounts.flat_map(account => parts_in(Period {}, account.parts)).sum(part => part.steps)
}

proof fn ledger_covers_readings(accounts: [Account], readings: [Reading], itinerary: Itinerary) {
  require is_permutation(accounts.map(account => account.reading), readings)
  require every account in accounts {
    account.is_balanced() and account.is_cut_exactly() and account.follows(itinerary)
  }

  claim accounts.sum(account => account.parts.sum(part => part.steps))
    == readings.sum(reading => reading.steps)
  claim every day: DayNumber {
    has_day(accounts, day) == readings.any(reading => touches(reading, itinerary, day))
  } by {
    prove every account in accounts {
      account.parts.any(part => part.day == day) == touches(account.reading, itinerary, day)
    } by {
      parts_touch_its_days(account, itinerary, day)
    }
  }

  permutation_sum(accounts.map(account => account.reading), readings, reading => reading.steps)
}

pub proof fn untouched_day_is_empty(
  accounts: [Account],
  readings: [Reading],
  itinerary: Itinerary,
  day: DayNumber,
) {
  require is_permutation(accounts.map(account => account.reading), readings)
  require every account in accounts {
    account.is_balanced() and account.is_cut_exactly() and account.follows(itinerary)
  }

  claim readings.any(reading => touches(reading, itinerary, day))
    or DayTotal { day }.adds_up(accounts)

  ledger_covers_readings(accounts, readings, itinerary)
  if not has_day(accounts, day) {
    prove every account in accounts { account.parts.filter(part => part.day == day).size == 0 }
  }
}

spec fn all_steps_on(accounts: [Account], day: Int) -> Int {
  steps_on(accounts, day, :whole)
    + steps_on(accounts, day, :prorated)
    + steps_on(accounts, day, :overlap)
    + steps_on(accounts, day, :duplicate)
    + steps_on(accounts, day, :too_fast)
}

spec fn shares_on(parts: [Part], day: Int) -> Int {
  parts.filter(part => part.day == day).sum(part => part.steps)
}

proof fn ledger_has_what_was_recorded(
  accounts: [Account],
  readings: [Reading],
  itinerary: Itinerary,
  day: Int,
) {
  require is_permutation(accounts.map(account => account.reading), readings)
  require every account in accounts {
    account.is_balanced() and account.is_cut_exactly() and account.follows(itinerary)
  }

  claim all_steps_on(accounts, day) == readings.sum(reading => recorded_on(reading, itinerary, day))

  fates_add_up(accounts, day)
  prove every account in accounts {
    shares_on(account.parts, day) == recorded_on(account.reading, itinerary, day)
  } by {
    parts_have_what_was_recorded(account, account.parts.size, itinerary, day)
  }

  permutation_sum(
    accounts.map(account => account.reading),
    readings,
    reading => recorded_on(reading, itinerary, day),
  )
}

proof fn fates_add_up(accounts: [Account], day: Int) {
  claim all_steps_on(accounts, day) == accounts.sum(account => shares_on(account.parts, day))

  prove every account in accounts {
    parts = account.parts.filter(part => part.day == day)
    steps_of(parts, :whole)
        + steps_of(parts, :prorated)
        + steps_of(parts, :overlap)
        + steps_of(parts, :duplicate)
        + steps_of(parts, :too_fast)
      == shares_on(account.parts, day)
  }
}

proof fn parts_have_what_was_recorded(
  account: Account,
  count: Int,
  itinerary: Itinerary,
  day: Int,
) {
  require account.is_balanced(), account.is_cut_exactly(), account.follows(itinerary)
  require 0 <= count <= account.parts.size

  claim shares_on(account.parts[..count], day) == recorded_before(
    start_of(account.parts, account.reading, count),
    account.reading,
    itinerary,
    day,
  )

  if count > 0 {
    part = account.parts[count - 1]
    parts_have_what_was_recorded(account, count - 1, itinerary, day)
    one_date_adds_its_share(account.reading, part, part.span.end, itinerary, day)
  }
}

proof fn one_date_adds_its_share(
  reading: Reading,
  part: Part,
  end: Moment,
  itinerary: Itinerary,
  day: Int,
) {
  require reading.span.start <= part.span.start <= end <= part.span.end
  require every moment: Moment {
    if part.span.has(moment) { part.day == itinerary.day_at(moment) }
  }

  decreases end.micros() - part.span.start.micros()

  claim recorded_before(end, reading, itinerary, day)
      - recorded_before(part.span.start, reading, itinerary, day)
    == if part.day == day {
      steps_until(end, reading.span, reading.steps)
        - steps_until(part.span.start, reading.span, reading.steps)
    } else {
      0
    }

  if end > part.span.start {
    one_date_adds_its_share(reading, part, end - 1us, itinerary, day)
  }
}
