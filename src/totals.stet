// Adds up a walker's ledger, day by day.
import time { DayNumber }
import ./itinerary { Itinerary }
import ./ledger { Account, Part }
import ./readings { Reading }
import ./trust { Trust }

pub data DayTotal {
  day: DayNumber,
  kept: Int = 0,
  prorated: Int = 0,  // These are among the kept steps.
  overlap: Int = 0,
  duplicate: Int = 0,
}

pub fn by_day(readings: [Reading], trust: Trust, itinerary: Itinerary) -> List<DayTotal> {
  // No step is lost or made up.
  claim result.sum(total => total.kept + total.overlap + total.duplicate)
    == readings.sum(reading => reading.steps)

  accounts = ledger.settle(readings, trust, itinerary)
  parts = accounts.flat_map(account => account.parts)
  proof permutation_sum(
    accounts.map(account => account.reading),
    readings,
    reading => reading.steps,
  )
  add_up_days(parts)
}

fn add_up_days(parts: [Part]) -> List<DayTotal> {
  // No day has two totals.
  claim every later in 0..result.size {
    every earlier in 0..later { result[earlier].day < result[later].day }
  }

  claim every total in result {
    total.kept == kept_steps(parts.filter(part => part.day == total.day))
  }

  claim result.sum(total => total.kept + total.overlap + total.duplicate)
    == parts.sum(part => part.steps)

  days = parts.group_by(part => part.day)
  totals = days.entry_list().map(entry => add_up(entry.key, entry.value))
  proof sum_by_groups(parts, part => part.day, days, part => part.steps)
  prove totals.sum(total => total.kept + total.overlap + total.duplicate)
    == days.entry_list().sum(entry => entry.value.sum(part => part.steps))
  totals.sorted_by(total => total.day)
}

fn add_up(day: DayNumber, parts: [Part]) -> DayTotal {
  claim result.day == day and result.kept == kept_steps(parts)
  claim result.kept + result.overlap + result.duplicate == parts.sum(part => part.steps)

  var total = DayTotal { day }
  for part in parts {
    total.kept += part.kept()
    total.overlap += part.dropped
    match part.fate {
      :whole => {}
      :prorated => total.prorated += part.kept()
      :overlap => total.overlap += part.steps
      :duplicate => total.duplicate += part.steps
    }
  }

  total
}

spec fn kept_steps(parts: [Part]) -> Int {
  parts.filter(part => part.fate.is_kept).sum(part => part.steps - part.dropped)
}
