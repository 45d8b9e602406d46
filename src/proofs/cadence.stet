// Proves that a limit changes nothing for a walker whose readings are all within it.
import time { DayNumber }
import ../accounts { Account }
import ../duplicates { competitors_of }
import ../itinerary { Itinerary }
import ../ledger { settle, marks_of }
import ../policy { Policy }
import ../readings { Reading }
import ../summaries { is_summary }
import ../tally { DayTotal }
import ../totals { by_day }
import ./agreement { is_marked, is_settled, ledgers_agree, same_ones_stay }
import ./repeats { agree_on, days_agree, day_totals_agree, without_duplicates }

pub proof fn limit_changes_no_number(
  readings: [Reading],
  limited: Policy,
  unlimited: Policy,
  itinerary: Itinerary,
) {
  require unlimited == Policy { ..limited, max_cadence: none }
  require every reading in readings { not limited.is_too_fast(reading) }
  require by_day(readings, limited, itinerary) returns _
  require by_day(readings, unlimited, itinerary) returns _

  claim by_day(readings, limited, itinerary) == by_day(readings, unlimited, itinerary)

  // The ledger with the limit meets all the claims of one without it, and those leave no choice.
  (a, b) =
    (settle(readings, limited, itinerary).accounts, settle(readings, unlimited, itinerary).accounts)
  is_right_without_limit(a, readings, limited, unlimited, itinerary)

  // Whatever stays in either ledger stays in the other.
  same_ones_stay(a, readings, b, readings, unlimited)
  same_ones_stay(b, readings, a, readings, unlimited)
  ledgers_agree(a, b, max(a.size, b.size), unlimited, itinerary)
  prove every day: DayNumber { agree_on(a, b, day) } by { days_agree(a, b, day) }

  (days_a, days_b) = (by_day(readings, limited, itinerary), by_day(readings, unlimited, itinerary))
  day_totals_agree(days_a, a, days_b, b)
  duplicates_are_the_rest(days_a, days_b)
}

proof fn is_right_without_limit(
  accounts: [Account],
  readings: [Reading],
  limited: Policy,
  unlimited: Policy,
  itinerary: Itinerary,
) {
  require unlimited == Policy { ..limited, max_cadence: none }
  require every reading in readings { not limited.is_too_fast(reading) }
  require is_marked(accounts, readings, limited), is_settled(accounts, limited, itinerary)

  claim is_marked(accounts, readings, unlimited) and is_settled(accounts, unlimited, itinerary)

  marks = marks_of(accounts)
  prove every marked in marks {
    not limited.is_too_fast(marked.reading) and not unlimited.is_too_fast(marked.reading)
  }

  prove every reading in readings {
    is_summary(readings, reading, limited) == is_summary(readings, reading, unlimited)
  } by {
    summaries.shorter_ones_decide(readings, limited, readings, unlimited, reading)
  }

  prove competitors_of(marks, limited) == competitors_of(marks, unlimited)
}

pub proof fn duplicates_are_the_rest(a: [DayTotal], b: [DayTotal]) {
  require without_duplicates(a) == without_duplicates(b)
  require every x in a {
    every y in b {
      if x.day == y.day { x.recorded() == y.recorded() }
    }
  }

  claim a == b
}
