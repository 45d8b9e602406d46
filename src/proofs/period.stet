// Proves that giving dates changes none of the totals that are on them.
import time { DayNumber }
import ../books { View }
import ../itinerary { Itinerary }
import ../ledger { settle }
import ../period { Period }
import ../policy { Policy }
import ../readings { Reading }
import ../totals { by_day }
import ./agreement { ledgers_agree, same_ones_stay }
import ./cadence { duplicates_are_the_rest }
import ./repeats { agree_on, day_totals_agree, days_agree }

pub proof fn dates_only_leave_totals_out(
  readings: [Reading],
  policy: Policy,
  itinerary: Itinerary,
  period: Period,
) {
  require by_day(readings, policy, itinerary, period) returns _
  require by_day(readings, policy, itinerary) returns _

  spec limited = by_day(readings, policy, itinerary, period)
  spec rest = by_day(readings, policy, itinerary).filter(total => not period.leaves_out(total.day))
  claim limited == rest

  // The two ledgers meet the same claims, and those leave no choice.
  a = settle(readings, policy, itinerary, View { period }).accounts
  b = settle(readings, policy, itinerary).accounts

  // Whatever stays in either ledger stays in the other.
  same_ones_stay(a, readings, b, readings, policy)
  same_ones_stay(b, readings, a, readings, policy)
  ledgers_agree(a, b, max(a.size, b.size), policy, itinerary)
  prove every day: DayNumber { agree_on(a, b, day) } by { days_agree(a, b, day) }

  day_totals_agree(limited, a, rest, b)
  duplicates_are_the_rest(limited, rest)
}
