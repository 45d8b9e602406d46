// Proves that neither repeated uploads nor the order of the readings can change a walker's steps.
import time { DayNumber }
import ../itinerary { Itinerary }
import ../ledger { Account, Fate, settle }
import ../readings { Reading }
import ../totals { DayTotal, are_in_order, by_day, steps_of, steps_on, touches }
import ../trust { Trust }
import ./agreement { adds_nothing, is_settled, ledgers_agree, readings_of, stays }

// The two may differ in their order, in exact copies, and in readings that others include.
pub proof fn repeats_change_no_steps(
  a: [Reading],
  b: [Reading],
  trust: Trust,
  itinerary: Itinerary,
) {
  require adds_nothing(a, b), adds_nothing(b, a)
  require by_day(a, trust, itinerary) returns _, by_day(b, trust, itinerary) returns _

  claim without_duplicates(by_day(a, trust, itinerary))
    == without_duplicates(by_day(b, trust, itinerary))

  (ledger_a, ledger_b) = (settle(a, trust, itinerary), settle(b, trust, itinerary))

  // The ledgers are the same apart from duplicates, so each date has the same steps in both.
  ledger_adds_nothing(ledger_a, a, ledger_b, b)
  ledger_adds_nothing(ledger_b, b, ledger_a, a)
  ledgers_agree(ledger_a, ledger_b, max(ledger_a.size, ledger_b.size), trust, itinerary)
  prove every day: DayNumber { agree_on(ledger_a, ledger_b, day) } by {
    days_agree(ledger_a, ledger_b, day)
  }

  // A repeat is within its original's time, so the same dates have totals.
  touches_no_new_day(a, b, itinerary)
  touches_no_new_day(b, a, itinerary)
  totals_agree(by_day(a, trust, itinerary), ledger_a, by_day(b, trust, itinerary), ledger_b)
}

spec fn without_duplicates(days: [DayTotal]) -> [DayTotal] {
  days.map(total => DayTotal { ..total, duplicate: 0 })
}

spec fn agree_on(a: [Account], b: [Account], day: Int) -> Bool {
  steps_on(a, day, :whole) == steps_on(b, day, :whole)
    and steps_on(a, day, :prorated) == steps_on(b, day, :prorated)
    and steps_on(a, day, :overlap) == steps_on(b, day, :overlap)
}

proof fn ledger_adds_nothing(ledger_a: [Account], a: [Reading], ledger_b: [Account], b: [Reading]) {
  require is_permutation(readings_of(ledger_a), a), is_permutation(readings_of(ledger_b), b)
  require adds_nothing(a, b)

  claim adds_nothing(readings_of(ledger_a), readings_of(ledger_b))
}

proof fn touches_no_new_day(a: [Reading], b: [Reading], itinerary: Itinerary) {
  require adds_nothing(a, b)

  claim every day: DayNumber {
    if a.any(reading => touches(reading, itinerary, day)) {
      b.any(reading => touches(reading, itinerary, day))
    }
  }
}

proof fn days_agree(a: [Account], b: [Account], day: Int) {
  require every account in a { account.is_labeled() }
  require every account in b { account.is_labeled() }
  require every index in 0..max(a.size, b.size) {
    stays(a, index) == stays(b, index) and (not stays(a, index) or a[index] == b[index])
  }

  claim agree_on(a, b, day)

  sums_agree(a, b, max(a.size, b.size), day, :whole)
  sums_agree(a, b, max(a.size, b.size), day, :prorated)
  sums_agree(a, b, max(a.size, b.size), day, :overlap)
}

proof fn sums_agree(a: [Account], b: [Account], count: Int, day: Int, fate: Fate) {
  require every account in a { account.is_labeled() }
  require every account in b { account.is_labeled() }
  require count >= 0, fate != :duplicate
  require every index in 0..count {
    stays(a, index) == stays(b, index) and (not stays(a, index) or a[index] == b[index])
  }

  claim steps_on(a[..min(count, a.size)], day, fate) == steps_on(b[..min(count, b.size)], day, fate)

  if count == 0 { return }
  sums_agree(a, b, count - 1, day, fate)

  // On this line, both ledgers add the same account's steps, or neither adds any.
  only_what_stays_adds(a, count - 1, day, fate)
  only_what_stays_adds(b, count - 1, day, fate)
}

proof fn only_what_stays_adds(accounts: [Account], index: Int, day: Int, fate: Fate) {
  require every account in accounts { account.is_labeled() }
  require index >= 0, fate != :duplicate

  claim steps_on(accounts[..min(index + 1, accounts.size)], day, fate)
    == steps_on(accounts[..min(index, accounts.size)], day, fate)
      + if stays(accounts, index) {
        steps_of(accounts[index].parts.filter(part => part.day == day), fate)
      } else {
        0
      }
}

proof fn totals_agree(a: [DayTotal], ledger_a: [Account], b: [DayTotal], ledger_b: [Account]) {
  require are_in_order(a), every total in a { total.adds_up(ledger_a) }
  require are_in_order(b), every total in b { total.adds_up(ledger_b) }
  require every day: DayNumber {
    a.any(total => total.day == day) == b.any(total => total.day == day)
  }

  require every day: DayNumber { agree_on(ledger_a, ledger_b, day) }

  claim without_duplicates(a) == without_duplicates(b)

  (days_a, days_b) = (a.map(total => total.day), b.map(total => total.day))
  same_members_sorted(days_a, days_b, (first, second) => first < second)
}
