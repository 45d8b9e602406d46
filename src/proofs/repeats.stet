// Proves that no repeated upload, summary or order of the readings can change a walker's steps.
import time { DayNumber }
import ../accounts { Account, Fate }
import ../itinerary { Itinerary }
import ../ledger { settle }
import ../policy { Policy }
import ../readings { Reading }
import ../summaries { adds_nothing, is_repeat, is_summary, sums_up_some }
import ../tally { DayTotal, are_in_order, steps_of, steps_on }
import ../totals { by_day, touches }
import ./agreement { is_settled, ledgers_agree, same_ones_stay, stays }

// The two may differ in their order, and in copies that have the same steps or fewer, as far as
// `is_repeat` allows.
pub proof fn repeats_change_no_steps(
  a: [Reading],
  b: [Reading],
  policy: Policy,
  itinerary: Itinerary,
) {
  require are_copies(a, b, policy), are_copies(b, a, policy)
  require by_day(a, policy, itinerary) returns _, by_day(b, policy, itinerary) returns _

  claim without_duplicates(by_day(a, policy, itinerary))
    == without_duplicates(by_day(b, policy, itinerary))

  same_steps_each_day(a, b, policy, itinerary)

  // A repeat has its original's time, so the same dates have totals.
  touches_no_new_day(a, b, policy, itinerary)
  touches_no_new_day(b, a, policy, itinerary)
  (ledger_a, ledger_b) =
    (settle(a, policy, itinerary).accounts, settle(b, policy, itinerary).accounts)
  day_totals_agree(by_day(a, policy, itinerary), ledger_a, by_day(b, policy, itinerary), ledger_b)
}

// `more` has all the readings in any order, and summaries of them. Those may reach further dates.
pub proof fn summaries_change_no_steps(
  readings: [Reading],
  more: [Reading],
  policy: Policy,
  itinerary: Itinerary,
) {
  require every reading in readings { more.has(reading) }
  require every extra in more { readings.has(extra) or sums_up_some(readings, extra, policy) }
  require by_day(readings, policy, itinerary) returns _, by_day(more, policy, itinerary) returns _

  spec before = by_day(readings, policy, itinerary)
  spec after = by_day(more, policy, itinerary)
  claim every total in before { after.any(other => other.day == total.day) }
  claim every total in after { has_same_steps(before, total) }

  prove every extra in more { readings.has(extra) or is_summary(readings, extra, policy) } by {
    summaries.every_summary_is_found(readings, extra, policy)
  }

  same_steps_each_day(readings, more, policy, itinerary)
  touches_no_new_day(readings, more, policy, itinerary)
  (ledger_before, ledger_after) =
    (settle(readings, policy, itinerary).accounts, settle(more, policy, itinerary).accounts)
  prove every total in after { has_same_steps(before, total) } by {
    totals.untouched_day_is_empty(ledger_before, readings, itinerary, total.day)
    total_agrees(before, ledger_before, total, ledger_after)
  }
}

// Apart from duplicates, it equals the total that `days` has for its date, or else it's empty.
spec fn has_same_steps(days: [DayTotal], total: DayTotal) -> Bool {
  opaque
  expected = days.first_where(other => other.day == total.day) else DayTotal { day: total.day }
  total == DayTotal { ..expected, duplicate: total.duplicate }
}

proof fn total_agrees(days: [DayTotal], ledger_a: [Account], total: DayTotal, ledger_b: [Account]) {
  require every other in days { other.adds_up(ledger_a) }
  require days.any(other => other.day == total.day) or DayTotal { day: total.day }.adds_up(ledger_a)
  require total.adds_up(ledger_b), agree_on(ledger_a, ledger_b, total.day)

  claim has_same_steps(days, total)
}

spec fn are_copies(readings: [Reading], others: [Reading], policy: Policy) -> Bool {
  every reading in readings {
    any other in others { is_repeat(reading, other, readings + others, policy) }
  }
}

// The ledgers are the same apart from duplicates, so each date has the same steps in both.
proof fn same_steps_each_day(a: [Reading], b: [Reading], policy: Policy, itinerary: Itinerary) {
  require adds_nothing(a, b, policy), adds_nothing(b, a, policy)
  require settle(a, policy, itinerary) returns _, settle(b, policy, itinerary) returns _

  spec ledger_a = settle(a, policy, itinerary).accounts
  spec ledger_b = settle(b, policy, itinerary).accounts
  claim every day: DayNumber { agree_on(ledger_a, ledger_b, day) } by {
    days_agree(ledger_a, ledger_b, day)
  }

  // Whatever stays in either ledger stays in the other.
  same_ones_stay(ledger_a, a, ledger_b, b, policy)
  same_ones_stay(ledger_b, b, ledger_a, a, policy)
  ledgers_agree(ledger_a, ledger_b, max(ledger_a.size, ledger_b.size), policy, itinerary)
}

pub spec fn without_duplicates(days: [DayTotal]) -> [DayTotal] {
  days.map(total => DayTotal { ..total, duplicate: 0 })
}

pub spec fn agree_on(a: [Account], b: [Account], day: Int) -> Bool {
  steps_on(a, day, :whole) == steps_on(b, day, :whole)
    and steps_on(a, day, :prorated) == steps_on(b, day, :prorated)
    and steps_on(a, day, :overlap) == steps_on(b, day, :overlap)
    and steps_on(a, day, :too_fast) == steps_on(b, day, :too_fast)
}

proof fn touches_no_new_day(a: [Reading], b: [Reading], policy: Policy, itinerary: Itinerary) {
  require are_copies(a, b, policy)

  claim every day: DayNumber {
    if a.any(reading => touches(reading, itinerary, day)) {
      b.any(reading => touches(reading, itinerary, day))
    }
  }
}

pub proof fn days_agree(a: [Account], b: [Account], day: Int) {
  require every account in a { account.is_labeled() }
  require every account in b { account.is_labeled() }
  require every index in 0..max(a.size, b.size) {
    stays(a, index) == stays(b, index) and (not stays(a, index) or a[index] == b[index])
  }

  claim agree_on(a, b, day)

  sums_agree(a, b, max(a.size, b.size), day, :whole)
  sums_agree(a, b, max(a.size, b.size), day, :prorated)
  sums_agree(a, b, max(a.size, b.size), day, :overlap)
  sums_agree(a, b, max(a.size, b.size), day, :too_fast)
}

proof fn sums_agree(a: [Account], b: [Account], count: Int, day: Int, fate: Fate) {
  require every account in a { account.is_labeled() }
  require every account in b { account.is_labeled() }
  require count >= 0, fate != :duplicate
  require every index in 0..count {
    stays(a, index) == stays(b, index) and (not stays(a, index) or a[index] == b[index])
  }

  claim steps_on(a[..min(count, a.size)], day, fate) == steps_on(b[..min(count, b.size)], day, fate)

  if count == 0 { return }
  sums_agree(a, b, count - 1, day, fate)

  // On this line, both ledgers add the same account's steps, or neither adds any.
  only_what_stays_adds(a, count - 1, day, fate)
  only_what_stays_adds(b, count - 1, day, fate)
}

proof fn only_what_stays_adds(accounts: [Account], index: Int, day: Int, fate: Fate) {
  require every account in accounts { account.is_labeled() }
  require index >= 0, fate != :duplicate

  claim steps_on(accounts[..min(index + 1, accounts.size)], day, fate)
    == steps_on(accounts[..min(index, accounts.size)], day, fate)
      + if stays(accounts, index) {
        steps_of(accounts[index].parts.filter(part => part.day == day), fate)
      } else {
        0
      }
}

pub proof fn day_totals_agree(
  a: [DayTotal],
  ledger_a: [Account],
  b: [DayTotal],
  ledger_b: [Account],
) {
  require are_in_order(a), every total in a { total.adds_up(ledger_a) }
  require are_in_order(b), every total in b { total.adds_up(ledger_b) }
  require every day: DayNumber {
    a.any(total => total.day == day) == b.any(total => total.day == day)
  }

  require every day: DayNumber { agree_on(ledger_a, ledger_b, day) }

  claim without_duplicates(a) == without_duplicates(b)
}
