// Proves that `settle` has no choice: its claims fix every part of every reading that stays.
import ../accounts { Account }
import ../duplicates { competitors_of, duplicates_are_right, is_included, originals_are_distinct }
import ../gaps { counted_during, is_limited }
import ../itinerary { Itinerary }
import ../ledger { spans_of, top_ones_keep, marks_of }
import ../policy { Policy }
import ../ranking { is_best_first }
import ../readings { Reading }
import ../rivals
import ../summaries { adds_nothing, is_repeat, is_summary }

pub spec fn stays(accounts: [Account], index: Int) -> Bool {
  0 <= index < accounts.size and not accounts[index].is_duplicate()
}

pub spec fn readings_of(accounts: [Account]) -> [Reading] {
  accounts.map(account => account.reading)
}

spec fn is_ranked(accounts: [Account], policy: Policy) -> Bool {
  originals_are_distinct(marks_of(accounts), policy) and is_best_first(marks_of(accounts), policy)
}

spec fn competitors_in(accounts: [Account], policy: Policy) -> [Reading] {
  competitors_of(marks_of(accounts), policy)
}

// Every reading that stays in `a` also stays in `b`.
pub spec fn stay_in(a: [Account], b: [Account]) -> Bool {
  every index in 0..a.size {
    if stays(a, index) {
      any at in 0..b.size { stays(b, at) and b[at].reading == a[index].reading }
    }
  }
}

pub spec fn is_marked(accounts: [Account], readings: [Reading], policy: Policy) -> Bool {
  is_permutation(readings_of(accounts), readings)
    and duplicates_are_right(marks_of(accounts), readings, policy)
    and originals_are_distinct(marks_of(accounts), policy)
}

spec fn is_cut(account: Account, itinerary: Itinerary) -> Bool {
  account.is_balanced()
    and account.is_cut_exactly()
    and account.follows(itinerary)
    and account.is_labeled()
}

pub spec fn is_settled(accounts: [Account], policy: Policy, itinerary: Itinerary) -> Bool {
  is_ranked(accounts, policy)
    and top_ones_keep(accounts, policy)
    and every index, account in accounts {
      is_cut(account, itinerary)
        and account.is_judged(policy)
        and is_limited(account, counted_during(accounts[..index], account.reading.span))
    }
}

// The first `count` lines of two ledgers for the same walks are the same, apart from duplicates.
pub proof fn ledgers_agree(
  a: [Account],
  b: [Account],
  count: Int,
  policy: Policy,
  itinerary: Itinerary,
) {
  require is_settled(a, policy, itinerary), is_settled(b, policy, itinerary)
  require stay_in(a, b), stay_in(b, a)
  require count >= 0

  claim every index in 0..count {
    stays(a, index) == stays(b, index) and (not stays(a, index) or a[index] == b[index])
  }

  if count == 0 { return }
  index = count - 1
  ledgers_agree(a, b, index, policy, itinerary)

  // If either ledger has another reading that stays, both have the same one.
  same_reading_is_next(a, b, index, policy)
  same_reading_is_next(b, a, index, policy)
  if stays(a, index) {
    those_before_stay(a, index, policy)
    same_moments_are_kept(a, b, index, policy)
    accounts_agree(
      a[index],
      b[index],
      counted_during(a[..index], a[index].reading.span),
      policy,
      itinerary,
    )
  }
}

proof fn those_before_stay(accounts: [Account], index: Int, policy: Policy) {
  require is_ranked(accounts, policy), stays(accounts, index)

  claim every earlier in 0..index {
    stays(accounts, earlier)
      and policy.prefers(
        accounts[earlier].reading,
        accounts[index].reading,
        competitors_in(accounts, policy),
      )
      and accounts[earlier].reading != accounts[index].reading
  }
}

// What a reading that's no summary repeats is no summary either, so it has an original.
proof fn original_is_found(
  accounts: [Account],
  own: [Reading],
  others: [Reading],
  reading: Reading,
  policy: Policy,
) {
  require is_marked(accounts, own, policy),
    adds_nothing(own, others, policy),
    adds_nothing(others, own, policy)
  require others.has(reading), not is_summary(others, reading, policy)

  claim any at in 0..accounts.size {
    stays(accounts, at) and is_included(reading, accounts[at].reading, policy)
  }

  summaries.summaries_agree(own, others, reading, policy)
  if own.first_where(other => is_repeat(reading, other, others + own, policy)) is some(other) {
    if is_summary(own, other, policy) {
      summaries.repeat_of_a_summary_is_one(own, reading, other, policy)
    }

    prove not is_summary(own, other, policy) and is_included(reading, other, policy)
    prove any at in 0..accounts.size {
      stays(accounts, at) and is_included(other, accounts[at].reading, policy)
    }
  }
}

// What includes a reading that stays is itself included in one that stays, which must be the first.
pub proof fn same_ones_stay(
  a: [Account],
  own: [Reading],
  b: [Account],
  others: [Reading],
  policy: Policy,
) {
  require is_marked(a, own, policy), is_marked(b, others, policy)
  require adds_nothing(own, others, policy), adds_nothing(others, own, policy)

  claim stay_in(a, b)

  prove every index in 0..a.size {
    if stays(a, index) {
      any at in 0..b.size { stays(b, at) and b[at].reading == a[index].reading }
    }
  } by {
    original_is_found(b, others, own, marks_of(a)[index].reading, policy)
    prove every at in 0..b.size {
      if stays(b, at) and is_included(a[index].reading, b[at].reading, policy) {
        b[at].reading == a[index].reading
      }
    } by {
      original_is_found(a, own, others, marks_of(b)[at].reading, policy)
    }
  }
}

// Each ledger has each reading that stays just once, so the same ones are outcounted.
proof fn same_ones_are_outcounted(a: [Account], b: [Account], policy: Policy) {
  require originals_are_distinct(marks_of(a), policy), originals_are_distinct(marks_of(b), policy)
  require stay_in(a, b), stay_in(b, a)

  claim every reading: Reading {
    rivals.is_outcounted(competitors_in(a, policy), reading)
      == rivals.is_outcounted(competitors_in(b, policy), reading)
  } by {
    rivals.order_is_ignored(competitors_in(a, policy), competitors_in(b, policy), reading)
  }

  prove every reading: Reading {
    competitors_in(a, policy).count_of(reading) == competitors_in(b, policy).count_of(reading)
  } by {
    stays_once(a, a.size, reading, policy)
    stays_once(b, b.size, reading, policy)
  }
}

proof fn stays_once(accounts: [Account], count: Int, reading: Reading, policy: Policy) {
  require originals_are_distinct(marks_of(accounts), policy), 0 <= count <= accounts.size

  spec does_stay = any at in 0..count { stays(accounts, at) and accounts[at].reading == reading }
  claim competitors_in(accounts[..count], policy).count_of(reading)
    == if does_stay and not policy.is_too_fast(reading) { 1 } else { 0 }

  if count == 0 { return }
  stays_once(accounts, count - 1, reading, policy)
  last = marks_of(accounts)[count - 1]
  prove marks_of(accounts[..count]) == marks_of(accounts[..count - 1]) + [last]
  prove competitors_in(accounts[..count], policy)
    == competitors_in(accounts[..count - 1], policy) + competitors_of([last], policy)
}

// Each ledger's next reading is somewhere in the other, and they can't each be preferred.
proof fn same_reading_is_next(a: [Account], b: [Account], index: Int, policy: Policy) {
  require is_ranked(a, policy), is_ranked(b, policy)
  require stay_in(a, b), stay_in(b, a)
  require every at in 0..index {
    stays(a, at) == stays(b, at) and (not stays(a, at) or a[at] == b[at])
  }

  claim if stays(a, index) { stays(b, index) and a[index].reading == b[index].reading }

  if not stays(a, index) { return }
  those_before_stay(a, index, policy)
  same_ones_are_outcounted(a, b, policy)
  prove every at in 0..b.size {
    if stays(b, at) and b[at].reading == a[index].reading { at == index }
  } by {
    those_before_stay(b, at, policy)
    those_before_stay(b, index, policy)
    prove every back in 0..a.size {
      if stays(a, back) and a[back].reading == b[index].reading { at == index }
    } by {
      those_before_stay(a, back, policy)
    }
  }
}

proof fn same_moments_are_kept(a: [Account], b: [Account], index: Int, policy: Policy) {
  require top_ones_keep(a, policy), top_ones_keep(b, policy), 0 <= index < min(a.size, b.size)
  require a[..index] == b[..index], a[index].reading == b[index].reading
  require stays(a, index), stays(b, index)

  claim every moment: Moment { a[index].keeps(moment) == b[index].keeps(moment) }
}

proof fn accounts_agree(a: Account, b: Account, others: Int, policy: Policy, itinerary: Itinerary) {
  require is_cut(a, itinerary), is_cut(b, itinerary), a.reading == b.reading
  require not a.is_duplicate(), not b.is_duplicate(), a.is_judged(policy), b.is_judged(policy)
  require every moment: Moment { a.keeps(moment) == b.keeps(moment) }
  require is_limited(a, others), is_limited(b, others)

  claim a == b

  cuts_agree(a, b, min(a.parts.size, b.parts.size), itinerary)

  gaps.same_limit_drops_the_same(a, b, others)
}

proof fn cuts_agree(a: Account, b: Account, count: Int, itinerary: Itinerary) {
  require is_cut(a, itinerary), is_cut(b, itinerary), a.reading == b.reading
  require every moment: Moment { a.keeps(moment) == b.keeps(moment) }
  require 0 <= count <= min(a.parts.size, b.parts.size)

  claim every index in 0..count {
    (mine, theirs) = (a.parts[index], b.parts[index])
    mine.span == theirs.span and mine.day == theirs.day and mine.fate.is_kept == theirs.fate.is_kept
  }

  if count == 0 { return }
  cuts_agree(a, b, count - 1, itinerary)
  part_ends_no_sooner(a, b, count - 1, itinerary)
  part_ends_no_sooner(b, a, count - 1, itinerary)
}

// If a's part ended first, its next part would differ from it at a moment where b's doesn't.
proof fn part_ends_no_sooner(a: Account, b: Account, index: Int, itinerary: Itinerary) {
  require is_cut(a, itinerary), is_cut(b, itinerary), a.reading == b.reading
  require every moment: Moment { a.keeps(moment) == b.keeps(moment) }
  require 0 <= index < min(a.parts.size, b.parts.size)
  require a.parts[index].span.start == b.parts[index].span.start

  claim a.parts[index].span.end >= b.parts[index].span.end
  claim a.parts[index].day == b.parts[index].day
    and a.parts[index].fate.is_kept == b.parts[index].fate.is_kept

  span = a.parts[index].span
  part_decides(a, index, span.start, itinerary)
  if span.end < b.parts[index].span.end {
    // This moment is in a's next part, but still in b's part.
    part_decides(a, index + 1, span.end, itinerary)
    part_decides(b, index, span.end, itinerary)
  }
}

proof fn part_decides(account: Account, index: Int, moment: Moment, itinerary: Itinerary) {
  require account.is_balanced(), account.follows(itinerary)
  require 0 <= index < account.parts.size, account.parts[index].span.has(moment)

  claim account.parts[index].day == itinerary.day_at(moment)
  claim account.parts[index].fate.is_kept == account.keeps(moment)
}
