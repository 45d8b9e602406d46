// Decides what becomes of every step that one walker's devices recorded. It ranks the readings, and
// then takes them best first: it cuts each into parts, limits its gaps, and enters it in the books.
part proofs/ledger

import ./accounts { Account }
import ./books { Books, View }
import ./cutting
import ./duplicates {
  Marked, competitors_of, duplicates_are_right, is_included, originals_are_distinct,
}
import ./gaps { counted_during }
import ./itinerary { Itinerary }
import ./overlay { Overlay, is_on_top }
import ./policy { Policy, is_stray, strays_lose }
import ./ranking { is_best_first }
import ./readings { Reading, Span }
import ./summaries { is_summary }
import ./timeline { Timeline }

pub fn settle(
  readings: [Reading],
  policy: Policy,
  itinerary: Itinerary,
  view: View = View {},
) -> Books {
  spec accounts = result.accounts
  claim result.view == view

  // Every step is accounted for, and on the right day.
  claim is_permutation(accounts.map(account => account.reading), readings)
  claim every account in accounts { account.is_balanced() and account.follows(itinerary) }

  // A reading is only cut where it has to be, so no step is prorated without need.
  claim every account in accounts { account.is_cut_exactly() }

  // A reading is discarded as a duplicate, all of it, exactly if it's a summary or one that stays
  // includes it. One that's too fast and one that isn't never include each other.
  claim duplicates_are_right(marks_of(accounts), readings, policy)
  claim originals_are_distinct(marks_of(accounts), policy)
  claim every account in accounts { account.is_labeled() }

  // A reading that's too fast never keeps a step. Unless it's a duplicate, all of it is `too_fast`.
  claim every account in accounts {
    if policy.is_too_fast(account.reading) { account.kept() == 0 }
  }

  claim every account in accounts { account.is_judged(policy) }

  // Each moment goes to the first reading that has it and competes, in the order of preference.
  claim is_best_first(marks_of(accounts), policy)
  claim top_ones_keep(accounts, policy)

  // No moment is counted from two readings.
  claim every moment: Moment {
    every first in 0..accounts.size {
      every second in 0..first {
        not (accounts[first].keeps(moment) and accounts[second].keeps(moment))
      }
    }
  }

  // Every moment of a walk is counted, and from a reading that has steps. A summary isn't a walk,
  // and nor is a reading that's too fast.
  claim every moment: Moment {
    every walk in readings {
      if walk.steps > 0 and walk.span.has(moment) and is_believed(readings, walk, policy) {
        any chosen in accounts { chosen.keeps(moment) and chosen.reading.steps > 0 }
      }
    }
  }

  // Every moment of a reading that's believed is counted, and from one that has the right to it.
  // A duplicate is judged as the reading that it repeats, and any other as itself.
  claim every moment: Moment {
    every reading in readings {
      if reading.span.has(moment) and is_believed(readings, reading, policy) {
        any original in readings {
          is_included(reading, original, policy)
            and is_fairly_counted(
              accounts,
              policy,
              original,
              moment,
              competitors_of(marks_of(accounts), policy),
            )
        }
      }
    }
  }

  // A few stray steps never take a moment from a walk that competes and lies within their reading.
  claim every walk in accounts {
    every stray in accounts {
      every moment: Moment {
        if walk.competes(policy) and walk.reading.span.has(moment) and stray.keeps(moment) {
          not is_stray(stray.reading, walk.reading)
        }
      }
    }
  } by {
    strays_keep_out(accounts, policy)
  }

  // A reading never adds steps that lift those counted during its time above its own count.
  claim every account in accounts {
    if account.kept() > 0 {
      counted_during(accounts, account.reading.span) <= account.reading.steps
    }
  }

  // A reading drops no more steps than that requires, and its gaps share what it keeps.
  claim every account in accounts {
    gaps.is_limited(account, counted_during(accounts, account.reading.span) - account.kept())
  }

  // Only the readings that are preferred to it can limit it.
  claim are_limited(accounts)

  // Steps that aren't shown as prorated are a reading's own count, with nothing taken off.
  claim every index, account in accounts {
    every part in account.parts {
      if part.fate == :whole { part.kept() == account.reading.steps }
    }
  } by {
    whole_part_keeps_all(accounts, index, policy)
  }

  // A walk keeps all its steps if every other reading in its time recorded nothing or is too fast.
  claim every index, walk in accounts {
    if is_only_walk(accounts, index, policy) { walk.kept() == walk.reading.steps }
  } by {
    only_walk_is_no_summary(accounts, readings, index, policy)
    only_walk_is_whole(accounts, index, policy)
  }

  marks = ranking.best_first(readings, policy)
  stack = Overlay(marks.map(marked => marked.reading.span))
  settled = settle_in_order(marks, stack, policy, itinerary, view)

  prove settled.accounts.map(account => account.reading) == marks.map(marked => marked.reading)

  // Whatever hides a reading comes before it in the list, and so may displace it.
  prove every moment: Moment {
    every index, marked in marks {
      if marked.competes(policy) and marked.reading.span.has(moment) {
        is_fairly_counted(
          settled.accounts,
          policy,
          marked.reading,
          moment,
          competitors_of(marks, policy),
        )
      }
    }
  } by {
    overlay.some_span_is_on_top(stack.spans, index, moment)
  }

  prove marks_of(settled.accounts) == marks
  prove spans_of(settled.accounts) == stack.spans
  prove every index, account in settled.accounts {
    gaps.is_limited(
      account,
      counted_during(settled.accounts, account.reading.span) - account.kept(),
    )
  } by {
    only_earlier_ones_count(settled.accounts, index, policy)
  }

  settled
}

// Each account is finished before the next is begun, so that only one is in memory.
fn settle_in_order(
  marks: [Marked],
  stack: Overlay,
  policy: Policy,
  itinerary: Itinerary,
  view: View,
) -> Books {
  proved require stack.spans == marks.map(marked => marked.reading.span)

  claim result.view == view and result.accounts.size == marks.size
  claim every index, account in result.accounts {
    is_cut_from(account, marks[index], index, stack.spans, policy, itinerary)
  }

  claim are_limited(result.accounts)

  var settled = Books(view), counted = Timeline(stack.edges)
  for index, marked in marks {
    invariant settled.view == view
      and settled.accounts.size == index
      and counted.edges == stack.edges
    invariant every at, done in settled.accounts {
      is_cut_from(done, marks[at], at, stack.spans, policy, itinerary)
    }

    // Each account so far is rightly limited, and `counted` has all that they keep.
    invariant are_limited(settled.accounts)
    invariant every edge in stack.edges {
      counted.until(edge) == settled.accounts.sum(done => gaps.kept_until(done, edge))
    }

    var account = cutting.cut(marked, index, stack, policy, itinerary)
    prove (account.parts[0].fate == :duplicate) == marked.is_duplicate
    proof gaps.during_is_a_difference(settled.accounts, marked.reading.span)
    spec before = account
    gaps.fill(edit account, edit counted)

    // Dropping steps changes no cut, so what was shown of the moments still holds.
    proof gaps.same_cuts_agree(account, before, itinerary)
    proof one_more_is_limited(settled.accounts, account)
    settled.add(account)
  }

  settled
}

// `index` is the reading's place among the spans.
spec fn is_cut_from(
  account: Account,
  marked: Marked,
  index: Int,
  spans: [Span],
  policy: Policy,
  itinerary: Itinerary,
) -> Bool {
  account.reading == marked.reading
    and account.is_duplicate() == marked.is_duplicate
    and account.is_balanced()
    and account.follows(itinerary)
    and account.is_cut_exactly()
    and account.is_labeled()
    and account.is_judged(policy)
    and every moment: Moment {
      account.keeps(moment) == (marked.competes(policy) and is_on_top(spans, index, moment))
    }
}

// The accounts are best first, so each is limited by what those before it keep.
spec fn are_limited(accounts: [Account]) -> Bool {
  every index, account in accounts {
    gaps.is_limited(account, counted_during(accounts[..index], account.reading.span))
  }
}

spec fn is_believed(readings: [Reading], reading: Reading, policy: Policy) -> Bool {
  not is_summary(readings, reading, policy) and not policy.is_too_fast(reading)
}

pub spec fn marks_of(accounts: [Account]) -> [Marked] {
  accounts.map(account => Marked { reading: account.reading, is_duplicate: account.is_duplicate() })
}

pub spec fn spans_of(accounts: [Account]) -> [Span] {
  accounts.map(account => account.reading.span)
}

pub spec fn top_ones_keep(accounts: [Account], policy: Policy) -> Bool {
  every index, account in accounts {
    every moment: Moment {
      account.keeps(moment)
        == (account.competes(policy) and is_on_top(spans_of(accounts), index, moment))
    }
  }
}

// A reading that's too fast is no obstacle, unless the walk could hold all its steps.
spec fn is_only_walk(accounts: [Account], index: Int, policy: Policy) -> Bool {
  if not (0 <= index < accounts.size) { return false }
  walk = accounts[index].reading
  not policy.is_too_fast(walk) and every other_index, account in accounts {
    other = account.reading
    could_be_held = other.device == walk.device
      and walk.span.covers(other.span)
      and other.span != walk.span
      and other.steps <= walk.steps
    other_index == index
      or other.steps == 0
      or other.span.end <= walk.span.start
      or walk.span.end <= other.span.start
      or (policy.is_too_fast(other) and not could_be_held)
  }
}

spec fn is_fairly_counted(
  accounts: [Account],
  policy: Policy,
  rival: Reading,
  moment: Moment,
  competitors: [Reading],
) -> Bool {
  any chosen in accounts {
    chosen.keeps(moment) and policy.may_displace(chosen.reading, rival, competitors)
  }
}
