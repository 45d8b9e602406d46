// Decides what becomes of every step that one walker's devices recorded.
part proofs/ledger

import time { DayNumber }
import ./books { Books }
import ./duplicates {
  Upload, duplicates_are_right, is_included, originals_are_distinct, originals_of,
}
import ./gaps { counted_during }
import ./itinerary { Itinerary }
import ./overlay { Overlay, Run, is_on_top }
import ./period { Period }
import ./policy { Policy, is_stray, preference_is_fair, strays_lose }
import ./readings { Reading, Span, Steps }
import ./rivals
import ./summaries { is_summary }
import ./timeline { Timeline }

// A reading that's kept in one piece is `whole`, and what's kept of one that was cut is `prorated`.
pub table Fate | is_kept: Bool {
  whole        | true
  prorated     | true
  overlap      | false
  duplicate    | false
  too_fast     | false
}

pub data Part {
  span: Span,
  day: DayNumber,
  steps: Steps,  // This is its share of the reading, by time.
  fate: Fate,
  dropped: Steps = 0,  // A part that fills a gap may have to discard some of its share as overlap.
} where dropped <= steps and (fate.is_kept or dropped == 0)

pub fn Part.kept(self) -> Steps {
  if @fate.is_kept { @steps - @dropped } else { 0 }
}

// A reading, cut wherever its day or its fate changes. The parts that it keeps are its gaps.
pub data Account { reading: Reading, parts: List<Part> }

pub fn settle(
  readings: [Reading],
  policy: Policy,
  itinerary: Itinerary,
  explained: Period? = none,
) -> Books {
  spec accounts = result.accounts

  // Every step is accounted for, and on the right day.
  claim is_permutation(accounts.map(account => account.reading), readings)
  claim every account in accounts { account.is_balanced() and account.follows(itinerary) }

  // A reading is only cut where it has to be, so no step is prorated without need.
  claim every account in accounts { account.is_cut_exactly() }

  // A reading is discarded as a duplicate, all of it, exactly if it's a summary or one that stays
  // includes it. One that's too fast and one that isn't never include each other.
  claim duplicates_are_right(uploads_of(accounts), readings, policy)
  claim originals_are_distinct(uploads_of(accounts), policy)
  claim every account in accounts { account.is_labeled() }

  // A reading that's too fast never keeps a step. Unless it's a duplicate, all of it is `too_fast`.
  claim every account in accounts {
    if policy.is_too_fast(account.reading) { account.kept() == 0 }
  }

  claim every account in accounts { account.is_judged(policy) }

  // Each moment goes to the first reading that has it and competes, in the order of preference.
  claim is_best_first(uploads_of(accounts), policy)
  claim top_ones_keep(accounts, policy)

  // No moment is counted from two readings.
  claim every moment: Moment {
    every first in 0..accounts.size {
      every second in 0..first {
        not (accounts[first].keeps(moment) and accounts[second].keeps(moment))
      }
    }
  }

  // Every moment of a walk is counted, and from a reading that has steps. A summary isn't a walk,
  // and nor is a reading that's too fast.
  claim every moment: Moment {
    every walk in readings {
      if walk.steps > 0 and walk.span.has(moment) and is_believed(readings, walk, policy) {
        any chosen in accounts { chosen.keeps(moment) and chosen.reading.steps > 0 }
      }
    }
  }

  // Every moment of a reading that's believed is counted, and from one that has the right to it.
  // A duplicate is judged as the reading that it repeats, and any other as itself.
  claim every moment: Moment {
    every reading in readings {
      if reading.span.has(moment) and is_believed(readings, reading, policy) {
        any original in readings {
          is_included(reading, original, policy)
            and is_fairly_counted(
              accounts,
              policy,
              original,
              moment,
              originals_of(uploads_of(accounts), policy),
            )
        }
      }
    }
  }

  // A few stray steps never take a moment from a walk that competes and lies within their reading.
  claim every walk in accounts {
    every stray in accounts {
      every moment: Moment {
        if walk.competes(policy) and walk.reading.span.has(moment) and stray.keeps(moment) {
          not is_stray(stray.reading, walk.reading)
        }
      }
    }
  } by {
    strays_keep_out(accounts, policy)
  }

  // A reading never adds steps that lift those counted during its time above its own count.
  claim every account in accounts {
    if account.kept() > 0 {
      counted_during(accounts, account.reading.span) <= account.reading.steps
    }
  }

  // A reading drops no more steps than that requires, and its gaps share what it keeps.
  claim every account in accounts {
    gaps.is_limited(account, counted_during(accounts, account.reading.span) - account.kept())
  }

  // Only the readings that are preferred to it can limit it.
  claim are_limited(accounts)

  // Steps that aren't shown as prorated are a reading's own count, with nothing taken off.
  claim every index, account in accounts {
    every part in account.parts {
      if part.fate == :whole { part.kept() == account.reading.steps }
    }
  } by {
    whole_part_keeps_all(accounts, index, policy)
  }

  // A walk keeps all its steps if every other reading in its time recorded nothing or is too fast.
  claim every index, walk in accounts {
    if is_only_walk(accounts, index, policy) { walk.kept() == walk.reading.steps }
  } by {
    only_walk_is_no_summary(accounts, readings, index, policy)
    only_walk_is_whole(accounts, index, policy)
  }

  uploads = best_first(readings, policy)
  stack = Overlay(uploads.map(upload => upload.reading.span))
  settled = settle_in_order(uploads, stack, policy, itinerary, explained)

  prove settled.accounts.map(account => account.reading) == uploads.map(upload => upload.reading)

  // Whatever hides an upload comes before it in the list, and so may displace it.
  prove every moment: Moment {
    every index, upload in uploads {
      if upload.competes(policy) and upload.reading.span.has(moment) {
        is_fairly_counted(
          settled.accounts,
          policy,
          upload.reading,
          moment,
          originals_of(uploads, policy),
        )
      }
    }
  } by {
    overlay.some_span_is_on_top(stack.spans, index, moment)
  }

  prove uploads_of(settled.accounts) == uploads
  prove spans_of(settled.accounts) == stack.spans
  prove every index, account in settled.accounts {
    gaps.is_limited(
      account,
      counted_during(settled.accounts, account.reading.span) - account.kept(),
    )
  } by {
    only_earlier_ones_count(settled.accounts, index, policy)
  }

  settled
}

// Each account is finished before the next is begun, so that only one is in memory.
fn settle_in_order(
  uploads: [Upload],
  stack: Overlay,
  policy: Policy,
  itinerary: Itinerary,
  explained: Period?,
) -> Books {
  proved require stack.spans == uploads.map(upload => upload.reading.span)

  claim result.accounts.size == uploads.size
  claim every index, account in result.accounts {
    account.is_cut_from(uploads[index], index, stack.spans, policy, itinerary)
  }

  claim are_limited(result.accounts)

  var settled = Books(explained), counted = Timeline(stack.edges)
  for index, upload in uploads {
    invariant settled.accounts.size == index and counted.edges == stack.edges
    invariant every at, done in settled.accounts {
      done.is_cut_from(uploads[at], at, stack.spans, policy, itinerary)
    }

    // Each account so far is rightly limited, and `counted` has all that they keep.
    invariant are_limited(settled.accounts)
    invariant every edge in stack.edges {
      counted.until(edge) == settled.accounts.sum(done => gaps.kept_until(done, edge))
    }

    var account = cut(upload, index, stack, policy, itinerary)
    prove (account.parts[0].fate == :duplicate) == upload.is_duplicate
    proof gaps.during_is_a_difference(settled.accounts, upload.reading.span)
    spec before = account
    gaps.fill(edit account, edit counted)

    // Dropping steps changes no cut, so what was shown of the moments still holds.
    proof gaps.same_cuts_agree(account, before, itinerary)
    proof one_more_is_limited(settled.accounts, account)
    settled.add(account)
  }

  settled
}

// Readings that are too fast go last, and then duplicates, so they hide none that competes.
fn best_first(readings: [Reading], policy: Policy) -> List<Upload> {
  claim is_permutation(result.map(upload => upload.reading), readings)
  claim every upload in result { readings.has(upload.reading) }
  claim every reading in readings {
    is_summary(readings, reading, policy) or any upload in result {
      not upload.is_duplicate and is_included(reading, upload.reading, policy)
    }
  }

  claim duplicates_are_right(result, readings, policy) and originals_are_distinct(result, policy)
  claim is_best_first(result, policy)
  claim every index, upload in result {
    every earlier in 0..=index {
      if upload.competes(policy) {
        result[earlier].competes(policy)
          and policy.may_displace(
            result[earlier].reading,
            upload.reading,
            originals_of(result, policy),
          )
      }
    }
  } by {
    preference_is_fair(
      policy,
      result[earlier].reading,
      upload.reading,
      originals_of(result, policy),
    )
  }

  var uploads = duplicates.mark(readings, policy)
  originals = uploads
    .filter(upload => not upload.is_duplicate and not policy.rejects(upload.reading))
    .map(upload => upload.reading)
  prove originals == originals_of(uploads, policy)
  outcounted = rivals.find_outcounted(originals)
  spec marked = uploads
  uploads.sort_by(upload => (upload.is_duplicate, policy.preference(upload.reading, outcounted)))
  prove every upload in uploads {
    not upload.competes(policy)
      or outcounted.has(upload.reading)
        == rivals.is_outcounted(originals_of(uploads, policy), upload.reading)
  } by {
    rivals.order_is_ignored(
      originals_of(uploads, policy),
      originals_of(marked, policy),
      upload.reading,
    )
  }

  uploads
}

// `index` is the upload's place in `stack`.
fn cut(
  upload: Upload,
  index: Size,
  stack: Overlay,
  policy: Policy,
  itinerary: Itinerary,
) -> Account {
  require index < stack.spans.size, stack.spans[index] == upload.reading.span

  claim result.reading == upload.reading and result.is_balanced() and result.follows(itinerary)
  claim result.is_cut_exactly()
  claim every part in result.parts { part.dropped == 0 }
  claim result.parts.size > 0 and every part in result.parts {
    part.is_labeled(upload.reading) and (part.fate == :duplicate) == upload.is_duplicate
  }

  claim every part in result.parts {
    (part.fate == :too_fast) == (not upload.is_duplicate and policy.is_too_fast(upload.reading))
  }

  claim every moment: Moment {
    result.keeps(moment) == (upload.competes(policy) and is_on_top(stack.spans, index, moment))
  }

  reading = upload.reading
  is_too_fast = policy.rejects(reading)
  var parts = List<Part>(), start = reading.span.start
  while start < reading.span.end {
    // The shares so far add up to the running count, which ends at the reading's steps.
    invariant parts.sum(part => part.steps) == reading.steps_before(start)

    invariant every moment: Moment {
      Account { reading, parts }.keeps(moment)
        == (moment < start and upload.competes(policy) and is_on_top(stack.spans, index, moment))
    }

    invariant Account { reading, parts }.is_cut_fairly()
    invariant are_runs(parts, reading, start)
    invariant if parts.size > 0 and start < reading.span.end {
      parts[parts.size - 1].day != itinerary.day_at(start)
        or parts[parts.size - 1].fate.is_kept
          != (upload.competes(policy) and is_on_top(stack.spans, index, start))
    }

    today = itinerary.day_from(start)
    rest_of_day = Span { start, end: min(today.until, reading.span.end) }

    // A summary, or a reading that's too fast, isn't counted even where nothing hides it.
    run = if upload.is_duplicate or is_too_fast {
      Run { is_on_top: false, until: rest_of_day.end }
    } else {
      stack.first_run(index, rest_of_day)
    }

    span = Span { start, end: run.until }
    fate = fate_of(run.is_on_top, span == reading.span, upload.is_duplicate, is_too_fast)
    parts.push(Part { span, day: today.day, steps: reading.share(span), fate })
    start = span.end
  }

  Account { reading, parts }
}

table fate_of(is_chosen: Bool, is_whole: Bool, is_duplicate: Bool, is_too_fast: Bool) -> Fate {
  true  | true  | _     | _     => :whole
  true  | false | _     | _     => :prorated
  false | _     | false | false => :overlap
  false | _     | false | true  => :too_fast
  false | _     | true  | _     => :duplicate
}

spec fn Account.is_cut_from(
  self,
  upload: Upload,
  index: Int,
  spans: [Span],
  policy: Policy,
  itinerary: Itinerary,
) -> Bool {
  @reading == upload.reading
    and @is_duplicate() == upload.is_duplicate
    and @is_balanced()
    and @follows(itinerary)
    and @is_cut_exactly()
    and @is_labeled()
    and @is_judged(policy)
    and every moment: Moment {
      @keeps(moment) == (upload.competes(policy) and is_on_top(spans, index, moment))
    }
}

// The accounts are best first, so each is limited by what those before it keep.
spec fn are_limited(accounts: [Account]) -> Bool {
  every index, account in accounts {
    gaps.is_limited(account, counted_during(accounts[..index], account.reading.span))
  }
}

pub spec fn Account.is_balanced(self) -> Bool {
  @parts.sum(part => part.steps) == @reading.steps and @is_cut_fairly()
}

// The parts share no moment, and each is within a step of its exact share of the reading.
spec fn Account.is_cut_fairly(self) -> Bool {
  every index, part in @parts {
    @reading.is_fair_share(part.span, part.steps)
      and every earlier in 0..index { @parts[earlier].span.end <= part.span.start }
  }
}

pub spec fn Account.is_cut_exactly(self) -> Bool { are_runs(@parts, @reading, @reading.span.end) }

// The parts run from the reading's start to `end`. Each has its share by the running count, and
// differs from the one before in its date or in being kept.
spec fn are_runs(parts: [Part], reading: Reading, end: Moment) -> Bool {
  end == start_of(parts, reading, parts.size) and every index, part in parts {
    part.span.start == start_of(parts, reading, index)
      and part.steps == reading.steps_within(part.span)
      and (index == 0
        or part.day != parts[index - 1].day
        or part.fate.is_kept != parts[index - 1].fate.is_kept)
  }
}

pub spec fn start_of(parts: [Part], reading: Reading, index: Int) -> Moment {
  if 0 < index <= parts.size { parts[index - 1].span.end } else { reading.span.start }
}

// Each moment is put on the date that the walker's clock showed.
pub spec fn Account.follows(self, itinerary: Itinerary) -> Bool {
  every part in @parts {
    every moment: Moment {
      if part.span.has(moment) { part.day == itinerary.day_at(moment) }
    }
  }
}

// No step of a duplicate is kept, or is shown as overlap.
pub spec fn Account.is_labeled(self) -> Bool {
  every part in @parts {
    part.is_labeled(@reading) and (part.fate == :duplicate) == @is_duplicate()
  }
}

// Kept steps are prorated exactly if their reading was cut.
pub spec fn Part.is_labeled(self, reading: Reading) -> Bool {
  match @fate {
    :whole => @span == reading.span
    :prorated => @span != reading.span
    :overlap | :duplicate | :too_fast => true
  }
}

pub spec fn Account.is_duplicate(self) -> Bool {
  any part in @parts { part.fate == :duplicate }
}

// A reading is too fast as a whole, or not at all.
pub spec fn Account.is_judged(self, policy: Policy) -> Bool {
  every part in @parts {
    (part.fate == :too_fast) == (policy.is_too_fast(@reading) and not @is_duplicate())
  }
}

pub spec fn Account.competes(self, policy: Policy) -> Bool {
  not @is_duplicate() and not policy.is_too_fast(@reading)
}

spec fn is_believed(readings: [Reading], reading: Reading, policy: Policy) -> Bool {
  not is_summary(readings, reading, policy) and not policy.is_too_fast(reading)
}

pub spec fn uploads_of(accounts: [Account]) -> [Upload] {
  accounts.map(account => Upload { reading: account.reading, is_duplicate: account.is_duplicate() })
}

pub spec fn spans_of(accounts: [Account]) -> [Span] {
  accounts.map(account => account.reading.span)
}

pub spec fn top_ones_keep(accounts: [Account], policy: Policy) -> Bool {
  every index, account in accounts {
    every moment: Moment {
      account.keeps(moment)
        == (account.competes(policy) and is_on_top(spans_of(accounts), index, moment))
    }
  }
}

pub spec fn is_best_first(uploads: [Upload], policy: Policy) -> Bool {
  every later in 0..uploads.size {
    every earlier in 0..later {
      uploads[later].is_duplicate
        or (not uploads[earlier].is_duplicate
          and policy.prefers(
            uploads[earlier].reading,
            uploads[later].reading,
            originals_of(uploads, policy),
          ))
    }
  }
}

pub spec fn Account.kept(self) -> Int { @parts.sum(part => part.kept()) }

pub spec fn Account.keeps(self, moment: Moment) -> Bool {
  any part in @parts { part.fate.is_kept and part.span.has(moment) }
}

// A reading that's too fast is no obstacle, unless the walk could hold all its steps.
spec fn is_only_walk(accounts: [Account], index: Int, policy: Policy) -> Bool {
  if not (0 <= index < accounts.size) { return false }
  walk = accounts[index].reading
  not policy.is_too_fast(walk) and every other_index, account in accounts {
    other = account.reading
    is_part = other.device == walk.device
      and walk.span.covers(other.span)
      and other.span != walk.span
      and other.steps <= walk.steps
    other_index == index
      or other.steps == 0
      or other.span.end <= walk.span.start
      or walk.span.end <= other.span.start
      or (policy.is_too_fast(other) and not is_part)
  }
}

spec fn is_fairly_counted(
  accounts: [Account],
  policy: Policy,
  rival: Reading,
  moment: Moment,
  originals: [Reading],
) -> Bool {
  any chosen in accounts {
    chosen.keeps(moment) and policy.may_displace(chosen.reading, rival, originals)
  }
}
