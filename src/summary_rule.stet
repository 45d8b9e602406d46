// Says which readings are summaries. Only claims use this, and the code that finds them doesn't.
part of summaries

// It's from the same device, and lies wholly within the other's time.
pub spec fn is_shorter(part: Reading, whole: Reading) -> Bool {
  part.device == whole.device and whole.span.covers(part.span) and part.span != whole.span
}

// A reading that's too fast is added up only for one that has at least its steps.
pub spec fn fits(part: Reading, steps: Int, policy: Policy) -> Bool {
  part.steps <= steps or not policy.is_too_fast(part)
}

pub spec fn is_part(part: Reading, whole: Reading, policy: Policy) -> Bool {
  is_shorter(part, whole) and fits(part, whole.steps, policy)
}

pub spec fn is_copy(reading: Reading, other: Reading) -> Bool {
  reading.device == other.device and reading.span == other.span and reading.steps <= other.steps
}

// README.md's rule for a summary, with NOTES.md's on what a reading can hold. The reading needn't
// be one of `readings`.
pub spec fn sums_up_some(readings: [Reading], summary: Reading, policy: Policy) -> Bool {
  any choice: Choice { sums_up(readings, choice, summary, policy) }
}

spec data Choice { parts: List<Reading> }

// The parts are one or more of its device's shorter readings, in order, and share no moment.
spec fn sums_up(readings: [Reading], choice: Choice, summary: Reading, policy: Policy) -> Bool {
  parts = choice.parts
  parts.size > 0 and parts.sum(part => part.steps) >= summary.steps and every index, part in parts {
    counts_in_full(readings, part, summary, policy)
      and every earlier in 0..index { parts[earlier].span.end <= part.span.start }
  }
}

// A summary adds nothing beyond its parts, so it only stands for them if they may all be added up.
spec fn counts_in_full(readings: [Reading], part: Reading, whole: Reading, policy: Policy) -> Bool {
  readings.has(part)
    and is_part(part, whole, policy)
    and if is_summary(readings, part, policy) {
      every inner in readings {
        if is_part(inner, part, policy) { fits(inner, whole.steps, policy) }
      }
    }
}

// The functions from here to `is_replaced` call each other in a circle. It ends because each call
// is about a shorter reading, or else goes down this list, whose numbers are second in each
// `decreases`: 5 `added_by`, 4 `is_added`, 3 `is_replaced`, 2 `is_summary`, 1 `shorter_total` and
// `is_outdone`, and 0 `total_of`.

// The rule that's used, which also adds up readings that share moments, as NOTES.md says. It's
// proved to be the same otherwise, in `every_summary_is_found` and `only_summaries_are_found`.
//
// The sum alone would miss two kinds of summary, so `is_outdone` stands beside it:
// - A reading with no steps is a summary only if it has a part, and a sum of 0 doesn't tell.
// - A walk of 5,001 around a false 5,000 adds just 1. A day's 3,000 can't hold the false steps, so
//   its sum is 1, though that walk has all its steps.
pub spec fn is_summary(readings: [Reading], whole: Reading, policy: Policy) -> Bool {
  opaque

  decreases (whole.span.micros(), 2, 0)

  0 < whole.steps <= shorter_total(readings, whole, whole.steps, policy)
    or is_outdone(readings, whole, policy)
}

// One shorter walk has all its steps.
spec fn is_outdone(readings: [Reading], whole: Reading, policy: Policy) -> Bool {
  decreases (whole.span.micros(), 1, 0)

  any walk in readings {
    is_shorter(walk, whole)
      and walk.steps >= whole.steps
      and not policy.is_too_fast(walk)
      and not is_summary(readings, walk, policy)
  }
}

// What the shorter readings add up to, for a reading that has these steps.
spec fn shorter_total(readings: [Reading], whole: Reading, steps: Int, policy: Policy) -> Int {
  opaque

  decreases (whole.span.micros(), 1, 0)

  total_of(once_each(readings), readings, whole, steps, policy)
}

// This is just a sum, but the prover can't see that a recursion through `sum` ends.
spec fn total_of(
  parts: [Reading],
  readings: [Reading],
  whole: Reading,
  steps: Int,
  policy: Policy,
) -> Int {
  decreases (whole.span.micros(), 0, parts.size)

  last = parts.last() else return 0
  total_of(parts[..parts.size - 1], readings, whole, steps, policy)
    + if is_shorter(last, whole) { added_by(readings, last, steps, policy) } else { 0 }
}

// A part adds the steps that it has beyond those that were added up for it.
spec fn added_by(readings: [Reading], part: Reading, steps: Int, policy: Policy) -> Int {
  opaque

  decreases (part.span.micros(), 5, 0)

  claim result >= 0

  if not is_added(readings, part, steps, policy) { return 0 }
  max(part.steps - shorter_total(readings, part, part.steps, policy), 0)
}

spec fn is_added(readings: [Reading], part: Reading, steps: Int, policy: Policy) -> Bool {
  decreases (part.span.micros(), 4, 0)

  readings.has(part)
    and fits(part, steps, policy)
    and not is_summary(readings, part, policy)
    and not is_replaced(readings, part, steps, policy)
}

// Of the parts for the same time, only the largest is added up.
spec fn is_replaced(readings: [Reading], part: Reading, steps: Int, policy: Policy) -> Bool {
  decreases (part.span.micros(), 3, 0)

  any other in readings {
    is_copy(part, other)
      and other != part
      and fits(other, steps, policy)
      and not is_summary(readings, other, policy)
  }
}

spec fn once_each(readings: [Reading]) -> [Reading] {
  claim every reading: Reading {
    result.count_of(reading) == if readings.has(reading) { 1 } else { 0 }
  }

  last = readings.last() else return []
  others = readings[..readings.size - 1]
  if others.has(last) { once_each(others) } else { once_each(others) + [last] }
}
