// Finds the readings that only sum up their own device's shorter ones.
part proofs/finding_summaries, proofs/same_summaries, proofs/summaries

import ./fenwick { slot_of }
import ./grid_sums { Cell, GridSums }
import ./policy { Policy }
import ./prefix_tree { PrefixTree }
import ./readings { Reading, Span }

pub fn find(readings: [Reading], policy: Policy) -> Set<Reading> {
  claim every reading in readings { result.has(reading) == is_summary(readings, reading, policy) }

  var summaries = Set<Reading>()
  var by_device = readings.group_by(reading => reading.device[..])
  for device, edit own in by_device {
    invariant every reading in readings {
      summaries.has(reading)
        == (not _rest.has(reading.device) and is_summary(readings, reading, policy))
    }

    prove own == readings.filter(reading => reading.device == device)
    put_parts_first(edit own)
    found = find_in_order(own, policy)
    prove every reading in readings {
      found.has(reading) == (reading.device == device and is_summary(readings, reading, policy))
    } by {
      if reading.device == device { shorter_ones_decide(readings, policy, own, policy, reading) }
    }

    summaries.extend(found)
  }

  summaries
}

// In this order, the readings within one are just the earlier ones that end no later.
fn put_parts_first(edit readings: List<Reading>) {
  claim every reading: Reading { readings.has(reading) == (old readings).has(reading) }
  claim if are_from_one_device(old readings) { are_in_order(readings) }

  readings.sort_by(reading => (-reading.span.start.micros(), reading.span.end, reading.steps))
  readings.dedup()
}

fn find_in_order(readings: [Reading], policy: Policy) -> List<Reading> {
  proved require are_from_one_device(readings) and are_in_order(readings)

  claim every reading: Reading {
    result.has(reading) == (readings.has(reading) and is_summary(readings, reading, policy))
  }

  // Both of these have the readings so far that aren't summaries, by their ends. `added` has what
  // each adds to the shorter ones, and `walks` has all the steps of those that aren't too fast.
  var added = GridSums(readings.map(reading => cell_of(reading, policy)))
  var walks = PrefixTree(:largest, readings.map(reading => reading.span.end.micros()))

  // `same_time` is what's added by the largest reading so far that has just this one's times.
  var found = List<Reading>(), same_time = 0
  for index, reading in readings {
    invariant every other: Reading {
      found.has(other) == (readings[..index].has(other) and is_summary(readings, other, policy))
    }

    // `walks` and `added` hold just what the rule gives for the readings so far.
    invariant has_walks(walks, readings, index, policy)
    invariant has_sums(added, same_time, readings, index, policy)

    corner = Cell { row: reading.steps, column: reading.span.end.micros() }
    proof walks_are_read(walks, readings, index, policy)
    proof sums_are_read(added, same_time, readings, index, corner, policy)
    spec before = (added, same_time, walks)

    if index > 0 and readings[index - 1].span != reading.span { same_time = 0 }
    shorter = added.sum_to(corner) - same_time
    slot = slot_of(walks.keys, corner.column)
    if 0 < reading.steps <= shorter or walks.up_to_slot(slot) >= reading.steps {
      prove is_summary(readings, reading, policy)
      found.push(reading)
    } else {
      prove not is_summary(readings, reading, policy)
      beyond = max(reading.steps - shorter, 0)
      added.add(cell_of(reading, policy), beyond - same_time)
      same_time = beyond
      if not policy.rejects(reading) { walks.add(slot, reading.steps) }
    }

    proof walks_are_kept(before.2, walks, readings, index, policy)
    proof sums_are_kept(before.0, before.1, added, same_time, readings, index, policy)
  }

  found
}

// A reading's row is the fewest steps that another must have to hold it.
fn cell_of(reading: Reading, policy: Policy) -> Cell {
  row = if policy.rejects(reading) { reading.steps } else { 0 }
  Cell { row, column: reading.span.end.micros() }
}

// It's from the same device, and lies wholly within the other's time.
pub spec fn is_shorter(part: Reading, whole: Reading) -> Bool {
  part.device == whole.device and whole.span.covers(part.span) and part.span != whole.span
}

// A reading that's too fast is added up only for one that has at least its steps.
pub spec fn fits(part: Reading, steps: Int, policy: Policy) -> Bool {
  part.steps <= steps or not policy.is_too_fast(part)
}

pub spec fn is_part(part: Reading, whole: Reading, policy: Policy) -> Bool {
  is_shorter(part, whole) and fits(part, whole.steps, policy)
}

pub spec fn is_copy(reading: Reading, other: Reading) -> Bool {
  reading.device == other.device and reading.span == other.span and reading.steps <= other.steps
}

// README.md's rule for a summary. The reading needn't be one of `readings`.
pub spec fn sums_up_some(readings: [Reading], summary: Reading, policy: Policy) -> Bool {
  any choice: Choice { sums_up(readings, choice, summary, policy) }
}

spec data Choice { parts: List<Reading> }

// The parts are one or more of its device's shorter readings, in order, and share no moment.
spec fn sums_up(readings: [Reading], choice: Choice, summary: Reading, policy: Policy) -> Bool {
  parts = choice.parts
  parts.size > 0 and parts.sum(part => part.steps) >= summary.steps and every index, part in parts {
    counts_in_full(readings, part, summary, policy)
      and every earlier in 0..index { parts[earlier].span.end <= part.span.start }
  }
}

// A summary adds nothing beyond its parts, so it only stands for them if they may all be added up.
spec fn counts_in_full(readings: [Reading], part: Reading, whole: Reading, policy: Policy) -> Bool {
  readings.has(part)
    and is_part(part, whole, policy)
    and if is_summary(readings, part, policy) {
      every inner in readings {
        if is_part(inner, part, policy) { fits(inner, whole.steps, policy) }
      }
    }
}

// The rule that's used, which also adds up readings that share moments, as NOTES.md says. It's
// proved to be the same otherwise, in `every_summary_is_found` and `only_summaries_are_found`.
pub spec fn is_summary(readings: [Reading], whole: Reading, policy: Policy) -> Bool {
  opaque

  decreases (whole.span.micros(), 2, 0)

  0 < whole.steps <= shorter_total(readings, whole, whole.steps, policy)
    or is_outdone(readings, whole, policy)
}

// One shorter walk has all its steps.
spec fn is_outdone(readings: [Reading], whole: Reading, policy: Policy) -> Bool {
  decreases (whole.span.micros(), 1, 0)

  any walk in readings {
    is_shorter(walk, whole)
      and walk.steps >= whole.steps
      and not policy.is_too_fast(walk)
      and not is_summary(readings, walk, policy)
  }
}

// What the shorter readings add up to, for a reading that has these steps.
spec fn shorter_total(readings: [Reading], whole: Reading, steps: Int, policy: Policy) -> Int {
  opaque

  decreases (whole.span.micros(), 1, 0)

  total_of(once_each(readings), readings, whole, steps, policy)
}

// This is just a sum, but the prover can't see that a recursion through `sum` ends.
spec fn total_of(
  parts: [Reading],
  readings: [Reading],
  whole: Reading,
  steps: Int,
  policy: Policy,
) -> Int {
  decreases (whole.span.micros(), 0, parts.size)

  last = parts.last() else return 0
  total_of(parts[..parts.size - 1], readings, whole, steps, policy)
    + if is_shorter(last, whole) { added_by(readings, last, steps, policy) } else { 0 }
}

// A part adds the steps that it has beyond those that were added up for it.
spec fn added_by(readings: [Reading], part: Reading, steps: Int, policy: Policy) -> Int {
  opaque

  decreases (part.span.micros(), 5, 0)

  claim result >= 0

  if not is_added(readings, part, steps, policy) { return 0 }
  max(part.steps - shorter_total(readings, part, part.steps, policy), 0)
}

spec fn is_added(readings: [Reading], part: Reading, steps: Int, policy: Policy) -> Bool {
  decreases (part.span.micros(), 4, 0)

  readings.has(part)
    and fits(part, steps, policy)
    and not is_summary(readings, part, policy)
    and not is_replaced(readings, part, steps, policy)
}

// Of the parts for the same time, only the largest is added up.
spec fn is_replaced(readings: [Reading], part: Reading, steps: Int, policy: Policy) -> Bool {
  decreases (part.span.micros(), 3, 0)

  any other in readings {
    is_copy(part, other)
      and other != part
      and fits(other, steps, policy)
      and not is_summary(readings, other, policy)
  }
}

spec fn once_each(readings: [Reading]) -> [Reading] {
  claim every reading: Reading {
    result.count_of(reading) == if readings.has(reading) { 1 } else { 0 }
  }

  last = readings.last() else return []
  others = readings[..readings.size - 1]
  if others.has(last) { once_each(others) } else { once_each(others) + [last] }
}
