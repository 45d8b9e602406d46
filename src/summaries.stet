// Finds the readings that only sum up their own device's shorter ones.
part proofs/summaries

import ./prefix_sums { PrefixSums }
import ./readings { Reading, Span, Steps }

pub fn find(readings: [Reading]) -> Set<Reading> {
  claim every reading in readings { result.has(reading) == is_summary(readings, reading) }

  var summaries = Set<Reading>()
  by_device = readings.group_by(reading => reading.device[..])
  for device, own in by_device {
    invariant every reading in readings {
      summaries.has(reading) == (not _rest.has(reading.device) and is_summary(readings, reading))
    }

    prove own == readings_from(readings, device)
    totals = shorter_totals(own)
    found =
      own.filter(reading => totals.get(reading.span) is some(total) and total >= reading.steps)
    prove every reading in readings {
      found.has(reading) == (reading.device == device and is_summary(readings, reading))
    }

    summaries.extend(found)
  }

  summaries
}

// Takes one device's readings. For each span that has shorter ones within it, returns their total.
fn shorter_totals(readings: [Reading]) -> Map<Span, Steps> {
  claim every reading in readings { is_total(result.get(reading.span), readings, reading.span) }

  // In this order, the readings within one are just the earlier ones that end no later.
  sorted = readings.sorted_by(reading => {
    (-reading.span.start.micros(), reading.span.end, -reading.steps)
  })

  // Each reading adds only the steps that those within it lack, in the slot for its end.
  ends = readings.map(reading => reading.span.end).sorted()
  var totals = Map<Span, Steps>(), added = PrefixSums(ends.size), first_slot = ends.size
  prove every reading in sorted { ends.has(reading.span.end) }
  prove every reading in sorted {
    added.before(slot_of(ends, reading) + 1) == total_for(sorted[..0], reading.span)
  } by {
    slots_follow_ends(ends, reading, reading)
    nothing_adds_nothing(sorted[..0], reading.span.start.micros(), reading.span.end.micros())
  }

  for index, reading in sorted {
    invariant added.runs.size == ends.size and every later in index..sorted.size {
      added.before(slot_of(ends, sorted[later]) + 1)
        == total_for(sorted[..index], sorted[later].span)
    }

    invariant every done in sorted[..index] { first_slot <= slot_of(ends, done) }
    invariant first_slot == ends.size
      or any done in sorted[..index] { first_slot == slot_of(ends, done) }
    invariant every span, _ in totals {
      any done in sorted[..index] { done.span == span }
    }

    invariant every done in 0..index {
      is_total(totals.get(sorted[done].span), readings, sorted[done].span)
    }

    proof next_one_adds(sorted, ends, index)

    // Of the readings for the same time, only the largest counts.
    if index > 0 and sorted[index - 1].span == reading.span {
      prove reading.steps <= total_for(sorted[..index], reading.span)
      prove is_total(totals.get(sorted[index - 1].span), readings, sorted[index - 1].span)
      continue
    }

    slot = ends.partition_point(end => end <= reading.span.end) - 1
    prove slot == slot_of(ends, reading)
    prove every done in sorted[..index] {
      (slot_of(ends, done) <= slot) == is_shorter(done, reading.span) and done.span != reading.span
    } by {
      slots_follow_ends(ends, done, reading)
    }

    proof shorter_ones_decide(sorted[..index], readings, reading.span)
    prove (first_slot <= slot) == has_shorter(readings, reading.span)
    total = added.sum_of_first(slot + 1)
    if first_slot <= slot { totals[reading.span] = total }
    prove is_total(totals.get(reading.span), readings, reading.span)
    added.add(slot, max(reading.steps - total, 0))
    first_slot = min(first_slot, slot)
  }

  totals
}

// README.md's rule for a summary. The reading needn't be one of `readings`.
pub spec fn sums_up_some(readings: [Reading], summary: Reading) -> Bool {
  any choice: Choice { sums_up(readings, choice, summary) }
}

spec data Choice { parts: List<Reading> }

// The parts are one or more of its device's shorter readings, in order, and share no moment.
spec fn sums_up(readings: [Reading], choice: Choice, summary: Reading) -> Bool {
  parts = choice.parts
  parts.size > 0 and parts.sum(part => part.steps) >= summary.steps and every index, part in parts {
    readings.has(part)
      and part.device == summary.device
      and is_shorter(part, summary.span)
      and every earlier in 0..index { parts[earlier].span.end <= part.span.start }
  }
}

// Each of these readings is a summary of the others, or a copy of one that may have fewer steps.
pub spec fn adds_nothing(readings: [Reading], others: [Reading]) -> Bool {
  every reading in readings {
    is_summary(others, reading) or any other in others { is_copy(reading, other) }
  }
}

pub spec fn is_copy(reading: Reading, other: Reading) -> Bool {
  reading.device == other.device and reading.span == other.span and reading.steps <= other.steps
}

// The rule that's used, which also adds up readings that partly overlap. It's proved to be the same
// otherwise, in `every_summary_is_found` and `only_summaries_are_found`.
pub spec fn is_summary(readings: [Reading], reading: Reading) -> Bool {
  opaque
  own = readings_from(readings, reading.device)
  has_shorter(own, reading.span)
    and shorter_total(own, reading.span.start.micros(), reading.span.end.micros()) >= reading.steps
}

spec fn readings_from(readings: [Reading], device: Str) -> [Reading] {
  readings.filter(reading => reading.device == device)
}

spec fn has_shorter(readings: [Reading], span: Span) -> Bool {
  any other in readings { is_shorter(other, span) }
}

spec fn is_shorter(reading: Reading, span: Span) -> Bool {
  span.covers(reading.span) and reading.span != span
}

// What the shorter readings within a time add up to: those that start a microsecond or more later,
// and those that end sooner, less those that do both.
spec fn shorter_total(readings: [Reading], start: Int, end: Int) -> Int {
  decreases (end - start, 0)

  if end <= start { return 0 }
  total_within(readings, start + 1, end)
    + total_within(readings, start, end - 1)
    - total_within(readings, start + 1, end - 1)
}

// A reading for just this time stands in for the shorter ones, if it has more steps.
spec fn total_within(readings: [Reading], start: Int, end: Int) -> Int {
  decreases (end - start, 1)

  max(shorter_total(readings, start, end), most_steps_for(readings, start, end))
}

spec fn most_steps_for(readings: [Reading], start: Int, end: Int) -> Int {
  claim result >= 0 and every reading in readings {
    if is_for(reading, start, end) { reading.steps <= result }
  }

  claim result == 0
    or any reading in readings { is_for(reading, start, end) and reading.steps == result }

  last = readings.last() else return 0
  others = most_steps_for(readings[..readings.size - 1], start, end)
  if is_for(last, start, end) { max(others, last.steps) } else { others }
}

spec fn is_for(reading: Reading, start: Int, end: Int) -> Bool {
  reading.span.start.micros() == start and reading.span.end.micros() == end
}
