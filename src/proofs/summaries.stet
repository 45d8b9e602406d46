// Proves that the rule which finds summaries agrees with README.md's.
part of summaries

spec fn lies_between(reading: Reading, start: Moment, end: Moment) -> Bool {
  start <= reading.span.start and reading.span.end <= end
}

// What's added up for `whole` within some of its time.
spec fn total_within(
  readings: [Reading],
  whole: Reading,
  start: Moment,
  end: Moment,
  policy: Policy,
) -> Int {
  opaque

  claim result >= 0

  once_each(readings).sum(part => {
    if is_shorter(part, whole) and lies_between(part, start, end) {
      added_by(readings, part, whole.steps, policy)
    } else {
      0
    }
  })
}

proof fn halves_add_up(
  readings: [Reading],
  whole: Reading,
  start: Moment,
  middle: Moment,
  end: Moment,
  policy: Policy,
) {
  require start <= middle <= end

  claim total_within(readings, whole, start, end, policy)
    >= total_within(readings, whole, start, middle, policy)
      + total_within(readings, whole, middle, end, policy)
}

// Within a part's time, there's what it adds and what the shorter ones do.
proof fn part_adds_to_its_own(readings: [Reading], part: Reading, whole: Reading, policy: Policy) {
  require readings.has(part), is_shorter(part, whole)

  spec within = total_within(readings, whole, part.span.start, part.span.end, policy)
  spec own = added_by(readings, part, whole.steps, policy)
  claim within >= shorter_total(readings, part, whole.steps, policy) + own
  claim if is_added(readings, part, whole.steps, policy) {
    within == shorter_total(readings, part, whole.steps, policy) + own
  } by {
    prove every other in once_each(readings) {
      if other.device == part.device and other.span == part.span and other != part {
        added_by(readings, other, whole.steps, policy) == 0
      }
    }
  }

  sum_of_one(once_each(readings), part, own)
}

proof fn sum_of_one(readings: [Reading], part: Reading, amount: Int) {
  require readings.count_of(part) <= 1

  claim readings.sum(other => if other == part { amount } else { 0 })
    == if readings.has(part) { amount } else { 0 }

  if readings.size > 0 { sum_of_one(readings[..readings.size - 1], part, amount) }
}

// All of a part's steps are added up within its time.
proof fn part_is_counted(readings: [Reading], part: Reading, whole: Reading, policy: Policy) {
  require counts_in_full(readings, part, whole, policy), not is_outdone(readings, whole, policy)

  decreases (part.span.micros(), max(whole.steps - part.steps, 0))

  claim total_within(readings, whole, part.span.start, part.span.end, policy) >= part.steps

  larger = readings.first_where(other => {
    other != part
      and other.device == part.device
      and part.span.covers(other.span)
      and other.steps >= part.steps
      and fits(other, whole.steps, policy)
      and not is_summary(readings, other, policy)
  })

  if larger is some(other) {
    part_is_counted(readings, other, whole, policy)
  } else {
    same_parts_fit(readings, part, part.steps, whole.steps, policy)
    part_adds_to_its_own(readings, part, whole, policy)
  }
}

proof fn parts_are_counted(
  readings: [Reading],
  parts: [Reading],
  whole: Reading,
  end: Moment,
  policy: Policy,
) {
  require not is_outdone(readings, whole, policy)
  require every index, part in parts {
    counts_in_full(readings, part, whole, policy)
      and part.span.end <= end
      and every earlier in 0..index { parts[earlier].span.end <= part.span.start }
  }

  decreases parts.size

  claim parts.sum(part => part.steps)
    <= total_within(readings, whole, whole.span.start, end, policy)

  last = parts.last() else return
  parts_are_counted(readings, parts[..parts.size - 1], whole, last.span.start, policy)
  part_is_counted(readings, last, whole, policy)
  halves_add_up(readings, whole, whole.span.start, last.span.start, end, policy)
}

// No summary is missed, however the device's readings overlap.
pub proof fn every_summary_is_found(readings: [Reading], summary: Reading, policy: Policy) {
  claim if sums_up_some(readings, summary, policy) { is_summary(readings, summary, policy) }

  prove every choice: Choice {
    if sums_up(readings, choice, summary, policy) { is_summary(readings, summary, policy) }
  } by {
    parts_make_a_summary(readings, choice, summary, policy)
  }
}

proof fn parts_make_a_summary(
  readings: [Reading],
  choice: Choice,
  summary: Reading,
  policy: Policy,
) {
  require sums_up(readings, choice, summary, policy)

  claim is_summary(readings, summary, policy)

  if summary.steps == 0 {
    first = choice.parts[0]
    summary_has_a_part(readings, first, policy)
  } else if not is_outdone(readings, summary, policy) {
    parts_are_counted(readings, choice.parts, summary, summary.span.end, policy)
  }
}

// Steps are only discarded as a summary if it has a part with steps, which isn't a summary itself.
pub proof fn summary_has_a_part(readings: [Reading], summary: Reading, policy: Policy) {
  claim if is_summary(readings, summary, policy) {
    any part in readings {
      is_part(part, summary, policy)
        and not is_summary(readings, part, policy)
        and (part.steps > 0 or summary.steps == 0)
    }
  }

  if every part in readings {
    not is_part(part, summary, policy) or is_summary(readings, part, policy) or part.steps == 0
  } {
    prove every part in once_each(readings) {
      if is_shorter(part, summary) { added_by(readings, part, summary.steps, policy) == 0 }
    }
  }
}

// `is_summary` only differs from README.md's where two parts partly overlap, or where one lies
// within another that can't hold it.
pub proof fn only_summaries_are_found(readings: [Reading], summary: Reading, policy: Policy) {
  require is_summary(readings, summary, policy), are_nested(readings, summary, policy)

  claim sums_up_some(readings, summary, policy)

  enough = readings.first_where(part => {
    is_part(part, summary, policy)
      and part.steps >= summary.steps
      and not is_summary(readings, part, policy)
  })

  if enough is some(part) {
    prove sums_up(readings, Choice { parts: [part] }, summary, policy)
  } else {
    best_parts_add_up(readings, summary, summary.span.end, policy)
  }
}

spec fn parts_of(readings: [Reading], whole: Reading, policy: Policy) -> [Reading] {
  opaque

  claim every part: Reading {
    result.has(part)
      == (readings.has(part)
        and is_part(part, whole, policy)
        and not is_summary(readings, part, policy))
  }

  readings.filter(part => is_part(part, whole, policy) and not is_summary(readings, part, policy))
}

// If two of the parts share a moment, one is a part of the other.
spec fn are_nested(readings: [Reading], whole: Reading, policy: Policy) -> Bool {
  every a in parts_of(readings, whole, policy) {
    every b in parts_of(readings, whole, policy) {
      a.span == b.span
        or a.span.end <= b.span.start
        or b.span.end <= a.span.start
        or is_part(a, b, policy)
        or is_part(b, a, policy)
    }
  }
}

spec fn gives_way(part: Reading, last: Reading) -> Bool {
  if part.span == last.span { return part.steps <= last.steps }
  part.span.end < last.span.end or last.span.covers(part.span)
}

// Of the parts that end last, but no later than `end`, this is the longest, and then the largest.
spec fn last_part(parts: [Reading], end: Moment) -> Reading? {
  claim if result is some(last) { parts.has(last) and last.span.end <= end }
  claim every part in parts {
    part.span.end > end or (result is some(last) and gives_way(part, last))
  }

  part = parts.last() else return none
  others = last_part(parts[..parts.size - 1], end)
  if part.span.end > end { return others }
  if others is some(last) and gives_way(part, last) { last } else { part }
}

// The parts up to `end` that lie within no other.
spec fn best_parts(parts: [Reading], end: Moment, start: Moment) -> [Reading] {
  decreases end.micros() - start.micros()

  claim every index, part in result {
    parts.has(part)
      and part.span.end <= end
      and every earlier in 0..index { result[earlier].span.end <= part.span.start }
  }

  if end <= start { return [] }
  last = last_part(parts, end) else return []
  best_parts(parts, last.span.start, start) + [last]
}

proof fn best_parts_add_up(readings: [Reading], whole: Reading, end: Moment, policy: Policy) {
  spec parts = parts_of(readings, whole, policy)
  spec start = whole.span.start

  require are_nested(readings, whole, policy), not is_outdone(readings, whole, policy)
  require every part in parts { part.span.end <= end or end <= part.span.start }

  decreases end.micros() - whole.span.start.micros()

  claim best_parts(parts, end, start).sum(part => part.steps)
    >= total_within(readings, whole, start, end, policy)

  if last_part(parts, end) is some(last) {
    best_parts_add_up(readings, whole, last.span.start, policy)
    halves_are_all(readings, whole, last.span, end, policy)
    prove not is_replaced(readings, last, whole.steps, policy)
    part_is_all(readings, last, whole, policy)
  }
}

proof fn halves_are_all(
  readings: [Reading],
  whole: Reading,
  last: Span,
  end: Moment,
  policy: Policy,
) {
  require every part in parts_of(readings, whole, policy) {
    part.span.end > end or part.span.end <= last.start or last.covers(part.span)
  }

  claim total_within(readings, whole, whole.span.start, end, policy)
    <= total_within(readings, whole, whole.span.start, last.start, policy)
      + total_within(readings, whole, last.start, last.end, policy)

  prove every part in once_each(readings) {
    if is_shorter(part, whole) and added_by(readings, part, whole.steps, policy) > 0 {
      part.span.end > end or part.span.end <= last.start or last.covers(part.span)
    }
  }
}

proof fn part_is_all(readings: [Reading], part: Reading, whole: Reading, policy: Policy) {
  require are_nested(readings, whole, policy), not is_outdone(readings, whole, policy)
  require is_shorter(part, whole), is_added(readings, part, whole.steps, policy)

  claim total_within(readings, whole, part.span.start, part.span.end, policy) <= part.steps

  same_parts_fit(readings, part, part.steps, whole.steps, policy)
  part_adds_to_its_own(readings, part, whole, policy)
  if part.steps == 0 {
    prove not is_outdone(readings, part, policy)

    prove every inner in once_each(readings) {
      if is_shorter(inner, part) { added_by(readings, inner, 0, policy) == 0 }
    }
  }
}
