// Proves that the rule which finds summaries agrees with README.md's.
part of summaries

spec fn is_inside(reading: Reading, start: Moment, end: Moment) -> Bool {
  start <= reading.span.start and reading.span.end <= end
}

// What's added up for `whole` within some of its time.
spec fn total_within(
  readings: [Reading],
  whole: Reading,
  start: Moment,
  end: Moment,
  trust: Trust,
) -> Int {
  opaque

  claim result >= 0

  once_each(readings).sum(part => {
    if is_shorter(part, whole) and is_inside(part, start, end) {
      added_by(readings, part, whole.steps, trust)
    } else {
      0
    }
  })
}

proof fn halves_add_up(
  readings: [Reading],
  whole: Reading,
  start: Moment,
  middle: Moment,
  end: Moment,
  trust: Trust,
) {
  require start <= middle <= end

  claim total_within(readings, whole, start, end, trust)
    >= total_within(readings, whole, start, middle, trust)
      + total_within(readings, whole, middle, end, trust)
}

// Within a part's time, there's what it adds and what the shorter ones do.
proof fn part_adds_to_its_own(readings: [Reading], part: Reading, whole: Reading, trust: Trust) {
  require readings.has(part), is_shorter(part, whole)

  spec within = total_within(readings, whole, part.span.start, part.span.end, trust)
  spec own = added_by(readings, part, whole.steps, trust)
  claim within >= shorter_total(readings, part, whole.steps, trust) + own
  claim if is_added(readings, part, whole.steps, trust) {
    within == shorter_total(readings, part, whole.steps, trust) + own
  } by {
    prove every other in once_each(readings) {
      if other.device == part.device and other.span == part.span and other != part {
        added_by(readings, other, whole.steps, trust) == 0
      }
    }
  }

  sum_of_one(once_each(readings), part, own)
}

proof fn sum_of_one(readings: [Reading], part: Reading, amount: Int) {
  require readings.count_of(part) <= 1

  claim readings.sum(other => if other == part { amount } else { 0 })
    == if readings.has(part) { amount } else { 0 }

  if readings.size > 0 { sum_of_one(readings[..readings.size - 1], part, amount) }
}

// All of a part's steps are added up within its time.
proof fn part_is_counted(readings: [Reading], part: Reading, whole: Reading, trust: Trust) {
  require counts_in_full(readings, part, whole, trust), not is_outdone(readings, whole, trust)

  decreases (part.span.micros(), max(whole.steps - part.steps, 0))

  claim total_within(readings, whole, part.span.start, part.span.end, trust) >= part.steps

  larger = readings.first_where(other => {
    other != part
      and other.device == part.device
      and part.span.covers(other.span)
      and other.steps >= part.steps
      and fits(other, whole.steps, trust)
      and not is_summary(readings, other, trust)
  })

  if larger is some(other) {
    part_is_counted(readings, other, whole, trust)
  } else {
    same_parts_fit(readings, part, part.steps, whole.steps, trust)
    part_adds_to_its_own(readings, part, whole, trust)
  }
}

proof fn parts_are_counted(
  readings: [Reading],
  parts: [Reading],
  whole: Reading,
  end: Moment,
  trust: Trust,
) {
  require not is_outdone(readings, whole, trust)
  require every index, part in parts {
    counts_in_full(readings, part, whole, trust)
      and part.span.end <= end
      and every earlier in 0..index { parts[earlier].span.end <= part.span.start }
  }

  decreases parts.size

  claim parts.sum(part => part.steps) <= total_within(readings, whole, whole.span.start, end, trust)

  last = parts.last() else return
  parts_are_counted(readings, parts[..parts.size - 1], whole, last.span.start, trust)
  part_is_counted(readings, last, whole, trust)
  halves_add_up(readings, whole, whole.span.start, last.span.start, end, trust)
}

proof fn all_are_within(readings: [Reading], whole: Reading, trust: Trust) {
  claim total_within(readings, whole, whole.span.start, whole.span.end, trust)
    == shorter_total(readings, whole, whole.steps, trust)
}

// No summary is missed, however the device's readings overlap.
pub proof fn every_summary_is_found(readings: [Reading], summary: Reading, trust: Trust) {
  claim if sums_up_some(readings, summary, trust) { is_summary(readings, summary, trust) }

  prove every choice: Choice {
    if sums_up(readings, choice, summary, trust) { is_summary(readings, summary, trust) }
  } by {
    parts_make_a_summary(readings, choice, summary, trust)
  }
}

proof fn parts_make_a_summary(readings: [Reading], choice: Choice, summary: Reading, trust: Trust) {
  require sums_up(readings, choice, summary, trust)

  claim is_summary(readings, summary, trust)

  if summary.steps == 0 {
    first = choice.parts[0]
    summary_has_a_part(readings, first, trust)
  } else if not is_outdone(readings, summary, trust) {
    parts_are_counted(readings, choice.parts, summary, summary.span.end, trust)
  }
}

// Steps are only discarded as a summary if it has a part with steps, which isn't a summary itself.
pub proof fn summary_has_a_part(readings: [Reading], summary: Reading, trust: Trust) {
  claim if is_summary(readings, summary, trust) {
    any part in readings {
      is_part(part, summary, trust)
        and not is_summary(readings, part, trust)
        and (part.steps > 0 or summary.steps == 0)
    }
  }

  if every part in readings {
    not is_part(part, summary, trust) or is_summary(readings, part, trust) or part.steps == 0
  } {
    prove every part in once_each(readings) {
      if is_shorter(part, summary) { added_by(readings, part, summary.steps, trust) == 0 }
    }
  }
}

// The simpler rule only differs from README.md's where two parts partly overlap, or where one lies
// within another that can't hold it.
pub proof fn only_summaries_are_found(readings: [Reading], summary: Reading, trust: Trust) {
  require is_summary(readings, summary, trust), are_nested(readings, summary, trust)

  claim sums_up_some(readings, summary, trust)

  enough = readings.first_where(part => {
    is_part(part, summary, trust)
      and part.steps >= summary.steps
      and not is_summary(readings, part, trust)
  })

  if enough is some(part) {
    prove sums_up(readings, Choice { parts: [part] }, summary, trust)
  } else {
    all_are_within(readings, summary, trust)
    best_parts_add_up(readings, summary, summary.span.end, trust)
  }
}

spec fn parts_of(readings: [Reading], whole: Reading, trust: Trust) -> [Reading] {
  opaque

  claim every part: Reading {
    result.has(part)
      == (readings.has(part)
        and is_part(part, whole, trust)
        and not is_summary(readings, part, trust))
  }

  readings.filter(part => is_part(part, whole, trust) and not is_summary(readings, part, trust))
}

// If two of the parts share a moment, one is a part of the other.
spec fn are_nested(readings: [Reading], whole: Reading, trust: Trust) -> Bool {
  every a in parts_of(readings, whole, trust) {
    every b in parts_of(readings, whole, trust) {
      a.span == b.span
        or a.span.end <= b.span.start
        or b.span.end <= a.span.start
        or is_part(a, b, trust)
        or is_part(b, a, trust)
    }
  }
}

spec fn gives_way(part: Reading, last: Reading) -> Bool {
  if part.span == last.span { return part.steps <= last.steps }
  part.span.end < last.span.end or last.span.covers(part.span)
}

// Of the parts that end last, but no later than `end`, this is the longest, and then the largest.
spec fn last_part(parts: [Reading], end: Moment) -> Reading? {
  claim if result is some(last) { parts.has(last) and last.span.end <= end }
  claim every part in parts {
    part.span.end > end or (result is some(last) and gives_way(part, last))
  }

  part = parts.last() else return none
  others = last_part(parts[..parts.size - 1], end)
  if part.span.end > end { return others }
  if others is some(last) and gives_way(part, last) { last } else { part }
}

// The parts up to `end` that lie within no other.
spec fn best_parts(parts: [Reading], end: Moment, start: Moment) -> [Reading] {
  decreases end.micros() - start.micros()

  claim every index, part in result {
    parts.has(part)
      and part.span.end <= end
      and every earlier in 0..index { result[earlier].span.end <= part.span.start }
  }

  if end <= start { return [] }
  last = last_part(parts, end) else return []
  best_parts(parts, last.span.start, start) + [last]
}

proof fn best_parts_add_up(readings: [Reading], whole: Reading, end: Moment, trust: Trust) {
  spec parts = parts_of(readings, whole, trust)
  spec start = whole.span.start

  require are_nested(readings, whole, trust), not is_outdone(readings, whole, trust)
  require every part in parts { part.span.end <= end or end <= part.span.start }

  decreases end.micros() - whole.span.start.micros()

  claim best_parts(parts, end, start).sum(part => part.steps)
    >= total_within(readings, whole, start, end, trust)

  if last_part(parts, end) is some(last) {
    best_parts_add_up(readings, whole, last.span.start, trust)
    halves_are_all(readings, whole, last.span, end, trust)
    prove not is_replaced(readings, last, whole.steps, trust)
    part_is_all(readings, last, whole, trust)
  }
}

proof fn halves_are_all(
  readings: [Reading],
  whole: Reading,
  last: Span,
  end: Moment,
  trust: Trust,
) {
  require every part in parts_of(readings, whole, trust) {
    part.span.end > end or part.span.end <= last.start or last.covers(part.span)
  }

  claim total_within(readings, whole, whole.span.start, end, trust)
    <= total_within(readings, whole, whole.span.start, last.start, trust)
      + total_within(readings, whole, last.start, last.end, trust)

  prove every part in once_each(readings) {
    if is_shorter(part, whole) and added_by(readings, part, whole.steps, trust) > 0 {
      part.span.end > end or part.span.end <= last.start or last.covers(part.span)
    }
  }
}

proof fn part_is_all(readings: [Reading], part: Reading, whole: Reading, trust: Trust) {
  require are_nested(readings, whole, trust), not is_outdone(readings, whole, trust)
  require is_shorter(part, whole), is_added(readings, part, whole.steps, trust)

  claim total_within(readings, whole, part.span.start, part.span.end, trust) <= part.steps

  same_parts_fit(readings, part, part.steps, whole.steps, trust)
  part_adds_to_its_own(readings, part, whole, trust)
  if part.steps == 0 {
    prove not is_outdone(readings, part, trust)

    prove every inner in once_each(readings) {
      if is_shorter(inner, part) { added_by(readings, inner, 0, trust) == 0 }
    }
  }
}
