// Lemmas for the claims in summaries.stet.
part of summaries

spec fn is_inside(reading: Reading, start: Int, end: Int) -> Bool {
  start <= reading.span.start.micros() and reading.span.end.micros() <= end
}

spec fn total_for(readings: [Reading], span: Span) -> Int {
  total_within(readings, span.start.micros(), span.end.micros())
}

// No reading of `a` within the time has more steps than `b` finds for its span.
spec fn is_explained(a: [Reading], b: [Reading], start: Int, end: Int) -> Bool {
  every reading in a {
    if is_inside(reading, start, end) { reading.steps <= total_for(b, reading.span) }
  }
}

proof fn totals_agree(a: [Reading], b: [Reading], start: Int, end: Int) {
  require is_explained(a, b, start, end), is_explained(b, a, start, end)

  decreases end - start

  claim total_within(a, start, end) == total_within(b, start, end)
  claim shorter_total(a, start, end) == shorter_total(b, start, end)

  if end <= start { return }
  totals_agree(a, b, start + 1, end)
  totals_agree(a, b, start, end - 1)
  totals_agree(a, b, start + 1, end - 1)
}

proof fn nothing_adds_nothing(readings: [Reading], start: Int, end: Int) {
  require every reading in readings { not is_inside(reading, start, end) or reading.steps == 0 }

  decreases end - start

  claim total_within(readings, start, end) == 0 and shorter_total(readings, start, end) == 0

  if end <= start { return }
  nothing_adds_nothing(readings, start + 1, end)
  nothing_adds_nothing(readings, start, end - 1)
  nothing_adds_nothing(readings, start + 1, end - 1)
}

// A reading that no earlier one is around adds the steps that its time lacked.
proof fn one_more(earlier: [Reading], next: Reading, start: Int, end: Int) {
  require every reading in earlier {
    reading.span == next.span or not reading.span.covers(next.span)
  }

  decreases end - start

  claim total_within(earlier + [next], start, end)
    == total_within(earlier, start, end)
      + if is_inside(next, start, end) {
        max(next.steps - total_for(earlier, next.span), 0)
      } else {
        0
      }

  if end <= start { return }
  one_more(earlier, next, start + 1, end)
  one_more(earlier, next, start, end - 1)
  one_more(earlier, next, start + 1, end - 1)
  if is_inside(next, start, end) { totals_grow(earlier, start, end) }
}

// The readings that start at `start` add no less to a longer time.
proof fn first_ones_grow(readings: [Reading], start: Int, middle: Int, end: Int) {
  require start <= middle <= end

  decreases end - middle

  claim total_within(readings, start, end) - total_within(readings, start + 1, end)
    >= total_within(readings, start, middle) - total_within(readings, start + 1, middle)

  if middle < end { first_ones_grow(readings, start, middle, end - 1) }
}

proof fn halves_add_up(readings: [Reading], start: Int, middle: Int, end: Int) {
  require start <= middle <= end

  decreases middle - start

  spec halves = total_within(readings, start, middle) + total_within(readings, middle, end)
  claim total_within(readings, start, end) >= halves
  claim if start < middle < end { shorter_total(readings, start, end) >= halves }

  if start == middle { return }
  halves_add_up(readings, start + 1, middle, end)
  if middle < end { first_ones_grow(readings, start, middle, end - 1) }
}

proof fn totals_grow(readings: [Reading], start: Int, end: Int) {
  require start < end

  claim shorter_total(readings, start, end) >= 0

  if start + 1 < end { halves_add_up(readings, start, start + 1, end) }
}

spec fn is_total(total: Steps?, readings: [Reading], span: Span) -> Bool {
  if total is some(steps) {
    has_shorter(readings, span)
      and steps == shorter_total(readings, span.start.micros(), span.end.micros())
  } else {
    not has_shorter(readings, span)
  }
}

spec fn slot_of(ends: [Moment], reading: Reading) -> Int {
  opaque
  ends.partition_point(end => end <= reading.span.end) - 1
}

proof fn slots_follow_ends(ends: [Moment], a: Reading, b: Reading) {
  require ends.is_sorted(), ends.has(a.span.end), ends.has(b.span.end)

  claim 0 <= slot_of(ends, a) < ends.size and 0 <= slot_of(ends, b) < ends.size
  claim (slot_of(ends, a) <= slot_of(ends, b)) == (a.span.end <= b.span.end)
}

proof fn next_one_adds(sorted: [Reading], ends: [Moment], index: Int) {
  require 0 <= index < sorted.size, ends.is_sorted()
  require every later, reading in sorted {
    ends.has(reading.span.end) and every earlier in 0..later {
      other = sorted[earlier].span
      other.start > reading.span.start
        or (other.start == reading.span.start and other.end <= reading.span.end)
    }
  }

  spec next = sorted[index]
  spec steps = max(next.steps - total_for(sorted[..index], next.span), 0)
  claim every later in index..sorted.size {
    span = sorted[later].span
    0 <= slot_of(ends, sorted[later]) < ends.size
      and total_for(sorted[..index + 1], span)
        == total_for(sorted[..index], span)
          + if slot_of(ends, next) <= slot_of(ends, sorted[later]) { steps } else { 0 }
  } by {
    slots_follow_ends(ends, next, sorted[later])
    one_more(
      sorted[..index],
      next,
      sorted[later].span.start.micros(),
      sorted[later].span.end.micros(),
    )
  }
}

proof fn shorter_ones_decide(earlier: [Reading], readings: [Reading], span: Span) {
  require every reading in earlier { readings.has(reading) and reading.span != span }
  require every reading in readings { not is_shorter(reading, span) or earlier.has(reading) }

  claim total_for(earlier, span) == shorter_total(readings, span.start.micros(), span.end.micros())

  (start, end) = (span.start.micros(), span.end.micros())
  totals_agree(earlier, readings, start + 1, end)
  totals_agree(earlier, readings, start, end - 1)
  totals_agree(earlier, readings, start + 1, end - 1)
  totals_grow(earlier, start, end)
}

// No summary is missed, however the device's readings overlap.
pub proof fn every_summary_is_found(readings: [Reading], summary: Reading) {
  claim if sums_up_some(readings, summary) { is_summary(readings, summary) }

  prove every choice: Choice {
    if sums_up(readings, choice, summary) { is_summary(readings, summary) }
  } by {
    parts_make_a_summary(readings, choice, summary)
  }
}

proof fn parts_make_a_summary(readings: [Reading], choice: Choice, summary: Reading) {
  require sums_up(readings, choice, summary)

  claim is_summary(readings, summary)

  parts = choice.parts
  own = readings_from(readings, summary.device)
  (start, end) = (summary.span.start.micros(), summary.span.end.micros())
  last = parts[parts.size - 1]
  if last.span.start > summary.span.start {
    middle = last.span.start.micros()
    parts_fit(own, parts[..parts.size - 1], start, middle)
    parts_fit(own, [last], middle, end)
    halves_add_up(own, start, middle, end)
  } else {
    prove parts.size == 1 by { prove is_shorter(parts[0], summary.span) }
    halves_add_up(own, start, last.span.end.micros(), end)
  }
}

proof fn parts_fit(readings: [Reading], parts: [Reading], start: Int, end: Int) {
  require every index, part in parts {
    readings.has(part)
      and is_inside(part, start, end)
      and every earlier in 0..index { parts[earlier].span.end <= part.span.start }
  }

  decreases parts.size

  claim parts.sum(part => part.steps) <= total_within(readings, start, end)

  last = parts.last() else return
  parts_fit(readings, parts[..parts.size - 1], start, last.span.start.micros())
  halves_add_up(readings, start, last.span.start.micros(), end)
  halves_add_up(readings, last.span.start.micros(), last.span.end.micros(), end)
}

// Steps are only discarded as a summary if their own device has a shorter reading with steps.
pub proof fn summary_has_a_walk(readings: [Reading], summary: Reading) {
  claim if is_summary(readings, summary) and summary.steps > 0 {
    any walk in readings {
      walk.device == summary.device and is_shorter(walk, summary.span) and walk.steps > 0
    }
  }

  own = readings_from(readings, summary.device)
  (start, end) = (summary.span.start.micros(), summary.span.end.micros())
  if every reading in own { not is_shorter(reading, summary.span) or reading.steps == 0 } {
    nothing_adds_nothing(own, start + 1, end)
  }
}

pub proof fn summaries_agree(a: [Reading], b: [Reading], reading: Reading) {
  require adds_nothing(a, b), adds_nothing(b, a)

  claim is_summary(a, reading) == is_summary(b, reading)

  others_explain(a, b, reading)
  others_explain(b, a, reading)
  (own_a, own_b) = (readings_from(a, reading.device), readings_from(b, reading.device))
  totals_agree(own_a, own_b, reading.span.start.micros(), reading.span.end.micros())
}

proof fn others_explain(a: [Reading], b: [Reading], reading: Reading) {
  require adds_nothing(a, b)

  spec own_a = readings_from(a, reading.device)
  spec own_b = readings_from(b, reading.device)
  claim every other in own_a { other.steps <= total_for(own_b, other.span) }
  claim if has_shorter(own_a, reading.span) { has_shorter(own_b, reading.span) }
}

// The simpler rule only differs from README.md's where the shorter readings partly overlap.
pub proof fn only_summaries_are_found(readings: [Reading], summary: Reading) {
  spec own = readings_from(readings, summary.device)
  spec start = summary.span.start.micros()
  spec end = summary.span.end.micros()

  require is_summary(readings, summary), are_nested(own, start, end)

  claim sums_up_some(readings, summary)

  if summary.steps == 0 {
    if own.first_where(part => is_shorter(part, summary.span)) is some(part) {
      prove sums_up(readings, Choice { parts: [part] }, summary)
    }

    return
  }

  middle = clean_cut(own, start, end)
  cut_is_clean(own, start, end)
  best_parts_add_up(own, start, middle)
  best_parts_add_up(own, middle, end)
  parts = best_parts(own, start, middle) + best_parts(own, middle, end)
  prove sums_up(readings, Choice { parts }, summary)
}

// No two of the readings within the time partly overlap.
spec fn are_nested(readings: [Reading], start: Int, end: Int) -> Bool {
  every a in readings {
    every b in readings {
      not (is_inside(a, start, end)
        and is_inside(b, start, end)
        and a.span.start < b.span.start < a.span.end < b.span.end)
    }
  }
}

// The end of the longest shorter reading that begins at `start`, or else the next microsecond.
spec fn clean_cut(readings: [Reading], start: Int, end: Int) -> Int {
  claim start < result and (result == start + 1 or result < end)
  claim result == start + 1 or any reading in readings { is_for(reading, start, result) }
  claim every reading in readings {
    not (reading.span.start.micros() == start and result < reading.span.end.micros() < end)
  }

  last = readings.last() else return start + 1
  others = clean_cut(readings[..readings.size - 1], start, end)
  stop = last.span.end.micros()
  if last.span.start.micros() == start and others < stop < end { stop } else { others }
}

proof fn cut_is_clean(readings: [Reading], start: Int, end: Int) {
  require start + 1 < end, are_nested(readings, start, end)

  spec middle = clean_cut(readings, start, end)
  claim shorter_total(readings, start, end)
    == total_within(readings, start, middle) + total_within(readings, middle, end)

  halves_are_all(readings, start, middle, end)
}

proof fn halves_are_all(readings: [Reading], start: Int, middle: Int, end: Int) {
  require start < middle < end,
    every reading in readings {
      if is_inside(reading, start, end) and not is_for(reading, start, end) {
        reading.span.end.micros() <= middle or middle <= reading.span.start.micros()
      }
    }

  decreases end - start

  claim shorter_total(readings, start, end)
    == total_within(readings, start, middle) + total_within(readings, middle, end)

  if start + 1 < middle { halves_are_all(readings, start + 1, middle, end) }
  if middle < end - 1 { halves_are_all(readings, start, middle, end - 1) }
  if start + 1 < middle < end - 1 { halves_are_all(readings, start + 1, middle, end - 1) }
}

spec fn best_parts(readings: [Reading], start: Int, end: Int) -> [Reading] {
  decreases end - start

  total = total_within(readings, start, end)
  if readings.find_where(whole => is_for(whole, start, end) and whole.steps == total) is some(at) {
    return [readings[at]]
  }

  if end <= start + 1 { return [] }
  middle = clean_cut(readings, start, end)
  best_parts(readings, start, middle) + best_parts(readings, middle, end)
}

proof fn best_parts_add_up(readings: [Reading], start: Int, end: Int) {
  require are_nested(readings, start, end)

  decreases end - start

  spec parts = best_parts(readings, start, end)
  claim parts.sum(part => part.steps) == total_within(readings, start, end)
  claim every index, part in parts {
    readings.has(part)
      and is_inside(part, start, end)
      and every earlier in 0..index { parts[earlier].span.end <= part.span.start }
  }

  if end <= start + 1 { return }
  middle = clean_cut(readings, start, end)
  cut_is_clean(readings, start, end)
  best_parts_add_up(readings, start, middle)
  best_parts_add_up(readings, middle, end)
}
