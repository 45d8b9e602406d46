// Proves which changes to the readings leave the summaries as they were.
part of summaries

proof fn same_terms_add_up(
  a: [Reading],
  f: fn(Reading) -> Int,
  b: [Reading],
  g: fn(Reading) -> Int,
) {
  require every reading: Reading {
    f(reading) == g(reading) and (f(reading) == 0 or a.count_of(reading) == b.count_of(reading))
  }

  claim a.sum(f) == b.sum(g)

  (some_a, some_b) = (a.filter(reading => f(reading) != 0), b.filter(reading => f(reading) != 0))

  permutation_sum(some_a, some_b, f)
}

proof fn totals_agree(a: [Reading], trust_a: Trust, b: [Reading], trust_b: Trust, whole: Reading) {
  require every part in a + b {
    if is_shorter(part, whole) {
      is_added(a, part, whole.steps, trust_a) == is_added(b, part, whole.steps, trust_b)
        and if is_added(a, part, whole.steps, trust_a) {
          shorter_total(a, part, part.steps, trust_a) == shorter_total(b, part, part.steps, trust_b)
        }
    }
  }

  claim shorter_total(a, whole, whole.steps, trust_a)
    == shorter_total(b, whole, whole.steps, trust_b)

  prove every part: Reading {
    if is_shorter(part, whole) {
      added_by(a, part, whole.steps, trust_a) == added_by(b, part, whole.steps, trust_b)
        and (added_by(a, part, whole.steps, trust_a) == 0 or (a.has(part) and b.has(part)))
    }
  }

  same_terms_add_up(
    once_each(a),
    part => added_to(a, whole, part, whole.steps, trust_a),
    once_each(b),
    part => added_to(b, whole, part, whole.steps, trust_b),
  )
}

// It's a summary in both or in neither, and the same is added up for it.
spec fn is_alike(
  a: [Reading],
  trust_a: Trust,
  b: [Reading],
  trust_b: Trust,
  whole: Reading,
) -> Bool {
  is_summary(a, whole, trust_a) == is_summary(b, whole, trust_b)
    and shorter_total(a, whole, whole.steps, trust_a)
      == shorter_total(b, whole, whole.steps, trust_b)
}

// All that matters is which shorter readings there are, and which of those are too fast.
pub proof fn shorter_ones_decide(
  a: [Reading],
  trust_a: Trust,
  b: [Reading],
  trust_b: Trust,
  whole: Reading,
) {
  require every part in a + b {
    if is_shorter(part, whole) {
      a.has(part) and b.has(part) and trust_a.is_too_fast(part) == trust_b.is_too_fast(part)
    }
  }

  decreases whole.span.micros()

  claim is_alike(a, trust_a, b, trust_b, whole)

  prove every part: Reading {
    if is_shorter(part, whole) { is_alike(a, trust_a, b, trust_b, part) }
  } by {
    shorter_ones_decide(a, trust_a, b, trust_b, part)
  }

  totals_agree(a, trust_a, b, trust_b, whole)
  prove is_outdone(a, whole, trust_a) == is_outdone(b, whole, trust_b)
}

proof fn same_parts_fit(readings: [Reading], whole: Reading, a: Int, b: Int, trust: Trust) {
  require every part in readings {
    if is_shorter(part, whole) and not is_summary(readings, part, trust) {
      fits(part, a, trust) == fits(part, b, trust)
    }
  }

  claim shorter_total(readings, whole, a, trust) == shorter_total(readings, whole, b, trust)

  prove every part in once_each(readings) {
    if is_shorter(part, whole) {
      added_by(readings, part, a, trust) == added_by(readings, part, b, trust)
    }
  }
}

// A summary is still one without all the readings that are too fast and have more steps.
pub proof fn larger_false_steps_never_help(readings: [Reading], summary: Reading, trust: Trust) {
  require is_summary(readings, summary, trust)

  spec rest =
    readings.filter(other => not (trust.is_too_fast(other) and other.steps > summary.steps))
  claim is_summary(rest, summary, trust)

  if rest.first_where(part => is_shorter(part, summary) and part.steps > summary.steps)
      is some(part) {
    parts_make_a_summary(rest, Choice { parts: [part] }, summary, trust)
  } else {
    larger_ones_are_unseen(readings, rest, summary, summary.steps, trust)
  }
}

proof fn larger_ones_are_unseen(
  a: [Reading],
  b: [Reading],
  whole: Reading,
  most: Int,
  trust: Trust,
) {
  require every other: Reading { b.has(other) == (a.has(other) and fits(other, most, trust)) }
  require whole.steps <= most,
    every part in b {
      if is_shorter(part, whole) { part.steps <= most }
    }

  decreases whole.span.micros()

  claim is_alike(a, trust, b, trust, whole)

  prove every part in b {
    if is_shorter(part, whole) { is_alike(a, trust, b, trust, part) }
  } by {
    larger_ones_are_unseen(a, b, part, most, trust)
  }

  totals_agree(a, trust, b, trust, whole)
  prove is_outdone(a, whole, trust) == is_outdone(b, whole, trust)
}

// A copy may have fewer steps, unless that changes whether it's too fast, which of `all` it can
// hold, or which of them can hold it. So if nothing is too fast, any copy will do.
pub spec fn is_repeat(reading: Reading, other: Reading, all: [Reading], trust: Trust) -> Bool {
  is_copy(reading, other)
    and trust.is_too_fast(reading) == trust.is_too_fast(other)
    and every third in all {
      is_part(third, reading, trust) == is_part(third, other, trust)
        and is_part(reading, third, trust) == is_part(other, third, trust)
    }
}

// Each of these readings is a summary of the others, or a repeat of one.
pub spec fn adds_nothing(readings: [Reading], others: [Reading], trust: Trust) -> Bool {
  every reading in readings {
    is_summary(others, reading, trust)
      or any other in others { is_repeat(reading, other, readings + others, trust) }
  }
}

pub proof fn repeat_of_a_summary_is_one(
  readings: [Reading],
  reading: Reading,
  other: Reading,
  trust: Trust,
) {
  require is_repeat(reading, other, readings, trust), is_summary(readings, other, trust)

  claim is_summary(readings, reading, trust)

  if reading.steps == 0 {
    summary_has_a_part(readings, other, trust)
  } else {
    same_parts_fit(readings, other, reading.steps, other.steps, trust)
  }
}

// Each part of `whole` in `a` has one in `b` that can stand for it.
spec fn has_stand_ins(a: [Reading], b: [Reading], whole: Reading, trust: Trust) -> Bool {
  every part in a {
    if is_part(part, whole, trust) and not is_summary(a, part, trust) {
      any other in b {
        is_copy(part, other)
          and trust.is_too_fast(part) == trust.is_too_fast(other)
          and fits(other, whole.steps, trust)
          and not is_summary(b, other, trust)
      }
    }
  }
}

proof fn stand_ins_are_found(a: [Reading], b: [Reading], whole: Reading, trust: Trust) {
  require adds_nothing(a, b, trust), a.has(whole) or b.has(whole)
  require every part in a {
    if is_shorter(part, whole) { is_summary(a, part, trust) == is_summary(b, part, trust) }
  }

  claim has_stand_ins(a, b, whole, trust)

  prove every part in a {
    every other in b {
      if is_repeat(part, other, a + b, trust) and is_summary(b, other, trust) {
        is_summary(b, part, trust)
      }
    }
  } by {
    repeat_of_a_summary_is_one(b, part, other, trust)
  }
}

proof fn same_one_is_added(
  a: [Reading],
  b: [Reading],
  part: Reading,
  whole: Reading,
  trust: Trust,
) {
  require has_stand_ins(a, b, whole, trust),
    has_stand_ins(b, a, whole, trust),
    is_shorter(part, whole)

  claim if is_added(a, part, whole.steps, trust) { is_added(b, part, whole.steps, trust) }
}

pub proof fn summaries_agree(a: [Reading], b: [Reading], whole: Reading, trust: Trust) {
  require adds_nothing(a, b, trust), adds_nothing(b, a, trust), a.has(whole) or b.has(whole)

  decreases whole.span.micros()

  claim is_alike(a, trust, b, trust, whole)

  prove every part in a + b {
    if is_shorter(part, whole) { is_alike(a, trust, b, trust, part) }
  } by {
    summaries_agree(a, b, part, trust)
  }

  stand_ins_are_found(a, b, whole, trust)
  stand_ins_are_found(b, a, whole, trust)
  prove every part in a + b {
    if is_shorter(part, whole) {
      is_added(a, part, whole.steps, trust) == is_added(b, part, whole.steps, trust)
    }
  } by {
    // Whatever is added in either is added in the other.
    same_one_is_added(a, b, part, whole, trust)
    same_one_is_added(b, a, part, whole, trust)
  }

  totals_agree(a, trust, b, trust, whole)
  prove is_outdone(a, whole, trust) == is_outdone(b, whole, trust)
}
