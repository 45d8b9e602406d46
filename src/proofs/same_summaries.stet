// Proves which changes to the readings leave the summaries as they were.
part of summaries

proof fn same_terms_add_up(
  a: [Reading],
  f: fn(Reading) -> Int,
  b: [Reading],
  g: fn(Reading) -> Int,
) {
  require every reading: Reading {
    f(reading) == g(reading) and (f(reading) == 0 or a.count_of(reading) == b.count_of(reading))
  }

  claim a.sum(f) == b.sum(g)

  (some_a, some_b) = (a.filter(reading => f(reading) != 0), b.filter(reading => f(reading) != 0))

  permutation_sum(some_a, some_b, f)
}

proof fn shorter_totals_agree(
  a: [Reading],
  policy_a: Policy,
  b: [Reading],
  policy_b: Policy,
  whole: Reading,
) {
  require every part in a + b {
    if is_shorter(part, whole) {
      is_added(a, part, whole.steps, policy_a) == is_added(b, part, whole.steps, policy_b)
        and if is_added(a, part, whole.steps, policy_a) {
          shorter_total(a, part, part.steps, policy_a)
            == shorter_total(b, part, part.steps, policy_b)
        }
    }
  }

  claim shorter_total(a, whole, whole.steps, policy_a)
    == shorter_total(b, whole, whole.steps, policy_b)

  prove every part: Reading {
    if is_shorter(part, whole) {
      added_by(a, part, whole.steps, policy_a) == added_by(b, part, whole.steps, policy_b)
        and (added_by(a, part, whole.steps, policy_a) == 0 or (a.has(part) and b.has(part)))
    }
  }

  same_terms_add_up(
    once_each(a),
    part => added_to(a, whole, part, whole.steps, policy_a),
    once_each(b),
    part => added_to(b, whole, part, whole.steps, policy_b),
  )
}

// It's a summary in both or in neither, and the same is added up for it.
spec fn is_alike(
  a: [Reading],
  policy_a: Policy,
  b: [Reading],
  policy_b: Policy,
  whole: Reading,
) -> Bool {
  is_summary(a, whole, policy_a) == is_summary(b, whole, policy_b)
    and shorter_total(a, whole, whole.steps, policy_a)
      == shorter_total(b, whole, whole.steps, policy_b)
}

// All that matters is which shorter readings there are, and which of those are too fast.
pub proof fn shorter_ones_decide(
  a: [Reading],
  policy_a: Policy,
  b: [Reading],
  policy_b: Policy,
  whole: Reading,
) {
  require every part in a + b {
    if is_shorter(part, whole) {
      a.has(part) and b.has(part) and policy_a.is_too_fast(part) == policy_b.is_too_fast(part)
    }
  }

  decreases whole.span.micros()

  claim is_alike(a, policy_a, b, policy_b, whole)

  prove every part: Reading {
    if is_shorter(part, whole) { is_alike(a, policy_a, b, policy_b, part) }
  } by {
    shorter_ones_decide(a, policy_a, b, policy_b, part)
  }

  shorter_totals_agree(a, policy_a, b, policy_b, whole)
  prove is_outdone(a, whole, policy_a) == is_outdone(b, whole, policy_b)
}

proof fn same_parts_fit(readings: [Reading], whole: Reading, a: Int, b: Int, policy: Policy) {
  require every part in readings {
    if is_shorter(part, whole) and not is_summary(readings, part, policy) {
      fits(part, a, policy) == fits(part, b, policy)
    }
  }

  claim shorter_total(readings, whole, a, policy) == shorter_total(readings, whole, b, policy)

  prove every part in once_each(readings) {
    if is_shorter(part, whole) {
      added_by(readings, part, a, policy) == added_by(readings, part, b, policy)
    }
  }
}

// A summary is still one without all the readings that are too fast and have more steps.
pub proof fn larger_false_steps_never_help(readings: [Reading], summary: Reading, policy: Policy) {
  require is_summary(readings, summary, policy)

  spec rest =
    readings.filter(other => not (policy.is_too_fast(other) and other.steps > summary.steps))
  claim is_summary(rest, summary, policy)

  if rest.first_where(part => is_shorter(part, summary) and part.steps > summary.steps)
      is some(part) {
    parts_make_a_summary(rest, Choice { parts: [part] }, summary, policy)
  } else {
    larger_ones_are_unseen(readings, rest, summary, summary.steps, policy)
  }
}

proof fn larger_ones_are_unseen(
  a: [Reading],
  b: [Reading],
  whole: Reading,
  most: Int,
  policy: Policy,
) {
  require every other: Reading { b.has(other) == (a.has(other) and fits(other, most, policy)) }
  require whole.steps <= most,
    every part in b {
      if is_shorter(part, whole) { part.steps <= most }
    }

  decreases whole.span.micros()

  claim is_alike(a, policy, b, policy, whole)

  prove every part in b {
    if is_shorter(part, whole) { is_alike(a, policy, b, policy, part) }
  } by {
    larger_ones_are_unseen(a, b, part, most, policy)
  }

  shorter_totals_agree(a, policy, b, policy, whole)
  prove is_outdone(a, whole, policy) == is_outdone(b, whole, policy)
}

// A copy may have fewer steps, unless that changes whether it's too fast, which of `all` it can
// hold, or which of them can hold it. So if nothing is too fast, any copy will do.
pub spec fn is_repeat(reading: Reading, other: Reading, all: [Reading], policy: Policy) -> Bool {
  is_copy(reading, other)
    and policy.is_too_fast(reading) == policy.is_too_fast(other)
    and every third in all {
      is_part(third, reading, policy) == is_part(third, other, policy)
        and is_part(reading, third, policy) == is_part(other, third, policy)
    }
}

// Each of these readings is a summary of the others, or a repeat of one.
pub spec fn adds_nothing(readings: [Reading], others: [Reading], policy: Policy) -> Bool {
  every reading in readings {
    is_summary(others, reading, policy)
      or any other in others { is_repeat(reading, other, readings + others, policy) }
  }
}

pub proof fn repeat_of_a_summary_is_one(
  readings: [Reading],
  reading: Reading,
  other: Reading,
  policy: Policy,
) {
  require is_repeat(reading, other, readings, policy), is_summary(readings, other, policy)

  claim is_summary(readings, reading, policy)

  if reading.steps == 0 {
    summary_has_a_part(readings, other, policy)
  } else {
    same_parts_fit(readings, other, reading.steps, other.steps, policy)
  }
}

// Each part of `whole` in `a` has one in `b` that can stand for it.
spec fn has_stand_ins(a: [Reading], b: [Reading], whole: Reading, policy: Policy) -> Bool {
  every part in a {
    if is_part(part, whole, policy) and not is_summary(a, part, policy) {
      any other in b {
        is_copy(part, other)
          and policy.is_too_fast(part) == policy.is_too_fast(other)
          and fits(other, whole.steps, policy)
          and not is_summary(b, other, policy)
      }
    }
  }
}

proof fn stand_ins_are_found(a: [Reading], b: [Reading], whole: Reading, policy: Policy) {
  require adds_nothing(a, b, policy), a.has(whole) or b.has(whole)
  require every part in a {
    if is_shorter(part, whole) { is_summary(a, part, policy) == is_summary(b, part, policy) }
  }

  claim has_stand_ins(a, b, whole, policy)

  prove every part in a {
    every other in b {
      if is_repeat(part, other, a + b, policy) and is_summary(b, other, policy) {
        is_summary(b, part, policy)
      }
    }
  } by {
    repeat_of_a_summary_is_one(b, part, other, policy)
  }
}

proof fn same_one_is_added(
  a: [Reading],
  b: [Reading],
  part: Reading,
  whole: Reading,
  policy: Policy,
) {
  require has_stand_ins(a, b, whole, policy),
    has_stand_ins(b, a, whole, policy),
    is_shorter(part, whole)

  claim if is_added(a, part, whole.steps, policy) { is_added(b, part, whole.steps, policy) }
}

pub proof fn summaries_agree(a: [Reading], b: [Reading], whole: Reading, policy: Policy) {
  require adds_nothing(a, b, policy), adds_nothing(b, a, policy), a.has(whole) or b.has(whole)

  decreases whole.span.micros()

  claim is_alike(a, policy, b, policy, whole)

  prove every part in a + b {
    if is_shorter(part, whole) { is_alike(a, policy, b, policy, part) }
  } by {
    summaries_agree(a, b, part, policy)
  }

  stand_ins_are_found(a, b, whole, policy)
  stand_ins_are_found(b, a, whole, policy)
  prove every part in a + b {
    if is_shorter(part, whole) {
      is_added(a, part, whole.steps, policy) == is_added(b, part, whole.steps, policy)
    }
  } by {
    // Whatever is added in either is added in the other.
    same_one_is_added(a, b, part, whole, policy)
    same_one_is_added(b, a, part, whole, policy)
  }

  shorter_totals_agree(a, policy, b, policy, whole)
  prove is_outdone(a, whole, policy) == is_outdone(b, whole, policy)
}
