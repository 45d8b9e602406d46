// Lemmas for the loop in `find_in_order`.
part of summaries

spec fn added_to(
  readings: [Reading],
  whole: Reading,
  part: Reading,
  steps: Int,
  policy: Policy,
) -> Int {
  if is_shorter(part, whole) { added_by(readings, part, steps, policy) } else { 0 }
}

proof fn shorter_total_is_a_sum(readings: [Reading], whole: Reading, steps: Int, policy: Policy) {
  about shorter_total(readings, whole, steps, policy)

  claim shorter_total(readings, whole, steps, policy)
    == once_each(readings).sum(part => added_to(readings, whole, part, steps, policy))
}

spec fn are_from_one_device(readings: [Reading]) -> Bool {
  every reading in readings { reading.device == readings[0].device }
}

spec fn are_in_order(readings: [Reading]) -> Bool {
  every later in 0..readings.size {
    every earlier in 0..later { comes_before(readings[earlier], readings[later]) }
  }
}

spec fn comes_before(a: Reading, b: Reading) -> Bool {
  if a.span.start != b.span.start { return a.span.start > b.span.start }
  if a.span.end != b.span.end { a.span.end < b.span.end } else { a.steps < b.steps }
}

// Each tree has a term for holding what it should, a lemma for what's read from it, and one for
// keeping it right. `walks` is first, and then `parts`.

spec fn is_walk(readings: [Reading], reading: Reading, policy: Policy) -> Bool {
  not policy.is_too_fast(reading) and not is_summary(readings, reading, policy)
}

// The most steps of a walk that's over by `end`, among the first `count` readings, or else -1.
spec fn largest_walk(end: Int, readings: [Reading], count: Int, policy: Policy) -> Int {
  decreases count

  if not (0 < count <= readings.size) { return -1 }
  last = readings[count - 1]
  others = largest_walk(end, readings, count - 1, policy)
  if is_walk(readings, last, policy) and last.span.end.micros() <= end {
    max(others, last.steps)
  } else {
    others
  }
}

proof fn largest_walk_reaches(
  end: Int,
  readings: [Reading],
  count: Int,
  steps: Int,
  policy: Policy,
) {
  require 0 <= count <= readings.size, steps >= 0

  claim (largest_walk(end, readings, count, policy) >= steps) == any at in 0..count {
    is_walk(readings, readings[at], policy)
      and readings[at].span.end.micros() <= end
      and readings[at].steps >= steps
  }

  if count > 0 {
    largest_walk_reaches(end, readings, count - 1, steps, policy)
  }
}

spec fn has_walks(walks: PrefixTree, readings: [Reading], count: Int, policy: Policy) -> Bool {
  opaque
  walks.measure == :largest and every end: Int {
    walks.within(end) == largest_walk(end, readings, count, policy)
  }
}

proof fn walks_are_read(walks: PrefixTree, readings: [Reading], index: Int, policy: Policy) {
  require are_from_one_device(readings), are_in_order(readings), 0 <= index < readings.size
  require has_walks(walks, readings, index, policy)

  spec next = readings[index]
  claim walks.measure == :largest
  claim (walks.within(next.span.end.micros()) >= next.steps) == is_outdone(readings, next, policy)

  largest_walk_reaches(next.span.end.micros(), readings, index, next.steps, policy)
}

proof fn walks_are_kept(
  before: PrefixTree,
  after: PrefixTree,
  readings: [Reading],
  index: Int,
  policy: Policy,
) {
  require 0 <= index < readings.size, has_walks(before, readings, index, policy)

  spec next = readings[index]

  require after.measure == before.measure,
    every end: Int {
      is_within = is_walk(readings, next, policy) and next.span.end.micros() <= end
      after.within(end)
        == if is_within { max(before.within(end), next.steps) } else { before.within(end) }
    }

  claim has_walks(after, readings, index + 1, policy)
}

// What the first `count` readings add to a corner.
spec fn sum_of_first(readings: [Reading], count: Int, corner: Cell, policy: Policy) -> Int {
  if not (0 <= count <= readings.size) { return 0 }
  readings[..count].sum(part => {
    if part.span.end.micros() <= corner.column {
      added_by(readings, part, corner.row, policy)
    } else {
      0
    }
  })
}

// `same_time` is what's added at the last reading's times. The sums also have it wherever a later
// reading is still to replace it.
spec fn has_sums(
  sums: GridSums,
  same_time: Int,
  readings: [Reading],
  count: Int,
  policy: Policy,
) -> Bool {
  opaque
  if not (0 < count <= readings.size) {
    return same_time == 0 and every corner: Cell { sums.within(corner) == 0 }
  }

  every corner: Cell {
    corner.row < 0 or is_right_at(corner, sums.within(corner), same_time, readings, count, policy)
  }
}

spec fn is_right_at(
  corner: Cell,
  sum: Int,
  same_time: Int,
  readings: [Reading],
  count: Int,
  policy: Policy,
) -> Bool {
  last = readings.get(count - 1) else return false
  end = last.span.end.micros()
  is_pending = end <= corner.column and is_replaced(readings, last, corner.row, policy)
  sum == sum_of_first(readings, count, corner, policy) + (if is_pending { same_time } else { 0 })
    and if corner.column == end and corner.row >= last.steps {
      sum == shorter_total(readings, last, corner.row, policy) + same_time
    }
}

spec fn follows_a_copy(readings: [Reading], index: Int) -> Bool {
  0 < index < readings.size and readings[index - 1].span == readings[index].span
}

proof fn earlier_ones_are_shorter(readings: [Reading], index: Int, corner: Cell, policy: Policy) {
  require are_from_one_device(readings), are_in_order(readings), 0 <= index < readings.size
  require not follows_a_copy(readings, index), corner.column == readings[index].span.end.micros()

  spec next = readings[index]
  claim sum_of_first(readings, index, corner, policy)
    == shorter_total(readings, next, corner.row, policy)

  prove every reading: Reading { readings.count_of(reading) <= 1 }
  prove is_permutation(readings, once_each(readings))

  prove every at, part in readings {
    is_shorter(part, next) == (at < index and part.span.end.micros() <= corner.column)
  }

  prove readings[index..].sum(part => added_to(readings, next, part, corner.row, policy)) == 0

  prove readings[..index].sum(part => added_to(readings, next, part, corner.row, policy))
    == sum_of_first(readings, index, corner, policy)
}

// Restates the sums in terms of the next reading.
proof fn sums_are_read(
  sums: GridSums,
  same_time: Int,
  readings: [Reading],
  index: Int,
  corner: Cell,
  policy: Policy,
) {
  require are_from_one_device(readings), are_in_order(readings), 0 <= index < readings.size
  require has_sums(sums, same_time, readings, index, policy), corner.row >= 0

  spec next = readings[index]
  spec pending = if follows_a_copy(readings, index) { same_time } else { 0 }
  spec is_pending = next.span.end.micros() <= corner.column
    and (is_replaced(readings, next, corner.row, policy)
      or (fits(next, corner.row, policy) and not is_summary(readings, next, policy)))
  claim index > 0 or same_time == 0
  claim sums.within(corner)
    == sum_of_first(readings, index, corner, policy) + if is_pending { pending } else { 0 }
  claim if corner.column == next.span.end.micros() and corner.row >= next.steps {
    sums.within(corner) == shorter_total(readings, next, corner.row, policy) + pending
  }

  if index > 0 {
    prove is_right_at(corner, sums.within(corner), same_time, readings, index, policy)
  }

  if not follows_a_copy(readings, index) and corner.column == next.span.end.micros() {
    earlier_ones_are_shorter(readings, index, corner, policy)
  }
}

proof fn sums_are_kept(
  before: GridSums,
  same_time_before: Int,
  after: GridSums,
  same_time: Int,
  readings: [Reading],
  index: Int,
  policy: Policy,
) {
  require are_from_one_device(readings), are_in_order(readings), 0 <= index < readings.size
  require has_sums(before, same_time_before, readings, index, policy)

  spec next = readings[index]
  spec pending = if follows_a_copy(readings, index) { same_time_before } else { 0 }

  require same_time
    == if is_summary(readings, next, policy) {
      pending
    } else {
      max(next.steps - shorter_total(readings, next, next.steps, policy), 0)
    }

  require every corner: Cell {
    is_within = next.span.end.micros() <= corner.column and fits(next, corner.row, policy)
    corner.row < 0
      or after.within(corner)
        == before.within(corner) + if is_within { same_time - pending } else { 0 }
  }

  claim has_sums(after, same_time, readings, index + 1, policy)

  prove every corner: Cell {
    if corner.row >= 0 {
      is_right_at(corner, after.within(corner), same_time, readings, index + 1, policy)
    }
  } by {
    sums_are_read(before, same_time_before, readings, index, corner, policy)

    prove if is_replaced(readings, next, corner.row, policy) { fits(next, corner.row, policy) }
    unfold added_by(readings, next, corner.row, policy)
  }
}

spec fn has_parts(parts: PartSums, readings: [Reading], count: Int, policy: Policy) -> Bool {
  opaque
  has_sums(parts.grid, same_time_of(parts, readings, count), readings, count, policy)
    and if parts.latest_span is some(span) {
      any at in 0..min(count, readings.size) { readings[at].span == span }
    }
}

spec fn same_time_of(parts: PartSums, readings: [Reading], count: Int) -> Int {
  if 0 < count <= readings.size { parts.added_at(readings[count - 1].span) } else { 0 }
}

proof fn parts_are_read(parts: PartSums, readings: [Reading], index: Int, policy: Policy) {
  require are_from_one_device(readings), are_in_order(readings), 0 <= index < readings.size
  require has_parts(parts, readings, index, policy)

  spec next = readings[index]
  spec corner = Cell { row: next.steps, column: next.span.end.micros() }
  claim follows_a_copy(readings, index) or parts.latest_span != next.span
  claim parts.grid.within(corner) - parts.added_at(next.span)
    == shorter_total(readings, next, next.steps, policy)

  sums_are_read(parts.grid, same_time_of(parts, readings, index), readings, index, corner, policy)
}

proof fn parts_are_kept(
  before: PartSums,
  after: PartSums,
  readings: [Reading],
  index: Int,
  policy: Policy,
) {
  require are_from_one_device(readings), are_in_order(readings), 0 <= index < readings.size
  require has_parts(before, readings, index, policy)

  spec next = readings[index]
  spec change = after.added_at(next.span) - before.added_at(next.span)

  require if is_summary(readings, next, policy) {
    after.latest_span == before.latest_span and change == 0
  } else {
    after.latest_span == next.span
      and after.latest_steps
        == max(next.steps - shorter_total(readings, next, next.steps, policy), 0)
  }

  require every corner: Cell {
    is_within = next.span.end.micros() <= corner.column and fits(next, corner.row, policy)
    corner.row < 0
      or after.grid.within(corner)
        == before.grid.within(corner) + if is_within { change } else { 0 }
  }

  claim has_parts(after, readings, index + 1, policy)

  same_time = same_time_of(before, readings, index)
  sums_are_kept(
    before.grid,
    same_time,
    after.grid,
    after.added_at(next.span),
    readings,
    index,
    policy,
  )
}
