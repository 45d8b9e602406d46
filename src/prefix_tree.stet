// Amounts by key, which gives the sum or the largest of those up to any key, in logarithmic time.
import ./fenwick { RunsWith, is_in_run, run_start }

// How amounts are combined, and what that gives if there are none.
pub table Measure | of_none: Int {
  sum             | 0
  largest         | -1
}

fn Measure.of(self, a: Int, b: Int) -> Int {
  claim result == @combined(a, b)

  match self {
    :sum => a + b
    :largest => max(a, b)
  }
}

pub spec fn Measure.combined(self, a: Int, b: Int) -> Int {
  if self == :sum { a + b } else { max(a, b) }
}

// Each key has a slot, and each run has the measure of its slots.
pub type PrefixTree { pub readonly measure: Measure, pub readonly keys: List<Int>, runs: List<Int> }
  claim @runs.size == @keys.size and every later in 0..@keys.size {
    every earlier in 0..later { @keys[earlier] < @keys[later] }
  }

// Only these keys can be added to.
pub fn PrefixTree.new(measure: Measure, take keys: List<Int>) -> PrefixTree {
  claim result.measure == measure
  claim every last: Int { result.within(last) == measure.of_none } by {
    empty_runs_add_nothing(measure, result.runs, result.keys.partition_point(key => key <= last))
  }

  keys.sort()
  keys.dedup()
  PrefixTree { measure, runs: List.filled(keys.size, measure.of_none), keys }
}

// The measure of the amounts whose keys are at most `last`.
pub spec fn PrefixTree.within(self, last: Int) -> Int {
  opaque
  of_first(@measure, @runs, @keys.partition_point(key => key <= last))
}

pub fn PrefixTree.up_to(self, last: Int) -> Int {
  claim result == @within(last)

  @combine_first(@keys.partition_point(key => key <= last))
}

// This saves a search, for a caller that already has the key's slot.
pub fn PrefixTree.up_to_slot(self, slot: Size) -> Int {
  require slot < @keys.size

  claim result == @within(@keys[slot])

  @combine_first(slot + 1)
}

fn PrefixTree.combine_first(self, count: Size) -> Int {
  require count <= @runs.size

  claim result == of_first(@measure, @runs, count)

  var total = @measure.of_none, left = count
  while left > 0 {
    invariant @measure == :sum or total >= -1
    invariant @measure.combined(total, of_first(@measure, @runs, left))
      == of_first(@measure, @runs, count)

    total = @measure.of(total, @runs[left - 1])
    left = run_start(left - 1)
  }

  total
}

pub fn PrefixTree.add(edit self, slot: Size, amount: Int) {
  require slot < @keys.size

  claim @measure == old @measure and @keys == old @keys
  claim every last: Int {
    before = (old self).within(last)
    @within(last) == if @keys[slot] <= last { @measure.combined(before, amount) } else { before }
  } by {
    count = @keys.partition_point(key => key <= last)
    one_run_has_the_slot(@measure, old @runs, @runs, slot, amount, count)
  }

  for last in RunsWith(slot, @runs.size) {
    invariant every at, run in @runs {
      was = (old @runs)[at]
      is_done = is_in_run(slot, at) and at < _rest.coming
      run == if is_done { @measure.combined(was, amount) } else { was }
    }

    @runs[last] = @measure.of(@runs[last], amount)
  }
}

spec fn of_first(measure: Measure, runs: [Int], count: Int) -> Int {
  decreases count

  claim measure == :sum or result >= -1

  if not (0 < count <= runs.size) { return measure.of_none }
  measure.combined(runs[count - 1], of_first(measure, runs, run_start(count - 1)))
}

proof fn empty_runs_add_nothing(measure: Measure, runs: List<Int>, count: Int) {
  require every run in runs { run == measure.of_none }

  decreases count

  claim of_first(measure, runs, count) == measure.of_none

  if 0 < count <= runs.size { empty_runs_add_nothing(measure, runs, run_start(count - 1)) }
}

proof fn one_run_has_the_slot(
  measure: Measure,
  a: List<Int>,
  b: List<Int>,
  slot: Size,
  amount: Int,
  count: Int,
) {
  require 0 <= count <= a.size, a.size == b.size
  require every at, run in b {
    run == if is_in_run(slot, at) { measure.combined(a[at], amount) } else { a[at] }
  }

  decreases count

  spec before = of_first(measure, a, count)
  claim of_first(measure, b, count)
    == if slot < count { measure.combined(before, amount) } else { before }

  if count > 0 {
    one_run_has_the_slot(measure, a, b, slot, amount, run_start(count - 1))
  }
}
