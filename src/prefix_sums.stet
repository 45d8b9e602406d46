// A row of counts that can be added to, and summed from its start, in logarithmic time.

// This is a Fenwick tree. Each run is the sum of the slots from its `run_start` to its own.
pub type PrefixSums { pub readonly runs: List<Int> }

pub fn run_start(last: Size) -> Size {
  claim result <= last

  last & (last + 1)
}

pub fn PrefixSums.new(size: Size) -> PrefixSums {
  claim result.runs.size == size and every count in 0..=size { result.before(count) == 0 }

  PrefixSums { runs: List.filled(size, 0) }
}

// The sum of the first `count` slots.
pub spec fn PrefixSums.before(self, count: Int) -> Int {
  decreases count

  if 0 < count <= @runs.size { @runs[count - 1] + @before(run_start(count - 1)) } else { 0 }
}

pub fn PrefixSums.sum_of_first(self, count: Size) -> Int {
  require count <= @runs.size

  claim result == @before(count)

  var total = 0, left = count
  while left > 0 {
    total += @runs[left - 1]
    left = run_start(left - 1)
  }

  total
}

pub fn PrefixSums.add(edit self, slot: Size, amount: Int) {
  require slot < @runs.size

  claim @runs.size == (old @runs).size
  claim every count in 0..=@runs.size {
    @before(count) == (old self).before(count) + if slot < count { amount } else { 0 }
  } by {
    one_run_has_the_slot(old self, self, slot, amount, count)
  }

  var last = slot
  while last < @runs.size {
    invariant run_start(last) <= slot <= last and @runs.size == (old @runs).size
    invariant every at, run in @runs {
      run == (old @runs)[at] + if run_start(at) <= slot <= at < last { amount } else { 0 }
    }

    // The runs that are skipped all start after the slot.
    prove every at in last + 1..min(last | (last + 1), @runs.size) { run_start(at) > last }

    @runs[last] += amount
    last |= last + 1
  }
}

proof fn one_run_has_the_slot(a: PrefixSums, b: PrefixSums, slot: Size, amount: Int, count: Int) {
  require 0 <= count <= a.runs.size, a.runs.size == b.runs.size
  require every at, run in b.runs {
    run == a.runs[at] + if run_start(at) <= slot <= at { amount } else { 0 }
  }

  decreases count

  claim b.before(count) == a.before(count) + if slot < count { amount } else { 0 }

  if count > 0 {
    one_run_has_the_slot(a, b, slot, amount, run_start(count - 1))
  }
}
