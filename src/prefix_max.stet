// A row of counts that can be raised, and searched from its start for the largest, in logarithmic
// time.
import ./prefix_sums { run_start }
import ./readings { Steps }

// This is a Fenwick tree. Each run is the largest of the slots from its `run_start` to its own, and
// is -1 if they're all empty.
pub type PrefixMax { pub readonly runs: List<Int> }

pub fn PrefixMax.new(size: Size) -> PrefixMax {
  claim result.runs.size == size and every count in 0..=size { result.before(count) == -1 }

  PrefixMax { runs: List.filled(size, -1) }
}

// The largest of the first `count` slots.
pub spec fn PrefixMax.before(self, count: Int) -> Int {
  decreases count

  if 0 < count <= @runs.size { max(@runs[count - 1], @before(run_start(count - 1))) } else { -1 }
}

// Says whether one of the first `count` slots has at least these steps.
pub fn PrefixMax.reaches(self, count: Size, steps: Steps) -> Bool {
  require count <= @runs.size

  claim result == (@before(count) >= steps)

  var left = count
  while left > 0 and @runs[left - 1] < steps {
    invariant (@before(left) >= steps) == (@before(count) >= steps)

    left = run_start(left - 1)
  }

  left > 0
}

pub fn PrefixMax.raise(edit self, slot: Size, steps: Steps) {
  require slot < @runs.size

  claim @runs.size == (old @runs).size
  claim every count in 0..=@runs.size {
    @before(count) == max((old self).before(count), if slot < count { steps } else { -1 })
  } by {
    one_run_has_the_slot(old self, self, slot, steps, count)
  }

  var last = slot
  while last < @runs.size {
    invariant run_start(last) <= slot <= last and @runs.size == (old @runs).size
    invariant every at, run in @runs {
      was = (old @runs)[at]
      run == if run_start(at) <= slot <= at < last { max(was, steps) } else { was }
    }

    // The runs that are skipped all start after the slot.
    prove every at in last + 1..min(last | (last + 1), @runs.size) { run_start(at) > last }

    @runs[last] = max(@runs[last], steps)
    last |= last + 1
  }
}

proof fn one_run_has_the_slot(a: PrefixMax, b: PrefixMax, slot: Size, steps: Steps, count: Int) {
  require 0 <= count <= a.runs.size, a.runs.size == b.runs.size
  require every at, run in b.runs {
    run == if run_start(at) <= slot <= at { max(a.runs[at], steps) } else { a.runs[at] }
  }

  decreases count

  claim b.before(count) == max(a.before(count), if slot < count { steps } else { -1 })

  if count > 0 {
    one_run_has_the_slot(a, b, slot, steps, run_start(count - 1))
  }
}
