// The layout of a Fenwick tree, which `prefix_tree` and `grid_sums` share. It stores one run for
// each slot of a row. That run covers the slots from its `run_start` to its own, so slot 5 (101 in
// binary) has the run 4 to 5, and slot 7 (111) has 0 to 7. A row's first slots are then made up of
// a few runs, and each slot is in a few, where a few is at most the number of bits in the size.

// This clears the ones at the end of the number.
pub fn run_start(last: Size) -> Size {
  claim result <= last

  last & (last + 1)
}

pub spec fn is_in_run(slot: Int, last: Size) -> Bool { run_start(last) <= slot <= last }

// Goes through the runs that a slot is in, from the shortest.
pub type RunsWith { pub readonly slot: Size, pub readonly size: Size, pub readonly coming: Int }
  claim @slot <= @coming and if @coming < @size { is_in_run(@slot, @coming) }

pub fn RunsWith.new(slot: Size, size: Size) -> RunsWith {
  claim result.slot == slot and result.size == size and result.coming == slot

  RunsWith { slot, size, coming: slot }
}

pub RunsWith is Iterator {
  fn next(edit self) -> Size? {
    claim @slot == old @slot and @size == old @size
    claim if old @coming < @size { result == old @coming } else { result is none }
    claim if result is some(last) {
      last < @coming and every at in last + 1..min(@coming, @size) { run_start(at) > last }
    }

    if @coming >= @size { return none }
    last = @coming

    // Setting its lowest zero bit gives the next run that reaches back this far.
    @coming = last | (last + 1)
    last
  }
}

// Returns the first slot that has this key. A tree is made with all the keys that it will need.
pub fn slot_of(keys: [Int], key: Int) -> Size {
  proved require keys.is_sorted()

  claim result < keys.size and keys[result] == key

  slot = keys.partition_point(other => other < key)
  if keys[slot] != key { panic("the tree was made with every key that's added to") }
  slot
}
