type Slot = Int where 0 <= it < 70
type Slots = Int where 1 <= it <= 40

fn with_slots(measure: Measure, size: Size) -> PrefixTree {
  PrefixTree(measure, List.filled_by(size, slot => slot))
}

test "the sums are those of a plain list" (additions: List<(Slot, u16)>, last: Slot) {
  var sums = with_slots(:sum, last + 1), plain = List.filled(last + 1, 0)
  for (number, steps) in additions {
    slot = number % plain.size
    sums.add(slot, steps)
    plain[slot] += steps
    for count in 0..=plain.size { expect sums.up_to(count - 1) == plain[..count].sum() }
  }
}

test "the largest is that of a plain list" (size: Slots, raises: List<(u8, u8)>) {
  var largest = with_slots(:largest, size)
  for (place, steps) in raises { largest.add(Int(place) % size, steps) }

  for count in 0..=size {
    most = raises.filter(raise => Int(raise.0) % size < count).map(raise => Int(raise.1)).max()
    expect largest.up_to(count - 1) == (most else -1)
    if count > 0 { expect largest.up_to_slot(count - 1) == (most else -1) }
  }
}
