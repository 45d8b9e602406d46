type Slot = Int where 0 <= it < 70

test "the sums are those of a plain list" (additions: List<(Slot, u16)>, last: Slot) {
  var sums = PrefixSums(last + 1), plain = List.filled(last + 1, 0)
  for (number, steps) in additions {
    slot = number % plain.size
    sums.add(slot, steps)
    plain[slot] += steps
    for count in 0..=plain.size { expect sums.sum_of_first(count) == plain[..count].sum() }
  }
}
