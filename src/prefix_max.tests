type Slots = Int where 1 <= it <= 40

test "it finds what a plain list has" (size: Slots, raises: List<(u8, u8)>) {
  var largest = PrefixMax(size)
  for (place, steps) in raises { largest.raise(Int(place) % size, steps) }

  for count in 0..=size {
    most = raises.filter(raise => Int(raise.0) % size < count).map(raise => Int(raise.1)).max()
    if most is some(steps) {
      expect largest.reaches(count, steps) and not largest.reaches(count, steps + 1)
    } else {
      expect not largest.reaches(count, 0)
    }
  }
}
