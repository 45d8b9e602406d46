type Key = Int where -3 <= it < 20

test "the sums match a plain list's" (additions: List<(Key, Key, i16)>) {
  var sums = GridSums(additions.map(((row, column, _)) => Cell { row, column }))
  for (row, column, amount) in additions { sums.add(Cell { row, column }, amount) }

  for row in -4..=20 {
    for column in -4..=20 {
      within = additions.filter(added => added.0 <= row and added.1 <= column)
      expect sums.sum_to(Cell { row, column }) == within.sum(added => Int(added.2))
    }
  }
}
