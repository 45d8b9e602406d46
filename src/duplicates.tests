import ./samples { at_most_300, originals }

test "one of three copies stays" {
  row = ("watch", 0, 60, 100)
  expect originals([row, row, row]) == [100]
}

test "the larger count for the same time stays" {
  expect originals([("watch", 0, 60, 100), ("watch", 0, 60, 120)]) == [120]
}

test "a whole hour replaces the part of it that was exported earlier" {
  expect originals([("watch", 0, 5, 25), ("watch", 0, 60, 26)]) == [26]
}

test "another device or another time isn't a copy" {
  expect originals([("watch", 0, 60, 9), ("phone", 0, 60, 9), ("watch", 30, 90, 9)]) == [9, 9, 9]
}

test "a reading that's too fast only repeats another that's too fast" {
  false_steps = ("watch", 0, 10, 9000)
  expect originals([false_steps, false_steps, ("watch", 0, 5, 1501)], at_most_300) == [9000]
  expect originals([false_steps, ("watch", 0, each(5, 10), 1500)], at_most_300) == [9000, 1500]
  expect originals([false_steps, ("watch", 0, 60, 9001)], at_most_300) == [9001, 9000]
}
