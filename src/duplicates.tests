import ./samples { at_most_300, watch_first }

fn originals(rows: [(Str, Int, Int, Int)], trust: Trust = watch_first) -> List<Int> {
  readings = rows.map(((device, start, end, steps)) => samples.reading(device, start, end, steps))
  mark(readings, trust)
    .filter(upload => not upload.is_duplicate)
    .map(upload => upload.reading.steps)
}

test "one of three copies stays" {
  row = ("watch", 0, 60, 100)
  expect originals([row, row, row]) == [100]
}

test "the larger count for the same time stays" {
  expect originals([("watch", 0, 60, 100), ("watch", 0, 60, 120)]) == [120]
}

test "a whole hour replaces the part of it that was exported earlier" {
  expect originals([("watch", 0, 5, 25), ("watch", 0, 60, 26)]) == [26]
}

test "a longer reading with fewer steps doesn't erase a walk" {
  expect originals([("watch", 0, 60, 0), ("watch", 10, 20, 900)]) == [900]
}

test "a summary makes no other reading a duplicate" {
  walks = [("watch", 0, 20, 100), ("watch", 40, 60, 200)]
  expect originals([walks[0], ("watch", 0, 60, each(0, 200, 300)), walks[1]]) == [100, 200]
}

test "a reading with no steps is a summary of any shorter one" {
  readings = [samples.reading("watch", 0, 60, 0), samples.reading("watch", 10, 20, 0)]
  expect mark(readings, watch_first).map(upload => upload.is_duplicate) == [true, false]
}

test "readings that only partly overlap are added up in full" {
  walks = [("watch", 0, 40, 100), ("watch", 20, 60, 200)]
  expect originals([walks[0], walks[1], ("watch", 0, 60, 300)]) == [100, 200]
  expect originals([walks[0], walks[1], ("watch", 0, 60, 301)]) == [301]
}

test "a reading that's partly outside isn't summed up, but one within both is" {
  late = ("watch", 50, 70, 500)
  part = ("watch", 50, 55, 100)
  expect originals([("watch", 0, 60, 101), late, part]) == [101, 500]
  expect originals([("watch", 0, 60, 100), late, part]) == [500]
}

test "another device or another time isn't a copy" {
  expect originals([("watch", 0, 60, 9), ("phone", 0, 60, 9), ("watch", 30, 90, 9)]) == [9, 9, 9]
}

test "a reading that's too fast only repeats another that's too fast" {
  false_steps = ("watch", 0, 10, 9000)
  expect originals([false_steps, false_steps, ("watch", 0, 5, 1501)], at_most_300) == [9000]
  expect originals([false_steps, ("watch", 0, each(5, 10), 1500)], at_most_300) == [9000, 1500]
  expect originals([false_steps, ("watch", 0, 60, 9001)], at_most_300) == [9001, 9000]
}

test "a summary of a reading that's too fast is still a summary" {
  rows = [("watch", 0, 10, 1000), ("watch", 20, 21, 20000), ("watch", 0, each(30, 1440), 21000)]
  expect originals(rows, at_most_300) == [1000, 20000]
}

test "a reading within two that partly overlap is added up once, even if it's too fast" {
  rows: List<(Str, Int, Int, Int)> = [
    ("watch", 0, 40, 1000),
    ("watch", 20, 60, 2000),
    ("watch", 0, 60, 3000),
  ]
  expect originals(rows, at_most_300) == [1000, 2000]
  expect originals(rows + [("watch", 30, 31, 400)], watch_first) == [3000]
  expect originals(rows + [("watch", 30, 31, 400)], at_most_300) == [3000, 400]
}

test "false steps are added to a walk that can't hold them" {
  rows: List<(Str, Int, Int, Int)> = [("watch", 0, 10, 1000), ("watch", 5, 6, 20000)]
  expect originals(rows + [("watch", 0, 1440, each(1000, 20000, 21000))], at_most_300)
    == [1000, 20000]
  for steps in [1001, 19999, 21001] {
    expect originals(rows + [("watch", 0, 1440, steps)], at_most_300) == [steps, 20000]
  }
}

test "a walk that holds false steps is added up in full, and only once" {
  rows: List<(Str, Int, Int, Int)> = [("watch", 0, 60, 5001), ("watch", 5, 6, 5000)]
  expect originals(rows + [("watch", 0, 1440, each(0, 3000, 5001))], at_most_300) == [5001, 5000]
  expect originals(rows + [("watch", 0, 1440, 5002)], at_most_300) == [5002, 5000]
}

test "of false readings for the same time, the largest that fits is added up" {
  rows: List<(Str, Int, Int, Int)> = [("watch", 5, 6, 5000), ("watch", 5, 6, 9000)]
  expect originals(rows + [("watch", 0, 1440, each(5000, 9000))], at_most_300) == [9000]
  for steps in [0, 4999, 5001, 9001] {
    expect originals(rows + [("watch", 0, 1440, steps)], at_most_300) == [steps, 9000]
  }
}
