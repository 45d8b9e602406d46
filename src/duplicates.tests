import ./samples

fn originals(rows: [(Str, Int, Int, Int)]) -> List<Int> {
  readings = rows.map(((device, start, end, steps)) => samples.reading(device, start, end, steps))
  mark(readings).filter(upload => not upload.is_duplicate).map(upload => upload.reading.steps)
}

test "one of three copies stays" {
  row = ("watch", 0, 60, 100)
  expect originals([row, row, row]) == [100]
}

test "the larger count for the same time stays" {
  expect originals([("watch", 0, 60, 100), ("watch", 0, 60, 120)]) == [120]
}

test "a whole hour replaces the part of it that was exported earlier" {
  expect originals([("watch", 0, 5, 25), ("watch", 0, 60, 25)]) == [25]
}

test "a longer reading with fewer steps doesn't erase a walk" {
  expect originals([("watch", 0, 60, 0), ("watch", 10, 20, 900)]) == [0, 900]
}

test "another device or another time isn't a copy" {
  expect originals([("watch", 0, 60, 9), ("phone", 0, 60, 9), ("watch", 30, 90, 9)]) == [9, 9, 9]
}
