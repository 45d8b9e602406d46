import ./samples { minutes, reading }

test "steps are shared by time, in whole numbers" {
  hour = reading("phone", 0, 60, 100)
  expect [0, 20, 40].map(start => hour.share(minutes(start, start + 20))) == [33, 34, 33]
}

test "a lone step goes to the longer part" {
  hour = reading("phone", 0, 60, 1)
  expect hour.share(minutes(0, 59)) == 1
  expect hour.share(minutes(1, 60)) == 1
}

test "the largest count is shared without overflow" {
  hour = reading("phone", 0, 60, Int.max_value())
  expect hour.share(minutes(0, 7)) + hour.share(minutes(7, 60)) == Int.max_value()
}
