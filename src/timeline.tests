import ./samples { minute, minutes }

fn with_edges(edges: [Int]) -> Timeline { Timeline(edges.map(edge => minute(edge))) }

test "steps count by time, for the part that's inside" {
  var counted = with_edges([0, 10, 30, 60])
  counted.add(minutes(0, 30), 3000)
  expect counted.during(minutes(10, 60)) == 2000
  expect counted.during(minutes(30, 60)) == 0
}

test "steps can start and end between edges" {
  var counted = with_edges([0, 30, 60])
  counted.add(minutes(5, 10), 7)
  counted.add(minutes(20, 50), 300)
  expect counted.during(minutes(0, 30)) == 107
  expect counted.during(minutes(30, 60)) == 200
}

test "neighbors share steps in whole numbers that add up" {
  var counted = with_edges([0, 20, 40, 60])
  counted.add(minutes(0, 60), 100)
  expect [0, 20, 40].map(start => counted.during(minutes(start, start + 20))) == [33, 34, 33]
}
