import ./samples { minute, minutes }

test "a span shows through the gaps of those above it" {
  stack = Overlay([minutes(10, 20), minutes(20, 30), minutes(0, 60)])
  expect stack.first_run(2, minutes(0, 60)) == Run { is_on_top: true, until: minute(10) }
  expect stack.first_run(2, minutes(10, 60)) == Run { is_on_top: false, until: minute(30) }
  expect stack.first_run(2, minutes(30, 60)) == Run { is_on_top: true, until: minute(60) }
}

test "a run stays inside the part that was asked about" {
  stack = Overlay([minutes(0, 60), minutes(10, 20)])
  expect stack.first_run(0, minutes(5, 25)) == Run { is_on_top: true, until: minute(25) }
}

test "of two equal spans, only the first is on top" {
  stack = Overlay([minutes(0, 60), minutes(0, 60)])
  expect stack.first_run(0, minutes(0, 60)).is_on_top
  expect not stack.first_run(1, minutes(0, 60)).is_on_top
}
