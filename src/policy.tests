import ./readings { Span }
import ./rivals
import ./samples { at_most_300, reading, watch_first }

// Compares two readings of the same hour.
fn beats(device: Str, steps: Steps, other_device: Str, other_steps: Steps) -> Bool {
  first = reading(device, 0, 60, steps)
  second = reading(other_device, 0, 60, other_steps)
  outcounted = rivals.find_outcounted([first, second])
  watch_first.preference(first, outcounted) < watch_first.preference(second, outcounted)
}

test "among carried devices, trust decides and not the count" {
  expect beats("watch", 31, "phone", 62)
  expect beats("ann's apple watch", 100, "ann's iphone", 200)
  expect beats("phone", 100, "clip", 200)
}

test "a watch on the desk loses, even if it was bumped" {
  expect beats("phone", 5000, "watch", each(0, 1, 30))
}

test "a watch with less than half the phone's steps loses" {
  expect beats("phone", each(63, 5000, Int.max_value() - 31), "watch", 31)
}

test "if neither was carried, the more active one wins, and then the more trusted" {
  expect beats("phone", 20, "watch", 2)
  expect beats("watch", 20, "phone", 20)
}

test "one step in a week still beats none" {
  week = reading("phone", 0, 7 * 24 * 60, 1)
  still = reading("watch", 0, 1, 0)
  expect watch_first.preference(week, Set()) < watch_first.preference(still, Set())
}

test "devices of the same rank go by name" { expect beats("clip", 100, "ring", 200) }

fn lasting(length: Duration, steps: Steps) -> Reading {
  Reading {
    device: "watch",
    span: Span { start: Moment.epoch(), end: Moment.epoch() + length },
    steps,
  }
}

test "a reading may have the limit for each minute, and not a step more" {
  (length, most) =
    each((10m, 3000), (10m - 1us, 2999), (90s, 450), (1m, 300), (59s, 300), (1s, 300), (1us, 300))
  expect not at_most_300.rejects(lasting(length, most))
  expect at_most_300.rejects(lasting(length, most + 1))
}

test "with no limit, nothing is too fast" {
  expect not watch_first.rejects(lasting(1us, Int.max_value()))
}

test "the largest counts and limits are compared exactly" {
  most = Int.max_value()
  policy = Policy { ..watch_first, max_cadence: most - 1 }
  expect policy.rejects(lasting(1m, most))
  expect not policy.rejects(lasting(each(1m + 1us, 9000 * 365 * 24h), most))
}
