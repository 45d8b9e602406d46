import ./rivals
import ./samples { reading, watch_first }

// Compares two readings of the same hour.
fn beats(device: Str, steps: Steps, other_device: Str, other_steps: Steps) -> Bool {
  first = reading(device, 0, 60, steps)
  second = reading(other_device, 0, 60, other_steps)
  outcounted = rivals.find_outcounted([first, second])
  watch_first.preference(first, outcounted) < watch_first.preference(second, outcounted)
}

test "among carried devices, trust decides and not the count" {
  expect beats("watch", 31, "phone", 62)
  expect beats("ann's apple watch", 100, "ann's iphone", 200)
  expect beats("phone", 100, "clip", 200)
}

test "a watch on the desk loses, even if it was bumped" {
  expect beats("phone", 5000, "watch", each(0, 1, 30))
}

test "a watch with less than half the phone's steps loses" {
  expect beats("phone", each(63, 5000, Int.max_value() - 31), "watch", 31)
}

test "if neither was carried, the more active one wins, and then the more trusted" {
  expect beats("phone", 20, "watch", 2)
  expect beats("watch", 20, "phone", 20)
}

test "one step in a week still beats none" {
  week = reading("phone", 0, 7 * 24 * 60, 1)
  still = reading("watch", 0, 1, 0)
  expect watch_first.preference(week, Set()) < watch_first.preference(still, Set())
}

test "devices of the same rank go by name" { expect beats("clip", 100, "ring", 200) }
