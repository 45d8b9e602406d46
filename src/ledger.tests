import ./samples { at_most_300, reading, watch_first, zone_named }

// Lists each part with its device, its minutes, its day, its steps and its fate.
fn settled(readings: [Reading], policy: Policy = watch_first) -> List<Text> {
  books = settle(readings, policy, Itinerary(zone_named("UTC")), View { lists_parts: true })
  books.entries.map(entry => {
    part = entry.part
    minutes = "{part.span.start.seconds() / 60}-{part.span.end.seconds() / 60}"
    dropped = if part.dropped > 0 { ", {part.dropped} dropped" } else { "" }
    "{entry.reading.device} {minutes} day {part.day}: {part.steps} {part.fate.name}{dropped}"
  })
}

test "no readings, no accounts" { expect settled([]).is_empty() }

test "the phone fills the watch's gaps" {
  expect settled([reading("phone", 0, 60, 600), reading("watch", 20, 50, 280)]) == [
    "watch 20-50 day 0: 280 whole",
    "phone 0-20 day 0: 200 prorated",
    "phone 20-50 day 0: 300 overlap",
    "phone 50-60 day 0: 100 prorated",
  ]
}

test "a watch on the desk doesn't cancel the phone's walk" {
  expect settled([reading("watch", 0, 480, 0), reading("phone", 180, 220, 4000)]) == [
    "phone 180-220 day 0: 4000 whole",
    "watch 0-180 day 0: 0 prorated",
    "watch 180-220 day 0: 0 overlap",
    "watch 220-480 day 0: 0 prorated",
  ]
}

test "a watch that was left behind follows every carried device, and has the gaps" {
  readings = [
    reading("watch", 0, 60, 600),
    reading("phone", 0, 10, 1201),
    reading("ring", 50, 80, 20),
    reading("clip", 20, 30, 10),
  ]
  expect settled(readings) == [
    "phone 0-10 day 0: 1201 whole",
    "clip 20-30 day 0: 10 whole",
    "ring 50-80 day 0: 20 whole",
    "watch 0-10 day 0: 100 overlap",
    "watch 10-20 day 0: 100 prorated, 100 dropped",
    "watch 20-30 day 0: 100 overlap",
    "watch 30-50 day 0: 200 prorated, 200 dropped",
    "watch 50-60 day 0: 100 overlap",
  ]
}

test "a walk that's partly outside doesn't show that the watch was left behind" {
  expect settled([reading("watch", 0, 60, 31), reading("phone", 0, 61, 5000)])[0]
    == "watch 0-60 day 0: 31 whole"
}

test "a walk over midnight is cut there, and so is its copy" {
  walk = reading("watch", 1430, 1460, 1000)
  expect settled([walk, walk]) == [
    "watch 1430-1440 day 0: 333 prorated",
    "watch 1440-1460 day 1: 667 prorated",
    "watch 1430-1440 day 0: 333 duplicate",
    "watch 1440-1460 day 1: 667 duplicate",
  ]
}

test "a device's own readings don't count a moment twice" {
  expect settled([reading("watch", 0, 20, 200), reading("watch", 10, 30, 400)]) == [
    "watch 10-30 day 0: 400 whole",
    "watch 0-10 day 0: 100 prorated, 100 dropped",
    "watch 10-20 day 0: 100 overlap",
  ]
}

test "gaps share what's left in whole numbers, and none keeps more than its share" {
  walks = [reading("watch", 10, 20, 150), reading("watch", 30, 40, 148)]
  expect settled(walks + [reading("phone", 0, 50, 500)])[2..] == [
    "phone 0-10 day 0: 100 prorated, 33 dropped",
    "phone 10-20 day 0: 100 overlap",
    "phone 20-30 day 0: 100 prorated, 32 dropped",
    "phone 30-40 day 0: 100 overlap",
    "phone 40-50 day 0: 100 prorated, 33 dropped",
  ]
}

test "a gap that's partly outside counts for what it keeps, and not for its share" {
  readings = [
    reading("watch", 0, 20, 500),
    reading("phone", 0, 60, 900),
    reading("ring", 40, 80, 300),
  ]
  expect settled(readings)[2..] == [
    "phone 20-60 day 0: 600 prorated, 200 dropped",
    "ring 40-60 day 0: 150 overlap",
    "ring 60-80 day 0: 150 prorated, 50 dropped",
  ]
}

test "the largest counts are limited without overflow" {
  third = Int.max_value() / 3
  expect settled([reading("watch", 0, 10, third + 1), reading("phone", 0, 20, 2 * third)])[2]
    == "phone 10-20 day 0: {third} prorated, 1 dropped"
}

test "a reading that's too fast is cut only at midnight, and a walk during it is whole" {
  walk = reading(each("watch", "phone"), 1432, 1436, 400)
  expect settled([reading("watch", 1430, 1445, 6000), walk], at_most_300) == [
    "{walk.device} 1432-1436 day 0: 400 whole",
    "watch 1430-1440 day 0: 4000 too_fast",
    "watch 1440-1445 day 1: 2000 too_fast",
  ]
}

test "a reading that's too fast takes no time from a watch on the desk" {
  expect settled([reading("watch", 0, 60, 10), reading("phone", 10, 11, 5000)], at_most_300)
    == ["watch 0-60 day 0: 10 whole", "phone 10-11 day 0: 5000 too_fast"]
}
