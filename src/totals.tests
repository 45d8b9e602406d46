import ./samples { at_most_300, reading, watch_first, zone_named }

test "each day with a reading gets one total, in order" {
  late_walk = reading("phone", 1410, 1470, 600)
  readings = [
    reading("watch", 5000, 5060, 0),
    reading("watch", 1440, 1450, 90),
    late_walk,
    late_walk,
  ]
  expect by_day(readings, watch_first, Itinerary(zone_named("UTC"))) == [
    DayTotal { day: 0, kept: 300, prorated: 300, overlap: 0, duplicate: 300 },
    DayTotal { day: 1, kept: 290, prorated: 200, overlap: 100, duplicate: 300 },
    DayTotal { day: 3, kept: 0, prorated: 0, overlap: 0, duplicate: 0 },
  ]
}

test "a day with only steps that are too fast gets a total" {
  false_steps = reading("watch", 0, 1, 301)
  days = by_day([false_steps, false_steps], at_most_300, Itinerary(zone_named("UTC")))
  expect days == [DayTotal { day: 0, duplicate: 301, too_fast: 301 }]
  expect days[0].recorded() == 602
}
