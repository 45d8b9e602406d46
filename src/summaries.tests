// Which readings are summaries, and what that does to the totals. properties.tests also adds
// summaries to generated exports.
import server/scenarios
import ./command { expect_totals }
import ./duplicates
import ./samples { at_most_300, originals, watch_first }

// Which readings are summaries.

test "a longer reading with fewer steps doesn't erase a walk" {
  expect originals([("watch", 0, 60, 0), ("watch", 10, 20, 900)]) == [900]
}

test "a summary makes no other reading a duplicate" {
  walks = [("watch", 0, 20, 100), ("watch", 40, 60, 200)]
  expect originals([walks[0], ("watch", 0, 60, each(0, 200, 300)), walks[1]]) == [100, 200]
}

test "a reading with no steps is a summary of any shorter one" {
  readings = [samples.reading("watch", 0, 60, 0), samples.reading("watch", 10, 20, 0)]
  expect duplicates.mark(readings, watch_first).map(marked => marked.is_duplicate) == [true, false]
}

test "readings that only partly overlap are added up in full" {
  walks = [("watch", 0, 40, 100), ("watch", 20, 60, 200)]
  expect originals([walks[0], walks[1], ("watch", 0, 60, 300)]) == [100, 200]
  expect originals([walks[0], walks[1], ("watch", 0, 60, 301)]) == [301]
}

test "a reading that's partly outside isn't summed up, but one within both is" {
  late = ("watch", 50, 70, 500)
  part = ("watch", 50, 55, 100)
  expect originals([("watch", 0, 60, 101), late, part]) == [101, 500]
  expect originals([("watch", 0, 60, 100), late, part]) == [500]
}

// How readings that are too fast are added up.

test "a summary of a reading that's too fast is still a summary" {
  rows = [("watch", 0, 10, 1000), ("watch", 20, 21, 20000), ("watch", 0, each(30, 1440), 21000)]
  expect originals(rows, at_most_300) == [1000, 20000]
}

test "a reading within two that partly overlap is added up once, even if it's too fast" {
  rows: List<(Str, Int, Int, Int)> = [
    ("watch", 0, 40, 1000),
    ("watch", 20, 60, 2000),
    ("watch", 0, 60, 3000),
  ]
  expect originals(rows, at_most_300) == [1000, 2000]
  expect originals(rows + [("watch", 30, 31, 400)], watch_first) == [3000]
  expect originals(rows + [("watch", 30, 31, 400)], at_most_300) == [3000, 400]
}

test "false steps are added to a walk that can't hold them" {
  rows: List<(Str, Int, Int, Int)> = [("watch", 0, 10, 1000), ("watch", 5, 6, 20000)]
  expect originals(rows + [("watch", 0, 1440, each(1000, 20000, 21000))], at_most_300)
    == [1000, 20000]
  for steps in [1001, 19999, 21001] {
    expect originals(rows + [("watch", 0, 1440, steps)], at_most_300) == [steps, 20000]
  }
}

test "a walk that holds false steps is added up in full, and only once" {
  rows: List<(Str, Int, Int, Int)> = [("watch", 0, 60, 5001), ("watch", 5, 6, 5000)]
  expect originals(rows + [("watch", 0, 1440, each(0, 3000, 5001))], at_most_300) == [5001, 5000]
  expect originals(rows + [("watch", 0, 1440, 5002)], at_most_300) == [5002, 5000]
}

test "of false readings for the same time, the largest that fits is added up" {
  rows: List<(Str, Int, Int, Int)> = [("watch", 5, 6, 5000), ("watch", 5, 6, 9000)]
  expect originals(rows + [("watch", 0, 1440, each(5000, 9000))], at_most_300) == [9000]
  for steps in [0, 4999, 5001, 9001] {
    expect originals(rows + [("watch", 0, 1440, steps)], at_most_300) == [steps, 9000]
  }
}

// What a summary does to the totals.

test "a watch's summary of the day doesn't cancel the phone's walk" with scenarios {
  expect_totals(
    [
      "Ann,watch,04T08:00,04T09:00,3000",
      "Ann,watch,04T09:00,04T17:00,0",
      "Ann,phone,04T12:00,04T13:00,4000",
      "Ann,watch,04T00:00,05T00:00,3000",
    ],
    ["Ann,2027-01-04,7000,0,0,3000,10000"],
  )
}

test "a stale summary doesn't replace the walks, even if it's uploaded twice" with scenarios {
  summary = "Ann,watch,04T00:00,05T00:00,3000"
  expect_totals(
    [
      summary,
      summary,
      "Ann,watch,04T08:00,04T08:30,3000",
      "Ann,watch,04T12:00,04T12:30,2500",
      "Ann,watch,04T18:00,04T18:30,2800",
    ],
    ["Ann,2027-01-04,8300,0,0,6000,14300"],
  )
}

test "a day with one step more than its walks replaces them, and a copy adds none" with scenarios {
  walk = "Ann,watch,04T08:00,04T08:30,3000"
  expect_totals(
    [walk, walk, "Ann,watch,04T12:00,04T12:30,2500", "Ann,watch,04T00:00,05T00:00,5501"],
    ["Ann,2027-01-04,5501,0,0,8500,14001"],
  )
}

test "under a summary, an hour that was first exported in part counts whole" with scenarios {
  expect_totals(
    [
      "Ann,watch,04T09:00,04T09:20,500",
      "Ann,watch,04T09:00,04T10:00,3000",
      "Ann,watch,04T14:00,04T15:00,2000",
      "Ann,watch,04T00:00,05T00:00,5000",
      "Ann,phone,04T18:00,04T18:15,1500",
    ],
    ["Ann,2027-01-04,6500,0,0,5500,12000"],
  )
}

test "a summary's steps are shared among its days by time" with scenarios {
  expect_totals(
    [
      "Ann,watch,04T12:00,05T12:00,4000", "Ann,watch,04T18:00,04T18:30,3000",
      "Ann,watch,05T08:00,05T08:10,1000",
    ],
    ["Ann,2027-01-04,3000,0,0,2000,5000", "Ann,2027-01-05,1000,0,0,2000,3000"],
  )
}

test "a summary of the day doesn't bring false steps back" with scenarios {
  summary = each(21000, 20000)
  expect_totals(
    [
      "Ann,watch,04T09:00,04T09:10,1000",
      "Ann,watch,04T19:00,04T19:00,20000",
      "Ann,watch,04T00:00,05T00:00,{summary}",
    ],
    ["Ann,2027-01-04,1000,0,0,{summary},20000,{21000 + summary}"],
    "--max-cadence 300",
  )
}

test "a day with fewer steps than its false ones replaces its walk, as any larger reading does"
    with scenarios {
  expect_totals(
    [
      "Ann,watch,04T09:00,04T09:10,1000",
      "Ann,watch,04T19:00,04T19:00,20000",
      "Ann,watch,04T00:00,05T00:00,15000",
    ],
    ["Ann,2027-01-04,15000,0,0,1000,20000,36000"],
    "--max-cadence 300",
  )
}

test "false steps don't cancel a reading that's too small to hold them" with scenarios {
  expect_totals(
    [
      "Ann,watch,04T09:00,04T09:10,1000",
      "Ann,watch,04T09:05,04T09:05,20000",
      "Bo,watch,04T00:00,05T00:00,12000",
      "Bo,watch,04T09:05,04T09:05,20000",
      "Cy,watch,04T00:00,05T00:00,12000",
      "Cy,watch,04T09:05,04T09:05,20000",
      "Cy,watch,04T08:00,04T12:00,20000",
    ],
    [
      "Ann,2027-01-04,1000,0,0,0,20000,21000",
      "Bo,2027-01-04,12000,0,0,0,20000,32000",
      "Cy,2027-01-04,12000,0,0,20000,20000,52000",
    ],
    "--max-cadence 300",
  )
}

test "false steps are added up for a reading that has at least as many" with scenarios {
  expect_totals(
    [
      "Ann,watch,04T08:00,04T08:10,1000",
      "Ann,watch,04T09:05,04T09:05,5000",
      "Ann,watch,04T00:00,05T00:00,6000",
      "Bo,watch,04T09:05,04T09:05,5000",
      "Bo,watch,04T00:00,05T00:00,5000",
      "Cy,watch,04T09:05,04T09:05,5000",
      "Cy,watch,04T00:00,05T00:00,4999",
      "Di,watch,04T08:00,04T08:10,1000",
      "Di,watch,04T09:05,04T09:05,20000",
      "Di,watch,04T00:00,05T00:00,1000",
      "Di,phone,04T12:00,04T12:15,1500",
    ],
    [
      "Ann,2027-01-04,1000,0,0,6000,5000,12000",
      "Bo,2027-01-04,0,0,0,5000,5000,10000",
      "Cy,2027-01-04,4999,0,0,0,5000,9999",
      "Di,2027-01-04,2500,0,0,1000,20000,23500",
    ],
    "--max-cadence 300",
  )
}

test "the totals follow each way of adding up for a summary" with scenarios {
  expect_totals(
    [
      "Ann,watch,04T09:00,04T09:10,1000",
      "Ann,watch,04T09:05,04T09:05,20000",
      "Ann,watch,04T00:00,05T00:00,21000",
      "Bo,watch,04T09:00,04T09:40,100",
      "Bo,watch,04T09:20,04T10:00,200",
      "Bo,watch,04T09:00,04T10:00,300",
      "Cy,watch,04T09:05,04T09:05,5000",
      "Cy,watch,04T09:00,04T10:00,5001",
      "Cy,watch,04T00:00,05T00:00,3000",
      "Cy,phone,04T12:00,04T12:15,1500",
      "Di,watch,04T09:05,04T09:05,5000",
      "Di,watch,04T09:05,04T09:05,9000",
      "Di,watch,04T00:00,05T00:00,5000",
    ],
    [
      "Ann,2027-01-04,1000,0,0,21000,20000,42000",
      "Bo,2027-01-04,200,0,100,300,0,600",
      "Cy,2027-01-04,6501,0,0,3000,5000,14501",
      "Di,2027-01-04,0,0,0,10000,9000,19000",
    ],
    "--max-cadence 300",
  )
}
