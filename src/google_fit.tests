import ./samples { at }

const header = "Start time,End time,Calories (kcal),Step count\n"
const quarter = "10:00:00.000+01:00,10:15:00.000+01:00"

fn read(text: Str, file_name: Str = "2027-01-04.csv") -> List<Reading> {
  var found = List<Reading>()
  date = date_in(file_name) else panic("that's a date")
  day = Day { date, columns: columns_in(input.header_of(text)), text }
  each_reading(day, reading => found.push(reading))
  found
}

fn problem(text: Str, file_name: Str = "2027-01-04.csv") -> Text {
  _ = read(text, file_name) catch e { return e.message }
  "accepted"
}

test "only a date's CSV file is read" {
  expect date_in("2028-02-29.csv") == Date.of(2028, 2, 29)
  for name in ["2027-02-29.csv", "ecg_2027-01-04.csv", "2027-01-04 (1).csv", "2027-01-04.json"] {
    expect date_in(name) is none
  }
}

test "a count of 0 is a reading, and a blank or missing one isn't" {
  span = Span { start: at("2027-01-04T09:00:00Z"), end: at("2027-01-04T09:15:00Z") }
  expect read("{header}{quarter},1.5,\n{quarter},,0\n,,, \n")
    == [Reading { device: "google fit phone", span, steps: 0 }]
  expect read(each("Start time,End time\n{quarter}\n", "Calories\n1\n", "")) == []
}

test "an end that isn't after its start is on the next day" {
  (times, start, end) = each(
    ("23:45:00.000+01:00,00:00:00.000+01:00", "04T22:45", "04T23:00"),
    ("00:00:00.000-05:00,00:00:00.000-05:00", "04T05:00", "05T05:00"),
    ("02:45:00.000+02:00,02:00:00.000+01:00", "04T00:45", "04T01:00"),
    ("10:00:00.000+01:00,11:00:00.000+02:00", "04T09:00", "05T09:00"),
  )
  expect read("{header}{times},,1")[0].span
    == Span { start: at("2027-01-{start}:00Z"), end: at("2027-01-{end}:00Z") }
}

test "a bad row is refused with its line" {
  good = "{header}{quarter},,1\n"
  bad_time = each("", "10:00:00.000", "25:00:00.000+01:00", "2027-01-04T10:00Z")
  form = "must be a time of day with a UTC offset, such as 09:00:00.000+01:00"
  expect problem("{good}{bad_time},10:15Z,,1") == "line 3: start time {form}"
  expect problem("{good}10:00Z,{bad_time},,1") == "line 3: end time {form}"
  expect problem("{good}{quarter},,{each("-1", "1.5", "x")}")
    == "line 3: step count must be a whole number from 0 to 9223372036854775807"
  expect problem("{good}23:00-12:00,00:00+14:00,,1") == "line 3: end is before start"
  expect problem("{good}23:45Z,00:00Z,,1", "9998-12-31.csv")
    == "line 3: end time must be in the years 1 to 9998"
  expect problem(good, "0000-12-31.csv") == "line 2: start time must be in the years 1 to 9998"
}

test "a file that isn't whole is refused, even if it has no steps" {
  expect problem("{each(header, "Start time,End time,Calories\n")}{quarter}")
    == "line 2: a row has a different number of cells than the header"
  expect problem("Start time,Step count\n") == "the header has no column \"end time\""
  expect problem("Start time,End time,Step count,step count\n")
    == "the header has more than one column \"step count\""
}
