import csv
import random
import ./readings { Span }
import ./sample_files { csv_header }
import ./samples { at }

const hour = "2027-01-04T09:00Z,2027-01-04T10:00Z"

fn read(text: Str) -> Exports {
  var exports = Exports()
  _ = exports.add(text)
  exports
}

fn problem(text: Str) -> Text {
  _ = read(text) catch e { return e.message }
  "accepted"
}

test "columns are found by name, whatever a spreadsheet added" {
  exports = read(
    "\u{feff}Steps, End ,Start,Note,Device,Person\r\n"
      + " 12 ,2027-01-04 10:00:00 +0100,2027-01-04T08:30:00.5Z,\"a, b\",Watch,Ann\r\n"
  )
  reading = exports.walkers["ann"].readings[0]
  expect reading.device == "watch" and reading.steps == 12
  expect reading.span
    == Span { start: at("2027-01-04T08:30:00.5Z"), end: at("2027-01-04T09:00:00Z") }
}

test "other columns are ignored, even if two have the same name" {
  others = each("unit,unit", "Unit,unit", " , ")
  exports = read("person,device,start,end,steps,{others}\nAnn,watch,{hour},12,km,kcal\n")
  expect exports.walkers["ann"].readings.map(reading => reading.steps) == [12]
}

// A heading is usually one of a few, so that it's often repeated or close to one that's needed.
data Extra { heading: Heading, cell: Text }
type Heading = unit | blank | space | steps_goal | any(Text)

fn Heading.spelling(self) -> Text {
  match self {
    :unit => "Unit"
    :blank => ""
    :space => " "
    :steps_goal => "steps goal"
    :any(text) => "x{text}"
  }
}

test "no other columns, and no order, change a reading" (extras: List<Extra>, seed: u64) {
  var columns = extras.map(extra => (extra.heading.spelling(), extra.cell))
  columns.extend([
    ("person", "Ann"),
    ("device", "watch"),
    ("start", "2027-01-04T09:00Z"),
    ("end", "2027-01-04T10:00Z"),
    ("steps", "12"),
  ])

  var rng = random.new(seed), writer = csv.Writer.for_programs(',')
  rng.shuffle(edit columns)
  writer.write_row(columns.map(column => column.0))
  writer.write_row(columns.map(column => column.1))
  expect read(writer.take_text()) == read("{csv_header}Ann,watch,{hour},12")
}

test "a walker is the same person however the name is typed" {
  exports = read("{csv_header}Zoë,watch,{hour},1\nZOE\u{308},phone,{hour},2\n")
  expect exports.walkers.map((_, walker) => (walker.name, walker.readings.size)) == [("Zoë", 2)]
}

test "a reading with no length lasts a second" {
  exports = read("{csv_header}Ann,watch,2027-01-04T09:00Z,2027-01-04T09:00Z,3\n")
  expect exports.walkers["ann"].readings[0].span.end == at("2027-01-04T09:00:01Z")
}

test "a bad row is refused with its line" {
  expect problem("{csv_header}Ann,watch,{hour},{each("-1", "1.5", "", "9223372036854775808")}")
    == "line 2: steps must be a whole number from 0 to 9223372036854775807"
  expect problem("{csv_header}{each(" ", "\u{200b}")},watch,{hour},1") == "line 2: person is blank"
  expect problem("{csv_header}Ann,,{hour},1") == "line 2: device is blank"
  expect problem("{csv_header}Ann,watch,2027-01-04T09:00Z,2027-01-04T09:30+01:00,1")
    == "line 2: end is before start"
  expect problem("{csv_header}Ann,watch,2027-01-04T09:00,2027-01-04T10:00Z,1")
    == "line 2: start must be a time with a UTC offset, such as 2027-01-04T09:00:00+01:00"
  expect problem("{csv_header}Ann,watch,2027-01-04T09:00Z,9999-12-31T23:00Z,1")
    == "line 2: end must be in the years 1 to 9998"
  expect problem("{csv_header}Ann,watch,{hour},{Int.max_value()}\nAnn,phone,{hour},1")
    == "line 3: this person has too many steps to add up"
}

test "a file that isn't a whole export is refused" {
  expect problem("") == "the header has no column \"person\""
  expect problem("person,device,start,end\n") == "the header has no column \"steps\""
  expect problem("person,device,start,end,steps,{each("steps", " Steps")}\n")
    == "the header has more than one column \"steps\""
  expect problem("{csv_header}Ann,{each("watch", "watch,{hour},1,000")}")
    == "line 2: a row has a different number of cells than the header"
}
