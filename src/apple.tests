import ./readings { Span }
import ./sample_files { apple_export, apple_record }
import ./samples { at, next_chunk }

const record = apple_record("2027-01-04 09:00:00 +0100", "2027-01-04 08:10:00 +0000", 12)

// The body starts on line 3.
fn read(body: Str) -> List<Reading> {
  source = apple_export([body])
  var offset = 0, found = List<Reading>()
  each_reading(() => next_chunk(source, edit offset, 64), (_, reading) => found.push(reading))
  found
}

fn problem(body: Str) -> Text {
  _ = read(body) catch e { return e.message }
  "accepted"
}

test "a record of steps is a reading, at any depth" {
  span = Span { start: at("2027-01-04T08:00:00Z"), end: at("2027-01-04T08:10:00Z") }
  body = each(record, "<Correlation>{record}</Correlation>", record.replace("Step", "&#83;tep"))
  expect read(body) == [Reading { device: "iphone", span, steps: 12 }]
}

test "a record with no length lasts a second" {
  expect read(record.replace("08:10", "08:00"))[0].span.end == at("2027-01-04T08:00:01Z")
}

test "other records and elements are ignored, whatever they hold" {
  (part, other) = each(("StepCount", "StepCounts"), ("type", "kind"), ("Record", "Records"))
  expect read(record.replace(part, other).replace("12", "?")) == []
}

test "a value is rounded to the nearest step, and halves go up" (thousandths: u32) {
  count = Int(thousandths)
  expect rounded("{count / 1000}.{(count % 1000).zero_pad(3)}") == (count + 500) / 1000
}

test "a value's digits are all kept" {
  expect rounded("0.49999999999999999999") == 0 and rounded("2.5") == 3
  expect rounded("9007199254740993") == 9_007_199_254_740_993
  expect rounded("{Int.max_value()}.4") == Int.max_value()
}

test "a bad record is refused with its line" {
  value = each("-1", "-0.4", "", "1.", "1.5x", "1,5", "1e3", "NaN", "{Int.max_value()}.5")
  expect problem("{record}\n{record.replace("12", value)}")
    == "line 4: value must be a number from 0 to 9223372036854775807"
  for attribute in ["sourceName", "startDate", "endDate", "value"] {
    expect problem(record.replace(attribute, "other")) == "line 3: {attribute} is missing"
  }

  expect problem(record.replace("iPhone", " ")) == "line 3: sourceName is blank"
  expect problem(record.replace("08:10", "07:59")) == "line 3: end is before start"
  expect problem(record.replace(" +0100", "")).starts_with("line 3: startDate must be a time")
  expect problem(record.replace("2027", "9999"))
    == "line 3: startDate must be in the years 1 to 9998"
}

test "the mark of an export is found however the file arrives" {
  (source, is_export) = each(
    ("junk <HealthData", true),
    ("<?xml <!DOCTYPE HealthData [", true),
    ("HealthData </HealthData> <HealthDat", false),
  )

  for size in 1..=source.size {
    var offset = 0
    expect has_mark_anywhere(() => next_chunk(source, edit offset, size)) == is_export
  }
}
