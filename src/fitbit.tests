import zone
import ./samples { at }

fn read(text: Str) -> List<Reading> {
  var found = List<Reading>()
  each_reading(text, reading => found.push(reading))
  found
}

fn problem(text: Str) -> Text {
  _ = read(text) catch e { return e.message }
  "accepted"
}

const minute = `{"dateTime": "01/04/27 09:00:00", "value": "12"}`

test "each object is a minute's reading, whatever else it has" {
  object = each(minute, `{"value": 12, "note": {"value": []}, "dateTime": "01\/04\/27 09:00:00"}`)
  span = Span { start: at("2027-01-04T09:00:00Z"), end: at("2027-01-04T09:01:00Z") }
  expect read("\u{feff}[{object}]\n") == [Reading { device: "fitbit watch", span, steps: 12 }]
  expect read("[]") == []
}

type SecondOfCentury = Int where 0 <= it < 3_155_760_000

test "times are in UTC, in the years 2000 to 2099" (second: SecondOfCentury) {
  moment = at("2000-01-01T00:00:00Z") + second * 1s
  expect parse_time(zone.format("%m/%d/%y %H:%M:%S", moment)) == moment
  expect parse_time("12/31/99 23:59:59") == at("2099-12-31T23:59:59Z")
}

test "a bad reading is refused with its number" {
  bad_time = each("13/04/27 09:00:00", "02/29/27 09:00:00", "01/04/27 25:00:00", "01/04/2027", "")
  for object in [minute.replace("01/04/27 09:00:00", bad_time), `{"value": "12"}`, "null"] {
    expect problem("[{minute}, {object}]")
      == "reading 2: dateTime must be a month, day, year and time, such as 01/04/27 09:00:00"
  }

  bad_value = each(`"-1"`, `"1.5"`, `""`, "1.5", "null", `"9223372036854775808"`)
  for object in [minute.replace(`"12"`, bad_value), minute.replace("value", "steps")] {
    expect problem("[{object}]")
      == "reading 1: value must be a whole number from 0 to 9223372036854775807"
  }
}

test "a file that isn't a whole list is refused" {
  expect problem(minute) == "this isn't a JSON list"
  whole = "[{minute}, {minute}]"
  for size in 0..whole.size { expect read(whole[..size]) fails BadInput { .. } }
  expect read("{whole}]") fails BadInput { .. }
}
