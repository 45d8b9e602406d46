// Reads Fitbit's files of steps by the minute.
import json
import time { Date, TimeOfDay }
import ./input { BadInput }
import ./names
import ./readings { Reading, Span }

const device = names.key("Fitbit watch")

pub fn is_file_name(name: Str) -> Bool { name.starts_with("steps-") and name.ends_with(".json") }

// The whole file may be on one line, so a failure names the reading by its number.
pub fn each_reading(text: Str, handle: fn(take Reading) fails BadInput) {
  document = json.parse(text) catch e { fail BadInput { message: "{e}" } }
  :list(items) = document.root().value() else fail BadInput { message: "this isn't a JSON list" }
  var number = 0
  for item in items {
    number += 1
    handle(parse_reading(item)) catch e {
      fail BadInput { message: "reading {number}: {e.message}" }
    }
  }
}

fn parse_reading(item: json.Node) -> Reading {
  start = parse_time(text_of(item.at("dateTime"))) else fail BadInput {
    message: "dateTime must be a month, day, year and time, such as 01/04/27 09:00:00",
  }

  steps = input.steps("value", text_of(item.at("value")))
  Reading { device, span: Span { start, end: start + 1m }, steps }
}

// A field that's missing, or is of another type, is blank.
fn text_of(field: json.Node) -> Str {
  match field.value() {
    :text(text) | :number(text) => text
    else => ""
  }
}

// `zone.parse` would take the years 69 to 99 to be in the 1900s.
fn parse_time(text: [u8]) -> Moment? {
  [_, _, '/', _, _, '/', _, _, ' ', _, _, ':', _, _, ':', _, _] = text else return none
  date = Date.of(2000 + try pair_at(text, 6), try pair_at(text, 0), try pair_at(text, 3))
  time_of_day = TimeOfDay.of(try pair_at(text, 9), try pair_at(text, 12), try pair_at(text, 15))
  date?.at(try time_of_day)
}

fn pair_at(text: [u8], at: Int) -> Int? { text[at..at + 2].parse_digits(10) }
