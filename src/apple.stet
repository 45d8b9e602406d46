// Reads the step counts in Apple Health's XML export.
import ./input { BadInput }
import ./readings { Reading, Steps }
import ./xml { Element }

pub const root = "HealthData"
const root_tag = "<{root}"
const doctype = "<!DOCTYPE {root}"

pub fn has_mark(bytes: [u8]) -> Bool { bytes.contains(root_tag) or bytes.contains(doctype) }

// Searches a whole file. Without its zeros, UTF-16 can be told too, and so be refused.
pub fn has_mark_anywhere<E>(next_chunk: fn() -> List<u8>? fails E) -> Bool {
  var recent = List<u8>()
  while next_chunk() is some(chunk) {
    recent = recent.last_items(doctype.size) + chunk.filter(byte => byte != 0)
    if has_mark(recent) { return true }
  }

  false
}

// Calls `handle` with each reading's line, and the reading.
pub fn each_reading<E>(
  next_chunk: fn() -> List<u8>? fails E,
  handle: fn(Int, take Reading) fails BadInput,
) {
  xml.each_element(next_chunk, (line, element) => {
    if element.name == "Record" and element.get("type") == "HKQuantityTypeIdentifierStepCount" {
      handle(line, parse_reading(element))
    }
  })
}

fn parse_reading(record: Element) -> Reading {
  device = input.name_key("sourceName", required(record, "sourceName"))
  start = input.moment("startDate", required(record, "startDate"))
  end = input.moment("endDate", required(record, "endDate"))
  span = input.span(start, end)
  steps = rounded(required(record, "value"))
    else fail BadInput { message: "value must be a number from 0 to {Int.max_value()}" }
  Reading { device, span, steps }
}

fn required(record: Element, attribute: Str) -> Text {
  record.get(attribute) else fail BadInput { message: "{attribute} is missing" }
}

// Halves go up. This goes by the digits, since a float would take 0.49999999999999999 for a half.
fn rounded(number: Str) -> Steps? {
  (whole, after_point) = number.cut('.')
  decimals = after_point else "0"
  if decimals.is_empty() or not decimals.bytes.all(byte => byte.is_digit()) { return none }
  steps = try whole.parse_digits(10)
  steps.checked_add(if decimals[0] >= '5' { 1 } else { 0 })
}
