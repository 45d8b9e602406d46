// What the input files have in common: CSV rows, names, times and steps.
import csv
import time
import zone
import ./names
import ./readings { Span, Steps }

pub const padding = ascii_set(" \t")

pub data BadInput { message: Text }

// Calls `handle` with each row's line number and its cells in the given columns, and adds that
// number to any failure. The header is read here because `csv.named_reader` refuses any name that's
// repeated, even among the columns that are ignored.
pub fn each_row<n>(text: Str, columns: [Str; n], handle: fn(Int, [Str; n]) fails BadInput) {
  var reader = csv.reader(text, ',')
  header = read_header(edit reader)
  positions = columns.map(column => find_column(header, column))
  while next_row(edit reader) {
    // An extra cell may be the rest of a number that was split at its comma.
    if reader.row.size != header.size {
      fail on_line(reader.line, "a row has a different number of cells than the header")
    }

    var cells: [Str; n] = [""; n]
    for index, position in positions { cells[index] = reader.row[position].trim_chars(padding) }
    handle(reader.line, cells) catch e { fail on_line(reader.line, e.message) }
  }
}

pub fn header_of(text: Str) -> List<Text> {
  var reader = csv.reader(text, ',')
  read_header(edit reader)
}

fn read_header(edit reader: csv.Reader) -> List<Text> {
  if next_row(edit reader) { reader.row.map(heading => heading.trim().lower_ascii()) } else { [] }
}

fn next_row(edit reader: csv.Reader) -> Bool {
  reader.next() catch e { fail on_line(e.line, "{e.kind.message()}") }
}

fn find_column(header: [Text], column: Str) -> Int {
  if header.count(heading => heading == column) > 1 {
    fail BadInput { message: "the header has more than one column \"{column}\"" }
  }

  header.find(column) else fail BadInput { message: "the header has no column \"{column}\"" }
}

pub fn on_line(line: Int, message: Str) -> BadInput {
  BadInput { message: "line {line}: {message}" }
}

pub fn in_file(path: Str, problem: BadInput) -> BadInput {
  BadInput { message: "{path}: {problem.message}" }
}

// Returns the key of a person's or a device's name, which can't be blank.
pub fn name_key(column: Str, cell: Str) -> Text {
  key = names.key(cell)
  if key.is_empty() { fail BadInput { message: "{column} is blank" } }
  key
}

pub fn moment(column: Str, cell: Str) -> Moment {
  parsed = parse_moment(cell) else fail BadInput {
    message: "{column} must be a time with a UTC offset, such as 2027-01-04T09:00:00+01:00",
  }

  in_calendar(column, parsed)
}

pub fn parse_moment(text: Str) -> Moment? { zone.parse_iso8601(text)?.moment() }

// The calendar's first and last years are left out, so that the time has a date in every zone.
pub fn in_calendar(column: Str, parsed: Moment) -> Moment {
  if not (1 <= time.date(parsed).year <= 9998) {
    fail BadInput { message: "{column} must be in the years 1 to 9998" }
  }

  parsed
}

pub fn span(start: Moment, end: Moment) -> Span {
  if end < start { fail BadInput { message: "end is before start" } }

  // Exports that round to the second give a short burst of steps no length at all.
  Span { start, end: if end == start { start + 1s } else { end } }
}

pub fn steps(column: Str, cell: Str) -> Steps {
  if cell.to_int() is some(count) and count >= 0 { return count }
  fail BadInput { message: "{column} must be a whole number from 0 to {Int.max_value()}" }
}
