// Reads Google Fit's daily files, whose times are on the date in the file's name.
import time { Date }
import ./input { BadInput }
import ./names
import ./readings { Reading, Span }

const device = names.key("Google Fit phone")
const step_column = "step count"

// A day without steps has no column for them.
pub type Columns = steps | only_times | neither

pub data Day { date: Date, columns: Columns, text: Text }

// Returns none if this isn't the name of such a file.
pub fn date_in(file_name: Str) -> Date? { Date.parse(try file_name.strip_suffix(".csv")) }

// It begins with four digits and two more numbers, after dashes. The date needn't exist.
pub fn begins_like_date(file_name: Str) -> Bool {
  shape = file_name.bytes.map(byte => if byte.is_digit() { '0' } else { byte })
  shape.starts_with("0000-00-0") or shape.starts_with("0000-0-0")
}

pub fn columns_in(header: [Text]) -> Columns {
  if header.has(step_column) { return :steps }
  if header.has("start time") and header.has("end time") { :only_times } else { :neither }
}

pub fn each_reading(day: Day, handle: fn(take Reading) fails BadInput) {
  // A file without steps still has to be whole.
  if day.columns is not :steps {
    return input.each_row<0>(day.text, [], (_, _) => {})
  }

  input.each_row(day.text, ["start time", "end time", step_column], (_, cells) => {
    [start, end, count] = cells
    if count.is_empty() { return }
    span = parse_span(day.date, start, end)
    handle(Reading { device, span, steps: input.steps(step_column, count) })
  })
}

// The ends are compared as moments, since their offsets differ when the clocks change.
fn parse_span(date: Date, start_cell: Str, end_cell: Str) -> Span {
  start = moment_on(date, "start time", start_cell)
  written_end = moment_on(date, "end time", end_cell)
  end = if written_end > start { written_end } else { written_end + 24h }
  input.span(input.in_calendar("start time", start), input.in_calendar("end time", end))
}

fn moment_on(date: Date, column: Str, cell: Str) -> Moment {
  input.parse_moment("{date}T{cell}") else fail BadInput {
    message: "{column} must be a time of day with a UTC offset, such as 09:00:00.000+01:00",
  }
}
