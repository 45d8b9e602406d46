// What the input files have in common: CSV rows, names and times.
import csv
import time
import zone
import ./names

pub data BadInput { message: Text }

// Calls `handle` with each row, and adds its line number to any failure.
pub fn each_row<Row: csv.Csv + Owned>(text: Str, handle: fn(Row) fails BadInput) fails BadInput {
  {
    var reader = csv.named_reader(text, ',')
    reader.rename_columns(name => name.trim().lower_ascii())
    for column in csv.column_names<Row>() {
      if not reader.names.has(column) {
        fail BadInput { message: "the header has no column \"{column}\"" }
      }
    }

    while reader.next() {
      row = reader.decode<Row>(csv.RecordOptions { trim_cells: true })
      handle(row) catch e { fail BadInput { message: "line {reader.line}: {e.message}" } }
    }
  } catch e {
    fail match e {
      BadInput(bad) => bad
      csv.ParseError(bad) => BadInput { message: "line {bad.line}: {bad.kind.message()}" }
      csv.RecordError(bad) => BadInput { message: "{bad}" }
    }
  }
}

// Returns the key of a person's or a device's name, which can't be blank.
pub fn name_key(column: Str, cell: Str) -> Text {
  key = names.key(cell)
  if key.is_empty() { fail BadInput { message: "{column} is blank" } }
  key
}

pub fn moment(column: Str, cell: Str) -> Moment {
  parsed = zone.parse_iso8601(cell)?.moment() else fail BadInput {
    message: "{column} must be a time with a UTC offset, such as 2027-01-04T09:00:00+01:00",
  }

  // The calendar's first and last years are left out, so that the time has a date in every zone.
  if not (1 <= time.date(parsed).year <= 9998) {
    fail BadInput { message: "{column} must be in the years 1 to 9998" }
  }

  parsed
}
