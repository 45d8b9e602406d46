// Writes the results as CSV.
import csv
import time { Date }
import ./totals { DayTotal }

// People open these files in spreadsheets, which mustn't run a name as a formula.
fn new_writer() -> csv.Writer { csv.Writer.for_people(',', line_ending: :lf) }

pub const totals_header = "person,date,steps,prorated,overlap,duplicate,recorded\n"

pub fn totals_rows(person: Str, days: [DayTotal]) -> Text {
  var writer = new_writer()
  for total in days {
    recorded = total.kept + total.overlap + total.duplicate
    writer.write_cell(person)
    writer.write_cell("{Date.from_day_number(total.day)}")
    for steps in [total.kept, total.prorated, total.overlap, total.duplicate, recorded] {
      writer.write_cell("{steps}")
    }

    writer.end_row()
  }

  writer.take_text()
}
