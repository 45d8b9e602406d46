// Writes the results as CSV.
import csv
import time { Date, Timestamp }
import ./accounts { Fate, Part }
import ./books { Entry }
import ./readings { Reading, Span }
import ./tally { DayTotal }

// People open these files in spreadsheets, which mustn't run a name as a formula.
fn new_writer() -> csv.Writer { csv.Writer.for_people(',', line_ending: :lf) }

// The column `too_fast` is only there if there's a limit.
pub fn totals_header(has_limit: Bool) -> Text {
  too_fast = if has_limit { "too_fast," } else { "" }
  "person,date,steps,prorated,overlap,duplicate,{too_fast}recorded\n"
}

pub fn totals_rows(person: Str, days: [DayTotal], has_limit: Bool) -> Text {
  var writer = new_writer()
  for total in days {
    writer.write_cell(person)
    writer.write_cell("{Date.from_day_number(total.day)}")
    for steps in [total.kept, total.prorated, total.overlap, total.duplicate] {
      writer.write_cell("{steps}")
    }

    if has_limit { writer.write_cell("{total.too_fast}") }
    writer.write_cell("{total.recorded()}")
    writer.end_row()
  }

  writer.take_text()
}

pub const ledger_header =
  "person,date,device,fate,start,end,steps,reading_start,reading_end,reading_steps\n"

// Lists every part of every reading, in order of time. One that dropped steps gets a second row.
pub fn ledger_rows(person: Str, entries: [Entry]) -> Text {
  var writer = new_writer()
  for Entry { part, reading } in entries.sorted_by(entry => entry.part.span.start) {
    write_row(edit writer, person, reading, part, part.fate, part.steps - part.dropped)
    if part.dropped > 0 {
      write_row(edit writer, person, reading, part, :overlap, part.dropped)
    }
  }

  writer.take_text()
}

fn write_row(
  edit writer: csv.Writer,
  person: Str,
  reading: Reading,
  part: Part,
  fate: Fate,
  steps: Int,
) {
  writer.write_cell(person)
  writer.write_cell("{Date.from_day_number(part.day)}")
  writer.write_cell(reading.device)
  writer.write_cell(fate.name)
  write_stretch(edit writer, part.span, steps)
  write_stretch(edit writer, reading.span, reading.steps)
  writer.end_row()
}

fn write_stretch(edit writer: csv.Writer, span: Span, steps: Int) {
  writer.write_cell("{Timestamp.of(span.start)}")
  writer.write_cell("{Timestamp.of(span.end)}")
  writer.write_cell("{steps}")
}
