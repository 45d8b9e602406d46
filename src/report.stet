// Counts a walker's steps, and writes them as CSV.
import csv
import time { Date, Timestamp }
import ./accounts { Fate, Part }
import ./books { Entry, View }
import ./exports { Walker }
import ./itinerary { Itinerary }
import ./ledger
import ./policy { Policy }
import ./readings { Reading, Span }
import ./tally { DayTotal }
import ./totals

const explain_header =
  "person,date,device,fate,start,end,steps,reading_start,reading_end,reading_steps\n"

// The totals' columns, in order. Each one's name is its heading.
type Column = person | date | steps | prorated | overlap | duplicate | too_fast | recorded

pub fn header(policy: Policy, view: View) -> Text {
  if view.lists_parts { return explain_header }
  "{columns_for(policy).map(column => column.name).join(",")}\n"
}

pub fn rows(walker: Walker, itinerary: Itinerary, policy: Policy, view: View) -> Text {
  if view.lists_parts {
    explain_rows(walker.name, ledger.settle(walker.readings, policy, itinerary, view).entries)
  } else {
    days = totals.by_day(walker.readings, policy, itinerary, view.period)
    totals_rows(walker.name, days, columns_for(policy))
  }
}

fn columns_for(policy: Policy) -> List<Column> {
  Column.all.filter(column => column != :too_fast or policy.max_cadence is not none)
}

fn totals_rows(person: Str, days: [DayTotal], columns: [Column]) -> Text {
  var writer = new_writer()
  for total in days {
    for column in columns { writer.write_cell(cell(column, person, total)) }
    writer.end_row()
  }

  writer.take_text()
}

fn cell(column: Column, person: Str, total: DayTotal) -> Text {
  match column {
    :person => person
    :date => "{Date.from_day_number(total.day)}"
    :steps => "{total.kept}"
    :prorated => "{total.prorated}"
    :overlap => "{total.overlap}"
    :duplicate => "{total.duplicate}"
    :too_fast => "{total.too_fast}"
    :recorded => "{total.recorded()}"
  }
}

// Lists every part of every reading, in order of time. One that dropped steps gets a second row.
fn explain_rows(person: Str, entries: [Entry]) -> Text {
  var writer = new_writer()
  for Entry { part, reading } in entries.sorted_by(entry => entry.part.span.start) {
    write_row(edit writer, person, reading, part, part.fate, part.steps - part.dropped)
    if part.dropped > 0 {
      write_row(edit writer, person, reading, part, :overlap, part.dropped)
    }
  }

  writer.take_text()
}

fn write_row(
  edit writer: csv.Writer,
  person: Str,
  reading: Reading,
  part: Part,
  fate: Fate,
  steps: Int,
) {
  writer.write_cell(person)
  writer.write_cell("{Date.from_day_number(part.day)}")
  writer.write_cell(reading.device)
  writer.write_cell(fate.name)
  write_stretch(edit writer, part.span, steps)
  write_stretch(edit writer, reading.span, reading.steps)
  writer.end_row()
}

fn write_stretch(edit writer: csv.Writer, span: Span, steps: Int) {
  writer.write_cell("{Timestamp.of(span.start)}")
  writer.write_cell("{Timestamp.of(span.end)}")
  writer.write_cell("{steps}")
}

// People open these files in spreadsheets, which mustn't run a name as a formula.
fn new_writer() -> csv.Writer { csv.Writer.for_people(',', line_ending: :lf) }
