// Reads the devices' exports, and gathers each walker's readings.
import csv
import ./input { BadInput }
import ./readings { Reading, Span, Steps }

data Row { person: Text, device: Text, start: Text, end: Text, steps: Text }

Row is csv.Csv

pub type Walker {
  pub readonly name: Text,
  pub readonly readings: List<Reading> = [],
  recorded: Steps = 0,  // Every later sum is part of this one, so none of them can overflow.
}

// The walkers are keyed by `input.name_key`.
pub type Exports { pub readonly walkers: Map<Text, Walker> }

pub fn Exports.new() -> Exports { Exports { walkers: Map() } }

pub fn Exports.add(edit self, text: Str) {
  input.each_row<Row>(text, row => {
    person = input.name_key("person", row.person)
    reading = Reading {
      device: input.name_key("device", row.device),
      span: parse_span(row),
      steps: parse_steps(row.steps),
    }

    edit walker = @walkers.get_or_insert_by(person, () => Walker { name: row.person })
    walker.recorded = walker.recorded.checked_add(reading.steps)
      else fail BadInput { message: "this person has too many steps to add up" }
    walker.readings.push(reading)
  })
}

fn parse_span(row: Row) -> Span {
  start = input.moment("start", row.start)
  end = input.moment("end", row.end)
  if end < start { fail BadInput { message: "end is before start" } }

  // Exports that round to the second give a short burst of steps no length at all.
  Span { start, end: if end == start { start + 1s } else { end } }
}

fn parse_steps(cell: Str) -> Steps {
  if cell.to_int() is some(steps) and steps >= 0 { return steps }
  fail BadInput { message: "steps must be a whole number from 0 to {Int.max_value()}" }
}
