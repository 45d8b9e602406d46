// Reads the devices' exports, and gathers each walker's readings.
import ./input { BadInput }
import ./readings { Reading, Span, Steps }

// A longer reading may come from a device whose clock was reset.
pub const max_likely_days = 31

pub type Walker {
  pub readonly name: Text,
  pub readonly readings: List<Reading> = [],
  recorded: Steps = 0,  // Every later sum is part of this one, so none of them can overflow.
}

// The walkers are keyed by `input.name_key`.
pub type Exports { pub readonly walkers: Map<Text, Walker> }

pub fn Exports.new() -> Exports { Exports { walkers: Map() } }

// Returns the line of the first reading that lasts more than `max_likely_days`, if any does.
pub fn Exports.add(edit self, text: Str) -> Int? {
  var overlong_line: Int? = none
  input.each_row(text, ["person", "device", "start", "end", "steps"], (line, cells) => {
    [name, device, start, end, steps] = cells
    person = input.name_key("person", name)
    reading = Reading {
      device: input.name_key("device", device),
      span: parse_span(start, end),
      steps: parse_steps(steps),
    }

    if overlong_line is none and reading.span.end - reading.span.start > max_likely_days * 24h {
      overlong_line = line
    }

    edit walker = @walkers.get_or_insert_by(person, () => Walker { name })
    walker.recorded = walker.recorded.checked_add(reading.steps)
      else fail BadInput { message: "this person has too many steps to add up" }
    walker.readings.push(reading)
  })

  overlong_line
}

fn parse_span(start_cell: Str, end_cell: Str) -> Span {
  start = input.moment("start", start_cell)
  end = input.moment("end", end_cell)
  if end < start { fail BadInput { message: "end is before start" } }

  // Exports that round to the second give a short burst of steps no length at all.
  Span { start, end: if end == start { start + 1s } else { end } }
}

fn parse_steps(cell: Str) -> Steps {
  if cell.to_int() is some(steps) and steps >= 0 { return steps }
  fail BadInput { message: "steps must be a whole number from 0 to {Int.max_value()}" }
}
