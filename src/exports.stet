// Gathers each walker's readings, and reads the exports that are in this command's own CSV.
import ./input { BadInput }
import ./overlong { FirstOverlong }
import ./readings { Reading, Steps }

const columns: [Str; 5] = ["person", "device", "start", "end", "steps"]

pub fn is_header(header: [Text]) -> Bool { columns.all(column => header.has(column)) }

pub type Walker {
  pub readonly name: Text,
  pub readonly readings: List<Reading> = [],
  recorded: Steps = 0,  // Every later sum is part of this one, so none of them can overflow.
}

// The walkers are keyed by `input.name_key`.
pub type Exports { pub readonly walkers: Map<Text, Walker> }

pub fn Exports.new() -> Exports { Exports { walkers: Map() } }

// Returns the line of the first overlong reading, if there is one.
pub fn Exports.add(edit self, text: Str) -> Int? {
  var first_overlong = FirstOverlong()
  input.each_row(text, columns, (line, cells) => {
    [name, device, start, end, steps] = cells
    person = input.name_key("person", name)
    reading = Reading {
      device: input.name_key("device", device),
      span: input.span(input.moment("start", start), input.moment("end", end)),
      steps: input.steps("steps", steps),
    }

    first_overlong.note(line, reading)
    @add_reading(person, name, reading)
  })

  first_overlong.line
}

// `person` is the key of `name`. A walker keeps the spelling that came with their first reading.
pub fn Exports.add_reading(edit self, person: Str, name: Str, take reading: Reading) {
  edit walker = @walkers.get_or_insert_by(person, () => Walker { name })
  walker.recorded = walker.recorded.checked_add(reading.steps)
    else fail BadInput { message: "this person has too many steps to add up" }
  walker.readings.push(reading)
}
