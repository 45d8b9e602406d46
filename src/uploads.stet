// Reads the folder of uploads, which has a folder for each walker.
import io
import ./apple
import ./exports { Exports }
import ./file_kinds { last_name }
import ./fitbit
import ./google_fit
import ./input { BadInput }
import ./overlong { FirstOverlong }
import ./readings { Reading }
import ./warnings { Warning }

// Adds the readings to the exports, and returns a warning for each thing that may have been missed.
// Other people filled the folder, so it's read as an `io.Folder`, which follows no link.
pub fn add(edit gathered: Exports, top_path: Path) -> List<Warning> {
  top = io.Folder.open_to_read(top_path)
  var spellings = Map<Text, Text>(), warnings = List<Warning>()
  for entry in top.list().filter(entry => not is_hidden(entry.name)) {
    place = top.name_of(entry.name)
    if entry.stat.kind is not :folder {
      warnings.push(:skipped(place, :misplaced))
      continue
    }

    person = input.name_key("the name", entry.name) catch e { fail input.in_file(place, e) }
    name = spellings.get_or_insert(person, entry.name.trim_chars(input.padding))
    warnings.append(read_walker(top.subfolder(entry.name), reading => {
      gathered.add_reading(person, name, reading)
    }))
  }

  warnings
}

fn read_walker(folder: io.Folder, handle: fn(take Reading) fails BadInput) -> List<Warning> {
  var warnings = List<Warning>(), has_readings = false
  for entry in folder.walk(enter: path => not is_hidden(path)) {
    if is_hidden(entry.name) or entry.stat.kind is :folder { continue }
    place = folder.name_of(entry.name)
    if entry.stat.kind is not :file {
      warnings.push(:skipped(place, :special))
    } else {
      warning = read_file(folder, entry.name, reading => {
        has_readings = true
        handle(reading)
      }) catch BadInput(e) {
        fail input.in_file(place, e)
      }

      if warning is some(found) { warnings.push(found) }
    }
  }

  if not has_readings { warnings.push(:empty_folder(folder.name)) }
  warnings
}

fn read_file(folder: io.Folder, path: Str, handle: fn(take Reading) fails BadInput) -> Warning? {
  match file_kinds.kind_of(folder, path) {
    :apple(file) => if read_apple(file, handle) is some(line) {
      return :overlong(folder.name_of(path), line)
    }

    :damaged_apple(fault) => fail fault
    :fitbit => fitbit.each_reading(folder.read_text(path), handle)
    :google_fit(day) => google_fit.each_reading(day, handle)
    :doubtful(skip) => return :skipped(folder.name_of(path), skip)
    :other => {}
  }

  none
}

// Returns the line of the first overlong reading, if there is one. Only Apple's can be overlong,
// since the other kinds write no date for a reading's end.
fn read_apple(file: io.File, handle: fn(take Reading) fails BadInput) -> Int? {
  var offset: Size = 0, first_overlong = FirstOverlong()
  apple.each_reading(
    () => file.next_at(edit offset),
    (line, reading) => {
      first_overlong.note(line, reading)
      handle(reading)
    },
  )

  first_overlong.line
}

fn is_hidden(path: Str) -> Bool { last_name(path).starts_with(".") }
