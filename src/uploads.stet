// Reads the folder of uploads, which has a folder for each walker.
import io
import time { Date }
import ./apple
import ./exports { Exports }
import ./fitbit
import ./google_fit
import ./input { BadInput }
import ./readings { Reading }
import ./xml

const archives: List<Str> = [".zip", ".tgz", ".tar.gz"]
const own_export = "skipped, since a CSV export is only read if it's named on the command line"

// A file that's skipped may be huge, so its header is only looked for this far.
const header_bytes = 64 * 1024

// Adds the readings to the exports, and returns a warning for each thing that may have been missed.
// Other people filled the folder, so it's read as an `io.Folder`, which follows no link.
pub fn add(edit gathered: Exports, top_path: Path) -> List<Text> {
  top = io.Folder.open_to_read(top_path)
  var spellings = Map<Text, Text>(), warnings = List<Text>()
  for entry in top.list().filter(entry => not is_hidden(entry.name)) {
    place = top.name_of(entry.name)
    if entry.stat.kind is not :folder {
      warnings.push("{place}: skipped, since it's neither a walker's folder nor in one")
      continue
    }

    person = input.name_key("the name", entry.name) catch e { fail input.in_file(place, e) }
    name = spellings.get_or_insert(person, entry.name.trim_chars(input.padding))
    warnings.append(read_walker(top.subfolder(entry.name), reading => {
      gathered.add_reading(person, name, reading)
    }))
  }

  warnings
}

// Returns the warnings.
fn read_walker(folder: io.Folder, handle: fn(take Reading) fails BadInput) -> List<Text> {
  var warnings = List<Text>(), has_readings = false
  for entry in folder.walk(enter: path => not is_hidden(path)) {
    if is_hidden(entry.name) or entry.stat.kind is :folder { continue }
    place = folder.name_of(entry.name)
    if entry.stat.kind is not :file {
      warnings.push("{place}: skipped, since it's a link or a special file")
    } else {
      warning = read_file(folder, entry.name, reading => {
        has_readings = true
        handle(reading)
      }) catch BadInput(e) {
        fail input.in_file(place, e)
      }

      if warning is some(message) { warnings.push("{place}: {message}") }
    }
  }

  if not has_readings { warnings.push("{folder.name}: this folder has no readings") }
  warnings
}

// A file of any other kind has no readings. Returns the file's warning, if it has one.
fn read_file(folder: io.Folder, path: Str, handle: fn(take Reading) fails BadInput) -> Text? {
  name = last_name(path)
  if name.ends_with(".xml") { return read_xml(folder.open(path), handle) }
  if google_fit.date_in(name) is some(date) {
    return read_day(folder.read_text(path), date, handle)
  }

  if name.ends_with_no_case_ascii(".csv") { return skip_csv(folder, path) }
  if archives.any(ending => name.ends_with_no_case_ascii(ending)) {
    return "skipped, so unzip it if you haven't"
  }

  if fitbit.is_file_name(name) { fitbit.each_reading(folder.read_text(path), handle) }
  none
}

fn read_day(text: Str, date: Date, handle: fn(take Reading) fails BadInput) -> Text? {
  header = input.header_of(text)
  if not header.has(google_fit.step_column) and exports.is_header(header) { return own_export }
  if not google_fit.is_header(header) { return "skipped, since it lacks Google Fit's columns" }
  google_fit.each_reading(text, date, handle)
  none
}

// The file may be anything, so nothing about it can stop the run.
fn skip_csv(folder: io.Folder, path: Str) -> Text? {
  if google_fit.begins_like_date(last_name(path)) {
    return "skipped, since its name isn't just YYYY-MM-DD.csv, for a date that exists"
  }

  var start = List<u8>()
  folder.open(path).read_with(max_bytes: header_bytes, chunk => start.extend(chunk)) catch _ {
    return "skipped, since it can't be read"
  }

  header = input.header_of(start.utf8_lossy()) catch _ { return none }
  if exports.is_header(header) { own_export } else { none }
}

fn read_xml(file: io.File, handle: fn(take Reading) fails BadInput) -> Text? {
  var offset: Size = 0
  found = xml.read_start(() => file.next_at(edit offset))
  offset = 0
  start = found else {
    // Reading a damaged export refuses it, and says what's wrong.
    if apple.has_mark_anywhere(() => file.next_at(edit offset)) { return read_apple(file, handle) }
    return "skipped, since it's malformed or ends before its first element"
  }

  if start.name == apple.root { return read_apple(file, handle) }

  // Damage may have hidden the real first element, and then the rest is malformed.
  if apple.has_mark(start.prolog) {
    xml.each_element(() => file.next_at(edit offset), (_, _) => {})
  }

  none
}

// Only Apple's readings can be overlong, since the other kinds write no date for a reading's end.
fn read_apple(file: io.File, handle: fn(take Reading) fails BadInput) -> Text? {
  var offset: Size = 0, overlong_line: Int? = none
  apple.each_reading(
    () => file.next_at(edit offset),
    (line, reading) => {
      if overlong_line is none and exports.is_overlong(reading) { overlong_line = line }
      handle(reading)
    },
  )

  exports.overlong_warning(try overlong_line)
}

fn is_hidden(path: Str) -> Bool { last_name(path).starts_with(".") }

fn last_name(path: Str) -> Str { path.cut_last('/').1 else path }
