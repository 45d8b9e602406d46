// Tells what a file in a walker's folder is, by its name and, if need be, by how it starts.
import io
import time { Date }
import ./apple
import ./exports
import ./fitbit
import ./google_fit { Day }
import ./input { BadInput }
import ./warnings { Skip }
import ./xml

const archives: List<Str> = [".zip", ".tgz", ".tar.gz"]

// A file that's skipped may be huge, so its header is only looked for this far.
const header_bytes = 64 * 1024

// A kind holds whatever was opened or read to tell it, so that isn't done twice.
pub type Kind =
  | apple(io.File)
  | damaged_apple(BadInput)
  | fitbit
  | google_fit(Day)
  | doubtful(Skip)  // It won't be read, but it may have steps.
  | other

pub fn kind_of(folder: io.Folder, path: Str) -> Kind {
  name = last_name(path)
  if name.ends_with(".xml") { return kind_of_xml(folder.open(path)) }
  if google_fit.date_in(name) is some(date) { return kind_of_day(date, folder.read_text(path)) }
  if name.ends_with_no_case_ascii(".csv") { return kind_of_other_csv(folder, path) }
  if archives.any(ending => name.ends_with_no_case_ascii(ending)) { return :doubtful(:archive) }
  if fitbit.is_file_name(name) { :fitbit } else { :other }
}

pub fn last_name(path: Str) -> Str { path.cut_last('/').1 else path }

fn kind_of_day(date: Date, take text: Text) -> Kind {
  header = input.header_of(text)
  columns = google_fit.columns_in(header)
  match columns {
    :steps => :google_fit(Day { date, columns, text })
    :only_times => own_export_or(:google_fit(Day { date, columns, text }), header)
    :neither => own_export_or(:doubtful(:lacks_columns), header)
  }
}

// The file may be anything, so nothing about it can stop the run.
fn kind_of_other_csv(folder: io.Folder, path: Str) -> Kind {
  if google_fit.begins_like_date(last_name(path)) { return :doubtful(:misnamed_day) }

  var start = List<u8>()
  folder.open(path).read_with(max_bytes: header_bytes, chunk => start.extend(chunk)) catch _ {
    return :doubtful(:unreadable)
  }

  header = input.header_of(start.utf8_lossy()) catch _ { return :other }
  own_export_or(:other, header)
}

fn own_export_or(take kind: Kind, header: [Text]) -> Kind {
  if exports.is_header(header) { :doubtful(:own_export) } else { kind }
}

fn kind_of_xml(take file: io.File) -> Kind {
  start = start_of(file)
  if start?.name == apple.root { return :apple(file) }

  // Damage may have hidden an export's first element. Then the file is malformed, and has Apple's
  // mark before whichever element now seems to be first, if any does.
  has_mark = if start is some(found) { apple.has_mark(found.prolog) } else { is_marked(file) }
  if has_mark and fault_in(file) is some(fault) { return :damaged_apple(fault) }
  if start is none { :doubtful(:malformed_xml) } else { :other }
}

// Each of these three reads the file from its beginning.
fn start_of(file: io.File) -> xml.Start? {
  var offset: Size = 0
  xml.read_start(() => file.next_at(edit offset))
}

fn is_marked(file: io.File) -> Bool {
  var offset: Size = 0
  apple.has_mark_anywhere(() => file.next_at(edit offset))
}

fn fault_in(file: io.File) -> BadInput? {
  var offset: Size = 0
  xml.find_fault(() => file.next_at(edit offset))
}
