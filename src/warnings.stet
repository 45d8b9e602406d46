// The warnings, and their wording. None of them changes a total or the exit code.
import ./overlong { max_likely_days }

pub type Warning =
  | skipped(file: Text, Skip)
  | overlong(file: Text, line: Int)
  | empty_folder(folder: Text)
  | unknown_traveler(person: Text)
  | unlisted_device(device: Text)
  | no_rows(person: Text)

// Why a file that may have steps wasn't read.
pub table Skip  | reason: Str {
  misplaced     | "since it's neither a walker's folder nor in one"
  special       | "since it's a link or a special file"
  archive       | "so unzip it if you haven't"
  own_export    | "since a CSV export is only read if it's named on the command line"
  misnamed_day  | "since its name isn't just YYYY-MM-DD.csv, for a date that exists"
  lacks_columns | "since it lacks Google Fit's columns"
  unreadable    | "since it can't be read"
  malformed_xml | "since it's malformed or ends before its first element"
}

pub fn Warning.message(self) -> Text {
  match self {
    :skipped(file, skip) => "{file}: skipped, {skip.reason}"
    :overlong(file, line) => "{file}: line {line}: this reading lasts more than {max_likely_days}"
      + " days, so check the device's clock"
    :empty_folder(folder) => "{folder}: this folder has no readings"
    :unknown_traveler(person) => "\"{person}\" has travel but no readings"
    :unlisted_device(device) => "\"{device}\" isn't in --trust, so it's trusted least"
    :no_rows(person) => "\"{person}\" has readings, but --from or --to leaves out all their rows"
  }
}
