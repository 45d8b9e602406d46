// The command line. Only this module prints, and only this, `uploads` and `file_kinds` read files.
import cli
import io
import system
import time { Date }
import tzdata
import ./books { View }
import ./exports { Exports }
import ./input { BadInput }
import ./ledger
import ./names
import ./period { Period }
import ./policy { Cadence, Policy }
import ./readings { Steps }
import ./report
import ./totals
import ./travel { Travel }
import ./uploads
import ./warnings { Warning }

// Turns overlapping phone and watch exports into one step count per person per day.
data Options {
  exports: List<cli.File>,  // CSV files with the columns person, device, start, end and steps
  uploads: cli.File?,  // a folder with a folder of unzipped exports for each walker
  zone: Text,  // the walkers' home time zone, such as Europe/London
  travel: cli.File?,  // a CSV file with the columns person, since and zone
  from: Date?,  // print no rows before this date, such as 2027-01-04
  to: Date?,  // print no rows after this date
  trust: Text = "watch,phone",  // words in the devices' names, with the most trusted first
  desk_pace: Steps = 30,  // a device with at most this many steps an hour isn't being carried
  max_cadence: Text?,  // leave out readings of more than this many steps a minute, such as 300
  explain: Bool,  // in place of the totals, list what became of each part of each reading
}

Options is cli.Cli {
  exports as "EXPORT",
  uploads as "--uploads FOLDER",
  zone as "--zone ZONE",
  from as "--from DATE",
  to as "--to DATE",
  trust as "--trust WORDS",
  max_cadence as "--max-cadence N"
}

type Failure = bad_input(Text) | bad_argument(Text) | lost_output(Text)

fn main() -> u8 {
  options = cli.read<Options>("daily-steps", reject_repeats: true) catch e { return cli.report(e) }
  run(options) catch failure {
    return match failure {
      :bad_input(message) => report_error(1, message)
      :bad_argument(message) => report_error(2, message)
      :lost_output(message) => report_error(3, message)
    }
  }

  0
}

// All of the input is checked before the first row is printed.
fn run(options: Options) {
  if options.exports.is_empty() and options.uploads is none {
    fail Failure.bad_argument("give some CSV exports, or --uploads")
  }

  home = tzdata.load(options.zone)
    else fail Failure.bad_argument("--zone must name a time zone, such as Europe/London")
  policy = parse_policy(options)
  period = parse_period(options)
  var exports = Exports(), travel = Travel(home)
  if options.travel is some(file) { read_file(file, text => travel.add(text)) }
  var warnings = List<Warning>()
  for file in options.exports {
    read_file(file, text => {
      if exports.add(text) is some(line) { warnings.push_unique(:overlong(file.text(), line)) }
    })
  }

  if options.uploads is some(folder) { warnings.append(read_uploads(folder, edit exports)) }
  for warning in warnings { warn(warning) }
  warn_of_unmatched_names(exports, travel, policy)

  has_limit = policy.max_cadence is not none
  io.with_stdout(print => {
    print(if options.explain { report.ledger_header } else { report.totals_header(has_limit) })
    for person in exports.walkers.keys().sorted() {
      walker = exports.walkers[person]
      itinerary = travel.itinerary_of(person)
      rows = if options.explain {
        settled =
          ledger.settle(walker.readings, policy, itinerary, View { period, lists_parts: true })
        report.ledger_rows(walker.name, settled.entries)
      } else {
        days = totals.by_day(walker.readings, policy, itinerary, period)
        report.totals_rows(walker.name, days, has_limit)
      }

      if rows.is_empty() { warn(:no_rows(walker.name)) }

      print(rows)
    }
  }) catch e {
    fail Failure.lost_output("the output is incomplete: {e}")
  }
}

fn parse_policy(options: Options) -> Policy {
  trusted = options.trust.split(',').map(word => names.key(word))
  if trusted.has("") { fail Failure.bad_argument("--trust has a blank device") }
  Policy { trusted, desk_pace: options.desk_pace, max_cadence: parse_max_cadence(options) }
}

fn parse_max_cadence(options: Options) -> Cadence? {
  text = try options.max_cadence
  if text.to_int() is some(limit) and limit >= 1 { return limit }

  // No reading has more steps than an Int holds, so all larger limits are alike.
  digits = text.trim_prefix("+")
  if digits.bytes.all(byte => byte.is_digit()) and digits.bytes.any(byte => byte != '0') {
    return Int.max_value()
  }

  fail Failure.bad_argument("--max-cadence must be a whole number of at least 1")
}

fn parse_period(options: Options) -> Period {
  if options.from is some(from) and options.to is some(to) and from > to {
    fail Failure.bad_argument("--from is after --to")
  }

  Period { from: options.from, to: options.to }
}

// A misspelled name would otherwise change the totals without a sign.
fn warn_of_unmatched_names(exports: Exports, travel: Travel, policy: Policy) {
  for person, traveler in travel.travelers {
    if not exports.walkers.has(person) { warn(:unknown_traveler(traveler.name)) }
  }

  var devices = Set<Text>()
  for _, walker in exports.walkers {
    for reading in walker.readings { devices.add(reading.device) }
  }

  for device in devices.keys().sorted() {
    if not policy.lists(device) { warn(:unlisted_device(device)) }
  }
}

fn warn(warning: Warning) {
  Log.line("daily-steps: warning: {system.unquoted_line(warning.message())}")
}

fn read_file(file: cli.File, parse: fn(Str) fails BadInput) {
  text = io.read_text(file.path()) catch e { fail unreadable(e) }
  parse(text) catch e {
    fail Failure.bad_input(input.in_file(file.text(), e).message)
  }
}

fn read_uploads(folder: cli.File, edit gathered: Exports) -> List<Warning> {
  uploads.add(edit gathered, folder.path()) catch e {
    fail match e {
      BadInput(problem) => Failure.bad_input(problem.message)
      io.Error(problem) => unreadable(problem)
    }
  }
}

fn unreadable(e: io.Error) -> Failure {
  if e.reason is :not_utf8 { :bad_input(e.unquoted()) } else { :bad_argument(e.unquoted()) }
}

// Prints the message on standard error, with any control characters escaped, and returns the code.
fn report_error(exit_code: u8, message: Str) -> u8 {
  io.report(exit_code, "daily-steps: {system.unquoted_line(message)}")
}
