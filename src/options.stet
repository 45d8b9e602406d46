// The command line. The comments on `Options` are what --help prints.
import cli
import time { Date }
import tzdata
import zone { Zone }
import ./books { View }
import ./names
import ./period { Period }
import ./policy { Cadence, Policy }
import ./readings { Steps }

// Turns overlapping phone and watch exports into one step count per person per day.
pub data Options {
  exports: List<cli.File>,  // CSV files with the columns person, device, start, end and steps
  uploads: cli.File?,  // a folder with a folder of unzipped exports for each walker
  zone: Text,  // the walkers' home time zone, such as Europe/London
  travel: cli.File?,  // a CSV file with the columns person, since and zone
  from: Date?,  // print no rows before this date, such as 2027-01-04
  to: Date?,  // print no rows after this date
  trust: Text = "watch,phone",  // words in the devices' names, with the most trusted first
  desk_pace: Steps = 30,  // a device with at most this many steps an hour isn't being carried
  max_cadence: Text?,  // leave out readings of more than this many steps a minute, such as 300
  explain: Bool,  // in place of the totals, list what became of each part of each reading
}

Options is cli.Cli {
  exports as "EXPORT",
  uploads as "--uploads FOLDER",
  zone as "--zone ZONE",
  from as "--from DATE",
  to as "--to DATE",
  trust as "--trust WORDS",
  max_cadence as "--max-cadence N"
}

pub data BadOption { message: Text }

// What the options mean, apart from the files that they name.
pub data Setup { home: Zone, policy: Policy, view: View }

pub fn Options.check(self) -> Setup {
  if @exports.is_empty() and @uploads is none {
    fail BadOption { message: "give some CSV exports, or --uploads" }
  }

  home = tzdata.load(@zone)
    else fail BadOption { message: "--zone must name a time zone, such as Europe/London" }
  policy = parse_policy(self)
  Setup { home, policy, view: View { period: parse_period(self), lists_parts: @explain } }
}

fn parse_policy(options: Options) -> Policy {
  trusted = options.trust.split(',').map(word => names.key(word))
  if trusted.has("") { fail BadOption { message: "--trust has a blank device" } }
  Policy { trusted, desk_pace: options.desk_pace, max_cadence: parse_max_cadence(options) }
}

fn parse_max_cadence(options: Options) -> Cadence? {
  text = try options.max_cadence
  if text.to_int() is some(limit) and limit >= 1 { return limit }

  // No reading has more steps than an Int holds, so all larger limits are alike.
  digits = text.trim_prefix("+")
  if digits.bytes.all(byte => byte.is_digit()) and digits.bytes.any(byte => byte != '0') {
    return Int.max_value()
  }

  fail BadOption { message: "--max-cadence must be a whole number of at least 1" }
}

fn parse_period(options: Options) -> Period {
  if options.from is some(from) and options.to is some(to) and from > to {
    fail BadOption { message: "--from is after --to" }
  }

  Period { from: options.from, to: options.to }
}
