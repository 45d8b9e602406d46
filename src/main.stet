// The command. Only this module prints, or chooses an exit code.
import cli
import io
import system
import ./challenge { Challenge }
import ./input { BadInput }
import ./options { BadOption, Options, Setup }
import ./report
import ./warnings { Warning }

data LostOutput { cause: io.Error }

fn main() -> u8 {
  options = cli.read<Options>("daily-steps", reject_repeats: true) catch e { return cli.report(e) }
  run(options) catch failure {
    return match failure {
      BadInput(e) => report_error(1, e.message)
      BadOption(e) => report_error(2, e.message)
      io.Error(e) => report_error(if e.reason is :not_utf8 { 1 } else { 2 }, e.unquoted())
      LostOutput(e) => report_error(3, "the output is incomplete: {e.cause}")
    }
  }

  0
}

// All of the input is checked before the first warning or row is printed.
fn run(options: Options) {
  setup = options.check()
  gathered = challenge.read(options, setup)
  for warning in gathered.warnings { warn(warning) }
  print_report(gathered, setup) catch cause { fail LostOutput { cause } }
}

// Each walker's rows are printed before the next walker is counted, so they aren't all held. That's
// also when it's first known that a walker has none.
fn print_report(gathered: Challenge, setup: Setup) {
  io.with_stdout(print => {
    print(report.header(setup.policy, setup.view))
    for person in gathered.exports.walkers.keys().sorted() {
      walker = gathered.exports.walkers[person]
      rows = report.rows(walker, gathered.travel.itinerary_of(person), setup.policy, setup.view)
      if rows.is_empty() { warn(:no_rows(walker.name)) }
      print(rows)
    }
  })
}

fn warn(warning: Warning) {
  Log.line("daily-steps: warning: {system.unquoted_line(warning.message())}")
}

// Prints the message on standard error, with any control characters escaped, and returns the code.
fn report_error(exit_code: u8, message: Str) -> u8 {
  io.report(exit_code, "daily-steps: {system.unquoted_line(message)}")
}
