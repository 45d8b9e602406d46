// Helpers for the tests that run the real main on a simulated machine.
import server/scenarios { CommandResult, run_command, write_file }
import ./main
import ./sample_files { january_export }

pub const totals_header = "person,date,steps,prorated,overlap,duplicate,recorded"
pub const limited_header = "person,date,steps,prorated,overlap,duplicate,too_fast,recorded"

pub const explain_header =
  "person,date,device,fate,start,end,steps,reading_start,reading_end,reading_steps"

pub fn with_tool(scene: fn()) { scenarios.run(main.main, autostart: false, () => scene()) }

// Writes the readings to a.csv, as `january_export` spells them.
pub fn with_export(readings: [Str], scene: fn()) {
  with_tool(() => {
    write_file("a.csv", january_export(readings))
    scene()
  })
}

// Runs the command on the readings, in London, and expects these totals and no warning.
pub fn expect_totals(readings: [Str], totals: [Str], options: Str = "") {
  header = if options.contains("--max-cadence") { limited_header } else { totals_header }
  with_export(readings, () => {
    expect run_command("--zone Europe/London {options} a.csv") == printed(totals, header: header)
  })
}

pub fn printed(rows: [Str], warnings: [Str] = [], header: Str = totals_header) -> CommandResult {
  CommandResult {
    stdout: "{header}\n" + rows.map(row => "{row}\n").join(""),
    stderr: warnings.map(warning => warned(warning)).join(""),
  }
}

pub fn refused(exit_code: Int, message: Str) -> CommandResult {
  CommandResult { exit_code, stderr: "daily-steps: {message}\n" }
}

// This is the line on standard error.
pub fn warned(warning: Str) -> Text { "daily-steps: warning: {warning}\n" }

pub fn no_rows_warning(person: Str) -> Text {
  "\"{person}\" has readings, but --from or --to leaves out all their rows"
}

pub fn no_readings_warning(person: Str) -> Text { "\"{person}\" has travel but no readings" }

pub fn untrusted_warning(device: Str) -> Text {
  "\"{device}\" isn't in --trust, so it's trusted least"
}

pub fn reset_warning(file: Str, line: Int) -> Text {
  "{file}: line {line}: this reading lasts more than 31 days, so check the device's clock"
}

// Drops the two columns that count the duplicates, which are `duplicate` and `recorded`.
pub fn without_duplicates(output: Str) -> List<Text> {
  output.lines().map(line => {
    cells = line.split(',').list()
    (cells[..5] + cells[6..cells.size - 1]).join(",")
  })
}

// Lists the person, the date and the steps, for each day that has any.
pub fn steps_in(output: Str) -> List<Text> {
  days = output.lines().map(line => line.split(',').list()[..3].join(","))
  days.filter(day => not day.ends_with(",0"))
}
