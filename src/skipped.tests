// These tests run the real main, and check that no file's steps go missing without a word.
import file_details
import server/scenarios { CommandResult, run_command, write_file }
import ./command { printed, warned, with_tool }
import ./exports
import ./input
import ./sample_files { apple_record, january_export }

const fit_day = "Start time,End time,Step count\n10:00:00.000+00:00,10:15:00.000+00:00,1500\n"

const own_export = january_export(["Ann,watch,04T12:00,04T13:00,2000"])
const monday = "Ann,2027-01-04,1500,0,0,0,1500"

// Ann also has a good file for Monday, so her folder gets no warning of its own.
fn with_upload(name: Str, contents: [u8], scene: fn()) {
  with_tool(() => {
    write_file("uploads/Ann/2027-01-04.csv", fit_day)
    write_file("uploads/Ann/{name}", contents)
    scene()
  })
}

fn run() -> CommandResult { run_command("--zone Europe/London --uploads uploads") }

fn expect_warning(name: Str, contents: [u8]) {
  with_upload(name, contents, () => {
    result = run()
    expect result == CommandResult { ..printed([monday]), stderr: result.stderr }
    expect result.stderr.starts_with("daily-steps: warning: uploads/Ann/{name}: skipped, ")
    expect result.stderr.lines().size == 1
  })
}

test "a Google Fit day that was saved with semicolons gets a warning" with scenarios {
  expect_warning("2027-01-05.csv", fit_day.replace(",", ";"))
}

test "a Google Fit day that was downloaded twice gets a warning" with scenarios {
  expect_warning("2027-01-05(1).csv", fit_day)
}

test "one of our own exports gets a warning" with scenarios {
  reordered = "\u{feff}\n\"Steps\", END,start,Start time,End time,device,person\r\n"
  expect_warning(
    each("pedometer.csv", "a/PEDOMETER.CSV", "2027-01-05.csv", "2027-01-05(1).csv"),
    each(own_export, reordered),
  )
}

test "one of our own exports gets its warning, whatever follows the header" with scenarios {
  expect_warning("pedometer.csv", concat([own_export, [u8(255), '"']]))
}

test "a file that's named for a date needs a count, or both times" with scenarios {
  expect_warning(
    "2027-01-05.csv",
    each("", "\u{0}\u{0}", "Start time,End t", "End time\n", "Start time;Calories\n10:00;1,5\n"),
  )
}

fn expect_silence(name: Str, contents: [u8]) {
  with_upload(name, contents, () => { expect run() == printed([monday]) })
}

test "a day without steps and the other CSV files get no warning" with scenarios {
  (name, contents) = each(
    ("2027-01-05.csv", "Start time,End time,Calories (kcal)\n"),
    ("2027-01-05T10_00_00Z_WALKING.json", "\{}"),
    ("Daily activity metrics.csv", "Date,Step count\n2027-01-04,1500\n"),
    ("2027-budget.csv", "person,device,start,end\n"),
    ("notes.csv", "\"a quote that never ends"),
    ("empty.csv", ""),
    (".2027-01-05.csv", own_export),
  )
  expect_silence(name, contents)
}

test "no bytes in another CSV file stop the run" (contents: List<u8>) with scenarios {
  name = "ecg_2027-01-04.csv"
  is_ours = exports.is_header(input.header_of(contents.utf8_lossy())) catch _ { false }
  if is_ours { expect_warning(name, contents) } else { expect_silence(name, contents) }
}

test "another CSV file that can't be read only gets a warning" with scenarios {
  warning = "uploads/Ann/notes.csv: skipped, since it can't be read"
  with_upload("notes.csv", "", () => {
    file_details.chmod("uploads/Ann/notes.csv", 0)
    expect run() == printed([monday], [warning])
  })
}

test "a Takeout archive gets a warning" with scenarios {
  expect_warning(each("takeout.tgz", "takeout.tar.gz", "TAKEOUT.TGZ"), [u8(31), 139])
}

table Mishap         | file: Str {
  renamed_by_browser | "2027-01-05 (1).csv"
  copied             | "2027-01-05 copy.csv"
  doubled_ending     | "2027-01-05.csv.csv"
  capitals           | "2027-01-05.CSV"
  no_such_date       | "2027-02-30.csv"
  lost_zeros         | "2027-1-5.csv"
}

// Loses or replaces one of the first `size` bytes.
fn damaged(text: Str, size: Int, position: u16, new_byte: u8?) -> List<u8> {
  var bytes = copy text.bytes
  index = Int(position) % size
  if new_byte is some(byte) { bytes[index] = byte } else { _ = bytes.remove(index) }
  bytes
}

// The file's 1,500 steps for Tuesday are counted, or else a warning or an error names it.
fn expect_counted_or_named(name: Str, contents: [u8]) {
  with_upload(name, contents, () => {
    result = run()
    expect result.stdout.contains("Ann,2027-01-05,1500,") != result.stderr.contains("Ann/{name}: ")
  })
}

// A file that has lost just its heading `Step count` can't be told from a day without steps.
test "a Google Fit day is counted or named, whatever became of its name and its columns" (
  mishap: Mishap?,
  position: u16,
  new_byte: u8?,
) with scenarios {
  saved = fit_day.replace(",", each(",", ";", "\t"))
  contents = damaged(saved, "Start time,End time,".size, position, new_byte)
  expect_counted_or_named(mishap?.file else "2027-01-05.csv", contents)
}

// This has each kind of markup that can come before a record.
const commented_export = """
  <?xml version="1.0" encoding="UTF-8"?>
  <!-- Ann's export -->
  <!DOCTYPE HealthData [
  <!-- HealthKit Export Version: 14 -->
  <!ELEMENT HealthData ANY>
  <!-- Records may be nested. -->
  ]>
  <HealthData locale="en_GB">
  <!-- Tuesday --><?note?>
  {apple_record("2027-01-05 09:00:00 +0000", "2027-01-05 09:10:00 +0000", 1500)}
  </HealthData>
  """

fn expect_refusal(contents: [u8]) {
  with_upload("export.xml", contents, () => {
    result = run()
    expect result.exit_code == 1 and result.stdout == ""
    expect result.stderr.starts_with("daily-steps: uploads/Ann/export.xml: ")
  })
}

test "an Apple export whose first line has lost its last ? is refused" with scenarios {
  expect_refusal(commented_export.replace(`"?>`, `">`).replace("<?note?>", each("", "<?note?>")))
}

test "an Apple export whose comment has lost its end is refused" with scenarios {
  last_word = each("export", "14", "nested.")
  expect_refusal(commented_export.replace("{last_word} -->", last_word))
}

test "an XML file that ends before it says what it is gets a warning" with scenarios {
  expect_warning("export.xml", each(`<?xml version="1.0" enc`, "", "\u{0}\u{0}\u{0}", "<HealthDat"))
}

const apple_start_size = commented_export.cut_text("locale").0.size

test "an Apple export is counted or named, whichever byte of its start is damaged" (
  position: u16,
  new_byte: u8?,
) with scenarios {
  expect_counted_or_named(
    "export.xml",
    damaged(commented_export, apple_start_size, position, new_byte),
  )
}

test "an Apple export is counted or named, wherever it's cut off or wiped" (position: u16)
    with scenarios {
  at = Int(position) % commented_export.size
  (start, rest) = (commented_export[..at], commented_export[at..])
  zeros = "\u{0}".repeat(at)
  expect_counted_or_named("export.xml", each("{start}", "{start}{zeros}", "{zeros}{rest}"))
}

test "an XML file that isn't text gets a warning" with scenarios {
  expect_warning("binary.xml", [u8(255)])
}

test "an Apple export in UTF-16 is refused" with scenarios {
  wide = commented_export.bytes.flat_map(byte => [byte, 0])
  expect_refusal(each(wide, concat([[u8(255), 254], wide])))
}

test "another kind of XML file gets no warning, even if it mentions HealthData" with scenarios {
  expect_silence(
    "export_cda.xml",
    each("<!-- <HealthData> --><ClinicalDocument/>", "<ClinicalDocument><HealthData></Clin"),
  )
}

test "each kind of skipped file is told why" with scenarios {
  not_named = "a CSV export is only read if it's named on the command line"
  (name, contents, reason) = each(
    ("2027-01-05.csv", "Start time;End time\n", "it lacks Google Fit's columns"),
    ("2027-01-05.csv", "person,device,start,end,steps,start time,end time\n", not_named),
    ("steps.csv", "person,device,start,end,steps,step count\n", not_named),
    ("2027-1-5.csv", fit_day, "its name isn't just YYYY-MM-DD.csv, for a date that exists"),
    ("export.xml", "<HealthDat", "it's malformed or ends before its first element"),
  )
  with_upload(name, contents, () => {
    expect run() == printed([monday], ["uploads/Ann/{name}: skipped, since {reason}"])
  })
}

test "a day with Google Fit's count is read, even if it has our columns too" with scenarios {
  day = "Start time,End time,Step count,person,device,start,end,steps\n10:00Z,10:15Z,7,,,,,\n"
  with_upload("2027-01-05.csv", day, () => {
    expect run() == printed([monday, "Ann,2027-01-05,7,0,0,0,7"])
  })
}
