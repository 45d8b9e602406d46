// Writes the same readings as a CSV export and as the devices' own files, and compares the runs.
// model.tests checks the run on CSV, so its rules hold for the other kinds too.
import time
import zone
import server/scenarios { run_command, write_file }
import ./command { with_tool, without_duplicates }
import ./sample_files { csv_export }
import ./samples

// This is the evening before London's clocks go back.
const origin = samples.at("2026-10-24T20:00:00Z")

type Person = ann | bo

// Apple's export can have any device's readings, and the other kinds only their own device's.
table Source      | device: Str        | escaped: Str {
  fitbit          | "Fitbit watch"     | ""
  google_fit      | "Google Fit phone" | ""
  fitbit_in_apple | "Fitbit watch"     | "FITBIT&#160;Watch"
  google_in_apple | "Google Fit phone" | "Google Fit phone"
  ring_in_apple   | "Jo & Al's <ring>" | "Jo &amp; Al&#x2019;s &lt;ring&gt;"
}

// Times are written in one of these, which is never the walker's zone.
table Offset | minutes: Int | spelling: Str {
  utc        | 0            | "+00:00"
  delhi      | 330          | "+05:30"
  new_york   | -300         | "-05:00"
}

// There are few times, so that readings often overlap, and often cross someone's midnight.
type HalfHour = Int where 0 <= it < 16
type Seconds = Int where 0 <= it < 90
type Length = none_at_all | a_minute | an_hour | a_day | seconds(Seconds)
type Count = Int where 0 <= it <= 3000

data Sample {
  person: Person,
  source: Source,
  slot: HalfHour,
  early_by: Seconds,
  length: Length,
  steps: Count,
  offset: Offset,
}

fn Sample.start(self) -> Moment { origin + @slot * 30m - @early_by * 1s }

// Fitbit's readings all last a minute, and Google Fit's can't have no length.
fn Sample.end(self) -> Moment {
  length = match @length {
    :none_at_all => 0s
    :a_minute => 1m
    :an_hour => 1h
    :a_day => 24h
    :seconds(count) => count * 1s
  }

  @start() + match @source {
    :fitbit => 1m
    :google_fit => max(length, 1s)
    else => length
  }
}

fn Sample.local(self, pattern: Str, moment: Moment) -> Text {
  zone.format(pattern, moment + @offset.minutes * 1m)
}

fn Sample.apple_record(self) -> Text {
  times = [@start(), @end()].map(moment => {
    "{@local("%Y-%m-%d %H:%M:%S", moment)} {@offset.spelling.replace(":", "")}"
  })

  value = if @steps % 2 == 1 { "{@steps - 1}.5" } else { "{@steps}.49" }
  "<Record value='{value}' endDate='{times[1]}' sourceName='{@source.escaped}'"
    + " startDate='{times[0]}' type='HKQuantityTypeIdentifierStepCount'/>"
}

fn Sample.fitbit_object(self) -> Text {
  "\{\"dateTime\": \"{zone.format("%m/%d/%y %H:%M:%S", @start())}\", \"value\": \"{@steps}\"}"
}

fn Sample.google_fit_row(self) -> Text {
  times = [@start(), @end()].map(moment => "{@local("%H:%M:%S", moment)}.000{@offset.spelling}")
  "{times.join(",")},{@steps}\n"
}

fn write_uploads(person: Person, own: [Sample]) {
  folder = "uploads/{person.name}"
  records = own.filter(sample => sample.source.escaped != "").map(sample => sample.apple_record())
  write_file("{folder}/export.xml", "<HealthData>{records.join("\n")}</HealthData>")

  objects = own.filter(sample => sample.source is :fitbit).map(sample => sample.fitbit_object())
  write_file("{folder}/steps-2026-10-01.json", "[{objects.join(",")}]")

  in_google_fit = own.filter(sample => sample.source is :google_fit)
  for date, of_day in in_google_fit.group_by(sample => sample.local("%Y-%m-%d", sample.start())) {
    rows = of_day.map(sample => sample.google_fit_row())
    write_file("{folder}/{date}.csv", "Start time,End time,Step count\n{rows.join("")}")
  }
}

// Writes the readings to the file "export", and again to the folder "uploads".
fn with_both(readings: [Sample], scene: fn()) {
  rows = readings.map(sample => {
    times = "{time.format(sample.start())},{time.format(sample.end())}"
    "{sample.person.name},{sample.source.device},{times},{sample.steps}"
  })

  with_tool(() => {
    write_file("export", csv_export(rows))
    write_file("travel", "person,since,zone\nANN,2026-10-24T22:15Z,Asia/Kolkata\n")
    write_file("uploads/.keep", "")
    for person, own in readings.group_by(sample => sample.person) { write_uploads(person, own) }
    scene()
  })
}

const options = "--zone Europe/London --travel travel"

test "the same readings give the same output in any kind of file" (readings: List<Sample>)
    with scenarios {
  with_both(readings, () => {
    for arguments in [options, "{options} --explain", "{options} --max-cadence 300"] {
      from_csv = run_command("{arguments} export")
      expect from_csv.exit_code == 0
      expect run_command("{arguments} --uploads uploads") == from_csv
    }
  })
}

test "giving readings again in another kind changes only the duplicates" (readings: List<Sample>)
    with scenarios {
  with_both(readings, () => {
    once = run_command("{options} export")
    twice = run_command("{options} export --uploads uploads")
    expect twice.exit_code == 0
    expect without_duplicates(twice.stdout) == without_duplicates(once.stdout)
  })
}
