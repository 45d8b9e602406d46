// These tests run the real main on a folder of uploads, on a simulated machine.
import file_details
import system
import server/scenarios { CommandResult, run_command, write_file }
import ./command {
  no_readings_warning, no_rows_warning, reset_warning, printed, refused, untrusted_warning,
  with_tool,
}
import ./sample_files { apple_export, apple_record, csv_export, fitbit_file, january_export }

const example = embed "../example/"
const anns_export: [u8] = embed "../example/uploads/Ann/apple_health_export/export.xml"

fn run(options: Str = "") -> CommandResult {
  run_command("--zone Europe/London --uploads uploads {options}")
}

const one_minute = fitbit_file([("01/04/27 09:00:00", "100")])

test "the challenge in README.md runs" with scenarios {
  with_tool(() => {
    for (path, bytes) in example { write_file(path, bytes) }
    expect run("--travel travel.csv --from 2027-01-04 --to 2027-01-31") == printed([
      "Ann,2027-01-04,3600,600,3000,0,6600",
      "Ann,2027-01-05,121,0,0,121,242",
      "Bo,2027-01-04,190,0,0,0,190",
      "Cy,2027-01-04,1500,0,0,0,1500",
    ])
  })
}

const mondays_walk = apple_record("2027-01-04 09:00:00 +0000", "2027-01-04 09:10:00 +0000", 900)

test "Apple's export is read, and the files that come with it aren't" with scenarios {
  folder = "uploads/Ann/apple_health_export"
  clinical = "<?xml version=\"1.0\"?>\n<ClinicalDocument>\n <entry>\n</ClinicalDocument>\n"
  with_tool(() => {
    write_file("{folder}/export.xml", anns_export)
    write_file("{folder}/export_cda.xml", clinical)
    write_file("{folder}/electrocardiograms/ecg_2027-01-04.csv", "Name,Ann\nRecorded Date\n")
    write_file("uploads/Ann/.old/export.xml", apple_export([mondays_walk]))
    expect run() == printed([
      "Ann,2027-01-04,3600,600,3000,0,6600",
      "Ann,2027-01-05,121,0,0,121,242",
    ])
  })
}

test "a reading is a repeat, or a summary, of one in another kind of file" with scenarios {
  old_export =
    january_export(["ANN,iphone,04T09:00,04T09:10,900", "ANN,Fitbit Watch,05T00:00,06T00:00,70"])

  abroad = apple_export([
    apple_record("2027-01-04 04:00:00 -0500", "2027-01-04 04:10:00 -0500", 900),
    apple_record("2027-01-05 07:00:00 -0500", "2027-01-05 07:01:00 -0500", 120),
  ])

  with_tool(() => {
    write_file("old.csv", old_export)
    write_file("uploads/Ann/week 1/export.xml", apple_export([mondays_walk]))
    write_file("uploads/Ann/week 2/exportar.xml", abroad)
    write_file("uploads/Ann/steps-2027-01-05.json", fitbit_file([("01/05/27 08:00:00", "70")]))
    expect run("old.csv")
      == printed(["ANN,2027-01-04,900,0,0,1800,2700", "ANN,2027-01-05,190,0,0,70,260"])
  })
}

test "a cut-off export is refused, even outside the dates" with scenarios {
  with_tool(() => {
    write_file("uploads/Al/steps-2027-02-01.json", fitbit_file([("02/01/27 09:00:00", "100")]))
    write_file(
      "uploads/Ann/export.xml",
      apple_export([mondays_walk]).replace("</HealthData>\n", ""),
    )
    expect run("--from 2027-02-01")
      == refused(1, "uploads/Ann/export.xml: the XML is malformed: it ends before </HealthData>")
    expect run("--from 2027-01-05 --to 2027-01-04") == refused(2, "--from is after --to")

    // This ends inside the DOCTYPE.
    write_file("uploads/Ann/export.xml", anns_export[..200])
    expect run().exit_code == 1
  })
}

test "--to leaves out an upload's later days, and not the warnings" with scenarios {
  tuesdays_walk = apple_record("2027-01-05 09:00:00 +0000", "2027-01-05 09:10:00 +0000", 400)
  with_tool(() => {
    write_file("uploads/Ann/export.xml", apple_export([mondays_walk, tuesdays_walk]))
    write_file("uploads/Ann/week2.zip", "PK\n")
    write_file("uploads/Dee/notes.txt", "Sending it tomorrow.\n")
    warnings = [
      "uploads/Ann/week2.zip: skipped, so unzip it if you haven't",
      "uploads/Dee: this folder has no readings",
    ]

    expect run("--to 2027-01-04") == printed(["Ann,2027-01-04,900,0,0,0,900"], warnings)
  })
}

test "each of Apple's files warns of its first reading of over 31 days" with scenarios {
  longest = apple_record("2026-11-01 00:00:00 +0000", "2026-12-02 00:00:00 +0000", 0)
  overlong = apple_record("2026-11-01 00:00:00 +0000", "2026-12-02 00:00:01 +0000", 0)
  with_tool(() => {
    write_file("uploads/Ann/a.xml", apple_export([longest, overlong, overlong]))
    write_file("uploads/Ann/b.xml", apple_export([overlong]))
    expect run("--from 2027-01-01") == printed(
      [],
      [
        reset_warning("uploads/Ann/a.xml", 4),
        reset_warning("uploads/Ann/b.xml", 3),
        no_rows_warning("Ann"),
      ],
    )
  })
}

test "each folder is a walker, whose files are found at any depth" with scenarios {
  takeout = "uploads/Bo Lee/Takeout/Fitbit/Global Export Data"
  abroad = fitbit_file([
    ("01/04/27 09:00:00", "100"),
    ("01/05/27 04:59:00", "90"),
    ("01/05/27 05:00:00", "80"),
    ("02/01/27 12:00:00", "0"),
  ])

  with_tool(() => {
    write_file("travel.csv", "person,since,zone\nBO LEE,2027-01-04T14:00-05:00,America/New_York\n")
    write_file("{takeout}/steps-2027-01-04.json", abroad)
    write_file("{takeout}/calories-2027-01-04.json", fitbit_file([("01/04/27 09:01:00", "1.25")]))
    write_file("uploads/Al/steps-2027-01-04.json", fitbit_file([("01/04/27 23:59:30", "101")]))
    expect run("--travel travel.csv") == printed([
      "Al,2027-01-04,51,51,0,0,51",
      "Al,2027-01-05,50,50,0,0,50",
      "Bo Lee,2027-01-04,190,0,0,0,190",
      "Bo Lee,2027-01-05,80,0,0,0,80",
      "Bo Lee,2027-02-01,0,0,0,0,0",
    ])
  })
}

test "Google Fit's days fill the gaps in Fitbit's minutes" with scenarios {
  metrics = "uploads/Cy/Takeout/Fit/Daily activity metrics"
  monday = [
    "Start time,End time,Calories (kcal),Step count",
    "00:00:00.000+01:00,00:15:00.000+01:00,17.5,",
    "10:00:00.000+01:00,10:15:00.000+01:00,60.1,1500",
    "23:45:00.000+01:00,00:00:00.000+01:00,30.2,300",
  ]

  tuesday = "Start time,End time,Calories (kcal)\n10:00:00.000+01:00,10:15:00.000+01:00,17.5\n"
  (nine, one_past) = ("2027-01-04T09:00:00Z", "2027-01-04T09:01:00Z")
  quarter_past = "2027-01-04T09:15:00Z"
  (watch, phone) = ("{nine},{one_past},110", "{nine},{quarter_past},1500")
  late = "2027-01-04T22:45:00Z,2027-01-04T23:00:00Z,300"
  with_tool(() => {
    write_file("{metrics}/2027-01-04.csv", monday.join("\n"))
    write_file("{metrics}/2027-01-05.csv", tuesday)
    write_file("{metrics}/Daily activity metrics.csv", "Date,Step count\n2027-01-04,1800\n")
    write_file("uploads/Cy/steps-2027-01-04.json", fitbit_file([("01/04/27 09:00:00", "110")]))
    expect run("--explain").stdout.lines()[1..] == [
      "Cy,2027-01-04,fitbit watch,whole,{watch},{watch}",
      "Cy,2027-01-04,google fit phone,overlap,{nine},{one_past},100,{phone}",
      "Cy,2027-01-04,google fit phone,prorated,{one_past},{quarter_past},1390,{phone}",
      "Cy,2027-01-04,google fit phone,overlap,{one_past},{quarter_past},10,{phone}",
      "Cy,2027-01-04,google fit phone,whole,{late},{late}",
    ]
  })
}

test "a Google Fit day may have a change of the clocks, and an archive beside it" with scenarios {
  sunday = [
    "Start time,End time,Step count",
    "01:45:00.000+01:00,01:00:00.000+00:00,400",
    "12:00:00.000+00:00,12:15:00.000+00:00,1000",
    "23:45:00.000+00:00,00:00:00.000+00:00,300",
  ]

  with_tool(() => {
    write_file("uploads/Cy/2026-10-25.csv", sunday.join("\n"))
    write_file("uploads/Cy/takeout.tgz", "x\n")
    expect run() == printed(
      ["Cy,2026-10-25,1700,0,0,0,1700"],
      ["uploads/Cy/takeout.tgz: skipped, so unzip it if you haven't"],
    )
  })
}

test "a name is spelled as in the CSV exports, or else as its first folder" with scenarios {
  with_tool(() => {
    write_file("in", january_export(["aNN,watch,04T12:00,04T13:00,50"]))
    write_file("uploads/ann/steps-1.json", one_minute)
    write_file("uploads/Ann/steps-1.json", one_minute)
    write_file("uploads/ANN /steps-1.json", "[]")
    warning = "uploads/ANN : this folder has no readings"
    expect run() == printed(["ANN,2027-01-04,100,0,0,100,200"], [warning])
    expect run("in") == printed(["aNN,2027-01-04,150,0,0,100,250"], [warning])
  })
}

test "hidden files and other kinds are skipped in silence" with scenarios {
  skipped = [
    ".DS_Store", ".old/steps-1.json", "Ann/.old/a/steps-1.json", "Ann/a/.old/steps-1.json",
    "Ann/a/._steps-1.json", "Ann/.old.zip", "Ann/steps.json", "Ann/steps-1.json.bak",
    "Ann/steps-2.json/notes.txt",
  ]

  with_tool(() => {
    write_file("uploads/Ann/a.zip/steps-1.json", one_minute)
    for path in skipped { write_file("uploads/{path}", "?") }
    expect run() == printed(["Ann,2027-01-04,100,0,0,0,100"])
  })
}

test "whatever may leave a walker uncounted gets one warning, whatever the dates" with scenarios {
  with_tool(() => {
    write_file("travel.csv", "person,since,zone\nDee,,Asia/Tokyo\n")
    write_file("uploads/Ann/steps-1.json", one_minute)
    write_file("uploads/Ann/later/week2.ZIP", "PK")
    write_file("uploads/Bo.zip", "PK")
    write_file("uploads/Dee/notes.txt", "Sending it tomorrow.")
    write_file("uploads/steps-1.json", one_minute)
    warnings: List<Str> = [
      "uploads/Ann/later/week2.ZIP: skipped, so unzip it if you haven't",
      "uploads/Bo.zip: skipped, since it's neither a walker's folder nor in one",
      "uploads/Dee: this folder has no readings",
      "uploads/steps-1.json: skipped, since it's neither a walker's folder nor in one",
      no_readings_warning("Dee"),
      untrusted_warning("fitbit watch"),
    ]

    options = "--travel travel.csv --trust phone"
    expect run(options) == printed(["Ann,2027-01-04,100,0,0,0,100"], warnings)
    expect run("{options} --from 2027-02-01") == printed([], warnings + [no_rows_warning("Ann")])
  })
}

test "a bad upload prints no rows and no warnings, even outside the dates" with scenarios {
  with_tool(() => {
    write_file("uploads/Al/a.zip", "PK")
    write_file("uploads/Al/steps-1.json", one_minute)
    path = "uploads/Bo/a/steps-1.json"
    write_file(path, fitbit_file([("01/04/20 09:00:00", "-1")]))
    expect run("--from 2027-01-01")
      == refused(1, "{path}: reading 1: value must be a whole number from 0 to {Int.max_value()}")

    write_file(path, each(concat([one_minute[..20]]), concat([[u8(255)]])))
    result = run()
    expect result.exit_code == 1 and result.stdout == "" and result.stderr.contains(path)
  })
}

test "a walker's name can't be blank, and their steps must add up over all files" with scenarios {
  with_tool(() => {
    write_file("uploads/Ann/steps-1.json", one_minute)
    write_file("in", january_export(["Ann,watch,04T12:00,04T13:00,{Int.max_value()}"]))
    expect run("in")
      == refused(1, "uploads/Ann/steps-1.json: reading 1: this person has too many steps to add up")

    write_file("uploads/ /steps-1.json", one_minute)
    expect run() == refused(1, "uploads/ : the name is blank")
  })
}

test "a folder or a file that can't be read is a wrong argument" with scenarios {
  with_tool(() => {
    write_file("uploads/Ann/a/steps-1.json", one_minute)
    write_file("file", "")
    expect run_command("--zone UTC") == refused(2, "give some CSV exports, or --uploads")
    expect run_command("--zone UTC --uploads x") == refused(2, "x: no such file or folder")
    expect run_command("--zone UTC --uploads file").exit_code == 2

    path = each("uploads", "uploads/Ann", "uploads/Ann/a", "uploads/Ann/a/steps-1.json")
    file_details.chmod(system.any_path(path), 0)
    expect run() == refused(2, "{path}: access is denied")

    // Now even its name can't be looked up, so the message may name the folder that it's in.
    scenarios.main_host().edit_disk(disk => disk.denied.push(path))
    result = run()
    expect result.exit_code == 2 and result.stdout == "" and result.stderr.contains("uploads")
  })
}
