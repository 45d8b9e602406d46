// These tests run the real main on a simulated machine.
import time
import server/scenarios { CommandResult, run_command, start_command, write_file }
import ./command {
  expect_totals, explain_header, no_readings_warning, no_rows_warning, reset_warning, printed,
  refused, untrusted_warning, warned, with_export, with_tool,
}
import ./exports { Exports }
import ./sample_files { csv_export, csv_header, january_export }
import ./samples

const watch_export: [u8] = embed "../example/watch.csv"
const phone_export: [u8] = embed "../example/phone.csv"
const travel_file: [u8] = embed "../example/travel.csv"

fn with_examples(scene: fn()) {
  with_tool(() => {
    write_file("watch.csv", watch_export)
    write_file("phone.csv", phone_export)
    write_file("travel.csv", travel_file)
    scene()
  })
}

test "exports become one row per person per day" with scenarios {
  files = each("watch.csv phone.csv", "phone.csv watch.csv")
  with_examples(() => {
    expect run_command("--zone Europe/London {files}") == printed([
      "Ann,2027-01-04,8033,1033,2000,3000,13033",
      "Ann,2027-01-05,667,667,0,0,667",
      "Bo,2027-01-04,2500,0,0,0,2500",
      "Bo,2027-01-05,5000,0,0,0,5000",
    ])
  })
}

test "an evening walk abroad counts on the walker's own date" with scenarios {
  with_examples(() => {
    expect run_command("--zone Europe/London --travel travel.csv watch.csv phone.csv") == printed([
      "Ann,2027-01-04,8033,1033,2000,3000,13033",
      "Ann,2027-01-05,667,667,0,0,667",
      "Bo,2027-01-04,7500,0,0,0,7500",
    ])
  })
}

test "a day may be long, repeated or skipped" with scenarios {
  travel = [
    "person,since,zone",
    "Bo,2027-01-04T18:00Z,Pacific/Honolulu",
    "Bo,,Asia/Tokyo",
    "Cy,,Pacific/Pago_Pago",
    "Cy,2027-01-05T10:00Z,Pacific/Kiritimati",
    "Dee,,Europe/Paris",
  ]

  export = csv_export([
    "Ann,watch,2026-10-24T23:00Z,2026-10-26T01:00Z,2600",
    "Bo,watch,2027-01-04T14:00Z,2027-01-04T19:00Z,5000",
    "Cy,watch,2027-01-05T09:00Z,2027-01-05T11:00Z,1001",
  ])

  rows: List<Str> = [
    "Ann,2026-10-25,2500,2500,0,0,2500",
    "Ann,2026-10-26,100,100,0,0,100",
    "Bo,2027-01-04,2000,2000,0,0,2000",
    "Bo,2027-01-05,3000,3000,0,0,3000",
    "Cy,2027-01-04,501,501,0,0,501",
    "Cy,2027-01-06,500,500,0,0,500",
  ]

  with_tool(() => {
    write_file("travel.csv", travel.join("\n"))
    write_file("a.csv", export)
    expect run_command("--zone Europe/London --travel travel.csv a.csv")
      == printed(rows, [no_readings_warning("Dee")])
  })
}

test "--explain shows where each step went" with scenarios {
  (nine, ten, noon) = ("2027-01-04T09:00:00Z", "2027-01-04T10:00:00Z", "2027-01-04T12:00:00Z")
  (phone, watch) = ("{nine},{noon},1000", "{ten},{noon},500")
  with_tool(() => {
    write_file("in", "{csv_header}Ann,phone,{phone}\nAnn,watch,{watch}")
    write_file("again", "{csv_header}Ann,watch,{watch}")
    expect run_command("--zone UTC --explain in again").stdout.lines() == [
      explain_header,
      "Ann,2027-01-04,phone,prorated,{nine},{ten},333,{phone}",
      "Ann,2027-01-04,watch,whole,{watch},{watch}",
      "Ann,2027-01-04,phone,overlap,{ten},{noon},667,{phone}",
      "Ann,2027-01-04,watch,duplicate,{watch},{watch}",
    ]
  })
}

test "--explain shows a gap's dropped steps as overlap" with scenarios {
  (nine, ten, noon) = ("2027-01-04T09:00:00Z", "2027-01-04T10:00:00Z", "2027-01-04T12:00:00Z")
  (phone, watch) = ("{nine},{noon},900", "{ten},{noon},800")
  with_tool(() => {
    write_file("in", "{csv_header}Ann,phone,{phone}\nAnn,watch,{watch}")
    expect run_command("--zone UTC --explain in").stdout.lines()[1..] == [
      "Ann,2027-01-04,phone,prorated,{nine},{ten},100,{phone}",
      "Ann,2027-01-04,phone,overlap,{nine},{ten},200,{phone}",
      "Ann,2027-01-04,watch,whole,{watch},{watch}",
      "Ann,2027-01-04,phone,overlap,{ten},{noon},600,{phone}",
    ]
  })
}

test "a walk that both devices saw is counted once" with scenarios {
  expect_totals(
    ["Ann,watch,04T09:00,04T09:30,3000", "Ann,phone,04T09:00,04T10:00,3000"],
    ["Ann,2027-01-04,3000,0,3000,0,6000"],
  )
}

test "a gap keeps the steps that the watch didn't see" with scenarios {
  expect_totals(
    ["Ann,watch,04T09:00,04T09:30,3000", "Ann,phone,04T09:00,04T10:00,3600"],
    ["Ann,2027-01-04,3600,600,3000,0,6600"],
  )
}

test "a gap keeps no more than its share by time" with scenarios {
  expect_totals(
    ["Ann,watch,04T09:00,04T09:30,1000", "Ann,phone,04T09:00,04T10:00,4000"],
    ["Ann,2027-01-04,3000,2000,2000,0,5000"],
  )
}

test "a resting watch neither repeats a walk nor takes from one" with scenarios {
  expect_totals(
    [
      "Ann,watch,04T09:00,04T09:15,1500",
      "Ann,watch,04T09:15,04T09:30,0",
      "Ann,watch,04T09:30,04T09:45,900",
      "Ann,watch,04T09:45,04T10:00,0",
      "Ann,phone,04T09:00,04T10:00,2300",
      "Ann,watch,04T10:00,04T17:00,0",
      "Ann,phone,04T12:00,04T13:00,4000",
    ],
    ["Ann,2027-01-04,6400,0,2300,0,8700"],
  )
}

test "gaps on both sides of midnight share what's left" with scenarios {
  expect_totals(
    ["Ann,watch,04T23:30,05T00:00,1800", "Ann,phone,04T23:00,05T01:00,2400"],
    ["Ann,2027-01-04,2000,200,1000,0,3000", "Ann,2027-01-05,400,400,800,0,1200"],
  )
}

test "a walk that's partly outside counts by time, and its copy not at all" with scenarios {
  walk = "Ann,watch,04T08:00,04T08:30,3000"
  expect_totals(
    [walk, walk, "Ann,phone,04T08:10,04T08:40,2700"],
    ["Ann,2027-01-04,3700,700,2000,3000,8700"],
  )
}

test "a third device is limited by what the other two keep" with scenarios {
  expect_totals(
    [
      "Ann,watch,04T09:00,04T09:20,2000", "Ann,phone,04T09:00,04T09:40,2400",
      "Ann,ring,04T09:00,04T10:00,2700",
    ],
    ["Ann,2027-01-04,2700,700,4400,0,7100"],
    "--trust watch,phone,ring",
  )
}

test "a quiet day's reading doesn't repeat its one walk" with scenarios {
  expect_totals(
    ["Ann,watch,04T00:00,05T00:00,700", "Ann,phone,04T09:00,04T09:10,690"],
    ["Ann,2027-01-04,700,10,690,0,1390"],
  )
}

test "a watch that was taken off doesn't hide the phone's walk" with scenarios {
  (watch, phone, totals) = each(
    (31, 5000, "5000,0,31,0,5031"),
    (1000, 2000, "1000,0,2000,0,3000"),
    (1000, 2001, "2001,0,1000,0,3001"),
  )
  expect_totals(
    ["Ann,watch,04T09:00,04T10:00,{watch}", "Ann,phone,04T09:00,04T10:00,{phone}"],
    ["Ann,2027-01-04,{totals}"],
  )
}

test "one device's walks add up against a long reading" with scenarios {
  expect_totals(
    [
      "Ann,watch,04T00:00,05T00:00,800", "Ann,phone,04T09:00,04T09:10,900",
      "Ann,phone,04T17:00,04T17:10,900",
    ],
    ["Ann,2027-01-04,1800,0,800,0,2600"],
  )
}

test "copies and different devices don't add up against a long reading" with scenarios {
  walk = "04T09:00,04T09:10,900"
  expect_totals(
    ["Ann,watch,04T00:00,05T00:00,800", "Ann,phone,{walk}", "Ann,phone,{walk}", "Ann,ring,{walk}"],
    ["Ann,2027-01-04,800,0,1800,900,3500"],
    "--trust watch,phone,ring",
  )
}

test "--trust and --desk-pace choose the device" with scenarios {
  with_export(["Ann,watch,04T09:00,04T10:00,30", "Ann,phone,04T09:00,04T10:00,60"], () => {
    phone_wins = "Ann,2027-01-04,60,0,30,0,90"
    expect run_command("--zone UTC a.csv") == printed([phone_wins])
    expect run_command("--zone UTC a.csv --desk-pace 29")
      == printed(["Ann,2027-01-04,30,0,60,0,90"])
    expect run_command("--zone UTC a.csv --desk-pace 29 --trust 'ring, Phone'")
      == printed([phone_wins], [untrusted_warning("watch")])
  })
}

test "a trusted device at the desk pace gives way, and an unlisted one may win" with scenarios {
  readings: List<Str> = [
    "Ann,watch,04T09:00,04T10:00,150",
    "Ann,phone,04T09:00,04T10:00,100",
    "Bo,watch,04T09:00,04T10:00,150",
    "Bo,phone,04T09:00,04T10:00,101",
    "Cy,ring,04T09:00,04T10:00,90",
    "Cy,watch,04T09:00,04T10:00,80",
  ]

  rows: List<Str> = [
    "Ann,2027-01-04,150,0,100,0,250",
    "Bo,2027-01-04,101,0,150,0,251",
    "Cy,2027-01-04,90,0,80,0,170",
  ]

  with_export(readings, () => {
    expect run_command("--zone Europe/London --trust phone,watch --desk-pace 100 a.csv")
      == printed(rows, [untrusted_warning("ring")])
  })
}

test "--explain keeps to the dates, but readings outside them still count" with scenarios {
  readings: List<Str> = [
    "Ann,watch,04T23:30,05T00:00,1800",
    "Ann,phone,04T23:00,05T01:00,2400",
    "Bo,watch,04T09:00,04T10:00,500",
  ]

  gap = "2027-01-05T00:00:00Z,2027-01-05T01:00:00Z"
  phone = "2027-01-04T23:00:00Z,2027-01-05T01:00:00Z,2400"
  with_export(readings, () => {
    expect run_command("--zone Europe/London --explain --from 2027-01-05 a.csv") == printed(
      [
        "Ann,2027-01-05,phone,prorated,{gap},400,{phone}",
        "Ann,2027-01-05,phone,overlap,{gap},800,{phone}",
      ],
      [no_rows_warning("Bo")],
      explain_header,
    )
  })
}

test "--from and --to keep the dates on each walker's clock" with scenarios {
  export = csv_export([
    "Ann,watch,2027-01-03T23:00Z,2027-01-03T23:30Z,1800",
    "Ann,phone,2027-01-03T23:00Z,2027-01-04T00:30Z,2400",
    "Ann,watch,2027-01-05T23:50Z,2027-01-06T00:10Z,2000",
    "Bo,watch,2027-01-03T20:00Z,2027-01-03T20:10Z,700",
    "Bo,watch,2027-01-05T20:00Z,2027-01-05T20:10Z,800",
    "Cy,watch,2026-06-01T09:00Z,2026-06-01T09:10Z,900",
  ])

  rows: List<Str> = [
    "Ann,2027-01-04,300,300,500,0,800",
    "Ann,2027-01-05,1000,1000,0,0,1000",
    "Bo,2027-01-04,700,0,0,0,700",
  ]

  with_tool(() => {
    write_file("in", export)
    write_file("travel.csv", "person,since,zone\nBo,,Asia/Tokyo\n")
    arguments = "--zone Europe/London --travel travel.csv in --from 2027-01-04 --to 2027-01-05"
    expect run_command(arguments) == printed(rows, [no_rows_warning("Cy")])
  })
}

test "a walker with the wrong year gets a warning" with scenarios {
  export = csv_export([
    "Ann,watch,2027-01-04T10:00Z,2027-01-04T10:15Z,1500",
    "Bo,watch,1970-01-04T09:00Z,1970-01-04T10:00Z,3000",
  ])

  with_tool(() => {
    write_file("a.csv", export)
    expect run_command("--zone Europe/London --from 2027-01-04 --to 2027-01-31 a.csv")
      == printed(["Ann,2027-01-04,1500,0,0,0,1500"], [no_rows_warning("Bo")])
  })
}

test "dates that don't exist, or are the wrong way round, are refused" with scenarios {
  with_examples(() => {
    expect run_command("--zone UTC --from 2027-01-05 --to 2027-01-04 watch.csv")
      == refused(2, "--from is after --to")

    option = each("--from", "--to")
    result = run_command("--zone UTC {option} {each("2027-02-29", "4/1/27")} watch.csv")
    expect result.exit_code == 2 and result.stdout == "" and result.stderr.contains(option)
  })
}

test "the first and last times, and the largest numbers, have totals in the farthest zones"
    with scenarios {
  most = Int.max_value()
  (first, last) = ("0001-01-01T00:00Z", "9998-12-31T23:59:59.999999Z")
  with_tool(() => {
    write_file("in", "{csv_header}Ann,watch,{first},{first},{most}\nBo,watch,{last},{last},{most}")
    all_kept = "{most},0,0,0,{most}"
    expect run_command("--zone Etc/GMT+12 --desk-pace {most} in")
      == printed(["Ann,0000-12-31,{all_kept}", "Bo,9998-12-31,{all_kept}"])
    expect run_command("--zone Etc/GMT-14 --desk-pace 0 in")
      == printed(["Ann,0001-01-01,{all_kept}", "Bo,9999-01-01,{all_kept}"])
  })
}

test "a name can't break the CSV or run as a formula" with scenarios {
  with_tool(() => {
    hour = "2027-01-04T09:00Z,2027-01-04T10:00Z"
    write_file("in", "{csv_header}\"Li, Al\",watch,{hour},1\n=A1,watch,{hour},2")
    expect run_command("--zone UTC in")
      == printed([`"'=A1","2027-01-04","2","0","0","0","2"`, "\"Li, Al\",2027-01-04,1,0,0,0,1"])
  })
}

test "a walker has one total a day, however each export spells the name" with scenarios {
  (name, respelled) = each(
    ("Işık", "IŞIK"),
    ("İpek", "ipek"),
    ("Ann Lee", "Ann\u{a0}Lee"),
    ("Ann Lee", "Ann  Lee"),
    ("Ann", "Ann\u{200b}"),
    ("O'Neil", "O’Neil"),
  )
  with_tool(() => {
    walk = "2027-01-04T09:00Z,2027-01-04T10:00Z,3000"
    write_file("in", "{csv_header}{name},watch,{walk}\n{respelled},phone,{walk}")
    expect run_command("--zone UTC in") == printed(["{name},2027-01-04,3000,0,3000,0,6000"])
  })
}

test "walkers are sorted, spelled as they first were, and told apart by accents" with scenarios {
  hour = "2027-01-04T09:00Z,2027-01-04T10:00Z"
  export = csv_export([
    "O'Neil,watch,{hour},3000",
    "O’NEIL,WATCH,{hour},3000",
    "\"Li, Al\",watch,{hour},700",
    "\"li,  al\",phone,{hour},800",
    "José,watch,{hour},200",
    "Jose,watch,{hour},100",
  ])

  with_tool(() => {
    write_file("a.csv", export)
    expect run_command("--zone Europe/London a.csv") == printed([
      "Jose,2027-01-04,100,0,0,0,100",
      "José,2027-01-04,200,0,0,0,200",
      "\"Li, Al\",2027-01-04,700,0,800,0,1500",
      "O'Neil,2027-01-04,3000,0,0,3000,6000",
    ])
  })
}

test "a name that matches nothing gets one warning" with scenarios {
  with_examples(() => {
    result = run_command("--zone UTC --trust watch --travel travel.csv phone.csv")
    expect result.exit_code == 0
    expect result.stderr == warned(no_readings_warning("Bo")) + warned(untrusted_warning("iphone"))
  })
}

test "a reading of 32 days is counted, with a warning" with scenarios {
  days = List.filled_by(32, day => time.date(samples.at("2026-12-04T00:00:00Z") + day * 24h))
  rows = days.map(date => "Ann,{date},100,100,0,0,100").join("\n")
  with_tool(() => {
    write_file("reset.csv", csv_export(["Ann,watch,2026-12-04T00:00Z,2027-01-05T00:00Z,3200"]))
    expect run_command("--zone Europe/London reset.csv")
      == printed([rows], [reset_warning("reset.csv", 2)])
  })
}

table Length | duration: Duration | is_too_long: Bool {
  an_hour    | 1h                 | false
  the_limit  | 744h               | false
  just_over  | 744h + 1us         | true
  a_year     | 8760h              | true
}

// The rows have the same end, and their starts are in another zone's time.
fn export_lasting(lengths: [Length]) -> Text {
  end = samples.at("2027-01-04T09:00:00Z")
  rows = lengths.map(length => {
    start = "{time.Timestamp.of(end - length.duration + 2h)}".replace("Z", "+02:00")
    "Ann,watch,{start},{end},100"
  })

  csv_export(rows)
}

test "each file warns of just its first reading of over 31 days" (files: [List<Length>; 2])
    with scenarios {
  with_tool(() => {
    var warnings = ""
    for number, lengths in files {
      write_file("in{number}", export_lasting(lengths))
      if lengths.find_where(length => length.is_too_long) is some(index) {
        warnings.add(warned(reset_warning("in{number}", index + 2)))
      }
    }

    result = run_command("--zone UTC in0 in1 in0")
    expect result.exit_code == 0 and result.stderr == warnings

    // A file that's refused leaves just its own message.
    expect run_command("--zone UTC in0 in1 x") == refused(2, "x: no such file or folder")
  })
}

test "a mistake prints no totals" with scenarios {
  with_examples(() => {
    write_file("bad", "{csv_header}Ann,,,,")
    write_file("binary", [u8(255)])
    expect run_command("--zone UTC watch.csv bad") == refused(1, "bad: line 2: device is blank")
    expect run_command("--zone UTC binary").exit_code == 1
    expect run_command("--zone UTC x") == refused(2, "x: no such file or folder")
    expect run_command("--zone Mars watch.csv")
      == refused(2, "--zone must name a time zone, such as Europe/London")
    expect run_command("--zone UTC --trust watch, watch.csv")
      == refused(2, "--trust has a blank device")
    for arguments in ["watch.csv", "--zone UTC", "--zone UTC --desk-pace=-1 watch.csv"] {
      expect run_command(arguments).exit_code == 2
    }
  })
}

test "a later file that's bad or missing stops the whole run" with scenarios {
  backwards = january_export(["Bo,watch,04T09:00,04T10:00,500", "Bo,watch,04T11:00,04T10:59,500"])
  with_export(["Ann,watch,04T09:00,04T10:00,3000"], () => {
    write_file("b.csv", backwards)
    expect run_command("--zone Europe/London a.csv b.csv")
      == refused(1, "b.csv: line 3: end is before start")
    expect run_command("--zone Europe/London a.csv missing.csv")
      == refused(2, "missing.csv: no such file or folder")
  })
}

// Changes one byte of a valid input, or truncates the input there.
test "damaged input is read or refused" (position: u16, new_byte: u8?) {
  var damaged = copy watch_export, exports = Exports()
  index = Int(position) % damaged.size
  if new_byte is some(byte) { damaged[index] = byte } else { damaged.truncate(index) }
  _ = exports.add(damaged.utf8_lossy()) catch e {
    expect e.message.starts_with("line ") or e.message.starts_with("the header ")
  }
}

test "a reader that goes away ends the tool with 141" with scenarios {
  with_examples(() => {
    process = start_command("--zone UTC watch.csv")
    process.close_output()
    expect process.wait_for_exit(1m) == 141
  })
}
