// These tests run the real main with --max-cadence, on a simulated machine.
import server/scenarios { CommandResult, run_command, write_file }
import ./command {
  expect_totals, explain_header, limited_header, printed, refused, untrusted_warning, with_export,
  with_tool,
}
import ./sample_files { apple_export, apple_record, fitbit_file }

const limit = "--max-cadence 300"

fn run(arguments: Str) -> CommandResult { run_command("--zone Europe/London {limit} {arguments}") }

const typed_in = apple_record(
  "2027-01-04 19:00:00 +0000",
  "2027-01-04 19:00:00 +0000",
  20000,
  "Health",
).replace("/>", `><MetadataEntry key="HKWasUserEntered" value="1"/></Record>`)

const google_fit_file = """
  Start time,End time,Calories (kcal),Step count
  09:00:00.000+00:00,09:15:00.000+00:00,1.5,1500
  09:15:00.000+00:00,09:30:00.000+00:00,1.5,4501
  """

test "the limit holds in every kind of file, and only if it's given" with scenarios {
  walk = apple_record("2027-01-04 09:00:00 +0000", "2027-01-04 09:10:00 +0000", 1000)
  minutes = fitbit_file([("01/04/27 09:00:00", "300"), ("01/04/27 09:01:00", "301")])
  warning = untrusted_warning("health")
  with_tool(() => {
    write_file("uploads/Ann/export.xml", apple_export([walk, typed_in]))
    write_file("uploads/Bo/steps-2027-01-04.json", minutes)
    write_file("uploads/Cy/2027-01-04.csv", google_fit_file)
    limited: List<Str> = [
      "Ann,2027-01-04,1000,0,0,0,20000,21000",
      "Bo,2027-01-04,300,0,0,0,301,601",
      "Cy,2027-01-04,1500,0,0,0,4501,6001",
    ]
    expect run("--uploads uploads") == printed(limited, [warning], limited_header)

    unlimited: List<Str> = [
      "Ann,2027-01-04,21000,0,0,0,21000",
      "Bo,2027-01-04,601,0,0,0,601",
      "Cy,2027-01-04,6001,0,0,0,6001",
    ]
    expect run_command("--zone Europe/London --uploads uploads") == printed(unlimited, [warning])
  })
}

test "one step over the limit is too fast" with scenarios {
  expect_totals(
    [
      "Ann,watch,04T09:00,04T09:10,3000",
      "Ann,watch,04T10:00,04T10:10,3001",
      "Ann,watch,05T09:00:00,05T09:01:30,450",
      "Ann,watch,05T10:00:00,05T10:01:30,451",
      "Ann,watch,06T09:00:00,06T09:00:00,300",
      "Ann,watch,06T10:00:00,06T10:00:30,301",
    ],
    [
      "Ann,2027-01-04,3000,0,0,0,3001,6001",
      "Ann,2027-01-05,450,0,0,0,451,901",
      "Ann,2027-01-06,300,0,0,0,301,601",
    ],
    limit,
  )
}

test "false steps neither hide a walk nor show that a device was left behind" with scenarios {
  expect_totals(
    [
      "Ann,watch,04T09:10,04T09:20,9000",
      "Ann,phone,04T09:00,04T09:30,3000",
      "Bo,watch,04T09:00,04T10:00,1000",
      "Bo,phone,04T09:10,04T09:11,5000",
      "Bo,phone,04T09:30,04T09:40,900",
    ],
    ["Ann,2027-01-04,3000,0,0,0,9000,12000", "Bo,2027-01-04,1000,0,900,0,5000,6900"],
    limit,
  )
}

const over_midnight: List<Str> = [
  "Bo,phone,04T09:00,04T09:10,1000", "Bo,phone,04T23:58,05T00:01,3001",
]

test "a repeated upload of false steps is a duplicate" with scenarios {
  with_export(over_midnight, () => {
    expect run("a.csv a.csv") == printed(
      ["Bo,2027-01-04,1000,0,0,3001,2001,6002", "Bo,2027-01-05,0,0,0,1000,1000,2000"],
      header: limited_header,
    )
  })
}

test "--explain shows false steps, cut at midnight" with scenarios {
  walk = "2027-01-04T09:00:00Z,2027-01-04T09:10:00Z,1000"
  (start, midnight, end) = ("2027-01-04T23:58:00Z", "2027-01-05T00:00:00Z", "2027-01-05T00:01:00Z")
  rows: List<Str> = [
    "Bo,2027-01-04,phone,whole,{walk},{walk}",
    "Bo,2027-01-04,phone,too_fast,{start},{midnight},2001,{start},{end},3001",
    "Bo,2027-01-05,phone,too_fast,{midnight},{end},1000,{start},{end},3001",
  ]
  with_export(over_midnight, () => {
    expect run("--explain a.csv") == printed(rows, header: explain_header)
  })
}

test "readings within the limit are counted as usual" with scenarios {
  expect_totals(
    ["Ann,watch,04T09:00,04T09:30,3000", "Ann,phone,04T09:00,04T10:00,3600"],
    ["Ann,2027-01-04,3600,600,3000,0,0,6600"],
    limit,
  )
}

test "a device's false steps don't replace its own walk" with scenarios {
  expect_totals(
    ["Ann,watch,04T09:00,04T09:10,9000", "Ann,watch,04T09:00,{each("04T09:05", "04T09:10")},500"],
    ["Ann,2027-01-04,500,0,0,0,9000,9500"],
    limit,
  )
}

test "the limit is any whole number of at least 1" with scenarios {
  most = Int.max_value()
  with_export(["Ann,watch,04T09:00,04T09:00,{most}"], () => {
    for cadence in ["1", "{most - 1}"] {
      expect run_command("--zone UTC --max-cadence {cadence} a.csv")
        == printed(["Ann,2027-01-04,0,0,0,0,{most},{most}"], header: limited_header)
    }

    for cadence in ["{most}", "{most}0", "+{most}0"] {
      expect run_command("--zone UTC --max-cadence {cadence} a.csv")
        == printed(["Ann,2027-01-04,{most},0,0,0,0,{most}"], header: limited_header)
    }
  })
}

test "any other limit is refused" with scenarios {
  cadence =
    each("0", "000", "-1", "-99999999999999999999", "2.5", "300.0", "3e2", "fast", "+", "''")
  with_export(over_midnight, () => {
    expect run_command("--zone Europe/London --max-cadence {cadence} a.csv")
      == refused(2, "--max-cadence must be a whole number of at least 1")
  })
}
