// Short ways to write the files that tests give to the command.

pub const csv_header = "person,device,start,end,steps\n"

// The first row is on line 2.
pub fn csv_export(rows: [Text]) -> Text { csv_header + rows.map(row => "{row}\n").join("") }

// Each reading is a row whose times are in January 2027, as in "Ann,watch,04T09:00,04T09:30,3000".
pub fn january_export(readings: [Str]) -> Text {
  csv_export(readings.map(reading => {
    cells = reading.split(',').list()
    "{cells[0]},{cells[1]},2027-01-{cells[2]}Z,2027-01-{cells[3]}Z,{cells[4]}"
  }))
}

pub fn apple_record(start: Str, end: Str, value: Int, device: Str = "iPhone") -> Text {
  "<Record type=\"HKQuantityTypeIdentifierStepCount\" sourceName=\"{device}\" unit=\"count\""
    + " startDate=\"{start}\" endDate=\"{end}\" value=\"{value}\"/>"
}

// The first record is on line 3.
pub fn apple_export(records: [Text]) -> Text {
  lines = records.map(record => " {record}\n")
  "<?xml version=\"1.0\" encoding=\"UTF-8\"?>\n<HealthData locale=\"en_GB\">\n{lines.join("")}"
    + "</HealthData>\n"
}

// Each minute is a dateTime and a value.
pub fn fitbit_file(minutes: [(Str, Str)]) -> Text {
  objects = minutes.map(((at, value)) => {
    "  \{\n    \"dateTime\" : \"{at}\",\n    \"value\" : \"{value}\"\n  }"
  })

  "[\n{objects.join(",\n")}\n]\n"
}
