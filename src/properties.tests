// Checks rules of the whole command on generated exports, mostly by comparing two of its runs.
import server/scenarios { CommandResult, run_command, write_file }
import ./command { no_rows_warning, steps_in, warned, without_duplicates }
import ./generated {
  Count, Crowded, Device, Few, Flight, Options, Person, Row, Sample, export_of, flights_of,
  half_hour, hour, minute, stamp, with_files,
}
import ./model { expect_model, without_summaries }

// Sums up a row and its device's later ones that share no moment, less any steps that it missed.
// It keeps enough to hold each false reading that those rows are, or hold.
fn summary_from(first: Row, rows: [Row], missed: Int, options: Options) -> Row {
  var end = first.end(), parts: List<Row> = [first]
  for row in rows {
    if row.person == first.person and row.device == first.device and row.start >= end {
      end = row.end()
      parts.push(row)
    }
  }

  held = rows.filter(row => parts.any(part => row == part or row.is_part_of(part, options)))
  least = held.filter(row => row.is_too_fast(options)).map(row => row.steps).max() else 0
  steps = max(parts.sum(part => part.steps) - missed, least)
  Row { ..first, written_end: end + half_hour, steps }
}

test "adding summaries never changes the steps" (
  samples: List<Sample>,
  crowd: List<Crowded>,
  missed: Count,
  trip: List<Flight>,
  options: Options,
) with scenarios {
  rows = samples.map(sample => sample.row()) + crowd.map(crowded => crowded.row())
  summaries =
    rows.flat_map(row => [0, missed].map(steps => summary_from(row, rows, steps, options)))
  with_files(rows, flights_of(trip), () => {
    write_file("summaries", export_of(summaries))
    plain = run_command(options.arguments())
    summed_up = run_command("summaries {options.arguments()}")
    expect summed_up.exit_code == 0
    expect steps_in(summed_up.stdout) == steps_in(plain.stdout)
  })
}

test "hourly exports give at least half of the best believable count for each hour" (
  counts: Map<(Few, Device), Count>,
  options: Options,
) with scenarios {
  rows = counts.map((key, steps) => {
    Row { person: :ann, device: key.1, start: key.0 * hour, written_end: (key.0 + 1) * hour, steps }
  })

  hours = rows.filter(row => not row.is_too_fast(options)).group_by(row => row.start).values()
  best = hours.sum(same_hour => same_hour.map(row => row.steps).max() else 0)
  with_files(rows, Map(), () => {
    days = steps_in(run_command(options.arguments()).stdout)[1..]
    kept = days.sum(day => day.split(',').list()[2].to_int() else panic("that's a number"))
    expect best <= 2 * kept and kept <= best
  })
}

test "uploading everything again changes only the duplicates" (
  samples: List<Sample>,
  trip: List<Flight>,
  options: Options,
) with scenarios {
  with_files(samples.map(sample => sample.row()), flights_of(trip), () => {
    once = run_command(options.arguments())
    twice = run_command("{options.arguments()} export")
    expect twice.exit_code == 0
    expect without_duplicates(twice.stdout) == without_duplicates(once.stdout)
  })
}

// The proof starts from equal readings, so this covers finding them equal in another file.
test "a repeat may be stale, reordered, in capitals and in another zone's time" (
  samples: List<Sample>,
  trip: List<Flight>,
  options: Options,
) with scenarios {
  rows = samples.map(sample => sample.row())
  stale = rows.map(row => {
    fewer = Row { ..row, steps: row.steps / 3 }

    // A copy isn't a repeat if it's no longer too fast, or if it changes where false steps fit.
    is_repeat = fewer.is_too_fast(options) == row.is_too_fast(options) and rows.all(other => {
      [other, Row { ..other, steps: other.steps / 3 }].all(third => {
        third.is_part_of(fewer, options) == third.is_part_of(row, options)
          and fewer.is_part_of(third, options) == row.is_part_of(third, options)
      })
    })

    if is_repeat { fewer } else { row }
  })

  in_delhi = (rows + stale).reversed().map(row => {
    times = [row.start, row.written_end].map(at => stamp(at + 330 * minute).replace("Z", "+05:30"))
    "{row.steps},{times.join(",")},{row.device.name.upper_ascii()},{row.person.name}\n"
  })

  with_files(rows, flights_of(trip), () => {
    write_file("again", "steps,start,end,device,person\n{in_delhi.join("")}")
    once = run_command(options.arguments())
    twice = run_command("again {options.arguments()}")
    expect twice.exit_code == 0
    expect without_duplicates(twice.stdout) == without_duplicates(once.stdout)
  })
}

// Adds up the rows that --explain prints, into the totals that they should explain.
fn add_up(explanation: Str, options: Options) -> List<Text> {
  var days = Map<Text, Map<Text, Int>>()
  for line in explanation.lines()[1..] {
    cells = line.split(',').list()
    steps = cells[6].to_int() else panic("that's a number")
    days.get_or_insert("{cells[0]},{cells[1]}", Map()).get_or_insert(cells[3], 0) += steps
  }

  var columns: List<Str> = ["whole", "prorated", "overlap", "duplicate"]
  if options.max_cadence is not none { columns.push("too_fast") }
  days.keys().sorted().map(day => {
    fates = days[day]
    steps = columns.map(fate => fates.get(fate) else 0)
    "{day},{steps[0] + steps[1]},{steps[1..].map(count => "{count}").join(",")},{steps.sum()}"
  })
}

test "--explain adds up to the totals" (samples: List<Sample>, trip: List<Flight>, options: Options)
    with scenarios {
  with_files(samples.map(sample => sample.row()), flights_of(trip), () => {
    explanation = run_command("{options.arguments()} --explain").stdout
    totals = run_command(options.arguments()).stdout
    expect add_up(explanation, options).join("\n") == totals.lines()[1..].join("\n")
  })
}

fn has_row(lines: [Str], person: Person) -> Bool {
  lines.any(line => line.starts_with("{person.name},"))
}

// These run from before the first date that a row can have, to after the last.
type October = Int where 23 <= it <= 29

test "--from and --to only leave rows out, and name each walker who has none left" (
  samples: List<Sample>,
  trip: List<Flight>,
  options: Options,
  ends: (October?, October?),
  explains: Bool,
) with scenarios {
  arguments = options.arguments() + if explains { " --explain" } else { "" }
  (first, last) = ("2026-10-{ends.0 else 10}", "2026-10-{ends.1 else 31}")
  from = if ends.0 is none { "" } else { "--from {first}" }
  to = if ends.1 is none { "" } else { "--to {last}" }
  with_files(samples.map(sample => sample.row()), flights_of(trip), () => {
    whole = run_command(arguments)
    limited = run_command("{arguments} {from} {to}")
    if first > last {
      expect limited.exit_code == 2 and limited.stdout == ""
    } else {
      lines = whole.stdout.lines()
      kept = lines[..1] + lines[1..].filter(line => first <= line.split(',').list()[1] <= last)
      vanished = Person.all.filter(person => has_row(lines, person) and not has_row(kept, person))
      warnings = vanished.map(person => warned(no_rows_warning(person.name)))
      expect limited == CommandResult {
        ..whole,
        stdout: "{kept.join("\n")}\n",
        stderr: whole.stderr + warnings.join(""),
      }
    }
  })
}

test "a limit that no reading passes only adds a column of zeros" (
  samples: List<Sample>,
  trip: List<Flight>,
  options: Options,
) with scenarios {
  rows = samples.map(sample => sample.row())
  lowest = rows.map(row => (row.steps * minute).ceil_div(max(row.length(), minute))).max() else 0
  unlimited = Options { ..options, max_cadence: none }.arguments()
  limited = "{unlimited} --max-cadence {max(lowest, 1)}"
  with_files(rows, flights_of(trip), () => {
    expect run_command("{limited} --explain") == run_command("{unlimited} --explain")
    expect run_command(limited).stdout.lines()[1..].map(line => "{line}")
      == run_command(unlimited).stdout.lines()[1..].map(line => {
        cells = line.split(',').list()
        "{cells[..6].join(",")},0,{cells[6]}"
      })
  })
}

test "the steps are those of an export without the false readings" (
  samples: List<Sample>,
  crowd: List<Crowded>,
  trip: List<Flight>,
  options: Options,
) with scenarios {
  limited = Options { ..options, max_cadence: options.max_cadence else 2 }
  rows = samples.map(sample => sample.row()) + crowd.map(crowded => crowded.row())

  // A summary of false readings is left out with them.
  real = without_summaries(rows, limited).filter(row => not row.is_too_fast(limited))

  // Readings that partly overlap add up to more without one that's within both. So leaving that out
  // can make a new summary, and then only the model can say what the steps are.
  if without_summaries(real, limited).size < real.size {
    expect_model(rows, flights_of(trip), limited)
    return
  }

  with_files(real, flights_of(trip), () => {
    expected = steps_in(run_command(Options { ..options, max_cadence: none }.arguments()).stdout)
    write_file("export", export_of(rows))
    expect steps_in(run_command(limited.arguments()).stdout) == expected
  })
}

test "false steps that no other reading could hold change no steps, and nor does their summary" (
  samples: List<Sample>,
  crowd: List<Crowded>,
  typed_in: List<Crowded>,
  options: Options,
) with scenarios {
  limited = Options { ..options, max_cadence: options.max_cadence else 2 }
  rows = samples.map(sample => sample.row()) + crowd.map(crowded => crowded.row())

  // Each burst has more steps than any other row can. Its summary may be too fast, or not.
  summaries = typed_in.map(crowded => Row { ..crowded.row(), steps: 3001 + crowded.steps })
  bursts = summaries.map(row => Row { ..row, written_end: row.start })
  with_files(rows, Map(), () => {
    expected = steps_in(run_command(limited.arguments()).stdout)
    for added in [bursts, bursts + summaries] {
      write_file("false", export_of(added))
      expect steps_in(run_command("false {limited.arguments()}").stdout) == expected
    }
  })
}
