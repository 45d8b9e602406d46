// Compares the whole command with a slow model, which decides each half hour by itself. The model
// is written from README.md and NOTES.md, and uses none of the program's code.
import time
import server/scenarios { CommandResult, run_command, write_file }
import ./main

// Time is counted in half hours from the evening before London's clocks go back.
type Slot = Int where 0 <= it < 64
const first_slot_seconds = 1_792_872_000  // 2026-10-24T20:00Z
const clocks_go_back_slot = 10

type Person = ann | bo
type Device = watch | phone | clip | ring

// A word of --trust may match one device, several or none.
table Word | spelling: Str | matches: [Device] {
  watch    | "watch"       | [:watch]
  phone    | "PHONE"       | [:phone]
  clip     | "clip"        | [:clip]
  ring     | "Ring"        | [:ring]
  p        | "p"           | [:phone, :clip]
  band     | "band"        | []
}

// An option that's none is left off the command line.
data Options { trust: Words?, desk_pace: Count? }
type Words = List<Word> where it.size > 0

fn Options.words(self) -> List<Word> { @trust else [:watch, :phone] }

fn Options.rank(self, device: Device) -> Int {
  @words().find_where(word => word.matches.has(device)) else @words().size
}

fn Options.arguments(self) -> Text {
  var text = "--zone Europe/London --travel travel"
  if @trust is some(words) {
    text.add(" --trust {words.map(word => word.spelling).join(",")}")
  }

  if @desk_pace is some(pace) { text.add(" --desk-pace {pace}") }
  "{text} export"
}

// The offsets are in half hours, before and after London's change.
table Place  | zone: Str            | summer: Int | winter: Int {
  london     | "Europe/London"      | 2           | 0
  delhi      | "Asia/Kolkata"       | 11          | 11
  kiritimati | "Pacific/Kiritimati" | 28          | 28
  pago_pago  | "Pacific/Pago_Pago"  | -22         | -22
}

type Length = Int where 1 <= it <= 60
type Count = Int where 0 <= it <= 3000
data Row { person: Person, device: Device, start: Slot, length: Length, steps: Count }

data Tally {
  kept: Int = 0,
  prorated: Int = 0,
  overlap: Int = 0,
  duplicate: Int = 0,
  recorded: Int = 0,
}

fn Row.end(self) -> Int { @start + @length }

fn moment_of(slot: Int) -> Moment { Moment.from_seconds(first_slot_seconds + slot * 1800) }

fn date_of(slot: Int, flights: Map<Slot, Place>) -> Text {
  var place = Place.london
  for earlier in 0..=min(slot, 63) { place = flights.get(earlier) else place }
  offset = if slot < clocks_go_back_slot { place.summer } else { place.winter }
  "{time.date(moment_of(slot + offset))}"
}

fn is_duplicate(rows: [Row], index: Int) -> Bool {
  row = rows[index]
  for other_index, other in rows {
    includes = other.start <= row.start and row.end() <= other.end() and row.steps <= other.steps
    if other.device == row.device and includes and (other != row or other_index < index) {
      return true
    }
  }

  false
}

fn beats(a: Row, b: Row, options: Options) -> Bool {
  (pace_a, pace_b) = ((2 * a.steps).ceil_div(a.length), (2 * b.steps).ceil_div(b.length))
  both_carried = min(pace_a, pace_b) > (options.desk_pace else 30)
  if not both_carried and pace_a != pace_b { return pace_a > pace_b }
  (rank_a, rank_b) = (options.rank(a.device), options.rank(b.device))
  if rank_a != rank_b { return rank_a < rank_b }
  if a.device != b.device { return a.device.name < b.device.name }
  if a.steps != b.steps { return a.steps > b.steps }
  a.start < b.start
}

fn is_chosen(rows: [Row], index: Int, slot: Int, options: Options) -> Bool {
  for other_index, other in rows {
    if other.start <= slot < other.end()
        and beats(other, rows[index], options)
        and not is_duplicate(rows, other_index) {
      return false
    }
  }

  true
}

// Returns a half hour's share by time. It's the running count that is rounded.
fn Row.share_of(self, slot: Int) -> Int {
  nearest(@steps * (slot + 1 - @start), @length) - nearest(@steps * (slot - @start), @length)
}

fn nearest(numerator: Int, denominator: Int) -> Int {
  (2 * numerator + denominator) / (2 * denominator)
}

// Returns the half hours that a row is chosen for, in runs that each have one date.
fn gaps_of(
  rows: [Row],
  index: Int,
  flights: Map<Slot, Place>,
  options: Options,
) -> List<List<Int>> {
  var gaps = List<List<Int>>()
  for slot in rows[index].start..rows[index].end() {
    if not is_chosen(rows, index, slot, options) { continue }
    if gaps.last()?.last() == slot - 1 and date_of(slot - 1, flights) == date_of(slot, flights) {
      gaps[gaps.size - 1].push(slot)
    } else {
      gaps.push([slot])
    }
  }

  gaps
}

// Returns the steps that are kept in each half hour.
fn kept_by_slot(rows: [Row], flights: Map<Slot, Place>, options: Options) -> List<Int> {
  var order =
    List.filled_by(rows.size, index => index).filter(index => not is_duplicate(rows, index))
  order.sort_with((a, b) => beats(rows[a], rows[b], options))

  var kept = List.filled(128, 0)
  for index in order {
    row = rows[index]
    gaps = gaps_of(rows, index, flights, options)
    shares = gaps.map(gap => gap.sum(slot => row.share_of(slot)))
    if shares.sum() == 0 { continue }

    total = max(min(shares.sum(), row.steps - kept[row.start..row.end()].sum()), 0)
    for number, gap in gaps {
      steps = nearest(total * shares[..number + 1].sum(), shares.sum())
        - nearest(total * shares[..number].sum(), shares.sum())
      for offset, slot in gap {
        kept[slot] = nearest(steps * (offset + 1), gap.size) - nearest(steps * offset, gap.size)
      }
    }
  }

  kept
}

fn expected_rows(person: Person, rows: [Row], flights: Map<Slot, Place>, options: Options) -> Text {
  kept_in = kept_by_slot(rows, flights, options)
  var days = Map<Text, Tally>()
  for index, row in rows {
    slots = List.filled_by(row.length, offset => row.start + offset)
    first_date = date_of(row.start, flights)
    is_whole = slots.all(
      slot => is_chosen(rows, index, slot, options) and date_of(slot, flights) == first_date
    )
    for slot in slots {
      steps = row.share_of(slot)
      edit day = days.get_or_insert(date_of(slot, flights), Tally {})
      day.recorded += steps
      if is_duplicate(rows, index) {
        day.duplicate += steps
      } else if is_chosen(rows, index, slot, options) {
        day.kept += kept_in[slot]
        day.overlap += steps - kept_in[slot]
        if not is_whole { day.prorated += kept_in[slot] }
      } else {
        day.overlap += steps
      }
    }
  }

  var text = ""
  for date in days.keys().sorted() {
    Tally { kept, prorated, overlap, duplicate, recorded } = days[date]
    text.add("{person.name},{date},{kept},{prorated},{overlap},{duplicate},{recorded}\n")
  }

  text
}

fn expected_warnings(rows: [Row], flights: Map<Slot, Place>, options: Options) -> Text {
  var text = ""
  if flights.size > 0 and not rows.any(row => row.person == :ann) {
    text.add("daily-steps: warning: \"ann\" has travel but no readings\n")
  }

  for device in Device.all.sorted_by(device => device.name) {
    if rows.any(row => row.device == device) and options.rank(device) == options.words().size {
      text.add("daily-steps: warning: \"{device.name}\" isn't in --trust, so it's trusted least\n")
    }
  }

  text
}

// Writes the rows to the file "export", and Ann's flights to "travel".
fn with_files(rows: [Row], flights: Map<Slot, Place>, scene: fn()) {
  var export = "person,device,start,end,steps\n", travel = "person,since,zone\n"
  for row in rows {
    span = "{moment_of(row.start)},{moment_of(row.end())}"
    export.add("{row.person.name},{row.device.name},{span},{row.steps}\n")
  }

  for slot, place in flights { travel.add("ann,{moment_of(slot)},{place.zone}\n") }
  scenarios.run(main.main, autostart: false, () => {
    write_file("export", export)
    write_file("travel", travel)
    scene()
  })
}

test "the output matches the model" (rows: List<Row>, flights: Map<Slot, Place>, options: Options)
    with scenarios {
  expected = "person,date,steps,prorated,overlap,duplicate,recorded\n"
    + expected_rows(:ann, rows.filter(row => row.person == :ann), flights, options)
    + expected_rows(:bo, rows.filter(row => row.person == :bo), Map(), options)
  with_files(rows, flights, () => {
    expect run_command(options.arguments())
      == CommandResult { stdout: expected, stderr: expected_warnings(rows, flights, options) }
  })
}

// Drops the last two columns, which count the duplicates.
fn without_duplicates(output: Str) -> List<Text> {
  output.lines().map(line => line.split(',').list()[..5].join(","))
}

test "uploading everything again changes only the duplicates" (
  rows: List<Row>,
  flights: Map<Slot, Place>,
  options: Options,
) with scenarios {
  with_files(rows, flights, () => {
    once = run_command(options.arguments())
    twice = run_command("{options.arguments()} export")
    expect twice.exit_code == 0
    expect without_duplicates(twice.stdout) == without_duplicates(once.stdout)
  })
}

// Adds up the rows that --explain prints, into the totals that they should explain.
fn add_up(explanation: Str) -> List<Text> {
  var days = Map<Text, Map<Text, Int>>()
  for line in explanation.lines()[1..] {
    cells = line.split(',').list()
    steps = cells[6].to_int() else panic("that's a number")
    days.get_or_insert("{cells[0]},{cells[1]}", Map()).get_or_insert(cells[3], 0) += steps
  }

  days.keys().sorted().map(day => {
    fates = days[day]
    steps = ["whole", "prorated", "overlap", "duplicate"].map(fate => fates.get(fate) else 0)
    "{day},{steps[0] + steps[1]},{steps[1..].map(count => "{count}").join(",")},{steps.sum()}"
  })
}

test "--explain adds up to the totals" (
  rows: List<Row>,
  flights: Map<Slot, Place>,
  options: Options,
) with scenarios {
  with_files(rows, flights, () => {
    explanation = run_command("{options.arguments()} --explain").stdout
    totals = run_command(options.arguments()).stdout
    expect add_up(explanation).join("\n") == totals.lines()[1..].join("\n")
  })
}
