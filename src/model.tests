// Compares the whole command with a slow model, which cuts time into pieces and decides each by
// itself. The model is written from README.md and NOTES.md, and uses none of the program's code.
import time
import server/scenarios { CommandResult, run_command, write_file }
import ./command {
  limited_header, no_readings_warning, no_rows_warning, totals_header, untrusted_warning, warned,
  with_tool, without_duplicates,
}
import ./sample_files { csv_export }

// Time is counted in microseconds from the evening before London's clocks go back.
const origin = Moment.from_seconds(1_792_872_000)  // 2026-10-24T20:00Z
const second = 1_000_000
const minute = 60 * second
const half_hour = 30 * minute
const hour = 60 * minute
const clocks_go_back = 5 * hour

// A generated time is a half hour and a nudge, so that times often meet, or just fail to.
type Slot = Int where 0 <= it < 64
type Nudge = on_the_dot | just_before | just_after | a_second_before | later(Micros)
type Micros = Int where 0 <= it < 1_800_000_000

fn time_of(slot: Int, nudge: Nudge) -> Int {
  slot * half_hour + match nudge {
    :on_the_dot => 0
    :just_before => -1
    :just_after => 1
    :a_second_before => -second
    :later(micros) => micros
  }
}

fn moment_of(at: Int) -> Moment { origin + at * 1us }

type Person = ann | bo
type Device = watch | phone | clip | ring

// A word of --trust may match one device, several or none.
table Word | spelling: Str | matches: [Device] {
  watch    | "watch"       | [:watch]
  phone    | "PHONE"       | [:phone]
  clip     | "clip"        | [:clip]
  ring     | "Ring"        | [:ring]
  p        | "p"           | [:phone, :clip]
  band     | "band"        | []
}

// An option that's none is left off the command line.
data Options { trust: Words?, desk_pace: Count?, max_cadence: Cadence? }
type Words = List<Word> where it.size > 0
type Cadence = Int where 1 <= it <= 100

fn Options.words(self) -> List<Word> { @trust else [:watch, :phone] }

fn Options.rank(self, device: Device) -> Int {
  @words().find_where(word => word.matches.has(device)) else @words().size
}

fn Options.arguments(self) -> Text {
  var text = "--zone Europe/London --travel travel"
  if @trust is some(words) {
    text.add(" --trust {words.map(word => word.spelling).join(",")}")
  }

  if @desk_pace is some(pace) { text.add(" --desk-pace {pace}") }
  if @max_cadence is some(limit) { text.add(" --max-cadence {limit}") }
  "{text} export"
}

// The offsets are in minutes, before and after London's change.
table Place  | zone: Str            | summer: Int | winter: Int {
  london     | "Europe/London"      | 60          | 0
  delhi      | "Asia/Kolkata"       | 330         | 330
  kathmandu  | "Asia/Kathmandu"     | 345         | 345
  kiritimati | "Pacific/Kiritimati" | 840         | 840
  pago_pago  | "Pacific/Pago_Pago"  | -660        | -660
}

// These are the places that Ann arrives in, by time.
type Flights = Map<Int, Place>
data Flight { slot: Slot, nudge: Nudge, place: Place }

fn flights_of(trip: [Flight]) -> Flights {
  Map.of(trip, flight => (time_of(flight.slot, flight.nudge), flight.place))
}

type Length = Int where 0 <= it <= 60
type Count = Int where 0 <= it <= 3000

data Sample {
  person: Person,
  device: Device,
  slot: Slot,
  length: Length,
  nudges: (Nudge, Nudge),
  steps: Count,
}

data Row { person: Person, device: Device, start: Int, written_end: Int, steps: Int }

fn Sample.row(self) -> Row {
  (a, b) = (time_of(@slot, @nudges.0), time_of(@slot + @length, @nudges.1))
  Row { person: @person, device: @device, start: min(a, b), written_end: max(a, b), steps: @steps }
}

data Tally {
  kept: Int = 0,
  prorated: Int = 0,
  overlap: Int = 0,
  duplicate: Int = 0,
  too_fast: Int = 0,
  recorded: Int = 0,
}

fn Row.end(self) -> Int {
  if @written_end == @start { @start + second } else { @written_end }
}

fn Row.length(self) -> Int { @end() - @start }

// Nothing changes within a piece: no row starts or ends, and nor does a date.
data Piece { start: Int, end: Int, date: Text }

fn Row.has(self, piece: Piece) -> Bool { @start <= piece.start < @end() }

fn pieces_of(rows: [Row], flights: Flights) -> List<Piece> {
  // Every midnight and change of the clocks is on a quarter of an hour.
  var edges = List.filled_by(256, quarter => quarter * 15 * minute) + flights.keys()
  for row in rows { edges.extend([row.start, row.end()]) }
  edges.sort()
  edges.dedup()
  List.filled_by(edges.size - 1, index => {
    Piece { start: edges[index], end: edges[index + 1], date: date_of(edges[index], flights) }
  })
}

fn date_of(at: Int, flights: Flights) -> Text {
  latest = flights.keys().filter(arrival => arrival <= at).max()
  place = if latest is some(arrival) { flights[arrival] } else { Place.london }
  offset = if at < clocks_go_back { place.summer } else { place.winter }
  "{time.date(moment_of(at + offset * minute))}"
}

fn Row.is_within(self, other: Row) -> Bool { other.start <= @start and @end() <= other.end() }

fn Row.is_shorter(self, other: Row) -> Bool {
  @person == other.person
    and @device == other.device
    and @is_within(other)
    and @length() < other.length()
}

fn Row.is_part_of(self, other: Row, options: Options) -> Bool {
  @is_shorter(other) and (@steps <= other.steps or not @is_too_fast(options))
}

// Shortest first, each row is tried against the shorter ones that aren't summaries.
fn without_summaries(rows: [Row], options: Options) -> List<Row> {
  var rest = List<Row>()
  for row in rows.sorted_by(row => row.length()) {
    parts = rest.filter(other => other.is_part_of(row, options))
    is_tangled = parts.any(a => parts.any(b => {
      a.start < b.start < a.end() < b.end() or (a.is_shorter(b) and not a.is_part_of(b, options))
    }))

    simple = if is_tangled { simple_total(rest, row, options) } else { 0 }
    if parts.is_empty() or max(simple, best_total(parts)) < row.steps { rest.push(row) }
  }

  rest
}

// The most steps of any rows that share no moment. `best` has that for the choices that end with
// each row.
fn best_total(rows: [Row]) -> Int {
  var best = List<(Row, Int)>()
  for row in rows.sorted_by(row => row.end()) {
    before = best.filter(((last, _)) => last.end() <= row.start).map(((_, total)) => total)
    best.push((row, row.steps + (before.max() else 0)))
  }

  best.map(((_, total)) => total).max() else 0
}

// Shortest first, each row adds the steps that it has beyond those that its own parts add.
fn simple_total(rows: [Row], whole: Row, options: Options) -> Int {
  var added = Map<Row, Int>()
  for row in rows.filter(row => row.is_shorter(whole)).sorted_by(row => row.length()) {
    added[row] = row.steps - added_for(row, added, options)
  }

  added_for(whole, added, options)
}

// Of the parts with the same times, only the largest counts.
fn added_for(whole: Row, added: Map<Row, Int>, options: Options) -> Int {
  parts = added.keys().filter(row => row.is_part_of(whole, options)).sorted_by(row => row.steps)
  Map.of(parts, row => ((row.start, row.end()), added[row])).values().sum()
}

fn Row.is_too_fast(self, options: Options) -> Bool {
  limit = options.max_cadence else return false
  most = if @length() < minute { limit } else { limit * @length() / minute }
  @steps > most
}

fn is_duplicate(rows: [Row], index: Int, options: Options) -> Bool {
  row = rows[index]
  rest = without_summaries(rows, options)
  for other_index, other in rows {
    if other.is_too_fast(options) != row.is_too_fast(options) { continue }
    includes = other.device == row.device and row.is_within(other) and row.steps <= other.steps
    is_copy = other.start == row.start and other.end() == row.end() and other.steps == row.steps
    if includes and (not is_copy or other_index < index) and rest.has(other) { return true }
  }

  not rest.has(row)
}

fn Row.pace(self) -> Int { (hour * @steps).ceil_div(@length()) }

fn is_carried(row: Row, originals: [Row], options: Options) -> Bool {
  rivals = originals.filter(other => other.device != row.device and other.is_within(row))
  row.pace() > (options.desk_pace else 30) and Device.all.all(device => {
    rivals.filter(other => other.device == device).sum(other => other.steps) <= 2 * row.steps
  })
}

fn beats(a: Row, b: Row, originals: [Row], options: Options) -> Bool {
  (carried_a, carried_b) = (is_carried(a, originals, options), is_carried(b, originals, options))
  if carried_a != carried_b { return carried_a }
  if not carried_a and a.pace() != b.pace() { return a.pace() > b.pace() }
  (rank_a, rank_b) = (options.rank(a.device), options.rank(b.device))
  if rank_a != rank_b { return rank_a < rank_b }
  if a.device != b.device { return a.device.name < b.device.name }
  if a.steps != b.steps { return a.steps > b.steps }
  a.start < b.start
}

// Returns the indexes of the rows that are neither duplicates nor too fast, best first.
fn order_of(rows: [Row], options: Options) -> List<Int> {
  var order = List.filled_by(rows.size, index => index).filter(index => {
    not is_duplicate(rows, index, options) and not rows[index].is_too_fast(options)
  })

  originals = order.map(index => rows[index])
  order.sort_with((a, b) => beats(rows[a], rows[b], originals, options))
  order
}

// Returns a piece's share of the steps from `start` to `end`. It's the running count that is
// rounded.
fn Piece.share(self, steps: Int, start: Int, end: Int) -> Int {
  nearest(steps * (@end - start), end - start) - nearest(steps * (@start - start), end - start)
}

fn Row.share_of(self, piece: Piece) -> Int { piece.share(@steps, @start, @end()) }

fn nearest(numerator: Int, denominator: Int) -> Int {
  (2 * numerator + denominator) / (2 * denominator)
}

// Returns the pieces that a row is chosen for, in runs that each have one date.
fn gaps_of(index: Int, pieces: [Piece], chosen: [Int?]) -> List<List<Piece>> {
  var gaps = List<List<Piece>>()
  for at, piece in pieces {
    if chosen[at] != index { continue }
    if at > 0 and chosen[at - 1] == index and pieces[at - 1].date == piece.date {
      gaps[gaps.size - 1].push(piece)
    } else {
      gaps.push([piece])
    }
  }

  gaps
}

// Returns the steps that are kept in each piece, by its start.
fn kept_by_piece(rows: [Row], order: [Int], pieces: [Piece], chosen: [Int?]) -> Map<Int, Int> {
  var kept = Map.of(pieces, piece => (piece.start, 0))
  for index in order {
    row = rows[index]
    gaps = gaps_of(index, pieces, chosen)
    shares = gaps.map(gap => gap.sum(piece => row.share_of(piece)))
    if shares.sum() == 0 { continue }

    already_kept = pieces.filter(piece => row.has(piece)).sum(piece => kept[piece.start])
    total = max(min(shares.sum(), row.steps - already_kept), 0)
    for number, gap in gaps {
      steps = nearest(total * shares[..number + 1].sum(), shares.sum())
        - nearest(total * shares[..number].sum(), shares.sum())
      for piece in gap {
        kept[piece.start] = piece.share(steps, gap[0].start, gap[gap.size - 1].end)
      }
    }
  }

  kept
}

fn expected_rows(person: Person, rows: [Row], flights: Flights, options: Options) -> Text {
  pieces = pieces_of(rows, flights)
  order = order_of(rows, options)
  chosen: List<Int?> = pieces.map(piece => copy order.first_where(index => rows[index].has(piece)))
  kept_in = kept_by_piece(rows, order, pieces, chosen)
  var days = Map<Text, Tally>()
  for index, row in rows {
    gaps = gaps_of(index, pieces, chosen)
    is_repeat = is_duplicate(rows, index, options)
    is_whole = gaps.size == 1 and gaps[0].size == pieces.count(piece => row.has(piece))
    for at, piece in pieces {
      if not row.has(piece) { continue }
      steps = row.share_of(piece)
      edit day = days.get_or_insert(piece.date, Tally {})
      day.recorded += steps
      if is_repeat {
        day.duplicate += steps
      } else if row.is_too_fast(options) {
        day.too_fast += steps
      } else if chosen[at] == index {
        day.kept += kept_in[piece.start]
        day.overlap += steps - kept_in[piece.start]
        if not is_whole { day.prorated += kept_in[piece.start] }
      } else {
        day.overlap += steps
      }
    }
  }

  var text = ""
  for date in days.keys().sorted() {
    Tally { kept, prorated, overlap, duplicate, too_fast, recorded } = days[date]
    text.add("{person.name},{date},{kept},{prorated},{overlap},{duplicate},")
    if options.max_cadence is not none { text.add("{too_fast},") }
    text.add("{recorded}\n")
  }

  text
}

fn expected_warnings(rows: [Row], flights: Flights, options: Options) -> Text {
  var text = ""
  if flights.size > 0 and not rows.any(row => row.person == :ann) {
    text.add(warned(no_readings_warning("ann")))
  }

  for device in Device.all.sorted_by(device => device.name) {
    if rows.any(row => row.device == device) and options.rank(device) == options.words().size {
      text.add(warned(untrusted_warning(device.name)))
    }
  }

  text
}

fn stamp(at: Int) -> Text { "{time.Timestamp.of(moment_of(at))}" }

fn export_of(rows: [Row]) -> Text {
  csv_export(rows.map(row => {
    span = "{stamp(row.start)},{stamp(row.written_end)}"
    "{row.person.name},{row.device.name},{span},{row.steps}"
  }))
}

// Writes the rows to the file "export", and Ann's flights to "travel".
fn with_files(rows: [Row], flights: Flights, scene: fn()) {
  var travel = "person,since,zone\n"
  for arrival, place in flights { travel.add("ann,{stamp(arrival)},{place.zone}\n") }
  with_tool(() => {
    write_file("export", export_of(rows))
    write_file("travel", travel)
    scene()
  })
}

fn expect_model(rows: [Row], flights: Flights, options: Options) {
  header = if options.max_cadence is none { totals_header } else { limited_header }
  expected = "{header}\n"
    + expected_rows(:ann, rows.filter(row => row.person == :ann), flights, options)
    + expected_rows(:bo, rows.filter(row => row.person == :bo), Map(), options)
  with_files(rows, flights, () => {
    expect run_command(options.arguments())
      == CommandResult { stdout: expected, stderr: expected_warnings(rows, flights, options) }
  })
}

test "the output matches the model" (samples: List<Sample>, trip: List<Flight>, options: Options)
    with scenarios {
  expect_model(samples.map(sample => sample.row()), flights_of(trip), options)
}

// With few times and counts, rows often nest, and often add up to just another's steps.
data Crowded { is_watch: Bool, start: Few, length: Few, steps: Few }
type Few = Int where 0 <= it < 6

fn Crowded.row(self) -> Row {
  Row {
    person: :ann,
    device: if @is_watch { :watch } else { :phone },
    start: @start * hour,
    written_end: (@start + @length + 1) * hour,
    steps: @steps * 50,
  }
}

test "crowded readings match the model" (crowd: List<Crowded>, options: Options) with scenarios {
  expect_model(crowd.map(crowded => crowded.row()), Map(), options)
}

// The rows have up to 250 steps an hour, so these limits part them in every way.
test "crowded readings match the model when some are too fast" (
  crowd: List<Crowded>,
  options: Options,
) with scenarios {
  limited = Options { ..options, max_cadence: each(1, 2, 3) }
  expect_model(crowd.map(crowded => crowded.row()), Map(), limited)
}

// Sums up a row and its device's later ones that share no moment, less any steps that it missed.
// It keeps enough to hold each false reading that those rows are, or hold.
fn summary_from(first: Row, rows: [Row], missed: Int, options: Options) -> Row {
  var end = first.end(), parts: List<Row> = [first]
  for row in rows {
    if row.person == first.person and row.device == first.device and row.start >= end {
      end = row.end()
      parts.push(row)
    }
  }

  held = rows.filter(row => parts.any(part => row == part or row.is_part_of(part, options)))
  least = held.filter(row => row.is_too_fast(options)).map(row => row.steps).max() else 0
  steps = max(parts.sum(part => part.steps) - missed, least)
  Row { ..first, written_end: end + half_hour, steps }
}

// Lists the person, the date and the steps, for each day that has any.
fn steps_in(output: Str) -> List<Text> {
  days = output.lines().map(line => line.split(',').list()[..3].join(","))
  days.filter(day => not day.ends_with(",0"))
}

test "adding summaries never changes the steps" (
  samples: List<Sample>,
  crowd: List<Crowded>,
  missed: Count,
  trip: List<Flight>,
  options: Options,
) with scenarios {
  rows = samples.map(sample => sample.row()) + crowd.map(crowded => crowded.row())
  summaries =
    rows.flat_map(row => [0, missed].map(steps => summary_from(row, rows, steps, options)))
  with_files(rows, flights_of(trip), () => {
    write_file("summaries", export_of(summaries))
    plain = run_command(options.arguments())
    summed_up = run_command("summaries {options.arguments()}")
    expect summed_up.exit_code == 0
    expect steps_in(summed_up.stdout) == steps_in(plain.stdout)
  })
}

test "hourly exports give at least half of the best believable count for each hour" (
  counts: Map<(Few, Device), Count>,
  options: Options,
) with scenarios {
  rows = counts.map((key, steps) => {
    Row { person: :ann, device: key.1, start: key.0 * hour, written_end: (key.0 + 1) * hour, steps }
  })

  hours = rows.filter(row => not row.is_too_fast(options)).group_by(row => row.start).values()
  best = hours.sum(same_hour => same_hour.map(row => row.steps).max() else 0)
  with_files(rows, Map(), () => {
    days = steps_in(run_command(options.arguments()).stdout)[1..]
    kept = days.sum(day => day.split(',').list()[2].to_int() else panic("that's a number"))
    expect best <= 2 * kept and kept <= best
  })
}

test "uploading everything again changes only the duplicates" (
  samples: List<Sample>,
  trip: List<Flight>,
  options: Options,
) with scenarios {
  with_files(samples.map(sample => sample.row()), flights_of(trip), () => {
    once = run_command(options.arguments())
    twice = run_command("{options.arguments()} export")
    expect twice.exit_code == 0
    expect without_duplicates(twice.stdout) == without_duplicates(once.stdout)
  })
}

// The proof starts from equal readings, so this covers finding them equal in another file.
test "a repeat may be stale, reordered, in capitals and in another zone's time" (
  samples: List<Sample>,
  trip: List<Flight>,
  options: Options,
) with scenarios {
  rows = samples.map(sample => sample.row())
  stale = rows.map(row => {
    fewer = Row { ..row, steps: row.steps / 3 }

    // A copy isn't a repeat if it's no longer too fast, or if it changes where false steps fit.
    is_repeat = fewer.is_too_fast(options) == row.is_too_fast(options) and rows.all(other => {
      [other, Row { ..other, steps: other.steps / 3 }].all(third => {
        third.is_part_of(fewer, options) == third.is_part_of(row, options)
          and fewer.is_part_of(third, options) == row.is_part_of(third, options)
      })
    })

    if is_repeat { fewer } else { row }
  })

  in_delhi = (rows + stale).reversed().map(row => {
    times = [row.start, row.written_end].map(at => stamp(at + 330 * minute).replace("Z", "+05:30"))
    "{row.steps},{times.join(",")},{row.device.name.upper_ascii()},{row.person.name}\n"
  })

  with_files(rows, flights_of(trip), () => {
    write_file("again", "steps,start,end,device,person\n{in_delhi.join("")}")
    once = run_command(options.arguments())
    twice = run_command("again {options.arguments()}")
    expect twice.exit_code == 0
    expect without_duplicates(twice.stdout) == without_duplicates(once.stdout)
  })
}

// Adds up the rows that --explain prints, into the totals that they should explain.
fn add_up(explanation: Str, options: Options) -> List<Text> {
  var days = Map<Text, Map<Text, Int>>()
  for line in explanation.lines()[1..] {
    cells = line.split(',').list()
    steps = cells[6].to_int() else panic("that's a number")
    days.get_or_insert("{cells[0]},{cells[1]}", Map()).get_or_insert(cells[3], 0) += steps
  }

  var columns: List<Str> = ["whole", "prorated", "overlap", "duplicate"]
  if options.max_cadence is not none { columns.push("too_fast") }
  days.keys().sorted().map(day => {
    fates = days[day]
    steps = columns.map(fate => fates.get(fate) else 0)
    "{day},{steps[0] + steps[1]},{steps[1..].map(count => "{count}").join(",")},{steps.sum()}"
  })
}

test "--explain adds up to the totals" (samples: List<Sample>, trip: List<Flight>, options: Options)
    with scenarios {
  with_files(samples.map(sample => sample.row()), flights_of(trip), () => {
    explanation = run_command("{options.arguments()} --explain").stdout
    totals = run_command(options.arguments()).stdout
    expect add_up(explanation, options).join("\n") == totals.lines()[1..].join("\n")
  })
}

fn has_row(lines: [Str], person: Person) -> Bool {
  lines.any(line => line.starts_with("{person.name},"))
}

// These run from before the first date that a row can have, to after the last.
type October = Int where 23 <= it <= 29

test "--from and --to only leave rows out, and name each walker who has none left" (
  samples: List<Sample>,
  trip: List<Flight>,
  options: Options,
  ends: (October?, October?),
  explains: Bool,
) with scenarios {
  arguments = options.arguments() + if explains { " --explain" } else { "" }
  (first, last) = ("2026-10-{ends.0 else 10}", "2026-10-{ends.1 else 31}")
  from = if ends.0 is none { "" } else { "--from {first}" }
  to = if ends.1 is none { "" } else { "--to {last}" }
  with_files(samples.map(sample => sample.row()), flights_of(trip), () => {
    whole = run_command(arguments)
    limited = run_command("{arguments} {from} {to}")
    if first > last {
      expect limited.exit_code == 2 and limited.stdout == ""
    } else {
      lines = whole.stdout.lines()
      kept = lines[..1] + lines[1..].filter(line => first <= line.split(',').list()[1] <= last)
      vanished = Person.all.filter(person => has_row(lines, person) and not has_row(kept, person))
      warnings = vanished.map(person => warned(no_rows_warning(person.name)))
      expect limited == CommandResult {
        ..whole,
        stdout: "{kept.join("\n")}\n",
        stderr: whole.stderr + warnings.join(""),
      }
    }
  })
}

test "a limit that no reading passes only adds a column of zeros" (
  samples: List<Sample>,
  trip: List<Flight>,
  options: Options,
) with scenarios {
  rows = samples.map(sample => sample.row())
  lowest = rows.map(row => (row.steps * minute).ceil_div(max(row.length(), minute))).max() else 0
  unlimited = Options { ..options, max_cadence: none }.arguments()
  limited = "{unlimited} --max-cadence {max(lowest, 1)}"
  with_files(rows, flights_of(trip), () => {
    expect run_command("{limited} --explain") == run_command("{unlimited} --explain")
    expect run_command(limited).stdout.lines()[1..].map(line => "{line}")
      == run_command(unlimited).stdout.lines()[1..].map(line => {
        cells = line.split(',').list()
        "{cells[..6].join(",")},0,{cells[6]}"
      })
  })
}

test "the steps are those of an export without the false readings" (
  samples: List<Sample>,
  crowd: List<Crowded>,
  trip: List<Flight>,
  options: Options,
) with scenarios {
  limited = Options { ..options, max_cadence: options.max_cadence else 2 }
  rows = samples.map(sample => sample.row()) + crowd.map(crowded => crowded.row())

  // A summary of false readings is left out with them.
  real = without_summaries(rows, limited).filter(row => not row.is_too_fast(limited))

  // Readings that partly overlap add up to more without one that's within both. So leaving that out
  // can make a new summary, and then only the model can say what the steps are.
  if without_summaries(real, limited).size < real.size {
    expect_model(rows, flights_of(trip), limited)
    return
  }

  with_files(real, flights_of(trip), () => {
    expected = steps_in(run_command(Options { ..options, max_cadence: none }.arguments()).stdout)
    write_file("export", export_of(rows))
    expect steps_in(run_command(limited.arguments()).stdout) == expected
  })
}

test "false steps that no other reading could hold change no steps, and nor does their summary" (
  samples: List<Sample>,
  crowd: List<Crowded>,
  typed_in: List<Crowded>,
  options: Options,
) with scenarios {
  limited = Options { ..options, max_cadence: options.max_cadence else 2 }
  rows = samples.map(sample => sample.row()) + crowd.map(crowded => crowded.row())

  // Each burst has more steps than any other row can. Its summary may be too fast, or not.
  summaries = typed_in.map(crowded => Row { ..crowded.row(), steps: 3001 + crowded.steps })
  bursts = summaries.map(row => Row { ..row, written_end: row.start })
  with_files(rows, Map(), () => {
    expected = steps_in(run_command(limited.arguments()).stdout)
    for added in [bursts, bursts + summaries] {
      write_file("false", export_of(added))
      expect steps_in(run_command("false {limited.arguments()}").stdout) == expected
    }
  })
}
