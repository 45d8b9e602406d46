// Compares the whole command with a slow model, which cuts time into pieces and decides each by
// itself. The model is written from README.md and NOTES.md, and uses none of the program's code.
import time
import server/scenarios { CommandResult, run_command }
import ./command { limited_header, no_readings_warning, totals_header, untrusted_warning, warned }
import ./generated {
  Crowded, Device, Flight, Flights, Options, Person, Place, Row, Sample, clocks_go_back, flights_of,
  hour, minute, moment_of, with_files,
}

data Tally {
  kept: Int = 0,
  prorated: Int = 0,
  overlap: Int = 0,
  duplicate: Int = 0,
  too_fast: Int = 0,
  recorded: Int = 0,
}

// Nothing changes within a piece: no row starts or ends, and nor does a date.
data Piece { start: Int, end: Int, date: Text }

fn Row.has(self, piece: Piece) -> Bool { @start <= piece.start < @end() }

fn pieces_of(rows: [Row], flights: Flights) -> List<Piece> {
  // Every midnight and change of the clocks is on a quarter of an hour.
  var edges = List.filled_by(256, quarter => quarter * 15 * minute) + flights.keys()
  for row in rows { edges.extend([row.start, row.end()]) }
  edges.sort()
  edges.dedup()
  List.filled_by(edges.size - 1, index => {
    Piece { start: edges[index], end: edges[index + 1], date: date_of(edges[index], flights) }
  })
}

fn date_of(at: Int, flights: Flights) -> Text {
  latest = flights.keys().filter(arrival => arrival <= at).max()
  place = if latest is some(arrival) { flights[arrival] } else { Place.london }
  offset = if at < clocks_go_back { place.summer } else { place.winter }
  "{time.date(moment_of(at + offset * minute))}"
}

// Shortest first, each row is tried against the shorter ones that aren't summaries.
pub fn without_summaries(rows: [Row], options: Options) -> List<Row> {
  var rest = List<Row>()
  for row in rows.sorted_by(row => row.length()) {
    parts = rest.filter(other => other.is_part_of(row, options))
    is_tangled = parts.any(a => parts.any(b => {
      a.start < b.start < a.end() < b.end() or (a.is_shorter(b) and not a.is_part_of(b, options))
    }))

    simple = if is_tangled { simple_total(rest, row, options) } else { 0 }
    if parts.is_empty() or max(simple, best_total(parts)) < row.steps { rest.push(row) }
  }

  rest
}

// The most steps of any rows that share no moment. `best` has that for the choices that end with
// each row.
fn best_total(rows: [Row]) -> Int {
  var best = List<(Row, Int)>()
  for row in rows.sorted_by(row => row.end()) {
    before = best.filter(((last, _)) => last.end() <= row.start).map(((_, total)) => total)
    best.push((row, row.steps + (before.max() else 0)))
  }

  best.map(((_, total)) => total).max() else 0
}

// Shortest first, each row adds the steps that it has beyond those that its own parts add.
fn simple_total(rows: [Row], whole: Row, options: Options) -> Int {
  var added = Map<Row, Int>()
  for row in rows.filter(row => row.is_shorter(whole)).sorted_by(row => row.length()) {
    added[row] = row.steps - added_for(row, added, options)
  }

  added_for(whole, added, options)
}

// Of the parts with the same times, only the largest counts.
fn added_for(whole: Row, added: Map<Row, Int>, options: Options) -> Int {
  parts = added.keys().filter(row => row.is_part_of(whole, options)).sorted_by(row => row.steps)
  Map.of(parts, row => ((row.start, row.end()), added[row])).values().sum()
}

fn is_duplicate(rows: [Row], index: Int, options: Options) -> Bool {
  row = rows[index]
  rest = without_summaries(rows, options)
  for other_index, other in rows {
    if other.is_too_fast(options) != row.is_too_fast(options) { continue }
    includes = other.device == row.device and row.is_within(other) and row.steps <= other.steps
    is_copy = other.start == row.start and other.end() == row.end() and other.steps == row.steps
    if includes and (not is_copy or other_index < index) and rest.has(other) { return true }
  }

  not rest.has(row)
}

fn Row.pace(self) -> Int { (hour * @steps).ceil_div(@length()) }

fn is_carried(row: Row, competitors: [Row], options: Options) -> Bool {
  rivals = competitors.filter(other => other.device != row.device and other.is_within(row))
  row.pace() > (options.desk_pace else 30) and Device.all.all(device => {
    rivals.filter(other => other.device == device).sum(other => other.steps) <= 2 * row.steps
  })
}

fn beats(a: Row, b: Row, competitors: [Row], options: Options) -> Bool {
  (carried_a, carried_b) =
    (is_carried(a, competitors, options), is_carried(b, competitors, options))
  if carried_a != carried_b { return carried_a }
  if not carried_a and a.pace() != b.pace() { return a.pace() > b.pace() }
  (rank_a, rank_b) = (options.rank(a.device), options.rank(b.device))
  if rank_a != rank_b { return rank_a < rank_b }
  if a.device != b.device { return a.device.name < b.device.name }
  if a.steps != b.steps { return a.steps > b.steps }
  a.start < b.start
}

// Returns the indexes of the rows that are neither duplicates nor too fast, best first.
fn order_of(rows: [Row], options: Options) -> List<Int> {
  var order = List.filled_by(rows.size, index => index).filter(index => {
    not is_duplicate(rows, index, options) and not rows[index].is_too_fast(options)
  })

  competitors = order.map(index => rows[index])
  order.sort_with((a, b) => beats(rows[a], rows[b], competitors, options))
  order
}

// Returns a piece's share of the steps from `start` to `end`. It's the running count that is
// rounded.
fn Piece.share(self, steps: Int, start: Int, end: Int) -> Int {
  nearest(steps * (@end - start), end - start) - nearest(steps * (@start - start), end - start)
}

fn Row.share_of(self, piece: Piece) -> Int { piece.share(@steps, @start, @end()) }

fn nearest(numerator: Int, denominator: Int) -> Int {
  (2 * numerator + denominator) / (2 * denominator)
}

// Returns the pieces that a row is chosen for, in runs that each have one date.
fn gaps_of(index: Int, pieces: [Piece], chosen: [Int?]) -> List<List<Piece>> {
  var gaps = List<List<Piece>>()
  for at, piece in pieces {
    if chosen[at] != index { continue }
    if at > 0 and chosen[at - 1] == index and pieces[at - 1].date == piece.date {
      gaps[gaps.size - 1].push(piece)
    } else {
      gaps.push([piece])
    }
  }

  gaps
}

// Returns the steps that are kept in each piece, by its start.
fn kept_by_piece(rows: [Row], order: [Int], pieces: [Piece], chosen: [Int?]) -> Map<Int, Int> {
  var kept = Map.of(pieces, piece => (piece.start, 0))
  for index in order {
    row = rows[index]
    gaps = gaps_of(index, pieces, chosen)
    shares = gaps.map(gap => gap.sum(piece => row.share_of(piece)))
    if shares.sum() == 0 { continue }

    already_kept = pieces.filter(piece => row.has(piece)).sum(piece => kept[piece.start])
    total = max(min(shares.sum(), row.steps - already_kept), 0)
    for number, gap in gaps {
      steps = nearest(total * shares[..number + 1].sum(), shares.sum())
        - nearest(total * shares[..number].sum(), shares.sum())
      for piece in gap {
        kept[piece.start] = piece.share(steps, gap[0].start, gap[gap.size - 1].end)
      }
    }
  }

  kept
}

fn expected_rows(person: Person, rows: [Row], flights: Flights, options: Options) -> Text {
  pieces = pieces_of(rows, flights)
  order = order_of(rows, options)
  chosen: List<Int?> = pieces.map(piece => copy order.first_where(index => rows[index].has(piece)))
  kept_in = kept_by_piece(rows, order, pieces, chosen)
  var days = Map<Text, Tally>()
  for index, row in rows {
    gaps = gaps_of(index, pieces, chosen)
    is_repeat = is_duplicate(rows, index, options)
    is_whole = gaps.size == 1 and gaps[0].size == pieces.count(piece => row.has(piece))
    for at, piece in pieces {
      if not row.has(piece) { continue }
      steps = row.share_of(piece)
      edit day = days.get_or_insert(piece.date, Tally {})
      day.recorded += steps
      if is_repeat {
        day.duplicate += steps
      } else if row.is_too_fast(options) {
        day.too_fast += steps
      } else if chosen[at] == index {
        day.kept += kept_in[piece.start]
        day.overlap += steps - kept_in[piece.start]
        if not is_whole { day.prorated += kept_in[piece.start] }
      } else {
        day.overlap += steps
      }
    }
  }

  var text = ""
  for date in days.keys().sorted() {
    Tally { kept, prorated, overlap, duplicate, too_fast, recorded } = days[date]
    text.add("{person.name},{date},{kept},{prorated},{overlap},{duplicate},")
    if options.max_cadence is not none { text.add("{too_fast},") }
    text.add("{recorded}\n")
  }

  text
}

fn expected_warnings(rows: [Row], flights: Flights, options: Options) -> Text {
  var text = ""
  if flights.size > 0 and not rows.any(row => row.person == :ann) {
    text.add(warned(no_readings_warning("ann")))
  }

  for device in Device.all.sorted_by(device => device.name) {
    if rows.any(row => row.device == device) and options.rank(device) == options.words().size {
      text.add(warned(untrusted_warning(device.name)))
    }
  }

  text
}

pub fn expect_model(rows: [Row], flights: Flights, options: Options) {
  header = if options.max_cadence is none { totals_header } else { limited_header }
  expected = "{header}\n"
    + expected_rows(:ann, rows.filter(row => row.person == :ann), flights, options)
    + expected_rows(:bo, rows.filter(row => row.person == :bo), Map(), options)
  with_files(rows, flights, () => {
    expect run_command(options.arguments())
      == CommandResult { stdout: expected, stderr: expected_warnings(rows, flights, options) }
  })
}

test "the output matches the model" (samples: List<Sample>, trip: List<Flight>, options: Options)
    with scenarios {
  expect_model(samples.map(sample => sample.row()), flights_of(trip), options)
}

test "crowded readings match the model" (crowd: List<Crowded>, options: Options) with scenarios {
  expect_model(crowd.map(crowded => crowded.row()), Map(), options)
}

// The rows have up to 250 steps an hour, so these limits part them in every way.
test "crowded readings match the model when some are too fast" (
  crowd: List<Crowded>,
  options: Options,
) with scenarios {
  limited = Options { ..options, max_cadence: each(1, 2, 3) }
  expect_model(crowd.map(crowded => crowded.row()), Map(), limited)
}
