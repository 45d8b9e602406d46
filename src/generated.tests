// The exports, travel and options that tests generate, and what the rules say of a single row.
// The slow model builds on this, so it must use none of the program's code.
import time
import server/scenarios { write_file }
import ./command { with_tool }
import ./sample_files { csv_export }

// Time is counted in microseconds from the evening before London's clocks go back.
const origin = Moment.from_seconds(1_792_872_000)  // 2026-10-24T20:00Z
const second = 1_000_000
pub const minute = 60 * second
pub const half_hour = 30 * minute
pub const hour = 60 * minute
pub const clocks_go_back = 5 * hour

// A generated time is a half hour and a nudge, so that times often meet, or just fail to.
type Slot = Int where 0 <= it < 64
type Nudge = on_the_dot | just_before | just_after | a_second_before | later(Micros)
type Micros = Int where 0 <= it < 1_800_000_000

fn time_of(slot: Int, nudge: Nudge) -> Int {
  slot * half_hour + match nudge {
    :on_the_dot => 0
    :just_before => -1
    :just_after => 1
    :a_second_before => -second
    :later(micros) => micros
  }
}

pub fn moment_of(at: Int) -> Moment { origin + at * 1us }

pub type Person = ann | bo
pub type Device = watch | phone | clip | ring

// A word of --trust may match one device, several or none.
table Word | spelling: Str | matches: [Device] {
  watch    | "watch"       | [:watch]
  phone    | "PHONE"       | [:phone]
  clip     | "clip"        | [:clip]
  ring     | "Ring"        | [:ring]
  p        | "p"           | [:phone, :clip]
  band     | "band"        | []
}

// An option that's none is left off the command line.
pub data Options { trust: Words?, desk_pace: Count?, max_cadence: Cadence? }
type Words = List<Word> where it.size > 0
type Cadence = Int where 1 <= it <= 100

pub fn Options.words(self) -> List<Word> { @trust else [:watch, :phone] }

pub fn Options.rank(self, device: Device) -> Int {
  @words().find_where(word => word.matches.has(device)) else @words().size
}

pub fn Options.arguments(self) -> Text {
  var text = "--zone Europe/London --travel travel"
  if @trust is some(words) {
    text.add(" --trust {words.map(word => word.spelling).join(",")}")
  }

  if @desk_pace is some(pace) { text.add(" --desk-pace {pace}") }
  if @max_cadence is some(limit) { text.add(" --max-cadence {limit}") }
  "{text} export"
}

// The offsets are in minutes, before and after London's change.
pub table Place | zone: Str            | summer: Int | winter: Int {
  london        | "Europe/London"      | 60          | 0
  delhi         | "Asia/Kolkata"       | 330         | 330
  kathmandu     | "Asia/Kathmandu"     | 345         | 345
  kiritimati    | "Pacific/Kiritimati" | 840         | 840
  pago_pago     | "Pacific/Pago_Pago"  | -660        | -660
}

// These are the places that Ann arrives in, by time.
pub type Flights = Map<Int, Place>
pub data Flight { slot: Slot, nudge: Nudge, place: Place }

pub fn flights_of(trip: [Flight]) -> Flights {
  Map.of(trip, flight => (time_of(flight.slot, flight.nudge), flight.place))
}

type Length = Int where 0 <= it <= 60
pub type Count = Int where 0 <= it <= 3000

pub data Sample {
  person: Person,
  device: Device,
  slot: Slot,
  length: Length,
  nudges: (Nudge, Nudge),
  steps: Count,
}

pub data Row { person: Person, device: Device, start: Int, written_end: Int, steps: Int }

pub fn Sample.row(self) -> Row {
  (a, b) = (time_of(@slot, @nudges.0), time_of(@slot + @length, @nudges.1))
  Row { person: @person, device: @device, start: min(a, b), written_end: max(a, b), steps: @steps }
}

pub fn Row.end(self) -> Int {
  if @written_end == @start { @start + second } else { @written_end }
}

pub fn Row.length(self) -> Int { @end() - @start }

pub fn Row.is_within(self, other: Row) -> Bool { other.start <= @start and @end() <= other.end() }

pub fn Row.is_shorter(self, other: Row) -> Bool {
  @person == other.person
    and @device == other.device
    and @is_within(other)
    and @length() < other.length()
}

pub fn Row.is_part_of(self, other: Row, options: Options) -> Bool {
  @is_shorter(other) and (@steps <= other.steps or not @is_too_fast(options))
}

pub fn Row.is_too_fast(self, options: Options) -> Bool {
  limit = options.max_cadence else return false
  most = if @length() < minute { limit } else { limit * @length() / minute }
  @steps > most
}

// With few times and counts, rows often nest, and often add up to just another's steps.
pub data Crowded { is_watch: Bool, start: Few, length: Few, steps: Few }
pub type Few = Int where 0 <= it < 6

pub fn Crowded.row(self) -> Row {
  Row {
    person: :ann,
    device: if @is_watch { :watch } else { :phone },
    start: @start * hour,
    written_end: (@start + @length + 1) * hour,
    steps: @steps * 50,
  }
}

pub fn stamp(at: Int) -> Text { "{time.Timestamp.of(moment_of(at))}" }

pub fn export_of(rows: [Row]) -> Text {
  csv_export(rows.map(row => {
    span = "{stamp(row.start)},{stamp(row.written_end)}"
    "{row.person.name},{row.device.name},{span},{row.steps}"
  }))
}

// Writes the rows to the file "export", and Ann's flights to "travel".
pub fn with_files(rows: [Row], flights: Flights, scene: fn()) {
  var travel = "person,since,zone\n"
  for arrival, place in flights { travel.add("ann,{stamp(arrival)},{place.zone}\n") }
  with_tool(() => {
    write_file("export", export_of(rows))
    write_file("travel", travel)
    scene()
  })
}
