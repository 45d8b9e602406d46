// Short ways to write the values that tests need.
import time
import tzdata
import zone { Zone }
import ./duplicates
import ./policy { Policy }
import ./readings { Reading, Span, Steps }

pub fn at(timestamp: Str) -> Moment { time.parse(timestamp) else panic("that's a timestamp") }

// These count minutes from midnight UTC on 1970-01-01, which is day 0.
pub fn minute(number: Int) -> Moment { Moment.epoch() + number * 1m }

pub fn minutes(start: Int, end: Int) -> Span { Span { start: minute(start), end: minute(end) } }

pub fn reading(device: Str, start: Int, end: Int, steps: Steps) -> Reading {
  Reading { device, span: minutes(start, end), steps }
}

pub fn zone_named(name: Str) -> Zone { tzdata.load(name) else panic("that's a zone") }

pub const watch_first = Policy { trusted: ["watch", "phone"], desk_pace: 30 }
pub const at_most_300 = Policy { ..watch_first, max_cadence: 300 }

// Lists the steps of the readings that aren't duplicates. Each row has the arguments of `reading`.
pub fn originals(rows: [(Str, Int, Int, Int)], policy: Policy = watch_first) -> List<Int> {
  readings = rows.map(((device, start, end, steps)) => reading(device, start, end, steps))
  duplicates.mark(readings, policy)
    .filter(marked => not marked.is_duplicate)
    .map(marked => marked.reading.steps)
}

// Returns a file's next chunk and moves `offset` past it, as `io.File.next_at` does.
pub fn next_chunk(file: [u8], edit offset: Int, size: Int) -> List<u8>? {
  if offset == file.size { return none }
  chunk = copy file[offset..].first_items(size)
  offset += chunk.size
  chunk
}
