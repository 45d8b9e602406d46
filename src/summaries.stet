// Finds the readings that only sum up their own device's shorter ones. summary_rule.stet says
// which those are, and this finds them without comparing every pair.
part proofs/finding_summaries, proofs/same_summaries, proofs/summaries, summary_rule

import ./fenwick { slot_of }
import ./grid_sums { Cell, GridSums }
import ./policy { Policy }
import ./prefix_tree { PrefixTree }
import ./readings { Reading, Span }

pub fn find(readings: [Reading], policy: Policy) -> Set<Reading> {
  claim every reading in readings { result.has(reading) == is_summary(readings, reading, policy) }

  var summaries = Set<Reading>()
  var by_device = readings.group_by(reading => reading.device[..])
  for device, edit own in by_device {
    invariant every reading in readings {
      summaries.has(reading)
        == (not _rest.has(reading.device) and is_summary(readings, reading, policy))
    }

    prove own == readings.filter(reading => reading.device == device)
    put_parts_first(edit own)
    found = find_in_order(own, policy)
    prove every reading in readings {
      found.has(reading) == (reading.device == device and is_summary(readings, reading, policy))
    } by {
      if reading.device == device { shorter_ones_decide(readings, policy, own, policy, reading) }
    }

    summaries.extend(found)
  }

  summaries
}

// In this order, the readings within one are just the earlier ones that end no later.
fn put_parts_first(edit readings: List<Reading>) {
  claim every reading: Reading { readings.has(reading) == (old readings).has(reading) }
  claim if are_from_one_device(old readings) { are_in_order(readings) }

  readings.sort_by(reading => (-reading.span.start.micros(), reading.span.end, reading.steps))
  readings.dedup()
}

fn find_in_order(readings: [Reading], policy: Policy) -> List<Reading> {
  proved require are_from_one_device(readings) and are_in_order(readings)

  claim every reading: Reading {
    result.has(reading) == (readings.has(reading) and is_summary(readings, reading, policy))
  }

  // There are two ways to be a summary, as `is_summary` explains, and one tree for each. Both have
  // the readings so far that aren't summaries, but `walks` leaves out those that are too fast.
  var parts = PartSums(readings, policy)
  var walks = PrefixTree(:largest, readings.map(reading => reading.span.end.micros()))
  var found = List<Reading>()
  for index, reading in readings {
    invariant every other: Reading {
      found.has(other) == (readings[..index].has(other) and is_summary(readings, other, policy))
    }

    // Both trees hold just what the rule gives for the readings so far.
    invariant has_parts(parts, readings, index, policy)
    invariant has_walks(walks, readings, index, policy)

    proof parts_are_read(parts, readings, index, policy)
    proof walks_are_read(walks, readings, index, policy)
    spec before = (parts, walks)

    slot = slot_of(walks.keys, reading.span.end.micros())
    added_up = parts.total_for(reading)
    if 0 < reading.steps <= added_up or walks.up_to_slot(slot) >= reading.steps {
      found.push(reading)
    } else {
      parts.add(reading, max(reading.steps - added_up, 0), policy)
      if not policy.rejects(reading) { walks.add(slot, reading.steps) }
    }

    proof parts_are_kept(before.0, parts, readings, index, policy)
    proof walks_are_kept(before.1, walks, readings, index, policy)
  }

  found
}

// What the readings so far add up to, for a longer one. A part counts only if it ends in time and,
// if it's too fast, only if the longer one has at least its steps. Those are two separate bounds,
// so the sums are in a grid. If nothing is too fast, it has just one row.
type PartSums {
  grid: GridSums,
  // Readings with the same times come together, from the smallest. These two are the times of the
  // latest part and what it adds, since that mustn't count for the next if its times are the same.
  latest_span: Span? = none,
  latest_steps: Int = 0,
}

fn PartSums.new(readings: [Reading], policy: Policy) -> PartSums {
  PartSums { grid: GridSums(readings.map(reading => cell_of(reading, policy))) }
}

fn PartSums.total_for(self, whole: Reading) -> Int {
  corner = Cell { row: whole.steps, column: whole.span.end.micros() }
  @grid.sum_to(corner) - @added_at(whole.span)
}

// The part takes the place of a smaller one with the same times, wherever it can be held itself.
fn PartSums.add(edit self, part: Reading, steps: Int, policy: Policy) {
  @grid.add(cell_of(part, policy), steps - @added_at(part.span))
  @latest_span = part.span
  @latest_steps = steps
}

fn PartSums.added_at(self, span: Span) -> Int {
  if @latest_span == span { @latest_steps } else { 0 }
}

// A part's row is the fewest steps that another must have to hold it, and its column is its end.
fn cell_of(part: Reading, policy: Policy) -> Cell {
  row = if policy.rejects(part) { part.steps } else { 0 }
  Cell { row, column: part.span.end.micros() }
}
