// Finds the readings that only sum up their own device's shorter ones.
import ./prefix_sums { PrefixSums }
import ./readings { Reading, Span, Steps }

pub fn find(readings: [Reading]) -> Set<Reading> {
  claim every reading in readings { result.has(reading) == is_summary(readings, reading) }

  var summaries = Set<Reading>()
  for _, own in readings.group_by(reading => reading.device[..]) {
    totals = shorter_totals(own)
    summaries.extend(own.filter(reading => {
      totals.get(reading.span) is some(total) and total >= reading.steps
    }))
  }

  summaries
}

// Takes one device's readings. For each span that has shorter ones within it, returns their total.
fn shorter_totals(readings: [Reading]) -> Map<Span, Steps> {
  claim every reading in readings {
    span = reading.span
    if result.get(span) is some(total) {
      has_shorter(readings, span)
        and total == shorter_total(readings, span.start.micros(), span.end.micros())
    } else {
      not has_shorter(readings, span)
    }
  }

  // In this order, the readings within one are just the earlier ones that end no later.
  sorted = readings.sorted_by(reading => {
    (-reading.span.start.micros(), reading.span.end, -reading.steps)
  })

  // Each reading adds only the steps that those within it lack, in the slot for its end.
  ends = readings.map(reading => reading.span.end).sorted()
  var totals = Map<Span, Steps>(), added = PrefixSums(ends.size), first_slot = ends.size
  for index, reading in sorted {
    // Of the readings for the same time, only the largest counts.
    if index > 0 and sorted[index - 1].span == reading.span { continue }

    slot = ends.partition_point(end => end <= reading.span.end) - 1
    total = added.sum_of_first(slot + 1)
    if first_slot <= slot { totals[reading.span] = total }
    added.add(slot, max(reading.steps - total, 0))
    first_slot = min(first_slot, slot)
  }

  totals
}

// The reading needn't be one of `readings`.
pub spec fn is_summary(readings: [Reading], reading: Reading) -> Bool {
  opaque
  own = readings.filter(other => other.device == reading.device)
  has_shorter(own, reading.span)
    and shorter_total(own, reading.span.start.micros(), reading.span.end.micros()) >= reading.steps
}

spec fn has_shorter(readings: [Reading], span: Span) -> Bool {
  any other in readings { span.covers(other.span) and other.span != span }
}

// What the shorter readings within a time add up to: those that start a microsecond or more later,
// and those that end sooner, less those that do both.
spec fn shorter_total(readings: [Reading], start: Int, end: Int) -> Int {
  decreases (end - start, 0)

  if end <= start { return 0 }
  total_within(readings, start + 1, end)
    + total_within(readings, start, end - 1)
    - total_within(readings, start + 1, end - 1)
}

// A reading for just this time stands in for the shorter ones, if it has more steps.
spec fn total_within(readings: [Reading], start: Int, end: Int) -> Int {
  decreases (end - start, 1)

  exact = readings.filter(other => {
    other.span.start.micros() == start and other.span.end.micros() == end
  })

  max(shorter_total(readings, start, end), exact.map(other => other.steps).max() else 0)
}
