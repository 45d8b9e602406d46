// Finds the readings that another device outcounted, which shows that theirs was left behind.
import ./readings { Reading, Steps }

// Takes the readings that aren't duplicates.
pub fn find_outcounted(take originals: List<Reading>) -> Set<Reading> {
  claim every reading in old originals {
    result.has(reading) == is_outcounted(old originals, reading)
  }

  originals.sort_by(reading => reading.span.start)
  Set.of(originals.filter(reading => {
    first = originals.partition_point(other => other.span.start < reading.span.start)
    end = originals.partition_point(other => other.span.start < reading.span.end)
    has_twice_the_steps(originals[first..end], reading)
  }))
}

fn has_twice_the_steps(nearby: [Reading], reading: Reading) -> Bool {
  claim result == is_outcounted(nearby, reading)

  var totals = Map<Text, Steps>()
  for other in nearby {
    if reading.span.covers(other.span) and other.device != reading.device {
      totals.get_or_insert(other.device, 0) += other.steps
    }
  }

  totals.any((_, total) => total > 2 * i128(reading.steps))
}

// One other device's readings within its time add up to more than twice its steps.
pub spec fn is_outcounted(originals: [Reading], reading: Reading) -> Bool {
  opaque
  any rival in originals {
    rival.device != reading.device
      and steps_within(originals, rival.device, reading) > 2 * reading.steps
  }
}

spec fn steps_within(originals: [Reading], device: Str, reading: Reading) -> Int {
  originals.sum(other => {
    is_within = reading.span.start <= other.span.start and other.span.end <= reading.span.end
    if other.device == device and is_within { other.steps } else { 0 }
  })
}
