// Finds the readings that another device outcounted, which shows that theirs was left behind.
import ./readings { Reading, Steps }

// Takes the readings that are neither duplicates nor too fast.
pub fn find_outcounted(take competitors: List<Reading>) -> Set<Reading> {
  claim every reading in old competitors {
    result.has(reading) == is_outcounted(old competitors, reading)
  } by {
    order_is_ignored(competitors, old competitors, reading)
  }

  competitors.sort_by(reading => reading.span.start)
  var outcounted = Set<Reading>()
  for index, reading in competitors {
    invariant every found in outcounted { is_outcounted(competitors, found) }
    invariant every done in competitors[..index] {
      outcounted.has(done) or not is_outcounted(competitors, done)
    }

    if has_rival(competitors, reading) { outcounted.add(reading) }
  }

  outcounted
}

fn has_rival(by_start: [Reading], reading: Reading) -> Bool {
  proved require every later in 0..by_start.size {
    every earlier in 0..later { by_start[earlier].span.start <= by_start[later].span.start }
  }

  claim result == is_outcounted(by_start, reading)

  first = by_start.partition_point(other => other.span.start < reading.span.start)
  end = by_start.partition_point(other => other.span.start < reading.span.end)
  var totals = Map<Text, Steps>()
  for index, other in by_start[first..end] {
    invariant not totals.has(reading.device) and every device: Text {
      device == reading.device
        or (totals.get(device) else 0) == steps_within(by_start[..first + index], device, reading)
    }

    if reading.span.covers(other.span) and other.device != reading.device {
      totals.get_or_insert(other.device, 0) += other.steps
    }
  }

  prove every device: Text {
    steps_within(by_start[..end], device, reading) == steps_within(by_start, device, reading)
  }

  totals.any((_, total) => total > 2 * i128(reading.steps))
}

// One other device's readings within its time add up to more than twice its steps.
pub spec fn is_outcounted(competitors: [Reading], reading: Reading) -> Bool {
  opaque
  any device: Text {
    device != reading.device and steps_within(competitors, device, reading) > 2 * reading.steps
  }
}

spec fn steps_within(competitors: [Reading], device: Str, reading: Reading) -> Int {
  competitors.sum(other => {
    is_within = reading.span.start <= other.span.start and other.span.end <= reading.span.end
    if other.device == device and is_within { other.steps } else { 0 }
  })
}

pub proof fn order_is_ignored(a: [Reading], b: [Reading], reading: Reading) {
  require is_permutation(a, b)

  claim is_outcounted(a, reading) == is_outcounted(b, reading)
}

pub proof fn one_walk_is_enough(competitors: [Reading], reading: Reading, walk: Reading) {
  require competitors.has(walk), walk.device != reading.device, reading.span.covers(walk.span)

  claim if walk.steps > 2 * reading.steps { is_outcounted(competitors, reading) }

  prove steps_within(competitors, walk.device, reading) >= walk.steps
}
