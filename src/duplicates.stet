// Finds the readings whose steps were uploaded more than once.
import ./policy { Policy }
import ./readings { Reading }
import ./summaries { is_summary }

// A reading that isn't a duplicate is an original, even if it's too fast.
pub data Marked { reading: Reading, is_duplicate: Bool }

// This is true of exact copies, and also of an hour that was exported first in part and then whole.
// A reading that's too fast neither replaces a walk nor repeats one.
fn repeats(reading: Reading, original: Reading, policy: Policy) -> Bool {
  claim result == is_included(reading, original, policy)

  reading.device == original.device
    and original.span.covers(reading.span)
    and reading.steps <= original.steps
    and policy.rejects(reading) == policy.rejects(original)
}

// Returns the readings in a new order. Of several exact copies, the first is the original.
pub fn mark(readings: [Reading], policy: Policy) -> List<Marked> {
  claim is_permutation(result.map(marked => marked.reading), readings)
  claim duplicates_are_right(result, readings, policy)
  claim originals_are_distinct(result, policy)

  // This takes the readings that are too fast too, or their summary would bring their steps back.
  all_summaries = summaries.find(readings, policy)

  // In this order, an original comes before all that repeats it.
  sorted = readings.sorted_by(reading => {
    (reading.span.start, -reading.span.end.micros(), -reading.steps)
  })

  // `open` has the originals that haven't ended yet, which are the only ones left to repeat.
  var marks = List<Marked>(), open = List<Reading>()
  for index, reading in sorted {
    invariant marks.map(marked => marked.reading) == sorted[..index]
    invariant every original in open {
      marks.has(Marked { reading: original, is_duplicate: false })
    }

    invariant every marked in marks {
      marked.is_duplicate
        or open.has(marked.reading)
        or marked.reading.span.end <= sorted[index - 1].span.start
    }

    invariant originals_are_distinct(marks, policy)

    open.retain(original => original.span.end > reading.span.start)
    is_duplicate =
      all_summaries.has(reading) or open.any(original => repeats(reading, original, policy))
    prove every earlier in 0..index {
      other = marks[earlier].reading
      other == sorted[earlier] and if is_included(other, reading, policy) { other == reading }
    }

    prove every marked in marks {
      if not marked.is_duplicate and is_included(reading, marked.reading, policy) {
        open.has(marked.reading) and is_duplicate
      }
    }

    if not is_duplicate { open.push(reading) }
    marks.push(Marked { reading, is_duplicate })
  }

  marks
}

// An original competes unless it's too fast. Only a competitor can be counted, or can show that a
// device was left behind.
pub spec fn Marked.competes(self, policy: Policy) -> Bool {
  not @is_duplicate and not policy.is_too_fast(@reading)
}

pub spec fn competitors_of(marks: [Marked], policy: Policy) -> [Reading] {
  marks.filter(marked => marked.competes(policy)).map(marked => marked.reading)
}

// The claims use this in place of `repeats`, so that a slip in that can't change them too.
pub spec fn is_included(part: Reading, whole: Reading, policy: Policy) -> Bool {
  whole.device == part.device
    and whole.steps >= part.steps
    and whole.span.start <= part.span.start
    and whole.span.end >= part.span.end
    and policy.is_too_fast(whole) == policy.is_too_fast(part)
}

// Every summary is a duplicate, and any other duplicate has an original.
pub spec fn duplicates_are_right(marks: [Marked], readings: [Reading], policy: Policy) -> Bool {
  every marked in marks {
    if is_summary(readings, marked.reading, policy) {
      marked.is_duplicate
    } else if marked.is_duplicate {
      any other in marks {
        not other.is_duplicate and is_included(marked.reading, other.reading, policy)
      }
    }
  }
}

pub spec fn originals_are_distinct(marks: [Marked], policy: Policy) -> Bool {
  every index, marked in marks {
    every other_index, other in marks {
      if index != other_index and is_included(marked.reading, other.reading, policy) {
        marked.is_duplicate or other.is_duplicate
      }
    }
  }
}
