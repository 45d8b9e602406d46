// Finds the readings whose steps were uploaded more than once.
import ./readings { Reading }
import ./summaries { is_summary }

pub data Upload { reading: Reading, is_duplicate: Bool }

// This is true of exact copies, and also of an hour that was exported first in part and then whole.
fn repeats(reading: Reading, original: Reading) -> Bool {
  reading.device == original.device
    and original.span.covers(reading.span)
    and reading.steps <= original.steps
}

// Returns the readings in a new order. Of several exact copies, the first is the original.
pub fn mark(readings: [Reading]) -> List<Upload> {
  claim is_permutation(result.map(upload => upload.reading), readings)
  claim duplicates_are_right(result, readings)
  claim originals_are_distinct(result)

  all_summaries = summaries.find(readings)

  // In this order, an original comes before all that repeats it.
  sorted = readings.sorted_by(reading => {
    (reading.span.start, -reading.span.end.micros(), -reading.steps)
  })

  // `open` has the originals that haven't ended yet, which are the only ones left to repeat.
  var uploads = List<Upload>(), open = List<Reading>()
  for index, reading in sorted {
    invariant uploads.map(upload => upload.reading) == sorted[..index]
    invariant every original in open {
      uploads.has(Upload { reading: original, is_duplicate: false })
    }

    invariant every upload in uploads {
      upload.is_duplicate
        or open.has(upload.reading)
        or upload.reading.span.end <= sorted[index - 1].span.start
    }

    open.retain(original => original.span.end > reading.span.start)
    is_duplicate = all_summaries.has(reading) or open.any(original => repeats(reading, original))
    if not is_duplicate { open.push(reading) }
    uploads.push(Upload { reading, is_duplicate })
  }

  uploads
}

pub spec fn originals_of(uploads: [Upload]) -> [Reading] {
  uploads.filter(upload => not upload.is_duplicate).map(upload => upload.reading)
}

// The claims use this in place of `repeats`, so that a slip in that can't change them too.
pub spec fn is_included(part: Reading, whole: Reading) -> Bool {
  whole.device == part.device
    and whole.steps >= part.steps
    and whole.span.start <= part.span.start
    and whole.span.end >= part.span.end
}

// Every summary is a duplicate, and any other duplicate has an original.
pub spec fn duplicates_are_right(uploads: [Upload], readings: [Reading]) -> Bool {
  every upload in uploads {
    if is_summary(readings, upload.reading) {
      upload.is_duplicate
    } else if upload.is_duplicate {
      any other in uploads {
        not other.is_duplicate and is_included(upload.reading, other.reading)
      }
    }
  }
}

pub spec fn originals_are_distinct(uploads: [Upload]) -> Bool {
  every index, upload in uploads {
    every other_index, other in uploads {
      if index != other_index and is_included(upload.reading, other.reading) {
        upload.is_duplicate or other.is_duplicate
      }
    }
  }
}
