// Puts a walker's readings in the order in which they're preferred.
import ./duplicates {
  Upload, duplicates_are_right, is_included, originals_are_distinct, originals_of,
}
import ./policy { Policy, preference_is_fair }
import ./readings { Reading }
import ./rivals
import ./summaries { is_summary }

// Readings that are too fast go last, and then duplicates, so they hide none that competes.
pub fn best_first(readings: [Reading], policy: Policy) -> List<Upload> {
  claim is_permutation(result.map(upload => upload.reading), readings)
  claim every upload in result { readings.has(upload.reading) }
  claim every reading in readings {
    is_summary(readings, reading, policy) or any upload in result {
      not upload.is_duplicate and is_included(reading, upload.reading, policy)
    }
  }

  claim duplicates_are_right(result, readings, policy) and originals_are_distinct(result, policy)
  claim is_best_first(result, policy)
  claim every index, upload in result {
    every earlier in 0..=index {
      if upload.competes(policy) {
        result[earlier].competes(policy)
          and policy.may_displace(
            result[earlier].reading,
            upload.reading,
            originals_of(result, policy),
          )
      }
    }
  } by {
    preference_is_fair(
      policy,
      result[earlier].reading,
      upload.reading,
      originals_of(result, policy),
    )
  }

  var uploads = duplicates.mark(readings, policy)
  originals = uploads
    .filter(upload => not upload.is_duplicate and not policy.rejects(upload.reading))
    .map(upload => upload.reading)
  prove originals == originals_of(uploads, policy)
  outcounted = rivals.find_outcounted(originals)
  spec marked = uploads
  uploads.sort_by(upload => (upload.is_duplicate, policy.preference(upload.reading, outcounted)))
  prove every upload in uploads {
    not upload.competes(policy)
      or outcounted.has(upload.reading)
        == rivals.is_outcounted(originals_of(uploads, policy), upload.reading)
  } by {
    rivals.order_is_ignored(
      originals_of(uploads, policy),
      originals_of(marked, policy),
      upload.reading,
    )
  }

  uploads
}

pub spec fn is_best_first(uploads: [Upload], policy: Policy) -> Bool {
  every later in 0..uploads.size {
    every earlier in 0..later {
      uploads[later].is_duplicate
        or (not uploads[earlier].is_duplicate
          and policy.prefers(
            uploads[earlier].reading,
            uploads[later].reading,
            originals_of(uploads, policy),
          ))
    }
  }
}
