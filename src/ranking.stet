// Puts a walker's readings in the order in which they're preferred.
import ./duplicates {
  Marked, competitors_of, duplicates_are_right, is_included, originals_are_distinct,
}
import ./policy { Policy, preference_is_fair }
import ./readings { Reading }
import ./rivals
import ./summaries { is_summary }

// Readings that are too fast go last, and then duplicates, so they hide none that competes.
pub fn best_first(readings: [Reading], policy: Policy) -> List<Marked> {
  claim is_permutation(result.map(marked => marked.reading), readings)
  claim every marked in result { readings.has(marked.reading) }
  claim every reading in readings {
    is_summary(readings, reading, policy) or any marked in result {
      not marked.is_duplicate and is_included(reading, marked.reading, policy)
    }
  }

  claim duplicates_are_right(result, readings, policy) and originals_are_distinct(result, policy)
  claim is_best_first(result, policy)
  claim every index, marked in result {
    every earlier in 0..=index {
      if marked.competes(policy) {
        result[earlier].competes(policy)
          and policy.may_displace(
            result[earlier].reading,
            marked.reading,
            competitors_of(result, policy),
          )
      }
    }
  } by {
    preference_is_fair(
      policy,
      result[earlier].reading,
      marked.reading,
      competitors_of(result, policy),
    )
  }

  var marks = duplicates.mark(readings, policy)
  competitors = marks
    .filter(marked => not marked.is_duplicate and not policy.rejects(marked.reading))
    .map(marked => marked.reading)
  prove competitors == competitors_of(marks, policy)
  outcounted = rivals.find_outcounted(competitors)
  spec unsorted = marks
  marks.sort_by(marked => (marked.is_duplicate, policy.preference(marked.reading, outcounted)))
  prove every marked in marks {
    not marked.competes(policy)
      or outcounted.has(marked.reading)
        == rivals.is_outcounted(competitors_of(marks, policy), marked.reading)
  } by {
    rivals.order_is_ignored(
      competitors_of(marks, policy),
      competitors_of(unsorted, policy),
      marked.reading,
    )
  }

  marks
}

pub spec fn is_best_first(marks: [Marked], policy: Policy) -> Bool {
  every later in 0..marks.size {
    every earlier in 0..later {
      marks[later].is_duplicate
        or (not marks[earlier].is_duplicate
          and policy.prefers(
            marks[earlier].reading,
            marks[later].reading,
            competitors_of(marks, policy),
          ))
    }
  }
}
