// Cuts a reading wherever its date changes, or it starts or stops being counted.
import ./accounts { Account, Fate, Part, are_runs }
import ./duplicates { Marked }
import ./itinerary { Itinerary }
import ./overlay { Overlay, Run, is_on_top }
import ./policy { Policy }
import ./readings { Span }

// `index` is the reading's place in `stack`.
pub fn cut(
  marked: Marked,
  index: Size,
  stack: Overlay,
  policy: Policy,
  itinerary: Itinerary,
) -> Account {
  require index < stack.spans.size, stack.spans[index] == marked.reading.span

  claim result.reading == marked.reading and result.is_balanced() and result.follows(itinerary)
  claim result.is_cut_exactly()
  claim every part in result.parts { part.dropped == 0 }
  claim result.parts.size > 0 and every part in result.parts {
    part.is_labeled(marked.reading) and (part.fate == :duplicate) == marked.is_duplicate
  }

  claim every part in result.parts {
    (part.fate == :too_fast) == (not marked.is_duplicate and policy.is_too_fast(marked.reading))
  }

  claim every moment: Moment {
    result.keeps(moment) == (marked.competes(policy) and is_on_top(stack.spans, index, moment))
  }

  reading = marked.reading
  is_too_fast = policy.rejects(reading)
  var parts = List<Part>(), start = reading.span.start
  while start < reading.span.end {
    // The shares so far add up to the running count, which ends at the reading's steps.
    invariant parts.sum(part => part.steps) == reading.steps_before(start)

    invariant every moment: Moment {
      Account { reading, parts }.keeps(moment)
        == (moment < start and marked.competes(policy) and is_on_top(stack.spans, index, moment))
    }

    invariant Account { reading, parts }.is_cut_fairly()
    invariant are_runs(parts, reading, start)
    invariant if parts.size > 0 and start < reading.span.end {
      parts[parts.size - 1].day != itinerary.day_at(start)
        or parts[parts.size - 1].fate.is_kept
          != (marked.competes(policy) and is_on_top(stack.spans, index, start))
    }

    today = itinerary.day_from(start)
    rest_of_day = Span { start, end: min(today.until, reading.span.end) }

    // A summary, or a reading that's too fast, isn't counted even where nothing hides it.
    run = if marked.is_duplicate or is_too_fast {
      Run { is_on_top: false, until: rest_of_day.end }
    } else {
      stack.first_run(index, rest_of_day)
    }

    span = Span { start, end: run.until }
    fate = fate_of(run.is_on_top, span == reading.span, marked.is_duplicate, is_too_fast)
    parts.push(Part { span, day: today.day, steps: reading.share(span), fate })
    start = span.end
  }

  Account { reading, parts }
}

table fate_of(is_chosen: Bool, is_whole: Bool, is_duplicate: Bool, is_too_fast: Bool) -> Fate {
  true  | true  | _     | _     => :whole
  true  | false | _     | _     => :prorated
  false | _     | false | false => :overlap
  false | _     | false | true  => :too_fast
  false | _     | true  | _     => :duplicate
}
