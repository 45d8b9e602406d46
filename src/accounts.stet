// The record of what became of one reading's steps, and the terms that claims use for it.
import time { DayNumber }
import ./itinerary { Itinerary }
import ./policy { Policy }
import ./readings { Reading, Span, Steps }

// A reading that's kept in one piece is `whole`, and what's kept of one that was cut is `prorated`.
pub table Fate | is_kept: Bool {
  whole        | true
  prorated     | true
  overlap      | false
  duplicate    | false
  too_fast     | false
}

pub data Part {
  span: Span,
  day: DayNumber,
  steps: Steps,  // This is its share of the reading, by time.
  fate: Fate,
  dropped: Steps = 0,  // A part that fills a gap may have to discard some of its share as overlap.
} where dropped <= steps and (fate.is_kept or dropped == 0)

pub fn Part.kept(self) -> Steps {
  if @fate.is_kept { @steps - @dropped } else { 0 }
}

// A reading, cut wherever its day or its fate changes. The parts that it keeps are its gaps.
pub data Account { reading: Reading, parts: List<Part> }

pub spec fn Account.kept(self) -> Int { @parts.sum(part => part.kept()) }

pub spec fn Account.keeps(self, moment: Moment) -> Bool {
  any part in @parts { part.fate.is_kept and part.span.has(moment) }
}

pub spec fn Account.is_duplicate(self) -> Bool {
  any part in @parts { part.fate == :duplicate }
}

pub spec fn Account.competes(self, policy: Policy) -> Bool {
  not @is_duplicate() and not policy.is_too_fast(@reading)
}

pub spec fn Account.is_balanced(self) -> Bool {
  @parts.sum(part => part.steps) == @reading.steps and @is_cut_fairly()
}

// The parts share no moment, and each is within a step of its exact share of the reading.
pub spec fn Account.is_cut_fairly(self) -> Bool {
  every index, part in @parts {
    @reading.is_fair_share(part.span, part.steps)
      and every earlier in 0..index { @parts[earlier].span.end <= part.span.start }
  }
}

pub spec fn Account.is_cut_exactly(self) -> Bool { are_runs(@parts, @reading, @reading.span.end) }

// The parts run from the reading's start to `end`. Each has its share by the running count, and
// differs from the one before in its date or in being kept.
pub spec fn are_runs(parts: [Part], reading: Reading, end: Moment) -> Bool {
  end == start_of(parts, reading, parts.size) and every index, part in parts {
    part.span.start == start_of(parts, reading, index)
      and part.steps == reading.steps_within(part.span)
      and (index == 0
        or part.day != parts[index - 1].day
        or part.fate.is_kept != parts[index - 1].fate.is_kept)
  }
}

pub spec fn start_of(parts: [Part], reading: Reading, index: Int) -> Moment {
  if 0 < index <= parts.size { parts[index - 1].span.end } else { reading.span.start }
}

// Each moment is put on the date that the walker's clock showed.
pub spec fn Account.follows(self, itinerary: Itinerary) -> Bool {
  every part in @parts {
    every moment: Moment {
      if part.span.has(moment) { part.day == itinerary.day_at(moment) }
    }
  }
}

// No step of a duplicate is kept, or is shown as overlap.
pub spec fn Account.is_labeled(self) -> Bool {
  every part in @parts {
    part.is_labeled(@reading) and (part.fate == :duplicate) == @is_duplicate()
  }
}

// Kept steps are prorated exactly if their reading was cut.
pub spec fn Part.is_labeled(self, reading: Reading) -> Bool {
  match @fate {
    :whole => @span == reading.span
    :prorated => @span != reading.span
    :overlap | :duplicate | :too_fast => true
  }
}

// A reading is too fast as a whole, or not at all.
pub spec fn Account.is_judged(self, policy: Policy) -> Bool {
  every part in @parts {
    (part.fate == :too_fast) == (policy.is_too_fast(@reading) and not @is_duplicate())
  }
}

pub proof fn some_part_has(account: Account, count: Int, moment: Moment) {
  require account.is_cut_exactly(), 0 <= count <= account.parts.size

  claim if account.reading.span.start <= moment < start_of(account.parts, account.reading, count) {
    any index in 0..count { account.parts[index].span.has(moment) }
  }

  if count > 0 { some_part_has(account, count - 1, moment) }
}
