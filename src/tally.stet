// Adds up parts of readings by their dates, as they come.
import time { DayNumber }
import ./accounts { Account, Fate, Part }

pub data DayTotal {
  day: DayNumber,
  kept: Int = 0,
  prorated: Int = 0,  // These are among the kept steps.
  overlap: Int = 0,
  duplicate: Int = 0,
  too_fast: Int = 0,
}

pub fn DayTotal.recorded(self) -> Int { @kept + @overlap + @duplicate + @too_fast }

// The totals of the parts so far.
pub type Tally { pub readonly parts: ProofOnly<List<Part>>, days: Map<DayNumber, DayTotal> }
  claim every day, total in @days {
    total.day == day and total.is_sum_of(@parts.filter(part => part.day == day))
  }
  claim every day: DayNumber { @days.has(day) == @parts.any(part => part.day == day) }
  claim @days.values().sum(total => total.kept + total.overlap + total.duplicate + total.too_fast)
    == @parts.sum(part => part.steps)

pub fn Tally.new() -> Tally {
  claim result.parts == []

  Tally { parts: proof_only([]), days: Map() }
}

pub fn Tally.add(edit self, part: Part) {
  claim @parts == old @parts + [part]

  prove @days.has(part.day) or @parts.filter(other => other.day == part.day).size == 0
  @parts = proof_only(@parts + [part])
  edit total = @days.get_or_insert(part.day, DayTotal { day: part.day })
  total.kept += part.kept()
  total.overlap += part.dropped
  match part.fate {
    :whole => {}
    :prorated => total.prorated += part.kept()
    :overlap => total.overlap += part.steps
    :duplicate => total.duplicate += part.steps
    :too_fast => total.too_fast += part.steps
  }
}

pub fn Tally.in_order(self) -> List<DayTotal> {
  claim are_in_order(result)
  claim every total in result {
    total.is_sum_of(@parts.filter(part => part.day == total.day))
  }

  claim every day: DayNumber {
    result.any(total => total.day == day) == @parts.any(part => part.day == day)
  }

  claim result.sum(total => total.kept + total.overlap + total.duplicate + total.too_fast)
    == @parts.sum(part => part.steps)

  @days.values().sorted_by(total => total.day)
}

pub spec fn are_in_order(totals: [DayTotal]) -> Bool {
  every later in 0..totals.size {
    every earlier in 0..later { totals[earlier].day < totals[later].day }
  }
}

pub spec fn DayTotal.adds_up(self, accounts: [Account]) -> Bool {
  @kept == steps_on(accounts, @day, :whole) + steps_on(accounts, @day, :prorated)
    and @prorated == steps_on(accounts, @day, :prorated)
    and @overlap == steps_on(accounts, @day, :overlap)
    and @duplicate == steps_on(accounts, @day, :duplicate)
    and @too_fast == steps_on(accounts, @day, :too_fast)
}

pub spec fn steps_on(accounts: [Account], day: Int, fate: Fate) -> Int {
  accounts.sum(account => steps_of(account.parts.filter(part => part.day == day), fate))
}

spec fn DayTotal.is_sum_of(self, parts: [Part]) -> Bool {
  @kept == steps_of(parts, :whole) + steps_of(parts, :prorated)
    and @prorated == steps_of(parts, :prorated)
    and @overlap == steps_of(parts, :overlap)
    and @duplicate == steps_of(parts, :duplicate)
    and @too_fast == steps_of(parts, :too_fast)
}

// The steps that a part drops are overlap, and the rest have the part's own fate.
pub spec fn steps_of(parts: [Part], fate: Fate) -> Int {
  parts.sum(part => {
    (if part.fate == fate { part.steps - part.dropped } else { 0 })
      + (if fate == :overlap { part.dropped } else { 0 })
  })
}
