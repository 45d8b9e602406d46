// Keeps just what will be printed of a walker's accounts. One account can have a part for each of
// 20,000 days, so they can't all be held.
import ./accounts { Account, Part }
import ./period { Period }
import ./readings { Reading }
import ./tally { Tally }

// What will be printed: the totals for these dates, or with `lists_parts`, each part on them.
pub data View { period: Period = Period {}, lists_parts: Bool = false }

pub data Entry { part: Part, reading: Reading }

pub type Books {
  pub readonly view: View,
  pub readonly accounts: ProofOnly<List<Account>>,
  pub readonly tally: Tally,
  pub readonly entries: List<Entry> = [],
}
  // A part is left out exactly if its date is. The rest are unchanged, and in order.
  claim @tally.parts == @accounts.flat_map(account => parts_in(@view.period, account.parts))
  claim @entries == @accounts.flat_map(account => entries_in(@view, account.reading, account.parts))

pub fn Books.new(view: View) -> Books {
  claim result.view == view and result.accounts == []

  Books { view, accounts: proof_only([]), tally: Tally() }
}

// The dates are applied here and nowhere else. They apply to finished accounts and not to readings,
// since a reading outside the period can still change what's counted inside it.
pub fn Books.add(edit self, account: Account) {
  claim @view == old @view and @accounts == old @accounts + [account]

  (first_day, last_day) = @view.period.bounds()
  for index, part in account.parts {
    invariant @tally.parts == old @tally.parts + parts_in(@view.period, account.parts[..index])
    invariant @entries == old @entries + entries_in(@view, account.reading, account.parts[..index])

    if part.day < first_day or part.day > last_day { continue }
    @tally.add(part)
    if @view.lists_parts { @entries.push(Entry { part, reading: account.reading }) }
  }

  @accounts = proof_only(@accounts + [account])
}

pub spec fn parts_in(period: Period, parts: [Part]) -> [Part] {
  parts.filter(part => not period.leaves_out(part.day))
}

spec fn entries_in(view: View, reading: Reading, parts: [Part]) -> [Entry] {
  if not view.lists_parts { return [] }
  parts_in(view.period, parts).map(part => Entry { part, reading })
}
