// Keeps just what will be printed of a walker's accounts. One account can have a part for each of
// 20,000 days, so they can't all be held.
import ./accounts { Account, Part }
import ./period { Period }
import ./readings { Reading }
import ./tally { Tally }

pub data Entry { part: Part, reading: Reading }

// `entries` has the parts that are in the period to explain, if there is one.
pub type Books {
  pub readonly accounts: ProofOnly<List<Account>>,
  pub readonly tally: Tally,
  pub readonly entries: List<Entry> = [],
  explained: Period?,
}
  claim @tally.parts == @accounts.flat_map(account => account.parts)

pub fn Books.new(explained: Period?) -> Books {
  claim result.accounts == []

  Books { accounts: proof_only([]), tally: Tally(), explained }
}

pub fn Books.add(edit self, account: Account) {
  claim @accounts == old @accounts + [account]

  @accounts = proof_only(@accounts + [account])
  @tally.add(account.parts)
  if @explained is some(period) {
    parts = period.select(account.parts, part => part.day)
    @entries.append(parts.map(part => Entry { part, reading: account.reading }))
  }
}
