// Lemmas for the claims in ledger.stet.
part of ledger

proof fn only_walk_is_whole(accounts: [Account], index: Int) {
  require is_only_walk(accounts, index)
  require every account in accounts { account.is_balanced() }
  require every moment: Moment {
    if accounts[index].reading.steps > 0 and accounts[index].reading.span.has(moment) {
      any chosen in accounts { chosen.keeps(moment) and chosen.reading.steps > 0 }
    }
  }

  require gaps.is_limited(
    accounts[index],
    counted_during(accounts, accounts[index].reading.span) - accounts[index].kept(),
  )

  claim accounts[index].kept() == accounts[index].reading.steps

  walk = accounts[index]
  span = walk.reading.span
  prove every part in walk.parts { walk.reading.steps == 0 or walk.keeps(part.span.start) }
  prove every part in walk.parts { walk.reading.steps == 0 or part.fate.is_kept }
  prove gaps.gap_shares(walk.parts) == walk.reading.steps
  prove every at, other in accounts {
    gaps.kept_until(other, span.end) - gaps.kept_until(other, span.start)
      == if at == index { walk.kept() } else { 0 }
  } by {
    prove every part in other.parts {
      other.reading.span.covers(part.span) and part.steps <= other.reading.steps
    }
  }
}

pub proof fn some_part_has(account: Account, count: Int, moment: Moment) {
  require account.is_cut_exactly(), 0 <= count <= account.parts.size

  claim if account.reading.span.start <= moment < start_of(account.parts, account.reading, count) {
    any index in 0..count { account.parts[index].span.has(moment) }
  }

  if count > 0 { some_part_has(account, count - 1, moment) }
}
