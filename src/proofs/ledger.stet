// Lemmas for the claims in ledger.stet.
part of ledger

proof fn only_walk_is_whole(accounts: [Account], index: Int, policy: Policy) {
  require is_only_walk(accounts, index, policy)
  require every account in accounts { account.is_balanced() }
  require top_ones_keep(accounts, policy)
  require every moment: Moment {
    if accounts[index].reading.steps > 0 and accounts[index].reading.span.has(moment) {
      any chosen in accounts { chosen.keeps(moment) and chosen.reading.steps > 0 }
    }
  }

  require gaps.is_limited(
    accounts[index],
    counted_during(accounts, accounts[index].reading.span) - accounts[index].kept(),
  )

  claim accounts[index].kept() == accounts[index].reading.steps

  walk = accounts[index]
  span = walk.reading.span
  prove every part in walk.parts { walk.reading.steps == 0 or walk.keeps(part.span.start) }
  prove every part in walk.parts { walk.reading.steps == 0 or part.fate.is_kept }
  prove gaps.gap_shares(walk.parts) == walk.reading.steps
  prove every at, other in accounts {
    gaps.kept_until(other, span.end) - gaps.kept_until(other, span.start)
      == if at == index { walk.kept() } else { 0 }
  } by {
    prove every part in other.parts {
      other.reading.span.covers(part.span) and part.steps <= other.reading.steps
    }

    prove every part in other.parts {
      not (policy.is_too_fast(other.reading) and other.keeps(part.span.start))
    }

    prove every part in other.parts {
      if policy.is_too_fast(other.reading) { part.kept() == 0 }
    }

    prove if policy.is_too_fast(other.reading) {
      gaps.kept_until(other, span.end) == 0 and gaps.kept_until(other, span.start) == 0
    }
  }
}

proof fn only_earlier_ones_count(accounts: [Account], index: Int, policy: Policy) {
  require 0 <= index < accounts.size, top_ones_keep(accounts, policy)
  require every account in accounts { account.is_balanced() }

  spec span = accounts[index].reading.span
  claim counted_during(accounts, span) - accounts[index].kept()
    == counted_during(accounts[..index], span)

  prove every later in index + 1..accounts.size {
    gaps.kept_until(accounts[later], span.end) == gaps.kept_until(accounts[later], span.start)
  } by {
    prove every part in accounts[later].parts {
      moment = max(part.span.start, span.start)
      not (accounts[later].keeps(moment) and spans_of(accounts)[index].has(moment))
    }

    gaps.keeps_nothing_during(accounts[later], span)
  }

  prove gaps.kept_until(accounts[index], span.start) == 0
  prove gaps.kept_until(accounts[index], span.end) == accounts[index].kept()
}

proof fn whole_part_keeps_all(accounts: [Account], index: Int, policy: Policy) {
  require 0 <= index < accounts.size, top_ones_keep(accounts, policy)
  require every account in accounts { account.is_balanced() and account.is_labeled() }
  require gaps.is_limited(
    accounts[index],
    counted_during(accounts[..index], accounts[index].reading.span),
  )

  claim every part in accounts[index].parts {
    if part.fate == :whole { part.kept() == accounts[index].reading.steps }
  }

  walk = accounts[index]
  span = walk.reading.span
  if walk.parts.find_where(part => part.fate == :whole) is some(at) {
    prove walk.parts[at].span == span
    prove at == 0 and walk.parts.size == 1 by {
      prove span.covers(walk.parts[0].span) and span.covers(walk.parts[walk.parts.size - 1].span)
    }

    prove every earlier in 0..index {
      gaps.kept_until(accounts[earlier], span.end) == gaps.kept_until(accounts[earlier], span.start)
    } by {
      moment = max(accounts[earlier].reading.span.start, span.start)
      prove not (walk.keeps(moment) and spans_of(accounts)[earlier].has(moment))
    }
  }
}

proof fn only_walk_is_no_summary(
  accounts: [Account],
  readings: [Reading],
  index: Int,
  policy: Policy,
) {
  require is_only_walk(accounts, index, policy)
  require is_permutation(accounts.map(account => account.reading), readings)

  claim accounts[index].reading.steps == 0
    or not is_summary(readings, accounts[index].reading, policy)

  summaries.summary_has_a_part(readings, accounts[index].reading, policy)
}

proof fn strays_keep_out(accounts: [Account], policy: Policy) {
  require top_ones_keep(accounts, policy), is_best_first(marks_of(accounts), policy)

  claim every walk in accounts {
    every stray in accounts {
      every moment: Moment {
        if walk.competes(policy) and walk.reading.span.has(moment) and stray.keeps(moment) {
          not is_stray(stray.reading, walk.reading)
        }
      }
    }
  }

  competitors = competitors_of(marks_of(accounts), policy)
  prove every later, walk in accounts {
    every earlier in 0..later {
      if walk.competes(policy) { not is_stray(accounts[earlier].reading, walk.reading) }
    }
  } by {
    if walk.competes(policy) and is_stray(accounts[earlier].reading, walk.reading) {
      strays_lose(policy, accounts[earlier].reading, walk.reading, competitors)
    }
  }
}

proof fn one_more_is_limited(accounts: [Account], next: Account) {
  require are_limited(accounts), gaps.is_limited(next, counted_during(accounts, next.reading.span))

  claim are_limited(accounts + [next])
}
