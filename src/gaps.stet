// Stops a reading from filling its gaps with steps that were already kept from another.
import ./ledger { Account }
import ./readings { Span, Steps, portion, steps_during }
import ./timeline { Timeline }

// The accounts are best first, and each of their readings starts and ends at one of the edges.
pub fn limit(edit accounts: List<Account>, edges: [Moment]) {
  var counted = Timeline(edges)
  for edit account in accounts {
    if account.kept() == 0 { continue }

    reading = account.reading
    keep_at_most(edit account, max(reading.steps - counted.during(reading.span), 0))
    for part in account.parts {
      if part.kept() > 0 { counted.add(part.span, part.kept()) }
    }
  }
}

// The parts share the limit in proportion. It's the running count that is rounded, so they add up.
fn keep_at_most(edit account: Account, limit: Steps) {
  shares = account.kept()
  if shares <= limit { return }

  var before = 0
  for edit part in account.parts {
    share = part.kept()
    part.dropped += share
      - (portion(limit, before + share, shares) - portion(limit, before, shares))
    before += share
  }
}

// All the steps that are kept during a span. A part that lies partly outside it counts by time.
pub spec fn counted_during(accounts: [Account], span: Span) -> Int {
  accounts.sum(account => kept_during(account, span))
}

spec fn kept_during(account: Account, span: Span) -> Int {
  account.parts.sum(part => steps_during(span, part.span, part.kept()))
}
