// Stops a reading from filling its gaps with steps that were already kept from another.
part proofs/gaps

import ./accounts { Account, Part }
import ./itinerary { Itinerary }
import ./readings { Span, Steps, nearest, portion, steps_until }
import ./timeline { Timeline }

// Limits an account by what better ones have counted, and adds what it keeps to that.
pub fn fill(edit account: Account, edit counted: Timeline) {
  proved require counted.edges.has(account.reading.span.start)
    and counted.edges.has(account.reading.span.end)
  proved require has_no_part_outside(account) and every part in account.parts { part.dropped == 0 }

  spec span = (old account).reading.span
  claim has_same_cuts(account, old account) and counted.edges == (old counted).edges
  claim every edge in counted.edges {
    counted.until(edge) == (old counted).until(edge) + kept_until(account, edge)
  }

  claim is_limited(account, (old counted).until(span.end) - (old counted).until(span.start))

  // Duplicates and other hidden readings are common, and needn't search the timeline.
  if account.parts.all(part => part.kept() == 0) { return }

  reading = account.reading
  keep_at_most(edit account.parts, max(reading.steps - counted.during(reading.span), 0))
  for index, part in account.parts {
    invariant every edge in counted.edges {
      counted.until(edge)
        == (old counted).until(edge)
          + account.parts[..index].sum(done => steps_until(edge, done.span, done.kept()))
    }

    if part.kept() > 0 { counted.add(part.span, part.kept()) }
  }
}

// The gaps share the limit in proportion. It's the running count that is rounded, so they add up.
fn keep_at_most(edit parts: List<Part>, limit: Steps) {
  proved require every part in parts { part.dropped == 0 }

  claim parts.size == (old parts).size
  claim every index, part in parts { is_same_cut(part, (old parts)[index]) }
  claim parts.sum(part => part.kept()) == min(gap_shares(parts), limit)
  claim every part in parts {
    is_in_proportion(part, min(gap_shares(parts), limit), gap_shares(parts))
  }

  claim is_rounded(parts, min(gap_shares(parts), limit))

  shares = parts.sum(part => part.kept())
  prove shares == gap_shares(parts)
  if shares <= limit {
    proof full_shares_are_rounded(parts)
    return
  }

  // The parts so far had `before` steps as their shares, and keep `placed` of them.
  var before = 0, placed = 0
  for index in 0..parts.size {
    invariant parts.size == (old parts).size
    invariant every at in index..parts.size { parts[at] == (old parts)[at] }
    invariant every at in 0..index {
      is_same_cut(parts[at], (old parts)[at]) and is_in_proportion(parts[at], limit, shares)
    }

    invariant before == (old parts)[..index].sum(part => part.kept())
    invariant 0 <= before <= shares
    invariant parts[..index].sum(part => part.kept()) == placed
    invariant placed == portion(limit, before, shares)
    invariant gap_shares(parts) == shares
    invariant every at in 0..index {
      parts[at].kept() == kept_before(old parts, at + 1, limit) - kept_before(old parts, at, limit)
    }

    invariant before == gap_shares((old parts)[..index])
    invariant placed == kept_before(old parts, index, limit)

    share = parts[index].kept()
    before += share
    prove before == gap_shares((old parts)[..index + 1])
    running = portion(limit, before, shares)
    prove running == kept_before(old parts, index + 1, limit)
    parts[index].dropped = share - (running - placed)
    placed = running
  }

  prove every at in 0..=parts.size {
    kept_before(parts, at, limit) == kept_before(old parts, at, limit)
  } by {
    same_cuts_share_alike(parts, old parts, at, limit)
  }
}

// The rule for gaps, where `others` is what's kept from other readings during this one's time.
pub spec fn is_limited(account: Account, others: Int) -> Bool {
  shares = gap_shares(account.parts)
  account.kept() == max(min(shares, account.reading.steps - others), 0)
    and every part in account.parts { is_in_proportion(part, account.kept(), shares) }
    and is_rounded(account.parts, account.kept())
}

// The gaps share the total by a running count.
pub spec fn is_rounded(parts: [Part], total: Int) -> Bool {
  every index, part in parts {
    part.kept() == kept_before(parts, index + 1, total) - kept_before(parts, index, total)
  }
}

// What the first `count` parts keep of the total, to the nearest step.
spec fn kept_before(parts: [Part], count: Int, total: Int) -> Int {
  if not (0 <= count <= parts.size) { return 0 }
  nearest(total, gap_shares(parts[..count]), gap_shares(parts))
}

pub spec fn gap_shares(parts: [Part]) -> Int {
  parts.sum(part => if part.fate.is_kept { part.steps } else { 0 })
}

// What a gap keeps is less than one step away from its exact fraction of the total.
spec fn is_in_proportion(part: Part, total: Int, shares: Int) -> Bool {
  if part.fate.is_kept and shares > 0 {
    (part.kept() - 1) * shares < total * part.steps < (part.kept() + 1) * shares
  }
}

// All the steps that are kept during a span. A part that lies partly outside it counts by time.
pub spec fn counted_during(accounts: [Account], span: Span) -> Int {
  accounts.sum(account => kept_until(account, span.end) - kept_until(account, span.start))
}

pub spec fn kept_until(account: Account, moment: Moment) -> Int {
  account.parts.sum(part => steps_until(moment, part.span, part.kept()))
}

spec fn has_no_part_outside(account: Account) -> Bool {
  every part in account.parts { account.reading.span.covers(part.span) }
}

pub spec fn stays_out_of(account: Account, span: Span) -> Bool {
  every part in account.parts {
    if part.fate.is_kept { part.span.end <= span.start or span.end <= part.span.start }
  }
}

spec fn is_same_cut(a: Part, b: Part) -> Bool {
  a.span == b.span and a.day == b.day and a.steps == b.steps and a.fate == b.fate
}

// The two differ only in the steps that they drop.
pub spec fn has_same_cuts(a: Account, b: Account) -> Bool {
  a.reading == b.reading
    and a.parts.size == b.parts.size
    and every index, part in a.parts { is_same_cut(part, b.parts[index]) }
}
