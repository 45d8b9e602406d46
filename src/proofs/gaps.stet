// Lemmas for the claims in gaps.stet.
part of gaps

pub proof fn same_cuts_agree(a: Account, b: Account, itinerary: Itinerary) {
  require has_same_cuts(a, b), b.is_balanced(), b.follows(itinerary)

  claim a.is_balanced() and a.follows(itinerary)
  claim a.is_cut_exactly() == b.is_cut_exactly()
  claim a.is_duplicate() == b.is_duplicate() and a.is_labeled() == b.is_labeled()
  claim every moment: Moment { a.keeps(moment) == b.keeps(moment) }
}

pub proof fn keeps_nothing_during(account: Account, span: Span) {
  require stays_out_of(account, span)

  claim kept_until(account, span.end) == kept_until(account, span.start)
}

pub proof fn during_is_a_difference(accounts: [Account], span: Span) {
  claim counted_during(accounts, span)
    == accounts.sum(account => kept_until(account, span.end))
      - accounts.sum(account => kept_until(account, span.start))
}

proof fn full_shares_are_rounded(parts: [Part]) {
  require every part in parts { part.dropped == 0 }

  claim is_rounded(parts, gap_shares(parts))

  prove every count in 0..=parts.size {
    kept_before(parts, count, gap_shares(parts)) == gap_shares(parts[..count])
  }
}

proof fn same_cuts_share_alike(a: [Part], b: [Part], count: Int, total: Int) {
  require a.size == b.size, every index, part in a { is_same_cut(part, b[index]) }

  claim kept_before(a, count, total) == kept_before(b, count, total)

  prove every at in 0..=a.size { gap_shares(a[..at]) == gap_shares(b[..at]) }
}

pub proof fn same_limit_drops_the_same(a: Account, b: Account, others: Int) {
  require has_same_cuts(a, b), is_limited(a, others), is_limited(b, others)

  claim a == b

  prove gap_shares(a.parts) == gap_shares(b.parts)
  prove every index, part in a.parts { part == b.parts[index] } by {
    // A part keeps the difference between the running counts at its two ends.
    same_cuts_share_alike(a.parts, b.parts, index, a.kept())
    same_cuts_share_alike(a.parts, b.parts, index + 1, a.kept())
  }
}
