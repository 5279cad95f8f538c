part of shares

// Neither a share nor a rounded total can be larger than the bulk of what's owed.
proof fn bulk_is_largest(owed: [Fraction], rounding: Rounding) {
  claim every amount in owed { amount.rounded(:up).abs() <= bulk(owed) }
  claim total(owed).rounded(rounding).abs() <= bulk(owed)

  bounds = owed.map(amount => amount.rounded(:up).abs())

  total_is_bounded(owed, bounds, 1)
  total_is_bounded(owed, bounds, -1)
}

proof fn line_tax_is_bounded(columns: [List<Cents>], at: Int) {
  decreases columns.size
  claim columns.sum(column => column.get(at) else 0).abs() <= columns.size * (1 << 63)

  if columns.size > 0 { line_tax_is_bounded(columns[..columns.size - 1], at) }
}

proof fn share_fits(owed: [Fraction], at: Int, share: Int) {
  require 0 <= at < owed.size, owed[at].is_within_a_cent_of(share)
  claim share.abs() <= bulk(owed)
}

// Whether a share falls short of what's owed, in the direction of `cent`.
spec fn has_lost(shares: [Cents], owed: [Fraction], at: Int, cent: Int) -> Bool {
  0 <= at < shares.size
    and at < owed.size
    and (owed[at].top - shares[at] * owed[at].bottom) * cent > 0
}

spec fn losers(shares: [Cents], owed: [Fraction], cent: Int) -> Int {
  range_list(0, owed.size).count(at => has_lost(shares, owed, at, cent))
}

// A cent for each share that fell short would reach the rounded total.
proof fn enough_have_lost(shares: [Cents], owed: [Fraction], rounding: Rounding, cent: Int) {
  require is_close(shares, owed), cent == 1 or cent == -1
  claim (total(owed).rounded(rounding) - shares.sum()) * cent
    <= losers(shares, owed, cent)
    <= owed.size

  bounds = range_list(0, owed.size).map(at => {
    (shares.get(at) else 0) * cent + if has_lost(shares, owed, at, cent) { 1 } else { 0 }
  })

  total_is_bounded(owed, bounds, cent)
  prove range_list(0, owed.size).sum(at => shares.get(at) else 0) == shares.sum()
  rounds_between(total(owed), -bounds.sum(), bounds.sum(), rounding)
}

proof fn losers_are_queued(
  shares: [Cents],
  owed: [Fraction],
  cent: Int,
  losses: [Exact],
  queue: [Int],
) {
  require every at in 0..owed.size { is_loss(losses, at) == has_lost(shares, owed, at, cent) }
  require queue == range_list(0, owed.size).filter(at => is_loss(losses, at))
  claim queue.size == losers(shares, owed, cent)

  count_same(
    range_list(0, owed.size),
    at => is_loss(losses, at),
    at => has_lost(shares, owed, at, cent),
  )
}

spec fn is_loss(losses: [Exact], at: Int) -> Bool {
  losses.get(at) is some(loss) and loss.numerator.value() > 0
}
