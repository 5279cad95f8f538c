part of shares

// Neither a share nor a rounded total can be larger than the bulk of what's owed.
proof fn bulk_is_largest(owed: [Fraction], rounding: Rounding) {
  claim every amount in owed { amount.rounded(:up).abs() <= bulk(owed) }
  claim total(owed).rounded(rounding).abs() <= bulk(owed)

  bounds = owed.map(amount => amount.rounded(:up).abs())
  prove bounds.sum() == bulk(owed)
  prove every at in 0..owed.size { owed[at].top.abs() <= bounds[at] * owed[at].bottom } by {
    up_is_furthest(owed[at], 0)
  }

  total_is_bounded(owed, bounds, 1)
  total_is_bounded(owed, bounds, -1)
  rounds_between(total(owed), -bulk(owed), bulk(owed), rounding)
}

proof fn share_fits(owed: [Fraction], at: Int, share: Int) {
  require 0 <= at < owed.size, owed[at].is_within_a_cent_of(share)
  claim share.abs() <= bulk(owed)

  bulk_is_largest(owed, :up)
  up_is_furthest(owed[at], share)
}
