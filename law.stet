// Says what a right assessment is, for claims. None of this is built, and it calls none of the
// code.

import ./exact { Cents }
import ./fraction { Fraction, total }
import ./tables { Authority }

// `owed` is what an authority is owed on each line, and `shares` is what it's given.
pub spec fn is_rounded_for(authority: Authority, shares: [Cents], owed: [Fraction]) -> Bool {
  is_close(shares, owed) and match authority.rounds_by {
    :line => every at in 0..owed.size { shares[at] == owed[at].rounded(authority.rounding) }
    :invoice => shares.sum() == total(owed).rounded(authority.rounding)
  }
}

// Each share is less than a cent away from what's owed.
pub spec fn is_close(shares: [Cents], owed: [Fraction]) -> Bool {
  shares.size == owed.size and every at in 0..owed.size { owed[at].is_within_a_cent_of(shares[at]) }
}

// What some amounts come to if they're all rounded up, and returns are counted as sales.
pub spec fn bulk(amounts: [Fraction]) -> Int { amounts.sum(amount => amount.rounded(:up).abs()) }
