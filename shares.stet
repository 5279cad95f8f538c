// Turns what one authority is owed on each line of an invoice into whole cents.

import ./exact { Cents, Exact, TooLarge, sum, to_cents }
import ./tables { Authority }

pub fn round_for(authority: Authority, owed: [Exact]) -> List<Cents> fails TooLarge {
  match authority.rounds_by {
    :line => owed.map(amount => amount.rounded(authority.rounding))
    :invoice => share_out(sum(owed).rounded(authority.rounding), owed)
  }
}

// Splits `total`, which is the rounded sum of `owed`, by the largest remainder method. Each share
// is rounded toward zero, and the cents that are left go to those that lost the most, or to the
// earlier of two that lost the same.
fn share_out(total: Cents, owed: [Exact]) -> List<Cents> fails TooLarge {
  var shares = owed.map(amount => amount.rounded(:down))
  left = Int(total - shares.sum(share => i128(share)))

  // If the cents that are left are negative, they go to returns.
  cent = left.sign()
  losses = List.filled_by(owed.size, at => owed[at].minus(shares[at]).times(cent))
  var queue = List.filled_by(owed.size, at => at)
  queue.retain(at => losses[at].numerator.sign() > 0)
  queue.sort_with((a, b) => losses[a].is_above(losses[b]))

  // Each loss is under a cent, so there are enough of them.
  for at in queue[..left.abs()] { shares[at] = to_cents(i128(shares[at]) + cent) }
  shares
}
