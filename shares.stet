// Turns what each authority is owed on each line of an invoice into whole cents.

import ./exact { Cents, Exact, TooLarge, sum, to_cents }
import ./invoice { Line }
import ./tables { Authority }

// `owed` and the result have a column for each authority, with an amount for each line.
pub fn round_taxes(
  lines: [Line],
  authorities: [Authority],
  owed: [List<Exact>],
) -> List<List<Cents>> fails TooLarge {
  require owed.size == authorities.size
  claim if succeeds {
    result.size == owed.size and every a in 0..owed.size { is_close(result[a], owed[a]) }
  }

  // An authority that rounds by invoice begins with the whole cents of each line.
  var columns = List.filled_by(authorities.size, a => {
    rounding = if authorities[a].rounds_by is :line { authorities[a].rounding } else { :down }
    owed[a].map(amount => amount.rounded(rounding))
  })

  for a, authority in authorities {
    invariant columns.size == owed.size
      and every b in 0..owed.size { is_close(columns[b], owed[b]) }

    if authority.rounds_by is :line { continue }
    is_full = List.filled_by(
      lines.size,
      at => is_all_tax(lines[at], columns.sum(column => i128(column[at]))),
    )
    top_up(edit columns[a], owed[a], sum(owed[a]).rounded(authority.rounding), is_full)
  }

  columns
}

// Each share is less than a cent away from what's owed.
spec fn is_close(shares: [Cents], owed: [Exact]) -> Bool {
  shares.size == owed.size
    and every at in 0..owed.size { owed[at].value().is_within_a_cent_of(shares[at]) }
}

// Whether another cent of tax would take the taxes past a price that has to include them.
fn is_all_tax(line: Line, tax: i128) -> Bool {
  price = i128(line.unit_price) * line.quantity
  line.price_is is :gross and if price < 0 { tax <= price } else { tax >= price }
}

// Brings shares that were rounded toward zero up to `total`, which is the rounded sum of `owed`.
// The cents go to the shares that lost the most, or to the earlier of two that lost the same. Full
// lines come last, or every authority could take its cent from the same one-cent line.
fn top_up(edit shares: List<Cents>, owed: [Exact], total: Cents, is_full: [Bool]) fails TooLarge {
  proved require is_close(shares, owed)
  claim if succeeds { shares.sum() == total and is_close(shares, owed) }

  left = Int(total - shares.sum(share => i128(share)))

  // If the cents that are left are negative, they go to returns.
  cent = left.sign()
  losses = List.filled_by(owed.size, at => owed[at].minus(shares[at]).times(cent))
  var queue = List.filled_by(owed.size, at => at)
  queue.retain(at => losses[at].numerator.sign() > 0)
  queue.sort_with((a, b) => if is_full[a] == is_full[b] {
    losses[a].is_above(losses[b])
  } else {
    is_full[b]
  })

  // Each loss is under a cent, so there are enough of them.
  prove every j in 0..queue.size {
    every i in 0..j { queue[i] != queue[j] }
  }

  prove every at in queue {
    0 <= at < owed.size and owed[at].value().is_within_a_cent_of(shares[at] + cent)
  }

  for given, at in queue[..left.abs()] {
    invariant shares.sum() == (old shares).sum() + given * cent and is_close(shares, owed)
    invariant every later in given..queue.size {
      shares[queue[later]] == (old shares)[queue[later]]
    }

    shares[at] = to_cents(i128(shares[at]) + cent)
  }
}
