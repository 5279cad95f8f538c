// Turns what each authority is owed on each line of an invoice into whole cents.

part proofs/shares

import ./exact { Cents, Exact, Rounding, TooLarge, fits, sum, to_cents, values }
import ./fraction {
  Fraction, equals_round_alike, rounds_between, total, total_is_bounded, up_is_furthest,
}
import ./invoice { Line }
import ./law { bulk, is_close, is_rounded_for }
import ./tables { Authority }

// `owed` and the result have a column for each authority, with an amount for each line.
pub fn round_taxes(
  lines: [Line],
  authorities: [Authority],
  owed: [List<Exact>],
) -> List<List<Cents>> fails TooLarge {
  require owed.size == authorities.size
  proved require every column in owed { column.size == lines.size }
  claim if succeeds {
    result.size == owed.size
      and every a in 0..owed.size { is_rounded_for(authorities[a], result[a], values(owed[a])) }
  }

  claim if fails {
    any column in owed { not fits(bulk(values(column))) }
  }

  // An authority that rounds by invoice begins with the whole cents of each line.
  var columns = List.filled_by(authorities.size, a => {
    rounding = if authorities[a].rounds_by is :line { authorities[a].rounding } else { :down }
    round_each(owed[a], rounding)
  })

  var line_taxes = List.filled_by(lines.size, at => columns.sum(column => i128(column[at])))
  for a, authority in authorities {
    invariant columns.size == owed.size
      and every b in 0..owed.size { is_close(columns[b], values(owed[b])) }
    invariant every b in 0..owed.size {
      if b < a or authorities[b].rounds_by is :line {
        is_rounded_for(authorities[b], columns[b], values(owed[b]))
      }
    }

    invariant line_taxes.size == lines.size
      and every at, tax in line_taxes { tax == columns.sum(column => column.get(at) else 0) }

    if authority.rounds_by is :line { continue }
    is_full = List.filled_by(lines.size, at => is_all_tax(lines[at], line_taxes[at]))
    spec earlier = columns
    before = columns[a]
    top_up(edit columns[a], owed[a], authority.rounding, is_full)

    // `else never` has to be proved, where a plain + would be let off as a counter's.
    line_taxes = List.filled_by(lines.size, at => {
      proof line_tax_is_bounded(earlier, at)
      line_taxes[at].checked_add(i128(columns[a][at]) - before[at]) else never
    })
  }

  columns
}

fn round_each(owed: [Exact], rounding: Rounding) -> List<Cents> fails TooLarge {
  claim if succeeds {
    is_close(result, values(owed))
      and every at in 0..owed.size { result[at] == values(owed)[at].rounded(rounding) }
  }

  claim if fails { not fits(bulk(values(owed))) }

  prove every at in 0..owed.size {
    owed[at].value().rounded(rounding).abs() <= bulk(values(owed))
  }

  owed.map(amount => amount.rounded(rounding))
}

fn round_total(owed: [Exact], rounding: Rounding) -> Cents fails TooLarge {
  claim if succeeds { result == total(values(owed)).rounded(rounding) }
  claim if fails { not fits(bulk(values(owed))) }

  exact = sum(owed)
  proof equals_round_alike(exact.value(), total(values(owed)), rounding)
  proof bulk_is_largest(values(owed), rounding)
  exact.rounded(rounding)
}

// Whether another cent of tax would take the taxes past a price that has to include them.
fn is_all_tax(line: Line, tax: i128) -> Bool {
  price = line.price()
  line.price_is is :gross and if price < 0 { tax <= price } else { tax >= price }
}

// Brings shares that were rounded toward zero up to the rounded sum of `owed`.
// The cents go to the shares that lost the most, or to the earlier of two that lost the same. Full
// lines come last, or every authority could take its cent from the same one-cent line.
fn top_up(edit shares: List<Cents>, owed: [Exact], rounding: Rounding, is_full: [Bool])
    fails TooLarge {
  proved require is_close(shares, values(owed)) and is_full.size == owed.size
  claim if succeeds {
    shares.sum() == total(values(owed)).rounded(rounding) and is_close(shares, values(owed))
  }

  claim if fails { not fits(bulk(values(owed))) }

  due = round_total(owed, rounding)
  proof enough_have_lost(shares, values(owed), rounding, 1)
  proof enough_have_lost(shares, values(owed), rounding, -1)
  left = Int(due - shares.sum(share => i128(share)))

  // If the cents that are left are negative, they go to returns.
  cent = left.sign()
  losses = List.filled_by(owed.size, at => owed[at].minus(shares[at]).times(cent))
  prove every at in 0..owed.size {
    (losses[at].numerator.value() > 0) == has_lost(shares, values(owed), at, cent)
  }

  var queue = List.filled_by(owed.size, at => at)
  prove queue == range_list(0, owed.size)
  queue.retain(at => losses[at].numerator.sign() > 0)

  // Each loss is under a cent, so there are enough of them.
  proof losers_are_queued(shares, values(owed), cent, losses, queue)
  prove every at in queue { 0 <= at < owed.size }
  queue.sort_with((a, b) => if is_full[a] == is_full[b] {
    losses[a].is_above(losses[b])
  } else {
    is_full[b]
  })

  prove every j in 0..queue.size {
    every i in 0..j { queue[i] != queue[j] }
  }

  prove every at in queue {
    0 <= at < owed.size and owed[at].value().is_within_a_cent_of(shares[at] + cent)
  }

  for given, at in queue[..left.abs()] {
    invariant shares.sum() == (old shares).sum() + given * cent and is_close(shares, values(owed))
    invariant every later in given..queue.size {
      shares[queue[later]] == (old shares)[queue[later]]
    }

    proof share_fits(values(owed), at, shares[at] + cent)
    shares[at] = to_cents(i128(shares[at]) + cent)
  }
}
