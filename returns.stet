// Credits a sale, whole or in part, from what it was charged. Nothing here needs the tables.

part proofs/returns

import ./exact { Cents, TooLarge }
import ./fraction { Fraction, nearest_is_rounded }
import ./invoice { Amounts, Assessment, BadAssessment, BadReturn, Invoice, Line, Return }
import ./law {
  are_allowed, count_on, has_fair_discount, has_form_of, is_assessment_fault, is_balanced,
  is_line_difference, is_note, is_plausible, is_plausible_on, is_return_fault, is_standing,
  is_within, line_price, price_refunded, prorated,
}
import ./sums { add_up, balance, has_totals_that_fit }

// Returns the full credit note for a sale. It needs no tables, so it's exact even if they've been
// corrected since. A wrong record that still adds up is reversed as given.
export fn credit_note(sale: Assessment) -> Assessment fails BadAssessment {
  claim never panics

  // It reverses every amount exactly.
  claim if succeeds {
    result.authorities == sale.authorities and result.lines.size == sale.lines.size
  }

  claim if succeeds {
    every at in 0..sale.lines.size { cancels(result.lines[at], sale.lines[at]) }
  }

  claim if succeeds { cancels(result.total, sale.total) }

  // The note adds up. So does every call's result, so nothing that the library returned is refused.
  claim if succeeds { is_balanced(result) }
  claim succeeds == is_balanced(sale)
  claim if fails problem { is_assessment_fault(problem, sale) }

  check_sums(sale)
  Assessment {
    authorities: sale.authorities,
    lines: sale.lines.map(line => negated(line)),
    total: negated(sale.total),
  }
}

// Returns the credit note for what comes back `now`, after the `earlier` returns of the same sale.
export fn partial_credit_note(
  invoice: Invoice,
  sale: Assessment,
  earlier: [Return],
  now: [Return],
) -> Assessment fails BadReturn {
  claim if succeeds {
    is_plausible(sale, invoice.lines) and are_allowed(earlier + now, invoice.lines)
  }

  claim if succeeds { is_note(result, invoice, sale, earlier, now) }
  claim if fails problem {
    match problem {
      :wrong_assessment => not is_plausible(sale, invoice.lines)
      // An Assessment can hold any amount that fits.
      :too_large => every note: Assessment { not is_note(note, invoice, sale, earlier, now) }
      else => is_return_fault(problem, earlier, invoice.lines)
        or is_return_fault(problem, earlier + now, invoice.lines)
    }
  }

  if not could_be_for(sale, invoice.lines) { fail :wrong_assessment }
  before = count_by_line(invoice.lines, earlier)
  after = count_by_line(invoice.lines, earlier + now)
  difference(invoice.lines, sale, before, after) catch TooLarge {} { fail :too_large }
}

// Returns the sale plus the credit notes for its returns so far. The full credit note for that
// cancels the rest of the sale.
export fn still_standing(invoice: Invoice, sale: Assessment, so_far: [Return]) -> Assessment
    fails BadReturn {
  claim if succeeds {
    is_plausible(sale, invoice.lines) and are_allowed(so_far, invoice.lines)
  }

  claim if succeeds { is_standing(result, invoice, sale, so_far) }
  claim if fails problem {
    match problem {
      :wrong_assessment => not is_plausible(sale, invoice.lines)
      :too_large => every left: Assessment { not is_standing(left, invoice, sale, so_far) }
      else => is_return_fault(problem, so_far, invoice.lines)
    }
  }

  if not could_be_for(sale, invoice.lines) { fail :wrong_assessment }
  returned = count_by_line(invoice.lines, so_far)
  sold = invoice.lines.map(line => line.quantity)
  proof what_stands_is_a_difference(invoice, sale, so_far, sold, returned)
  difference(invoice.lines, sale, sold, returned) catch TooLarge {} { fail :too_large }
}

spec fn cancels(credit: Amounts, sale: Amounts) -> Bool {
  credit.net + sale.net == 0
    and credit.gross + sale.gross == 0
    and credit.taxes.size == sale.taxes.size
    and every a in 0..sale.taxes.size { credit.taxes[a] + sale.taxes[a] == 0 }
}

fn negated(amounts: Amounts) -> Amounts {
  Amounts { net: -amounts.net, taxes: amounts.taxes.map(tax => -tax), gross: -amounts.gross }
}

// The caller kept the assessment, so it may have been damaged.
fn check_sums(sale: Assessment) fails BadAssessment {
  claim succeeds == is_balanced(sale)
  claim if fails problem { is_assessment_fault(problem, sale) }

  for at, line in sale.lines {
    gross = line.net + line.taxes.sum(tax => i128(tax))
    if line.taxes.size != sale.authorities.size or line.gross != gross { fail :bad_line(at) }
  }

  total = add_up(sale.lines, sale.authorities.size) catch TooLarge {} { fail :bad_total }
  if total != sale.total { fail :bad_total }
}

// It may also have been mixed up with another sale's.
fn could_be_for(sale: Assessment, lines: [Line]) -> Bool {
  claim result == is_plausible(sale, lines)

  if sale.lines.size != lines.size { return false }
  check_sums(sale) catch _ { return false }
  for at, line in lines {
    if not could_be_on(sale.lines[at], line) { return false }
  }

  true
}

fn could_be_on(amounts: Amounts, line: Line) -> Bool {
  claim result == is_plausible_on(amounts, line)

  price = if line.price_is is :gross { amounts.gross } else { amounts.net }
  not line.has_bad_discount()
    and price == line.price()
    and amounts.taxes.all(tax => tax == 0 or tax.sign() == line.quantity.sign())
}

// Returns how many of each line's items have come back.
fn count_by_line(lines: [Line], entries: [Return]) -> List<Int> fails BadReturn {
  claim if succeeds { are_allowed(entries, lines) and are_within(result, lines) }
  claim if succeeds { are_counts_of(result, entries) }
  claim if fails problem { is_return_fault(problem, entries, lines) }

  var counts = List.filled(lines.size, i128(0))
  for done, entry in entries {
    invariant every at, count in counts {
      count == count_on(at, entries[..done])
        and -done * (1 << 63) <= count <= done * (1 << 63)
        and (if lines[at].quantity > 0 { count >= 0 })
        and (if lines[at].quantity < 0 { count <= 0 })
    }

    line = lines.get(entry.line) else fail :unknown_line(entry.line)
    if entry.count.sign() * line.quantity.sign() < 0 { fail :wrong_sign(entry.line) }

    // A line of no items has no sign, so counts on it could otherwise cancel each other.
    if line.quantity == 0 and entry.count != 0 { fail :too_many(entry.line) }
    counts[entry.line] += entry.count
  }

  for at, line in lines {
    if counts[at].abs() > i128(line.quantity).abs() { fail :too_many(at) }
  }

  counts.map(count => Int(count))
}

// What `counts` of each line's items come to, minus what `subtracted` of them come to.
fn difference(lines: [Line], sale: Assessment, counts: [Int], subtracted: [Int]) -> Assessment
    fails TooLarge {
  proved require is_plausible(sale, lines)
    and are_within(counts, lines)
    and are_within(subtracted, lines)
  claim if succeeds { is_difference(result, lines, sale, counts, subtracted) }
  claim if fails {
    every part: Assessment { not is_difference(part, lines, sale, counts, subtracted) }
  }

  amounts = List.filled_by(lines.size, at => {
    line_difference(lines[at], sale.lines[at], counts[at], subtracted[at])
  })

  proof only_one_difference(amounts, lines, sale, counts, subtracted)
  total = add_up(amounts, sale.authorities.size)
  Assessment { authorities: sale.authorities, lines: amounts, total }
}

// It's the running refund that's rounded, and not the step, so that the steps add up to the whole.
fn line_difference(line: Line, paid: Amounts, count: Int, subtracted: Int) -> Amounts
    fails TooLarge {
  proved require is_within(count, line.quantity) and is_within(subtracted, line.quantity)
  proved require has_fair_discount(line)
  claim if succeeds { is_line_difference(result, line, paid, count, subtracted) }
  claim if fails {
    every amounts: Amounts {
      not is_line_difference(amounts, line, paid, count, subtracted)
    }
  }

  taxes: List<Cents> = paid.taxes.map(tax => {
    prorate(tax, count, line.quantity) - prorate(tax, subtracted, line.quantity)
  })

  balance(price_for(line, count) - price_for(line, subtracted), line.price_is, taxes)
}

// What `count` of a line's items cost, less their share of its discount.
fn price_for(line: Line, count: Int) -> i128 {
  proved require is_within(count, line.quantity) and has_fair_discount(line)
  claim result == price_refunded(line, count)
  claim result.abs() < 1 << 126

  discount = prorate(line.discount, count, line.quantity)
  i128(line.unit_price) * count - discount * line.quantity.sign()
}

// How much of a line's tax or discount goes with `count` of its items.
fn prorate(amount: Cents, count: Int, quantity: Int) -> Cents {
  proved require is_within(count, quantity)
  claim result == prorated(amount, count, quantity)
  claim min(amount, 0) <= result <= max(amount, 0)

  if amount == 0 or count == 0 { return 0 }
  cents = (amount * i128(count).abs()).div_round(i128(quantity).abs(), :half_even) else never
  proof nearest_is_rounded(
    Fraction { top: amount * i128(count).abs(), bottom: i128(quantity).abs() },
    cents,
  )
  Int(cents)
}
