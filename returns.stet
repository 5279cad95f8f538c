// Credits part of a sale, by sharing out what it was charged. Nothing here needs the tables.

part of salestax

// Returns the credit note for what comes back `now`, after the `earlier` returns of the same sale.
export fn partial_credit_note(
  invoice: Invoice,
  sale: Assessment,
  earlier: [Return],
  now: [Return],
) -> Assessment fails BadReturn {
  if not could_be_for(sale, invoice.lines) { fail :wrong_assessment }
  before = count_by_line(invoice.lines, earlier)
  after = count_by_line(invoice.lines, earlier + now)
  difference(invoice.lines, sale, before, after) catch TooLarge {} { fail :too_large }
}

// Returns the sale plus the credit notes for these returns. The full credit note for that cancels
// the rest of the sale.
export fn still_standing(invoice: Invoice, sale: Assessment, returns: [Return]) -> Assessment
    fails BadReturn {
  if not could_be_for(sale, invoice.lines) { fail :wrong_assessment }
  returned = count_by_line(invoice.lines, returns)
  sold = invoice.lines.map(line => line.quantity)
  difference(invoice.lines, sale, sold, returned) catch TooLarge {} { fail :too_large }
}

// The caller kept the assessment, so it may have been damaged, or mixed up with another.
fn could_be_for(sale: Assessment, lines: [Line]) -> Bool {
  if sale.lines.size != lines.size or sale.total.taxes.size != sale.authorities.size {
    return false
  }

  for at, line in lines {
    if not could_be_on(sale.lines[at], line, sale.authorities.size) { return false }
  }

  total = add_up(sale.lines, sale.authorities.size) catch TooLarge {} { return false }
  total == sale.total
}

fn could_be_on(amounts: Amounts, line: Line, authority_count: Size) -> Bool {
  price = if line.price_is is :gross { amounts.gross } else { amounts.net }
  price == i128(line.unit_price) * line.quantity
    and amounts.taxes.size == authority_count
    and amounts.net + amounts.taxes.sum(tax => i128(tax)) == amounts.gross
    and amounts.taxes.all(tax => tax == 0 or tax.sign() == line.quantity.sign())
}

// Returns how many of each line's items have come back.
fn count_by_line(lines: [Line], returns: [Return]) -> List<Int> fails BadReturn {
  var counts = List.filled(lines.size, i128(0))
  for entry in returns {
    line = lines.get(entry.line) else fail :unknown_line(entry.line)
    if entry.count.sign() * line.quantity.sign() < 0 { fail :wrong_sign(entry.line) }
    counts[entry.line] += entry.count
  }

  for at, line in lines {
    if counts[at].abs() > i128(line.quantity).abs() { fail :too_many(at) }
  }

  counts.map(count => Int(count))
}

// What `counts` of each line's items come to, minus what `less` of them come to.
fn difference(lines: [Line], sale: Assessment, counts: [Int], less: [Int]) -> Assessment
    fails TooLarge {
  amounts = List.filled_by(lines.size, at => {
    line_difference(lines[at], sale.lines[at], counts[at], less[at])
  })

  total = add_up(amounts, sale.authorities.size)
  Assessment { authorities: sale.authorities, lines: amounts, total }
}

// It's the running refund that's rounded, and not the step, so that the steps add up to the whole.
fn line_difference(line: Line, paid: Amounts, count: Int, less: Int) -> Amounts fails TooLarge {
  taxes: List<Cents> = paid.taxes.map(tax => {
    share(tax, count, line.quantity) - share(tax, less, line.quantity)
  })

  balance(line.unit_price * (i128(count) - less), line.price_is, taxes)
}

// How much of a line's tax goes with `count` of its items.
fn share(tax: Cents, count: Int, quantity: Int) -> Cents {
  if count == 0 { return 0 }
  cents = (tax * i128(count).abs()).div_round(i128(quantity).abs(), :half_even) else never
  Int(cents)
}
