// Why one function gives both a note and what still stands, and only fails if there's no answer.

part of returns

spec fn are_within(counts: [Int], lines: [Line]) -> Bool {
  counts.size == lines.size and every at, line in lines { is_within(counts[at], line.quantity) }
}

spec fn are_counts_of(counts: [Int], entries: [Return]) -> Bool {
  every at, count in counts { count == count_on(at, entries) }
}

spec fn is_difference(
  part: Assessment,
  lines: [Line],
  sale: Assessment,
  counts: [Int],
  subtracted: [Int],
) -> Bool {
  has_form_of(part, sale) and are_line_differences(part.lines, lines, sale, counts, subtracted)
}

spec fn are_line_differences(
  amounts: [Amounts],
  lines: [Line],
  sale: Assessment,
  counts: [Int],
  subtracted: [Int],
) -> Bool {
  amounts.size == lines.size == sale.lines.size == counts.size == subtracted.size
    and every at, line in lines {
      is_line_difference(amounts[at], line, sale.lines[at], counts[at], subtracted[at])
    }
}

proof fn only_one_difference(
  amounts: [Amounts],
  lines: [Line],
  sale: Assessment,
  counts: [Int],
  subtracted: [Int],
) {
  require are_line_differences(amounts, lines, sale, counts, subtracted)
  claim every part: Assessment {
    if is_difference(part, lines, sale, counts, subtracted) {
      has_totals_that_fit(amounts, sale.authorities.size)
    }
  } by {
    prove if is_difference(part, lines, sale, counts, subtracted) { part.lines == amounts }
  }
}

proof fn what_stands_is_a_difference(
  invoice: Invoice,
  sale: Assessment,
  entries: [Return],
  sold: [Int],
  returned: [Int],
) {
  require is_plausible(sale, invoice.lines), sold.size == returned.size == invoice.lines.size
  require are_counts_of(returned, entries),
    every at, line in invoice.lines { sold[at] == line.quantity }
  claim every left: Assessment {
    is_standing(left, invoice, sale, entries)
      == is_difference(left, invoice.lines, sale, sold, returned)
  }

  prove every at, line in invoice.lines {
    every paid in sale.lines[at].taxes { prorated(paid, line.quantity, line.quantity) == paid }
  }

  prove every line in invoice.lines { price_refunded(line, line.quantity) == line_price(line) }
}
