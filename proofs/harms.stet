// Each note is a step in one running refund, so the notes add up to that refund.

part of harms

spec fn running_refund(line: Line, paid: Amounts, count: Int, figure: Figure) -> Int {
  taxes = paid.taxes.sum(tax => prorated(tax, count, line.quantity))
  match figure {
    :net => price_refunded(line, count) - if line.price_is is :gross { taxes } else { 0 }
    :tax(authority) => prorated(tax_of(paid, authority), count, line.quantity)
    :gross => price_refunded(line, count) + if line.price_is is :net { taxes } else { 0 }
  }
}

proof fn all_is_refunded(line: Line, paid: Amounts, figure: Figure) {
  require adds_up(paid, paid.taxes.size), is_plausible_on(paid, line)
  claim running_refund(line, paid, line.quantity, figure) == figure_in(paid, figure)

  prove every tax in paid.taxes { prorated(tax, line.quantity, line.quantity) == tax }
}

// If the price and each tax are a step from one count to another, so is the other side.
proof fn all_figures_step(
  amounts: Amounts,
  line: Line,
  paid: Amounts,
  count: Int,
  subtracted: Int,
  figure: Figure,
) {
  require is_line_difference(amounts, line, paid, count, subtracted)
  claim figure_in(amounts, figure)
    == running_refund(line, paid, count, figure) - running_refund(line, paid, subtracted, figure)
}

proof fn note_is_a_step(
  credit: Credit,
  invoice: Invoice,
  sale: Assessment,
  at: Int,
  figure: Figure,
) {
  require is_plausible(sale, invoice.lines), 0 <= at < invoice.lines.size
  require is_note(credit.note, invoice, sale, credit.earlier, credit.now)

  spec before = count_on(at, credit.earlier)
  spec after = before + count_on(at, credit.now)

  claim figure_on(credit.note, at, figure)
    == running_refund(invoice.lines[at], sale.lines[at], before, figure)
      - running_refund(invoice.lines[at], sale.lines[at], after, figure)

  all_figures_step(credit.note.lines[at], invoice.lines[at], sale.lines[at], before, after, figure)
}

proof fn standing_is_unrefunded(
  left: Assessment,
  invoice: Invoice,
  sale: Assessment,
  so_far: [Return],
  at: Int,
  figure: Figure,
) {
  require is_plausible(sale, invoice.lines),
    is_standing(left, invoice, sale, so_far),
    0 <= at < invoice.lines.size
  claim figure_on(left, at, figure)
    == figure_on(sale, at, figure)
      - running_refund(invoice.lines[at], sale.lines[at], count_on(at, so_far), figure)

  (line, paid) = (invoice.lines[at], sale.lines[at])
  all_is_refunded(line, paid, figure)

  all_figures_step(left.lines[at], line, paid, line.quantity, count_on(at, so_far), figure)
}

proof fn counts_grow(earlier: [Return], now: [Return], lines: [Line], at: Int) {
  require are_allowed(earlier + now, lines), 0 <= at < lines.size

  spec after = count_on(at, earlier) + count_on(at, now)

  claim is_within(after, lines[at].quantity)
  claim is_within(count_on(at, earlier), after)

  prove count_on(at, earlier + now) == after
}

proof fn notes_add_up(
  credits: [Credit],
  invoice: Invoice,
  sale: Assessment,
  at: Int,
  figure: Figure,
) {
  require is_history(credits, invoice, sale), 0 <= at < invoice.lines.size
  decreases credits.size
  claim is_within(returned(at, credits), invoice.lines[at].quantity)
  claim credited(credits, at, figure)
    == -running_refund(invoice.lines[at], sale.lines[at], returned(at, credits), figure)

  if credits.last() is some(last) {
    notes_add_up(credits[..credits.size - 1], invoice, sale, at, figure)
    counts_grow(last.earlier, last.now, invoice.lines, at)
    note_is_a_step(last, invoice, sale, at, figure)
  }
}

proof fn total_is_of_lines(assessment: Assessment, figure: Figure) {
  require is_balanced(assessment)
  claim figure_in(assessment.total, figure)
    == range_list(0, assessment.lines.size).sum(at => figure_on(assessment, at, figure))

  prove figure_in(assessment.total, figure)
    == assessment.lines.sum(amounts => figure_in(amounts, figure))
}

proof fn totals_follow_lines(credits: [Credit], sale: Assessment, figure: Figure) {
  require is_balanced(sale), every credit in credits { has_form_of(credit.note, sale) }
  require every at in 0..sale.lines.size {
    credited(credits, at, figure) == -figure_on(sale, at, figure)
  }

  claim credits.sum(credit => figure_in(credit.note.total, figure))
    == -figure_in(sale.total, figure)

  rows = range_list(0, sale.lines.size)
  total_is_of_lines(sale, figure)

  sum_by_rows_or_columns(
    credits,
    rows,
    (credit, at) => figure_on(credit.note, at, figure),
    credit => figure_in(credit.note.total, figure),
    at => -figure_on(sale, at, figure),
  )
}
