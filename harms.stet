// What must never happen to a seller, a customer or an authority. These are proved of any
// assessment or note that law.stet calls right, so they check that file too.

part proofs/harms

import time { Date }
import ./fraction { Fraction }
import ./invoice { Amounts, Assessment, Invoice, Line, Return }
import ./law {
  Item, Place, Working, adds_up, are_allowed, column, count_on, has_form_of, is_balanced, is_exempt,
  is_line_difference, is_note, is_plausible, is_plausible_on, is_standing, is_within, line_price,
  price_in, price_refund_grows, price_refund_is_close, price_refunded, prorated, prorated_grows,
  prorated_is_within, rate_on, tax_of, threshold_on,
}
import ./tables { Authority, Tables }

// No authority pays toward a sale, or charges for a return or for nothing.
pub spec fn goes_with_the_goods(assessment: Assessment, invoice: Invoice) -> Bool {
  every at, line in invoice.lines {
    every a in 0..assessment.authorities.size {
      charge(assessment, at, a) == 0 or charge(assessment, at, a).sign() == line.quantity.sign()
    }
  }
}

// An authority gets nothing on a product that's exempt from all of its taxes, not even a spare
// cent.
pub spec fn spares_the_exempt(assessment: Assessment, tables: Tables, invoice: Invoice) -> Bool {
  every at, line in invoice.lines {
    every a, authority in assessment.authorities {
      if is_exempt_from(authority, tables, line.product, invoice.sale_date) {
        charge(assessment, at, a) == 0
      }
    }
  }
}

// Each line costs just its own discount less than its items would, and never goes past zero.
pub spec fn saves_just_the_discount(assessment: Assessment, invoice: Invoice) -> Bool {
  assessment.lines.size == invoice.lines.size and every at, line in invoice.lines {
    (paid, full) = (price_in(assessment.lines[at], line.price_is), line.unit_price * line.quantity)
    is_within(paid, full) and (full - paid).abs() == line.discount
  }
}

spec fn is_exempt_from(authority: Text, tables: Tables, product: Text, day: Date) -> Bool {
  every tax in tables.taxes {
    if tax.authority == authority { is_exempt(tax, product, day) }
  }
}

spec fn charge(assessment: Assessment, line: Int, authority: Int) -> Int {
  column(assessment, authority).get(line) else 0
}

pub proof fn does_no_harm(
  assessment: Assessment,
  tables: Tables,
  invoice: Invoice,
  working: Working,
) {
  require working.is_for(tables, invoice), working.rounds_to(assessment, invoice)
  claim goes_with_the_goods(assessment, invoice) and spares_the_exempt(assessment, tables, invoice)

  prove every at, line in invoice.lines {
    every a, authority in working.place.authorities {
      (charge(assessment, at, a) == 0 or charge(assessment, at, a).sign() == line.quantity.sign())
        and if is_exempt_from(authority.name, tables, line.product, invoice.sale_date) {
          charge(assessment, at, a) == 0
        }
    }
  } by {
    line_does_no_harm(
      working.place,
      tables,
      authority,
      working.items[at],
      line,
      invoice.sale_date,
      charge(assessment, at, a),
    )
  }
}

proof fn line_does_no_harm(
  place: Place,
  tables: Tables,
  authority: Authority,
  item: Item,
  line: Line,
  day: Date,
  cents: Int,
) {
  require place.charges(item, line, day), every tax in place.taxes { tables.taxes.has(tax) }
  require place.owed_to(authority, item, line.quantity).is_within_a_cent_of(cents)
  claim cents == 0 or cents.sign() == line.quantity.sign()
  claim if is_exempt_from(authority.name, tables, line.product, day) { cents == 0 }
}

// Nobody is over- or undercharged in the plainest case, where a district has one tax. It's the rate
// of a net price, and rate / (1 + rate) of a price that includes it.
pub proof fn one_tax_is_as_usual(
  place: Place,
  authority: Authority,
  item: Item,
  line: Line,
  day: Date,
  rate: Int,
) {
  require place.taxes.size == 1, place.charges(item, line, day)

  spec tax = place.taxes[0]

  require tax.authority == authority.name,
    tax.on_top_of.size == 0,
    rate >= 0,
    rate_on(tax, day) == some(rate)
  require not is_exempt(tax, line.product, day), threshold_on(tax, line.product, day) is none

  claim place.owed_to(authority, item, line.quantity).equals(Fraction {
    top: line_price(line) * rate,
    bottom: 1_000_000 + if line.price_is is :gross { rate } else { 0 },
  })

  prove item.taxes[0] * 1_000_000 == item.net * rate and item.gross() == item.net + item.taxes[0]
  prove place.owed_to(authority, item, line.quantity)
    == Fraction { top: item.taxes[0] * line.quantity, bottom: item.parts }
}

// It makes no difference to the taxes whether a price is reached by a discount or by the unit
// price.
pub proof fn discount_is_a_lower_price(
  place: Place,
  item: Item,
  line: Line,
  lower: Line,
  day: Date,
) {
  require lower == Line { ..line, unit_price: lower.unit_price, discount: 0 }, line.quantity != 0
  require line.discount == (line.unit_price - lower.unit_price) * line.quantity.abs()
  claim place.charges(item, line, day) == place.charges(item, lower, day)
}

// A credit note, and the returns that it was asked for with.
pub spec data Credit { earlier: List<Return>, now: List<Return>, note: Assessment }

// Whether these are a sale's notes, in order. Each was told of the returns before it, in any order
// or grouping.
pub spec fn is_history(credits: [Credit], invoice: Invoice, sale: Assessment) -> Bool {
  is_plausible(sale, invoice.lines) and every n, credit in credits {
    are_allowed(credit.earlier + credit.now, invoice.lines)
      and is_note(credit.note, invoice, sale, credit.earlier, credit.now)
      and every at in 0..invoice.lines.size {
        count_on(at, credit.earlier) == returned(at, credits[..n])
      }
  }
}

spec fn returned(line: Int, credits: [Credit]) -> Int {
  credits.sum(credit => count_on(line, credit.now))
}

// One of the amounts on a line, or in the total.
pub spec type Figure = net | tax(Int) | gross

spec fn figure_in(amounts: Amounts, figure: Figure) -> Int {
  match figure {
    :net => amounts.net
    :tax(authority) => tax_of(amounts, authority)
    :gross => amounts.gross
  }
}

spec fn figure_on(assessment: Assessment, line: Int, figure: Figure) -> Int {
  if assessment.lines.get(line) is some(amounts) { figure_in(amounts, figure) } else { 0 }
}

spec fn credited(credits: [Credit], line: Int, figure: Figure) -> Int {
  credits.sum(credit => figure_on(credit.note, line, figure))
}

// However a sale comes back, its notes add up to its full credit note, on each line and in total.
pub proof fn notes_cancel_the_sale(
  credits: [Credit],
  invoice: Invoice,
  sale: Assessment,
  figure: Figure,
) {
  require is_history(credits, invoice, sale)
  require every at, line in invoice.lines { returned(at, credits) == line.quantity }
  claim every at in 0..invoice.lines.size {
    credited(credits, at, figure) == -figure_on(sale, at, figure)
  }

  claim credits.sum(credit => figure_in(credit.note.total, figure))
    == -figure_in(sale.total, figure)

  prove every at, line in invoice.lines {
    credited(credits, at, figure) == -figure_on(sale, at, figure)
  } by {
    notes_add_up(credits, invoice, sale, at, figure)
    all_is_refunded(line, sale.lines[at], figure)
  }

  totals_follow_lines(credits, sale, figure)
}

// The notes never refund more than an authority was paid on a line, at any point.
pub proof fn nobody_is_overpaid(
  credits: [Credit],
  invoice: Invoice,
  sale: Assessment,
  at: Int,
  authority: Int,
) {
  require is_history(credits, invoice, sale), 0 <= at < invoice.lines.size
  claim is_within(-credited(credits, at, :tax(authority)), charge(sale, at, authority))

  notes_add_up(credits, invoice, sale, at, :tax(authority))
  prorated_is_within(
    tax_of(sale.lines[at], authority),
    returned(at, credits),
    invoice.lines[at].quantity,
  )
}

// No note charges more tax for giving goods back, or refunds any on a line that it doesn't touch.
pub proof fn no_note_goes_the_wrong_way(
  credit: Credit,
  invoice: Invoice,
  sale: Assessment,
  at: Int,
  authority: Int,
) {
  require is_plausible(sale, invoice.lines), are_allowed(credit.earlier + credit.now, invoice.lines)
  require is_note(credit.note, invoice, sale, credit.earlier, credit.now),
    0 <= at < invoice.lines.size
  claim is_within(-charge(credit.note, at, authority), charge(sale, at, authority))
  claim if count_on(at, credit.now) == 0 { charge(credit.note, at, authority) == 0 }

  (paid, quantity) = (tax_of(sale.lines[at], authority), invoice.lines[at].quantity)
  (before, now) = (count_on(at, credit.earlier), count_on(at, credit.now))
  counts_grow(credit.earlier, credit.now, invoice.lines, at)
  note_is_a_step(credit, invoice, sale, at, :tax(authority))
  prorated_is_within(paid, before + now, quantity)
  prorated_grows(paid, before, before + now, quantity)
}

spec fn price_figure(line: Line) -> Figure {
  if line.price_is is :gross { :gross } else { :net }
}

// Nobody gains by buying at a discount and returning the goods. At any point, the notes have
// refunded no more of a line's price than was paid, and are within half a cent of the returned
// items' part.
pub proof fn no_discount_is_refunded(
  credits: [Credit],
  invoice: Invoice,
  sale: Assessment,
  at: Int,
) {
  require is_history(credits, invoice, sale), 0 <= at < invoice.lines.size

  spec line = invoice.lines[at]
  spec paid = figure_on(sale, at, price_figure(line))
  spec refund = -credited(credits, at, price_figure(line))

  claim is_within(refund, paid)
  claim 2 * (refund * line.quantity - paid * returned(at, credits)).abs() <= line.quantity.abs()

  notes_add_up(credits, invoice, sale, at, price_figure(line))
  all_is_refunded(line, sale.lines[at], price_figure(line))
  price_refund_grows(line, returned(at, credits), line.quantity)
  price_refund_is_close(line, returned(at, credits))
}

// However a discount's shares are rounded, no note charges a price for giving goods back.
pub proof fn no_return_has_a_price(credit: Credit, invoice: Invoice, sale: Assessment, at: Int) {
  require is_plausible(sale, invoice.lines), are_allowed(credit.earlier + credit.now, invoice.lines)
  require is_note(credit.note, invoice, sale, credit.earlier, credit.now),
    0 <= at < invoice.lines.size

  spec line = invoice.lines[at]
  claim figure_on(credit.note, at, price_figure(line)) * line.quantity.sign() <= 0

  before = count_on(at, credit.earlier)
  counts_grow(credit.earlier, credit.now, invoice.lines, at)
  price_refund_grows(line, before, before + count_on(at, credit.now))
}

// What stands is the sale plus its notes, so its full credit note cancels the rest.
pub proof fn what_stands_is_the_rest(
  left: Assessment,
  so_far: [Return],
  credits: [Credit],
  invoice: Invoice,
  sale: Assessment,
  figure: Figure,
) {
  require is_history(credits, invoice, sale), is_standing(left, invoice, sale, so_far)
  require every at in 0..invoice.lines.size { count_on(at, so_far) == returned(at, credits) }
  claim every at in 0..invoice.lines.size {
    figure_on(left, at, figure) == figure_on(sale, at, figure) + credited(credits, at, figure)
  } by {
    notes_add_up(credits, invoice, sale, at, figure)
    standing_is_unrefunded(left, invoice, sale, so_far, at, figure)
  }
}
