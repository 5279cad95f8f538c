// Works out the taxes on an invoice, for a caller in C.

part returns, proofs/salestax, proofs/limits, proofs/returns

// A panic would abort the batch job, so every index, sum and conversion has to be proved safe.
must only panic explicitly

import time { Date }
import ./exact { Cents, Exact, TooLarge, fits, to_cents, values }
import ./fraction { Fraction, are_equal, nearest_is_rounded, up_is_furthest }
import ./harms { does_no_harm, goes_with_the_goods, saves_just_the_discount, spares_the_exempt }
import ./invoice {
  Amounts, Assessment, BadAssessment, BadInvoice, BadReturn, Basis, Invoice, Line, Return,
}
import ./law {
  Item, Place, Working, adds_up, are_allowed, bulk, column, count_on, equals_have_one_bulk,
  equals_settle_alike, has_fair_discount, has_form_of, has_no_repeats, is_assessment_fault,
  is_balanced, is_close, is_fault, is_line_difference, is_note, is_plausible, is_plausible_on,
  is_return_fault, is_right, is_rounded_for, is_standing, is_total_of, is_within, item_price,
  keeps_price, line_price, price_in, price_refunded, refund_is_within, refunded, tax_of,
}
import ./rulebook { Rulebook, has_terms_of, is_placed, is_stack_of }
import ./shares { round_taxes }
import ./stack { Lot, Owed, Stack, owed_to, part_for }
import ./tables { Authority }

// Returns what's owed to each of the district's authorities, on each line and in all.
export fn assess(rules: Rulebook, invoice: Invoice) -> Assessment fails BadInvoice {
  // Each authority is owed its taxes by the rates in force on the sale date, rounded in its own
  // way.
  claim if succeeds { is_right(result, rules.tables(), invoice) }

  // Net price and taxes add up exactly to the gross, each total is the sum of its lines, and each
  // line keeps its price. Credit notes ask no more of a sale, so they accept a true assessment.
  claim if succeeds { is_plausible(result, invoice.lines) }

  // An invoice is only refused for a fault that it has.
  claim if fails problem { is_fault(problem, rules.tables(), invoice) }

  // None of the harms in harms.stet is done.
  claim if succeeds { goes_with_the_goods(result, invoice) }
  claim if succeeds { spares_the_exempt(result, rules.tables(), invoice) }
  claim if succeeds { saves_just_the_discount(result, invoice) }

  if invoice.lines.find_where(line => line.has_bad_discount()) is some(at) {
    fail :bad_discount(at)
  }

  authorities = rules.authorities(invoice.district)
  taxes = exact_taxes(rules, invoice, authorities.size)
  proof bulks_agree(taxes.owed, taxes.working, invoice)
  assessment = settle(invoice.lines, authorities, taxes.owed) catch TooLarge {} { fail :too_large }
  proof working_is_rounded(assessment, taxes.owed, taxes.working, invoice)
  proof does_no_harm(assessment, rules.tables(), invoice, taxes.working)
  proof sales_are_plausible(assessment, invoice)
  proof discounts_are_saved(assessment, invoice)
  assessment
}

// Returns the full credit note for a sale. It needs no tables, so it's exact even if they've been
// corrected since. A wrong record that still adds up is reversed as given.
export fn credit_note(sale: Assessment) -> Assessment fails BadAssessment {
  claim never panics

  // It reverses every amount exactly.
  claim if succeeds {
    result.authorities == sale.authorities and result.lines.size == sale.lines.size
  }

  claim if succeeds {
    every at in 0..sale.lines.size { cancels(result.lines[at], sale.lines[at]) }
  }

  claim if succeeds { cancels(result.total, sale.total) }
  claim if succeeds { is_balanced(result) }

  // Every call claims that its result is balanced, so nothing that the library returned is refused.
  claim succeeds == is_balanced(sale)
  claim if fails problem { is_assessment_fault(problem, sale) }

  check_sums(sale)
  Assessment {
    authorities: sale.authorities,
    lines: sale.lines.map(line => negated(line)),
    total: negated(sale.total),
  }
}

spec fn cancels(credit: Amounts, sale: Amounts) -> Bool {
  credit.net + sale.net == 0
    and credit.gross + sale.gross == 0
    and credit.taxes.size == sale.taxes.size
    and every a in 0..sale.taxes.size { credit.taxes[a] + sale.taxes[a] == 0 }
}

fn negated(amounts: Amounts) -> Amounts {
  Amounts { net: -amounts.net, taxes: amounts.taxes.map(tax => -tax), gross: -amounts.gross }
}

// The caller kept the assessment, so it may have been damaged.
fn check_sums(sale: Assessment) fails BadAssessment {
  claim succeeds == is_balanced(sale)
  claim if fails problem { is_assessment_fault(problem, sale) }

  for at, line in sale.lines {
    gross = line.net + line.taxes.sum(tax => i128(tax))
    if line.taxes.size != sale.authorities.size or line.gross != gross { fail :bad_line(at) }
  }

  total = add_up(sale.lines, sale.authorities.size) catch TooLarge {} { fail :bad_total }
  if total != sale.total { fail :bad_total }
}

// What each authority is owed on each line, before any rounding.
type ExactTaxes { owed: List<List<Exact>>, working: ProofOnly<Working> }

fn exact_taxes(rules: Rulebook, invoice: Invoice, authority_count: Size) -> ExactTaxes
    fails BadInvoice {
  spec place = rules.place(invoice.district)
  proved require rules.has_district(invoice.district)
  proved require every line in invoice.lines { has_fair_discount(line) }
  proved require place.is_named(invoice.district, rules.tables())
    and authority_count == place.authorities.size
  claim if succeeds {
    result.working.place == place
      and result.working.is_for(rules.tables(), invoice)
      and result.owed.size == authority_count
      and every a, authority in place.authorities {
        are_equal(values(result.owed[a]), result.working.owed_to(authority, invoice))
      }
  }

  claim if fails problem { is_fault(problem, rules.tables(), invoice) }

  var stacks = Map<Text, Stack>(), owed = List.filled(authority_count, List<Exact>())
  spec var working = Working { place, items: [] }
  for at, line in invoice.lines {
    invariant every product, stack in stacks {
      stack.is_sound()
        and is_stack_of(stack, place, product, invoice.sale_date)
        and rules.tables().products.has(product)
    }

    invariant working.place == place and working.items.size == at and owed.size == authority_count
    invariant every done, item in working.items {
      rules.tables().products.has(invoice.lines[done].product)
        and place.charges(item, invoice.lines[done], invoice.sale_date)
    }

    invariant has_columns_of(owed, working, invoice.lines)

    stack = stacks.get_or_insert_by(line.product, () => {
      rules.stack(invoice.district, invoice.sale_date, line.product)
    })

    lot = lot_of(line)
    on_lot = match line.price_is {
      :net => stack.taxes_on(lot)
      :gross => stack.taxes_within(lot)
    }

    proof stack_follows_tables(stack, place, line, invoice.sale_date, on_lot.item)
    proof authorities_get_their_taxes(stack, place, line, invoice.sale_date, on_lot)
    spec before = owed
    push_line(edit owed, on_lot.amounts, line.quantity.sign())
    proof one_more_line(before, owed, working, invoice.lines, on_lot)
    spec working = Working { place, items: working.items + [on_lot.item] }
  }

  prove every a, authority in place.authorities {
    are_equal(values(owed[a]), working.owed_to(authority, invoice))
  } by {
    columns_are_owed(owed, working, invoice, a)
  }

  ExactTaxes { owed, working: proof_only(working) }
}

// A line's items, without its sign. A line of none is priced as one item, and its sign is zero.
fn lot_of(line: Line) -> Lot {
  proved require has_fair_discount(line)
  claim result.unit_price() == item_price(line)

  count = max(i128(line.quantity).abs(), 1)
  Lot { cents: line.unit_price * count - line.discount, count }
}

// Adds a line to each authority's column.
fn push_line(edit owed: List<List<Exact>>, on_lot: [Exact], sign: Int) {
  proved require on_lot.size == owed.size
  claim owed.size == old owed.size
  claim every a in 0..owed.size { has_one_more(owed[a], (old owed)[a], on_lot[a], sign) }

  for a, tax in on_lot { owed[a].push(tax.times(sign)) }
}

fn settle(lines: [Line], authorities: [Authority], owed: [List<Exact>]) -> Assessment
    fails TooLarge {
  proved require owed.size == authorities.size and every each in owed { each.size == lines.size }
  claim if succeeds {
    result.authorities == authorities.map(authority => authority.name)
  }

  claim if succeeds {
    every a, authority in authorities {
      is_rounded_for(authority, column(result, a), values(owed[a]))
    }
  }

  claim if succeeds { is_balanced(result) and result.lines.size == lines.size }
  claim if succeeds {
    every at, line in lines {
      price_in(result.lines[at], line.price_is) == line_price(line)
    }
  }

  claim if fails { not fits(bulk_of(lines, owed)) }

  proof columns_fit(lines, owed)
  columns = round_taxes(lines, authorities, owed)
  proof lines_fit(lines, owed, columns)
  amounts = List.filled_by(lines.size, at => {
    line = lines[at]
    proof sum_is_smaller(taxes_at(columns, at))
    balance(line.price(), line.price_is, columns.map(each => each[at]))
  })

  prove every at, line in amounts {
    adds_up(line, authorities.size)
      and every a in 0..columns.size { line.taxes[a] == columns[a][at] }
  }

  prove every at, line in amounts { weight(line) <= weight_at(lines, columns, at) } by {
    prove line.taxes == taxes_at(columns, at)
  }

  proof weights_add_up(amounts, lines, columns)
  proof totals_fit(amounts, authorities.size)
  total = add_up(amounts, authorities.size)
  assessment = Assessment {
    authorities: authorities.map(authority => authority.name),
    lines: amounts,
    total,
  }

  prove every a in 0..columns.size { column(assessment, a) == columns[a] }
  assessment
}

// The price that the caller gave stands, so it's the other side that absorbs the rounding.
fn balance(price: i128, price_is: Basis, take taxes: List<Cents>) -> Amounts fails TooLarge {
  claim if succeeds {
    price_in(result, price_is) == price
      and result.taxes == old taxes
      and adds_up(result, (old taxes).size)
  }

  claim if fails {
    not fits(price)
      or not fits(
        if price_is is :net { price + (old taxes).sum() } else { price - (old taxes).sum() }
      )
  }

  cents = to_cents(price)
  tax = taxes.sum(each => i128(each))
  match price_is {
    :net => Amounts { net: cents, taxes, gross: to_cents(cents + tax) }
    :gross => Amounts { net: to_cents(cents - tax), taxes, gross: cents }
  }
}

fn add_up(lines: [Amounts], authority_count: Size) -> Amounts fails TooLarge {
  proved require every line in lines { adds_up(line, authority_count) }
  claim if succeeds {
    is_total_of(result, lines) and adds_up(result, authority_count)
  }

  claim if fails { not has_totals_that_fit(lines, authority_count) }

  total = Amounts {
    net: to_cents(lines.sum(line => i128(line.net))),
    taxes: List.filled_by(authority_count, a => total_tax(lines, a)),
    gross: to_cents(lines.sum(line => i128(line.gross))),
  }

  proof totals_add_up(total, lines)
  total
}

fn total_tax(lines: [Amounts], authority: Size) -> Cents fails TooLarge {
  proved require every line in lines { authority < line.taxes.size }
  claim if succeeds { result == tax_total(lines, authority) }
  claim if fails { not fits(tax_total(lines, authority)) }

  to_cents(lines.sum(line => i128(line.taxes[authority])))
}
