// Works out the taxes on an invoice, for a caller in C. The library is built from this file.

part proofs/salestax, proofs/limits

// A panic would abort the batch job, so every index, sum and conversion has to be proved safe.
must only panic explicitly

import time { Date }
import ./exact { Cents, Exact, TooLarge, fits, values }
import ./fraction { Fraction, are_equal, up_is_furthest }
import ./harms { does_no_harm, goes_with_the_goods, saves_just_the_discount, spares_the_exempt }
import ./invoice { Amounts, Assessment, BadInvoice, Invoice, Line }
import ./law {
  Item, Place, Working, adds_up, bulk, column, equals_have_one_bulk, equals_settle_alike,
  has_fair_discount, has_no_repeats, is_balanced, is_close, is_fault, is_plausible, is_right,
  is_rounded_for, item_price, keeps_price, line_price, price_in,
}
import ./returns  // A build has the exports of each module that this one imports.
import ./rulebook { Rulebook, is_stack_of }
import ./shares { round_taxes }
import ./stack { Lot, Owed, Stack, part_for }
import ./sums { add_up, balance, column_sum, has_totals_that_fit }
import ./tables { Authority }

// Returns what's owed to each of the district's authorities, on each line and in all.
export fn assess(rules: Rulebook, invoice: Invoice) -> Assessment fails BadInvoice {
  // The rates are those in force on the sale date, and each authority rounds as it requires.
  claim if succeeds { is_right(result, rules.tables(), invoice) }

  // Net price and taxes add up exactly to the gross, each total is the sum of its lines, and each
  // line keeps its price. Credit notes ask no more of a sale, so they accept a true assessment.
  claim if succeeds { is_plausible(result, invoice.lines) }

  // An invoice is only refused for a fault that it has.
  claim if fails problem { is_fault(problem, rules.tables(), invoice) }

  // None of the harms in harms.stet is done.
  claim if succeeds { goes_with_the_goods(result, invoice) }
  claim if succeeds { spares_the_exempt(result, rules.tables(), invoice) }
  claim if succeeds { saves_just_the_discount(result, invoice) }

  if invoice.lines.find_where(line => line.has_bad_discount()) is some(at) {
    fail :bad_discount(at)
  }

  authorities = rules.authorities(invoice.district)
  taxes = exact_taxes(rules, invoice, authorities.size)
  proof bulks_agree(taxes.owed, taxes.working, invoice)
  assessment = settle(invoice.lines, authorities, taxes.owed) catch TooLarge {} { fail :too_large }
  proof working_is_rounded(assessment, taxes.owed, taxes.working, invoice)
  proof does_no_harm(assessment, rules.tables(), invoice, taxes.working)
  proof sales_are_plausible(assessment, invoice)
  assessment
}

// What each authority is owed on each line, before any rounding.
type ExactTaxes { owed: List<List<Exact>>, working: ProofOnly<Working> }

fn exact_taxes(rules: Rulebook, invoice: Invoice, authority_count: Size) -> ExactTaxes
    fails BadInvoice {
  spec place = rules.place(invoice.district)
  proved require rules.has_district(invoice.district)
  proved require every line in invoice.lines { has_fair_discount(line) }
  proved require place.is_named(invoice.district, rules.tables())
    and authority_count == place.authorities.size
  claim if succeeds {
    result.working.place == place
      and result.working.is_for(rules.tables(), invoice)
      and result.owed.size == authority_count
      and every a, authority in place.authorities {
        are_equal(values(result.owed[a]), result.working.owed_to(authority, invoice))
      }
  }

  claim if fails problem { is_fault(problem, rules.tables(), invoice) }

  var stacks = Map<Text, Stack>(), owed = List.filled(authority_count, List<Exact>())
  spec var working = Working { place, items: [] }
  for at, line in invoice.lines {
    invariant every product, stack in stacks {
      stack.is_sound()
        and is_stack_of(stack, place, product, invoice.sale_date)
        and rules.tables().products.has(product)
    }

    invariant working.place == place and working.items.size == at and owed.size == authority_count
    invariant every done, item in working.items {
      rules.tables().products.has(invoice.lines[done].product)
        and place.charges(item, invoice.lines[done], invoice.sale_date)
    }

    invariant has_columns_of(owed, working, invoice.lines)

    stack = stacks.get_or_insert_by(line.product, () => {
      rules.stack(invoice.district, invoice.sale_date, line.product)
    })

    lot = lot_of(line)
    on_lot = match line.price_is {
      :net => stack.taxes_on(lot)
      :gross => stack.taxes_within(lot)
    }

    proof stack_follows_tables(stack, place, line, invoice.sale_date, on_lot.item)
    proof authorities_get_their_taxes(stack, place, line, invoice.sale_date, on_lot)
    spec before = owed
    push_line(edit owed, on_lot.amounts, line.quantity.sign())
    proof one_more_line(before, owed, working, invoice.lines, on_lot)
    spec working = Working { place, items: working.items + [on_lot.item] }
  }

  prove every a, authority in place.authorities {
    are_equal(values(owed[a]), working.owed_to(authority, invoice))
  } by {
    columns_are_owed(owed, working, invoice, a)
  }

  ExactTaxes { owed, working: proof_only(working) }
}

// A line's items, without its sign. A line of none is priced as one item, and its sign is zero.
fn lot_of(line: Line) -> Lot {
  proved require has_fair_discount(line)
  claim result.unit_price() == item_price(line)

  count = max(i128(line.quantity).abs(), 1)
  Lot { cents: line.unit_price * count - line.discount, count }
}

// Adds a line to each authority's column.
fn push_line(edit owed: List<List<Exact>>, on_lot: [Exact], sign: Int) {
  proved require on_lot.size == owed.size
  claim owed.size == old owed.size
  claim every a in 0..owed.size { has_one_more(owed[a], (old owed)[a], on_lot[a], sign) }

  for a, tax in on_lot { owed[a].push(tax.times(sign)) }
}

fn settle(lines: [Line], authorities: [Authority], owed: [List<Exact>]) -> Assessment
    fails TooLarge {
  proved require owed.size == authorities.size and every each in owed { each.size == lines.size }
  claim if succeeds {
    result.authorities == authorities.map(authority => authority.name)
  }

  claim if succeeds {
    every a, authority in authorities {
      is_rounded_for(authority, column(result, a), values(owed[a]))
    }
  }

  claim if succeeds { is_balanced(result) and result.lines.size == lines.size }
  claim if succeeds {
    every at, line in lines {
      price_in(result.lines[at], line.price_is) == line_price(line)
    }
  }

  claim if fails { not fits(bulk_of(lines, owed)) }

  proof columns_fit(lines, owed)
  columns = round_taxes(lines, authorities, owed)
  proof lines_fit(lines, owed, columns)
  amounts = List.filled_by(lines.size, at => {
    line = lines[at]
    proof sum_is_smaller(taxes_at(columns, at))
    balance(line.price(), line.price_is, columns.map(each => each[at]))
  })

  prove every at, line in amounts {
    adds_up(line, authorities.size)
      and every a in 0..columns.size { line.taxes[a] == columns[a][at] }
  }

  prove every at, line in amounts { weight(line) <= weight_at(lines, columns, at) } by {
    prove line.taxes == taxes_at(columns, at)
  }

  proof weights_add_up(amounts, lines, columns)
  proof totals_fit(amounts, authorities.size)
  total = add_up(amounts, authorities.size)
  assessment = Assessment {
    authorities: authorities.map(authority => authority.name),
    lines: amounts,
    total,
  }

  prove every a in 0..columns.size { column(assessment, a) == columns[a] }
  assessment
}
