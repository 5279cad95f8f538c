part of salestax

proof fn stack_follows_tables(stack: Stack, place: Place, line: Line, day: Date, item: Item) {
  require is_stack_of(stack, place, line.product, day),
    stack.charges(item, item_price(line), line.price_is)
  claim place.charges(item, line, day)

  prove every at, levy in stack.levies {
    levy.below(item.taxes)
      == place.under(place.taxes[at]).sum(lower => item.taxes.get(lower) else 0)
  } by {
    permutation_sum(
      levy.on_top_of,
      place.under(place.taxes[at]),
      lower => item.taxes.get(lower) else 0,
    )
  }
}

spec fn scaled(amount: Exact, sign: Int) -> Fraction {
  Fraction { top: amount.numerator.value() * sign, bottom: amount.denominator.value() }
}

proof fn authorities_get_their_taxes(
  stack: Stack,
  place: Place,
  line: Line,
  day: Date,
  owed: Owed,
) {
  require is_stack_of(stack, place, line.product, day),
    stack.collects(owed, item_price(line).bottom)
  require owed.item.parts > 0, owed.item.taxes.size == place.taxes.size
  require has_no_repeats(place.authorities.map(authority => authority.name))
  claim every a, authority in place.authorities {
    scaled(owed.amounts[a], line.quantity.sign())
      .equals(place.owed_to(authority, owed.item, line.quantity))
  } by {
    prove every b, other in place.authorities { (other.name == authority.name) == (a == b) }

    sum_same(
      range_list(0, place.taxes.size),
      at => part_for(a, stack.levies, owed.item.taxes, at),
      at => place.part_for(authority, owed.item, at),
    )
  }
}

spec fn has_one_more(after: [Exact], before: [Exact], on_lot: Exact, sign: Int) -> Bool {
  after.size == before.size + 1
    and after[..before.size] == before
    and after[before.size].value() == scaled(on_lot, sign)
}

// Whether each authority's column has what it's owed on the items so far.
spec fn has_columns_of(owed: [List<Exact>], working: Working, lines: [Line]) -> Bool {
  opaque
  owed.size == working.place.authorities.size
    and working.items.size <= lines.size
    and every a, authority in working.place.authorities {
      owed[a].size == working.items.size and every at, item in working.items {
        owed[a][at].value().equals(working.place.owed_to(authority, item, lines[at].quantity))
      }
    }
}

proof fn one_more_line(
  before: [List<Exact>],
  after: [List<Exact>],
  working: Working,
  lines: [Line],
  on_lot: Owed,
) {
  require has_columns_of(before, working, lines), working.items.size < lines.size
  require after.size == before.size,
    on_lot.amounts.size == before.size,
    before.size == working.place.authorities.size

  spec quantity = lines[working.items.size].quantity

  require every a in 0..after.size {
    has_one_more(after[a], before[a], on_lot.amounts[a], quantity.sign())
  }

  require every a, authority in working.place.authorities {
    scaled(on_lot.amounts[a], quantity.sign())
      .equals(working.place.owed_to(authority, on_lot.item, quantity))
  }

  claim has_columns_of(after, Working { ..working, items: working.items + [on_lot.item] }, lines)
}

proof fn columns_are_owed(owed: [List<Exact>], working: Working, invoice: Invoice, a: Int) {
  require has_columns_of(owed, working, invoice.lines),
    0 <= a < owed.size,
    a < working.place.authorities.size
  claim are_equal(values(owed[a]), working.owed_to(working.place.authorities[a], invoice))
}

proof fn working_is_rounded(
  sale: Assessment,
  owed: [List<Exact>],
  working: Working,
  invoice: Invoice,
) {
  spec authorities = working.place.authorities

  require owed.size == authorities.size
  require sale.authorities == authorities.map(authority => authority.name)
  require every a, authority in authorities {
    are_equal(values(owed[a]), working.owed_to(authority, invoice))
      and is_rounded_for(authority, column(sale, a), values(owed[a]))
  }

  claim working.rounds_to(sale, invoice)

  prove every a, authority in authorities {
    is_rounded_for(authority, column(sale, a), working.owed_to(authority, invoice))
  } by {
    equals_settle_alike(
      values(owed[a]),
      working.owed_to(authority, invoice),
      authority,
      column(sale, a),
    )
  }
}

proof fn sales_are_plausible(sale: Assessment, invoice: Invoice) {
  require sale.lines.size == invoice.lines.size,
    is_balanced(sale),
    goes_with_the_goods(sale, invoice)
  require every at, line in invoice.lines { keeps_price(sale.lines[at], line) }
  claim is_plausible(sale, invoice.lines)
}
