// Says what a right assessment is, and a right return, for claims. None of this is built, and it
// calls none of the code.

part proofs/law

import time { Date }
import ./dated { Period }
import ./exact { Cents, fits }
import ./fraction { Fraction, are_equal, equals_round_alike, total, totals_are_equal }
import ./invoice {
  Amounts, Assessment, BadAssessment, BadInvoice, BadReturn, Basis, Invoice, Line, Return,
}
import ./stack { Cutoff }
import ./tables { Authority, District, Millionths, Tables, Tax }

// Whether the amounts follow from the tables and the invoice.
pub spec fn is_right(assessment: Assessment, tables: Tables, invoice: Invoice) -> Bool {
  any working: Working {
    working.is_for(tables, invoice) and working.rounds_to(assessment, invoice)
  }
}

// Whether the invoice really has this problem.
pub spec fn is_fault(problem: BadInvoice, tables: Tables, invoice: Invoice) -> Bool {
  match problem {
    :unknown_district(name) => name == invoice.district
      and every district in tables.districts { district.name != name }
    :unknown_product(name) => not tables.products.has(name)
      and any line in invoice.lines { line.product == name }
    :no_rate(name) => invoice.lines.size > 0 and any place: Place {
      place.is_named(invoice.district, tables) and place.lacks_rate(name, invoice.sale_date)
    }
    :too_large => any working: Working {
      working.is_for(tables, invoice) and not fits(working.bulk(invoice))
    }
    :bad_discount(at) => invoice.lines.get(at) is some(line) and not has_fair_discount(line)
  }
}

// An invoice's exact taxes, as an auditor would ask to see them. It has an item for each line.
pub spec data Working { place: Place, items: List<Item> }

pub spec fn Working.is_for(self, tables: Tables, invoice: Invoice) -> Bool {
  @place.is_named(invoice.district, tables)
    and @items.size == invoice.lines.size
    and every at, line in invoice.lines {
      tables.products.has(line.product) and @place.charges(@items[at], line, invoice.sale_date)
    }
}

pub spec fn Working.rounds_to(self, assessment: Assessment, invoice: Invoice) -> Bool {
  assessment.authorities == @place.authorities.map(authority => authority.name)
    and every a, authority in @place.authorities {
      is_rounded_for(authority, column(assessment, a), @owed_to(authority, invoice))
    }
}

// What an assessment gives one of its authorities on each line.
pub spec fn column(assessment: Assessment, authority: Int) -> [Cents] {
  assessment.lines.map(line => line.taxes.get(authority) else 0)
}

// What an authority is owed on each line.
pub spec fn Working.owed_to(self, authority: Authority, invoice: Invoice) -> [Fraction] {
  opaque

  claim result.size == @items.size
  claim every at, item in @items {
    result[at] == @place.owed_to(authority, item, invoice.lines.get(at)?.quantity else 0)
  }

  range_list(0, @items.size)
    .map(at => @place.owed_to(authority, @items[at], invoice.lines.get(at)?.quantity else 0))
}

// What the prices and taxes come to, if every tax is rounded up and returns are counted as sales.
pub spec fn Working.bulk(self, invoice: Invoice) -> Int {
  invoice.lines.sum(line => line_price(line).abs())
    + @place.authorities.sum(authority => bulk(@owed_to(authority, invoice)))
}

// What some amounts come to if they're all rounded up, and returns are counted as sales.
pub spec fn bulk(amounts: [Fraction]) -> Int { amounts.sum(amount => amount.rounded(:up).abs()) }

// `owed` is what an authority is owed on each line, and `shares` is what it's given.
pub spec fn is_rounded_for(authority: Authority, shares: [Cents], owed: [Fraction]) -> Bool {
  is_close(shares, owed) and match authority.rounds_by {
    :line => every at in 0..owed.size { shares[at] == owed[at].rounded(authority.rounding) }
    :invoice => shares.sum() == total(owed).rounded(authority.rounding)
  }
}

// Each share is less than a cent away from what's owed.
pub spec fn is_close(shares: [Cents], owed: [Fraction]) -> Bool {
  shares.size == owed.size and every at in 0..owed.size { owed[at].is_within_a_cent_of(shares[at]) }
}

// A district's taxes, and the authorities that they're owed to.
pub spec data Place { taxes: List<Tax>, authorities: List<Authority> }

pub spec fn Place.is_named(self, name: Text, tables: Tables) -> Bool {
  any district in tables.districts { district.name == name and @is_district(district, tables) }
}

// Whether it has each of them once and no others, just as the tables give them.
pub spec fn Place.is_district(self, district: District, tables: Tables) -> Bool {
  opaque
  has_no_repeats(@taxes.map(tax => tax.name))
    and has_no_repeats(@authorities.map(authority => authority.name))
    and every name in district.taxes {
      any tax in @taxes { tax.name == name }
    }
    and every tax in @taxes { district.taxes.has(tax.name) and tables.taxes.has(tax) }
    and every tax in @taxes {
      any authority in @authorities { authority.name == tax.authority }
    }
    and every authority in @authorities {
      tables.authorities.has(authority) and any tax in @taxes { tax.authority == authority.name }
    }
}

pub spec fn Place.lacks_rate(self, name: Text, day: Date) -> Bool {
  any tax in @taxes { tax.name == name and rate_on(tax, day) is none }
}

// Whether the item has the line's price, and each tax on it is as its rows for that day say.
pub spec fn Place.charges(self, item: Item, line: Line, day: Date) -> Bool {
  opaque
  item.has_price(item_price(line), line.price_is)
    and item.taxes.size == @taxes.size
    and every at, amount in item.taxes {
      amount >= 0 and @is_tax_on(item, line, day, @taxes[at], amount)
    }
}

pub spec fn Place.is_tax_on(
  self,
  item: Item,
  line: Line,
  day: Date,
  tax: Tax,
  amount: Int,
) -> Bool {
  rate = rate_on(tax, day) else return false
  if is_exempt(tax, line.product, day) { return amount == 0 }
  below = @under(tax).sum(lower => item.taxes.get(lower) else 0)
  item.is_due(amount, rate, threshold_on(tax, line.product, day), below, line.price_is)
}

// Where the taxes are that `tax` is on top of. It leaves out those that the district doesn't have.
pub spec fn Place.under(self, tax: Tax) -> [Int] {
  tax.on_top_of.filter_map(name => @taxes.find_where(lower => lower.name == name))
}

// All of an authority's taxes on a number of items.
pub spec fn Place.owed_to(self, authority: Authority, item: Item, quantity: Int) -> Fraction {
  each_item = range_list(0, @taxes.size).sum(at => @part_for(authority, item, at))
  Fraction { top: each_item * quantity, bottom: max(item.parts, 1) }
}

pub spec fn Place.part_for(self, authority: Authority, item: Item, at: Int) -> Int {
  if @taxes.get(at) is some(tax) and tax.authority == authority.name {
    item.taxes.get(at) else 0
  } else {
    0
  }
}

// The exact net price of one item, and each tax on it. They're in parts, of which a cent has
// `parts`.
pub spec data Item { parts: Int, net: Int, taxes: List<Int> }

pub spec fn Item.gross(self) -> Int { @net + @taxes.sum() }

pub spec fn Item.has_price(self, price: Fraction, price_is: Basis) -> Bool {
  amount = if price_is is :net { @net } else { @gross() }
  @parts > 0 and @net >= 0 and amount * price.bottom == price.top * @parts
}

// Whether a tax on this item is `amount`, if the taxes that it's on top of come to `below`.
pub spec fn Item.is_due(
  self,
  amount: Int,
  millionths: Int,
  threshold: Cutoff?,
  below: Int,
  price_is: Basis,
) -> Bool {
  cutoff = threshold else return amount * 1_000_000 == (@net + below) * millionths
  limit = cutoff.unit_price * @parts
  taxed = if cutoff.taxed is :excess { @net - limit } else { @net }
  if @net > limit { return amount * 1_000_000 == (taxed + below) * millionths }

  // A gross price that no net price reaches is held at the threshold, and pays part of the tax.
  if @net == limit and price_is is :gross {
    return 0 <= amount * 1_000_000 <= (taxed + below) * millionths
  }

  amount == 0
}

pub spec fn rate_on(tax: Tax, day: Date) -> Millionths? {
  tax.rates.first_where(row => is_in_force(row.period, day))?.millionths
}

pub spec fn is_exempt(tax: Tax, product: Text, day: Date) -> Bool {
  any row in tax.exemptions { row.product == product and is_in_force(row.period, day) }
}

pub spec fn threshold_on(tax: Tax, product: Text, day: Date) -> Cutoff? {
  threshold_for(tax, some(product), day) else threshold_for(tax, none, day)
}

pub spec fn threshold_for(tax: Tax, product: Text?, day: Date) -> Cutoff? {
  row = try tax.thresholds.first_where(
    row => row.product == product and is_in_force(row.period, day)
  )
  Cutoff { unit_price: row.unit_price, taxed: row.taxed }
}

pub spec fn is_in_force(period: Period, day: Date) -> Bool {
  period.first <= day and (period.last is none or period.last is some(last) and day <= last)
}

// No name means two things.
pub spec fn is_unambiguous(tables: Tables) -> Bool {
  has_no_repeats(tables.authorities.map(authority => authority.name))
    and has_no_repeats(tables.taxes.map(tax => tax.name))
    and has_no_repeats(tables.districts.map(district => district.name))
}

pub spec fn has_no_repeats(names: [Text]) -> Bool {
  every later in 0..names.size {
    every earlier in 0..later { names[earlier] != names[later] }
  }
}

pub spec fn has_fair_discount(line: Line) -> Bool {
  0 <= line.discount <= (line.unit_price * line.quantity).abs()
}

// A discount brings a line's price toward zero.
pub spec fn line_price(line: Line) -> Int {
  line.unit_price * line.quantity - line.discount * line.quantity.sign()
}

// What each of a line's items costs, with an equal share of the discount off.
pub spec fn item_price(line: Line) -> Fraction {
  count = max(line.quantity.abs(), 1)
  Fraction { top: line.unit_price * count - line.discount, bottom: count }
}

pub spec fn keeps_price(amounts: Amounts, line: Line) -> Bool {
  has_fair_discount(line) and price_in(amounts, line.price_is) == line_price(line)
}

pub spec fn price_in(amounts: Amounts, price_is: Basis) -> Int {
  if price_is is :gross { amounts.gross } else { amounts.net }
}

pub spec fn adds_up(amounts: Amounts, authority_count: Int) -> Bool {
  amounts.taxes.size == authority_count and amounts.net + amounts.taxes.sum() == amounts.gross
}

pub spec fn is_total_of(total: Amounts, lines: [Amounts]) -> Bool {
  total.net == lines.sum(line => line.net)
    and total.gross == lines.sum(line => line.gross)
    and every a in 0..total.taxes.size { total.taxes[a] == lines.sum(line => tax_of(line, a)) }
}

pub spec fn tax_of(amounts: Amounts, authority: Int) -> Int { amounts.taxes.get(authority) else 0 }

// Whether it's the credit note for what comes back `now`. It's the step from what the earlier
// returns have refunded to what they all have.
pub spec fn is_note(
  note: Assessment,
  invoice: Invoice,
  sale: Assessment,
  earlier: [Return],
  now: [Return],
) -> Bool {
  has_form_of(note, sale)
    and sale.lines.size == invoice.lines.size
    and every at, line in invoice.lines {
      price_in(note.lines[at], line.price_is)
          == price_refunded(line, count_on(at, earlier))
            - price_refunded(line, count_on(at, earlier) + count_on(at, now))
        and every a, paid in sale.lines[at].taxes {
          tax_of(note.lines[at], a)
            == prorated(paid, count_on(at, earlier), line.quantity)
              - prorated(paid, count_on(at, earlier) + count_on(at, now), line.quantity)
        }
    }
}

// Whether it's the sale, less what these returns have refunded.
pub spec fn is_standing(
  left: Assessment,
  invoice: Invoice,
  sale: Assessment,
  entries: [Return],
) -> Bool {
  has_form_of(left, sale)
    and sale.lines.size == invoice.lines.size
    and every at, line in invoice.lines {
      price_in(left.lines[at], line.price_is)
          == line_price(line) - price_refunded(line, count_on(at, entries))
        and every a, paid in sale.lines[at].taxes {
          tax_of(left.lines[at], a) == paid - prorated(paid, count_on(at, entries), line.quantity)
        }
    }
}

// How much of a line's price has been refunded, once `count` of its items have come back.
pub spec fn price_refunded(line: Line, count: Int) -> Int {
  count * line.unit_price - prorated(line.discount, count, line.quantity) * line.quantity.sign()
}

// The part of a line's tax or discount that goes with `count` of its `quantity` items.
pub spec fn prorated(amount: Int, count: Int, quantity: Int) -> Int {
  opaque
  if quantity == 0 { return 0 }
  Fraction { top: amount * count.abs(), bottom: quantity.abs() }.rounded(:half_even)
}

pub spec fn count_on(line: Int, entries: [Return]) -> Int {
  entries.sum(entry => if entry.line == line { entry.count } else { 0 })
}

pub spec fn has_form_of(part: Assessment, sale: Assessment) -> Bool {
  part.authorities == sale.authorities and part.lines.size == sale.lines.size and is_balanced(part)
}

pub spec fn is_balanced(assessment: Assessment) -> Bool {
  every amounts in assessment.lines { adds_up(amounts, assessment.authorities.size) }
    and adds_up(assessment.total, assessment.authorities.size)
    and is_total_of(assessment.total, assessment.lines)
}

// Whether the assessment really has this problem.
pub spec fn is_assessment_fault(problem: BadAssessment, sale: Assessment) -> Bool {
  match problem {
    :bad_line(at) => sale.lines.get(at) is some(line) and not adds_up(line, sale.authorities.size)
    :bad_total =>
      sale.total.taxes.size != sale.authorities.size or not is_total_of(sale.total, sale.lines)
  }
}

// Whether the assessment could be for these lines, as far as can be told without the tables.
pub spec fn is_plausible(sale: Assessment, lines: [Line]) -> Bool {
  sale.lines.size == lines.size
    and is_balanced(sale)
    and every at, line in lines { is_plausible_on(sale.lines[at], line) }
}

pub spec fn is_plausible_on(amounts: Amounts, line: Line) -> Bool {
  keeps_price(amounts, line)
    and every tax in amounts.taxes { tax == 0 or tax.sign() == line.quantity.sign() }
}

// Whether all of these can come back from a sale of these lines.
pub spec fn are_allowed(entries: [Return], lines: [Line]) -> Bool {
  every entry in entries {
    0 <= entry.line < lines.size
      and (entry.count == 0 or entry.count.sign() == lines[entry.line].quantity.sign())
  } and every at, line in lines { count_on(at, entries).abs() <= line.quantity.abs() }
}

spec fn goes_against(entry: Return, lines: [Line]) -> Bool {
  line = lines.get(entry.line) else return false
  entry.count < 0 < line.quantity or line.quantity < 0 < entry.count
}

// Whether the returns really have this problem. Only the first three kinds can be theirs.
pub spec fn is_return_fault(problem: BadReturn, entries: [Return], lines: [Line]) -> Bool {
  match problem {
    :unknown_line(at) => not 0 <= at < lines.size and any entry in entries { entry.line == at }
    :wrong_sign(at) => any entry in entries { entry.line == at and goes_against(entry, lines) }
    :too_many(at) => 0 <= at < lines.size
      and (count_on(at, entries).abs() > lines[at].quantity.abs()
        or lines[at].quantity == 0
          and any entry in entries { entry.line == at and entry.count != 0 })
    :wrong_assessment | :too_large => false
  }
}
