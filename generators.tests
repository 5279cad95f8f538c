// Makes up tables, invoices and returns. They draw on few days, prices and rates, so that periods
// meet, prices land on thresholds, and amounts tie.

import random { Rng }
import time { Date }
import ./dated { Period }
import ./exact { Rounding }
import ./helpers { add, day, least, most }
import ./invoice { Amounts, Assessment, Basis, Invoice, Line, Return }
import ./tables { Authority, District, Exemption, Rate, Scope, Tables, Tax, Taxed, Threshold }

pub const products: List<Text> = ["tools", "bread", "coats"]
const districts: List<Text> = ["town", "port", "moor"]
const days = 6

pub fn pick<T: Copy + Owned>(edit rng: Rng, choices: [T]) -> T { choices[rng.below(choices.size)] }

fn any_huge(edit rng: Rng) -> Int { (most >> pick(edit rng, [0, 0, 1, 2, 31])) - rng.below(3) }

// The days run over a new year.
fn nth_day(n: Int) -> Date { day("2026-12-29").plus_days(n) else never }

// Returns periods that cover each day once, in any order.
fn any_periods(edit rng: Rng) -> List<Period> {
  var periods = List<Period>(), first = 0
  for n in 0..days {
    if rng.below(3) > 0 { continue }
    periods.push(Period { first: nth_day(first), last: nth_day(n) })
    first = n + 1
  }

  periods.push(Period { first: nth_day(first) })
  rng.shuffle(edit periods)
  periods
}

fn any_tax(edit rng: Rng, name: Str, authority: Str, earlier: [Tax]) -> Tax {
  var tax = Tax { name, authority, rates: [] }
  tax.on_top_of = earlier.filter(_ => rng.below(2) == 0).map(lower => lower.name)
  for period in any_periods(edit rng) {
    rates = [0, 50_000, 100_000, 250_000, 500_000, 1_500_000, rng.below(200_000)]
    tax.rates.push(Rate { period, millionths: pick(edit rng, rates) })
  }

  for product in products.map(each => some(each)) + [none] {
    for period in any_periods(edit rng) {
      if product is some(text) and rng.below(6) == 0 {
        tax.exemptions.push(Exemption { period, product: text })
      }

      if rng.below(4) > 0 { continue }
      (unit_price, taxed) = (pick(edit rng, [0, 20, 21, 100]), pick(edit rng, Taxed.all))
      tax.thresholds.push(Threshold { period, product, unit_price, taxed })
    }
  }

  tax
}

pub fn any_tables(edit rng: Rng) -> Tables {
  authorities = List.filled_by(3, n => Authority {
    name: "authority {n}",
    rounds_by: pick(edit rng, Scope.all),
    rounding: pick(edit rng, Rounding.all),
  })

  var taxes = List<Tax>()
  for n in 0..5 {
    taxes.push(any_tax(edit rng, "tax {n}", pick(edit rng, authorities).name, taxes))
  }

  places = districts.map(name => {
    var charged = taxes.filter(_ => rng.below(4) > 0).map(tax => tax.name)
    rng.shuffle(edit charged)
    District { name, taxes: charged }
  })

  rng.shuffle(edit taxes)
  Tables { products, authorities, taxes, districts: places }
}

pub fn any_huge_tables(edit rng: Rng) -> Tables {
  var tables = any_tables(edit rng)
  for edit tax in tables.taxes {
    for edit row in tax.rates {
      if rng.below(16) == 0 { row.millionths = any_huge(edit rng) }
    }

    for edit row in tax.thresholds {
      if rng.below(2) == 0 { row.unit_price = any_huge(edit rng) }
    }
  }

  tables
}

// Makes one change, which is often a mistake.
pub fn tamper(edit rng: Rng, edit tables: Tables) {
  period = Period { first: nth_day(rng.below(days)), last: nth_day(rng.below(days)) }
  product = pick(edit rng, products + ["toys"])
  name = "tax {rng.below(6)}"
  at = rng.below(tables.taxes.size)
  match rng.below(12) {
    0 => tables.products.push(product)
    1 => tables.authorities.push(Authority { ..tables.authorities[0], name: "authority {at}" })
    2 => tables.districts.push(District { name: pick(edit rng, districts + ["moon"]), taxes: [] })
    3 => tables.districts[rng.below(districts.size)].taxes.push(name)
    4 => tables.taxes[at].name = name
    5 => tables.taxes[at].authority = "authority {rng.below(5)}"
    6 => tables.taxes[at].rates[0].period = period
    7 => tables.taxes[at].exemptions.push(Exemption { period, product })
    8 => tables.taxes[at].thresholds.push(Threshold {
      period,
      product,
      unit_price: 9,
      taxed: :excess,
    })
    9 => tables.taxes[at].thresholds.push(Threshold {
      period,
      product: none,
      unit_price: 9,
      taxed: :excess,
    })
    else => tables.taxes[at].on_top_of.push(name)
  }
}

pub fn any_invoice(edit rng: Rng) -> Invoice {
  lines = List.filled_by(rng.below(7), _ => {
    prices = [rng.below(3), 19 + rng.below(4), 100, rng.below(300), rng.below(1_000_000_000_000)]
    Line {
      product: pick(edit rng, products),
      quantity: pick(edit rng, [1, 1, 1, -1, 0, rng.below(2001) - 1000]),
      unit_price: pick(edit rng, prices),
      price_is: pick(edit rng, Basis.all),
    }
  })

  Invoice { district: pick(edit rng, districts), sale_date: nth_day(rng.below(days)), lines }
}

// An invoice with a few of most items, so that their shares often end in half a cent.
pub fn any_basket(edit rng: Rng) -> Invoice {
  var invoice = any_invoice(edit rng)
  for edit line in invoice.lines { line.quantity *= 1 + rng.below(8) }
  invoice
}

pub fn any_huge_invoice(edit rng: Rng) -> Invoice {
  var invoice = any_invoice(edit rng)
  for edit line in invoice.lines {
    if rng.below(3) == 0 { line.unit_price = any_huge(edit rng) }
    if rng.below(12) == 0 { line.quantity = pick(edit rng, [any_huge(edit rng), least]) }
  }

  // Returns can bring the total back within the limit, from a running total that's beyond it.
  if rng.below(2) == 0 {
    invoice.lines += invoice.lines.map(line => Line { ..line, quantity: -line.quantity.sign() })
  }

  invoice
}

// Takes a discount off about half of the lines. Some leave nothing, or put the items a fraction of
// a cent from a threshold.
pub fn discounted(edit rng: Rng, take invoice: Invoice) -> Invoice {
  for edit line in invoice.lines {
    if rng.below(2) == 0 { continue }
    count = i128(line.quantity).abs()
    lower = pick(edit rng, [0, 20, 21, 100, line.unit_price / 2, line.unit_price])
    off = (line.unit_price - lower) * count + pick(edit rng, [-1, 0, 1, rng.below(50)])
    line.discount = Int(max(0, min(off, min(line.unit_price * count, most))))
  }

  invoice
}

// May leave days with no rate, and have the invoice name what isn't there or take a bad discount.
pub fn spoil(edit rng: Rng, edit tables: Tables, edit invoice: Invoice) {
  for edit tax in tables.taxes { tax.rates.retain(_ => rng.below(10) > 0) }
  for edit line in invoice.lines {
    if rng.below(16) == 0 { line.product = "toys" }
    if rng.below(12) == 0 {
      price = (line.unit_price * line.quantity).abs()
      line.discount = pick(edit rng, [-1, least, most, price, price + 1])
    }
  }

  if rng.below(10) == 0 { invoice.district = "moon" }
  if rng.below(10) == 0 { invoice.sale_date = nth_day(pick(edit rng, [-1, 1_000_000])) }
}

// Each line comes with its opposite, so the sale's total is zero, and a part of it may not fit.
pub fn any_huge_sale(edit rng: Rng) -> (Invoice, Assessment) {
  var invoice = Invoice { district: "moon", sale_date: nth_day(0), lines: [] }
  var rows = List<Amounts>()
  for _ in 0..=rng.below(3) {
    quantity = pick(edit rng, [2, 7, any_huge(edit rng)])
    discount = pick(edit rng, [0, 0, 1, most - 3])
    unit_price = Int((i128(any_huge(edit rng)) + discount) / quantity)
    full_price = i128(unit_price) * quantity
    price_is = pick(edit rng, Basis.all)
    line = Line {
      product: "toys",
      quantity,
      unit_price,
      price_is,
      discount: Int(min(discount, full_price)),
    }

    price = Int(full_price - line.discount)

    // The side that isn't the price is at the limit, or well short of it.
    room = if price_is is :net { most - price } else { most }
    first = room / pick(edit rng, [1, 2, 3])
    second = if price_is is :net { room - first } else { pick(edit rng, [price / 3, price]) }
    (net, gross) = if price_is is :net { (price, most) } else { (price - first - second, price) }
    for sign in [1, -1] {
      invoice.lines.push(Line { ..line, quantity: sign * quantity })
      rows.push(Amounts {
        net: sign * net,
        taxes: [sign * first, sign * second],
        gross: sign * gross,
      })
    }
  }

  sale = Assessment {
    authorities: ["a", "b"],
    lines: rows,
    total: Amounts { net: 0, taxes: [0, 0], gross: 0 },
  }

  (invoice, sale)
}

// Makes one change to an assessment or its invoice, after which they seldom match.
pub fn damage(edit rng: Rng, edit invoice: Invoice, edit sale: Assessment) {
  at = rng.below(invoice.lines.size)
  change = pick(edit rng, [1, -1])
  match rng.below(9) {
    0 => _ = invoice.lines.pop()
    1 => invoice.lines[at].quantity *= pick(edit rng, [-1, 0, 2])
    2 => invoice.lines[at].price_is = pick(edit rng, Basis.all)
    3 => sale.lines[at].gross += change
    4 => sale.total.net += change
    5 => sale.lines[at].taxes.push(0)
    6 => _ = sale.authorities.pop()
    7 => invoice.lines[at].discount += change
    else => {
      // Everything still adds up, but the tax may now go the wrong way.
      more = Amounts {
        net: 0,
        taxes: sale.authorities.map(_ => change),
        gross: change * sale.authorities.size,
      }

      add(edit sale.lines[at], more)
      add(edit sale.total, more)
    }
  }
}

// Splits a whole sale among four returns, any of which may be empty or name a line several times.
pub fn any_returns(edit rng: Rng, invoice: Invoice) -> List<List<Return>> {
  var returns = List.filled(4, List<Return>())
  for at, line in invoice.lines {
    var left = line.quantity
    for divisor in [0, 2, 2, 3, 7] {
      count = if divisor == 0 { left.sign() * rng.below(2) } else { left / divisor }
      if rng.below(2) == 0 { continue }
      returns[rng.below(4)].push(Return { line: at, count })
      left -= count
    }

    returns[rng.below(4)].push(Return { line: at, count: left })
  }

  for edit entries in returns { rng.shuffle(edit entries) }
  returns
}

// The first two returns may have some more entries, which are often mistakes.
pub fn any_faulty_returns(edit rng: Rng, invoice: Invoice) -> List<List<Return>> {
  var returns = any_returns(edit rng, invoice)
  for _ in 0..rng.below(4) {
    count = pick(edit rng, [0, 1, -1, 3, most, least])
    line = if rng.below(6) == 0 { -1 } else { rng.below(invoice.lines.size + 1) }
    returns[rng.below(2)].push(Return { line, count })
  }

  returns
}
