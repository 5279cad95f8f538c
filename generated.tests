// Tries the library on made-up tables and invoices. They draw on few days, prices and rates, so
// that periods meet, prices land on thresholds, and amounts tie.

import random { Rng }
import time { Date }
import ./dated { Period }
import ./exact { Rounding }
import ./helpers { day }
import ./invoice {
  Amounts, Assessment, BadAssessment, BadInvoice, BadReturn, Basis, Invoice, Line, Return,
}
import ./model {
  assessment_faults, expected, expected_note, expected_standing, invoice_faults, return_faults,
  table_faults,
}
import ./rulebook { Rulebook, compile }
import ./salestax { assess, credit_note, partial_credit_note, still_standing }
import ./tables {
  Authority, BadTables, District, Exemption, Rate, Scope, Tables, Tax, Taxed, Threshold,
}

const products: List<Text> = ["tools", "bread", "coats"]
const districts: List<Text> = ["town", "port", "moor"]
const days = 6

fn pick<T: Copy + Owned>(edit rng: Rng, choices: [T]) -> T { choices[rng.below(choices.size)] }

// The days run over a new year.
fn nth_day(n: Int) -> Date { day("2026-12-29").plus_days(n) else never }

// Returns periods that cover each day once, in any order.
fn any_periods(edit rng: Rng) -> List<Period> {
  var periods = List<Period>(), first = 0
  for n in 0..days {
    if rng.below(3) > 0 { continue }
    periods.push(Period { first: nth_day(first), last: nth_day(n) })
    first = n + 1
  }

  periods.push(Period { first: nth_day(first) })
  rng.shuffle(edit periods)
  periods
}

fn any_tax(edit rng: Rng, name: Str, authority: Str, earlier: [Tax]) -> Tax {
  var tax = Tax { name, authority, rates: [] }
  tax.on_top_of = earlier.filter(_ => rng.below(2) == 0).map(lower => lower.name)
  for period in any_periods(edit rng) {
    rates = [0, 50_000, 100_000, 250_000, 500_000, 1_500_000, rng.below(200_000)]
    tax.rates.push(Rate { period, millionths: pick(edit rng, rates) })
  }

  for product in products.map(each => some(each)) + [none] {
    for period in any_periods(edit rng) {
      if product is some(text) and rng.below(6) == 0 {
        tax.exemptions.push(Exemption { period, product: text })
      }

      if rng.below(4) > 0 { continue }
      (unit_price, taxed) = (pick(edit rng, [0, 20, 21, 100]), pick(edit rng, Taxed.all))
      tax.thresholds.push(Threshold { period, product, unit_price, taxed })
    }
  }

  tax
}

fn any_tables(edit rng: Rng) -> Tables {
  authorities = List.filled_by(3, n => Authority {
    name: "authority {n}",
    rounds_by: pick(edit rng, Scope.all),
    rounding: pick(edit rng, Rounding.all),
  })

  var taxes = List<Tax>()
  for n in 0..5 {
    taxes.push(any_tax(edit rng, "tax {n}", pick(edit rng, authorities).name, taxes))
  }

  places = districts.map(name => {
    var charged = taxes.filter(_ => rng.below(4) > 0).map(tax => tax.name)
    rng.shuffle(edit charged)
    District { name, taxes: charged }
  })

  rng.shuffle(edit taxes)
  Tables { products, authorities, taxes, districts: places }
}

fn any_invoice(edit rng: Rng) -> Invoice {
  lines = List.filled_by(rng.below(7), _ => {
    prices = [rng.below(3), 19 + rng.below(4), 100, rng.below(300), rng.below(1_000_000_000_000)]
    Line {
      product: pick(edit rng, products),
      quantity: pick(edit rng, [1, 1, 1, -1, 0, rng.below(2001) - 1000]),
      unit_price: pick(edit rng, prices),
      price_is: pick(edit rng, Basis.all),
    }
  })

  Invoice { district: pick(edit rng, districts), sale_date: nth_day(rng.below(days)), lines }
}

// Takes a discount off about half of the lines. Some leave nothing, or put the items a fraction of
// a cent from a threshold.
fn discounted(edit rng: Rng, take invoice: Invoice) -> Invoice {
  for edit line in invoice.lines {
    if rng.below(2) == 0 { continue }
    count = i128(line.quantity).abs()
    lower = pick(edit rng, [0, 20, 21, 100, line.unit_price / 2, line.unit_price])
    off = (line.unit_price - lower) * count + pick(edit rng, [-1, 0, 1, rng.below(50)])
    line.discount = Int(max(0, min(off, min(line.unit_price * count, most))))
  }

  invoice
}

// Compares the library with the plain version, and returns the refusal if there is one. Nothing
// says which fault is reported of an invoice that has several.
fn compare(tables: Tables, rules: Rulebook, invoice: Invoice) -> BadInvoice? {
  faults = invoice_faults(tables, invoice)
  assessment = assess(rules, invoice) catch problem {
    if faults.is_empty() {
      expect problem is :too_large and expected(tables, invoice) is none
    } else {
      expect faults.has(problem)
    }

    return problem
  }

  expect faults == []
  expect expected(tables, invoice) == assessment
  none
}

test "the library agrees with the plain version" (seed: Int) {
  var rng = random.new(seed)
  tables = any_tables(edit rng)
  rules = compile(tables)
  for _ in 0..4 { expect compare(tables, rules, any_invoice(edit rng)) is none }
}

test "it agrees on discounted lines too" (seed: Int) {
  var rng = random.new(seed)
  tables = any_tables(edit rng)
  rules = compile(tables)
  for _ in 0..4 {
    invoice = any_basket(edit rng)
    expect compare(tables, rules, discounted(edit rng, invoice)) is none
  }
}

test "a discount that divides by the quantity is the same as a lower unit price" (seed: Int) {
  var rng = random.new(seed)
  rules = compile(any_tables(edit rng))
  plain = any_basket(edit rng)
  lines = plain.lines.map(line => {
    off = rng.below(200)
    Line { ..line, unit_price: line.unit_price + off, discount: off * line.quantity.abs() }
  })

  expect assess(rules, Invoice { ..plain, lines }) == assess(rules, plain)
}

// Compares an invoice that may name what isn't there, on tables that have days with no rate.
fn compare_faulty(seed: Int) -> BadInvoice? {
  var rng = random.new(seed)
  var tables = any_tables(edit rng), invoice = any_invoice(edit rng)
  for edit tax in tables.taxes { tax.rates.retain(_ => rng.below(10) > 0) }
  for edit line in invoice.lines {
    if rng.below(16) == 0 { line.product = "toys" }
    if rng.below(12) == 0 {
      price = (line.unit_price * line.quantity).abs()
      line.discount = pick(edit rng, [-1, -most - 1, most, price, price + 1])
    }
  }

  if rng.below(10) == 0 { invoice.district = "moon" }
  if rng.below(10) == 0 { invoice.sale_date = nth_day(pick(edit rng, [-1, 1_000_000])) }
  compare(tables, compile(tables), invoice)
}

test "an invoice is refused just if it has a fault, and for one that it has" (seed: Int) {
  _ = compare_faulty(seed)
}

test "the faulty invoices have every kind of fault, and some have none" {
  refusals = List.filled_by(60, seed => compare_faulty(seed))
  expect refusals.any(each => each is some(:unknown_district(_)))
  expect refusals.any(each => each is some(:unknown_product(_)))
  expect refusals.any(each => each is some(:no_rate(_)))
  expect refusals.any(each => each is some(:bad_discount(_)))
  expect refusals.any(each => each is none)
}

// Makes one change, which is often a mistake.
fn tamper(edit rng: Rng, edit tables: Tables) {
  period = Period { first: nth_day(rng.below(days)), last: nth_day(rng.below(days)) }
  product = pick(edit rng, products + ["toys"])
  name = "tax {rng.below(6)}"
  at = rng.below(tables.taxes.size)
  match rng.below(12) {
    0 => tables.products.push(product)
    1 => tables.authorities.push(Authority { ..tables.authorities[0], name: "authority {at}" })
    2 => tables.districts.push(District { name: pick(edit rng, districts + ["moon"]), taxes: [] })
    3 => tables.districts[rng.below(districts.size)].taxes.push(name)
    4 => tables.taxes[at].name = name
    5 => tables.taxes[at].authority = "authority {rng.below(5)}"
    6 => tables.taxes[at].rates[0].period = period
    7 => tables.taxes[at].exemptions.push(Exemption { period, product })
    8 => tables.taxes[at].thresholds.push(Threshold {
      period,
      product,
      unit_price: 9,
      taxed: :excess,
    })
    9 => tables.taxes[at].thresholds.push(Threshold {
      period,
      product: none,
      unit_price: 9,
      taxed: :excess,
    })
    else => tables.taxes[at].on_top_of.push(name)
  }
}

// Compares tables that have been tampered with, and returns the refusal if there is one.
fn compare_tampered(seed: Int) -> BadTables? {
  var rng = random.new(seed)
  var tables = any_tables(edit rng)
  for _ in 0..=rng.below(2) { tamper(edit rng, edit tables) }
  faults = table_faults(tables)
  rules = compile(tables) catch problem {
    expect faults.has(problem)
    return problem
  }

  expect faults == []
  _ = compare(tables, rules, any_invoice(edit rng))
  none
}

test "tables are refused just if they have a fault, and for one that they have" (seed: Int) {
  _ = compare_tampered(seed)
}

test "the tampered tables have every kind of fault, and some have none" {
  refusals = List.filled_by(100, seed => compare_tampered(seed))
  expect refusals.any(each => each is some(:repeated(_)))
  expect refusals.any(each => each is some(:unknown(_)))
  expect refusals.any(each => each is some(:backward(_)))
  expect refusals.any(each => each is some(:overlapping(_)))
  expect refusals.any(each => each is some(:circular(_)))
  expect refusals.any(each => each is none)
}

const most = Int.max_value()

fn any_huge(edit rng: Rng) -> Int { (most >> pick(edit rng, [0, 0, 1, 2, 31])) - rng.below(3) }

test "huge prices, quantities, rates and thresholds are exact, or refused" (seed: Int) {
  var rng = random.new(seed)
  var tables = any_tables(edit rng)
  for edit tax in tables.taxes {
    for edit row in tax.rates {
      if rng.below(16) == 0 { row.millionths = any_huge(edit rng) }
    }

    for edit row in tax.thresholds {
      if rng.below(2) == 0 { row.unit_price = any_huge(edit rng) }
    }
  }

  rules = compile(tables)
  for _ in 0..3 {
    var invoice = any_invoice(edit rng)
    for edit line in invoice.lines {
      if rng.below(3) == 0 { line.unit_price = any_huge(edit rng) }
      if rng.below(12) == 0 {
        line.quantity = pick(edit rng, [any_huge(edit rng), -most - 1])
      }
    }

    // Returns can bring the total back within the limit, from a running total that's beyond it.
    if rng.below(2) == 0 {
      invoice.lines += invoice.lines.map(line => Line { ..line, quantity: -line.quantity.sign() })
    }

    _ = compare(tables, rules, invoice)
    _ = compare(tables, rules, discounted(edit rng, invoice))
  }
}

fn with_last_price(take invoice: Invoice, unit_price: Int) -> Invoice {
  invoice.lines[invoice.lines.size - 1].unit_price = unit_price
  invoice
}

test "the last cent that fits is accepted, and the next is refused" (seed: Int) {
  var rng = random.new(seed)
  tables = any_tables(edit rng)
  rules = compile(tables)
  var invoice = any_invoice(edit rng)
  (quantity, price_is) = (pick(edit rng, [2, -2, 7]), pick(edit rng, Basis.all))
  invoice.lines.push(Line { product: pick(edit rng, products), quantity, unit_price: 0, price_is })

  var fits = 0, too_large = most
  while too_large - fits > 1 {
    price = fits + (too_large - fits) / 2
    outcome = some(assess(rules, with_last_price(invoice, price))) catch _ { none }
    if outcome is none { too_large = price } else { fits = price }
  }

  expect compare(tables, rules, with_last_price(invoice, fits)) is none
  expect compare(tables, rules, with_last_price(invoice, too_large)) is some(:too_large)
}

test "returning every item gives exactly the credit note" (seed: Int) {
  var rng = random.new(seed)
  rules = compile(any_tables(edit rng))
  plain = any_invoice(edit rng)
  sale = discounted(edit rng, plain)
  returns = Invoice {
    ..sale,
    lines: sale.lines.map(line => Line { ..line, quantity: -line.quantity }),
  }

  expect assess(rules, returns) == credit_note(assess(rules, sale))
}

test "no authority pays toward a sale, and rounding costs a seller under a cent for each" (
  seed: Int,
) {
  var rng = random.new(seed)
  rules = compile(any_tables(edit rng))
  invoice = any_invoice(edit rng)
  for at, amounts in assess(rules, invoice).lines {
    sign = invoice.lines[at].quantity.sign() * invoice.lines[at].unit_price.sign()
    expect amounts.taxes.all(tax => tax == 0 or tax.sign() == sign)
    expect amounts.net * sign > -max(amounts.taxes.size, 1)
  }
}

test "working back from a gross finds the net that it came from, apart from rounding" (seed: Int) {
  var rng = random.new(seed)
  rules = compile(any_tables(edit rng))
  invoice = any_invoice(edit rng)
  nets = invoice.lines.map(line => Line { ..line, quantity: 1, price_is: :net })
  forward = assess(rules, Invoice { ..invoice, lines: nets })
  grosses = List.filled_by(nets.size, at => Line {
    ..nets[at],
    unit_price: forward.lines[at].gross,
    price_is: :gross,
  })

  // Each authority rounds once each way.
  for at, amounts in assess(rules, Invoice { ..invoice, lines: grosses }).lines {
    expect (amounts.net - nets[at].unit_price).abs() < max(2 * amounts.taxes.size, 1)
  }
}

// Compares both calls with the plain version, and returns the note's refusal if there is one.
fn compare_return(
  invoice: Invoice,
  sale: Assessment,
  earlier: [Return],
  now: [Return],
) -> BadReturn? {
  compare_standing(invoice, sale, earlier + now)
  faults = return_faults(invoice, sale, earlier, now)
  note = partial_credit_note(invoice, sale, earlier, now) catch problem {
    if faults.is_empty() {
      expect problem is :too_large and expected_note(invoice, sale, earlier, now) is none
    } else {
      expect faults.has(problem)
    }

    return problem
  }

  expect faults == []
  expect expected_note(invoice, sale, earlier, now) == note
  none
}

fn compare_standing(invoice: Invoice, sale: Assessment, returns: [Return]) {
  faults = return_faults(invoice, sale, returns, [])
  left = still_standing(invoice, sale, returns) catch problem {
    if faults.is_empty() {
      expect problem is :too_large and expected_standing(invoice, sale, returns) is none
    } else {
      expect faults.has(problem)
    }

    return
  }

  expect faults == []
  expect expected_standing(invoice, sale, returns) == left
}

// Splits a whole sale among four returns, any of which may be empty or name a line several times.
fn any_returns(edit rng: Rng, invoice: Invoice) -> List<List<Return>> {
  var returns = List.filled(4, List<Return>())
  for at, line in invoice.lines {
    var left = line.quantity
    for divisor in [0, 2, 2, 3, 7] {
      count = if divisor == 0 { left.sign() * rng.below(2) } else { left / divisor }
      if rng.below(2) == 0 { continue }
      returns[rng.below(4)].push(Return { line: at, count })
      left -= count
    }

    returns[rng.below(4)].push(Return { line: at, count: left })
  }

  for edit entries in returns { rng.shuffle(edit entries) }
  returns
}

// An invoice with a few of most items, so that their shares often end in half a cent.
fn any_basket(edit rng: Rng) -> Invoice {
  var invoice = any_invoice(edit rng)
  for edit line in invoice.lines { line.quantity *= 1 + rng.below(8) }
  invoice
}

fn add(edit sum: Amounts, more: Amounts) {
  sum.net += more.net
  sum.gross += more.gross
  for a, tax in more.taxes { sum.taxes[a] += tax }
}

test "however a sale comes back, its notes cancel it, and never refund more than was paid" (
  seed: Int,
) {
  var rng = random.new(seed)
  plain = any_basket(edit rng)
  invoice = discounted(edit rng, plain)
  sale = assess(compile(any_tables(edit rng)), invoice)
  var left = copy sale, earlier = List<Return>()
  for now in any_returns(edit rng, invoice) {
    expect compare_return(invoice, sale, earlier, now) is none
    note = partial_credit_note(invoice, sale, earlier, now)
    add(edit left.total, note.total)
    for at, line in invoice.lines {
      add(edit left.lines[at], note.lines[at])
      expect note.lines[at].taxes.all(tax => tax * line.quantity.sign() <= 0)
      expect left.lines[at].taxes.all(tax => tax * line.quantity.sign() >= 0)
    }

    earlier += now
    expect still_standing(invoice, sale, earlier) == left
    expect compare_credit(note) is none and compare_credit(left) is none
  }

  for row in left.lines + [left.total] {
    expect row.net == 0 and row.gross == 0 and row.taxes.all(tax => tax == 0)
  }
}

// Makes one change to an assessment or its invoice, after which they seldom match.
fn damage(edit rng: Rng, edit invoice: Invoice, edit sale: Assessment) {
  at = rng.below(invoice.lines.size)
  change = pick(edit rng, [1, -1])
  match rng.below(9) {
    0 => _ = invoice.lines.pop()
    1 => invoice.lines[at].quantity *= pick(edit rng, [-1, 0, 2])
    2 => invoice.lines[at].price_is = pick(edit rng, Basis.all)
    3 => sale.lines[at].gross += change
    4 => sale.total.net += change
    5 => sale.lines[at].taxes.push(0)
    6 => _ = sale.authorities.pop()
    7 => invoice.lines[at].discount += change
    else => {
      // Everything still adds up, but the tax may now go the wrong way.
      more = Amounts {
        net: 0,
        taxes: sale.authorities.map(_ => change),
        gross: change * sale.authorities.size,
      }

      add(edit sale.lines[at], more)
      add(edit sale.total, more)
    }
  }
}

fn compare_faulty_return(seed: Int) -> BadReturn? {
  var rng = random.new(seed)
  plain = any_basket(edit rng)
  var invoice = discounted(edit rng, plain)
  var sale = assess(compile(any_tables(edit rng)), invoice)
  var returns = any_returns(edit rng, invoice)
  for _ in 0..rng.below(4) {
    count = pick(edit rng, [0, 1, -1, 3, most, -most - 1])
    line = if rng.below(6) == 0 { -1 } else { rng.below(invoice.lines.size + 1) }
    returns[rng.below(2)].push(Return { line, count })
  }

  if invoice.lines.size > 0 and rng.below(3) == 0 { damage(edit rng, edit invoice, edit sale) }
  compare_return(invoice, sale, returns[0], returns[1])
}

test "a return is refused just if it has a fault, and for one that it has" (seed: Int) {
  _ = compare_faulty_return(seed)
}

// Compares a full credit note with the plain version, and returns the refusal if there is one.
fn compare_credit(sale: Assessment) -> BadAssessment? {
  faults = assessment_faults(sale)
  note = credit_note(sale) catch problem {
    expect faults.has(problem)
    return problem
  }

  expect faults == [] and assessment_faults(note) == []
  expect credit_note(note) == sale
  none
}

fn compare_damaged_credit(seed: Int) -> BadAssessment? {
  var rng = random.new(seed)
  var invoice = any_basket(edit rng)
  var sale = assess(compile(any_tables(edit rng)), invoice)
  if invoice.lines.size > 0 { damage(edit rng, edit invoice, edit sale) }
  compare_credit(sale)
}

test "a record is refused for a fault that it has, or crediting its credit note gives it back" (
  record: Assessment,
  seed: Int,
) {
  _ = compare_credit(record)
  _ = compare_damaged_credit(seed)
}

test "the damaged records have every kind of fault, and some have none" {
  refusals = List.filled_by(60, seed => compare_damaged_credit(seed))
  expect refusals.any(each => each is some(:bad_line(_)))
  expect refusals.any(each => each is some(:bad_total))
  expect refusals.any(each => each is none)
}

// Each line comes with its opposite, so the sale's total is zero, and a part of it may not fit.
fn compare_huge_return(seed: Int) -> BadReturn? {
  var rng = random.new(seed)
  var invoice = Invoice { district: "moon", sale_date: nth_day(0), lines: [] }
  var rows = List<Amounts>()
  for _ in 0..=rng.below(3) {
    quantity = pick(edit rng, [2, 7, any_huge(edit rng)])
    discount = pick(edit rng, [0, 0, 1, most - 3])
    unit_price = Int((i128(any_huge(edit rng)) + discount) / quantity)
    full_price = i128(unit_price) * quantity
    price_is = pick(edit rng, Basis.all)
    line = Line {
      product: "toys",
      quantity,
      unit_price,
      price_is,
      discount: Int(min(discount, full_price)),
    }

    price = Int(full_price - line.discount)

    // The side that isn't the price is at the limit, or well short of it.
    room = if price_is is :net { most - price } else { most }
    first = room / pick(edit rng, [1, 2, 3])
    second = if price_is is :net { room - first } else { pick(edit rng, [price / 3, price]) }
    (net, gross) = if price_is is :net { (price, most) } else { (price - first - second, price) }
    for sign in [1, -1] {
      invoice.lines.push(Line { ..line, quantity: sign * quantity })
      rows.push(Amounts {
        net: sign * net,
        taxes: [sign * first, sign * second],
        gross: sign * gross,
      })
    }
  }

  sale = Assessment {
    authorities: ["a", "b"],
    lines: rows,
    total: Amounts { net: 0, taxes: [0, 0], gross: 0 },
  }

  expect compare_credit(sale) is none
  returns = any_returns(edit rng, invoice)
  compare_return(invoice, sale, returns[0], returns[1] + returns[2])
}

test "a huge return is exact, or has an amount that doesn't fit" (seed: Int) {
  expect compare_huge_return(seed) is none | some(:too_large)
}

test "the faulty and huge returns have every kind of fault, and some have none" {
  refusals = List.filled_by(100, seed => compare_faulty_return(seed))
  expect refusals.any(each => each is some(:unknown_line(_)))
  expect refusals.any(each => each is some(:wrong_sign(_)))
  expect refusals.any(each => each is some(:too_many(_)))
  expect refusals.any(each => each is some(:wrong_assessment))
  expect refusals.any(each => each is none)

  huge = List.filled_by(60, seed => compare_huge_return(seed))
  expect huge.any(each => each is some(:too_large)) and huge.any(each => each is none)
}
