// Tries the library on what generators.tests makes up, mostly against the plain version.

import random
import ./generators {
  any_basket, any_faulty_returns, any_huge_invoice, any_huge_sale, any_huge_tables, any_invoice,
  any_returns, any_tables, damage, discounted, pick, products, spoil, tamper,
}
import ./helpers { add, most }
import ./invoice { Assessment, BadAssessment, BadInvoice, BadReturn, Basis, Invoice, Line, Return }
import ./model {
  assessment_faults, expected, expected_note, expected_standing, invoice_faults, return_faults,
  table_faults,
}
import ./returns { credit_note, partial_credit_note, still_standing }
import ./rulebook { Rulebook, compile }
import ./salestax { assess }
import ./tables { BadTables, Tables }

// Compares a call with the plain version, and returns the refusal if there is one. Nothing says
// which fault is reported of input that has several. `plain` is only asked about input that has
// none, and returns none if an amount is too large.
fn compare<E: Owned + Copy + Equal>(
  faults: [E],
  too_large: E,
  plain: fn() -> Assessment?,
  call: fn() -> Assessment fails E,
) -> E? {
  assessment = call() catch problem {
    if faults.is_empty() {
      expect problem == too_large and plain() is none
    } else {
      expect faults.any(fault => fault == problem)
    }

    return problem
  }

  expect faults.is_empty()
  expect plain() == assessment
  none
}

fn compare_sale(tables: Tables, rules: Rulebook, invoice: Invoice) -> BadInvoice? {
  compare(
    invoice_faults(tables, invoice),
    BadInvoice.too_large,
    () => expected(tables, invoice),
    () => assess(rules, invoice),
  )
}

// Compares what would then stand as well as the note, and returns the note's refusal.
fn compare_return(
  invoice: Invoice,
  sale: Assessment,
  earlier: [Return],
  now: [Return],
) -> BadReturn? {
  _ = compare(
    return_faults(invoice, sale, earlier + now, []),
    BadReturn.too_large,
    () => expected_standing(invoice, sale, earlier + now),
    () => still_standing(invoice, sale, earlier + now),
  )

  compare(
    return_faults(invoice, sale, earlier, now),
    BadReturn.too_large,
    () => expected_note(invoice, sale, earlier, now),
    () => partial_credit_note(invoice, sale, earlier, now),
  )
}

// Compares a full credit note with the plain version, and returns the refusal if there is one.
fn compare_credit(sale: Assessment) -> BadAssessment? {
  faults = assessment_faults(sale)
  note = credit_note(sale) catch problem {
    expect faults.has(problem)
    return problem
  }

  expect faults == [] and assessment_faults(note) == []
  expect credit_note(note) == sale
  none
}

test "the library agrees with the plain version" (seed: Int) {
  var rng = random.new(seed)
  tables = any_tables(edit rng)
  rules = compile(tables)
  for _ in 0..4 {
    expect compare_sale(tables, rules, any_invoice(edit rng)) is none
  }
}

test "it agrees on discounted lines too" (seed: Int) {
  var rng = random.new(seed)
  tables = any_tables(edit rng)
  rules = compile(tables)
  for _ in 0..4 {
    invoice = any_basket(edit rng)
    expect compare_sale(tables, rules, discounted(edit rng, invoice)) is none
  }
}

test "a discount that divides by the quantity is the same as a lower unit price" (seed: Int) {
  var rng = random.new(seed)
  rules = compile(any_tables(edit rng))
  plain = any_basket(edit rng)
  lines = plain.lines.map(line => {
    off = rng.below(200)
    Line { ..line, unit_price: line.unit_price + off, discount: off * line.quantity.abs() }
  })

  expect assess(rules, Invoice { ..plain, lines }) == assess(rules, plain)
}

// Compares an invoice that may name what isn't there, on tables that have days with no rate.
fn compare_faulty(seed: Int) -> BadInvoice? {
  var rng = random.new(seed)
  var tables = any_tables(edit rng), invoice = any_invoice(edit rng)
  spoil(edit rng, edit tables, edit invoice)
  compare_sale(tables, compile(tables), invoice)
}

test "an invoice is refused just if it has a fault, and for one that it has" (seed: Int) {
  _ = compare_faulty(seed)
}

test "the faulty invoices have every kind of fault, and some have none" {
  refusals = List.filled_by(60, seed => compare_faulty(seed))
  expect refusals.any(each => each is some(:unknown_district(_)))
  expect refusals.any(each => each is some(:unknown_product(_)))
  expect refusals.any(each => each is some(:no_rate(_)))
  expect refusals.any(each => each is some(:bad_discount(_)))
  expect refusals.any(each => each is none)
}

// Compares tables that have been tampered with, and returns the refusal if there is one.
fn compare_tampered(seed: Int) -> BadTables? {
  var rng = random.new(seed)
  var tables = any_tables(edit rng)
  for _ in 0..=rng.below(2) { tamper(edit rng, edit tables) }
  faults = table_faults(tables)
  rules = compile(tables) catch problem {
    expect faults.has(problem)
    return problem
  }

  expect faults.is_empty()
  _ = compare_sale(tables, rules, any_invoice(edit rng))
  none
}

test "tables are refused just if they have a fault, and for one that they have" (seed: Int) {
  _ = compare_tampered(seed)
}

test "the tampered tables have every kind of fault, and some have none" {
  refusals = List.filled_by(100, seed => compare_tampered(seed))
  expect refusals.any(each => each is some(:repeated(_)))
  expect refusals.any(each => each is some(:unknown(_)))
  expect refusals.any(each => each is some(:backward(_)))
  expect refusals.any(each => each is some(:overlapping(_)))
  expect refusals.any(each => each is some(:circular(_)))
  expect refusals.any(each => each is none)
}

test "huge prices, quantities, rates and thresholds are exact, or refused" (seed: Int) {
  var rng = random.new(seed)
  tables = any_huge_tables(edit rng)
  rules = compile(tables)
  for _ in 0..3 {
    invoice = any_huge_invoice(edit rng)
    _ = compare_sale(tables, rules, invoice)
    _ = compare_sale(tables, rules, discounted(edit rng, invoice))
  }
}

fn with_last_price(take invoice: Invoice, unit_price: Int) -> Invoice {
  invoice.lines[invoice.lines.size - 1].unit_price = unit_price
  invoice
}

test "the last cent that fits is accepted, and the next is refused" (seed: Int) {
  var rng = random.new(seed)
  tables = any_tables(edit rng)
  rules = compile(tables)
  var invoice = any_invoice(edit rng)
  (quantity, price_is) = (pick(edit rng, [2, -2, 7]), pick(edit rng, Basis.all))
  invoice.lines.push(Line { product: pick(edit rng, products), quantity, unit_price: 0, price_is })

  var fits = 0, too_large = most
  while too_large - fits > 1 {
    price = fits + (too_large - fits) / 2
    outcome = some(assess(rules, with_last_price(invoice, price))) catch _ { none }
    if outcome is none { too_large = price } else { fits = price }
  }

  expect compare_sale(tables, rules, with_last_price(invoice, fits)) is none
  expect compare_sale(tables, rules, with_last_price(invoice, too_large)) is some(:too_large)
}

test "returning every item gives exactly the credit note" (seed: Int) {
  var rng = random.new(seed)
  rules = compile(any_tables(edit rng))
  plain = any_invoice(edit rng)
  sale = discounted(edit rng, plain)
  returns = Invoice {
    ..sale,
    lines: sale.lines.map(line => Line { ..line, quantity: -line.quantity }),
  }

  expect assess(rules, returns) == credit_note(assess(rules, sale))
}

test "no authority pays toward a sale, and rounding costs a seller under a cent for each" (
  seed: Int,
) {
  var rng = random.new(seed)
  rules = compile(any_tables(edit rng))
  invoice = any_invoice(edit rng)
  for at, amounts in assess(rules, invoice).lines {
    sign = invoice.lines[at].quantity.sign() * invoice.lines[at].unit_price.sign()
    expect amounts.taxes.all(tax => tax == 0 or tax.sign() == sign)
    expect amounts.net * sign > -max(amounts.taxes.size, 1)
  }
}

test "working back from a gross finds the net that it came from, apart from rounding" (seed: Int) {
  var rng = random.new(seed)
  rules = compile(any_tables(edit rng))
  invoice = any_invoice(edit rng)
  nets = invoice.lines.map(line => Line { ..line, quantity: 1, price_is: :net })
  forward = assess(rules, Invoice { ..invoice, lines: nets })
  grosses = List.filled_by(nets.size, at => Line {
    ..nets[at],
    unit_price: forward.lines[at].gross,
    price_is: :gross,
  })

  // Each authority rounds once each way.
  for at, amounts in assess(rules, Invoice { ..invoice, lines: grosses }).lines {
    expect (amounts.net - nets[at].unit_price).abs() < max(2 * amounts.taxes.size, 1)
  }
}

test "however a sale comes back, its notes cancel it, and never refund more than was paid" (
  seed: Int,
) {
  var rng = random.new(seed)
  plain = any_basket(edit rng)
  invoice = discounted(edit rng, plain)
  sale = assess(compile(any_tables(edit rng)), invoice)
  var left = copy sale, earlier = List<Return>()
  for now in any_returns(edit rng, invoice) {
    expect compare_return(invoice, sale, earlier, now) is none
    note = partial_credit_note(invoice, sale, earlier, now)
    add(edit left.total, note.total)
    for at, line in invoice.lines {
      add(edit left.lines[at], note.lines[at])
      expect note.lines[at].taxes.all(tax => tax * line.quantity.sign() <= 0)
      expect left.lines[at].taxes.all(tax => tax * line.quantity.sign() >= 0)
    }

    earlier += now
    expect still_standing(invoice, sale, earlier) == left
    expect compare_credit(note) is none and compare_credit(left) is none
  }

  for row in left.lines + [left.total] {
    expect row.net == 0 and row.gross == 0 and row.taxes.all(tax => tax == 0)
  }
}

fn compare_faulty_return(seed: Int) -> BadReturn? {
  var rng = random.new(seed)
  plain = any_basket(edit rng)
  var invoice = discounted(edit rng, plain)
  var sale = assess(compile(any_tables(edit rng)), invoice)
  returns = any_faulty_returns(edit rng, invoice)
  if invoice.lines.size > 0 and rng.below(3) == 0 { damage(edit rng, edit invoice, edit sale) }
  compare_return(invoice, sale, returns[0], returns[1])
}

test "a return is refused just if it has a fault, and for one that it has" (seed: Int) {
  _ = compare_faulty_return(seed)
}

fn compare_damaged_credit(seed: Int) -> BadAssessment? {
  var rng = random.new(seed)
  var invoice = any_basket(edit rng)
  var sale = assess(compile(any_tables(edit rng)), invoice)
  if invoice.lines.size > 0 { damage(edit rng, edit invoice, edit sale) }
  compare_credit(sale)
}

test "a record is refused for a fault that it has, or crediting its credit note gives it back" (
  record: Assessment,
  seed: Int,
) {
  _ = compare_credit(record)
  _ = compare_damaged_credit(seed)
}

test "the damaged records have every kind of fault, and some have none" {
  refusals = List.filled_by(60, seed => compare_damaged_credit(seed))
  expect refusals.any(each => each is some(:bad_line(_)))
  expect refusals.any(each => each is some(:bad_total))
  expect refusals.any(each => each is none)
}

fn compare_huge_return(seed: Int) -> BadReturn? {
  var rng = random.new(seed)
  (invoice, sale) = any_huge_sale(edit rng)
  expect compare_credit(sale) is none
  returns = any_returns(edit rng, invoice)
  compare_return(invoice, sale, returns[0], returns[1] + returns[2])
}

test "a huge return is exact, or has an amount that doesn't fit" (seed: Int) {
  expect compare_huge_return(seed) is none | some(:too_large)
}

test "the faulty and huge returns have every kind of fault, and some have none" {
  refusals = List.filled_by(100, seed => compare_faulty_return(seed))
  expect refusals.any(each => each is some(:unknown_line(_)))
  expect refusals.any(each => each is some(:wrong_sign(_)))
  expect refusals.any(each => each is some(:too_many(_)))
  expect refusals.any(each => each is some(:wrong_assessment))
  expect refusals.any(each => each is none)

  huge = List.filled_by(60, seed => compare_huge_return(seed))
  expect huge.any(each => each is some(:too_large)) and huge.any(each => each is none)
}
