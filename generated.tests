// Tries the library on made-up tables and invoices. They draw on few days, prices and rates, so
// that periods meet, prices land on thresholds, and amounts tie.

import random { Rng }
import time { Date }
import ./dated { Period }
import ./exact { Rounding }
import ./helpers { day }
import ./invoice { Basis, Invoice, Line }
import ./model { expected_lines }
import ./rulebook { compile }
import ./salestax { assess, credit_note }
import ./tables { Authority, District, Exemption, Rate, Scope, Tables, Tax, Taxed, Threshold }

const products: List<Text> = ["tools", "bread", "coats"]
const days = 6

fn pick<T: Copy + Owned>(edit rng: Rng, choices: [T]) -> T { choices[rng.below(choices.size)] }

// The days run over a new year.
fn nth_day(n: Int) -> Date { day("2026-12-29").plus_days(n) else never }

// Returns periods that cover each day once, in any order.
fn any_periods(edit rng: Rng) -> List<Period> {
  var periods = List<Period>(), first = 0
  for n in 0..days {
    if rng.below(3) > 0 { continue }
    periods.push(Period { first: nth_day(first), last: nth_day(n) })
    first = n + 1
  }

  periods.push(Period { first: nth_day(first) })
  rng.shuffle(edit periods)
  periods
}

fn any_tax(edit rng: Rng, name: Str, authority: Str, earlier: [Tax]) -> Tax {
  var tax = Tax { name, authority, rates: [] }
  tax.on_top_of = earlier.filter(_ => rng.below(2) == 0).map(lower => lower.name)
  for period in any_periods(edit rng) {
    rates = [0, 50_000, 100_000, 250_000, 500_000, 1_500_000, rng.below(200_000)]
    tax.rates.push(Rate { period, millionths: pick(edit rng, rates) })
  }

  for product in products.map(each => some(each)) + [none] {
    for period in any_periods(edit rng) {
      if product is some(text) and rng.below(6) == 0 {
        tax.exemptions.push(Exemption { period, product: text })
      }

      if rng.below(4) > 0 { continue }
      (unit_price, taxed) = (pick(edit rng, [0, 20, 21, 100]), pick(edit rng, Taxed.all))
      tax.thresholds.push(Threshold { period, product, unit_price, taxed })
    }
  }

  tax
}

fn any_tables(edit rng: Rng) -> Tables {
  authorities = List.filled_by(3, n => Authority {
    name: "authority {n}",
    rounds_by: pick(edit rng, Scope.all),
    rounding: pick(edit rng, Rounding.all),
  })

  var taxes = List<Tax>()
  for n in 0..5 {
    taxes.push(any_tax(edit rng, "tax {n}", pick(edit rng, authorities).name, taxes))
  }

  var charged = taxes.filter(_ => rng.below(4) > 0).map(tax => tax.name)
  rng.shuffle(edit taxes)
  rng.shuffle(edit charged)
  Tables { products, authorities, taxes, districts: [District { name: "town", taxes: charged }] }
}

fn any_invoice(edit rng: Rng) -> Invoice {
  lines = List.filled_by(rng.below(7), _ => {
    prices = [rng.below(3), 19 + rng.below(4), 100, rng.below(300), rng.below(1_000_000_000_000)]
    Line {
      product: pick(edit rng, products),
      quantity: pick(edit rng, [1, 1, 1, -1, 0, rng.below(2001) - 1000]),
      unit_price: pick(edit rng, prices),
      price_is: pick(edit rng, Basis.all),
    }
  })

  Invoice { district: "town", sale_date: nth_day(rng.below(days)), lines }
}

test "the library agrees with the plain version" (seed: Int) {
  var rng = random.new(seed)
  tables = any_tables(edit rng)
  rules = compile(tables)
  for _ in 0..4 {
    invoice = any_invoice(edit rng)
    expect assess(rules, invoice).lines == expected_lines(tables, invoice)
  }
}

test "returning every item gives exactly the credit note" (seed: Int) {
  var rng = random.new(seed)
  rules = compile(any_tables(edit rng))
  sale = any_invoice(edit rng)
  returns = Invoice {
    ..sale,
    lines: sale.lines.map(line => Line { ..line, quantity: -line.quantity }),
  }

  expect assess(rules, returns) == credit_note(assess(rules, sale))
}

test "no authority pays toward a sale, and rounding costs a seller under a cent for each" (
  seed: Int,
) {
  var rng = random.new(seed)
  rules = compile(any_tables(edit rng))
  invoice = any_invoice(edit rng)
  for at, amounts in assess(rules, invoice).lines {
    sign = invoice.lines[at].quantity.sign() * invoice.lines[at].unit_price.sign()
    expect amounts.taxes.all(tax => tax == 0 or tax.sign() == sign)
    expect amounts.net * sign > -max(amounts.taxes.size, 1)
  }
}

test "working back from a gross finds the net that it came from, apart from rounding" (seed: Int) {
  var rng = random.new(seed)
  rules = compile(any_tables(edit rng))
  invoice = any_invoice(edit rng)
  nets = invoice.lines.map(line => Line { ..line, quantity: 1, price_is: :net })
  forward = assess(rules, Invoice { ..invoice, lines: nets })
  grosses = List.filled_by(nets.size, at => Line {
    ..nets[at],
    unit_price: forward.lines[at].gross,
    price_is: :gross,
  })

  // Each authority rounds once each way.
  for at, amounts in assess(rules, Invoice { ..invoice, lines: grosses }).lines {
    expect (amounts.net - nets[at].unit_price).abs() < max(2 * amounts.taxes.size, 1)
  }
}
