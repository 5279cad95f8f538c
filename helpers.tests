// Short ways to write the tests' dates, tables and sales, and to read their amounts.

import big { Integer }
import time { Date }
import ./dated { Period }
import ./exact { Exact }
import ./invoice { Amounts, Assessment, Invoice, Line, Return }
import ./rulebook { compile }
import ./salestax { assess }
import ./tables { Authority, District, Millionths, Price, Rate, Tables, Tax }

pub const most = Int.max_value()
pub const least = Int.min_value()
pub const e18 = 1_000_000_000_000_000_000

pub fn day(text: Str) -> Date { Date.parse(text) else panic("not a date") }

pub fn since(first: Str) -> Period { Period { first: day(first) } }

pub fn during(first: Str, last: Str) -> Period { Period { first: day(first), last: day(last) } }

pub fn fraction(numerator: Int, denominator: Int) -> Exact {
  Exact { numerator: Integer.from_int(numerator), denominator: Integer.from_int(denominator) }
}

// A tax that has one rate from 2000 on, and is owed to the authority of the same name.
pub fn flat_tax(name: Str, millionths: Millionths) -> Tax {
  Tax { name, authority: name, rates: [Rate { period: since("2000-01-01"), millionths }] }
}

// Tables in which "town" has all these taxes, and each authority rounds lines half up.
pub fn town_with(taxes: [Tax]) -> Tables {
  names = Set.of(taxes.map(tax => tax.authority)).keys()
  Tables {
    products: ["tools", "bread", "coats"],
    authorities: names.map(name => Authority { name, rounds_by: :line, rounding: :half_up }),
    taxes,
    districts: [District { name: "town", taxes: taxes.map(tax => tax.name) }],
  }
}

// Assesses a sale in "town".
pub fn sell(tables: Tables, lines: [Line], date: Str = "2027-01-06") -> Assessment {
  assess(compile(tables), Invoice { district: "town", sale_date: day(date), lines })
}

// These three take their arguments in the order of the record's fields, as the batch job does.
pub fn net(product: Str, quantity: Int, unit_price: Price) -> Line {
  Line { product, quantity, unit_price, price_is: :net }
}

pub fn gross(product: Str, quantity: Int, unit_price: Price) -> Line {
  Line { product, quantity, unit_price, price_is: :gross }
}

pub fn back(line: Int, count: Int) -> Return { Return { line, count } }

// The net, each authority's tax, and the gross.
pub fn row(amounts: Amounts) -> List<Int> {
  var cents: List<Int> = [amounts.net]
  for tax in amounts.taxes { cents.push(tax) }
  cents + [amounts.gross]
}

pub fn rows(assessment: Assessment) -> List<List<Int>> { assessment.lines.map(line => row(line)) }

pub fn add(edit sum: Amounts, more: Amounts) {
  sum.net += more.net
  sum.gross += more.gross
  for a, tax in more.taxes { sum.taxes[a] += tax }
}
