// Short ways to write the tests' dates and tables.

import big { Integer }
import time { Date }
import ./dated { Period }
import ./exact { Exact }
import ./tables { Authority, District, Millionths, Rate, Tables, Tax }

pub fn day(text: Str) -> Date { Date.parse(text) else panic("not a date") }

pub fn since(first: Str) -> Period { Period { first: day(first) } }

pub fn during(first: Str, last: Str) -> Period { Period { first: day(first), last: day(last) } }

pub fn fraction(numerator: Int, denominator: Int) -> Exact {
  Exact { numerator: Integer.from_int(numerator), denominator: Integer.from_int(denominator) }
}

// A tax that has one rate from 2000 on, and is owed to the authority of the same name.
pub fn flat_tax(name: Str, millionths: Millionths) -> Tax {
  Tax { name, authority: name, rates: [Rate { period: since("2000-01-01"), millionths }] }
}

// Tables in which "town" has all these taxes, and each authority rounds lines half up.
pub fn town_with(taxes: [Tax]) -> Tables {
  names = Set.of(taxes.map(tax => tax.authority)).keys()
  Tables {
    products: ["tools", "bread", "coats"],
    authorities: names.map(name => Authority { name, rounds_by: :line, rounding: :half_up }),
    taxes,
    districts: [District { name: "town", taxes: taxes.map(tax => tax.name) }],
  }
}
