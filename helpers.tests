// Short ways to write the tests' dates and tables.

import big { Integer }
import time { Date }
import ./dated { Period }
import ./exact { Exact }

pub fn day(text: Str) -> Date { Date.parse(text) else panic("not a date") }

pub fn since(first: Str) -> Period { Period { first: day(first) } }

pub fn during(first: Str, last: Str) -> Period { Period { first: day(first), last: day(last) } }

pub fn fraction(numerator: Int, denominator: Int) -> Exact {
  Exact { numerator: Integer.from_int(numerator), denominator: Integer.from_int(denominator) }
}
