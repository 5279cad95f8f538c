// Short ways to write the tests' dates and tables.

import time { Date }
import ./dated { Period }

pub fn day(text: Str) -> Date { Date.parse(text) else panic("not a date") }

pub fn since(first: Str) -> Period { Period { first: day(first) } }

pub fn during(first: Str, last: Str) -> Period { Period { first: day(first), last: day(last) } }
