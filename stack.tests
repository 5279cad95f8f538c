import ./helpers { day, flat_tax, fraction, since, town_with }
import ./rulebook { compile }
import ./tables { Tax, Threshold }

// 10% on an item that's over 1.00.
fn luxury(taxed: Taxed) -> Stack {
  threshold = Threshold { period: since("2020-01-01"), product: none, unit_price: 100, taxed }
  tables = town_with([Tax { ..flat_tax("state", 100_000), thresholds: [threshold] }])
  compile(tables).stack("town", day("2027-01-06"), "tools")
}

fn three_for(cents: i128) -> Lot { Lot { cents, count: 3 } }

fn Owed.is_tenths(self, tenths: Int) -> Bool {
  not @amounts[0].is_above(fraction(tenths, 10)) and not fraction(tenths, 10).is_above(@amounts[0])
}

test "a third of a cent takes a net price over a threshold" {
  expect luxury(each(Taxed.all)).taxes_on(three_for(each(0, 299, 300))).is_tenths(0)
  expect luxury(:whole_price).taxes_on(three_for(301)).is_tenths(301)
  expect luxury(:excess).taxes_on(three_for(301)).is_tenths(1)
}

test "a third of a cent takes a gross price into the jump at a threshold" {
  stack = luxury(:whole_price)
  expect stack.taxes_within(three_for(each(0, 299, 300))).is_tenths(0)
  expect stack.taxes_within(three_for(301)).is_tenths(10)
  expect stack.taxes_within(three_for(329)).is_tenths(290)
  expect stack.taxes_within(three_for(341)).is_tenths(310)
}
