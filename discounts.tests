// Tries discounted sales, and their returns, on the sample tables.

import ./helpers { back, e18, gross, least, most, net, row, rows }
import ./invoice { Amounts, BadInvoice, BadReturn, Line }
import ./returns { credit_note }
import ./sample { Kept, charged, sold_in }

fn Line.less(self, discount: Int) -> Line { Line { ..self, discount } }

fn in_harbor(line: Line) -> List<Int> { row(sold_in("harbor", [line]).sale.total) }

test "a discount comes off the net before it's compared with a threshold" {
  expect in_harbor(net("coats", 1, 12_000).less(2000)) == [10_000, 600, 0, 40, 10_640]
  expect in_harbor(net("watches", 1, 120_000).less(30_000)) == [90_000, 5400, 7155, 385, 102_940]
}

test "a discount is spread exactly, so a third of a cent can pass a threshold" {
  expect in_harbor(net("coats", 3, 12_000).less(3000)) == [33_000, 1980, 0, 132, 35_112]
  expect in_harbor(net("coats", 3, 12_000).less(2999)) == [33_001, 1980, 2624, 142, 37_747]
}

test "a discount comes off a gross price, which may then be inside a jump" {
  expect in_harbor(gross("tools", 7, 999).less(500)) == [5676, 341, 451, 25, 6493]
  expect in_harbor(gross("coats", 2, 13_000).less(1501)) == [22_000, 1320, 1087, 92, 24_499]
}

test "a discount brings just its own line toward zero, and may take it all the way" {
  lines = [
    net("tools", 1, 5000),
    net("coats", -3, 1005).less(100),
    gross("tools", 2, 250).less(500),
  ]
  kept = sold_in("uplands", lines)
  expect rows(kept.sale) == [[5000, 300, 5300], [-2915, -175, -3090], [0, 0, 0]]
  expect row(kept.sale.total) == [2085, 125, 2210]
}

test "a discount that's negative or more than its line is refused, in English" {
  (quantity, discount) = each((2, 501), (2, -1), (0, 1), (-2, 501), (-2, -1), (2, least))
  lines = [net("tools", 1, 5000), net("tools", quantity, 250).less(discount)]
  expect sold_in("uplands", lines) fails BadInvoice.bad_discount(1)
  expect BadInvoice.bad_discount(1).message()
    == "the discount on line 1 is negative or more than the line's price"
}

test "only the amounts after a discount have to fit" {
  expect row(sold_in("uplands", [net("bread", 2, 6 * e18).less(4 * e18 + 1)]).sale.total)
    == [7_999_999_999_999_999_999, 799_999_999_999_980_000, 8_799_999_999_999_979_999]
  expect sold_in("uplands", [gross("bread", 2, most).less(most)]).sale.total.gross == most
  expect sold_in("uplands", [gross("bread", 2, most).less(most - 1)]) fails BadInvoice.too_large
  expect sold_in("uplands", [net("bread", least, 1).less(1)]).sale.total.gross == -most
}

fn four_tools() -> Kept { sold_in("harbor", [net("tools", 4, 1999).less(1000)]) }

test "items come back less their share of the discount" {
  var kept = four_tools()
  expect row(kept.sale.total) == [6996, 420, 556, 30, 8002]
  expect row(kept.credit([back(0, 1)]).total) == [-1749, -105, -139, -8, -2001]
  expect row(kept.standing().total) == [5247, 315, 417, 22, 6001]
  expect row(kept.credit([back(0, 2)]).total) == [-3498, -210, -278, -14, -4000]
}

test "it's the running share of a discount that's rounded, so the notes cancel the sale" {
  sign = each(1, -1)
  var kept = sold_in("uplands", [gross("tools", 3 * sign, 1000).less(100)])
  for refund in [967, 966, 967] {
    expect kept.credit([back(0, sign)]).total.gross == -refund * sign
  }

  expect row(kept.standing().total) == [0, 0, 0]
}

test "half a cent of a discount goes to the even cent" {
  var kept = sold_in("uplands", [net("bread", 2, 101).less(5), net("bread", 2, 101).less(7)])
  expect rows(kept.credit([back(0, 1), back(1, 1)])) == [[-99, 0, -99], [-97, 0, -97]]
  expect rows(kept.credit([back(0, 1), back(1, 1)])) == [[-98, 0, -98], [-98, 0, -98]]
}

test "an assessment is refused once its invoice's discount has changed" {
  var kept = four_tools()
  kept.invoice.lines[0].discount = each(0, 8000, -1000)
  kept.expect_mismatch()
  expect kept.credit([back(0, 1)]) fails BadReturn.wrong_assessment
}

test "no assessment belongs to a discount that would be refused, even if its price matches" {
  charged(net("tools", 1, 9).less(-1), Amounts { net: 10, taxes: [], gross: 10 }).expect_mismatch()
  charged(net("tools", 1, 9).less(10), Amounts { net: -1, taxes: [], gross: -1 }).expect_mismatch()
  charged(net("tools", 0, 9).less(1), Amounts { net: 0, taxes: [], gross: 0 }).expect_mismatch()
}

test "a note fits though its items wouldn't without their discount" {
  var kept = sold_in("uplands", [net("bread", 2, 6 * e18).less(4 * e18 + 1)])
  expect kept.standing([back(0, 1)]).total.net == 4 * e18 - 1
  expect kept.credit([back(0, 2)]) == credit_note(kept.sale)
}
