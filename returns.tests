// Tries returns and discounts on the sample tables.
// Amounts are written as the net, each authority's tax, and the gross.

import ./helpers { back, day, gross, net }
import ./invoice {
  Amounts, Assessment, BadAssessment, BadInvoice, BadReturn, Invoice, Line, Return,
}
import ./rulebook { compile }
import ./salestax { assess, credit_note, partial_credit_note, still_standing }
import ./sample { sample_tables }

fn Line.less(self, discount: Int) -> Line { Line { ..self, discount } }

fn row(amounts: Amounts) -> List<Int> {
  var cents: List<Int> = [amounts.net]
  for tax in amounts.taxes { cents.push(tax) }
  cents + [amounts.gross]
}

fn rows(assessment: Assessment) -> List<List<Int>> { assessment.lines.map(line => row(line)) }

// What a caller keeps of a sale.
type Kept { invoice: Invoice, sale: Assessment, returns: List<Return> = [] }

fn sold_in(district: Str, lines: [Line], date: Str = "2027-01-06") -> Kept {
  invoice = Invoice { district, sale_date: day(date), lines }
  Kept { invoice, sale: assess(compile(sample_tables()), invoice) }
}

fn Kept.standing(self, more: [Return] = []) -> Assessment {
  still_standing(@invoice, @sale, @returns + more)
}

fn Kept.credit(edit self, now: [Return]) -> Assessment {
  note = partial_credit_note(@invoice, @sale, @returns, now)
  @returns.extend(now)
  note
}

fn three_tools() -> Kept { sold_in("harbor", [net("tools", 3, 1999)]) }
fn seven_tools() -> Kept { sold_in("harbor", [gross("tools", 7, 999)]) }

fn basket() -> Kept {
  sold_in("harbor", [gross("bread", 4, 349), net("coats", 2, 12_000), gross("watches", 2, 125_000)])
}

const most = Int.max_value()
const least = Int.min_value()
const e18 = 1_000_000_000_000_000_000

test "the whole sale stands until something comes back, and nothing once it all has" {
  kept = basket()
  expect kept.standing() == kept.sale and kept.standing([back(1, 0)]) == kept.sale
  left = kept.standing([back(2, 2), back(0, 1), back(1, 2), back(0, 3)])
  expect left.authorities == ["realm", "shire", "port"]
  expect rows(left) + [row(left.total)] == List.filled(4, [0, 0, 0, 0, 0])
  expect row(sold_in("uplands", []).standing().total) == [0, 0, 0]
}

test "it's the refund that's rounded to the even cent, and what stands is the rest" {
  // Half of 5 cents is refunded as 2, and half of 7 as 4.
  sign = each(1, -1)
  kept = sold_in("uplands", [net("tools", 2 * sign, 50), net("tools", 2 * sign, 70)], "2026-12-31")
  expect kept.standing([back(0, sign), back(1, sign)]).lines.map(line => line.taxes)
    == [[3 * sign], [3 * sign]]
}

test "a return is refused for its line, its sign or its size, in English" {
  kept = sold_in("uplands", [net("tools", 2, 50), net("tools", -2, 50), net("tools", 0, 50)])
  expect kept.standing([back(3, 0)]) fails BadReturn.unknown_line(3)
  expect kept.standing([back(least, 1)]) fails BadReturn.unknown_line(least)
  expect kept.standing([back(0, 3), back(0, -1)]) fails BadReturn.wrong_sign(0)
  expect kept.standing([back(1, 1)]) fails BadReturn.wrong_sign(1)
  expect kept.standing([back(0, 2), back(0, 1)]) fails BadReturn.too_many(0)
  expect kept.standing([back(0, most), back(0, most), back(0, 2)]) fails BadReturn.too_many(0)
  expect kept.standing([back(1, least), back(1, least)]) fails BadReturn.too_many(1)
  expect kept.standing([back(2, each(1, -1))]) fails BadReturn.too_many(2)
  expect kept.standing([back(2, 0)]) == kept.sale
  expect BadReturn.too_many(2).message() == "more would have come back than line 2 holds"
}

test "counts on a line of no items can't cancel each other" {
  var kept = sold_in("uplands", [net("tools", 0, 50)])
  expect kept.standing([back(0, -1), back(0, 1)]) fails BadReturn.too_many(0)
  expect kept.credit([back(0, 1), back(0, -1)]) fails BadReturn.too_many(0)
}

fn Kept.expect_mismatch(self) { expect @standing() fails BadReturn.wrong_assessment }

test "an assessment is refused with another invoice, or once it's been changed" {
  var kept = three_tools()
  Kept { ..kept, invoice: seven_tools().invoice }.expect_mismatch()
  Kept { ..kept, invoice: basket().invoice }.expect_mismatch()
  kept.sale.lines[0].taxes[2] = 27
  kept.expect_mismatch()
}

test "an assessment is refused if its totals, or its number of authorities, are wrong" {
  var kept = basket()
  match each(0..6) {
    0 => kept.sale.total.net += 1
    1 => kept.sale.total.taxes.swap(0, 1)
    2 => kept.sale.total.taxes.push(0)
    3 => kept.sale.lines[1].taxes.push(0)
    4 => kept.sale.authorities.push("guild")
    else => kept.sale.authorities.clear()
  }

  kept.expect_mismatch()
}

// A sale of one line, whatever the tables would say of it.
fn charged(line: Line, amounts: Amounts) -> Kept {
  authorities = List.filled_by(amounts.taxes.size, a => "authority {a}")
  Kept {
    invoice: Invoice { district: "moon", sale_date: day("1999-01-01"), lines: [line] },
    sale: Assessment { authorities, lines: [amounts], total: amounts },
  }
}

test "an assessment that adds up is refused if a tax goes against the goods, or has none" {
  charged(net("tools", 1, 9), Amounts { net: 9, taxes: [2, -1], gross: 10 }).expect_mismatch()
  charged(net("tools", -1, 9), Amounts { net: -9, taxes: [1], gross: -8 }).expect_mismatch()
  charged(net("tools", 0, 9), Amounts { net: 0, taxes: [1], gross: 1 }).expect_mismatch()
}

test "an assessment that would only add up by overflowing isn't the invoice's" {
  charged(net("tools", 4, 1 << 62), Amounts { net: 0, taxes: [], gross: 0 }).expect_mismatch()
  charged(net("tools", 1, 2), Amounts { net: 2, taxes: [most, most], gross: 0 }).expect_mismatch()

  var kept = sold_in("uplands", [net("bread", most, 1)])
  kept.invoice.lines += kept.invoice.lines
  kept.sale.lines += kept.sale.lines
  kept.sale.total = Amounts { net: -2, taxes: [0], gross: -2 }
  kept.expect_mismatch()
}

test "what stands is too large only if its own total is" {
  kept = sold_in("uplands", [6, -6, 6].map(n => net("bread", n * e18, 1)))
  expect kept.standing([back(1, -6 * e18)]) fails BadReturn.too_large
  expect kept.standing([back(0, 6 * e18), back(2, 6 * e18)]).total.gross == -6 * e18
}

test "items that come back one at a time refund just what was paid" {
  var kept = three_tools()
  expect row(kept.sale.total) == [5997, 360, 477, 26, 6860]
  expect row(kept.credit([back(0, 1)]).total) == [-1999, -120, -159, -9, -2287]
  expect row(kept.credit([back(0, 1)]).total) == [-1999, -120, -159, -8, -2286]
  expect row(kept.credit([back(0, 1)]).total) == [-1999, -120, -159, -9, -2287]
  expect row(kept.standing().total) == [0, 0, 0, 0, 0]
  expect kept.credit([back(0, 1)]) fails BadReturn.too_many(0)
}

test "a line's counts add up, and crediting what stands is the same as returning the rest" {
  var kept = seven_tools()
  expect row(kept.sale.total) == [6113, 367, 486, 27, 6993]
  expect row(kept.credit([back(0, 2)]).total) == [-1746, -105, -139, -8, -1998]
  expect row(kept.credit([back(0, 1), back(0, 3)]).total) == [-3493, -210, -278, -15, -3996]
  left = kept.standing()
  expect row(left.total) == [874, 52, 69, 4, 999]
  expect credit_note(left) == kept.credit([back(0, 1)])
}

test "a note is zero on the lines that it doesn't touch" {
  var kept = basket()
  expect row(kept.sale.total) == [242_471, 16_173, 19_166, 1037, 278_847]
  note = kept.credit([back(2, 1), back(0, 3)])
  expect note.authorities == ["realm", "shire", "port"]
  expect rows(note)
    == [[-1043, 0, 0, -4, -1047], [0, 0, 0, 0, 0], [-108_541, -7366, -8629, -464, -125_000]]
  expect row(kept.standing().total) == [132_887, 8807, 10_537, 569, 152_800]

  nothing = kept.credit([])
  expect rows(nothing) + [row(nothing.total)] == List.filled(4, [0, 0, 0, 0, 0])
}

test "half a cent is refunded to the even cent, though the authority rounds sales half up" {
  var kept = sold_in("uplands", [net("tools", 2, 50), net("tools", 2, 70)], "2026-12-31")
  expect rows(kept.sale) == [[100, 5, 105], [140, 7, 147]]
  expect rows(kept.credit([back(0, 1), back(1, 1)])) == [[-50, -2, -52], [-70, -4, -74]]
  expect rows(kept.credit([back(0, 1), back(1, 1)])) == [[-50, -3, -53], [-70, -3, -73]]
}

test "a line refunds what it paid, even if its twin got the invoice's spare cent" {
  var kept = sold_in("uplands", List.filled(3, net("tools", 1, 10)))
  expect kept.sale.lines.map(line => line.taxes) == [[1], [1], [0]]
  expect row(kept.credit([back(2, 1)]).total) == [-10, 0, -10]
  expect row(kept.credit([back(0, 1)]).total) == [-10, -1, -11]
  expect row(kept.credit([back(1, 1)]).total) == [-10, -1, -11]
}

test "a negative line is undone in parts too, and a refused return doesn't count" {
  var kept = sold_in("uplands", [net("tools", 1, 5000), net("coats", -3, 1005)])
  expect rows(kept.sale) == [[5000, 300, 5300], [-3015, -181, -3196]]
  expect row(kept.credit([back(1, -1)]).total) == [1005, 60, 1065]
  expect kept.credit([back(1, 1)]) fails BadReturn.wrong_sign(1)
  expect kept.credit([back(1, -3)]) fails BadReturn.too_many(1)
  expect kept.credit([back(2, 1)]) fails BadReturn.unknown_line(2)
  expect kept.credit([back(-1, 1)]) fails BadReturn.unknown_line(-1)
  expect row(kept.credit([back(0, 1), back(1, -2)]).total) == [-2990, -179, -3169]
  expect rows(kept.standing()) == [[0, 0, 0], [0, 0, 0]]
}

test "earlier returns are refused as new ones are" {
  Kept { invoice, sale, .. } = three_tools()
  expect partial_credit_note(invoice, sale, [back(1, 1)], []) fails BadReturn.unknown_line(1)
  expect partial_credit_note(invoice, sale, [back(0, 4)], []) fails BadReturn.too_many(0)
  expect partial_credit_note(invoice, sale, [back(0, -1)], [back(0, 2)]) fails BadReturn.wrong_sign(
    0
  )
}

test "a tiny price's net can have the other sign" {
  var kept = charged(gross("tools", 2, 1), Amounts { net: 0, taxes: [1, 1], gross: 2 })
  expect row(kept.credit([back(0, 1)]).total) == [-1, 0, 0, -1]
  expect row(kept.standing().total) == [-1, 1, 1, 1]
  expect row(kept.credit([back(0, 1)]).total) == [1, -1, -1, -1]
}

test "huge counts are exact" {
  var kept = sold_in("uplands", [net("tools", 7 * e18, 1)])
  expect row(kept.credit([back(0, 3 * e18)]).total)
    == [-3 * e18, -18 * (e18 / 100), -318 * (e18 / 100)]
}

test "a line can hold the lowest quantity, which has no opposite" {
  var kept = charged(net("tools", least, 0), Amounts { net: 0, taxes: [-most], gross: -most })
  expect kept.credit([back(0, least)]) == credit_note(kept.sale)
  expect kept.credit([back(0, -1)]) fails BadReturn.too_many(0)
}

test "a note is too large only if an amount on it is" {
  var kept = sold_in("uplands", [6, -6, 6].map(n => net("bread", n * e18, 1)))
  (first, second, third) = (back(0, 6 * e18), back(1, -6 * e18), back(2, 6 * e18))
  expect kept.credit([first, third]) fails BadReturn.too_large
  expect partial_credit_note(kept.invoice, kept.sale, [], [first, third, second])
    == credit_note(kept.sale)

  // After two of these, the notes so far come to more than fits.
  expect kept.credit([first]).total.gross == -6 * e18
  expect kept.credit([third]).total.gross == -6 * e18
  expect kept.credit([second]).total.gross == 6 * e18
}

fn in_harbor(line: Line) -> List<Int> { row(sold_in("harbor", [line]).sale.total) }

test "a discount comes off the net before it's compared with a threshold" {
  expect in_harbor(net("coats", 1, 12_000).less(2000)) == [10_000, 600, 0, 40, 10_640]
  expect in_harbor(net("watches", 1, 120_000).less(30_000)) == [90_000, 5400, 7155, 385, 102_940]
}

test "a discount is spread exactly, so a third of a cent can pass a threshold" {
  expect in_harbor(net("coats", 3, 12_000).less(3000)) == [33_000, 1980, 0, 132, 35_112]
  expect in_harbor(net("coats", 3, 12_000).less(2999)) == [33_001, 1980, 2624, 142, 37_747]
}

test "a discount comes off a gross price, which may then be inside a jump" {
  expect in_harbor(gross("tools", 7, 999).less(500)) == [5676, 341, 451, 25, 6493]
  expect in_harbor(gross("coats", 2, 13_000).less(1501)) == [22_000, 1320, 1087, 92, 24_499]
}

test "a discount brings just its own line toward zero, and may take it all the way" {
  lines = [
    net("tools", 1, 5000),
    net("coats", -3, 1005).less(100),
    gross("tools", 2, 250).less(500),
  ]
  kept = sold_in("uplands", lines)
  expect rows(kept.sale) == [[5000, 300, 5300], [-2915, -175, -3090], [0, 0, 0]]
  expect row(kept.sale.total) == [2085, 125, 2210]
}

test "a discount that's negative or more than its line is refused, in English" {
  (quantity, discount) = each((2, 501), (2, -1), (0, 1), (-2, 501), (-2, -1), (2, least))
  lines = [net("tools", 1, 5000), net("tools", quantity, 250).less(discount)]
  expect sold_in("uplands", lines) fails BadInvoice.bad_discount(1)
  expect BadInvoice.bad_discount(1).message()
    == "the discount on line 1 is negative or more than the line's price"
}

test "only the amounts after a discount have to fit" {
  expect row(sold_in("uplands", [net("bread", 2, 6 * e18).less(4 * e18 + 1)]).sale.total)
    == [7_999_999_999_999_999_999, 799_999_999_999_980_000, 8_799_999_999_999_979_999]
  expect sold_in("uplands", [gross("bread", 2, most).less(most)]).sale.total.gross == most
  expect sold_in("uplands", [gross("bread", 2, most).less(most - 1)]) fails BadInvoice.too_large
  expect sold_in("uplands", [net("bread", least, 1).less(1)]).sale.total.gross == -most
}

fn four_tools() -> Kept { sold_in("harbor", [net("tools", 4, 1999).less(1000)]) }

test "items come back less their share of the discount" {
  var kept = four_tools()
  expect row(kept.sale.total) == [6996, 420, 556, 30, 8002]
  expect row(kept.credit([back(0, 1)]).total) == [-1749, -105, -139, -8, -2001]
  expect row(kept.standing().total) == [5247, 315, 417, 22, 6001]
  expect row(kept.credit([back(0, 2)]).total) == [-3498, -210, -278, -14, -4000]
}

test "it's the running share of a discount that's rounded, so the notes cancel the sale" {
  sign = each(1, -1)
  var kept = sold_in("uplands", [gross("tools", 3 * sign, 1000).less(100)])
  for refund in [967, 966, 967] {
    expect kept.credit([back(0, sign)]).total.gross == -refund * sign
  }

  expect row(kept.standing().total) == [0, 0, 0]
}

test "half a cent of a discount goes to the even cent" {
  var kept = sold_in("uplands", [net("bread", 2, 101).less(5), net("bread", 2, 101).less(7)])
  expect rows(kept.credit([back(0, 1), back(1, 1)])) == [[-99, 0, -99], [-97, 0, -97]]
  expect rows(kept.credit([back(0, 1), back(1, 1)])) == [[-98, 0, -98], [-98, 0, -98]]
}

test "an assessment is refused once its invoice's discount has changed" {
  var kept = four_tools()
  kept.invoice.lines[0].discount = each(0, 8000, -1000)
  kept.expect_mismatch()
  expect kept.credit([back(0, 1)]) fails BadReturn.wrong_assessment
}

test "no assessment belongs to a discount that would be refused, even if its price matches" {
  charged(net("tools", 1, 9).less(-1), Amounts { net: 10, taxes: [], gross: 10 }).expect_mismatch()
  charged(net("tools", 1, 9).less(10), Amounts { net: -1, taxes: [], gross: -1 }).expect_mismatch()
  charged(net("tools", 0, 9).less(1), Amounts { net: 0, taxes: [], gross: 0 }).expect_mismatch()
}

test "a note fits though its items wouldn't without their discount" {
  var kept = sold_in("uplands", [net("bread", 2, 6 * e18).less(4 * e18 + 1)])
  expect kept.standing([back(0, 1)]).total.net == 4 * e18 - 1
  expect kept.credit([back(0, 2)]) == credit_note(kept.sale)
}

fn uplands_sale() -> Assessment { sold_in("uplands", [net("tools", 3, 1000)]).sale }

test "a full credit note is refused if the total isn't the sum of the lines" {
  var sale = uplands_sale()
  expect row(credit_note(sale).total) == [-3000, -180, -3180]
  match each(0..5) {
    0 => sale.total.gross = 99_999
    1 => sale.total = Amounts { net: 3001, taxes: [180], gross: 3181 }
    2 => sale.total.taxes.push(0)
    3 => sale.total.taxes.clear()
    else => sale.lines.clear()
  }

  expect credit_note(sale) fails BadAssessment.bad_total
}

test "a full credit note is refused if a line doesn't add up, in English" {
  sale = uplands_sale()
  wrong = Amounts { ..sale.total, taxes: [181] }
  expect credit_note(Assessment { ..sale, lines: [wrong], total: wrong }) fails :bad_line(0)
  expect credit_note(Assessment { ..sale, authorities: [] }) fails :bad_line(0)
  expect BadAssessment.bad_line(0).message()
    == "line 0 of the assessment doesn't add up, or hasn't one tax for each authority"
}

test "a wrong record that still adds up is reversed as given" {
  wrong = Amounts { net: 3000, taxes: [181], gross: 3181 }
  note = credit_note(Assessment { ..uplands_sale(), lines: [wrong], total: wrong })
  expect rows(note) + [row(note.total)] == List.filled(2, [-3000, -181, -3181])
}

test "a full credit note takes the exact sum of the lines, even of huge ones or none" {
  sale = sold_in("uplands", [6, 6, -6].map(n => net("bread", n * e18, 1))).sale
  expect row(credit_note(sale).total) == [-6 * e18, 0, -6 * e18]
  expect row(credit_note(sold_in("uplands", []).sale).total) == [0, 0, 0]
}

test "a record that would only add up by overflowing has no full credit note" {
  lines = List.filled(2, Amounts { net: most, taxes: [0], gross: most })
  total = Amounts { net: -2, taxes: [0], gross: -2 }
  expect credit_note(Assessment { authorities: ["realm"], lines, total }) fails :bad_total

  kept = charged(net("tools", 1, 2), Amounts { net: 2, taxes: [most, most], gross: 0 })
  expect credit_note(kept.sale) fails :bad_line(0)
}

test "what stands has a full credit note, and so has a return's own note" {
  var kept = three_tools()
  note = kept.credit([back(0, 1)])
  expect row(credit_note(kept.standing()).total) == [-3998, -240, -318, -17, -4573]
  expect row(credit_note(note).total) == [1999, 120, 159, 9, 2287]
}
