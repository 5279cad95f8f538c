// Tries partial credit notes, and what still stands, on the sample tables.

import ./helpers { back, e18, gross, least, most, net, row, rows }
import ./sample { Kept, charged, sold_in, three_tools }

fn seven_tools() -> Kept { sold_in("harbor", [gross("tools", 7, 999)]) }

fn basket() -> Kept {
  sold_in("harbor", [gross("bread", 4, 349), net("coats", 2, 12_000), gross("watches", 2, 125_000)])
}

test "the whole sale stands until something comes back, and nothing once it all has" {
  kept = basket()
  expect kept.standing() == kept.sale and kept.standing([back(1, 0)]) == kept.sale
  left = kept.standing([back(2, 2), back(0, 1), back(1, 2), back(0, 3)])
  expect left.authorities == ["realm", "shire", "port"]
  expect rows(left) + [row(left.total)] == List.filled(4, [0, 0, 0, 0, 0])
  expect row(sold_in("uplands", []).standing().total) == [0, 0, 0]
}

test "it's the refund that's rounded to the even cent, and what stands is the rest" {
  // Half of 5 cents is refunded as 2, and half of 7 as 4.
  sign = each(1, -1)
  kept = sold_in("uplands", [net("tools", 2 * sign, 50), net("tools", 2 * sign, 70)], "2026-12-31")
  expect kept.standing([back(0, sign), back(1, sign)]).lines.map(line => line.taxes)
    == [[3 * sign], [3 * sign]]
}

test "a return is refused for its line, its sign or its size, in English" {
  kept = sold_in("uplands", [net("tools", 2, 50), net("tools", -2, 50), net("tools", 0, 50)])
  expect kept.standing([back(3, 0)]) fails BadReturn.unknown_line(3)
  expect kept.standing([back(least, 1)]) fails BadReturn.unknown_line(least)
  expect kept.standing([back(0, 3), back(0, -1)]) fails BadReturn.wrong_sign(0)
  expect kept.standing([back(1, 1)]) fails BadReturn.wrong_sign(1)
  expect kept.standing([back(0, 2), back(0, 1)]) fails BadReturn.too_many(0)
  expect kept.standing([back(0, most), back(0, most), back(0, 2)]) fails BadReturn.too_many(0)
  expect kept.standing([back(1, least), back(1, least)]) fails BadReturn.too_many(1)
  expect kept.standing([back(2, each(1, -1))]) fails BadReturn.too_many(2)
  expect kept.standing([back(2, 0)]) == kept.sale
  expect BadReturn.too_many(2).message() == "more would have come back than line 2 holds"
}

test "counts on a line of no items can't cancel each other" {
  var kept = sold_in("uplands", [net("tools", 0, 50)])
  expect kept.standing([back(0, -1), back(0, 1)]) fails BadReturn.too_many(0)
  expect kept.credit([back(0, 1), back(0, -1)]) fails BadReturn.too_many(0)
}

test "an assessment is refused with another invoice, or once it's been changed" {
  var kept = three_tools()
  Kept { ..kept, invoice: seven_tools().invoice }.expect_mismatch()
  Kept { ..kept, invoice: basket().invoice }.expect_mismatch()
  kept.sale.lines[0].taxes[2] = 27
  kept.expect_mismatch()
}

test "an assessment is refused if its totals, or its number of authorities, are wrong" {
  var kept = basket()
  match each(0..6) {
    0 => kept.sale.total.net += 1
    1 => kept.sale.total.taxes.swap(0, 1)
    2 => kept.sale.total.taxes.push(0)
    3 => kept.sale.lines[1].taxes.push(0)
    4 => kept.sale.authorities.push("guild")
    else => kept.sale.authorities.clear()
  }

  kept.expect_mismatch()
}

test "an assessment that adds up is refused if a tax goes against the goods, or has none" {
  charged(net("tools", 1, 9), Amounts { net: 9, taxes: [2, -1], gross: 10 }).expect_mismatch()
  charged(net("tools", -1, 9), Amounts { net: -9, taxes: [1], gross: -8 }).expect_mismatch()
  charged(net("tools", 0, 9), Amounts { net: 0, taxes: [1], gross: 1 }).expect_mismatch()
}

test "an assessment that would only add up by overflowing isn't the invoice's" {
  charged(net("tools", 4, 1 << 62), Amounts { net: 0, taxes: [], gross: 0 }).expect_mismatch()
  charged(net("tools", 1, 2), Amounts { net: 2, taxes: [most, most], gross: 0 }).expect_mismatch()

  var kept = sold_in("uplands", [net("bread", most, 1)])
  kept.invoice.lines += kept.invoice.lines
  kept.sale.lines += kept.sale.lines
  kept.sale.total = Amounts { net: -2, taxes: [0], gross: -2 }
  kept.expect_mismatch()
}

test "what stands is too large only if its own total is" {
  kept = sold_in("uplands", [6, -6, 6].map(n => net("bread", n * e18, 1)))
  expect kept.standing([back(1, -6 * e18)]) fails BadReturn.too_large
  expect kept.standing([back(0, 6 * e18), back(2, 6 * e18)]).total.gross == -6 * e18
}

test "items that come back one at a time refund just what was paid" {
  var kept = three_tools()
  expect row(kept.sale.total) == [5997, 360, 477, 26, 6860]
  expect row(kept.credit([back(0, 1)]).total) == [-1999, -120, -159, -9, -2287]
  expect row(kept.credit([back(0, 1)]).total) == [-1999, -120, -159, -8, -2286]
  expect row(kept.credit([back(0, 1)]).total) == [-1999, -120, -159, -9, -2287]
  expect row(kept.standing().total) == [0, 0, 0, 0, 0]
  expect kept.credit([back(0, 1)]) fails BadReturn.too_many(0)
}

test "a line's counts add up, and crediting what stands is the same as returning the rest" {
  var kept = seven_tools()
  expect row(kept.sale.total) == [6113, 367, 486, 27, 6993]
  expect row(kept.credit([back(0, 2)]).total) == [-1746, -105, -139, -8, -1998]
  expect row(kept.credit([back(0, 1), back(0, 3)]).total) == [-3493, -210, -278, -15, -3996]
  left = kept.standing()
  expect row(left.total) == [874, 52, 69, 4, 999]
  expect credit_note(left) == kept.credit([back(0, 1)])
}

test "a note is zero on the lines that it doesn't touch" {
  var kept = basket()
  expect row(kept.sale.total) == [242_471, 16_173, 19_166, 1037, 278_847]
  note = kept.credit([back(2, 1), back(0, 3)])
  expect note.authorities == ["realm", "shire", "port"]
  expect rows(note)
    == [[-1043, 0, 0, -4, -1047], [0, 0, 0, 0, 0], [-108_541, -7366, -8629, -464, -125_000]]
  expect row(kept.standing().total) == [132_887, 8807, 10_537, 569, 152_800]

  nothing = kept.credit([])
  expect rows(nothing) + [row(nothing.total)] == List.filled(4, [0, 0, 0, 0, 0])
}

test "half a cent is refunded to the even cent, though the authority rounds sales half up" {
  var kept = sold_in("uplands", [net("tools", 2, 50), net("tools", 2, 70)], "2026-12-31")
  expect rows(kept.sale) == [[100, 5, 105], [140, 7, 147]]
  expect rows(kept.credit([back(0, 1), back(1, 1)])) == [[-50, -2, -52], [-70, -4, -74]]
  expect rows(kept.credit([back(0, 1), back(1, 1)])) == [[-50, -3, -53], [-70, -3, -73]]
}

test "a line refunds what it paid, even if its twin got the invoice's spare cent" {
  var kept = sold_in("uplands", List.filled(3, net("tools", 1, 10)))
  expect kept.sale.lines.map(line => line.taxes) == [[1], [1], [0]]
  expect row(kept.credit([back(2, 1)]).total) == [-10, 0, -10]
  expect row(kept.credit([back(0, 1)]).total) == [-10, -1, -11]
  expect row(kept.credit([back(1, 1)]).total) == [-10, -1, -11]
}

test "what stands can be far from its own exact tax, if an authority rounds by invoice" {
  var kept = sold_in("uplands", List.filled(1000, net("tools", 1, 10)))
  expect row(kept.sale.total) == [10_000, 600, 10_600]
  expect row(kept.credit(List.filled_by(600, at => back(at, 1))).total) == [-6000, -600, -6600]
  expect row(kept.standing().total) == [4000, 0, 4000]
}

test "a negative line is undone in parts too, and a refused return doesn't count" {
  var kept = sold_in("uplands", [net("tools", 1, 5000), net("coats", -3, 1005)])
  expect rows(kept.sale) == [[5000, 300, 5300], [-3015, -181, -3196]]
  expect row(kept.credit([back(1, -1)]).total) == [1005, 60, 1065]
  expect kept.credit([back(1, 1)]) fails BadReturn.wrong_sign(1)
  expect kept.credit([back(1, -3)]) fails BadReturn.too_many(1)
  expect kept.credit([back(2, 1)]) fails BadReturn.unknown_line(2)
  expect kept.credit([back(-1, 1)]) fails BadReturn.unknown_line(-1)
  expect row(kept.credit([back(0, 1), back(1, -2)]).total) == [-2990, -179, -3169]
  expect rows(kept.standing()) == [[0, 0, 0], [0, 0, 0]]
}

test "earlier returns are refused as new ones are" {
  Kept { invoice, sale, .. } = three_tools()
  expect partial_credit_note(invoice, sale, [back(1, 1)], []) fails BadReturn.unknown_line(1)
  expect partial_credit_note(invoice, sale, [back(0, 4)], []) fails BadReturn.too_many(0)
  expect partial_credit_note(invoice, sale, [back(0, -1)], [back(0, 2)]) fails BadReturn.wrong_sign(
    0
  )
}

test "a tiny price's net can have the other sign" {
  var kept = charged(gross("tools", 2, 1), Amounts { net: 0, taxes: [1, 1], gross: 2 })
  expect row(kept.credit([back(0, 1)]).total) == [-1, 0, 0, -1]
  expect row(kept.standing().total) == [-1, 1, 1, 1]
  expect row(kept.credit([back(0, 1)]).total) == [1, -1, -1, -1]
}

test "huge counts are exact" {
  var kept = sold_in("uplands", [net("tools", 7 * e18, 1)])
  expect row(kept.credit([back(0, 3 * e18)]).total)
    == [-3 * e18, -18 * (e18 / 100), -318 * (e18 / 100)]
}

test "a line can hold the lowest quantity, which has no opposite" {
  var kept = charged(net("tools", least, 0), Amounts { net: 0, taxes: [-most], gross: -most })
  expect kept.credit([back(0, least)]) == credit_note(kept.sale)
  expect kept.credit([back(0, -1)]) fails BadReturn.too_many(0)
}

test "a note is too large only if an amount on it is" {
  var kept = sold_in("uplands", [6, -6, 6].map(n => net("bread", n * e18, 1)))
  (first, second, third) = (back(0, 6 * e18), back(1, -6 * e18), back(2, 6 * e18))
  expect kept.credit([first, third]) fails BadReturn.too_large
  expect partial_credit_note(kept.invoice, kept.sale, [], [first, third, second])
    == credit_note(kept.sale)

  // After two of these, the notes so far come to more than fits.
  expect kept.credit([first]).total.gross == -6 * e18
  expect kept.credit([third]).total.gross == -6 * e18
  expect kept.credit([second]).total.gross == 6 * e18
}
