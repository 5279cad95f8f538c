// Tries full credit notes.

import ./helpers { back, e18, flat_tax, gross, most, net, row, rows, sell, town_with }
import ./invoice { Amounts, Assessment, BadAssessment }
import ./returns { credit_note }
import ./sample { charged, sold_in, three_tools }

test "a credit note reverses every amount, as returning every item does" {
  var tables = town_with([flat_tax("state", 50_000), flat_tax("city", 40_000)])
  tables.authorities[1].rounds_by = :invoice
  sale = sell(tables, [net("tools", 1, 110), gross("tools", 1, 120), net("tools", -1, 10)])
  expect credit_note(sale) == Assessment {
    authorities: ["state", "city"],
    lines: [
      Amounts { net: -110, taxes: [-6, -4], gross: -120 },
      Amounts { net: -110, taxes: [-6, -4], gross: -120 },
      Amounts { net: 10, taxes: [1, 0], gross: 11 },
    ],
    total: Amounts { net: -210, taxes: [-11, -8], gross: -229 },
  }

  expect credit_note(sale)
    == sell(tables, [net("tools", -1, 110), gross("tools", -1, 120), net("tools", 1, 10)])
}

fn uplands_sale() -> Assessment { sold_in("uplands", [net("tools", 3, 1000)]).sale }

test "a full credit note is refused if the total isn't the sum of the lines" {
  var sale = uplands_sale()
  expect row(credit_note(sale).total) == [-3000, -180, -3180]
  match each(0..5) {
    0 => sale.total.gross = 99_999
    1 => sale.total = Amounts { net: 3001, taxes: [180], gross: 3181 }
    2 => sale.total.taxes.push(0)
    3 => sale.total.taxes.clear()
    else => sale.lines.clear()
  }

  expect credit_note(sale) fails BadAssessment.bad_total
}

test "a full credit note is refused if a line doesn't add up, in English" {
  sale = uplands_sale()
  wrong = Amounts { ..sale.total, taxes: [181] }
  expect credit_note(Assessment { ..sale, lines: [wrong], total: wrong }) fails :bad_line(0)
  expect credit_note(Assessment { ..sale, authorities: [] }) fails :bad_line(0)
  expect BadAssessment.bad_line(0).message()
    == "line 0 of the assessment doesn't add up, or hasn't one tax for each authority"
}

test "a wrong record that still adds up is reversed as given" {
  wrong = Amounts { net: 3000, taxes: [181], gross: 3181 }
  note = credit_note(Assessment { ..uplands_sale(), lines: [wrong], total: wrong })
  expect rows(note) + [row(note.total)] == List.filled(2, [-3000, -181, -3181])
}

test "a full credit note takes the exact sum of the lines, even of huge ones or none" {
  sale = sold_in("uplands", [6, 6, -6].map(n => net("bread", n * e18, 1))).sale
  expect row(credit_note(sale).total) == [-6 * e18, 0, -6 * e18]
  expect row(credit_note(sold_in("uplands", []).sale).total) == [0, 0, 0]
}

test "a record that would only add up by overflowing has no full credit note" {
  lines = List.filled(2, Amounts { net: most, taxes: [0], gross: most })
  total = Amounts { net: -2, taxes: [0], gross: -2 }
  expect credit_note(Assessment { authorities: ["realm"], lines, total }) fails :bad_total

  kept = charged(net("tools", 1, 2), Amounts { net: 2, taxes: [most, most], gross: 0 })
  expect credit_note(kept.sale) fails :bad_line(0)
}

test "what stands has a full credit note, and so has a return's own note" {
  var kept = three_tools()
  note = kept.credit([back(0, 1)])
  expect row(credit_note(kept.standing()).total) == [-3998, -240, -318, -17, -4573]
  expect row(credit_note(note).total) == [1999, 120, 159, 9, 2287]
}
