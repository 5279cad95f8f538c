import ./exact { Rounding }
import ./helpers { during, flat_tax, gross, least, most, net, row, sell, since, town_with }
import ./sample { sold_in }
import ./tables { District, Exemption, Millionths, Price, Rate, Tables, Tax, Taxed, Threshold }

fn taxes_on(tables: Tables, line: Line, date: Str = "2027-01-06") -> List<Cents> {
  sell(tables, [line], date).lines[0].taxes
}

test "each authority gets its tax on each line" {
  tables = town_with([flat_tax("state", 40_000), flat_tax("city", 48_750)])
  expect sell(tables, [net("tools", 3, 1999), net("tools", 1, 250)]) == Assessment {
    authorities: ["state", "city"],
    lines: [
      Amounts { net: 5997, taxes: [240, 292], gross: 6529 },
      Amounts { net: 250, taxes: [10, 12], gross: 272 },
    ],
    total: Amounts { net: 6247, taxes: [250, 304], gross: 6801 },
  }
}

test "an authority's taxes are added up before they're rounded" {
  tables = town_with([flat_tax("city", 4000), Tax { ..flat_tax("parks", 4000), authority: "city" }])
  expect taxes_on(tables, net("tools", 1, 100)) == [1]
}

test "each authority rounds in its own way" {
  var tables = town_with([flat_tax("state", 50_000), flat_tax("city", 50_000)])
  tables.authorities[1].rounding = :half_even
  expect taxes_on(tables, net("tools", 1, 50)) == [3, 2]
    and taxes_on(tables, net("tools", -1, 50)) == [-3, -2]
}

test "the rate is the one in force on the sale date, and there has to be one" {
  var tables = town_with([flat_tax("state", 0)])
  tables.taxes[0].rates = [
    Rate { period: since("2027-01-01"), millionths: 60_000 },
    Rate { period: during("2026-01-01", "2026-12-31"), millionths: 50_000 },
  ]

  expect taxes_on(tables, net("tools", 1, 100), "2026-12-31") == [5]
  expect taxes_on(tables, net("tools", 1, 100), "2027-01-01") == [6]
  expect taxes_on(tables, net("tools", 1, 100), "2025-12-31") fails BadInvoice.no_rate("state")
}

test "a negative line goes by its own invoice's date, so it can refund more than was paid" {
  sale = sold_in("uplands", [net("tools", 1, 50_000)], "2026-12-31").sale
  refund = sold_in("uplands", [net("tools", -1, 50_000)], "2027-01-06").sale
  expect row(sale.total) == [50_000, 2500, 52_500]
  expect row(refund.total) == [-50_000, -3000, -53_000]
}

test "a district charges only its own taxes" {
  var tables = town_with([flat_tax("state", 50_000), flat_tax("city", 10_000)])
  tables.districts[0].taxes = ["city"]
  expect sell(tables, [net("tools", 1, 100)]).authorities == ["city"]
    and taxes_on(tables, net("tools", 1, 100)) == [1]
  expect sell(town_with([]), [net("tools", 1, 100)]).total
    == Amounts { net: 100, taxes: [], gross: 100 }
}

test "an empty invoice owes nothing" {
  expect sell(town_with([flat_tax("state", 1)]), []).total
    == Amounts { net: 0, taxes: [0], gross: 0 }
}

test "an empty invoice needs no rates, but a line of no items does" {
  expect row(sold_in("harbor", [], "2019-12-31").sale.total) == [0, 0, 0, 0, 0]
  expect sold_in("harbor", [net("tools", 0, 5)], "2019-12-31") fails BadInvoice.no_rate(_)
}

test "an unknown district or product is refused" {
  var tables = town_with([])
  expect sell(tables, [net("Tools", 1, 1)]) fails BadInvoice.unknown_product("Tools")
  tables.districts = [District { name: "port", taxes: [] }]
  expect sell(tables, []) fails BadInvoice.unknown_district("town")
}

test "an amount that's too large is refused, and the largest isn't" {
  untaxed = town_with([flat_tax("state", 0)])
  dearest = net("tools", 1, most)
  expect sell(untaxed, [dearest, dearest, net("tools", -1, most)]).total.gross == most
  expect sell(untaxed, [net("tools", 2, most)]) fails BadInvoice.too_large
  expect sell(untaxed, [net("tools", least, 1)]) fails BadInvoice.too_large
  expect sell(untaxed, [dearest, net("tools", 1, 1)]) fails BadInvoice.too_large
  expect sell(town_with([flat_tax("state", 1)]), [dearest]) fails BadInvoice.too_large
  expect sell(town_with([flat_tax("state", most)]), [dearest]) fails BadInvoice.too_large
}

test "an exemption covers one product, for one tax, while it's in force" {
  var tables = town_with([flat_tax("state", 50_000), flat_tax("city", 10_000)])
  tables.taxes[0].exemptions = [
    Exemption { period: since("2020-01-01"), product: "bread" },
    Exemption { period: during("2026-08-01", "2026-08-07"), product: "coats" },
    Exemption { period: during("2027-08-01", "2027-08-07"), product: "coats" },
  ]

  basket = [net("bread", 1, 100), net("coats", 1, 100), net("tools", 1, 100)]
  holiday = each("2026-08-07", "2027-08-01")
  expect sell(tables, basket, holiday).lines.map(line => line.taxes) == [[0, 1], [0, 1], [5, 1]]
  expect sell(tables, basket, "2026-08-08").lines.map(line => line.taxes)
    == [[0, 1], [5, 1], [5, 1]]
}

fn on_top(name: Str, millionths: Millionths, lower: [Text]) -> Tax {
  Tax { ..flat_tax(name, millionths), on_top_of: lower }
}

test "a tax on top of another is charged on it too, whichever is listed first" {
  (federal, province) = (flat_tax("federal", 50_000), on_top("province", 95_000, ["federal"]))
  expect taxes_on(town_with([federal, province]), net("tools", 1, 100_000)) == [5000, 9975]
  expect taxes_on(town_with([province, federal]), net("tools", 1, 100_000)) == [9975, 5000]
}

test "a tax is on top of just those that it names" {
  var taxes: List<Tax> = [
    flat_tax("a", 100_000),
    on_top("b", 100_000, ["a"]),
    on_top("c", 100_000, ["b"]),
  ]
  expect taxes_on(town_with(taxes), net("tools", 1, 1000)) == [100, 110, 111]
  taxes[2].on_top_of.push("a")
  expect taxes_on(town_with(taxes), net("tools", 1, 1000)) == [100, 110, 121]
}

test "a tax is charged on the exact tax below it, and not the rounded one" {
  // The upper tax is 50% of 10.5 cents. On 11 cents it would round to 6.
  tables = town_with([flat_tax("lower", 50_000), on_top("upper", 500_000, ["lower"])])
  expect taxes_on(tables, net("tools", 1, 10)) == [1, 5]
}

test "a lower tax that's exempt or isn't in the district adds nothing" {
  var tables = town_with([flat_tax("city", 500_000), on_top("state", 100_000, ["city"])])
  tables.taxes[0].exemptions = [Exemption { period: since("2020-01-01"), product: "bread" }]
  expect taxes_on(tables, net("bread", 1, 100)) == [0, 10]
  tables.districts[0].taxes = ["state"]
  expect taxes_on(tables, net("tools", 1, 100)) == [10]
}

test "a long chain of taxes loses nothing" {
  // Each is on top of all before it, so the last is 10^12 * 1.000001^39 cents.
  var taxes = List<Tax>()
  for n in 0..40 { taxes.push(on_top("tax {n}", 1, taxes.map(tax => tax.name))) }
  expect taxes_on(town_with(taxes), net("tools", 1, 1_000_000_000_000_000_000))[39]
    == 1_000_039_000_741
}

fn over(name: Str, millionths: Millionths, unit_price: Price, taxed: Taxed) -> Tax {
  threshold = Threshold { period: since("2020-01-01"), product: none, unit_price, taxed }
  Tax { ..flat_tax(name, millionths), thresholds: [threshold] }
}

test "over a threshold, a tax is on the whole price or on the excess" {
  tables = town_with([over("a", 40_000, 11_000, :whole_price), over("b", 40_000, 11_000, :excess)])
  expect taxes_on(tables, net("tools", 1, 11_000)) == [0, 0]
  expect taxes_on(tables, net("tools", 1, 11_001)) == [440, 0]
  expect taxes_on(tables, net("tools", 1, 15_000)) == [600, 160]
}

test "a threshold is for each item's net price, and not the line's or the taxed one" {
  luxury = Tax { ..over("luxury", 100_000, 1000, :excess), on_top_of: ["state"] }
  tables = town_with([flat_tax("state", 100_000), luxury])
  expect taxes_on(tables, net("tools", 5, 1000)) == [500, 0]
  expect taxes_on(tables, net("tools", 5, 2000)) == [1000, 600]
}

test "a tax on the excess jumps at its threshold if it's on top of another" {
  luxury = Tax { ..over("luxury", 100_000, 100_000, :excess), on_top_of: ["state"] }
  tables = town_with([flat_tax("state", 60_000), luxury])
  expect row(sell(tables, [net("tools", 1, 100_000)]).total) == [100_000, 6000, 0, 106_000]
  expect row(sell(tables, [net("tools", 1, 100_001)]).total) == [100_001, 6000, 600, 106_601]
  expect row(sell(tables, [gross("tools", 1, 106_300)]).total) == [100_000, 6000, 300, 106_300]
}

test "a negative line meets a threshold by its own price, so it's no way to give a discount" {
  tables = town_with([over("state", 40_000, 11_000, :whole_price)])
  expect sell(tables, [net("tools", 1, 12_000), net("tools", -1, 2000)]).total.taxes == [480]
  expect sell(tables, [net("tools", 1, 10_000)]).total.taxes == [0]
}

test "a product's own threshold comes first while it's in force, and an exemption before both" {
  var tables = town_with([over("state", 100_000, 1000, :excess)])
  august = during("2026-08-01", "2026-08-31")
  coats = Threshold { period: august, product: "coats", unit_price: 3000, taxed: :excess }
  tables.taxes[0].thresholds.push(coats)
  tables.taxes[0].exemptions = [Exemption { period: august, product: "bread" }]

  expect taxes_on(tables, net("coats", 1, 5000), "2026-08-31") == [200]
  expect taxes_on(tables, net("tools", 1, 5000), "2026-08-31") == [400]
  expect taxes_on(tables, net("bread", 1, 5000), "2026-08-31") == [0]
  expect taxes_on(tables, net("coats", 1, 5000), "2026-09-01") == [400]
  expect taxes_on(tables, net("coats", 1, 5000), "2019-12-31") == [500]
}

test "one authority can round by line while another rounds by invoice" {
  var tables = town_with([flat_tax("state", 40_000), flat_tax("city", 40_000)])
  tables.authorities[1].rounds_by = :invoice
  sold = sell(tables, [net("tools", 1, 110), net("tools", 1, 111), net("tools", 1, 110)])
  expect sold.lines.map(line => line.taxes) == [[4, 4], [4, 5], [4, 4]]
  expect sold.total == Amounts { net: 331, taxes: [12, 13], gross: 356 }
}

test "taxes are worked backward out of a price that includes them" {
  tables = town_with([flat_tax("federal", 50_000), on_top("province", 95_000, ["federal"])])
  included = [gross("tools", 1, 114_975), gross("tools", 3, 999), gross("tools", 1, 0)]
  expect sell(tables, included + [net("tools", 1, 100)]).lines == [
    Amounts { net: 100_000, taxes: [5000, 9975], gross: 114_975 },
    Amounts { net: 2607, taxes: [130, 260], gross: 2997 },
    Amounts { net: 0, taxes: [0, 0], gross: 0 },
    Amounts { net: 100, taxes: [5, 10], gross: 115 },
  ]
}

test "a price that no rounded net would reach still stands" {
  // Going forward, 4 cents comes to 4 and 5 cents comes to 6.
  expect sell(town_with([flat_tax("state", 100_000)]), [gross("tools", 1, 5)]).total
    == Amounts { net: 5, taxes: [0], gross: 5 }
}

test "working backward, a threshold is still for the net price" {
  tables = town_with([flat_tax("state", 100_000), over("luxury", 200_000, 1000, :excess)])
  expect taxes_on(tables, gross("tools", 1, 1100)) == [100, 0]
  expect taxes_on(tables, gross("tools", 2, 1230)) == [220, 40]
}

test "a price that falls in the jump at a threshold keeps the threshold as its net" {
  tables =
    town_with([over("a", 30_000, 11_000, :whole_price), over("b", 10_000, 11_000, :whole_price)])
  lines = [11_000, 11_200, 11_440, 11_544].map(price => gross("tools", 1, price))
  expect sell(tables, lines).lines == [
    Amounts { net: 11_000, taxes: [0, 0], gross: 11_000 },
    Amounts { net: 11_000, taxes: [150, 50], gross: 11_200 },
    Amounts { net: 11_000, taxes: [330, 110], gross: 11_440 },
    Amounts { net: 11_100, taxes: [333, 111], gross: 11_544 },
  ]
}

test "rounding can leave a net a cent under a threshold whose tax is still paid" {
  expect row(sold_in("harbor", [gross("coats", 1, 12_581)]).sale.total)
    == [10_999, 660, 874, 48, 12_581]
}

test "working backward finds the right one of many thresholds" {
  // Two taxes of 1% begin at each of 100.00, 200.00 and so on, up to 2,000.00.
  tables = town_with(List.filled_by(40, n => Tax {
    ..over("tax {n}", 10_000, 10_000 * (n % 20 + 1), :whole_price),
    authority: "state",
  }))

  step = each(1..=20)
  (threshold, before, after) = (10_000 * step, 200 * step * (step - 1), 200 * step * step)
  for tax in [before, before + 1, after - 1, after] {
    expect taxes_on(tables, gross("tools", 1, threshold + tax)) == [tax]
  }

  halfway = after + 100 * step
  expect taxes_on(tables, gross("tools", 1, threshold + 5000 + halfway)) == [halfway]
}

test "a threshold can be the lowest price or the highest" {
  tables = town_with([over("a", 250_000, 0, :whole_price), over("b", 250_000, most, :excess)])
  expect taxes_on(tables, gross("tools", 1, 0)) == [0, 0]
    and taxes_on(tables, gross("tools", 1, 125)) == [25, 0]
  expect taxes_on(tables, gross("tools", 1, most)) == [most / 5, 0]
}

test "an exact half cent is seen across lines that are divided by different rates" {
  // The state is owed a third of a cent on the bread, and a sixth on the tools.
  var tables = town_with([flat_tax("state", 500_000), flat_tax("city", 1_500_000)])
  tables.taxes[1].exemptions = [Exemption { period: since("2020-01-01"), product: "bread" }]
  rounding = each(Rounding.half_up, Rounding.half_even)
  tables.authorities[0] = Authority { name: "state", rounds_by: :invoice, rounding }
  sold = sell(tables, [gross("bread", 1, 1), gross("tools", 1, 1)])
  expect sold.total.taxes[0] == if rounding is :half_up { 1 } else { 0 }
}

test "authorities that round up get their cent even if that's more than the price" {
  var tables = town_with([flat_tax("state", 50_000), flat_tax("city", 10_000)])
  for edit authority in tables.authorities { authority.rounding = :up }
  expect sell(tables, [gross("tools", 1, 1)]).total == Amounts { net: -1, taxes: [1, 1], gross: 1 }
}

test "authorities that round by invoice don't all take their cent from the same tiny line" {
  var tables = town_with([flat_tax("state", 50_000), flat_tax("city", 50_000)])
  for edit authority in tables.authorities { authority.rounds_by = :invoice }
  sign = each(1, -1)
  sold = sell(tables, List.filled(22, gross("tools", sign, 1)))
  expect sold.lines[..3].map(line => line.taxes) == [[sign, 0], [0, sign], [0, 0]]
  expect sold.total == Amounts { net: 20 * sign, taxes: [sign, sign], gross: 22 * sign }
}

test "nor do they take it from a line that a later authority has used up" {
  var tables = town_with([flat_tax("state", 500_000), flat_tax("city", 50_000)])
  tables.authorities[0].rounds_by = :invoice
  tables.authorities[1].rounding = :up

  // The state's loss is 0.32 of a cent on the tools, and 0.26 on the coats.
  sold = sell(tables, [gross("tools", 1, 1), gross("coats", 1, 7)])
  expect sold.lines.map(line => line.taxes) == [[0, 1], [3, 1]]
}

test "an authority's spare cent isn't moved to make room for a later authority's" {
  var tables = town_with([flat_tax("state", 60_000), flat_tax("city", 10_000)])
  tables.taxes[1].exemptions = [Exemption { period: since("2020-01-01"), product: "bread" }]
  for edit authority in tables.authorities {
    authority.rounds_by = :invoice
    authority.rounding = :up
  }

  // The city's cent can only go on the tools. The state's could go on either line.
  basket = [gross("tools", 1, 1), net("bread", 1, 217)]
  expect sell(tables, basket).lines[0] == Amounts { net: -1, taxes: [1, 1], gross: 1 }
  tables.districts[0].taxes = ["city", "state"]
  expect sell(tables, basket).lines[0] == Amounts { net: 0, taxes: [1, 0], gross: 1 }
}

test "returning every item in another order can refund a different total" {
  var tables = town_with([flat_tax("state", 50_000), flat_tax("city", 150_000)])
  tables.authorities[0].rounds_by = :invoice

  // The state is owed 50.5 cents on each line, and its spare cent goes to the first.
  expect sell(tables, [net("tools", 1, 1010), gross("tools", 1, 1212)]).total.gross == 2425
  expect sell(tables, [net("tools", -1, 1010), gross("tools", -1, 1212)]).total.gross == -2425
  expect sell(tables, [gross("tools", -1, 1212), net("tools", -1, 1010)]).total.gross == -2424
}
