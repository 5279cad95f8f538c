import ./helpers { during, flat_tax, since, town_with }
import ./tables { Exemption, Rate, Threshold }

// Makes a change to good tables, and returns why they're then refused.
fn refusal(change: fn(edit Tables)) -> Text {
  var tables = town_with([flat_tax("state", 50_000), flat_tax("city", 10_000)])
  change(edit tables)
  _ = compile(tables) catch problem { return problem.message() }
  "accepted"
}

test "good tables are accepted, even empty ones" {
  expect refusal(_ => {}) == "accepted"
  expect compile(Tables { products: [], authorities: [], taxes: [], districts: [] }) succeeds
}

test "a name can't be declared twice" {
  expect refusal(t => t.products.push("bread")) == "the product 'bread' is listed twice"
  expect refusal(t => t.authorities.push(t.authorities[1]))
    == "the authority 'city' is listed twice"
  expect refusal(t => t.taxes.push(t.taxes[0])) == "the tax 'state' is listed twice"
  expect refusal(t => t.districts.push(t.districts[0])) == "the district 'town' is listed twice"
}

test "a district can't charge a tax twice" {
  expect refusal(t => t.districts[0].taxes.push("city")) == "the tax 'city' is listed twice"
}

test "a name that isn't declared is refused" {
  expect refusal(t => { t.taxes[0].authority = "State" }) == "there's no authority 'State'"
  expect refusal(t => t.districts[0].taxes.push("port")) == "there's no tax 'port'"
}

test "a tax can't have two rates on a day, or a period that runs backward" {
  overlapping = Rate { period: during("2026-01-01", "2026-01-31"), millionths: 0 }
  expect refusal(t => t.taxes[1].rates.push(overlapping))
    == "two periods of 'city' overlap on 2026-01-01"

  expect refusal(t => {
    t.taxes[1].rates[0].period = during("2026-01-31", "2026-01-01")
  }) == "a period of 'city' ends before it begins on 2026-01-31"
}

test "an exemption needs a known product, and can't overlap another for it" {
  bread = Exemption { period: since("2026-01-01"), product: "bread" }
  expect refusal(t => {
    t.taxes[0].exemptions = [Exemption { ..bread, product: "bred" }]
  }) == "there's no product 'bred'"

  expect refusal(t => { t.taxes[0].exemptions = [bread, bread] })
    == "two periods of 'state' overlap on 2026-01-01"
}

test "a tax has to be on top of known taxes, once each, and never on top of itself" {
  expect refusal(t => { t.taxes[0].on_top_of = ["port"] }) == "there's no tax 'port'"
  expect refusal(t => { t.taxes[0].on_top_of = ["city", "city"] })
    == "the tax 'city' is listed twice"
  expect refusal(t => { t.taxes[1].on_top_of = ["city"] })
    == "the tax 'city' is charged on top of itself"

  circle = refusal(t => {
    t.taxes[0].on_top_of = ["city"]
    t.taxes[1].on_top_of = ["state"]
  })

  expect circle == "the tax 'state' is charged on top of itself"
}

test "a threshold needs a known product, and can't overlap another for it" {
  general = Threshold { period: since("2026-01-01"), product: none, unit_price: 1, taxed: :excess }
  coats = Threshold { ..general, product: "coats" }
  expect refusal(t => { t.taxes[0].thresholds = [general, coats] }) == "accepted"
  expect refusal(t => {
    t.taxes[0].thresholds = [Threshold { ..coats, product: "coat" }]
  }) == "there's no product 'coat'"

  twice = each(general, coats)
  expect refusal(t => { t.taxes[0].thresholds = [twice, twice] })
    == "two periods of 'state' overlap on 2026-01-01"
}
