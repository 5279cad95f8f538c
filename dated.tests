import ./helpers { day, during, since }

fn numbered(periods: [Period]) -> Timeline<Int> {
  Timeline<Int>.new(List.filled_by(periods.size, at => Entry { period: periods[at], value: at }))
}

fn in_force(date: Str) -> Int? {
  periods = [
    since("2027-07-01"),
    during("2024-01-01", "2024-02-29"),
    during("2024-03-01", "2026-12-31"),
  ]

  numbered(periods).on(day(date))
}

test in_force {
  "2023-12-31" => none
  "2024-01-01" => some(1)
  "2024-02-29" => some(1)
  "2024-03-01" => some(2)
  "2026-12-31" => some(2)
  "2027-01-01" => none
  "2027-07-01" => some(0)
  "9999-12-31" => some(0)
}

test "an empty timeline has no value, and a period can be one day" {
  expect numbered([]).on(day("2027-01-01")) is none
  expect numbered([during("2027-01-01", "2027-01-01")]).on(day("2027-01-01")) == 0
}

test "periods that share a day are refused" {
  earlier = each(during("2026-01-01", "2027-01-01"), since("2026-01-01"), since("2027-01-01"))
  expect numbered([since("2027-01-01"), earlier]) fails :overlapping(_)
}

test "a period that ends before it begins is refused" {
  expect numbered([during("2027-01-02", "2027-01-01")]) fails :backward(_)
}
