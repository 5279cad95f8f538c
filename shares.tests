import ./exact { Rounding }
import ./helpers { fraction }

fn by_invoice(tenths: [Int], rounding: Rounding) -> List<Cents> {
  lines =
    List.filled(tenths.size, Line { product: "tools", quantity: 1, unit_price: 1, price_is: :net })
  authority = Authority { name: "state", rounds_by: :invoice, rounding }
  round_taxes(lines, [authority], [tenths.map(n => fraction(n, 10))])[0]
}

test by_invoice {
  [], :up                    => []
  [4, 4, 4], :half_up        => [1, 0, 0]
  [13, 18, 0, 26], :half_up  => [1, 2, 0, 3]
  [9, 9, 9], :down           => [1, 1, 0]
  [0, 10, 1], :up            => [0, 1, 1]
  [12, 13], :half_even       => [1, 1]
  [12, 13], :half_up         => [1, 2]
  [-12, -13], :half_up       => [-1, -2]
  [9, -9], :up               => [0, 0]
  [100, -4, 0, -8], :half_up => [10, 0, 0, -1]
  [-100, 4, 0, 8], :half_up  => [-10, 0, 0, 1]
}

test "the shares add up to the rounded total, and each is within a cent" (
  tenths: List<i16>,
  rounding: Rounding,
) {
  shares = by_invoice(tenths.map(n => Int(n)), rounding)
  expect shares.sum() == fraction(tenths.sum(n => Int(n)), 10).rounded(rounding)
  for at, share in shares { expect (share * 10 - tenths[at]).abs() < 10 }
}
