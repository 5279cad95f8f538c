import ./helpers { fraction }

fn round_tenths(tenths: Int, rounding: Rounding) -> Int { fraction(tenths, 10).rounded(rounding) }

test round_tenths {
  24, :half_up    => 2
  25, :half_up    => 3
  -25, :half_up   => -3
  25, :half_even  => 2
  26, :half_even  => 3
  35, :half_even  => 4
  -25, :half_even => -2
  20, :up         => 2
  21, :up         => 3
  -21, :up        => -3
  29, :down       => 2
  -29, :down      => -2
}

test "a third and a sixth are exactly a half" {
  half = sum([fraction(1, 6), fraction(1, 3), fraction(2, 6), fraction(-1, 3)])
  expect half.rounded(:half_up) == 1 and half.rounded(:half_even) == 0
  expect sum([]).rounded(:up) == 0
}

test "amounts compare by value, whatever their denominators" {
  expect fraction(2, 3).is_above(fraction(1, 3)) and fraction(1, 2).is_above(fraction(2, 5))
  expect not fraction(2, 4).is_above(fraction(1, 2))
  expect fraction(0, 1).is_above(fraction(7, 2).minus(4))
}

test "an amount that doesn't fit in cents, or couldn't be reversed, is refused" {
  most = Int.max_value()
  expect fraction(most, 3).times(-3).rounded(:up) == -most
  expect fraction(most, 2).times(3).rounded(:down) fails TooLarge {}
  expect fraction(Int.min_value(), 1).rounded(:down) fails TooLarge {}
}

test "thousands of different denominators add up exactly" {
  // 1/(1*2) + 1/(2*3) + ... comes to n/(n + 1).
  total = sum(List.filled_by(2999, n => fraction(1, (n + 1) * (n + 2)))).times(3000)
  expect total.rounded(:down) == 2999 and total.rounded(:up) == 2999
}
