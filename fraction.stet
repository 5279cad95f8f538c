// Fractions of a cent as they're taught at school, for claims. None of this is built.

part proofs/fraction

import ./exact { Rounding }

pub spec data Fraction { top: Int, bottom: Int } where bottom > 0

pub spec fn Fraction.equals(self, other: Fraction) -> Bool {
  @top * other.bottom == other.top * @bottom
}

pub spec fn Fraction.plus(self, other: Fraction) -> Fraction {
  Fraction { top: @top * other.bottom + other.top * @bottom, bottom: @bottom * other.bottom }
}

pub spec fn total(fractions: [Fraction]) -> Fraction {
  last = fractions.last() else return Fraction { top: 0, bottom: 1 }
  total(fractions[..fractions.size - 1]).plus(last)
}

pub spec fn Fraction.is_within_a_cent_of(self, cents: Int) -> Bool {
  (cents - 1) * @bottom < @top < (cents + 1) * @bottom
}

pub spec fn Fraction.rounded(self, rounding: Rounding) -> Int {
  opaque

  claim @is_within_a_cent_of(result)

  (whole, rest) = (@top.abs() / @bottom, @top.abs() % @bottom)
  is_raised = match rounding {
    :down => false
    :up => rest > 0
    :half_up => 2 * rest >= @bottom
    :half_even => 2 * rest > @bottom or 2 * rest == @bottom and whole % 2 == 1
  }

  size = if is_raised { whole + 1 } else { whole }
  if @top < 0 { -size } else { size }
}
