// Amounts of money before they're rounded, and whole cents after.
//
// Each layer of tax adds six decimal places, and working backward divides by an arbitrary number,
// so no fixed precision could tell a true half cent from a near miss.

import big { Integer }

// The lowest Int is left out, so that every amount can be reversed.
pub type Cents = Int where it >= -9_223_372_036_854_775_807

// An amount doesn't fit in Cents.
pub type TooLarge {}

pub fn to_cents(amount: i128) -> Cents fails TooLarge {
  Cents.of(Int.of(amount) else fail TooLarge {}) else fail TooLarge {}
}

// A number of cents, as a fraction. It isn't reduced, since the amounts on an invoice mostly have
// the same denominator, and that makes them quick to add and compare.
pub data Exact { numerator: Integer, denominator: Integer } where denominator.sign() > 0

pub fn Exact.times(self, n: Int) -> Exact {
  Exact { numerator: @numerator.mul_int(n), denominator: @denominator }
}

pub fn Exact.minus(self, cents: Int) -> Exact {
  Exact { numerator: @numerator.sub(@denominator.mul_int(cents)), denominator: @denominator }
}

pub fn Exact.is_above(self, other: Exact) -> Bool {
  if @denominator == other.denominator { return @numerator.compare(other.numerator) > 0 }
  @numerator.mul(other.denominator).compare(other.numerator.mul(@denominator)) > 0
}

pub fn sum(amounts: [Exact]) -> Exact {
  // Adding up each denominator's amounts first keeps the result short on a long invoice.
  var numerators = Map<Integer, Integer>()
  for amount in amounts {
    edit so_far = numerators.get_or_insert(amount.denominator, Integer.from_int(0))
    so_far = so_far.add(amount.numerator)
  }

  // The rest are added in pairs, since a running total would take quadratic time as it grew.
  var queue = Deque<Exact>()
  for denominator, numerator in numerators { queue.push_back(Exact { numerator, denominator }) }
  loop {
    a = queue.pop_front()
      else return Exact { numerator: Integer.from_int(0), denominator: Integer.from_int(1) }
    b = queue.pop_front() else return a
    numerator = a.numerator.mul(b.denominator).add(b.numerator.mul(a.denominator))
    queue.push_back(Exact { numerator, denominator: a.denominator.mul(b.denominator) })
  }
}

// How a part of a cent is rounded. `up` is away from zero and `down` is toward it, so a refund is
// rounded just as the sale was.
pub type Rounding = half_up | half_even | up | down

table as_round(rounding: Rounding) -> Round {
  :half_up   => :half_up
  :half_even => :half_even
  :up        => :up
  :down      => :down
}

pub fn Exact.rounded(self, rounding: Rounding) -> Cents fails TooLarge {
  claim if succeeds { @is_within_a_cent_of(result) }

  whole = @numerator.div_rounded(@denominator, as_round(rounding)) else never
  to_cents(whole.to_int() else fail TooLarge {})
}

pub spec fn Exact.is_within_a_cent_of(self, cents: Int) -> Bool {
  (cents - 1) * @denominator.value() < @numerator.value() < (cents + 1) * @denominator.value()
}
