// Amounts of money before they're rounded, and whole cents after.
//
// Each layer of tax adds six decimal places, and working backward divides by an arbitrary number,
// so no fixed precision could tell a true half cent from a near miss.

import big { Integer }
import ./fraction {
  Fraction, comes_to, in_parts, is_whole_in, parts_add, tops_add, total, total_in_parts,
}

// The lowest Int is left out, so that every amount can be reversed.
pub type Cents = Int where it >= -9_223_372_036_854_775_807

// An amount doesn't fit in Cents.
pub type TooLarge {}

pub spec fn fits(cents: Int) -> Bool { cents.abs() < 1 << 63 }

pub fn to_cents(amount: i128) -> Cents fails TooLarge {
  Cents.of(Int.of(amount) else fail TooLarge {}) else fail TooLarge {}
}

// A number of cents, as a fraction. It isn't reduced, since the amounts on an invoice mostly have
// the same denominator, and that makes them quick to add and compare.
pub data Exact { numerator: Integer, denominator: Integer } where denominator.sign() > 0

pub spec fn Exact.value(self) -> Fraction {
  Fraction { top: @numerator.value(), bottom: @denominator.value() }
}

pub spec fn values(amounts: [Exact]) -> [Fraction] { amounts.map(amount => amount.value()) }

pub fn Exact.times(self, n: Int) -> Exact {
  Exact { numerator: @numerator.mul_int(n), denominator: @denominator }
}

pub fn Exact.minus(self, cents: Int) -> Exact {
  Exact { numerator: @numerator.sub(@denominator.mul_int(cents)), denominator: @denominator }
}

fn Exact.plus(self, other: Exact) -> Exact {
  claim result.value() == @value().plus(other.value())

  numerator = @numerator.mul(other.denominator).add(other.numerator.mul(@denominator))
  Exact { numerator, denominator: @denominator.mul(other.denominator) }
}

pub fn Exact.is_above(self, other: Exact) -> Bool {
  if @denominator == other.denominator { return @numerator.compare(other.numerator) > 0 }
  @numerator.mul(other.denominator).compare(other.numerator.mul(@denominator)) > 0
}

pub fn sum(amounts: [Exact]) -> Exact {
  claim result.value().equals(total(values(amounts)))

  spec parts = total(values(amounts)).bottom
  spec all = amounts.sum(amount => amount.value().in_parts(parts))
  proof total_in_parts(values(amounts), 1, parts)
  prove all == total(values(amounts)).top

  // Adding up each denominator's amounts first keeps the result short on a long invoice.
  var numerators = Map<Integer, Integer>()
  for at, amount in amounts {
    invariant every bottom, top in numerators { is_whole_in(top.value(), bottom.value(), parts) }
    invariant numerators.entry_list()
        .sum(each => in_parts(each.value.value(), each.key.value(), parts))
      == amounts[..at].sum(each => each.value().in_parts(parts))

    prove values(amounts)[at].is_whole_in(parts)
    proof comes_to(0, amount.denominator.value(), parts, 0)
    edit so_far = numerators.get_or_insert(amount.denominator, Integer.from_int(0))
    proof tops_add(so_far.value(), amount.numerator.value(), amount.denominator.value(), parts)
    so_far = so_far.add(amount.numerator)
  }

  // The rest are added in pairs, since a running total would take quadratic time as it grew.
  var queue = Deque<Exact>()
  for denominator, numerator in numerators {
    invariant every each in queue.items() { each.value().is_whole_in(parts) }
    invariant queue.items().sum(each => each.value().in_parts(parts))
        + _rest.entry_list().sum(each => in_parts(each.value.value(), each.key.value(), parts))
      == all

    queue.push_back(Exact { numerator, denominator })
  }

  loop {
    invariant every each in queue.items() { each.value().is_whole_in(parts) }
    invariant queue.items().sum(each => each.value().in_parts(parts)) == all

    spec before = queue.items()
    prove before.size > 0 or total(values(amounts)).top == 0
    a = queue.pop_front()
      else return Exact { numerator: Integer.from_int(0), denominator: Integer.from_int(1) }
    prove a.value().is_whole_in(parts)
    prove queue.items() == before[1..]
    prove queue.items().sum(each => each.value().in_parts(parts)) + a.value().in_parts(parts) == all
    prove if queue.items().size == 0 { a.value().in_parts(parts) == all }
    b = queue.pop_front() else return a
    prove queue.items() == before[2..]
    prove queue.items().sum(each => each.value().in_parts(parts))
        + a.value().in_parts(parts)
        + b.value().in_parts(parts)
      == all
    proof parts_add(a.value(), b.value(), parts)
    queue.push_back(a.plus(b))
  }
}

// How a part of a cent is rounded. `up` is away from zero and `down` is toward it, so a refund is
// rounded just as the sale was.
pub type Rounding = half_up | half_even | up | down

table as_round(rounding: Rounding) -> Round {
  :half_up   => :half_up
  :half_even => :half_even
  :up        => :up
  :down      => :down
}

pub fn Exact.rounded(self, rounding: Rounding) -> Cents fails TooLarge {
  claim fails == not fits(@value().rounded(rounding))
  claim if succeeds { result == @value().rounded(rounding) }

  whole = @numerator.div_rounded(@denominator, as_round(rounding)) else never
  prove whole.value() == @value().rounded(rounding)
  to_cents(whole.to_int() else fail TooLarge {})
}
