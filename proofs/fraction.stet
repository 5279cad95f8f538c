part of fraction

// A sum of fractions is a sum of whole numbers, once a cent is cut into enough parts. The prover
// can follow such a sum as the code regroups it.
pub spec fn in_parts(top: Int, bottom: Int, parts: Int) -> Int {
  opaque
  if bottom > 0 { top * parts / bottom } else { 0 }
}

pub spec fn is_whole_in(top: Int, bottom: Int, parts: Int) -> Bool {
  opaque
  bottom > 0 and in_parts(top, bottom, parts) * bottom == top * parts
}

pub proof fn comes_to(top: Int, bottom: Int, parts: Int, count: Int) {
  require bottom > 0, count * bottom == top * parts
  claim is_whole_in(top, bottom, parts) and in_parts(top, bottom, parts) == count
}

pub proof fn tops_add(a: Int, b: Int, bottom: Int, parts: Int) {
  require is_whole_in(a, bottom, parts), is_whole_in(b, bottom, parts)
  claim is_whole_in(a + b, bottom, parts)
  claim in_parts(a + b, bottom, parts) == in_parts(a, bottom, parts) + in_parts(b, bottom, parts)

  comes_to(a + b, bottom, parts, in_parts(a, bottom, parts) + in_parts(b, bottom, parts))
}

pub spec fn Fraction.in_parts(self, parts: Int) -> Int { in_parts(@top, @bottom, parts) }
pub spec fn Fraction.is_whole_in(self, parts: Int) -> Bool { is_whole_in(@top, @bottom, parts) }

pub proof fn parts_add(a: Fraction, b: Fraction, parts: Int) {
  require a.is_whole_in(parts), b.is_whole_in(parts)
  claim a.plus(b).is_whole_in(parts)
  claim a.plus(b).in_parts(parts) == a.in_parts(parts) + b.in_parts(parts)

  comes_to(a.plus(b).top, a.plus(b).bottom, parts, a.in_parts(parts) + b.in_parts(parts))
}

// Any multiple of their total's denominator is enough parts.
pub proof fn total_in_parts(fractions: [Fraction], multiple: Int, parts: Int) {
  require parts == multiple * total(fractions).bottom
  decreases fractions.size
  claim every each in fractions { each.is_whole_in(parts) }
  claim fractions.sum(each => each.in_parts(parts)) == multiple * total(fractions).top

  if fractions.last() is some(last) {
    rest = fractions[..fractions.size - 1]
    total_in_parts(rest, multiple * last.bottom, parts)
    comes_to(last.top, last.bottom, parts, last.top * multiple * total(rest).bottom)
  }
}

pub proof fn equals_round_alike(a: Fraction, b: Fraction, rounding: Rounding) {
  require a.equals(b)
  claim a.rounded(rounding) == b.rounded(rounding)

  scaling_rounds_alike(a, b.bottom, rounding)
  scaling_rounds_alike(b, a.bottom, rounding)
}

proof fn scaling_rounds_alike(a: Fraction, by: Int, rounding: Rounding) {
  require by > 0
  claim Fraction { top: a.top * by, bottom: a.bottom * by }.rounded(rounding) == a.rounded(rounding)

  (whole, rest) = (a.top.abs() / a.bottom, a.top.abs() % a.bottom)
  divides_as((a.top * by).abs(), a.bottom * by, whole, rest * by)
}

pub proof fn divides_as(top: Int, bottom: Int, whole: Int, rest: Int) {
  require top >= 0, 0 <= rest < bottom, top == whole * bottom + rest
  claim top / bottom == whole and top % bottom == rest
}

// Rounding keeps an amount between any whole numbers that it lies between.
pub proof fn rounds_between(amount: Fraction, low: Int, high: Int, rounding: Rounding) {
  claim if low * amount.bottom <= amount.top { low <= amount.rounded(rounding) }
  claim if amount.top <= high * amount.bottom { amount.rounded(rounding) <= high }
}

pub proof fn up_is_furthest(amount: Fraction, cents: Int) {
  claim amount.top.abs() <= amount.rounded(:up).abs() * amount.bottom
  claim if amount.is_within_a_cent_of(cents) { cents.abs() <= amount.rounded(:up).abs() }
}

// If each amount has a bound on one `side`, which is 1 or -1, their total has the bounds' sum.
pub proof fn total_is_bounded(amounts: [Fraction], bounds: [Int], side: Int) {
  require amounts.size == bounds.size, side == 1 or side == -1
  require every at in 0..amounts.size { side * amounts[at].top <= bounds[at] * amounts[at].bottom }
  decreases amounts.size
  claim side * total(amounts).top <= bounds.sum() * total(amounts).bottom

  if amounts.last() is some(last) {
    size = amounts.size - 1
    rest = total(amounts[..size])
    total_is_bounded(amounts[..size], bounds[..size], side)

    // Over a common denominator, the two bounds add up.
    prove side * rest.top * last.bottom <= bounds[..size].sum() * rest.bottom * last.bottom

    // This is the second of them.
    prove side * last.top * rest.bottom <= bounds[size] * last.bottom * rest.bottom
  }
}

// Only one whole number is the nearest, with ties going to the even one.
pub proof fn nearest_is_rounded(amount: Fraction, cents: Int) {
  spec twice_the_gap = 2 * (cents * amount.bottom - amount.top).abs()

  require twice_the_gap < amount.bottom or twice_the_gap == amount.bottom and cents % 2 == 0

  claim amount.rounded(:half_even) == cents
}

pub spec fn are_equal(a: [Fraction], b: [Fraction]) -> Bool {
  opaque
  a.size == b.size and every at in 0..a.size { a[at].equals(b[at]) }
}

pub proof fn totals_are_equal(a: [Fraction], b: [Fraction]) {
  require are_equal(a, b)
  decreases a.size
  claim total(a).equals(total(b))

  if a.size > 0 {
    last = a.size - 1
    totals_are_equal(a[..last], b[..last])
  }
}
