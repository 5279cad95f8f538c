part of law

// Whether it's from zero up, or down, to the limit.
pub spec fn is_within(part: Int, limit: Int) -> Bool { min(limit, 0) <= part <= max(limit, 0) }

// A line of a note and a line of what stands are both this, for the right two counts.
pub spec fn is_line_difference(
  amounts: Amounts,
  line: Line,
  paid: Amounts,
  count: Int,
  subtracted: Int,
) -> Bool {
  adds_up(amounts, paid.taxes.size)
    and price_in(amounts, line.price_is)
      == price_refunded(line, count) - price_refunded(line, subtracted)
    and every a, tax in paid.taxes {
      amounts.taxes[a]
        == prorated(tax, count, line.quantity) - prorated(tax, subtracted, line.quantity)
    }
}

pub proof fn prorated_is_within(amount: Int, count: Int, quantity: Int) {
  require is_within(count, quantity)
  claim is_within(prorated(amount, count, quantity), amount)
  claim if count == 0 { prorated(amount, count, quantity) == 0 }
  claim if count == quantity and count != 0 { prorated(amount, count, quantity) == amount }
}

pub proof fn prorated_grows(amount: Int, before: Int, after: Int, quantity: Int) {
  require is_within(before, after)
  claim is_within(prorated(amount, before, quantity), prorated(amount, after, quantity))

  if quantity != 0 {
    rounding_keeps_order(amount * before.abs(), amount * after.abs(), quantity.abs())
  }
}

pub proof fn price_refund_is_close(line: Line, count: Int) {
  require is_within(count, line.quantity)
  claim 2 * (price_refunded(line, count) * line.quantity - line_price(line) * count).abs()
    <= line.quantity.abs()

  if line.quantity != 0 {
    rounding_is_close(line.discount * count.abs(), line.quantity.abs())
  }
}

pub proof fn price_refund_grows(line: Line, before: Int, after: Int) {
  require has_fair_discount(line), is_within(before, after), is_within(after, line.quantity)

  spec sign = line.quantity.sign()
  claim 0 <= price_refunded(line, before) * sign <= price_refunded(line, after) * sign

  if line.quantity != 0 {
    share_is_under_price(line.discount, line.unit_price, line.quantity.abs(), 0, before.abs())
    share_is_under_price(
      line.discount,
      line.unit_price,
      line.quantity.abs(),
      before.abs(),
      after.abs(),
    )
  }
}

// From `near` items to `far`, the share of a discount grows by no more than their price does.
proof fn share_is_under_price(discount: Int, unit_price: Int, count: Int, near: Int, far: Int) {
  require count > 0, 0 <= discount <= unit_price * count, 0 <= near <= far

  spec step = prorated(discount, far, count) - prorated(discount, near, count)
  claim step <= (far - near) * unit_price

  // Rounding both ends adds at most a cent, and adds nothing if the items are free.
  rounding_is_close(discount * near, count)
  rounding_is_close(discount * far, count)
  if discount == unit_price * count {
    // The items are free, so at both counts their share of the discount is their whole price.
    prove prorated(discount, far, count) == far * unit_price
      and prorated(discount, near, count) == near * unit_price
  } else if near < far {
    prove (step - 1) * count <= (far - near) * discount
    prove (far - near) * discount < (far - near) * unit_price * count
  }
}

proof fn rounding_is_close(top: Int, bottom: Int) {
  require bottom > 0
  claim 2 * (Fraction { top, bottom }.rounded(:half_even) * bottom - top).abs() <= bottom
}

proof fn rounding_keeps_order(near: Int, far: Int, bottom: Int) {
  require is_within(near, far), bottom > 0
  claim is_within(
    Fraction { top: near, bottom }.rounded(:half_even),
    Fraction { top: far, bottom }.rounded(:half_even),
  )
}

// It doesn't matter how the fractions are written.
pub proof fn equals_settle_alike(
  a: [Fraction],
  b: [Fraction],
  authority: Authority,
  shares: [Cents],
) {
  require are_equal(a, b), is_rounded_for(authority, shares, a)
  claim is_rounded_for(authority, shares, b)

  totals_are_equal(a, b)
  equals_round_alike(total(a), total(b), authority.rounding)
  prove every at in 0..a.size {
    a[at].rounded(authority.rounding) == b[at].rounded(authority.rounding)
      and b[at].is_within_a_cent_of(shares[at])
  } by {
    equals_are_as_close(a[at], b[at], shares[at])
  }
}

proof fn equals_are_as_close(a: Fraction, b: Fraction, cents: Int) {
  require a.equals(b), a.is_within_a_cent_of(cents)
  claim b.is_within_a_cent_of(cents)
}

pub proof fn equals_have_one_bulk(a: [Fraction], b: [Fraction]) {
  require are_equal(a, b)
  decreases a.size
  claim a.size == b.size and bulk(a) == bulk(b)

  if a.size > 0 {
    last = a.size - 1
    equals_have_one_bulk(a[..last], b[..last])
    equals_round_alike(a[last], b[last], :up)
  }
}
