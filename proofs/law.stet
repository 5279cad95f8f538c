part of law

// Whether it's from zero up, or down, to the limit.
pub spec fn is_within(part: Int, limit: Int) -> Bool { min(limit, 0) <= part <= max(limit, 0) }

// A line of a note and a line of what stands are both this, for the right two counts.
pub spec fn is_line_difference(
  amounts: Amounts,
  line: Line,
  paid: Amounts,
  count: Int,
  less: Int,
) -> Bool {
  adds_up(amounts, paid.taxes.size)
    and price_in(amounts, line.price_is) == price_refunded(line, count) - price_refunded(line, less)
    and every a, tax in paid.taxes {
      amounts.taxes[a] == refunded(tax, count, line.quantity) - refunded(tax, less, line.quantity)
    }
}

pub proof fn refund_is_within(paid: Int, count: Int, quantity: Int) {
  require is_within(count, quantity)
  claim is_within(refunded(paid, count, quantity), paid)
  claim if count == 0 { refunded(paid, count, quantity) == 0 }
  claim if count == quantity and count != 0 { refunded(paid, count, quantity) == paid }
}

pub proof fn refund_grows(paid: Int, before: Int, after: Int, quantity: Int) {
  require is_within(before, after)
  claim is_within(refunded(paid, before, quantity), refunded(paid, after, quantity))

  if quantity != 0 {
    rounding_keeps_order(paid * before.abs(), paid * after.abs(), quantity.abs())
  }
}

proof fn rounding_keeps_order(near: Int, far: Int, bottom: Int) {
  require is_within(near, far), bottom > 0
  claim is_within(
    Fraction { top: near, bottom }.rounded(:half_even),
    Fraction { top: far, bottom }.rounded(:half_even),
  )
}
