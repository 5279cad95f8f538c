part of law

// Whether it's from zero up, or down, to the limit.
pub spec fn is_within(part: Int, limit: Int) -> Bool { min(limit, 0) <= part <= max(limit, 0) }

pub proof fn refund_is_within(paid: Int, count: Int, quantity: Int) {
  require is_within(count, quantity)
  claim is_within(refunded(paid, count, quantity), paid)
  claim if count == 0 { refunded(paid, count, quantity) == 0 }
  claim if count == quantity and count != 0 { refunded(paid, count, quantity) == paid }
}
