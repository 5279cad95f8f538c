part of stack

// A million times the tax on an item, if its threshold is passed.
spec fn Levy.full(self, item: Item) -> Int {
  (item.net - @allowance() * item.parts + @below(item.taxes)) * @millionths
}

spec fn Levy.allowance(self) -> Int {
  if @threshold is some(cutoff) and cutoff.taxed is :excess { cutoff.unit_price } else { 0 }
}

// The price at which it begins, or -1 if it's always charged.
spec fn Levy.limit(self) -> Int {
  if @threshold is some(cutoff) { cutoff.unit_price } else { -1 }
}

spec fn Levy.is_waived(self, passed: Int) -> Bool { @threshold is not none and @limit() > passed }

spec fn Levy.gives(self, amount: Int, item: Item, passed: Int) -> Bool {
  amount * million == if @is_waived(passed) { 0 } else { @full(item) }
}

// Whether the item is on the straight line where the thresholds up to `passed` are passed.
spec fn Stack.is_on_line(self, item: Item, passed: Int) -> Bool {
  item.taxes.size == @levies.size and @is_on_line_so_far(item, passed)
}

spec fn Stack.is_on_line_so_far(self, item: Item, passed: Int) -> Bool {
  item.taxes.size <= @levies.size
    and every at in 0..item.taxes.size { @levies[at].gives(item.taxes[at], item, passed) }
}

spec fn Stack.is_point(self, point: Point, count: Int) -> Bool {
  point.item.parts == count * @scale.value()
    and point.item.net == point.net.value() * @scale.value()
    and point.item.taxes.size == @levies.size
    and point.gross.value() == point.item.gross()
    and point.owed.size == @authority_count
    and every a in 0..point.owed.size {
      point.owed[a].value() == owed_to(a, @levies, point.item.taxes)
    }
}

// Whether an amount ends in six zeros for each of `layers`.
spec fn has_room(amount: Int, layers: Int) -> Bool {
  opaque
  amount % power(million, layers) == 0
}

// Each tax has six places to spare for each layer that can be on top of it.
spec fn Stack.has_spare_places(self, taxes: [Int]) -> Bool {
  taxes.size <= @levies.size
    and every at in 0..taxes.size { has_room(taxes[at], @depth - @levies[at].depth) }
}

proof fn is_roomy(amount: Int, count: Int, layers: Int) {
  require amount == count * power(million, layers)
  claim has_room(amount, layers)
}

proof fn room_for_fewer(amount: Int, layers: Int, fewer: Int) {
  require has_room(amount, layers), 0 <= fewer <= layers
  claim has_room(amount, fewer)
}

proof fn room_below(lowers: [Size], taxes: [Int], layers: Int) {
  require every lower in lowers { lower < taxes.size and has_room(taxes[lower], layers) }
  decreases lowers.size
  claim has_room(lowers.sum(lower => taxes.get(lower) else 0), layers)

  if lowers.last() is some(last) {
    rest = lowers[..lowers.size - 1]
    room_below(rest, taxes, layers)
  }
}

// The next tax on a whole number of cents is a whole number of parts, with places to spare.
proof fn scale_is_deep_enough(stack: Stack, item: Item, cents: Int, count: Int) {
  require stack.is_sound(), stack.has_spare_places(item.taxes), item.taxes.size < stack.levies.size
  require item.parts == count * stack.scale.value(), item.net == cents * stack.scale.value()

  spec levy = stack.levies[item.taxes.size]
  claim levy.full(item) % million == 0
  claim has_room(levy.full(item) / million, stack.depth - levy.depth)

  layers = stack.depth - levy.depth + 1
  taxed = item.net - levy.allowance() * item.parts
  room_for_fewer(taxed, stack.depth, layers)

  room_below(levy.on_top_of, item.taxes, layers)
  room_is_used(levy.full(item), layers)
}

proof fn room_is_used(amount: Int, layers: Int) {
  require layers >= 1, has_room(amount, layers)
  claim amount % million == 0 and has_room(amount / million, layers - 1)
}

proof fn one_more_tax(stack: Stack, item: Item, passed: Int, tax: Int) {
  require stack.is_sound(), item.taxes.size < stack.levies.size

  spec levy = stack.levies[item.taxes.size]
  spec next = Item { ..item, taxes: item.taxes + [tax] }

  require stack.is_on_line_so_far(item, passed), levy.gives(tax, item, passed)
  require stack.has_spare_places(item.taxes),
    has_room(levy.full(item) / million, stack.depth - levy.depth)

  claim stack.is_on_line_so_far(next, passed) and stack.has_spare_places(next.taxes)
  claim every a in 0..stack.authority_count {
    owed_to(a, stack.levies, next.taxes)
      == owed_to(a, stack.levies, item.taxes) + if a == levy.authority { tax } else { 0 }
  }

  is_roomy(0, 0, stack.depth - levy.depth)
  prove every at in 0..next.taxes.size {
    stack.levies[at].full(next) == stack.levies[at].full(item)
  } by {
    sum_same(
      stack.levies[at].on_top_of,
      lower => next.taxes.get(lower) else 0,
      lower => item.taxes.get(lower) else 0,
    )
  }
}

// No tax is negative on the part of a line that's past its thresholds.
proof fn is_never_negative(stack: Stack, item: Item, passed: Int, count: Int) {
  require stack.is_sound(), stack.is_on_line(item, passed), 0 <= count <= stack.levies.size
  require item.parts > 0, item.net >= 0, item.net >= passed * item.parts
  decreases count
  claim every at in 0..count { item.taxes[at] >= 0 }

  if count > 0 { is_never_negative(stack, item, passed, count - 1) }
}

proof fn full_is_not_negative(levy: Levy, item: Item, passed: Int) {
  require item.parts > 0, item.net >= 0, item.net >= passed * item.parts, not levy.is_waived(passed)
  require every lower in levy.on_top_of { lower < item.taxes.size and item.taxes[lower] >= 0 }
  claim levy.full(item) >= 0
}

proof fn net_price_is_charged(stack: Stack, item: Item, passed: Int, price: Fraction) {
  require stack.is_sound(), stack.is_on_line(item, passed)
  require price.top >= 0, item.parts > 0, item.net * price.bottom == price.top * item.parts
  require passed * price.bottom < price.top <= (passed + 1) * price.bottom
  claim stack.charges(item, price, :net)

  prove item.net >= 0 and passed * item.parts < item.net <= (passed + 1) * item.parts

  is_never_negative(stack, item, passed, stack.levies.size)
}
