// Why working backward finds an item that has the price, and is taxed as its net calls for.

part of stack

// `u` times one item, plus `v` times another.
spec fn mix(a: Item, u: Int, b: Item, v: Int) -> Item {
  opaque

  require a.taxes.size == b.taxes.size
  claim result.parts == a.parts * u + b.parts * v and result.net == a.net * u + b.net * v
  claim result.taxes.size == a.taxes.size
  claim every at in 0..a.taxes.size { result.taxes[at] == a.taxes[at] * u + b.taxes[at] * v }

  Item {
    parts: a.parts * u + b.parts * v,
    net: a.net * u + b.net * v,
    taxes: range_list(0, a.taxes.size).map(at => a.taxes[at] * u + b.taxes[at] * v),
  }
}

// The item on the straight line through two others, of which `count` come to `gross` of their
// parts.
spec fn reaching(low: Item, high: Item, gross: Int, count: Int) -> Item {
  require low.taxes.size == high.taxes.size

  mix(low, high.gross() * count - gross, high, gross - low.gross() * count)
}

proof fn sums_mix<T: Exact>(
  xs: [T],
  f: fn(T) -> Int,
  u: Int,
  g: fn(T) -> Int,
  v: Int,
  mixed: fn(T) -> Int,
) {
  require every x in xs { mixed(x) == f(x) * u + g(x) * v }
  claim xs.sum(mixed) == xs.sum(f) * u + xs.sum(g) * v

  sum_scaled(xs, u, f, x => f(x) * u)
  sum_scaled(xs, v, g, x => g(x) * v)
}

proof fn owed_mixes(authority: Int, levies: [Levy], a: Item, u: Int, b: Item, v: Int) {
  require a.taxes.size == b.taxes.size
  claim owed_to(authority, levies, mix(a, u, b, v).taxes)
    == owed_to(authority, levies, a.taxes) * u + owed_to(authority, levies, b.taxes) * v

  taxes = mix(a, u, b, v).taxes
  sums_mix(
    range_list(0, a.taxes.size),
    at => part_for(authority, levies, a.taxes, at),
    u,
    at => part_for(authority, levies, b.taxes, at),
    v,
    at => part_for(authority, levies, taxes, at),
  )
}

proof fn gross_mixes(a: Item, u: Int, b: Item, v: Int, count: Int) {
  require a.taxes.size == b.taxes.size, 0 <= count <= a.taxes.size
  decreases count
  claim mix(a, u, b, v).taxes[..count].sum()
    == a.taxes[..count].sum() * u + b.taxes[..count].sum() * v

  if count > 0 { gross_mixes(a, u, b, v, count - 1) }
}

proof fn full_mixes(levy: Levy, a: Item, u: Int, b: Item, v: Int) {
  require a.taxes.size == b.taxes.size
  claim levy.full(mix(a, u, b, v)) == levy.full(a) * u + levy.full(b) * v

  taxes = mix(a, u, b, v).taxes
  sums_mix(
    levy.on_top_of,
    lower => a.taxes.get(lower) else 0,
    u,
    lower => b.taxes.get(lower) else 0,
    v,
    lower => taxes.get(lower) else 0,
  )
}

proof fn stays_on_line(stack: Stack, a: Item, u: Int, b: Item, v: Int, passed: Int) {
  require stack.is_on_line(a, passed), stack.is_on_line(b, passed)
  claim stack.is_on_line(mix(a, u, b, v), passed)

  item = mix(a, u, b, v)
  prove every at, levy in stack.levies { levy.gives(item.taxes[at], item, passed) } by {
    full_mixes(levy, a, u, b, v)
  }
}

proof fn reaches_price(low: Item, high: Item, price: Fraction) {
  require low.taxes.size == high.taxes.size, low.parts == high.parts, low.parts > 0
  require low.gross() < high.gross()

  spec item = reaching(low, high, price.top * low.parts, price.bottom)
  claim item.parts == (high.gross() - low.gross()) * price.bottom * low.parts and item.parts > 0
  claim item.gross() * price.bottom == price.top * item.parts

  gross = price.top * low.parts
  (u, v) = (high.gross() * price.bottom - gross, gross - low.gross() * price.bottom)
  gross_mixes(low, u, high, v, low.taxes.size)
}

proof fn nothing_is_untaxed(stack: Stack, item: Item, count: Int) {
  require stack.is_sound(), stack.is_on_line(item, none_passed), item.net == 0
  require 0 <= count <= stack.levies.size
  decreases count
  claim every at in 0..count { item.taxes[at] == 0 }
  claim item.taxes[..count].sum() == 0

  if count > 0 { nothing_is_untaxed(stack, item, count - 1) }
}

// Along a line, no tax falls as the net rises.
proof fn taxes_rise(stack: Stack, a: Item, b: Item, passed: Int, count: Int) {
  require stack.is_sound(), stack.is_on_line(a, passed), stack.is_on_line(b, passed)
  require a.parts == b.parts, a.net <= b.net, 0 <= count <= stack.levies.size
  decreases count
  claim every at in 0..count { a.taxes[at] <= b.taxes[at] }
  claim a.taxes[..count].sum() <= b.taxes[..count].sum()

  if count > 0 { taxes_rise(stack, a, b, passed, count - 1) }
}

// Whether `item` is on the line, and at or before each threshold that's still to come.
spec fn Stack.is_within_line(self, item: Item, passed: Int) -> Bool {
  @is_on_line(item, passed) and every levy in @levies {
    if levy.is_waived(passed) { item.net <= levy.limit() * item.parts }
  }
}

// Whether the prices rise, and each levy's threshold is among them.
spec fn Stack.has_thresholds(self, prices: [Price]) -> Bool {
  every j in 0..prices.size {
    every i in 0..j { prices[i] < prices[j] }
  }
    and every levy in @levies {
      if levy.threshold is some(cutoff) { prices.has(cutoff.unit_price) }
    }
}

spec fn costs_more(item: Item, price: Fraction) -> Bool {
  price.top * item.parts < item.gross() * price.bottom
}

// Whether `ceiling` is the item just before the jump at a threshold, and costs more than `price`.
// With no threshold, there's no ceiling.
spec fn Stack.is_ceiling(self, ceiling: Item?, threshold: Price?, price: Fraction) -> Bool {
  limit = threshold else return ceiling is none
  ceiling is some(top)
    and @is_on_line(top, passed_before(limit))
    and top.parts == @scale.value()
    and top.net == limit * top.parts
    and costs_more(top, price)
}

proof fn line_ends_at_ceiling(
  stack: Stack,
  ceiling: Item?,
  thresholds: [Price],
  next: Int,
  passed: Int,
  price: Fraction,
) {
  require stack.is_sound(), stack.has_thresholds(thresholds), 0 <= next <= thresholds.size
  require passed == if next == 0 { none_passed } else { thresholds[next - 1] }
  require stack.is_ceiling(ceiling, thresholds.get(next), price)
  claim match ceiling {
    some(top) => stack.is_within_line(top, passed)
    none => every levy in stack.levies { not levy.is_waived(passed) }
  }
}

// `gross` is in `factor` times as many parts as `dearer` is.
proof fn is_cheaper(gross: Int, dearer: Int, parts: Int, factor: Int, price: Fraction) {
  require factor > 0, gross * price.bottom == price.top * (parts * factor)
  require price.top * parts < dearer * price.bottom
  claim gross < dearer * factor
}

// An item that costs less than one within a line is before the next threshold.
proof fn is_before_ceiling(stack: Stack, item: Item, ceiling: Item, factor: Int, passed: Int) {
  require stack.is_sound(), stack.is_on_line(item, passed), stack.is_within_line(ceiling, passed)
  require factor > 0, item.parts == ceiling.parts * factor, item.gross() < ceiling.gross() * factor
  claim every levy in stack.levies {
    if levy.is_waived(passed) { item.net < levy.limit() * item.parts }
  }

  scaled = mix(ceiling, factor, ceiling, 0)
  stays_on_line(stack, ceiling, factor, ceiling, 0, passed)
  if scaled.net <= item.net { taxes_rise(stack, scaled, item, passed, stack.levies.size) }
}

proof fn line_is_charged(
  stack: Stack,
  start: Item,
  along: Item,
  ceiling: Item?,
  passed: Int,
  price: Fraction,
) {
  require stack.is_sound(), stack.is_on_line(start, passed), stack.is_on_line(along, passed)
  require start.parts > 0, start.net == max(passed, 0) * start.parts
  require along.parts == start.parts, along.net == start.net + start.parts
  require not costs_more(start, price)
  require match ceiling {
    some(top) =>
      stack.is_within_line(top, passed) and top.parts == start.parts and costs_more(top, price)
    none => every levy in stack.levies { not levy.is_waived(passed) }
  }

  claim start.gross() < along.gross()
  claim stack.charges(reaching(start, along, price.top * start.parts, price.bottom), price, :gross)

  gross = price.top * start.parts
  (u, v) = (along.gross() * price.bottom - gross, gross - start.gross() * price.bottom)
  item = mix(start, u, along, v)
  taxes_rise(stack, start, along, passed, stack.levies.size)
  reaches_price(start, along, price)
  stays_on_line(stack, start, u, along, v, passed)
  if ceiling is some(top) {
    factor = (along.gross() - start.gross()) * price.bottom
    is_cheaper(item.gross(), top.gross(), top.parts, factor, price)
    is_before_ceiling(stack, item, top, factor, passed)
  }

  gross_price_is_charged(stack, item, passed, price)
}

proof fn gross_price_is_charged(stack: Stack, item: Item, passed: Int, price: Fraction) {
  require stack.is_sound(), stack.is_on_line(item, passed)
  require item.parts > 0,
    item.net >= max(passed, 0) * item.parts,
    item.gross() * price.bottom == price.top * item.parts
  require every levy in stack.levies {
    if levy.is_waived(passed) { item.net < levy.limit() * item.parts }
  }

  claim stack.charges(item, price, :gross)

  is_never_negative(stack, item, passed, stack.levies.size)
}

proof fn jump_is_charged(stack: Stack, low: Item, high: Item, threshold: Int, price: Fraction) {
  require stack.is_sound(),
    stack.is_on_line(low, passed_before(threshold)),
    stack.is_on_line(high, threshold)
  require threshold >= 0, low.parts > 0, low.net == threshold * low.parts
  require high.parts == low.parts, high.net == low.net
  require not costs_more(low, price), costs_more(high, price)
  claim stack.charges(reaching(low, high, price.top * low.parts, price.bottom), price, :gross)

  gross = price.top * low.parts
  (u, v) = (high.gross() * price.bottom - gross, gross - low.gross() * price.bottom)
  reaches_price(low, high, price)
  mix_is_in_jump(stack, low, u, high, v, threshold, price)
}

proof fn mix_is_in_jump(
  stack: Stack,
  low: Item,
  u: Int,
  high: Item,
  v: Int,
  threshold: Int,
  price: Fraction,
) {
  require stack.is_sound(),
    stack.is_on_line(low, passed_before(threshold)),
    stack.is_on_line(high, threshold)
  require threshold >= 0, low.parts > 0, low.net == threshold * low.parts
  require high.parts == low.parts, high.net == low.net, u > 0, v >= 0

  spec item = mix(low, u, high, v)

  require item.parts > 0, item.gross() * price.bottom == price.top * item.parts

  claim stack.charges(item, price, :gross)

  is_never_negative(stack, low, passed_before(threshold), stack.levies.size)
  is_never_negative(stack, high, threshold, stack.levies.size)
  prove every at, levy in stack.levies {
    item.taxes[at] >= 0
      and item.is_due(
        item.taxes[at],
        levy.millionths,
        levy.threshold,
        levy.below(item.taxes),
        :gross,
      )
  } by {
    full_mixes(levy, low, u, high, v)
    if not levy.is_waived(threshold) { full_is_not_negative(levy, low, threshold) }
    prove levy.gives(low.taxes[at], low, passed_before(threshold))
      and levy.gives(high.taxes[at], high, threshold)
    due_in_jump(levy, item, item.taxes[at], threshold)
  }
}

proof fn due_in_jump(levy: Levy, item: Item, amount: Int, threshold: Int) {
  require threshold >= 0, item.parts > 0, item.net == threshold * item.parts
  require if levy.limit() < threshold { amount * million == levy.full(item) }
  require if levy.limit() == threshold { 0 <= amount * million <= levy.full(item) }
  require if levy.limit() > threshold { amount == 0 }
  claim item.is_due(amount, levy.millionths, levy.threshold, levy.below(item.taxes), :gross)
}
