// Works out the exact taxes on a line's items, from the taxes that apply to them on the sale date.

part proofs/stack, proofs/backward

import big { Integer, exponents_add, power }
import ./exact { Exact }
import ./fraction { Fraction }
import ./invoice { Basis }
import ./law { Item }
import ./tables { Millionths, Price, Taxed }

const million = 1_000_000

// A tax as it applies to one product on one day.
pub data Levy {
  authority: Size,        // A position in the district's authorities.
  on_top_of: List<Size>,  // The positions of earlier levies.
  millionths: Millionths,
  threshold: Cutoff?,
  depth: ProofOnly<Size>,  // No chain of taxes that ends with this one has more.
}

pub data Cutoff { unit_price: Price, taxed: Taxed }

// Amounts in here are in parts of a cent. A cent has `scale` parts, which is enough that every tax
// on a whole number of cents is a whole number of parts.
pub data Stack { levies: List<Levy>, authority_count: Size, scale: Integer, depth: ProofOnly<Size> }

pub spec fn Stack.is_sound(self) -> Bool {
  @scale.value() == power(million, @depth) and every at, levy in @levies {
    levy.authority < @authority_count
      and 1 <= levy.depth <= @depth
      and every lower in levy.on_top_of { lower < at and @levies[lower].depth < levy.depth }
  }
}

// Returns the scale for a stack whose longest chain of taxes on taxes has `depth` of them.
pub fn scale_for(depth: Size) -> Integer { Integer.from_int(million).pow(depth) }

// Some like items, and what they cost together. Each has an equal share of that, which needn't be a
// whole number of cents.
pub data Lot { cents: i128, count: Count } where 0 <= cents < count * (1 << 63)

pub type Count = i128 where 1 <= it <= 1 << 63

pub spec fn Lot.unit_price(self) -> Fraction { Fraction { top: @cents, bottom: @count } }

// What each authority is owed on a whole lot, and one of its items. The count is in no denominator,
// so lines with different quantities are still quick to add up.
pub data Owed { amounts: List<Exact>, item: ProofOnly<Item> }

// Whether the item has this price, and each of its taxes is what the levy calls for.
pub spec fn Stack.charges(self, item: Item, price: Fraction, price_is: Basis) -> Bool {
  item.has_price(price, price_is)
    and item.taxes.size == @levies.size
    and every at, levy in @levies {
      item.taxes[at] >= 0
        and item.is_due(
          item.taxes[at],
          levy.millionths,
          levy.threshold,
          levy.below(item.taxes),
          price_is,
        )
    }
}

pub spec fn Levy.below(self, taxes: [Int]) -> Int {
  @on_top_of.sum(lower => taxes.get(lower) else 0)
}

// Whether each authority has the sum of its taxes on `count` of the item.
pub spec fn Stack.collects(self, owed: Owed, count: Int) -> Bool {
  owed.amounts.size == @authority_count and every a, amount in owed.amounts {
    amount.numerator.value() == owed_to(a, @levies, owed.item.taxes)
      and amount.denominator.value() * count == owed.item.parts
  }
}

pub spec fn owed_to(authority: Int, levies: [Levy], taxes: [Int]) -> Int {
  range_list(0, taxes.size).sum(at => part_for(authority, levies, taxes, at))
}

pub spec fn part_for(authority: Int, levies: [Levy], taxes: [Int], at: Int) -> Int {
  if levies.get(at) is some(levy) and levy.authority == authority {
    taxes.get(at) else 0
  } else {
    0
  }
}

// Which thresholds an item has passed, and so is taxed by: all those of this many cents or fewer.
// The net price alone can't say, since it's the same on both sides of the jump at a threshold.
type Passed = Int

// A threshold can be 0, so this has to be lower.
const none_passed = -1

// What's been passed just before the jump at a threshold. That's every lower one, since they're
// whole cents.
fn passed_before(threshold: Price) -> Passed { threshold - 1 }

// A net price only passes a threshold by being over it, so this is the last whole cent that's under
// an item's price.
fn passed_by_net(lot: Lot) -> Passed {
  if lot.cents == 0 { none_passed } else { Int((lot.cents - 1) / lot.count) }
}

// Returns what each authority is owed on top of a net price.
pub fn Stack.taxes_on(self, lot: Lot) -> Owed {
  proved require @is_sound()
  claim @charges(result.item, lot.unit_price(), :net) and @collects(result, lot.count)

  passed = passed_by_net(lot)
  point = @point(Integer.from_i128(lot.cents), passed, lot.count)
  proof net_price_is_charged(self, point.item, passed, lot.unit_price())
  Owed {
    amounts: point.owed.map(numerator => Exact { numerator, denominator: @scale }),
    item: point.item,
  }
}

// Returns what each authority is owed out of a price that includes the taxes.
//
// The taxes and the gross rise in straight lines from one threshold to the next, so this finds the
// line that the price lies on. At a threshold they may jump, and a price inside the jump
// matches no net price. It's treated as one more straight line, along which the net stays put.
pub fn Stack.taxes_within(self, lot: Lot) -> Owed {
  proved require @is_sound()
  claim @charges(result.item, lot.unit_price(), :gross) and @collects(result, lot.count)

  spec price = lot.unit_price()
  (gross, count) = (@scale.mul(Integer.from_i128(lot.cents)), Integer.from_i128(lot.count))
  var start = @point(Integer.from_int(0), none_passed), passed = none_passed
  proof nothing_is_untaxed(self, start.item, @levies.size)

  // This is a binary search. The price is past the thresholds before `low`, and short of those from
  // `high` on. `ceiling` is the item at the first of those, if there is one.
  thresholds = @thresholds()
  var low = 0, high = thresholds.size
  spec var ceiling: Item? = none
  while low < high {
    // The price stays between `start` and `ceiling`, which close in until they're on one line.
    invariant 0 <= low <= high <= thresholds.size

    // `start` is on the line after the last threshold that the price is known to be past.
    invariant passed == if low == 0 { none_passed } else { thresholds[low - 1] }
    invariant @is_point(start, 1) and @is_on_line(start.item, passed)
    invariant start.net.value() == max(passed, 0)
      and start.gross.value() * lot.count <= gross.value()
    invariant @is_ceiling(ceiling, thresholds.get(high), price)

    middle = (low + high) / 2
    threshold = thresholds[middle]
    before_jump = @point(Integer.from_int(threshold), passed_before(threshold))
    if gross.compare(before_jump.gross.mul(count)) < 0 {
      spec ceiling = some(before_jump.item)
      high = middle
      continue
    }

    start = @point(Integer.from_int(threshold), passed: threshold)
    if gross.compare(start.gross.mul(count)) < 0 {
      proof jump_is_charged(self, before_jump.item, start.item, threshold, price)
      return @between(before_jump, start, gross, count)
    }

    passed = threshold
    low = middle + 1
  }

  proof line_ends_at_ceiling(self, ceiling, thresholds, high, passed, price)

  // Any second point on this line would do. With one that's a cent along, the denominator depends
  // only on the rates, so products with different thresholds can share it.
  along = @point(start.net.add_int(1), passed)
  proof line_is_charged(self, start.item, along.item, ceiling, passed, price)
  @between(start, along, gross, count)
}

// Returns the prices at which taxes begin, once each and lowest first.
fn Stack.thresholds(self) -> List<Price> {
  claim @has_thresholds(result)

  var prices = @levies.filter_map(levy => levy.threshold?.unit_price).sorted()
  prices.dedup()
  prices
}

// A net price in cents, with the gross and what each authority is owed in parts.
type Point { net: Integer, gross: Integer, owed: List<Integer>, item: ProofOnly<Item> }

// `net` is for `count` items. A tax with a threshold is only charged if that has been passed.
fn Stack.point(self, take net: Integer, passed: Passed, count: Count = 1) -> Point {
  proved require @is_sound()
  claim result.net == net and @is_point(result, count) and @is_on_line(result.item, passed)

  var taxes = List<Integer>(), owed = List.filled(@authority_count, Integer.from_int(0))
  var gross = net.mul(@scale)
  spec var item = Item { parts: count * @scale.value(), net: gross.value(), taxes: [] }
  for at, levy in @levies {
    invariant taxes.size == at and item.taxes.size == at and owed.size == @authority_count

    // Each tax so far is exact, and leaves six places for each layer that can be on top of it.
    invariant @is_on_line_so_far(item, passed) and @has_spare_places(item.taxes)

    proof scale_is_deep_enough(self, item, net.value(), count)
    is_waived = levy.threshold is some(cutoff) and cutoff.unit_price > passed
    tax = if is_waived {
      Integer.from_int(0)
    } else {
      levy.tax(net, count, taxes, @scale, proof_only(item))
    }

    owed[levy.authority] = owed[levy.authority].add(tax)
    gross = gross.add(tax)
    proof one_more_tax(self, item, passed, tax.value())
    spec item = Item { ..item, taxes: item.taxes + [tax.value()] }
    taxes.push(tax)
  }

  Point { net, gross, owed, item: proof_only(item) }
}

// Returns what's owed on `count` items that come to `gross`, on the straight line through two
// points.
fn Stack.between(self, low: Point, high: Point, gross: Integer, count: Integer) -> Owed {
  proved require @is_point(low, 1) and @is_point(high, 1) and @is_sound()
  proved require low.gross.value() < high.gross.value() and count.value() > 0
  claim result.item == reaching(low.item, high.item, gross.value(), count.value())
  claim @collects(result, count.value())

  (from_low, to_high) = (gross.sub(low.gross.mul(count)), high.gross.mul(count).sub(gross))
  denominator = high.gross.sub(low.gross).mul(@scale)
  spec item = mix(low.item, to_high.value(), high.item, from_low.value())
  prove item.parts == denominator.value() * count.value()
  prove every a in 0..@authority_count {
    owed_to(a, @levies, item.taxes)
      == low.owed[a].value() * to_high.value() + high.owed[a].value() * from_low.value()
  } by {
    owed_mixes(a, @levies, low.item, to_high.value(), high.item, from_low.value())
  }

  amounts = List.filled_by(@authority_count, a => {
    Exact { numerator: low.owed[a].mul(to_high).add(high.owed[a].mul(from_low)), denominator }
  })

  Owed { amounts, item: proof_only(item) }
}

// Returns this tax on `count` items whose net prices come to `net` cents, given the taxes before
// it.
fn Levy.tax(
  self,
  net: Integer,
  count: Count,
  earlier: [Integer],
  scale: Integer,
  item: ProofOnly<Item>,
) -> Integer {
  proved require item.parts == count * scale.value() and item.net == net.value() * scale.value()
  proved require earlier.size == item.taxes.size
    and every i in 0..earlier.size { earlier[i].value() == item.taxes[i] }
  proved require every lower in @on_top_of { lower < earlier.size }
  proved require @full(item) % million == 0
  claim result.value() * million == @full(item)

  allowance = if @threshold is some(cutoff) and cutoff.taxed is :excess {
    cutoff.unit_price
  } else {
    0
  }

  // Most taxes have no allowance, and subtracting zero would still allocate.
  var base = if allowance == 0 {
    net.mul(scale)
  } else {
    net.sub(Integer.from_i128(allowance * count)).mul(scale)
  }

  for at, lower in @on_top_of {
    invariant base.value()
      == item.net
        - allowance * item.parts
        + @on_top_of[..at].sum(each => item.taxes.get(each) else 0)

    base = base.add(earlier[lower])
  }

  division = base.mul_int(@millionths).div_rem_truncated(Integer.from_int(million)) else never
  prove base.value() * @millionths == @full(item)

  // The scale has six places for each layer.
  prove division.remainder.value() == 0
  division.quotient
}
