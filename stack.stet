// Works out the exact taxes on one item, from the taxes that apply to it on its sale date.

import big { Integer }
import ./exact { Exact }
import ./tables { Millionths, Price, Taxed }

const million = 1_000_000

// A tax as it applies to one product on one day.
pub data Levy {
  authority: Size,        // A position in the district's authorities.
  on_top_of: List<Size>,  // The positions of earlier levies.
  millionths: Millionths,
  threshold: Cutoff?,
}

pub data Cutoff { unit_price: Price, taxed: Taxed }

// Amounts in here are in parts of a cent. A cent has `scale` parts, which is enough that every tax
// on a whole number of cents is a whole number of parts.
pub data Stack { levies: List<Levy>, authority_count: Size, scale: Integer }

// Returns the scale for a stack whose longest chain of taxes on taxes has `depth` of them.
pub fn scale_for(depth: Size) -> Integer { Integer.from_int(million).pow(depth) }

// Returns what each authority is owed on top of a net price.
pub fn Stack.taxes_on(self, net: Price) -> List<Exact> {
  owed = @point(Integer.from_int(net), passed: net - 1).owed
  owed.map(numerator => Exact { numerator, denominator: @scale })
}

// Returns what each authority is owed out of a price that includes the taxes.
//
// The taxes and the gross rise in straight lines from one threshold to the next, so this finds the
// line that the price lies on. At a threshold they may jump, and a price inside the jump
// matches no net price. It's treated as one more straight line, along which the net stays put.
pub fn Stack.taxes_within(self, price: Price) -> List<Exact> {
  gross = @scale.mul_int(price)
  var start = @point(Integer.from_int(0), passed: -1), passed = -1
  for threshold in @levies.filter_map(levy => levy.threshold?.unit_price).sorted() {
    before_jump = @point(Integer.from_int(threshold), passed: threshold - 1)
    if gross.compare(before_jump.gross) < 0 { break }
    start = @point(Integer.from_int(threshold), passed: threshold)
    if gross.compare(start.gross) < 0 { return @between(before_jump, start, gross) }
    passed = threshold
  }

  // Any second point on this line would do. With one that's a cent along, the denominator depends
  // only on the rates, so products with different thresholds can share it.
  @between(start, @point(start.net.add_int(1), passed), gross)
}

// A net price in cents, with the gross and what each authority is owed in parts.
type Point { net: Integer, gross: Integer, owed: List<Integer> }

// A tax with a threshold is charged if that's no more than `passed`.
fn Stack.point(self, take net: Integer, passed: Int) -> Point {
  var taxes = List<Integer>(), owed = List.filled(@authority_count, Integer.from_int(0))
  var gross = net.mul(@scale)
  for levy in @levies {
    is_waived = levy.threshold is some(cutoff) and cutoff.unit_price > passed
    tax = if is_waived { Integer.from_int(0) } else { levy.tax(net, taxes, @scale) }
    owed[levy.authority] = owed[levy.authority].add(tax)
    gross = gross.add(tax)
    taxes.push(tax)
  }

  Point { net, gross, owed }
}

// Returns what's owed where the straight line through two points reaches `gross`.
fn Stack.between(self, low: Point, high: Point, gross: Integer) -> List<Exact> {
  (from_low, to_high) = (gross.sub(low.gross), high.gross.sub(gross))
  denominator = high.gross.sub(low.gross).mul(@scale)
  List.filled_by(@authority_count, a => {
    Exact { numerator: low.owed[a].mul(to_high).add(high.owed[a].mul(from_low)), denominator }
  })
}

// Returns this tax on a net price in cents, given the taxes before it.
fn Levy.tax(self, net: Integer, earlier: [Integer], scale: Integer) -> Integer {
  allowance = if @threshold is some(cutoff) and cutoff.taxed is :excess {
    cutoff.unit_price
  } else {
    0
  }

  var base = net.sub_int(allowance).mul(scale)
  for lower in @on_top_of { base = base.add(earlier[lower]) }

  division = base.mul_int(@millionths).div_rem_truncated(Integer.from_int(million)) else never
  if not division.remainder.is_zero() { panic("the scale has six places for each layer") }
  division.quotient
}
