// Works out the exact taxes on one item, from the taxes that apply to it on its sale date.

import big { Integer }
import ./exact { Exact }
import ./tables { Millionths, Price, Taxed }

const million = 1_000_000

// A tax as it applies to one product on one day.
pub data Levy {
  authority: Size,        // A position in the district's authorities.
  on_top_of: List<Size>,  // The positions of earlier levies.
  millionths: Millionths,
  threshold: Cutoff?,
}

pub data Cutoff { unit_price: Price, taxed: Taxed }

// Amounts in here are in parts of a cent. A cent has `scale` parts, which is enough that every tax
// on a whole number of cents is a whole number of parts.
pub data Stack { levies: List<Levy>, authority_count: Size, scale: Integer }

// Returns the scale for a stack whose longest chain of taxes on taxes has `depth` of them.
pub fn scale_for(depth: Size) -> Integer { Integer.from_int(million).pow(depth) }

// Returns what each authority is owed on top of a net price.
pub fn Stack.taxes_on(self, net: Price) -> List<Exact> {
  var taxes = List<Integer>(), owed = List.filled(@authority_count, Integer.from_int(0))
  for levy in @levies {
    is_due = not (levy.threshold is some(cutoff) and net <= cutoff.unit_price)
    tax = if is_due { levy.tax(Integer.from_int(net), taxes, @scale) } else { Integer.from_int(0) }
    owed[levy.authority] = owed[levy.authority].add(tax)
    taxes.push(tax)
  }

  owed.map(numerator => Exact { numerator, denominator: @scale })
}

// Returns this tax on a net price in cents, given the taxes before it.
fn Levy.tax(self, net: Integer, earlier: [Integer], scale: Integer) -> Integer {
  allowance = if @threshold is some(cutoff) and cutoff.taxed is :excess {
    cutoff.unit_price
  } else {
    0
  }

  var base = net.sub_int(allowance).mul(scale)
  for lower in @on_top_of { base = base.add(earlier[lower]) }

  division = base.mul_int(@millionths).div_rem_truncated(Integer.from_int(million)) else never
  if not division.remainder.is_zero() { panic("the scale has six places for each layer") }
  division.quotient
}
