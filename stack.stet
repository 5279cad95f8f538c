// Works out the exact taxes on one item, from the taxes that apply to it on its sale date.

import big { Integer }
import ./exact { Exact }
import ./tables { Millionths, Price }

const million = 1_000_000

// A tax as it applies to one product on one day.
pub data Levy {
  authority: Size,        // A position in the district's authorities.
  on_top_of: List<Size>,  // The positions of earlier levies.
  millionths: Millionths,
}

// Amounts in here are in parts of a cent. A cent has `scale` parts, which is enough that every tax
// on a whole number of cents is a whole number of parts.
pub data Stack { levies: List<Levy>, authority_count: Size, scale: Integer }

// Returns the scale for a stack whose longest chain of taxes on taxes has `depth` of them.
pub fn scale_for(depth: Size) -> Integer { Integer.from_int(million).pow(depth) }

// Returns what each authority is owed on top of a net price.
pub fn Stack.taxes_on(self, net: Price) -> List<Exact> {
  var taxes = List<Integer>(), owed = List.filled(@authority_count, Integer.from_int(0))
  for levy in @levies {
    var base = @scale.mul_int(net)
    for lower in levy.on_top_of { base = base.add(taxes[lower]) }
    tax = apply_rate(base, levy.millionths)
    owed[levy.authority] = owed[levy.authority].add(tax)
    taxes.push(tax)
  }

  owed.map(numerator => Exact { numerator, denominator: @scale })
}

fn apply_rate(base: Integer, millionths: Millionths) -> Integer {
  division = base.mul_int(millionths).div_rem_truncated(Integer.from_int(million)) else never
  if not division.remainder.is_zero() { panic("the scale has six places for each layer") }
  division.quotient
}
