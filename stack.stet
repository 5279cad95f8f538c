// Works out the exact taxes on one item, from the taxes that apply to it on its sale date.

import big { Integer }
import ./exact { Exact }
import ./tables { Millionths, Price }

const million = 1_000_000

// A tax as it applies to one product on one day. `authority` is a position in the district's list.
pub data Levy { authority: Size, millionths: Millionths }

pub data Stack { levies: List<Levy>, authority_count: Size }

// Returns what each authority is owed on top of a net price.
pub fn Stack.taxes_on(self, net: Price) -> List<Exact> {
  var owed = List.filled(@authority_count, Integer.from_int(0))
  for levy in @levies {
    owed[levy.authority] = owed[levy.authority].add(Integer.from_int(net).mul_int(levy.millionths))
  }

  owed.map(numerator => Exact { numerator, denominator: Integer.from_int(million) })
}
