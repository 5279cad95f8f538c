// Says what a right assessment is, for claims. None of this is built, and it calls none of the
// code.

import time { Date }
import ./dated { Period }
import ./exact { Cents }
import ./fraction { Fraction, total }
import ./invoice { Basis }
import ./stack { Cutoff }
import ./tables { Authority, District, Millionths, Tables, Tax }

pub spec fn has_no_repeats(names: [Text]) -> Bool {
  every later in 0..names.size {
    every earlier in 0..later { names[earlier] != names[later] }
  }
}

// No name means two things.
pub spec fn is_unambiguous(tables: Tables) -> Bool {
  has_no_repeats(tables.authorities.map(authority => authority.name))
    and has_no_repeats(tables.taxes.map(tax => tax.name))
    and has_no_repeats(tables.districts.map(district => district.name))
}

// A district's taxes, and the authorities that they're owed to.
pub spec data Place { taxes: List<Tax>, authorities: List<Authority> }

// Whether it has each of them once, just as the tables give them.
pub spec fn Place.is_district(self, district: District, tables: Tables) -> Bool {
  opaque
  has_no_repeats(@taxes.map(tax => tax.name))
    and has_no_repeats(@authorities.map(authority => authority.name))
    and every name in district.taxes {
      any tax in @taxes { tax.name == name }
    }
    and every tax in @taxes { district.taxes.has(tax.name) and tables.taxes.has(tax) }
    and every tax in @taxes {
      any authority in @authorities { authority.name == tax.authority }
    }
    and every authority in @authorities { tables.authorities.has(authority) }
}

// Where the taxes are that `tax` is on top of. It leaves out those that the district doesn't have.
pub spec fn Place.under(self, tax: Tax) -> [Int] {
  tax.on_top_of.filter_map(name => @taxes.find_where(lower => lower.name == name))
}

pub spec fn is_in_force(period: Period, day: Date) -> Bool {
  period.first <= day and (period.last is none or period.last is some(last) and day <= last)
}

pub spec fn rate_on(tax: Tax, day: Date) -> Millionths? {
  tax.rates.first_where(row => is_in_force(row.period, day))?.millionths
}

pub spec fn is_exempt(tax: Tax, product: Text, day: Date) -> Bool {
  any row in tax.exemptions { row.product == product and is_in_force(row.period, day) }
}

pub spec fn threshold_on(tax: Tax, product: Text, day: Date) -> Cutoff? {
  threshold_for(tax, some(product), day) else threshold_for(tax, none, day)
}

pub spec fn threshold_for(tax: Tax, product: Text?, day: Date) -> Cutoff? {
  row = try tax.thresholds.first_where(
    row => row.product == product and is_in_force(row.period, day)
  )
  Cutoff { unit_price: row.unit_price, taxed: row.taxed }
}

// The exact net price of one item, and each tax on it. They're in parts, of which a cent has
// `parts`.
pub spec data Item { parts: Int, net: Int, taxes: List<Int> }

pub spec fn Item.gross(self) -> Int { @net + @taxes.sum() }

pub spec fn Item.has_price(self, cents: Int, price_is: Basis) -> Bool {
  @parts > 0 and @net >= 0 and cents * @parts == if price_is is :net { @net } else { @gross() }
}

// Whether a tax on this item is `amount`, if the taxes that it's on top of come to `below`.
pub spec fn Item.is_due(
  self,
  amount: Int,
  millionths: Int,
  threshold: Cutoff?,
  below: Int,
  price_is: Basis,
) -> Bool {
  cutoff = threshold else return amount * 1_000_000 == (@net + below) * millionths
  limit = cutoff.unit_price * @parts
  taxed = if cutoff.taxed is :excess { @net - limit } else { @net }
  if @net > limit { return amount * 1_000_000 == (taxed + below) * millionths }

  // A gross price that no net price reaches is held at the threshold, and pays part of the tax.
  if @net == limit and price_is is :gross {
    return 0 <= amount * 1_000_000 <= (taxed + below) * millionths
  }

  amount == 0
}

// `owed` is what an authority is owed on each line, and `shares` is what it's given.
pub spec fn is_rounded_for(authority: Authority, shares: [Cents], owed: [Fraction]) -> Bool {
  is_close(shares, owed) and match authority.rounds_by {
    :line => every at in 0..owed.size { shares[at] == owed[at].rounded(authority.rounding) }
    :invoice => shares.sum() == total(owed).rounded(authority.rounding)
  }
}

// Each share is less than a cent away from what's owed.
pub spec fn is_close(shares: [Cents], owed: [Fraction]) -> Bool {
  shares.size == owed.size and every at in 0..owed.size { owed[at].is_within_a_cent_of(shares[at]) }
}

// What some amounts come to if they're all rounded up, and returns are counted as sales.
pub spec fn bulk(amounts: [Fraction]) -> Int { amounts.sum(amount => amount.rounded(:up).abs()) }
