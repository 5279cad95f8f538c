// What must never happen to a seller, a customer or an authority. These are proved of any
// assessment that law.stet calls right, so they check that file too.

import time { Date }
import ./fraction { Fraction }
import ./invoice { Assessment, Invoice, Line }
import ./law { Item, Place, Working, column, is_exempt, rate_on, threshold_on }
import ./tables { Authority, Tables }

// No authority pays toward a sale, or charges for a return or for nothing.
pub spec fn goes_with_the_goods(assessment: Assessment, invoice: Invoice) -> Bool {
  every at, line in invoice.lines {
    every a in 0..assessment.authorities.size {
      charge(assessment, at, a) == 0 or charge(assessment, at, a).sign() == line.quantity.sign()
    }
  }
}

// An authority gets nothing on a product that's exempt from all of its taxes, not even a spare
// cent.
pub spec fn spares_the_exempt(assessment: Assessment, tables: Tables, invoice: Invoice) -> Bool {
  every at, line in invoice.lines {
    every a, authority in assessment.authorities {
      if is_exempt_from(authority, tables, line.product, invoice.sale_date) {
        charge(assessment, at, a) == 0
      }
    }
  }
}

spec fn is_exempt_from(authority: Text, tables: Tables, product: Text, day: Date) -> Bool {
  every tax in tables.taxes {
    if tax.authority == authority { is_exempt(tax, product, day) }
  }
}

spec fn charge(assessment: Assessment, line: Int, authority: Int) -> Int {
  column(assessment, authority).get(line) else 0
}

pub proof fn does_no_harm(
  assessment: Assessment,
  tables: Tables,
  invoice: Invoice,
  working: Working,
) {
  require working.is_for(tables, invoice), working.rounds_to(assessment, invoice)
  claim goes_with_the_goods(assessment, invoice) and spares_the_exempt(assessment, tables, invoice)

  prove every at, line in invoice.lines {
    every a, authority in working.place.authorities {
      (charge(assessment, at, a) == 0 or charge(assessment, at, a).sign() == line.quantity.sign())
        and if is_exempt_from(authority.name, tables, line.product, invoice.sale_date) {
          charge(assessment, at, a) == 0
        }
    }
  } by {
    line_does_no_harm(
      working.place,
      tables,
      authority,
      working.items[at],
      line,
      invoice.sale_date,
      charge(assessment, at, a),
    )
  }
}

proof fn line_does_no_harm(
  place: Place,
  tables: Tables,
  authority: Authority,
  item: Item,
  line: Line,
  day: Date,
  cents: Int,
) {
  require place.charges(item, line, day), every tax in place.taxes { tables.taxes.has(tax) }
  require place.owed_to(authority, item, line.quantity).is_within_a_cent_of(cents)
  claim cents == 0 or cents.sign() == line.quantity.sign()
  claim if is_exempt_from(authority.name, tables, line.product, day) { cents == 0 }
}

// Nobody is over- or undercharged in the plainest case, where a district has one tax. It's the rate
// of a net price, and rate / (1 + rate) of a price that includes it.
pub proof fn one_tax_is_as_usual(
  place: Place,
  authority: Authority,
  item: Item,
  line: Line,
  day: Date,
  rate: Int,
) {
  require place.taxes.size == 1, place.charges(item, line, day)

  spec tax = place.taxes[0]

  require tax.authority == authority.name,
    tax.on_top_of.size == 0,
    rate >= 0,
    rate_on(tax, day) == some(rate)
  require not is_exempt(tax, line.product, day), threshold_on(tax, line.product, day) is none

  claim place.owed_to(authority, item, line.quantity).equals(Fraction {
    top: line.unit_price * line.quantity * rate,
    bottom: 1_000_000 + if line.price_is is :gross { rate } else { 0 },
  })

  prove item.taxes[0] * 1_000_000 == item.net * rate and item.gross() == item.net + item.taxes[0]
  prove place.owed_to(authority, item, line.quantity)
    == Fraction { top: item.taxes[0] * line.quantity, bottom: item.parts }
}
