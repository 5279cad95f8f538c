// What the caller sells, and what it gets back.

import time { Date }
import ./exact { Cents }
import ./tables { Price }

pub data Invoice { district: Text, sale_date: Date, lines: List<Line> }

// A negative quantity is a return.
pub data Line { product: Text, quantity: Int, unit_price: Price, price_is: Basis }

// A gross price already includes its taxes.
pub type Basis = net | gross

// What's owed on an invoice. It has a line for each of the invoice's, in the same order.
pub data Assessment { authorities: List<Text>, lines: List<Amounts>, total: Amounts }

// `taxes` has an amount for each of the assessment's authorities, in the same order.
pub data Amounts { net: Cents, taxes: List<Cents>, gross: Cents }

pub type BadInvoice =
  | unknown_district(Text)
  | unknown_product(Text)
  | no_rate(Text)  // This tax of the district's has no rate on the sale date.
  | too_large      // An amount doesn't fit in 64 bits.

BadInvoice is Shown {
  fn text(self) -> Text {
    match self {
      :unknown_district(name) => "there's no district '{name}'"
      :unknown_product(name) => "there's no product '{name}'"
      :no_rate(tax) => "the tax '{tax}' has no rate on the sale date"
      :too_large => "an amount doesn't fit in 64 bits of cents"
    }
  }
}

// Says what's wrong, in English.
export fn BadInvoice.message(self) -> Text { "{self}" }
