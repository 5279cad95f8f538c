// What the caller sells, and what it gets back.

import time { Date }
import ./exact { Cents }
import ./tables { Price }

pub data Invoice { district: Text, sale_date: Date, lines: List<Line> }

// A negative quantity is a return.
pub data Line {
  product: Text,
  quantity: Int,
  unit_price: Price,
  price_is: Basis,
  // Cents off the whole line, from zero up to all of its price. It's spread equally over the items.
  discount: Int = 0,
}

pub fn Line.has_bad_discount(self) -> Bool {
  @discount < 0 or @discount > @unit_price * i128(@quantity).abs()
}

// The line's net or gross, after its discount.
pub fn Line.price(self) -> i128 {
  i128(@unit_price) * @quantity - i128(@discount) * @quantity.sign()
}

// A gross price already includes its taxes.
pub type Basis = net | gross

// What's owed on an invoice. It has a line for each of the invoice's, in the same order.
pub data Assessment { authorities: List<Text>, lines: List<Amounts>, total: Amounts }

// `taxes` has an amount for each of the assessment's authorities, in the same order.
pub data Amounts { net: Cents, taxes: List<Cents>, gross: Cents }

pub type BadInvoice =
  | unknown_district(Text)
  | unknown_product(Text)
  | no_rate(Text)      // This tax of the district's has no rate on the sale date.
  | too_large          // An amount doesn't fit in 64 bits.
  | bad_discount(Int)  // The discount on this line, from 0, is negative or more than its price.

BadInvoice is Shown {
  fn text(self) -> Text {
    match self {
      :unknown_district(name) => "there's no district '{name}'"
      :unknown_product(name) => "there's no product '{name}'"
      :no_rate(tax) => "the tax '{tax}' has no rate on the sale date"
      :too_large => "an amount doesn't fit in 64 bits of cents"
      :bad_discount(at) => "the discount on line {at} is negative or more than the line's price"
    }
  }
}

// Says what's wrong, in English.
export fn BadInvoice.message(self) -> Text { "{self}" }

// Why a kept assessment can't be one that the library returned.
pub type BadAssessment =
  | bad_line(Int)  // This line, from 0, doesn't add up, or hasn't one tax for each authority.
  | bad_total      // The total isn't the sum of the lines, with one tax for each authority.

BadAssessment is Shown {
  fn text(self) -> Text {
    match self {
      :bad_line(at) =>
        "line {at} of the assessment doesn't add up, or hasn't one tax for each authority"
      :bad_total =>
        "the assessment's total isn't the sum of its lines, or hasn't one tax for each authority"
    }
  }
}

// Says what's wrong, in English.
export fn BadAssessment.message(self) -> Text { "{self}" }

// Some of a line's items, coming back. `line` is its position in the invoice, from 0, and `count`
// is zero or has the sign of its quantity.
pub data Return { line: Int, count: Int }

// The first three hold the line's position.
pub type BadReturn =
  | unknown_line(Int)
  | wrong_sign(Int)   // A count has the opposite sign to the line's quantity.
  | too_many(Int)     // More would have come back than the line holds.
  | wrong_assessment  // The assessment can't be this invoice's.
  | too_large         // An amount in the result doesn't fit in 64 bits.

BadReturn is Shown {
  fn text(self) -> Text {
    match self {
      :unknown_line(at) => "the sale has no line {at}"
      :wrong_sign(at) => "a count has the opposite sign to the quantity of line {at}"
      :too_many(at) => "more would have come back than line {at} holds"
      :wrong_assessment => "the assessment can't be this invoice's"
      :too_large => "an amount doesn't fit in 64 bits of cents"
    }
  }
}

// Says what's wrong, in English.
export fn BadReturn.message(self) -> Text { "{self}" }
