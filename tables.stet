// The tax tables, as the caller writes them. Names are compared byte for byte.

import time { Date }
import ./dated { Period }
import ./exact { Rounding }

pub data Tables {
  // The kinds of goods that can be sold. They're listed so that a misspelled one is refused.
  products: List<Text>,
  authorities: List<Authority>,
  taxes: List<Tax>,
  districts: List<District>,
}

// Someone who is owed taxes. If it has several in a district, they're added up before rounding.
pub data Authority { name: Text, rounds_by: Scope, rounding: Rounding }

// What an authority rounds. If it's the invoice's total, that's then shared out among the lines.
pub type Scope = line | invoice

// A place, and the taxes that apply there.
pub data District { name: Text, taxes: List<Text> }

pub data Tax {
  name: Text,
  authority: Text,
  // A sale on a day that has no rate is refused.
  rates: List<Rate>,
  // This tax is charged on the price plus these taxes, or those of them that the district has.
  on_top_of: List<Text> = [],
  exemptions: List<Exemption> = [],
  thresholds: List<Threshold> = [],
}

// The price of one item, in cents.
pub type Price = Int where it >= 0

// 8.875% is 88750.
pub type Millionths = Int where it >= 0

pub data Rate { period: Period, millionths: Millionths }

// The tax isn't charged on this product.
pub data Exemption { period: Period, product: Text }

// The tax is only charged on an item whose net price is more than `unit_price`.
pub data Threshold {
  period: Period,
  // With none, it's for every product that has no threshold of its own on the sale date.
  product: Text?,
  unit_price: Price,
  taxed: Taxed,
}

// How much is taxed of a price that's over a threshold.
pub type Taxed = whole_price | excess

pub type Kind = product | authority | tax | district
pub data Name { kind: Kind, text: Text }

// A row of a tax's tables, by the first day of its period.
pub data Row { tax: Text, first: Date }

pub type BadTables =
  | repeated(Name)
  | unknown(Name)
  | backward(Row)
  | overlapping(Row)
  // This tax is on top of itself, directly or through others.
  | circular(Text)

BadTables is Shown {
  fn text(self) -> Text {
    match self {
      :repeated(name) => "the {name.kind} '{name.text}' is listed twice"
      :unknown(name) => "there's no {name.kind} '{name.text}'"
      :backward(row) => "a period of '{row.tax}' ends before it begins on {row.first}"
      :overlapping(row) => "two periods of '{row.tax}' overlap on {row.first}"
      :circular(tax) => "the tax '{tax}' is charged on top of itself"
    }
  }
}

// Says what's wrong, in English.
export fn BadTables.message(self) -> Text { "{self}" }
