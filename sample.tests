// The sample tables, and sales in their districts that a test can go on to credit.

import ./helpers { day, during, net, since }
import ./invoice { Amounts, Assessment, BadReturn, Invoice, Line, Return }
import ./returns { partial_credit_note, still_standing }
import ./rulebook { compile }
import ./salestax { assess }
import ./tables { Authority, District, Exemption, Rate, Tables, Tax, Threshold }

// The same tables as hosts/c/districts.h has.
pub fn sample_tables() -> Tables {
  period = since("2020-01-01")
  bread = Exemption { period, product: "bread" }
  Tables {
    products: ["tools", "bread", "coats", "watches"],
    authorities: [
      Authority { name: "realm", rounds_by: :invoice, rounding: :half_up },
      Authority { name: "shire", rounds_by: :line, rounding: :half_even },
      Authority { name: "port", rounds_by: :line, rounding: :up },
    ],
    taxes: [
      Tax {
        name: "goods",
        authority: "realm",
        rates: [
          Rate { period: during("2020-01-01", "2026-12-31"), millionths: 50_000 },
          Rate { period: since("2027-01-01"), millionths: 60_000 },
        ],
        exemptions: [bread],
      },
      Tax {
        name: "luxury",
        authority: "realm",
        rates: [Rate { period, millionths: 100_000 }],
        thresholds: [Threshold { period, product: none, unit_price: 100_000, taxed: :excess }],
      },
      Tax {
        name: "shire sales",
        authority: "shire",
        rates: [Rate { period, millionths: 75_000 }],
        on_top_of: ["goods"],
        exemptions: [bread],
        thresholds: [
          Threshold { period, product: "coats", unit_price: 11_000, taxed: :whole_price },
        ],
      },
      Tax {
        name: "harbor dues",
        authority: "port",
        rates: [Rate { period, millionths: 3750 }],
        on_top_of: ["goods", "shire sales"],
      },
    ],
    districts: [
      District { name: "uplands", taxes: ["goods", "luxury"] },
      District { name: "harbor", taxes: ["goods", "luxury", "shire sales", "harbor dues"] },
    ],
  }
}

// What a caller keeps of a sale.
pub data Kept { invoice: Invoice, sale: Assessment, returns: List<Return> = [] }

pub fn sold_in(district: Str, lines: [Line], date: Str = "2027-01-06") -> Kept {
  invoice = Invoice { district, sale_date: day(date), lines }
  Kept { invoice, sale: assess(compile(sample_tables()), invoice) }
}

pub fn three_tools() -> Kept { sold_in("harbor", [net("tools", 3, 1999)]) }

// A sale of one line, whatever the tables would say of it.
pub fn charged(line: Line, amounts: Amounts) -> Kept {
  authorities = List.filled_by(amounts.taxes.size, a => "authority {a}")
  Kept {
    invoice: Invoice { district: "moon", sale_date: day("1999-01-01"), lines: [line] },
    sale: Assessment { authorities, lines: [amounts], total: amounts },
  }
}

pub fn Kept.standing(self, more: [Return] = []) -> Assessment {
  still_standing(@invoice, @sale, @returns + more)
}

pub fn Kept.credit(edit self, now: [Return]) -> Assessment {
  note = partial_credit_note(@invoice, @sale, @returns, now)
  @returns.extend(now)
  note
}

pub fn Kept.expect_mismatch(self) { expect @standing() fails BadReturn.wrong_assessment }
