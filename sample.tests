// The sample tables, for the tests that sell in their districts.

import ./helpers { during, since }
import ./tables { Authority, District, Exemption, Rate, Tables, Tax, Threshold }

// The same tables as hosts/c/districts.h has.
pub fn sample_tables() -> Tables {
  period = since("2020-01-01")
  bread = Exemption { period, product: "bread" }
  Tables {
    products: ["tools", "bread", "coats", "watches"],
    authorities: [
      Authority { name: "realm", rounds_by: :invoice, rounding: :half_up },
      Authority { name: "shire", rounds_by: :line, rounding: :half_even },
      Authority { name: "port", rounds_by: :line, rounding: :up },
    ],
    taxes: [
      Tax {
        name: "goods",
        authority: "realm",
        rates: [
          Rate { period: during("2020-01-01", "2026-12-31"), millionths: 50_000 },
          Rate { period: since("2027-01-01"), millionths: 60_000 },
        ],
        exemptions: [bread],
      },
      Tax {
        name: "luxury",
        authority: "realm",
        rates: [Rate { period, millionths: 100_000 }],
        thresholds: [Threshold { period, product: none, unit_price: 100_000, taxed: :excess }],
      },
      Tax {
        name: "shire sales",
        authority: "shire",
        rates: [Rate { period, millionths: 75_000 }],
        on_top_of: ["goods"],
        exemptions: [bread],
        thresholds: [
          Threshold { period, product: "coats", unit_price: 11_000, taxed: :whole_price },
        ],
      },
      Tax {
        name: "harbor dues",
        authority: "port",
        rates: [Rate { period, millionths: 3750 }],
        on_top_of: ["goods", "shire sales"],
      },
    ],
    districts: [
      District { name: "uplands", taxes: ["goods", "luxury"] },
      District { name: "harbor", taxes: ["goods", "luxury", "shire sales", "harbor dues"] },
    ],
  }
}
