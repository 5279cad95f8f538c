# Layered Sales Tax
A library for C programs, which works out stacked and compounding sales taxes from dated rate tables.

## How taxes are worked out
- **Dates.** Each rate, exemption and threshold has a period, which includes its first and last days. Periods of one tax for the same thing can't overlap.
- **Stacking.** A district lists its taxes. Each is charged on the net price, plus the exact amounts of the taxes that it names in `on_top_of`, if the district has them.
- **Exemptions.** An exemption lifts one tax from one product, which is a kind of goods that the tables list.
- **Thresholds.** A tax with a threshold is only charged on an item whose net price is more than that, and then on the `whole_price` or just the `excess`. A product's own threshold comes before the tax's general one.
- **Prices that include tax.** Each line says whether its price is `net` or `gross`. For a gross price, the library solves exactly for the taxes inside it, and the net is what's left once they're rounded.
- **Rounding.** Nothing is rounded until an authority's taxes on a line have been added up. It then rounds each `line`, or the `invoice`'s total, `half_up`, `half_even`, `up` or `down`. A total is shared among the lines by largest remainder.
- **Returns.** A negative quantity is a return, and is rounded as the sale would be. Give it the date of the sale.
