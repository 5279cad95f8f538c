part of rulebook

spec fn entries_for<T: Owned + Copy>(
  rows: [(ProductId?, Entry<T>)],
  key: ProductId?,
) -> [Entry<T>] {
  rows.filter(row => row.0 == key).map(row => row.1)
}

proof fn rows_are_kept<T: Owned + Copy>(
  made: ByProduct<T>,
  rows: [(ProductId?, Entry<T>)],
  key: ProductId?,
  day: Date,
) {
  require match made.timelines.get(key) {
    some(found) => is_permutation(found.entries, entries_for(rows, key))
    none => entries_for(rows, key).size == 0
  }

  claim made.holds(rows, key, day)

  prove every row in rows {
    if row.0 == key and is_in_force(row.1.period, day) {
      identical(made.value_for(key, day), some(row.1.value))
    }
  } by {
    prove any entry in entries_for(rows, key) { identical(entry, row.1) }
    if made.timelines.get(key) is some(found) { found.finds(row.1, day) }
  }

  prove every entry in entries_for(rows, key) {
    any row in rows { row.0 == key and identical(row.1, entry) }
  }
}

proof fn rates_are_kept(
  made: Timeline<Millionths>,
  rows: [Entry<Millionths>],
  tax: Tax,
  day: Date,
) {
  require is_permutation(made.entries, rows), rows.size == tax.rates.size
  require every at, rate in tax.rates {
    rows[at].period == rate.period and rows[at].value == rate.millionths
  }

  claim made.value_on(day) == rate_on(tax, day)

  if tax.rates.find_where(row => is_in_force(row.period, day)) is some(at) {
    made.finds(rows[at], day)
  }
}

// Whether `key` stands for this product, or for every product.
spec fn is_key_of(key: ProductId?, product: Text?, products: [Text]) -> Bool {
  if key is some(id) {
    id < products.size and product == some(products[id])
  } else {
    product is none
  }
}

proof fn exemptions_are_kept(
  made: ByProduct<Exempt>,
  rows: [(ProductId?, Entry<Exempt>)],
  tax: Tax,
  products: Names,
  id: ProductId,
  day: Date,
) {
  require made.holds(rows, some(id), day), made.holds(rows, none, day), id < products.names.size
  require rows.size == tax.exemptions.size
  require every at, row in tax.exemptions {
    is_key_of(rows[at].0, some(row.product), products.names) and rows[at].1.period == row.period
  }

  claim (made.value_on(id, day) is not none) == is_exempt(tax, products.names[id], day)

  prove every at, row in tax.exemptions {
    (rows[at].0 == some(id)) == (row.product == products.names[id])
  }

  prove made.value_for(none, day) is none
}

proof fn thresholds_are_kept(
  made: ByProduct<Cutoff>,
  rows: [(ProductId?, Entry<Cutoff>)],
  tax: Tax,
  products: Names,
  key: ProductId?,
  day: Date,
) {
  require made.holds(rows, key, day), if key is some(id) { id < products.names.size }
  require rows.size == tax.thresholds.size
  require every at, row in tax.thresholds {
    is_key_of(rows[at].0, row.product, products.names)
      and rows[at].1.period == row.period
      and rows[at].1.value == Cutoff { unit_price: row.unit_price, taxed: row.taxed }
  }

  spec product = if key is some(id) { some(products.names[id]) } else { none }
  claim made.value_for(key, day) == threshold_for(tax, product, day)

  prove every at, row in tax.thresholds { (rows[at].0 == key) == (row.product == product) }
  if tax.thresholds.find_where(row => row.product == product and is_in_force(row.period, day))
      is some(at) {
    prove made.value_for(key, day) == some(rows[at].1.value)
  }
}
