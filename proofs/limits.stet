// Why no amount on an invoice is larger than its bulk, so that one whose bulk fits isn't refused.

part of salestax

spec fn bulk_of(lines: [Line], owed: [List<Exact>]) -> Int {
  lines.sum(line => line_price(line).abs()) + owed.sum(each => bulk(values(each)))
}

proof fn bulks_agree(owed: [List<Exact>], working: Working, invoice: Invoice) {
  spec authorities = working.place.authorities

  require owed.size == authorities.size
  require every a, authority in authorities {
    are_equal(values(owed[a]), working.owed_to(authority, invoice))
  }

  claim bulk_of(invoice.lines, owed) == working.bulk(invoice)

  prove every a, authority in authorities {
    bulk(values(owed[a])) == bulk(working.owed_to(authority, invoice))
  } by {
    equals_have_one_bulk(values(owed[a]), working.owed_to(authority, invoice))
  }
}

proof fn columns_fit(lines: [Line], owed: [List<Exact>]) {
  claim every each in owed { 0 <= bulk(values(each)) <= bulk_of(lines, owed) }
}

spec fn sizes(amounts: [Cents]) -> Int { amounts.sum(amount => amount.abs()) }

proof fn sum_is_smaller(amounts: [Cents]) {
  claim amounts.sum().abs() <= sizes(amounts)
  claim every amount in amounts { amount.abs() <= sizes(amounts) }
}

spec fn taxes_at(columns: [List<Cents>], at: Int) -> [Cents] {
  columns.map(each => each.get(at) else 0)
}

// No amount on a line is larger than this.
spec fn weight(amounts: Amounts) -> Int {
  min(amounts.net.abs(), amounts.gross.abs()) + sizes(amounts.taxes)
}

spec fn price_at(lines: [Line], at: Int) -> Int {
  if lines.get(at) is some(line) { line_price(line).abs() } else { 0 }
}

spec fn weight_at(lines: [Line], columns: [List<Cents>], at: Int) -> Int {
  price_at(lines, at) + sizes(taxes_at(columns, at))
}

spec fn total_weight(lines: [Line], columns: [List<Cents>]) -> Int {
  range_list(0, lines.size).sum(at => weight_at(lines, columns, at))
}

proof fn shares_fit(shares: [Cents], owed: [Fraction]) {
  require is_close(shares, owed)
  decreases shares.size
  claim sizes(shares) <= bulk(owed)

  if shares.size > 0 {
    last = shares.size - 1
    shares_fit(shares[..last], owed[..last])
    up_is_furthest(owed[last], shares[last])
  }
}

proof fn columns_add_up(columns: [List<Cents>], owed: [List<Exact>]) {
  require columns.size == owed.size,
    every a in 0..owed.size { is_close(columns[a], values(owed[a])) }
  decreases owed.size
  claim columns.sum(each => sizes(each)) <= owed.sum(each => bulk(values(each)))

  if owed.size > 0 {
    last = owed.size - 1
    columns_add_up(columns[..last], owed[..last])
    shares_fit(columns[last], values(owed[last]))
  }
}

proof fn lines_fit(lines: [Line], owed: [List<Exact>], columns: [List<Cents>]) {
  require columns.size == owed.size, every each in owed { each.size == lines.size }
  require every a in 0..owed.size { is_close(columns[a], values(owed[a])) }
  claim total_weight(lines, columns) <= bulk_of(lines, owed)
  claim every at in 0..lines.size { weight_at(lines, columns, at) <= bulk_of(lines, owed) }

  rows = range_list(0, lines.size)
  columns_add_up(columns, owed)
  prove every each in columns { each.size == lines.size }
  sum_by_rows_or_columns(
    rows,
    columns,
    (at, each) => (each.get(at) else 0).abs(),
    at => sizes(taxes_at(columns, at)),
    each => sizes(each),
  )

  prove rows.sum(at => price_at(lines, at)) == lines.sum(line => line_price(line).abs())
  prove every at in rows { weight_at(lines, columns, at) >= 0 }
}

proof fn weights_add_up(amounts: [Amounts], lines: [Line], columns: [List<Cents>]) {
  require amounts.size == lines.size
  require every at, line in amounts { weight(line) <= weight_at(lines, columns, at) }
  claim amounts.sum(line => weight(line)) <= total_weight(lines, columns)
}

proof fn totals_fit(lines: [Amounts], authority_count: Int) {
  require every line in lines { adds_up(line, authority_count) }
  claim if fits(lines.sum(line => weight(line))) { has_totals_that_fit(lines, authority_count) }

  price_totals_fit(lines, authority_count)
  prove every a in 0..authority_count {
    column_sum(lines, a).abs() <= lines.sum(line => weight(line))
  } by {
    tax_total_fits(lines, a)
  }
}

proof fn price_totals_fit(lines: [Amounts], authority_count: Int) {
  require every line in lines { adds_up(line, authority_count) }
  decreases lines.size

  spec most = lines.sum(line => weight(line))
  claim lines.sum(line => line.net).abs() <= most and lines.sum(line => line.gross).abs() <= most

  if lines.last() is some(last) {
    price_totals_fit(lines[..lines.size - 1], authority_count)
    sum_is_smaller(last.taxes)
  }
}

proof fn tax_total_fits(lines: [Amounts], authority: Int) {
  decreases lines.size
  claim column_sum(lines, authority).abs() <= lines.sum(line => weight(line))

  if lines.last() is some(last) { tax_total_fits(lines[..lines.size - 1], authority) }
}
