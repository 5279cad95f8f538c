// A slow, plain version of the library, written from README.md and NOTES.md. It reads the caller's
// tables as they are, and shares only their types with the real code.

import big { Integer }
import time { Date }
import ./dated { Period }
import ./exact { Cents, Rounding }
import ./invoice {
  Amounts, Assessment, BadAssessment, BadInvoice, BadReturn, Invoice, Line, Return,
}
import ./tables { Authority, BadTables, Kind, Name, Row, Tables, Tax, Threshold }

// A fraction in lowest terms.
type Ratio { top: Integer, bottom: Integer }

fn reduced(top: Integer, bottom: Integer) -> Ratio {
  common = top.magnitude.gcd(bottom.magnitude).to_integer().mul_int(bottom.sign())
  Ratio { top: quotient(top, common), bottom: quotient(bottom, common) }
}

fn quotient(a: Integer, b: Integer) -> Integer {
  (a.div_rem_truncated(b) else panic("by 0")).quotient
}

fn whole(n: Int) -> Ratio {
  Ratio { top: Integer.from_int(n), bottom: Integer.from_int(1) }
}

fn Ratio.times(self, b: Ratio) -> Ratio { reduced(@top.mul(b.top), @bottom.mul(b.bottom)) }
fn Ratio.over(self, b: Ratio) -> Ratio { reduced(@top.mul(b.bottom), @bottom.mul(b.top)) }
fn Ratio.minus(self, b: Ratio) -> Ratio { @plus(b.times(whole(-1))) }
fn Ratio.exceeds(self, b: Ratio) -> Bool { @minus(b).top.sign() > 0 }
fn Ratio.abs(self) -> Ratio { Ratio { top: @top.abs(), bottom: @bottom } }

fn Ratio.plus(self, b: Ratio) -> Ratio {
  reduced(@top.mul(b.bottom).add(b.top.mul(@bottom)), @bottom.mul(b.bottom))
}

fn total(ratios: [Ratio]) -> Ratio {
  var sum = whole(0)
  for ratio in ratios { sum = sum.plus(ratio) }
  sum
}

fn Ratio.round(self, rounding: Rounding) -> Ratio {
  if @top.negative { return @abs().round(rounding).times(whole(-1)) }
  floor = Ratio { top: quotient(@top, @bottom), bottom: Integer.from_int(1) }
  twice_the_rest = @minus(floor).times(whole(2))
  is_odd = floor.top.magnitude.is_odd()
  is_raised = match rounding {
    :down => false
    :up => twice_the_rest != whole(0)
    :half_up => not whole(1).exceeds(twice_the_rest)
    :half_even => twice_the_rest.exceeds(whole(1)) or twice_the_rest == whole(1) and is_odd
  }

  if is_raised { floor.plus(whole(1)) } else { floor }
}

// One product, sold on one day under these taxes.
type Sale { taxes: List<Tax>, day: Date, product: Text }

fn includes(period: Period, day: Date) -> Bool { period.first <= day <= (period.last else day) }

fn Sale.is_in(self, period: Period) -> Bool { includes(period, @day) }

fn Sale.threshold(self, tax: Tax) -> Threshold? {
  rows = tax.thresholds.filter(row => @is_in(row.period))
  rows.first_where(row => row.product == @product) else rows.first_where(row => row.product is none)
}

// `seen` is the price that's compared with thresholds, which is normally the net.
fn Sale.tax(self, tax: Tax, net: Ratio, seen: Ratio) -> Ratio {
  if tax.exemptions.any(row => @is_in(row.period) and row.product == @product) { return whole(0) }
  var base = net
  if @threshold(tax) is some(row) {
    if not seen.exceeds(whole(row.unit_price)) { return whole(0) }
    if row.taxed is :excess { base = base.minus(whole(row.unit_price)) }
  }

  lower = @taxes.filter(other => tax.on_top_of.has(other.name)).map(other => @tax(other, net, seen))
  rate = tax.rates.first_where(row => @is_in(row.period)) else panic("no rate")
  base.plus(total(lower)).times(whole(rate.millionths)).over(whole(1_000_000))
}

fn Sale.forward(self, net: Ratio, seen: Ratio) -> List<Ratio> {
  @taxes.map(tax => @tax(tax, net, seen))
}

fn Sale.gross(self, net: Ratio, seen: Ratio) -> Ratio { net.plus(total(@forward(net, seen))) }

fn Sale.backward(self, price: Ratio) -> List<Ratio> {
  // Guess which thresholds the net is over, solve for it, and see whether it gives the price.
  limits = @taxes.filter_map(tax => @threshold(tax)?.unit_price)
  for guess in limits.map(limit => whole(limit).plus(whole(1))) + [whole(0)] {
    at_zero = @gross(whole(0), guess)
    net = price.minus(at_zero).over(@gross(whole(1), guess).minus(at_zero))
    if @gross(net, net) == price { return @forward(net, net) }
  }

  // No net does, so it's held at a threshold, and each tax gets the same part of its jump.
  for limit in limits {
    (net, beyond) = (whole(limit), whole(limit).plus(whole(1)))
    (low, high) = (@gross(net, net), @gross(net, beyond))
    if not price.exceeds(low) or price.exceeds(high) { continue }
    part = price.minus(low).over(high.minus(low))
    return @taxes.map(tax => {
      before = @tax(tax, net, net)
      before.plus(@tax(tax, net, beyond).minus(before).times(part))
    })
  }

  panic("every price has an answer")
}

fn owed_on(line: Line, sale: Sale, authorities: [Authority]) -> List<Ratio> {
  price = if line.quantity == 0 { whole(0) } else { price_of(line).over(whole(line.quantity)) }
  taxes = if line.price_is is :net { sale.forward(price, price) } else { sale.backward(price) }
  var owed = List.filled(authorities.size, whole(0))
  for at, tax in sale.taxes {
    a = authorities.find_where(authority => authority.name == tax.authority) else never
    owed[a] = owed[a].plus(taxes[at].times(whole(line.quantity)))
  }

  owed
}

fn full_price(line: Line) -> Ratio { whole(line.unit_price).times(whole(line.quantity)) }

fn toward_zero(price: Ratio, off: Ratio) -> Ratio {
  if price.top.negative { price.plus(off) } else { price.minus(off) }
}

fn price_of(line: Line) -> Ratio { toward_zero(full_price(line), whole(line.discount)) }

fn is_discount_refused(line: Line) -> Bool {
  line.discount < 0 or whole(line.discount).exceeds(full_price(line).abs())
}

fn column_total(rows: [List<Ratio>], a: Size) -> Ratio { total(rows.map(row => row[a])) }

// Hands out one authority's missing cents, one at a time.
fn share(lines: [Line], owed: [List<Ratio>], edit cents: List<List<Ratio>>, a: Size, due: Ratio) {
  while column_total(cents, a) != due {
    cent = whole(due.minus(column_total(cents, a)).top.sign())
    var best: (Int, Bool, Ratio)? = none
    for at, line in lines {
      loss = owed[at][a].minus(cents[at][a]).times(cent)
      has_room = line.price_is is :net or price_of(line).abs().exceeds(total(cents[at]).abs())
      if not loss.exceeds(whole(0)) { continue }
      if best is some((_, had_room, most)) {
        is_better = if has_room == had_room { loss.exceeds(most) } else { has_room }
        if not is_better { continue }
      }

      best = (at, has_room, loss)
    }

    winner = (best else panic("some line lost a part of a cent")).0
    cents[winner][a] = cents[winner][a].plus(cent)
  }
}

fn taxes_of(tables: Tables, district: Str) -> List<Tax>? {
  place = try tables.districts.first_where(each => each.name == district)
  place.taxes.flat_map(name => tables.taxes.filter(tax => tax.name == name))
}

// Returns each reason, other than its size, to refuse an invoice.
pub fn invoice_faults(tables: Tables, invoice: Invoice) -> List<BadInvoice> {
  var faults = List<BadInvoice>()
  for at, line in invoice.lines {
    if is_discount_refused(line) { faults.push(:bad_discount(at)) }
  }

  taxes = taxes_of(tables, invoice.district)
    else return faults + [BadInvoice.unknown_district(invoice.district)]
  for line in invoice.lines {
    if not tables.products.has(line.product) { faults.push(:unknown_product(line.product)) }
    sale = Sale { taxes, day: invoice.sale_date, product: line.product }
    for tax in taxes {
      if not tax.rates.any(row => sale.is_in(row.period)) { faults.push(:no_rate(tax.name)) }
    }
  }

  faults
}

// Assesses an invoice that has no faults. Returns none if an amount on it is too large.
pub fn expected(tables: Tables, invoice: Invoice) -> Assessment? {
  taxes = taxes_of(tables, invoice.district) else panic("where?")
  names = Set.of(taxes.map(tax => tax.authority)).keys()
  authorities = names.flat_map(name => tables.authorities.filter(each => each.name == name))
  owed = invoice.lines.map(line => {
    owed_on(line, Sale { taxes, day: invoice.sale_date, product: line.product }, authorities)
  })

  var cents = owed.map(row => List.filled_by(row.size, a => {
    row[a].round(if authorities[a].rounds_by is :line { authorities[a].rounding } else { :down })
  }))

  for a, authority in authorities {
    if authority.rounds_by is :line { continue }
    share(invoice.lines, owed, edit cents, a, column_total(owed, a).round(authority.rounding))
  }

  var nets = List<Ratio>(), lines = List<Amounts>()
  for at, line in invoice.lines {
    included = if line.price_is is :gross { total(cents[at]) } else { whole(0) }
    nets.push(price_of(line).minus(included))
    lines.push(try amounts(nets[at], cents[at]))
  }

  tax_totals = List.filled_by(names.size, a => column_total(cents, a))
  Assessment { authorities: names, lines, total: try amounts(total(nets), tax_totals) }
}

fn amounts(net: Ratio, taxes: [Ratio]) -> Amounts? {
  var cents = List<Cents>()
  for tax in taxes { cents.push(try in_cents(tax)) }
  Amounts { net: try in_cents(net), taxes: cents, gross: try in_cents(net.plus(total(taxes))) }
}

fn in_cents(amount: Ratio) -> Cents? {
  if amount.abs().exceeds(whole(Int.max_value())) { return none }
  amount.top.to_int() else panic("it fits")
}

fn count_on(at: Int, returns: [Return]) -> Ratio {
  total(returns.filter(entry => entry.line == at).map(entry => whole(entry.count)))
}

// The net, each tax and the gross.
fn figures(row: Amounts) -> List<Ratio> {
  [whole(row.net)] + row.taxes.map(tax => whole(tax)) + [whole(row.gross)]
}

fn adds_up(row: Amounts, sale: Assessment) -> Bool {
  row.taxes.size == sale.authorities.size
    and total(figures(row)[..row.taxes.size + 1]) == whole(row.gross)
}

// Returns each reason to refuse a full credit note.
pub fn assessment_faults(sale: Assessment) -> List<BadAssessment> {
  var faults = List<BadAssessment>()
  for at, row in sale.lines {
    if not adds_up(row, sale) { faults.push(:bad_line(at)) }
  }

  // Lines with the wrong number of taxes have no sum.
  if sale.lines.any(row => row.taxes.size != sale.authorities.size) { return faults }
  rows = sale.lines.map(row => figures(row))
  sums = List.filled_by(sale.authorities.size + 2, a => column_total(rows, a))
  if not adds_up(sale.total, sale) or figures(sale.total) != sums { faults.push(:bad_total) }
  faults
}

fn is_for(sale: Assessment, invoice: Invoice) -> Bool {
  if sale.lines.size != invoice.lines.size { return false }
  for at, line in invoice.lines {
    if is_discount_refused(line) { return false }
    row = sale.lines[at]
    if price_of(line) != whole(if line.price_is is :net { row.net } else { row.gross }) {
      return false
    }

    if line.quantity >= 0 and row.taxes.any(tax => tax < 0) { return false }
    if line.quantity <= 0 and row.taxes.any(tax => tax > 0) { return false }
  }

  assessment_faults(sale).is_empty()
}

// Returns each reason, other than the result's size, to refuse a return.
pub fn return_faults(
  invoice: Invoice,
  sale: Assessment,
  earlier: [Return],
  now: [Return],
) -> List<BadReturn> {
  var faults = List<BadReturn>()
  if not is_for(sale, invoice) { faults.push(:wrong_assessment) }
  for entry in earlier + now {
    if not 0 <= entry.line < invoice.lines.size {
      faults.push(:unknown_line(entry.line))
    } else if whole(entry.count).times(whole(invoice.lines[entry.line].quantity)).top.negative {
      faults.push(:wrong_sign(entry.line))
    } else if entry.count != 0 and invoice.lines[entry.line].quantity == 0 {
      faults.push(:too_many(entry.line))
    }
  }

  for at, line in invoice.lines {
    counts = [count_on(at, earlier), count_on(at, earlier + now)]
    if counts.any(count => count.abs().exceeds(whole(line.quantity).abs())) {
      faults.push(:too_many(at))
    }
  }

  faults
}

// The net and each tax that these returns have refunded on each line.
fn refunded(invoice: Invoice, sale: Assessment, returns: [Return]) -> List<List<Ratio>> {
  List.filled_by(sale.lines.size, at => {
    (line, count) = (invoice.lines[at], count_on(at, returns))
    part = if line.quantity == 0 { whole(0) } else { count.over(whole(line.quantity)) }
    taxes = sale.lines[at].taxes.map(tax => whole(tax).times(part).round(:half_even))
    included = if line.price_is is :gross { total(taxes) } else { whole(0) }
    off = whole(line.discount).times(part).round(:half_even)
    [toward_zero(count.times(whole(line.unit_price)), off).minus(included)] + taxes
  })
}

// Returns none if an amount is too large.
fn difference(sale: Assessment, left: [List<Ratio>], right: [List<Ratio>]) -> Assessment? {
  width = sale.authorities.size + 1
  rows =
    List.filled_by(left.size, at => List.filled_by(width, a => left[at][a].minus(right[at][a])))
  var lines = List<Amounts>()
  for row in rows { lines.push(try amounts(row[0], row[1..])) }
  totals = List.filled_by(width, a => column_total(rows, a))
  Assessment { authorities: sale.authorities, lines, total: try amounts(totals[0], totals[1..]) }
}

// These two are for a return that has no faults.
pub fn expected_note(
  invoice: Invoice,
  sale: Assessment,
  earlier: [Return],
  now: [Return],
) -> Assessment? {
  difference(sale, refunded(invoice, sale, earlier), refunded(invoice, sale, earlier + now))
}

pub fn expected_standing(invoice: Invoice, sale: Assessment, returns: [Return]) -> Assessment? {
  difference(sale, sale.lines.map(row => figures(row)), refunded(invoice, sale, returns))
}

// Returns each reason to refuse some tables.
pub fn table_faults(tables: Tables) -> List<BadTables> {
  authorities = tables.authorities.map(authority => authority.name)
  taxes = tables.taxes.map(tax => tax.name)
  var faults = repeats(:product, tables.products) + repeats(:authority, authorities)
  faults += repeats(:tax, taxes) + repeats(:district, tables.districts.map(each => each.name))
  for district in tables.districts {
    faults += repeats(:tax, district.taxes) + unknowns(:tax, district.taxes, taxes)
  }

  for tax in tables.taxes {
    faults += unknowns(:authority, [tax.authority], authorities)
    faults += repeats(:tax, tax.on_top_of) + unknowns(:tax, tax.on_top_of, taxes)
    if is_on_top_of_itself(tax, tables.taxes) { faults.push(:circular(tax.name)) }

    exemptions = tax.exemptions.map(row => (some(row.product), row.period))
    thresholds = tax.thresholds.map(row => (row.product, row.period))
    faults += unknowns(
      :product,
      (exemptions + thresholds).filter_map(row => row.0),
      tables.products,
    )
    faults += period_faults(tax, tax.rates.map(row => (some(tax.name), row.period)))
    faults += period_faults(tax, exemptions) + period_faults(tax, thresholds)
  }

  faults
}

fn repeats(kind: Kind, names: [Text]) -> List<BadTables> {
  repeated = names.filter(name => names.count(other => other == name) > 1)
  repeated.map(text => BadTables.repeated(Name { kind, text }))
}

fn unknowns(kind: Kind, names: [Text], known: [Text]) -> List<BadTables> {
  names.filter(name => not known.has(name)).map(text => BadTables.unknown(Name { kind, text }))
}

fn is_on_top_of_itself(tax: Tax, taxes: [Tax]) -> Bool {
  var below = Set.of(tax.on_top_of)
  for _ in taxes {
    for lower in taxes {
      if below.has(lower.name) { below.extend(lower.on_top_of) }
    }
  }

  below.has(tax.name)
}

// Each period comes with what it's for.
fn period_faults(tax: Tax, rows: [(Text?, Period)]) -> List<BadTables> {
  var faults = List<BadTables>()
  for (subject, period) in rows {
    row = Row { tax: tax.name, first: period.first }
    if period.last is some(last) and last < row.first { faults.push(:backward(row)) }
    if rows.count(other => other.0 == subject and includes(other.1, row.first)) > 1 {
      faults.push(:overlapping(row))
    }
  }

  faults
}
