// Makes a line's amounts add up, and totals the lines, for sales and credit notes alike.

import ./exact { Cents, TooLarge, fits, to_cents }
import ./invoice { Amounts, Basis }
import ./law { adds_up, is_total_of, price_in, tax_of }

// The price that the caller gave stands, so it's the other side that absorbs the rounding.
pub fn balance(price: i128, price_is: Basis, take taxes: List<Cents>) -> Amounts fails TooLarge {
  claim if succeeds {
    price_in(result, price_is) == price
      and result.taxes == old taxes
      and adds_up(result, (old taxes).size)
  }

  claim if fails {
    not fits(price)
      or not fits(
        if price_is is :net { price + (old taxes).sum() } else { price - (old taxes).sum() }
      )
  }

  cents = to_cents(price)
  tax = taxes.sum(each => i128(each))
  match price_is {
    :net => Amounts { net: cents, taxes, gross: to_cents(cents + tax) }
    :gross => Amounts { net: to_cents(cents - tax), taxes, gross: cents }
  }
}

pub fn add_up(lines: [Amounts], authority_count: Size) -> Amounts fails TooLarge {
  proved require every line in lines { adds_up(line, authority_count) }
  claim if succeeds {
    is_total_of(result, lines) and adds_up(result, authority_count)
  }

  claim if fails { not has_totals_that_fit(lines, authority_count) }

  total = Amounts {
    net: to_cents(lines.sum(line => i128(line.net))),
    taxes: List.filled_by(authority_count, a => total_tax(lines, a)),
    gross: to_cents(lines.sum(line => i128(line.gross))),
  }

  proof totals_add_up(total, lines)
  total
}

fn total_tax(lines: [Amounts], authority: Size) -> Cents fails TooLarge {
  proved require every line in lines { authority < line.taxes.size }
  claim if succeeds { result == column_sum(lines, authority) }
  claim if fails { not fits(column_sum(lines, authority)) }

  to_cents(lines.sum(line => i128(line.taxes[authority])))
}

pub spec fn column_sum(lines: [Amounts], authority: Int) -> Int {
  lines.sum(line => tax_of(line, authority))
}

pub spec fn has_totals_that_fit(lines: [Amounts], authority_count: Int) -> Bool {
  fits(lines.sum(line => line.net))
    and fits(lines.sum(line => line.gross))
    and every a in 0..authority_count { fits(column_sum(lines, a)) }
}

// Summing the taxes by line gives the same as summing them by authority.
proof fn totals_add_up(total: Amounts, lines: [Amounts]) {
  require is_total_of(total, lines), every line in lines { adds_up(line, total.taxes.size) }
  claim adds_up(total, total.taxes.size)

  columns = range_list(0, total.taxes.size)

  sum_by_rows_or_columns(
    lines,
    columns,
    (line, a) => tax_of(line, a),
    line => line.gross - line.net,
    a => tax_of(total, a),
  )
}
