// Works out the taxes on an invoice, for a caller in C.

import ./exact { Cents, Exact, TooLarge, to_cents }
import ./invoice { Amounts, Assessment, BadInvoice, Invoice, Line }
import ./rulebook { Rulebook }
import ./stack { Stack }
import ./tables { Authority }

// Returns what's owed to each of the district's authorities, on each line and in all.
export fn assess(rules: Rulebook, invoice: Invoice) -> Assessment fails BadInvoice {
  authorities = rules.authorities(invoice.district)
  owed = exact_taxes(rules, invoice)
  settle(invoice.lines, authorities, owed) catch TooLarge {} { fail :too_large }
}

// Returns what each line owes each authority, before any rounding.
fn exact_taxes(rules: Rulebook, invoice: Invoice) -> List<List<Exact>> fails BadInvoice {
  var stacks = Map<Text, Stack>()
  invoice.lines.map(line => {
    stack = stacks.get_or_insert_by(line.product, () => {
      rules.stack(invoice.district, invoice.sale_date, line.product)
    })

    stack.taxes_on(line.unit_price).map(tax => tax.times(line.quantity))
  })
}

fn settle(lines: [Line], authorities: [Authority], owed: [List<Exact>]) -> Assessment
    fails TooLarge {
  amounts = List.filled_by(lines.size, at => {
    taxes = List.filled_by(authorities.size, a => owed[at][a].rounded(authorities[a].rounding))
    balance(lines[at], taxes)
  })

  total = add_up(amounts, authorities.size)
  Assessment { authorities: authorities.map(authority => authority.name), lines: amounts, total }
}

fn balance(line: Line, take taxes: List<Cents>) -> Amounts fails TooLarge {
  net = to_cents(i128(line.unit_price) * line.quantity)
  gross = to_cents(taxes.sum(tax => i128(tax)) + net)
  Amounts { net, taxes, gross }
}

fn add_up(lines: [Amounts], authority_count: Size) -> Amounts fails TooLarge {
  Amounts {
    net: to_cents(lines.sum(line => i128(line.net))),
    taxes: List.filled_by(authority_count, a => to_cents(lines.sum(line => i128(line.taxes[a])))),
    gross: to_cents(lines.sum(line => i128(line.gross))),
  }
}
