// Checks that an invoice of a million lines keeps its prices and adds up.
#include "support.h"

enum { count = 1000000 };

int main(void) {
  salestax_Line *lines = varied_lines(count);
  salestax_Invoice invoice = harbor_invoice(lines, count);
  salestax_Assessment sale = sample_sale(&invoice);
  assert(sale.lines.size == count);

  int64_t net = 0, owed[3] = {0}, gross = 0;
  for (size_t i = 0; i < count; i++) {
    salestax_Amounts line = sale.lines.data[i];
    int64_t price = lines[i].price_is == salestax_Basis_gross ? line.gross : line.net;
    assert(price == lines[i].quantity * lines[i].unit_price);
    net += line.net;
    gross += line.gross;
    for (size_t a = 0; a < 3; a++) owed[a] += line.taxes.data[a];
  }

  assert(HAS(sale.total, net, owed[0], owed[1], owed[2], gross));
  assert(net + owed[0] + owed[1] + owed[2] == gross);
  salestax_drop_Assessment(&sale);
  free(lines);
}
