// Checks that the time for a note, or for what still stands, grows in step with the lines and entries.
#include "timing.h"

// Returns two thirds of a sale in two notes, each of which names every line three times and far
// apart. Does that `repeats` times, and returns the CPU time.
static double time_returns(size_t count, size_t repeats) {
  salestax_Line *lines = varied_lines(count);
  salestax_Return *entries = calloc(6 * count, sizeof *entries);
  assert(entries);
  for (size_t i = 0; i < count; i++) {
    lines[i].quantity *= 9 * 1000003;
    for (size_t n = 0; n < 6; n++) entries[n * count + i] = (salestax_Return){(int64_t)i, lines[i].quantity / 9};
  }

  salestax_Invoice invoice = harbor_invoice(lines, count);
  salestax_Assessment sale = sample_sale(&invoice);
  salestax_ReturnSlice first = {entries, 3 * count}, second = {entries + 3 * count, 3 * count}, both = {entries, 6 * count};
  double start = cpu_seconds();
  for (size_t n = 0; n < repeats; n++) {
    salestax_Assessment parts[] = {
      accepted(salestax_partial_credit_note(&invoice, &sale, (salestax_ReturnSlice){NULL, 0}, first)),
      accepted(salestax_partial_credit_note(&invoice, &sale, first, second)),
      accepted(salestax_still_standing(&invoice, &sale, both)),
    };
    assert(sale.total.gross + parts[0].total.gross + parts[1].total.gross == parts[2].total.gross);
    assert(parts[2].lines.data[0].net == sale.lines.data[0].net / 3);
    assert(parts[2].lines.data[1].gross == sale.lines.data[1].gross / 3);
    for (int p = 0; p < 3; p++) salestax_drop_Assessment(&parts[p]);
  }

  double took = cpu_seconds() - start;
  salestax_drop_Assessment(&sale);
  free(entries);
  free(lines);
  return took;
}

int main(void) {
  enum { fewest = 100, most = 200000, limit = 15 };
  double usual = time_returns(fewest, most / fewest), took = time_returns(most, 1);
  return is_near_usual("three calls on 200,000 lines", took, usual, limit) ? 0 : 1;
}
