// What the C tests share.
#ifndef SUPPORT_H
#define SUPPORT_H
#undef NDEBUG
#include <assert.h>
#include <stdlib.h>
#include <string.h>
#include "districts.h"

static inline bool is_text(salestax_Text text, const char *expected) {
  return text.size == strlen(expected) && memcmp(text.data, expected, text.size) == 0;
}

// Whether the amounts are these: the net, each authority's tax, and the gross.
#define HAS(amounts, ...) has(amounts, (salestax_IntList)LIST(int64_t, __VA_ARGS__))

static inline bool has(salestax_Amounts amounts, salestax_IntList row) {
  return amounts.net == row.data[0] && amounts.gross == row.data[row.size - 1] && amounts.taxes.size == row.size - 2 &&
         memcmp(amounts.taxes.data, row.data + 1, amounts.taxes.size * sizeof(int64_t)) == 0;
}

// These three are for calls that have to succeed.
static inline salestax_Rulebook compiled(const salestax_Tables *tables) {
  salestax_RulebookOrBadTables rules = salestax_compile(tables);
  assert(rules.kind == salestax_RulebookOrBadTables_ok);
  return rules.ok;
}

static inline salestax_Assessment assessed(const salestax_Rulebook *rules, const salestax_Invoice *invoice) {
  salestax_AssessmentOrBadInvoice sale = salestax_assess(rules, invoice);
  assert(sale.kind == salestax_AssessmentOrBadInvoice_ok);
  return sale.ok;
}

static inline salestax_Assessment accepted(salestax_AssessmentOrBadReturn result) {
  assert(result.kind == salestax_AssessmentOrBadReturn_ok);
  return result.ok;
}

// Assesses by the sample tables. It frees the rulebook, since nothing that follows a sale needs it.
static inline salestax_Assessment sample_sale(const salestax_Invoice *invoice) {
  salestax_Rulebook rules = compiled(&district_tables);
  salestax_Assessment sale = assessed(&rules, invoice);
  salestax_drop_Rulebook(&rules);
  return sale;
}

static inline salestax_Invoice harbor_invoice(salestax_Line *lines, size_t count) {
  return (salestax_Invoice){.district = TEXT("harbor"), .sale_date = {2027, 1, 6}, .lines = {lines, count, 0}};
}

// Returns lines with a mix of the sample's products, signs and prices, for the caller to free.
static inline salestax_Line *varied_lines(size_t count) {
  salestax_Line *lines = calloc(count, sizeof *lines);
  assert(lines);
  for (size_t i = 0; i < count; i++) {
    lines[i] = (salestax_Line){
      .product = district_tables.products.data[i % 4],
      .quantity = (int64_t)(i % 11) - 2,
      .unit_price = (int64_t)(i * 7919 % 150001),
      .price_is = i % 3 ? salestax_Basis_gross : salestax_Basis_net,
    };
  }
  return lines;
}

#endif
