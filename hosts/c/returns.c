// Credits parts of sales as a C program would. With a number as its argument, it times a sale of
// that many lines instead.
#undef NDEBUG
#include <assert.h>
#include <stdio.h>
#include <stdlib.h>
#include <string.h>
#include <time.h>
#include "districts.h"

#define RETURNS(...) \
  (salestax_ReturnSlice){(salestax_Return[]){__VA_ARGS__}, sizeof((salestax_Return[]){__VA_ARGS__}) / sizeof(salestax_Return)}

static const salestax_ReturnSlice nothing = {NULL, 0};

// Frees the rulebook, since a return doesn't need it.
static salestax_Assessment sell(const salestax_Invoice *invoice) {
  salestax_RulebookOrBadTables rules = salestax_compile(&district_tables);
  assert(rules.kind == salestax_RulebookOrBadTables_ok);
  salestax_AssessmentOrBadInvoice sale = salestax_assess(&rules.ok, invoice);
  assert(sale.kind == salestax_AssessmentOrBadInvoice_ok);
  salestax_drop_Rulebook(&rules.ok);
  return sale.ok;
}

static salestax_Assessment accepted(salestax_AssessmentOrBadReturn result) {
  assert(result.kind == salestax_AssessmentOrBadReturn_ok);
  return result.ok;
}

static bool has(salestax_Amounts amounts, int64_t net, int64_t tax, int64_t gross) {
  return amounts.net == net && amounts.taxes.size == 1 && amounts.taxes.data[0] == tax && amounts.gross == gross;
}

static bool is_refused(salestax_AssessmentOrBadReturn result, int kind, const char *why) {
  if (result.kind != salestax_AssessmentOrBadReturn_failed) return false;
  salestax_Text message = salestax_BadReturn_message(&result.failed);
  bool is_said = message.size == strlen(why) && memcmp(message.data, why, message.size) == 0;
  salestax_drop_Text(&message);
  return result.failed.kind == kind && is_said;
}

static void a_sale_comes_back_in_halves(void) {
  salestax_Invoice invoice = {
    .district = TEXT("uplands"),
    .sale_date = {2026, 12, 31},
    .lines = LIST(salestax_Line,
      {.product = TEXT("tools"), .quantity = 2, .unit_price = 50, .price_is = salestax_Basis_net},
      {.product = TEXT("tools"), .quantity = 2, .unit_price = 70, .price_is = salestax_Basis_net}),
  };
  salestax_Assessment sale = sell(&invoice);
  salestax_ReturnSlice half = RETURNS({.line = 0, .count = 1}, {.line = 1, .count = 1});
  salestax_Assessment first = accepted(salestax_partial_credit_note(&invoice, &sale, nothing, half));
  salestax_Assessment second = accepted(salestax_partial_credit_note(&invoice, &sale, half, half));
  salestax_Assessment left = accepted(salestax_still_standing(&invoice, &sale, half));

  // Each result has its own memory.
  salestax_drop_Assessment(&sale);
  assert(has(first.lines.data[0], -50, -2, -52) && has(first.lines.data[1], -70, -4, -74));
  assert(has(second.lines.data[0], -50, -3, -53) && has(second.lines.data[1], -70, -3, -73));
  assert(has(left.total, 120, 6, 126) && memcmp(left.authorities.data[0].data, "realm", 5) == 0);
  salestax_drop_Assessment(&first);
  salestax_drop_Assessment(&second);
  salestax_drop_Assessment(&left);
}

// The assessment is in the caller's own memory, as if it had been read back from a database.
static void a_refusal_is_a_result_that_says_why(void) {
  const int64_t huge = 6000000000000000000;
  salestax_Line lines[3];
  salestax_Amounts amounts[3];
  int64_t taxes[3] = {0};
  for (int i = 0; i < 3; i++) {
    int64_t quantity = i == 1 ? -huge : huge;
    lines[i] = (salestax_Line){.product = TEXT("bread"), .quantity = quantity, .unit_price = 1};
    amounts[i] = (salestax_Amounts){.net = quantity, .taxes = {&taxes[i], 1, 0}, .gross = quantity};
  }

  salestax_Invoice invoice = {.district = TEXT("uplands"), .sale_date = {2027, 1, 6}, .lines = {lines, 3, 0}};
  salestax_Assessment sale = {
    .authorities = LIST(salestax_Text, TEXT("realm")), .lines = {amounts, 3, 0}, .total = amounts[0]};

  salestax_AssessmentOrBadReturn result = salestax_partial_credit_note(&invoice, &sale, nothing, RETURNS({-1, 1}));
  assert(is_refused(result, salestax_BadReturn_unknown_line, "the sale has no line -1"));
  assert(result.failed.unknown_line == -1);

  result = salestax_partial_credit_note(&invoice, &sale, RETURNS({2, INT64_MIN}), nothing);
  assert(is_refused(result, salestax_BadReturn_wrong_sign, "a count has the opposite sign to the quantity of line 2"));
  assert(result.failed.wrong_sign == 2);

  result = salestax_still_standing(&invoice, &sale, RETURNS({1, INT64_MIN}));
  assert(is_refused(result, salestax_BadReturn_too_many, "more would have come back than line 1 holds"));
  assert(result.failed.too_many == 1);

  result = salestax_partial_credit_note(&invoice, &sale, nothing, RETURNS({0, huge}, {2, huge}));
  assert(is_refused(result, salestax_BadReturn_too_large, "an amount doesn't fit in 64 bits of cents"));

  taxes[2] = INT64_MAX;
  result = salestax_still_standing(&invoice, &sale, nothing);
  assert(is_refused(result, salestax_BadReturn_wrong_assessment, "the assessment can't be this invoice's"));

  // This isn't an amount at all, so it stops the call, as a negative price would.
  taxes[2] = INT64_MIN;
  assert(salestax_try_still_standing(NULL, &invoice, &sale, nothing, &result) == salestax_PANICKED);
  assert(salestax_try_partial_credit_note(NULL, &invoice, &sale, nothing, nothing, &result) == salestax_PANICKED);
}

// Returns two thirds of a sale in two notes, each of which names every line three times and far
// apart. Does that `repeats` times, and returns the CPU time.
static double time_returns(size_t count, size_t repeats) {
  salestax_Line *lines = calloc(count, sizeof *lines);
  salestax_Return *entries = calloc(6 * count, sizeof *entries);
  assert(lines && entries);
  for (size_t i = 0; i < count; i++) {
    lines[i] = (salestax_Line){
      .product = district_tables.products.data[i % 4],
      .quantity = 9 * ((int64_t)(i % 11) - 2) * 1000003,
      .unit_price = (int64_t)(i * 7919 % 150001),
      .price_is = i % 3 ? salestax_Basis_gross : salestax_Basis_net,
    };
    for (size_t n = 0; n < 6; n++) entries[n * count + i] = (salestax_Return){(int64_t)i, lines[i].quantity / 9};
  }

  salestax_Invoice invoice = {.district = TEXT("harbor"), .sale_date = {2027, 1, 6}, .lines = {lines, count, 0}};
  salestax_Assessment sale = sell(&invoice);
  salestax_ReturnSlice first = {entries, 3 * count}, second = {entries + 3 * count, 3 * count}, both = {entries, 6 * count};
  clock_t start = clock();
  for (size_t n = 0; n < repeats; n++) {
    salestax_Assessment parts[] = {
      accepted(salestax_partial_credit_note(&invoice, &sale, nothing, first)),
      accepted(salestax_partial_credit_note(&invoice, &sale, first, second)),
      accepted(salestax_still_standing(&invoice, &sale, both)),
    };
    assert(sale.total.gross + parts[0].total.gross + parts[1].total.gross == parts[2].total.gross);
    assert(parts[2].lines.data[0].net == sale.lines.data[0].net / 3);
    assert(parts[2].lines.data[1].gross == sale.lines.data[1].gross / 3);
    for (int p = 0; p < 3; p++) salestax_drop_Assessment(&parts[p]);
  }

  double took = (double)(clock() - start) / CLOCKS_PER_SEC;
  salestax_drop_Assessment(&sale);
  free(entries);
  free(lines);
  return took;
}

// The limit is a multiple of a short sale's time for each line, so it doesn't depend on the machine.
static void time_grows_in_step(size_t count) {
  enum { fewest = 100, limit = 15 };
  double usual = time_returns(fewest, count / fewest), took = time_returns(count, 1);
  printf("three calls on %zu lines: %.2f s, which is %.1f times the usual, and may be %d\n",
         count, took, took / usual, limit);
  assert(took <= limit * usual);
}

int main(int argc, char **argv) {
  if (argc > 1) {
    time_grows_in_step(strtoul(argv[1], NULL, 10));
  } else {
    a_sale_comes_back_in_halves();
    a_refusal_is_a_result_that_says_why();
  }
}
