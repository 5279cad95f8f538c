// Credits parts of sales as a C program would.
#include "support.h"

#define RETURNS(...) \
  (salestax_ReturnSlice){(salestax_Return[]){__VA_ARGS__}, sizeof((salestax_Return[]){__VA_ARGS__}) / sizeof(salestax_Return)}

static const salestax_ReturnSlice nothing = {NULL, 0};

static bool is_refused(salestax_AssessmentOrBadReturn result, int kind, const char *why) {
  if (result.kind != salestax_AssessmentOrBadReturn_failed) return false;
  salestax_Text message = salestax_BadReturn_message(&result.failed);
  bool is_said = is_text(message, why);
  salestax_drop_Text(&message);
  return result.failed.kind == kind && is_said;
}

static void a_sale_comes_back_in_halves(void) {
  salestax_Invoice invoice = {
    .district = TEXT("uplands"),
    .sale_date = {2026, 12, 31},
    .lines = LIST(salestax_Line,
      {.product = TEXT("tools"), .quantity = 2, .unit_price = 50, .price_is = salestax_Basis_net},
      {.product = TEXT("tools"), .quantity = 2, .unit_price = 70, .price_is = salestax_Basis_net}),
  };
  salestax_Assessment sale = sample_sale(&invoice);
  salestax_ReturnSlice half = RETURNS({.line = 0, .count = 1}, {.line = 1, .count = 1});
  salestax_Assessment first = accepted(salestax_partial_credit_note(&invoice, &sale, nothing, half));
  salestax_Assessment second = accepted(salestax_partial_credit_note(&invoice, &sale, half, half));
  salestax_Assessment left = accepted(salestax_still_standing(&invoice, &sale, half));

  // Each result has its own memory.
  salestax_drop_Assessment(&sale);
  assert(HAS(first.lines.data[0], -50, -2, -52) && HAS(first.lines.data[1], -70, -4, -74));
  assert(HAS(second.lines.data[0], -50, -3, -53) && HAS(second.lines.data[1], -70, -3, -73));
  assert(HAS(left.total, 120, 6, 126) && is_text(left.authorities.data[0], "realm"));
  salestax_drop_Assessment(&first);
  salestax_drop_Assessment(&second);
  salestax_drop_Assessment(&left);
}

// The assessment is in the caller's own memory, as if it had been read back from a database.
static void a_refusal_is_a_result_that_says_why(void) {
  const int64_t huge = 6000000000000000000;
  salestax_Line lines[3];
  salestax_Amounts amounts[3];
  int64_t taxes[3] = {0};
  for (int i = 0; i < 3; i++) {
    int64_t quantity = i == 1 ? -huge : huge;
    lines[i] = (salestax_Line){.product = TEXT("bread"), .quantity = quantity, .unit_price = 1};
    amounts[i] = (salestax_Amounts){.net = quantity, .taxes = {&taxes[i], 1, 0}, .gross = quantity};
  }

  salestax_Invoice invoice = {.district = TEXT("uplands"), .sale_date = {2027, 1, 6}, .lines = {lines, 3, 0}};
  salestax_Assessment sale = {
    .authorities = LIST(salestax_Text, TEXT("realm")), .lines = {amounts, 3, 0}, .total = amounts[0]};

  salestax_AssessmentOrBadReturn result = salestax_partial_credit_note(&invoice, &sale, nothing, RETURNS({-1, 1}));
  assert(is_refused(result, salestax_BadReturn_unknown_line, "the sale has no line -1"));
  assert(result.failed.unknown_line == -1);

  result = salestax_partial_credit_note(&invoice, &sale, RETURNS({2, INT64_MIN}), nothing);
  assert(is_refused(result, salestax_BadReturn_wrong_sign, "a count has the opposite sign to the quantity of line 2"));
  assert(result.failed.wrong_sign == 2);

  result = salestax_still_standing(&invoice, &sale, RETURNS({1, INT64_MIN}));
  assert(is_refused(result, salestax_BadReturn_too_many, "more would have come back than line 1 holds"));
  assert(result.failed.too_many == 1);

  result = salestax_partial_credit_note(&invoice, &sale, nothing, RETURNS({0, huge}, {2, huge}));
  assert(is_refused(result, salestax_BadReturn_too_large, "an amount doesn't fit in 64 bits of cents"));

  taxes[2] = INT64_MAX;
  result = salestax_still_standing(&invoice, &sale, nothing);
  assert(is_refused(result, salestax_BadReturn_wrong_assessment, "the assessment can't be this invoice's"));

  // This isn't an amount at all, so it stops the call, as a negative price would.
  taxes[2] = INT64_MIN;
  assert(salestax_try_still_standing(NULL, &invoice, &sale, nothing, &result) == salestax_PANICKED);
  assert(salestax_try_partial_credit_note(NULL, &invoice, &sale, nothing, nothing, &result) == salestax_PANICKED);
}

int main(void) {
  a_sale_comes_back_in_halves();
  a_refusal_is_a_result_that_says_why();
}
