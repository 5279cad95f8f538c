// Compiles tables, assesses sales and credits them in full, as a C program would.
#include <pthread.h>
#include "support.h"

static void a_sale_and_its_credit_note(const salestax_Rulebook *rules) {
  salestax_Line lines[] = {
    {.product = TEXT("tools"), .quantity = 2, .unit_price = 50000, .price_is = salestax_Basis_net},
    {.product = TEXT("bread"), .quantity = 1, .unit_price = 803, .price_is = salestax_Basis_gross},
  };
  salestax_Invoice invoice = harbor_invoice(lines, 2);
  salestax_AssessmentOrBadInvoice sale = salestax_assess(rules, &invoice);
  assert(sale.kind == salestax_AssessmentOrBadInvoice_ok && sale.ok.lines.size == 2);
  assert(is_text(sale.ok.authorities.data[0], "realm") && is_text(sale.ok.authorities.data[2], "port"));
  assert(HAS(sale.ok.lines.data[0], 100000, 6000, 7950, 428, 114378));
  assert(HAS(sale.ok.lines.data[1], 800, 0, 0, 3, 803));
  assert(HAS(sale.ok.total, 100800, 6000, 7950, 431, 115181));

  // The credit note has its own memory.
  salestax_AssessmentOrBadAssessment credit = salestax_credit_note(&sale.ok);
  assert(credit.kind == salestax_AssessmentOrBadAssessment_ok);
  salestax_drop_Assessment(&sale.ok);
  assert(is_text(credit.ok.authorities.data[1], "shire") && HAS(credit.ok.lines.data[1], -800, 0, 0, -3, -803));
  assert(HAS(credit.ok.total, -100800, -6000, -7950, -431, -115181));
  salestax_drop_Assessment(&credit.ok);
}

static void a_discount_can_bring_items_down_to_a_threshold(const salestax_Rulebook *rules) {
  salestax_Line line = {
    .product = TEXT("coats"), .quantity = 3, .unit_price = 12000, .price_is = salestax_Basis_net, .discount = 3000};
  salestax_Invoice invoice = harbor_invoice(&line, 1);
  salestax_Assessment sale = assessed(rules, &invoice);
  assert(HAS(sale.total, 33000, 1980, 0, 132, 35112));
  salestax_drop_Assessment(&sale);
}

static void a_damaged_record_is_a_result_that_says_why(void) {
  salestax_Amounts line = {.net = 3000, .taxes = LIST(int64_t, 180), .gross = 3180};
  salestax_Assessment sale = {.authorities = LIST(salestax_Text, TEXT("realm")), .lines = {&line, 1, 0}, .total = line};
  sale.total.gross = 99999;
  salestax_AssessmentOrBadAssessment credit = salestax_credit_note(&sale);
  assert(credit.kind == salestax_AssessmentOrBadAssessment_failed);
  assert(credit.failed.kind == salestax_BadAssessment_bad_total);
  salestax_Text message = salestax_BadAssessment_message(&credit.failed);
  assert(is_text(message, "the assessment's total isn't the sum of its lines, or hasn't one tax for each authority"));
  salestax_drop_Text(&message);

  // This isn't an amount at all, so it stops the call, as a negative price would.
  sale.total.gross = INT64_MIN;
  assert(salestax_try_credit_note(NULL, &sale, &credit) == salestax_PANICKED);
}

static void bad_tables_say_why(void) {
  salestax_Tables tables = district_tables;
  tables.authorities.size--;
  salestax_RulebookOrBadTables rules = salestax_compile(&tables);
  assert(rules.kind == salestax_RulebookOrBadTables_failed && rules.failed.kind == salestax_BadTables_unknown);
  salestax_Text message = salestax_BadTables_message(&rules.failed);
  assert(is_text(message, "there's no authority 'port'"));
  salestax_drop_Text(&message);
  salestax_drop_BadTables(&rules.failed);
}

static void a_bad_invoice_says_why(const salestax_Rulebook *rules) {
  salestax_Line line = {.product = TEXT("tools"), .quantity = 1, .unit_price = 100};
  salestax_Invoice invoice = harbor_invoice(&line, 1);
  invoice.sale_date.year = 2019;
  salestax_AssessmentOrBadInvoice sale = salestax_assess(rules, &invoice);
  assert(sale.kind == salestax_AssessmentOrBadInvoice_failed && sale.failed.kind == salestax_BadInvoice_no_rate);
  salestax_drop_BadInvoice(&sale.failed);
}

static void a_bad_discount_is_a_result_that_names_its_line(const salestax_Rulebook *rules) {
  salestax_Line lines[] = {
    {.product = TEXT("tools"), .quantity = 1, .unit_price = 5000},
    {.product = TEXT("tools"), .quantity = 2, .unit_price = 250, .discount = INT64_MIN},
  };
  salestax_Invoice invoice = harbor_invoice(lines, 2);
  salestax_AssessmentOrBadInvoice sale = salestax_assess(rules, &invoice);
  assert(sale.kind == salestax_AssessmentOrBadInvoice_failed && sale.failed.kind == salestax_BadInvoice_bad_discount);
  assert(sale.failed.bad_discount == 1);
  salestax_drop_BadInvoice(&sale.failed);
}

static void *assess_many(void *rules) {
  for (int i = 0; i < 500; i++) {
    a_sale_and_its_credit_note(rules);
    a_bad_invoice_says_why(rules);
  }
  return NULL;
}

static void threads_can_share_a_rulebook(salestax_Rulebook *rules) {
  pthread_attr_t roomy;
  assert(pthread_attr_init(&roomy) == 0 && pthread_attr_setstacksize(&roomy, 8 << 20) == 0);
  pthread_t threads[4];
  for (int i = 0; i < 4; i++) assert(pthread_create(&threads[i], &roomy, assess_many, rules) == 0);
  for (int i = 0; i < 4; i++) assert(pthread_join(threads[i], NULL) == 0);
  pthread_attr_destroy(&roomy);
}

int main(void) {
  salestax_Rulebook rules = compiled(&district_tables);
  a_sale_and_its_credit_note(&rules);
  a_discount_can_bring_items_down_to_a_threshold(&rules);
  a_damaged_record_is_a_result_that_says_why();
  bad_tables_say_why();
  a_bad_invoice_says_why(&rules);
  a_bad_discount_is_a_result_that_names_its_line(&rules);
  threads_can_share_a_rulebook(&rules);
  salestax_drop_Rulebook(&rules);
}
