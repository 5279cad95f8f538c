// Calls the library as a C program would. With a number as its argument, it assesses an invoice of
// that many lines instead.
#undef NDEBUG
#include <assert.h>
#include <pthread.h>
#include <stdlib.h>
#include <string.h>
#include "districts.h"

static bool is(salestax_Text text, const char *expected) {
  return text.size == strlen(expected) && memcmp(text.data, expected, text.size) == 0;
}

static bool has(salestax_Amounts amounts, int64_t net, int64_t realm, int64_t shire, int64_t port, int64_t gross) {
  const int64_t *taxes = amounts.taxes.data;
  return amounts.net == net && amounts.gross == gross && amounts.taxes.size == 3 &&
         taxes[0] == realm && taxes[1] == shire && taxes[2] == port;
}

static salestax_Invoice harbor_invoice(salestax_Line *lines, size_t count) {
  return (salestax_Invoice){.district = TEXT("harbor"), .sale_date = {2027, 1, 6}, .lines = {lines, count, 0}};
}

static void a_sale_and_its_credit_note(const salestax_Rulebook *rules) {
  salestax_Line lines[] = {
    {.product = TEXT("tools"), .quantity = 2, .unit_price = 50000, .price_is = salestax_Basis_net},
    {.product = TEXT("bread"), .quantity = 1, .unit_price = 803, .price_is = salestax_Basis_gross},
  };
  salestax_Invoice invoice = harbor_invoice(lines, 2);
  salestax_AssessmentOrBadInvoice sale = salestax_assess(rules, &invoice);
  assert(sale.kind == salestax_AssessmentOrBadInvoice_ok && sale.ok.lines.size == 2);
  assert(is(sale.ok.authorities.data[0], "realm") && is(sale.ok.authorities.data[2], "port"));
  assert(has(sale.ok.lines.data[0], 100000, 6000, 7950, 428, 114378));
  assert(has(sale.ok.lines.data[1], 800, 0, 0, 3, 803));
  assert(has(sale.ok.total, 100800, 6000, 7950, 431, 115181));

  // The credit note has its own memory.
  salestax_AssessmentOrBadAssessment credit = salestax_credit_note(&sale.ok);
  assert(credit.kind == salestax_AssessmentOrBadAssessment_ok);
  salestax_drop_Assessment(&sale.ok);
  assert(is(credit.ok.authorities.data[1], "shire") && has(credit.ok.lines.data[1], -800, 0, 0, -3, -803));
  assert(has(credit.ok.total, -100800, -6000, -7950, -431, -115181));
  salestax_drop_Assessment(&credit.ok);
}

static void a_damaged_record_is_a_result_that_says_why(void) {
  salestax_Amounts line = {.net = 3000, .taxes = LIST(int64_t, 180), .gross = 3180};
  salestax_Assessment sale = {.authorities = LIST(salestax_Text, TEXT("realm")), .lines = {&line, 1, 0}, .total = line};
  sale.total.gross = 99999;
  salestax_AssessmentOrBadAssessment credit = salestax_credit_note(&sale);
  assert(credit.kind == salestax_AssessmentOrBadAssessment_failed);
  assert(credit.failed.kind == salestax_BadAssessment_bad_total);
  salestax_Text message = salestax_BadAssessment_message(&credit.failed);
  assert(is(message, "the assessment's total isn't the sum of its lines, or hasn't one tax for each authority"));
  salestax_drop_Text(&message);

  // This isn't an amount at all, so it stops the call, as a negative price would.
  sale.total.gross = INT64_MIN;
  assert(salestax_try_credit_note(NULL, &sale, &credit) == salestax_PANICKED);
}

static void bad_tables_say_why(void) {
  salestax_Tables tables = district_tables;
  tables.authorities.size--;
  salestax_RulebookOrBadTables rules = salestax_compile(&tables);
  assert(rules.kind == salestax_RulebookOrBadTables_failed && rules.failed.kind == salestax_BadTables_unknown);
  salestax_Text message = salestax_BadTables_message(&rules.failed);
  assert(is(message, "there's no authority 'port'"));
  salestax_drop_Text(&message);
  salestax_drop_BadTables(&rules.failed);
}

static void a_bad_invoice_says_why(const salestax_Rulebook *rules) {
  salestax_Line line = {.product = TEXT("tools"), .quantity = 1, .unit_price = 100};
  salestax_Invoice invoice = harbor_invoice(&line, 1);
  invoice.sale_date.year = 2019;
  salestax_AssessmentOrBadInvoice sale = salestax_assess(rules, &invoice);
  assert(sale.kind == salestax_AssessmentOrBadInvoice_failed && sale.failed.kind == salestax_BadInvoice_no_rate);
  salestax_drop_BadInvoice(&sale.failed);
}

static void a_bad_discount_is_a_result_that_names_its_line(const salestax_Rulebook *rules) {
  salestax_Line lines[] = {
    {.product = TEXT("tools"), .quantity = 1, .unit_price = 5000},
    {.product = TEXT("tools"), .quantity = 2, .unit_price = 250, .discount = INT64_MIN},
  };
  salestax_Invoice invoice = harbor_invoice(lines, 2);
  salestax_AssessmentOrBadInvoice sale = salestax_assess(rules, &invoice);
  assert(sale.kind == salestax_AssessmentOrBadInvoice_failed && sale.failed.kind == salestax_BadInvoice_bad_discount);
  assert(sale.failed.bad_discount == 1);
  salestax_drop_BadInvoice(&sale.failed);
}

static void a_value_outside_its_type_stops_just_that_call(const salestax_Rulebook *rules) {
  salestax_Line line = {.product = TEXT("tools"), .quantity = 1, .unit_price = -1};
  salestax_Invoice invoice = harbor_invoice(&line, 1);
  salestax_AssessmentOrBadInvoice sale;
  assert(salestax_try_assess(NULL, rules, &invoice, &sale) == salestax_PANICKED);

  line.unit_price = 1;
  invoice.sale_date = (salestax_Date){2027, 2, 29};
  assert(salestax_try_assess(NULL, rules, &invoice, &sale) == salestax_PANICKED);
}

static salestax_TryStatus sell_tools(salestax_Heap *heap, const salestax_Rulebook *rules, salestax_Date date,
                                     salestax_AssessmentOrBadInvoice *sale) {
  salestax_Line line = {.product = TEXT("tools"), .quantity = 3, .unit_price = 1000, .price_is = salestax_Basis_net};
  salestax_Invoice invoice = {.district = TEXT("uplands"), .sale_date = date, .lines = {&line, 1, 0}};
  return salestax_try_assess(heap, rules, &invoice, sale);
}

static bool is_sale_of_tools(const salestax_AssessmentOrBadInvoice *sale) {
  if (sale->kind != salestax_AssessmentOrBadInvoice_ok) return false;
  salestax_Amounts total = sale->ok.total;
  return is(sale->ok.authorities.data[0], "realm") &&
         total.net == 3000 && total.taxes.size == 1 && total.taxes.data[0] == 180 && total.gross == 3180;
}

static const salestax_Date good_date = {2027, 1, 6}, bad_date = {2027, 2, 30};

static void with_no_heap_a_stop_loses_nothing_else(void) {
  salestax_RulebookOrBadTables rules;
  salestax_AssessmentOrBadInvoice first, second, third;
  assert(salestax_try_compile(NULL, &district_tables, &rules) == salestax_RETURNED);
  assert(sell_tools(NULL, &rules.ok, good_date, &first) == salestax_RETURNED);
  assert(sell_tools(NULL, &rules.ok, bad_date, &second) == salestax_PANICKED);
  assert(sell_tools(NULL, &rules.ok, good_date, &third) == salestax_RETURNED);
  assert(is_sale_of_tools(&first) && is_sale_of_tools(&third));
  salestax_drop_Assessment(&first.ok);
  salestax_drop_Assessment(&third.ok);
  salestax_drop_Rulebook(&rules.ok);
}

static void *allocate_counted(void *blocks, size_t size) {
  ++*(size_t *)blocks;
  return malloc(size);
}

static void release_counted(void *blocks, void *block) {
  --*(size_t *)blocks;
  free(block);
}

static void with_a_heap_a_stop_loses_all_that_was_made_with_it(void) {
  size_t blocks = 0;
  salestax_Heap heap = {.allocate = allocate_counted, .release = release_counted, .context = &blocks};
  salestax_RulebookOrBadTables rules;
  salestax_AssessmentOrBadInvoice first, second, third;
  assert(salestax_try_compile(&heap, &district_tables, &rules) == salestax_RETURNED);
  assert(sell_tools(&heap, &rules.ok, good_date, &first) == salestax_RETURNED);
  assert(is_sale_of_tools(&first) && blocks > 0);

  // This frees the rulebook and the first sale.
  assert(sell_tools(&heap, &rules.ok, bad_date, &second) == salestax_PANICKED);
  assert(blocks == 0);
  assert(sell_tools(&heap, &rules.ok, good_date, &third) == salestax_HEAP_LOST);
}

static void a_long_invoice_adds_up(const salestax_Rulebook *rules, size_t count) {
  salestax_Line *lines = calloc(count, sizeof *lines);
  assert(lines);
  for (size_t i = 0; i < count; i++) {
    lines[i] = (salestax_Line){
      .product = district_tables.products.data[i % 4],
      .quantity = (int64_t)(i % 11) - 2,
      .unit_price = (int64_t)(i * 7919 % 150001),
      .price_is = i % 3 ? salestax_Basis_gross : salestax_Basis_net,
    };
  }

  salestax_Invoice invoice = harbor_invoice(lines, count);
  salestax_AssessmentOrBadInvoice sale = salestax_assess(rules, &invoice);
  assert(sale.kind == salestax_AssessmentOrBadInvoice_ok && sale.ok.lines.size == count);
  int64_t net = 0, owed[3] = {0}, gross = 0;
  for (size_t i = 0; i < count; i++) {
    salestax_Amounts line = sale.ok.lines.data[i];
    assert((i % 3 ? line.gross : line.net) == lines[i].quantity * lines[i].unit_price);
    net += line.net;
    gross += line.gross;
    for (size_t a = 0; a < 3; a++) owed[a] += line.taxes.data[a];
  }

  assert(has(sale.ok.total, net, owed[0], owed[1], owed[2], gross));
  assert(net + owed[0] + owed[1] + owed[2] == gross);
  salestax_drop_Assessment(&sale.ok);
  free(lines);
}

static void *assess_many(void *rules) {
  for (int i = 0; i < 500; i++) {
    a_sale_and_its_credit_note(rules);
    a_bad_invoice_says_why(rules);
  }
  return NULL;
}

static void threads_can_share_a_rulebook(salestax_Rulebook *rules) {
  pthread_attr_t roomy;
  assert(pthread_attr_init(&roomy) == 0 && pthread_attr_setstacksize(&roomy, 8 << 20) == 0);
  pthread_t threads[4];
  for (int i = 0; i < 4; i++) assert(pthread_create(&threads[i], &roomy, assess_many, rules) == 0);
  for (int i = 0; i < 4; i++) assert(pthread_join(threads[i], NULL) == 0);
  pthread_attr_destroy(&roomy);
}

int main(int argc, char **argv) {
  salestax_RulebookOrBadTables rules = salestax_compile(&district_tables);
  assert(rules.kind == salestax_RulebookOrBadTables_ok);
  if (argc > 1) {
    a_long_invoice_adds_up(&rules.ok, strtoul(argv[1], NULL, 10));
  } else {
    bad_tables_say_why();
    a_bad_invoice_says_why(&rules.ok);
    a_bad_discount_is_a_result_that_names_its_line(&rules.ok);
    a_value_outside_its_type_stops_just_that_call(&rules.ok);
    with_no_heap_a_stop_loses_nothing_else();
    with_a_heap_a_stop_loses_all_that_was_made_with_it();
    a_sale_and_its_credit_note(&rules.ok);
    a_damaged_record_is_a_result_that_says_why();
    threads_can_share_a_rulebook(&rules.ok);
  }

  salestax_drop_Rulebook(&rules.ok);
}
