// Checks that an impossible value stops a call, and what's lost when it does.
#include "support.h"

static void a_value_outside_its_type_stops_just_that_call(void) {
  salestax_Rulebook rules = compiled(&district_tables);
  salestax_Line line = {.product = TEXT("tools"), .quantity = 1, .unit_price = -1};
  salestax_Invoice invoice = harbor_invoice(&line, 1);
  salestax_AssessmentOrBadInvoice sale;
  assert(salestax_try_assess(NULL, &rules, &invoice, &sale) == salestax_PANICKED);

  line.unit_price = 1;
  invoice.sale_date = (salestax_Date){2027, 2, 29};
  assert(salestax_try_assess(NULL, &rules, &invoice, &sale) == salestax_PANICKED);
  salestax_drop_Rulebook(&rules);
}

static salestax_TryStatus sell_tools(salestax_Heap *heap, const salestax_Rulebook *rules, salestax_Date date,
                                     salestax_AssessmentOrBadInvoice *sale) {
  salestax_Line line = {.product = TEXT("tools"), .quantity = 3, .unit_price = 1000, .price_is = salestax_Basis_net};
  salestax_Invoice invoice = {.district = TEXT("uplands"), .sale_date = date, .lines = {&line, 1, 0}};
  return salestax_try_assess(heap, rules, &invoice, sale);
}

static bool is_sale_of_tools(const salestax_AssessmentOrBadInvoice *sale) {
  return sale->kind == salestax_AssessmentOrBadInvoice_ok && is_text(sale->ok.authorities.data[0], "realm") &&
         HAS(sale->ok.total, 3000, 180, 3180);
}

static const salestax_Date good_date = {2027, 1, 6}, bad_date = {2027, 2, 30};

static void with_no_heap_a_stop_loses_nothing_else(void) {
  salestax_RulebookOrBadTables rules;
  salestax_AssessmentOrBadInvoice first, second, third;
  assert(salestax_try_compile(NULL, &district_tables, &rules) == salestax_RETURNED);
  assert(sell_tools(NULL, &rules.ok, good_date, &first) == salestax_RETURNED);
  assert(sell_tools(NULL, &rules.ok, bad_date, &second) == salestax_PANICKED);
  assert(sell_tools(NULL, &rules.ok, good_date, &third) == salestax_RETURNED);
  assert(is_sale_of_tools(&first) && is_sale_of_tools(&third));
  salestax_drop_Assessment(&first.ok);
  salestax_drop_Assessment(&third.ok);
  salestax_drop_Rulebook(&rules.ok);
}

static void *allocate_counted(void *blocks, size_t size) {
  ++*(size_t *)blocks;
  return malloc(size);
}

static void release_counted(void *blocks, void *block) {
  --*(size_t *)blocks;
  free(block);
}

static void with_a_heap_a_stop_loses_all_that_was_made_with_it(void) {
  size_t blocks = 0;
  salestax_Heap heap = {.allocate = allocate_counted, .release = release_counted, .context = &blocks};
  salestax_RulebookOrBadTables rules;
  salestax_AssessmentOrBadInvoice first, second, third;
  assert(salestax_try_compile(&heap, &district_tables, &rules) == salestax_RETURNED);
  assert(sell_tools(&heap, &rules.ok, good_date, &first) == salestax_RETURNED);
  assert(is_sale_of_tools(&first) && blocks > 0);

  // This frees the rulebook and the first sale.
  assert(sell_tools(&heap, &rules.ok, bad_date, &second) == salestax_PANICKED);
  assert(blocks == 0);
  assert(sell_tools(&heap, &rules.ok, good_date, &third) == salestax_HEAP_LOST);
}

int main(void) {
  a_value_outside_its_type_stops_just_that_call();
  with_no_heap_a_stop_loses_nothing_else();
  with_a_heap_a_stop_loses_all_that_was_made_with_it();
}
