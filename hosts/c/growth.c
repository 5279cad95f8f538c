// Checks that time grows about in step with the number of a district's taxes. It compares the CPU
// time for each tax with that in a small district, so the limit doesn't depend on the machine.
#undef NDEBUG
#include <assert.h>
#include <stdio.h>
#include <time.h>
#include "districts.h"

// Searches and cache misses make a tax up to about 3 times as slow in the largest district.
enum { fewest = 64, most = 32768, limit = 10 };
static char digits[most][8];
static salestax_Text names[most];
static salestax_Threshold thresholds[most];
static salestax_Tax taxes[most];

// Each tax is a bracket, which begins a little above the one before.
static salestax_RulebookOrBadTables compile_tables(size_t count) {
  static salestax_Rate rate = {.period = SINCE(2020, 1, 1), .millionths = 1237};
  for (size_t i = 0; i < count; i++) {
    names[i] = (salestax_Text){digits[i], (size_t)sprintf(digits[i], "%zu", i), 0};
    thresholds[i] = (salestax_Threshold){
      .period = SINCE(2020, 1, 1), .unit_price = 10 * (int64_t)i, .taxed = salestax_Taxed_excess};
    taxes[i] = (salestax_Tax){
      .name = names[i],
      .authority = names[0],
      .rates = {&rate, 1, 0},
      .thresholds = {&thresholds[i], 1, 0},
    };
  }

  salestax_Tables tables = {
    .products = LIST(salestax_Text, TEXT("tools")),
    .authorities = LIST(salestax_Authority, {.name = names[0]}),
    .taxes = {taxes, count, 0},
    .districts = LIST(salestax_District, {.name = TEXT("town"), .taxes = {names, count, 0}}),
  };
  return salestax_compile(&tables);
}

// Sells an item that's over every threshold, and one that's among them.
static void sell(const salestax_Rulebook *rules, size_t count) {
  salestax_Basis basis = salestax_Basis_gross;
  salestax_Invoice invoice = {
    .district = TEXT("town"),
    .sale_date = {2027, 1, 6},
    .lines = LIST(salestax_Line,
      {.product = TEXT("tools"), .quantity = 1, .unit_price = 100000007, .price_is = basis},
      {.product = TEXT("tools"), .quantity = 3, .unit_price = 5 * (int64_t)count, .price_is = basis}),
  };
  salestax_AssessmentOrBadInvoice sale = salestax_assess(rules, &invoice);
  assert(sale.kind == salestax_AssessmentOrBadInvoice_ok);
  salestax_drop_Assessment(&sale.ok);
}

// Goes through as many districts of `count` taxes as make `most` taxes in all.
static double time_for(size_t count) {
  double took = 0;
  for (size_t done = 0; done < most; done += count) {
    salestax_RulebookOrBadTables rules = compile_tables(count);
    assert(rules.kind == salestax_RulebookOrBadTables_ok);
    clock_t compiled = clock();
    sell(&rules.ok, count);
    took += (double)(clock() - compiled);
    salestax_drop_Rulebook(&rules.ok);
  }
  return took;
}

// Stops at the first size that's too slow, since the next could take minutes.
static bool grows_in_step(void) {
  double usual = time_for(fewest), assessing = 1;
  size_t count = fewest;
  while (count < most && assessing <= limit) {
    count *= 8;
    assessing = time_for(count) / usual;
  }

  printf("%zu brackets: each takes %.1f times the usual to assess, and may take %d\n", count, assessing, limit);
  return assessing <= limit;
}

int main(void) { return grows_in_step() ? 0 : 1; }
