// Checks that time grows about in step with the number of a district's taxes, whatever they're
// like. It compares the CPU time for each tax with that in a small district, so the limit doesn't
// depend on the machine.
#undef NDEBUG
#include <assert.h>
#include <stdio.h>
#include <time.h>
#include "districts.h"

// Searches and malloc make a tax up to about 6 times as slow in the largest district. Quadratic time
// makes it 19 times or more.
enum { fewest = 64, most = 32768, limit = 15 };
static char digits[most][8];
static salestax_Text names[most];
static salestax_Authority authorities[most];
static salestax_Threshold thresholds[most];
static salestax_Tax taxes[most];

// A district's shape is any set of these. A long chain of taxes isn't among them, since each link
// makes every exact amount six digits longer.
enum {
  brackets = 1,         // Each tax begins a little above the one before.
  compounded = 2,       // The last tax is on top of all the others, and they're on top of the first.
  own_authorities = 4,  // Each tax is owed to a different authority.
  by_invoice = 8,
  gross_prices = 16,
  shape_count = 32,
};

static void print_shape(int shape) {
  printf("%s prices, by %s%s%s%s", shape & gross_prices ? "gross" : "net", shape & by_invoice ? "invoice" : "line",
         shape & brackets ? ", brackets" : "", shape & compounded ? ", compounded" : "",
         shape & own_authorities ? ", own authorities" : "");
}

static salestax_RulebookOrBadTables compile_tables(int shape, size_t count) {
  static salestax_Rate rate = {.period = SINCE(2020, 1, 1), .millionths = 1237};
  for (size_t i = 0; i < count; i++) {
    names[i] = (salestax_Text){digits[i], (size_t)sprintf(digits[i], "%zu", i), 0};
    authorities[i] = (salestax_Authority){
      .name = names[i], .rounds_by = shape & by_invoice ? salestax_Scope_invoice : salestax_Scope_line};
    thresholds[i] = (salestax_Threshold){
      .period = SINCE(2020, 1, 1), .unit_price = 10 * (int64_t)i, .taxed = salestax_Taxed_excess};
    taxes[i] = (salestax_Tax){
      .name = names[i],
      .authority = names[shape & own_authorities ? i : 0],
      .rates = {&rate, 1, 0},
      .thresholds = {&thresholds[i], shape & brackets ? 1 : 0, 0},
    };
    if (shape & compounded && i > 0) taxes[i].on_top_of = (salestax_TextList){names, i == count - 1 ? i : 1, 0};
  }

  salestax_Tables tables = {
    .products = LIST(salestax_Text, TEXT("tools")),
    .authorities = {authorities, count, 0},
    .taxes = {taxes, count, 0},
    .districts = LIST(salestax_District, {.name = TEXT("town"), .taxes = {names, count, 0}}),
  };
  return salestax_compile(&tables);
}

// Sells an item that's over every threshold, and one that's among them.
static void sell(const salestax_Rulebook *rules, int shape, size_t count) {
  salestax_Basis basis = shape & gross_prices ? salestax_Basis_gross : salestax_Basis_net;
  salestax_Invoice invoice = {
    .district = TEXT("town"),
    .sale_date = {2027, 1, 6},
    .lines = LIST(salestax_Line,
      {.product = TEXT("tools"), .quantity = 1, .unit_price = 100000007, .price_is = basis},
      {.product = TEXT("tools"), .quantity = 3, .unit_price = 5 * (int64_t)count, .price_is = basis}),
  };
  salestax_AssessmentOrBadInvoice sale = salestax_assess(rules, &invoice);
  assert(sale.kind == salestax_AssessmentOrBadInvoice_ok);
  salestax_drop_Assessment(&sale.ok);
}

typedef struct { double compiling, assessing; } Times;

// Goes through as many districts of `count` taxes as make `most` taxes in all.
static Times time_for(int shape, size_t count) {
  Times took = {0, 0};
  for (size_t done = 0; done < most; done += count) {
    clock_t start = clock();
    salestax_RulebookOrBadTables rules = compile_tables(shape, count);
    assert(rules.kind == salestax_RulebookOrBadTables_ok);
    clock_t compiled = clock();
    sell(&rules.ok, shape, count);
    took.compiling += (double)(compiled - start);
    took.assessing += (double)(clock() - compiled);
    salestax_drop_Rulebook(&rules.ok);
  }
  return took;
}

// Stops at the first size that's too slow, since the next could take minutes.
static bool grows_in_step(int shape) {
  Times usual = time_for(shape, fewest);
  for (size_t count = 8 * fewest;; count *= 8) {
    Times took = time_for(shape, count);
    double compiling = took.compiling / usual.compiling, assessing = took.assessing / usual.assessing;
    bool is_quick = compiling <= limit && assessing <= limit;
    if (is_quick && count < most) continue;

    print_shape(shape);
    printf(": each of %zu taxes takes %.1f times the usual to compile, and %.1f to assess%s\n",
           count, compiling, assessing, is_quick ? "" : ", which is too slow");
    return is_quick;
  }
}

int main(void) {
  bool ok = true;
  for (int shape = 0; shape < shape_count; shape++) ok &= grows_in_step(shape);
  return ok ? 0 : 1;
}
