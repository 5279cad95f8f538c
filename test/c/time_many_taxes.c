// Checks that the time to compile and to assess grows about in step with the number of a district's
// taxes, whatever they're like.
#include "timing.h"

// Searches and malloc make a tax up to about 6 times as slow in the largest district. Quadratic time
// makes it 19 times or more.
enum { limit = 15 };
static salestax_Text names[largest];
static salestax_Authority authorities[largest];
static salestax_Threshold thresholds[largest];
static salestax_Tax taxes[largest];

// A district's shape is the sum of some of these. A long chain of taxes isn't among them, since
// each link makes every exact amount six digits longer.
enum {
  brackets = 1,         // Each tax begins a little above the one before.
  compounded = 2,       // The last tax is on top of all the others, and they're on top of the first.
  own_authorities = 4,  // Each tax is owed to a different authority.
  by_invoice = 8,
  gross_prices = 16,
  shape_count = 32,
};

static salestax_Rulebook compile_tables(int shape, size_t count) {
  static salestax_Rate rate = {.period = SINCE(2020, 1, 1), .millionths = 1237};
  for (size_t i = 0; i < count; i++) {
    authorities[i] = (salestax_Authority){
      .name = names[i], .rounds_by = shape & by_invoice ? salestax_Scope_invoice : salestax_Scope_line};
    thresholds[i] = (salestax_Threshold){
      .period = SINCE(2020, 1, 1), .unit_price = 10 * (int64_t)i, .taxed = salestax_Taxed_excess};
    taxes[i] = (salestax_Tax){
      .name = names[i],
      .authority = names[shape & own_authorities ? i : 0],
      .rates = {&rate, 1, 0},
      .thresholds = {&thresholds[i], shape & brackets ? 1 : 0, 0},
    };
    if (shape & compounded && i > 0) taxes[i].on_top_of = (salestax_TextList){names, i == count - 1 ? i : 1, 0};
  }

  salestax_Tables tables = {
    .products = LIST(salestax_Text, TEXT("tools")),
    .authorities = {authorities, count, 0},
    .taxes = {taxes, count, 0},
    .districts = LIST(salestax_District, {.name = TEXT("town"), .taxes = {names, count, 0}}),
  };
  return compiled(&tables);
}

// Sells an item that's over every threshold, and one that's among them.
static void sell(const salestax_Rulebook *rules, int shape, size_t count) {
  salestax_Basis basis = shape & gross_prices ? salestax_Basis_gross : salestax_Basis_net;
  salestax_Invoice invoice = {
    .district = TEXT("town"),
    .sale_date = {2027, 1, 6},
    .lines = LIST(salestax_Line,
      {.product = TEXT("tools"), .quantity = 1, .unit_price = 100000007, .price_is = basis},
      {.product = TEXT("tools"), .quantity = 3, .unit_price = 5 * (int64_t)count, .price_is = basis}),
  };
  salestax_Assessment sale = assessed(rules, &invoice);
  salestax_drop_Assessment(&sale);
}

// Compiles a district of `count` taxes and sells in it, `repeats` times.
static Times time_for(int shape, size_t count, size_t repeats) {
  Times took = {0, 0};
  for (size_t n = 0; n < repeats; n++) {
    double start = cpu_seconds();
    salestax_Rulebook rules = compile_tables(shape, count);
    double ready = cpu_seconds();
    sell(&rules, shape, count);
    took.compiling += ready - start;
    took.assessing += cpu_seconds() - ready;
    salestax_drop_Rulebook(&rules);
  }
  return took;
}

int main(void) {
  number(names, largest);
  bool ok = true;
  for (int shape = 0; shape < shape_count; shape++) ok &= grows_in_step(time_for, shape, limit);
  return ok ? 0 : 1;
}
