// Checks that an invoice whose 50,000 products each have their own threshold doesn't take quadratic
// time. The usual time is that for net prices, which have nothing to divide by.
#include "timing.h"

// The slowest case takes about 3 times the usual, and took over 50 when its time was quadratic.
enum { count = 50000, limit = 15 };
static salestax_Text products[count];
static salestax_Threshold thresholds[count];
static salestax_Line lines[count];

// 10% of the whole of any price that's over the product's threshold, rounded by invoice.
static salestax_Rulebook compile_tables(void) {
  for (int i = 0; i < count; i++) {
    thresholds[i] = (salestax_Threshold){
      .period = SINCE(2020, 1, 1),
      .product = {true, products[i]},
      .unit_price = 10000 + i,
      .taxed = salestax_Taxed_whole_price,
    };
  }

  salestax_Tables tables = {
    .products = {products, count, 0},
    .authorities = LIST(salestax_Authority,
      {.name = TEXT("realm"), .rounds_by = salestax_Scope_invoice, .rounding = salestax_Rounding_half_up}),
    .taxes = LIST(salestax_Tax, {
      .name = TEXT("luxury"),
      .authority = TEXT("realm"),
      .rates = LIST(salestax_Rate, {.period = SINCE(2020, 1, 1), .millionths = 100000}),
      .thresholds = {thresholds, count, 0},
    }),
    .districts = LIST(salestax_District, {.name = TEXT("town"), .taxes = LIST(salestax_Text, TEXT("luxury"))}),
  };
  return compiled(&tables);
}

// Returns the time that it took to assess the lines.
static double assess(const salestax_Rulebook *rules, int64_t tax) {
  salestax_Invoice invoice = {.district = TEXT("town"), .sale_date = {2027, 1, 6}, .lines = {lines, count, 0}};
  double start = cpu_seconds();
  salestax_Assessment sale = assessed(rules, &invoice);
  double took = cpu_seconds() - start;
  assert(sale.total.taxes.data[0] == tax);
  salestax_drop_Assessment(&sale);
  return took;
}

// Sells one of each product, at `over` cents more than its threshold. Returns the time that it took.
static double sell(const salestax_Rulebook *rules, salestax_Basis basis, int64_t over, int64_t tax) {
  for (int i = 0; i < count; i++) {
    lines[i] = (salestax_Line){
      .product = products[i], .quantity = 1, .unit_price = thresholds[i].unit_price + over, .price_is = basis};
  }

  return assess(rules, tax);
}

// Sells a different quantity of each product, with a discount that leaves the whole line one cent
// over its items' thresholds.
static double sell_discounted(const salestax_Rulebook *rules, salestax_Basis basis) {
  int64_t total = 0;
  for (int i = 0; i < count; i++) {
    lines[i] = (salestax_Line){
      .product = products[i], .quantity = i + 2, .unit_price = thresholds[i].unit_price + 1, .price_is = basis,
      .discount = i + 1};
    total += lines[i].quantity * thresholds[i].unit_price + 1;
  }

  return assess(rules, basis == salestax_Basis_net ? (total + 5) / 10 : count);
}

int main(void) {
  number(products, count);
  double start = cpu_seconds();
  salestax_Rulebook rules = compile_tables();
  double compiling = cpu_seconds() - start;

  // The thresholds add up to 1,749,975,000 cents.
  double usual = sell(&rules, salestax_Basis_net, 1, 175002500);
  double under = sell(&rules, salestax_Basis_gross, -1, 0);
  double over = sell(&rules, salestax_Basis_gross, 10000, 204543182);

  // Inside the jump at its threshold, each line's tax has a denominator of its own.
  double inside = sell(&rules, salestax_Basis_gross, 7, 7 * count);
  double discounted_net = sell_discounted(&rules, salestax_Basis_net);
  double discounted_gross = sell_discounted(&rules, salestax_Basis_gross);
  salestax_drop_Rulebook(&rules);

  bool ok = is_quick("net prices", usual);
  ok &= is_near_usual("compiling", compiling, usual, limit);
  ok &= is_near_usual("prices under their thresholds", under, usual, limit);
  ok &= is_near_usual("prices over them", over, usual, limit);
  ok &= is_near_usual("prices inside their jumps", inside, usual, limit);
  ok &= is_near_usual("discounted net prices", discounted_net, usual, limit);
  ok &= is_near_usual("discounted gross prices", discounted_gross, usual, limit);
  return ok ? 0 : 1;
}
