// Guards the time of an invoice whose 50,000 products each have their own threshold, which once took
// quadratic time. The limit is a multiple of the CPU time with net prices, which have nothing to
// divide by, so it doesn't depend on the machine.
#undef NDEBUG
#include <assert.h>
#include <stdio.h>
#include <time.h>
#include "districts.h"

// The slowest case takes about 3 times the usual, and took over 50 when its time was quadratic.
enum { count = 50000, limit = 15 };
static char names[count][8];
static salestax_Text products[count];
static salestax_Threshold thresholds[count];
static salestax_Line lines[count];

// 10% of the whole of any price that's over the product's threshold, rounded by invoice.
static salestax_RulebookOrBadTables compile_tables(void) {
  for (int i = 0; i < count; i++) {
    products[i] = (salestax_Text){names[i], (size_t)sprintf(names[i], "%d", i), 0};
    thresholds[i] = (salestax_Threshold){
      .period = SINCE(2020, 1, 1),
      .product = {true, products[i]},
      .unit_price = 10000 + i,
      .taxed = salestax_Taxed_whole_price,
    };
  }

  salestax_Tables tables = {
    .products = {products, count, 0},
    .authorities = LIST(salestax_Authority,
      {.name = TEXT("realm"), .rounds_by = salestax_Scope_invoice, .rounding = salestax_Rounding_half_up}),
    .taxes = LIST(salestax_Tax, {
      .name = TEXT("luxury"),
      .authority = TEXT("realm"),
      .rates = LIST(salestax_Rate, {.period = SINCE(2020, 1, 1), .millionths = 100000}),
      .thresholds = {thresholds, count, 0},
    }),
    .districts = LIST(salestax_District, {.name = TEXT("town"), .taxes = LIST(salestax_Text, TEXT("luxury"))}),
  };
  return salestax_compile(&tables);
}

static double cpu_seconds(void) { return (double)clock() / CLOCKS_PER_SEC; }

// Returns the time that it took to assess the lines.
static double assess(const salestax_Rulebook *rules, int64_t tax) {
  salestax_Invoice invoice = {.district = TEXT("town"), .sale_date = {2027, 1, 6}, .lines = {lines, count, 0}};
  double start = cpu_seconds();
  salestax_AssessmentOrBadInvoice sale = salestax_assess(rules, &invoice);
  double took = cpu_seconds() - start;
  assert(sale.kind == salestax_AssessmentOrBadInvoice_ok && sale.ok.total.taxes.data[0] == tax);
  salestax_drop_Assessment(&sale.ok);
  return took;
}

// Sells one of each product, at `over` cents more than its threshold. Returns the time that it took.
static double sell(const salestax_Rulebook *rules, salestax_Basis basis, int64_t over, int64_t tax) {
  for (int i = 0; i < count; i++) {
    lines[i] = (salestax_Line){
      .product = products[i], .quantity = 1, .unit_price = thresholds[i].unit_price + over, .price_is = basis};
  }

  return assess(rules, tax);
}

// Sells a different quantity of each product, with a discount that leaves the whole line one cent
// over its items' thresholds.
static double sell_discounted(const salestax_Rulebook *rules, salestax_Basis basis) {
  int64_t total = 0;
  for (int i = 0; i < count; i++) {
    lines[i] = (salestax_Line){
      .product = products[i], .quantity = i + 2, .unit_price = thresholds[i].unit_price + 1, .price_is = basis,
      .discount = i + 1};
    total += lines[i].quantity * thresholds[i].unit_price + 1;
  }

  return assess(rules, basis == salestax_Basis_net ? (total + 5) / 10 : count);
}

static bool is_quick(const char *what, double took, double usual) {
  printf("%s: %.2f s, which is %.1f times the usual, and may be %d\n", what, took, took / usual, limit);
  return took <= limit * usual;
}

int main(void) {
  double start = cpu_seconds();
  salestax_RulebookOrBadTables rules = compile_tables();
  double compiling = cpu_seconds() - start;
  assert(rules.kind == salestax_RulebookOrBadTables_ok);

  // The thresholds add up to 1,749,975,000 cents.
  double usual = sell(&rules.ok, salestax_Basis_net, 1, 175002500);
  double under = sell(&rules.ok, salestax_Basis_gross, -1, 0);
  double over = sell(&rules.ok, salestax_Basis_gross, 10000, 204543182);

  // Inside the jump at its threshold, each line's tax has a denominator of its own.
  double inside = sell(&rules.ok, salestax_Basis_gross, 7, 7 * count);
  double less_net = sell_discounted(&rules.ok, salestax_Basis_net);
  double less_gross = sell_discounted(&rules.ok, salestax_Basis_gross);
  salestax_drop_Rulebook(&rules.ok);

  bool ok = is_quick("compiling", compiling, usual);
  ok &= is_quick("prices under their thresholds", under, usual);
  ok &= is_quick("prices over them", over, usual);
  ok &= is_quick("prices inside their jumps", inside, usual);
  ok &= is_quick("discounted net prices", less_net, usual);
  ok &= is_quick("discounted gross prices", less_gross, usual);

  // This catches a slowdown of net prices too, and leaves room for a machine that's far slower.
  printf("net prices: %.2f s, which may be 5\n", usual);
  return ok && usual <= 5 ? 0 : 1;
}
