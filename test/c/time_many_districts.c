// Checks the time to compile the tables of a country with many districts, which each have a few taxes.
#include "timing.h"

enum { most = 40000, most_each = 5, most_taxes = most * most_each };
static salestax_Text names[most_taxes], charged[most][most_each], under[2 * most_taxes];
static salestax_Tax taxes[most_taxes];
static salestax_District districts[most];

// A level of government. Each of its places covers `width` districts, and has `each` taxes of its own.
typedef struct { size_t width, each; } Level;
enum { local, regional, national, level_count };

// If `is_on[a][b]`, each tax at level a is on top of all those at level b that share a district with it.
typedef struct { size_t count; Level levels[level_count]; bool is_on[level_count][level_count]; } Country;

// Returns a level's taxes in the districts from `first` to `last`.
static salestax_TextList taxes_in(const Country *country, int level, size_t first, size_t last) {
  size_t start = 0;
  for (int i = 0; i < level; i++) start += country->count / country->levels[i].width * country->levels[i].each;
  Level own = country->levels[level];
  return (salestax_TextList){
    names + start + first / own.width * own.each, (last / own.width - first / own.width + 1) * own.each, 0};
}

static void append(salestax_TextList *list, salestax_TextList more) {
  for (size_t i = 0; i < more.size; i++) list->data[list->size++] = more.data[i];
}

// Every tax is 1%. The tables last until the next call.
static salestax_Tables tables_of(const Country *country) {
  static salestax_Text product = TEXT("tools");
  static salestax_Authority authority = {TEXT("realm"), salestax_Scope_line, salestax_Rounding_half_up};
  static salestax_Rate rate = {.period = SINCE(2020, 1, 1), .millionths = 10000};
  size_t count = 0, used = 0;
  for (int level = 0; level < level_count; level++) {
    Level own = country->levels[level];
    for (size_t first = 0; first < country->count; first += own.width) {
      salestax_TextList on_top_of = {under + used, 0, 0};
      for (int lower = 0; lower < level_count; lower++) {
        if (country->is_on[level][lower]) append(&on_top_of, taxes_in(country, lower, first, first + own.width - 1));
      }

      used += on_top_of.size;
      for (size_t i = 0; i < own.each; i++, count++) {
        taxes[count] = (salestax_Tax){
          .name = names[count], .authority = authority.name, .rates = {&rate, 1, 0}, .on_top_of = on_top_of};
      }
    }
  }

  for (size_t d = 0; d < country->count; d++) {
    districts[d] = (salestax_District){.name = names[d], .taxes = {charged[d], 0, 0}};
    for (int level = 0; level < level_count; level++) append(&districts[d].taxes, taxes_in(country, level, d, d));
  }

  return (salestax_Tables){
    .products = {&product, 1, 0},
    .authorities = {&authority, 1, 0},
    .taxes = {taxes, count, 0},
    .districts = {districts, country->count, 0},
  };
}

static void expect_amounts(const salestax_Rulebook *rules, size_t district) {
  salestax_Invoice invoice = {
    .district = names[district],
    .sale_date = {2027, 1, 6},
    .lines = LIST(salestax_Line,
      {.product = TEXT("tools"), .quantity = 1, .unit_price = 10000, .price_is = salestax_Basis_net},
      {.product = TEXT("tools"), .quantity = 1, .unit_price = 10506, .price_is = salestax_Basis_gross}),
  };
  salestax_Assessment sale = assessed(rules, &invoice);
  assert(HAS(sale.lines.data[0], 10000, 506, 10506) && HAS(sale.lines.data[1], 10000, 506, 10506));
  salestax_drop_Assessment(&sale);
}

// Returns the CPU time that it took to compile the tables, or to refuse them.
static double compile(salestax_Tables tables, bool is_circular, salestax_RulebookOrBadTables *rules) {
  double start = cpu_seconds();
  *rules = salestax_compile(&tables);
  double took = cpu_seconds() - start;
  assert(rules->kind == (is_circular ? salestax_RulebookOrBadTables_failed : salestax_RulebookOrBadTables_ok));
  assert(!is_circular || rules->failed.kind == salestax_BadTables_circular);
  return took;
}

static bool a_large_country_is_quick(int upper, int lower, const char *what) {
  Country country = {.count = most, .levels = {[local] = {1, 3}, [regional] = {most, 0}, [national] = {most, 2}}};
  country.is_on[upper][lower] = true;
  salestax_Tables tables = tables_of(&country);
  salestax_RulebookOrBadTables rules;
  bool ok = is_quick(what, compile(tables, false, &rules));
  expect_amounts(&rules.ok, 0);
  expect_amounts(&rules.ok, most - 1);
  salestax_drop_Rulebook(&rules.ok);

  // One of the lower taxes is also on top of an upper one.
  salestax_Text *one = taxes_in(&country, lower, most - 1, most - 1).data;
  taxes[one - names].on_top_of = (salestax_TextList){taxes_in(&country, upper, most - 1, most - 1).data, 1, 0};
  ok &= is_quick("  and a circle", compile(tables, true, &rules));
  salestax_drop_BadTables(&rules.failed);
  return ok;
}

// Noise and the cache can make a district about twice as slow in the largest country. Quadratic time
// makes it about 20 times or more.
enum { limit = 8, shape_count = 3 * 3 * 3 };

// Of each two levels, either may be on top of the other, or neither. There are two regions.
static Country country_of(int shape, size_t count) {
  Country country = {.count = count, .levels = {[local] = {1, 1}, [regional] = {count / 2, 1}, [national] = {count, 1}}};
  for (int a = 0; a < level_count; a++, shape /= 3) {
    int b = (a + 1) % level_count;
    country.is_on[a][b] = shape % 3 == 1;
    country.is_on[b][a] = shape % 3 == 2;
  }
  return country;
}

// Compiles a country of `count` districts, `repeats` times.
static Times time_for(int shape, size_t count, size_t repeats) {
  Country country = country_of(shape, count);
  bool is_circular = (country.is_on[local][regional] && country.is_on[regional][national] && country.is_on[national][local]) ||
                     (country.is_on[national][regional] && country.is_on[regional][local] && country.is_on[local][national]);
  salestax_Tables tables = tables_of(&country);
  Times took = {0, 0};
  for (size_t n = 0; n < repeats; n++) {
    salestax_RulebookOrBadTables rules;
    took.compiling += compile(tables, is_circular, &rules);
    if (is_circular) salestax_drop_BadTables(&rules.failed);
    else salestax_drop_Rulebook(&rules.ok);
  }
  return took;
}

int main(void) {
  number(names, most_taxes);
  bool ok = a_large_country_is_quick(local, national, "40,000 districts, local taxes on top");
  ok &= a_large_country_is_quick(national, local, "40,000 districts, national taxes on top");
  for (int shape = 0; shape < shape_count; shape++) ok &= grows_in_step(time_for, shape, limit);
  return ok ? 0 : 1;
}
