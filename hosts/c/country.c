// Checks the time to compile the tables of a country with many districts, which each have a few taxes.
#undef NDEBUG
#include <assert.h>
#include <stdio.h>
#include <time.h>
#include "districts.h"

enum { most = 40000, most_each = 5, most_taxes = most * most_each };
static char digits[most_taxes][8];
static salestax_Text names[most_taxes], charged[most][most_each], under[2 * most_taxes];
static salestax_Tax taxes[most_taxes];
static salestax_District districts[most];

// A level of government. Each of its places covers `width` districts, and has `each` taxes of its own.
typedef struct { size_t width, each; } Level;
enum { local, regional, national, level_count };

// If `is_on[a][b]`, each tax at level a is on top of all those at level b that share a district with it.
typedef struct { size_t count; Level levels[level_count]; bool is_on[level_count][level_count]; } Country;

// Returns a level's taxes in the districts from `first` to `last`.
static salestax_TextList taxes_in(const Country *country, int level, size_t first, size_t last) {
  size_t start = 0;
  for (int i = 0; i < level; i++) start += country->count / country->levels[i].width * country->levels[i].each;
  Level own = country->levels[level];
  return (salestax_TextList){
    names + start + first / own.width * own.each, (last / own.width - first / own.width + 1) * own.each, 0};
}

static void append(salestax_TextList *list, salestax_TextList more) {
  for (size_t i = 0; i < more.size; i++) list->data[list->size++] = more.data[i];
}

// Every tax is 1%. The tables last until the next call.
static salestax_Tables tables_of(const Country *country) {
  static salestax_Text product = TEXT("tools");
  static salestax_Authority authority = {TEXT("realm"), salestax_Scope_line, salestax_Rounding_half_up};
  static salestax_Rate rate = {.period = SINCE(2020, 1, 1), .millionths = 10000};
  size_t count = 0, used = 0;
  for (int level = 0; level < level_count; level++) {
    Level own = country->levels[level];
    for (size_t first = 0; first < country->count; first += own.width) {
      salestax_TextList on_top_of = {under + used, 0, 0};
      for (int lower = 0; lower < level_count; lower++) {
        if (country->is_on[level][lower]) append(&on_top_of, taxes_in(country, lower, first, first + own.width - 1));
      }

      used += on_top_of.size;
      for (size_t i = 0; i < own.each; i++, count++) {
        taxes[count] = (salestax_Tax){
          .name = names[count], .authority = authority.name, .rates = {&rate, 1, 0}, .on_top_of = on_top_of};
      }
    }
  }

  for (size_t d = 0; d < country->count; d++) {
    districts[d] = (salestax_District){.name = names[d], .taxes = {charged[d], 0, 0}};
    for (int level = 0; level < level_count; level++) append(&districts[d].taxes, taxes_in(country, level, d, d));
  }

  return (salestax_Tables){
    .products = {&product, 1, 0},
    .authorities = {&authority, 1, 0},
    .taxes = {taxes, count, 0},
    .districts = {districts, country->count, 0},
  };
}

static void expect_amounts(const salestax_Rulebook *rules, size_t district) {
  salestax_Invoice invoice = {
    .district = names[district],
    .sale_date = {2027, 1, 6},
    .lines = LIST(salestax_Line,
      {.product = TEXT("tools"), .quantity = 1, .unit_price = 10000, .price_is = salestax_Basis_net},
      {.product = TEXT("tools"), .quantity = 1, .unit_price = 10506, .price_is = salestax_Basis_gross}),
  };
  salestax_AssessmentOrBadInvoice sale = salestax_assess(rules, &invoice);
  assert(sale.kind == salestax_AssessmentOrBadInvoice_ok);
  for (size_t i = 0; i < 2; i++) {
    salestax_Amounts line = sale.ok.lines.data[i];
    assert(line.net == 10000 && line.taxes.size == 1 && line.taxes.data[0] == 506 && line.gross == 10506);
  }
  salestax_drop_Assessment(&sale.ok);
}

// Returns the CPU time that it took to compile the tables, or to refuse them.
static double compile(salestax_Tables tables, bool is_circular, salestax_RulebookOrBadTables *rules) {
  clock_t start = clock();
  *rules = salestax_compile(&tables);
  double took = (double)(clock() - start) / CLOCKS_PER_SEC;
  assert(rules->kind == (is_circular ? salestax_RulebookOrBadTables_failed : salestax_RulebookOrBadTables_ok));
  assert(!is_circular || rules->failed.kind == salestax_BadTables_circular);
  return took;
}

// It should take a second or less, and this leaves room for a machine that's far slower.
static bool is_quick(const char *what, double took) {
  printf("%d districts, %s: %.2f s, which may be 5\n", most, what, took);
  return took <= 5;
}

static bool a_large_country_is_quick(int upper, int lower, const char *what) {
  Country country = {.count = most, .levels = {[local] = {1, 3}, [regional] = {most, 0}, [national] = {most, 2}}};
  country.is_on[upper][lower] = true;
  salestax_Tables tables = tables_of(&country);
  salestax_RulebookOrBadTables rules;
  bool ok = is_quick(what, compile(tables, false, &rules));
  expect_amounts(&rules.ok, 0);
  expect_amounts(&rules.ok, most - 1);
  salestax_drop_Rulebook(&rules.ok);

  // One of the lower taxes is also on top of an upper one.
  salestax_Text *one = taxes_in(&country, lower, most - 1, most - 1).data;
  taxes[one - names].on_top_of = (salestax_TextList){taxes_in(&country, upper, most - 1, most - 1).data, 1, 0};
  ok &= is_quick("and a circle", compile(tables, true, &rules));
  salestax_drop_BadTables(&rules.failed);
  return ok;
}

// Noise and the cache can make a district about twice as slow in the largest country. Quadratic time
// makes it about 20 times or more.
enum { fewest = 64, largest = 32768, limit = 8, shape_count = 3 * 3 * 3 };

// Of each two levels, either may be on top of the other, or neither. There are two regions.
static Country country_of(int shape, size_t count) {
  Country country = {.count = count, .levels = {[local] = {1, 1}, [regional] = {count / 2, 1}, [national] = {count, 1}}};
  for (int a = 0; a < level_count; a++, shape /= 3) {
    int b = (a + 1) % level_count;
    country.is_on[a][b] = shape % 3 == 1;
    country.is_on[b][a] = shape % 3 == 2;
  }
  return country;
}

// Compiles as many countries of `count` districts as make `largest` districts in all.
static double time_for(int shape, size_t count) {
  Country country = country_of(shape, count);
  bool is_circular = (country.is_on[local][regional] && country.is_on[regional][national] && country.is_on[national][local]) ||
                     (country.is_on[national][regional] && country.is_on[regional][local] && country.is_on[local][national]);
  salestax_Tables tables = tables_of(&country);
  double took = 0;
  for (size_t done = 0; done < largest; done += count) {
    salestax_RulebookOrBadTables rules;
    took += compile(tables, is_circular, &rules);
    if (is_circular) salestax_drop_BadTables(&rules.failed);
    else salestax_drop_Rulebook(&rules.ok);
  }
  return took;
}

// It compares each district's time with that in a small country, so the limit doesn't depend on the
// machine. It stops at the first size that's too slow, since the next could take minutes.
static bool grows_in_step(int shape) {
  double usual = time_for(shape, fewest);
  for (size_t count = 8 * fewest;; count *= 8) {
    double ratio = time_for(shape, count) / usual;
    if (ratio <= limit && count < largest) continue;

    printf("shape %d: each of %zu districts takes %.1f times the usual, and may take %d\n", shape, count, ratio, limit);
    return ratio <= limit;
  }
}

int main(void) {
  for (size_t i = 0; i < most_taxes; i++) names[i] = (salestax_Text){digits[i], (size_t)sprintf(digits[i], "%zu", i), 0};
  bool ok = a_large_country_is_quick(local, national, "local taxes on top");
  ok &= a_large_country_is_quick(national, local, "national taxes on top");
  for (int shape = 0; shape < shape_count; shape++) ok &= grows_in_step(shape);
  return ok ? 0 : 1;
}
