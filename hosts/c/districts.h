// Made-up tax tables, for the batch job and the tests.
#ifndef DISTRICTS_H
#define DISTRICTS_H
#include "salestax.h"

// A text or a list of the caller's own has a capacity of 0, and the library never frees it.
#define TEXT(literal) {literal, sizeof literal - 1, 0}
#define LIST(type, ...) {(type[]){__VA_ARGS__}, sizeof((type[]){__VA_ARGS__}) / sizeof(type), 0}
#define SINCE(...) {.first = {__VA_ARGS__}}

static const salestax_Tables district_tables = {
  .products = LIST(salestax_Text, TEXT("tools"), TEXT("bread"), TEXT("coats"), TEXT("watches")),

  .authorities = LIST(salestax_Authority,
    {.name = TEXT("realm"), .rounds_by = salestax_Scope_invoice, .rounding = salestax_Rounding_half_up},
    {.name = TEXT("shire"), .rounds_by = salestax_Scope_line, .rounding = salestax_Rounding_half_even},
    {.name = TEXT("port"), .rounds_by = salestax_Scope_line, .rounding = salestax_Rounding_up}),

  .taxes = LIST(salestax_Tax,
    {
      // 5%, and 6% from 2027.
      .name = TEXT("goods"),
      .authority = TEXT("realm"),
      .rates = LIST(salestax_Rate,
        {.period = {.first = {2020, 1, 1}, .last = {true, {2026, 12, 31}}}, .millionths = 50000},
        {.period = SINCE(2027, 1, 1), .millionths = 60000}),
      .exemptions = LIST(salestax_Exemption, {.period = SINCE(2020, 1, 1), .product = TEXT("bread")}),
    },
    {
      // 10% of what any item costs over 1,000.00.
      .name = TEXT("luxury"),
      .authority = TEXT("realm"),
      .rates = LIST(salestax_Rate, {.period = SINCE(2020, 1, 1), .millionths = 100000}),
      .thresholds = LIST(salestax_Threshold,
        {.period = SINCE(2020, 1, 1), .unit_price = 100000, .taxed = salestax_Taxed_excess}),
    },
    {
      // 7.5% of the price with the goods tax. Coats are free of it up to 110.00.
      .name = TEXT("shire sales"),
      .authority = TEXT("shire"),
      .rates = LIST(salestax_Rate, {.period = SINCE(2020, 1, 1), .millionths = 75000}),
      .on_top_of = LIST(salestax_Text, TEXT("goods")),
      .exemptions = LIST(salestax_Exemption, {.period = SINCE(2020, 1, 1), .product = TEXT("bread")}),
      .thresholds = LIST(salestax_Threshold, {
        .period = SINCE(2020, 1, 1),
        .product = {true, TEXT("coats")},
        .unit_price = 11000,
        .taxed = salestax_Taxed_whole_price,
      }),
    },
    {
      // 0.375% of the price with the goods tax and the shire's.
      .name = TEXT("harbor dues"),
      .authority = TEXT("port"),
      .rates = LIST(salestax_Rate, {.period = SINCE(2020, 1, 1), .millionths = 3750}),
      .on_top_of = LIST(salestax_Text, TEXT("goods"), TEXT("shire sales")),
    }),

  .districts = LIST(salestax_District,
    {.name = TEXT("uplands"), .taxes = LIST(salestax_Text, TEXT("goods"), TEXT("luxury"))},
    {
      .name = TEXT("harbor"),
      .taxes = LIST(salestax_Text, TEXT("goods"), TEXT("luxury"), TEXT("shire sales"), TEXT("harbor dues")),
    }),
};

#endif
