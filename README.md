# Layered Sales Tax
A library for C programs, which works out stacked and compounding sales taxes from dated rate tables. It goes forward from net prices or backward from prices that include tax, and returns what each authority is owed on each line of an invoice. The caller keeps the customers and prints the invoices.

## Try it
This builds the library and a small batch job, and prints some invoices in made-up districts.
```sh
stet release salestax.stet --lib c -o out
cc -O2 -iquote out hosts/c/batch.c out/salestax_rt.c out/salestax_try.c out/libsalestax.a -pthread -o out/batch
out/batch < hosts/c/sales.txt
```

## Call it from C
Write your tables as [districts.h](hosts/c/districts.h) does, and compile them once. Then assess each invoice. Money is in cents, and rates are in millionths, so 8.875% is 88750. To run this, save it in hosts/c/ and build it in place of batch.c.
```c
#include <stdio.h>
#include "districts.h"

int main(void) {
  salestax_RulebookOrBadTables rules = salestax_compile(&district_tables);
  if (rules.kind != salestax_RulebookOrBadTables_ok) return 1;

  salestax_Line line = {.product = TEXT("tools"), .quantity = 1, .unit_price = 1060, .price_is = salestax_Basis_gross};
  salestax_Invoice invoice = {.district = TEXT("uplands"), .sale_date = {2027, 1, 6}, .lines = {&line, 1, 0}};
  salestax_AssessmentOrBadInvoice sale;
  if (salestax_try_assess(NULL, &rules.ok, &invoice, &sale) != salestax_RETURNED) return 1;
  if (sale.kind != salestax_AssessmentOrBadInvoice_ok) return 1;

  salestax_Amounts total = sale.ok.total;
  printf("%lld + %lld tax\n", (long long)total.net, (long long)total.taxes.data[0]);  // 1000 + 60 tax

  salestax_drop_Assessment(&sale.ok);
  salestax_drop_Rulebook(&rules.ok);
}
```
| Call | What it returns |
|-|-|
| `salestax_compile` | A rulebook, which keeps its own copy of the tables, or what's wrong with them |
| `salestax_assess` | The net, each authority's tax and the gross, for each line and in total, or why the invoice is refused |
| `salestax_credit_note` | The full reversal of an assessment. It needs no tables, so keep a sale's amounts, and it's exact even if the tables are corrected later |
| `salestax_BadTables_message`, `salestax_BadInvoice_message` | A refusal in English |

out/salestax.h describes every type. Free each result with its `salestax_drop_` function. A text that comes back has a size, and no zero byte after it.

An impossible value, such as February 30, a negative price or a name that isn't UTF-8, **aborts the process** in a plain call. So use a call's `salestax_try_` form on data from outside. It returns a status, and `salestax_stopped()` says why.

## How taxes are worked out
- **Dates.** Each rate, exemption and threshold has a period, which includes its first and last days. Periods of one tax for the same thing can't overlap.
- **Stacking.** A district lists its taxes. Each is charged on the net price, plus the exact amounts of the taxes that it names in `on_top_of`, if the district has them.
- **Exemptions.** An exemption lifts one tax from one product, which is a kind of goods that the tables list.
- **Thresholds.** A tax with a threshold is only charged on an item whose net price is more than that, and then on the `whole_price` or just the `excess`. A product's own threshold comes before the tax's general one.
- **Prices that include tax.** Each line says whether its price is `net` or `gross`. For a gross price, the library solves exactly for the taxes inside it, and the net is what's left once they're rounded.
- **Rounding.** Nothing is rounded until an authority's taxes on a line have been added up. It then rounds each `line`, or the `invoice`'s total, `half_up`, `half_even`, `up` or `down`. A total is shared among the lines by largest remainder.
- **Returns.** A negative quantity is a return, and is rounded as the sale would be. Give it the date of the sale.

[NOTES.md](NOTES.md) has the finer points, and the choices that the specification left open.

## What's proved
For every invoice that's assessed:
- Net price and taxes add up exactly to the gross, on each line and in the total. Each total is the sum of its lines.
- A price that includes tax is the line's gross, and a net price is its net, times the quantity.
- A credit note reverses every amount exactly, for the same authorities.

And for two of the steps:
- Looking up a date among a tax's rates, exemptions or thresholds finds the row in force on that day, and finds none only if there isn't one. That the right rows and the sale date reach that lookup, and that its answer is used, is only tested.
- Rounding leaves each line's tax less than a cent from the amount that was worked out for it. When an invoice's tax is shared out, the shares add up to it exactly.

## What's only tested
- The exact amounts: stacking, compounding, exemptions, thresholds and working backward.
- That each authority's way of rounding is followed, and which lines get an invoice's spare cents.
- That returning every item gives the same amounts as the credit note.
- Which tables and invoices are refused, and that the rest aren't.
- The C interface and the batch job, in test/hosts.sh.

The first two are compared with a plain version, model.tests, on generated tables and invoices. The values that C passes in are checked on every call, and so are the indexes and sums that aren't proved safe.

## Speed
The arithmetic is exact, with no limit on lines or layers. With the sample's four taxes, a line takes about 10 microseconds, and one invoice of a million lines takes about 650 MB. Call it from a thread that has more than 1 MB of stack left.
