# Layered Sales Tax
This library works out the sales taxes on an invoice, for a program written in C. It's for districts where several taxes apply at once, some on top of others, at rates that change by date. It tells you what each authority is owed on each line, whether or not the price includes tax, and it credits a sale whole or in part. Your program keeps the customers and prints the invoices.

## Try it
The library comes with a small batch job, which sells in two made-up districts. These commands build it, and sell three tools at 19.99 before tax and two loaves at 3.49 with tax.
```sh
stet build salestax.stet --lib c -o out
cc -O2 -iquote out hosts/c/batch.c out/salestax_rt.c out/salestax_try.c out/libsalestax.a -pthread -o out/batch
echo 'sale harbor 2027-01-06 tools 3 1999 net bread 2 349 gross' | out/batch
```
The job prints the invoice, with a column for each authority.
```text
Sale in harbor on 2027-01-06
                 net     realm     shire      port     gross
  tools        59.97      3.60      4.77      0.26     68.60
  bread         6.95      0.00      0.00      0.03      6.98
  total        66.92      3.60      4.77      0.29     75.58
```
It also takes discounts, and prints `credit` notes and `returns`. [batch.c](hosts/c/batch.c) describes its input, and [sales.txt](hosts/c/sales.txt) and [returns.txt](hosts/c/returns.txt) are samples. Here 30.00 off three coats brings each down to 110.00, where the shire doesn't tax them.
```sh
echo 'sale harbor 2027-01-06 coats 3 12000 net less 3000' | out/batch
```
```text
Sale in harbor on 2027-01-06
                 net     realm     shire      port     gross
  coats       330.00     19.80      0.00      1.32    351.12
  total       330.00     19.80      0.00      1.32    351.12
```
Know these two limits before you rely on the job.
- **Every line of its input has to end with a newline.** A last line that doesn't is reported as cut short, unless it's only blanks. Nothing of it is printed, and the exit status is 1. A cut exactly between lines can't be noticed.
- **Its `credit` and `returns` work the sale out again from the current tables.** If those have been corrected since, it can refund more or less than was paid, with no warning. Tools that sold for 530.00 at 6% are credited 532.50 once that rate is corrected to 6.5%. If you copy the job, keep each sale's assessment and credit that.

To ship the library, write `stet release` in place of `stet build`, which proves and tests it first.

## Call it from C
Write your tables as [districts.h](hosts/c/districts.h) does, and have `salestax_compile` turn them once into a *rulebook*, which keeps its own copy. Then pass each invoice to `salestax_assess`. The *assessment* that it returns has the net, each authority's tax and the gross, for each line and in total. Quantities are whole numbers, money is in cents, and rates are in millionths, so 8.875% is 88750.

To run this example, save it in hosts/c/ and build it in place of batch.c.
```c
#include <stdio.h>
#include "districts.h"

int main(void) {
  salestax_RulebookOrBadTables rules = salestax_compile(&district_tables);
  if (rules.kind != salestax_RulebookOrBadTables_ok) return 1;

  salestax_Line line = {.product = TEXT("tools"), .quantity = 1, .unit_price = 1060, .price_is = salestax_Basis_gross};
  salestax_Invoice invoice = {.district = TEXT("uplands"), .sale_date = {2027, 1, 6}, .lines = {&line, 1, 0}};
  salestax_AssessmentOrBadInvoice sale;
  if (salestax_try_assess(NULL, &rules.ok, &invoice, &sale) != salestax_RETURNED) return 1;
  if (sale.kind != salestax_AssessmentOrBadInvoice_ok) return 1;

  salestax_Amounts total = sale.ok.total;
  printf("%lld + %lld tax\n", (long long)total.net, (long long)total.taxes.data[0]);

  salestax_drop_Assessment(&sale.ok);
  salestax_drop_Rulebook(&rules.ok);
}
```
```text
1000 + 60 tax
```
out/salestax.h describes every type and every refusal. Each kind of refusal has a function that puts it in English, such as `salestax_BadInvoice_message`. Free each result with its `salestax_drop_` function.
- A text that comes back has a size, and no zero byte after it.
- An impossible value, such as February 30, a negative price, a kept amount of -2^63 or a name that isn't UTF-8, **aborts the process** in a plain call. So use a call's `salestax_try_` form on data from outside. It returns a status, and `salestax_stopped()` says why.
- **Pass `NULL` as that form's first argument, which is a heap.** Then a call that stops can only leak its own working memory. If a call with a heap stops, **everything that was made with that heap is freed,** including the rulebook and earlier results, so don't read or drop them. Every later call with that heap just returns `salestax_HEAP_LOST`.
- The numbers, dates, names and choices that you pass are checked on every call. Your pointers, sizes, capacities, `is_some` flags and rulebook are trusted.
- Call the library from a thread that has more than 1 MB of stack left.

## How a sale is taxed
- **Dates.** A sale uses the rates, exemptions and thresholds that are in force on its date. Their periods include their first and last days, and one tax's periods for the same thing can't overlap.
- **Stacking.** Each of a district's taxes is charged once. Its rate applies to the net price plus the exact amounts of the taxes that it names in `on_top_of`, if the district has them.
- **Exemptions.** An exemption lifts one tax from one product, which is a kind of goods that the tables list.
- **Thresholds.** A tax with a threshold is only charged on an item whose net price is more than that, and then on the `whole_price` or just the `excess`. A product's own threshold comes before the tax's general one.
- **Discounts.** A line's `discount` is the cents that come off its whole price, net or gross, and has to be 0 if there's none. Each item is taxed with an exactly equal share of it off, even if that has a fraction of a cent. It's positive even on a negative line, and is refused if it's negative or more than the price.
- **Prices that include tax.** For a `gross` price, the library solves exactly for the net and the taxes inside it. A price inside the jump at a threshold has the threshold as its exact net, and pays part of each tax that begins there. The net that's returned is what's left once the taxes are rounded, so it can be just under a threshold whose tax was charged, or negative on a tiny price.
- **Rounding.** Each authority's exact taxes are added up and rounded once, on each `line` or on the `invoice`, and `half_up`, `half_even`, `up` or `down`. An invoice's total is then shared among its lines.

A negative line is taxed and rounded as a sale of its own, **at the rates of its own invoice's date,** so it may not match what was paid. Tools at 500.00 in uplands pay 25.00 on 2026-12-31, and as a negative line on 2027-01-06 get 30.00 back. Use a credit note to reverse a sale. Don't give a discount as a negative line either, since that's compared with thresholds as a separate item.

[NOTES.md](NOTES.md) has the finer points, and the choices that the specification left open.

## Credit a sale
Credit notes need no tables, so they're exact even if the tables are corrected later. But the library remembers nothing, so **keep these for each sale:**
- Keep its invoice, with the lines in their order and their discounts.
- Keep its assessment. A return always takes that one, and not what still stands.
- Keep every return that was credited, or just each line's running count, and none that was refused. If you forget one, the library would refund those items again, so credit a sale's returns one at a time, and save each with its note.

`salestax_credit_note` reverses a whole assessment. It refuses one that doesn't add up, or hasn't one tax for each authority, but **a wrong record that still adds up is reversed as given.**

`salestax_partial_credit_note` credits a *return*, which is a list of lines' positions, from 0, each with a count of items. A line's counts add up. `salestax_still_standing` gives the sale plus its notes so far. Both give an assessment with a line for each of the sale's. Once k of a line's n items have come back, they've refunded k unit prices less k/n of the discount, and each authority has refunded k/n of what that line paid it. Each share is rounded to the nearest cent, with a half going to the even cent.

Here three tools are sold, one comes back, then another, and then the rest of the sale is canceled.
```c
#include <stdio.h>
#include "districts.h"

static void show(const char *title, const salestax_Assessment *owed) {
  printf("%s: %lld, of which the port has %lld\n", title, (long long)owed->total.gross, (long long)owed->total.taxes.data[2]);
}

static int refuse(const salestax_BadReturn *problem) {
  salestax_Text why = salestax_BadReturn_message(problem);
  fprintf(stderr, "%.*s\n", (int)why.size, why.data);
  salestax_drop_Text(&why);
  return 1;
}

int main(void) {
  salestax_RulebookOrBadTables rules = salestax_compile(&district_tables);
  if (rules.kind != salestax_RulebookOrBadTables_ok) return 1;

  salestax_Line line = {.product = TEXT("tools"), .quantity = 3, .unit_price = 1999, .price_is = salestax_Basis_net};
  salestax_Invoice invoice = {.district = TEXT("harbor"), .sale_date = {2027, 1, 6}, .lines = {&line, 1, 0}};
  salestax_AssessmentOrBadInvoice sale;
  if (salestax_try_assess(NULL, &rules.ok, &invoice, &sale) != salestax_RETURNED) return 1;
  if (sale.kind != salestax_AssessmentOrBadInvoice_ok) return 1;
  salestax_drop_Rulebook(&rules.ok);
  show("sale", &sale.ok);

  salestax_Return returns[] = {{.line = 0, .count = 1}, {.line = 0, .count = 1}};
  salestax_ReturnSlice earlier = {returns, 0};
  salestax_AssessmentOrBadReturn note, left;
  for (size_t n = 0; n < 2; n++) {
    salestax_ReturnSlice now = {&returns[n], 1};
    if (salestax_try_partial_credit_note(NULL, &invoice, &sale.ok, earlier, now, &note) != salestax_RETURNED) return 1;
    if (note.kind != salestax_AssessmentOrBadReturn_ok) return refuse(&note.failed);
    earlier.size++;
    show("note", &note.ok);
    salestax_drop_Assessment(&note.ok);
  }

  if (salestax_try_still_standing(NULL, &invoice, &sale.ok, earlier, &left) != salestax_RETURNED) return 1;
  if (left.kind != salestax_AssessmentOrBadReturn_ok) return refuse(&left.failed);
  show("stands", &left.ok);

  // This is the same as the note for the last tool, so record it as that tool's return.
  salestax_AssessmentOrBadAssessment rest = salestax_credit_note(&left.ok);
  if (rest.kind != salestax_AssessmentOrBadAssessment_ok) return 1;
  show("rest", &rest.ok);

  salestax_drop_Assessment(&rest.ok);
  salestax_drop_Assessment(&left.ok);
  salestax_drop_Assessment(&sale.ok);
}
```
```text
sale: 6860, of which the port has 26
note: -2287, of which the port has -9
note: -2286, of which the port has -8
stands: 2287, of which the port has 9
rest: -2287, of which the port has -9
```
A return, new or earlier, is refused if it names a line that the sale doesn't have, if a count has the opposite sign to its line's quantity, or if more would have come back than the line holds. It's also refused if an amount in the result doesn't fit in 64 bits, or if the assessment can't be the invoice's. That means that it would be refused a full note, that its number of lines or their discounted prices don't match, that the invoice has a bad discount, or that a tax goes against its line's quantity or is on a line of no items.
- **Another sale's assessment can pass** if its lines' prices match.
- **What still stands can be far from its own exact tax** if an authority rounds by invoice, since each line refunds what it paid. In uplands, 1,000 lines of one tool at 0.10 pay 6.00. Returning the first 600 refunds all of it, and 40.00 of goods stand with no tax.
- The price that the invoice gave, net or gross, never moves the wrong way on a note. On a tiny price the other one can, to make the line add up.

## What's proved
`stet prove` shows that these hold for any tables that compile, and any invoice, assessment and returns. [law.stet](law.stet) says what a right answer is, and [harms.stet](harms.stet) says what must never happen.
- Net price and taxes add up exactly to the gross, on each line and in total, and each total is the sum of its lines. That goes for a sale, every note and what still stands.
- Each line of a sale keeps its price, net or gross, less exactly its own discount, which never takes it past zero.
- An assessment lists each of the district's authorities once, and no others. Each gets what the seven rules under "How a sale is taxed" give it, at the rates in force on the sale date. No line is charged a cent or more away from its exact tax.
- No tax has the opposite sign to its line's quantity, and no authority gets even a spare cent on a product that's exempt from all of its taxes.
- An invoice is only refused for a fault that it has: an unknown district or product, a tax with no rate that day, a bad discount, or its size. It's only too large if its discounted prices and taxes come to more than 2^63 - 1 cents, with taxes rounded up on each line and negative lines counted as positive.
- A full credit note reverses every amount exactly. A partial note and what still stands follow the k/n rule, and no note moves a tax or a line's price the wrong way.
- A note, or what still stands, is refused exactly when "Credit a sale" says, and the reason is true. Nothing that the library returned is refused a full note, and a sale's assessment always passes as its invoice's.
- If each note is told truly of the earlier returns, the notes never refund more than a line paid, in its price or to any authority. They stay within half a cent of the returned items' share of that price, each line of what stands is the sale's plus the notes', and once everything has come back they add up to exactly the full credit note.
- No index, sum or conversion in the library's own code can fail, and no layer of tax loses a decimal place.

Compiling can panic on purpose, if there are more than 2^30 taxes or `on_top_of` entries, or if Stet's graph library reports a cycle that isn't made of taxes. The proofs take the claims of Stet's own libraries as given, and Stet only assumes some of those. They don't show that a call ends, or has enough memory and stack.

## What's only tested
`stet test --scripts` runs the tests. They compare the library with a plain version, [model.tests](model.tests), on generated tables, invoices and returns, including faulty and huge ones. Nothing but tests checks these:
- Which lines get an invoice's spare cents, and the order of an assessment's authorities.
- How a price inside a jump is split, if several taxes begin at the same threshold.
- Which tables are refused and why, including those whose periods overlap, and that the rest aren't.
- That an invoice near the 64-bit limit is refused only if an amount on it really doesn't fit.
- That an invoice with every quantity negated, in the same order, gives the same amounts as the credit note.
- The English messages for refusals.
- The C interface, with its stopped calls and threads that share a rulebook, in test/calls.sh.
- The batch job, in test/batch.sh, and the examples on this page, in test/readme.sh.
- How time grows with the tables, the invoice and the returns, in test/timing.sh.

## Speed
The arithmetic is exact, with no limit on lines or layers, and time grows about in step with the lines, the returns and the district's taxes. With the sample's four taxes, a line takes about 10 microseconds to assess and 0.6 to credit, and an invoice of a million lines takes about 680 MB. A chain of taxes on taxes is slower, since each link adds six digits to every amount, so a line under a chain of 1,000 takes 5 to 10 ms.

Compiling 40,000 districts with five taxes each takes about 0.4 s. While each has only a few, that time grows about in step with the tables, whichever taxes are on top. Each district keeps a copy of its authorities' names, so a name that's many kilobytes long counts once for each.
