# Layered Sales Tax
A library for C programs, which works out stacked and compounding sales taxes from dated rate tables. It goes forward from net prices or backward from prices that include tax, and returns what each authority is owed on each line of an invoice. It also takes a discount off a line, and credits a sale, whole or a few items at a time. The caller keeps the customers and prints the invoices.

## Try it
This builds the library and a small batch job, and prints some invoices and returns in made-up districts. [batch.c](hosts/c/batch.c) describes its input.
```sh
stet release salestax.stet --lib c -o out
cc -O2 -iquote out hosts/c/batch.c out/salestax_rt.c out/salestax_try.c out/libsalestax.a -pthread -o out/batch
out/batch < hosts/c/sales.txt
out/batch < hosts/c/returns.txt
```
**Every line of its input has to end with a newline.** A last line that doesn't is reported as cut short, by its number, like any bad line: nothing of it is printed, and the exit status is 1. One that's only blanks is ignored. A cut exactly between lines can't be noticed.

**The job's `credit` and `returns` work the sale out again from the current tables,** since its input doesn't say what was paid. If the tables have been corrected since, it can refund more or less than was paid, with no warning. Tools that sold for 530.00 at 6% are credited 532.50 once that day's rate is corrected to 6.5%. If you copy the job, keep each sale's assessment instead, and credit that.

## Call it from C
Write your tables as [districts.h](hosts/c/districts.h) does, and compile them once. Then assess each invoice. Money is in cents, and rates are in millionths, so 8.875% is 88750. To run this, save it in hosts/c/ and build it in place of batch.c.
```c
#include <stdio.h>
#include "districts.h"

int main(void) {
  salestax_RulebookOrBadTables rules = salestax_compile(&district_tables);
  if (rules.kind != salestax_RulebookOrBadTables_ok) return 1;

  salestax_Line line = {.product = TEXT("tools"), .quantity = 1, .unit_price = 1060, .price_is = salestax_Basis_gross};
  salestax_Invoice invoice = {.district = TEXT("uplands"), .sale_date = {2027, 1, 6}, .lines = {&line, 1, 0}};
  salestax_AssessmentOrBadInvoice sale;
  if (salestax_try_assess(NULL, &rules.ok, &invoice, &sale) != salestax_RETURNED) return 1;
  if (sale.kind != salestax_AssessmentOrBadInvoice_ok) return 1;

  salestax_Amounts total = sale.ok.total;
  printf("%lld + %lld tax\n", (long long)total.net, (long long)total.taxes.data[0]);  // 1000 + 60 tax

  salestax_drop_Assessment(&sale.ok);
  salestax_drop_Rulebook(&rules.ok);
}
```
| Call | What it returns |
|-|-|
| `salestax_compile` | A rulebook, which keeps its own copy of the tables, or what's wrong with them |
| `salestax_assess` | The net, each authority's tax and the gross, for each line and in total, or why the invoice is refused |
| `salestax_credit_note` | The full reversal of an assessment, or why that's refused. It needs no tables, so keep a sale's amounts, and it's exact even if the tables are corrected later |
| `salestax_partial_credit_note` | The credit note for some of a sale's items, or why the return is refused |
| `salestax_still_standing` | A sale plus its credit notes so far, or why that's refused |
| `salestax_BadTables_message`, `salestax_BadInvoice_message`, `salestax_BadAssessment_message`, `salestax_BadReturn_message` | A refusal in English |

out/salestax.h describes every type. Free each result with its `salestax_drop_` function. A text that comes back has a size, and no zero byte after it.

An impossible value, such as February 30, a negative price, an amount of -2^63 or a name that isn't UTF-8, **aborts the process** in a plain call. So use a call's `salestax_try_` form on data from outside. It returns a status, and `salestax_stopped()` says why.

**Pass `NULL` as that form's first argument, which is a heap.** With no heap, a call that stops leaves the rulebook and earlier results as they were, and the next call works. At worst it leaks its own working memory. If a call with a heap stops, **everything that was made with that heap is freed,** including the rulebook and earlier sales and notes, so don't read or drop them. Every later call with that heap does nothing, and returns `salestax_HEAP_LOST`.

## Credit a whole sale
Pass `salestax_credit_note` the assessment that you kept. It never refuses one that the library returned, whether that's a sale, a note or what still stands. It can only check the sums, so **a wrong record that still adds up is reversed as given.**

| Refusal | Why |
|-|-|
| `bad_line` | A line doesn't add up, or hasn't one tax for each authority. It holds the line's position, from 0 |
| `bad_total` | The total isn't the exact sum of the lines, or hasn't one tax for each authority |

## Credit part of a sale
The library remembers nothing, so **keep these for each sale:**
- Its invoice, with the lines in their order and their discounts.
- The assessment that `salestax_assess` returned for it. Always pass that one, and not what still stands.
- Every return that you've credited, or just each line's running count. Leave out any that was refused. The library can't tell if you forget one, and would refund those items again, so credit a sale's returns one at a time, and save each with its note.

You don't need the tables or the rulebook. A return is a list of lines' positions, from 0, each with a count of items. A line's counts add up, and each is zero or has the sign of its quantity. Here three tools are sold, one comes back, then another, and then the rest of the sale is canceled.
```c
#include <stdio.h>
#include "districts.h"

static void show(const char *title, const salestax_Assessment *owed) {
  printf("%s: %lld, of which the port has %lld\n", title, (long long)owed->total.gross, (long long)owed->total.taxes.data[2]);
}

static int refuse(const salestax_BadReturn *problem) {
  salestax_Text why = salestax_BadReturn_message(problem);
  fprintf(stderr, "%.*s\n", (int)why.size, why.data);
  salestax_drop_Text(&why);
  return 1;
}

int main(void) {
  salestax_RulebookOrBadTables rules = salestax_compile(&district_tables);
  if (rules.kind != salestax_RulebookOrBadTables_ok) return 1;

  salestax_Line line = {.product = TEXT("tools"), .quantity = 3, .unit_price = 1999, .price_is = salestax_Basis_net};
  salestax_Invoice invoice = {.district = TEXT("harbor"), .sale_date = {2027, 1, 6}, .lines = {&line, 1, 0}};
  salestax_AssessmentOrBadInvoice sale;
  if (salestax_try_assess(NULL, &rules.ok, &invoice, &sale) != salestax_RETURNED) return 1;
  if (sale.kind != salestax_AssessmentOrBadInvoice_ok) return 1;
  salestax_drop_Rulebook(&rules.ok);
  show("sale", &sale.ok);  // 6860, of which the port has 26

  salestax_Return returns[] = {{.line = 0, .count = 1}, {.line = 0, .count = 1}};
  salestax_ReturnSlice earlier = {returns, 0};
  salestax_AssessmentOrBadReturn note, left;
  for (size_t n = 0; n < 2; n++) {
    salestax_ReturnSlice now = {&returns[n], 1};
    if (salestax_try_partial_credit_note(NULL, &invoice, &sale.ok, earlier, now, &note) != salestax_RETURNED) return 1;
    if (note.kind != salestax_AssessmentOrBadReturn_ok) return refuse(&note.failed);
    earlier.size++;
    show("note", &note.ok);  // -2287 and -9, and then -2286 and -8
    salestax_drop_Assessment(&note.ok);
  }

  if (salestax_try_still_standing(NULL, &invoice, &sale.ok, earlier, &left) != salestax_RETURNED) return 1;
  if (left.kind != salestax_AssessmentOrBadReturn_ok) return refuse(&left.failed);
  show("stands", &left.ok);  // 2287 and 9

  // This is the same as the note for the last tool, so record it as that tool's return.
  salestax_AssessmentOrBadAssessment rest = salestax_credit_note(&left.ok);
  if (rest.kind != salestax_AssessmentOrBadAssessment_ok) return 1;
  show("rest", &rest.ok);  // -2287 and -9

  salestax_drop_Assessment(&rest.ok);
  salestax_drop_Assessment(&left.ok);
  salestax_drop_Assessment(&sale.ok);
}
```
A note and what stands are both assessments, with the sale's authorities and a line for each of its lines. Once k of a line's n items have come back, k times its unit price has been refunded, less k/n of its discount, and each authority has refunded k/n of what that line paid it. Each of those shares is rounded to the nearest cent, with a half going to the even cent. A note is the step from the earlier returns to those plus the new ones.

| Refusal | Why |
|-|-|
| `unknown_line` | The sale has no such line |
| `wrong_sign` | A count has the opposite sign to its line's quantity |
| `too_many` | More would have come back than the line holds |
| `wrong_assessment` | The assessment can't be this invoice's. Its number of lines or a line's price after its discount differs, the invoice has a discount that would be refused, it doesn't add up, it hasn't one tax for each authority, or a tax goes against its line's quantity or is on a line of no items |
| `too_large` | An amount in the result doesn't fit in 64 bits |

The first three hold the line's position, and apply to earlier returns too.

## Take a discount off a line
Set a line's `discount` to the cents that come off the whole line. It comes off the gross if the price includes tax, and otherwise off the net. For no discount it has to be 0, which it is if an initializer leaves it out. Here 30.00 off three coats brings each down to 110.00, where the shire doesn't tax them.
```c
#include <stdio.h>
#include "districts.h"

int main(void) {
  salestax_RulebookOrBadTables rules = salestax_compile(&district_tables);
  if (rules.kind != salestax_RulebookOrBadTables_ok) return 1;

  salestax_Line line = {
    .product = TEXT("coats"), .quantity = 3, .unit_price = 12000, .price_is = salestax_Basis_net, .discount = 3000};
  salestax_Invoice invoice = {.district = TEXT("harbor"), .sale_date = {2027, 1, 6}, .lines = {&line, 1, 0}};
  salestax_AssessmentOrBadInvoice sale;
  if (salestax_try_assess(NULL, &rules.ok, &invoice, &sale) != salestax_RETURNED) return 1;
  if (sale.kind != salestax_AssessmentOrBadInvoice_ok) return 1;

  salestax_Amounts total = sale.ok.total;
  printf("%lld, and the shire has %lld\n", (long long)total.net, (long long)total.taxes.data[1]);  // 33000 and 0

  salestax_drop_Assessment(&sale.ok);
  salestax_drop_Rulebook(&rules.ok);
}
```
In the batch job, that's `sale harbor 2027-01-06 coats 3 12000 net less 3000`.

A discount may be the line's whole price. One that's larger, or negative, is refused as `bad_discount`, which holds the line's position, from 0. On a negative line a discount is still positive, and brings the amount toward zero. Only the amounts after it have to fit in 64 bits.

## How taxes are worked out
- **Dates.** Each rate, exemption and threshold has a period, which includes its first and last days. Periods of one tax for the same thing can't overlap.
- **Stacking.** A district lists its taxes. Each is charged on the net price, plus the exact amounts of the taxes that it names in `on_top_of`, if the district has them.
- **Exemptions.** An exemption lifts one tax from one product, which is a kind of goods that the tables list.
- **Thresholds.** A tax with a threshold is only charged on an item whose net price is more than that, and then on the `whole_price` or just the `excess`. A product's own threshold comes before the tax's general one.
- **Prices that include tax.** Each line says whether its price is `net` or `gross`. For a gross price, the library solves exactly for the taxes inside it, and the net is what's left once they're rounded.
- **Rounding.** Nothing is rounded until an authority's taxes on a line have been added up. It then rounds each `line`, or the `invoice`'s total, `half_up`, `half_even`, `up` or `down`. A total is shared among the lines by largest remainder.
- **Negative quantities.** A negative line is a return that's rounded as a sale of its own would be, so it may not match what was paid. To reverse a sale that you've kept, use `salestax_credit_note` or `salestax_partial_credit_note`.
- **Discounts.** A line's discount is spread equally over its items. Taxes and thresholds use that lower price exactly, even if it has a fraction of a cent. Don't give one as a negative line of its own, which would be compared with thresholds as a separate item.

[NOTES.md](NOTES.md) has the finer points, and the choices that the specification left open.

## What's proved
These hold for any tables that `compile` accepts, and any invoice. [law.stet](law.stet) says what a right assessment is, in terms of the caller's own tables, and what a right return is. The claims are on the calls in [salestax.stet](salestax.stet) and [returns.stet](returns.stet), and those about a series of notes are in [harms.stet](harms.stet).

If the invoice is assessed:
- Net price and taxes add up exactly to the gross, on each line and in the total. Each total is the sum of its lines.
- A price that includes tax is the line's gross, and a net price is its net, times the quantity and less exactly that line's discount. No discount is negative or takes its line past zero.
- Each item is taxed at its unit price less an exactly equal share of its line's discount.
- It's charged each of the district's taxes once, and no others, by the rates, exemptions and thresholds that are in force on the sale date. The assessment lists each of those taxes' authorities once, and no others.
- Before rounding, each tax is exactly its rate of the net price, or of the excess over its threshold, plus the taxes that it's on top of. It's nothing on an exempt product, or on a net price that isn't over its threshold.
- For a price that includes tax, the same is true of an exact net that adds up with its taxes to that price. The one exception is a price inside the jump at a threshold. Its exact net is the threshold, and each tax that begins there is between nothing and its full amount.
- The net that's returned for a price that includes tax is what's left once the taxes are rounded. So it can be just under a threshold whose tax was charged, or negative on a tiny price.
- Each authority gets the sum of its exact taxes, rounded once and in its own way, on each line or on the invoice as it requires. On no line is that a cent or more from the exact amount.
- No tax has the opposite sign to its line's quantity, and no authority gets even a spare cent on a product that's exempt from all of its taxes.

If it's refused, the reason is true. The district or the product isn't in the tables, that tax of the district's has no rate on the sale date, or that line's discount is negative or more than its price. It's only refused as too large if its discounted prices and taxes come to more than 2^63 - 1 cents, with taxes rounded up on each line and negative lines counted as positive.

A full credit note reverses every amount that it's given exactly, for the same authorities. Whatever the record, the note adds up, on each line and in the total, and each total is the sum of its lines. A record is refused just if it has one of the two faults in that call's table of refusals, and the reason that it gives is true. So no sale, note or what still stands is refused as the library returned it.

For a partial credit note and for what still stands, with any invoice, assessment and returns:
- Each authority's refund on a line is k/n of what it was paid there, rounded as above, and the items count at their unit price less their share of the discount, rounded in the same way. Net and taxes add up to the gross, on each line and in the total, and each total is the sum of its lines.
- No note moves an authority's tax or a line's price the wrong way. Here and below, that price is the net or the gross, whichever the invoice gave. On a tiny price, the other one can go the wrong way.
- A call is refused just if it has one of the five faults in a return's table of refusals, and the reason that it gives is true. An assessment from `assess` is never refused as not its invoice's, but another sale's can pass too if its lines' prices match.

If each note is told truly of the returns before it:
- The notes never refund more than an authority was paid on a line, and each line of what stands is the sale's plus the notes'.
- They never refund more of a line's price than was paid after its discount, and are always within half a cent of the returned items' share of that.
- Once everything has come back, in any parts and order, the notes add up to exactly the full credit note, in every amount on every line and in the total.

No index, sum or conversion in this library's own code can fail, and no layer of tax loses a decimal place. `compile` can panic on purpose, if there are more than 2^30 taxes or `on_top_of` entries, or if Stet's graph library reports a cycle that isn't made of taxes.

The proofs stop at Stet's libraries, whose claims they take as given. Stet hasn't proved all of those either: a release counts 74 that it only assumes. The proofs don't show that a call ends, or has enough memory and stack.

## What's only tested
- Which lines get an invoice's spare cents, and the order of an assessment's authorities.
- How a price inside a jump is split, if several taxes begin at the same threshold.
- Which tables are refused and why, and that the rest aren't.
- That an invoice near the 64-bit limit is refused only if an amount on it really doesn't fit.
- That an invoice with every quantity negated, in the same order, gives the same amounts as the credit note.
- The English messages for refusals.
- The C interface, threads that share a rulebook, and the batch job, in test/hosts.sh. That includes what a stopped call loses, with a heap and without, and a batch that's cut at any byte.
- That an invoice whose 50,000 products each have a threshold, with or without a discount, doesn't take quadratic time, and nor does a district with 32,768 taxes, thresholds and authorities, in test/growth.sh.
- That the time to compile grows in step with the districts, whichever of their local, regional and national taxes are on top, in that script too.
- That a return's time grows in step with the lines and entries, in test/hosts.sh.

The first four are compared with a plain version, model.tests, on generated tables and invoices, as are all of the amounts. Those include tables with mistakes, days with no rate, and prices on both sides of the last cent that fits. So are returns, including faulty and huge ones, and the refusals of damaged records.

The numbers, dates, names and choices that C passes in are checked on every call. Its pointers, sizes, capacities, `is_some` flags and rulebook are trusted.

## Speed
The arithmetic is exact, with no limit on lines or layers. With the sample's four taxes, a line takes about 10 microseconds, and one invoice of a million lines takes about 680 MB. Time grows about in step with the lines, and with the district's taxes. A chain of taxes on taxes takes longer, since each link adds six digits to every amount, so a line under a chain of 1,000 takes 5 to 10 ms. A note, or what still stands, takes about 0.6 microseconds for each of the sale's lines, whatever the counts, and its time grows in step with the lines and the entries. Call the library from a thread that has more than 1 MB of stack left.

While each district has only a few taxes, the time to compile grows about in step with the tables' size, whichever taxes are on top. 40,000 districts with five taxes each take about 0.4 s. Each district keeps a copy of its authorities' names, so a name that's many kilobytes long counts once for each.
