# Reviews

## 2027-01-06, at 7c98fcf
One bug, in the time to compile very large tables. No wrong amount, panic or leak was found.

### Bug: compiling takes quadratic time if a shared tax is on top of every district's own
**Input.** Each of n districts has three local taxes of its own, and the same two national ones. Both national taxes name all of the local taxes in `on_top_of`, as README.md allows ("if the district has them"). There's one product and one authority, and each tax has one rate of 1%.

**The right answer** is a rulebook in about a second. The tables grow in step with n, each district has five taxes, and no chain is longer than two. The last column is for tables of the same size, with each local tax on top of the national ones instead.

**What it did.** These are the CPU seconds of `salestax_compile`, in a release build.

| Districts | National on top | Local on top |
|-|-|-|
| 10,000 | 6.8 | 0.11 |
| 20,000 | 25 | 0.26 |
| 40,000 | 82 | 0.39 |

With one local tax each and one national, 10,000 districts take 0.4 s, 40,000 take 6.4 s and 160,000 take 101 s. The amounts are right, and assessing is quick. It takes tables on the scale of a large country's postal codes to hurt, but a batch job then pays it each time it starts.

### For the owner to decide
These follow README.md as it's written, but could hurt a user. Those that a ticket has already settled are left out.
1. **A price inside a jump often shows a net under the threshold, and still pays the tax.** `sale harbor 2027-01-06 coats 1 12581 gross` has a net of 109.99 and pays the shire 8.74, though coats are free of that tax up to 110.00. NOTES.md says that the net is held at the threshold, but that's so only before rounding. Of the 878 prices from 117.04 to 125.81, 402 show 109.99.
2. **Items can be refunded twice with no warning.** Asked twice for all three of a line's items, with no earlier returns, `salestax_partial_credit_note` gives the whole refund both times. Only the caller's records prevent it.
3. **Another sale's assessment is accepted if its lines' prices match.** The assessment of 3 items at 10.00 was accepted for an invoice of 1 item at 30.00, with another product, district and date, and all of its taxes were refunded.
4. **A full credit note doesn't check the kept assessment.** With its total gross changed from 36.00 to 999.99, `salestax_credit_note` refunds 999.99, on a note that doesn't add up. The partial note and what still stands refuse such an assessment.
5. **The batch job bills a last line that was cut short,** if it can still be read. Input that ends in `coats 3 12000 net less 30`, with no newline, is billed in harbor at 411.42 with status 0. The whole line, with `less 3000`, comes to 351.12.
6. **NOTES.md's open question.** Three tools at 10.00 with 1.00 off are refunded at 9.67, 9.66 and 9.67. They add up, and no harm was found in it.

That the order of mixed net and gross lines can change the bill is settled, but the example then was one cent, and it can be a cent for each pair of lines. With 10% rounded by invoice and 10% by line, both half up, 100 lines at 10.05 net and then 100 at 12.06 gross come to 2,413.00. The other way round it's 2,412.00.

### What was tried
All of it went through the C interface of a release build.
- A new model in exact fractions agreed on about 53,000 generated sales and 130,000 partial notes, with their full credit notes and what stands. They had shared thresholds, prices at the edges of jumps, ties, leap days, discounts, mixed signs, odd names and amounts at the 64-bit limit.
- Impossible dates, choices, prices and UTF-8, amounts of -2^63, damaged assessments, counts that would overflow, and faulty tables were each stopped or refused, apart from 4 above.
- The batch job ran 100,000 lines, most of them mutated, under the address and undefined-behavior sanitizers.
- A sale of a million discounted lines, with a return on each, took 16 s. Tables of 200,000 products, a chain of 200,000 taxes or 168,000 daily rates each compiled in under a second, and 200,000 tied lines were assessed as quickly. A cycle of 200,000 taxes was refused, and 200,000 lines in different jumps took 14 s.
