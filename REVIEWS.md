# Reviews

## 2027-01-06, at 7c98fcf
One bug, in the time to compile very large tables. No wrong amount, panic or leak was found.

### Bug: compiling takes quadratic time if a shared tax is on top of every district's own
**Input.** Each of n districts has three local taxes of its own, and the same two national ones. Both national taxes name all of the local taxes in `on_top_of`, as README.md allows ("if the district has them"). There's one product and one authority, and each tax has one rate of 1%.

**The right answer** is a rulebook in about a second. The tables grow in step with n, each district has five taxes, and no chain is longer than two. The last column is for tables of the same size, with each local tax on top of the national ones instead.

**What it did.** These are the CPU seconds of `salestax_compile`, in a release build.

| Districts | National on top | Local on top |
|-|-|-|
| 10,000 | 6.8 | 0.11 |
| 20,000 | 25 | 0.26 |
| 40,000 | 82 | 0.39 |

With one local tax each and one national, 10,000 districts take 0.4 s, 40,000 take 6.4 s and 160,000 take 101 s. The amounts are right, and assessing is quick. It takes tables on the scale of a large country's postal codes to hurt, but a batch job then pays it each time it starts.

### For the owner to decide
These follow README.md as it's written, but could hurt a user. Those that a ticket has already settled are left out.
1. **A price inside a jump often shows a net under the threshold, and still pays the tax.** `sale harbor 2027-01-06 coats 1 12581 gross` has a net of 109.99 and pays the shire 8.74, though coats are free of that tax up to 110.00. NOTES.md says that the net is held at the threshold, but that's so only before rounding. Of the 878 prices from 117.04 to 125.81, 402 show 109.99.
2. **Items can be refunded twice with no warning.** Asked twice for all three of a line's items, with no earlier returns, `salestax_partial_credit_note` gives the whole refund both times. Only the caller's records prevent it.
3. **Another sale's assessment is accepted if its lines' prices match.** The assessment of 3 items at 10.00 was accepted for an invoice of 1 item at 30.00, with another product, district and date, and all of its taxes were refunded.
4. **A full credit note doesn't check the kept assessment.** With its total gross changed from 36.00 to 999.99, `salestax_credit_note` refunds 999.99, on a note that doesn't add up. The partial note and what still stands refuse such an assessment.
5. **The batch job bills a last line that was cut short,** if it can still be read. Input that ends in `coats 3 12000 net less 30`, with no newline, is billed in harbor at 411.42 with status 0. The whole line, with `less 3000`, comes to 351.12.
6. **NOTES.md's open question.** Three tools at 10.00 with 1.00 off are refunded at 9.67, 9.66 and 9.67. They add up, and no harm was found in it.

That the order of mixed net and gross lines can change the bill is settled, but the example then was one cent, and it can be a cent for each pair of lines. With 10% rounded by invoice and 10% by line, both half up, 100 lines at 10.05 net and then 100 at 12.06 gross come to 2,413.00. The other way round it's 2,412.00.

### What was tried
All of it went through the C interface of a release build.
- A new model in exact fractions agreed on about 53,000 generated sales and 130,000 partial notes, with their full credit notes and what stands. They had shared thresholds, prices at the edges of jumps, ties, leap days, discounts, mixed signs, odd names and amounts at the 64-bit limit.
- Impossible dates, choices, prices and UTF-8, amounts of -2^63, damaged assessments, counts that would overflow, and faulty tables were each stopped or refused, apart from 4 above.
- The batch job ran 100,000 lines, most of them mutated, under the address and undefined-behavior sanitizers.
- A sale of a million discounted lines, with a return on each, took 16 s. Tables of 200,000 products, a chain of 200,000 taxes or 168,000 daily rates each compiled in under a second, and 200,000 tied lines were assessed as quickly. A cycle of 200,000 taxes was refused, and 200,000 lines in different jumps took 14 s.

## 2027-01-06, at e19b4ae
A second review of the same code, which looked where the first didn't. No new bug was found. The bug above is still unfixed.

### For the owner to decide
These follow the documents as they're written, but could hurt a user.
1. **With a heap, one impossible value frees the rulebook and earlier results.** README.md recommends the `salestax_try_` calls for outside data, but doesn't explain their first argument. With one `salestax_Heap` passed to every call, an invoice dated February 30 made the next good one give `salestax_HEAP_LOST`, and an earlier sale's assessment became freed memory, whose contents had changed. salestax_rt.h warns of this, but README.md and salestax.h don't. NULL, which the examples pass, is safe.
2. **A tax on the excess jumps at its threshold if it's on top of another.** With a 6% tax, and on top of it 10% of the excess over 1,000.00, a net of 1,000.00 comes to 1,060.00, and 1,000.01 to 1,066.01. That's NOTES.md's rule, but one cent of excess pays 6.00.
3. **The batch job's `credit` and `returns` assess the sale again, by its current tables.** `uplands 2027-01-06 tools 1 50000 net` was sold for 530.00. With the rate in districts.h then corrected to 6.5%, it was credited 532.50, with no warning. README.md says to keep the assessment, but the sample that a caller might copy doesn't.
4. **A negative line refunds at the rate of its own invoice's date.** Tools at 500.00 in uplands pay 25.00 on 2026-12-31, and as a negative line on 2027-01-06 get 30.00 back. README.md warns only that the rounding may differ.
5. **What stands can be far from its own exact tax, if an authority rounds by invoice.** A ticket settled this for three lines, but it grows with the lines. In uplands, 1,000 lines of `tools 1 10 net` pay 6.00. Returning the first 600 refunds all of it, and 40.00 of goods stand with no tax, where 6% is 2.40.

### What was tried
All of it went through the C interface of a release build.
- **Ownership.** Inputs were made unreadable after each call. The rulebook, assessments, notes and refusals' messages were still whole.
- **Threads and limits.** Sixteen threads compiled, assessed, credited and were stopped at once, sharing a rulebook and a sale. Each kept its own reason for stopping. The five main calls were run out of memory at about 5,500 limits, with no crash or leak. Sales worked on a 64 KB stack, and on a coroutine's.
- **Refused tables.** An independent checker agreed on which of 40,000 generated tables are refused, and that each reason, name and date is true. So it did on all 65,536 ways to put four taxes on top of each other. An impossible value in each nested field of the tables stopped the call.
- **Dates.** Each day of 12 years from 0 to 9999 had its own rows, shuffled, and got its own rate, exemption and threshold, or was refused for having no rate.
- **Big numbers,** which the proofs take as given. 1,500 stacks of up to 400 taxes, with rates up to 2^63 - 1, agreed with exact fractions. A total built to end in exactly half a cent, from 10,001 lines in 5,001 jumps, was rounded rightly in all four ways.
- **Time.** Spare cents went to the right lines among 400,000, in five orders, in under a second each. The slowest invoices were 128,000 gross lines that each have different exemptions (14 s), and 16,000 lines in different jumps under a chain of 100 (16 s). In both, four times the lines took about five times as long.
- **The batch job** read CRLF and repeated input rightly. It reported a full disk, unreadable input, a byte order mark, two invoices on a line and prices such as `10.00` or `1,000`, and billed nothing from its own output.
