# Notes

## Open questions
SPEC.md is silent on these. Each says what the library does today.

1. **Is a tax on a tax charged on the exact amount, or on the rounded one?** On the exact amount. An authority that rounds by invoice has no rounded amount on a line to build on.
2. **What if a price that includes tax matches no net price?** If 4% is due on the whole of anything over 110.00, no net price comes to 112.00. The net is then held at the threshold, and the other 2.00 goes to the taxes that begin there. So the sale is never refused, and the seller keeps nothing that was collected as tax.
3. **What if rounding makes the taxes more than a price that includes them?** Two authorities that round up are each owed a cent of a one-cent sale. They get it and the price stands, so the net is minus one cent. That can also happen where another line had room, since an authority that rounds by invoice doesn't move its spare cent for a later one. Moving it would avoid some negative nets, and only refusing the sale or underpaying an authority would avoid them all.
4. **Does a tax with no rate on the sale date charge nothing?** No, the invoice is refused, so that a hole in a table can't pass for a tax holiday. A tax that hasn't begun, or was repealed, needs a rate of 0 for those days.
5. **Should a discount on a line of its own lower the price that's compared with a threshold?** It doesn't, since a negative line is the return of a separate item. If 4% is due on anything over 110.00, a coat at 120.00 and a line of minus 20.00 are charged 4.80, and a coat at 100.00 nothing. So the caller has to take a discount off the unit price. The alternative is a discount field on each line.
6. **May the order of an invoice's lines change what the customer pays?** It can, if net and gross prices are mixed. A spare cent goes to the earlier of two lines that tie, and the customer pays it on a net price, but the seller on a gross one. So a sale of 24.25 that's returned in another order can refund 24.24. The authorities' totals stay the same, and `credit_note` is always exact. The alternative is to break ties by what the lines hold.

## Rules that must always hold
1. Net price and taxes add up exactly to the gross, in cents, on each line and in the totals.
2. A price that includes tax never changes, and nor does a net price.
3. The rates, exemptions and thresholds used are those in force on the sale date.
4. A full credit note reverses every amount exactly.
5. Each authority is owed its exact tax, rounded once, by line or by invoice as it requires.
6. No line is charged a cent or more away from its exact tax, so an exempt line is charged nothing.

## Other rules that a user would notice
- When an invoice's total is shared out, each line gets its whole cents, and the cents that are left go to the lines that lost the most, or to the earlier of two that lost the same. A line whose price includes tax, and is already all tax, comes last.
- An assessment lists authorities in the order that the district's taxes first name them, even those that are owed nothing. They share out their totals in that order too.
- If a price that includes tax is inside the jump at a threshold, each tax that begins there gets the same fraction of its full amount.
- A tax that's on top of another and is charged on the excess over a threshold is charged on all of the other tax. At or under the threshold it's charged on nothing.
- A product that's exempt from a tax is still refused if that tax has no rate on the sale date. An invoice with no lines needs no rates.
- Quantities are whole numbers, prices are whole cents and never negative, and rates are whole millionths.
- Tables or an invoice with several faults are refused for just one of them.
- An invoice is refused if an amount on it would be more than 2^63 - 1 cents either way.
