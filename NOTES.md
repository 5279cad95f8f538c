# Notes

## Open questions
SPEC.md is silent on these. Each says what the library does today.

1. **Is a tax on a tax charged on the exact amount, or on the rounded one?** On the exact amount. An authority that rounds by invoice has no rounded amount on a line to build on.
2. **What if a price that includes tax matches no net price?** If 4% is due on the whole of anything over 110.00, no net price comes to 112.00. The net is then held at the threshold, and the other 2.00 goes to the taxes that begin there. So the sale is never refused, and the seller keeps nothing that was collected as tax.
3. **What if rounding makes the taxes more than a price that includes them?** Two authorities that round up are each owed a cent of a one-cent sale. They get it and the price stands, so the net is minus one cent.
4. **Does a tax with no rate on the sale date charge nothing?** No, the invoice is refused, so that a hole in a table can't pass for a tax holiday. A tax that hasn't begun, or was repealed, needs a rate of 0 for those days.

## Rules that must always hold
1. Net price and taxes add up exactly to the gross, in cents, on each line and in the totals.
2. A price that includes tax never changes, and nor does a net price.
3. The rates, exemptions and thresholds used are those in force on the sale date.
4. A full credit note reverses every amount exactly.
5. Each authority is owed its exact tax, rounded once, by line or by invoice as it requires.
6. No line is charged a cent or more away from its exact tax, so an exempt line is charged nothing.
