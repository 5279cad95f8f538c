# Notes

## Open questions
None.

## Rules that must always hold
1. Net price and taxes add up exactly to the gross, in cents, on each line and in the totals. That goes for a sale, every credit note and what still stands, whatever record the library was given.
2. A price that includes tax never changes, and nor does a net price, apart from its line's discount. On every credit note, and on what still stands, items count at exactly their unit price less their share of the discount.
3. The rates, exemptions and thresholds used are those in force on the sale date.
4. A full credit note reverses every amount exactly, and is never refused for anything that the library returned.
5. On a sale, each authority is owed its exact tax, rounded once, by line or by invoice as it requires.
6. No line of a sale is charged a cent or more away from its exact tax, so an exempt line is charged nothing.
7. Once k of a line's n items have come back, each authority has refunded k/n of what that line paid it, to the nearest cent, with a half going to the even cent. That's so however it rounds sales.
8. However a sale comes back, in any parts and order, its notes add up to exactly its full credit note, on every line and for every authority.
9. On no line does a note move an authority's tax the wrong way, or the notes together refund more than that authority was paid.
10. What still stands is the sale plus its notes so far.
11. A discounted line is taxed exactly as its items would be at the lower price, even if that has a fraction of a cent.
12. On a sale, exactly the discount comes off its line's price, toward zero and never past it, and no other line's price changes.
13. Once k of a line's n items have come back, their share of its discount is k/n of it, to the nearest cent, with a half going to the even cent.
14. The batch job prints nothing of a line that has no newline at its end.
15. While each district has only a few taxes, the time to compile grows about in step with the tables' size, whichever taxes are on top.

## Other rules that a user would notice
### Sales
- A tax on a tax is charged on the exact amount, and not the rounded one.
- If a price that includes tax matches no net price, the net is held at the threshold, and the rest goes to the taxes that begin there. Each gets the same fraction of its full amount. So if 4% is due on the whole of anything over 110.00, a price of 112.00 has a net of 110.00.
- If rounding makes the taxes more than a price that includes them, the authorities get them and the price stands, so the net is negative. That can happen even where another line had room, since an authority that rounds by invoice doesn't move its spare cent for a later one.
- An invoice is refused if one of its district's taxes has no rate on the sale date, even if the products are exempt from it. A tax that hasn't begun, or was repealed, needs a rate of 0 for those days. An invoice with no lines needs no rates.
- A negative line is a separate item, and doesn't lower another line's price when that's compared with a threshold.
- When an invoice's total is shared out, each line gets its whole cents, and the cents that are left go to the lines that lost the most, or to the earlier of two that lost the same. A line whose price includes tax, and is already all tax, comes last.
- So if net and gross prices are mixed, the order of the lines can change what the customer pays, though not the authorities' totals. The customer pays a spare cent on a net price, and the seller on a gross one.
- An assessment lists authorities in the order that the district's taxes first name them, even those that are owed nothing. They share out their totals in that order too.
- A tax that's on top of another and is charged on the excess over a threshold is charged on all of the other tax. At or under the threshold it's charged on nothing.
- Quantities are whole numbers, unit prices are whole cents and never negative, and rates are whole millionths.
- Tables or an invoice with several faults are refused for just one of them.
- An invoice is refused if an amount on it would be more than 2^63 - 1 cents either way.

### Returns
- On a note or on what still stands, the side that isn't the price is whatever makes the line add up, even if that gives a tiny price's net the other sign.
- A count of zero still has to name one of the sale's lines.
- On a line of no items, any count but zero is refused as more than the line holds, whatever its sign.
- A note, or what still stands, is refused as too large just if an amount on it would be more than 2^63 - 1 cents either way. It doesn't matter what the earlier returns come to.
- A kept amount of -2^63 is an impossible value, like a negative price or February 30, since it couldn't be reversed. It stops any call that's given it, before the call can refuse anything, and the `salestax_try_` form reports it.
- A return or a kept assessment with several faults is refused for just one of them.
