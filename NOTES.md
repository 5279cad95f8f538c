# Notes

## Open questions
None.

## Rules that must always hold
1. Net price and taxes add up exactly to the gross, in cents, on each line and in the totals. That goes for a sale, every credit note and what still stands, whatever record the library was given.
2. A line's price never changes, whether it includes tax or not, except that exactly its own discount comes off it, toward zero and never past it. Once k of its n items have come back, they have refunded k times the unit price less k/n of the discount, and each authority has refunded k/n of what the line paid it. Each k/n is rounded to the nearest cent, with a half going to the even cent, however the authority rounds sales.
3. The rates, exemptions and thresholds used are those in force on the sale date.
4. On a sale, each authority is owed its exact tax, rounded once, by line or by invoice as it requires. No line is charged a cent or more away from its exact tax, so an exempt line is charged nothing.
5. A discounted line is taxed exactly as its items would be at the lower price, even if that has a fraction of a cent.
6. A full credit note reverses every amount exactly, and is never refused for anything that the library returned.
7. However a sale comes back, in any parts and order, its notes add up to exactly its full credit note, on every line and for every authority. Until then, what still stands is the sale plus its notes so far.
8. On no line does a note move an authority's tax the wrong way, or the notes together refund more than that authority was paid.
9. The batch job prints nothing of a line that has no newline at its end.
10. While each district has only a few taxes, the time to compile grows about in step with the tables' size, whichever taxes are on top.

## Other rules that a user would notice
### Thresholds
- If a price that includes tax matches no net price, its net before rounding is held at the threshold, and the rest goes to the taxes that begin there. Each gets the same fraction of its full amount. The net that's returned is what the rounded taxes leave, so in the sample's harbor a coat at 125.81 has a net of 109.99, and still pays the shire's tax that begins over 110.00.
- A tax that's on top of another and is charged on the excess over a threshold is charged on all of the other tax. At or under the threshold it's charged on nothing, so it jumps there.

### Spare cents
- When an invoice's total is shared out, each line gets its whole cents, and the cents that are left go to the lines that lost the most, or to the earlier of two that lost the same. A line whose price includes tax, and is already all tax, comes last.
- So if net and gross prices are mixed, the order of the lines can change what the customer pays, though not the authorities' totals. The customer pays a spare cent on a net price, and the seller on a gross one.
- An assessment lists authorities in the order that the district's taxes first name them, even those that are owed nothing. They share out their totals in that order too.
- An authority doesn't move its spare cent to make room for a later one's. So a tiny price's net can be negative even where another line had room.

### Refusals
- An invoice is refused if one of its district's taxes has no rate on the sale date, even if the products are exempt from it or the quantities are zero. A tax that hasn't begun, or was repealed, needs a rate of 0 for those days. An invoice with no lines needs no rates.
- An invoice, a note or what still stands is refused as too large just if an amount on it would be more than 2^63 - 1 cents either way. It doesn't matter what the earlier returns come to.
- A return's count of zero still has to name one of the sale's lines.
- On a line of no items, any count but zero is refused as more than the line holds, whatever its sign.
- Input with several faults is refused for just one of them, and an impossible value stops a call before it can refuse anything.
