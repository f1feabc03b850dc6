# Notes

## Open questions about the spec
- **Does a customer buy more than one item?** The spec doesn't say. Here each buys one, so a baker who sells rolls by the bag should count in bags.
- **Do preferences change with the crowd?** Here they don't. Each customer's preference is drawn by the same odds, whatever the crowd and whoever came before.
- **Is a leftover worth anything?** Here it's worth nothing.
- **What does a standing order pay?** Here it pays the counter's price, and is always collected.
- **How large a crowd must it handle?** The spec gives no size. Here any is accepted, and the figures stay exact, so with four products 400 customers take minutes and gigabytes, with no warning. The alternatives are a limit on the crowd, or figures that aren't exact.
- **Is the tiniest gain worth another tray?** Here it is, by rule 4. So if trays cost 0 and the oven is roomy, it bakes trays that will almost never sell, and may take many minutes to choose them. The alternatives are to refuse a cost of 0, or to count profits within a cent as a tie.

## Rules that must always hold
1. My standing orders are always baked, and never sold to someone at the counter.
2. For every product, expected sales and leftovers add up exactly to what I baked.
3. The mix is whole trays, and fits my oven.
4. No other mix that fits would earn me more, on average.
5. The figures are exact: they count every sequence of customers, by its odds.
6. A customer takes their favorite if it's there, else their second choice if that's there, and else leaves.

## Other rules
- Product names match whatever their case, and whatever spaces are around them.
- A crowd or a preference with odds of 0 is checked, and then ignored. One that's listed twice has both its odds.
- A second choice can't be the favorite itself.
- No number in the file may be above 1,000,000,000, which keeps the arithmetic in range.
- If mixes tie exactly, the one that takes less oven space wins, and then the one with fewer trays of the products listed first.
- Standing orders are baked even at a loss. The oven needn't be full, and may be empty.
- A product sells out if none is left at closing time, even if nobody was turned away. One with nothing for the counter shows "not on sale".
- Printed figures round halves to even, so printed sales and leftovers add up too. A chance prints as 0% or 100% only if it's exactly that.
