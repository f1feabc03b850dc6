# Notes

## Open questions about the spec
None.

## Rules that must always hold
1. My standing orders are always baked, and never sold to someone at the counter.
2. For every product, expected sales and leftovers add up exactly to what I baked.
3. The mix is whole trays, and fits my oven.
4. No other mix that fits my oven and keeps within each `max_trays` would earn me more, on average, or would win the tie.
5. The figures are exact: they count every sequence of customers, by its odds, however the answer is sped up.
6. A customer takes all they can of their favorite, up to their quantity, and turns to their second choice only for what's missing.
7. Everyone is counted once: before rounding, Served, Switched, Short and Nothing add up exactly to Came, and Everyone's Came is the average crowd.
8. I'm never told to bake more trays of a product than its `max_trays`.
9. Splitting a preference's odds over several entries never changes the report.

## Other rules
- Preferences don't change with the crowd, or with who came before.
- Leftovers are worth nothing. Standing orders pay the counter's price, and are always collected.
- A crowd has no limit of its own, and the figures stay exact however long that takes. A long run prints no progress.
- A tray may cost 0, and the tiniest gain counts.
- `quantity` and `second_quantity` are whole numbers from 1 to 50. Any other value is a mistake in the file, and so is a `second_quantity` with no second choice.
- A customer who misses some of their favorite wants missing × `second_quantity` ÷ `quantity` of their second choice, to the nearest item, with a half going up. They take that many, or all that's left. There's no third choice.
- Any `max_trays` but a whole number from 0 to 1,000,000,000 is a mistake in the file, even `null`.
- A standing order is never partly filled. If it can't be baked in full, there's no mix at all.
- If the standing orders are too much for both the oven and a `max_trays`, the message is about the oven. Of several products that are short, it names the first.
- `--customers` never changes the mix. Each of its figures, totals included, is rounded from its own exact value, so they needn't add up as printed.
- Product names match whatever their case, and whatever white space is around them. They're printed as typed, without that white space.
- A crowd or a preference with odds of 0 is checked, and then ignored. One that's listed twice has both its odds.
- A second choice can't be the favorite itself.
- No number in the file may be above 1,000,000,000, which keeps the arithmetic in range. Repeated odds may add up to more.
- If mixes tie exactly, the one that takes less oven space wins, and then the one with fewer trays of the products listed first, even if that drops a flavor.
- Standing orders are baked even at a loss. The oven needn't be full, and may be empty.
- A product sells out if none is left at closing time, even if nobody was turned away. One with nothing for the counter shows "not on sale".
- No number is printed with a thousands separator.
- Printed figures round halves to even, so printed sales and leftovers add up too. A chance prints as 0% or 100% only if it's exactly that.
