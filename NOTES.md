# Notes

## Rules that must always hold
1. My standing orders are always baked in full, even at a loss, and never sold to someone at the counter. If one can't be, there's no mix at all.
2. For every product, expected sales and leftovers add up exactly to what I baked.
3. The mix is whole trays, fits my oven, and has no more trays of a product than its `max_trays`.
4. No other such mix would earn me more on average, however tiny the gain, or would win the tie. A tie goes to less oven space, and then to fewer trays of the products listed first, even if that drops a flavor.
5. The figures are exact: they count every sequence of customers, by its odds, however the answer is sped up.
6. A customer takes all they can of their favorite, up to their quantity, and turns to their second choice only for what's missing. They want missing × `second_quantity` ÷ `quantity` of it, to the nearest item, with a half going up, and take that many or all that's left. There's no third choice.
7. Everyone is counted once: before rounding, Served, Switched, Short and Nothing add up exactly to Came, and Everyone's Came is the average crowd.
8. A crowd or a preference that's listed twice has both its odds, so splitting odds over several entries never changes the report.

## Other rules
### The morning
- Preferences don't change with the crowd, or with who came before.
- Standing orders pay the counter's price, and are always collected.
- The oven needn't be full, and may be empty.
- If the standing orders are too much for both the oven and a `max_trays`, the message is about the oven. Of several products that are short, it names the first.

### The file
- No number may be above 1,000,000,000, which keeps the arithmetic in range. Repeated odds may add up to more.
- A field that isn't known is a mistake. So is a `null` for any number, even one that could be left out.
- A second choice can't be the favorite itself, and a `second_quantity` needs a second choice.
- A crowd or a preference with odds of 0 is checked, and then ignored.
- Product names match whatever their case, and whatever white space is around them. They're printed as typed, without that white space.

### The report
- A product sells out if none is left at closing time, even if nobody was turned away. One with nothing for the counter shows "not on sale".
- Printed figures round halves to even. A chance prints as 0% or 100% only if it's exactly that.
- Each figure of `--customers`, totals included, is rounded from its own exact value, so they needn't add up as printed.
- No number is printed with a thousands separator.
