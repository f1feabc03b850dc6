# Trays for Tomorrow Morning

Chooses a bakery's mix of trays by exact expected profit. It follows customers one by one as they
switch to second choices when favorites sell out.

    stet build -o tmp/trays
    tmp/trays examples/padaria.json

prints

    Bake 8 trays, using 8 of 8 oven spaces.

    Product        Trays  Baked  Ordered   Sold  Left over    Sells out
    pão de queijo      3     36       10  32.38       3.62        44.6%
    pão francês        3     48       20  43.10       4.90        34.1%
    sonho              2     12        0  10.32       1.68        52.2%
    broa               0      0        0   0.00       0.00  not on sale

    Expected profit: 150.47
    Sold and left over are averages, and sold includes the standing orders.

`--customers` adds a table of what becomes of the people at the counter, on average:

    Favorite        Came  Served  Switched  Short  Nothing
    pão de queijo  24.00   21.87      0.67   0.00     1.46
    pão francês    18.00   16.82      0.00   0.00     1.18
    sonho          12.00   10.32      0.51   0.00     1.17
    broa            6.00    0.00      5.61   0.00     0.39
    Everyone       60.00   49.00      6.79   0.00     4.20

Of those who came for a product, Served got their whole quantity of it, Switched bought some of
their second choice, Short got part of their quantity and nothing else, and Nothing bought nothing.

With `--exact`, the figures are fractions, which can be very long. With no file, or `-`, it reads
standard input. It exits with 1 if the standing orders don't fit the oven or need more than a
product's `max_trays`, with 2 for a mistake in the file or the command line, and with 3 if its
output was lost.

## Describing your bakery
Copy [examples/padaria.json](examples/padaria.json), and change the numbers. In
[examples/by_the_bag.json](examples/by_the_bag.json), people buy several items each.

| Field | Meaning |
|-|-|
| `oven_space` | The room for all of the morning's trays, in any unit. |
| `products` | Three or four. Each has a `name`, a `tray_size` in items, a `tray_cost`, and the `price` of one item. It may have a `tray_space` (1 if left out), a `standing_order` in items (0), and `max_trays`, the most trays of it that you can make, from 0 to 1,000,000,000 (no limit). |
| `crowds` | How many `customers` may come to the counter, with the `odds` of each crowd. |
| `preferences` | The kinds of customer. Each has a `favorite` and its `odds`, and a `second_choice` unless they'd rather leave. It may have a `quantity` of the favorite (1 if left out), and a `second_quantity` that they'd take in place of all of that (the same as `quantity`). Both are from 1 to 50. |

Money has up to two decimal places, and every other number is whole. Odds are relative to the others
in their list, so 1 and 3 mean the same as 25 and 75. Crowds count people. Someone who wants 6
rolls or else 1 broa takes 3 rolls and a broa if 3 rolls are left, and just the rolls if 4 are left.
Leftovers are worth nothing. [NOTES.md](NOTES.md) has the smaller rules.

You can list a preference many times, such as once for each till receipt. Its odds are added up as
the file is read, so that takes about the time and memory of listing it once.

If you only have cheese for one tray, give the cheese bread `"max_trays": 1`. You get the best mix
within your limits, which may use the freed space for something else, or bake fewer trays than you
could. The limit includes the trays for the standing order. With 0, the product keeps its rows, and
those who come for it find none, so some take their second choice.

## How it works
1. It lists the mixes that fit and keep within each `max_trays`, without trays that could never pay (src/tray_caps.stet, src/mixes.stet).
2. It estimates their profits in floats, and drops those that lose by more than rounding could explain (src/shortlist.stet, src/averages.stet). That takes a table of every shelf (src/full_table.stet), or of just those that bulk buyers could reach (src/sparse_table.stet), whichever looks better (src/layouts.stet).
3. Of mixes that tie because some products only differ in name, it keeps the one that wins the tie (src/swaps.stet). If more than four are left, it forecasts the four most promising, and drops those that couldn't match the best of these even if each product had the counter to itself (src/ceilings.stet, src/planner.stet).
4. For each that's left, it follows the shelf through every sequence of customers, merging equal shelves, in integers of any size (src/shelves.stet, src/forecast.stet, src/stocktake.stet). The same walk counts the customers (src/customers.stet). The best of these is printed.

Steps 2 and 4 take groups of products separately if no second choice links them, such as two rolls
and two sonhos (src/aisles.stet). That makes them far quicker.

## How long it takes
Time grows steeply with the number of items that are wanted. These mornings have four products and a
roomy oven, and ran on four cores.

| Morning | Time | Memory |
|-|-|-|
| Up to 120 customers who take one item each | 0.5 s | 25 MB |
| 200 of them | 7 s | 200 MB |
| 300 of them | 50 s | 1 GB |
| by_the_bag.json with 50 to 70 people, who want about 200 items, as 8 preferences or as 2,000 receipts | 1 to 2 s | 70 MB |
| 60 people and about 200 items, in two pairs of flavors at one price, or with just one such pair | under 1 s | 25 MB |
| 60 people and about 200 items, spread evenly over products that are all linked by second choices. These are the slowest of that size that we tried | 30 to 45 s | 1.6 GB |
| 12 party orders of 25 or 50, even if one kind is 24 | 0.1 s | 20 MB |
| 30 party orders of 25 or 50, who buy nearly all that 40 trays hold | 0.2 s | 30 MB |
| 12 party orders of 25 or 50, from trays of 24 | 3 s | 120 MB |
| The same, from trays of 12 | 30 s | 170 MB |
| 12 party orders in eight unrelated sizes from 19 to 49 | 40 s | 270 MB |

These are still too slow or too large. Nothing refuses them, and nothing is printed while you wait.
If memory runs out, the program stops with exit code 102 and no plan.
- **400 customers,** or well over 200 items spread evenly, take minutes and gigabytes.
- **More party orders in unrelated sizes.** With those eight sizes, 16 customers hadn't finished after two minutes. With 24 kinds of order from 20 to 50, 12 customers had taken 8 GB after a minute. Rounding the orders to whole boxes makes such a morning quick.
- **Many orders of 50 among single items.** One morning of 22 customers and about 500 items had taken 14 GB after 100 s.
- **Large second quantities in a roomy oven,** since more trays might then pay. With all of them at 50, the by-the-bag morning above had taken 4 GB after a minute.
- **Trays of one item in a roomy oven,** which make a hundred million mixes. The two pairs of flavors then took 35 s and 11 GB.
- **Free trays,** as follows. Each near tie that step 3 can't settle needs a forecast of its own.

Give every tray its real cost. If trays are free and the oven is roomy, a spare one changes the
profit by almost nothing, and very many mixes nearly tie. With all four costs at 0, the 120-customer
morning hadn't finished after a minute. With costs of 0.01, it took 3 s.

## What's proved and what's tested
The proofs are about the answer, if there is one. They don't say that a run finishes, how long it
takes, or that it fits in memory.

Proved of the recommendation, for any bakery once its file has been read:
- The mix is whole trays, fits the oven, covers the standing orders, and keeps within each `max_trays`. The bakery is refused only if no mix could do all that.
- No other such mix earns more on average. Of those that earn the same, it takes the least oven space, and then has the fewest trays of the products listed first. The shortcuts in steps 1 to 3 never drop the best mix, however the floats round.
- Standing orders are set aside before the counter opens.
- A customer takes all they can of their favorite, up to their quantity. If some is missing, they want that same share of their `second_quantity`, to the nearest item with a half going up. They take that many of their second choice, or all that's left, and nothing else.
- Expected sales, leftovers and profit, and each chance of selling out, are exactly what following every sequence of customers would give.
- For every product, expected sales and leftovers add up exactly to the amount baked.
- With `--customers`, Served, Switched, Short and Nothing are exact in the same way, and add up to Came before rounding. Everyone has their totals. Everyone's Came is the average crowd, and a product's is its share of that by the odds.

Proved of reading the file:
- When repeated preferences are added up, each kind of customer keeps exactly its share of the odds.

Proved of the printed figures:
- A product's row has its own name, trays, items baked and standing order.
- Without `--exact`, Sold and Left over are the exact figures to the nearest hundredth, and as printed they add up to Baked.
- Without `--exact`, a row of `--customers` has its five figures in the right order, each to the nearest hundredth, with halves to even.

src/sequences.stet and src/ranking.stet define what these claims mean by "every sequence" and "best".

Checked on every run, and not proved: that each lookup finds what it's after, that each number fits
the room made for it, and that no customer has more outcomes than step 2's rounding allows for. If a
check failed, the program would stop with no report.

Only tested:
- Reading the file, including each `max_trays`, the values of fields that are left out, matching names to products, and dropping the white space around them.
- That splitting a preference's odds over several entries leaves the whole report the same.
- Which table step 2 chooses, and that the shortcuts save any time.
- Which reason is given when the standing orders can't be baked, and its figures.
- The rest of the report: its layout and headings, the first line, the profit line, the "Sells out" column, which row of `--customers` gets whose figures, that no number has a separator, and the fractions of `--exact`. On small generated bakeries, the whole report is compared with that of a model that plays every sequence for every mix.
- That a run finishes. test/best_mix.stet gives the built program a minute for each of 26 mornings with up to 120 customers, 8 where up to 320 customers buy all that a small oven bakes, 13 where up to 70 take several items each, 12 of those kinds with `max_trays`, 8 with flavors at one price and 12 of party orders. It checks the mix and its profit against a separate calculation, in floats, which for the flavors only bakes the one that wins the tie. Other scripts in test/ time a dozen party orders, two pairs of flavors and 20,000 receipts. slow/busy_is_best.sh, which the gate skips, does the same for a roomy oven. The gate also skips slow/even_bags.sh and slow/four_flavors.sh, which give a minute each to two of the evenly spread mornings.
