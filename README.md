# Trays for Tomorrow Morning

This program tells a small bakery how many trays of each product to bake. You describe your products,
your oven, your standing orders and the customers who may come. It works through every way that the
morning could go, including people who take a second choice when their favorite has sold out. Then
it recommends the mix of trays that earns the most on average.

## Running it
Build the program once, and then give it a file that describes a bakery.

    stet build -o tmp/trays
    tmp/trays examples/padaria.json

The second command prints this plan. "Sells out" is the chance that none is left at closing time.

    Bake 8 trays, using 8 of 8 oven spaces.

    Product        Trays  Baked  Ordered   Sold  Left over    Sells out
    pão de queijo      3     36       10  32.38       3.62        44.6%
    pão francês        3     48       20  43.10       4.90        34.1%
    sonho              2     12        0  10.32       1.68        52.2%
    broa               0      0        0   0.00       0.00  not on sale

    Expected profit: 150.47
    Sold and left over are averages, and sold includes the standing orders.

Add `--customers` to see what becomes of the people at the counter, on average. The plan stays the
same, and this table follows it.

    Favorite        Came  Served  Switched  Short  Nothing
    pão de queijo  24.00   21.87      0.67   0.00     1.46
    pão francês    18.00   16.82      0.00   0.00     1.18
    sonho          12.00   10.32      0.51   0.00     1.17
    broa            6.00    0.00      5.61   0.00     0.39
    Everyone       60.00   49.00      6.79   0.00     4.20

Each row is about the people who came for one product. Those who were Served got all that they
wanted of it, and those who Switched bought some of their second choice. Those who went Short got
part of what they wanted and nothing else, and the rest bought Nothing.

Add `--exact` to see the figures as fractions, which can be very long. If you name no file, or `-`,
the program reads standard input.

If your standing orders don't fit the oven, or need more trays than you can make, it says so and
exits with 1. It exits with 2 for a mistake in the file or the command, and with 3 if its output was
lost.

## Describing your bakery
Copy [examples/padaria.json](examples/padaria.json), and change the numbers. If people buy several
items each, start from [examples/by_the_bag.json](examples/by_the_bag.json).

| Field | Meaning |
|-|-|
| `oven_space` | The room for all of the morning's trays, in any unit. |
| `products` | Your three or four products. |
| `crowds` | How many `customers` may come to the counter, with the `odds` of each crowd. |
| `preferences` | The kinds of customer, with the `odds` of each kind. |

| In a product | Meaning | If it's left out |
|-|-|-|
| `name` | What you call it. | It's needed. |
| `tray_size` | The items on one tray. | It's needed. |
| `tray_cost` | What one tray costs you. It may be 0. | It's needed. |
| `price` | What one item sells for. Leftovers are worth nothing. | It's needed. |
| `tray_space` | The oven space that one tray takes. | It's 1. |
| `standing_order` | The items that are already ordered. | It's 0. |
| `max_trays` | The most trays that you can make, from 0 to 1,000,000,000. | There's no limit. |

| In a preference | Meaning | If it's left out |
|-|-|-|
| `favorite` | The product that they come for. | It's needed. |
| `quantity` | How many of it they want, from 1 to 50. | It's 1. |
| `second_choice` | The product that they'd take if there's too little of the favorite. | They go without. |
| `second_quantity` | How many of that they'd take in place of their whole quantity, from 1 to 50. | It's the same as `quantity`. |

Money has up to two decimal places, and every other number is whole. Odds are relative to the others
in their list, so 1 and 3 mean the same as 25 and 75. You can list a preference many times, such as
once for each till receipt, and that takes about as long as listing it once.

A second choice only makes up for what's missing. Someone who wants 6 rolls or else 1 broa takes 3
rolls and a broa if 3 rolls are left, and just the rolls if 4 are left.

If you only have cheese for one tray, give the cheese bread `"max_trays": 1`. That includes the
trays for its standing order. You get the best mix within your limits, which may use the freed space
for something else, or bake fewer trays than you could. With a limit of 0, the product stays in the
report, and those who come for it find none.

[NOTES.md](NOTES.md) has the smaller rules, such as how ties are settled.

## How long it takes
Most mornings take a second or two, but the time grows steeply with the number of items that people
want. These times are for four products and a roomy oven, on a computer with four cores.

| Morning | Time | Memory |
|-|-|-|
| 120 customers take one item each. | 0.5 s | 25 MB |
| 200 customers do. | 7 s | 200 MB |
| 300 customers do. | 50 s | 1 GB |
| 60 customers buy about 200 items, by the bag. | 1 to 2 s | 70 MB |
| The same, spread evenly over products that second choices all link. | 30 to 45 s | 1.6 GB |
| 12 party orders are for one or two whole trays. | 0.1 s | 20 MB |
| 12 party orders don't match the trays, or come in eight unrelated sizes. | 3 to 40 s | up to 270 MB |

**Some mornings are too slow or too large.** A crowd has no limit of its own, so nothing refuses them,
and nothing is printed while you wait. If memory runs out, the program stops with exit code 102 and
no plan. Each of these can take minutes, or many gigabytes:
- 400 customers come, or people want well over 200 items spread evenly over the products.
- A dozen or more party orders come in many unrelated sizes. Rounding them to whole boxes makes such a morning quick.
- Many orders of 50 are mixed in with single items.
- The oven is roomy, and second quantities are large or each tray holds just one item.
- The oven is roomy, and trays are free. Give every tray its real cost, since even 0.01 helps a great deal.

## What's proved and what's tested
A proof covers every possible bakery, while a test only covers those that were tried. The proofs are
about the answer, if there is one. They don't say that a run finishes, how long it takes, or that it
fits in memory.

**This is proved of the plan,** once your file has been read:
- The mix is whole trays, fits the oven, covers the standing orders, and keeps within each `max_trays`. You're only refused a plan if no mix could do all that.
- No other such mix earns more on average, whatever shortcuts the search takes. Of those that earn the same, yours takes the least oven space, and then has the fewest trays of the products listed first.
- Standing orders are set aside before the counter opens.
- A customer takes all they can of their favorite, up to their quantity. If some is missing, they take the same share of their second quantity, to the nearest item with a half going up, or all that's left. They take nothing else.
- The expected sales, leftovers and profit, and each chance of selling out, are exactly what following every sequence of customers would give.
- For every product, expected sales and leftovers add up exactly to the amount baked.
- Served, Switched, Short and Nothing are exact in the same way, and add up to Came before rounding. The row for Everyone has their totals, and its Came is the average crowd. A product's Came is its share of that, by the odds.

**This is proved of reading the file and printing the plan:**
- When repeated preferences are added up, each kind of customer keeps exactly its share of the odds.
- A product's row has its own name, trays, items baked and standing order.
- Without `--exact`, Sold and Left over are the exact figures to the nearest hundredth, and as printed they add up to Baked.
- Without `--exact`, each row about customers has its five figures in the right order, each to the nearest hundredth, with halves going to the even side.

**This is checked on every run, and not proved.** The program checks that it finds each thing that it
looks up, that each number fits the room made for it, and that a customer has no more ways to shop
than its estimates allow for. If a check failed, it would stop with no plan.

**This is only tested:**
- Your file is read correctly, including each `max_trays`, the fields that you leave out, and the products' names.
- Splitting a preference's odds over several entries leaves the whole report the same.
- You're given the right reason and figures when the standing orders can't be baked.
- The rest of the report is printed correctly. That covers its layout, its first line, the profit line, the "Sells out" column, which row gets which customers, the lack of separators in numbers, and the fractions of `--exact`. For small bakeries, the whole report is compared with that of a slow, simple model.
- A run finishes in good time. Mornings of a real size have to finish within a minute, and many have their mix and profit checked by a separate calculation.

## For programmers
`recommend` in src/planner.stet has the main claims, and src/sequences.stet and src/ranking.stet
define what they mean by "every sequence" and "best". It works in four stages, whose modules are in
src/, with their lemmas in src/proofs/.

| Stage | Modules |
|-|-|
| It lists the allowed mixes, without trays that could never pay. | tray_caps, mixes |
| It estimates their profits in floats, and drops those that lose by more than rounding could explain. | shortlist, averages, layouts, tables, full_table, sparse_table, estimates, grains |
| It drops mixes that only tie by a swap of names, or couldn't win if each product had the counter to itself. | swaps, ceilings |
| It forecasts the rest exactly, merging equal shelves, and keeps the best. | forecast, stocktake, customers, totals, shelves, rows, scattered |

Estimates and forecasts take products separately if no second choice links them (src/aisles.stet).

`stet prove` checks the claims, and `stet test --scripts` runs the tests. A module's tests lie beside
it, and src/rules/ has those of the whole command, with a file for each rule. The scripts in test/
run the built program. Run slow/run.sh by hand for the hardest mornings, which the gate skips.
