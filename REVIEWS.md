# Reviews

## 2027-01-09, at 87e158e
One bug, in time and memory. No wrong answer was found. Times are on four cores with 24 GB.

### Bug: a dozen customers who buy by the tray run it out of memory
    {"oven_space": 40,
     "products": [
      {"name": "coxinha", "tray_size": 25, "tray_cost": 12, "price": 1.5},
      {"name": "kibe", "tray_size": 25, "tray_cost": 13, "price": 1.5},
      {"name": "esfiha", "tray_size": 25, "tray_cost": 11, "price": 1.4},
      {"name": "empada", "tray_size": 25, "tray_cost": 15, "price": 1.8}],
     "crowds": [{"customers": 12, "odds": 1}],
     "preferences": [
      {"favorite": "coxinha", "quantity": 25, "second_choice": "kibe", "odds": 1},
      {"favorite": "coxinha", "quantity": 50, "second_choice": "kibe", "odds": 1},
      {"favorite": "kibe", "quantity": 25, "second_choice": "esfiha", "odds": 1},
      {"favorite": "kibe", "quantity": 50, "second_choice": "esfiha", "odds": 1},
      {"favorite": "esfiha", "quantity": 25, "second_choice": "empada", "odds": 1},
      {"favorite": "esfiha", "quantity": 50, "second_choice": "empada", "odds": 1},
      {"favorite": "empada", "quantity": 25, "second_choice": "coxinha", "odds": 1},
      {"favorite": "empada", "quantity": 50, "second_choice": "coxinha", "odds": 1}]}

**Right answer:** 4, 7, 0 and 10 trays, for an expected profit of 409.86, within seconds. The same
morning counted in boxes of 25 (`tray_size` 1, quantities 1 and 2, prices times 25) gets that answer
from this program in under 0.1 s. A separate exact model gives that mix the same profit on the file
above. The file is within every limit, and is an ordinary day of party orders. README.md warns that
many items are slow, but a baker would expect an answer for 12 people.

**What it did:** it ran for 78 s and took 10 GB, then printed `stopped: Memory` and a stack trace, and
exited with 102. There was no report.

Mornings like it:

| Change to the file above | What it did | Counted in boxes |
|-|-|-|
| 8 customers | The right answer (14 trays, 260.04), after 112 s and 11.7 GB | under 0.1 s |
| The first quantity is 24, so they aren't all whole boxes | Out of memory after 76 s | doesn't apply |
| No second choices, 16 customers, `oven_space` 24 | The right answer (24 trays, 452.96), after 69 s and 9.5 GB | under 0.1 s |
| 30 customers, quantities 10 and 20, `oven_space` 60, trays of 20 that cost 17.50, 7, 42 and 35, prices 2.50, 1, 6 and 5 | Out of memory after 33 s | 7, 0, 11 and 6 trays, 1258.17, in 0.1 s |

### For the owner to decide
README.md or NOTES.md names each of these, so they aren't counted as bugs.
- **A standing order that needs more than `max_trays` leaves you with no plan at all.** With `"max_trays": 0` on padaria.json's cheese bread, it exits with 1. On a night with no cheese, you have to take the order out of the file too. This is NOTES.md's open question.
- **Free trays fill the oven with bread that won't sell,** since the tiniest gain counts. With `oven_space` 30 and the rolls and broa at a cost of 0, padaria.json bakes 72 broas to sell 6. With all four free, `oven_space` 60 and crowds of 80, 100 and 120, it hadn't finished after 100 s.
- **Large mornings run for minutes, and print nothing meanwhile.** With `oven_space` 60, padaria.json with 400 customers hadn't finished after 120 s (3 GB). Nor had by_the_bag.json after 100 s (4 GB), with crowds of 50, 60 and 70 and every `second_quantity` at 50.

### What was tried
- About 33,000 small generated bakeries, against a separate exact model that tries every mix. They had `max_trays`, standing orders, quantities to 50, ties, and odds, prices and tray sizes up to 1,000,000,000. Every report matched, with `--customers`, both rounded and `--exact`.
- About 22,000 larger ones, with up to 40 customers, for panics alone. None panicked. Six, all with quantities over 40, were stopped at 15 s.
- About 50 timed mornings: crowds up to 3,000, long lists of crowds, large trays and orders, equal margins and bulk buyers.
- The edges of `max_trays` and of money, nulls, repeated and misspelled fields, and names in other cases and scripts or with control characters. Files that were empty, cut short, doubled, nested, in other encodings or behind a link. A full or closed output, and the report piped back in. Each was read rightly or refused with a message.

## 2027-01-09, second review, at aa1b952
Two more bugs, both in time and memory. No wrong answer was found. Times are on four cores with 24 GB.

Both break the owner's rule in the ticket for quantities (TICKET.md at 2702b12): "A morning where 60
people want about 200 items of four products should take under a minute." README.md gives 13 to 43 s
for the slowest such mornings that were tried.

### Bug: two flavors at one price make a 60-person morning take over seven minutes
The flavors cost the same to bake, and customers take either. The 60 people want 195 items on average.

    {"oven_space": 30,
     "products": [
      {"name": "white roll", "tray_size": 10, "tray_cost": 4, "price": 1},
      {"name": "brown roll", "tray_size": 10, "tray_cost": 4, "price": 1},
      {"name": "cream sonho", "tray_size": 10, "tray_cost": 15, "price": 4},
      {"name": "guava sonho", "tray_size": 10, "tray_cost": 15, "price": 4}],
     "crowds": [{"customers": 60, "odds": 1}],
     "preferences": [
      {"favorite": "white roll", "second_choice": "brown roll", "odds": 2},
      {"favorite": "white roll", "second_choice": "brown roll", "quantity": 2, "odds": 3},
      {"favorite": "white roll", "second_choice": "brown roll", "quantity": 6, "odds": 3},
      {"favorite": "brown roll", "second_choice": "white roll", "odds": 2},
      {"favorite": "brown roll", "second_choice": "white roll", "quantity": 2, "odds": 3},
      {"favorite": "brown roll", "second_choice": "white roll", "quantity": 6, "odds": 3},
      {"favorite": "cream sonho", "second_choice": "guava sonho", "odds": 2},
      {"favorite": "cream sonho", "second_choice": "guava sonho", "quantity": 2, "odds": 3},
      {"favorite": "cream sonho", "second_choice": "guava sonho", "quantity": 6, "odds": 3},
      {"favorite": "guava sonho", "second_choice": "cream sonho", "odds": 2},
      {"favorite": "guava sonho", "second_choice": "cream sonho", "quantity": 2, "odds": 3},
      {"favorite": "guava sonho", "second_choice": "cream sonho", "quantity": 6, "odds": 3}]}

**Right answer:** 0, 10, 0 and 10 trays, for 268.74, in under a minute. A separate exact calculation
gives 10 trays of rolls and 10 of sonhos for that profit, and the rule for ties picks the flavors.
README.md says that near ties are slow, but its only example is free trays. Here every tray has a real
cost, and no quantity is above 6.

**What it did:** it printed that answer after 440 s, and took 2.9 GB.

| Change to the file above | What it did |
|-|-|
| `"max_trays": 0` on white roll and cream sonho | The same report, in 0.4 s |
| Brown roll and guava sonho cost one cent more a tray | 10, 0, 10 and 0 trays, 268.74, in 17 s |
| Only the rolls are alike: guava sonho costs 16 and sells at 4.50, and sonho buyers have no second choice | 0, 10, 5 and 5 trays, 269.37, in 79 s and 2.9 GB |

### Bug: listing a preference many times multiplies the time and memory
Take the morning in slow/even_bags.sh. Write each preference out 10 × its `odds` times, with odds of 1.
That's 2,080 entries, as if from a month of till receipts.

**Right answer:** 5, 5, 5 and 6 trays, for 329.70, about as quickly as from the original file, which
took 42 s and 1.4 GB. NOTES.md says that a preference listed twice has both its odds, so it's the same
morning.

**What it did:** it printed that answer after 256 s, and took 15 GB. With 208 entries, it took 70 s and
2.9 GB. by_the_bag.json, with `oven_space` 30 and crowds of 50, 60 and 70, went from 0.9 s to 9 s when
written as 2,000 entries.

### For the owner to decide
The first review's three points are still open. NOTES.md's rule for ties gives one more.
- **A tie can drop a flavor that half of its buyers prefer.** In the first file above, five trays of each flavor earn exactly as much, but you're told to bake no white rolls and no cream sonhos. The report doesn't say that other mixes tie.

### What was tried
- 600 generated bakeries with crowds of 15 to 90 and odds up to 1,000,000,000, whose fractions ran to over 800 digits. For the recommended mix, Sold, Left over, Sells out, the profit and all of `--customers` matched a separate exact model, both rounded and `--exact`. That model didn't try other mixes.
- About 30 timed mornings: exact ties, three equal margins beside a dear product, rare orders of 50 among single items, repeated preferences, and a first or last product with `max_trays` 0. Apart from the bugs above, the slowest had 200 customers who each take one item of either flavor (59 s).
- The command line: repeated, shortened and unknown options, two files, a folder, odd file names, a named pipe, and standard input that's slow or closed. Numbers with exponents, long tails, commas or quotes, escaped field names, names with other spaces or accents, and nesting 200,000 deep. Each was read rightly or refused with a message.
