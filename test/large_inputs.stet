// Runs the built program on a busy morning, on the largest numbers that a file may hold, and on a
// very long file.
import ./mornings
import ./program { Options, expect_report }
import ./reference { Bakery, Preference }

const largest_numbers_file: [u8] = embed "mornings/largest_numbers.json"

fn main() {
  busy()
  largest_numbers()
  largest_quantities()
  receipts()
}

// slow/run.sh shows that this mix is the best.
fn busy() {
  report = """
    Bake 9 trays, using 9 of 40 oven spaces.

    Product  Trays  Baked  Ordered   Sold  Left over  Sells out
    cheese       3     48       10  45.95       2.05      62.8%
    roll         3     60       20  52.60       7.40      25.3%
    sonho        2     24        0  19.38       4.62      23.4%
    broa         1     10        0   8.73       1.27      55.4%

    Expected profit: 240.05
    Sold and left over are averages, and sold includes the standing orders.

    """
  expect_report("a busy morning", mornings.busy(), report)
}

// The standing orders pay 2 * 10^18 and cost 2 * 10^9. The 20 customers pay 2 * 10^10, and their
// two trays cost 2 * 10^9.
fn largest_numbers() {
  report = """
    Bake 4 trays, using 4 of 1000000000 oven spaces.

    Product  Trays       Baked     Ordered           Sold     Left over    Sells out
    a            2  2000000000  1000000000  1000000010.00  999999990.00           0%
    b            2  2000000000  1000000000  1000000010.00  999999990.00           0%
    c            0           0           0           0.00          0.00  not on sale

    Expected profit: 2000000016000000000.00
    Sold and left over are averages, and sold includes the standing orders.

    """
  expect_report("the largest numbers", mornings.parse(largest_numbers_file), report)
}

// If those customers take 50 each, they pay 10^12.
fn largest_quantities() {
  var bakery = mornings.parse(largest_numbers_file)
  for edit preference in bakery.preferences { preference.quantity = 50 }
  report = """
    Bake 4 trays, using 4 of 1000000000 oven spaces.

    Product  Trays       Baked     Ordered           Sold     Left over    Sells out
    a            2  2000000000  1000000000  1000000500.00  999999500.00           0%
    b            2  2000000000  1000000000  1000000500.00  999999500.00           0%
    c            0           0           0           0.00          0.00  not on sale

    Expected profit: 2000000996000000000.00
    Sold and left over are averages, and sold includes the standing orders.

    Favorite   Came  Served  Switched  Short  Nothing
    a         10.00   10.00      0.00   0.00     0.00
    b         10.00   10.00      0.00   0.00     0.00
    c          0.00    0.00      0.00   0.00     0.00
    Everyone  20.00   20.00      0.00   0.00     0.00

    """
  expect_report("the largest quantities", bakery, report, Options { with_customers: true })
}

// The long form takes about a second, as the short one does.
fn receipts() {
  short = mornings.busy_by_the_bag(oven_space: 30)
  var long = Bakery { ..short, preferences: [] }
  for kind in short.preferences {
    long.preferences.grow_by(200 * kind.odds, Preference { ..kind, odds: 1 })
  }

  report = """
    Bake 17 trays, using 17 of 30 oven spaces.

    Product       Trays  Baked  Ordered    Sold  Left over  Sells out
    cheese bread      6     72       10   65.23       6.77      48.8%
    roll              7    140       20  128.96      11.04      48.7%
    sonho             3     18        0   15.85       2.15      51.6%
    broa              1      4        0    3.82       0.18      88.0%

    Expected profit: 216.23
    Sold and left over are averages, and sold includes the standing orders.

    Favorite       Came  Served  Switched  Short  Nothing
    cheese bread  18.00   16.26      0.53   0.03     1.17
    roll          24.00   22.11      0.07   0.22     1.59
    sonho         12.00   10.51      0.48   0.16     0.85
    broa           6.00    3.74      1.88   0.00     0.37
    Everyone      60.00   52.63      2.96   0.42     3.98

    """
  options = Options { with_customers: true, time_limit: 30s }
  expect_report("8 preferences", short, report, options)
  expect_report("{long.preferences.size} till receipts", long, report, options)
}
