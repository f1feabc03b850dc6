// Gives the built program a minute for each of the hardest mornings of about 60 people and 200
// items that we've tried. They need four idle cores and over 1.5 GB, so the gate skips them.
import ../test/mornings
import ../test/program { Options, expect_report }

const even_bags_file: [u8] = embed "../test/mornings/even_bags.json"
const four_flavors_file: [u8] = embed "../test/mornings/four_flavors.json"

fn main() {
  even_bags()
  four_flavors()
}

// All four products are as popular and as profitable, and the oven is roomy, so the customers can
// leave about eight million shelves.
fn even_bags() {
  report = """
    Bake 21 trays, using 21 of 60 oven spaces.

    Product  Trays  Baked  Ordered   Sold  Left over  Sells out
    cheese       5     50        0  41.85       8.15      43.9%
    roll         5     50        0  43.08       6.92      49.2%
    sonho        5     50        0  44.98       5.02      59.5%
    broa         6     60        0  52.74       7.26      50.9%

    Expected profit: 329.70
    Sold and left over are averages, and sold includes the standing orders.

    Favorite   Came  Served  Switched  Short  Nothing
    cheese    13.27   11.94      0.51   0.05     0.77
    roll      14.42   12.65      0.68   0.07     1.03
    sonho     15.58   13.13      1.01   0.05     1.39
    broa      16.73   14.86      0.76   0.04     1.07
    Everyone  60.00   52.58      2.96   0.21     4.25

    """
  options = Options { with_customers: true }
  expect_report("even bags", mornings.parse(even_bags_file), report, options)
}

// Four flavors all sell alike. The best mix has one tray more of any one of them, so four mixes
// tie, and each forecast has millions of shelves.
fn four_flavors() {
  report = """
    Bake 21 trays, using 21 of 60 oven spaces.

    Product    Trays  Baked  Ordered   Sold  Left over  Sells out
    cheese         5     50        0  44.46       5.54      56.1%
    guava          5     50        0  44.98       5.02      59.6%
    coconut        5     50        0  45.25       4.75      61.1%
    chocolate      6     60        0  50.35       9.65      41.0%

    Expected profit: 345.09
    Sold and left over are averages, and sold includes the standing orders.

    """
  expect_report("four flavors", mornings.parse(four_flavors_file), report)
}
