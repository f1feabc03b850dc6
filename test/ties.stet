// Runs the built program on mornings when very many mixes tie, or nearly do. Forecasting each of
// them would take minutes.
import ./mornings { product }
import ./program { Options, expect_report }

const equal_margins_file: [u8] = embed "mornings/equal_margins.json"

// Rolls and sonhos each come in two flavors at one price, and 35 people take either. Every way to
// split the trays between the flavors earns exactly the same.
const two_flavors_file: [u8] = embed "mornings/two_flavors.json"

fn main() {
  equal_margins()
  two_flavors()
  two_flavors_for_sixty()
  only_rolls_alike()
}

// Everything sells out and earns the same, so the profits of hundreds of mixes agree to more digits
// than a float has.
fn equal_margins() {
  report = """
    Bake 32 trays, using 32 of 32 oven spaces.

    Product  Trays  Baked  Ordered   Sold  Left over    Sells out
    cheese      11     33        0  33.00       0.00       >99.9%
    roll        21     63        0  63.00       0.00       >99.9%
    sonho        0      0        0   0.00       0.00  not on sale
    broa         0      0        0   0.00       0.00  not on sale

    Expected profit: 192.00
    Sold and left over are averages, and sold includes the standing orders.

    """
  expect_report("equal margins", mornings.parse(equal_margins_file), report)
}

fn two_flavors() {
  bakery = mornings.parse(two_flavors_file)
  report = """
    Bake 12 trays, using 12 of 30 oven spaces.

    Product      Trays  Baked  Ordered   Sold  Left over    Sells out
    white roll       0      0        0   0.00       0.00  not on sale
    brown roll       6     60        0  52.97       7.03        40.9%
    cream sonho      0      0        0   0.00       0.00  not on sale
    guava sonho      6     60        0  52.97       7.03        40.9%

    Expected profit: 150.87
    Sold and left over are averages, and sold includes the standing orders.

    Favorite      Came  Served  Switched  Short  Nothing
    white roll    8.75    0.00      8.26   0.00     0.49
    brown roll    8.75    8.12      0.00   0.14     0.49
    cream sonho   8.75    0.00      8.26   0.00     0.49
    guava sonho   8.75    8.12      0.00   0.14     0.49
    Everyone     35.00   16.24     16.52   0.28     1.96

    """
  expect_report("two flavors", bakery, report, Options { with_customers: true })
}

fn two_flavors_for_sixty() {
  bakery = mornings.with_crowd(mornings.parse(two_flavors_file), 60)
  report = """
    Bake 20 trays, using 20 of 30 oven spaces.

    Product      Trays  Baked  Ordered   Sold  Left over    Sells out
    white roll       0      0        0   0.00       0.00  not on sale
    brown roll      10    100        0  91.75       8.25        44.4%
    cream sonho      0      0        0   0.00       0.00  not on sale
    guava sonho     10    100        0  91.75       8.25        44.4%

    Expected profit: 268.74
    Sold and left over are averages, and sold includes the standing orders.

    """
  expect_report("two flavors for 60", bakery, report)
}

// Guava sonhos are dearer, and nobody takes one sonho for the other.
fn only_rolls_alike() {
  var bakery = mornings.with_crowd(mornings.parse(two_flavors_file), 60)
  edit guava = product(edit bakery, "guava sonho")
  (guava.tray_cost, guava.price) = (16, 4.5)
  for edit each in bakery.preferences {
    if each.favorite.ends_with("sonho") { each.second_choice = none }
  }

  report = """
    Bake 20 trays, using 20 of 30 oven spaces.

    Product      Trays  Baked  Ordered   Sold  Left over    Sells out
    white roll       0      0        0   0.00       0.00  not on sale
    brown roll      10    100        0  91.75       8.25        44.4%
    cream sonho      5     50        0  43.84       6.16        45.9%
    guava sonho      5     50        0  43.84       6.16        45.9%

    Expected profit: 269.37
    Sold and left over are averages, and sold includes the standing orders.

    """
  expect_report("only the rolls alike", bakery, report)
}
