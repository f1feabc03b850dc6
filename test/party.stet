// Runs the built program on a dozen party orders of 25 or 50 savories each.
import ./mornings
import ./program { Options, expect_report }
import ./reference { Bakery }

const party_file: [u8] = embed "mornings/party.json"

fn main() {
  whole_boxes()
  one_odd_order()
  six_customers()
  smaller_trays()
}

// The smaller order of coxinhas is no longer a whole box.
fn with_an_order_of_24() -> Bakery {
  var bakery = mornings.parse(party_file)
  for edit each in bakery.preferences {
    if each.favorite == "coxinha" and each.quantity == 25 { each.quantity = 24 }
  }

  bakery
}

fn whole_boxes() {
  report = """
    Bake 21 trays, using 21 of 40 oven spaces.

    Product  Trays  Baked  Ordered    Sold  Left over    Sells out
    coxinha      4    100        0   86.97      13.03        70.6%
    kibe         7    175        0  130.49      44.51        36.4%
    esfiha       0      0        0    0.00       0.00  not on sale
    empada      10    250        0  207.04      42.96        42.3%

    Expected profit: 409.86
    Sold and left over are averages, and sold includes the standing orders.

    """
  expect_report("whole boxes", mornings.parse(party_file), report, Options { time_limit: 10s })
}

fn one_odd_order() {
  report = """
    Bake 21 trays, using 21 of 40 oven spaces.

    Product  Trays  Baked  Ordered    Sold  Left over    Sells out
    coxinha      4    100        0   86.40      13.60        58.8%
    kibe         7    175        0  129.88      45.12        30.1%
    esfiha       0      0        0    0.00       0.00  not on sale
    empada      10    250        0  207.04      42.96        42.3%

    Expected profit: 408.09
    Sold and left over are averages, and sold includes the standing orders.

    """
  expect_report("an order of 24", with_an_order_of_24(), report)
}

fn six_customers() {
  bakery = mornings.with_crowd(with_an_order_of_24(), 6)
  report = """
    Bake 11 trays, using 11 of 40 oven spaces.

    Product  Trays  Baked  Ordered   Sold  Left over    Sells out
    coxinha      2     50        0  40.03       9.97        63.1%
    kibe         4    100        0  67.29      32.71        32.4%
    esfiha       0      0        0   0.00       0.00  not on sale
    empada       5    125        0  97.88      27.12        48.5%

    Expected profit: 186.16
    Sold and left over are averages, and sold includes the standing orders.

    Favorite  Came  Served  Switched  Short  Nothing
    coxinha   1.50    0.92      0.53   0.01     0.04
    kibe      1.50    1.33      0.00   0.07     0.10
    esfiha    1.50    0.00      1.35   0.00     0.15
    empada    1.50    1.28      0.15   0.02     0.04
    Everyone  6.00    3.53      2.04   0.10     0.33

    """
  expect_report("six customers", bakery, report, Options { with_customers: true, time_limit: 10s })
}

// The mixes reach 20 million shelves between them, so they're taken in batches.
fn smaller_trays() {
  var bakery = mornings.parse(party_file)
  for edit product in bakery.products { product.tray_size = 24 }
  report = """
    Bake 21 trays, using 21 of 40 oven spaces.

    Product  Trays  Baked  Ordered    Sold  Left over    Sells out
    coxinha      4     96        0   84.87      11.13        70.6%
    kibe         7    168        0  129.74      38.26        36.4%
    esfiha       0      0        0    0.00       0.00  not on sale
    empada      10    240        0  202.81      37.19        42.3%

    Expected profit: 397.99
    Sold and left over are averages, and sold includes the standing orders.

    """
  expect_report("trays of 24", bakery, report)
}
