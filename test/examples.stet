// Runs the built program on the example bakeries, as they are and with small changes.
import json
import ./mornings { by_the_bag_file, padaria_file, product }
import ./program { Options, Outcome, expect_outcome, expect_report }
import ./reference { Bakery }

fn main() {
  padaria()
  by_the_bag()
  short_of_cheese()
  no_filling()
  oven_too_small()
}

// README.md shows both of these.
fn padaria() {
  report = """
    Bake 8 trays, using 8 of 8 oven spaces.

    Product        Trays  Baked  Ordered   Sold  Left over    Sells out
    pão de queijo      3     36       10  32.38       3.62        44.6%
    pão francês        3     48       20  43.10       4.90        34.1%
    sonho              2     12        0  10.32       1.68        52.2%
    broa               0      0        0   0.00       0.00  not on sale

    Expected profit: 150.47
    Sold and left over are averages, and sold includes the standing orders.

    """
  expect_outcome("padaria.json", padaria_file, Outcome { stdout: report })

  customers = """
    Favorite        Came  Served  Switched  Short  Nothing
    pão de queijo  24.00   21.87      0.67   0.00     1.46
    pão francês    18.00   16.82      0.00   0.00     1.18
    sonho          12.00   10.32      0.51   0.00     1.17
    broa            6.00    0.00      5.61   0.00     0.39
    Everyone       60.00   49.00      6.79   0.00     4.20

    """
  expected = Outcome { stdout: "{report}\n{customers}" }
  expect_outcome("its customers", padaria_file, expected, Options { with_customers: true })
}

fn by_the_bag() {
  report = """
    Bake 8 trays, using 8 of 9 oven spaces.

    Product       Trays  Baked  Ordered   Sold  Left over    Sells out
    cheese bread      3     36       10  32.21       3.79        52.4%
    roll              4     80       20  71.71       8.29        41.8%
    sonho             1      6        0   5.32       0.68        70.4%
    broa              0      0        0   0.00       0.00  not on sale

    Expected profit: 97.20
    Sold and left over are averages, and sold includes the standing orders.

    Favorite       Came  Served  Switched  Short  Nothing
    cheese bread   7.50    6.35      0.43   0.02     0.70
    roll          10.00    9.10      0.00   0.19     0.70
    sonho          5.00    3.48      0.49   0.22     0.82
    broa           2.50    0.00      2.32   0.00     0.18
    Everyone      25.00   18.93      3.24   0.44     2.39

    """
  options = Options { with_customers: true }
  expect_outcome("by_the_bag.json", by_the_bag_file, Outcome { stdout: report }, options)
}

// The space that cheese bread can't use goes to broa.
fn short_of_cheese() {
  var bakery = mornings.parse(padaria_file)
  product(edit bakery, "pão de queijo").max_trays = 1
  report = """
    Bake 7 trays, using 8 of 8 oven spaces.

    Product        Trays  Baked  Ordered   Sold  Left over  Sells out
    pão de queijo      1     12       10  12.00       0.00     >99.9%
    pão francês        3     48       20  46.07       1.93      69.9%
    sonho              2     12        0  10.32       1.68      52.2%
    broa               1      8        0   6.09       1.91      40.5%

    Expected profit: 116.49
    Sold and left over are averages, and sold includes the standing orders.

    """
  expect_report("short of cheese", bakery, report, Options { is_piped: true })
}

// There's no filling for sonhos, and some of their customers take cheese bread.
fn no_filling() {
  var bakery = mornings.parse(by_the_bag_file)
  product(edit bakery, "roll").max_trays = 2
  product(edit bakery, "sonho").max_trays = 0
  report = """
    Bake 7 trays, using 7 of 9 oven spaces.

    Product       Trays  Baked  Ordered   Sold  Left over    Sells out
    cheese bread      4     48       10  38.63       9.37        23.5%
    roll              2     40       20  39.88       0.12        97.4%
    sonho             0      0        0   0.00       0.00  not on sale
    broa              1      4        0   3.44       0.56        67.3%

    Expected profit: 77.64
    Sold and left over are averages, and sold includes the standing orders.

    Favorite       Came  Served  Switched  Short  Nothing
    cheese bread   7.50    7.14      0.02   0.07     0.28
    roll          10.00    4.30      1.41   0.38     3.90
    sonho          5.00    0.00      2.40   0.00     2.60
    broa           2.50    2.03      0.02   0.00     0.45
    Everyone      25.00   13.46      3.86   0.45     7.23

    """
  expect_report("no filling", bakery, report, Options { with_customers: true, is_piped: true })
}

fn oven_too_small() {
  file = json.encode(Bakery { ..mornings.parse(padaria_file), oven_space: 2 })
  stderr = "trays: the standing orders need an oven_space of 3, but it's 2\n"
  expected = Outcome { exit_code: 1, stderr }
  expect_outcome("too small an oven", file, expected, Options { is_piped: true })
}
