// No mix has more trays of a product than its `max_trays`. standing_orders.tests has the orders
// that need more.
import server/scenarios { CommandResult, run_command }
import ../main { printed_lines, with_tool }
import ../model_report
import ../sample_files { file_of, with_max_trays }
import ../samples { Sketch, SpareTrays }

// Most people come for broa, which takes two oven spaces a tray.
const mostly_broa = """
  \{
    "oven_space": 6,
    "products": [
      \{"name": "roll", "tray_size": 4, "tray_cost": 2, "price": 1},
      \{"name": "broa", "tray_size": 2, "tray_space": 2, "tray_cost": 3, "price": 5},
      \{"name": "sonho", "tray_size": 3, "tray_cost": 6, "price": 4}
    ],
    "crowds": [\{"customers": 4, "odds": 1}, \{"customers": 6, "odds": 1}],
    "preferences": [
      \{"favorite": "broa", "second_choice": "roll", "second_quantity": 2, "odds": 3},
      \{"favorite": "sonho", "odds": 1}
    ]
  }
  """

test "with max_trays, the printed report is the model's" (sketch: Sketch, spare_trays: SpareTrays)
    with scenarios {
  shop = sketch.build_with_max_trays(spare_trays)
  with_tool(() => {
    expect printed_lines("--customers --exact", file_of(shop))
      == model_report.lines(shop, is_exact: true)
        + model_report.customer_lines(shop, is_exact: true)
  })
}

test "max_trays counts trays, and not items or oven spaces" with scenarios {
  file = with_max_trays(mostly_broa, [("broa", "1")])
  expected = """
    Bake 2 trays, using 3 of 6 oven spaces.

    Product  Trays  Baked  Ordered       Sold  Left over    Sells out
    roll         1      4        0    729/256    295/256    2349/4096
    broa         1      2        0  4035/2048    61/2048    7965/8192
    sonho        0      0        0          0          0  not on sale

    Expected profit: 15767/2048
    Sold and left over are averages, and sold includes the standing orders.

    Favorite  Came     Served  Switched  Short    Nothing
    roll         0          0         0      0          0
    broa      15/4  4035/2048   729/512      0   729/2048
    sonho      5/4          0         0      0        5/4
    Everyone     5  4035/2048   729/512      0  3289/2048

    """
  with_tool(() => {
    expect run_command("--exact --customers", input: file) == CommandResult { stdout: expected }
  })
}

test "max_trays isn't a target" with scenarios {
  file = with_max_trays(mostly_broa, [("roll", "1000000000"), ("broa", "2"), ("sonho", "5")])
  expected = """
    Bake 2 trays, using 4 of 6 oven spaces.

    Product  Trays  Baked  Ordered  Sold  Left over    Sells out
    roll         0      0        0  0.00       0.00  not on sale
    broa         2      4        0  3.39       0.61        57.3%
    sonho        0      0        0  0.00       0.00  not on sale

    Expected profit: 10.97
    Sold and left over are averages, and sold includes the standing orders.

    """
  with_tool(() => {
    expect run_command("", input: file) == CommandResult { stdout: expected }
  })
}

test "with every max_trays at 0, the customers still come" with scenarios {
  file = with_max_trays(mostly_broa, [("roll", "0"), ("broa", "0"), ("sonho", "0")])
  expected = """
    Bake 0 trays, using 0 of 6 oven spaces.

    Product  Trays  Baked  Ordered  Sold  Left over    Sells out
    roll         0      0        0  0.00       0.00  not on sale
    broa         0      0        0  0.00       0.00  not on sale
    sonho        0      0        0  0.00       0.00  not on sale

    Expected profit: 0.00
    Sold and left over are averages, and sold includes the standing orders.

    Favorite  Came  Served  Switched  Short  Nothing
    roll      0.00    0.00      0.00   0.00     0.00
    broa      3.75    0.00      0.00   0.00     3.75
    sonho     1.25    0.00      0.00   0.00     1.25
    Everyone  5.00    0.00      0.00   0.00     5.00

    """
  with_tool(() => {
    expect run_command("--customers", input: file) == CommandResult { stdout: expected }
  })
}

test "a mistaken max_trays exits with 2, and names the product and the field" with scenarios {
  with_tool(() => {
    expect run_command("", input: with_max_trays(mostly_broa, [("broa", "-1")])) == CommandResult {
      exit_code: 2,
      stderr: "trays: products[1].max_trays: must be 0 to 1000000000\n",
    }

    expect run_command("", input: with_max_trays(mostly_broa, [("sonho", "null")]))
      == CommandResult { exit_code: 2, stderr: "trays: products[2].max_trays: is null\n" }
  })
}

test "a misspelled max_trays is a mistake, and isn't taken for no limit" with scenarios {
  file = """
    \{
      "oven_space": 3,
      "products": [
        \{"name": "roll", "tray_size": 4, "tray_cost": 2, "price": 1},
        \{"name": "broa", "tray_size": 2, "tray_cost": 3, "price": 5},
        \{"name": "sonho", "tray_size": 3, "tray_cost": 6, "price": 4, "max_tray": 1}
      ],
      "crowds": [\{"customers": 3, "odds": 1}],
      "preferences": [\{"favorite": "roll", "second_choice": "broa", "odds": 1}]
    }
    """
  reason = "products[2].max_tray: line 6: max_tray isn't allowed here. Did you mean max_trays?"
  with_tool(() => {
    expect run_command("", input: file)
      == CommandResult { exit_code: 2, stderr: "trays: {reason}\n" }
  })
}
