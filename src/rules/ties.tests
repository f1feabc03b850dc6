// Of mixes that earn the same, the one with less oven space wins, and then the one with fewer trays
// of the products listed first.
import server/scenarios { CommandResult, run_command }
import ../main { with_tool }

test "a tie goes to fewer trays of the earlier products, as far as max_trays allows"
    with scenarios {
  file = """
    \{
      "oven_space": 3,
      "products": [
        \{"name": "roll", "tray_size": 2, "tray_cost": 1, "price": 2},
        \{"name": "broa", "tray_size": 2, "tray_cost": 1, "price": 2},
        \{"name": "sonho", "tray_size": 2, "tray_cost": 1, "price": 2, "max_trays": 2}
      ],
      "crowds": [\{"customers": 6, "odds": 1}],
      "preferences": [\{"favorite": "sonho", "second_choice": "broa", "odds": 1}]
    }
    """
  expected = """
    Bake 3 trays, using 3 of 3 oven spaces.

    Product  Trays  Baked  Ordered  Sold  Left over    Sells out
    roll         0      0        0  0.00       0.00  not on sale
    broa         1      2        0  2.00       0.00         100%
    sonho        2      4        0  4.00       0.00         100%

    Expected profit: 9.00
    Sold and left over are averages, and sold includes the standing orders.

    """
  with_tool(() => {
    expect run_command("", input: file) == CommandResult { stdout: expected }
  })
}
