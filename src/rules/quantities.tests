// A customer takes all they can of their favorite, and turns to their second choice for the rest.
import server/scenarios { CommandResult, run_command }
import ../main { with_tool }

// Four customers each want 6 rolls, or else a broa.
const rolls_or_broa = """
  \{
    "oven_space": 5,
    "products": [
      \{"name": "roll", "tray_size": 9, "tray_cost": 4, "price": 1, "tray_space": 2},
      \{"name": "broa", "tray_size": 2, "tray_cost": 3, "price": 5, "tray_space": 3},
      \{"name": "sonho", "tray_size": 6, "tray_cost": 15, "price": 6}
    ],
    "crowds": [\{"customers": 4, "odds": 1}],
    "preferences": [
      \{"favorite": "roll", "second_choice": "broa", "quantity": 6, "second_quantity": 1, "odds": 1}
    ]
  }
  """

test "one or two customers may be worth many trays" with scenarios {
  file = """
    \{
      "oven_space": 30,
      "products": [
        \{"name": "roll", "tray_size": 10, "tray_cost": 4, "price": 1},
        \{"name": "broa", "tray_size": 4, "tray_cost": 10, "price": 5},
        \{"name": "sonho", "tray_size": 6, "tray_cost": 15, "price": 6}
      ],
      "crowds": [\{"customers": 1, "odds": 1}, \{"customers": 2, "odds": 1}],
      "preferences": [
        \{"favorite": "roll", "quantity": 50, "odds": 3},
        \{"favorite": "sonho", "quantity": 12, "odds": 2}
      ]
    }
    """
  expected = """
    Bake 7 trays, using 7 of 30 oven spaces.

    Product  Trays  Baked  Ordered   Sold  Left over    Sells out
    roll         5     50        0  36.00      14.00        72.0%
    broa         0      0        0   0.00       0.00  not on sale
    sonho        2     12        0   6.24       5.76        52.0%

    Expected profit: 23.44
    Sold and left over are averages, and sold includes the standing orders.

    """
  with_tool(() => {
    expect run_command("", input: file) == CommandResult { stdout: expected }
  })
}

test "the second of four customers takes the last 3 rolls and a broa" with scenarios {
  expected = """
    Bake 2 trays, using 5 of 5 oven spaces.

    Product  Trays  Baked  Ordered  Sold  Left over    Sells out
    roll         1      9        0  9.00       0.00         100%
    broa         1      2        0  2.00       0.00         100%
    sonho        0      0        0  0.00       0.00  not on sale

    Expected profit: 12.00
    Sold and left over are averages, and sold includes the standing orders.

    Favorite  Came  Served  Switched  Short  Nothing
    roll      4.00    1.00      2.00   0.00     1.00
    broa      0.00    0.00      0.00   0.00     0.00
    sonho     0.00    0.00      0.00   0.00     0.00
    Everyone  4.00    1.00      2.00   0.00     1.00

    """
  with_tool(() => {
    expect run_command("--customers", input: rolls_or_broa) == CommandResult { stdout: expected }
  })
}

test "someone who only misses 2 of 6 rolls goes short, and leaves the standing order"
    with scenarios {
  file = """
    \{
      "oven_space": 3,
      "products": [
        \{"name": "roll", "tray_size": 15, "tray_cost": 4, "price": 1, "tray_space": 2,
         "standing_order": 5},
        \{"name": "broa", "tray_size": 2, "tray_cost": 3, "price": 5},
        \{"name": "sonho", "tray_size": 6, "tray_cost": 15, "price": 6}
      ],
      "crowds": [\{"customers": 2, "odds": 1}, \{"customers": 3, "odds": 3}],
      "preferences": [
        \{"favorite": "roll", "second_choice": "broa", "quantity": 6, "second_quantity": 1,
         "odds": 1}
      ]
    }
    """
  expected = """
    Bake 2 trays, using 3 of 3 oven spaces.

    Product  Trays  Baked  Ordered  Sold  Left over    Sells out
    roll         1     15        5    15          0            1
    broa         1      2        0   3/4        5/4            0
    sonho        0      0        0     0          0  not on sale

    Expected profit: 47/4
    Sold and left over are averages, and sold includes the standing orders.

    Favorite  Came  Served  Switched  Short  Nothing
    roll      11/4       1       3/4      1        0
    broa         0       0         0      0        0
    sonho        0       0         0      0        0
    Everyone  11/4       1       3/4      1        0

    """
  with_tool(() => {
    expect run_command("--customers --exact", input: file) == CommandResult { stdout: expected }
  })
}

test "customers who switch to more, as many or fewer are all counted" with scenarios {
  file = """
    \{
      "oven_space": 4,
      "products": [
        \{"name": "roll", "tray_size": 5, "tray_cost": 2, "price": 1, "standing_order": 3},
        \{"name": "broa", "tray_size": 1, "tray_cost": 2.5, "price": 5},
        \{"name": "sonho", "tray_size": 4, "tray_cost": 7, "price": 3}
      ],
      "crowds": [\{"customers": 2, "odds": 1}, \{"customers": 3, "odds": 2}],
      "preferences": [
        \{"favorite": "broa", "second_choice": "roll", "second_quantity": 4, "odds": 1},
        \{"favorite": "sonho", "second_choice": "roll", "quantity": 3, "odds": 2},
        \{"favorite": "roll", "second_choice": "broa", "quantity": 4, "second_quantity": 1,
         "odds": 1}
      ]
    }
    """
  expected = """
    Bake 3 trays, using 3 of 4 oven spaces.

    Product  Trays  Baked  Ordered   Sold  Left over    Sells out
    roll         2     10        3   26/3        4/3         5/12
    broa         0      0        0      0          0  not on sale
    sonho        1      4        0  35/12      13/12         5/12

    Expected profit: 77/12
    Sold and left over are averages, and sold includes the standing orders.

    Favorite  Came  Served  Switched  Short  Nothing
    roll       2/3    5/12         0   5/24     1/24
    broa       2/3       0       5/8      0     1/24
    sonho      4/3     5/6       1/2      0        0
    Everyone   8/3     5/4       9/8   5/24     1/12

    """
  with_tool(() => {
    expect run_command("--exact --customers", input: file) == CommandResult { stdout: expected }
  })
}

test "a mistaken quantity exits with 2, and names the preference and the field" with scenarios {
  too_many = rolls_or_broa.replace(`"quantity": 6`, `"quantity": 51`)
  no_second_choice = rolls_or_broa.replace(
    `"second_quantity": 1, "odds": 1}`,
    `"second_quantity": 1, "odds": 1}, {"favorite": "sonho", "second_quantity": 2, "odds": 0}`,
  )
  with_tool(() => {
    expect run_command("", input: too_many)
      == CommandResult { exit_code: 2, stderr: "trays: preferences[0].quantity: must be 1 to 50\n" }
    expect run_command("", input: no_second_choice) == CommandResult {
      exit_code: 2,
      stderr: "trays: preferences[1].second_quantity: needs a second_choice\n",
    }
  })
}
