// The standing orders are baked in full, or there's no mix at all.
import server/scenarios { CommandResult, run_command }
import ../main { with_tool }
import ../sample_files { corner }

test "standing orders that overfill the oven exit with 1" with scenarios {
  fields = each(`"standing_order": 7`, `"standing_order": 7, "max_trays": 1`)
  with_tool(() => {
    expect run_command("", input: corner.replace(`"standing_order": 1`, fields)) == CommandResult {
      exit_code: 1,
      stderr: "trays: the standing orders need an oven_space of 4, but it's 3\n",
    }
  })
}

test "a standing order that needs more than its max_trays exits with 1" with scenarios {
  (fields, needed, limit) = each(
    (`"standing_order": 1, "max_trays": 0`, "1 tray", 0),
    (`"standing_order": 3, "max_trays": 1`, "2 trays", 1),
  )
  reason = "the standing order for \"roll\" needs {needed}, but products[1].max_trays is {limit}"
  with_tool(() => {
    expect run_command("", input: corner.replace(`"standing_order": 1`, fields))
      == CommandResult { exit_code: 1, stderr: "trays: {reason}\n" }
  })
}

test "a standing order is baked even at a loss" with scenarios {
  file = """
    \{
      "oven_space": 4,
      "products": [
        \{"name": "roll", "tray_size": 4, "tray_cost": 9, "price": 1, "standing_order": 3},
        \{"name": "broa", "tray_size": 2, "tray_cost": 7, "price": 3},
        \{"name": "sonho", "tray_size": 2, "tray_cost": 9, "price": 4}
      ],
      "crowds": [\{"customers": 1, "odds": 1}, \{"customers": 2, "odds": 1}],
      "preferences": [
        \{"favorite": "roll", "odds": 1},
        \{"favorite": "broa", "second_choice": "sonho", "odds": 1}
      ]
    }
    """
  expected = """
    Bake 1 tray, using 1 of 4 oven spaces.

    Product  Trays  Baked  Ordered  Sold  Left over    Sells out
    roll         1      4        3  3.62       0.38        62.5%
    broa         0      0        0  0.00       0.00  not on sale
    sonho        0      0        0  0.00       0.00  not on sale

    Expected profit: -5.38
    Sold and left over are averages, and sold includes the standing orders.

    """
  with_tool(() => {
    expect run_command("-", input: file) == CommandResult { stdout: expected }
  })
}

test "the oven is named before any max_trays, and then the first product that's short"
    with scenarios {
  file = """
    \{
      "oven_space": 7,
      "products": [
        \{"name": "roll", "tray_size": 4, "tray_cost": 2, "price": 1},
        \{"name": "broa", "tray_size": 2, "tray_cost": 3, "price": 5, "standing_order": 5,
         "max_trays": 2, "tray_space": 2},
        \{"name": "sonho", "tray_size": 3, "tray_cost": 6, "price": 4, "standing_order": 4,
         "max_trays": 0}
      ],
      "crowds": [\{"customers": 3, "odds": 1}],
      "preferences": [\{"favorite": "roll", "odds": 1}]
    }
    """
  room_for_orders = file.replace(`"oven_space": 7`, `"oven_space": 8`)
  reason = `the standing order for "broa" needs 3 trays, but products[1].max_trays is 2`
  with_tool(() => {
    expect run_command("", input: file) == CommandResult {
      exit_code: 1,
      stderr: "trays: the standing orders need an oven_space of 8, but it's 7\n",
    }

    expect run_command("", input: room_for_orders)
      == CommandResult { exit_code: 1, stderr: "trays: {reason}\n" }
  })
}
