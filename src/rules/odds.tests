// A crowd or a preference that's listed twice has both its odds. One with odds of 0 is checked, and
// then ignored.
import server/scenarios { CommandResult, run_command }
import ../main { printed_lines, with_tool }
import ../model_report
import ../sample_files { file_of }
import ../samples { OneToFour, Sketch }

test "splitting a preference's odds never changes the report" (
  sketch: Sketch,
  factor: OneToFour,
  cuts: List<(u8, u8)>,
) with scenarios {
  short = sketch.build()
  var long = samples.with_split_odds(short, factor, cuts)
  long.preferences.reverse()
  with_tool(() => {
    expect printed_lines("--customers --exact", file_of(long))
      == model_report.lines(short, is_exact: true)
        + model_report.customer_lines(short, is_exact: true)
  })
}

test "repeated odds may add up to more than a billion" with scenarios {
  file = """
    \{
      "oven_space": 4,
      "products": [
        \{"name": "roll", "tray_size": 4, "tray_cost": 1, "price": 1},
        \{"name": "broa", "tray_size": 2, "tray_cost": 2, "price": 3},
        \{"name": "sonho", "tray_size": 2, "tray_cost": 3, "price": 4}
      ],
      "crowds": [\{"customers": 3, "odds": 1}],
      "preferences": [
        \{"favorite": "roll", "quantity": 3, "second_choice": "broa", "odds": 1000000000},
        \{"favorite": "sonho", "odds": 1000000000},
        \{"favorite": "Roll", "quantity": 3, "second_choice": "broa", "second_quantity": 3,
         "odds": 1000000000},
        \{"favorite": "roll", "quantity": 3, "second_choice": "broa", "second_quantity": 1,
         "odds": 1000000000},
        \{"favorite": "sonho", "quantity": 1, "odds": 1000000000},
        \{"favorite": "roll", "quantity": 3, "odds": 1000000000}
      ]
    }
    """
  expected = """
    Bake 3 trays, using 3 of 4 oven spaces.

    Product  Trays  Baked  Ordered     Sold  Left over    Sells out
    roll         0      0        0        0          0  not on sale
    broa         2      4        0  301/108    131/108       49/108
    sonho        1      2        0    26/27      28/27         7/27

    Expected profit: 563/108
    Sold and left over are averages, and sold includes the standing orders.

    Favorite  Came  Served  Switched  Short  Nothing
    roll         2       0     25/18      0    11/18
    broa         0       0         0      0        0
    sonho        1   26/27         0      0     1/27
    Everyone     3   26/27     25/18      0    35/54

    """
  with_tool(() => {
    expect run_command("--exact --customers", input: file) == CommandResult { stdout: expected }
  })
}

// The rolls are free, so a second tray is baked for its tiny gain.
test "a repeated crowd has both its odds, and one with odds of 0 costs no time" with scenarios {
  file = """
    \{
      "oven_space": 9,
      "products": [
        \{"name": "roll", "tray_size": 2, "tray_cost": 0, "price": 1},
        \{"name": "broa", "tray_size": 2, "tray_cost": 2, "price": 3},
        \{"name": "sonho", "tray_size": 2, "tray_cost": 3, "price": 4}
      ],
      "crowds": [
        \{"customers": 4, "odds": 1},
        \{"customers": 1000000000, "odds": 0},
        \{"customers": 2, "odds": 1},
        \{"customers": 4, "odds": 2}
      ],
      "preferences": [
        \{"favorite": "roll", "odds": 1},
        \{"favorite": "broa", "second_choice": "sonho", "odds": 9}
      ]
    }
    """
  expected = """
    Bake 4 trays, using 4 of 9 oven spaces.

    Product  Trays  Baked  Ordered  Sold  Left over    Sells out
    roll         2      4        0  0.35       3.65        <0.1%
    broa         0      0        0  0.00       0.00  not on sale
    sonho        2      4        0  3.15       0.85        49.2%

    Expected profit: 6.95
    Sold and left over are averages, and sold includes the standing orders.

    """
  with_tool(() => {
    expect run_command("", input: file) == CommandResult { stdout: expected }
  })
}

test "a preference with odds of 0 is still checked" with scenarios {
  file = """
    \{
      "oven_space": 3,
      "products": [
        \{"name": "roll", "tray_size": 4, "tray_cost": 2, "price": 1},
        \{"name": "broa", "tray_size": 2, "tray_cost": 3, "price": 5},
        \{"name": "sonho", "tray_size": 3, "tray_cost": 6, "price": 4}
      ],
      "crowds": [\{"customers": 3, "odds": 1}],
      "preferences": [
        \{"favorite": "roll", "second_choice": "broa", "odds": 1},
        \{"favorite": "sonho", "second_choice": " SONHO", "odds": 0}
      ]
    }
    """
  reason = "preferences[1].second_choice: is the same as the favorite"
  with_tool(() => {
    expect run_command("", input: file)
      == CommandResult { exit_code: 2, stderr: "trays: {reason}\n" }
  })
}
