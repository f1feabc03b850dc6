// A crowd or a preference that's listed twice has both its odds.
import server/scenarios { CommandResult, run_command }
import ../main { printed_lines, with_tool }
import ../model_report
import ../samples { OneToFour, Sketch }

test "splitting a preference's odds never changes the report" (
  sketch: Sketch,
  factor: OneToFour,
  cuts: List<(u8, u8)>,
) with scenarios {
  short = sketch.build()
  var long = samples.with_split_odds(short, factor, cuts)
  long.preferences.reverse()
  with_tool(() => {
    expect printed_lines("--customers --exact", samples.file_of(long))
      == model_report.lines(short, is_exact: true)
        + model_report.customer_lines(short, is_exact: true)
  })
}

test "repeated odds may add up to more than a billion" with scenarios {
  file = """
    \{
      "oven_space": 4,
      "products": [
        \{"name": "roll", "tray_size": 4, "tray_cost": 1, "price": 1},
        \{"name": "broa", "tray_size": 2, "tray_cost": 2, "price": 3},
        \{"name": "sonho", "tray_size": 2, "tray_cost": 3, "price": 4}
      ],
      "crowds": [\{"customers": 3, "odds": 1}],
      "preferences": [
        \{"favorite": "roll", "quantity": 3, "second_choice": "broa", "odds": 1000000000},
        \{"favorite": "sonho", "odds": 1000000000},
        \{"favorite": "Roll", "quantity": 3, "second_choice": "broa", "second_quantity": 3,
         "odds": 1000000000},
        \{"favorite": "roll", "quantity": 3, "second_choice": "broa", "second_quantity": 1,
         "odds": 1000000000},
        \{"favorite": "sonho", "quantity": 1, "odds": 1000000000},
        \{"favorite": "roll", "quantity": 3, "odds": 1000000000}
      ]
    }
    """
  expected = """
    Bake 3 trays, using 3 of 4 oven spaces.

    Product  Trays  Baked  Ordered     Sold  Left over    Sells out
    roll         0      0        0        0          0  not on sale
    broa         2      4        0  301/108    131/108       49/108
    sonho        1      2        0    26/27      28/27         7/27

    Expected profit: 563/108
    Sold and left over are averages, and sold includes the standing orders.

    Favorite  Came  Served  Switched  Short  Nothing
    roll         2       0     25/18      0    11/18
    broa         0       0         0      0        0
    sonho        1   26/27         0      0     1/27
    Everyone     3   26/27     25/18      0    35/54

    """
  with_tool(() => {
    expect run_command("--exact --customers", input: file) == CommandResult { stdout: expected }
  })
}
