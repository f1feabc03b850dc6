// These tests run the real main on a simulated machine.
import unicode
import server/scenarios { CommandResult, run_command, start_command }
import ./bakery { Bakery, Count }
import ./model_report
import ./samples { OneToFour, Sketch, SpareTrays }

// The morning that forecast.tests works out by hand.
const corner = """
  \{
    "oven_space": 3,
    "products": [
      \{"name": "pão de queijo", "tray_size": 1, "tray_space": 2, "tray_cost": 1, "price": 4},
      \{"name": "roll", "tray_size": 2, "tray_cost": 0.5, "price": 1, "standing_order": 1},
      \{"name": "sonho", "tray_size": 3, "tray_cost": 2, "price": 3}
    ],
    "crowds": [\{"customers": 2, "odds": 3}, \{"customers": 1, "odds": 1}],
    "preferences": [
      \{"favorite": "pão de queijo", "second_choice": "roll", "odds": 2},
      \{"favorite": "pão de queijo", "odds": 1},
      \{"favorite": "roll", "odds": 1}
    ]
  }
  """

const corner_report = """
  Bake 2 trays, using 3 of 3 oven spaces.

  Product        Trays  Baked  Ordered  Sold  Left over    Sells out
  pão de queijo      1      1        0  0.89       0.11        89.1%
  roll               1      2        1  1.67       0.33        67.2%
  sonho              0      0        0  0.00       0.00  not on sale

  Expected profit: 3.73
  Sold and left over are averages, and sold includes the standing orders.

  """

fn with_tool(scene: fn()) {
  scenarios.run(main, autostart: false, files: [("corner.json", corner)], scene)
}

test "the bakery comes from a file or from standard input" with scenarios {
  with_tool(() => {
    expect run_command("corner.json") == CommandResult { stdout: corner_report }
    expect run_command("", input: corner) == CommandResult { stdout: corner_report }
    expect run_command("-", input: corner) == CommandResult { stdout: corner_report }
    expect run_command("--help").stdout.contains("--exact")
    expect run_command("--help").stdout.contains("--customers")
  })
}

test "--exact prints fractions" with scenarios {
  expected = """
    Bake 2 trays, using 3 of 3 oven spaces.

    Product        Trays  Baked  Ordered    Sold  Left over    Sells out
    pão de queijo      1      1        0   57/64       7/64        57/64
    roll               1      2        1  107/64      21/64        43/64
    sonho              0      0        0       0          0  not on sale

    Expected profit: 239/64
    Sold and left over are averages, and sold includes the standing orders.

    """
  with_tool(() => {
    expect run_command("corner.json --exact") == CommandResult { stdout: expected }
  })
}

// Runs the program, and returns what it prints with single spaces between the columns.
fn printed_lines(arguments: Str, file: Str) -> List<Text> {
  run = run_command(arguments, input: file)
  expect run.exit_code == 0 and run.stderr.is_empty()
  run.stdout.lines().map(line => line.words().list().join(" "))
}

test "the printed report is the model's, rounded or exact" (sketch: Sketch) with scenarios {
  shop = sketch.build()
  with_tool(() => {
    expect printed_lines("", samples.file_of(shop)) == model_report.lines(shop, is_exact: false)
    expect printed_lines("--exact", samples.file_of(shop))
      == model_report.lines(shop, is_exact: true)
  })
}

test "--customers adds the model's table, and changes nothing else" (sketch: Sketch)
    with scenarios {
  shop = sketch.build()
  file = samples.file_of(shop)
  with_tool(() => {
    expect printed_lines("--customers", file)
      == printed_lines("", file) + model_report.customer_lines(shop, is_exact: false)
    expect printed_lines("--customers --exact", file)
      == printed_lines("--exact", file) + model_report.customer_lines(shop, is_exact: true)
  })
}

test "with max_trays, the printed report is still the model's" (
  sketch: Sketch,
  spare_trays: SpareTrays,
) with scenarios {
  shop = sketch.build_with_limits(spare_trays)
  with_tool(() => {
    expect printed_lines("--customers --exact", samples.file_of(shop))
      == model_report.lines(shop, is_exact: true)
        + model_report.customer_lines(shop, is_exact: true)
  })
}

test "splitting a preference's odds never changes the report" (
  sketch: Sketch,
  factor: OneToFour,
  cuts: List<(u8, u8)>,
) with scenarios {
  short = sketch.build()
  var long = samples.with_split_odds(short, factor, cuts)
  long.preferences.reverse()
  with_tool(() => {
    expect printed_lines("--customers --exact", samples.file_of(long))
      == model_report.lines(short, is_exact: true)
        + model_report.customer_lines(short, is_exact: true)
  })
}

test "repeated odds may add up to more than a billion" with scenarios {
  file = """
    \{
      "oven_space": 4,
      "products": [
        \{"name": "roll", "tray_size": 4, "tray_cost": 1, "price": 1},
        \{"name": "broa", "tray_size": 2, "tray_cost": 2, "price": 3},
        \{"name": "sonho", "tray_size": 2, "tray_cost": 3, "price": 4}
      ],
      "crowds": [\{"customers": 3, "odds": 1}],
      "preferences": [
        \{"favorite": "roll", "quantity": 3, "second_choice": "broa", "odds": 1000000000},
        \{"favorite": "sonho", "odds": 1000000000},
        \{"favorite": "Roll", "quantity": 3, "second_choice": "broa", "second_quantity": 3,
         "odds": 1000000000},
        \{"favorite": "roll", "quantity": 3, "second_choice": "broa", "second_quantity": 1,
         "odds": 1000000000},
        \{"favorite": "sonho", "quantity": 1, "odds": 1000000000},
        \{"favorite": "roll", "quantity": 3, "odds": 1000000000}
      ]
    }
    """
  expected = """
    Bake 3 trays, using 3 of 4 oven spaces.

    Product  Trays  Baked  Ordered     Sold  Left over    Sells out
    roll         0      0        0        0          0  not on sale
    broa         2      4        0  301/108    131/108       49/108
    sonho        1      2        0    26/27      28/27         7/27

    Expected profit: 563/108
    Sold and left over are averages, and sold includes the standing orders.

    Favorite  Came  Served  Switched  Short  Nothing
    roll         2       0     25/18      0    11/18
    broa         0       0         0      0        0
    sonho        1   26/27         0      0     1/27
    Everyone     3   26/27     25/18      0    35/54

    """
  with_tool(() => {
    expect run_command("--exact --customers", input: file) == CommandResult { stdout: expected }
  })
}

// Reads "12", "0.75" or "3/4" as a numerator and a denominator.
fn read_figure(figure: Str) -> (Int, Int) {
  (top, bottom) = figure.cut('/')
  digits = top.replace(".", "").to_int() else panic("a figure is a number")
  if top.has('.') { return (digits, 100) }
  (digits, (bottom else "1").to_int() else panic("a denominator is a number"))
}

test "each printed row adds up to what's baked" (sketch: Sketch) with scenarios {
  shop = sketch.build()
  with_tool(
    () => for arguments in ["", "--exact"] {
      rows =
        printed_lines(arguments, samples.file_of(shop)).filter(row => row.starts_with("product"))
      expect rows.size == shop.products.size
      for row in rows {
        [_, _, _, baked, _, sold, left_over, ..] = row.words().list() else panic("a row has cells")
        (sold_top, sold_bottom) = read_figure(sold)
        (left_top, left_bottom) = read_figure(left_over)
        expect sold_top * left_bottom + left_top * sold_bottom
          == read_figure(baked).0 * sold_bottom * left_bottom
      }
    }
  )
}

const rolls_or_broa = """
  \{
    "oven_space": 5,
    "products": [
      \{"name": "roll", "tray_size": 9, "tray_cost": 4, "price": 1, "tray_space": 2},
      \{"name": "broa", "tray_size": 2, "tray_cost": 3, "price": 5, "tray_space": 3},
      \{"name": "sonho", "tray_size": 6, "tray_cost": 15, "price": 6}
    ],
    "crowds": [\{"customers": 4, "odds": 1}],
    "preferences": [
      \{"favorite": "roll", "second_choice": "broa", "quantity": 6, "second_quantity": 1, "odds": 1}
    ]
  }
  """

test "one or two customers may be worth many trays" with scenarios {
  file = """
    \{
      "oven_space": 30,
      "products": [
        \{"name": "roll", "tray_size": 10, "tray_cost": 4, "price": 1},
        \{"name": "broa", "tray_size": 4, "tray_cost": 10, "price": 5},
        \{"name": "sonho", "tray_size": 6, "tray_cost": 15, "price": 6}
      ],
      "crowds": [\{"customers": 1, "odds": 1}, \{"customers": 2, "odds": 1}],
      "preferences": [
        \{"favorite": "roll", "quantity": 50, "odds": 3},
        \{"favorite": "sonho", "quantity": 12, "odds": 2}
      ]
    }
    """
  expected = """
    Bake 7 trays, using 7 of 30 oven spaces.

    Product  Trays  Baked  Ordered   Sold  Left over    Sells out
    roll         5     50        0  36.00      14.00        72.0%
    broa         0      0        0   0.00       0.00  not on sale
    sonho        2     12        0   6.24       5.76        52.0%

    Expected profit: 23.44
    Sold and left over are averages, and sold includes the standing orders.

    """
  with_tool(() => {
    expect run_command("", input: file) == CommandResult { stdout: expected }
  })
}

test "the second of four customers takes the last 3 rolls and a broa" with scenarios {
  expected = """
    Bake 2 trays, using 5 of 5 oven spaces.

    Product  Trays  Baked  Ordered  Sold  Left over    Sells out
    roll         1      9        0  9.00       0.00         100%
    broa         1      2        0  2.00       0.00         100%
    sonho        0      0        0  0.00       0.00  not on sale

    Expected profit: 12.00
    Sold and left over are averages, and sold includes the standing orders.

    Favorite  Came  Served  Switched  Short  Nothing
    roll      4.00    1.00      2.00   0.00     1.00
    broa      0.00    0.00      0.00   0.00     0.00
    sonho     0.00    0.00      0.00   0.00     0.00
    Everyone  4.00    1.00      2.00   0.00     1.00

    """
  with_tool(() => {
    expect run_command("--customers", input: rolls_or_broa) == CommandResult { stdout: expected }
  })
}

test "someone who only misses 2 of 6 rolls goes short, and leaves the standing order"
    with scenarios {
  file = """
    \{
      "oven_space": 3,
      "products": [
        \{"name": "roll", "tray_size": 15, "tray_cost": 4, "price": 1, "tray_space": 2,
         "standing_order": 5},
        \{"name": "broa", "tray_size": 2, "tray_cost": 3, "price": 5},
        \{"name": "sonho", "tray_size": 6, "tray_cost": 15, "price": 6}
      ],
      "crowds": [\{"customers": 2, "odds": 1}, \{"customers": 3, "odds": 3}],
      "preferences": [
        \{"favorite": "roll", "second_choice": "broa", "quantity": 6, "second_quantity": 1,
         "odds": 1}
      ]
    }
    """
  expected = """
    Bake 2 trays, using 3 of 3 oven spaces.

    Product  Trays  Baked  Ordered  Sold  Left over    Sells out
    roll         1     15        5    15          0            1
    broa         1      2        0   3/4        5/4            0
    sonho        0      0        0     0          0  not on sale

    Expected profit: 47/4
    Sold and left over are averages, and sold includes the standing orders.

    Favorite  Came  Served  Switched  Short  Nothing
    roll      11/4       1       3/4      1        0
    broa         0       0         0      0        0
    sonho        0       0         0      0        0
    Everyone  11/4       1       3/4      1        0

    """
  with_tool(() => {
    expect run_command("--customers --exact", input: file) == CommandResult { stdout: expected }
  })
}

test "customers who switch to more, as many or fewer are all counted" with scenarios {
  file = """
    \{
      "oven_space": 4,
      "products": [
        \{"name": "roll", "tray_size": 5, "tray_cost": 2, "price": 1, "standing_order": 3},
        \{"name": "broa", "tray_size": 1, "tray_cost": 2.5, "price": 5},
        \{"name": "sonho", "tray_size": 4, "tray_cost": 7, "price": 3}
      ],
      "crowds": [\{"customers": 2, "odds": 1}, \{"customers": 3, "odds": 2}],
      "preferences": [
        \{"favorite": "broa", "second_choice": "roll", "second_quantity": 4, "odds": 1},
        \{"favorite": "sonho", "second_choice": "roll", "quantity": 3, "odds": 2},
        \{"favorite": "roll", "second_choice": "broa", "quantity": 4, "second_quantity": 1,
         "odds": 1}
      ]
    }
    """
  expected = """
    Bake 3 trays, using 3 of 4 oven spaces.

    Product  Trays  Baked  Ordered   Sold  Left over    Sells out
    roll         2     10        3   26/3        4/3         5/12
    broa         0      0        0      0          0  not on sale
    sonho        1      4        0  35/12      13/12         5/12

    Expected profit: 77/12
    Sold and left over are averages, and sold includes the standing orders.

    Favorite  Came  Served  Switched  Short  Nothing
    roll       2/3    5/12         0   5/24     1/24
    broa       2/3       0       5/8      0     1/24
    sonho      4/3     5/6       1/2      0        0
    Everyone   8/3     5/4       9/8   5/24     1/12

    """
  with_tool(() => {
    expect run_command("--exact --customers", input: file) == CommandResult { stdout: expected }
  })
}

test "a mistaken quantity exits with 2, and names the preference and the field" with scenarios {
  too_many = rolls_or_broa.replace(`"quantity": 6`, `"quantity": 51`)
  no_second_choice = rolls_or_broa.replace(
    `"second_quantity": 1, "odds": 1}`,
    `"second_quantity": 1, "odds": 1}, {"favorite": "sonho", "second_quantity": 2, "odds": 0}`,
  )
  with_tool(() => {
    expect run_command("", input: too_many)
      == CommandResult { exit_code: 2, stderr: "trays: preferences[0].quantity: must be 1 to 50\n" }
    expect run_command("", input: no_second_choice) == CommandResult {
      exit_code: 2,
      stderr: "trays: preferences[1].second_quantity: needs a second_choice\n",
    }
  })
}

const mostly_broa = """
  \{
    "oven_space": 6,
    "products": [
      \{"name": "roll", "tray_size": 4, "tray_cost": 2, "price": 1},
      \{"name": "broa", "tray_size": 2, "tray_space": 2, "tray_cost": 3, "price": 5},
      \{"name": "sonho", "tray_size": 3, "tray_cost": 6, "price": 4}
    ],
    "crowds": [\{"customers": 4, "odds": 1}, \{"customers": 6, "odds": 1}],
    "preferences": [
      \{"favorite": "broa", "second_choice": "roll", "second_quantity": 2, "odds": 3},
      \{"favorite": "sonho", "odds": 1}
    ]
  }
  """

// Returns the file with a `max_trays` for each of these products.
fn with_max_trays(file: Str, limits: [(Str, Str)]) -> Text {
  var changed: Text = file
  for (name, limit) in limits {
    changed =
      changed.replace("\"name\": \"{name}\"", "\"name\": \"{name}\", \"max_trays\": {limit}")
  }

  changed
}

test "a limit counts trays, and not items or oven spaces" with scenarios {
  file = with_max_trays(mostly_broa, [("broa", "1")])
  expected = """
    Bake 2 trays, using 3 of 6 oven spaces.

    Product  Trays  Baked  Ordered       Sold  Left over    Sells out
    roll         1      4        0    729/256    295/256    2349/4096
    broa         1      2        0  4035/2048    61/2048    7965/8192
    sonho        0      0        0          0          0  not on sale

    Expected profit: 15767/2048
    Sold and left over are averages, and sold includes the standing orders.

    Favorite  Came     Served  Switched  Short    Nothing
    roll         0          0         0      0          0
    broa      15/4  4035/2048   729/512      0   729/2048
    sonho      5/4          0         0      0        5/4
    Everyone     5  4035/2048   729/512      0  3289/2048

    """
  with_tool(() => {
    expect run_command("--exact --customers", input: file) == CommandResult { stdout: expected }
  })
}

test "a limit isn't a target" with scenarios {
  file = with_max_trays(mostly_broa, [("roll", "1000000000"), ("broa", "2"), ("sonho", "5")])
  expected = """
    Bake 2 trays, using 4 of 6 oven spaces.

    Product  Trays  Baked  Ordered  Sold  Left over    Sells out
    roll         0      0        0  0.00       0.00  not on sale
    broa         2      4        0  3.39       0.61        57.3%
    sonho        0      0        0  0.00       0.00  not on sale

    Expected profit: 10.97
    Sold and left over are averages, and sold includes the standing orders.

    """
  with_tool(() => {
    expect run_command("", input: file) == CommandResult { stdout: expected }
  })
}

test "with every limit at 0, the customers still come" with scenarios {
  file = with_max_trays(mostly_broa, [("roll", "0"), ("broa", "0"), ("sonho", "0")])
  expected = """
    Bake 0 trays, using 0 of 6 oven spaces.

    Product  Trays  Baked  Ordered  Sold  Left over    Sells out
    roll         0      0        0  0.00       0.00  not on sale
    broa         0      0        0  0.00       0.00  not on sale
    sonho        0      0        0  0.00       0.00  not on sale

    Expected profit: 0.00
    Sold and left over are averages, and sold includes the standing orders.

    Favorite  Came  Served  Switched  Short  Nothing
    roll      0.00    0.00      0.00   0.00     0.00
    broa      3.75    0.00      0.00   0.00     3.75
    sonho     1.25    0.00      0.00   0.00     1.25
    Everyone  5.00    0.00      0.00   0.00     5.00

    """
  with_tool(() => {
    expect run_command("--customers", input: file) == CommandResult { stdout: expected }
  })
}

test "ties are settled as before, among the mixes within the limits" with scenarios {
  file = """
    \{
      "oven_space": 3,
      "products": [
        \{"name": "roll", "tray_size": 2, "tray_cost": 1, "price": 2},
        \{"name": "broa", "tray_size": 2, "tray_cost": 1, "price": 2},
        \{"name": "sonho", "tray_size": 2, "tray_cost": 1, "price": 2, "max_trays": 2}
      ],
      "crowds": [\{"customers": 6, "odds": 1}],
      "preferences": [\{"favorite": "sonho", "second_choice": "broa", "odds": 1}]
    }
    """
  expected = """
    Bake 3 trays, using 3 of 3 oven spaces.

    Product  Trays  Baked  Ordered  Sold  Left over    Sells out
    roll         0      0        0  0.00       0.00  not on sale
    broa         1      2        0  2.00       0.00         100%
    sonho        2      4        0  4.00       0.00         100%

    Expected profit: 9.00
    Sold and left over are averages, and sold includes the standing orders.

    """
  with_tool(() => {
    expect run_command("", input: file) == CommandResult { stdout: expected }
  })
}

test "a mistaken max_trays exits with 2, and names the product and the field" with scenarios {
  with_tool(() => {
    expect run_command("", input: with_max_trays(mostly_broa, [("broa", "-1")])) == CommandResult {
      exit_code: 2,
      stderr: "trays: products[1].max_trays: must be 0 to 1000000000\n",
    }

    expect run_command("", input: with_max_trays(mostly_broa, [("sonho", "null")]))
      == CommandResult { exit_code: 2, stderr: "trays: products[2].max_trays: is null\n" }
  })
}

test "standing orders that overfill the oven exit with 1" with scenarios {
  fields = each(`"standing_order": 7`, `"standing_order": 7, "max_trays": 1`)
  with_tool(() => {
    expect run_command("", input: corner.replace(`"standing_order": 1`, fields)) == CommandResult {
      exit_code: 1,
      stderr: "trays: the standing orders need an oven_space of 4, but it's 3\n",
    }
  })
}

test "a standing order that needs more than its max_trays exits with 1" with scenarios {
  (fields, needed, limit) = each(
    (`"standing_order": 1, "max_trays": 0`, "1 tray", 0),
    (`"standing_order": 3, "max_trays": 1`, "2 trays", 1),
  )
  reason = "the standing order for \"roll\" needs {needed}, but products[1].max_trays is {limit}"
  with_tool(() => {
    expect run_command("", input: corner.replace(`"standing_order": 1`, fields))
      == CommandResult { exit_code: 1, stderr: "trays: {reason}\n" }
  })
}

const pasted_names = """
  \{
    "oven_space": 8,
    "products": [
      \{"name": "pão de queijo\\n", "tray_size": 12, "tray_cost": 21, "price": 4.5,
       "standing_order": 10},
      \{"name": "  pão francês\\r\\n", "tray_size": 16, "tray_cost": 9.6, "price": 1.5,
       "standing_order": 20},
      \{"name": "\\tsonho ", "tray_size": 6, "tray_cost": 15, "price": 6},
      \{"name": "broa", "tray_size": 8, "tray_space": 2, "tray_cost": 10, "price": 3.5}
    ],
    "crowds": [
      \{"customers": 40, "odds": 25}, \{"customers": 60, "odds": 50}, \{"customers": 80, "odds": 25}
    ],
    "preferences": [
      \{"favorite": "pão de queijo", "second_choice": "pão francês", "odds": 25},
      \{"favorite": "pão de queijo", "odds": 15},
      \{"favorite": "pão francês", "second_choice": "broa", "odds": 10},
      \{"favorite": "pão francês", "odds": 20},
      \{"favorite": "sonho", "second_choice": "pão de queijo", "odds": 10},
      \{"favorite": "sonho", "odds": 10},
      \{"favorite": "broa", "second_choice": "pão francês", "odds": 10}
    ]
  }
  """

test "pasted names are printed without their line breaks and tabs" with scenarios {
  expected = """
    Bake 8 trays, using 8 of 8 oven spaces.

    Product        Trays  Baked  Ordered   Sold  Left over    Sells out
    pão de queijo      3     36       10  32.38       3.62        44.6%
    pão francês        3     48       20  43.10       4.90        34.1%
    sonho              2     12        0  10.32       1.68        52.2%
    broa               0      0        0   0.00       0.00  not on sale

    Expected profit: 150.47
    Sold and left over are averages, and sold includes the standing orders.

    Favorite        Came  Served  Switched  Short  Nothing
    pão de queijo  24.00   21.87      0.67   0.00     1.46
    pão francês    18.00   16.82      0.00   0.00     1.18
    sonho          12.00   10.32      0.51   0.00     1.17
    broa            6.00    0.00      5.61   0.00     0.39
    Everyone       60.00   49.00      6.79   0.00     4.20

    """
  one_tray = pasted_names.replace(`"standing_order": 20`, `"standing_order": 20, "max_trays": 1`)
  reason = `the standing order for "pão francês" needs 2 trays, but products[1].max_trays is 1`
  with_tool(() => {
    expect run_command("--customers", input: pasted_names) == CommandResult { stdout: expected }
    expect run_command("", input: one_tray)
      == CommandResult { exit_code: 1, stderr: "trays: {reason}\n" }
  })
}

// Every character that matching ignores at the ends of a name, as JSON writes it.
fn ignored_characters() -> List<Text> {
  var found = List<Text>()
  for code in 0..0x10000 {
    if Char.of(u32(code)) is some(char) and unicode.name_key("{char}a{char}") == "a" {
      found.push(`\u` + code.hex(4))
    }
  }

  found
}

test "whatever matching ignores around a name is never printed, and the rest is as typed"
    with scenarios {
  name = "Pão\u{a0}DE  mel"
  file = corner.replace("roll", name)
  too_few_trays = with_max_trays(file, [(name, "0")])
  with_tool(
    () => for plain in [file, too_few_trays] {
      expected = run_command("--customers", input: plain)
      expect (expected.stdout + expected.stderr).contains(name)
      for space in ignored_characters() {
        pasted = plain.replace("\"name\": \"{name}", "\"name\": \"{space} {name}{space}{space}")
        expect run_command("--customers", input: pasted) == expected
      }
    }
  )
}

const large_order = """
  \{
    "oven_space": 2000,
    "products": [
      \{"name": "roll", "tray_size": 2, "tray_cost": 1, "price": 1, "standing_order": 2400},
      \{"name": "broa", "tray_size": 2, "tray_cost": 2, "price": 3, "max_trays": 3},
      \{"name": "sonho", "tray_size": 2, "tray_cost": 3, "price": 4, "max_trays": 3}
    ],
    "crowds": [\{"customers": 3, "odds": 1}],
    "preferences": [
      \{"favorite": "broa", "second_choice": "roll", "odds": 1},
      \{"favorite": "sonho", "odds": 1}
    ]
  }
  """

test "over a thousand trays are counted without a comma" with scenarios {
  expected = """
    Bake 1202 trays, using 1202 of 2000 oven spaces.

    Product  Trays  Baked  Ordered     Sold  Left over    Sells out
    roll      1200   2400     2400  2400.00       0.00  not on sale
    broa         1      2        0     1.38       0.62        50.0%
    sonho        1      2        0     1.38       0.62        50.0%

    Expected profit: 1204.62
    Sold and left over are averages, and sold includes the standing orders.

    """
  reason = `the standing order for "roll" needs 1200 trays, but products[0].max_trays is 1000`
  with_tool(() => {
    expect run_command("", input: large_order) == CommandResult { stdout: expected }
    expect run_command("", input: with_max_trays(large_order, [("roll", "1000")]))
      == CommandResult { exit_code: 1, stderr: "trays: {reason}\n" }
  })
}

// The order may be baked, or be too much for the oven or for its limit.
test "no number is printed with a separator, however large" (
  sketch: Sketch,
  order: Count,
  oven_space: Count,
  max_trays: Count,
) with scenarios {
  var shop = Bakery { ..sketch.build(), oven_space }
  (shop.products[0].standing_order, shop.products[0].max_trays) = (order, max_trays)
  for edit product in shop.products[1..] { product.max_trays = 3 }
  with_tool(
    () => for arguments in ["--customers", "--customers --exact"] {
      run = run_command(arguments, input: samples.file_of(shop))
      expect run.exit_code <= 1
      for word in (run.stdout + run.stderr).words() {
        expect not word[0].is_digit() or is_plain_number(word.trim_chars(ascii_set(`,%"`)))
      }
    }
  )
}

// It's digits alone, or has one slash, or a point with one or two places.
fn is_plain_number(word: Str) -> Bool {
  marks = word.bytes.filter(byte => not byte.is_digit())
  marks.is_empty() or marks == ['/'] or (marks == ['.'] and word.last_bytes(3).has('.'))
}

test "a missing or mistaken file exits with 2" with scenarios {
  with_tool(() => {
    expect run_command("x")
      == CommandResult { exit_code: 2, stderr: "trays: \"x\": no such file or folder\n" }
    expect run_command("", input: "\{}")
      == CommandResult { exit_code: 2, stderr: "trays: oven_space: is needed\n" }
  })
}

test "lost output exits with 3" with scenarios {
  with_tool(() => {
    process = start_command("corner.json")
    process.close_output()
    expect process.wait_for_exit(1m) == 3
  })
}
