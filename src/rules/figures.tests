// The printed figures are exact, add up, and are plain numbers.
import server/scenarios { CommandResult, run_command }
import ../bakery { Bakery, Count }
import ../main { printed_lines, with_tool }
import ../model_report
import ../sample_files { file_of, with_max_trays }
import ../samples { Sketch }

// The standing order alone takes 1200 trays.
const large_order = """
  \{
    "oven_space": 2000,
    "products": [
      \{"name": "roll", "tray_size": 2, "tray_cost": 1, "price": 1, "standing_order": 2400},
      \{"name": "broa", "tray_size": 2, "tray_cost": 2, "price": 3, "max_trays": 3},
      \{"name": "sonho", "tray_size": 2, "tray_cost": 3, "price": 4, "max_trays": 3}
    ],
    "crowds": [\{"customers": 3, "odds": 1}],
    "preferences": [
      \{"favorite": "broa", "second_choice": "roll", "odds": 1},
      \{"favorite": "sonho", "odds": 1}
    ]
  }
  """

// Reads "12", "0.75" or "3/4" as a numerator and a denominator.
fn read_figure(figure: Str) -> (Int, Int) {
  (top, bottom) = figure.cut('/')
  digits = top.replace(".", "").to_int() else panic("a figure is a number")
  if top.has('.') { return (digits, 100) }
  (digits, (bottom else "1").to_int() else panic("a denominator is a number"))
}

// It's digits alone, or has one slash, or a point with one or two places.
fn is_plain_number(word: Str) -> Bool {
  marks = word.bytes.filter(byte => not byte.is_digit())
  marks.is_empty() or marks == ['/'] or (marks == ['.'] and word.last_bytes(3).has('.'))
}

test "the printed report is the model's, rounded or exact" (sketch: Sketch) with scenarios {
  shop = sketch.build()
  with_tool(() => {
    expect printed_lines("", file_of(shop)) == model_report.lines(shop, is_exact: false)
    expect printed_lines("--exact", file_of(shop)) == model_report.lines(shop, is_exact: true)
  })
}

test "--customers adds the model's table, and changes nothing else" (sketch: Sketch)
    with scenarios {
  shop = sketch.build()
  file = file_of(shop)
  with_tool(() => {
    expect printed_lines("--customers", file)
      == printed_lines("", file) + model_report.customer_lines(shop, is_exact: false)
    expect printed_lines("--customers --exact", file)
      == printed_lines("--exact", file) + model_report.customer_lines(shop, is_exact: true)
  })
}

test "each printed row adds up to what's baked" (sketch: Sketch) with scenarios {
  shop = sketch.build()
  with_tool(
    () => for arguments in ["", "--exact"] {
      rows = printed_lines(arguments, file_of(shop)).filter(row => row.starts_with("product"))
      expect rows.size == shop.products.size
      for row in rows {
        [_, _, _, baked, _, sold, left_over, ..] = row.words().list() else panic("a row has cells")
        (sold_top, sold_bottom) = read_figure(sold)
        (left_top, left_bottom) = read_figure(left_over)
        expect sold_top * left_bottom + left_top * sold_bottom
          == read_figure(baked).0 * sold_bottom * left_bottom
      }
    }
  )
}

test "over a thousand trays are counted without a comma" with scenarios {
  expected = """
    Bake 1202 trays, using 1202 of 2000 oven spaces.

    Product  Trays  Baked  Ordered     Sold  Left over    Sells out
    roll      1200   2400     2400  2400.00       0.00  not on sale
    broa         1      2        0     1.38       0.62        50.0%
    sonho        1      2        0     1.38       0.62        50.0%

    Expected profit: 1204.62
    Sold and left over are averages, and sold includes the standing orders.

    """
  reason = `the standing order for "roll" needs 1200 trays, but products[0].max_trays is 1000`
  with_tool(() => {
    expect run_command("", input: large_order) == CommandResult { stdout: expected }
    expect run_command("", input: with_max_trays(large_order, [("roll", "1000")]))
      == CommandResult { exit_code: 1, stderr: "trays: {reason}\n" }
  })
}

// The order may be baked, or be too much for the oven or for its limit.
test "no number is printed with a separator, however large" (
  sketch: Sketch,
  order: Count,
  oven_space: Count,
  max_trays: Count,
) with scenarios {
  var shop = Bakery { ..sketch.build(), oven_space }
  (shop.products[0].standing_order, shop.products[0].max_trays) = (order, max_trays)
  for edit product in shop.products[1..] { product.max_trays = 3 }
  with_tool(
    () => for arguments in ["--customers", "--customers --exact"] {
      run = run_command(arguments, input: file_of(shop))
      expect run.exit_code <= 1
      for word in (run.stdout + run.stderr).words() {
        expect not word[0].is_digit() or is_plain_number(word.trim_chars(ascii_set(`,%"`)))
      }
    }
  )
}
