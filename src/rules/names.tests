// A product's name is printed as typed, without the white space around it.
import unicode
import server/scenarios { CommandResult, run_command }
import ../main { with_tool }
import ../sample_files { corner, with_max_trays }

const padaria: [u8] = embed "../../examples/padaria.json"

// The example bakery, with line breaks, spaces and a tab pasted around its products' names.
fn with_pasted_names() -> Text {
  var file = padaria.utf8_lossy()
  for (name, pasted) in [
    ("pão de queijo", `pão de queijo\n`),
    ("pão francês", `  pão francês\r\n`),
    ("sonho", `\tsonho `),
  ] {
    expect file.contains("\"name\": \"{name}\"")
    file = file.replace("\"name\": \"{name}\"", "\"name\": \"{pasted}\"")
  }

  file
}

// Every character that matching ignores at the ends of a name, as JSON writes it.
fn ignored_characters() -> List<Text> {
  var found = List<Text>()
  for code in 0..0x10000 {
    if Char.of(u32(code)) is some(char) and unicode.name_key("{char}a{char}") == "a" {
      found.push(`\u` + code.hex(4))
    }
  }

  found
}

test "pasted names are printed without their line breaks and tabs" with scenarios {
  expected = """
    Bake 8 trays, using 8 of 8 oven spaces.

    Product        Trays  Baked  Ordered   Sold  Left over    Sells out
    pão de queijo      3     36       10  32.38       3.62        44.6%
    pão francês        3     48       20  43.10       4.90        34.1%
    sonho              2     12        0  10.32       1.68        52.2%
    broa               0      0        0   0.00       0.00  not on sale

    Expected profit: 150.47
    Sold and left over are averages, and sold includes the standing orders.

    Favorite        Came  Served  Switched  Short  Nothing
    pão de queijo  24.00   21.87      0.67   0.00     1.46
    pão francês    18.00   16.82      0.00   0.00     1.18
    sonho          12.00   10.32      0.51   0.00     1.17
    broa            6.00    0.00      5.61   0.00     0.39
    Everyone       60.00   49.00      6.79   0.00     4.20

    """
  pasted_names = with_pasted_names()
  one_tray = pasted_names.replace(`"standing_order": 20`, `"standing_order": 20, "max_trays": 1`)
  reason = `the standing order for "pão francês" needs 2 trays, but products[1].max_trays is 1`
  with_tool(() => {
    expect run_command("--customers", input: pasted_names) == CommandResult { stdout: expected }
    expect run_command("", input: one_tray)
      == CommandResult { exit_code: 1, stderr: "trays: {reason}\n" }
  })
}

test "whatever matching ignores around a name is never printed, and the rest is as typed"
    with scenarios {
  name = "Pão\u{a0}DE  mel"
  file = corner.replace("roll", name)
  too_few_trays = with_max_trays(file, [(name, "0")])
  with_tool(
    () => for plain in [file, too_few_trays] {
      expected = run_command("--customers", input: plain)
      expect (expected.stdout + expected.stderr).contains(name)
      for space in ignored_characters() {
        pasted = plain.replace("\"name\": \"{name}", "\"name\": \"{space} {name}{space}{space}")
        expect run_command("--customers", input: pasted) == expected
      }
    }
  )
}
