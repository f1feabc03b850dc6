// Tests of the command line, the input and the output, which run the real main on a simulated
// machine. Those in rules/ run it in the same way, and have a file for each of the bakery's rules.
import server/scenarios { CommandResult, run_command, start_command }
import ./sample_files { corner }

const corner_report = """
  Bake 2 trays, using 3 of 3 oven spaces.

  Product        Trays  Baked  Ordered  Sold  Left over    Sells out
  pão de queijo      1      1        0  0.89       0.11        89.1%
  roll               1      2        1  1.67       0.33        67.2%
  sonho              0      0        0  0.00       0.00  not on sale

  Expected profit: 3.73
  Sold and left over are averages, and sold includes the standing orders.

  """

pub fn with_tool(scene: fn()) {
  scenarios.run(main, autostart: false, files: [("corner.json", corner)], scene)
}

// Runs the program, and returns what it prints with single spaces between the columns.
pub fn printed_lines(arguments: Str, file: Str) -> List<Text> {
  run = run_command(arguments, input: file)
  expect run.exit_code == 0 and run.stderr.is_empty()
  run.stdout.lines().map(line => line.words().list().join(" "))
}

test "the bakery comes from a file or from standard input" with scenarios {
  with_tool(() => {
    expect run_command("corner.json") == CommandResult { stdout: corner_report }
    expect run_command("", input: corner) == CommandResult { stdout: corner_report }
    expect run_command("-", input: corner) == CommandResult { stdout: corner_report }
    expect run_command("--help").stdout.contains("--exact")
    expect run_command("--help").stdout.contains("--customers")
  })
}

test "--exact prints fractions" with scenarios {
  expected = """
    Bake 2 trays, using 3 of 3 oven spaces.

    Product        Trays  Baked  Ordered    Sold  Left over    Sells out
    pão de queijo      1      1        0   57/64       7/64        57/64
    roll               1      2        1  107/64      21/64        43/64
    sonho              0      0        0       0          0  not on sale

    Expected profit: 239/64
    Sold and left over are averages, and sold includes the standing orders.

    """
  with_tool(() => {
    expect run_command("corner.json --exact") == CommandResult { stdout: expected }
  })
}

test "a missing or mistaken file exits with 2" with scenarios {
  with_tool(() => {
    expect run_command("x")
      == CommandResult { exit_code: 2, stderr: "trays: \"x\": no such file or folder\n" }
    expect run_command("", input: "\{}")
      == CommandResult { exit_code: 2, stderr: "trays: oven_space: is needed\n" }
  })
}

test "lost output exits with 3" with scenarios {
  with_tool(() => {
    process = start_command("corner.json")
    process.close_output()
    expect process.wait_for_exit(1m) == 3
  })
}
