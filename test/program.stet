// How every script runs the built program, $PROGRAM, and compares what it prints. A script starts
// in an empty folder.
import error
import exec
import io
import json
import ./reference { Bakery }

pub data Options {
  with_customers: Bool = false,
  is_piped: Bool = false,  // to its standard input, and not saved as a file
  time_limit: Duration = 1m,
}

pub data Outcome { exit_code: Int = 0, stdout: Text = "", stderr: Text = "" }

// Fails if the program runs out of time.
pub fn run(file: [u8], options: Options = Options {}) -> Outcome {
  program: Path = "{Env.get("PROGRAM") else panic("stet sets PROGRAM")}"
  without_input: Command = if options.with_customers {
    "{program} --customers"
  } else {
    "{program}"
  }

  ended = if options.is_piped {
    start = exec.Start { input_permit: exec.any_input() }
    exec.run(without_input, start, timeout: options.time_limit, input: file)
  } else {
    io.save("bakery.json", file)
    exec.run("{without_input} bakery.json", timeout: options.time_limit)
  }

  Outcome {
    exit_code: ended.code(),
    stdout: ended.unchecked_output.utf8_lossy(),
    stderr: ended.error.utf8_lossy(),
  }
}

pub fn expect_report(name: Str, bakery: Bakery, report: Str, options: Options = Options {}) {
  expect_outcome(name, json.encode(bakery), Outcome { stdout: report }, options)
}

pub fn expect_outcome(name: Str, file: [u8], expected: Outcome, options: Options = Options {}) {
  Console.print(name)
  actual = run(file, options)
  if actual != expected {
    Console.print("Expected {expected.shown()}\nBut got {actual.shown()}")
    fail error.other("{name}: the program printed something else")
  }
}

fn Outcome.shown(self) -> Text { "exit code {@exit_code}, and:\n{@stdout}{@stderr}" }
