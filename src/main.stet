// trays [FILE] [--exact] [--customers]
import cli
import io
import system
import ./bakery_file
import ./mixes
import ./planner
import ./report

// Chooses tomorrow's mix of trays by exact expected profit. FILE describes the bakery in JSON, as
// README.md shows. Without it, standard input is read.
data Options {
  file: cli.FileOrDash?,
  exact: Bool,      // print exact fractions in place of rounded figures
  customers: Bool,  // add a table of what becomes of the customers
}

Options is cli.Cli { file as "FILE" }

fn recommendation(options: Options) -> Text {
  bakery = bakery_file.parse(io.reader_or_stdin(options.file?.path()).read_all())
  plan = planner.recommend(bakery, with_turnout: options.customers)
  report.text(bakery, plan, if options.exact { :exact } else { :rounded })
}

fn stop(exit_code: u8, message: Str) -> u8 {
  io.report(exit_code, "trays: {system.unquoted_line(message)}")
}

fn main() -> u8 {
  options = cli.read<Options>("trays") catch e { return cli.report(e) }
  output = recommendation(options) catch e {
    return match e {
      mixes.OvenTooSmall(oven) => stop(
        1,
        "the standing orders need an oven_space of {oven.needed}, but it's {oven.available}",
      )
      mixes.TooFewTrays(trays) => stop(
        1,
        "the standing order for \"{trays.name}\" needs {report.tray_count(trays.needed)}, "
          + "but products[{trays.id}].max_trays is {trays.available}",
      )
      bakery_file.Mistake(mistake) => stop(2, "{mistake.place}: {mistake.reason}")
      io.Error(reason) => stop(2, "{reason}")
    }
  }

  io.write_stdout(output) catch e { return stop(3, "the output is incomplete: {e}") }

  0
}
