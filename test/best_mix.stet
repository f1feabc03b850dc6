// Checks that the built program finds the best mix within a minute on mornings of a real size: some
// that the other scripts pin, and random ones. Given a file, it checks just that one. It uses none
// of the program's code.
import error
import io
import json
import ./mornings
import ./program
import ./random_mornings { Kind }
import ./reference { Bakery, Trays }

// The reference works in floats, which are good to far less than this.
const float_error = 1e-6

fn main() {
  if Env.args() is [file] { return check(file, mornings.parse(io.read("{file}"))) }

  check("padaria.json", mornings.parse(mornings.padaria_file))
  check("by_the_bag.json with twice the crowd", mornings.busy_by_the_bag(oven_space: 24))

  // slow/run.sh gives the busy morning its whole oven.
  check("busy.json in a smaller oven", Bakery { ..mornings.busy(), oven_space: 11 })

  for kind in Kind.all {
    for seed in 0..kind.count {
      name = "{kind.name}, seed {seed}"
      bakery = random_mornings.draw(kind, seed)
      if kind is :two_flavors { check_flavors(name, bakery) } else { check(name, bakery) }
    }
  }
}

// Too many mixes tie for the reference. But the tie goes to one that has none of a pair's first
// flavor, so the answer has to be the same as if that flavor couldn't be baked.
fn check_flavors(name: Str, bakery: Bakery) {
  var one_flavor = bakery
  for id, edit product in one_flavor.products {
    if bakery.products[id + 1..].any(later => later.price == product.price) {
      product.max_trays = 0
    }
  }

  check(name, one_flavor)
  if recommendation(bakery) != recommendation(one_flavor) {
    fail wrong(name, bakery, "a second flavor changes the answer")
  }
}

fn check(name: Str, bakery: Bakery) {
  (trays, printed_profit) = recommendation(bakery)
  rivals = reference.mixes_that_may_earn(bakery, printed_profit - 0.01)
  at = rivals.find(trays) else fail wrong(name, bakery, "{trays} isn't allowed, or can't earn that")
  profits = reference.profits(bakery, rivals)
  if (profits[at] - printed_profit).abs() > 0.005 + float_error {
    fail wrong(name, bakery, "{trays} earns {profits[at]}, and not {printed_profit}")
  }

  if profits.find_where(profit => profit > profits[at] + float_error) is some(better) {
    fail wrong(name, bakery, "{rivals[better]} earns more than {trays}")
  }

  Console.print("{name}: {trays} is the best of {rivals.size} that could come close")
}

fn wrong(name: Str, bakery: Bakery, reason: Str) -> error.Error {
  Console.print(json.encode(bakery))
  error.other("{name}: {reason}")
}

// Runs the program, and reads the mix and the profit off its report.
fn recommendation(bakery: Bakery) -> (Trays, F64) {
  outcome = program.run(json.encode(bakery))
  if outcome.exit_code != 0 {
    fail wrong("exit code {outcome.exit_code}", bakery, outcome.stderr)
  }

  lines = outcome.stdout.lines()

  var trays = [0; 4]
  for id, product in bakery.products {
    trays[id] = number_after(product.name, lines).to_int() else panic("trays are whole")
  }

  (trays, number_after("Expected profit:", lines).to_float() else panic("a profit is a number"))
}

fn number_after(label: Str, lines: [Str]) -> Text {
  rest = lines.filter_map(line => line.strip_prefix(label)).first() else panic("a line is missing")
  rest.words().first() else panic("a figure is missing")
}
