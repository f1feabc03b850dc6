// The report that the model expects, with single spaces between its columns. Like the model, it
// calls none of the program's code.
import ./bakery { Bakery }
import ./model

pub fn lines(bakery: Bakery, is_exact: Bool) -> List<Text> {
  mix = model.best_mix(bakery)
  expected = model.expected(bakery, mix)
  trays = if mix.sum() == 1 { "1 tray" } else { "{mix.sum()} trays" }
  var report: List<Text> = [
    "Bake {trays}, using {model.space(bakery, mix)} of {bakery.oven_space} oven spaces.",
    "",
    "Product Trays Baked Ordered Sold Left over Sells out",
  ]

  for id, product in bakery.products {
    baked = mix[id] * product.tray_size
    sold = amount(expected.sold[id], expected.mornings, is_exact)
    left_over = amount(expected.left_over[id], expected.mornings, is_exact)
    sells_out = if baked == product.standing_order {
      "not on sale"
    } else if is_exact {
      fraction(expected.sold_out[id], expected.mornings)
    } else {
      percent(expected.sold_out[id], expected.mornings)
    }

    counts = "{mix[id]} {baked} {product.standing_order}"
    report.push("{product.name} {counts} {sold} {left_over} {sells_out}")
  }

  report + [
    "",
    "Expected profit: {amount(expected.profit_cents, expected.mornings * 100, is_exact)}",
    "Sold and left over are averages, and sold includes the standing orders.",
  ]
}

// What --customers adds to those lines.
pub fn customer_lines(bakery: Bakery, is_exact: Bool) -> List<Text> {
  expected = model.expected(bakery, model.best_mix(bakery))
  var report: List<Text> = ["", "Favorite Came Served Switched Short Nothing"]
  for id, product in bakery.products {
    figures = expected.people[id].map(people => amount(people, expected.mornings, is_exact))
    report.push("{product.name} {figures.join(" ")}")
  }

  totals = List.filled_by(5, column => expected.people.sum(row => row[column]))
  figures = totals.map(people => amount(people, expected.mornings, is_exact))
  report + ["Everyone {figures.join(" ")}"]
}

fn amount(top: Int, bottom: Int, is_exact: Bool) -> Text {
  if is_exact { return fraction(top, bottom) }
  hundredths = nearest(top.abs() * 100, bottom)
  sign = if top < 0 and hundredths > 0 { "-" } else { "" }
  "{sign}{hundredths / 100}.{(hundredths % 100).zero_pad(2)}"
}

fn percent(top: Int, bottom: Int) -> Text {
  match nearest(top * 1000, bottom) {
    0 => if top == 0 { "0%" } else { "<0.1%" }
    1000 => if top == bottom { "100%" } else { ">99.9%" }
    tenths => "{tenths / 10}.{tenths % 10}%"
  }
}

fn nearest(top: Int, bottom: Int) -> Int {
  below = top / bottom
  twice_the_rest = 2 * (top % bottom)
  if twice_the_rest == bottom { below + below % 2 } else { below + Int(twice_the_rest > bottom) }
}

fn fraction(top: Int, bottom: Int) -> Text {
  common = top.abs().gcd(bottom)
  if common == bottom { "{top / common}" } else { "{top / common}/{bottom / common}" }
}
