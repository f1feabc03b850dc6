// Writes a forecast out for the baker. This is the only place where a figure is rounded.
import big { Integer }
import unicode
import ./bakery { Bakery, Count, ProductId }
import ./customers { Headcount, Turnout }
import ./forecast { Forecast }
import ./mixes

part proofs/report

pub type Precision = rounded | exact

pub fn text(bakery: Bakery, plan: Forecast, precision: Precision) -> Text {
  proved require forecast.is_exact(bakery, plan), forecast.adds_up(bakery, plan)

  var rows: List<List<Text>> = [
    ["Product", "Trays", "Baked", "Ordered", "Sold", "Left over", "Sells out"],
  ]

  for id in 0..bakery.products.size { rows.push(row(bakery, plan, id, precision)) }

  trays = tray_count(plan.mix.sum(count => Int(count)))
  space = mixes.space_used(bakery, plan.mix)
  table = unicode.format_table(rows, [:left, :right, :right, :right, :right, :right, :right])
  profit = amount(plan.profit_cents, plan.denominator.mul_int(100), precision)
  summary = """
    Bake {trays}, using {space} of {bakery.oven_space} oven spaces.

    {table}
    Expected profit: {profit}
    Sold and left over are averages, and sold includes the standing orders.

    """
  turnout = plan.turnout else return summary
  "{summary}\n{customers_table(bakery, turnout, plan.denominator, precision)}"
}

// `with_noun` would write 1,202, which many bakers read as a little over one.
pub fn tray_count(trays: Int) -> Text {
  if trays == 1 { "1 tray" } else { "{trays} trays" }
}

fn customers_table(
  bakery: Bakery,
  turnout: Turnout,
  denominator: Integer,
  precision: Precision,
) -> Text {
  var rows: List<List<Text>> = [["Favorite", "Came", "Served", "Switched", "Short", "Nothing"]]
  for id, product in bakery.products {
    rows.push(headcount_row(product.name, turnout.by_favorite[id], denominator, precision))
  }

  rows.push(headcount_row("Everyone", turnout.everyone, denominator, precision))
  unicode.format_table(rows, [:left, :right, :right, :right, :right, :right])
}

fn headcount_row(
  name: Str,
  count: Headcount,
  denominator: Integer,
  precision: Precision,
) -> List<Text> {
  claim result.size == 6, result[0] == name

  // Each figure is rounded from its own exact value.
  claim if precision is :rounded and denominator.value() > 0 {
    result[1] == two_places(nearest(count.came.value(), denominator.value(), 100))
      and result[2] == two_places(nearest(count.served.value(), denominator.value(), 100))
      and result[3] == two_places(nearest(count.switched.value(), denominator.value(), 100))
      and result[4] == two_places(nearest(count.short.value(), denominator.value(), 100))
      and result[5] == two_places(nearest(count.nothing.value(), denominator.value(), 100))
  }

  [
    name,
    amount(count.came, denominator, precision),
    amount(count.served, denominator, precision),
    amount(count.switched, denominator, precision),
    amount(count.short, denominator, precision),
    amount(count.nothing, denominator, precision),
  ]
}

// The nearest number of 1/scale units, where a half goes to the even side.
spec fn nearest(numerator: Int, denominator: Int, scale: Int) -> Int {
  if denominator <= 0 { return 0 }
  below = (numerator * scale).floor_div(denominator)
  twice_the_rest = 2 * (numerator * scale - below * denominator)
  if twice_the_rest < denominator or (twice_the_rest == denominator and below % 2 == 0) {
    below
  } else {
    below + 1
  }
}

// How a number of hundredths is written, such as -0.05.
spec fn two_places(hundredths: Int) -> [u8] {
  size = hundredths.abs()
  sign: [u8] = if hundredths < 0 { ['-'] } else { [] }
  sign
    + signed_decimal(size / 100)
    + ['.']
    + signed_decimal(size / 10 % 10)
    + signed_decimal(size % 10)
}

fn row(bakery: Bakery, plan: Forecast, id: ProductId, precision: Precision) -> List<Text> {
  proved require id < bakery.products.size,
    forecast.is_exact(bakery, plan),
    forecast.adds_up(bakery, plan)
  spec product = bakery.products[id]
  spec baked = plan.mix[id] * product.tray_size
  spec sold = nearest(plan.outlooks[id].sold.value(), plan.denominator.value(), 100)
  claim result.size == 7, result[0] == product.name, result[1] == signed_decimal(plan.mix[id])
  claim result[2] == signed_decimal(baked), result[3] == signed_decimal(product.standing_order)

  // The rounded sales are the forecast's, and the rounded leftovers are the rest of what's baked.
  claim if precision is :rounded {
    result[4] == two_places(sold) and result[5] == two_places(100 * baked - sold)
  }

  ordered = bakery.products[id].standing_order
  outlook = plan.outlooks[id]
  proof roundings_add_up(
    outlook.sold.value(),
    outlook.left_over.value(),
    plan.denominator.value(),
    baked,
  )
  [
    bakery.products[id].name,
    "{plan.mix[id]}",
    "{outlook.baked}",
    "{ordered}",
    amount(outlook.sold, plan.denominator, precision),
    amount(outlook.left_over, plan.denominator, precision),
    if outlook.baked > ordered {
      chance(outlook.sell_out_chance, plan.denominator, precision)
    } else {
      "not on sale"
    },
  ]
}

fn amount(numerator: Integer, denominator: Integer, precision: Precision) -> Text {
  claim if precision is :rounded and denominator.value() > 0 {
    result == two_places(nearest(numerator.value(), denominator.value(), 100))
  }

  match precision {
    :exact => fraction(numerator, denominator)
    :rounded => with_point(rounded(numerator, denominator, 100), places: 2)
  }
}

// Only what's impossible shows as 0%, and only what's certain as 100%.
fn chance(numerator: Integer, denominator: Integer, precision: Precision) -> Text {
  if precision is :exact { return fraction(numerator, denominator) }
  if numerator.is_zero() { return "0%" }
  if numerator == denominator { return "100%" }
  thousandths = rounded(numerator, denominator, 1000)
  match thousandths.to_int() {
    some(0) => "<0.1%"
    some(1000) => ">99.9%"
    else => "{with_point(thousandths, places: 1)}%"
  }
}

// Returns a fraction in units of 1/scale. Halves go to the even side, so that sales and leftovers
// still add up once they're rounded.
fn rounded(numerator: Integer, denominator: Integer, scale: Int) -> Integer {
  claim if denominator.value() > 0 {
    result.value() == nearest(numerator.value(), denominator.value(), scale)
  }

  numerator.mul_int(scale).div_rounded(denominator, :half_even) else panic("the odds aren't all 0")
}

fn with_point(units: Integer, places: Count) -> Text {
  claim if places == 2 { result == two_places(units.value()) }

  proof last_two_digits(units.magnitude.value())
  digits = units.magnitude.decimal().pad_start(places + 1, '0')
  point = digits.size - places
  sign = if units.negative { "-" } else { "" }
  "{sign}{digits[..point]}.{digits[point..]}"
}

// Writes a fraction in its lowest terms.
fn fraction(numerator: Integer, denominator: Integer) -> Text {
  common = numerator.magnitude.gcd(denominator.magnitude).to_integer()
  top = rounded(numerator, common, 1)
  bottom = rounded(denominator, common, 1)
  if bottom.to_int() == 1 { "{top}" } else { "{top}/{bottom}" }
}
