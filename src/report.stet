// Writes a forecast out for the baker. This is the only place where a figure is rounded.
import big { Integer }
import unicode
import ./bakery { Bakery, Count }
import ./forecast { Forecast }
import ./mixes

pub type Precision = rounded | exact

pub fn text(bakery: Bakery, plan: Forecast, precision: Precision) -> Text {
  var rows: List<List<Text>> = [
    ["Product", "Trays", "Baked", "Ordered", "Sold", "Left over", "Sells out"],
  ]

  for id, product in bakery.products {
    outlook = plan.outlooks[id]
    is_on_sale = outlook.baked > product.standing_order
    rows.push([
      product.name,
      "{plan.mix[id]}",
      "{outlook.baked}",
      "{product.standing_order}",
      amount(outlook.sold, plan.denominator, precision),
      amount(outlook.left_over, plan.denominator, precision),
      if is_on_sale {
        chance(outlook.sell_out_chance, plan.denominator, precision)
      } else {
        "not on sale"
      },
    ])
  }

  trays = plan.mix.sum(count => Int(count)).with_noun("tray", "trays")
  space = mixes.space_used(bakery, plan.mix)
  table = unicode.format_table(rows, [:left, :right, :right, :right, :right, :right, :right])
  profit = amount(plan.profit_cents, plan.denominator.mul_int(100), precision)
  """
    Bake {trays}, using {space} of {bakery.oven_space} oven spaces.

    {table}
    Expected profit: {profit}
    Sold and left over are averages, and sold includes the standing orders.

    """
}

fn amount(numerator: Integer, denominator: Integer, precision: Precision) -> Text {
  match precision {
    :exact => fraction(numerator, denominator)
    :rounded => with_point(rounded(numerator, denominator, 100), places: 2)
  }
}

// Only what's impossible shows as 0%, and only what's certain as 100%.
fn chance(numerator: Integer, denominator: Integer, precision: Precision) -> Text {
  if precision is :exact { return fraction(numerator, denominator) }
  if numerator.is_zero() { return "0%" }
  if numerator == denominator { return "100%" }
  thousandths = rounded(numerator, denominator, 1000)
  match thousandths.to_int() {
    some(0) => "<0.1%"
    some(1000) => ">99.9%"
    else => "{with_point(thousandths, places: 1)}%"
  }
}

// Returns a fraction in units of 1/scale. Halves go to the even side, so that sales and leftovers
// still add up once they're rounded.
fn rounded(numerator: Integer, denominator: Integer, scale: Int) -> Integer {
  numerator.mul_int(scale).div_rounded(denominator, :half_even) else panic("the odds aren't all 0")
}

fn with_point(units: Integer, places: Count) -> Text {
  digits = units.magnitude.decimal().pad_start(places + 1, '0')
  point = digits.size - places
  sign = if units.negative { "-" } else { "" }
  "{sign}{digits[..point]}.{digits[point..]}"
}

// Writes a fraction in its lowest terms.
fn fraction(numerator: Integer, denominator: Integer) -> Text {
  common = numerator.magnitude.gcd(denominator.magnitude).to_integer()
  top = rounded(numerator, common, 1)
  bottom = rounded(denominator, common, 1)
  if bottom.to_int() == 1 { "{top}" } else { "{top}/{bottom}" }
}
