import ./samples { corner_bakery }

fn whole(n: Int) -> Integer { Integer.from_int(n) }

test "an amount has two places, or is a fraction in its lowest terms" {
  expect amount(whole(2), whole(3), :rounded) == "0.67"
  expect amount(whole(-1), whole(20), :rounded) == "-0.05"
  expect amount(whole(-1), whole(1000), :rounded) == "0.00"
  expect amount(whole(2400), whole(2), :rounded) == "1200.00"
  expect amount(whole(-6), whole(8), :exact) == "-3/4"
  expect amount(whole(16), whole(8), :exact) == "2"
  expect amount(whole(0), whole(8), :exact) == "0"
}

test "a chance is never rounded to a certainty" {
  shown = [0, 1, 10, 3333, 9990, 9999, 10_000].map(n => chance(whole(n), whole(10_000), :rounded))
  expect shown.join(" ") == "0% <0.1% 0.1% 33.3% 99.9% >99.9% 100%"
}

test "printed sales and leftovers add up, even when both end in a half" {
  sold = each(0..=400)
  printed = [sold, 400 - sold].map(n => amount(whole(n), whole(200), :rounded))
  expect printed.sum(figure => figure.replace(".", "").to_int() else panic("a number")) == 200
}

test "a name can't break the table or reach the terminal" {
  var shop = corner_bakery()
  shop.products[0].name = "a\n\u{1b}[2J"
  expect text(shop, forecast.of_mix(shop, [1, 1, 0, 0]), :rounded)
    .contains("\na\u{fffd}\u{fffd}[2J ")
}
