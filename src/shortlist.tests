import big { Integer }
import ./bakery { Crowd, Money, Preference, Product }
import ./forecast
import ./samples { Sketch, corner_bakery }

fn expect_bounds_hold(shop: Bakery) {
  candidates = samples.all_mixes(shop)
  for at, bounds in profit_bounds(shop, candidates) {
    exact = forecast.of_mix(shop, candidates[at])
    profit = exact.profit_cents.mul_int(scale_of(shop))
    expect Integer.from_i128(bounds.low).mul(exact.denominator).compare(profit) <= 0
    expect Integer.from_i128(bounds.high).mul(exact.denominator).compare(profit) >= 0
  }
}

test "the exact profit lies within the bounds" (sketch: Sketch) {
  expect_bounds_hold(sketch.build())
}

test "the bounds hold for a long morning, with huge prices and lopsided odds" {
  var shop = corner_bakery()
  shop.oven_space = 8
  shop.crowds = [Crowd { customers: 300, odds: 7 }, Crowd { customers: 3, odds: 999_999_937 }]
  shop.products[0].price = 999_999_999.99
  shop.products[1].tray_cost = 999_999_999.97
  shop.preferences[2].odds = each(3, 1_000_000_000)
  expect_bounds_hold(shop)
}

test "a clear winner is the only contender" {
  shop = corner_bakery()
  expect contenders(shop, samples.all_mixes(shop)) == [[1, 1, 0, 0]]
}

// Wide bounds would be just as true, and would leave every mix to be forecast.
test "a long morning's bounds are within a thousandth of a cent" {
  shop = Bakery { ..corner_bakery(), crowds: [Crowd { customers: 300, odds: 1 }] }
  for bounds in profit_bounds(shop, samples.all_mixes(shop)) {
    expect (bounds.high - bounds.low) * 1000 < scale_of(shop)
  }
}

// A full table would have 151^4 shelves.
test "a few customers who buy in bulk get a shortlist too" {
  shop = Bakery {
    oven_space: 4,
    products: List.filled(4, Product { name: "roll", tray_size: 200, tray_cost: 1, price: 1 }),
    crowds: [Crowd { customers: 3, odds: 1 }],
    preferences: List.filled_by(4, favorite => Preference { favorite, quantity: 50, odds: 1 }),
  }

  expect contenders(shop, mixes.candidates(shop, [1; 4])) == [[1; 4]]
}
