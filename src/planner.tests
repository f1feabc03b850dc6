import ./bakery { Crowd, Money, PositiveCount, Preference, Product }
import ./model
import ./samples { Sketch, UpToThree, corner_bakery }

// Products that differ only in name. A tray holds one item, which sells for 3.
fn plain_products() -> List<Product> {
  ["a", "b", "c"].map(name => Product { name, tray_size: 1, tray_cost: 1, price: 3 })
}

test "the cheese bread earns its place in the corner bakery's oven" {
  expect recommend(corner_bakery()).mix == [1, 1, 0, 0]
}

test "a product that's nobody's favorite is baked if people settle for it" {
  var products = plain_products()
  products[0].tray_cost = 2.5
  shop = Bakery {
    oven_space: 9,
    products,
    crowds: [Crowd { customers: 4, odds: 1 }],
    preferences: [Preference { favorite: 0, second_choice: 2, odds: 1 }],
  }

  expect recommend(shop).mix == [0, 0, 4, 0]
}

test "standing orders are baked even at a loss, and nothing else is" {
  var shop = corner_bakery()
  for edit product in shop.products { product.tray_cost = 100 }
  expect recommend(shop).mix == [0, 1, 0, 0]
  expect recommend(shop).profit_cents.sign() == -1
}

test "an order that needs too many trays is refused at once, however large the morning" {
  var shop = Bakery { ..corner_bakery(), oven_space: 1_000_000_000 }
  shop.crowds = [Crowd { customers: 1_000_000_000, odds: 1 }]
  shop.products[1].max_trays = 0
  expect recommend(shop) fails mixes.TooFewTrays { id: 1, .. }
}

test "a tie goes to less oven space, and then to fewer trays of the earlier products" {
  var shop = Bakery {
    oven_space: 2,
    products: plain_products(),
    crowds: [Crowd { customers: 1, odds: 1 }],
    preferences: [Preference { favorite: 0, second_choice: 1, odds: 1 }],
  }

  expect recommend(shop).mix == [0, 1, 0, 0]
  shop.products[1].tray_space = 2
  expect recommend(shop).mix == [1, 0, 0, 0]
}

test "a tie doesn't depend on the order in which the mixes are forecast" {
  shop = Bakery {
    oven_space: 2,
    products: plain_products(),
    crowds: [Crowd { customers: 1, odds: 1 }],
    preferences: [Preference { favorite: 0, second_choice: 1, odds: 1 }],
  }

  tied: List<Mix> = [[1, 0, 0, 0], [0, 1, 0, 0]]
  forecasts = tied.map(mix => forecast.of_mix(shop, mix))
  expect best_of(shop, forecasts).mix == [0, 1, 0, 0]
  expect best_of(shop, forecasts.reversed()).mix == [0, 1, 0, 0]
}

// The one item goes unsold only if nobody asks for it. That's about one chance in 10^25 for a, and
// one in 10^19 for the others, so every float of the profit is the same.
test "a difference that's too small for a float still decides" {
  shop = Bakery {
    oven_space: 1,
    products: plain_products(),
    crowds: [Crowd { customers: 120, odds: 1 }],
    preferences: [
      Preference { favorite: 0, odds: 5 },
      Preference { favorite: 1, odds: 4 },
      Preference { favorite: 2, odds: 4 },
    ],
  }

  expect recommend(shop).mix == [1, 0, 0, 0]
}

test "the recommendation is the best of every mix that the model tries" (sketch: Sketch) {
  shop = sketch.build()
  expect samples.for_model(recommend(shop).mix) == model.best_mix(shop)
}

// The oven is roomy, so that it's the limits that bind. They may be too low for a standing order.
test "under any limits, the recommendation is the model's, or there's no mix to bake" (
  sketch: Sketch,
  limits: [UpToThree; 4],
) {
  var shop = sketch.build()
  shop.oven_space += 3
  for edit crowd in shop.crowds { crowd.customers = min(crowd.customers, 4) }
  for id, edit product in shop.products { product.max_trays = limits[id] }

  if model.allowed_mixes(shop).is_empty() {
    expect recommend(shop) fails mixes.TooFewTrays { .. }
    return
  }

  expect samples.for_model(recommend(shop).mix) == model.best_mix(shop)
}

// These mornings are too long for the model, and roomy enough for the tray caps to matter.
test "the shortcuts lose nothing against forecasting every mix" (sketch: Sketch) {
  var shop = sketch.build()
  shop.oven_space += 3
  for edit crowd in shop.crowds { crowd.customers = crowd.customers * 2 + 1 }

  forecasts = samples.all_mixes(shop).map(mix => forecast.of_mix(shop, mix))
  expect recommend(shop) == best_of(shop, forecasts)
}

test "the ceilings lose nothing when every mix is a contender" (sketch: Sketch) {
  var shop = sketch.build()
  shop.oven_space += 2
  candidates = samples.all_mixes(shop)
  expect best_contender(shop, candidates, true) == best_forecast(shop, candidates, true)
}

// Nobody comes and trays are free, so every mix and every ceiling earns 0.
test "a mix whose ceiling only equals the leader's profit may still win the tie" {
  var shop = Bakery { ..corner_bakery(), oven_space: 2, products: plain_products() }
  shop.crowds = [Crowd { customers: 0, odds: 1 }]
  for edit product in shop.products { product.tray_cost = 0 }
  expect best_contender(shop, samples.all_mixes(shop).reversed(), false).mix == [0; 4]
}

// The proofs say nothing of a run that panics, as it would if an amount didn't fit its scale.
test "the best mix is found however large or lopsided the numbers are" (
  sketch: Sketch,
  prices: [Money; 4],
  costs: [Money; 4],
  odds: [PositiveCount; 6],
) {
  var shop = sketch.build()
  for id, edit product in shop.products {
    (product.price, product.tray_cost) = (prices[id], costs[id])
  }

  for at, edit crowd in shop.crowds { crowd.odds = odds[at] }
  for at, edit preference in shop.preferences { preference.odds = odds[3 + at] }

  forecasts = samples.all_mixes(shop).map(mix => forecast.of_mix(shop, mix))
  expect recommend(shop) == best_of(shop, forecasts)
}

test "the largest standing orders and costs fit the finest scale" {
  var products = plain_products() + [plain_products()[0]]
  for edit product in products {
    (product.standing_order, product.tray_cost, product.price) = (250_000_000, 1_000_000_000, 0.01)
  }

  shop = Bakery { ..corner_bakery(), oven_space: 1_000_000_000, products }
  expect recommend(shop).mix == [250_000_000; 4]
}
