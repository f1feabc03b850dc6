// Finds how many trays of each product could possibly be worth baking, which keeps the search small
// however roomy the oven is.
//
// One more item on the shelf changes nothing until the product would have sold out, and then adds
// at most its own price to the takings. So a tray earns the most when its product is the only one
// on sale, and earns no more than the tray before it. One that doesn't pay even then never does.
import ./bakery { Bakery, ProductId, max_products }
import ./forecast
import ./mixes { Mix }

pub fn most_worth_baking(bakery: Bakery) -> Mix {
  var limits: Mix = [0; max_products]
  for id in 0..bakery.products.size { limits[id] = most_trays(bakery, id) }
  limits
}

fn most_trays(bakery: Bakery, id: ProductId) -> Int {
  // Without the other standing orders, nothing else has to be baked.
  var alone = bakery
  for other, edit product in alone.products {
    if other != id { product.standing_order = 0 }
  }

  var mix = mixes.smallest(alone)
  room = mixes.room_for(bakery, mixes.smallest(bakery), id)
  if room <= 0 { return mix[id] }

  var profit = forecast.of_mix(alone, mix).profit_cents
  for _ in 0..room {
    mix[id] += 1
    with_tray = forecast.of_mix(alone, mix).profit_cents
    if with_tray.compare(profit) <= 0 { return mix[id] - 1 }
    profit = with_tray
  }

  mix[id]
}
