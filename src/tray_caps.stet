// Finds each product's cap: the most trays of it that could possibly be worth baking. That keeps
// the search small however roomy the oven is. A cap is only a shortcut, and never changes the
// answer as the baker's own limit, `max_trays`, does.
//
// One more item on the shelf changes nothing until the product would have sold out, and then adds
// at most its own price to the takings. So a tray earns the most when its product is the only one
// on sale, and earns no more than the tray before it. One that doesn't pay even then never does.
import big { Integer }
import ./bakery { Bakery, Count, Crowd, Preference, ProductId, max_products }
import ./counter { Shelf }
import ./forecast { all_mornings, expected }
import ./mixes { Mix, is_allowed, on_sale, with_count }
import ./ranking { profit_from, profit_of }
import ./sequences { after_visit, led_by, over_crowds, over_sequences }

part proofs/tray_caps

// Any allowed mix with more trays of this product could drop one, and would earn no less.
pub spec fn is_enough(bakery: Bakery, id: ProductId, cap: Count) -> Bool {
  every mix: Mix {
    if is_allowed(bakery, mix) and mix[id] > cap {
      fewer = with_count(mix, id, mix[id] - 1)
      is_allowed(bakery, fewer) and profit_of(bakery, fewer) >= profit_of(bakery, mix)
    }
  }
}

pub fn most_worth_baking(bakery: Bakery) -> Mix {
  claim every id in 0..bakery.products.size { is_enough(bakery, id, result[id]) }

  var caps: Mix = [0; max_products]
  for id in 0..bakery.products.size { caps[id] = most_trays(bakery, id) }
  caps
}

fn most_trays(bakery: Bakery, id: ProductId) -> Count {
  proved require id < bakery.products.size
  claim is_enough(bakery, id, result)

  alone = with_one_order(bakery, id)
  var mix = mixes.smallest(alone)
  room = mixes.room_for(bakery, mixes.smallest(bakery), id)
  proof room_is_a_cap(bakery, mixes.smallest(bakery), id, room)
  spec first = mix[id]
  prove first == mixes.smallest(bakery)[id]
  if room <= 0 { return mix[id] }

  var profit = forecast.of_mix(alone, mix).profit_cents
  for added in 0..room {
    invariant has_only(id, mix), mix[id] == first + added, profit.value() == profit_of(alone, mix)

    spec fewer = mix
    mix[id] += 1
    with_tray = forecast.of_mix(alone, mix).profit_cents
    if with_tray.compare(profit) <= 0 {
      proof never_pays(bakery, alone, id, fewer, mix)
      return mix[id] - 1
    }

    profit = with_tray
  }

  mix[id]
}

// These trays of one product earn no more than this, whatever is baked beside them.
pub spec fn is_most_from(bakery: Bakery, id: ProductId, trays: Count, most: Int) -> Bool {
  every mix: Mix {
    if mix[id] == trays { profit_from(bakery, mix, id) <= most }
  }
}

// Returns what these trays earn if their product is the only one on sale.
pub fn profit_alone(bakery: Bakery, id: ProductId, trays: Count) -> Integer {
  proved require id < bakery.products.size,
    trays * bakery.products[id].tray_size >= bakery.products[id].standing_order
  claim is_most_from(bakery, id, trays, result.value())

  alone = with_one_order(bakery, id)
  var lone: Mix = [0; max_products]
  lone[id] = trays
  proof only_one_earns(alone, id, lone)
  prove every mix: Mix {
    if mix[id] == trays { profit_from(bakery, mix, id) <= profit_from(alone, lone, id) }
  } by {
    sells_most_alone(bakery, alone, id, lone, mix)
  }

  forecast.of_mix(alone, lone).profit_cents
}

// Without the other standing orders, nothing else has to be baked.
fn with_one_order(bakery: Bakery, id: ProductId) -> Bakery {
  claim has_one_order(bakery, id, result)

  var alone = bakery
  for other, edit product in alone.products {
    if other != id { product.standing_order = 0 }
  }

  alone
}
