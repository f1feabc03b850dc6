// Two pairs of shelves are followed through the same customers. In each, one shelf has a tray more
// of a product than the other. The pair that has only that product never gains less by the tray.
part of tray_caps

spec data Pair { fewer: Shelf, more: Shelf }

spec fn Pair.after(self, preference: Preference) -> Pair {
  Pair { fewer: after_visit(preference, @fewer), more: after_visit(preference, @more) }
}

// The lone pair is nearer to selling out, and has no more of its extra tray left.
spec fn is_ahead(id: ProductId, lone: Pair, mixed: Pair) -> Bool {
  lone.fewer[id] <= mixed.fewer[id] and every other in 0..max_products {
    0 <= lone.more[other] - lone.fewer[other] <= mixed.more[other] - mixed.fewer[other]
      and (other == id or lone.more[other] == 0)
  }
}

// This is the heart of it. The mixed pair only sells an item of its extra tray once the rest has
// run out, and by then the lone pair is selling its own.
proof fn stays_ahead(id: ProductId, lone: Pair, mixed: Pair, preference: Preference) {
  require is_ahead(id, lone, mixed)
  claim is_ahead(id, lone.after(preference), mixed.after(preference))
}

// How much more of a product the fuller shelf has left over.
spec fn Pair.waste(self, preferences: [Preference], customers: Int, product: ProductId) -> Int {
  over_sequences(preferences, @more, customers, :left_over(product))
    - over_sequences(preferences, @fewer, customers, :left_over(product))
}

proof fn sequences_waste(
  preferences: [Preference],
  customers: Int,
  id: ProductId,
  lone: Pair,
  mixed: Pair,
  product: ProductId,
) {
  require is_ahead(id, lone, mixed)
  decreases (customers, 0)
  claim lone.waste(preferences, customers, product) <= mixed.waste(preferences, customers, product)

  if customers > 0 {
    leaders_waste(preferences, preferences, customers - 1, id, lone, mixed, product)
  }
}

proof fn leaders_waste(
  leaders: [Preference],
  preferences: [Preference],
  behind: Int,
  id: ProductId,
  lone: Pair,
  mixed: Pair,
  product: ProductId,
) {
  require is_ahead(id, lone, mixed)
  decreases (behind, leaders.size + 1)
  claim led_by(leaders, preferences, lone.more, behind, :left_over(product))
      - led_by(leaders, preferences, lone.fewer, behind, :left_over(product))
    <= led_by(leaders, preferences, mixed.more, behind, :left_over(product))
      - led_by(leaders, preferences, mixed.fewer, behind, :left_over(product))

  if leaders.last() is some(leader) {
    leaders_waste(leaders[..leaders.size - 1], preferences, behind, id, lone, mixed, product)

    // Whoever comes first, the same holds for those behind them.
    stays_ahead(id, lone, mixed, leader)
    sequences_waste(preferences, behind, id, lone.after(leader), mixed.after(leader), product)
  }
}

proof fn crowds_waste(
  crowds: [Crowd],
  preferences: [Preference],
  longest: Int,
  id: ProductId,
  lone: Pair,
  mixed: Pair,
  product: ProductId,
) {
  require is_ahead(id, lone, mixed), preferences.size > 0
  claim over_crowds(crowds, preferences, lone.more, longest, :left_over(product))
      - over_crowds(crowds, preferences, lone.fewer, longest, :left_over(product))
    <= over_crowds(crowds, preferences, mixed.more, longest, :left_over(product))
      - over_crowds(crowds, preferences, mixed.fewer, longest, :left_over(product))

  if crowds.last() is some(crowd) {
    crowds_waste(crowds[..crowds.size - 1], preferences, longest, id, lone, mixed, product)
    sequences_waste(preferences, crowd.customers, id, lone, mixed, product)
  }
}

// `alone` is the bakery with only this product's standing order.
spec fn has_one_order(bakery: Bakery, id: ProductId, alone: Bakery) -> Bool {
  alone.crowds == bakery.crowds
    and alone.preferences == bakery.preferences
    and alone.products.size == bakery.products.size
    and every other, product in bakery.products {
      alone.products[other].tray_size == product.tray_size
        and alone.products[other].tray_cost == product.tray_cost
        and alone.products[other].price == product.price
        and alone.products[other].standing_order
          == if other == id { product.standing_order } else { 0 }
    }
}

spec fn has_only(id: ProductId, mix: Mix) -> Bool {
  every other in 0..max_products { other == id or mix[other] == 0 }
}

// What a mix's last tray of one product adds to the profit from some product.
spec fn gain_from(bakery: Bakery, mix: Mix, id: ProductId, product: Int) -> Int {
  profit_from(bakery, mix, product)
    - profit_from(bakery, with_count(mix, id, max(mix[id] - 1, 0)), product)
}

proof fn gains_less(
  bakery: Bakery,
  alone: Bakery,
  id: ProductId,
  lone: Mix,
  mix: Mix,
  product: ProductId,
) {
  require id < bakery.products.size, has_one_order(bakery, id, alone), has_only(id, lone)
  require 0 < lone[id] <= mix[id]
  require (lone[id] - 1) * bakery.products[id].tray_size >= bakery.products[id].standing_order
  claim gain_from(bakery, mix, id, product) <= gain_from(alone, lone, id, product)

  if product < bakery.products.size {
    lone_fewer = with_count(lone, id, lone[id] - 1)
    fewer = with_count(mix, id, mix[id] - 1)
    a = Pair { fewer: on_sale(alone, lone_fewer), more: on_sale(alone, lone) }
    b = Pair { fewer: on_sale(bakery, fewer), more: on_sale(bakery, mix) }
    prove (lone[id] - 1) * bakery.products[id].tray_size
      <= (mix[id] - 1) * bakery.products[id].tray_size
    prove alone.largest_crowd() == bakery.largest_crowd()
    crowds_waste(bakery.crowds, bakery.preferences, bakery.largest_crowd(), id, a, b, product)

    size = bakery.products[product].tray_size
    forecast.sold_is_the_rest(alone, a.fewer, product, lone_fewer[product] * size)
    forecast.sold_is_the_rest(alone, a.more, product, lone[product] * size)
    forecast.sold_is_the_rest(bakery, b.fewer, product, fewer[product] * size)
    forecast.sold_is_the_rest(bakery, b.more, product, mix[product] * size)
    price = bakery.products[product].price.units
    prove price * (
      expected(alone, a.more, :left_over(product)) - expected(alone, a.fewer, :left_over(product))
    )
      <= price * (
        expected(bakery, b.more, :left_over(product))
          - expected(bakery, b.fewer, :left_over(product))
      )
    prove mix[product] - fewer[product] == lone[product] - lone_fewer[product]
  }
}

// A tray that doesn't pay when its product is the only one on sale never does, nor any after it.
proof fn never_pays(bakery: Bakery, alone: Bakery, id: ProductId, fewer: Mix, more: Mix) {
  require id < bakery.products.size, has_one_order(bakery, id, alone), has_only(id, more)
  require more[id] > 0, fewer == with_count(more, id, more[id] - 1)
  require fewer[id] * bakery.products[id].tray_size >= bakery.products[id].standing_order
  require profit_of(alone, more) <= profit_of(alone, fewer)
  claim is_enough(bakery, id, fewer[id])

  prove every mix: Mix {
    if is_allowed(bakery, mix) and mix[id] > fewer[id] {
      is_allowed(bakery, with_count(mix, id, mix[id] - 1))
        and profit_of(bakery, with_count(mix, id, mix[id] - 1)) >= profit_of(bakery, mix)
    }
  } by {
    mixes.space_changes(bakery, mix, id, mix[id] - 1)
    gains_less(bakery, alone, id, more, mix, 0)
    gains_less(bakery, alone, id, more, mix, 1)
    gains_less(bakery, alone, id, more, mix, 2)
    gains_less(bakery, alone, id, more, mix, 3)
    ranking.profit_by_product(bakery, mix)
    ranking.profit_by_product(bakery, with_count(mix, id, mix[id] - 1))
    ranking.profit_by_product(alone, more)
    ranking.profit_by_product(alone, fewer)
  }
}

// Here the extra tray is a product's whole stock.
proof fn sells_most_alone(bakery: Bakery, alone: Bakery, id: ProductId, lone: Mix, mix: Mix) {
  require id < bakery.products.size, has_one_order(bakery, id, alone), has_only(id, lone)
  require lone[id] == mix[id]
  claim profit_from(bakery, mix, id) <= profit_from(alone, lone, id)

  a = Pair { fewer: [0; max_products], more: on_sale(alone, lone) }
  b = Pair { fewer: on_sale(bakery, with_count(mix, id, 0)), more: on_sale(bakery, mix) }
  crowds_waste(bakery.crowds, bakery.preferences, bakery.largest_crowd(), id, a, b, id)
  forecast.none_left_of_none(alone, a.fewer, id)
  forecast.none_left_of_none(bakery, b.fewer, id)

  baked = mix[id] * bakery.products[id].tray_size
  forecast.sold_is_the_rest(alone, a.more, id, baked)
  forecast.sold_is_the_rest(bakery, b.more, id, baked)
  prove expected(bakery, b.more, :sold(id, baked)) <= expected(alone, a.more, :sold(id, baked))
}

// The products that aren't baked earn nothing.
proof fn only_one_earns(bakery: Bakery, id: ProductId, lone: Mix) {
  require has_only(id, lone)
  claim profit_of(bakery, lone) == profit_from(bakery, lone, id)

  ranking.profit_by_product(bakery, lone)
  prove every other in 0..max_products {
    if other != id { profit_from(bakery, lone, other) == 0 }
  } by {
    forecast.none_left_of_none(bakery, on_sale(bakery, lone), other)
    forecast.sold_is_the_rest(bakery, on_sale(bakery, lone), other, 0)
  }
}

// No allowed mix has more trays of a product than could be made, and fit beside the standing
// orders.
proof fn room_is_a_cap(bakery: Bakery, base: Mix, id: ProductId, room: Int) {
  require id < bakery.products.size
  require room == min(
    (bakery.oven_space - mixes.space_needed(bakery, base)) / bakery.products[id].tray_space,
    bakery.products[id].max_trays - base[id],
  )
  require every mix: Mix {
    if is_allowed(bakery, mix) {
      every other in 0..max_products { base[other] <= mix[other] }
    }
  }

  claim every mix: Mix {
    if is_allowed(bakery, mix) { mix[id] <= base[id] + max(room, 0) }
  } by {
    mixes.space_changes(bakery, base, id, mix[id])
    prove mixes.space_needed(bakery, with_count(base, id, mix[id]))
      <= mixes.space_needed(bakery, mix)
  }
}
