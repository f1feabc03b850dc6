// Mornings of a real size, drawn at random. The same kind and seed always give the same morning.
import random { Rng }
import ./reference { Bakery, Crowd, Preference, Product }

// `count` is how many of each kind best_mix.stet tries.
pub table Kind   | count: Int {
  single_items   | 24
  sold_out       | 8
  in_bags        | 12
  short_of_dough | 12
  two_flavors    | 8
  party          | 12
}

pub fn draw(kind: Kind, seed: Int) -> Bakery {
  var rng = random.new(seed)
  match kind {
    :single_items => single_items(edit rng)
    :sold_out => sold_out(edit rng)
    :in_bags => in_bags(edit rng)
    :short_of_dough => short_of_dough(edit rng)
    :two_flavors => two_flavors(edit rng)
    :party => party(edit rng)
  }
}

// Trays hold 4 to 20 items, and up to 120 customers of up to 10 kinds come. Some trays are free
// and some never pay, and the oven is sometimes tight and sometimes roomy.
fn single_items(edit rng: Rng) -> Bakery {
  var products = List<Product>(), oven_space = rng.between(3, 12)
  for name in ["a:", "b:", "c:", "d:"][..rng.between(3, 4)] {
    tray_size = rng.between(4, 20)
    price_cents = rng.between(50, 800)
    cost_percent = if rng.chance(0.1) { 0 } else { rng.between(15, 105) }
    product = Product {
      name,
      tray_size,
      tray_space: if rng.chance(0.25) { rng.between(2, 3) } else { 1 },
      tray_cost: reference.Money.units(tray_size * price_cents * cost_percent / 100),
      price: reference.Money.units(price_cents),
      standing_order: if rng.chance(0.5) { rng.between(1, 30) } else { 0 },
    }

    oven_space += product.standing_order.ceil_div(tray_size) * product.tray_space
    products.push(product)
  }

  var crowds = List<Crowd>(), preferences = List<Preference>()
  for _ in 0..rng.between(1, 5) {
    crowds.push(Crowd { customers: rng.between(20, 120), odds: rng.between(1, 50) })
  }

  for _ in 0..rng.between(4, 10) {
    choices = rng.sample(products.map(product => product.name), 2)
    preferences.push(Preference {
      favorite: choices[0],
      second_choice: if rng.chance(0.6) { choices[1] } else { none },
      odds: rng.between(1, 40),
    })
  }

  Bakery { oven_space, products, crowds, preferences }
}

// The crowd is several times what the oven can feed, and every item earns the same over its cost.
// So very many mixes earn almost exactly the same.
fn sold_out(edit rng: Rng) -> Bakery {
  var bakery = single_items(edit rng)
  tray_size = rng.between(1, 3)
  margin_cents = rng.between(10, 50)
  bakery.oven_space = rng.between(45, 60) / tray_size
  for edit product in bakery.products {
    (product.tray_size, product.tray_space) = (tray_size, 1)
    product.tray_cost = reference.Money.units(tray_size * (product.price.units - margin_cents))
    bakery.oven_space += product.standing_order.ceil_div(tray_size)
  }

  for edit crowd in bakery.crowds { crowd.customers += 200 }

  bakery
}

// Up to 60 customers take up to 6 items each, and now and then 50.
fn in_bags(edit rng: Rng) -> Bakery {
  var bakery = single_items(edit rng)
  for edit crowd in bakery.crowds { crowd.customers /= 2 }
  for edit preference in bakery.preferences {
    preference.quantity = rng.between(1, if rng.chance(0.1) { 50 } else { 6 })
    if preference.second_choice is not none and rng.chance(0.7) {
      preference.second_quantity = rng.between(1, if rng.chance(0.1) { 50 } else { 6 })
    }
  }

  bakery
}

// It's any of the mornings above, but most products have a limit, which covers the standing order.
fn short_of_dough(edit rng: Rng) -> Bakery {
  var bakery = match rng.below(3) {
    0 => single_items(edit rng)
    1 => sold_out(edit rng)
    else => in_bags(edit rng)
  }

  for edit product in bakery.products {
    if rng.chance(0.6) {
      product.max_trays = product.standing_order.ceil_div(product.tray_size) + rng.between(0, 3)
    }
  }

  bakery
}

// About 60 people want about 200 items. The products are in two pairs, anywhere in the list. One
// pair or both are flavors, which are alike, and are the only products to share a price.
fn two_flavors(edit rng: Rng) -> Bakery {
  names = rng.sample(["a:", "b:", "c:", "d:"], 4)
  var products = List<Product>(), preferences = List<Preference>()
  for pair in 0..2 {
    are_alike = pair == 0 or rng.chance(0.5)
    tray_size = rng.between(6, 20)
    tray_cost = reference.Money.units(tray_size * rng.between(20, 80))
    cents = 100 * (pair + 1) + rng.between(0, 50)
    for side in 0..2 {
      (name, other) = (names[2 * pair + side], names[2 * pair + 1 - side])
      price = reference.Money.units(if are_alike { cents } else { cents + 25 * side })
      products.push(Product { name, tray_size, tray_cost, price })
      for quantity in [1, rng.between(2, 4), rng.between(5, 7)] {
        preferences.push(Preference {
          favorite: name,
          quantity,
          second_choice: if are_alike or rng.chance(0.5) { other } else { none },
          odds: rng.between(5, 15),
        })
      }
    }
  }

  products.sort_by(product => product.name[..])
  crowds = List.filled_by(rng.between(1, 3), _ => Crowd { customers: rng.between(55, 65), odds: 1 })
  Bakery { oven_space: rng.between(15, 60), products, crowds, preferences }
}

// Up to 14 customers each want one or two boxes of up to 25, and the oven is roomy. One kind of
// order may not be whole boxes, and nor may the standing orders.
fn party(edit rng: Rng) -> Bakery {
  names: List<Text> = ["a:", "b:", "c:", "d:"]
  box = rng.between(15, 25)
  var products = List<Product>(), preferences = List<Preference>()
  for name in names {
    tray_size = box * rng.between(1, 2)
    price_cents = rng.between(100, 300)
    products.push(Product {
      name,
      tray_size,
      tray_cost: reference.Money.units(tray_size * price_cents * rng.between(20, 50) / 100),
      price: reference.Money.units(price_cents),
      standing_order: if rng.chance(0.25) { rng.between(1, 60) } else { 0 },
    })

    for boxes in 1..=2 {
      other = rng.sample(names.filter(each => each != name), 1)[0]
      preferences.push(Preference {
        favorite: name,
        quantity: box * boxes,
        second_choice: if rng.chance(0.8) { other } else { none },
        odds: rng.between(1, 5),
      })
    }
  }

  if rng.chance(0.7) {
    preferences[rng.below(preferences.size)].quantity = rng.between(10, 50)
  }

  crowds = List.filled_by(rng.between(1, 3), _ => Crowd { customers: rng.between(10, 14), odds: 1 })
  Bakery { oven_space: rng.between(30, 60), products, crowds, preferences }
}
