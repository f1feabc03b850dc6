// What the tests give to the code: two fixed bakeries, sketches of small generated ones, and a
// bakery's mixes. sample_files.tests has bakeries as the baker would write them.
import ./bakery { Bakery, Crowd, Money, Preference, Product }
import ./counter { Shelf }
import ./mixes { Mix }

// ## Fixed bakeries

// One or two customers, who mostly want cheese bread. Some would settle for a roll.
pub fn corner_bakery() -> Bakery {
  Bakery {
    oven_space: 3,
    products: [
      Product { name: "cheese bread", tray_size: 1, tray_space: 2, tray_cost: 1, price: 4 },
      Product { name: "roll", tray_size: 2, tray_cost: 0.5, price: 1, standing_order: 1 },
      Product { name: "sonho", tray_size: 3, tray_cost: 2, price: 3 },
    ],
    crowds: [Crowd { customers: 2, odds: 3 }, Crowd { customers: 1, odds: 1 }],
    preferences: [
      Preference { favorite: 0, second_choice: 1, odds: 2 },
      Preference { favorite: 0, odds: 1 },
      Preference { favorite: 1, odds: 1 },
    ],
  }
}

// A dozen customers each want a tray or two, and would take the next product in its place.
pub fn party() -> Bakery {
  Bakery {
    oven_space: 40,
    products: List.filled(4, Product { name: "kibe", tray_size: 25, tray_cost: 13, price: 1.5 }),
    crowds: [Crowd { customers: 12, odds: 1 }],
    preferences: List.filled_by(8, at => Preference {
      favorite: at / 2,
      quantity: 25 + at % 2 * 25,
      second_choice: (at / 2 + 1) % 4,
      second_quantity: 25 + at % 2 * 25,
      odds: 1,
    }),
  }
}

// ## Generated bakeries

// The numbers are small, so that a test can try every mix on every sequence of customers, and so
// that sell-outs and ties are common.
pub type UpToThree = Int where 0 <= it <= 3
pub type OneToThree = Int where 1 <= it <= 3
pub type OneToFour = Int where 1 <= it <= 4
pub type UpToSeven = Int where 0 <= it <= 7

pub data ProductSketch {
  tray_size: OneToThree,
  is_bulky: Bool,
  tray_cost: UpToThree,
  price: UpToSeven,
  has_order: Bool,
  order: OneToThree,
}

pub data CrowdSketch { customers: UpToSeven, odds: OneToThree }

pub data PreferenceSketch {
  favorite: UpToThree,
  quantity: OneToFour,
  second_choice: UpToThree,
  second_quantity: OneToFour,
  odds: OneToThree,
}

pub data Sketch {
  spare_space: UpToThree,
  has_four: Bool,
  products: [ProductSketch; 4],
  crowd_count: OneToThree,
  crowds: [CrowdSketch; 3],
  preference_count: OneToThree,
  preferences: [PreferenceSketch; 3],
  has_quantities: Bool,
}

// The oven always has room for the standing orders.
pub fn Sketch.build(self) -> Bakery {
  count = if @has_four { 4 } else { 3 }
  products = List.filled_by(count, id => @products[id].product("product {id}"))
  reserved = products.sum(each => each.standing_order.ceil_div(each.tray_size) * each.tray_space)
  Bakery {
    oven_space: reserved + @spare_space,
    products,
    crowds: @crowds[..@crowd_count].map(crowd => Crowd {
      customers: crowd.customers,
      odds: crowd.odds,
    }),
    preferences: @preferences[..@preference_count].map(
      sketch => sketch.preference(count, @has_quantities)
    ),
  }
}

// By product, how many trays could be made beyond its standing order's, if there's a limit.
pub type SpareTrays = [UpToThree?; 4]

pub fn Sketch.build_with_max_trays(self, spare_trays: SpareTrays) -> Bakery {
  var bakery = @build()
  for id, edit product in bakery.products {
    if spare_trays[id] is some(spare) {
      product.max_trays = product.standing_order.ceil_div(product.tray_size) + spare
    }
  }

  bakery
}

fn ProductSketch.product(self, name: Str) -> Product {
  Product {
    name,
    tray_size: @tray_size,
    tray_space: if @is_bulky { 2 } else { 1 },
    tray_cost: Money.units(@tray_cost * 35),
    price: Money.units(@price * 35),
    standing_order: if @has_order { @order } else { 0 },
  }
}

fn PreferenceSketch.preference(self, product_count: Int, has_quantities: Bool) -> Preference {
  favorite = @favorite % product_count
  second = @second_choice % product_count
  Preference {
    favorite,
    quantity: if has_quantities { @quantity } else { 1 },
    second_choice: if second == favorite { none } else { second },
    second_quantity: if has_quantities { @second_quantity } else { 1 },
    odds: @odds,
  }
}

// Multiplies all the preferences' odds by `factor`, and then splits each over several entries. Each
// cut takes some of one entry's odds for a new entry at the end.
pub fn with_split_odds(bakery: Bakery, factor: OneToFour, cuts: [(u8, u8)]) -> Bakery {
  var preferences = bakery.preferences.map(each => Preference { ..each, odds: each.odds * factor })
  for (position, size) in cuts {
    at = Int(position) % preferences.size
    odds = Int(size) % preferences[at].odds
    if odds == 0 { continue }
    preferences[at].odds -= odds
    preferences.push(Preference { ..preferences[at], odds })
  }

  Bakery { ..bakery, preferences }
}

// ## Mixes

// Tray caps that leave it to the oven.
pub const no_caps: Mix = [1_000_000_000; 4]

pub fn all_mixes(bakery: Bakery) -> List<Mix> { mixes.candidates(bakery, no_caps) }

pub fn all_openings(bakery: Bakery, caps: Mix = no_caps) -> List<Shelf> {
  mixes.candidates(bakery, caps).map(mix => mixes.opening_shelf(bakery, mix))
}

// The model counts trays in plain Ints, so that it needs nothing from mixes.stet.
pub fn for_model(mix: Mix) -> [Int; 4] { [mix[0], mix[1], mix[2], mix[3]] }
