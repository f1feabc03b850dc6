// The mornings that several scripts start from, and ways to vary one.
import json
import ./reference { Bakery, Crowd, Product }

pub const padaria_file: [u8] = embed "../examples/padaria.json"
pub const by_the_bag_file: [u8] = embed "../examples/by_the_bag.json"
const busy_file: [u8] = embed "mornings/busy.json"

pub fn parse(file: [u8]) -> Bakery { json.decode_strict<Bakery>(file) }

// Up to 120 customers take one item each, and the oven is roomy.
pub fn busy() -> Bakery { parse(busy_file) }

// The by-the-bag example with over twice the crowd. About 60 people want about 200 items.
pub fn busy_by_the_bag(oven_space: Int) -> Bakery {
  crowds: List<Crowd> = [
    Crowd { customers: 50, odds: 1 },
    Crowd { customers: 60, odds: 2 },
    Crowd { customers: 70, odds: 1 },
  ]

  Bakery { ..parse(by_the_bag_file), oven_space, crowds }
}

// Returns a product to edit. Unlike a pattern in the file's text, it can't quietly match nothing.
pub fn product(bakery: Bakery, name: Str) -> edit Product {
  bakery.products.first_where(each => each.name == name) else panic("there's such a product")
}

// Returns the same morning, but with exactly this many customers.
pub fn with_crowd(bakery: Bakery, customers: Int) -> Bakery {
  Bakery { ..bakery, crowds: [Crowd { customers, odds: 1 }] }
}
