// What the baker tells us about tomorrow morning.

pub const min_products = 3
pub const max_products = 4
pub const max_quantity = 50

// Far above any bakery's numbers, and low enough that the product of two fits in an Int.
const max_number = 1_000_000_000

pub type Count = Int where 0 <= it <= max_number
pub type PositiveCount = Int where 1 <= it <= max_number
pub type Quantity = Int where 1 <= it <= max_quantity
pub type Amount = Decimal(2)
pub type Money = Amount where 0 <= it <= 1_000_000_000
pub type Cents = Int where 0 <= it <= 100 * max_number

// A product's position in `Bakery.products`.
pub type ProductId = Int where 0 <= it < max_products

pub data Product {
  name: Text,
  tray_size: PositiveCount,       // items on a tray
  tray_space: PositiveCount = 1,  // oven space that a tray takes
  tray_cost: Money,
  price: Money,                   // of one item
  standing_order: Count = 0,      // items that are already spoken for
  max_trays: Count = max_number,  // No oven holds more than the default, so that's no limit.
}

// Odds are relative to the others in the same list, so 1 and 3 mean the same as 25 and 75.
pub data Crowd { customers: Count, odds: PositiveCount }

// A preference has the odds of all its entries in the file, so they may be above `max_number`.
pub type Odds = Int where it >= 1

pub data Preference {
  favorite: ProductId,
  quantity: Quantity = 1,
  second_choice: ProductId? = none,
  second_quantity: Quantity = 1,  // in place of the favorite's whole quantity
  odds: Odds,
} where second_choice != favorite

pub data Bakery {
  oven_space: Count,
  products: List<Product>,
  crowds: List<Crowd>,
  preferences: List<Preference>,
} where min_products <= products.size <= max_products and crowds.size > 0 and preferences.size > 0

pub fn Bakery.largest_crowd(self) -> Count {
  claim every crowd in @crowds { crowd.customers <= result }
  claim any crowd in @crowds { crowd.customers == result }

  @crowds.map(crowd => crowd.customers).max() else panic("a bakery has a crowd")
}

pub fn Bakery.total_crowd_odds(self) -> Int { @crowds.sum(crowd => Int(crowd.odds)) }

pub fn Bakery.total_preference_odds(self) -> Int {
  @preferences.sum(preference => Int(preference.odds))
}

// Returns the odds that exactly this many customers come.
pub fn Bakery.odds_of_crowd(self, customers: Int) -> Int {
  @crowds.sum(crowd => if crowd.customers == customers { Int(crowd.odds) } else { 0 })
}

// Returns the odds that more than this many customers come.
pub fn Bakery.odds_of_more_than(self, customers: Int) -> Int {
  @crowds.sum(crowd => if crowd.customers > customers { Int(crowd.odds) } else { 0 })
}

// A bakery with three products gets nothing for the fourth.
pub fn Bakery.price_cents(self, id: ProductId) -> Cents {
  if id < @products.size { @products[id].price.units } else { 0 }
}

pub fn Bakery.highest_price_cents(self) -> Cents {
  claim every id in 0..max_products { @price_cents(id) <= result }

  max(max(@price_cents(0), @price_cents(1)), max(@price_cents(2), @price_cents(3)))
}

// Returns the most items that one customer could take in all.
pub fn Bakery.largest_quantity(self) -> Quantity {
  claim every each in @preferences {
    each.quantity <= result and (each.second_choice is none or each.second_quantity <= result)
  }

  var largest: Quantity = 1
  for each in @preferences {
    largest = max(largest, each.quantity)
    if each.second_choice is not none { largest = max(largest, each.second_quantity) }
  }

  largest
}

// No customer pays more than this.
pub fn Bakery.highest_bill_cents(self) -> Int { @largest_quantity() * @highest_price_cents() }
