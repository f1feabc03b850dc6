// Follows the stock through every sequence of customers, merging the sequences that leave the same
// shelf.
import big { Integer }
import ./bakery { Preference, ProductId, max_products }
import ./counter { Shelf, Stock }

// Every shelf that the customers so far may have left, with its weight. A sequence of customers
// weighs the product of their odds, and a shelf weighs the sum of the sequences that lead to it.
pub data Shelves { weights: Map<Shelf, Integer> }

// A number that can be read off a shelf.
pub type Measure = sold(ProductId, baked: Stock) | left_over(ProductId) | sold_out(ProductId)

pub fn Measure.on(self, shelf: Shelf) -> Int {
  match self {
    :sold(product, baked) => baked - shelf[product]
    :left_over(product) => shelf[product]
    :sold_out(product) => Int(shelf[product] == 0)
  }
}

pub fn Shelves.new(opening: Shelf) -> Shelves {
  var shelves = Shelves { weights: Map() }
  shelves.add(opening, Integer.from_int(1))
  shelves
}

fn Shelves.add(edit self, shelf: Shelf, take weight: Integer) {
  if edit @weights.get(shelf) is some(known) {
    known = known.add(weight)
  } else {
    @weights[shelf] = weight
  }
}

pub fn Shelves.after_customer(self, preferences: [Preference]) -> Shelves {
  var next = Shelves { weights: Map() }
  for shelf, weight in @weights { next.add_outcomes(shelf, weight, preferences) }
  next
}

// Adds each shelf that one more customer may make of this one.
fn Shelves.add_outcomes(edit self, shelf: Shelf, weight: Integer, preferences: [Preference]) {
  demand = counter.demand(preferences, shelf)
  if demand.leaves > 0 { @add(shelf, weight.mul_int(demand.leaves)) }
  for product in 0..max_products {
    odds = demand.buys[product]
    if odds > 0 {
      @add(counter.after_sale(shelf, product), weight.mul_int(odds))
    }
  }
}

// Adds up the measure of each shelf, times its weight.
pub fn Shelves.total(self, measure: Measure) -> Integer {
  var total = Integer.from_int(0)
  for shelf, weight in @weights { total = total.add(weight.mul_int(measure.on(shelf))) }
  total
}
