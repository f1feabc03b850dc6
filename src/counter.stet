// What one customer does at the counter.
import ./bakery { Preference, ProductId, max_products }

pub type Stock = Int where it >= 0

// The items on sale, by product. A bakery with three products has none of the fourth.
pub type Shelf = [Stock; max_products]

// Returns what a customer with this preference takes, or none if they leave with nothing.
pub fn choice(preference: Preference, shelf: Shelf) -> ProductId? {
  // Nobody gets what isn't there, or what they didn't ask for.
  claim if result is some(product) {
    shelf[product] > 0 and (product == preference.favorite or preference.second_choice == product)
  }

  // Nobody goes without their favorite while it's there, or leaves while their second choice is.
  claim if shelf[preference.favorite] > 0 { result == preference.favorite }
  claim if preference.second_choice is some(second) and shelf[second] > 0 { result is not none }

  if shelf[preference.favorite] > 0 { return preference.favorite }
  second = try preference.second_choice
  if shelf[second] > 0 { second } else { none }
}

pub fn after_sale(shelf: Shelf, product: ProductId) -> Shelf {
  require shelf[product] > 0
  claim every other in 0..max_products { result[other] == shelf[other] - Int(other == product) }

  var rest = shelf
  rest[product] -= 1
  rest
}

// The odds of each thing that the next customer may do.
pub data Demand { buys: [Int; max_products], leaves: Int }

// The odds that the next customer takes this product, or with none, that they leave.
pub spec fn odds_of(preferences: [Preference], shelf: Shelf, taken: ProductId?) -> Int {
  claim result >= 0

  preferences.sum(preference => if choice(preference, shelf) == taken {
    Int(preference.odds)
  } else {
    0
  })
}

pub fn demand(preferences: [Preference], shelf: Shelf) -> Demand {
  claim result.leaves == odds_of(preferences, shelf, none)
  claim every product in 0..max_products {
    result.buys[product] == odds_of(preferences, shelf, product)
  }

  var buys = [0; max_products], leaves = 0
  for preference in preferences {
    match choice(preference, shelf) {
      some(product) => buys[product] += preference.odds
      none => leaves += preference.odds
    }
  }

  Demand { buys, leaves }
}
