// What one customer does at the counter.
import ./bakery { Preference, ProductId, max_products, max_quantity }

pub type Stock = Int where it >= 0

// The items on sale, by product. A bakery with three products has none of the fourth.
pub type Shelf = [Stock; max_products]

pub type Items = Int where 0 <= it <= max_quantity

// What one customer takes, by product.
pub type Basket = [Items; max_products]

pub fn basket_of(preference: Preference, shelf: Shelf) -> Basket {
  // Nobody gets what isn't there, or what they didn't ask for.
  claim every id in 0..max_products {
    result[id] <= shelf[id]
      and (result[id] == 0 or id == preference.favorite or preference.second_choice == id)
  }

  // They take all they can of their favorite, and turn to the second choice for what's missing.
  claim result[preference.favorite] == min(preference.quantity, shelf[preference.favorite])
  claim if preference.second_choice is some(second) {
    missing = preference.quantity - result[preference.favorite]
    result[second] == min(in_place_of(preference, missing), shelf[second])
  }

  // Nobody buys a second choice while their favorite is still on the shelf.
  claim if preference.second_choice is some(second) and result[second] > 0 {
    result[preference.favorite] == shelf[preference.favorite] < preference.quantity
  }

  var basket: Basket = [0; max_products]
  basket[preference.favorite] = min(preference.quantity, shelf[preference.favorite])
  missing = preference.quantity - basket[preference.favorite]
  if missing > 0 and preference.second_choice is some(second) {
    basket[second] = min(in_place_of(preference, missing), shelf[second])
  }

  basket
}

// Returns how many of the second choice a customer wants for these missing items of the favorite.
fn in_place_of(preference: Preference, missing: Items) -> Items {
  require missing <= preference.quantity

  // It's within half an item of missing * second_quantity / quantity, and a half goes up.
  claim (2 * result - 1) * preference.quantity
    <= 2 * missing * preference.second_quantity
    < (2 * result + 1) * preference.quantity

  (2 * missing * preference.second_quantity + preference.quantity) / (2 * preference.quantity)
}

// What's left once a basket has been filled from this shelf.
pub spec fn without(shelf: Shelf, basket: Basket) -> Shelf {
  [
    max(shelf[0] - basket[0], 0),
    max(shelf[1] - basket[1], 0),
    max(shelf[2] - basket[2], 0),
    max(shelf[3] - basket[3], 0),
  ]
}

pub fn after_basket(shelf: Shelf, basket: Basket) -> Shelf {
  claim result == without(shelf, basket)

  [shelf[0] - basket[0], shelf[1] - basket[1], shelf[2] - basket[2], shelf[3] - basket[3]]
}

// Something that the next customer may take, and its odds.
pub data Outcome { basket: Basket, odds: Int }

// Preferences that fill the same basket share an outcome.
pub fn outcomes(preferences: [Preference], shelf: Shelf) -> List<Outcome> {
  var found = List<Outcome>()
  for preference in preferences {
    basket = basket_of(preference, shelf)
    match found.find_where(outcome => outcome.basket == basket) {
      some(at) => found[at].odds += preference.odds
      none => found.push(Outcome { basket, odds: preference.odds })
    }
  }

  found
}

// Returns what a customer with this preference takes, or none if they leave with nothing.
pub fn choice(preference: Preference, shelf: Shelf) -> ProductId? {
  // Nobody gets what isn't there, or what they didn't ask for.
  claim if result is some(product) {
    shelf[product] > 0 and (product == preference.favorite or preference.second_choice == product)
  }

  // Nobody goes without their favorite while it's there, or leaves while their second choice is.
  claim if shelf[preference.favorite] > 0 { result == preference.favorite }
  claim if preference.second_choice is some(second) and shelf[second] > 0 { result is not none }

  if shelf[preference.favorite] > 0 { return preference.favorite }
  second = try preference.second_choice
  if shelf[second] > 0 { second } else { none }
}

pub fn after_sale(shelf: Shelf, product: ProductId) -> Shelf {
  require shelf[product] > 0
  claim every other in 0..max_products { result[other] == shelf[other] - Int(other == product) }

  var rest = shelf
  rest[product] -= 1
  rest
}

// The odds of each thing that the next customer may do.
pub data Demand { buys: [Int; max_products], leaves: Int }

// The odds that the next customer takes this product, or with none, that they leave.
pub spec fn odds_of(preferences: [Preference], shelf: Shelf, taken: ProductId?) -> Int {
  claim result >= 0

  preferences.sum(preference => if choice(preference, shelf) == taken {
    Int(preference.odds)
  } else {
    0
  })
}

pub fn demand(preferences: [Preference], shelf: Shelf) -> Demand {
  claim result.leaves == odds_of(preferences, shelf, none)
  claim every product in 0..max_products {
    result.buys[product] == odds_of(preferences, shelf, product)
  }

  var buys = [0; max_products], leaves = 0
  for preference in preferences {
    match choice(preference, shelf) {
      some(product) => buys[product] += preference.odds
      none => leaves += preference.odds
    }
  }

  Demand { buys, leaves }
}
