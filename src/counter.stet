// What one customer does at the counter.
import ./bakery { Count, Preference, ProductId, max_products, max_quantity }

part proofs/counter

pub type Stock = Int where it >= 0

// The items on sale, by product. A bakery with three products has none of the fourth.
pub type Shelf = [Stock; max_products]

// The same shelf, with this much of the first product.
pub spec fn stocked(first: Shelf, stock: Int) -> Shelf {
  var shelf = first
  shelf[0] = if 0 <= stock <= Int.max_value() { stock } else { 0 }
  shelf
}

pub fn with_stock(first: Shelf, stock: Stock) -> Shelf {
  claim result == stocked(first, stock)

  [stock, first[1], first[2], first[3]]
}

pub type Items = Int where 0 <= it <= max_quantity

// What one customer takes, by product.
pub type Basket = [Items; max_products]

pub fn basket_of(preference: Preference, shelf: Shelf) -> Basket {
  // Nobody gets what isn't there, or what they didn't ask for.
  claim every id in 0..max_products {
    result[id] <= shelf[id]
      and (result[id] == 0 or id == preference.favorite or preference.second_choice == id)
  }

  // They take all they can of their favorite, and turn to the second choice for what's missing.
  claim result[preference.favorite] == min(preference.quantity, shelf[preference.favorite])
  claim if preference.second_choice is some(second) {
    missing = preference.quantity - result[preference.favorite]
    result[second] == min(in_place_of(preference, missing), shelf[second])
  }

  // Nobody buys a second choice while their favorite is still on the shelf.
  claim if preference.second_choice is some(second) and result[second] > 0 {
    result[preference.favorite] == shelf[preference.favorite] < preference.quantity
  }

  var basket: Basket = [0; max_products]
  basket[preference.favorite] = min(preference.quantity, shelf[preference.favorite])
  missing = preference.quantity - basket[preference.favorite]
  if missing > 0 and preference.second_choice is some(second) {
    basket[second] = min(in_place_of(preference, missing), shelf[second])
  }

  basket
}

// Returns how many of the second choice a customer wants for these missing items of the favorite.
fn in_place_of(preference: Preference, missing: Items) -> Items {
  require missing <= preference.quantity

  // It's within half an item of missing * second_quantity / quantity, and a half goes up.
  claim (2 * result - 1) * preference.quantity
    <= 2 * missing * preference.second_quantity
    < (2 * result + 1) * preference.quantity

  (2 * missing * preference.second_quantity + preference.quantity) / (2 * preference.quantity)
}

// What becomes of a customer.
pub type Fate = served | switched | short | nothing

pub fn fate_of(preference: Preference, shelf: Shelf) -> Fate {
  spec basket = basket_of(preference, shelf)
  spec has_second = preference.second_choice is some(second) and basket[second] > 0
  claim (result is :served) == (basket[preference.favorite] == preference.quantity)
  claim (result is :switched) == has_second
  claim (result is :short)
    == (0 < basket[preference.favorite] < preference.quantity and not has_second)
  claim (result is :nothing) == every items in basket { items == 0 }

  on_shelf = shelf[preference.favorite]
  if on_shelf >= preference.quantity { return :served }
  if preference.second_choice is some(second) and basket_of(preference, shelf)[second] > 0 {
    return :switched
  }

  if on_shelf > 0 { :short } else { :nothing }
}

// The customers who came for one product, and met one fate.
pub data Group { favorite: ProductId, fate: Fate }

// The odds that the next customer is one of a group.
pub spec fn odds_to_join(preferences: [Preference], shelf: Shelf, group: Group) -> Int {
  claim result >= 0

  preferences.sum(each => if joins(each, shelf, group) { Int(each.odds) } else { 0 })
}

pub fn joins(preference: Preference, shelf: Shelf, group: Group) -> Bool {
  preference.favorite == group.favorite and fate_of(preference, shelf) == group.fate
}

// What's left once a basket has been filled from this shelf.
pub spec fn without(shelf: Shelf, basket: Basket) -> Shelf {
  [
    max(shelf[0] - basket[0], 0),
    max(shelf[1] - basket[1], 0),
    max(shelf[2] - basket[2], 0),
    max(shelf[3] - basket[3], 0),
  ]
}

pub fn after_basket(shelf: Shelf, basket: Basket) -> Shelf {
  claim result == without(shelf, basket)

  [shelf[0] - basket[0], shelf[1] - basket[1], shelf[2] - basket[2], shelf[3] - basket[3]]
}

// Something that the next customer may take, and its odds.
pub data Outcome { basket: Basket, odds: Int }

// Each basket has the odds of all the preferences that fill it.
pub spec fn are_outcomes(preferences: [Preference], shelf: Shelf, found: [Outcome]) -> Bool {
  (every outcome in found {
    outcome.odds > 0 and any each in preferences { basket_of(each, shelf) == outcome.basket }
  })
    and every basket: Basket {
      odds_of(found, basket) == preferences.sum(each => if basket_of(each, shelf) == basket {
        Int(each.odds)
      } else {
        0
      })
    }
}

pub spec fn odds_of(found: [Outcome], basket: Basket) -> Int {
  found.sum(outcome => if outcome.basket == basket { outcome.odds } else { 0 })
}

pub fn outcomes(preferences: [Preference], shelf: Shelf) -> List<Outcome> {
  claim are_outcomes(preferences, shelf, result)

  var found = List<Outcome>()
  for done, preference in preferences {
    invariant are_outcomes(preferences[..done], shelf, found)

    basket = basket_of(preference, shelf)
    match found.find_where(outcome => outcome.basket == basket) {
      some(at) => found[at].odds += preference.odds
      none => found.push(Outcome { basket, odds: preference.odds })
    }
  }

  found
}

// Returns the most of each product that one customer could take.
pub fn most_taken(preferences: [Preference]) -> Basket {
  claim are_within(preferences, result)

  var most: Basket = [0; max_products]
  for preference in preferences {
    most[preference.favorite] = max(most[preference.favorite], preference.quantity)
    if preference.second_choice is some(second) {
      most[second] = max(most[second], preference.second_quantity)
    }
  }

  most
}

pub spec fn are_within(preferences: [Preference], most: Basket) -> Bool {
  every preference in preferences {
    preference.quantity <= most[preference.favorite]
      and if preference.second_choice is some(second) { preference.second_quantity <= most[second] }
  }
}

// The two shelves only differ in stock that this many customers could never reach.
pub spec fn look_alike(most: Basket, a: Shelf, b: Shelf, customers: Int) -> Bool {
  every id in 0..max_products { a[id] == b[id] or min(a[id], b[id]) >= customers * most[id] }
}

// Returns the shelf without that stock.
pub fn within_reach(shelf: Shelf, most: Basket, customers: Count) -> Shelf {
  claim look_alike(most, shelf, result, customers)

  var reached = shelf
  for id in 0..max_products { reached[id] = min(shelf[id], customers * most[id]) }
  reached
}
