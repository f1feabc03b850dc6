// What a shelf is worth at the counter, exactly. It's what the floats in takings.stet estimate, and
// the lemmas tie it to the profit that a forecast would find. Nothing here runs.
import big { power }
import ./bakery { Bakery, Count, Crowd, Preference, ProductId, max_products }
import ./counter { Shelf, odds_of }
import ./forecast { all_mornings }
import ./mixes { Mix, on_sale }
import ./ranking { profit_from, profit_of }
import ./sequences { all_odds, one_fewer, over_crowds, over_sequences }
import ./shelves

part proofs/worth

// The weight of every sequence of this many customers together.
pub spec fn all_sequences(bakery: Bakery, customers: Int) -> Int {
  claim result > 0

  power(all_odds(bakery.preferences), customers)
}

// The cents that this many customers pay, times `all_sequences`.
pub spec fn takings(bakery: Bakery, shelf: Shelf, customers: Int) -> Int {
  decreases customers

  if customers <= 0 { return 0 }
  behind = customers - 1
  preferences = bakery.preferences
  first_pays(bakery, shelf) * all_sequences(bakery, behind)
    + odds_of(preferences, shelf, none) * takings(bakery, shelf, behind)
    + odds_of(preferences, shelf, 0) * takings(bakery, one_fewer(shelf, 0), behind)
    + odds_of(preferences, shelf, 1) * takings(bakery, one_fewer(shelf, 1), behind)
    + odds_of(preferences, shelf, 2) * takings(bakery, one_fewer(shelf, 2), behind)
    + odds_of(preferences, shelf, 3) * takings(bakery, one_fewer(shelf, 3), behind)
}

// The cents that the next customer pays, times `all_odds`.
pub spec fn first_pays(bakery: Bakery, shelf: Shelf) -> Int {
  odds_of(bakery.preferences, shelf, 0) * bakery.price_cents(0)
    + odds_of(bakery.preferences, shelf, 1) * bakery.price_cents(1)
    + odds_of(bakery.preferences, shelf, 2) * bakery.price_cents(2)
    + odds_of(bakery.preferences, shelf, 3) * bakery.price_cents(3)
}

// The takings, added up over the crowds of at most `longest` customers as `over_crowds` does.
pub spec fn crowd_takings(bakery: Bakery, shelf: Shelf, longest: Int) -> Int {
  decreases longest

  if longest <= 0 { return 0 }
  crowd_takings(bakery, shelf, longest - 1) * all_odds(bakery.preferences)
    + forecast.odds_of_size(bakery.crowds, longest) * takings(bakery, shelf, longest)
}

// The odds that at most this many customers come.
pub spec fn odds_up_to(crowds: [Crowd], customers: Int) -> Int {
  crowds.sum(crowd => if crowd.customers <= customers { Int(crowd.odds) } else { 0 })
}

// The cents that the standing orders pay, less what the trays cost.
pub spec fn before_opening(bakery: Bakery, mix: Mix) -> Int {
  range_list(0, bakery.products.size).sum(
    id => bakery.products[id].standing_order * bakery.products[id].price.units
      - mix[id] * bakery.products[id].tray_cost.units
  )
}

// The same products are in stock on both shelves.
pub spec fn look_alike(a: Shelf, b: Shelf) -> Bool {
  every id in 0..max_products { (a[id] > 0) == (b[id] > 0) }
}
