// What a shelf is worth at the counter, exactly. It's what the full and the sparse table estimate
// in floats, and the lemmas tie it to the profit that a forecast would find. Nothing here runs.
import big { power }
import ./bakery { Bakery, Count, Crowd, Preference, ProductId, max_products }
import ./counter { Basket, Outcome, Shelf, basket_of, look_alike, without }
import ./crowd_odds
import ./forecast { all_mornings }
import ./mixes { Mix, on_sale }
import ./ranking { profit_from, profit_of }
import ./sequences { all_odds, led_by, over_crowds, over_sequences }

part proofs/worth

// The weight of every sequence of this many customers together.
pub spec fn all_sequences(bakery: Bakery, customers: Int) -> Int {
  claim result > 0

  power(all_odds(bakery.preferences), customers)
}

// The cents that this many customers pay, times `all_sequences`.
pub spec fn takings(bakery: Bakery, shelf: Shelf, customers: Int) -> Int {
  decreases (customers, 0)

  if customers <= 0 { return 0 }
  takings_led_by(bakery.preferences, bakery, shelf, customers - 1)
}

// The same, for the sequences in which one of `leaders` comes first and `behind` more follow.
pub spec fn takings_led_by(
  leaders: [Preference],
  bakery: Bakery,
  shelf: Shelf,
  behind: Int,
) -> Int {
  decreases (behind, leaders.size + 1)

  leader = leaders.last() else return 0
  basket = basket_of(leader, shelf)
  takings_led_by(leaders[..leaders.size - 1], bakery, shelf, behind)
    + leader.odds * paid(bakery, basket) * all_sequences(bakery, behind)
    + leader.odds * takings(bakery, without(shelf, basket), behind)
}

pub spec fn paid(bakery: Bakery, basket: Basket) -> Int {
  priced(bakery, basket[0], basket[1], basket[2], basket[3])
}

// The cents that the next customer pays, times `all_odds`.
pub spec fn first_pays(bakery: Bakery, outcomes: [Outcome]) -> Int {
  outcomes.sum(outcome => outcome.odds * paid(bakery, outcome.basket))
}

// The cents that those behind them pay, times `all_sequences` for the whole line.
pub spec fn rest_pay(bakery: Bakery, shelf: Shelf, outcomes: [Outcome], behind: Int) -> Int {
  outcomes.sum(outcome => outcome.odds * takings(bakery, without(shelf, outcome.basket), behind))
}

// The takings, added up over the crowds of at most `longest` customers as `over_crowds` does.
pub spec fn crowd_takings(bakery: Bakery, shelf: Shelf, longest: Int) -> Int {
  decreases longest

  if longest <= 0 { return 0 }
  crowd_takings(bakery, shelf, longest - 1) * all_odds(bakery.preferences)
    + crowd_odds.exactly(bakery.crowds, longest) * takings(bakery, shelf, longest)
}

// The cents that the standing orders pay, less what the trays cost.
pub spec fn cents_before_opening(bakery: Bakery, mix: Mix) -> Int {
  range_list(0, bakery.products.size).sum(
    id => bakery.products[id].standing_order * bakery.products[id].price.units
      - mix[id] * bakery.products[id].tray_cost.units
  )
}
