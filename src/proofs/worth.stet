part of worth

// The takings can be added up over what the first customer does.
pub proof fn takings_by_outcome(bakery: Bakery, shelf: Shelf, outcomes: [Outcome], behind: Count) {
  require counter.are_outcomes(bakery.preferences, shelf, outcomes)
  claim takings(bakery, shelf, behind + 1)
    == first_pays(bakery, outcomes) * all_sequences(bakery, behind)
      + rest_pay(bakery, shelf, outcomes, behind)

  preferences = bakery.preferences
  counter.by_outcome(preferences, shelf, outcomes, basket => paid(bakery, basket))
  counter.by_outcome(
    preferences,
    shelf,
    outcomes,
    basket => takings(bakery, without(shelf, basket), behind),
  )
  takings_by_leader(preferences, bakery, shelf, behind)
}

pub proof fn takings_by_leader(leaders: [Preference], bakery: Bakery, shelf: Shelf, behind: Count) {
  claim takings_led_by(leaders, bakery, shelf, behind)
    == leaders.sum(each => each.odds * paid(bakery, basket_of(each, shelf))) * all_sequences(
      bakery, behind,
    )
      + leaders.sum(
        each => each.odds * takings(bakery, without(shelf, basket_of(each, shelf)), behind)
      )

  if leaders.size > 0 {
    takings_by_leader(leaders[..leaders.size - 1], bakery, shelf, behind)
  }
}

// Everyone does just one thing.
pub proof fn odds_add_up(preferences: [Preference], shelf: Shelf, outcomes: [Outcome]) {
  require counter.are_outcomes(preferences, shelf, outcomes)
  claim outcomes.sum(outcome => outcome.odds) == all_odds(preferences)
  claim every outcome in outcomes { outcome.odds <= all_odds(preferences) }

  counter.by_outcome(preferences, shelf, outcomes, _ => 1)
}

// Stock that these customers could never reach changes no takings.
pub proof fn ignores_surplus(bakery: Bakery, most: Basket, a: Shelf, b: Shelf, customers: Int) {
  require counter.are_within(bakery.preferences, most), look_alike(most, a, b, customers)
  decreases (customers, 0)
  claim takings(bakery, a, customers) == takings(bakery, b, customers)

  if customers > 0 {
    leaders_ignore_surplus(bakery.preferences, bakery, most, a, b, customers - 1)
  }
}

proof fn leaders_ignore_surplus(
  leaders: [Preference],
  bakery: Bakery,
  most: Basket,
  a: Shelf,
  b: Shelf,
  behind: Int,
) {
  require counter.are_within(bakery.preferences, most), counter.are_within(leaders, most)
  require behind >= 0, look_alike(most, a, b, behind + 1)
  decreases (behind, leaders.size + 1)
  claim takings_led_by(leaders, bakery, a, behind) == takings_led_by(leaders, bakery, b, behind)

  if leaders.last() is some(leader) {
    leaders_ignore_surplus(leaders[..leaders.size - 1], bakery, most, a, b, behind)
    counter.same_baskets(leaders, most, a, b)
    basket = basket_of(leader, a)
    prove every id in 0..max_products { basket[id] <= most[id] }
    ignores_surplus(bakery, most, without(a, basket), without(b, basket), behind)
  }
}

pub proof fn bill_is_limited(bakery: Bakery, preference: Preference, shelf: Shelf) {
  require bakery.preferences.has(preference)
  claim 0 <= paid(bakery, basket_of(preference, shelf)) <= bakery.highest_bill_cents()

  basket = basket_of(preference, shelf)
  counter.basket_is_limited(preference, shelf, bakery.largest_quantity())
  prove paid(bakery, basket)
    <= (basket[0] + basket[1] + basket[2] + basket[3]) * bakery.highest_price_cents()
}

// Nobody pays more than the highest bill.
pub proof fn takings_are_limited(bakery: Bakery, shelf: Shelf, customers: Count) {
  decreases (customers, 0)
  claim 0
    <= takings(bakery, shelf, customers)
    <= customers * bakery.highest_bill_cents() * all_sequences(bakery, customers)

  if customers > 0 {
    leaders_are_limited(bakery.preferences, bakery, shelf, customers - 1)
  }
}

proof fn leaders_are_limited(leaders: [Preference], bakery: Bakery, shelf: Shelf, behind: Count) {
  require every leader in leaders { bakery.preferences.has(leader) }
  decreases (behind, leaders.size + 1)
  claim 0
    <= takings_led_by(leaders, bakery, shelf, behind)
    <= all_odds(leaders) * (behind + 1) * bakery.highest_bill_cents()
      * all_sequences(bakery, behind)

  if leaders.last() is some(leader) {
    leaders_are_limited(leaders[..leaders.size - 1], bakery, shelf, behind)
    basket = basket_of(leader, shelf)
    bill_is_limited(bakery, leader, shelf)
    takings_are_limited(bakery, without(shelf, basket), behind)

    highest = bakery.highest_bill_cents()
    whole = all_sequences(bakery, behind)
    prove 0 <= leader.odds * paid(bakery, basket) * whole <= leader.odds * highest * whole
  }
}

// What some amounts of each product would fetch.
spec fn priced(bakery: Bakery, a: Int, b: Int, c: Int, d: Int) -> Int {
  a * bakery.price_cents(0)
    + b * bakery.price_cents(1)
    + c * bakery.price_cents(2)
    + d * bakery.price_cents(3)
}

spec fn full_price(bakery: Bakery, shelf: Shelf) -> Int {
  priced(bakery, shelf[0], shelf[1], shelf[2], shelf[3])
}

spec fn unsold(bakery: Bakery, shelf: Shelf, customers: Int) -> Int {
  priced(
    bakery,
    over_sequences(bakery.preferences, shelf, customers, :left_over(0)),
    over_sequences(bakery.preferences, shelf, customers, :left_over(1)),
    over_sequences(bakery.preferences, shelf, customers, :left_over(2)),
    over_sequences(bakery.preferences, shelf, customers, :left_over(3)),
  )
}

spec fn crowd_unsold(bakery: Bakery, shelf: Shelf, longest: Int) -> Int {
  priced(
    bakery,
    over_crowds(bakery.crowds, bakery.preferences, shelf, longest, :left_over(0)),
    over_crowds(bakery.crowds, bakery.preferences, shelf, longest, :left_over(1)),
    over_crowds(bakery.crowds, bakery.preferences, shelf, longest, :left_over(2)),
    over_crowds(bakery.crowds, bakery.preferences, shelf, longest, :left_over(3)),
  )
}

spec fn unsold_led_by(leaders: [Preference], bakery: Bakery, shelf: Shelf, behind: Int) -> Int {
  priced(
    bakery,
    led_by(leaders, bakery.preferences, shelf, behind, :left_over(0)),
    led_by(leaders, bakery.preferences, shelf, behind, :left_over(1)),
    led_by(leaders, bakery.preferences, shelf, behind, :left_over(2)),
    led_by(leaders, bakery.preferences, shelf, behind, :left_over(3)),
  )
}

// Whatever isn't left over was paid for.
proof fn takings_are_the_rest(bakery: Bakery, shelf: Shelf, customers: Count) {
  decreases (customers, 0)
  claim takings(bakery, shelf, customers) + unsold(bakery, shelf, customers)
    == full_price(bakery, shelf) * all_sequences(bakery, customers)

  if customers > 0 {
    leaders_pay_the_rest(bakery.preferences, bakery, shelf, customers - 1)
  }
}

proof fn leaders_pay_the_rest(leaders: [Preference], bakery: Bakery, shelf: Shelf, behind: Count) {
  decreases (behind, leaders.size + 1)
  claim takings_led_by(leaders, bakery, shelf, behind)
      + unsold_led_by(leaders, bakery, shelf, behind)
    == full_price(bakery, shelf) * all_odds(leaders) * all_sequences(bakery, behind)

  if leaders.last() is some(leader) {
    others = leaders[..leaders.size - 1]
    basket = basket_of(leader, shelf)
    rest = without(shelf, basket)
    leaders_pay_the_rest(others, bakery, shelf, behind)
    takings_are_the_rest(bakery, rest, behind)

    // The leader pays for just what leaves the shelf.
    prove full_price(bakery, rest) == full_price(bakery, shelf) - paid(bakery, basket)
  }
}

proof fn crowd_takings_are_the_rest(bakery: Bakery, shelf: Shelf, longest: Count) {
  decreases longest
  claim crowd_takings(bakery, shelf, longest) + crowd_unsold(bakery, shelf, longest)
    == full_price(bakery, shelf) * crowd_odds.at_most(bakery.crowds, longest)
      * all_sequences(bakery, longest)

  forecast.next_crowd(bakery, shelf, longest)
  prove crowd_unsold(bakery, shelf, longest)
    == crowd_unsold(bakery, shelf, longest - 1) * all_odds(bakery.preferences)
      + crowd_odds.exactly(bakery.crowds, longest) * unsold(bakery, shelf, longest)
  crowd_odds.one_size_more(bakery.crowds, longest)
  takings_are_the_rest(bakery, shelf, longest)
  if longest > 0 { crowd_takings_are_the_rest(bakery, shelf, longest - 1) }
}

pub proof fn crowd_takings_are_limited(bakery: Bakery, shelf: Shelf, longest: Count) {
  decreases longest
  claim 0
    <= crowd_takings(bakery, shelf, longest)
    <= longest * bakery.highest_bill_cents() * crowd_odds.at_most(bakery.crowds, longest)
      * all_sequences(bakery, longest)

  if longest > 0 {
    crowd_takings_are_limited(bakery, shelf, longest - 1)
    crowd_odds.one_size_more(bakery.crowds, longest)
    takings_are_limited(bakery, shelf, longest)
    earlier = crowd_odds.at_most(bakery.crowds, longest - 1)
    prove 0
      <= crowd_takings(bakery, shelf, longest - 1) * all_odds(bakery.preferences)
      <= (longest - 1) * bakery.highest_bill_cents() * earlier * all_sequences(bakery, longest)
  }
}

proof fn profit_from_the_rest(bakery: Bakery, mix: Mix, id: ProductId) {
  require mixes.is_allowed(bakery, mix)
  claim profit_from(bakery, mix, id)
    == bakery.price_cents(id) * (
      on_sale(bakery, mix)[id] * all_mornings(bakery)
        - forecast.expected(bakery, on_sale(bakery, mix), :left_over(id))
    ) + all_mornings(bakery) * ordered_less_cost(bakery, mix, id)

  if bakery.products.get(id) is some(product) {
    forecast.sold_is_the_rest(bakery, on_sale(bakery, mix), id, mix[id] * product.tray_size)
  }
}

pub spec fn ordered_less_cost(bakery: Bakery, mix: Mix, id: ProductId) -> Int {
  product = bakery.products.get(id) else return 0
  product.standing_order * product.price.units - mix[id] * product.tray_cost.units
}

// A mix's profit is its takings at the counter, and what's settled before the shop opens.
pub proof fn profit_is_takings(bakery: Bakery, mix: Mix) {
  require mixes.is_allowed(bakery, mix)
  claim profit_of(bakery, mix)
    == crowd_takings(bakery, on_sale(bakery, mix), bakery.largest_crowd())
      + cents_before_opening(bakery, mix) * all_mornings(bakery)

  ranking.profit_by_product(bakery, mix)
  profit_from_the_rest(bakery, mix, 0)
  profit_from_the_rest(bakery, mix, 1)
  profit_from_the_rest(bakery, mix, 2)
  profit_from_the_rest(bakery, mix, 3)
  prove cents_before_opening(bakery, mix)
    == ordered_less_cost(bakery, mix, 0)
      + ordered_less_cost(bakery, mix, 1)
      + ordered_less_cost(bakery, mix, 2)
      + ordered_less_cost(bakery, mix, 3)
  crowd_takings_are_the_rest(bakery, on_sale(bakery, mix), bakery.largest_crowd())
  prove crowd_odds.at_most(bakery.crowds, bakery.largest_crowd()) == crowd_odds.total(bakery.crowds)
}
