part of worth

// Everyone either leaves or takes something that's there.
pub proof fn odds_add_up(preferences: [Preference], shelf: Shelf) {
  claim all_odds(preferences)
    == odds_of(preferences, shelf, none)
      + odds_of(preferences, shelf, 0)
      + odds_of(preferences, shelf, 1)
      + odds_of(preferences, shelf, 2)
      + odds_of(preferences, shelf, 3)
  claim every id in 0..max_products { shelf[id] > 0 or odds_of(preferences, shelf, id) == 0 }

  if preferences.size > 0 { odds_add_up(preferences[..preferences.size - 1], shelf) }
}

pub proof fn same_odds(preferences: [Preference], a: Shelf, b: Shelf) {
  require look_alike(a, b)
  claim odds_of(preferences, a, none) == odds_of(preferences, b, none)
  claim every id in 0..max_products { odds_of(preferences, a, id) == odds_of(preferences, b, id) }

  if preferences.size > 0 { same_odds(preferences[..preferences.size - 1], a, b) }
}

// Stock that these customers could never reach changes no takings.
pub proof fn ignores_surplus(bakery: Bakery, a: Shelf, b: Shelf, customers: Int) {
  require every id in 0..max_products { a[id] == b[id] or min(a[id], b[id]) >= customers }
  decreases customers
  claim takings(bakery, a, customers) == takings(bakery, b, customers)

  if customers > 0 {
    same_odds(bakery.preferences, a, b)
    ignores_surplus(bakery, a, b, customers - 1)
    ignores_surplus(bakery, one_fewer(a, 0), one_fewer(b, 0), customers - 1)
    ignores_surplus(bakery, one_fewer(a, 1), one_fewer(b, 1), customers - 1)
    ignores_surplus(bakery, one_fewer(a, 2), one_fewer(b, 2), customers - 1)
    ignores_surplus(bakery, one_fewer(a, 3), one_fewer(b, 3), customers - 1)
  }
}

// Nobody pays more than the highest price.
pub proof fn takings_are_limited(bakery: Bakery, shelf: Shelf, customers: Count) {
  decreases customers
  claim 0
    <= takings(bakery, shelf, customers)
    <= customers * bakery.highest_price_cents() * all_sequences(bakery, customers)

  if customers > 0 {
    behind = customers - 1
    highest = bakery.highest_price_cents()
    whole = all_sequences(bakery, behind)
    most = behind * highest * whole
    odds_add_up(bakery.preferences, shelf)
    takings_are_limited(bakery, shelf, behind)
    prove 0
      <= odds_of(bakery.preferences, shelf, none) * takings(bakery, shelf, behind)
      <= odds_of(bakery.preferences, shelf, none) * most
    prove every id in 0..max_products {
      0
        <= odds_of(bakery.preferences, shelf, id) * takings(bakery, one_fewer(shelf, id), behind)
        <= odds_of(bakery.preferences, shelf, id) * most
    } by {
      takings_are_limited(bakery, one_fewer(shelf, id), behind)
    }

    prove 0 <= first_pays(bakery, shelf) <= highest * all_odds(bakery.preferences)
    prove 0 <= first_pays(bakery, shelf) * whole <= highest * all_odds(bakery.preferences) * whole
  }
}

// What some amounts of each product would fetch.
spec fn priced(bakery: Bakery, a: Int, b: Int, c: Int, d: Int) -> Int {
  a * bakery.price_cents(0)
    + b * bakery.price_cents(1)
    + c * bakery.price_cents(2)
    + d * bakery.price_cents(3)
}

spec fn full_price(bakery: Bakery, shelf: Shelf) -> Int {
  priced(bakery, shelf[0], shelf[1], shelf[2], shelf[3])
}

spec fn unsold(bakery: Bakery, shelf: Shelf, customers: Int) -> Int {
  priced(
    bakery,
    over_sequences(bakery.preferences, shelf, customers, :left_over(0)),
    over_sequences(bakery.preferences, shelf, customers, :left_over(1)),
    over_sequences(bakery.preferences, shelf, customers, :left_over(2)),
    over_sequences(bakery.preferences, shelf, customers, :left_over(3)),
  )
}

spec fn crowd_unsold(bakery: Bakery, shelf: Shelf, longest: Int) -> Int {
  priced(
    bakery,
    over_crowds(bakery.crowds, bakery.preferences, shelf, longest, :left_over(0)),
    over_crowds(bakery.crowds, bakery.preferences, shelf, longest, :left_over(1)),
    over_crowds(bakery.crowds, bakery.preferences, shelf, longest, :left_over(2)),
    over_crowds(bakery.crowds, bakery.preferences, shelf, longest, :left_over(3)),
  )
}

proof fn unsold_by_outcome(bakery: Bakery, shelf: Shelf, behind: Count) {
  claim unsold(bakery, shelf, behind + 1)
    == odds_of(bakery.preferences, shelf, none) * unsold(bakery, shelf, behind)
      + odds_of(bakery.preferences, shelf, 0) * unsold(bakery, one_fewer(shelf, 0), behind)
      + odds_of(bakery.preferences, shelf, 1) * unsold(bakery, one_fewer(shelf, 1), behind)
      + odds_of(bakery.preferences, shelf, 2) * unsold(bakery, one_fewer(shelf, 2), behind)
      + odds_of(bakery.preferences, shelf, 3) * unsold(bakery, one_fewer(shelf, 3), behind)

  shelves.first_outcomes(bakery.preferences, shelf, behind, :left_over(0))
  shelves.first_outcomes(bakery.preferences, shelf, behind, :left_over(1))
  shelves.first_outcomes(bakery.preferences, shelf, behind, :left_over(2))
  shelves.first_outcomes(bakery.preferences, shelf, behind, :left_over(3))
}

// Whatever isn't left over was paid for.
proof fn takings_are_the_rest(bakery: Bakery, shelf: Shelf, customers: Count) {
  decreases customers
  claim takings(bakery, shelf, customers) + unsold(bakery, shelf, customers)
    == full_price(bakery, shelf) * all_sequences(bakery, customers)

  if customers > 0 {
    behind = customers - 1
    odds_add_up(bakery.preferences, shelf)
    unsold_by_outcome(bakery, shelf, behind)
    takings_are_the_rest(bakery, shelf, behind)
    prove every id in 0..max_products {
      odds_of(bakery.preferences, shelf, id) * (
        takings(bakery, one_fewer(shelf, id), behind) + unsold(bakery, one_fewer(shelf, id), behind)
      )
        == odds_of(bakery.preferences, shelf, id)
          * (full_price(bakery, shelf) - bakery.price_cents(id)) * all_sequences(bakery, behind)
    } by {
      takings_are_the_rest(bakery, one_fewer(shelf, id), behind)
      prove shelf[id] == 0
        or full_price(bakery, one_fewer(shelf, id))
          == full_price(bakery, shelf) - bakery.price_cents(id)
    }
  }
}

pub proof fn crowd_odds_grow(crowds: [Crowd], customers: Int) {
  claim odds_up_to(crowds, customers)
    == odds_up_to(crowds, customers - 1) + forecast.odds_of_size(crowds, customers)
  claim 0
    <= odds_up_to(crowds, customers - 1)
    <= odds_up_to(crowds, customers)
    <= crowds.sum(crowd => Int(crowd.odds))
  claim odds_up_to(crowds, -1) == 0
}

proof fn crowd_takings_are_the_rest(bakery: Bakery, shelf: Shelf, longest: Count) {
  decreases longest
  claim crowd_takings(bakery, shelf, longest) + crowd_unsold(bakery, shelf, longest)
    == full_price(bakery, shelf) * odds_up_to(bakery.crowds, longest)
      * all_sequences(bakery, longest)

  forecast.next_crowd(bakery, shelf, longest)
  prove crowd_unsold(bakery, shelf, longest)
    == crowd_unsold(bakery, shelf, longest - 1) * all_odds(bakery.preferences)
      + forecast.odds_of_size(bakery.crowds, longest) * unsold(bakery, shelf, longest)
  crowd_odds_grow(bakery.crowds, longest)
  takings_are_the_rest(bakery, shelf, longest)
  if longest > 0 { crowd_takings_are_the_rest(bakery, shelf, longest - 1) }
}

pub proof fn crowd_takings_are_limited(bakery: Bakery, shelf: Shelf, longest: Count) {
  decreases longest
  claim 0
    <= crowd_takings(bakery, shelf, longest)
    <= longest * bakery.highest_price_cents() * odds_up_to(bakery.crowds, longest)
      * all_sequences(bakery, longest)

  if longest > 0 {
    crowd_takings_are_limited(bakery, shelf, longest - 1)
    crowd_odds_grow(bakery.crowds, longest)
    takings_are_limited(bakery, shelf, longest)
    earlier = odds_up_to(bakery.crowds, longest - 1)
    prove 0
      <= crowd_takings(bakery, shelf, longest - 1) * all_odds(bakery.preferences)
      <= (longest - 1) * bakery.highest_price_cents() * earlier * all_sequences(bakery, longest)
  }
}

proof fn profit_from_the_rest(bakery: Bakery, mix: Mix, id: ProductId) {
  require mixes.is_allowed(bakery, mix)
  claim profit_from(bakery, mix, id)
    == bakery.price_cents(id) * (
      on_sale(bakery, mix)[id] * all_mornings(bakery)
        - forecast.expected(bakery, on_sale(bakery, mix), :left_over(id))
    ) + all_mornings(bakery) * ordered_less_cost(bakery, mix, id)

  if bakery.products.get(id) is some(product) {
    forecast.sold_is_the_rest(bakery, on_sale(bakery, mix), id, mix[id] * product.tray_size)
  }
}

spec fn ordered_less_cost(bakery: Bakery, mix: Mix, id: ProductId) -> Int {
  product = bakery.products.get(id) else return 0
  product.standing_order * product.price.units - mix[id] * product.tray_cost.units
}

// A mix's profit is its takings at the counter, and what's settled before the shop opens.
pub proof fn profit_is_takings(bakery: Bakery, mix: Mix) {
  require mixes.is_allowed(bakery, mix)
  claim profit_of(bakery, mix)
    == crowd_takings(bakery, on_sale(bakery, mix), bakery.largest_crowd())
      + before_opening(bakery, mix) * all_mornings(bakery)

  ranking.profit_by_product(bakery, mix)
  profit_from_the_rest(bakery, mix, 0)
  profit_from_the_rest(bakery, mix, 1)
  profit_from_the_rest(bakery, mix, 2)
  profit_from_the_rest(bakery, mix, 3)
  prove before_opening(bakery, mix)
    == ordered_less_cost(bakery, mix, 0)
      + ordered_less_cost(bakery, mix, 1)
      + ordered_less_cost(bakery, mix, 2)
      + ordered_less_cost(bakery, mix, 3)
  crowd_takings_are_the_rest(bakery, on_sale(bakery, mix), bakery.largest_crowd())
  prove odds_up_to(bakery.crowds, bakery.largest_crowd())
    == bakery.crowds.sum(crowd => Int(crowd.odds))
}
