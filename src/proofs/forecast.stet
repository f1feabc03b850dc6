part of forecast

// Both are about this mix, and have got this far.
spec fn have_counted(
  bakery: Bakery,
  mix: Mix,
  stocktake: Stocktake,
  next_crowd: Int,
  census: Census?,
  customers: Int,
) -> Bool {
  stocktake.bakery == bakery
    and stocktake.mix == mix
    and stocktake.next_crowd == next_crowd
    and if census is some(people) {
      people.bakery == bakery
        and people.opening == mixes.on_sale(bakery, mix)
        and people.counted == customers
    }
}

// Letting one more customer in scales the smaller crowds, and adds those of just that size.
pub proof fn next_crowd(bakery: Bakery, opening: Shelf, longest: Count) {
  claim every measure: Measure {
    over_crowds(bakery.crowds, bakery.preferences, opening, -1, measure) == 0
      and over_crowds(bakery.crowds, bakery.preferences, opening, longest, measure)
        == over_crowds(bakery.crowds, bakery.preferences, opening, longest - 1, measure) * all_odds(
          bakery.preferences
        )
          + crowd_odds.exactly(bakery.crowds, longest) * over_sequences(
            bakery.preferences, opening, longest, measure,
          )
  } by {
    one_longer(bakery.crowds, bakery.preferences, opening, longest, measure)
  }
}

proof fn one_longer(
  crowds: [Crowd],
  preferences: [Preference],
  opening: Shelf,
  longest: Count,
  measure: Measure,
) {
  claim over_crowds(crowds, preferences, opening, longest, measure)
    == over_crowds(crowds, preferences, opening, longest - 1, measure) * all_odds(preferences)
      + crowd_odds.exactly(crowds, longest) * over_sequences(preferences, opening, longest, measure)
  claim over_crowds(crowds, preferences, opening, -1, measure) == 0

  if crowds.size > 0 {
    one_longer(crowds[..crowds.size - 1], preferences, opening, longest, measure)
  }
}

// One product's totals, over mornings that weigh `whole` together and open with `stock` on sale.
spec fn is_balanced(
  sold: Int,
  left_over: Int,
  sold_out: Int,
  baked: Int,
  stock: Int,
  whole: Int,
) -> Bool {
  sold + left_over == baked * whole and 0 <= left_over <= stock * whole and 0 <= sold_out <= whole
}

proof fn sequences_balance(
  preferences: [Preference],
  shelf: Shelf,
  customers: Int,
  id: ProductId,
  baked: Stock,
) {
  decreases (customers, 0)
  claim is_balanced(
    over_sequences(preferences, shelf, customers, :sold(id, baked)),
    over_sequences(preferences, shelf, customers, :left_over(id)),
    over_sequences(preferences, shelf, customers, :sold_out(id)),
    baked,
    shelf[id],
    power(all_odds(preferences), customers),
  )

  if customers > 0 {
    leaders_balance(preferences, preferences, shelf, customers - 1, id, baked)
  }
}

proof fn leaders_balance(
  leaders: [Preference],
  preferences: [Preference],
  shelf: Shelf,
  behind: Int,
  id: ProductId,
  baked: Stock,
) {
  decreases (behind, leaders.size + 1)
  claim is_balanced(
    sequences.led_by(leaders, preferences, shelf, behind, :sold(id, baked)),
    sequences.led_by(leaders, preferences, shelf, behind, :left_over(id)),
    sequences.led_by(leaders, preferences, shelf, behind, :sold_out(id)),
    baked,
    shelf[id],
    all_odds(leaders) * power(all_odds(preferences), behind),
  )

  if leaders.last() is some(leader) {
    leaders_balance(leaders[..leaders.size - 1], preferences, shelf, behind, id, baked)
    rest = sequences.after_visit(leader, shelf)
    sequences_balance(preferences, rest, behind, id, baked)

    whole = power(all_odds(preferences), behind)
    prove leader.odds * over_sequences(preferences, rest, behind, :left_over(id))
      <= leader.odds * shelf[id] * whole
  }
}

proof fn crowds_balance(
  crowds: [Crowd],
  preferences: [Preference],
  opening: Shelf,
  longest: Int,
  id: ProductId,
  baked: Stock,
) {
  require preferences.size > 0, every crowd in crowds { crowd.customers <= longest }
  claim is_balanced(
    over_crowds(crowds, preferences, opening, longest, :sold(id, baked)),
    over_crowds(crowds, preferences, opening, longest, :left_over(id)),
    over_crowds(crowds, preferences, opening, longest, :sold_out(id)),
    baked,
    opening[id],
    crowd_odds.total(crowds) * power(all_odds(preferences), longest),
  )

  if crowds.last() is some(crowd) {
    crowds_balance(crowds[..crowds.size - 1], preferences, opening, longest, id, baked)
    sequences_balance(preferences, opening, crowd.customers, id, baked)
    powers_multiply(all_odds(preferences), longest - crowd.customers, crowd.customers)
  }
}

proof fn exact_outlooks_balance(bakery: Bakery, mix: Mix, outlooks: [Outlook]) {
  require are_exact(bakery, mix, outlooks)
  claim every id, outlook in outlooks {
    is_balanced(
      outlook.sold.value(),
      outlook.left_over.value(),
      outlook.sell_out_chance.value(),
      outlook.baked,
      mixes.on_sale(bakery, mix)[id],
      all_mornings(bakery),
    )
  } by {
    crowds_balance(
      bakery.crowds,
      bakery.preferences,
      mixes.on_sale(bakery, mix),
      bakery.largest_crowd(),
      id,
      outlook.baked,
    )
  }
}

// What isn't left over was sold.
pub proof fn sold_is_the_rest(bakery: Bakery, opening: Shelf, id: ProductId, baked: Stock) {
  claim all_mornings(bakery) > 0
  claim expected(bakery, opening, :sold(id, baked))
    == baked * all_mornings(bakery) - expected(bakery, opening, :left_over(id))

  crowds_balance(bakery.crowds, bakery.preferences, opening, bakery.largest_crowd(), id, baked)
}

pub proof fn none_left_of_none(bakery: Bakery, opening: Shelf, id: ProductId) {
  require opening[id] == 0
  claim expected(bakery, opening, :left_over(id)) == 0

  crowds_balance(bakery.crowds, bakery.preferences, opening, bakery.largest_crowd(), id, 0)
}

pub proof fn powers_multiply(base: Int, a: Int, b: Int) {
  require a >= 0, b >= 0
  claim power(base, a) * power(base, b) == power(base, a + b)

  if a > 0 { powers_multiply(base, a - 1, b) }
}
