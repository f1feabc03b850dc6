part of counter

// Nobody takes more in all than the larger of their two quantities.
pub proof fn basket_is_limited(preference: Preference, shelf: Shelf, most: Int) {
  require preference.quantity <= most,
    preference.second_choice is none or preference.second_quantity <= most

  spec basket = basket_of(preference, shelf)
  claim basket[0] + basket[1] + basket[2] + basket[3] <= most
}

pub proof fn same_baskets(preferences: [Preference], most: Basket, a: Shelf, b: Shelf) {
  require are_within(preferences, most), look_alike(most, a, b, 1)
  claim every preference in preferences { basket_of(preference, a) == basket_of(preference, b) }
}

pub proof fn same_outcomes(
  preferences: [Preference],
  most: Basket,
  a: Shelf,
  b: Shelf,
  found: [Outcome],
) {
  require are_within(preferences, most),
    look_alike(most, a, b, 1),
    are_outcomes(preferences, a, found)
  claim are_outcomes(preferences, b, found)

  same_baskets(preferences, most, a, b)
}

pub proof fn same_fates(preferences: [Preference], most: Basket, a: Shelf, b: Shelf) {
  require are_within(preferences, most), look_alike(most, a, b, 1)
  claim every group: Group {
    odds_to_join(preferences, a, group) == odds_to_join(preferences, b, group)
  }

  same_baskets(preferences, most, a, b)
}

// A sum over the next customer's preferences can be taken over what they do instead.
pub proof fn by_outcome(
  preferences: [Preference],
  shelf: Shelf,
  found: [Outcome],
  worth: fn(Basket) -> Int,
) {
  require are_outcomes(preferences, shelf, found)
  claim found.sum(outcome => outcome.odds * worth(outcome.basket))
    == preferences.sum(each => each.odds * worth(basket_of(each, shelf)))

  same_odds(
    found,
    preferences.map(each => Outcome { basket: basket_of(each, shelf), odds: each.odds }),
    worth,
  )
}

proof fn same_odds(a: [Outcome], b: [Outcome], worth: fn(Basket) -> Int) {
  require every basket: Basket { odds_of(a, basket) == odds_of(b, basket) }
  decreases a.size + b.size
  claim a.sum(each => each.odds * worth(each.basket))
    == b.sum(each => each.odds * worth(each.basket))

  if (a + b).first() is some(first) {
    sets_aside(a, first.basket, worth)
    sets_aside(b, first.basket, worth)
    same_odds(all_but(a, first.basket), all_but(b, first.basket), worth)
  }
}

spec fn all_but(found: [Outcome], basket: Basket) -> [Outcome] {
  found.filter(each => each.basket != basket)
}

proof fn sets_aside(found: [Outcome], basket: Basket, worth: fn(Basket) -> Int) {
  claim found.sum(each => each.odds * worth(each.basket))
    == all_but(found, basket).sum(each => each.odds * worth(each.basket))
      + odds_of(found, basket) * worth(basket)
  claim every other: Basket {
    odds_of(all_but(found, basket), other)
      == if other == basket { 0 } else { odds_of(found, other) }
  }

  if found.size > 0 { sets_aside(found[..found.size - 1], basket, worth) }
}
