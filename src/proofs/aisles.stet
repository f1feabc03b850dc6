part of aisles

// A customer only takes from the aisle of their favorite, and doesn't look at the others.
pub proof fn shops_one_aisle(each: Preference, shelf: Shelf, aisles: Aisles, from: Int, to: Int) {
  require if each.second_choice is some(second) { aisles[second] == aisles[each.favorite] }

  spec kept = among(shelf, aisles, from, to)
  claim counter.basket_of(each, kept)
    == if from <= aisles[each.favorite] < to { counter.basket_of(each, shelf) } else { [0; 4] }
  claim after_visit(each, kept) == among(after_visit(each, shelf), aisles, from, to)
}

// So a product's measures are the same whatever the other aisles hold.
pub proof fn ignores_other_aisles(
  preferences: [Preference],
  aisles: Aisles,
  shelf: Shelf,
  customers: Int,
  measure: Measure,
) {
  require are_apart(preferences, aisles)
  decreases (customers, 0)

  spec aisle = aisles[measure.product()]
  claim over_sequences(preferences, among(shelf, aisles, aisle, aisle + 1), customers, measure)
    == over_sequences(preferences, shelf, customers, measure)

  if customers > 0 {
    leaders_ignore_other_aisles(preferences, preferences, aisles, shelf, customers - 1, measure)
  }
}

proof fn leaders_ignore_other_aisles(
  leaders: [Preference],
  preferences: [Preference],
  aisles: Aisles,
  shelf: Shelf,
  behind: Int,
  measure: Measure,
) {
  require are_apart(preferences, aisles), are_apart(leaders, aisles)
  decreases (behind, leaders.size + 1)

  spec aisle = aisles[measure.product()]
  claim led_by(leaders, preferences, among(shelf, aisles, aisle, aisle + 1), behind, measure)
    == led_by(leaders, preferences, shelf, behind, measure)

  if leaders.last() is some(leader) {
    others = leaders[..leaders.size - 1]
    leaders_ignore_other_aisles(others, preferences, aisles, shelf, behind, measure)
    shops_one_aisle(leader, shelf, aisles, aisle, aisle + 1)
    ignores_other_aisles(preferences, aisles, after_visit(leader, shelf), behind, measure)
  }
}

// Opening one more aisle adds just what it would take alone.
pub spec fn adds_aisle(
  shelf: Shelf,
  aisles: Aisles,
  aisle: Int,
  takings: fn(Shelf) -> Int,
) -> Bool {
  takings(among(shelf, aisles, 0, aisle + 1))
    == takings(among(shelf, aisles, 0, aisle)) + takings(among(shelf, aisles, aisle, aisle + 1))
}

pub proof fn crowds_add_up(
  bakery: Bakery,
  aisles: Aisles,
  aisle: ProductId,
  shelf: Shelf,
  longest: Int,
) {
  require are_apart(bakery.preferences, aisles)
  decreases longest
  claim adds_aisle(shelf, aisles, aisle, kept => worth.crowd_takings(bakery, kept, longest))

  if longest > 0 {
    crowds_add_up(bakery, aisles, aisle, shelf, longest - 1)
    lines_add_up(bakery, aisles, aisle, shelf, longest)
  }
}

proof fn lines_add_up(
  bakery: Bakery,
  aisles: Aisles,
  aisle: ProductId,
  shelf: Shelf,
  customers: Int,
) {
  require are_apart(bakery.preferences, aisles)
  decreases (customers, 0)
  claim adds_aisle(shelf, aisles, aisle, kept => worth.takings(bakery, kept, customers))

  if customers > 0 {
    leaders_add_up(bakery.preferences, bakery, aisles, aisle, shelf, customers - 1)
  }
}

proof fn leaders_add_up(
  leaders: [Preference],
  bakery: Bakery,
  aisles: Aisles,
  aisle: ProductId,
  shelf: Shelf,
  behind: Int,
) {
  require are_apart(bakery.preferences, aisles), are_apart(leaders, aisles)
  decreases (behind, leaders.size + 1)
  claim adds_aisle(
    shelf,
    aisles,
    aisle,
    kept => worth.takings_led_by(leaders, bakery, kept, behind),
  )

  if leaders.last() is some(leader) {
    leaders_add_up(leaders[..leaders.size - 1], bakery, aisles, aisle, shelf, behind)
    lines_add_up(bakery, aisles, aisle, after_visit(leader, shelf), behind)
    shops_one_aisle(leader, shelf, aisles, 0, aisle)
    shops_one_aisle(leader, shelf, aisles, aisle, aisle + 1)
    shops_one_aisle(leader, shelf, aisles, 0, aisle + 1)
    prove adds_aisle(
      shelf,
      aisles,
      aisle,
      kept => worth.paid(bakery, counter.basket_of(leader, kept)),
    )
  }
}
