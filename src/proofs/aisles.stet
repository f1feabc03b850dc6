part of aisles

// A customer only takes from the aisle of their favorite, and doesn't look at the others.
pub proof fn shops_one_aisle(each: Preference, shelf: Shelf, aisles: Aisles, from: Int, to: Int) {
  require if each.second_choice is some(second) { aisles[second] == aisles[each.favorite] }

  spec kept = among(shelf, aisles, from, to)
  claim counter.basket_of(each, kept)
    == if from <= aisles[each.favorite] < to { counter.basket_of(each, shelf) } else { [0; 4] }
  claim after_visit(each, kept) == among(after_visit(each, shelf), aisles, from, to)
}

// So a product's measures are the same whatever the other aisles hold.
pub proof fn ignores_other_aisles(
  preferences: [Preference],
  aisles: Aisles,
  shelf: Shelf,
  customers: Int,
  measure: Measure,
) {
  require are_apart(preferences, aisles)
  decreases (customers, 0)

  spec aisle = aisles[measure.product()]
  claim over_sequences(preferences, among(shelf, aisles, aisle, aisle + 1), customers, measure)
    == over_sequences(preferences, shelf, customers, measure)

  if customers > 0 {
    leaders_ignore_other_aisles(preferences, preferences, aisles, shelf, customers - 1, measure)
  } else if measure is :next_joins(group) {
    prove every each in preferences {
      counter.joins(each, among(shelf, aisles, aisle, aisle + 1), group)
        == counter.joins(each, shelf, group)
    } by {
      shops_one_aisle(each, shelf, aisles, aisle, aisle + 1)
    }
  }
}

proof fn leaders_ignore_other_aisles(
  leaders: [Preference],
  preferences: [Preference],
  aisles: Aisles,
  shelf: Shelf,
  behind: Int,
  measure: Measure,
) {
  require are_apart(preferences, aisles), are_apart(leaders, aisles)
  decreases (behind, leaders.size + 1)

  spec aisle = aisles[measure.product()]
  claim led_by(leaders, preferences, among(shelf, aisles, aisle, aisle + 1), behind, measure)
    == led_by(leaders, preferences, shelf, behind, measure)

  if leaders.last() is some(leader) {
    others = leaders[..leaders.size - 1]
    leaders_ignore_other_aisles(others, preferences, aisles, shelf, behind, measure)
    shops_one_aisle(leader, shelf, aisles, aisle, aisle + 1)
    ignores_other_aisles(preferences, aisles, after_visit(leader, shelf), behind, measure)
  }
}
