part of shelves

// The share of `led_by` in which the leader leaves, or takes one of the first few
// products.
spec fn outcomes_of(
  leaders: [Preference],
  preferences: [Preference],
  shelf: Shelf,
  products: Int,
  waiting: Int,
  measure: Measure,
) -> Int {
  decreases products

  if not (0 < products <= max_products) {
    return odds_of(leaders, shelf, none) * over_sequences(preferences, shelf, waiting, measure)
  }

  last = products - 1
  outcomes_of(leaders, preferences, shelf, last, waiting, measure)
    + odds_of(leaders, shelf, last) * over_sequences(
      preferences,
      one_fewer(shelf, last),
      waiting,
      measure,
    )
}

// A sum over the next customer's preferences can be taken over what they do instead.
proof fn by_outcome(
  leaders: [Preference],
  preferences: [Preference],
  shelf: Shelf,
  waiting: Count,
  measure: Measure,
) {
  claim outcomes_of(leaders, preferences, shelf, max_products, waiting, measure)
    == sequences.led_by(leaders, preferences, shelf, waiting, measure)

  if leaders.size > 0 {
    by_outcome(leaders[..leaders.size - 1], preferences, shelf, waiting, measure)
  }
}

// The same, written out.
pub proof fn first_outcomes(
  preferences: [Preference],
  shelf: Shelf,
  behind: Count,
  measure: Measure,
) {
  claim over_sequences(preferences, shelf, behind + 1, measure)
    == odds_of(preferences, shelf, none) * over_sequences(preferences, shelf, behind, measure)
      + odds_of(preferences, shelf, 0) * over_sequences(
        preferences,
        one_fewer(shelf, 0),
        behind,
        measure,
      )
      + odds_of(preferences, shelf, 1) * over_sequences(
        preferences,
        one_fewer(shelf, 1),
        behind,
        measure,
      )
      + odds_of(preferences, shelf, 2) * over_sequences(
        preferences,
        one_fewer(shelf, 2),
        behind,
        measure,
      )
      + odds_of(preferences, shelf, 3) * over_sequences(
        preferences,
        one_fewer(shelf, 3),
        behind,
        measure,
      )

  by_outcome(preferences, preferences, shelf, behind, measure)
}
