part of scattered

// The share of `over_sequences` in which the first customer has one of these outcomes.
spec fn after_outcomes(
  outcomes: [Outcome],
  preferences: [Preference],
  shelf: Shelf,
  behind: Int,
  measure: Measure,
) -> Int {
  outcomes.sum(
    each => each.odds * over_sequences(preferences, without(shelf, each.basket), behind, measure)
  )
}

proof fn outcomes_lead(outcomes: [Outcome], preferences: [Preference], shelf: Shelf) {
  require counter.are_outcomes(preferences, shelf, outcomes)
  claim every behind: Count, measure: Measure {
    after_outcomes(outcomes, preferences, shelf, behind, measure)
      == over_sequences(preferences, shelf, behind + 1, measure)
  } by {
    counter.by_outcome(
      preferences,
      shelf,
      outcomes,
      basket => over_sequences(preferences, without(shelf, basket), behind, measure),
    )
    by_leader(preferences, preferences, shelf, behind, measure)
  }
}

proof fn by_leader(
  leaders: [Preference],
  preferences: [Preference],
  shelf: Shelf,
  behind: Count,
  measure: Measure,
) {
  claim sequences.led_by(leaders, preferences, shelf, behind, measure) == leaders.sum(
    each => each.odds
      * over_sequences(preferences, without(shelf, basket_of(each, shelf)), behind, measure)
  )

  if leaders.size > 0 {
    by_leader(leaders[..leaders.size - 1], preferences, shelf, behind, measure)
  }
}
