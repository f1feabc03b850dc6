part of averages

// A shelf's exact takings, over the crowds of at most `longest` customers. Each of those crowds
// brings its share of the table's slips.
spec fn average_target(bakery: Bakery, shelf: Shelf, longest: Int) -> Target {
  from_table =
    estimates.slips_per_customer(bakery) * longest * crowd_odds.at_most(bakery.crowds, longest)
  Target {
    cents: worth.crowd_takings(bakery, shelf, longest),
    slips: (from_table + 2 * longest * crowd_odds.total(bakery.crowds))
      * all_sequences(bakery, longest),
    weight: crowd_odds.total(bakery.crowds) * all_sequences(bakery, longest),
  }
}

spec fn is_average(bakery: Bakery, cents: F64, shelf: Shelf, longest: Int) -> Bool {
  opaque
  is_near(cents, scale_of(bakery), average_target(bakery, shelf, longest))
}

spec fn are_averages(bakery: Bakery, cents: [F64], openings: [Shelf]) -> Bool {
  cents.size == openings.size and every at, opening in openings {
    is_average(bakery, cents[at], opening, bakery.largest_crowd())
  }
}

proof fn starts_at_zero(bakery: Bakery) {
  claim every shelf: Shelf { is_average(bakery, 0.0, shelf, 0) } by {
    grains.zero_is_near(scale_of(bakery), average_target(bakery, shelf, 0))
  }
}

// The average so far, over the denominator of one more customer.
spec fn widened(bakery: Bakery, shelf: Shelf, served: Int) -> Target {
  target = average_target(bakery, shelf, served)
  factor = sequences.all_odds(bakery.preferences)
  Target {
    cents: target.cents * factor,
    slips: target.slips * factor,
    weight: target.weight * factor,
  }
}

// The next average allows all that adding the next crowd's share can slip.
proof fn next_average(bakery: Bakery, served: Count, shelf: Shelf) {
  claim widened(bakery, shelf, served)
    .plus(
      crowd_odds.exactly(bakery.crowds, served + 1),
      estimates.target_of(bakery, shelf, served + 1),
    )
    .is_within(average_target(bakery, shelf, served + 1))

  crowd_odds.one_size_more(bakery.crowds, served + 1)
}

proof fn skips_crowd(bakery: Bakery, served: Count) {
  claim every cents: F64, shelf: Shelf {
    if crowd_odds.exactly(bakery.crowds, served + 1) == 0
        and is_average(bakery, cents, shelf, served) {
      is_average(bakery, cents, shelf, served + 1)
    }
  } by {
    next_average(bakery, served, shelf)
    grains.stays_near(
      cents,
      scale_of(bakery),
      average_target(bakery, shelf, served),
      sequences.all_odds(bakery.preferences),
      average_target(bakery, shelf, served + 1),
    )
  }
}

proof fn adds_crowd(
  bakery: Bakery,
  served: Count,
  opening: Shelf,
  cents: F64,
  kept: Shelf,
  estimate: F64,
) {
  require served < bakery.largest_crowd(), crowd_odds.total(bakery.crowds) <= Int.max_value()
  require is_average(bakery, cents, opening, served)
  require estimates.is_as_good(bakery, kept, opening),
    estimates.is_estimate(bakery, estimate, kept, served + 1)
  claim is_average(
    bakery,
    cents
      + chance_of(crowd_odds.exactly(bakery.crowds, served + 1), crowd_odds.total(bakery.crowds))
        * estimate,
    opening,
    served + 1,
  )
  claim 0 <= crowd_odds.exactly(bakery.crowds, served + 1) <= crowd_odds.total(bakery.crowds)

  scale = scale_of(bakery)
  odds = crowd_odds.exactly(bakery.crowds, served + 1)
  so_far = widened(bakery, opening, served)
  share = estimates.target_of(bakery, opening, served + 1)
  worth.ignores_surplus(bakery, counter.most_taken(bakery.preferences), kept, opening, served + 1)
  prove is_near(estimate, scale, share)
  estimates.target_fits(bakery, opening, served + 1)
  grains.stays_near(
    cents,
    scale,
    average_target(bakery, opening, served),
    sequences.all_odds(bakery.preferences),
    so_far,
  )
  grains.adds_share(cents, so_far, odds, crowd_odds.total(bakery.crowds), estimate, share, scale)
  next_average(bakery, served, opening)
}

proof fn average_is_close(bakery: Bakery, cents: F64, shelf: Shelf) {
  require is_average(bakery, cents, shelf, bakery.largest_crowd())
  claim is_close(bakery, cents, shelf)

  longest = bakery.largest_crowd()
  scale = scale_of(bakery)
  target = average_target(bakery, shelf, longest)
  prove crowd_odds.at_most(bakery.crowds, longest) == crowd_odds.total(bakery.crowds)
  worth.crowd_takings_are_limited(bakery, shelf, longest)
  most = longest * bakery.highest_bill_cents()
  prove most * scale * target.weight <= grains.most_grains * target.weight
  prove target.cents * scale <= most * target.weight * scale
  prove most_slips(bakery) * target.weight <= (1 << 45) * target.weight
}
