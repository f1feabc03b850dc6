part of estimates

// ## What the next customer pays

pub spec fn chance_to(bakery: Bakery, outcome: Outcome) -> F64 {
  chance_of(outcome.odds, all_odds(bakery.preferences))
}

// What the next customer pays, as a table adds it up.
pub spec fn pays_for(bakery: Bakery, outcomes: [Outcome]) -> F64 {
  last = outcomes.last() else return 0.0
  pays_for(bakery, outcomes[..outcomes.size - 1])
    + chance_to(bakery, last) * F64(bill_of(bakery, last.basket))
}

// Each of these outcomes has odds that a float can hold, and a bill that the scale can measure.
spec fn are_measurable(bakery: Bakery, outcomes: [Outcome]) -> Bool {
  all_odds(bakery.preferences) <= Int.max_value() and every outcome in outcomes {
    0 <= outcome.odds <= all_odds(bakery.preferences)
      and 0 <= worth.paid(bakery, outcome.basket) <= bakery.highest_bill_cents()
  }
}

proof fn outcomes_are_measurable(bakery: Bakery, shelf: Shelf, outcomes: [Outcome]) {
  require all_odds(bakery.preferences) <= Int.max_value()
  require are_outcomes(bakery.preferences, shelf, outcomes)
  claim are_measurable(bakery, outcomes)

  prove every preference in bakery.preferences {
    0 <= worth.paid(bakery, counter.basket_of(preference, shelf)) <= bakery.highest_bill_cents()
  } by {
    worth.bill_is_limited(bakery, preference, shelf)
  }
}

spec fn payment_target(bakery: Bakery, outcomes: [Outcome]) -> Target {
  weight = all_odds(bakery.preferences)
  Target {
    cents: worth.first_pays(bakery, outcomes),
    slips: outcomes.sum(outcome => outcome.odds) + 2 * outcomes.size * weight,
    weight,
  }
}

proof fn payment_is_near(bakery: Bakery, outcomes: [Outcome]) {
  require are_measurable(bakery, outcomes)
  claim is_near(pays_for(bakery, outcomes), scale_of(bakery), payment_target(bakery, outcomes))

  scale = scale_of(bakery)
  if outcomes.last() is some(last) {
    others = outcomes[..outcomes.size - 1]
    bill = bill_of(bakery, last.basket)
    of_bill = Target { cents: bill, slips: 1, weight: 1 }
    payment_is_near(bakery, others)
    grains.whole_is_near(bill, scale)
    grains.adds_share(
      pays_for(bakery, others),
      payment_target(bakery, others),
      last.odds,
      all_odds(bakery.preferences),
      F64(bill),
      of_bill,
      scale,
    )
  } else {
    grains.zero_is_near(scale, payment_target(bakery, outcomes))
  }
}

// ## One step back from closing time

pub proof fn starts_at_zero(bakery: Bakery) {
  claim every shelf: Shelf { is_estimate(bakery, 0.0, shelf, 0) } by {
    grains.zero_is_near(scale_of(bakery), target_of(bakery, shelf, 0))
  }
}

pub proof fn target_fits(bakery: Bakery, shelf: Shelf, customers: Count) {
  require customers <= bakery.largest_crowd()
  claim target_of(bakery, shelf, customers).fits(scale_of(bakery))

  worth.takings_are_limited(bakery, shelf, customers)
  scale = scale_of(bakery)
  weight = all_sequences(bakery, customers)
  most = customers * bakery.highest_bill_cents()
  prove most * scale <= (bakery.largest_crowd() + 1) * bakery.highest_bill_cents() * scale
  prove most * scale * weight <= grains.most_grains * weight
  prove worth.takings(bakery, shelf, customers) * scale <= most * weight * scale
  prove slips_per_customer(bakery) * customers * weight <= (1 << 45) * weight
}

// What the next customer pays, and what those behind them pay after the first few outcomes.
spec fn partial_target(
  bakery: Bakery,
  shelf: Shelf,
  outcomes: [Outcome],
  done: Int,
  behind: Int,
) -> Target {
  taken = outcomes.first_items(max(done, 0))
  payment = payment_target(bakery, outcomes)
  whole = all_sequences(bakery, behind)
  Target {
    cents: payment.cents * whole + worth.rest_pay(bakery, shelf, taken, behind),
    slips: payment.slips * whole
      + taken.sum(outcome => outcome.odds) * slips_per_customer(bakery) * behind * whole
      + 2 * done * payment.weight * whole,
    weight: payment.weight * whole,
  }
}

// What the next customer pays, plus the shares of the first few of the `rest`. Those are the
// estimates for the shelves that the outcomes leave.
pub spec fn with_rest(bakery: Bakery, outcomes: [Outcome], rest: [F64], done: Int) -> F64 {
  decreases done

  if not (0 < done <= min(outcomes.size, rest.size)) { return pays_for(bakery, outcomes) }
  with_rest(bakery, outcomes, rest, done - 1)
    + chance_to(bakery, outcomes[done - 1]) * rest[done - 1]
}

pub spec fn is_rest(
  bakery: Bakery,
  customers: Int,
  shelf: Shelf,
  outcomes: [Outcome],
  rest: [F64],
) -> Bool {
  rest.size == outcomes.size and every at, outcome in outcomes {
    is_estimate(bakery, rest[at], without(shelf, outcome.basket), customers)
  }
}

proof fn shares_are_near(
  bakery: Bakery,
  customers: Count,
  shelf: Shelf,
  outcomes: [Outcome],
  rest: [F64],
  done: Int,
) {
  require customers <= bakery.largest_crowd(), 0 <= done <= outcomes.size
  require are_measurable(bakery, outcomes), is_rest(bakery, customers, shelf, outcomes, rest)
  decreases done
  claim is_near(
    with_rest(bakery, outcomes, rest, done),
    scale_of(bakery),
    partial_target(bakery, shelf, outcomes, done, customers),
  )

  if done > 0 {
    last = outcomes[done - 1]
    left = without(shelf, last.basket)
    so_far = partial_target(bakery, shelf, outcomes, done - 1, customers)
    shares_are_near(bakery, customers, shelf, outcomes, rest, done - 1)
    target_fits(bakery, left, customers)
    grains.adds_share(
      with_rest(bakery, outcomes, rest, done - 1),
      so_far,
      last.odds,
      all_odds(bakery.preferences),
      rest[done - 1],
      target_of(bakery, left, customers),
      scale_of(bakery),
    )
    prove so_far.plus(last.odds, target_of(bakery, left, customers))
      == partial_target(bakery, shelf, outcomes, done, customers)
  } else {
    payment_is_near(bakery, outcomes)
    grains.stays_near(
      pays_for(bakery, outcomes),
      scale_of(bakery),
      payment_target(bakery, outcomes),
      all_sequences(bakery, customers),
      partial_target(bakery, shelf, outcomes, 0, customers),
    )
  }
}

proof fn target_is_takings(bakery: Bakery, customers: Count, shelf: Shelf, outcomes: [Outcome]) {
  require are_outcomes(bakery.preferences, shelf, outcomes), outcomes.size <= most_outcomes(bakery)
  claim partial_target(bakery, shelf, outcomes, outcomes.size, customers)
    .is_within(target_of(bakery, shelf, customers + 1))

  worth.odds_add_up(bakery.preferences, shelf, outcomes)
  worth.takings_by_outcome(bakery, shelf, outcomes, customers)
  weight = all_sequences(bakery, customers + 1)
  prove weight == all_odds(bakery.preferences) * all_sequences(bakery, customers)
}

// This is one step back from closing time, however a table keeps its shelves.
pub proof fn one_more_customer(
  bakery: Bakery,
  customers: Count,
  shelf: Shelf,
  outcomes: [Outcome],
  rest: [F64],
) {
  require customers <= bakery.largest_crowd(), all_odds(bakery.preferences) <= Int.max_value()
  require are_outcomes(bakery.preferences, shelf, outcomes), outcomes.size <= most_outcomes(bakery)
  require is_rest(bakery, customers, shelf, outcomes, rest)
  claim is_estimate(bakery, with_rest(bakery, outcomes, rest, outcomes.size), shelf, customers + 1)

  outcomes_are_measurable(bakery, shelf, outcomes)
  shares_are_near(bakery, customers, shelf, outcomes, rest, outcomes.size)
  target_is_takings(bakery, customers, shelf, outcomes)
}
