part of shortlist

// A mix's profit, if only its first few aisles were open to the customers.
spec fn profit_up_to(bakery: Bakery, mix: Mix, aisle_of: aisles.Aisles, open: Int) -> Int {
  shelf = among(on_sale(bakery, mix), aisle_of, 0, open)
  worth.cents_before_opening(bakery, mix) * all_mornings(bakery)
    + worth.crowd_takings(bakery, shelf, bakery.largest_crowd())
}

// The bounds have grown by bounds on this shelf's takings.
spec fn adds_takings(bakery: Bakery, shelf: Shelf, before: Bounds, after: Bounds) -> Bool {
  (after.low - before.low) * all_mornings(bakery)
    <= worth.crowd_takings(bakery, shelf, bakery.largest_crowd()) * scale_of(bakery)
    <= (after.high - before.high) * all_mornings(bakery)
}

proof fn opens_aisle(
  bakery: Bakery,
  mix: Mix,
  aisle_of: aisles.Aisles,
  aisle: ProductId,
  before: Bounds,
  after: Bounds,
) {
  require aisles.are_apart(bakery.preferences, aisle_of)
  require before.hold(bakery, profit_up_to(bakery, mix, aisle_of, aisle))
  require adds_takings(
    bakery,
    among(on_sale(bakery, mix), aisle_of, aisle, aisle + 1),
    before,
    after,
  )
  claim after.hold(bakery, profit_up_to(bakery, mix, aisle_of, aisle + 1))

  aisles.crowds_add_up(bakery, aisle_of, aisle, on_sale(bakery, mix), bakery.largest_crowd())
}

proof fn bounds_decide(bakery: Bakery, a: Mix, of_a: Bounds, b: Mix, of_b: Bounds) {
  require of_a.hold(bakery, profit_of(bakery, a)), of_b.hold(bakery, profit_of(bakery, b))
  claim if of_a.high < of_b.low { profit_of(bakery, a) < profit_of(bakery, b) }
}
