part of takings

// ## Where the shelves are kept

spec fn stocked(first: Shelf, stock: Int) -> Shelf {
  var shelf = first
  shelf[0] = if 0 <= stock <= Int.max_value() { stock } else { 0 }
  shelf
}

spec fn row_shelves(first: Shelf, size: Size) -> List<Shelf> {
  range_list(0, size).map(stock => stocked(first, stock))
}

spec fn empty_shelves(size: Size) -> List<Shelf> { range_list(0, size).map(_ => no_stock) }

const no_stock: Shelf = [0; max_products]

spec fn has_row(shelves: [Shelf], start: Int, size: Int, first: Shelf) -> Bool {
  0 <= start
    and start + size <= shelves.size
    and every cell in start..start + size { shelves[cell] == stocked(first, cell - start) }
}

spec fn is_linked(shelves: [Shelf], row: Row) -> Bool {
  has_row(shelves, row.start, row.size, row.first)
    and row.in_stock == others_in_stock(row.first)
    and every id in 1..max_products {
      row.first[id] == 0
        or has_row(shelves, row.after_sale[id - 1], row.size, one_fewer(row.first, id))
    }
}

spec fn start_of_row(rows: [Row], shelves: [Shelf], at: Int) -> Int {
  if 0 <= at < rows.size { rows[at].start } else { shelves.size }
}

// The table is empty shelves, and then the rows, with no gaps.
spec fn is_laid_out(rows: [Row], shelves: [Shelf]) -> Bool {
  start_of_row(rows, shelves, 0) <= shelves.size
    and (every cell in 0..start_of_row(rows, shelves, 0) { shelves[cell] == no_stock })
    and every at, row in rows {
      is_linked(shelves, row) and row.start + row.size == start_of_row(rows, shelves, at + 1)
    }
}

spec fn all_found(spans: Map<Shelf, Span>, shelves: [Shelf]) -> Bool {
  every first, span in spans { has_row(shelves, span.start, span.size, first) }
}

proof fn adds_row(rows: [Row], spans: Map<Shelf, Span>, shelves: [Shelf], row: Row) {
  require is_laid_out(rows, shelves), all_found(spans, shelves), row.start == shelves.size
  require row.in_stock == others_in_stock(row.first)
  require every id in 1..max_products {
    row.first[id] == 0
      or (spans.get(one_fewer(row.first, id)) is some(span)
        and row.after_sale[id - 1] == span.start
        and row.size <= span.size)
  }

  claim is_laid_out(rows + [row], shelves + row_shelves(row.first, row.size))
  claim all_found(spans, shelves + row_shelves(row.first, row.size))
  claim has_row(shelves + row_shelves(row.first, row.size), row.start, row.size, row.first)
}

// ## What one customer does

spec fn one_of_each(in_stock: Int) -> Shelf {
  [
    in_stock.floor_mod(2),
    in_stock.floor_div(2).floor_mod(2),
    in_stock.floor_div(4).floor_mod(2),
    in_stock.floor_div(8).floor_mod(2),
  ]
}

spec fn chance_to(bakery: Bakery, shelf: Shelf, taken: ProductId?) -> F64 {
  chance_of(odds_of(bakery.preferences, shelf, taken), all_odds(bakery.preferences))
}

spec fn is_visit(bakery: Bakery, shelf: Shelf, visit: Visit) -> Bool {
  all_odds(bakery.preferences) <= Int.max_value()
    and identical(visit.leaves, chance_to(bakery, shelf, none))
    and (every id in 0..max_products { identical(visit.buys[id], chance_to(bakery, shelf, id)) })
    and identical(visit.cents, pays_for(bakery, shelf, max_products))
}

// What the next customer pays for the first few products, as `visit` adds it up.
spec fn pays_for(bakery: Bakery, shelf: Shelf, products: Int) -> F64 {
  decreases products

  if not (0 < products <= max_products) { return 0.0 }
  last = products - 1
  pays_for(bakery, shelf, last) + chance_to(bakery, shelf, last) * F64(bakery.price_cents(last))
}

spec fn are_visits(bakery: Bakery, visits: [Visit]) -> Bool {
  visits.size == 1 << max_products
    and every in_stock, visit in visits { is_visit(bakery, one_of_each(in_stock), visit) }
}

spec fn payment_target(bakery: Bakery, shelf: Shelf, products: Int) -> Target {
  decreases products

  if not (0 < products <= max_products) {
    return Target { cents: 0, slips: 0, weight: all_odds(bakery.preferences) }
  }

  last = products - 1
  payment_target(bakery, shelf, last).plus(odds_of(bakery.preferences, shelf, last), Target {
    cents: bakery.price_cents(last),
    slips: 1,
    weight: 1,
  })
}

proof fn payment_is_near(bakery: Bakery, shelf: Shelf, products: Int) {
  require all_odds(bakery.preferences) <= Int.max_value()
  decreases products
  claim is_near(
    pays_for(bakery, shelf, products),
    scale_of(bakery),
    payment_target(bakery, shelf, products),
  )
  claim payment_target(bakery, shelf, products).weight == all_odds(bakery.preferences)

  scale = scale_of(bakery)
  if 0 < products <= max_products {
    last = products - 1
    price = bakery.price_cents(last)
    payment_is_near(bakery, shelf, last)
    grains.whole_is_near(price, scale)
    grains.adds_share(
      pays_for(bakery, shelf, last),
      payment_target(bakery, shelf, last),
      odds_of(bakery.preferences, shelf, last),
      all_odds(bakery.preferences),
      F64(price),
      Target { cents: price, slips: 1, weight: 1 },
      scale,
    )
  } else {
    grains.zero_is_near(scale, payment_target(bakery, shelf, products))
  }
}

proof fn visits_alike(bakery: Bakery, a: Shelf, b: Shelf, visit: Visit) {
  require worth.look_alike(a, b), is_visit(bakery, a, visit)
  claim is_visit(bakery, b, visit)

  worth.same_odds(bakery.preferences, a, b)
}

// ## How the estimates follow

spec fn all_estimated(
  bakery: Bakery,
  cents: [F64],
  shelves: [Shelf],
  from: Int,
  to: Int,
  customers: Int,
) -> Bool {
  0 <= from
    and to <= cents.size
    and to <= shelves.size
    and every cell in from..to { is_estimate(bakery, cents[cell], shelves[cell], customers) }
}

proof fn starts_at_zero(bakery: Bakery) {
  claim every shelf: Shelf { is_estimate(bakery, 0.0, shelf, 0) } by {
    grains.zero_is_near(scale_of(bakery), target_of(bakery, shelf, 0))
  }
}

proof fn nothing_sells(bakery: Bakery, customers: Int) {
  decreases customers
  claim worth.takings(bakery, no_stock, customers) == 0

  worth.odds_add_up(bakery.preferences, no_stock)
  if customers > 0 { nothing_sells(bakery, customers - 1) }
}

// The empty shelves are never updated, and needn't be.
proof fn zeros_stay(bakery: Bakery, customers: Count) {
  claim every cents: F64 {
    if is_estimate(bakery, cents, no_stock, customers) {
      is_estimate(bakery, cents, no_stock, customers + 1)
    }
  } by {
    nothing_sells(bakery, customers)
    grains.stays_near(
      cents,
      scale_of(bakery),
      target_of(bakery, no_stock, customers),
      all_odds(bakery.preferences),
      target_of(bakery, no_stock, customers + 1),
    )
  }
}

pub proof fn target_fits(bakery: Bakery, shelf: Shelf, customers: Count) {
  require customers <= bakery.largest_crowd()
  claim target_of(bakery, shelf, customers).fits(scale_of(bakery))

  worth.takings_are_limited(bakery, shelf, customers)
  scale = scale_of(bakery)
  weight = all_sequences(bakery, customers)
  most = customers * bakery.highest_price_cents()
  prove most * scale <= (bakery.largest_crowd() + 1) * bakery.highest_price_cents() * scale
  prove most * scale * weight <= grains.most_grains * weight
  prove worth.takings(bakery, shelf, customers) * scale <= most * weight * scale
  prove customers * weight <= 1_000_000_000 * weight
}

// One term of `Visit.worth`, which reads the estimate for `rest`.
proof fn adds_outcome(
  bakery: Bakery,
  customers: Count,
  shelf: Shelf,
  taken: ProductId?,
  total: F64,
  of_total: Target,
  cents: F64,
  rest: Shelf,
) {
  require customers <= bakery.largest_crowd(), all_odds(bakery.preferences) <= Int.max_value()
  require is_near(total, scale_of(bakery), of_total),
    of_total.weight == all_sequences(bakery, customers + 1)
  require is_estimate(bakery, cents, rest, customers)
  claim is_near(
    total + chance_to(bakery, shelf, taken) * cents,
    scale_of(bakery),
    of_total.plus(odds_of(bakery.preferences, shelf, taken), target_of(bakery, rest, customers)),
  )

  target_fits(bakery, rest, customers)
  grains.adds_share(
    total,
    of_total,
    odds_of(bakery.preferences, shelf, taken),
    all_odds(bakery.preferences),
    cents,
    target_of(bakery, rest, customers),
    scale_of(bakery),
  )
}

// The estimates that `Visit.worth` reads for one shelf, and the shelves that its sales leave.
spec data Sources {
  shelf: Shelf,
  unchanged: F64,
  after_sale: [F64; max_products],
  rests: [Shelf; max_products],
}

// Where a product is out of stock, the estimate of any shelf can stand in for its sale.
spec fn Sources.are_right(self, bakery: Bakery, customers: Int) -> Bool {
  is_estimate(bakery, @unchanged, @shelf, customers) and every id in 0..max_products {
    is_estimate(bakery, @after_sale[id], @rests[id], customers)
      and (@shelf[id] == 0 or @rests[id] == one_fewer(@shelf, id))
  }
}

// `Visit.worth`, as far as the first few products, and the exact amount that it stands for.
spec fn Sources.sum(self, visit: Visit, products: Int) -> F64 {
  decreases products

  if not (0 < products <= max_products) { return visit.cents + visit.leaves * @unchanged }
  @sum(visit, products - 1) + visit.buys[products - 1] * @after_sale[products - 1]
}

spec fn Sources.target(self, bakery: Bakery, customers: Int, products: Int) -> Target {
  decreases products

  if not (0 < products <= max_products) {
    return first_target(bakery, @shelf, customers)
      .plus(odds_of(bakery.preferences, @shelf, none), target_of(bakery, @shelf, customers))
  }

  last = products - 1
  @target(bakery, customers, last)
    .plus(odds_of(bakery.preferences, @shelf, last), target_of(bakery, @rests[last], customers))
}

// What the next customer pays, over the same denominator as what those behind them do.
spec fn first_target(bakery: Bakery, shelf: Shelf, behind: Int) -> Target {
  weight = all_odds(bakery.preferences) * all_sequences(bakery, behind)
  Target {
    cents: worth.first_pays(bakery, shelf) * all_sequences(bakery, behind),
    slips: 9 * weight,
    weight,
  }
}

proof fn first_is_near(bakery: Bakery, shelf: Shelf, behind: Count, visit: Visit) {
  require is_visit(bakery, shelf, visit)
  claim is_near(visit.cents, scale_of(bakery), first_target(bakery, shelf, behind))

  payment_is_near(bakery, shelf, max_products)
  payment = payment_target(bakery, shelf, max_products)
  prove payment.cents == worth.first_pays(bakery, shelf)
      and payment.slips <= 9 * payment.weight by {
    unfold payment_target(bakery, shelf, max_products) 5
  }

  factor = all_sequences(bakery, behind)
  grains.stays_near(
    visit.cents,
    scale_of(bakery),
    payment,
    factor,
    first_target(bakery, shelf, behind),
  )
}

proof fn sum_is_near(
  bakery: Bakery,
  customers: Count,
  sources: Sources,
  visit: Visit,
  products: Int,
) {
  require customers <= bakery.largest_crowd(),
    is_visit(bakery, sources.shelf, visit),
    sources.are_right(bakery, customers)
  decreases products
  claim is_near(
    sources.sum(visit, products),
    scale_of(bakery),
    sources.target(bakery, customers, products),
  )
  claim sources.target(bakery, customers, products).weight == all_sequences(bakery, customers + 1)

  shelf = sources.shelf
  if 0 < products <= max_products {
    last = products - 1
    sum_is_near(bakery, customers, sources, visit, last)
    adds_outcome(
      bakery,
      customers,
      shelf,
      last,
      sources.sum(visit, last),
      sources.target(bakery, customers, last),
      sources.after_sale[last],
      sources.rests[last],
    )
  } else {
    first_is_near(bakery, shelf, customers, visit)
    adds_outcome(
      bakery,
      customers,
      shelf,
      none,
      visit.cents,
      first_target(bakery, shelf, customers),
      sources.unchanged,
      shelf,
    )
  }
}

proof fn target_is_takings(bakery: Bakery, customers: Count, sources: Sources) {
  require every id in 0..max_products {
    sources.shelf[id] == 0 or sources.rests[id] == one_fewer(sources.shelf, id)
  }

  claim sources.target(bakery, customers, max_products)
    == target_of(bakery, sources.shelf, customers + 1)

  worth.odds_add_up(bakery.preferences, sources.shelf)
  prove every id in 0..max_products {
    odds_of(bakery.preferences, sources.shelf, id)
        * worth.takings(bakery, sources.rests[id], customers)
      == odds_of(bakery.preferences, sources.shelf, id)
        * worth.takings(bakery, one_fewer(sources.shelf, id), customers)
  }
}

proof fn worth_is_estimate(bakery: Bakery, customers: Count, sources: Sources, visit: Visit) {
  require customers <= bakery.largest_crowd(),
    is_visit(bakery, sources.shelf, visit),
    sources.are_right(bakery, customers)
  claim is_estimate(
    bakery,
    visit.worth(sources.unchanged, sources.after_sale),
    sources.shelf,
    customers + 1,
  )

  sum_is_near(bakery, customers, sources, visit, max_products)
  target_is_takings(bakery, customers, sources)
}

// What `update_row` makes of one of a row's cells.
spec fn updated(rest: [F64], earlier: [F64], row: Row, visits: [Visit], at: Int) -> F64 {
  visit = visits.get(row.in_stock + Int(at > 0)) else return 0.0
  visit.worth(cell(rest, at), [
    cell(rest, at - 1),
    cell(earlier, row.after_sale[0] + at),
    cell(earlier, row.after_sale[1] + at),
    cell(earlier, row.after_sale[2] + at),
  ])
}

spec fn cell(cents: [F64], at: Int) -> F64 {
  if 0 <= at < cents.size { cents[at] } else { 0.0 }
}

spec fn is_updated(rest: [F64], earlier: [F64], row: Row, visits: [Visit], after: [F64]) -> Bool {
  after.size == rest.size
    and row.size <= rest.size
    and (every start in row.after_sale { start + row.size <= earlier.size })
    and every at, cents in after {
      identical(
        cents,
        if at < row.size { updated(rest, earlier, row, visits, at) } else { rest[at] },
      )
    }
}

proof fn cell_is_estimated(
  bakery: Bakery,
  customers: Count,
  shelves: [Shelf],
  visits: [Visit],
  row: Row,
  before: [F64],
  at: Size,
) {
  require customers <= bakery.largest_crowd(),
    is_linked(shelves, row),
    are_visits(bakery, visits),
    at < row.size
  require all_estimated(bakery, before, shelves, 0, row.start + row.size, customers)
  require every start in row.after_sale { start + row.size <= row.start }
  claim is_estimate(
    bakery,
    updated(before[row.start..], before[..row.start], row, visits, at),
    shelves[row.start + at],
    customers + 1,
  )

  shelf = shelves[row.start + at]
  in_stock = row.in_stock + Int(at > 0)
  prove shelf == stocked(row.first, at)
  visits_alike(bakery, one_of_each(in_stock), shelf, visits[in_stock])

  nothing_sells(bakery, customers)
  grains.zero_is_near(scale_of(bakery), target_of(bakery, no_stock, customers))
  prove is_estimate(bakery, 0.0, no_stock, customers)
  rests = [
    if at > 0 { shelves[row.start + at - 1] } else { no_stock },
    shelves[row.after_sale[0] + at],
    shelves[row.after_sale[1] + at],
    shelves[row.after_sale[2] + at],
  ]
  after_sale = [
    if at > 0 { before[row.start + at - 1] } else { 0.0 },
    before[row.after_sale[0] + at],
    before[row.after_sale[1] + at],
    before[row.after_sale[2] + at],
  ]
  worth_is_estimate(
    bakery,
    customers,
    Sources { shelf, unchanged: before[row.start + at], after_sale, rests },
    visits[in_stock],
  )
}

proof fn row_is_estimated(
  bakery: Bakery,
  customers: Count,
  shelves: [Shelf],
  visits: [Visit],
  row: Row,
  before: [F64],
  after: [F64],
) {
  require customers <= bakery.largest_crowd(), is_linked(shelves, row), are_visits(bakery, visits)
  require all_estimated(bakery, before, shelves, 0, row.start + row.size, customers),
    after.size == before.size
  require is_updated(before[row.start..], before[..row.start], row, visits, after[row.start..])
  claim all_estimated(bakery, after, shelves, row.start, row.start + row.size, customers + 1)

  prove every at in row.start..row.start + row.size {
    is_estimate(bakery, after[at], shelves[at], customers + 1)
  } by {
    cell_is_estimated(bakery, customers, shelves, visits, row, before, at - row.start)
  }
}
