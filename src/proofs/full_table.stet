part of full_table

// ## Where the shelves are kept

spec fn row_shelves(first: Shelf, size: Size) -> List<Shelf> {
  range_list(0, size).map(stock => stocked(first, stock))
}

spec fn has_row(shelves: [Shelf], start: Int, size: Int, first: Shelf) -> Bool {
  0 <= start
    and start + size <= shelves.size
    and every cell in start..start + size { shelves[cell] == stocked(first, cell - start) }
}

spec fn is_linked(shelves: [Shelf], row: Row) -> Bool {
  has_row(shelves, row.start, row.size, row.first)
    and row.after_sale.size == row.habits.sales.size
    and every at, start in row.after_sale {
      start <= row.start
        and has_row(shelves, start, row.size, without(row.first, row.habits.sales[at]))
    }
}

spec fn start_of_row(rows: [Row], shelves: [Shelf], at: Int) -> Int {
  if 0 <= at < rows.size { rows[at].start } else { shelves.size }
}

// The table is the rows, with no gaps.
spec fn is_laid_out(bakery: Bakery, rows: [Row], shelves: [Shelf]) -> Bool {
  start_of_row(rows, shelves, 0) == 0 and every at, row in rows {
    is_linked(shelves, row)
      and are_habits(bakery, row.first, row.habits)
      and row.start + row.size == start_of_row(rows, shelves, at + 1)
  }
}

spec fn all_found(spans: Map<Shelf, Span>, shelves: [Shelf]) -> Bool {
  every first, span in spans { has_row(shelves, span.start, span.size, first) }
}

proof fn adds_row(
  bakery: Bakery,
  rows: [Row],
  before: Map<Shelf, Span>,
  spans: Map<Shelf, Span>,
  shelves: [Shelf],
  row: Row,
  seen: Shelf,
) {
  require is_laid_out(bakery, rows, shelves), all_found(before, shelves), row.start == shelves.size
  require every first, span in spans {
    before.get(first) == span
      or (first == row.first and span == Span { start: row.start, size: row.size })
  }

  require row.after_sale.size == row.habits.sales.size
  require every at, sale in row.habits.sales {
    spans.get(without(row.first, sale)) is some(span)
      and row.after_sale[at] == span.start
      and row.size <= span.size
  }

  require are_habits(bakery, seen, row.habits)
  require look_alike(counter.most_taken(bakery.preferences), seen, row.first, 1)
  claim is_laid_out(bakery, rows + [row], shelves + row_shelves(row.first, row.size))
  claim all_found(spans, shelves + row_shelves(row.first, row.size))

  longer = shelves + row_shelves(row.first, row.size)
  habits_alike(bakery, seen, row.first, row.habits)
  prove all_found(spans, longer)
}

// ## What one customer does

spec fn are_steps(bakery: Bakery, outcomes: [Outcome], sales: [Basket], steps: [Step]) -> Bool {
  steps.size == outcomes.size and every at, step in steps {
    identical(step.chance, chance_to(bakery, outcomes[at]))
      and step.first_items == outcomes[at].basket[0]
      and sales.get(step.sale) == other_products(outcomes[at].basket)
  }
}

spec fn is_visit(bakery: Bakery, shelf: Shelf, sales: [Basket], visit: Visit) -> Bool {
  all_odds(bakery.preferences) <= Int.max_value()
    and are_outcomes(bakery.preferences, shelf, visit.outcomes)
    and visit.outcomes.size <= most_outcomes(bakery)
    and are_steps(bakery, visit.outcomes, sales, visit.steps)
    and identical(visit.cents, pays_for(bakery, visit.outcomes))
}

spec fn are_habits(bakery: Bakery, first: Shelf, habits: Habits) -> Bool {
  opaque
  habits.visits.size == counter.most_taken(bakery.preferences)[0] + 1
    and every stock, visit in habits.visits {
      is_visit(bakery, stocked(first, stock), habits.sales, visit)
    }
}

proof fn visits_alike(bakery: Bakery, a: Shelf, b: Shelf, sales: [Basket], visit: Visit) {
  require look_alike(counter.most_taken(bakery.preferences), a, b, 1)
  require is_visit(bakery, a, sales, visit)
  claim is_visit(bakery, b, sales, visit)

  counter.same_baskets(bakery.preferences, counter.most_taken(bakery.preferences), a, b)
}

proof fn habits_alike(bakery: Bakery, a: Shelf, b: Shelf, habits: Habits) {
  require look_alike(counter.most_taken(bakery.preferences), a, b, 1)
  require are_habits(bakery, a, habits)
  claim are_habits(bakery, b, habits)

  prove every stock, visit in habits.visits {
    is_visit(bakery, stocked(b, stock), habits.sales, visit)
  } by {
    visits_alike(bakery, stocked(a, stock), stocked(b, stock), habits.sales, visit)
  }
}

// ## How the estimates follow

spec fn all_estimated(
  bakery: Bakery,
  cents: [F64],
  shelves: [Shelf],
  from: Int,
  to: Int,
  customers: Int,
) -> Bool {
  0 <= from
    and to <= cents.size
    and to <= shelves.size
    and every cell in from..to { is_estimate(bakery, cents[cell], shelves[cell], customers) }
}

// What `update_shelves` has added up for one shelf after the first few steps.
spec fn with_steps(cents: [F64], row: Row, visit: Visit, done: Int, stock: Int) -> F64 {
  decreases done

  last = visit.steps.get(done - 1) else return visit.cents
  with_steps(cents, row, visit, done - 1, stock) + last.chance * source(cents, row, last, stock)
}

// The worth of the shelf that a step leaves.
spec fn source(cents: [F64], row: Row, step: Step, stock: Int) -> F64 {
  start = row.after_sale.get(step.sale) else return 0.0
  cell = start + stock - step.first_items
  if 0 <= cell < cents.size { cents[cell] } else { 0.0 }
}

spec fn visit_at(row: Row, stock: Int) -> Visit {
  visits = row.habits.visits
  if stock < 0 or visits.is_empty() {
    return Visit { cents: 0.0, steps: [], outcomes: proof_only([]) }
  }

  visits[min(stock, visits.size - 1)]
}

// What `update_row` makes of one of a row's cells.
spec fn updated(cents: [F64], row: Row, stock: Int) -> F64 {
  with_steps(cents, row, visit_at(row, stock), visit_at(row, stock).steps.size, stock)
}

// No shelf reads a cell that comes after its own.
spec fn reads_downward(row: Row) -> Bool {
  every start in row.after_sale { start <= row.start }
}

// The row's cells from this stock up have been updated, and no others.
spec fn is_updated(before: [F64], row: Row, stock: Int, after: [F64]) -> Bool {
  after.size == before.size and every cell, cents in after {
    identical(
      cents,
      if row.start + stock <= cell < row.start + row.size {
        updated(before, row, cell - row.start)
      } else {
        before[cell]
      },
    )
  }
}

spec fn sources(cents: [F64], row: Row, visit: Visit, stock: Int) -> [F64] {
  visit.steps.map(step => source(cents, row, step, stock))
}

proof fn steps_are_shares(
  bakery: Bakery,
  cents: [F64],
  row: Row,
  visit: Visit,
  stock: Int,
  done: Int,
) {
  require 0 <= done <= visit.steps.size, identical(visit.cents, pays_for(bakery, visit.outcomes))
  require are_steps(bakery, visit.outcomes, row.habits.sales, visit.steps)
  decreases done
  claim identical(
    with_steps(cents, row, visit, done, stock),
    estimates.with_rest(bakery, visit.outcomes, sources(cents, row, visit, stock), done),
  )

  if done > 0 { steps_are_shares(bakery, cents, row, visit, stock, done - 1) }
}

proof fn finds_sources(
  bakery: Bakery,
  customers: Count,
  shelves: [Shelf],
  row: Row,
  before: [F64],
  stock: Size,
  visit: Visit,
) {
  require is_linked(shelves, row), stock < row.size
  require is_visit(bakery, stocked(row.first, stock), row.habits.sales, visit)
  require all_estimated(bakery, before, shelves, 0, row.start + row.size, customers)
  claim estimates.is_rest(
    bakery,
    customers,
    stocked(row.first, stock),
    visit.outcomes,
    sources(before, row, visit, stock),
  )

  prove every at, step in visit.steps {
    shelves[row.after_sale[step.sale] + stock - step.first_items]
      == without(stocked(row.first, stock), visit.outcomes[at].basket)
  }
}

proof fn cell_is_estimated(
  bakery: Bakery,
  customers: Count,
  shelves: [Shelf],
  row: Row,
  before: [F64],
  stock: Size,
) {
  require customers <= bakery.largest_crowd(), stock < row.size
  require is_linked(shelves, row), are_habits(bakery, row.first, row.habits)
  require all_estimated(bakery, before, shelves, 0, row.start + row.size, customers)
  claim is_estimate(bakery, updated(before, row, stock), shelves[row.start + stock], customers + 1)

  shelf = stocked(row.first, stock)
  visit = visit_at(row, stock)
  seen = stocked(row.first, min(stock, row.habits.visits.size - 1))
  visits_alike(bakery, seen, shelf, row.habits.sales, visit)
  finds_sources(bakery, customers, shelves, row, before, stock, visit)
  steps_are_shares(bakery, before, row, visit, stock, visit.steps.size)
  estimates.one_more_customer(
    bakery,
    customers,
    shelf,
    visit.outcomes,
    sources(before, row, visit, stock),
  )
}

proof fn row_is_estimated(
  bakery: Bakery,
  customers: Count,
  shelves: [Shelf],
  row: Row,
  before: [F64],
  after: [F64],
) {
  require customers <= bakery.largest_crowd()
  require is_linked(shelves, row), are_habits(bakery, row.first, row.habits)
  require all_estimated(bakery, before, shelves, 0, row.start + row.size, customers)
  require is_updated(before, row, 0, after)
  claim all_estimated(bakery, after, shelves, row.start, row.start + row.size, customers + 1)

  prove every at in row.start..row.start + row.size {
    is_estimate(bakery, after[at], shelves[at], customers + 1)
  } by {
    cell_is_estimated(bakery, customers, shelves, row, before, at - row.start)
  }
}
