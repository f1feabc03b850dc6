// Estimates the counter's takings for every shelf that the oven could fill, up to the fullest of
// some opening shelves.
import ./bakery { Bakery, Count, ProductId, max_products }
import ./counter {
  Basket, Items, Outcome, Shelf, are_outcomes, look_alike, stocked, with_stock, without,
}
import ./estimates {
  bill_of, chance_to, is_as_good, is_estimate, most_outcomes, most_sales_of, pays_for,
}
import ./mixes { Mix }
import ./sequences { all_odds }
import ./worth

part proofs/full_table

// How many cells further down to fetch from memory, which saves a third of a large table's time.
const read_ahead = 512

pub type FullTable {
  cents: List<F64>,         // by shelf, a row at a time
  rows: List<Row>,          // each comes after the rows that a sale turns it into
  spans: Map<Shelf, Span>,  // by the row's first shelf
  most_taken: Basket,
  largest_crowd: Count,

  pub readonly bakery: ProofOnly<Bakery>,
  pub readonly customers: ProofOnly<Count>,      // still to come
  pub readonly shelves: ProofOnly<List<Shelf>>,  // what each of `cents` is the worth of
}
  claim @shelves.size == @cents.size,
    all_estimated(@bakery, @cents, @shelves, 0, @cents.size, @customers)
  claim is_laid_out(@bakery, @rows, @shelves), all_found(@spans, @shelves)
  claim @most_taken == counter.most_taken(@bakery.preferences),
    @largest_crowd == @bakery.largest_crowd()

type ListSize = Int where 0 <= it <= Size.max_items()

// Where a row's shelves are kept.
data Span { start: Size, size: Size }

// The shelves that differ only in their stock of the first product, from 0 up.
data Row {
  start: Size,
  size: Size,
  habits: Frozen<Habits>,
  after_sale: List<Size>,  // where the row that's left by each of the habits' sales starts
  first: ProofOnly<Shelf>,
}

// What customers do along a row. Rows share this if no one customer could tell them apart.
data Habits {
  sales: List<Basket>,  // what they may take of the other products
  visits: List<Visit>,  // by the stock of the first product. The last also serves for any more.
}

// What the next customer pays on average, and a step for each thing that they may do.
data Visit { cents: F64, steps: List<Step>, outcomes: ProofOnly<List<Outcome>> }
data Step { chance: F64, first_items: Items, sale: Size }

// Starts at closing time, when every shelf is worth nothing.
pub fn FullTable.new(bakery: Bakery, openings: [Shelf]) -> FullTable {
  claim result.bakery == bakery, result.customers == 0

  most_taken = counter.most_taken(bakery.preferences)
  most_sales = most_sales_of(bakery, openings)
  var size: ListSize = 0
  var rows = List<Row>(), spans = Map<Shelf, Span>(), known = Map<Shelf, Frozen<Habits>>()
  spec var shelves = List<Shelf>()
  for first in first_shelves(bakery, most_sales) {
    invariant shelves.size == size, is_laid_out(bakery, rows, shelves), all_found(spans, shelves)
    invariant every seen, habits in known { are_habits(bakery, seen, habits) }

    seen = counter.within_reach(first, most_taken, 1)
    if not known.has(seen) { known[seen] = Frozen.of(habits_of(bakery, seen)) }

    span = Span { start: size, size: most_stock(bakery, most_sales, first, 0) + 1 }
    spec before = spans
    spans[first] = span
    row = Row {
      start: span.start,
      size: span.size,
      habits: known[seen],
      after_sale: starts_after(known[seen].sales, spans, first, span.size),
      first: proof_only(first),
    }

    proof adds_row(bakery, rows, before, spans, shelves, row, seen)
    spec shelves = shelves + row_shelves(first, span.size)
    size += span.size
    rows.push(row)
  }

  cents = List.filled(size, 0.0)
  prove all_estimated(bakery, cents, shelves, 0, size, 0) by { estimates.starts_at_zero(bakery) }
  FullTable {
    cents,
    rows,
    spans,
    most_taken,
    largest_crowd: bakery.largest_crowd(),
    bakery: proof_only(bakery),
    customers: proof_only(0),
    shelves: proof_only(shelves),
  }
}

// Returns where the row that's left by each of these sales starts.
fn starts_after(sales: [Basket], spans: Map<Shelf, Span>, first: Shelf, size: Size) -> List<Size> {
  claim result.size == sales.size
  claim every at, sale in sales {
    spans.get(without(first, sale)) is some(span) and result[at] == span.start and size <= span.size
  }

  var starts = List<Size>()
  for sale in sales {
    starts.push(spans[counter.after_basket(first, sale)].start_of(size))
  }

  starts
}

// Returns where the row's first few shelves start. Reading past its end would find another row's.
fn Span.start_of(self, shelves: Int) -> Size {
  require shelves <= @size

  @start
}

// Returns roughly how many shelves the table for these openings would have.
pub fn size_for(bakery: Bakery, openings: [Shelf]) -> F64 {
  most_sales = most_sales_of(bakery, openings)
  var in_all = 1.0, per_mix = 1.0
  for id, product in bakery.products {
    in_all *= F64(most_sales[id] + 1)
    per_mix *= F64(min(product.tray_size, most_sales[id] + 1))
  }

  min(in_all, per_mix * F64(openings.size))
}

// Lists, in order, the shelves that the oven could fill and that have none of the first product.
fn first_shelves(bakery: Bakery, most_sales: Shelf) -> List<Shelf> {
  var shelves: List<Shelf> = [[0; max_products]]
  for id in 1..bakery.products.size {
    var fuller = List<Shelf>()
    for shelf in shelves {
      for stock in 0..=most_stock(bakery, most_sales, shelf, id) {
        var next = shelf
        next[id] = stock
        fuller.push(next)
      }
    }

    shelves = fuller
  }

  shelves
}

// Returns the most of one product that could be baked beside this shelf, and could be sold.
fn most_stock(bakery: Bakery, most_sales: Shelf, shelf: Shelf, id: ProductId) -> Int {
  var mix: Mix = [0; max_products]
  for other, product in bakery.products { mix[other] = mixes.trays_for(product, shelf[other]) }
  mix[id] += mixes.room_for(bakery, mix, id)
  min(mixes.opening_shelf(bakery, mix)[id], most_sales[id])
}

fn habits_of(bakery: Bakery, first: Shelf) -> Habits {
  claim are_habits(bakery, first, result)

  plenty = counter.most_taken(bakery.preferences)[0]
  by_stock = List.filled_by(
    plenty + 1,
    stock => counter.outcomes(bakery.preferences, with_stock(first, stock)),
  )

  var sales = List<Basket>()
  for outcomes in by_stock {
    for outcome in outcomes { _ = sales.push_unique(other_products(outcome.basket)) }
  }

  var visits = List<Visit>()
  for stock, outcomes in by_stock {
    visits.push(visit(bakery, proof_only(stocked(first, stock)), outcomes, sales))
  }

  Habits { sales, visits }
}

fn other_products(basket: Basket) -> Basket { [0, basket[1], basket[2], basket[3]] }

fn visit(bakery: Bakery, shelf: ProofOnly<Shelf>, outcomes: [Outcome], sales: [Basket]) -> Visit {
  require outcomes.size <= most_outcomes(bakery)
  proved require are_outcomes(bakery.preferences, shelf, outcomes)
  claim is_visit(bakery, shelf, sales, result)

  total_odds = F64(bakery.total_preference_odds())
  proof worth.odds_add_up(bakery.preferences, shelf, outcomes)
  var cents = 0.0, steps = List<Step>()
  for at, outcome in outcomes {
    invariant identical(cents, pays_for(bakery, outcomes[..at]))
    invariant are_steps(bakery, outcomes[..at], sales, steps)

    chance = F64(outcome.odds) / total_odds
    sale = sales.find(other_products(outcome.basket)) else panic("every sale is listed")
    cents += chance * F64(bill_of(bakery, outcome.basket))
    steps.push(Step { chance, first_items: outcome.basket[0], sale })
  }

  Visit { cents, steps, outcomes: proof_only(outcomes) }
}

// Returns where a candidate's opening shelf is kept. Stock that could never be sold changes no
// takings, so the table leaves it out.
pub fn FullTable.position(self, opening: Shelf) -> Size {
  claim result < @shelves.size, is_as_good(@bakery, @shelves[result], opening)

  kept = counter.within_reach(opening, @most_taken, @largest_crowd)
  @spans[with_stock(kept, 0)].start_of(kept[0] + 1) + kept[0]
}

pub fn FullTable.cents_at(self, position: Size) -> F64 {
  claim position < @shelves.size and is_estimate(@bakery, result, @shelves[position], @customers)

  @cents[position]
}

// Going from the fullest shelf down, each one reads only values that are yet to be updated.
pub fn FullTable.add_customer(edit self) {
  proved require @customers < @bakery.largest_crowd()
  claim @customers == old @customers + 1, @bakery == old @bakery, @shelves == old @shelves

  for at, row in reverse @rows {
    invariant @cents.size == @shelves.size

    // The rows that are yet to be updated are a customer behind the rest.
    invariant all_estimated(
      @bakery,
      @cents,
      @shelves,
      0,
      start_of_row(@rows, @shelves, at),
      @customers,
    )
    invariant all_estimated(
      @bakery,
      @cents,
      @shelves,
      start_of_row(@rows, @shelves, at),
      @cents.size,
      @customers + 1,
    )

    spec before = @cents
    update_row(edit @cents, row)
    proof row_is_estimated(@bakery, @customers, @shelves, row, before, @cents)
  }

  @customers = proof_only(@customers + 1)
}

// Shelves with plenty of the first product all get the same visit, so they're updated side by side.
simd fn update_row(edit cents: [F64], row: Row) {
  proved require reads_downward(row)
  claim is_updated(old cents, row, 0, cents)

  // The emptiest shelves read the first cells of many rows, so fetch those for the next row but
  // one.
  for start in row.after_sale { cents.prefetch(start - 2 * row.size) }

  spec before = cents[..]
  var stock = row.size
  update_plenty<16>(edit cents, row, edit stock, proof_only(before))
  update_plenty<8>(edit cents, row, edit stock, proof_only(before))
  update_plenty<4>(edit cents, row, edit stock, proof_only(before))
  update_plenty<2>(edit cents, row, edit stock, proof_only(before))

  visits = row.habits.visits[..]
  while stock > 0 {
    stock -= 1
    update_shelves<1>(
      edit cents,
      row,
      visits[min(stock, visits.size - 1)],
      stock,
      proof_only(before),
    )
  }
}

// Moves down a row from `stock`, n shelves at a time, as far as they all have plenty.
inline fn update_plenty<n>(
  edit cents: [F64],
  row: Row,
  edit stock: Size,
  before: ProofOnly<List<F64>>,
) {
  proved require reads_downward(row), stock <= row.size, is_updated(before, row, stock, cents)
  claim stock <= row.size, is_updated(before, row, stock, cents)

  plenty = row.habits.visits.size - 1
  visit = row.habits.visits[plenty]
  while stock >= plenty + n {
    stock -= n
    update_shelves<n>(edit cents, row, visit, stock, before)
  }
}

// Updates n shelves of a row, from the one with this stock of the first product up.
inline fn update_shelves<n>(
  edit cents: [F64],
  row: Row,
  visit: Visit,
  stock: Size,
  before: ProofOnly<List<F64>>,
) {
  proved require reads_downward(row), stock + n <= row.size
  proved require every at in 0..n { identical(visit, visit_at(row, stock + at)) }
  proved require is_updated(before, row, stock + n, cents)
  claim is_updated(before, row, stock, cents)

  var sums = [visit.cents; n]
  for done, step in visit.steps {
    invariant every at in 0..n {
      identical(sums[at], with_steps(before, row, visit, done, stock + at))
    }

    from = row.after_sale[step.sale] + stock - step.first_items
    for line in 0..n / 8 { cents.prefetch(from + 8 * line - read_ahead) }
    rest = cents[from..][..n]
    for at in 0..n { sums[at] += step.chance * rest[at] }
  }

  prove every at in 0..n { identical(sums[at], updated(before, row, stock + at)) }
  cents[row.start + stock..][..n].copy_from(sums)
}
