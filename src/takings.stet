// Estimates the counter's takings in floats, for all the candidate mixes at once.
//
// It works backward from closing time. With one more customer to come, a shelf is worth what that
// customer pays, plus the worth of the shelf that they leave.
import ./bakery { Bakery, Count, ProductId, max_products }
import ./counter { Shelf, Stock, odds_of }
import ./grains { Scale, Target, chance_of, is_near }
import ./mixes { Mix }
import ./sequences { all_odds, one_fewer }
import ./worth { all_sequences }

part proofs/takings

// The most slips that one customer adds to an estimate: 9 in what they pay, and 10 in the rest.
pub const slips_per_customer = 19

pub type Takings {
  cents: List<F64>,         // by shelf, a row at a time
  rows: List<Row>,          // each comes after the rows that a sale turns it into
  spans: Map<Shelf, Span>,  // by the row's first shelf
  visits: List<Visit>,      // by the products in stock, with a bit for each
  largest_crowd: Count,

  pub readonly bakery: ProofOnly<Bakery>,
  pub readonly customers: ProofOnly<Count>,      // still to come
  pub readonly shelves: ProofOnly<List<Shelf>>,  // what each of `cents` is the worth of
}
  claim @shelves.size == @cents.size,
    all_estimated(@bakery, @cents, @shelves, 0, @cents.size, @customers)
  claim is_laid_out(@rows, @shelves), all_found(@spans, @shelves), are_visits(@bakery, @visits)
  claim @largest_crowd == @bakery.largest_crowd()

type ListSize = Int where 0 <= it <= Size.max_items()

// Where a row's shelves are kept.
data Span { start: Size, size: Size }

// The shelves that differ only in their stock of the first product, from 0 up.
data Row {
  start: Size,
  size: Size,
  in_stock: Int,                         // a bit for each of the other products
  after_sale: [Size; max_products - 1],  // where the row with one fewer of each starts
  first: ProofOnly<Shelf>,
}

// What the next customer pays on average, and the chance of each thing that they may do.
data Visit { cents: F64, buys: [F64; max_products], leaves: F64 }

// Returns the finest scale that can measure any morning's takings.
pub fn scale_of(bakery: Bakery) -> Scale {
  claim (bakery.largest_crowd() + 1) * bakery.highest_price_cents() * result <= grains.most_grains

  grains.scale_for(i128(bakery.largest_crowd() + 1) * bakery.highest_price_cents())
}

// A shelf's exact takings from this many customers, and the slips that they allow.
pub spec fn target_of(bakery: Bakery, shelf: Shelf, customers: Int) -> Target {
  weight = all_sequences(bakery, customers)
  Target {
    cents: worth.takings(bakery, shelf, customers),
    slips: slips_per_customer * customers * weight,
    weight,
  }
}

pub spec fn is_estimate(bakery: Bakery, cents: F64, shelf: Shelf, customers: Int) -> Bool {
  opaque
  is_near(cents, scale_of(bakery), target_of(bakery, shelf, customers))
}

// Starts at closing time, when every shelf is worth nothing.
pub fn Takings.new(bakery: Bakery, candidates: [Mix]) -> Takings {
  claim result.bakery == bakery, result.customers == 0

  most_sales = most_sales_of(bakery, candidates)

  // The table begins with a row of zeros, which stands in for the sale of what's out of stock.
  var size: ListSize = most_stock(bakery, most_sales, [0; max_products], 0) + 1
  var rows = List<Row>(), spans = Map<Shelf, Span>()
  spec var shelves = empty_shelves(size)
  for first in first_shelves(bakery, most_sales) {
    invariant shelves.size == size, is_laid_out(rows, shelves), all_found(spans, shelves)

    span = Span { start: size, size: most_stock(bakery, most_sales, first, 0) + 1 }
    row = Row {
      start: span.start,
      size: span.size,
      in_stock: others_in_stock(first),
      after_sale: [
        start_after_sale(spans, first, 1, span.size),
        start_after_sale(spans, first, 2, span.size),
        start_after_sale(spans, first, 3, span.size),
      ],
      first: proof_only(first),
    }

    proof adds_row(rows, spans, shelves, row)
    spec shelves = shelves + row_shelves(first, span.size)
    spans[first] = span
    size += span.size
    rows.push(row)
  }

  cents = List.filled(size, 0.0)
  prove all_estimated(bakery, cents, shelves, 0, size, 0) by { starts_at_zero(bakery) }
  Takings {
    cents,
    rows,
    spans,
    visits: List.filled_by(1 << max_products, in_stock => visit(bakery, in_stock)),
    largest_crowd: bakery.largest_crowd(),
    bakery: proof_only(bakery),
    customers: proof_only(0),
    shelves: proof_only(shelves),
  }
}

fn others_in_stock(shelf: Shelf) -> Int {
  2 * Int(shelf[1] > 0) + 4 * Int(shelf[2] > 0) + 8 * Int(shelf[3] > 0)
}

// Returns where the row with one fewer of a product starts, or the zeros if it's out of stock.
fn start_after_sale(spans: Map<Shelf, Span>, first: Shelf, id: ProductId, size: Size) -> Size {
  claim first[id] == 0
    or (spans.get(one_fewer(first, id)) is some(span)
      and result == span.start
      and size <= span.size)

  if first[id] == 0 { return 0 }
  spans[counter.after_sale(first, id)].start_of(size)
}

// Returns where the row's first few shelves start. Reading past its end would find another row's.
fn Span.start_of(self, shelves: Int) -> Size {
  require shelves <= @size

  @start
}

// Returns the most of each product that any of these mixes could sell at the counter.
fn most_sales_of(bakery: Bakery, candidates: [Mix]) -> Shelf {
  var most: Shelf = [0; max_products]
  for mix in candidates {
    for id, stock in mixes.opening_shelf(bakery, mix) { most[id] = max(most[id], stock) }
  }

  for edit stock in most { stock = min(stock, bakery.largest_crowd()) }
  most
}

// Lists, in order, the shelves that the oven could fill and that have none of the first product.
fn first_shelves(bakery: Bakery, most_sales: Shelf) -> List<Shelf> {
  var shelves: List<Shelf> = [[0; max_products]]
  for id in 1..bakery.products.size {
    var fuller = List<Shelf>()
    for shelf in shelves {
      for stock in 0..=most_stock(bakery, most_sales, shelf, id) {
        var stocked = shelf
        stocked[id] = stock
        fuller.push(stocked)
      }
    }

    shelves = fuller
  }

  shelves
}

// Returns the most of one product that could be baked beside this shelf, and could be sold.
fn most_stock(bakery: Bakery, most_sales: Shelf, shelf: Shelf, id: ProductId) -> Int {
  var mix: Mix = [0; max_products]
  for other, product in bakery.products { mix[other] = mixes.trays_for(product, shelf[other]) }
  mix[id] += mixes.room_for(bakery, mix, id)
  min(mixes.opening_shelf(bakery, mix)[id], most_sales[id])
}

fn visit(bakery: Bakery, in_stock: Int) -> Visit {
  claim is_visit(bakery, one_of_each(in_stock), result)

  var shelf: Shelf = [0; max_products]
  for id in 0..max_products { shelf[id] = (in_stock >> id) & 1 }
  prove shelf == one_of_each(in_stock)
  demand = counter.demand(bakery.preferences, shelf)
  total_odds = F64(bakery.total_preference_odds())

  var cents = 0.0, buys = [0.0; max_products]
  for id in 0..max_products {
    buys[id] = F64(demand.buys[id]) / total_odds
    cents += buys[id] * F64(bakery.price_cents(id))
  }

  proof worth.odds_add_up(bakery.preferences, shelf)
  Visit { cents, buys, leaves: F64(demand.leaves) / total_odds }
}

// Returns where a candidate's opening shelf is kept. Stock that could never be sold changes no
// takings, so the table leaves it out.
pub fn Takings.position(self, opening: Shelf) -> Size {
  claim result < @shelves.size, is_as_good(@bakery, @shelves[result], opening)

  var first: Shelf = [0; max_products]
  for id in 1..max_products { first[id] = min(opening[id], @largest_crowd) }
  stock = min(opening[0], @largest_crowd)
  @spans[first].start_of(stock + 1) + stock
}

// The two shelves only differ in stock that no crowd could reach.
pub spec fn is_as_good(bakery: Bakery, a: Shelf, b: Shelf) -> Bool {
  every id in 0..max_products {
    a[id] == b[id] or min(a[id], b[id]) >= bakery.largest_crowd()
  }
}

pub fn Takings.cents_at(self, position: Size) -> F64 {
  claim position < @shelves.size and is_estimate(@bakery, result, @shelves[position], @customers)

  @cents[position]
}

// Going from the fullest shelf down, each one reads only values that are yet to be updated.
pub fn Takings.add_customer(edit self) {
  proved require @customers < @bakery.largest_crowd()
  claim @customers == old @customers + 1, @bakery == old @bakery, @shelves == old @shelves

  for at, row in reverse @rows {
    invariant @cents.size == @shelves.size

    // The rows that are yet to be updated are a customer behind the rest.
    invariant all_estimated(
      @bakery,
      @cents,
      @shelves,
      0,
      start_of_row(@rows, @shelves, at),
      @customers,
    )
    invariant all_estimated(
      @bakery,
      @cents,
      @shelves,
      start_of_row(@rows, @shelves, at),
      @cents.size,
      @customers + 1,
    )

    spec before = @cents
    update_row(edit @cents[row.start..], @cents[..row.start], row, @visits)
    proof row_is_estimated(@bakery, @customers, @shelves, @visits, row, before, @cents)
  }

  proof zeros_stay(@bakery, @customers)
  @customers = proof_only(@customers + 1)
}

simd fn update_row(edit rest: [F64], earlier: [F64], row: Row, visits: [Visit]) {
  claim is_updated(old rest, earlier, row, visits, rest)

  edit cents = rest[..row.size]
  second = earlier[row.after_sale[0]..][..row.size]
  third = earlier[row.after_sale[1]..][..row.size]
  fourth = earlier[row.after_sale[2]..][..row.size]

  stocked = visits[row.in_stock + 1]
  for at in reverse 1..row.size {
    cents[at] = stocked.worth(cents[at], [cents[at - 1], second[at], third[at], fourth[at]])
  }

  cents[0] = visits[row.in_stock].worth(cents[0], [0.0, second[0], third[0], fourth[0]])
}

inline fn Visit.worth(self, unchanged: F64, after_sale: [F64; max_products]) -> F64 {
  var cents = @cents + @leaves * unchanged
  for id in 0..max_products { cents += @buys[id] * after_sale[id] }
  cents
}
