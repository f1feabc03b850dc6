// Estimates the counter's takings in floats, for all the candidate mixes at once.
//
// It works backward from closing time. With one more customer to come, a shelf is worth what that
// customer pays, plus the worth of the shelf that they leave.
import ./bakery { Bakery, ProductId, max_products }
import ./counter { Shelf }
import ./mixes { Mix }

// The most float roundings that one customer adds to any term of an estimate. Every term is
// positive, so each rounding costs at most half an epsilon of the whole.
pub const roundings_per_customer = 16

pub type Takings {
  cents: List<F64>,             // by shelf, a row at a time
  rows: List<Row>,              // each comes after the rows that a sale turns it into
  row_starts: Map<Shelf, Int>,  // by the row's first shelf
  visits: List<Visit>,          // by the products in stock, with a bit for each
  most_sales: Shelf,
}

// The shelves that differ only in their stock of the first product, from 0 up.
data Row {
  start: Int,
  size: Int,
  in_stock: Int,                        // a bit for each of the other products
  after_sale: [Int; max_products - 1],  // where the row with one fewer of each starts
}

// What the next customer pays on average, and the chance of each thing that they may do.
data Visit { cents: F64, buys: [F64; max_products], leaves: F64 }

// Starts at closing time, when every shelf is worth nothing.
pub fn Takings.new(bakery: Bakery, candidates: [Mix]) -> Takings {
  most_sales = most_sales_of(bakery, candidates)

  // The table begins with a row of zeros, which stands in for the sale of what's out of stock.
  var size = most_stock(bakery, most_sales, [0; max_products], 0) + 1
  var rows = List<Row>(), row_starts = Map<Shelf, Int>()
  for first in first_shelves(bakery, most_sales) {
    var row = Row {
      start: size,
      size: most_stock(bakery, most_sales, first, 0) + 1,
      in_stock: 0,
      after_sale: [0; max_products - 1],
    }

    for id in 1..max_products {
      if first[id] == 0 { continue }
      row.in_stock |= 1 << id
      row.after_sale[id - 1] = row_starts[counter.after_sale(first, id)]
    }

    row_starts[first] = row.start
    size += row.size
    rows.push(row)
  }

  visits = List.filled_by(1 << max_products, in_stock => visit(bakery, in_stock))
  Takings { cents: List.filled(size, 0.0), rows, row_starts, visits, most_sales }
}

// Returns the most of each product that any of these mixes could sell at the counter.
fn most_sales_of(bakery: Bakery, candidates: [Mix]) -> Shelf {
  var most: Shelf = [0; max_products]
  for mix in candidates {
    for id, stock in mixes.opening_shelf(bakery, mix) { most[id] = max(most[id], stock) }
  }

  for edit stock in most { stock = min(stock, bakery.largest_crowd()) }
  most
}

// Lists, in order, the shelves that the oven could fill and that have none of the first product.
fn first_shelves(bakery: Bakery, most_sales: Shelf) -> List<Shelf> {
  var shelves: List<Shelf> = [[0; max_products]]
  for id in 1..bakery.products.size {
    var fuller = List<Shelf>()
    for shelf in shelves {
      for stock in 0..=most_stock(bakery, most_sales, shelf, id) {
        var stocked = shelf
        stocked[id] = stock
        fuller.push(stocked)
      }
    }

    shelves = fuller
  }

  shelves
}

// Returns the most of one product that could be baked beside this shelf, and could be sold.
fn most_stock(bakery: Bakery, most_sales: Shelf, shelf: Shelf, id: ProductId) -> Int {
  var mix: Mix = [0; max_products]
  for other, product in bakery.products { mix[other] = mixes.trays_for(product, shelf[other]) }
  mix[id] += mixes.room_for(bakery, mix, id)
  min(mixes.opening_shelf(bakery, mix)[id], most_sales[id])
}

fn visit(bakery: Bakery, in_stock: Int) -> Visit {
  var shelf: Shelf = [0; max_products]
  for id in 0..max_products { shelf[id] = (in_stock >> id) & 1 }
  demand = counter.demand(bakery.preferences, shelf)
  all_odds = F64(bakery.total_preference_odds())

  var cents = 0.0, buys = [0.0; max_products]
  for id, product in bakery.products {
    buys[id] = F64(demand.buys[id]) / all_odds
    cents += buys[id] * F64(product.price.units)
  }

  Visit { cents, buys, leaves: F64(demand.leaves) / all_odds }
}

// Returns where a mix's opening shelf is kept. Stock that could never be sold changes no takings,
// so the table leaves it out.
pub fn Takings.position(self, opening: Shelf) -> Int {
  var first: Shelf = [0; max_products]
  for id in 1..max_products { first[id] = min(opening[id], @most_sales[id]) }
  @row_starts[first] + min(opening[0], @most_sales[0])
}

pub fn Takings.cents_at(self, position: Int) -> F64 { @cents[position] }

// Going from the fullest shelf down, each one reads only values that are yet to be updated.
pub fn Takings.add_customer(edit self) {
  for row in reverse @rows {
    update_row(edit @cents[row.start..], @cents[..row.start], row, @visits)
  }
}

simd fn update_row(edit rest: [F64], earlier: [F64], row: Row, visits: [Visit]) {
  edit cents = rest[..row.size]
  second = earlier[row.after_sale[0]..][..row.size]
  third = earlier[row.after_sale[1]..][..row.size]
  fourth = earlier[row.after_sale[2]..][..row.size]

  stocked = visits[row.in_stock | 1]
  for at in reverse 1..row.size {
    cents[at] = stocked.worth(cents[at], [cents[at - 1], second[at], third[at], fourth[at]])
  }

  cents[0] = visits[row.in_stock].worth(cents[0], [0.0, second[0], third[0], fourth[0]])
}

inline fn Visit.worth(self, unchanged: F64, after_sale: [F64; max_products]) -> F64 {
  var cents = @cents + @leaves * unchanged
  for id in 0..max_products { cents += @buys[id] * after_sale[id] }
  cents
}
