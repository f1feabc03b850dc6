// Weighted shelves, kept in rows that only differ in their stock of the first product.
//
// When customers take different quantities, they can leave nearly any shelf, and there may be
// millions. A customer does the same to most of a row, so that part is moved in one piece.
import big { Integer }
import parallel
import ./bakery { Count, Preference, max_quantity }
import ./counter {
  Basket, Group, Items, Outcome, Shelf, Stock, basket_of, stocked, with_stock, without,
}
import ./machine { cores }
import ./naturals { Factor, Naturals }
import ./sequences { Measure, after_visit, led_by, over_sequences }
import ./widths { Width }

part proofs/rows

// With fewer rows than this, listing their moves on several threads isn't worth the merging.
const rows_for_threads = 1000

pub type Rows { rows: List<Row>, width: Width }

// The shelves that are like `first`, but with from `lowest` up to `end()` of the first product.
data Row { first: Shelf, lowest: Stock, weights: Naturals }
  where lowest <= Int.max_value() - weights.size

fn Row.end(self) -> Stock { @lowest + @weights.size }

// With these odds, a customer takes `sold` of the first product from a row's shelves that have from
// `from` up to `to` of it.
data Move { row: read Row, from: Stock, to: Stock, sold: Items, odds: Factor }

// The moves that end in each row, by its shelf with none of the first product.
type Moves = Map<Shelf, List<Move>>

// What `over_sequences` gives for the customers still to come, from all these shelves at once.
pub spec fn Rows.ahead(self, preferences: [Preference], waiting: Int, measure: Measure) -> Int {
  rows_ahead(@rows, preferences, waiting, measure)
}

pub fn Rows.new(opening: Shelf) -> Rows {
  claim every preferences: List<Preference>, waiting: Count, measure: Measure {
    result.ahead(preferences, waiting, measure)
      == over_sequences(preferences, opening, waiting, measure)
  }

  Rows {
    rows: [Row { first: with_stock(opening, 0), lowest: opening[0], weights: Naturals.one() }],
    width: Width(),
  }
}

pub fn Rows.after_customer(self, preferences: [Preference]) -> Rows {
  // Merging loses nothing that the rest of the morning depends on.
  claim every waiting: Count, measure: Measure {
    result.ahead(preferences, waiting, measure) == @ahead(preferences, waiting + 1, measure)
  }

  moves = all_moves(@rows, preferences)
  width = @width.after_customer(preferences)
  var rows = parallel.filled_by(
    moves.size,
    at => gather(moves.key_at(at), moves.value_at(at), width.of_weight()),
  )
  prove every waiting: Count, measure: Measure {
    rows_ahead(rows, preferences, waiting, measure)
      == all_ahead(moves, preferences, waiting, measure)
  }

  // Rows that are near each other in order move to the same few rows, which stay in the cache.
  rows.sort_by(row => (row.first[3], row.first[2], row.first[1]))
  Rows { rows, width }
}

fn all_moves(rows: [Row], preferences: [Preference]) -> Moves {
  from rows

  claim every waiting: Count, measure: Measure {
    all_ahead(result, preferences, waiting, measure)
      == rows_ahead(rows, preferences, waiting + 1, measure)
  }

  if rows.size < rows_for_threads { return moves_from(rows, preferences) }

  var shares = parallel.filled_by(cores, core => {
    moves_from(rows[share_start(rows, core)..share_start(rows, core + 1)], preferences)
  })

  var moves = shares.remove(0)
  for share in take shares { add_all(edit moves, share) }
  moves
}

// Each core takes an equal share of the rows, in order.
fn share_start(rows: [Row], core: Int) -> Size { rows.size * core / cores }

fn add_all(edit moves: Moves, take others: Moves) {
  from others
  claim every preferences: List<Preference>, waiting: Count, measure: Measure {
    all_ahead(moves, preferences, waiting, measure)
      == all_ahead(old moves, preferences, waiting, measure)
        + all_ahead(old others, preferences, waiting, measure)
  }

  spec entries = others.entry_list()
  for done, (first, more) in take others.into_list() {
    invariant every preferences: List<Preference>, waiting: Count, measure: Measure {
      all_ahead(moves, preferences, waiting, measure)
        == all_ahead(old moves, preferences, waiting, measure)
          + entries_ahead(entries[..done], preferences, waiting, measure)
    }

    add_moves(edit moves, first, more)
  }
}

fn add_moves(edit moves: Moves, first: Shelf, take more: List<Move>) {
  from more
  claim every preferences: List<Preference>, waiting: Count, measure: Measure {
    all_ahead(moves, preferences, waiting, measure)
      == all_ahead(old moves, preferences, waiting, measure)
        + moves_ahead(old more, first, preferences, waiting, measure)
  }

  if edit moves.get(first) is some(known) { known.append(more) } else { moves[first] = more }
}

fn moves_from(rows: [Row], preferences: [Preference]) -> Moves {
  from rows

  claim every waiting: Count, measure: Measure {
    all_ahead(result, preferences, waiting, measure)
      == rows_ahead(rows, preferences, waiting + 1, measure)
  }

  var moves = Moves()
  for row in rows {
    add_full_sales(edit moves, row, preferences)
    add_last_sales(edit moves, row, preferences)
    proof sales_cover_row(row, preferences)
  }

  moves
}

// Adds the moves of the customers who find all that they want of the first product.
fn add_full_sales(edit moves: Moves, row: Row, preferences: [Preference]) {
  from row

  claim every waiting: Count, measure: Measure {
    all_ahead(moves, preferences, waiting, measure)
      == all_ahead(old moves, preferences, waiting, measure)
        + full_sales_of(preferences, row, preferences, waiting, measure)
  }

  plenty = with_stock(row.first, max_quantity)
  outcomes = counter.outcomes(preferences, plenty)
  for done, outcome in outcomes {
    invariant every waiting: Count, measure: Measure {
      all_ahead(moves, preferences, waiting, measure)
        == all_ahead(old moves, preferences, waiting, measure)
          + full_sales_to(outcomes[..done], row, preferences, waiting, measure)
    }

    add_move(edit moves, row, max(row.lowest, outcome.basket[0]), row.end(), outcome)
  }

  proof full_sales_by_outcome(outcomes, row, preferences)
}

// Adds the moves of those who don't, one shelf at a time.
fn add_last_sales(edit moves: Moves, row: Row, preferences: [Preference]) {
  from row

  claim every waiting: Count, measure: Measure {
    all_ahead(moves, preferences, waiting, measure)
      == all_ahead(old moves, preferences, waiting, measure)
        + last_sales_of(preferences, row, preferences, waiting, measure)
  }

  for done, preference in preferences {
    invariant every waiting: Count, measure: Measure {
      all_ahead(moves, preferences, waiting, measure)
        == all_ahead(old moves, preferences, waiting, measure)
          + last_sales_of(preferences[..done], row, preferences, waiting, measure)
    }

    spec before = moves
    wanted = basket_of(preference, with_stock(row.first, max_quantity))[0]
    for stock in row.lowest..min(wanted, row.end()) {
      invariant every waiting: Count, measure: Measure {
        all_ahead(moves, preferences, waiting, measure)
          == all_ahead(before, preferences, waiting, measure)
            + preference.odds * visited(row, stock, preference, preferences, waiting, measure)
      }

      if row.weights.is_zero(stock - row.lowest) { continue }
      basket = basket_of(preference, with_stock(row.first, stock))
      add_move(edit moves, row, stock, stock + 1, Outcome { basket, odds: preference.odds })
    }
  }
}

inline fn add_move(edit moves: Moves, row: Row, from: Stock, to: Stock, outcome: Outcome) {
  from row

  claim every preferences: List<Preference>, waiting: Count, measure: Measure {
    all_ahead(moves, preferences, waiting, measure)
      == all_ahead(old moves, preferences, waiting, measure)
        + outcome.odds * sold_from(row, from, to, outcome.basket, preferences, waiting, measure)
  }

  if from >= to { return }
  sold = outcome.basket[0]
  first = counter.after_basket(with_stock(row.first, sold), outcome.basket)
  move = Move { row, from, to, sold, odds: outcome.odds }
  moves.get_or_insert(first, []).push(move)
}

// Makes the row that these moves end in.
fn gather(first: Shelf, moves: [Move], width: Size) -> Row {
  claim every preferences: List<Preference>, waiting: Count, measure: Measure {
    result.ahead(preferences, waiting, measure)
      == moves_ahead(moves, first, preferences, waiting, measure)
  }

  var lowest = moves[0].from - moves[0].sold, end = lowest
  for move in moves {
    lowest = min(lowest, move.from - move.sold)
    end = max(end, move.to - move.sold)
  }

  var row = Row(first, lowest, end, width)
  for done, move in moves {
    invariant row.first == first,
      every preferences: List<Preference>, waiting: Count, measure: Measure {
        row.ahead(preferences, waiting, measure)
          == moves_ahead(moves[..done], first, preferences, waiting, measure)
      }

    spec before = row
    for stock in move.from..move.to {
      invariant row.first == first,
        every preferences: List<Preference>, waiting: Count, measure: Measure {
          row.ahead(preferences, waiting, measure)
            == before.ahead(preferences, waiting, measure)
              + move.odds * moved(
                move.row, move.from, stock, first, move.sold, preferences, waiting, measure,
              )
        }

      row.add(stock - move.sold, move.row, stock, move.odds)
    }
  }

  row
}

// Returns a row whose shelves weigh nothing yet.
fn Row.new(first: Shelf, lowest: Stock, end: Stock, width: Size) -> Row {
  claim result.first == first
  claim every preferences: List<Preference>, waiting: Count, measure: Measure {
    result.ahead(preferences, waiting, measure) == 0
  }

  Row { first, lowest, weights: Naturals.zeros(end - lowest, width) }
}

// Adds a multiple of the weight of another row's shelf to one of this row's.
inline fn Row.add(edit self, stock: Stock, other: Row, from: Stock, factor: Factor) {
  claim @first == old @first
  claim every preferences: List<Preference>, waiting: Count, measure: Measure {
    @ahead(preferences, waiting, measure)
      == (old self).ahead(preferences, waiting, measure)
        + factor * other.weight(from)
          * over_sequences(preferences, stocked(@first, stock), waiting, measure)
  }

  spec before = self
  @weights.add(stock - @lowest, other.weights, from - other.lowest, factor)
  proof one_weight_grows(before, self, stock, factor * other.weight(from))
}

// Merges the shelves of each row that the next customer couldn't tell apart.
pub fn Rows.for_next_customer(self, preferences: [Preference]) -> Rows {
  claim every group: Group {
    result.ahead(preferences, 0, :next_joins(group)) == @ahead(preferences, 0, :next_joins(group))
  }

  most = counter.most_taken(preferences)
  rows = parallel.map(@rows, row => row.up_to(most, preferences))
  Rows { rows, width: @width }
}

fn Row.up_to(self, most: Basket, preferences: [Preference]) -> Row {
  proved require counter.are_within(preferences, most)
  claim every group: Group {
    result.ahead(preferences, 0, :next_joins(group)) == @ahead(preferences, 0, :next_joins(group))
  }

  var short = Row(@first, min(@lowest, most[0]), min(@end(), most[0] + 1), @weights.width)
  for stock in @lowest..@end() {
    invariant short.first == @first,
      every group: Group {
        short.ahead(preferences, 0, :next_joins(group))
          == moved(self, @lowest, stock, @first, 0, preferences, 0, :next_joins(group))
      }

    proof counter.same_fates(
      preferences,
      most,
      stocked(@first, stock),
      stocked(@first, min(stock, most[0])),
    )
    short.add(min(stock, most[0]), self, stock, 1)
  }

  short
}

// Adds up the measure of each shelf, times its weight.
pub fn Rows.total(self, preferences: [Preference], measure: Measure) -> Integer {
  claim result.value() == @ahead(preferences, 0, measure)

  var total = Naturals.zeros(1, @width.of_total())
  for row in @rows {
    spec before = total.value(0)
    for stock in row.lowest..row.end() {
      invariant total.size == 1,
        total.value(0)
          == before + moved(row, row.lowest, stock, row.first, 0, preferences, 0, measure)

      amount = measure.on(preferences, with_stock(row.first, stock))
      if amount != 0 { total.add(0, row.weights, stock - row.lowest, amount) }
    }
  }

  total.get(0)
}
