// What one mix of trays will do tomorrow, exactly.
import big { Integer }
import ./bakery { Bakery }
import ./counter { Shelf, Stock }
import ./mixes { Mix }
import ./sequences { Measure }
import ./shelves { Shelves }

// Each Integer in a forecast is the numerator of a fraction over `denominator`. All of one bakery's
// forecasts have the same denominator, so their numerators can be compared.
pub data Forecast {
  mix: Mix,
  outlooks: List<Outlook>,  // by product
  profit_cents: Integer,
  denominator: Integer,
}

pub data Outlook {
  baked: Stock,
  sold: Integer,  // including the standing order
  left_over: Integer,
  sell_out_chance: Integer,
}

pub fn of_mix(bakery: Bakery, mix: Mix) -> Forecast {
  require mixes.covers_orders(bakery, mix)
  claim result.mix == mix

  denominator = common_denominator(bakery)
  outlooks = outlooks_of(bakery, mix)
  Forecast { mix, outlooks, profit_cents: profit(bakery, mix, outlooks, denominator), denominator }
}

fn common_denominator(bakery: Bakery) -> Integer {
  sequences = Integer.from_int(bakery.total_preference_odds()).pow(bakery.largest_crowd())
  sequences.mul_int(bakery.total_crowd_odds())
}

fn outlooks_of(bakery: Bakery, mix: Mix) -> List<Outlook> {
  require mixes.covers_orders(bakery, mix)

  var measures = List<Measure>()
  for id, product in bakery.products {
    measures.extend([:sold(id, baked: mix[id] * product.tray_size), :left_over(id), :sold_out(id)])
  }

  totals = totals_at_closing(bakery, mixes.opening_shelf(bakery, mix), measures)
  List.filled_by(bakery.products.size, id => Outlook {
    baked: mix[id] * bakery.products[id].tray_size,
    sold: totals[3 * id],
    left_over: totals[3 * id + 1],
    sell_out_chance: totals[3 * id + 2],
  })
}

// Returns each measure's expected value at closing time, over the common denominator. Each crowd is
// the start of the larger ones, so one walk serves them all.
fn totals_at_closing(bakery: Bakery, opening: Shelf, measures: [Measure]) -> List<Integer> {
  var shelves = Shelves(opening)
  var totals = List.filled(measures.size, Integer.from_int(0))
  add_closing(edit totals, measures, shelves, bakery.odds_of_crowd(0))
  for served in 0..bakery.largest_crowd() {
    shelves = shelves.after_customer(bakery.preferences)

    // The shelves' weights have just grown by this factor, so the smaller crowds' must too.
    totals = totals.map(total => total.mul_int(bakery.total_preference_odds()))
    add_closing(edit totals, measures, shelves, bakery.odds_of_crowd(served + 1))
  }

  totals
}

// Adds the mornings that end with these shelves, which have these odds of being the last.
fn add_closing(edit totals: [Integer], measures: [Measure], shelves: Shelves, odds: Int) {
  require totals.size == measures.size

  if odds == 0 { return }
  for at, measure in measures {
    totals[at] = totals[at].add(shelves.total(measure).mul_int(odds))
  }
}

fn profit(bakery: Bakery, mix: Mix, outlooks: [Outlook], denominator: Integer) -> Integer {
  require outlooks.size == bakery.products.size

  var cents = Integer.from_int(0)
  for id, product in bakery.products {
    takings = outlooks[id].sold.mul_int(product.price.units)
    cost = denominator.mul_int(mix[id]).mul_int(product.tray_cost.units)
    cents = cents.add(takings).sub(cost)
  }

  cents
}
