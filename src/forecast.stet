// What one mix of trays will do tomorrow, exactly.
import big { Integer, power }
import ./bakery { Bakery, Count, Crowd, Preference, ProductId }
import ./counter { Shelf, Stock }
import ./crowd_odds
import ./customers { Census, Turnout }
import ./mixes { Mix }
import ./ranking
import ./sequences { Measure, all_odds, over_crowds, over_sequences }
import ./shelves { Shelves }
import ./stocktake { Outlook, Stocktake }

part proofs/forecast

// Each Integer in a forecast is the numerator of a fraction over `denominator`. All of one bakery's
// forecasts have the same denominator, so their numerators can be compared.
pub data Forecast {
  mix: Mix,
  outlooks: List<Outlook>,  // by product
  profit_cents: Integer,
  turnout: Turnout?,  // if it was asked for
  denominator: Integer,
}

// The weight of all possible mornings together.
pub spec fn all_mornings(bakery: Bakery) -> Int {
  crowd_odds.total(bakery.crowds) * power(all_odds(bakery.preferences), bakery.largest_crowd())
}

// A measure's expected value at closing time, times `all_mornings`.
pub spec fn expected(bakery: Bakery, opening: Shelf, measure: Measure) -> Int {
  over_crowds(bakery.crowds, bakery.preferences, opening, bakery.largest_crowd(), measure)
}

// Every figure is what following each sequence of customers on its own would give.
pub spec fn is_exact(bakery: Bakery, forecast: Forecast) -> Bool {
  forecast.denominator.value() == all_mornings(bakery)
    and are_exact(bakery, forecast.mix, forecast.outlooks)
    and is_turnout(bakery, mixes.on_sale(bakery, forecast.mix), forecast.turnout)
    and forecast.profit_cents.value() == range_list(0, bakery.products.size).sum(
      id => forecast.outlooks[id].sold.value() * bakery.products[id].price.units
        - all_mornings(bakery) * forecast.mix[id] * bakery.products[id].tray_cost.units
    )
}

pub spec fn is_turnout(bakery: Bakery, opening: Shelf, turnout: Turnout?) -> Bool {
  opaque
  if turnout is some(people) {
    customers.is_exact(bakery, opening, people) and customers.adds_up(bakery, people)
  }
}

pub spec fn are_exact(bakery: Bakery, mix: Mix, outlooks: [Outlook]) -> Bool {
  outlooks.size == bakery.products.size and every id, outlook in outlooks {
    outlook.baked == mix[id] * bakery.products[id].tray_size
      and outlook.sold.value()
        == expected(bakery, mixes.on_sale(bakery, mix), :sold(id, outlook.baked))
      and outlook.left_over.value() == expected(bakery, mixes.on_sale(bakery, mix), :left_over(id))
      and outlook.sell_out_chance.value()
        == expected(bakery, mixes.on_sale(bakery, mix), :sold_out(id))
  }
}

// No item is lost or made up, the standing orders are sold in full, and a chance is from 0 to 1.
pub spec fn adds_up(bakery: Bakery, forecast: Forecast) -> Bool {
  whole = forecast.denominator.value()
  whole > 0
    and forecast.outlooks.size == bakery.products.size
    and every id, outlook in forecast.outlooks {
      outlook.sold.value() + outlook.left_over.value()
          == forecast.mix[id] * bakery.products[id].tray_size * whole
        and outlook.sold.value() >= bakery.products[id].standing_order * whole
        and outlook.left_over.value() >= 0
        and 0 <= outlook.sell_out_chance.value() <= whole
    }
}

pub fn of_mix(bakery: Bakery, mix: Mix, with_turnout: Bool = false) -> Forecast {
  require mixes.covers_orders(bakery, mix)
  claim result.mix == mix, is_exact(bakery, result), adds_up(bakery, result)
  claim result.profit_cents.value() == ranking.profit_of(bakery, mix)
  claim (result.turnout is not none) == with_turnout

  denominator = common_denominator(bakery)
  (outlooks, turnout) = figures_of(bakery, mix, with_turnout)
  proof exact_outlooks_balance(bakery, mix, outlooks)
  Forecast {
    mix,
    outlooks,
    profit_cents: profit(bakery, mix, outlooks, denominator),
    turnout,
    denominator,
  }
}

fn figures_of(bakery: Bakery, mix: Mix, with_turnout: Bool) -> (List<Outlook>, Turnout?) {
  require mixes.covers_orders(bakery, mix)
  claim are_exact(bakery, mix, result.0)
  claim is_turnout(bakery, mixes.on_sale(bakery, mix), result.1),
    (result.1 is not none) == with_turnout

  var stocktake = Stocktake(bakery, mix)
  var census: Census? = none
  if with_turnout {
    census = Census(bakery, proof_only(mixes.on_sale(bakery, mix)))
  }

  follow_customers(bakery, mix, edit stocktake, edit census)
  (stocktake.outlooks(), census.map(people => people.turnout()))
}

// Follows the shelves through the largest crowd. Each crowd is the start of the larger ones, so one
// walk serves them all. It takes most of a forecast's time, so a census doesn't get one of its own.
fn follow_customers(bakery: Bakery, mix: Mix, edit stocktake: Stocktake, edit census: Census?) {
  require mixes.covers_orders(bakery, mix)
  proved require have_counted(bakery, mix, stocktake, 0, census, 0)
  claim have_counted(
    bakery,
    mix,
    stocktake,
    bakery.largest_crowd() + 1,
    census,
    bakery.largest_crowd(),
  )
  claim (census is none) == (old census is none)

  var shelves = Shelves(bakery, mixes.opening_shelf(bakery, mix))
  stocktake.count_crowd(shelves)
  for served in 0..bakery.largest_crowd() {
    invariant shelves.are_after(bakery, mixes.on_sale(bakery, mix), served)
    invariant have_counted(bakery, mix, stocktake, served + 1, census, served)

    if edit census is some(people) { people.count_customer(shelves) }
    shelves = shelves.after_customer(bakery.preferences)
    stocktake.count_crowd(shelves)
  }
}

fn common_denominator(bakery: Bakery) -> Integer {
  claim result.value() == all_mornings(bakery), result.value() > 0

  all_sequences = Integer.from_int(bakery.total_preference_odds()).pow(bakery.largest_crowd())
  all_sequences.mul_int(bakery.total_crowd_odds())
}

fn profit(bakery: Bakery, mix: Mix, outlooks: [Outlook], denominator: Integer) -> Integer {
  require outlooks.size == bakery.products.size
  claim result.value() == range_list(0, bakery.products.size).sum(
    id => outlooks[id].sold.value() * bakery.products[id].price.units
      - denominator.value() * mix[id] * bakery.products[id].tray_cost.units
  )

  var cents = Integer.from_int(0)
  for id, product in bakery.products {
    takings = outlooks[id].sold.mul_int(product.price.units)
    cost = denominator.mul_int(mix[id]).mul_int(product.tray_cost.units)
    cents = cents.add(takings).sub(cost)
  }

  cents
}
