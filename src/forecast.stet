// What one mix of trays will do tomorrow, exactly.
import big { Integer, power }
import ./bakery { Bakery, Count, Crowd, Preference, ProductId }
import ./counter { Shelf, Stock }
import ./crowd_odds
import ./customers { Turnout }
import ./mixes { Mix }
import ./ranking
import ./sequences { Measure, all_odds, over_crowds, over_sequences }
import ./shelves { Shelves }
import ./totals { Total, amount_of }

part proofs/forecast

// Each Integer in a forecast is the numerator of a fraction over `denominator`. All of one bakery's
// forecasts have the same denominator, so their numerators can be compared.
pub data Forecast {
  mix: Mix,
  outlooks: List<Outlook>,  // by product
  profit_cents: Integer,
  turnout: Turnout?,  // if it was asked for
  denominator: Integer,
}

pub data Outlook {
  baked: Stock,
  sold: Integer,  // including the standing order
  left_over: Integer,
  sell_out_chance: Integer,
}

// The weight of all possible mornings together.
pub spec fn all_mornings(bakery: Bakery) -> Int {
  crowd_odds.total(bakery.crowds) * power(all_odds(bakery.preferences), bakery.largest_crowd())
}

// A measure's expected value at closing time, times `all_mornings`.
pub spec fn expected(bakery: Bakery, opening: Shelf, measure: Measure) -> Int {
  over_crowds(bakery.crowds, bakery.preferences, opening, bakery.largest_crowd(), measure)
}

// Every figure is what following each sequence of customers on its own would give.
pub spec fn is_exact(bakery: Bakery, forecast: Forecast) -> Bool {
  forecast.denominator.value() == all_mornings(bakery)
    and are_exact(bakery, forecast.mix, forecast.outlooks)
    and is_turnout(bakery, mixes.on_sale(bakery, forecast.mix), forecast.turnout)
    and forecast.profit_cents.value() == range_list(0, bakery.products.size).sum(
      id => forecast.outlooks[id].sold.value() * bakery.products[id].price.units
        - all_mornings(bakery) * forecast.mix[id] * bakery.products[id].tray_cost.units
    )
}

pub spec fn is_turnout(bakery: Bakery, opening: Shelf, turnout: Turnout?) -> Bool {
  opaque
  if turnout is some(people) {
    customers.is_exact(bakery, opening, people) and customers.adds_up(bakery, people)
  }
}

pub spec fn are_exact(bakery: Bakery, mix: Mix, outlooks: [Outlook]) -> Bool {
  outlooks.size == bakery.products.size and every id, outlook in outlooks {
    outlook.baked == mix[id] * bakery.products[id].tray_size
      and outlook.sold.value()
        == expected(bakery, mixes.on_sale(bakery, mix), :sold(id, outlook.baked))
      and outlook.left_over.value() == expected(bakery, mixes.on_sale(bakery, mix), :left_over(id))
      and outlook.sell_out_chance.value()
        == expected(bakery, mixes.on_sale(bakery, mix), :sold_out(id))
  }
}

// No item is lost or made up, the standing orders are sold in full, and a chance is from 0 to 1.
pub spec fn adds_up(bakery: Bakery, forecast: Forecast) -> Bool {
  whole = forecast.denominator.value()
  whole > 0
    and forecast.outlooks.size == bakery.products.size
    and every id, outlook in forecast.outlooks {
      outlook.sold.value() + outlook.left_over.value()
          == forecast.mix[id] * bakery.products[id].tray_size * whole
        and outlook.sold.value() >= bakery.products[id].standing_order * whole
        and outlook.left_over.value() >= 0
        and 0 <= outlook.sell_out_chance.value() <= whole
    }
}

pub fn of_mix(bakery: Bakery, mix: Mix, with_turnout: Bool = false) -> Forecast {
  require mixes.covers_orders(bakery, mix)
  claim result.mix == mix, is_exact(bakery, result), adds_up(bakery, result)
  claim result.profit_cents.value() == ranking.profit_of(bakery, mix)
  claim (result.turnout is not none) == with_turnout

  denominator = common_denominator(bakery)
  (outlooks, turnout) = outlooks_of(bakery, mix, with_turnout)
  proof exact_outlooks_balance(bakery, mix, outlooks)
  Forecast {
    mix,
    outlooks,
    profit_cents: profit(bakery, mix, outlooks, denominator),
    turnout,
    denominator,
  }
}

fn common_denominator(bakery: Bakery) -> Integer {
  claim result.value() == all_mornings(bakery), result.value() > 0

  all_sequences = Integer.from_int(bakery.total_preference_odds()).pow(bakery.largest_crowd())
  all_sequences.mul_int(bakery.total_crowd_odds())
}

fn outlooks_of(bakery: Bakery, mix: Mix, with_turnout: Bool) -> (List<Outlook>, Turnout?) {
  require mixes.covers_orders(bakery, mix)
  claim are_exact(bakery, mix, result.0)
  claim is_turnout(bakery, mixes.on_sale(bakery, mix), result.1),
    (result.1 is not none) == with_turnout

  var measures = List<Measure>()
  for id, product in bakery.products {
    measures.extend([:sold(id, baked: mix[id] * product.tray_size), :left_over(id), :sold_out(id)])
  }

  (closing, turnout) =
    totals_at_closing(bakery, mixes.opening_shelf(bakery, mix), measures, with_turnout)
  outlooks = List.filled_by(bakery.products.size, id => {
    baked = mix[id] * bakery.products[id].tray_size
    Outlook {
      baked,
      sold: amount_of(closing, :sold(id, baked)),
      left_over: amount_of(closing, :left_over(id)),
      sell_out_chance: amount_of(closing, :sold_out(id)),
    }
  })

  (outlooks, turnout)
}

// Returns each measure's expected value at closing time, over the common denominator. Each crowd is
// the start of the larger ones, so one walk serves them all, and the turnout too.
fn totals_at_closing(
  bakery: Bakery,
  opening: Shelf,
  measures: [Measure],
  with_turnout: Bool,
) -> (List<Total>, Turnout?) {
  claim every total in result.0 {
    total.amount.value() == expected(bakery, opening, total.measure)
  }

  claim is_turnout(bakery, opening, result.1), (result.1 is not none) == with_turnout

  var people = customers.before_opening(bakery, opening)
  var shelves = Shelves(bakery, opening)
  var closing =
    totals.with_shelves(totals.zeros(measures), bakery, shelves, bakery.odds_of_crowd(0))
  proof next_crowd(bakery, opening, 0)
  for served in 0..bakery.largest_crowd() {
    invariant if with_turnout { customers.are_sizes(bakery, opening, served, people) }
    invariant every total in closing {
      total.amount.value()
        == over_crowds(bakery.crowds, bakery.preferences, opening, served, total.measure)
    }

    invariant every waiting: Count, measure: Measure {
      if served + waiting <= bakery.largest_crowd() {
        shelves.ahead(bakery.preferences, waiting, measure)
          == over_sequences(bakery.preferences, opening, served + waiting, measure)
      }
    }

    if with_turnout {
      people = customers.with_next(bakery, opening, served, people, shelves)
    }

    proof next_crowd(bakery, opening, served + 1)
    shelves = shelves.after_customer(bakery.preferences)
    closing = totals.with_shelves(closing, bakery, shelves, bakery.odds_of_crowd(served + 1))
  }

  (closing, if with_turnout { customers.at_closing(bakery, opening, people) } else { none })
}

fn profit(bakery: Bakery, mix: Mix, outlooks: [Outlook], denominator: Integer) -> Integer {
  require outlooks.size == bakery.products.size
  claim result.value() == range_list(0, bakery.products.size).sum(
    id => outlooks[id].sold.value() * bakery.products[id].price.units
      - denominator.value() * mix[id] * bakery.products[id].tray_cost.units
  )

  var cents = Integer.from_int(0)
  for id, product in bakery.products {
    takings = outlooks[id].sold.mul_int(product.price.units)
    cost = denominator.mul_int(mix[id]).mul_int(product.tray_cost.units)
    cents = cents.add(takings).sub(cost)
  }

  cents
}
