// Rules out the mixes that can't be the best, so that only a few need an exact forecast.
//
// Floats only ever rule a mix out, and only if it loses by more than their rounding could explain.
// They never choose the winner, and no figure from here is printed.
import ./bakery { Bakery }
import ./mixes { Mix }
import ./takings { Takings }

// The exact expected profit, in cents, lies between these.
data Bounds { low: F64, high: F64 }

// Returns the candidates that may have the highest expected profit, in the same order.
pub fn contenders(bakery: Bakery, candidates: [Mix]) -> List<Mix> {
  require candidates.size > 0
  claim every mix in result { candidates.has(mix) }

  bounds = profit_bounds(bakery, candidates)
  assured = bounds.map(each => each.low).max_by(low => low) else panic("there's a candidate")
  var kept = List<Mix>()
  for at, mix in candidates {
    if bounds[at].high >= assured { kept.push(mix) }
  }

  kept
}

fn profit_bounds(bakery: Bakery, candidates: [Mix]) -> List<Bounds> {
  at_counter = counter_takings(bakery, candidates)
  List.filled_by(candidates.size, at => bounds_of(bakery, candidates[at], at_counter[at]))
}

// Estimates each candidate's takings at the counter, in cents, averaged over the crowds.
fn counter_takings(bakery: Bakery, candidates: [Mix]) -> List<F64> {
  var table = Takings(bakery, candidates)
  positions = candidates.map(mix => table.position(mixes.opening_shelf(bakery, mix)))
  var cents = List.filled(candidates.size, 0.0)
  for customers in 1..=bakery.largest_crowd() {
    table.add_customer()
    odds = bakery.odds_of_crowd(customers)
    if odds == 0 { continue }

    chance = F64(odds) / F64(bakery.total_crowd_odds())
    for at, position in positions { cents[at] += chance * table.cents_at(position) }
  }

  cents
}

fn bounds_of(bakery: Bakery, mix: Mix, at_counter: F64) -> Bounds {
  var income = at_counter, cost = 0.0
  for id, product in bakery.products {
    income += F64(product.standing_order) * F64(product.price.units)
    cost += F64(mix[id]) * F64(product.tray_cost.units)
  }

  // Each customer counts once more, since averaging over the crowds may add a rounding for each.
  // The 32 covers the arithmetic in this file, and the extra cent covers any underflow.
  roundings = 17 * bakery.largest_crowd() + 32
  margin = (income + cost + 1.0) * F64(roundings) * F64.epsilon()
  Bounds { low: income - cost - margin, high: income - cost + margin }
}
