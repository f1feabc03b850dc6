// Rules out the mixes that can't be the best, so that only a few need an exact forecast.
//
// Floats only ever rule a mix out, and only if it loses by more than their rounding could explain.
// They never choose the winner, and no figure from here is printed.
import parallel
import ./aisles { among }
import ./bakery { Bakery, Count, ProductId }
import ./counter { Shelf }
import ./estimates { scale_of }
import ./forecast { all_mornings }
import ./grains { Target, chance_of, is_near }
import ./layouts { Layout }
import ./mixes { Mix, is_allowed, on_sale }
import ./ranking { profit_of }
import ./sequences
import ./tables { Table }
import ./worth { all_sequences, odds_up_to }

part proofs/shortlist

// Averaging over the crowds may slip twice more for each customer.
fn slips_per_customer(bakery: Bakery) -> Int { estimates.slips_per_customer(bakery) + 2 }

// An exact amount, in grains, lies between these.
data Bounds { low: i128, high: i128 }

// The amount is in cents, times `all_mornings`.
spec fn Bounds.hold(self, bakery: Bakery, amount: Int) -> Bool {
  @low * all_mornings(bakery) <= amount * scale_of(bakery) <= @high * all_mornings(bakery)
}

// Returns the candidates that may have the highest expected profit, in the same order.
pub fn contenders(bakery: Bakery, candidates: [Mix]) -> List<Mix> {
  require candidates.size > 0
  proved require every mix in candidates { is_allowed(bakery, mix) }
  claim every mix in result { candidates.has(mix) }

  // A mix is only dropped if one that's kept earns more.
  claim every mix in candidates {
    result.has(mix) or any rival in result { profit_of(bakery, rival) > profit_of(bakery, mix) }
  }

  bounds = profit_bounds(bakery, candidates)
  leader = bounds.find_max_by(each => each.low) else panic("there's a candidate")
  var kept = List<Mix>()
  for at, mix in candidates {
    if bounds[at].high >= bounds[leader].low { kept.push(mix) }
  }

  // The leader can't earn less than itself, so it's kept, and it beats each mix that isn't.
  proof bounds_decide(
    bakery,
    candidates[leader],
    bounds[leader],
    candidates[leader],
    bounds[leader],
  )
  prove every at, mix in candidates {
    kept.has(mix) or profit_of(bakery, candidates[leader]) > profit_of(bakery, mix)
  } by {
    bounds_decide(bakery, mix, bounds[at], candidates[leader], bounds[leader])
  }

  kept
}

// Each aisle gets a table of its own, and their takings are added up.
fn profit_bounds(bakery: Bakery, candidates: [Mix]) -> List<Bounds> {
  proved require every mix in candidates { is_allowed(bakery, mix) }
  claim result.size == candidates.size
  claim every at, mix in candidates { result[at].hold(bakery, profit_of(bakery, mix)) } by {
    worth.profit_is_takings(bakery, mix)
  }

  aisle_of = aisles.of(bakery)
  scale = scale_of(bakery)
  var bounds = candidates.map(mix => {
    settled = before_opening(bakery, mix) * scale
    Bounds { low: settled, high: settled }
  })

  // An empty shelf takes nothing, since it takes as much as two of them.
  proof aisles.crowds_add_up(bakery, aisle_of, 0, [0; 4], bakery.largest_crowd())
  for aisle in 0..aisles.count(aisle_of) {
    invariant every at, mix in candidates {
      bounds[at].hold(bakery, profit_up_to(bakery, mix, aisle_of, aisle))
    }

    openings = candidates.map(mix => aisles.only(mixes.opening_shelf(bakery, mix), aisle_of, aisle))
    spec before = bounds
    add_takings(edit bounds, bakery, openings)
    prove every at, mix in candidates {
      bounds[at].hold(bakery, profit_up_to(bakery, mix, aisle_of, aisle + 1))
    } by {
      opens_aisle(bakery, mix, aisle_of, aisle, before[at], bounds[at])
    }
  }

  bounds
}

fn add_takings(edit bounds: [Bounds], bakery: Bakery, openings: [Shelf]) {
  require bounds.size == openings.size
  claim every at, opening in openings {
    adds_takings(bakery, opening, (old bounds)[at], bounds[at])
  }

  cents = counter_takings(bakery, openings, layouts.choose(bakery, openings))
  prove every at, opening in openings { is_close(bakery, cents[at], opening) } by {
    average_is_close(bakery, cents[at], opening)
  }

  scale = scale_of(bakery)
  margin = i128(slips_per_customer(bakery)) * bakery.largest_crowd() * grains.slip
  for at, edit each in bounds {
    estimate = grains.of(cents[at], scale)
    each = Bounds { low: each.low + estimate - margin, high: each.high + estimate + margin }
  }
}

// Estimates each shelf's takings at the counter, in cents, averaged over the crowds.
fn counter_takings(bakery: Bakery, openings: [Shelf], layout: Layout) -> List<F64> {
  proved require layout.covers(openings.size)
  claim are_averages(bakery, result, openings)

  cuts = layout.cuts[..]
  batches = parallel.filled_by(
    cuts.size - 1,
    at => from_one_table(bakery, openings[cuts[at]..cuts[at + 1]], layout.is_sparse),
  )

  var cents = List<F64>()
  for at, batch in batches {
    invariant are_averages(bakery, cents, openings[..cuts[at]])

    cents.extend(batch)
  }

  cents
}

fn from_one_table(bakery: Bakery, openings: [Shelf], is_sparse: Bool) -> List<F64> {
  claim are_averages(bakery, result, openings)

  var table = Table(bakery, openings, is_sparse)
  positions = openings.map(opening => table.position(opening))
  var cents = List.filled(openings.size, 0.0)
  spec shelves = table.shelves()
  prove every at, opening in openings {
    positions[at] < shelves.size and estimates.is_as_good(bakery, shelves[positions[at]], opening)
  }

  proof starts_at_zero(bakery)
  for served in 0..bakery.largest_crowd() {
    invariant table.bakery() == bakery, table.customers() == served, table.shelves() == shelves
    invariant cents.size == openings.size
    invariant every at, opening in openings { is_average(bakery, cents[at], opening, served) }

    table.add_customer()
    odds = bakery.odds_of_crowd(served + 1)
    proof skips_crowd(bakery, served)
    if odds == 0 { continue }

    chance = F64(odds) / F64(bakery.total_crowd_odds())
    for at, position in positions {
      invariant cents.size == openings.size
      invariant every other, opening in openings {
        is_average(bakery, cents[other], opening, served + Int(other < at))
      }

      estimate = table.cents_at(position)
      proof adds_crowd(bakery, served, openings[at], cents[at], shelves[position], estimate)
      cents[at] += chance * estimate
    }
  }

  cents
}

fn before_opening(bakery: Bakery, mix: Mix) -> i128 {
  claim result == worth.before_opening(bakery, mix)

  var cents: i128 = 0
  for id, product in bakery.products {
    cents += i128(product.standing_order) * product.price.units
      - i128(mix[id]) * product.tray_cost.units
  }

  cents
}
