// Rules out the mixes that can't be the best, so that only a few need an exact forecast.
//
// Floats only ever rule a mix out, and only if it loses by more than their rounding could explain.
// They never choose the winner, and no figure from here is printed.
import ./aisles { among }
import ./averages
import ./bakery { Bakery, ProductId }
import ./counter { Shelf }
import ./estimates { scale_of }
import ./forecast { all_mornings }
import ./grains
import ./mixes { Mix, is_allowed, on_sale }
import ./ranking { profit_of }
import ./worth

part proofs/shortlist

// An exact amount, in grains, lies between these.
data Bounds { low: i128, high: i128 }

// The amount is in cents, times `all_mornings`.
spec fn Bounds.hold(self, bakery: Bakery, amount: Int) -> Bool {
  @low * all_mornings(bakery) <= amount * scale_of(bakery) <= @high * all_mornings(bakery)
}

// Returns the candidates that may have the highest expected profit, in the same order.
pub fn contenders(bakery: Bakery, candidates: [Mix]) -> List<Mix> {
  require candidates.size > 0
  proved require every mix in candidates { is_allowed(bakery, mix) }
  claim every mix in result { candidates.has(mix) }

  // A mix is only dropped if one that's kept earns more.
  claim every mix in candidates {
    result.has(mix) or any rival in result { profit_of(bakery, rival) > profit_of(bakery, mix) }
  }

  bounds = profit_bounds(bakery, candidates)
  leader = bounds.find_max_by(each => each.low) else panic("there's a candidate")
  var kept = List<Mix>()
  for at, mix in candidates {
    if bounds[at].high >= bounds[leader].low { kept.push(mix) }
  }

  // The leader can't earn less than itself, so it's kept, and it beats each mix that isn't.
  proof bounds_decide(
    bakery,
    candidates[leader],
    bounds[leader],
    candidates[leader],
    bounds[leader],
  )
  prove every at, mix in candidates {
    kept.has(mix) or profit_of(bakery, candidates[leader]) > profit_of(bakery, mix)
  } by {
    bounds_decide(bakery, mix, bounds[at], candidates[leader], bounds[leader])
  }

  kept
}

// Each aisle gets a table of its own, and their takings are added up.
fn profit_bounds(bakery: Bakery, candidates: [Mix]) -> List<Bounds> {
  proved require every mix in candidates { is_allowed(bakery, mix) }
  claim result.size == candidates.size
  claim every at, mix in candidates { result[at].hold(bakery, profit_of(bakery, mix)) } by {
    worth.profit_is_takings(bakery, mix)
  }

  aisle_of = aisles.of(bakery)
  scale = scale_of(bakery)
  var bounds = candidates.map(mix => {
    settled = cents_before_opening(bakery, mix) * scale
    Bounds { low: settled, high: settled }
  })

  // An empty shelf takes nothing, since it takes as much as two of them.
  proof aisles.crowds_add_up(bakery, aisle_of, 0, [0; 4], bakery.largest_crowd())
  for aisle in 0..aisles.count(aisle_of) {
    invariant every at, mix in candidates {
      bounds[at].hold(bakery, profit_up_to(bakery, mix, aisle_of, aisle))
    }

    openings = candidates.map(mix => aisles.only(mixes.opening_shelf(bakery, mix), aisle_of, aisle))
    spec before = bounds
    add_takings(edit bounds, bakery, openings)
    prove every at, mix in candidates {
      bounds[at].hold(bakery, profit_up_to(bakery, mix, aisle_of, aisle + 1))
    } by {
      opens_aisle(bakery, mix, aisle_of, aisle, before[at], bounds[at])
    }
  }

  bounds
}

fn add_takings(edit bounds: [Bounds], bakery: Bakery, openings: [Shelf]) {
  require bounds.size == openings.size
  claim every at, opening in openings {
    adds_takings(bakery, opening, (old bounds)[at], bounds[at])
  }

  cents = averages.counter_takings(bakery, openings)
  scale = scale_of(bakery)
  margin = i128(averages.most_slips(bakery)) * grains.slip
  for at, edit each in bounds {
    estimate = grains.of(cents[at], scale)
    each = Bounds { low: each.low + estimate - margin, high: each.high + estimate + margin }
  }
}

fn cents_before_opening(bakery: Bakery, mix: Mix) -> i128 {
  claim result == worth.cents_before_opening(bakery, mix)

  var cents: i128 = 0
  for id, product in bakery.products {
    cents += i128(product.standing_order) * product.price.units
      - i128(mix[id]) * product.tray_cost.units
  }

  cents
}
