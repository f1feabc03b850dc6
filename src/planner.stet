// Chooses the mix with the highest expected profit.
import parallel
import ./bakery { Bakery }
import ./ceilings
import ./forecast { Forecast }
import ./mixes { Mix }
import ./ranking { is_no_worse, profit_of }
import ./shortlist
import ./swaps
import ./tray_caps

part proofs/planner

// How many mixes are forecast side by side, to find a profit that the others have to reach.
const first_round = 4

pub fn recommend(bakery: Bakery, with_turnout: Bool = false) -> Forecast {
  // The mix fits the oven, keeps within the baker's limits and covers the standing orders, and
  // there's one whenever that's possible.
  claim if succeeds { mixes.is_allowed(bakery, result.mix) }
  claim if succeeds {
    forecast.is_exact(bakery, result) and forecast.adds_up(bakery, result)
  }

  claim if succeeds { (result.turnout is not none) == with_turnout }

  // Whatever `is_allowed` says, the baker is never short of dough, or of items for an order.
  claim if succeeds {
    every id, product in bakery.products {
      result.mix[id] <= product.max_trays
        and result.mix[id] * product.tray_size >= product.standing_order
    }
  }

  // No other mix that the baker could bake earns more, or wins a tie with it.
  claim if succeeds {
    every rival: Mix {
      if mixes.is_allowed(bakery, rival) {
        profit_of(bakery, rival) <= result.profit_cents.value()
          and is_no_worse(bakery, result.mix, rival)
      }
    }
  }

  claim if fails {
    every mix: Mix { not mixes.is_allowed(bakery, mix) }
  }

  mixes.check_orders(bakery)  // The next step can be slow, so refuse before it.
  caps = tray_caps.most_worth_baking(bakery)
  candidates = mixes.candidates(bakery, caps)
  contenders = shortlist.contenders(bakery, candidates)
  best = best_contender(bakery, swaps.distinct(bakery, contenders), with_turnout)
  prove every mix in contenders { is_no_worse(bakery, best.mix, mix) }
  prove every mix in candidates { is_no_worse(bakery, best.mix, mix) }
  prove every rival: Mix {
    if mixes.is_allowed(bakery, rival) { is_no_worse(bakery, best.mix, rival) }
  } by {
    wins_past_caps(bakery, caps, best.mix, rival)
  }

  best
}

// Forecasts the contenders with the highest ceilings, and then only those that might still win.
fn best_contender(bakery: Bakery, contenders: [Mix], with_turnout: Bool) -> Forecast {
  require contenders.size > 0
  proved require every mix in contenders { mixes.is_allowed(bakery, mix) }
  claim is_best_among(bakery, result, contenders), (result.turnout is not none) == with_turnout

  if contenders.size <= first_round { return best_forecast(bakery, contenders, with_turnout) }

  prospects = ceilings.ranked(bakery, contenders)
  first = prospects[..first_round].map(each => each.mix)
  leader = best_forecast(bakery, first, with_turnout)
  rivals = prospects[first_round..]
    .filter(each => each.ceiling.compare(leader.profit_cents) >= 0)
    .map(each => each.mix)
  prove every each in prospects[first_round..] {
    rivals.has(each.mix) or is_no_worse(bakery, leader.mix, each.mix)
  }

  prove every mix in contenders { rivals.has(mix) or is_no_worse(bakery, leader.mix, mix) }
  prove contenders.has(leader.mix)
  prove every mix in rivals { contenders.has(mix) }
  if rivals.is_empty() { return leader }
  best_of(bakery, [leader, best_forecast(bakery, rivals, with_turnout)])
}

fn best_forecast(bakery: Bakery, chosen: [Mix], with_turnout: Bool) -> Forecast {
  require chosen.size > 0
  claim is_best_among(bakery, result, chosen), (result.turnout is not none) == with_turnout

  best_of(bakery, parallel.map(chosen, mix => forecast.of_mix(bakery, mix, with_turnout)))
}

// The plan is a true forecast of one of these mixes, and none of the others is better.
spec fn is_best_among(bakery: Bakery, plan: Forecast, chosen: [Mix]) -> Bool {
  chosen.has(plan.mix)
    and forecast.is_exact(bakery, plan)
    and forecast.adds_up(bakery, plan)
    and plan.profit_cents.value() == profit_of(bakery, plan.mix)
    and every mix in chosen { is_no_worse(bakery, plan.mix, mix) }
}

fn best_of(bakery: Bakery, forecasts: [Forecast]) -> Forecast {
  require forecasts.size > 0
  proved require every each in forecasts {
    each.profit_cents.value() == profit_of(bakery, each.mix)
  }

  claim forecasts.has(result)
  claim every rival in forecasts { is_no_worse(bakery, result.mix, rival.mix) }
  claim every rival in forecasts { rival.profit_cents.value() <= result.profit_cents.value() }

  var best = 0
  for at, rival in forecasts {
    if is_better(bakery, rival, forecasts[best]) { best = at }
  }

  forecasts[best]
}

fn is_better(bakery: Bakery, a: Forecast, b: Forecast) -> Bool {
  order = a.profit_cents.compare(b.profit_cents)
  if order != 0 { return order > 0 }
  (mixes.space_used(bakery, a.mix), a.mix) < (mixes.space_used(bakery, b.mix), b.mix)
}
