// Chooses the mix with the highest expected profit.
import parallel
import ./bakery { Bakery }
import ./forecast { Forecast }
import ./mixes { Mix }
import ./ranking { is_no_worse, profit_of }
import ./shortlist
import ./tray_limits

part proofs/planner

pub fn recommend(bakery: Bakery) -> Forecast {
  // The mix fits the oven and covers the standing orders, and there's one whenever that's possible.
  claim if succeeds { mixes.is_allowed(bakery, result.mix) }
  claim if succeeds {
    forecast.is_exact(bakery, result) and forecast.adds_up(bakery, result)
  }

  // No other mix that the baker could bake earns more, or wins a tie with it.
  claim if succeeds {
    every rival: Mix {
      if mixes.is_allowed(bakery, rival) {
        profit_of(bakery, rival) <= result.profit_cents.value()
          and is_no_worse(bakery, result.mix, rival)
      }
    }
  }

  claim if fails {
    every mix: Mix { not mixes.is_allowed(bakery, mix) }
  }

  limits = tray_limits.most_worth_baking(bakery)
  candidates = mixes.candidates(bakery, limits)
  contenders = shortlist.contenders(bakery, candidates)
  best = best_of(bakery, parallel.map(contenders, mix => forecast.of_mix(bakery, mix)))
  prove every mix in contenders { is_no_worse(bakery, best.mix, mix) }
  prove every mix in candidates { is_no_worse(bakery, best.mix, mix) }
  prove every rival: Mix {
    if mixes.is_allowed(bakery, rival) { is_no_worse(bakery, best.mix, rival) }
  } by {
    wins_past_limits(bakery, limits, best.mix, rival)
  }

  best
}

fn best_of(bakery: Bakery, forecasts: [Forecast]) -> Forecast {
  require forecasts.size > 0
  proved require every each in forecasts {
    each.profit_cents.value() == profit_of(bakery, each.mix)
  }

  claim forecasts.has(result)
  claim every rival in forecasts { is_no_worse(bakery, result.mix, rival.mix) }
  claim every rival in forecasts { rival.profit_cents.value() <= result.profit_cents.value() }

  var best = 0
  for at, rival in forecasts {
    if is_better(bakery, rival, forecasts[best]) { best = at }
  }

  forecasts[best]
}

fn is_better(bakery: Bakery, a: Forecast, b: Forecast) -> Bool {
  order = a.profit_cents.compare(b.profit_cents)
  if order != 0 { return order > 0 }
  (mixes.space_used(bakery, a.mix), a.mix) < (mixes.space_used(bakery, b.mix), b.mix)
}
