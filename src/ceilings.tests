import ./forecast
import ./samples { Sketch }

test "no mix earns more than its ceiling, and the highest comes first" (sketch: Sketch) {
  shop = sketch.build()
  prospects = ranked(shop, samples.all_mixes(shop))
  for at, prospect in prospects {
    expect forecast.of_mix(shop, prospect.mix).profit_cents.compare(prospect.ceiling) <= 0
    expect at == 0 or prospect.ceiling.compare(prospects[at - 1].ceiling) <= 0
  }
}

// A higher ceiling would be just as true, and would leave every mix to be forecast.
test "if nobody has a second choice, the ceiling is the profit" (sketch: Sketch) {
  var shop = sketch.build()
  for edit preference in shop.preferences { preference.second_choice = none }
  for prospect in ranked(shop, samples.all_mixes(shop)) {
    expect prospect.ceiling == forecast.of_mix(shop, prospect.mix).profit_cents
  }
}
