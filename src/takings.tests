import ./bakery { Crowd }
import ./model
import ./samples { Sketch }

test "every mix's takings are the model's, to within rounding" (sketch: Sketch) {
  customers = sketch.crowds[0].customers
  shop = Bakery { ..sketch.build(), crowds: [Crowd { customers, odds: 1 }] }
  candidates = mixes.candidates(shop, samples.no_limits)
  var table = Takings(shop, candidates)
  for _ in 0..customers { table.add_customer() }

  for mix in candidates {
    expected = model.expected(shop, [mix[0], mix[1], mix[2], mix[3]])
    var numerator = 0
    for id, product in shop.products {
      sold_at_counter = expected.sold[id] - product.standing_order * expected.mornings
      numerator += sold_at_counter * product.price.units
    }

    cents = F64(numerator) / F64(expected.mornings)
    error = table.cents_at(table.position(mixes.opening_shelf(shop, mix))) - cents
    expect error.abs() <= cents * F64(16 * customers) * F64.epsilon()
  }
}
