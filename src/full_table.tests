import ./bakery { Crowd, Quantity }
import ./samples { Sketch }

// The bakery has one crowd.
fn expect_model_takings(shop: Bakery) {
  var table = FullTable(shop, samples.all_openings(shop))
  for _ in 0..shop.largest_crowd() { table.add_customer() }

  for mix in samples.all_mixes(shop) {
    estimate = table.cents_at(table.position(mixes.opening_shelf(shop, mix)))
    estimates.expect_near_model(estimate, shop, mix)
  }
}

test "every mix's takings are the model's, to within rounding" (sketch: Sketch) {
  crowds: List<Crowd> = [Crowd { customers: sketch.crowds[0].customers, odds: 1 }]
  expect_model_takings(Bakery { ..sketch.build(), crowds })
}

// Rows this long are updated 16 shelves at a time, and then in smaller runs.
test "long rows give the model's takings too" (sketch: Sketch, quantities: [Quantity; 6]) {
  var shop = Bakery { ..sketch.build(), crowds: [Crowd { customers: 3, odds: 1 }] }
  shop.products[0].tray_size = 31
  for at, edit preference in shop.preferences {
    (preference.quantity, preference.second_quantity) = (quantities[at], quantities[3 + at])
  }

  expect_model_takings(shop)
}
