import ./bakery { Crowd, Quantity }
import ./mixes
import ./samples { Sketch, all_openings }

test "every mix's takings are the model's, for each crowd on the way to the largest" (
  sketch: Sketch,
  tray_sizes: [Quantity; 4],
  quantities: [Quantity; 6],
) {
  var shop = Bakery { ..sketch.build(), crowds: [Crowd { customers: 4, odds: 1 }] }
  shop.oven_space += 1
  for id, edit product in shop.products { product.tray_size += tray_sizes[id] }
  for at, edit preference in shop.preferences {
    (preference.quantity, preference.second_quantity) = (quantities[at], quantities[3 + at])
  }

  var table = SparseTable(shop, all_openings(shop))
  for customers in 1..=4 {
    table.add_customer()
    shorter = Bakery { ..shop, crowds: [Crowd { customers, odds: 1 }] }
    for mix in samples.all_mixes(shop) {
      estimate = table.cents_at(table.position(mixes.opening_shelf(shop, mix)))
      estimates.expect_near_model(estimate, shorter, mix)
    }
  }
}

test "with no second choices, the size is known exactly" (sketch: Sketch) {
  var shop = sketch.build()
  for edit preference in shop.preferences { preference.second_choice = none }
  opening = within_reach_of(shop, all_openings(shop).last() else panic("there's a mix"))
  expect size_for(shop, [opening]) == F64(SparseTable(shop, [opening]).met.size)
}

fn within_reach_of(shop: Bakery, shelf: Shelf) -> Shelf {
  counter.within_reach(shelf, counter.most_taken(shop.preferences), shop.largest_crowd())
}
