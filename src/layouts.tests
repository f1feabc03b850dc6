import ./mixes { Mix }
import ./samples { all_openings, corner_bakery, party }

// Without caps, the party would have nine times as many mixes.
const caps: Mix = [10; 4]

// Either table would give the same answer, but the wrong one may take all the memory there is.
test "only customers who buy in bulk get a sparse table" {
  expect choose(party(), all_openings(party(), caps)).is_sparse
  expect not choose(corner_bakery(), all_openings(corner_bakery(), caps)).is_sparse
}

test "whole boxes share one table, and odd quantities get many small ones" {
  var shop = party()
  openings = all_openings(shop, caps)
  expect choose(shop, openings).cuts == [0, openings.size]

  for at, quantity in [23, 47, 29, 43, 19, 49, 31, 41] { shop.preferences[at].quantity = quantity }
  layout = choose(shop, openings)
  expect layout.is_sparse and sparse_table.size_for(shop, openings) > 1e8
  for at in 1..layout.cuts.size {
    expect sparse_table.size_for(shop, openings[layout.cuts[at - 1]..layout.cuts[at]]) < 1e6
  }
}
