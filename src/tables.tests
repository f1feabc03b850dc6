import ./mixes
import ./samples { corner_bakery, party }

fn all_openings(shop: Bakery) -> List<Shelf> {
  mixes.candidates(shop, [10; 4]).map(mix => mixes.opening_shelf(shop, mix))
}

// Either table would give the same answer, but the wrong one may take all the memory there is.
test "only customers who buy in bulk get a sparse table" {
  expect is_sparse_quicker(party(), all_openings(party()))
  expect not is_sparse_quicker(corner_bakery(), all_openings(corner_bakery()))
}
