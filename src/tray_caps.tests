import ./samples { corner_bakery }

// In 64ths, a second cheese bread sells 27 times, and earns 4 * 27 for a cost of 64. A second tray
// of rolls sells one 27 times, and earns 27 for a cost of 32. Nobody wants a sonho.
test "a huge oven adds no tray that can't pay for itself" {
  expect most_worth_baking(Bakery { ..corner_bakery(), oven_space: 1_000_000_000 }) == [2, 1, 0, 0]
}

test "a free tray is worth baking only if somebody could reach it" {
  var shop = Bakery { ..corner_bakery(), oven_space: 1_000_000_000 }
  for edit product in shop.products { product.tray_cost = 0 }
  expect most_worth_baking(shop) == [2, 2, 0, 0]
}

test "the oven caps the trays too" { expect most_worth_baking(corner_bakery()) == [1, 1, 0, 0] }

test "the search for a cap stops at max_trays" {
  var shop = Bakery { ..corner_bakery(), oven_space: 1_000_000_000 }
  shop.products[0].max_trays = 1
  expect most_worth_baking(shop) == [1, 1, 0, 0]
}
