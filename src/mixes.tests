import ./samples { corner_bakery, no_caps }

test "every mix has a tray for the standing order, and fits the oven" {
  expect candidates(corner_bakery(), no_caps) == [
    [0, 1, 0, 0],
    [0, 1, 1, 0],
    [0, 1, 2, 0],
    [0, 2, 0, 0],
    [0, 2, 1, 0],
    [0, 3, 0, 0],
    [1, 1, 0, 0],
  ]
}

test "standing orders come off the shelf before the shop opens" {
  expect opening_shelf(corner_bakery(), [1, 2, 1, 0]) == [1, 3, 3, 0]
}

test "a huge oven adds no trays past the caps" {
  mixes = candidates(Bakery { ..corner_bakery(), oven_space: 1_000_000_000 }, [2, 2, 0, 0])
  expect mixes.size == 3 * 2
  expect mixes.last() == [2, 2, 0, 0]
}

test "no mix has more trays of a product than its max_trays" {
  var shop = corner_bakery()
  (shop.products[0].max_trays, shop.products[1].max_trays, shop.products[2].max_trays) = (0, 2, 1)
  expect candidates(shop, no_caps) == [[0, 1, 0, 0], [0, 1, 1, 0], [0, 2, 0, 0], [0, 2, 1, 0]]
}

test "a standing order may take all of max_trays, but no more" {
  var shop = corner_bakery()
  (shop.products[1].standing_order, shop.products[1].max_trays) = (4, 2)
  expect check_orders(shop) succeeds
  expect candidates(shop, no_caps) == [[0, 2, 0, 0], [0, 2, 1, 0]]
  shop.products[1].standing_order = 5
  expect check_orders(shop) fails TooFewTrays { id: 1, name: "roll", needed: 3, available: 2 }
}

test "standing orders may fill the oven, but not overfill it" {
  var shop = Bakery { ..corner_bakery(), oven_space: 1 }
  expect check_orders(shop) succeeds
  expect candidates(shop, no_caps) == [[0, 1, 0, 0]]
  shop.oven_space = 0
  expect check_orders(shop) fails OvenTooSmall { needed: 1, available: 0 }
}
