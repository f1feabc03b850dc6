import ./samples { corner_bakery, no_limits }

test "every mix has a tray for the standing order, and fits the oven" {
  expect candidates(corner_bakery(), no_limits) == [
    [0, 1, 0, 0],
    [0, 1, 1, 0],
    [0, 1, 2, 0],
    [0, 2, 0, 0],
    [0, 2, 1, 0],
    [0, 3, 0, 0],
    [1, 1, 0, 0],
  ]
}

test "standing orders come off the shelf before the shop opens" {
  expect opening_shelf(corner_bakery(), [1, 2, 1, 0]) == [1, 3, 3, 0]
}

test "a huge oven adds no trays past the limits" {
  mixes = candidates(Bakery { ..corner_bakery(), oven_space: 1_000_000_000 }, [2, 2, 0, 0])
  expect mixes.size == 3 * 2
  expect mixes.last() == [2, 2, 0, 0]
}

test "standing orders may fill the oven, but not overfill it" {
  expect candidates(Bakery { ..corner_bakery(), oven_space: 1 }, no_limits) == [[0, 1, 0, 0]]
  expect candidates(Bakery { ..corner_bakery(), oven_space: 0 }, no_limits) fails OvenTooSmall {
    needed: 1,
    available: 0,
  }
}
