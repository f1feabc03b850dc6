const preferences = [
  Preference { favorite: 0, second_choice: 1, odds: 2 },
  Preference { favorite: 0, odds: 1 },
  Preference { favorite: 1, odds: 1 },
]

fn after(customers: Int, opening: Shelf) -> Scattered {
  var shelves = Scattered(opening)
  for _ in 0..customers { shelves = shelves.after_customer(preferences) }
  shelves
}

fn Scattered.weight_of(self, shelf: Shelf) -> Int? { (try @weights.get(shelf)).get(0).to_int() }

test "nine sequences of two customers merge into three shelves" {
  shelves = after(2, [1, 2, 0, 0])
  expect shelves.weights.size == 3
  expect shelves.weight_of([0, 1, 0, 0]) == 3 * 3 + 1 * 3
  expect shelves.weight_of([0, 2, 0, 0]) == 3 * 1
  expect shelves.weight_of([1, 0, 0, 0]) == 1 * 1

  expect shelves.total(preferences, :sold(1, baked: 2)).to_int() == 12 + 2
  expect shelves.total(preferences, :left_over(1)).to_int() == 12 + 2 * 3
  expect shelves.total(preferences, :sold_out(0)).to_int() == 12 + 3
}

test "weights stay exact long after they outgrow an Int" {
  // The one roll survives only if the first customer takes the cheese bread, and all the rest
  // want nothing else.
  expect after(200, [1, 1, 0, 0]).total(preferences, :left_over(1)).to_int() == 3
  expect after(200, [1, 1, 0, 0]).total(preferences, :sold_out(1))
    == Integer.from_int(4).pow(200).sub_int(3)
}
