import ./bakery { Product }
import ./samples { corner_bakery }

// Returns the aisles of four products, given each customer's two choices.
fn aisles_for(choices: [(ProductId, ProductId?)]) -> Aisles {
  of(Bakery {
    ..corner_bakery(),
    products: List.filled(4, Product { name: "roll", tray_size: 1, tray_cost: 1, price: 1 }),
    preferences: choices.map(((favorite, second_choice)) => Preference {
      favorite,
      second_choice,
      odds: 1,
    }),
  })
}

// One aisle for everything would be just as true, and would save nothing.
test "products only share an aisle if second choices link them" {
  expect aisles_for([(0, none), (3, none)]) == [0, 1, 2, 3]
  expect aisles_for([(0, 1), (1, 0), (3, 2)]) == [0, 0, 1, 1]
  expect aisles_for([(3, 0), (1, none)]) == [0, 1, 2, 0]
  expect aisles_for([(3, 2), (1, 0), (3, 1)]) == [0, 0, 0, 0]
  expect count(of(corner_bakery())) == 2
}
