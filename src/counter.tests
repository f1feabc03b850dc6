const cheese_or_roll = Preference { favorite: 0, second_choice: 1, odds: 5 }
const only_cheese = Preference { favorite: 0, odds: 3 }
const roll_or_sonho = Preference { favorite: 1, second_choice: 2, odds: 2 }

test "a customer switches only when the favorite has run out, and only once" {
  expect choice(cheese_or_roll, [1, 9, 9, 0]) == 0
  expect choice(cheese_or_roll, [0, 1, 9, 0]) == 1
  expect choice(cheese_or_roll, [0, 0, 9, 0]) is none
  expect choice(only_cheese, [0, 9, 9, 0]) is none
}

test "when the cheese bread runs out, some take rolls and others leave" {
  preferences = [cheese_or_roll, only_cheese, roll_or_sonho]
  expect demand(preferences, [1, 1, 1, 0]) == Demand { buys: [8, 2, 0, 0], leaves: 0 }
  expect demand(preferences, [0, 1, 1, 0]) == Demand { buys: [0, 7, 0, 0], leaves: 3 }
  expect demand(preferences, [0, 0, 1, 0]) == Demand { buys: [0, 0, 2, 0], leaves: 8 }
}
