const cheese_or_roll = Preference { favorite: 0, second_choice: 1, odds: 5 }
const only_cheese = Preference { favorite: 0, odds: 3 }
const roll_or_sonho = Preference { favorite: 1, second_choice: 2, odds: 2 }

test "a customer switches only when the favorite has run out, and only once" {
  expect basket_of(cheese_or_roll, [1, 9, 9, 0]) == [1, 0, 0, 0]
  expect basket_of(cheese_or_roll, [0, 1, 9, 0]) == [0, 1, 0, 0]
  expect basket_of(cheese_or_roll, [0, 0, 9, 0]) == [0, 0, 0, 0]
  expect basket_of(only_cheese, [0, 9, 9, 0]) == [0, 0, 0, 0]
}

test "when the cheese bread runs out, some take rolls and others leave" {
  preferences = [cheese_or_roll, only_cheese, roll_or_sonho]
  expect outcomes(preferences, [1, 1, 1, 0])
    == [Outcome { basket: [1, 0, 0, 0], odds: 8 }, Outcome { basket: [0, 1, 0, 0], odds: 2 }]
  expect outcomes(preferences, [0, 1, 1, 0])
    == [Outcome { basket: [0, 1, 0, 0], odds: 7 }, Outcome { basket: [0, 0, 0, 0], odds: 3 }]
  expect outcomes(preferences, [0, 0, 1, 0])
    == [Outcome { basket: [0, 0, 0, 0], odds: 8 }, Outcome { basket: [0, 0, 1, 0], odds: 2 }]
}

const six_rolls_or_a_broa = Preference {
  favorite: 1,
  quantity: 6,
  second_choice: 3,
  second_quantity: 1,
  odds: 1,
}

test "someone who wants 6 rolls or else a broa takes the broa once half the rolls are missing" {
  expect basket_of(six_rolls_or_a_broa, [9, 7, 9, 9]) == [0, 6, 0, 0]
  expect basket_of(six_rolls_or_a_broa, [9, 4, 9, 9]) == [0, 4, 0, 0]
  expect basket_of(six_rolls_or_a_broa, [9, 3, 9, 9]) == [0, 3, 0, 1]
  expect basket_of(six_rolls_or_a_broa, [9, 0, 9, 9]) == [0, 0, 0, 1]
  expect basket_of(six_rolls_or_a_broa, [9, 3, 9, 0]) == [0, 3, 0, 0]
}

test "a customer is served, switches, goes short or gets nothing" {
  expect fate_of(six_rolls_or_a_broa, [9, 6, 9, 9]) == :served
  expect fate_of(six_rolls_or_a_broa, [9, 3, 9, 9]) == :switched
  expect fate_of(six_rolls_or_a_broa, [9, 0, 9, 1]) == :switched
  expect fate_of(six_rolls_or_a_broa, [9, 4, 9, 9]) == :short
  expect fate_of(six_rolls_or_a_broa, [9, 3, 9, 0]) == :short
  expect fate_of(six_rolls_or_a_broa, [9, 0, 9, 0]) == :nothing
}

test "a second quantity may be the larger, and is limited by what's left" {
  two_broas_or_five_rolls = Preference {
    favorite: 3,
    quantity: 2,
    second_choice: 1,
    second_quantity: 5,
    odds: 1,
  }

  expect basket_of(two_broas_or_five_rolls, [9, 9, 9, 0]) == [0, 5, 0, 0]
  expect basket_of(two_broas_or_five_rolls, [9, 9, 9, 1]) == [0, 3, 0, 1]
  expect basket_of(two_broas_or_five_rolls, [9, 2, 9, 1]) == [0, 2, 0, 1]
}

test "preferences that fill the same basket share an outcome" {
  preferences = [cheese_or_roll, six_rolls_or_a_broa, roll_or_sonho]
  expect outcomes(preferences, [0, 1, 0, 0]) == [Outcome { basket: [0, 1, 0, 0], odds: 8 }]
  expect outcomes(preferences, [0, 2, 0, 1])
    == [Outcome { basket: [0, 1, 0, 0], odds: 7 }, Outcome { basket: [0, 2, 0, 1], odds: 1 }]
}
