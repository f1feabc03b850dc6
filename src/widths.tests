test "a weight gets another limb just when all the sequences outgrow the last" {
  preferences = [Preference { favorite: 0, odds: 1 }, Preference { favorite: 1, odds: 1 }]
  var width = Width()
  for _ in 0..63 { width = width.after_customer(preferences) }
  expect width.of_weight() == 1 and width.of_total() == 2
  expect width.after_customer(preferences).of_weight() == 2
}
