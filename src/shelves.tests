import ./bakery { Quantity }
import ./counter { Fate }
import ./samples { Sketch }

// These mornings are too long for the model, and their weights outgrow several limbs.
test "rows give the same totals as scattered shelves" (
  sketch: Sketch,
  stocks: [u8; 4],
  big_order: Quantity,
  has_large_odds: Bool,
) {
  var preferences = sketch.build().preferences
  preferences[0].quantity = big_order
  if has_large_odds {
    for edit preference in preferences { preference.odds *= 333_333_333 }
  }

  opening: Shelf = [stocks[0] % 70, stocks[1] % 20, stocks[2] % 10, stocks[3] % 5]
  var scattered = Weighted.scattered(Scattered(opening)), in_rows = Weighted.in_rows(Rows(opening))
  for _ in 0..14 {
    seen = [scattered.for_next_customer(preferences), in_rows.for_next_customer(preferences)]
    for id in 0..4 {
      for measure in [Measure.left_over(id), :sold_out(id)] {
        expect in_rows.total(preferences, measure) == scattered.total(preferences, measure)
      }

      for fate in Fate.all {
        measure = Measure.next_joins(Group { favorite: id, fate })
        expected = scattered.total(preferences, measure)
        for shelves in seen { expect shelves.total(preferences, measure) == expected }
      }
    }

    scattered = scattered.after_customer(preferences)
    in_rows = in_rows.after_customer(preferences)
  }
}

test "so do rows that are too many for one thread" {
  var preferences = List<Preference>()
  for favorite in 0..4 {
    for quantity in [1, 4] {
      preferences.push(Preference {
        favorite,
        quantity,
        second_choice: (favorite + quantity % 3) % 4,
        second_quantity: 3,
        odds: 1 + favorite,
      })
    }
  }

  var scattered = Scattered([6, 11, 11, 11]), in_rows = Rows([6, 11, 11, 11])
  for _ in 0..14 {
    scattered = scattered.after_customer(preferences)
    in_rows = in_rows.after_customer(preferences)
  }

  for id in 0..4 {
    expect in_rows.total(preferences, :left_over(id))
      == scattered.total(preferences, :left_over(id))
  }
}
