import ./bakery { Bakery, PositiveCount }
import ./planner
import ./report
import ./samples { Sketch }

fn exact_report(shop: Bakery) -> Text {
  report.text(shop, planner.recommend(shop, with_turnout: true), :exact)
}

// These odds are too large for the model, and seldom have a common divisor.
test "odds that add up to billions give the same report as their entries" (
  sketch: Sketch,
  short_by: [PositiveCount; 12],
) {
  var shop = sketch.build()
  shop.preferences = List.filled_by(12, at => Preference {
    ..shop.preferences[at % shop.preferences.size],
    odds: 1_000_000_001 - short_by[at],
  })

  expect exact_report(Bakery { ..shop, preferences: added_up(shop.preferences) })
    == exact_report(shop)
}
