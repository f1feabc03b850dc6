// What "every sequence of customers" means. The claims about the walk are stated in these terms.
import ./bakery { Preference, ProductId }
import ./counter { Shelf, Stock }

// A number that can be read off a shelf.
pub type Measure = sold(ProductId, baked: Stock) | left_over(ProductId) | sold_out(ProductId)

pub fn Measure.on(self, shelf: Shelf) -> Int {
  match self {
    :sold(product, baked) => baked - shelf[product]
    :left_over(product) => shelf[product]
    :sold_out(product) => Int(shelf[product] == 0)
  }
}

// The measure of the last shelf, added up over every sequence of this many customers. Each sequence
// is weighted by the product of its odds, and nothing is merged.
pub spec fn over_sequences(
  preferences: [Preference],
  shelf: Shelf,
  customers: Int,
  measure: Measure,
) -> Int {
  decreases (customers, 0)

  if customers <= 0 { return measure.on(shelf) }
  led_by(preferences, preferences, shelf, customers - 1, measure)
}

// The same, for the sequences in which one of `leaders` comes first and `behind` more follow.
pub spec fn led_by(
  leaders: [Preference],
  preferences: [Preference],
  shelf: Shelf,
  behind: Int,
  measure: Measure,
) -> Int {
  decreases (behind, leaders.size + 1)

  leader = leaders.last() else return 0
  led_by(leaders[..leaders.size - 1], preferences, shelf, behind, measure)
    + leader.odds * over_sequences(preferences, after_visit(leader, shelf), behind, measure)
}

pub spec fn after_visit(preference: Preference, shelf: Shelf) -> Shelf {
  if counter.choice(preference, shelf) is some(product) { one_fewer(shelf, product) } else { shelf }
}

pub spec fn one_fewer(shelf: Shelf, product: ProductId) -> Shelf {
  var rest = shelf
  if rest[product] > 0 { rest[product] -= 1 }
  rest
}
