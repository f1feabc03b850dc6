// What "every sequence of customers" means. The claims about forecasts are stated in these terms.
import big { power }
import ./bakery { Crowd, Preference, ProductId }
import ./counter { Group, Shelf, Stock }

// A number that can be read off a shelf.
pub type Measure =
  | sold(ProductId, baked: Stock)
  | left_over(ProductId)
  | sold_out(ProductId)
  | next_joins(Group)  // the odds that one more customer would be in this group

pub fn Measure.product(self) -> ProductId {
  match self {
    :sold(product, _) | :left_over(product) | :sold_out(product) => product
    :next_joins(group) => group.favorite
  }
}

pub spec fn meaning(measure: Measure, preferences: [Preference], shelf: Shelf) -> Int {
  match measure {
    :sold(product, baked) => baked - shelf[product]
    :left_over(product) => shelf[product]
    :sold_out(product) => if shelf[product] > 0 { 0 } else { 1 }
    :next_joins(group) => counter.odds_to_join(preferences, shelf, group)
  }
}

pub fn Measure.on(self, preferences: [Preference], shelf: Shelf) -> Int {
  claim result == meaning(self, preferences, shelf)

  match self {
    :sold(product, baked) => baked - shelf[product]
    :left_over(product) => shelf[product]
    :sold_out(product) => Int(shelf[product] == 0)
    :next_joins(group) =>
      preferences.sum(each => if counter.joins(each, shelf, group) { Int(each.odds) } else { 0 })
  }
}

// The measure of the last shelf, added up over every sequence of this many customers. Each sequence
// is weighted by the product of its odds, and nothing is merged.
pub spec fn over_sequences(
  preferences: [Preference],
  shelf: Shelf,
  customers: Int,
  measure: Measure,
) -> Int {
  decreases (customers, 0)

  if customers <= 0 { return meaning(measure, preferences, shelf) }
  led_by(preferences, preferences, shelf, customers - 1, measure)
}

// The same, for the sequences in which one of `leaders` comes first and `behind` more follow.
pub spec fn led_by(
  leaders: [Preference],
  preferences: [Preference],
  shelf: Shelf,
  behind: Int,
  measure: Measure,
) -> Int {
  decreases (behind, leaders.size + 1)

  leader = leaders.last() else return 0
  led_by(leaders[..leaders.size - 1], preferences, shelf, behind, measure)
    + leader.odds * over_sequences(preferences, after_visit(leader, shelf), behind, measure)
}

// The measure at closing time, added up over the crowds of at most `longest` customers. A smaller
// crowd's sequences are weighted up, as if the rest had come and bought nothing.
pub spec fn over_crowds(
  crowds: [Crowd],
  preferences: [Preference],
  opening: Shelf,
  longest: Int,
  measure: Measure,
) -> Int {
  crowd = crowds.last() else return 0
  others = over_crowds(crowds[..crowds.size - 1], preferences, opening, longest, measure)
  if crowd.customers > longest { return others }
  others
    + crowd.odds * power(all_odds(preferences), longest - crowd.customers)
      * over_sequences(preferences, opening, crowd.customers, measure)
}

// The number of customers who are in a group, added up over every sequence of this many. Each
// sequence is weighted by the product of its odds.
pub spec fn members(preferences: [Preference], shelf: Shelf, customers: Int, group: Group) -> Int {
  decreases (customers, 0)

  if customers <= 0 { return 0 }
  members_led_by(preferences, preferences, shelf, customers - 1, group)
}

// The same, for the sequences in which one of `leaders` comes first and `behind` more follow.
pub spec fn members_led_by(
  leaders: [Preference],
  preferences: [Preference],
  shelf: Shelf,
  behind: Int,
  group: Group,
) -> Int {
  decreases (behind, leaders.size + 1)

  leader = leaders.last() else return 0
  own = if counter.joins(leader, shelf, group) { power(all_odds(preferences), behind) } else { 0 }
  members_led_by(leaders[..leaders.size - 1], preferences, shelf, behind, group)
    + leader.odds * (own + members(preferences, after_visit(leader, shelf), behind, group))
}

// The same, among the first `longest` customers of each crowd. A smaller crowd's sequences are
// weighted up, as they are in `over_crowds`.
pub spec fn members_of_crowds(
  crowds: [Crowd],
  preferences: [Preference],
  opening: Shelf,
  longest: Int,
  group: Group,
) -> Int {
  crowd = crowds.last() else return 0
  counted = min(Int(crowd.customers), longest)
  members_of_crowds(crowds[..crowds.size - 1], preferences, opening, longest, group)
    + crowd.odds * power(all_odds(preferences), longest - counted)
      * members(preferences, opening, counted, group)
}

pub spec fn all_odds(preferences: [Preference]) -> Int {
  claim result >= preferences.size

  preferences.sum(preference => Int(preference.odds))
}

pub spec fn after_visit(preference: Preference, shelf: Shelf) -> Shelf {
  counter.without(shelf, counter.basket_of(preference, shelf))
}
