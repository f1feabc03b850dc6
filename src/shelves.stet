// Follows the stock through every sequence of customers, merging the sequences that leave the same
// shelf.
import big { Integer }
import ./bakery { Bakery, Count, Preference }
import ./counter { Group, Shelf }
import ./rows { Rows }
import ./scattered { Scattered }
import ./sequences { Measure, over_sequences }

// Every shelf that the customers so far may have left, with its weight. A sequence of customers
// weighs the product of their odds, and a shelf weighs the sum of the sequences that lead to it.
pub type Shelves = scattered(Scattered) | in_rows(Rows)

// What `over_sequences` gives for the customers still to come, from all these shelves at once.
pub spec fn Shelves.ahead(self, preferences: [Preference], waiting: Int, measure: Measure) -> Int {
  match self {
    :scattered(shelves) => shelves.ahead(preferences, waiting, measure)
    :in_rows(shelves) => shelves.ahead(preferences, waiting, measure)
  }
}

// If everyone takes one item, most rows would have one shelf, and would take twice as long.
pub fn Shelves.new(bakery: Bakery, opening: Shelf) -> Shelves {
  claim every waiting: Count, measure: Measure {
    result.ahead(bakery.preferences, waiting, measure)
      == over_sequences(bakery.preferences, opening, waiting, measure)
  }

  if bakery.largest_quantity() == 1 {
    :scattered(Scattered(opening))
  } else {
    :in_rows(Rows(opening))
  }
}

pub fn Shelves.after_customer(self, preferences: [Preference]) -> Shelves {
  // Merging loses nothing that the rest of the morning depends on.
  claim every waiting: Count, measure: Measure {
    result.ahead(preferences, waiting, measure) == @ahead(preferences, waiting + 1, measure)
  }

  match self {
    :scattered(shelves) => :scattered(shelves.after_customer(preferences))
    :in_rows(shelves) => :in_rows(shelves.after_customer(preferences))
  }
}

// Merges shelves that the next customer couldn't tell apart, which makes their fate quick to total.
pub fn Shelves.for_next_customer(self, preferences: [Preference]) -> Shelves {
  claim every group: Group {
    result.ahead(preferences, 0, :next_joins(group)) == @ahead(preferences, 0, :next_joins(group))
  }

  match self {
    :scattered(shelves) => :scattered(shelves.for_next_customer(preferences))
    :in_rows(shelves) => :in_rows(shelves.for_next_customer(preferences))
  }
}

// Adds up the measure of each shelf, times its weight.
pub fn Shelves.total(self, preferences: [Preference], measure: Measure) -> Integer {
  claim result.value() == @ahead(preferences, 0, measure)

  match self {
    :scattered(shelves) => shelves.total(preferences, measure)
    :in_rows(shelves) => shelves.total(preferences, measure)
  }
}
