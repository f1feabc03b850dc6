// Follows the stock through every sequence of customers, merging the sequences that leave the same
// shelf.
import big { Integer }
import ./bakery { Count, Preference, max_products }
import ./counter { Shelf }
import ./sequences { Measure, over_sequences }

part proofs/shelves

// Every shelf that the customers so far may have left, with its weight. A sequence of customers
// weighs the product of their odds, and a shelf weighs the sum of the sequences that lead to it.
pub data Shelves { weights: Map<Shelf, Integer> }

// What `over_sequences` gives for the customers still to come, from all these shelves at once.
pub spec fn Shelves.ahead(self, preferences: [Preference], waiting: Int, measure: Measure) -> Int {
  ahead_of(@weights.entry_list(), preferences, waiting, measure)
}

pub spec fn ahead_of(
  entries: [MapEntry<Shelf, Integer>],
  preferences: [Preference],
  waiting: Int,
  measure: Measure,
) -> Int {
  entries.sum(
    entry => entry.value.value() * over_sequences(preferences, entry.key, waiting, measure)
  )
}

pub fn Shelves.new(opening: Shelf) -> Shelves {
  claim every preferences: List<Preference>, waiting: Count, measure: Measure {
    result.ahead(preferences, waiting, measure)
      == over_sequences(preferences, opening, waiting, measure)
  }

  var shelves = Shelves { weights: Map() }
  shelves.add(opening, Integer.from_int(1))
  shelves
}

fn Shelves.add(edit self, shelf: Shelf, take weight: Integer) {
  claim every preferences: List<Preference>, waiting: Count, measure: Measure {
    @ahead(preferences, waiting, measure)
      == (old self).ahead(preferences, waiting, measure)
        + (old weight).value() * over_sequences(preferences, shelf, waiting, measure)
  }

  if edit @weights.get(shelf) is some(known) {
    known = known.add(weight)
  } else {
    @weights[shelf] = weight
  }
}

pub fn Shelves.after_customer(self, preferences: [Preference]) -> Shelves {
  // Merging loses nothing that the rest of the morning depends on.
  claim every waiting: Count, measure: Measure {
    result.ahead(preferences, waiting, measure) == @ahead(preferences, waiting + 1, measure)
  }

  var next = Shelves { weights: Map() }
  for shelf, weight in @weights {
    invariant every waiting: Count, measure: Measure {
      next.ahead(preferences, waiting, measure)
          + ahead_of(_rest.entry_list(), preferences, waiting + 1, measure)
        == @ahead(preferences, waiting + 1, measure)
    }

    next.add_outcomes(shelf, weight, preferences)
  }

  next
}

// Adds each shelf that one more customer may make of this one.
fn Shelves.add_outcomes(edit self, shelf: Shelf, weight: Integer, preferences: [Preference]) {
  claim every waiting: Count, measure: Measure {
    @ahead(preferences, waiting, measure)
      == (old self).ahead(preferences, waiting, measure)
        + weight.value() * over_sequences(preferences, shelf, waiting + 1, measure)
  }

  for outcome in counter.outcomes(preferences, shelf) {
    @add(counter.after_basket(shelf, outcome.basket), weight.mul_int(outcome.odds))
  }
}

// Adds up the measure of each shelf, times its weight.
pub fn Shelves.total(self, preferences: [Preference], measure: Measure) -> Integer {
  claim result.value() == @ahead(preferences, 0, measure)

  var total = Integer.from_int(0)
  for shelf, weight in @weights {
    invariant total.value() + ahead_of(_rest.entry_list(), preferences, 0, measure)
      == @ahead(preferences, 0, measure)

    total = total.add(weight.mul_int(measure.on(preferences, shelf)))
  }

  total
}
