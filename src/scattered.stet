// Weighted shelves, each kept on its own.
import big { Integer }
import ./bakery { Count, Preference }
import ./counter { Group, Outcome, Shelf, basket_of, without }
import ./sequences { Measure, over_sequences }

part proofs/scattered

pub data Scattered { weights: Map<Shelf, Integer> }

// What `over_sequences` gives for the customers still to come, from all these shelves at once.
pub spec fn Scattered.ahead(
  self,
  preferences: [Preference],
  waiting: Int,
  measure: Measure,
) -> Int {
  ahead_of(@weights.entry_list(), preferences, waiting, measure)
}

spec fn ahead_of(
  entries: [MapEntry<Shelf, Integer>],
  preferences: [Preference],
  waiting: Int,
  measure: Measure,
) -> Int {
  entries.sum(
    entry => entry.value.value() * over_sequences(preferences, entry.key, waiting, measure)
  )
}

pub fn Scattered.new(opening: Shelf) -> Scattered {
  claim every preferences: List<Preference>, waiting: Count, measure: Measure {
    result.ahead(preferences, waiting, measure)
      == over_sequences(preferences, opening, waiting, measure)
  }

  var shelves = Scattered { weights: Map() }
  shelves.add(opening, Integer.from_int(1))
  shelves
}

fn Scattered.add(edit self, shelf: Shelf, take weight: Integer) {
  claim every preferences: List<Preference>, waiting: Count, measure: Measure {
    @ahead(preferences, waiting, measure)
      == (old self).ahead(preferences, waiting, measure)
        + (old weight).value() * over_sequences(preferences, shelf, waiting, measure)
  }

  if edit @weights.get(shelf) is some(known) {
    known = known.add(weight)
  } else {
    @weights[shelf] = weight
  }
}

pub fn Scattered.after_customer(self, preferences: [Preference]) -> Scattered {
  // Merging loses nothing that the rest of the morning depends on.
  claim every waiting: Count, measure: Measure {
    result.ahead(preferences, waiting, measure) == @ahead(preferences, waiting + 1, measure)
  }

  var next = Scattered { weights: Map() }
  for shelf, weight in @weights {
    invariant every waiting: Count, measure: Measure {
      next.ahead(preferences, waiting, measure)
          + ahead_of(_rest.entry_list(), preferences, waiting + 1, measure)
        == @ahead(preferences, waiting + 1, measure)
    }

    next.add_outcomes(shelf, weight, preferences)
  }

  next
}

// Adds each shelf that one more customer may make of this one.
fn Scattered.add_outcomes(edit self, shelf: Shelf, weight: Integer, preferences: [Preference]) {
  claim every waiting: Count, measure: Measure {
    @ahead(preferences, waiting, measure)
      == (old self).ahead(preferences, waiting, measure)
        + weight.value() * over_sequences(preferences, shelf, waiting + 1, measure)
  }

  outcomes = counter.outcomes(preferences, shelf)
  for done, outcome in outcomes {
    invariant every waiting: Count, measure: Measure {
      @ahead(preferences, waiting, measure)
        == (old self).ahead(preferences, waiting, measure)
          + weight.value() * after_outcomes(outcomes[..done], preferences, shelf, waiting, measure)
    }

    @add(counter.after_basket(shelf, outcome.basket), weight.mul_int(outcome.odds))
  }

  proof outcomes_lead(outcomes, preferences, shelf)
}

// Merges the shelves that the next customer couldn't tell apart.
pub fn Scattered.for_next_customer(self, preferences: [Preference]) -> Scattered {
  claim every group: Group {
    result.ahead(preferences, 0, :next_joins(group)) == @ahead(preferences, 0, :next_joins(group))
  }

  most = counter.most_taken(preferences)
  var merged = Scattered { weights: Map() }
  for shelf, weight in @weights {
    invariant every group: Group {
      merged.ahead(preferences, 0, :next_joins(group))
          + ahead_of(_rest.entry_list(), preferences, 0, :next_joins(group))
        == @ahead(preferences, 0, :next_joins(group))
    }

    seen = counter.within_reach(shelf, most, 1)
    proof counter.same_fates(preferences, most, shelf, seen)
    merged.add(seen, weight)
  }

  merged
}

// Adds up the measure of each shelf, times its weight.
pub fn Scattered.total(self, preferences: [Preference], measure: Measure) -> Integer {
  claim result.value() == @ahead(preferences, 0, measure)

  var total = Integer.from_int(0)
  for shelf, weight in @weights {
    invariant total.value() + ahead_of(_rest.entry_list(), preferences, 0, measure)
      == @ahead(preferences, 0, measure)

    total = total.add(weight.mul_int(measure.on(preferences, shelf)))
  }

  total
}
