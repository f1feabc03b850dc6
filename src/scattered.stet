// Weighted shelves, each kept on its own.
import big { Integer }
import ./bakery { Count, Preference }
import ./counter { Group, Outcome, Shelf, are_outcomes, basket_of, without }
import ./naturals { Factor, Naturals }
import ./sequences { Measure, over_sequences }
import ./widths { Width }

part proofs/scattered

// Each weight is a list of one number.
pub type Scattered { weights: Map<Shelf, Naturals>, width: Width }

// What `over_sequences` gives for the customers still to come, from all these shelves at once.
pub spec fn Scattered.ahead(
  self,
  preferences: [Preference],
  waiting: Int,
  measure: Measure,
) -> Int {
  ahead_of(@weights.entry_list(), preferences, waiting, measure)
}

spec fn ahead_of(
  entries: [MapEntry<Shelf, Naturals>],
  preferences: [Preference],
  waiting: Int,
  measure: Measure,
) -> Int {
  entries.sum(
    entry => entry.value.value(0) * over_sequences(preferences, entry.key, waiting, measure)
  )
}

pub fn Scattered.new(opening: Shelf) -> Scattered {
  claim every preferences: List<Preference>, waiting: Count, measure: Measure {
    result.ahead(preferences, waiting, measure)
      == over_sequences(preferences, opening, waiting, measure)
  }

  var shelves = Scattered { weights: Map(), width: Width() }
  shelves.add(opening, Naturals.one(), 1)
  shelves
}

inline fn Scattered.add(edit self, shelf: Shelf, weight: Naturals, factor: Factor) {
  claim every preferences: List<Preference>, waiting: Count, measure: Measure {
    @ahead(preferences, waiting, measure)
      == (old self).ahead(preferences, waiting, measure)
        + factor * weight.value(0) * over_sequences(preferences, shelf, waiting, measure)
  }

  width = @width.of_weight()
  spec before = @weights
  @weights.get_or_insert_by(shelf, () => Naturals.zeros(1, width)).add(0, weight, 0, factor)
  prove every preferences: List<Preference>, waiting: Count, measure: Measure {
    @ahead(preferences, waiting, measure)
      == ahead_of(before.entry_list(), preferences, waiting, measure)
        + factor * weight.value(0) * over_sequences(preferences, shelf, waiting, measure)
  }
}

pub fn Scattered.after_customer(self, preferences: [Preference]) -> Scattered {
  // Merging loses nothing that the rest of the morning depends on.
  claim every waiting: Count, measure: Measure {
    result.ahead(preferences, waiting, measure) == @ahead(preferences, waiting + 1, measure)
  }

  var next = Scattered { weights: Map(), width: @width.after_customer(preferences) }
  most = counter.most_taken(preferences)
  var known = Map<Shelf, List<Outcome>>()  // by what one customer can see of a shelf
  for shelf, weight in @weights {
    invariant every seen, outcomes in known { are_outcomes(preferences, seen, outcomes) }
    invariant every waiting: Count, measure: Measure {
      next.ahead(preferences, waiting, measure)
          + ahead_of(_rest.entry_list(), preferences, waiting + 1, measure)
        == @ahead(preferences, waiting + 1, measure)
    }

    seen = counter.within_reach(shelf, most, 1)
    outcomes = known.get_or_insert_by(seen, () => counter.outcomes(preferences, seen))
    proof counter.same_outcomes(preferences, most, seen, shelf, outcomes)
    next.add_outcomes(shelf, weight, outcomes, preferences)
  }

  next
}

// Adds each shelf that one more customer may make of this one.
fn Scattered.add_outcomes(
  edit self,
  shelf: Shelf,
  weight: Naturals,
  outcomes: [Outcome],
  preferences: [Preference],
) {
  proved require are_outcomes(preferences, shelf, outcomes)
  claim every waiting: Count, measure: Measure {
    @ahead(preferences, waiting, measure)
      == (old self).ahead(preferences, waiting, measure)
        + weight.value(0) * over_sequences(preferences, shelf, waiting + 1, measure)
  }

  for done, outcome in outcomes {
    invariant every waiting: Count, measure: Measure {
      @ahead(preferences, waiting, measure)
        == (old self).ahead(preferences, waiting, measure)
          + weight.value(0) * after_outcomes(outcomes[..done], preferences, shelf, waiting, measure)
    }

    @add(counter.after_basket(shelf, outcome.basket), weight, outcome.odds)
  }

  proof outcomes_lead(outcomes, preferences, shelf)
}

// Merges the shelves that the next customer couldn't tell apart.
pub fn Scattered.for_next_customer(self, preferences: [Preference]) -> Scattered {
  claim every group: Group {
    result.ahead(preferences, 0, :next_joins(group)) == @ahead(preferences, 0, :next_joins(group))
  }

  most = counter.most_taken(preferences)
  var merged = Scattered { weights: Map(), width: @width }
  for shelf, weight in @weights {
    invariant every group: Group {
      merged.ahead(preferences, 0, :next_joins(group))
          + ahead_of(_rest.entry_list(), preferences, 0, :next_joins(group))
        == @ahead(preferences, 0, :next_joins(group))
    }

    seen = counter.within_reach(shelf, most, 1)
    proof counter.same_fates(preferences, most, shelf, seen)
    merged.add(seen, weight, 1)
  }

  merged
}

// Adds up the measure of each shelf, times its weight.
pub fn Scattered.total(self, preferences: [Preference], measure: Measure) -> Integer {
  claim result.value() == @ahead(preferences, 0, measure)

  var total = Naturals.zeros(1, @width.of_total())
  for shelf, weight in @weights {
    invariant total.size == 1,
      total.value(0) + ahead_of(_rest.entry_list(), preferences, 0, measure)
        == @ahead(preferences, 0, measure)

    total.add(0, weight, 0, measure.on(preferences, shelf))
  }

  total.get(0)
}
