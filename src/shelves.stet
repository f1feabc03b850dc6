// Follows the stock through every sequence of customers, merging the sequences that leave the same
// shelf.
import big { Integer }
import ./aisles { Aisles }
import ./bakery { Bakery, Count, Preference }
import ./counter { Group, Shelf }
import ./rows { Rows }
import ./scattered { Scattered }
import ./sequences { Measure, over_sequences }

// Every shelf that the customers so far may have left in each aisle, with its weight. A sequence of
// customers weighs the product of their odds, and a shelf weighs the sum of the sequences that lead
// to it.
pub type Shelves { aisle_of: Aisles, by_aisle: List<Weighted> }

type Weighted = scattered(Scattered) | in_rows(Rows)

// What `over_sequences` gives for the customers still to come, from all these shelves at once.
pub spec fn Shelves.ahead(self, preferences: [Preference], waiting: Int, measure: Measure) -> Int {
  shelves = @by_aisle.get(@aisle_of[measure.product()]) else return 0
  shelves.ahead(preferences, waiting, measure)
}

// These are the shelves that the first few customers may leave, as far as any crowd could tell.
pub spec fn Shelves.are_after(self, bakery: Bakery, opening: Shelf, served: Int) -> Bool {
  every waiting: Count, measure: Measure {
    if served + waiting <= bakery.largest_crowd() {
      @ahead(bakery.preferences, waiting, measure)
        == over_sequences(bakery.preferences, opening, served + waiting, measure)
    }
  }
}

pub fn Shelves.new(bakery: Bakery, opening: Shelf) -> Shelves {
  claim every waiting: Count, measure: Measure {
    result.ahead(bakery.preferences, waiting, measure)
      == over_sequences(bakery.preferences, opening, waiting, measure)
  } by {
    aisles.ignores_other_aisles(bakery.preferences, result.aisle_of, opening, waiting, measure)
  }

  aisle_of = aisles.of(bakery)
  by_aisle = List.filled_by(
    aisles.count(aisle_of),
    aisle => Weighted(bakery, aisles.only(opening, aisle_of, aisle)),
  )

  Shelves { aisle_of, by_aisle }
}

pub fn Shelves.after_customer(self, preferences: [Preference]) -> Shelves {
  // Merging loses nothing that the rest of the morning depends on.
  claim every waiting: Count, measure: Measure {
    result.ahead(preferences, waiting, measure) == @ahead(preferences, waiting + 1, measure)
  }

  Shelves { aisle_of: @aisle_of, by_aisle: @by_aisle.map(each => each.after_customer(preferences)) }
}

// Merges shelves that the next customer couldn't tell apart, which makes their fate quick to total.
pub fn Shelves.for_next_customer(self, preferences: [Preference]) -> Shelves {
  claim every group: Group {
    result.ahead(preferences, 0, :next_joins(group)) == @ahead(preferences, 0, :next_joins(group))
  }

  by_aisle = @by_aisle.map(each => each.for_next_customer(preferences))
  Shelves { aisle_of: @aisle_of, by_aisle }
}

// Adds up the measure of each shelf, times its weight.
pub fn Shelves.total(self, preferences: [Preference], measure: Measure) -> Integer {
  claim result.value() == @ahead(preferences, 0, measure)

  @by_aisle[@aisle_of[measure.product()]].total(preferences, measure)
}

spec fn Weighted.ahead(self, preferences: [Preference], waiting: Int, measure: Measure) -> Int {
  match self {
    :scattered(shelves) => shelves.ahead(preferences, waiting, measure)
    :in_rows(shelves) => shelves.ahead(preferences, waiting, measure)
  }
}

// If everyone takes one item, or there's none of the first product, most rows would have one shelf,
// and would take at least twice as long.
fn Weighted.new(bakery: Bakery, opening: Shelf) -> Weighted {
  claim every waiting: Count, measure: Measure {
    result.ahead(bakery.preferences, waiting, measure)
      == over_sequences(bakery.preferences, opening, waiting, measure)
  }

  if bakery.largest_quantity() == 1 or opening[0] == 0 {
    :scattered(Scattered(opening))
  } else {
    :in_rows(Rows(opening))
  }
}

fn Weighted.after_customer(self, preferences: [Preference]) -> Weighted {
  claim every waiting: Count, measure: Measure {
    result.ahead(preferences, waiting, measure) == @ahead(preferences, waiting + 1, measure)
  }

  match self {
    :scattered(shelves) => :scattered(shelves.after_customer(preferences))
    :in_rows(shelves) => :in_rows(shelves.after_customer(preferences))
  }
}

fn Weighted.for_next_customer(self, preferences: [Preference]) -> Weighted {
  claim every group: Group {
    result.ahead(preferences, 0, :next_joins(group)) == @ahead(preferences, 0, :next_joins(group))
  }

  match self {
    :scattered(shelves) => :scattered(shelves.for_next_customer(preferences))
    :in_rows(shelves) => :in_rows(shelves.for_next_customer(preferences))
  }
}

fn Weighted.total(self, preferences: [Preference], measure: Measure) -> Integer {
  claim result.value() == @ahead(preferences, 0, measure)

  match self {
    :scattered(shelves) => shelves.total(preferences, measure)
    :in_rows(shelves) => shelves.total(preferences, measure)
  }
}
