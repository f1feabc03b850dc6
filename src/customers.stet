// What becomes of the customers under one mix of trays, exactly.
import big { Integer, power }
import parallel
import ./bakery { Bakery, Count, Crowd, Preference, ProductId, max_products }
import ./counter { Fate, Group, Shelf }
import ./forecast { all_mornings }
import ./mixes { Mix, on_sale }
import ./sequences { Measure, all_odds, members, members_of_crowds, over_sequences }
import ./shelves { Shelves }

part proofs/customers

// Each Integer in a turnout is the numerator of a fraction over `denominator`.
pub data Turnout { by_favorite: List<Headcount>, everyone: Headcount, denominator: Integer }

// Average numbers of people.
pub data Headcount {
  came: Integer,
  served: Integer,
  switched: Integer,
  short: Integer,
  nothing: Integer,
}

// The expected number of people who come for a product and meet a fate, times `all_mornings`.
pub spec fn expected(bakery: Bakery, opening: Shelf, favorite: ProductId, fate: Fate) -> Int {
  members_of_crowds(bakery.crowds, bakery.preferences, opening, bakery.largest_crowd(), Group {
    favorite,
    fate,
  })
}

// Every figure is what following each sequence of customers on its own would give.
pub spec fn is_exact(bakery: Bakery, mix: Mix, turnout: Turnout) -> Bool {
  turnout.denominator.value() == all_mornings(bakery)
    and turnout.by_favorite.size == max_products
    and (every id, count in turnout.by_favorite {
      count.is_right(bakery, on_sale(bakery, mix), id)
    })
    and turnout.everyone.is_total_of(turnout.by_favorite)
}

pub spec fn Headcount.is_right(self, bakery: Bakery, opening: Shelf, favorite: ProductId) -> Bool {
  @adds_up()
    and @served.value() == expected(bakery, opening, favorite, :served)
    and @switched.value() == expected(bakery, opening, favorite, :switched)
    and @short.value() == expected(bakery, opening, favorite, :short)
    and @nothing.value() == expected(bakery, opening, favorite, :nothing)
}

pub spec fn Headcount.is_total_of(self, counts: [Headcount]) -> Bool {
  @adds_up()
    and @served.value() == counts.sum(count => count.served.value())
    and @switched.value() == counts.sum(count => count.switched.value())
    and @short.value() == counts.sum(count => count.short.value())
    and @nothing.value() == counts.sum(count => count.nothing.value())
}

pub spec fn Headcount.adds_up(self) -> Bool {
  @came.value() == @served.value() + @switched.value() + @short.value() + @nothing.value()
}

// The average crowd, times `all_mornings`.
pub spec fn average_crowd(bakery: Bakery) -> Int {
  bakery.crowds.sum(crowd => crowd.odds * crowd.customers)
    * power(all_odds(bakery.preferences), bakery.largest_crowd())
}

// The odds that a customer comes for this product.
pub spec fn odds_for(preferences: [Preference], favorite: Int) -> Int {
  preferences.sum(each => if each.favorite == favorite { Int(each.odds) } else { 0 })
}

pub fn of_mix(bakery: Bakery, mix: Mix) -> Turnout {
  require mixes.covers_orders(bakery, mix)
  claim is_exact(bakery, mix, result)

  // Everyone is counted once, and under their own favorite.
  claim result.everyone.came.value() == average_crowd(bakery)
  claim every id, count in result.by_favorite {
    count.came.value() * all_odds(bakery.preferences)
      == average_crowd(bakery) * odds_for(bakery.preferences, id)
  }

  by_favorite = headcounts(bakery, mixes.opening_shelf(bakery, mix))
  proof everyone_is_counted(bakery, on_sale(bakery, mix))
  prove every id, count in by_favorite {
    count.came.value() == came_for(bakery, on_sale(bakery, mix), id)
  }

  Turnout {
    everyone: total_of(by_favorite),
    by_favorite,
    denominator: forecast.common_denominator(bakery),
  }
}

fn headcounts(bakery: Bakery, opening: Shelf) -> List<Headcount> {
  claim result.size == max_products,
    every id, count in result { count.is_right(bakery, opening, id) }

  groups = List.filled_by(4 * max_products, at => Group { favorite: at / 4, fate: fates[at % 4] })
  sizes = group_sizes(bakery, opening, groups)
  List.filled_by(
    max_products,
    id => Headcount(sizes[4 * id], sizes[4 * id + 1], sizes[4 * id + 2], sizes[4 * id + 3]),
  )
}

const fates: [Fate; 4] = [:served, :switched, :short, :nothing]

fn Headcount.new(
  served: Integer,
  switched: Integer,
  short: Integer,
  nothing: Integer,
) -> Headcount {
  Headcount { came: served.add(switched).add(short).add(nothing), served, switched, short, nothing }
}

fn total_of(counts: [Headcount]) -> Headcount {
  claim result.is_total_of(counts)
  claim if counts.all(count => count.adds_up()) {
    result.came.value() == counts.sum(count => count.came.value())
  }

  zero = Integer.from_int(0)
  var total = Headcount(zero, zero, zero, zero)
  for done, count in counts {
    invariant total.is_total_of(counts[..done])

    total = Headcount(
      total.served.add(count.served),
      total.switched.add(count.switched),
      total.short.add(count.short),
      total.nothing.add(count.nothing),
    )
  }

  total
}

// Returns each group's expected size, over the common denominator. It counts the first customer of
// every crowd, then the second of those that have one, and so on.
fn group_sizes(bakery: Bakery, opening: Shelf, groups: [Group]) -> List<Integer> {
  claim result.size == groups.size
  claim every at, group in groups {
    result[at].value() == expected(bakery, opening, group.favorite, group.fate)
  }

  var shelves = Shelves(bakery, opening)
  var sizes = List.filled(groups.size, Integer.from_int(0))
  preference_odds = bakery.total_preference_odds()
  proof nobody_yet(bakery.crowds, bakery.preferences, opening)
  for counted in 0..bakery.largest_crowd() {
    invariant sizes.size == groups.size
    invariant every at, group in groups {
      sizes[at].value()
        == members_of_crowds(bakery.crowds, bakery.preferences, opening, counted, group)
    }

    invariant every waiting: Count, measure: Measure {
      if counted + waiting <= bakery.largest_crowd() {
        shelves.ahead(bakery.preferences, waiting, measure)
          == over_sequences(bakery.preferences, opening, counted + waiting, measure)
      }
    }

    proof next_in_line(bakery, opening, counted)
    seen = shelves.for_next_customer(bakery.preferences)
    joining = parallel.map(groups, group => seen.total(bakery.preferences, :next_joins(group)))
    prove every at, group in groups {
      joining[at].value()
        == over_sequences(bakery.preferences, opening, counted, :next_joins(group))
    }

    odds = bakery.odds_of_more_than(counted)
    sizes = List.filled_by(
      groups.size,
      at => sizes[at].mul_int(preference_odds).add(joining[at].mul_int(odds)),
    )
    shelves = shelves.after_customer(bakery.preferences)
  }

  sizes
}
