// What becomes of the customers under one mix of trays, exactly.
import big { Integer, power }
import parallel
import ./bakery { Bakery, Count, Crowd, Preference, ProductId, max_products }
import ./counter { Fate, Group, Shelf }
import ./crowd_odds
import ./forecast
import ./sequences { all_odds, members, members_of_crowds, over_sequences }
import ./shelves { Shelves }

part proofs/customers

// Each Integer in a turnout is the numerator of a fraction over its forecast's denominator.
pub data Turnout { by_favorite: List<Headcount>, everyone: Headcount }

// Average numbers of people.
pub data Headcount {
  came: Integer,
  served: Integer,
  switched: Integer,
  short: Integer,
  nothing: Integer,
}

// The expected number of people who come for a product and meet a fate, times `all_mornings`.
pub spec fn expected(bakery: Bakery, opening: Shelf, favorite: ProductId, fate: Fate) -> Int {
  members_of_crowds(bakery.crowds, bakery.preferences, opening, bakery.largest_crowd(), Group {
    favorite,
    fate,
  })
}

// Every figure is what following each sequence of customers on its own would give.
pub spec fn is_exact(bakery: Bakery, opening: Shelf, turnout: Turnout) -> Bool {
  turnout.by_favorite.size == max_products
    and (every id, count in turnout.by_favorite { count.is_right(bakery, opening, id) })
    and turnout.everyone.is_total_of(turnout.by_favorite)
}

// Everyone is counted once, under their own favorite, and has one fate.
pub spec fn adds_up(bakery: Bakery, turnout: Turnout) -> Bool {
  turnout.everyone.adds_up()
    and turnout.everyone.came.value() == average_crowd(bakery)
    and every id, count in turnout.by_favorite {
      count.adds_up()
        and count.came.value() * all_odds(bakery.preferences)
          == average_crowd(bakery) * odds_for(bakery.preferences, id)
    }
}

pub spec fn Headcount.is_right(self, bakery: Bakery, opening: Shelf, favorite: ProductId) -> Bool {
  @adds_up()
    and @served.value() == expected(bakery, opening, favorite, :served)
    and @switched.value() == expected(bakery, opening, favorite, :switched)
    and @short.value() == expected(bakery, opening, favorite, :short)
    and @nothing.value() == expected(bakery, opening, favorite, :nothing)
}

pub spec fn Headcount.is_total_of(self, counts: [Headcount]) -> Bool {
  @adds_up()
    and @served.value() == counts.sum(count => count.served.value())
    and @switched.value() == counts.sum(count => count.switched.value())
    and @short.value() == counts.sum(count => count.short.value())
    and @nothing.value() == counts.sum(count => count.nothing.value())
}

pub spec fn Headcount.adds_up(self) -> Bool {
  @came.value() == @served.value() + @switched.value() + @short.value() + @nothing.value()
}

// The average crowd, times `all_mornings`.
pub spec fn average_crowd(bakery: Bakery) -> Int {
  bakery.crowds.sum(crowd => crowd.odds * crowd.customers)
    * power(all_odds(bakery.preferences), bakery.largest_crowd())
}

// The odds that a customer comes for this product.
pub spec fn odds_for(preferences: [Preference], favorite: Int) -> Int {
  preferences.sum(each => if each.favorite == favorite { Int(each.odds) } else { 0 })
}

// These are the groups' sizes among the first few customers of every crowd.
pub spec fn are_sizes(bakery: Bakery, opening: Shelf, counted: Int, sizes: [Integer]) -> Bool {
  sizes.size == group_count and every at, size in sizes {
    size.value()
      == members_of_crowds(bakery.crowds, bakery.preferences, opening, counted, group_at(at))
  }
}

// The groups are numbered by favorite, and then by fate.
const fates: [Fate; 4] = [:served, :switched, :short, :nothing]
const group_count = 4 * max_products

fn group_at(at: Int) -> Group {
  require 0 <= at < group_count

  Group { favorite: at / 4, fate: fates[at % 4] }
}

pub fn before_opening(bakery: Bakery, opening: Shelf) -> List<Integer> {
  claim are_sizes(bakery, opening, 0, result)

  List.filled(group_count, Integer.from_int(0))
}

// Counts the next customer of every crowd that has one. `shelves` are those that they may find.
pub fn with_next(
  bakery: Bakery,
  opening: Shelf,
  counted: Count,
  sizes: [Integer],
  shelves: Shelves,
) -> List<Integer> {
  proved require are_sizes(bakery, opening, counted, sizes)
  proved require every group: Group {
    shelves.ahead(bakery.preferences, 0, :next_joins(group))
      == over_sequences(bakery.preferences, opening, counted, :next_joins(group))
  }

  claim are_sizes(bakery, opening, counted + 1, result)

  seen = shelves.for_next_customer(bakery.preferences)
  joining =
    parallel.filled_by(group_count, at => seen.total(bakery.preferences, :next_joins(group_at(at))))
  prove every at, total in joining {
    total.value() == over_sequences(bakery.preferences, opening, counted, :next_joins(group_at(at)))
  }

  proof next_in_line(bakery, opening, counted)
  preference_odds = bakery.total_preference_odds()
  odds_of_more = bakery.odds_of_more_than(counted)
  List.filled_by(
    group_count,
    at => sizes[at].mul_int(preference_odds).add(joining[at].mul_int(odds_of_more)),
  )
}

pub fn at_closing(bakery: Bakery, opening: Shelf, sizes: [Integer]) -> Turnout {
  proved require are_sizes(bakery, opening, bakery.largest_crowd(), sizes)
  claim is_exact(bakery, opening, result), adds_up(bakery, result)

  by_favorite = List.filled_by(
    max_products,
    id => Headcount(sizes[4 * id], sizes[4 * id + 1], sizes[4 * id + 2], sizes[4 * id + 3]),
  )

  proof everyone_is_counted(bakery, opening)
  prove every id, count in by_favorite { count.is_right(bakery, opening, id) }
  prove every id, count in by_favorite { count.came.value() == came_for(bakery, opening, id) }
  Turnout { everyone: total_of(by_favorite), by_favorite }
}

fn Headcount.new(
  served: Integer,
  switched: Integer,
  short: Integer,
  nothing: Integer,
) -> Headcount {
  Headcount { came: served.add(switched).add(short).add(nothing), served, switched, short, nothing }
}

fn total_of(counts: [Headcount]) -> Headcount {
  claim result.is_total_of(counts)
  claim if counts.all(count => count.adds_up()) {
    result.came.value() == counts.sum(count => count.came.value())
  }

  zero = Integer.from_int(0)
  var total = Headcount(zero, zero, zero, zero)
  for done, count in counts {
    invariant total.is_total_of(counts[..done])

    total = Headcount(
      total.served.add(count.served),
      total.switched.add(count.switched),
      total.short.add(count.short),
      total.nothing.add(count.nothing),
    )
  }

  total
}
