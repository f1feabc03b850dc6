// What becomes of the customers under one mix of trays, exactly.
import big { Integer, power }
import ./bakery { Bakery, Count, Crowd, Preference, ProductId, max_products }
import ./counter { Fate, Group, Shelf }
import ./crowd_odds
import ./forecast
import ./sequences { Measure, all_odds, members, members_of_crowds, over_sequences }
import ./shelves { Shelves }
import ./totals { Total, amount_of }

part proofs/customers

// Each Integer in a turnout is the numerator of a fraction over its forecast's denominator.
pub data Turnout { by_favorite: List<Headcount>, everyone: Headcount }

// Average numbers of people.
pub data Headcount {
  came: Integer,
  served: Integer,
  switched: Integer,
  short: Integer,
  nothing: Integer,
}

// The expected number of people who come for a product and meet a fate, times `all_mornings`.
pub spec fn expected(bakery: Bakery, opening: Shelf, favorite: ProductId, fate: Fate) -> Int {
  members_of_crowds(bakery.crowds, bakery.preferences, opening, bakery.largest_crowd(), Group {
    favorite,
    fate,
  })
}

// Every figure is what following each sequence of customers on its own would give.
pub spec fn is_exact(bakery: Bakery, opening: Shelf, turnout: Turnout) -> Bool {
  turnout.by_favorite.size == max_products
    and (every id, count in turnout.by_favorite { count.is_right(bakery, opening, id) })
    and turnout.everyone.is_total_of(turnout.by_favorite)
}

// Everyone is counted once, under their own favorite, and has one fate.
pub spec fn adds_up(bakery: Bakery, turnout: Turnout) -> Bool {
  turnout.everyone.adds_up()
    and turnout.everyone.came.value() == average_crowd(bakery)
    and every id, count in turnout.by_favorite {
      count.adds_up()
        and count.came.value() * all_odds(bakery.preferences)
          == average_crowd(bakery) * odds_for(bakery.preferences, id)
    }
}

pub spec fn Headcount.is_right(self, bakery: Bakery, opening: Shelf, favorite: ProductId) -> Bool {
  @adds_up()
    and @served.value() == expected(bakery, opening, favorite, :served)
    and @switched.value() == expected(bakery, opening, favorite, :switched)
    and @short.value() == expected(bakery, opening, favorite, :short)
    and @nothing.value() == expected(bakery, opening, favorite, :nothing)
}

pub spec fn Headcount.is_total_of(self, counts: [Headcount]) -> Bool {
  @adds_up()
    and @served.value() == counts.sum(count => count.served.value())
    and @switched.value() == counts.sum(count => count.switched.value())
    and @short.value() == counts.sum(count => count.short.value())
    and @nothing.value() == counts.sum(count => count.nothing.value())
}

pub spec fn Headcount.adds_up(self) -> Bool {
  @came.value() == @served.value() + @switched.value() + @short.value() + @nothing.value()
}

// The average crowd, times `all_mornings`.
pub spec fn average_crowd(bakery: Bakery) -> Int {
  bakery.crowds.sum(crowd => crowd.odds * crowd.customers)
    * power(all_odds(bakery.preferences), bakery.largest_crowd())
}

// The odds that a customer comes for this product.
pub spec fn odds_for(preferences: [Preference], favorite: Int) -> Int {
  preferences.sum(each => if each.favorite == favorite { Int(each.odds) } else { 0 })
}

// The size of each group among the first few customers of every crowd.
pub type Census {
  sizes: List<Total>,
  pub readonly bakery: read Bakery,
  pub readonly opening: ProofOnly<Shelf>,
  pub readonly counted: Count,  // customers of each crowd
}
  claim every size in @sizes {
    size.measure is :next_joins(group)
      and size.amount.value()
        == members_of_crowds(@bakery.crowds, @bakery.preferences, @opening, @counted, group)
  }

pub fn Census.new(bakery: Bakery, opening: ProofOnly<Shelf>) -> Census {
  claim result.bakery == bakery, result.opening == opening, result.counted == 0

  var measures = List<Measure>()
  for favorite in 0..max_products {
    for fate in Fate.all { measures.push(:next_joins(Group { favorite, fate })) }
  }

  Census { sizes: totals.zeros(measures), bakery, opening, counted: 0 }
}

// Counts the next customer of every crowd that has one. `shelves` are those that they may find.
pub fn Census.count_customer(edit self, shelves: Shelves) {
  proved require @counted < @bakery.largest_crowd(), shelves.are_after(@bakery, @opening, @counted)
  claim @counted == old @counted + 1, @bakery == old @bakery, @opening == old @opening

  proof next_in_line(@bakery, @opening, @counted)
  seen = shelves.for_next_customer(@bakery.preferences)
  @sizes = totals.with_shelves(@sizes, @bakery, seen, @bakery.odds_of_more_than(@counted))
  @counted += 1
}

pub fn Census.turnout(self) -> Turnout {
  proved require @counted == @bakery.largest_crowd()
  claim is_exact(@bakery, @opening, result), adds_up(@bakery, result)

  by_favorite = List.filled_by(
    max_products,
    favorite => Headcount(
      served: amount_of(@sizes, :next_joins(Group { favorite, fate: :served })),
      switched: amount_of(@sizes, :next_joins(Group { favorite, fate: :switched })),
      short: amount_of(@sizes, :next_joins(Group { favorite, fate: :short })),
      nothing: amount_of(@sizes, :next_joins(Group { favorite, fate: :nothing })),
    ),
  )

  proof everyone_is_counted(@bakery, @opening)
  prove every id, count in by_favorite { count.is_right(@bakery, @opening, id) }
  prove every id, count in by_favorite { count.came.value() == came_for(@bakery, @opening, id) }
  Turnout { everyone: total_of(by_favorite), by_favorite }
}

fn Headcount.new(
  served: Integer,
  switched: Integer,
  short: Integer,
  nothing: Integer,
) -> Headcount {
  Headcount { came: served.add(switched).add(short).add(nothing), served, switched, short, nothing }
}

fn total_of(counts: [Headcount]) -> Headcount {
  claim result.is_total_of(counts)
  claim if counts.all(count => count.adds_up()) {
    result.came.value() == counts.sum(count => count.came.value())
  }

  zero = Integer.from_int(0)
  var total = Headcount(zero, zero, zero, zero)
  for done, count in counts {
    invariant total.is_total_of(counts[..done])

    total = Headcount(
      total.served.add(count.served),
      total.switched.add(count.switched),
      total.short.add(count.short),
      total.nothing.add(count.nothing),
    )
  }

  total
}
