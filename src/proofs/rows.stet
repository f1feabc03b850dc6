part of rows

// ## What rows and moves stand for

spec fn Row.weight(self, stock: Int) -> Int { @weights.value(stock - @lowest) }

// What lies ahead of some of a row's weights, once they've been moved to another row, and down it.
spec fn moved(
  row: Row,
  from: Int,
  to: Int,
  first: Shelf,
  sold: Int,
  preferences: [Preference],
  waiting: Int,
  measure: Measure,
) -> Int {
  decreases to - from

  if to <= from { return 0 }
  moved(row, from, to - 1, first, sold, preferences, waiting, measure)
    + row.weight(to - 1) * over_sequences(
      preferences,
      stocked(first, to - 1 - sold),
      waiting,
      measure,
    )
}

spec fn Row.ahead(self, preferences: [Preference], waiting: Int, measure: Measure) -> Int {
  moved(self, @lowest, @lowest + @weights.size, @first, 0, preferences, waiting, measure)
}

spec fn rows_ahead(rows: [Row], preferences: [Preference], waiting: Int, measure: Measure) -> Int {
  rows.sum(row => row.ahead(preferences, waiting, measure))
}

spec fn moves_ahead(
  moves: [Move],
  first: Shelf,
  preferences: [Preference],
  waiting: Int,
  measure: Measure,
) -> Int {
  moves.sum(
    move => move.odds
      * moved(move.row, move.from, move.to, first, move.sold, preferences, waiting, measure)
  )
}

spec fn all_ahead(moves: Moves, preferences: [Preference], waiting: Int, measure: Measure) -> Int {
  entries_ahead(moves.entry_list(), preferences, waiting, measure)
}

spec fn entries_ahead(
  entries: [MapEntry<Shelf, List<Move>>],
  preferences: [Preference],
  waiting: Int,
  measure: Measure,
) -> Int {
  entries.sum(entry => moves_ahead(entry.value, entry.key, preferences, waiting, measure))
}

spec fn grows_at(before: Row, after: Row, stock: Int, extra: Int) -> Bool {
  after.first == before.first
    and after.lowest == before.lowest
    and after.weights.size == before.weights.size
    and every at in 0..before.weights.size {
      after.weights.value(at)
        == before.weights.value(at) + if before.lowest + at == stock { extra } else { 0 }
    }
}

proof fn one_weight_grows(before: Row, after: Row, stock: Stock, extra: Int) {
  require grows_at(before, after, stock, extra), 0 <= stock - before.lowest < before.weights.size
  claim every preferences: List<Preference>, waiting: Count, measure: Measure {
    after.ahead(preferences, waiting, measure)
      == before.ahead(preferences, waiting, measure)
        + extra * over_sequences(preferences, stocked(before.first, stock), waiting, measure)
  } by {
    part_grows(
      before,
      after,
      stock,
      extra,
      before.lowest + before.weights.size,
      preferences,
      waiting,
      measure,
    )
  }
}

proof fn part_grows(
  before: Row,
  after: Row,
  stock: Stock,
  extra: Int,
  to: Int,
  preferences: [Preference],
  waiting: Count,
  measure: Measure,
) {
  require grows_at(before, after, stock, extra),
    before.lowest <= stock,
    to <= before.lowest + before.weights.size
  decreases to - before.lowest
  claim moved(after, before.lowest, to, before.first, 0, preferences, waiting, measure)
    == moved(before, before.lowest, to, before.first, 0, preferences, waiting, measure)
      + if stock < to {
        extra * over_sequences(preferences, stocked(before.first, stock), waiting, measure)
      } else {
        0
      }

  if to > before.lowest {
    part_grows(before, after, stock, extra, to - 1, preferences, waiting, measure)
  }
}

// ## The moves are what the next customer does

// What lies ahead of some of a row's shelves, once a basket has been filled from each.
spec fn sold_from(
  row: Row,
  from: Int,
  to: Int,
  basket: Basket,
  preferences: [Preference],
  waiting: Int,
  measure: Measure,
) -> Int {
  moved(
    row,
    from,
    to,
    without(stocked(row.first, basket[0]), basket),
    basket[0],
    preferences,
    waiting,
    measure,
  )
}

// The same, for all the shelves that have enough of the first product.
spec fn full_sale(
  row: Row,
  basket: Basket,
  preferences: [Preference],
  waiting: Int,
  measure: Measure,
) -> Int {
  sold_from(
    row,
    max(row.lowest, basket[0]),
    row.lowest + row.weights.size,
    basket,
    preferences,
    waiting,
    measure,
  )
}

spec fn full_basket(row: Row, preference: Preference) -> Basket {
  basket_of(preference, stocked(row.first, max_quantity))
}

spec fn full_sales_to(
  outcomes: [Outcome],
  row: Row,
  preferences: [Preference],
  waiting: Int,
  measure: Measure,
) -> Int {
  outcomes.sum(each => each.odds * full_sale(row, each.basket, preferences, waiting, measure))
}

spec fn full_sales_of(
  leaders: [Preference],
  row: Row,
  preferences: [Preference],
  waiting: Int,
  measure: Measure,
) -> Int {
  leaders.sum(
    each => each.odds * full_sale(row, full_basket(row, each), preferences, waiting, measure)
  )
}

proof fn full_sales_by_outcome(outcomes: [Outcome], row: Row, preferences: [Preference]) {
  require counter.are_outcomes(preferences, stocked(row.first, max_quantity), outcomes)
  claim every waiting: Count, measure: Measure {
    full_sales_to(outcomes, row, preferences, waiting, measure)
      == full_sales_of(preferences, row, preferences, waiting, measure)
  } by {
    counter.by_outcome(
      preferences,
      stocked(row.first, max_quantity),
      outcomes,
      basket => full_sale(row, basket, preferences, waiting, measure),
    )
  }
}

// What lies ahead of a row's shelves up to some stock, once this customer has visited each.
spec fn visited(
  row: Row,
  to: Int,
  leader: Preference,
  preferences: [Preference],
  waiting: Int,
  measure: Measure,
) -> Int {
  decreases to - row.lowest

  if to <= row.lowest { return 0 }
  visited(row, to - 1, leader, preferences, waiting, measure)
    + row.weight(to - 1) * over_sequences(
      preferences,
      after_visit(leader, stocked(row.first, to - 1)),
      waiting,
      measure,
    )
}

spec fn last_sales_of(
  leaders: [Preference],
  row: Row,
  preferences: [Preference],
  waiting: Int,
  measure: Measure,
) -> Int {
  leaders.sum(
    each => each.odds * visited(
      row,
      min(full_basket(row, each)[0], row.lowest + row.weights.size),
      each,
      preferences,
      waiting,
      measure,
    )
  )
}

// From the stock that a customer wants on up, they fill the same basket.
proof fn visits_split(
  row: Row,
  to: Int,
  leader: Preference,
  preferences: [Preference],
  waiting: Count,
  measure: Measure,
) {
  require to <= Int.max_value()
  decreases to - row.lowest

  spec basket = full_basket(row, leader)
  claim visited(row, to, leader, preferences, waiting, measure)
    == visited(row, min(basket[0], to), leader, preferences, waiting, measure)
      + sold_from(row, max(row.lowest, basket[0]), to, basket, preferences, waiting, measure)

  if to > max(row.lowest, basket[0]) {
    visits_split(row, to - 1, leader, preferences, waiting, measure)
    prove basket_of(leader, stocked(row.first, to - 1)) == basket
  }
}

// What lies ahead of a row's shelves up to some stock, if one of `leaders` comes next.
spec fn row_led_by(
  leaders: [Preference],
  row: Row,
  to: Int,
  preferences: [Preference],
  waiting: Int,
  measure: Measure,
) -> Int {
  decreases to - row.lowest

  if to <= row.lowest { return 0 }
  row_led_by(leaders, row, to - 1, preferences, waiting, measure)
    + row.weight(to - 1) * led_by(
      leaders,
      preferences,
      stocked(row.first, to - 1),
      waiting,
      measure,
    )
}

proof fn one_more_leader(
  leaders: [Preference],
  row: Row,
  to: Int,
  preferences: [Preference],
  waiting: Count,
  measure: Measure,
) {
  decreases to - row.lowest
  claim row_led_by(leaders, row, to, preferences, waiting, measure)
    == if leaders.last() is some(leader) {
      row_led_by(leaders[..leaders.size - 1], row, to, preferences, waiting, measure)
        + leader.odds * visited(row, to, leader, preferences, waiting, measure)
    } else {
      0
    }

  if to > row.lowest {
    one_more_leader(leaders, row, to - 1, preferences, waiting, measure)
  }
}

proof fn leaders_cover_row(
  leaders: [Preference],
  row: Row,
  preferences: [Preference],
  waiting: Count,
  measure: Measure,
) {
  require row.lowest + row.weights.size <= Int.max_value()

  spec end = row.lowest + row.weights.size
  claim row_led_by(leaders, row, end, preferences, waiting, measure)
    == full_sales_of(leaders, row, preferences, waiting, measure)
      + last_sales_of(leaders, row, preferences, waiting, measure)

  one_more_leader(leaders, row, end, preferences, waiting, measure)
  if leaders.last() is some(leader) {
    leaders_cover_row(leaders[..leaders.size - 1], row, preferences, waiting, measure)
    visits_split(row, end, leader, preferences, waiting, measure)
  }
}

proof fn anyone_leads(
  row: Row,
  to: Int,
  preferences: [Preference],
  waiting: Count,
  measure: Measure,
) {
  decreases to - row.lowest
  claim row_led_by(preferences, row, to, preferences, waiting, measure)
    == moved(row, row.lowest, to, row.first, 0, preferences, waiting + 1, measure)

  if to > row.lowest { anyone_leads(row, to - 1, preferences, waiting, measure) }
}

proof fn sales_cover_row(row: Row, preferences: [Preference]) {
  require row.lowest + row.weights.size <= Int.max_value()
  claim every waiting: Count, measure: Measure {
    full_sales_of(preferences, row, preferences, waiting, measure)
        + last_sales_of(preferences, row, preferences, waiting, measure)
      == row.ahead(preferences, waiting + 1, measure)
  } by {
    leaders_cover_row(preferences, row, preferences, waiting, measure)
    anyone_leads(row, row.lowest + row.weights.size, preferences, waiting, measure)
  }
}
