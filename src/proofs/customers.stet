part of customers

// `members` takes the first customer off the line, but it's the same to add one at the back.
proof fn one_more_behind(preferences: [Preference], shelf: Shelf, customers: Int, group: Group) {
  require customers >= 0
  decreases (customers, 0)
  claim members(preferences, shelf, customers + 1, group)
    == members(preferences, shelf, customers, group) * all_odds(preferences)
      + over_sequences(preferences, shelf, customers, :next_joins(group))

  if customers > 0 {
    one_more_behind_leaders(preferences, preferences, shelf, customers - 1, group)
  } else {
    lone_customer(preferences, preferences, shelf, group)
  }
}

proof fn lone_customer(
  leaders: [Preference],
  preferences: [Preference],
  shelf: Shelf,
  group: Group,
) {
  claim sequences.members_led_by(leaders, preferences, shelf, 0, group)
    == counter.odds_to_join(leaders, shelf, group)

  if leaders.size > 0 {
    lone_customer(leaders[..leaders.size - 1], preferences, shelf, group)
  }
}

proof fn one_more_behind_leaders(
  leaders: [Preference],
  preferences: [Preference],
  shelf: Shelf,
  behind: Int,
  group: Group,
) {
  require behind >= 0
  decreases (behind, leaders.size + 1)
  claim sequences.members_led_by(leaders, preferences, shelf, behind + 1, group)
    == sequences.members_led_by(leaders, preferences, shelf, behind, group) * all_odds(preferences)
      + sequences.led_by(leaders, preferences, shelf, behind, :next_joins(group))

  if leaders.last() is some(leader) {
    one_more_behind_leaders(leaders[..leaders.size - 1], preferences, shelf, behind, group)
    one_more_behind(preferences, sequences.after_visit(leader, shelf), behind, group)
  }
}

// Counting one more customer scales what's been counted, and adds the crowds that have one.
proof fn next_in_line(bakery: Bakery, opening: Shelf, counted: Count) {
  claim every group: Group {
    members_of_crowds(bakery.crowds, bakery.preferences, opening, counted + 1, group)
      == members_of_crowds(bakery.crowds, bakery.preferences, opening, counted, group) * all_odds(
        bakery.preferences
      )
        + crowd_odds.more_than(bakery.crowds, counted) * over_sequences(
          bakery.preferences,
          opening,
          counted,
          :next_joins(group),
        )
  } by {
    next_in_crowds(bakery.crowds, bakery.preferences, opening, counted, group)
  }
}

proof fn next_in_crowds(
  crowds: [Crowd],
  preferences: [Preference],
  opening: Shelf,
  counted: Count,
  group: Group,
) {
  claim members_of_crowds(crowds, preferences, opening, counted + 1, group)
    == members_of_crowds(crowds, preferences, opening, counted, group) * all_odds(preferences)
      + crowd_odds.more_than(crowds, counted) * over_sequences(
        preferences,
        opening,
        counted,
        :next_joins(group),
      )

  if crowds.size > 0 {
    next_in_crowds(crowds[..crowds.size - 1], preferences, opening, counted, group)
    one_more_behind(preferences, opening, counted, group)
  }
}

// ## Everyone is counted once

spec fn all_fates(favorite: ProductId, size: fn(Group) -> Int) -> Int {
  size(Group { favorite, fate: :served })
    + size(Group { favorite, fate: :switched })
    + size(Group { favorite, fate: :short })
    + size(Group { favorite, fate: :nothing })
}

spec fn fans(preferences: [Preference], shelf: Shelf, customers: Int, id: ProductId) -> Int {
  all_fates(id, group => members(preferences, shelf, customers, group))
}

spec fn fans_led_by(
  leaders: [Preference],
  preferences: [Preference],
  shelf: Shelf,
  behind: Int,
  id: ProductId,
) -> Int {
  all_fates(id, group => sequences.members_led_by(leaders, preferences, shelf, behind, group))
}

spec fn fans_in_crowds(
  crowds: [Crowd],
  preferences: [Preference],
  opening: Shelf,
  longest: Int,
  id: ProductId,
) -> Int {
  all_fates(id, group => members_of_crowds(crowds, preferences, opening, longest, group))
}

// Whatever is on the shelf, a product's fans are their share of the line.
proof fn fans_are_counted(preferences: [Preference], shelf: Shelf, customers: Int, id: ProductId) {
  require customers >= 0
  decreases (customers, 0)
  claim fans(preferences, shelf, customers, id) * all_odds(preferences)
    == customers * odds_for(preferences, id) * power(all_odds(preferences), customers)

  if customers > 0 {
    leaders_are_counted(preferences, preferences, shelf, customers - 1, id)
  }
}

proof fn leaders_are_counted(
  leaders: [Preference],
  preferences: [Preference],
  shelf: Shelf,
  behind: Int,
  id: ProductId,
) {
  require behind >= 0
  decreases (behind, leaders.size + 1)

  spec whole = power(all_odds(preferences), behind)
  claim fans_led_by(leaders, preferences, shelf, behind, id) * all_odds(preferences)
    == odds_for(leaders, id) * whole * all_odds(preferences)
      + all_odds(leaders) * behind * odds_for(preferences, id) * whole

  if leaders.last() is some(leader) {
    others = leaders[..leaders.size - 1]
    rest = sequences.after_visit(leader, shelf)
    own = if leader.favorite == id { Int(leader.odds) } else { 0 }
    leaders_are_counted(others, preferences, shelf, behind, id)
    fans_are_counted(preferences, rest, behind, id)
    prove fans_led_by(leaders, preferences, shelf, behind, id)
      == fans_led_by(others, preferences, shelf, behind, id)
        + own * whole
        + leader.odds * fans(preferences, rest, behind, id)
  }
}

proof fn crowds_are_counted(
  crowds: [Crowd],
  preferences: [Preference],
  opening: Shelf,
  longest: Int,
  id: ProductId,
) {
  require every crowd in crowds { crowd.customers <= longest }
  claim fans_in_crowds(crowds, preferences, opening, longest, id) * all_odds(preferences)
    == crowds.sum(crowd => crowd.odds * crowd.customers) * power(all_odds(preferences), longest)
      * odds_for(preferences, id)

  if crowds.last() is some(crowd) {
    others = crowds[..crowds.size - 1]
    crowds_are_counted(others, preferences, opening, longest, id)
    fans_are_counted(preferences, opening, crowd.customers, id)
    forecast.powers_multiply(all_odds(preferences), longest - crowd.customers, crowd.customers)
    prove fans_in_crowds(crowds, preferences, opening, longest, id)
      == fans_in_crowds(others, preferences, opening, longest, id)
        + crowd.odds * power(all_odds(preferences), longest - crowd.customers)
          * fans(preferences, opening, crowd.customers, id)
  }
}

spec fn came_for(bakery: Bakery, opening: Shelf, id: ProductId) -> Int {
  fans_in_crowds(bakery.crowds, bakery.preferences, opening, bakery.largest_crowd(), id)
}

proof fn everyone_is_counted(bakery: Bakery, opening: Shelf) {
  claim every id in 0..max_products {
    came_for(bakery, opening, id) * all_odds(bakery.preferences)
      == average_crowd(bakery) * odds_for(bakery.preferences, id)
  }

  claim came_for(bakery, opening, 0)
      + came_for(bakery, opening, 1)
      + came_for(bakery, opening, 2)
      + came_for(bakery, opening, 3)
    == average_crowd(bakery)

  preferences = bakery.preferences
  crowds_are_counted(bakery.crowds, preferences, opening, bakery.largest_crowd(), 0)
  crowds_are_counted(bakery.crowds, preferences, opening, bakery.largest_crowd(), 1)
  crowds_are_counted(bakery.crowds, preferences, opening, bakery.largest_crowd(), 2)
  crowds_are_counted(bakery.crowds, preferences, opening, bakery.largest_crowd(), 3)
  prove all_odds(preferences)
    == odds_for(preferences, 0)
      + odds_for(preferences, 1)
      + odds_for(preferences, 2)
      + odds_for(preferences, 3)
}
