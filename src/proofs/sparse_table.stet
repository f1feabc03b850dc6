part of sparse_table

spec fn outcomes_at(preferences: [Preference], shelf: Shelf) -> [Outcome] {
  preferences.map(each => Outcome { basket: basket_of(each, shelf), odds: each.odds })
}

spec fn are_left(preference: Preference, shelves: [Shelf], leaves: [u32]) -> Bool {
  leaves.size <= shelves.size and every at, left in leaves {
    left < shelves.size and shelves[left] == after_visit(preference, shelves[at])
  }
}

spec fn are_chances(bakery: Bakery, kinds: [Kind]) -> Bool {
  kinds.size == bakery.preferences.size
    and all_odds(bakery.preferences) <= Int.max_value()
    and every at, kind in kinds {
      identical(
        kind.chance,
        grains.chance_of(bakery.preferences[at].odds, all_odds(bakery.preferences)),
      )
    }
}

spec fn are_kinds(bakery: Bakery, shelves: [Shelf], kinds: [Kind]) -> Bool {
  are_chances(bakery, kinds)
    and every at, kind in kinds { are_left(bakery.preferences[at], shelves, kind.leaves) }
}

spec fn is_linked(bakery: Bakery, shelves: [Shelf], kinds: [Kind], pays: [F64]) -> Bool {
  suits(bakery)
    and are_kinds(bakery, shelves, kinds)
    and pays.size <= shelves.size
    and every at, cents in pays {
      identical(cents, estimates.pays_for(bakery, outcomes_at(bakery.preferences, shelves[at])))
    }
}

// The estimate for the shelf that this kind of customer leaves.
spec fn rest_of(cents: [F64], kind: Kind, at: Int) -> F64 {
  left = kind.leaves.get(at) else return 0.0
  if left < cents.size { cents[left] } else { 0.0 }
}
