// Sorts the products into aisles, so that no customer's two choices are in different ones.
//
// What sells in one aisle doesn't depend on what's in the others, so each can be followed on its
// own. Two aisles of 2,500 shelves each are far less work than their six million combinations.
import ./bakery { Bakery, Preference, ProductId, max_products }
import ./counter { Shelf }
import ./sequences { Measure, after_visit, led_by, over_sequences }
import ./worth

part proofs/aisles

// Each product's aisle. They're numbered from 0.
pub type Aisles = [ProductId; max_products]

pub spec fn are_apart(preferences: [Preference], aisles: Aisles) -> Bool {
  every each in preferences {
    if each.second_choice is some(second) { aisles[second] == aisles[each.favorite] }
  }
}

// Returns as many aisles as there can be.
pub fn of(bakery: Bakery) -> Aisles {
  claim are_apart(bakery.preferences, result)

  // For now, an aisle is known by its first product. A missing fourth needs no aisle of its own.
  var firsts: Aisles = [0, 1, 2, if bakery.products.size == max_products { 3 } else { 0 }]
  for done, each in bakery.preferences {
    invariant are_apart(bakery.preferences[..done], firsts)

    second = each.second_choice else continue
    (a, b) = (firsts[each.favorite], firsts[second])
    for edit first in firsts {
      if first == max(a, b) { first = min(a, b) }
    }
  }

  [
    rank(firsts, firsts[0]),
    rank(firsts, firsts[1]),
    rank(firsts, firsts[2]),
    rank(firsts, firsts[3]),
  ]
}

// Returns how many aisles have an earlier first product than this.
fn rank(firsts: Aisles, first: ProductId) -> ProductId {
  var earlier: ProductId = 0
  for id in 0..first {
    is_first_in_its_aisle = firsts[id] == id
    if is_first_in_its_aisle { earlier += 1 }
  }

  earlier
}

pub fn count(aisles: Aisles) -> Int {
  claim 1 <= result <= max_products, every aisle in aisles { aisle < result }

  1 + max(max(aisles[0], aisles[1]), max(aisles[2], aisles[3]))
}

// The stock that's in the aisles numbered from `from` up to `to`.
pub spec fn among(shelf: Shelf, aisles: Aisles, from: Int, to: Int) -> Shelf {
  [
    if from <= aisles[0] < to { shelf[0] } else { 0 },
    if from <= aisles[1] < to { shelf[1] } else { 0 },
    if from <= aisles[2] < to { shelf[2] } else { 0 },
    if from <= aisles[3] < to { shelf[3] } else { 0 },
  ]
}

// Returns the shelf with every other aisle emptied.
pub fn only(shelf: Shelf, aisles: Aisles, aisle: ProductId) -> Shelf {
  claim result == among(shelf, aisles, aisle, aisle + 1)

  var kept = shelf
  for id in 0..max_products {
    if aisles[id] != aisle { kept[id] = 0 }
  }

  kept
}
