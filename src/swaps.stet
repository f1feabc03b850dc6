// Finds the mixes that tie because some products only differ in name, so that just the one that
// wins the tie needs a forecast.
import ./bakery { Bakery, Count, Preference, ProductId, max_products }
import ./counter { Shelf, basket_of, without }
import ./mixes { Mix, is_allowed, on_sale }
import ./ranking { is_no_worse, profit_of }
import ./worth

part proofs/swaps

// By product, the one that it stands in for.
type Swap = [ProductId; max_products]
  where it[0] != it[1]
    and it[0] != it[2]
    and it[0] != it[3]
    and it[1] != it[2]
    and it[1] != it[3]
    and it[2] != it[3]

// Drops each mix that's just another with its products swapped, and would lose the tie to it.
//
// It goes through them in the order that settles ties, so that the winner is kept before the mixes
// that it beats come up.
pub fn distinct(bakery: Bakery, contenders: [Mix]) -> List<Mix> {
  proved require every mix in contenders { is_allowed(bakery, mix) }
  claim every mix in result { contenders.has(mix) }
  claim every mix in contenders {
    any kept in result { is_no_worse(bakery, kept, mix) }
  }

  swaps = all_swaps().filter(swap => changes_nothing(bakery, swap))
  var kept = Set<Mix>()
  winners_first = contenders.sorted()
  for done, mix in winners_first {
    invariant every each in kept.keys() { contenders.has(each) }
    invariant every each in winners_first[..done] {
      any other in kept.keys() { is_no_worse(bakery, other, each) }
    }

    match swaps.first_where(swap => swapped(mix, swap) < mix and kept.has(swapped(mix, swap))) {
      some(swap) => {
        proof swapped_mix_ties(bakery, swap, mix)
      }
      none => { kept.add(mix) }
    }
  }

  kept.keys()
}

// Tries every choice of four products, and keeps the 24 that have each just once.
fn all_swaps() -> List<Swap> {
  var swaps = List<Swap>()
  for first in 0..max_products {
    for second in 0..max_products {
      for third in 0..max_products {
        for fourth in 0..max_products {
          if Swap.of([first, second, third, fourth]) is some(swap) { swaps.push(swap) }
        }
      }
    }
  }

  swaps
}

fn swapped(mix: Mix, swap: Swap) -> Mix { [mix[swap[0]], mix[swap[1]], mix[swap[2]], mix[swap[3]]] }

fn renamed(preference: Preference, swap: Swap) -> Preference {
  Preference {
    ..preference,
    favorite: swap[preference.favorite],
    second_choice: preference.second_choice.map(second => swap[second]),
  }
}

// The products are like those that they stand in for, and the customers treat them the same.
fn changes_nothing(bakery: Bakery, swap: Swap) -> Bool {
  claim if result { is_symmetry(bakery, swap) }

  (every id in 0..max_products { terms_of(bakery, id) == terms_of(bakery, swap[id]) })
    and in_order(bakery.preferences.map(each => renamed(each, swap)))
      == in_order(bakery.preferences)
}

// All that a product's profit and oven space depend on.
//
// `max_trays` isn't here, since it only decides which mixes are allowed. A swap may lead to a mix
// that's over a limit, but `distinct` only drops a mix for another contender, which is allowed.
fn terms_of(bakery: Bakery, id: ProductId) -> [Int; 5]? {
  product = try bakery.products.get(id)
  [
    product.tray_size,
    product.tray_space,
    product.tray_cost.units,
    product.price.units,
    product.standing_order,
  ]
}

fn in_order(preferences: [Preference]) -> List<Preference> {
  claim is_permutation(result, preferences)

  preferences.sorted_by(
    each => (
      each.favorite,
      each.quantity,
      each.second_choice else each.favorite,
      each.second_quantity,
      each.odds,
    )
  )
}
