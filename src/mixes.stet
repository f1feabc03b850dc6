// The mixes of trays that a bakery could bake.
import ./bakery { Bakery, Count, Product, ProductId, max_products }
import ./counter { Shelf, Stock }

part proofs/mixes

// Whole trays, by product. A bakery with three products has none of the fourth.
pub type Mix = [Count; max_products]

// The standing orders alone need more space than the oven has.
pub data OvenTooSmall { needed: Int, available: Int }

// One product's standing order needs more trays than its `max_trays`.
pub data TooFewTrays { id: ProductId, name: Text, needed: Int, available: Int }

pub spec fn space_needed(bakery: Bakery, mix: Mix) -> Int {
  range_list(0, bakery.products.size).sum(id => mix[id] * bakery.products[id].tray_space)
}

// The baker could really bake this mix, and would let no standing order down.
pub spec fn is_allowed(bakery: Bakery, mix: Mix) -> Bool {
  space_needed(bakery, mix) <= bakery.oven_space and every id in 0..max_products {
    if id < bakery.products.size {
      mix[id] * bakery.products[id].tray_size >= bakery.products[id].standing_order
        and mix[id] <= bakery.products[id].max_trays
    } else {
      mix[id] == 0
    }
  }
}

// The same mix, with this many trays of one product.
pub spec fn with_count(mix: Mix, id: ProductId, count: Count) -> Mix {
  var changed = mix
  changed[id] = count
  changed
}

pub fn space_used(bakery: Bakery, mix: Mix) -> Int {
  claim result == space_needed(bakery, mix)

  var space = 0
  for id, product in bakery.products { space += mix[id] * product.tray_space }
  space
}

pub fn covers_orders(bakery: Bakery, mix: Mix) -> Bool {
  every id, product in bakery.products { mix[id] * product.tray_size >= product.standing_order }
}

// What's on sale once the standing orders are set aside.
pub spec fn on_sale(bakery: Bakery, mix: Mix) -> Shelf {
  [spare(bakery, mix, 0), spare(bakery, mix, 1), spare(bakery, mix, 2), spare(bakery, mix, 3)]
}

pub spec fn spare(bakery: Bakery, mix: Mix, id: ProductId) -> Stock {
  product = bakery.products.get(id) else return 0
  max(mix[id] * product.tray_size - product.standing_order, 0)
}

pub fn opening_shelf(bakery: Bakery, mix: Mix) -> Shelf {
  require covers_orders(bakery, mix)
  claim result == on_sale(bakery, mix)
  claim every id, product in bakery.products {
    result[id] + product.standing_order == mix[id] * product.tray_size
  }

  var shelf: Shelf = [0; max_products]
  for id, product in bakery.products {
    shelf[id] = mix[id] * product.tray_size - product.standing_order
  }

  shelf
}

// Returns the fewest trays that fill the standing order and leave `stock` for the counter.
pub fn trays_for(product: Product, stock: Count) -> Int {
  (product.standing_order + stock).ceil_div(product.tray_size)
}

// Returns how many more trays of one product could be made, and would fit beside a mix.
pub fn room_for(bakery: Bakery, mix: Mix, id: ProductId) -> Int {
  product = bakery.products[id]
  in_oven = (bakery.oven_space - space_used(bakery, mix)) / product.tray_space
  min(in_oven, product.max_trays - mix[id])
}

// Returns the mix that just covers the standing orders.
pub fn smallest(bakery: Bakery) -> Mix {
  claim covers_orders(bakery, result)
  claim every id, product in bakery.products {
    (result[id] - 1) * product.tray_size < product.standing_order
  }

  claim every id in bakery.products.size..max_products { result[id] == 0 }
  claim every mix: Mix {
    if is_allowed(bakery, mix) {
      every id in 0..max_products { result[id] <= mix[id] }
    }
  }

  var mix: Mix = [0; max_products]
  for id, product in bakery.products { mix[id] = trays_for(product, 0) }
  mix
}

// Fails if no mix could fill the standing orders.
pub fn check_orders(bakery: Bakery) {
  claim if succeeds { is_allowed(bakery, smallest(bakery)) }
  claim if fails {
    every mix: Mix { not is_allowed(bakery, mix) }
  }

  base = smallest(bakery)
  needed = space_used(bakery, base)
  if needed > bakery.oven_space { fail OvenTooSmall { needed, available: bakery.oven_space } }
  for id, product in bakery.products {
    if base[id] > product.max_trays {
      fail TooFewTrays { id, name: product.name, needed: base[id], available: product.max_trays }
    }
  }
}

// No product has more trays than its cap, unless its standing order needs them.
pub spec fn is_within_caps(bakery: Bakery, caps: Mix, mix: Mix) -> Bool {
  every id, product in bakery.products {
    mix[id] <= caps[id] or (mix[id] - 1) * product.tray_size < product.standing_order
  }
}

// Lists every allowed mix with no more trays of a product than `caps` has, unless its standing
// order needs them. The orders have to have passed `check_orders`.
pub fn candidates(bakery: Bakery, caps: Mix) -> List<Mix> {
  proved require is_allowed(bakery, smallest(bakery))
  claim result.size > 0, every mix in result { is_allowed(bakery, mix) }
  claim every mix: Mix {
    if is_allowed(bakery, mix) and is_within_caps(bakery, caps, mix) { result.has(mix) }
  }

  base = smallest(bakery)
  var mixes: List<Mix> = [base]
  for id in 0..bakery.products.size {
    // So far, the list has the mixes that add trays of the earlier products alone.
    invariant lists_all(bakery, caps, base, id, mixes)

    larger = with_more_trays(bakery, mixes, id, caps[id])
    proof one_more_product(bakery, caps, base, id, mixes, larger)
    mixes = larger
  }

  mixes
}

// Returns these mixes, each followed by the ones that add trays of one product to it.
fn with_more_trays(bakery: Bakery, mixes: [Mix], id: ProductId, cap: Count) -> List<Mix> {
  proved require id < bakery.products.size, every mix in mixes { is_allowed(bakery, mix) }
  claim every mix in result { is_allowed(bakery, mix) }
  claim result.size >= mixes.size
  claim every mix in mixes { lists_more(bakery, mix, id, cap, result) }

  var larger = List<Mix>()
  for at, mix in mixes {
    invariant every done in mixes[..at] { lists_more(bakery, done, id, cap, larger) }

    spec before = larger
    larger.push(mix)
    for extra in 0..min(cap - mix[id], room_for(bakery, mix, id)) {
      invariant before.is_prefix_of(larger), larger.size == before.size + extra + 1
      invariant every count in mix[id]..=mix[id] + extra {
        larger[before.size + count - mix[id]] == with_count(mix, id, count)
      }

      larger.push(with_trays(bakery, mix, id, extra + 1))
    }
  }

  larger
}

fn with_trays(bakery: Bakery, mix: Mix, id: ProductId, extra: Int) -> Mix {
  proved require id < bakery.products.size, is_allowed(bakery, mix)
  proved require 0 <= extra <= room_for(bakery, mix, id)
  claim is_allowed(bakery, result), result == with_count(mix, id, mix[id] + extra)

  var grown = mix
  grown[id] += extra
  prove space_needed(bakery, grown)
      == space_needed(bakery, mix) + extra * bakery.products[id].tray_space by {
    cases id
  }

  grown
}
