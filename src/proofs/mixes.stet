part of mixes

// The list has this mix, and each that adds trays of one product to it, up to the cap, its
// `max_trays` and the oven.
spec fn lists_more(bakery: Bakery, mix: Mix, id: ProductId, cap: Count, list: [Mix]) -> Bool {
  product = bakery.products.get(id) else return true
  list.has(mix) and every count: Count {
    if mix[id] < count <= min(cap, product.max_trays)
        and space_needed(bakery, mix) + (count - mix[id]) * product.tray_space
          <= bakery.oven_space {
      list.has(with_count(mix, id, count))
    }
  }
}

// The list has each candidate that only differs from `base` in the first few products.
spec fn lists_all(bakery: Bakery, caps: Mix, base: Mix, products: Int, list: [Mix]) -> Bool {
  every mix: Mix {
    if is_allowed(bakery, mix)
        and is_within_caps(bakery, caps, mix)
        and agree_from(products, mix, base) {
      list.has(mix)
    }
  }
}

spec fn agree_from(first: Int, a: Mix, b: Mix) -> Bool {
  every id in 0..max_products { id < first or a[id] == b[id] }
}

spec fn just_covers(product: Product, trays: Int) -> Bool {
  (trays - 1) * product.tray_size < product.standing_order <= trays * product.tray_size
}

proof fn one_more_product(
  bakery: Bakery,
  caps: Mix,
  base: Mix,
  id: ProductId,
  shorter: [Mix],
  longer: [Mix],
) {
  require id < bakery.products.size, just_covers(bakery.products[id], base[id])
  require lists_all(bakery, caps, base, id, shorter)
  require every mix in shorter { lists_more(bakery, mix, id, caps[id], longer) }
  claim lists_all(bakery, caps, base, id + 1, longer)

  prove every mix: Mix {
    if is_allowed(bakery, mix)
        and is_within_caps(bakery, caps, mix)
        and agree_from(id + 1, mix, base) {
      longer.has(mix)
    }
  } by {
    fewer = with_count(mix, id, base[id])
    space_changes(bakery, mix, id, base[id])
    prove lists_more(bakery, fewer, id, caps[id], longer)
  }
}

pub proof fn space_changes(bakery: Bakery, mix: Mix, id: ProductId, count: Count) {
  require id < bakery.products.size
  claim space_needed(bakery, with_count(mix, id, count))
    == space_needed(bakery, mix) + (count - mix[id]) * bakery.products[id].tray_space
}
