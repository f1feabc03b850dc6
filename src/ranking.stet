// What "the best mix" means. The claims about choosing one are stated in these terms.
import ./bakery { Bakery }
import ./forecast { all_mornings, expected }
import ./mixes { Mix, on_sale, space_needed }

// A mix's expected profit in cents, times `all_mornings`.
pub spec fn profit_of(bakery: Bakery, mix: Mix) -> Int {
  range_list(0, bakery.products.size).sum(id => profit_from(bakery, mix, id))
}

pub spec fn profit_from(bakery: Bakery, mix: Mix, id: Int) -> Int {
  product = bakery.products.get(id) else return 0
  expected(bakery, on_sale(bakery, mix), :sold(id, mix[id] * product.tray_size))
      * product.price.units
    - all_mornings(bakery) * mix[id] * product.tray_cost.units
}

// More profit wins, then less oven space, and then fewer trays of the products listed first.
pub spec fn is_no_worse(bakery: Bakery, a: Mix, b: Mix) -> Bool {
  if profit_of(bakery, a) != profit_of(bakery, b) {
    return profit_of(bakery, a) > profit_of(bakery, b)
  }

  if space_needed(bakery, a) != space_needed(bakery, b) {
    return space_needed(bakery, a) < space_needed(bakery, b)
  }

  (a[0], a[1], a[2], a[3]) <= (b[0], b[1], b[2], b[3])
}

pub proof fn profit_by_product(bakery: Bakery, mix: Mix) {
  claim profit_of(bakery, mix)
    == profit_from(bakery, mix, 0)
      + profit_from(bakery, mix, 1)
      + profit_from(bakery, mix, 2)
      + profit_from(bakery, mix, 3)
}
