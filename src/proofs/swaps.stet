part of swaps

spec fn is_symmetry(bakery: Bakery, swap: Swap) -> Bool {
  (every id in 0..max_products { terms_of(bakery, id) == terms_of(bakery, swap[id]) })
    and is_permutation(bakery.preferences.map(each => renamed(each, swap)), bakery.preferences)
}

spec fn swapped_shelf(shelf: Shelf, swap: Swap) -> Shelf {
  [shelf[swap[0]], shelf[swap[1]], shelf[swap[2]], shelf[swap[3]]]
}

// A swap only changes the order of a sum over the products.
proof fn same_total(swap: Swap, amount: fn(ProductId) -> Int) {
  claim amount(swap[0]) + amount(swap[1]) + amount(swap[2]) + amount(swap[3])
    == amount(0) + amount(1) + amount(2) + amount(3)
}

// A customer does to the swapped shelf what their renamed self does to the real one.
proof fn same_visit(bakery: Bakery, swap: Swap, each: Preference, shelf: Shelf) {
  require every id in 0..max_products { bakery.price_cents(id) == bakery.price_cents(swap[id]) }

  spec basket = basket_of(each, swapped_shelf(shelf, swap))
  spec real = basket_of(renamed(each, swap), shelf)
  claim worth.paid(bakery, basket) == worth.paid(bakery, real)
  claim without(swapped_shelf(shelf, swap), basket) == swapped_shelf(without(shelf, real), swap)

  prove every id in 0..max_products { basket[id] == real[swap[id]] }
  same_total(swap, id => real[id] * bakery.price_cents(id))
}

proof fn same_takings(bakery: Bakery, swap: Swap, shelf: Shelf, customers: Count) {
  require is_symmetry(bakery, swap)
  decreases (customers, 0)
  claim worth.takings(bakery, swapped_shelf(shelf, swap), customers)
    == worth.takings(bakery, shelf, customers)

  if customers > 0 {
    behind = customers - 1
    others = bakery.preferences.map(each => renamed(each, swap))
    leaders_take_the_same(bakery.preferences, bakery, swap, shelf, behind)
    worth.takings_by_leader(others, bakery, shelf, behind)
    worth.takings_by_leader(bakery.preferences, bakery, shelf, behind)
    permutation_sum(
      others,
      bakery.preferences,
      each => each.odds * worth.paid(bakery, basket_of(each, shelf)),
    )
    permutation_sum(
      others,
      bakery.preferences,
      each => each.odds * worth.takings(bakery, without(shelf, basket_of(each, shelf)), behind),
    )
  }
}

proof fn leaders_take_the_same(
  leaders: [Preference],
  bakery: Bakery,
  swap: Swap,
  shelf: Shelf,
  behind: Count,
) {
  require is_symmetry(bakery, swap)
  decreases (behind, leaders.size + 1)
  claim worth.takings_led_by(leaders, bakery, swapped_shelf(shelf, swap), behind)
    == worth.takings_led_by(leaders.map(each => renamed(each, swap)), bakery, shelf, behind)

  if leaders.last() is some(leader) {
    leaders_take_the_same(leaders[..leaders.size - 1], bakery, swap, shelf, behind)
    same_visit(bakery, swap, leader, shelf)
    same_takings(bakery, swap, without(shelf, basket_of(renamed(leader, swap), shelf)), behind)
  }
}

proof fn crowds_take_the_same(bakery: Bakery, swap: Swap, shelf: Shelf, longest: Count) {
  require is_symmetry(bakery, swap)
  decreases longest
  claim worth.crowd_takings(bakery, swapped_shelf(shelf, swap), longest)
    == worth.crowd_takings(bakery, shelf, longest)

  if longest > 0 {
    crowds_take_the_same(bakery, swap, shelf, longest - 1)
    same_takings(bakery, swap, shelf, longest)
  }
}

proof fn swapped_mix_ties(bakery: Bakery, swap: Swap, mix: Mix) {
  require is_symmetry(bakery, swap), is_allowed(bakery, mix), is_allowed(bakery, swapped(mix, swap))
  claim profit_of(bakery, swapped(mix, swap)) == profit_of(bakery, mix)
  claim mixes.space_needed(bakery, swapped(mix, swap)) == mixes.space_needed(bakery, mix)

  twin = swapped(mix, swap)
  same_total(swap, id => worth.ordered_less_cost(bakery, mix, id))
  same_total(swap, id => space_for(bakery, mix, id))
  prove every id in 0..max_products {
    worth.ordered_less_cost(bakery, twin, id) == worth.ordered_less_cost(bakery, mix, swap[id])
      and space_for(bakery, twin, id) == space_for(bakery, mix, swap[id])
  }

  prove on_sale(bakery, twin) == swapped_shelf(on_sale(bakery, mix), swap)
  crowds_take_the_same(bakery, swap, on_sale(bakery, mix), bakery.largest_crowd())
  worth.profit_is_takings(bakery, mix)
  worth.profit_is_takings(bakery, twin)
}

spec fn space_for(bakery: Bakery, mix: Mix, id: ProductId) -> Int {
  product = bakery.products.get(id) else return 0
  mix[id] * product.tray_space
}
