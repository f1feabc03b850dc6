import ./model
import ./planner
import ./samples { Sketch, party }

test "every way to swap the products is tried once" {
  swaps = all_swaps()
  expect swaps.size == 4 * 3 * 2 and Set.of(swaps).size == swaps.size
}

test "of the mixes that only differ by a swap, the one that wins the tie is kept" {
  // Each product's customers would take the next, so the products can only be rotated.
  tied: List<Mix> = [[5, 5, 5, 6], [5, 5, 6, 5], [5, 5, 6, 6], [5, 6, 5, 6], [6, 5, 5, 6]]
  var shop = party()
  expect distinct(shop, tied) == [[5, 5, 5, 6], [5, 5, 6, 6], [5, 6, 5, 6]]
  expect distinct(shop, tied.reversed()) == distinct(shop, tied)

  match each(0..7) {
    0 => shop.products[3].price = 1.51
    1 => shop.products[3].tray_cost = 13.01
    2 => shop.products[3].tray_size = 26
    3 => shop.products[3].tray_space = 2
    4 => shop.products[3].standing_order = 1
    5 => shop.preferences[7].second_quantity = 49
    else => shop.preferences[7].odds = 2
  }

  expect distinct(shop, tied) == tied
}

// A limit may rule out the mix that would have won the tie.
test "when two products are alike, the recommendation is still the model's" (
  sketch: Sketch,
  other: ProductId,
  spare_trays: samples.SpareTrays,
) {
  var shop = sketch.build_with_max_trays(spare_trays)
  twin = 1 + other % (shop.products.size - 1)
  shop.products[twin] = copy shop.products[0]
  shop.products[twin].max_trays = if spare_trays[twin] is none { 9 } else { 3 }
  shop.oven_space = mixes.space_used(shop, mixes.smallest(shop)) + 3

  var swap: [ProductId; 4] = [0, 1, 2, 3]
  swap.swap(0, twin)
  shop.preferences += shop.preferences.map(each => renamed(each, swap))
  for edit crowd in shop.crowds { crowd.customers = min(crowd.customers, 3) }

  expect changes_nothing(shop, swap)
  expect samples.for_model(planner.recommend(shop).mix) == model.best_mix(shop)
}
