import ./bakery { Crowd }
import ./model
import ./samples { Sketch, corner_bakery }

fn outlook(baked: Stock, sold: Int, left_over: Int, sell_out_chance: Int) -> Outlook {
  Outlook {
    baked,
    sold: Integer.from_int(sold),
    left_over: Integer.from_int(left_over),
    sell_out_chance: Integer.from_int(sell_out_chance),
  }
}

// In 64ths, one customer comes 16 times and two come 48 times. The cheese bread stays only if
// everyone wants rolls: 16/4 + 48/16 = 7 times. The counter's one roll stays if a lone customer
// takes the cheese bread, or a second one wants nothing else: 16 * 3/4 + 48 * 3/16 = 21 times.
test "a morning that was worked out by hand" {
  forecast = of_mix(corner_bakery(), [1, 1, 0, 0])
  expect forecast.denominator.to_int() == 64
  expect forecast.outlooks == [outlook(1, 57, 7, 57), outlook(2, 107, 21, 43), outlook(0, 0, 0, 64)]
  expect forecast.profit_cents.to_int() == 57 * 400 + 107 * 100 - 64 * 150
}

test "if nobody comes, only the standing order is sold" {
  deserted = Bakery { ..corner_bakery(), crowds: [Crowd { customers: 0, odds: 1 }] }
  forecast = of_mix(deserted, [1, 1, 0, 0])
  expect forecast.outlooks == [outlook(1, 0, 1, 0), outlook(2, 1, 1, 0), outlook(0, 0, 0, 1)]
  expect forecast.profit_cents.to_int() == -50
}

test "a forecast equals the model's" (sketch: Sketch, extra_trays: [samples.UpToThree; 4]) {
  shop = sketch.build()
  var mix = mixes.smallest(shop)
  for id in 0..shop.products.size { mix[id] += extra_trays[id] }

  forecast = of_mix(shop, mix)
  expected = model.expected(shop, samples.for_model(mix))
  expect forecast.denominator.to_int() == expected.mornings
  expect forecast.profit_cents.to_int() == expected.profit_cents
  for id, product in shop.products {
    baked = mix[id] * product.tray_size
    expect forecast.outlooks[id]
      == outlook(baked, expected.sold[id], expected.left_over[id], expected.sold_out[id])
  }
}
