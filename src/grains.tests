test "the scale is as fine as the largest amount allows" {
  expect scale_for(0) == finest_scale
  expect scale_for(1 << 20) == 1 << 53
  expect scale_for(most_grains) == 1
}

test "an amount is measured to within a slip, up to the largest" {
  most_cents: i128 = each(1, 72_000, 100_000_000_000_000_000, 5_000_000_005_000_000_000_000)
  scale = scale_for(most_cents)
  expect 0 <= most_cents * scale / 4 - of(F64(most_cents) / 4.0, scale) + slip <= 2 * slip
  expect 0 <= most_cents * scale - of(F64(most_cents), scale) + slip <= 2 * slip
}
