test "sums are those of Integers, and leave their neighbors alone" (factors: [Factor; 6]) {
  var numbers = Naturals.one(), expected = Integer.from_int(1)
  for round in 0..3 {
    var wider = Naturals.zeros(3, round + 2)
    for factor in factors[2 * round..][..2] { wider.add(1, numbers, numbers.size / 2, factor) }
    expected = expected.mul_int(factors[2 * round]).add(expected.mul_int(factors[2 * round + 1]))
    expect wider.get(1) == expected and wider.is_zero(1) == expected.is_zero()
    expect wider.is_zero(0) and wider.is_zero(2)
    numbers = wider
  }
}

test "a carry runs through every limb" {
  var numbers = Naturals { limbs: [u64.max_value(), u64.max_value(), 0], width: 3, size: 1 }
  numbers.add(0, Naturals.one(), 0, 1)
  expect numbers.get(0) == Integer.from_int(2).pow(128)
}
