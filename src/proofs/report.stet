part of report

// If one ends in a half then so does the other, and just one of the two is rounded up.
proof fn roundings_add_up(sold: Int, left_over: Int, denominator: Int, baked: Int) {
  require denominator > 0, sold + left_over == baked * denominator
  claim nearest(sold, denominator, 100) + nearest(left_over, denominator, 100) == 100 * baked
}

proof fn last_two_digits(n: Int) {
  require n >= 0
  claim signed_decimal(n).pad_start(3, '0')
    == signed_decimal(n / 100) + signed_decimal(n / 10 % 10) + signed_decimal(n % 10)
  claim signed_decimal(n / 10 % 10).size == 1, signed_decimal(n % 10).size == 1
}
