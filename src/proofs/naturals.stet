part of naturals

proof fn zeros_are_zero(limbs: [u64], start: Int, width: Int) {
  claim if 0 <= start <= start + width <= limbs.size
      and limbs[start..start + width].all(limb => limb == 0) {
    value_in(limbs, start, width) == 0
  }
}

// The lowest limbs have had their share of the multiple added, and the others are as they were.
spec fn is_added(
  first: [u64],
  part: [u64],
  factor: Int,
  done: Int,
  total: [u64],
  carry: Int,
) -> Bool {
  total.size == first.size
    and 0 <= done <= total.size
    and (every at in done..total.size { total[at] == first[at] })
    and limbs_value(total[..done]) + carry * place_value(2 * done)
      == limbs_value(first[..done]) + factor * limbs_value(part[..min(done, part.size)])
}

proof fn adds_limb(
  first: [u64],
  part: [u64],
  factor: Int,
  at: Size,
  before: [u64],
  carried: Int,
  after: [u64],
  carry: Int,
) {
  require at < first.size, is_added(first, part, factor, at, before, carried)
  require after.size == before.size, after == before.with_item_at(at, after[at])
  require after[at] + (carry << 64) == (part.get(at) else 0) * factor + before[at] + carried
  claim is_added(first, part, factor, at + 1, after, carry)

  prove after[..at] == before[..at]

  big.prefix_value_step(after, at)
  big.prefix_value_step(first, at)
  if at < part.size { big.prefix_value_step(part, at) }
  prove place_value(2 * (at + 1)) == place_value(2 * at) * (1 << 64)
}
