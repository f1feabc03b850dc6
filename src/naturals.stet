// A list of large whole numbers that are added to in place. An Integer allocates for every sum and
// every product, which would be most of a forecast's time.
import big { Integer, Nat, limbs_value, place_value }

part proofs/naturals

pub type Factor = Int where it >= 0

// Each number has `width` limbs of 64 bits, with the lowest first.
pub type Naturals { limbs: List<u64>, pub readonly width: Size, pub readonly size: Size }
  claim @limbs.size == @size * @width

pub spec fn Naturals.value(self, at: Int) -> Int {
  opaque
  value_in(@limbs, at * @width, @width)
}

spec fn value_in(limbs: [u64], start: Int, width: Int) -> Int {
  if 0 <= start <= start + width <= limbs.size {
    limbs_value(limbs[start..start + width])
  } else {
    0
  }
}

pub fn Naturals.zeros(size: Size, width: Size) -> Naturals {
  claim result.size == size, every at in 0..size { result.value(at) == 0 }

  zeros = Naturals { limbs: List.filled(size * width, 0), width, size }
  prove every at in 0..size { zeros.value(at) == 0 } by {
    zeros_are_zero(zeros.limbs, at * width, width)
  }

  zeros
}

// Returns a list that only has the number 1.
pub fn Naturals.one() -> Naturals {
  claim result.size == 1, result.value(0) == 1

  Naturals { limbs: [1], width: 1, size: 1 }
}

pub fn Naturals.get(self, at: Size) -> Integer {
  require at < @size
  claim result.value() == @value(at)

  Nat.from_limbs(@limbs[at * @width..][..@width]).to_integer()
}

pub fn Naturals.is_zero(self, at: Size) -> Bool {
  require at < @size
  claim if result { @value(at) == 0 }

  @limbs[at * @width..][..@width].all(limb => limb == 0)
}

// Adds a multiple of one of another list's numbers. It panics if the sum is too wide.
pub inline fn Naturals.add(edit self, at: Size, other: Naturals, from: Size, factor: Factor) {
  require at < @size, from < other.size
  claim @size == old @size, @value(at) == (old self).value(at) + factor * other.value(from)
  claim every each in 0..@size { each == at or @value(each) == (old self).value(each) }

  add_multiple(
    edit @limbs[at * @width..][..@width],
    other.limbs[from * other.width..][..other.width],
    factor,
  )
}

inline fn add_multiple(edit total: [u64], part: [u64], factor: Factor) {
  require part.size <= total.size
  claim limbs_value(total) == limbs_value(old total) + factor * limbs_value(part)

  var carry: u64 = 0
  for at, limb in part {
    invariant is_added(old total, part, factor, at, total, carry)

    spec before = total
    spec carried = carry
    carry = add_to_limb(edit total[at], limb, factor, carry)
    proof adds_limb(old total, part, factor, at, before, carried, total, carry)
  }

  for at in part.size..total.size {
    invariant is_added(old total, part, factor, at, total, carry)

    spec before = total
    spec carried = carry
    carry = add_to_limb(edit total[at], 0, factor, carry)
    proof adds_limb(old total, part, factor, at, before, carried, total, carry)
  }

  if carry > 0 { panic("the sum fits its width") }
}

// Returns what's carried to the next limb.
inline fn add_to_limb(edit total: u64, part: u64, factor: Factor, carry: u64) -> u64 {
  claim total + (result << 64) == old total + part * factor + carry

  sum = i128(part) * i128(u64(factor)) + total + carry
  total = u64.wrap(sum)
  u64(sum >> 64)
}
