// Measures a float of cents in whole grains, so that it can be compared with an exact fraction, and
// proves how far rounding can take it from one.
//
// A grain is a tiny part of a cent. The most that the counter could take is up to 2^73 grains, and
// one float operation then slips by at most 2^24.

part proofs/grains

// The grains in a cent. The limit keeps any mix's profit within an i128.
pub type Scale = Int where 1 <= it <= finest_scale

const finest_scale = 1 << 58
pub const most_grains: i128 = 1 << 73
pub const slip = 1 << 24

// The prover only follows floats that become 64-bit integers, so grains are counted in blocks.
const block = 4096

// Returns the finest scale at which this many cents can be measured.
pub fn scale_for(most_cents: i128) -> Scale {
  require 0 <= most_cents <= most_grains
  claim most_cents * result <= most_grains

  Scale(min(most_grains / max(most_cents, 1), finest_scale))
}

pub fn of(cents: F64, scale: Scale) -> i128 {
  claim result == in_grains(cents, scale)

  blocks = (cents * (F64(scale) / 4096.0)).to_int() else panic("the scale fits every estimate")
  i128(blocks) * block
}

pub spec fn in_grains(cents: F64, scale: Scale) -> Int { blocks_in(cents, scale) * block }

spec fn blocks_in(cents: F64, scale: Scale) -> Int {
  (cents * (F64(scale) / 4096.0)).to_int() else 0
}

// An exact amount, `cents / weight`, and how many slips an estimate may be from it,
// `slips / weight`.
pub spec data Target { cents: Int, slips: Int, weight: Int }

// The amount and its slips are small enough to measure.
pub spec fn Target.fits(self, scale: Scale) -> Bool {
  @cents * scale + @slips * slip <= (most_grains + most_grains / 2) * @weight
}

// If the target can be measured at all, the estimate is as close to it as it allows.
pub spec fn is_near(estimate: F64, scale: Scale, target: Target) -> Bool {
  opaque
  error = in_grains(estimate, scale) * target.weight - target.cents * scale
  target.cents >= 0
    and target.slips >= 0
    and target.weight > 0
    and if target.fits(scale) {
      is_measurable(estimate, scale) and -target.slips * slip <= error <= target.slips * slip
    }
}

spec fn is_measurable(cents: F64, scale: Scale) -> Bool {
  0.0 <= cents <= 4e22 and cents * (F64(scale) / 4096.0) <= 4e18
}

// The chance of something with these odds, as code works it out.
pub spec fn chance_of(odds: Int, all_odds: Int) -> F64 {
  if 0 <= odds <= all_odds <= Int.max_value() { F64(odds) / F64(all_odds) } else { 0.0 }
}
