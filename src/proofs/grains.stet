part of grains

// What each float operation does to the count of blocks.
const slip_blocks = slip / block

proof fn conversion_slips(cents: Int, scale: Scale) {
  require 0 <= cents <= Int.max_value(), cents * scale <= most_grains + most_grains / 2
  claim is_measurable(F64(cents), scale)
  claim -slip <= blocks_in(F64(cents), scale) * block - cents * scale <= slip

  blocks = cents * scale / block
  product_slips(cents, scale, blocks)
}

proof fn product_slips(cents: Int, scale: Scale, blocks: Int) {
  require 0 <= cents <= Int.max_value(), 0 <= blocks <= 3_500_000_000_000_000_000
  require blocks * block <= cents * scale < (blocks + 1) * block
  claim (F64(cents) * (F64(scale) / 4096.0) - F64(blocks)).abs() <= 3000.0
}

proof fn sum_slips(a: F64, b: F64, scale: Scale) {
  require is_measurable(a, scale), is_measurable(b, scale)
  require (blocks_in(a, scale) + blocks_in(b, scale)) * block <= most_grains + most_grains / 2
  claim is_measurable(a + b, scale)
  claim -slip_blocks
    <= blocks_in(a + b, scale) - blocks_in(a, scale) - blocks_in(b, scale)
    <= slip_blocks
}

proof fn share_slips(odds: Int, all_odds: Int, cents: F64, scale: Scale) {
  require 0 <= odds <= all_odds <= Int.max_value(), all_odds > 0, is_measurable(cents, scale)
  require blocks_in(cents, scale) * block <= most_grains + most_grains / 2
  claim is_measurable(chance_of(odds, all_odds) * cents, scale)
  claim blocks_in(chance_of(odds, all_odds) * cents, scale) * all_odds
      - odds * blocks_in(cents, scale)
    <= slip_blocks * all_odds
  claim odds * blocks_in(cents, scale)
      - blocks_in(chance_of(odds, all_odds) * cents, scale) * all_odds
    <= slip_blocks * all_odds
}

pub proof fn zero_is_near(scale: Scale, target: Target) {
  require target.cents == 0, target.slips >= 0, target.weight > 0
  claim is_near(0.0, scale, target)
}

pub proof fn whole_is_near(cents: Int, scale: Scale) {
  require 0 <= cents <= Int.max_value()
  claim is_near(F64(cents), scale, Target { cents, slips: 1, weight: 1 })

  if cents * scale <= most_grains + most_grains / 2 { conversion_slips(cents, scale) }
}

// A fraction can be written over a larger denominator, and can be allowed more slips.
pub proof fn stays_near(estimate: F64, scale: Scale, target: Target, factor: Int, wider: Target) {
  require is_near(estimate, scale, target), factor > 0
  require wider.cents == target.cents * factor, wider.weight == target.weight * factor
  require wider.slips >= target.slips * factor
  claim is_near(estimate, scale, wider)
}

proof fn sum_is_near(a: F64, b: F64, scale: Scale, of_a: Target, of_b: Target) {
  require is_near(a, scale, of_a), is_near(b, scale, of_b), of_a.weight == of_b.weight
  claim is_near(a + b, scale, Target {
    cents: of_a.cents + of_b.cents,
    slips: of_a.slips + of_b.slips + of_a.weight,
    weight: of_a.weight,
  })

  weight = of_a.weight
  sum = Target { cents: of_a.cents + of_b.cents, slips: of_a.slips + of_b.slips + weight, weight }
  if sum.fits(scale) {
    sum_slips(a, b, scale)
    slipped = blocks_in(a + b, scale) - blocks_in(a, scale) - blocks_in(b, scale)
    prove -slip_blocks * weight <= slipped * weight <= slip_blocks * weight
  }
}

proof fn share_is_near(odds: Int, all_odds: Int, estimate: F64, scale: Scale, target: Target) {
  require 0 <= odds <= all_odds <= Int.max_value(), all_odds > 0
  require is_near(estimate, scale, target), target.fits(scale)
  claim is_near(chance_of(odds, all_odds) * estimate, scale, Target {
    cents: odds * target.cents,
    slips: odds * target.slips + all_odds * target.weight,
    weight: all_odds * target.weight,
  })

  blocks = blocks_in(estimate, scale)
  error = blocks * block * target.weight - target.cents * scale
  share_slips(odds, all_odds, estimate, scale)
  prove -target.slips * slip * odds <= error * odds <= target.slips * slip * odds
}

// The target once a share of another has been added to it, which slips twice more.
pub spec fn Target.plus(self, odds: Int, other: Target) -> Target {
  Target {
    cents: @cents + odds * other.cents,
    slips: @slips + odds * other.slips + 2 * @weight,
    weight: @weight,
  }
}

pub spec fn Target.is_within(self, wider: Target) -> Bool {
  @cents == wider.cents and @weight == wider.weight and @slips <= wider.slips
}

// Every estimate is built by this one step.
pub proof fn adds_share(
  total: F64,
  of_total: Target,
  odds: Int,
  all_odds: Int,
  part: F64,
  of_part: Target,
  scale: Scale,
) {
  require 0 <= odds <= all_odds <= Int.max_value(),
    all_odds > 0,
    of_total.weight == all_odds * of_part.weight
  require is_near(total, scale, of_total), is_near(part, scale, of_part), of_part.fits(scale)
  claim is_near(total + chance_of(odds, all_odds) * part, scale, of_total.plus(odds, of_part))

  share_is_near(odds, all_odds, part, scale, of_part)
  share = Target {
    cents: odds * of_part.cents,
    slips: odds * of_part.slips + all_odds * of_part.weight,
    weight: all_odds * of_part.weight,
  }

  sum_is_near(total, chance_of(odds, all_odds) * part, scale, of_total, share)
}
