// How many limbs the shelves' weights need, whether they're kept in rows or scattered.
import big { Integer }
import ./bakery { Preference }

// The weights add up to that of every sequence of the customers so far, so none is larger.
pub type Width { all_sequences: Integer }

// Starts before the first customer, when the one shelf weighs 1.
pub fn Width.new() -> Width { Width { all_sequences: Integer.from_int(1) } }

pub fn Width.after_customer(self, preferences: [Preference]) -> Width {
  Width { all_sequences: @all_sequences.mul_int(preferences.sum(each => Int(each.odds))) }
}

pub fn Width.of_weight(self) -> Size { @all_sequences.magnitude.limbs.size }

// A total multiplies each weight by a measure, which fits in one limb.
pub fn Width.of_total(self) -> Size { @of_weight() + 1 }
